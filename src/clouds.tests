import random
import ./bitmap { Bitmap }
import ./plain_clouds
import ./samples { dots_of, layout_of, scattered, with_dots }
import ./rect { Rect }

fn clouds_around(added: Bitmap, is_boxed: Bool = false) -> List<Cloud> {
  layout_of(Bitmap.blank(added.width, added.height), added, 16, is_boxed).clouds
}

test "each change is counted by one cloud, and is well inside it" (first: u32, second: u32) {
  arc = each(16, 17)
  (before, after) = (scattered(first), scattered(second))
  clouds = layout_of(before, after, arc, is_boxed: each(false, true)).clouds

  var expected = List.filled(clouds.size, Counts {})
  for (x, y) in dots_of(before) + dots_of(after) {
    if before.has(x, y) == after.has(x, y) { continue }
    home = Cell { column: x / arc, row: y / arc }
    owner = clouds.find_where(cloud => cloud.cells.has(home)) else panic("a change has no cloud")
    if after.has(x, y) { expected[owner].added += 1 } else { expected[owner].removed += 1 }
    for row in home.row - 1..=home.row + 1 {
      for column in home.column - 1..=home.column + 1 {
        expect clouds[owner].cells.has(Cell { column, row })
      }
    }
  }

  expect clouds.map(cloud => cloud.counts) == expected
  expect not expected.has(Counts {})
}

test "no two clouds touch, even at a corner" (seed: u32) {
  clouds = clouds_around(scattered(seed), is_boxed: each(false, true))
  for i, cloud in clouds {
    for a in clouds[..i].flat_map(other => copy other.cells) {
      expect cloud.cells.all(b => (a.column - b.column).abs() > 1 or (a.row - b.row).abs() > 1)
    }
  }
}

test "clouds merge when they would touch, and not before" {
  expect clouds_around(with_dots(200, 200, [(50, 50), (111, 50)])).size == 1
  expect clouds_around(with_dots(200, 200, [(50, 50), (112, 50)])).size == 2

  corner_to_corner = clouds_around(with_dots(200, 200, [(50, 50), (111, 111)]))
  expect corner_to_corner.map(cloud => cloud.cells.size) == [9 + 9 + 2]
}

fn frame_with_dot(side: Size) -> Bitmap {
  var sheet = with_dots(side + 100, side + 100, [(50 + side / 2, 50 + side / 2)])
  for edge in [50, 50 + side - 1] {
    sheet.fill(Rect { left: 50, top: edge, width: side, height: 1 })
    sheet.fill(Rect { left: edge, top: 50, width: 1, height: side })
  }

  sheet
}

test "a small ring absorbs what's inside it, and a large one doesn't" {
  expect clouds_around(frame_with_dot(200)).map(cloud => cloud.cells.size) == [15 * 15]
  expect clouds_around(frame_with_dot(600)).map(cloud => cloud.counts.added) == [4 * 599, 1]
}

test "a diagonal doesn't absorb a change beside it" {
  dots = List.filled_by(300, i => (50 + i, 50 + i)) + [(340, 60)]
  expect clouds_around(with_dots(400, 400, dots)).map(cloud => cloud.counts.added) == [300, 1]
}

test "grouping by runs agrees with grouping by cells" (seed: u32, count: u8) {
  var rng = random.new(seed)
  cells = List.filled_by(count, _ => Cell { column: 3 + rng.below(44), row: 3 + rng.below(34) })
  sheet = with_changes_in(cells)
  expect clouds_around(sheet).map(cloud => copy cloud.cells) == plain_clouds.group(50, 40, cells)
}

fn with_changes_in(cells: [Cell]) -> Bitmap {
  with_dots(50 * 16, 40 * 16, cells.map(cell => (16 * cell.column, 16 * cell.row)))
}

// A few dozen changes give several boxes, and more give one over them all.
test "filling notches agrees with merging the clouds' boxes" (seed: u32, count: u8) {
  var rng = random.new(seed)
  cells = List.filled_by(count, _ => Cell { column: 3 + rng.below(44), row: 3 + rng.below(34) })
  changed = cells.first_items(each(20, 40, cells.size))
  expect clouds_around(with_changes_in(changed), is_boxed: true).map(cloud => copy cloud.cells)
    == plain_clouds.boxed(plain_clouds.group(50, 40, changed))
}

// Returns each box's left, top, right and bottom cells, and the number of its changes.
fn boxes_around(changed: [(Int, Int)]) -> List<(Int, Int, Int, Int, Int)> {
  sheet = with_changes_in(changed.map(((column, row)) => Cell { column, row }))
  clouds_around(sheet, is_boxed: true).map(cloud => {
    (first, last) = (cloud.cells[0], cloud.cells[cloud.cells.size - 1])
    (first.column, first.row, last.column, last.row, cloud.counts.added)
  })
}

// It runs from the cell 20,10 down to 10,20.
fn brace() -> List<(Int, Int)> { List.filled_by(11, i => (20 - i, 10 + i)) }

test "a box absorbs a cloud that it holds, overlaps or touches, and no other" {
  expect boxes_around(brace() + [(11, 11)]) == [(9, 9, 21, 21, 12)]
  expect boxes_around(brace() + [(21, 20)]) == [(9, 9, 22, 21, 12)]
  expect boxes_around(brace() + [(23, 20)]) == [(9, 9, 24, 21, 12)]
  expect boxes_around(brace() + [(23, 23)]) == [(9, 9, 24, 24, 12)]
  expect boxes_around(brace() + [(24, 23)]) == [(9, 9, 21, 21, 11), (23, 22, 25, 24, 1)]
}

test "a merged box goes on to absorb what it then reaches, even above it" {
  changed = brace() + [(23, 20), (26, 7), (9, 4)]
  expect boxes_around(changed) == [(8, 3, 27, 21, 14)]
}

test "a box has no pocket, however large" {
  boxes = clouds_around(frame_with_dot(600), is_boxed: true)
  expect boxes.map(cloud => (cloud.cells.size, cloud.counts.added)) == [(40 * 40, 4 * 599 + 1)]
}

test "boxes are numbered by their own top edges, and then from left to right" {
  expect boxes_around(brace() + [(3, 11), (30, 10), (40, 9)])
    == [(39, 8, 41, 10, 1), (9, 9, 21, 21, 11), (29, 9, 31, 11, 1), (2, 10, 4, 12, 1)]
}
