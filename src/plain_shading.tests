// The areas of shading that a list has to have. It goes a pixel at a time.
import ./bitmap { Bitmap }
import ./changes { Counts }
import ./rect { Rect }

// The pictures are the two sheets as they lie on the overlay.
pub fn areas(before: Bitmap, after: Bitmap, tolerance: Int) -> List<(Rect, Counts)> {
  var unvisited = Set<(Int, Int)>()
  for y in 0..after.height by 32 {
    for x in 0..after.width by 32 {
      if is_shaded(before, x, y, tolerance)
          or is_shaded(after, x, y, tolerance)
          or has_mark_on_black(before, after, x, y, tolerance) {
        unvisited.extend(nine_squares(x, y))
      }
    }
  }

  var listed = List<(Rect, Counts)>()
  for first in unvisited.keys().sorted_by(((x, y)) => (y, x)) {
    var box = Rect { left: first.0, top: first.1, width: 32, height: 32 }, counts = Counts {}
    var waiting: List<(Int, Int)> = [first]
    while waiting.pop() is some((x, y)) {
      if not unvisited.swap_remove((x, y)) { continue }
      box = box.union(Rect { left: x, top: y, width: 32, height: 32 })
      counts.added += count_ignored(after, before, x, y, tolerance)
      counts.removed += count_ignored(before, after, x, y, tolerance)
      waiting.append(nine_squares(x, y))
    }

    if counts != Counts {} { listed.push((box, counts)) }
  }

  listed.sorted_by(((box, _)) => (box.top, box.left))
}

fn nine_squares(x: Int, y: Int) -> List<(Int, Int)> {
  List.filled_by(9, i => (x + 32 * (i % 3 - 1), y + 32 * (i / 3 - 1)))
}

fn is_shaded(sheet: Bitmap, left: Int, top: Int, tolerance: Int) -> Bool {
  for y in top..top + 32 by 8 {
    for x in left..left + 32 by 8 {
      if count_pixels(x, y, 8, (u, v) => sheet.has(u, v)) is 0 | 64 { return false }
    }
  }

  count_pixels(left, top, 32, (x, y) => is_near(sheet, x, y, tolerance)) == 32 * 32
}

fn has_mark_on_black(before: Bitmap, after: Bitmap, left: Int, top: Int, tolerance: Int) -> Bool {
  (is_solid(before, left, top) or is_solid(after, left, top))
    and count_ignored(after, before, left, top, tolerance)
        + count_ignored(before, after, left, top, tolerance)
      > 0
}

fn is_solid(sheet: Bitmap, left: Int, top: Int) -> Bool {
  every x in left - 8..left + 40, y in top - 8..top + 40 { sheet.has(x, y) }
}

fn count_ignored(sheet: Bitmap, other: Bitmap, left: Int, top: Int, tolerance: Int) -> Int {
  count_pixels(left, top, 32, (x, y) => {
    sheet.has(x, y) and not other.has(x, y) and is_near(other, x, y, tolerance)
  })
}

fn count_pixels(left: Int, top: Int, side: Int, passes: fn(Int, Int) -> Bool) -> Int {
  var total = 0
  for y in top..top + side {
    for x in left..left + side { total += Int(passes(x, y)) }
  }

  total
}

fn is_near(sheet: Bitmap, x: Int, y: Int, tolerance: Int) -> Bool {
  any dx in -tolerance..tolerance + 1, dy in -tolerance..tolerance + 1 {
    dx * dx + dy * dy <= tolerance * tolerance and sheet.has(x + dx, y + dy)
  }
}
