import ./bitmap { Bitmap }
import ./cells { Cell }
import ./samples { dots_of, tiled, with_dots }
import ./rect { Rect }

fn labels_for(before: Bitmap, after: Bitmap, arc: clouds.Arc = 16) -> (Layout, Bitmap) {
  sheets = changes.compare(tiled(before), tiled(after), 0)
  layout = clouds.group(sheets, after.width, after.height, arc)
  var drawn = Marks(after.width, after.height)
  draw_all(layout, sheets, edit drawn)
  (layout, Bitmap.of(after.bounds(), [drawn.to_sheet()]))
}

test "a label moves out from behind ink" {
  var before = Bitmap.blank(150, 150), after = with_dots(150, 150, [(70, 70)])
  unchanged_bar = Rect { left: 0, top: 54, width: 150, height: 3 }
  (layout, marks) = labels_for(before, after)
  expect marks.count() == 10 * 4  // A 1 has ten dots.
  expect marks.count_in(Cell { column: 4, row: 3 }.area(layout.arc)) == 10 * 4

  before.fill(unchanged_bar)
  after.fill(unchanged_bar)
  (_, moved) = labels_for(before, after)
  expect dots_of(moved) == dots_of(marks).map(((x, y)) => (x, y + 32))
}

test "labels of up to three digits stay inside their own clouds" {
  dots = List.filled_by(121, i => (50 + 64 * (i % 11), 50 + 64 * (i / 11)))
  (layout, marks) = labels_for(Bitmap.blank(750, 750), with_dots(750, 750, dots))
  by_cloud = layout.clouds.map(cloud => {
    cloud.cells.sum(cell => marks.count_in(cell.area(layout.arc)))
  })

  expect by_cloud.size == 121 and by_cloud.sum() == marks.count()
  expect by_cloud[111 - 1] == 3 * by_cloud[0]
}

// Lists the pixels of a number whose corner is at 0,0, in reading order.
fn plain_number(number: Int, scale: Int) -> List<(Int, Int)> {
  var dots = List<(Int, Int)>()
  for y in 0..7 * scale {
    for i, digit in "{number}".bytes {
      for x in 0..5 * scale {
        if (glyphs[digit - '0'][y / scale] >> (4 - x / scale)) & 1 == 1 {
          dots.push((6 * scale * i + x, y))
        }
      }
    }
  }

  dots
}

fn from_first(dots: [(Int, Int)]) -> List<(Int, Int)> {
  dots.map(((x, y)) => (x - dots[0].0, y - dots[0].1))
}

test "each cloud shows its own number, and nothing is written outside the clouds" {
  arc = each(16, 23, 40)
  dots = List.filled_by(12, i => ((3 + 4 * (i % 4)) * arc, (3 + 4 * (i / 4)) * arc))
  after = with_dots(19 * arc, 15 * arc, dots)
  (layout, marks) = labels_for(Bitmap.blank(after.width, after.height), after, arc)

  expect layout.clouds.size == 12
  var total = 0
  for i, cloud in layout.clouds {
    written = dots_of(marks.crop(layout.bounds_of(cloud)))
    expect from_first(written) == from_first(plain_number(i + 1, arc / 8))
    total += written.size
  }

  expect total == marks.count()
}
