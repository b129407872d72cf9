import ./bitmap { Bitmap }
import ./clouds { Cell }
import ./samples { dots_of, tiled, with_dots }
import ./rect { Rect }

fn labels_for(before: Bitmap, after: Bitmap) -> (Layout, Bitmap) {
  sheets = changes.compare(tiled(before), tiled(after), 0)
  layout = clouds.group(sheets, after.width, after.height, 16)
  var drawn = Marks(after.width, after.height)
  draw_all(layout, sheets, edit drawn)
  (layout, Bitmap.of(after.bounds(), [drawn.to_sheet()]))
}

test "a label moves out from behind ink" {
  var before = Bitmap.blank(150, 150), after = with_dots(150, 150, [(70, 70)])
  unchanged_bar = Rect { left: 0, top: 54, width: 150, height: 3 }
  (layout, marks) = labels_for(before, after)
  expect marks.count() == 10 * 4  // A 1 has ten dots.
  expect marks.count_in(layout.grid.area_of(Cell { column: 4, row: 3 })) == 10 * 4

  before.fill(unchanged_bar)
  after.fill(unchanged_bar)
  (_, moved) = labels_for(before, after)
  expect dots_of(moved) == dots_of(marks).map(((x, y)) => (x, y + 32))
}

test "labels of up to three digits stay inside their own clouds" {
  dots = List.filled_by(121, i => (50 + 64 * (i % 11), 50 + 64 * (i / 11)))
  (layout, marks) = labels_for(Bitmap.blank(750, 750), with_dots(750, 750, dots))
  by_cloud = layout.clouds.map(cloud => {
    cloud.cells.sum(cell => marks.count_in(layout.grid.area_of(cell)))
  })

  expect by_cloud.size == 121 and by_cloud.sum() == marks.count()
  expect by_cloud[111 - 1] == 3 * by_cloud[0]
}
