import sim
import tasks
import ./bitmap { Bitmap }
import ./plain_outline
import ./samples { dots_of, layout_of, scattered, with_dots }

fn layout_for(added: Bitmap, arc: Arc, is_boxed: Bool = false) -> Layout {
  layout_of(Bitmap.blank(added.width, added.height), added, arc, is_boxed)
}

fn strokes_of(layout: Layout, width: Size, height: Size) -> Bitmap {
  var drawn = Marks(width, height)
  draw(layout, edit drawn)
  strokes = drawn.to_sheet()
  Bitmap.of(strokes.bounds, [strokes])
}

// Pours paint that leaks even through a diagonal gap, and numbers the areas from 1. Each stroke is
// an area too. Returns the number of each pixel's area.
fn flood(strokes: Bitmap) -> List<Int> {
  (width, height) = (strokes.width, strokes.height)
  is_stroke = List.filled_by(width * height, i => strokes.has(i % width, i / width))
  var areas = List.filled(width * height, 0), count = 0
  for start in 0..areas.size {
    if areas[start] != 0 { continue }
    count += 1
    areas[start] = count
    var wet: List<Int> = [start]
    while wet.pop() is some(at) {
      for y in max(at / width - 1, 0)..min(at / width + 2, height) {
        for x in max(at % width - 1, 0)..min(at % width + 2, width) {
          next = y * width + x
          if areas[next] == 0 and is_stroke[next] == is_stroke[start] {
            areas[next] = count
            wet.push(next)
          }
        }
      }
    }
  }

  areas
}

test "each cloud has one closed outline of its own, with its changes inside" (seed: u32) {
  added = scattered(seed)
  layout = layout_for(added, 16 + seed % 2, is_boxed: each(false, true))
  strokes = strokes_of(layout, added.width, added.height)
  areas = flood(strokes)

  // There's the outside, and then a stroke and an inside for each cloud.
  expect areas.max() == 1 + 2 * layout.clouds.size
  for (x, y) in dots_of(added) {
    expect areas[y * added.width + x] != areas[0] and not strokes.has(x, y)
  }
}

test "an outline bulges at the middle of each cell, and dips between cells" {
  // The cloud's cells run from 80 to 200.
  strokes = strokes_of(layout_for(with_dots(280, 280, [(140, 140)]), 40), 280, 280)
  dots = dots_of(strokes)
  tops = [100, 120, 140, 160, 180].map(x => dots.first_where(dot => dot.0 == x)?.1)
  expect tops == [69, 75, 69, 75, 69]
  expect dots.all(((x, y)) => strokes.has(y, x) and strokes.has(279 - x, y))
}

type SmallArc = Int where 16 <= it <= 70

test "stamps draw the same outlines as whole discs do" (seed: u32, arc: SmallArc) {
  (width, height) = (300 * arc / 16, 250 * arc / 16)
  dots = dots_of(scattered(seed)).map(((x, y)) => (x * arc / 16, y * arc / 16))
  layout = layout_for(with_dots(width, height, dots), arc)
  expect strokes_of(layout, width, height) == plain_outline.draw(layout, width, height)
}

test "an outline that wouldn't fit on the canvas is never drawn in part" {
  fitting = layout_for(with_dots(80, 80, [(40, 40)]), 16)
  expect strokes_of(fitting, 80, 80).count() > 0

  sim.allow_panics(1)
  dot = each((24, 40), (40, 24), (56, 40), (40, 56))
  layout = layout_for(with_dots(80, 80, [dot]), 16)
  expect tasks.isolated(() => strokes_of(layout, 80, 80).count()) fails tasks.StopReport { .. }
}
