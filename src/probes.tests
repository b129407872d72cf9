import ./plain_probes
import ./samples { Sketch, tiled }

type Shift = Int where -20 <= it <= 20
type Side = Int where 1 <= it <= 70

test "the suggestions are the plain ones" (
  first: Sketch,
  second: Sketch,
  shifts: [Shift; 4],
  width: Side,
  height: Side,
) {
  current = Offset { x: shifts[0], y: shifts[1] / 4 }
  area = Rect { left: shifts[2] - width / 2, top: shifts[3] - height / 2, width, height }
  expect suggest(tiled(first.draw()), tiled(second.draw()), current, area, height)
    == plain_probes.suggest(first.draw(), second.draw(), current, area, height)
}
