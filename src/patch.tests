import ./bitmap { Bitmap }
import ./rect { Rect }
import ./samples { dots_of, drawing, slid, tiled, with_dots }

test "a pose's inverse undoes it" {
  pose = Pose {
    x: pose.Slope { across: 0.5, down: -2.0, start: 7.0 },
    y: pose.Slope { across: 1.0, down: 4.0, start: -3.0 },
  }

  expect pose.at(2.0, 1.0) == (6.0, 3.0) and pose.inverse().at(6.0, 3.0) == (2.0, 1.0)
  expect pose.then(pose.inverse()) == Pose()
}

// Returns the offset with the best score, in tenths of a cell.
fn peak_of(scores: Scores) -> (Int, Int) {
  offsets = List.filled_by(61 * 61, i => (i % 61 - 30, i / 61 - 30))
  offsets.max_by(((x, y)) => scores.at(F64(x) / 10.0, F64(y) / 10.0)) else panic("there are none")
}

test "a patch matches best where its ink has gone, to a tenth of a cell" {
  (cell, right, down) = each((1, 2, -1), (4, 6, -2), (16, -24, 8))
  patch = Patch(tiled(drawing(1)), 160.0, 120.0, F64(cell))
  (x, y) = peak_of(patch.compare(tiled(slid(drawing(1), right, down)), Pose(), 4))
  expect (x - 10 * right / cell).abs() <= 1 and (y - 10 * down / cell).abs() <= 1
}

test "the other sheet is seen through its pose" {
  var doubled = Bitmap.blank(640, 480)
  for (x, y) in dots_of(drawing(1)) {
    doubled.fill(Rect { left: 2 * x + 20, top: 2 * y, width: 2, height: 2 })
  }

  patch = Patch(tiled(drawing(1)), 160.0, 120.0, 4.0)
  scores = patch.compare(tiled(doubled), Pose(0.5, -10.0, 0.0), 4)
  expect peak_of(scores) == (0, 0) and scores.at(0.0, 0.0) > 0.5
}

test "a hatch matches nothing in cells that are wider than its spacing" {
  var hatch = Bitmap.blank(400, 400)
  for left in 0..398 by each(5, 6, 7, 8) {
    hatch.fill(Rect { left, top: 0, width: 2, height: 400 })
  }

  patch = Patch(tiled(hatch), 200.0, 200.0, 8.0)
  expect patch.compare(tiled(hatch), Pose(), 2).at(0.0, 0.0) < 0.25
}

test "a corner is a better quarter than a line, and blank ones are left out" {
  var picture = with_dots(64, 64, [])
  picture.fill(Rect { left: 36, top: 0, width: 1, height: 37 })
  picture.fill(Rect { left: 36, top: 36, width: 28, height: 1 })
  spots = Patch(tiled(picture), 32.0, 32.0, 1.0).quarters()
  expect spots.map(spot => (spot.x, spot.y)) == [(36.0, 36.0), (36.0, 28.0)]
}
