import ./bitmap { Bitmap }
import ./pins { pins_of }
import ./samples { Skew, drawing, scanned, slid, tiled }

// Expects each corner of a scan to be put within a pixel of its place on the drawing.
fn expect_true_corners(warp: Warp?, skew: Skew, sheet: Rect, shrinkage: F64 = 1.0) {
  found = warp else panic("nothing was found")
  to_old = Pose.of_map(if found.redraws_old { found.backward } else { found.forward })
  for x in [0.0, F64(sheet.width)] {
    for y in [0.0, F64(sheet.height)] {
      ((u, v), (true_u, true_v)) = (to_old.at(x, y), skew.origin(x, y, sheet))
      expect (u - true_u / shrinkage).hypot(v - true_v / shrinkage) < 1.0
    }
  }
}

test "a turn, a stretch and a move are found, up to the limits" {
  skew = each(
    Skew { degrees: 0.7, right: 3.3 },
    Skew { degrees: 2.0, across: 1.01, down: 0.99, right: -20.0, lower: 20.0 },
    Skew { degrees: -2.0, across: 0.99, down: 0.99, right: 20.0, lower: 11.5 },
  )
  scan = scanned(drawing(1), skew)
  expect_true_corners(find_warp(tiled(drawing(1)), tiled(scan), none, 20), skew, scan.bounds())
}

test "a hatch, and a block that's only on one sheet, don't mislead it" {
  var picture = drawing(2)
  for top in 30..210 by 6 { picture.fill(Rect { left: 30, top, width: 260, height: 1 }) }
  skew = Skew { degrees: -1.2, down: 1.006, right: 9.0, lower: -14.0 }
  var scan = scanned(picture, skew)
  scan.fill(Rect { left: 200, top: 100, width: 50, height: 40 })
  expect_true_corners(find_warp(tiled(picture), tiled(scan), none, 20), skew, scan.bounds())
}

test "it starts from rough pins" {
  skew = Skew { degrees: 1.5, across: 1.005, right: 6.0, lower: -9.0 }
  (half, scan) = (drawing(3).halved(1), scanned(drawing(3), skew))
  rough = Warp(pins_of("0,0:0,0 160,120:320,240"), half.bounds(), scan.bounds())
  expect_true_corners(find_warp(tiled(half), tiled(scan), rough, 20), skew, scan.bounds(), 2.0)
}

test "it looks no further than the largest shift" {
  (before, after) = (tiled(drawing(1)), tiled(slid(drawing(1), 12, -3)))
  expect find_warp(before, after, none, 10) is none
  expect_true_corners(
    find_warp(before, after, none, 12),
    Skew { right: 12.0, lower: -3.0 },
    after.bounds,
  )
}

test "it doesn't absorb a stretch that's well past the limit" {
  scan = scanned(drawing(1), Skew { across: 1.03 })
  warp = find_warp(tiled(drawing(1)), tiled(scan), none, 20) else panic("nothing was found")
  expect (warp.forward.scales().0 - 1.0).abs() < 0.014
}

test "a blank sheet gives nothing to go by" {
  (blank, inked) = (tiled(Bitmap.blank(320, 240)), tiled(drawing(1)))
  expect find_warp(blank, inked, none, 20) is none and find_warp(inked, blank, none, 20) is none
}
