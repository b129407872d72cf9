import ./bitmap { Bitmap }
import ./pins { pins_of, some_warp }
import ./plain_redraw { plain_redraw }
import ./samples { dots_of, ink_of, speckled, tiled, with_dots }

// Redraws a picture as the old sheet.
fn redrawn(picture: Bitmap, pins: Str) -> Sheet {
  warp = Warp(pins_of(pins), picture.bounds(), Rect { left: 0, top: 0, width: 900, height: 900 })
  expect warp.redraws_old
  redraw(tiled(picture), warp)
}

fn expect_plain_answer(picture: Bitmap, warp: Warp) {
  pins = warp.pins.map(pin => if warp.redraws_old { pin } else { pin.swapped() })
  from = pins.map(pin => (pin.before.x, pin.before.y))
  to = pins.map(pin => (pin.after.x, pin.after.y))
  found = redraw(tiled(picture), warp)
  expect (found.bounds, ink_of(found)) == plain_redraw(picture, from, to)
}

type Side = Int where 1 <= it <= 40

test "a redrawn sheet has just the ink that the rule gives" (width: Side, height: Side, seed: u32) {
  picture = speckled(width, height, seed)
  expect_plain_answer(picture, some_warp(picture.bounds(), picture.bounds(), seed))
}

test "a sheet of several parts is redrawn by the same rule" {
  picture = speckled(280, 30, 1)
  pins = each("0,0:30,0 280,0:29,280.5", "0,0:0,0.5 280,0:200,200 0,30:0,50")
  kept = Rect { left: 0, top: 0, width: 300, height: 300 }
  expect_plain_answer(picture, Warp(pins_of(pins), picture.bounds(), kept))
}

test "a lone speck is never lost" (width: Side, height: Side, x: Side, y: Side, seed: u32) {
  picture = with_dots(width, height, [(x % width, y % height)])
  expect redraw(tiled(picture), some_warp(picture.bounds(), picture.bounds(), seed)).ink > 0
}

test "a move by whole pixels or a quarter turn keeps each pixel as it was" {
  picture = speckled(21, 13, 2)
  dots = dots_of(picture)
  expect ink_of(redrawn(picture, "0,0:3,4")) == dots.map(((x, y)) => (x + 3, y + 4))
  expect Set.of(ink_of(redrawn(picture, "0,0:13,0 21,0:13,21")))
    == Set.of(dots.map(((x, y)) => (12 - y, x)))
}

test "a center on a boundary belongs to the pixel rightward or below" {
  found = redrawn(with_dots(3, 3, [(1, 1)]), "0,0:0.5,0.5")
  expect found.bounds == Rect { left: 0, top: 0, width: 4, height: 4 }
  expect ink_of(found) == [(1, 1), (2, 2)]
}
