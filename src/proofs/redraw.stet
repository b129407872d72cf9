// Why a tile can be redrawn from just the part of the sheet that's around where it comes from.
part of redraw

proof fn no_ink_is_outside(sheet: Sheet, warp: Warp, box: Rect, x: Int, y: Int) {
  require warp.forward.is_around(box, sheet.bounds), is_redrawn_ink(sheet, warp, x, y)
  claim box.holds(x, y)

  if maps_into_ink(sheet, warp.backward, x, y) {
    affine.centers_come_from_the_box(warp.forward, warp.backward, sheet.bounds, box, x, y)
  } else {
    spec own = sheet.bounds
    prove every u in own.left..own.left + own.width, v in own.top..own.top + own.height {
      box.holds(warp.forward.x.pixel(u, v), warp.forward.y.pixel(u, v))
    } by {
      affine.centers_land_in_the_box(warp.forward, warp.backward, own, box, u, v)
    }
  }
}

spec fn is_blank(sheet: Sheet, box: Rect) -> Bool {
  opaque
  every x in box.left..box.left + box.width, y in box.top..box.top + box.height {
    not sheet.has(x, y)
  }
}

proof fn only_origins_matter(sheet: Sheet, box: Rect, warp: Warp, area: Rect) {
  require warp.backward.is_around(box, area)
  claim every i in 0..area.width, j in 0..area.height {
    (x, y) = (area.left + i, area.top + j)
    is_redrawn_ink(sheet, warp, x, y)
      == (maps_into_ink(sheet, warp.backward, x, y) or has_ink_from(sheet, box, warp.forward, x, y))
  } by {
    a_pixel_has_its_origins(sheet, box, warp, area, area.left + i, area.top + j)
  }

  claim every i in 0..area.width, j in 0..area.height {
    not (is_blank(sheet, box) and is_redrawn_ink(sheet, warp, area.left + i, area.top + j))
  } by {
    a_pixel_has_its_origins(sheet, box, warp, area, area.left + i, area.top + j)
  }
}

proof fn a_pixel_has_its_origins(sheet: Sheet, box: Rect, warp: Warp, area: Rect, x: Int, y: Int) {
  require warp.backward.is_around(box, area), area.holds(x, y)
  claim has_ink_from(sheet, box, warp.forward, x, y)
    == has_ink_from(sheet, sheet.bounds, warp.forward, x, y)
  claim if is_blank(sheet, box) { not is_redrawn_ink(sheet, warp, x, y) }

  affine.centers_land_in_the_box(warp.backward, warp.forward, area, box, x, y)
  spec own = sheet.bounds
  prove every u in own.left..own.left + own.width, v in own.top..own.top + own.height {
    if warp.forward.x.pixel(u, v) == x and warp.forward.y.pixel(u, v) == y { box.holds(u, v) }
  } by {
    affine.centers_come_from_the_box(warp.backward, warp.forward, area, box, u, v)
  }
}

// Like `has_ink_from`, but only the ink that comes before `column`,`row` in reading order counts.
spec fn has_ink_from_before(
  sheet: Sheet,
  box: Rect,
  column: Int,
  row: Int,
  map: Affine,
  x: Int,
  y: Int,
) -> Bool {
  any u in box.left..box.left + box.width, v in box.top..box.top + box.height {
    (v < row or (v == row and u < column))
      and sheet.has(u, v)
      and map.x.pixel(u, v) == x
      and map.y.pixel(u, v) == y
  }
}
