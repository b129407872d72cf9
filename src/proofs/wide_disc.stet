// Why gathering and widening rows covers just a disc.
part of wide_disc

// The part of a disc that `near_ink` has covered: the rows less than `rows` from its middle, each
// short by `reach` at both ends.
spec data Disc { radius: Int, rows: Int, reach: Int }

spec fn Disc.has(self, right: Int, down: Int) -> Bool {
  down.abs() < @rows and is_within(right.abs() + @reach, down.abs(), @radius)
}

// Whether each row so far has its middle, and the next would have no more than that.
spec fn Disc.is_begun(self) -> Bool {
  @reach >= 0
    and @rows >= 0
    and @radius >= 0
    and (@rows == 0 or is_within(@reach, @rows - 1, @radius))
    and not is_within(@reach + 1, @rows, @radius)
    and (@rows <= @radius or @reach == 0)
}

proof fn the_reach_shrinks(disc: Disc) {
  require disc.is_begun(), disc.rows <= disc.radius
  require disc.reach * disc.reach + disc.rows * disc.rows > disc.radius * disc.radius
  claim Disc { ..disc, reach: disc.reach - 1 }.is_begun()
}

proof fn the_rows_grow(disc: Disc) {
  require disc.is_begun(), disc.rows <= disc.radius
  require disc.reach * disc.reach + disc.rows * disc.rows <= disc.radius * disc.radius
  claim is_within(disc.reach, disc.rows, disc.radius),
    Disc { ..disc, rows: disc.rows + 1 }.is_begun()
}

// Whether the disc around a pixel has any ink in the columns `left..right`.
spec fn is_reached(sheet: Sheet, x: Int, y: Int, disc: Disc, left: Int, right: Int) -> Bool {
  opaque
  any u in left..right, v in y - disc.rows..y + disc.rows {
    sheet.has(u, v) and disc.has(u - x, v - y)
  }
}

spec fn has_only_reached(row: Row, sheet: Sheet, corner: Offset, disc: Disc) -> Bool {
  opaque
  (left, right) = (sheet.bounds.left, sheet.bounds.left + sheet.bounds.width)
  every number in 0..row.tiles.size, x in 0..8, y in 0..8 {
    if tile.is_ink(row.tiles[number], x, y) {
      is_reached(sheet, corner.x + 8 * (number - 1) + x, corner.y + y, disc, left, right)
    }
  }
}

spec fn has_all_reached(row: Row, sheet: Sheet, corner: Offset, disc: Disc) -> Bool {
  opaque
  right = corner.x + 8 * (row.tiles.size - 2)
  every number in 1..row.tiles.size - 1, x in 0..8, y in 0..8 {
    if is_reached(sheet, corner.x + 8 * (number - 1) + x, corner.y + y, disc, corner.x, right) {
      tile.is_ink(row.tiles[number], x, y)
    }
  }
}

spec fn has_gathered(row: Row, sheet: Sheet, corner: Offset, disc: Disc) -> Bool {
  has_only_reached(row, sheet, corner, disc) and has_all_reached(row, sheet, corner, disc)
}

spec fn is_widened(wider: [u64], tiles: [u64]) -> Bool {
  wider.size == tiles.size
    and every i in 1..tiles.size - 1 { wider[i] == widened(tiles[i - 1], tiles[i], tiles[i + 1]) }
}

proof fn widening_adds_both_sides(left: u64, pixels: u64, right: u64) {
  claim every x in 0..8, y in 0..8 {
    tile.is_ink(widened(left, pixels, right), x, y)
      == (tile.is_ink(pixels, x - 1, y)
        or tile.is_ink(pixels, x, y)
        or tile.is_ink(pixels, x + 1, y)
        or tile.is_ink(left, x + 7, y)
        or tile.is_ink(right, x - 7, y))
  } by bits
}

proof fn a_wider_disc_has_its_neighbors(
  sheet: Sheet,
  from: Int,
  x: Int,
  y: Int,
  disc: Disc,
  left: Int,
  right: Int,
) {
  require disc.is_begun(), disc.reach > 0, (from - x).abs() <= 1

  spec wide = Disc { ..disc, reach: disc.reach - 1 }
  claim if is_reached(sheet, from, y, disc, left, right) {
    is_reached(sheet, x, y, wide, left, right)
  }

  prove every u in left..right, v in y - disc.rows..y + disc.rows {
    if disc.has(u - from, v - y) { wide.has(u - x, v - y) }
  }
}

proof fn a_wider_disc_has_no_more(sheet: Sheet, x: Int, y: Int, disc: Disc, left: Int, right: Int) {
  require disc.is_begun(), disc.reach > 0

  spec wide = Disc { ..disc, reach: disc.reach - 1 }
  claim if is_reached(sheet, x, y, wide, left, right) {
    is_reached(sheet, x, y, disc, left, right)
      or (x > left and is_reached(sheet, x - 1, y, disc, left, right))
      or (x + 1 < right and is_reached(sheet, x + 1, y, disc, left, right))
  }
}

proof fn widening_gathers(
  near: Row,
  stale: Row,
  wider: Row,
  sheet: Sheet,
  corner: Offset,
  disc: Disc,
) {
  spec (last, wide) = (near.tiles.size - 1, Disc { ..disc, reach: disc.reach - 1 })

  require disc.is_begun(), disc.reach > 0, last > 0, stale.tiles.size == last + 1
  require has_gathered(near, sheet, corner, disc), has_only_reached(stale, sheet, corner, disc)
  require is_widened(wider.tiles, near.tiles),
    wider.tiles[0] == stale.tiles[0],
    wider.tiles[last] == stale.tiles[last]

  claim has_gathered(wider, sheet, corner, wide), has_only_reached(near, sheet, corner, wide)

  spec (left, right) = (sheet.bounds.left, sheet.bounds.left + sheet.bounds.width)
  prove every number in 0..last + 1, x in 0..8, y in 0..8 {
    if tile.is_ink(wider.tiles[number], x, y) or tile.is_ink(near.tiles[number], x, y) {
      is_reached(sheet, corner.x + 8 * (number - 1) + x, corner.y + y, wide, left, right)
    }
  } by {
    spec at = corner.x + 8 * (number - 1) + x
    unfold has_only_reached(near, sheet, corner, disc)
    a_wider_disc_has_its_neighbors(sheet, at - 1, at, corner.y + y, disc, left, right)
    a_wider_disc_has_its_neighbors(sheet, at, at, corner.y + y, disc, left, right)
    a_wider_disc_has_its_neighbors(sheet, at + 1, at, corner.y + y, disc, left, right)
    if 0 < number < last {
      widening_adds_both_sides(near.tiles[number - 1], near.tiles[number], near.tiles[number + 1])
    }
  }

  spec end = corner.x + 8 * (last - 1)
  prove every number in 1..last, x in 0..8, y in 0..8 {
    if is_reached(sheet, corner.x + 8 * (number - 1) + x, corner.y + y, wide, corner.x, end) {
      tile.is_ink(wider.tiles[number], x, y)
    }
  } by {
    a_wider_disc_has_no_more(
      sheet,
      corner.x + 8 * (number - 1) + x,
      corner.y + y,
      disc,
      corner.x,
      end,
    )
    widening_adds_both_sides(near.tiles[number - 1], near.tiles[number], near.tiles[number + 1])
  }
}

// Whether a row has gained all of a sheet's ink on its inner tiles, and nothing that isn't ink.
spec fn has_added_rows(row: Row, earlier: Row, sheet: Sheet, left: Int, top: Int) -> Bool {
  opaque

  claim if result { row.tiles.size == earlier.tiles.size }

  row.tiles.size == earlier.tiles.size and every number in 0..row.tiles.size, x in 0..8, y in 0..8 {
    (has, had) = (tile.is_ink(row.tiles[number], x, y), tile.is_ink(earlier.tiles[number], x, y))
    if has or 0 < number < row.tiles.size - 1 {
      has == (had or sheet.has(left + 8 * (number - 1) + x, top + y))
    }
  }
}

proof fn a_taller_disc_has_two_more(
  sheet: Sheet,
  x: Int,
  y: Int,
  disc: Disc,
  left: Int,
  right: Int,
) {
  require disc.is_begun(), is_within(disc.reach, disc.rows, disc.radius)

  spec tall = Disc { ..disc, rows: disc.rows + 1 }
  claim is_reached(sheet, x, y, tall, left, right)
    == (is_reached(sheet, x, y, disc, left, right)
      or (left <= x < right and (sheet.has(x, y - disc.rows) or sheet.has(x, y + disc.rows))))
}

proof fn adding_rows_gathers(
  without: Row,
  with_upper: Row,
  near: Row,
  stale: Row,
  sheet: Sheet,
  corner: Offset,
  disc: Disc,
) {
  spec (size, tall) = (near.tiles.size, Disc { ..disc, rows: disc.rows + 1 })

  require disc.is_begun(), is_within(disc.reach, disc.rows, disc.radius), stale.tiles.size == size
  require has_gathered(without, sheet, corner, disc), has_only_reached(stale, sheet, corner, disc)
  require has_added_rows(with_upper, without, sheet, corner.x, corner.y - disc.rows)
  require has_added_rows(near, with_upper, sheet, corner.x, corner.y + disc.rows)

  claim has_gathered(near, sheet, corner, tall), has_only_reached(stale, sheet, corner, tall)

  unfold has_added_rows(near, with_upper, sheet, corner.x, corner.y + disc.rows)
  spec (left, right) = (sheet.bounds.left, sheet.bounds.left + sheet.bounds.width)
  prove every number in 0..size, x in 0..8, y in 0..8 {
    if tile.is_ink(near.tiles[number], x, y) or tile.is_ink(stale.tiles[number], x, y) {
      is_reached(sheet, corner.x + 8 * (number - 1) + x, corner.y + y, tall, left, right)
    }
  } by {
    a_taller_disc_has_two_more(
      sheet,
      corner.x + 8 * (number - 1) + x,
      corner.y + y,
      disc,
      left,
      right,
    )
  }

  spec end = corner.x + 8 * (size - 2)
  prove every number in 1..size - 1, x in 0..8, y in 0..8 {
    if is_reached(sheet, corner.x + 8 * (number - 1) + x, corner.y + y, tall, corner.x, end) {
      tile.is_ink(near.tiles[number], x, y)
    }
  } by {
    a_taller_disc_has_two_more(
      sheet,
      corner.x + 8 * (number - 1) + x,
      corner.y + y,
      disc,
      corner.x,
      end,
    )
  }
}

proof fn a_whole_disc_reaches_what_is_near(
  sheet: Sheet,
  x: Int,
  y: Int,
  radius: Int,
  left: Int,
  right: Int,
) {
  require radius >= 0, left <= max(x - radius, sheet.bounds.left)
  require right >= min(x + radius + 1, sheet.bounds.left + sheet.bounds.width)

  spec disc = Disc { radius, rows: radius + 1, reach: 0 }
  claim is_reached(sheet, x, y, disc, left, right) == has_ink_near(sheet, x, y, radius)
}

proof fn clearing_takes_ink_away(pixels: u64, cleared: u64) {
  claim every x in 0..8, y in 0..8 {
    tile.is_ink(pixels & ~cleared, x, y)
      == (tile.is_ink(pixels, x, y) and not tile.is_ink(cleared, x, y))
  } by bits
}

proof fn a_tile_is_thinned(
  column: Int,
  pixels: u64,
  near: Row,
  left: Int,
  corner: Offset,
  first: Int,
  other: Sheet,
  radius: Int,
) {
  spec (number, box) = (column - first + 1, other.bounds)
  spec end = corner.x + 8 * (near.tiles.size - 2)

  require radius >= 0, corner.x == left + 8 * first, 0 < number < near.tiles.size - 1
  require has_gathered(near, other, corner, Disc { radius, rows: radius + 1, reach: 0 })
  require corner.x <= max(left + 8 * column - radius, box.left)
  require end >= min(left + 8 * column + 8 + radius, box.left + box.width)

  claim is_thinned(
    (column, pixels & ~near.tiles[number]),
    (column, pixels),
    left,
    corner.y,
    other,
    radius,
  )

  clearing_takes_ink_away(pixels, near.tiles[number])
  prove every x in 0..8, y in 0..8 {
    tile.is_ink(near.tiles[number], x, y)
      == has_ink_near(other, left + 8 * column + x, corner.y + y, radius)
  } by {
    a_whole_disc_reaches_what_is_near(
      other,
      left + 8 * column + x,
      corner.y + y,
      radius,
      corner.x,
      end,
    )
    a_whole_disc_reaches_what_is_near(
      other,
      left + 8 * column + x,
      corner.y + y,
      radius,
      box.left,
      box.left + box.width,
    )
  }
}

// Whether a tile is an earlier one, without the pixels that have ink near them.
spec fn is_thinned(
  now: (Int, u64),
  earlier: (Int, u64),
  left: Int,
  top: Int,
  other: Sheet,
  radius: Int,
) -> Bool {
  opaque

  claim if result { now.0 == earlier.0 }

  now.0 == earlier.0 and every x in 0..8, y in 0..8 {
    tile.is_ink(now.1, x, y)
      == (tile.is_ink(earlier.1, x, y)
        and not has_ink_near(other, left + 8 * now.0 + x, top + y, radius))
  }
}

proof fn all_are_thinned(
  tiles: [(Int, u64)],
  thinned: [(Int, u64)],
  earlier: [(Int, u64)],
  left: Int,
  top: Int,
  other: Sheet,
  radius: Int,
) {
  require band.are_in_order(earlier, Size.largest()), thinned.size == earlier.size
  require every j in 0..thinned.size {
    is_thinned(thinned[j], earlier[j], left, top, other, radius)
  }

  require every j in 0..tiles.size, i in 0..j { tiles[i].0 < tiles[j].0 }
  require every i in 0..tiles.size {
    any k in 0..thinned.size { thinned[k] == tiles[i] }
  }

  require every k in 0..thinned.size {
    thinned[k].1 == 0 or any i in 0..tiles.size { tiles[i] == thinned[k] }
  }

  claim are_thinned(tiles, earlier, left, top, other, radius)

  prove every x in 0..1 << 56, y in 0..8 {
    band.has(tiles, x, y)
      == (band.has(earlier, x, y) and not has_ink_near(other, left + x, top + y, radius))
  }
}
