// Why the suspects are just the ink that has none near it.
part of suspects

// Whether these are the pixels of a batch's tile that have no ink near them in its window.
spec fn is_far_part(pixels: u64, batch: Batch, k: Int, radius: Int) -> Bool {
  opaque

  claim if result { 0 <= k < batch_size and (batch.tiles[k] != 0 or pixels == 0) }

  0 <= k < batch_size and (batch.tiles[k] != 0 or pixels == 0) and every x in 0..8, y in 0..8 {
    tile.is_ink(pixels, x, y)
      == (tile.is_ink(batch.tiles[k], x, y)
        and not window_in(batch, k).has_ink_near(x + 4, y + 4, radius))
  }
}

// Whether these are the earlier suspects, and then those among a batch's first `count` tiles.
// It asks nothing if the batch isn't padded with blank tiles, or doesn't follow the earlier ones.
spec fn are_added(
  suspects: [Suspect],
  earlier: [Suspect],
  batch: Batch,
  count: Int,
  radius: Int,
  first: Int,
) -> Bool {
  is_padded = every k in batch.size..batch_size { batch.tiles[k] == 0 }
  if not (is_padded and first >= 0 and are_numbered(earlier, first)) { return true }
  are_numbered(suspects, first + count)
    and suspects.size >= earlier.size
    and (every i in 0..earlier.size { suspects[i] == earlier[i] })
    and (every i in earlier.size..suspects.size {
      is_far_part(suspects[i].pixels, batch, suspects[i].number - first, radius)
    })
    and every k in 0..count {
      is_far_part(0, batch, k, radius)
        or any i in earlier.size..suspects.size { suspects[i].number == first + k }
    }
}

proof fn a_window_has_all_that_is_near(
  window: Window,
  other: Sheet,
  left: Int,
  top: Int,
  x: Int,
  y: Int,
  radius: Radius,
) {
  require other.shows(window.top_left, left, top), other.shows(window.top_right, left + 8, top)
  require other.shows(window.bottom_left, left, top + 8),
    other.shows(window.bottom_right, left + 8, top + 8)
  require 4 <= x < 12, 4 <= y < 12
  claim window.has_ink_near(x, y, radius) == has_ink_near(other, left + x, top + y, radius)

  prove every u in 0..16, v in 0..16 { window.has(u, v) == other.has(left + u, top + v) }

  spec box = other.bounds
  prove every u in box.left..box.left + box.width, v in box.top..box.top + box.height {
    if other.has(u, v) and is_within(u - left - x, v - top - y, radius) {
      window.has_ink_near(x, y, radius)
    }
  }
}

proof fn more_are_suspects(
  earlier: [Suspect],
  suspects: [Suspect],
  batch: Batch,
  tiles: [Placed],
  first: Int,
  other: Sheet,
  radius: Radius,
) {
  spec corner = Offset { x: -window_reach, y: -window_reach }

  require are_suspects(earlier, tiles, first, other, radius),
    batch.is_right(tiles, first, other, corner)
  require are_added(suspects, earlier, batch, batch.size, radius, first)

  claim are_suspects(suspects, tiles, first + batch.size, other, radius)

  prove every number in 0..first, x in 0..8, y in 0..8 {
    is_suspected(suspects, number, x, y) == is_suspected(earlier, number, x, y)
  }

  prove every number in first..first + batch.size, x in 0..8, y in 0..8 {
    placed = tiles[number]
    is_suspected(suspects, number, x, y)
      == (tile.is_ink(placed.pixels, x, y)
        and not has_ink_near(other, placed.left + x, placed.top + y, radius))
  } by {
    spec k = number - first
    a_window_has_all_that_is_near(
      window_in(batch, k),
      other,
      tiles[number].left - 4,
      tiles[number].top - 4,
      x + 4,
      y + 4,
      radius,
    )
    if not suspects.any(suspect => suspect.number == number) {
      prove is_far_part(0, batch, k, radius), not is_suspected(suspects, number, x, y)
    }
  }
}
