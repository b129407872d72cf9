// The first search for changes. It finds the ink that has none of the other sheet's within a small
// radius, by looking in a window around each tile. That ink is suspected of being a change, and is
// one if the radius is the whole tolerance.
part proofs/suspects

import ./band { Band }
import ./distance { has_ink_near, is_within }
import ./rect { Offset }
import ./sheet { Placed, Sheet }
import ./tile
import ./windows { Batch, batch_size }

// A window reaches this far past its tile on every side.
pub const window_reach = 4

pub type Radius = Int where 0 <= it <= window_reach

// What's left of a tile's ink, with the tile's index in its part.
pub data Suspect { number: Int, pixels: u64 }

pub spec fn are_numbered(suspects: [Suspect], end: Int) -> Bool {
  (every i in 0..suspects.size { 0 <= suspects[i].number < end })
    and every j in 0..suspects.size, i in 0..j { suspects[i].number < suspects[j].number }
}

spec fn is_suspected(suspects: [Suspect], number: Int, x: Int, y: Int) -> Bool {
  any i in 0..suspects.size {
    suspects[i].number == number and tile.is_ink(suspects[i].pixels, x, y)
  }
}

// Whether these have just the far pixels of the first `count` tiles.
pub spec fn are_suspects(
  suspects: [Suspect],
  tiles: [Placed],
  count: Int,
  other: Sheet,
  radius: Int,
) -> Bool {
  opaque

  claim if result { count >= 0 and are_numbered(suspects, count) }
  claim if count == 0 and suspects.size == 0 { result }

  0 <= count <= tiles.size
    and are_numbered(suspects, count)
    and every number in 0..count, x in 0..8, y in 0..8 {
      placed = tiles[number]
      is_suspected(suspects, number, x, y)
        == (tile.is_ink(placed.pixels, x, y)
          and not has_ink_near(other, placed.left + x, placed.top + y, radius))
    }
}

// Whether these tiles are the suspects of a band, whose own tiles are numbered from `first`.
pub spec fn are_picked(
  tiles: [(Int, u64)],
  suspects: [Suspect],
  all: [(Int, u64)],
  first: Int,
) -> Bool {
  opaque
  (every j in 0..tiles.size, i in 0..j { tiles[i].0 < tiles[j].0 })
    and (every i in 0..tiles.size {
      any k in 0..all.size { all[k].0 == tiles[i].0 }
    })
    and every x in 0..1 << 56, y in 0..8 {
      band.has(tiles, x, y)
        == any k in 0..all.size { is_suspected(suspects, first + k, x - 8 * all[k].0, y) }
    }
}

// Searches the bands `first..end`, which are one part of a sheet.
pub fn find_suspects(
  sheet: Sheet,
  first: Size,
  end: Size,
  other: Sheet,
  radius: Radius,
) -> List<Suspect> {
  spec tiles = sheet.placed(first, end)
  claim are_suspects(result, tiles, tiles.size, other, radius)

  var suspects = List<Suspect>()
  corner = Offset { x: -window_reach, y: -window_reach }
  windows.each_batch(sheet, first, end, other, corner, (number, batch) => {
    invariant are_suspects(suspects, tiles, number, other, radius)

    spec earlier = suspects
    add_suspects(batch, radius, number, edit suspects)
    proof more_are_suspects(earlier, suspects, batch, tiles, number, other, radius)
  })

  suspects
}

// Returns a band's suspects, with their columns.
pub fn suspects_in(suspects: [Suspect], source: Band) -> List<(Int, u64)> {
  proved require are_numbered(suspects, Int.max_value())
  claim are_picked(result, suspects, source.listed(), source.start())

  start = suspects.partition_point(suspect => suspect.number < source.start())
  end = suspects.partition_point(suspect => suspect.number < source.end())
  tiles = suspects[start..end].map(suspect => (source.column_of(suspect.number), suspect.pixels))
  proof band.tiles_are_in_order(source)
  tiles
}

simd fn add_suspects(
  batch: Batch,
  radius: Radius,
  first_number: Int,
  edit suspects: List<Suspect>,
) {
  claim are_added(suspects, old suspects, batch, batch.size, radius, first_number)

  // Each radius gets its own copy of the loop, in which the disc is unrolled.
  match radius {
    0 => add_far_tiles(batch, 0, first_number, edit suspects)
    1 => add_far_tiles(batch, 1, first_number, edit suspects)
    2 => add_far_tiles(batch, 2, first_number, edit suspects)
    3 => add_far_tiles(batch, 3, first_number, edit suspects)
    else => add_far_tiles(batch, 4, first_number, edit suspects)
  }
}

inline fn add_far_tiles(
  batch: Batch,
  radius: Radius,
  first_number: Int,
  edit suspects: List<Suspect>,
) {
  claim are_added(suspects, old suspects, batch, batch.size, radius, first_number)

  for group in 0..batch.size.ceil_div(8) {
    var far = [u64(0); 8]
    for k in 0..8 {
      i = 8 * group + k
      far[k] = far_pixels(batch.tiles[i], window_in(batch, i), radius)
    }

    var any_far = u64(0)
    for k in 0..8 {
      invariant if any_far == 0 {
        every j in 0..k { far[j] == 0 }
      }

      any_far |= far[k]
    }

    if any_far == 0 { continue }
    for k, pixels in far {
      invariant are_added(
        suspects,
        old suspects,
        batch,
        min(8 * group + k, batch.size),
        radius,
        first_number,
      )

      if pixels != 0 {
        suspects.push(Suspect { number: first_number + 8 * group + k, pixels })
      }
    }
  }
}

// The other sheet's 16 by 16 pixels, with a tile in the middle of them.
data Window { top_left: u64, top_right: u64, bottom_left: u64, bottom_right: u64 }

inline fn window_in(batch: Batch, k: Int) -> Window {
  Window {
    top_left: batch.top_left[k],
    top_right: batch.top_right[k],
    bottom_left: batch.bottom_left[k],
    bottom_right: batch.bottom_right[k],
  }
}

spec fn Window.has(self, x: Int, y: Int) -> Bool {
  tile.is_ink(@top_left, x, y)
    or tile.is_ink(@top_right, x - 8, y)
    or tile.is_ink(@bottom_left, x, y - 8)
    or tile.is_ink(@bottom_right, x - 8, y - 8)
}

spec fn Window.has_ink_near(self, x: Int, y: Int, radius: Int) -> Bool {
  not every dx in -4..5, dy in -4..5 {
    dx * dx + dy * dy > radius * radius or not @has(x + dx, y + dy)
  }
}

inline fn far_pixels(ink: u64, window: Window, radius: Radius) -> u64 {
  claim every x in 0..8, y in 0..8 {
    tile.is_ink(result, x, y)
      == (tile.is_ink(ink, x, y) and not window.has_ink_near(x + 4, y + 4, radius))
  } by bits

  claim if ink == 0 { result == 0 }

  ink & ~near_pixels(window, radius)
}

// Gathers the window's rows from the middle outward. Each column of the disc takes what has been
// gathered by the time that it ends.
inline fn near_pixels(window: Window, radius: Radius) -> u64 {
  var left = u64(0), right = u64(0), near = u64(0)
  for dy in 0..window_reach + 1 {
    left |= tile.down(window.top_left, window.bottom_left, window_reach - dy)
    left |= tile.down(window.top_left, window.bottom_left, window_reach + dy)
    right |= tile.down(window.top_right, window.bottom_right, window_reach - dy)
    right |= tile.down(window.top_right, window.bottom_right, window_reach + dy)
    for dx in 0..window_reach + 1 {
      if dx * dx + dy * dy <= radius * radius < dx * dx + (dy + 1) * (dy + 1) {
        near |= tile.across(left, right, window_reach - dx)
          | tile.across(left, right, window_reach + dx)
      }
    }
  }

  near
}
