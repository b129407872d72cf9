// Finds the real changes between two aligned sheets. A pixel of ink is a change if the other sheet
// has no ink within the tolerance of it, measured in a straight line.
import ./cutout { Cutout }
import ./rect { Offset, Rect }
import ./sheet { Sheet }
import ./surface { Row }
import ./tile
import ./windows { Batch, Lanes, batch_size }

// A window reaches this far past its tile on every side.
const window_reach = 4

type Radius = Int where 0 <= it <= window_reach

// Changed pixels, by which sheet has the ink.
pub data Counts { added: Int = 0, removed: Int = 0 }

pub fn Counts.add(edit self, other: Counts) {
  @added += other.added
  @removed += other.removed
}

pub data Comparison { before: Sheet, after: Sheet, added: Sheet, removed: Sheet }

pub fn compare(take before: Sheet, take after: Sheet, tolerance: Size) -> Comparison {
  // Both sheets are treated alike, so swapping them swaps what's added and what's removed.
  claim result.added == far_ink(after, before, tolerance)
  claim result.removed == far_ink(before, after, tolerance)

  added = far_ink(after, before, tolerance)
  removed = far_ink(before, after, tolerance)
  Comparison { before, after, added, removed }
}

pub fn Comparison.totals(self) -> Counts { Counts { added: @added.ink, removed: @removed.ink } }

pub proof fn swapping_swaps_the_counts(a: Sheet, b: Sheet, tolerance: Size) {
  claim if compare(a, b, tolerance) returns forward and compare(b, a, tolerance) returns backward {
    forward.totals().added == backward.totals().removed
      and forward.totals().removed == backward.totals().added
  }
}

// Returns the ink of a sheet that's further than the tolerance from all the ink of another.
fn far_ink(sheet: Sheet, other: Sheet, tolerance: Size) -> Sheet {
  Sheet.build(sheet.bounds, (first, end, edit part) => {
    suspects = find_suspects(sheet, first, end, other, min(tolerance, window_reach))
    var rest = suspects[..]
    for index in first..end {
      source = sheet.band(index)
      count = rest.partition_point(suspect => suspect.number < source.end())
      var tiles = rest[..count].map(suspect => (source.column_of(suspect.number), suspect.pixels))
      look_further(edit tiles, sheet, index, other, tolerance)
      part.add_tiles(tiles)
      rest = rest[count..]
    }
  })
}

// What's left of a tile's ink, with the tile's index in its part.
data Suspect { number: Int, pixels: u64 }

fn find_suspects(
  sheet: Sheet,
  first: Size,
  end: Size,
  other: Sheet,
  radius: Radius,
) -> List<Suspect> {
  var suspects = List<Suspect>()
  corner = Offset { x: -window_reach, y: -window_reach }
  windows.each_batch(sheet, first, end, other, corner, (number, batch) => {
    add_suspects(batch, radius, number, edit suspects)
  })

  suspects
}

simd fn add_suspects(
  batch: Batch,
  radius: Radius,
  first_number: Int,
  edit suspects: List<Suspect>,
) {
  // Each radius gets its own copy of the loop, in which the disc is unrolled.
  match radius {
    0 => add_far_tiles(batch, 0, first_number, edit suspects)
    1 => add_far_tiles(batch, 1, first_number, edit suspects)
    2 => add_far_tiles(batch, 2, first_number, edit suspects)
    3 => add_far_tiles(batch, 3, first_number, edit suspects)
    else => add_far_tiles(batch, 4, first_number, edit suspects)
  }
}

inline fn add_far_tiles(
  batch: Batch,
  radius: Radius,
  first_number: Int,
  edit suspects: List<Suspect>,
) {
  for group in 0..batch.size.ceil_div(8) {
    var far = [u64(0); 8]
    for k in 0..8 {
      i = 8 * group + k
      window = Window {
        top_left: batch.top_left[i],
        top_right: batch.top_right[i],
        bottom_left: batch.bottom_left[i],
        bottom_right: batch.bottom_right[i],
      }

      far[k] = far_pixels(batch.tiles[i], window, radius)
    }

    var any_far = u64(0)
    for k in 0..8 { any_far |= far[k] }
    if any_far == 0 { continue }
    for k, pixels in far {
      if pixels != 0 {
        suspects.push(Suspect { number: first_number + 8 * group + k, pixels })
      }
    }
  }
}

// The other sheet's 16 by 16 pixels, with a tile in the middle of them.
data Window { top_left: u64, top_right: u64, bottom_left: u64, bottom_right: u64 }

spec fn Window.has(self, x: Int, y: Int) -> Bool {
  tile.is_ink(@top_left, x, y)
    or tile.is_ink(@top_right, x - 8, y)
    or tile.is_ink(@bottom_left, x, y - 8)
    or tile.is_ink(@bottom_right, x - 8, y - 8)
}

spec fn Window.has_ink_near(self, x: Int, y: Int, radius: Int) -> Bool {
  not every dx in -4..5, dy in -4..5 {
    dx * dx + dy * dy > radius * radius or not @has(x + dx, y + dy)
  }
}

inline fn far_pixels(ink: u64, window: Window, radius: Radius) -> u64 {
  claim every x in 0..8, y in 0..8 {
    tile.is_ink(result, x, y)
      == (tile.is_ink(ink, x, y) and not window.has_ink_near(x + 4, y + 4, radius))
  } by bits

  ink & ~near_pixels(window, radius)
}

// Gathers the window's rows from the middle outward. Each column of the disc takes what has been
// gathered by the time that it ends.
inline fn near_pixels(window: Window, radius: Radius) -> u64 {
  var left = u64(0), right = u64(0), near = u64(0)
  for dy in 0..window_reach + 1 {
    left |= tile.down(window.top_left, window.bottom_left, window_reach - dy)
    left |= tile.down(window.top_left, window.bottom_left, window_reach + dy)
    right |= tile.down(window.top_right, window.bottom_right, window_reach - dy)
    right |= tile.down(window.top_right, window.bottom_right, window_reach + dy)
    for dx in 0..window_reach + 1 {
      if dx * dx + dy * dy <= radius * radius < dx * dx + (dy + 1) * (dy + 1) {
        near |= tile.across(left, right, window_reach - dx)
          | tile.across(left, right, window_reach + dx)
      }
    }
  }

  near
}

// Drops the suspects in a sheet's band that have ink within a tolerance that no window can hold.
// Each is a tile with its column. Most go at a small radius, which is much quicker to search.
fn look_further(
  edit suspects: List<(Int, u64)>,
  sheet: Sheet,
  index: Int,
  other: Sheet,
  tolerance: Size,
) {
  // No two pixels are further apart than this, so a larger tolerance would find the same changes.
  both = sheet.bounds.union(other.bounds)
  limit = min(tolerance, both.width + both.height)

  var radius = window_reach
  while radius < limit and not suspects.is_empty() {
    radius = min(4 * radius, limit)
    margin = radius.ceil_div(8)
    first = max(suspects[0].0 - margin, (both.left - sheet.bounds.left).floor_div(8))
    end = min(
      suspects[suspects.size - 1].0 + 1 + margin,
      (both.right() - sheet.bounds.left).ceil_div(8),
    )

    corner = Offset { x: sheet.bounds.left + 8 * first, y: sheet.bounds.top + 8 * index }
    near = near_ink(other, corner, end - first, radius)
    for edit suspect in suspects { suspect.1 &= ~near[suspect.0 - first + 1] }
    suspects.retain(((_, pixels)) => pixels != 0)
  }
}

// Finds the pixels that have ink within `radius`, in `count` tiles side by side. It only looks at
// the ink that's above and below them. The result has a spare tile at each end.
//
// It gathers rows from the middle outward, and widens all that it has so far before each new pair.
// So a row ends up widened by its own reach, and the work grows with the radius and not the area.
simd fn near_ink(sheet: Sheet, corner: Offset, count: Size, radius: Size) -> List<u64> {
  var near = Row.blank(count + 2), wider = copy near, reach = radius
  for rows in 0..=radius {
    while reach * reach + rows * rows > radius * radius {
      for i in 1..=count {
        wider.tiles[i] = near.tiles[i]
          | tile.across(near.tiles[i - 1], near.tiles[i], 7)
          | tile.across(near.tiles[i], near.tiles[i + 1], 1)
      }

      swap(edit near, edit wider)
      reach -= 1
    }

    for y in [corner.y - rows, corner.y + rows] {
      var cutout = Cutout(sheet, Rect { left: corner.x, top: y, width: 8 * count, height: 8 })
      cutout.paint(y, 1, edit near)
    }
  }

  near.tiles
}
