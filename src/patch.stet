// Small blurred maps of a sheet's ink, and how well one matches another at each offset.
//
// A cell says how much of the paper around it is ink. So in large cells a hatch or a halftone is an
// even gray that matches nothing, and dust is faint.
import masks
import ./pose { Pose }
import ./sheet { Sheet }

// A patch is this many cells across. It stands for the core in its middle.
const side = 32
pub const core = 16

// A cell counts for less toward a patch's rim, or ink that slides in there would skew the scores.
const taper: List<F32> = List.filled_by(side * side, i => fade(i % side) * fade(i / side))
const tapered_area = taper.sum()

fn fade(at: Int) -> F32 {
  min((F32(min(at, side - 1 - at)) + 0.5) / F32((side - core) / 2), 1.0)
}

// In cells that have at least this many pixels, a tile's ink is taken as one lump.
const lumped_area = 200.0

// How much ink each of a square of cells has, in reading order.
data InkMap { side: Size, cells: List<F32> }

// Draws a sheet, which `pose` maps to cells that are counted from the map's middle.
fn InkMap.new(sheet: Sheet, pose: Pose, size: Size) -> InkMap {
  // There are two more cells on each side, for ink that's blurred in from outside.
  padded = size + 4
  middle = F64(padded - 1) / 2.0
  to_cells = pose.then(Pose(1.0, middle, middle))
  var sums = InkMap { side: padded, cells: List.filled(padded * padded, F32(0.0)) }
  sums.add_sheet(sheet, to_cells)
  sums.blurred(size)
}

simd fn InkMap.add_sheet(edit self, sheet: Sheet, to_cells: Pose) {
  area = to_cells.inverse().cover(F64(@side - 1), F64(@side - 1), sheet.bounds)
  weight = to_cells.growth()
  sheet.each_tile(area, (left, top, pixels) => {
    if weight * lumped_area <= 1.0 {
      (x, y) = center_of_ink(pixels)
      @add_ink(to_cells.at(F64(left) + x, F64(top) + y), weight * F64(pixels.count_ones()))
    } else {
      var rest = pixels
      while rest != 0 {
        bit = masks.first_set_bit(rest)
        @add_ink(to_cells.at(F64(left + 7 - bit % 8) + 0.5, F64(top + bit / 8) + 0.5), weight)
        rest = masks.clear_first_set_bit(rest)
      }
    }
  })
}

// The pixels of a tile whose column, or whose row, has each bit set.
const columns_with_bit: [u64; 3] = [
  0x5555_5555_5555_5555, 0x3333_3333_3333_3333, 0x0f0f_0f0f_0f0f_0f0f,
]

const rows_with_bit: [u64; 3] = [
  0xff00_ff00_ff00_ff00, 0xffff_0000_ffff_0000, 0xffff_ffff_0000_0000,
]

inline fn center_of_ink(pixels: u64) -> (F64, F64) {
  var across = 0, down = 0
  for bit in 0..3 {
    across += (pixels & columns_with_bit[bit]).count_ones() << bit
    down += (pixels & rows_with_bit[bit]).count_ones() << bit
  }

  count = F64(pixels.count_ones())
  (F64(across) / count + 0.5, F64(down) / count + 0.5)
}

// Shares some ink among the four cells around a point.
inline fn InkMap.add_ink(edit self, point: (F64, F64), amount: F64) {
  (x, y) = point
  if not (0.0 <= x < F64(@side - 1) and 0.0 <= y < F64(@side - 1)) { return }

  (column, row) = (x.to_int_clamped(0, @side), y.to_int_clamped(0, @side))
  (right, lower) = (x - F64(column), amount * (y - F64(row)))
  at = row * @side + column
  @cells[at] += F32((amount - lower) * (1.0 - right))
  @cells[at + 1] += F32((amount - lower) * right)
  @cells[at + @side] += F32(lower * (1.0 - right))
  @cells[at + @side + 1] += F32(lower * right)
}

// Returns the middle of the map. Without the blur, a hatch that's a little finer than the cells
// would show as stripes that move the wrong way.
fn InkMap.blurred(self, size: Size) -> InkMap {
  cells = List.filled_by(size * size, i => {
    at = (i / size + 2) * @side + i % size + 2
    (@blur_row(at - @side) + 2.0 * @blur_row(at) + @blur_row(at + @side)) / 16.0
  })

  InkMap { side: size, cells }
}

inline fn InkMap.blur_row(self, at: Int) -> F32 {
  @cells[at - 1] + 2.0 * @cells[at] + @cells[at + 1]
}

// The part of a sheet around `x`,`y`, in cells that are `cell` pixels across.
pub type Patch { pub readonly x: F64, pub readonly y: F64, cell: F64, ink: InkMap }

pub fn Patch.new(sheet: Sheet, x: F64, y: F64, cell: F64) -> Patch {
  Patch { x, y, cell, ink: InkMap(sheet, Pose(1.0 / cell, -x / cell, -y / cell), side) }
}

// The middle of a quarter of a patch's core, and how much it has to line up by.
pub data Spot { x: F64, y: F64, detail: F64 }

// Returns the quarters that have any detail, with the most detailed first.
pub fn Patch.quarters(self) -> List<Spot> {
  spots = List.filled_by(4, i => {
    (right, down) = (i % 2 * core / 2 - core / 2, i / 2 * core / 2 - core / 2)
    Spot {
      x: @x + @cell * F64(right + core / 4),
      y: @y + @cell * F64(down + core / 4),
      detail: @ink.detail(side / 2 + right, side / 2 + down),
    }
  })

  spots.filter(spot => spot.detail > 0.0).sorted_by(spot => -spot.detail)
}

// Rates the edges in a quarter. A straight line can slide along itself, so a corner counts for
// more.
fn InkMap.detail(self, left: Int, top: Int) -> F64 {
  var xx = 0.0, xy = 0.0, yy = 0.0
  for y in top..top + core / 2 {
    for x in left..left + core / 2 {
      at = y * @side + x
      across = F64(@cells[at + 1] - @cells[at - 1])
      down = F64(@cells[at + @side] - @cells[at - @side])
      xx += across * across
      xy += across * down
      yy += down * down
    }
  }

  xx * yy - xy * xy + (xx + yy) * (xx + yy) / 100.0
}

// How well a patch matches another sheet, from 0 to 1, at each offset of up to `radius` cells.
pub type Scores { radius: Size, values: List<F64> }

// `pose` maps the other sheet onto the patch's own. A score is the square of the correlation, so it
// doesn't matter which scan is darker.
pub fn Patch.compare(self, other: Sheet, pose: Pose, radius: Size) -> Scores {
  to_cells = pose.then(Pose(1.0 / @cell, -@x / @cell, -@y / @cell))
  field = InkMap(other, to_cells, side + 2 * radius)
  own = @ink.cells
  mean = dot(taper, own) / tapered_area
  pattern = List.filled_by(own.size, i => taper[i] * (own[i] - mean))

  // What's much fainter than a hairline across the patch counts for little.
  faint = F64(tapered_area) * (0.1 / @cell) * (0.1 / @cell)
  own_spread = F64(dot(pattern, own.map(value => value - mean))) + faint
  width = 2 * radius + 1
  values = List.filled_by(width * width, i => {
    (shared, spread) = correlate(pattern, field, i % width, i / width)
    if shared > 0.0 { shared * shared / (own_spread * (max(spread, 0.0) + faint)) } else { 0.0 }
  })

  Scores { radius, values }
}

fn dot(first: [F32], second: [F32]) -> F32 {
  var total = F32(0.0)
  for i, value in first { total += value * second[i] }
  total
}

// Returns the sum of a pattern's products with part of a map, and of that part's tapered,
// squared differences from its mean.
simd fn correlate(pattern: [F32], field: InkMap, left: Size, top: Size) -> (F64, F64) {
  var products = [F32(0.0); side], sums = [F32(0.0); side], squares = [F32(0.0); side]
  for y in 0..side {
    start = (top + y) * field.side + left
    (own, other) = (pattern[y * side..(y + 1) * side], field.cells[start..start + side])
    shares = taper[y * side..(y + 1) * side]
    for k in 0..side {
      products[k] += own[k] * other[k]
      sums[k] += shares[k] * other[k]
      squares[k] += shares[k] * other[k] * other[k]
    }
  }

  sum = F64(sums.sum())
  (F64(products.sum()), F64(squares.sum()) - sum * sum / F64(tapered_area))
}

// Returns the score at any offset, on a smooth curve near the nine around it. It's 0 at the rim.
pub fn Scores.at(self, right: F64, down: F64) -> F64 {
  limit = F64(@radius) - 0.5
  if not (right.abs() < limit and down.abs() < limit) { return 0.0 }

  width = 2 * @radius + 1
  (column, across) = weights(right + F64(@radius), width)
  (row, along) = weights(down + F64(@radius), width)
  var total = 0.0
  for j in 0..3 {
    at = (row + j - 1) * width + column
    total += along[j]
      * (across[0] * @values[at - 1] + across[1] * @values[at] + across[2] * @values[at + 1])
  }

  total
}

// Returns the nearest cell that isn't on the rim, and a quadratic spline's weights around it.
inline fn weights(place: F64, width: Size) -> (Int, [F64; 3]) {
  nearest = (place + 0.5).to_int_clamped(1, width - 2)
  t = place - F64(nearest)
  (nearest, [(0.5 - t) * (0.5 - t) / 2.0, 0.75 - t * t, (0.5 + t) * (0.5 + t) / 2.0])
}
