// Why the stamps in the open cells add up to a stroke around the discs.
part of outline

spec fn square(n: Int) -> Int {
  opaque

  claim result >= 0

  n * n
}

proof fn a_root_bounds_a_square(n: Int, limit: Int, root: Int) {
  require 0 <= root, root * root <= limit < (root + 1) * (root + 1)
  claim (square(n) <= limit) == (n.abs() <= root)
}

proof fn cells_are_an_arc_wide(arc: Arc, a: Int, b: Int) {
  claim if a + 2 <= b { (2 * a + 1) * arc + 4 * arc <= (2 * b + 1) * arc }
  claim if b + 2 <= a { (2 * b + 1) * arc + 4 * arc <= (2 * a + 1) * arc }
}

proof fn a_disc_stays_near(arc: Arc, column: Int, row: Int, radius: Int, x: Int, y: Int) {
  require 0 <= radius <= outer_radius(arc)

  spec (dx, dy) = (2 * x + 1 - (2 * column + 1) * arc, 2 * y + 1 - (2 * row + 1) * arc)
  claim if is_in_disc(arc, column, row, radius, x, y) {
    dx.abs() < 2 * arc - 1
      and dy.abs() < 2 * arc - 1
      and (x.floor_div(arc) - column).abs() <= 1
      and (y.floor_div(arc) - row).abs() <= 1
  }

  distance.a_disc_is_in_its_square(dx, dy, radius)
  cells_are_an_arc_wide(arc, column, x.floor_div(arc))
}

proof fn a_pixel_is_in_its_own_disc(arc: Arc, x: Int, y: Int) {
  spec (column, row) = (x.floor_div(arc), y.floor_div(arc))
  claim is_in_disc(arc, column, row, inner_radius(arc), x, y)

  distance.nearer_is_within(
    arc,
    arc,
    inner_radius(arc),
    2 * x + 1 - (2 * column + 1) * arc,
    2 * y + 1 - (2 * row + 1) * arc,
    inner_radius(arc),
  )
}

proof fn a_step_stays_in_the_stroke(
  arc: Arc,
  column: Int,
  row: Int,
  x: Int,
  y: Int,
  next_x: Int,
  next_y: Int,
) {
  require (next_x - x).abs() <= 1, (next_y - y).abs() <= 1

  spec (inner, outer) = (inner_radius(arc), outer_radius(arc))
  claim if is_in_disc(arc, column, row, inner, x, y) {
    is_in_disc(arc, column, row, outer, next_x, next_y)
  }

  spec (dx, dy) = (2 * x + 1 - (2 * column + 1) * arc, 2 * y + 1 - (2 * row + 1) * arc)
  if is_within(dx, dy, inner) {
    distance.nearer_is_within(
      dx.abs() + 2,
      dy.abs() + 2,
      inner + 4,
      dx + 2 * (next_x - x),
      dy + 2 * (next_y - y),
      outer,
    )
  }
}

spec fn column_bits(grid: Grid, column: Int, row: Int) -> Int {
  Int(grid.has(column, row - 1))
    + 2 * Int(grid.has(column, row))
    + 4 * Int(grid.has(column, row + 1))
}

spec fn shape_around(grid: Grid, column: Int, row: Int) -> Surroundings {
  column_bits(grid, column + 1, row)
    + 8 * column_bits(grid, column, row)
    + 64 * column_bits(grid, column - 1, row)
}

proof fn a_shape_has_its_neighbors(grid: Grid, column: Int, row: Int, bit: Int) {
  require 0 <= bit < 9
  claim has_neighbor(shape_around(grid, column, row), bit)
    == grid.has(column + 1 - bit / 3, row + bit % 3 - 1)
}

spec fn lists(cells: [Border], count: Int, column: Int) -> Bool {
  any i in 0..min(count, cells.size) { cells[i].column == column }
}

// Whether these have their right shapes, and include all of a row's borders before `end`.
spec fn are_borders(cells: [Border], grid: Grid, row: Int, end: Int) -> Bool {
  (every i in 0..cells.size { cells[i].shape == shape_around(grid, cells[i].column, row) })
    and every column in -1..end {
      if is_border(shape_around(grid, column, row)) { lists(cells, cells.size, column) }
    }
}

// Whether a pixel is in the disc of one of a cell's first `count` neighbors.
spec fn is_in_shape(
  shape: Surroundings,
  count: Int,
  arc: Arc,
  radius: Int,
  x: Int,
  y: Int,
) -> Bool {
  any bit in 0..min(count, 9) {
    has_neighbor(shape, bit) and is_in_disc(arc, 1 - bit / 3, bit % 3 - 1, radius, x, y)
  }
}

spec fn is_stroke(shape: Surroundings, arc: Arc, x: Int, y: Int) -> Bool {
  is_in_shape(shape, 9, arc, outer_radius(arc), x, y)
    and not is_in_shape(shape, 9, arc, inner_radius(arc), x, y)
}

spec fn is_stroke_band(tiles: [(Int, u64)], shape: Surroundings, arc: Arc, index: Int) -> Bool {
  opaque
  every x in 0..arc, y in 0..min(arc - 8 * index, 8) {
    band.has(tiles, x, y) == is_stroke(shape, arc, x, 8 * index + y)
  }
}

spec fn is_stamp(stamp: Sheet, shape: Surroundings, arc: Arc) -> Bool {
  opaque
  stamp.bounds == Rect { left: 0, top: 0, width: arc, height: arc }
    and every x in 0..arc, y in 0..arc { stamp.has(x, y) == is_stroke(shape, arc, x, y) }
}

spec fn are_stamps(numbers: [Int?], stamps: [Sheet], arc: Arc) -> Bool {
  every shape in 0..min(numbers.size, 1 << 9) {
    if numbers[shape] is some(number) {
      0 <= number < stamps.size and is_stamp(stamps[number], shape, arc)
    }
  }
}

proof fn only_neighbors_reach(layout: Layout, radius: Int, x: Int, y: Int) {
  require 0 <= radius <= outer_radius(layout.arc)

  spec arc = layout.arc
  spec (column, row) = (x.floor_div(layout.arc), y.floor_div(layout.arc))
  claim is_in_discs(layout, radius, x, y) == is_in_shape(
    shape_around(layout.grid, column, row),
    9,
    arc,
    radius,
    x - column * arc,
    y - row * arc,
  )

  spec (shape, u, v) = (shape_around(layout.grid, column, row), x - column * arc, y - row * arc)

  prove every c in 0..layout.grid.columns, r in 0..layout.grid.rows {
    if layout.grid.has(c, r) and is_in_disc(arc, c, r, radius, x, y) {
      is_in_shape(shape, 9, arc, radius, u, v)
    }
  } by {
    spec bit = 3 * (column + 1 - c) + r - row + 1
    a_disc_stays_near(arc, c, r, radius, x, y)
    prove 0 <= bit < 9, 1 - bit / 3 == c - column, bit % 3 - 1 == r - row
    a_shape_has_its_neighbors(layout.grid, column, row, bit)
  }
}

proof fn a_stamp_has_its_cells_stroke(
  stamp: Sheet,
  layout: Layout,
  column: Int,
  row: Int,
  x: Int,
  y: Int,
) {
  spec arc = layout.arc

  require is_stamp(stamp, shape_around(layout.grid, column, row), arc)

  claim stamp.has(x - column * arc, y - row * arc)
    == (is_on(layout, x, y) and x.floor_div(arc) == column and y.floor_div(arc) == row)

  prove (0 <= x - column * arc < arc) == (x.floor_div(arc) == column)
  prove (0 <= y - row * arc < arc) == (y.floor_div(arc) == row)
  only_neighbors_reach(layout, inner_radius(arc), x, y)
  only_neighbors_reach(layout, outer_radius(arc), x, y)
}

proof fn strokes_are_in_borders(layout: Layout, x: Int, y: Int) {
  spec (column, row) = (x.floor_div(layout.arc), y.floor_div(layout.arc))
  claim if is_on(layout, x, y) {
    -1 <= column <= layout.grid.columns
      and -1 <= row <= layout.grid.rows
      and is_border(shape_around(layout.grid, column, row))
  }

  a_disc_holds_its_cell(layout, x, y)
  only_neighbors_reach(layout, outer_radius(layout.arc), x, y)
}
