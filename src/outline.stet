// Draws the scalloped borders of clouds.
//
// Each covered cell has a disc that passes through its four corners, and the outline is a stroke
// around the union of those discs. That gives one arc for each exposed side of a cell.
//
// Distances here are in half pixels, so the centers of cells and of pixels are whole numbers.
part proofs/outline

import parallel
import ./band { Part }
import ./clouds { Arc, Cloud, Layout }
import ./distance { is_within }
import ./draft { Draft }
import ./grid { Grid }
import ./marks { Marks }
import ./rect { Rect }
import ./sheet { Sheet }

// The side of a cell times the square root of 2, rounded up.
fn inner_radius(arc: Arc) -> Int { (arc * 1415).ceil_div(1000) }

fn outer_radius(arc: Arc) -> Int { inner_radius(arc) + 2 * max(arc / 12, 2) }

// Whether a pixel is in the disc around a cell's center.
spec fn is_in_disc(arc: Arc, column: Int, row: Int, radius: Int, x: Int, y: Int) -> Bool {
  opaque
  is_within(2 * x + 1 - (2 * column + 1) * arc, 2 * y + 1 - (2 * row + 1) * arc, radius)
}

spec fn is_in_discs(layout: Layout, radius: Int, x: Int, y: Int) -> Bool {
  any column in 0..layout.grid.columns, row in 0..layout.grid.rows {
    layout.grid.has(column, row) and is_in_disc(layout.arc, column, row, radius, x, y)
  }
}

// Whether a pixel is inside an outline.
pub spec fn is_inside(layout: Layout, x: Int, y: Int) -> Bool {
  is_in_discs(layout, inner_radius(layout.arc), x, y)
}

// Whether a pixel is on an outline.
pub spec fn is_on(layout: Layout, x: Int, y: Int) -> Bool {
  opaque
  is_in_discs(layout, outer_radius(layout.arc), x, y) and not is_inside(layout, x, y)
}

// Whether a pixel is inside one cloud's outline, or on it.
pub spec fn belongs_to(cloud: Cloud, arc: Arc, x: Int, y: Int) -> Bool {
  any cell in cloud.cells {
    is_in_disc(arc, cell.column, cell.row, outer_radius(arc), x, y)
  }
}

// Every pixel of a covered cell is inside the outline.
pub proof fn a_disc_holds_its_cell(layout: Layout, x: Int, y: Int) {
  claim if layout.grid.has(x.floor_div(layout.arc), y.floor_div(layout.arc)) {
    is_inside(layout, x, y)
  }

  a_pixel_is_in_its_own_disc(layout.arc, x, y)
}

// No step leads out of a cloud without landing on its outline, even a diagonal one.
pub proof fn outlines_are_closed(layout: Layout, x: Int, y: Int, next_x: Int, next_y: Int) {
  require (next_x - x).abs() <= 1, (next_y - y).abs() <= 1
  claim if is_inside(layout, x, y) {
    is_inside(layout, next_x, next_y) or is_on(layout, next_x, next_y)
  }

  prove every column in 0..layout.grid.columns, row in 0..layout.grid.rows {
    if is_in_disc(layout.arc, column, row, inner_radius(layout.arc), x, y) {
      is_in_disc(layout.arc, column, row, outer_radius(layout.arc), next_x, next_y)
    }
  } by {
    a_step_stays_in_the_stroke(layout.arc, column, row, x, y, next_x, next_y)
  }
}

// Whatever is on an outline or inside one belongs to a cloud.
pub proof fn every_stroke_has_a_cloud(layout: Layout, x: Int, y: Int) {
  claim if is_on(layout, x, y) or is_inside(layout, x, y) {
    any cloud in layout.clouds { belongs_to(cloud, layout.arc, x, y) }
  }

  prove every column in 0..layout.grid.columns, row in 0..layout.grid.rows {
    if is_in_disc(layout.arc, column, row, inner_radius(layout.arc), x, y) {
      is_in_disc(layout.arc, column, row, outer_radius(layout.arc), x, y)
    }
  }
}

// No pixel of one cloud is a pixel of another, or next to one.
pub proof fn strokes_stay_apart(
  layout: Layout,
  i: Int,
  j: Int,
  x: Int,
  y: Int,
  next_x: Int,
  next_y: Int,
) {
  require 0 <= i < j < layout.clouds.size, (next_x - x).abs() <= 1, (next_y - y).abs() <= 1

  spec (first, second, arc) = (layout.clouds[i], layout.clouds[j], layout.arc)
  claim not (belongs_to(first, arc, x, y) and belongs_to(second, arc, next_x, next_y))

  prove every a in first.cells, b in second.cells {
    not (is_in_disc(arc, a.column, a.row, outer_radius(arc), x, y)
      and is_in_disc(arc, b.column, b.row, outer_radius(arc), next_x, next_y))
  } by {
    cells_are_an_arc_wide(arc, a.column, b.column)
    cells_are_an_arc_wide(arc, a.row, b.row)
  }
}

// Which of the three by three cells around a cell are covered. There are three bits for each
// column, with the lowest for its top cell, and the lowest three are the right column's.
type Surroundings = Int where 0 <= it < 1 << 9

const middle_cell = 1 << 4

// An open cell that touches a covered one.
data Border { column: Int, shape: Surroundings }

// The stroke only crosses the open cells beside a cloud. How it does depends on their surroundings.
pub fn draw(layout: Layout, edit drawn: Marks) {
  claim drawn.canvas == old drawn.canvas

  // It draws all of every outline, and nothing else.
  claim every x: Int, y: Int {
    drawn.has(x, y) == ((old drawn).has(x, y) or is_on(layout, x, y))
  }

  // These start a row above the layout.grid, so that an outline which left it would be noticed.
  borders = parallel.filled_by(layout.grid.rows + 2, i => border_cells(layout.grid, i - 1))
  stamps = add_stamps(borders, layout.arc, edit drawn)
  for i, cells in borders {
    invariant every x: Int, y: Int {
      drawn.has(x, y)
        == ((old drawn).has(x, y) or (is_on(layout, x, y) and y.floor_div(layout.arc) < i - 1))
    } by {
      strokes_are_in_borders(layout, x, y)
    }

    draw_row(layout, i - 1, cells, stamps, edit drawn)
  }
}

// Returns the number of each shape's stamp, for those that are needed.
fn add_stamps(borders: [List<Border>], arc: Arc, edit drawn: Marks) -> List<Int?> {
  claim drawn.canvas == old drawn.canvas, are_stamps(result, drawn.stamps, arc)
  claim every x: Int, y: Int { drawn.has(x, y) == (old drawn).has(x, y) }

  var is_needed = [false; 1 << 9]
  for cells in borders {
    for cell in cells { is_needed[cell.shape] = true }
  }

  shapes = List<Surroundings>.filled_by(1 << 9, shape => shape).filter(shape => is_needed[shape])
  first = drawn.add_stamps(parallel.map(shapes, shape => stroke_in_cell(shape, arc)))
  var numbers = List<Int?>.filled(1 << 9, none)
  for i, shape in shapes { numbers[shape] = first + i }

  numbers
}

fn draw_row(layout: Layout, row: Int, cells: [Border], stamps: [Int?], edit drawn: Marks) {
  proved require are_borders(cells, layout.grid, row, layout.grid.columns + 1),
    are_stamps(stamps, drawn.stamps, layout.arc)
  claim drawn.canvas == old drawn.canvas, identical(drawn.stamps, old drawn.stamps)
  claim every x: Int, y: Int {
    drawn.has(x, y)
      == ((old drawn).has(x, y) or (is_on(layout, x, y) and y.floor_div(layout.arc) == row))
  }

  for done, cell in cells {
    invariant every x: Int, y: Int {
      drawn.has(x, y)
        == ((old drawn).has(x, y)
          or (is_on(layout, x, y)
            and y.floor_div(layout.arc) == row
            and lists(cells, done, x.floor_div(layout.arc))))
    }

    stamp = stamps[cell.shape] else panic("every shape has a stamp")
    (left, top) = (cell.column * layout.arc, row * layout.arc)
    prove every x: Int, y: Int {
      drawn.stamps[stamp].has(x - left, y - top)
        == (is_on(layout, x, y)
          and x.floor_div(layout.arc) == cell.column
          and y.floor_div(layout.arc) == row)
    } by {
      a_stamp_has_its_cells_stroke(drawn.stamps[stamp], layout, cell.column, row, x, y)
    }

    drawn.print(stamp, left, top)
  }

  prove every x: Int, y: Int {
    if is_on(layout, x, y) and y.floor_div(layout.arc) == row {
      lists(cells, cells.size, x.floor_div(layout.arc))
    }
  } by {
    strokes_are_in_borders(layout, x, y)
  }
}

// Lists the open cells in a row that touch a covered one, from one left of the grid.
fn border_cells(grid: Grid, row: Int) -> List<Border> {
  claim are_borders(result, grid, row, grid.columns + 1)

  var cells = List<Border>(), shape: Surroundings = 0
  for column in -1..grid.columns + 1 {
    invariant shape == shape_around(grid, column - 1, row), are_borders(cells, grid, row, column)

    entering = Int(grid.is_covered(column + 1, row - 1))
      + 2 * Int(grid.is_covered(column + 1, row))
      + 4 * Int(grid.is_covered(column + 1, row + 1))
    shape = 8 * (shape % 64) + entering
    if is_border(shape) { cells.push(Border { column, shape }) }
  }

  cells
}

fn is_border(shape: Surroundings) -> Bool { shape != 0 and shape / middle_cell % 2 == 0 }

fn stroke_in_cell(shape: Surroundings, arc: Arc) -> Sheet {
  claim is_stamp(result, shape, arc)

  stamp = Sheet.build(
    Rect { left: 0, top: 0, width: arc, height: arc },
    (first, end, edit part) => { add_stroke_bands(shape, arc, first, end, edit part) },
  )

  prove every index in 0..stamp.band_count() {
    is_stroke_band(stamp.listed(index), shape, arc, index)
  }

  prove every x in 0..arc, y in 0..arc { stamp.has(x, y) == is_stroke(shape, arc, x, y) }

  stamp
}

fn add_stroke_bands(shape: Surroundings, arc: Arc, first: Size, end: Size, edit part: Part) {
  require part.band_count == 0
  claim every i in 0..end - first { is_stroke_band(part.listed(i), shape, arc, first + i) }

  var draft = Draft(arc)
  for index in first..end {
    invariant draft.is_blank(), draft.width() >= arc, part.band_count == index - first

    for row in 0..(arc - 8 * index).clamp(0, 8) {
      invariant draft.width() >= arc
      invariant every x in 0..arc, y in 0..8 {
        draft.has(x, y) == (y < row and is_stroke(shape, arc, x, 8 * index + y))
      }

      set_discs(shape, arc, outer_radius(arc), index, row, true, edit draft)
      set_discs(shape, arc, inner_radius(arc), index, row, false, edit draft)
    }

    draft.move_to(edit part)
    prove is_stroke_band(part.listed(index - first), shape, arc, index)
  }
}

// Inks or clears the pixels that the neighbors' discs hold, in one row of a cell's band.
fn set_discs(
  shape: Surroundings,
  arc: Arc,
  radius: Size,
  index: Size,
  row: Int,
  is_ink: Bool,
  edit draft: Draft,
) {
  proved require draft.width() >= arc
  claim draft.width() == old draft.width()
  claim every x in 0..arc, y in 0..8 {
    draft.has(x, y)
      == if y == row and is_in_shape(shape, 9, arc, radius, x, 8 * index + y) {
        is_ink
      } else {
        (old draft).has(x, y)
      }
  }

  for bit in 0..9 {
    invariant every x in 0..arc, y in 0..8 {
      draft.has(x, y)
        == if y == row and is_in_shape(shape, bit, arc, radius, x, 8 * index + y) {
          is_ink
        } else {
          (old draft).has(x, y)
        }
    }

    if not has_neighbor(shape, bit) { continue }
    (left, right) = chord(arc, 1 - bit / 3, bit % 3 - 1, radius, 8 * index + row)
    draft.set_span(row, left, right, is_ink)
  }
}

fn has_neighbor(shape: Surroundings, bit: Int) -> Bool { (shape >> bit) & 1 == 1 }

// Returns the span of pixels in the first cell's row `y` that another cell's disc holds.
fn chord(arc: Arc, column: Int, row: Int, radius: Size, y: Int) -> (Size, Size) {
  claim every x in 0..arc {
    (result.0 <= x < result.1) == is_in_disc(arc, column, row, radius, x, y)
  }

  (center, dy) = ((2 * column + 1) * arc, (2 * y + 1) - (2 * row + 1) * arc)
  room = radius * radius - dy * dy
  prove every x in 0..arc {
    is_in_disc(arc, column, row, radius, x, y) == (square(2 * x + 1 - center) <= room)
  }

  if room < 0 { return (0, 0) }

  reach = room.isqrt()
  prove every x in 0..arc {
    (square(2 * x + 1 - center) <= room) == ((2 * x + 1 - center).abs() <= reach)
  } by {
    a_root_bounds_a_square(2 * x + 1 - center, room, reach)
  }

  ((center - reach).clamp(0, 2 * arc) / 2, (center + reach + 1).clamp(0, 2 * arc) / 2)
}
