// Draws the scalloped borders of clouds.
//
// Each covered cell has a disc that passes through its four corners, and the outline is a stroke
// around the union of those discs. That gives one arc for each exposed side of a cell.
//
// Distances here are in half pixels, so the centers of cells and of pixels are whole numbers.
import parallel
import ./clouds { Arc, Grid }
import ./marks { Marks }
import ./sheet { Sheet }

// The side of a cell times the square root of 2, rounded up.
fn inner_radius(arc: Arc) -> Int { (arc * 1415).ceil_div(1000) }

fn outer_radius(arc: Arc) -> Int { inner_radius(arc) + 2 * max(arc / 12, 2) }

// Every pixel of a cell is in its disc, and so is inside the stroke.
pub proof fn a_disc_holds_its_cell(arc: Arc, dx: Int, dy: Int) {
  require -arc <= dx <= arc, -arc <= dy <= arc
  claim dx * dx + dy * dy <= inner_radius(arc) * inner_radius(arc)
}

// The cells of two clouds are at least two cells apart, so there's a pixel between their strokes.
pub proof fn strokes_stay_apart(arc: Arc) { claim 2 * outer_radius(arc) + 2 < 2 * (2 * arc) }

// Which of the three by three cells around a cell are covered. There are three bits for each
// column, with the lowest for its top cell, and the lowest three are the right column's.
type Surroundings = Int where 0 <= it < 1 << 9

const middle_cell = 1 << 4

// The stroke only crosses the open cells beside a cloud. How it does depends on their surroundings.
pub fn draw(grid: Grid, edit drawn: Marks) {
  borders = parallel.filled_by(grid.rows, row => border_cells(grid, row))

  var shapes = List<Surroundings>(), places = List<Int?>.filled(1 << 9, none)
  for cells in borders {
    for (_, shape) in cells {
      if places[shape] is none {
        places[shape] = shapes.size
        shapes.push(shape)
      }
    }
  }

  first = drawn.add_stamps(parallel.map(shapes, shape => stroke_in_cell(shape, grid.arc)))
  for row, cells in borders {
    for (column, shape) in cells {
      place = places[shape] else panic("every shape has a stamp")
      drawn.print(first + place, column * grid.arc, row * grid.arc)
    }
  }
}

// Lists the open cells in a row that touch a covered one, with their columns.
fn border_cells(grid: Grid, row: Int) -> List<(Int, Surroundings)> {
  var cells = List<(Int, Surroundings)>(), shape: Surroundings = 0
  for column in -1..grid.columns {
    var entering = 0
    for i in 0..3 {
      entering |= Int(grid.is_covered(column + 1, row - 1 + i)) << i
    }

    shape = ((shape << 3) | entering) % (1 << 9)
    if column >= 0 and shape != 0 and shape & middle_cell == 0 { cells.push((column, shape)) }
  }

  cells
}

fn stroke_in_cell(shape: Surroundings, arc: Arc) -> Sheet {
  marks.new_stamp(arc, arc, (y, edit draft) => {
    each_chord(shape, arc, outer_radius(arc), y, (left, right) => {
      draft.set_span(y % 8, left, right, true)
    })

    each_chord(shape, arc, inner_radius(arc), y, (left, right) => {
      draft.set_span(y % 8, left, right, false)
    })
  })
}

// Visits the span of pixels in a cell's row `y` that each of its neighbors' discs holds.
fn each_chord(shape: Surroundings, arc: Arc, radius: Int, y: Int, visit: fn(Int, Int)) {
  for bit in 0..9 {
    (column, row) = (1 - bit / 3, bit % 3 - 1)
    dy = (2 * y + 1) - (2 * row + 1) * arc
    if (shape >> bit) & 1 == 0 or dy.abs() > radius { continue }

    (center, reach) = ((2 * column + 1) * arc, (radius * radius - dy * dy).isqrt())
    visit((center - reach).clamp(0, 2 * arc) / 2, (center + reach + 1).clamp(0, 2 * arc) / 2)
  }
}
