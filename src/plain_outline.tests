// The drawing that src/outline.stet has to agree with. It draws every disc on every row.
import ./bitmap { Bitmap }
import ./clouds { Arc, Layout }

fn inner_radius(arc: Arc) -> Int { (arc * 1415).ceil_div(1000) }

fn outer_radius(arc: Arc) -> Int { inner_radius(arc) + 2 * max(arc / 12, 2) }

pub fn draw(layout: Layout, width: Size, height: Size) -> Bitmap {
  arc = layout.arc
  centers = List.filled_by(layout.grid.rows, row => covered_centers(layout, row))
  Bitmap.from_rows(width, height, (y, edit row) => {
    each_chord(centers, arc, outer_radius(arc), y, (left, right) => {
      bitmap.set_span(edit row, left, right)
    })

    each_chord(centers, arc, inner_radius(arc), y, (left, right) => {
      bitmap.clear_span(edit row, left, right)
    })
  })
}

// Returns the x of the center of each covered cell in a row.
fn covered_centers(layout: Layout, row: Int) -> List<Int> {
  var centers = List<Int>()
  for column in 0..layout.grid.columns {
    if layout.grid.is_covered(column, row) { centers.push((2 * column + 1) * layout.arc) }
  }

  centers
}

// Visits the span of pixels in row `y` that each disc holds.
fn each_chord(centers: [List<Int>], arc: Arc, radius: Int, y: Int, visit: fn(Int, Int)) {
  for row in max(y / arc - 1, 0)..min(y / arc + 2, centers.size) {
    dy = (2 * y + 1) - (2 * row + 1) * arc
    if dy.abs() > radius { continue }
    reach = (radius * radius - dy * dy).isqrt()
    for center in centers[row] { visit((center - reach) / 2, (center + reach + 1) / 2) }
  }
}
