// Finds the areas where shading may hide a change.
//
// Every pixel of gray shading is within the tolerance of one of its dots, so nothing that's drawn
// over it gets a cloud. The canvas is cut into squares of four by four blocks, each of them a tile.
// An area is a connected set of shaded squares and their neighbors.
import parallel
import ./changes { Comparison, Counts }
import ./clouds { ChangedCells, Grid }
import ./cutout { Cutout }
import ./rect { Rect }
import ./sheet { Sheet }
import ./surface { Row }

const side = 32

// No two pixels of a block are further apart than this.
const block_diagonal = 10

// The counts are of the differing pixels that the tolerance ignored.
pub data Area { bounds: Rect, counts: Counts }

// Lists the areas that have such pixels, by their top edges and then their left ones. The canvas
// has its corner at 0,0.
pub fn find_areas(comparison: Comparison, width: Size, height: Size) -> List<Area> {
  (columns, rows) = (width.ceil_div(side), height.ceil_div(side))
  shaded = parallel.filled_by(rows, row => {
    shaded_columns(comparison.before, columns, row, comparison.tolerance)
      + shaded_columns(comparison.after, columns, row, comparison.tolerance)
  })

  grid = Grid.around(shaded, columns, side)
  ignored = parallel.filled_by(rows, row => count_ignored(comparison, grid, row))
  areas = grid.clusters(ignored)
    .map(cluster => Area { bounds: grid.bounds_of(cluster), counts: cluster.counts })
  areas
    .filter(area => area.counts != Counts {})
    .sorted_by(area => (area.bounds.top, area.bounds.left))
}

// Lists the squares of a row that one sheet shades.
fn shaded_columns(sheet: Sheet, columns: Size, row: Int, tolerance: Size) -> List<Int> {
  var shaded = List.filled_by(columns, column => column)
  for band in 4 * row..4 * row + 4 {
    ink = blocks_of(sheet, columns, band)
    shaded.retain(
      column => in_square(ink, column).all(block => block != 0 and block != u64.max_value())
    )
    if shaded.is_empty() { return shaded }
  }

  // Each block has ink by now, so a tolerance of its diagonal already reaches all of it.
  for band in 4 * row..4 * row + 4 {
    near = changes.pixels_near(sheet, 8 * band, 4 * columns, min(tolerance, block_diagonal))
    shaded.retain(column => in_square(near, column).all(block => block == u64.max_value()))
    if shaded.is_empty() { return shaded }
  }

  shaded
}

// Counts what the tolerance ignored in each of a row's covered squares.
fn count_ignored(comparison: Comparison, grid: Grid, row: Int) -> ChangedCells {
  var squares = ChangedCells()
  for column in 0..grid.columns {
    if grid.is_covered(column, row) { squares.push((column, Counts {})) }
  }

  if squares.is_empty() { return squares }
  for band in 4 * row..4 * row + 4 {
    before = blocks_of(comparison.before, grid.columns, band)
    after = blocks_of(comparison.after, grid.columns, band)
    added = blocks_of(comparison.added, grid.columns, band)
    removed = blocks_of(comparison.removed, grid.columns, band)
    for edit square in squares {
      square.1.added += count_unmatched(after, before, added, square.0)
      square.1.removed += count_unmatched(before, after, removed, square.0)
    }
  }

  squares
}

// Counts the ink in four blocks that isn't the other sheet's too, and isn't a change.
fn count_unmatched(ink: Row, other: Row, changed: Row, column: Int) -> Int {
  var total = 0
  for i in 4 * column + 1..4 * column + 5 {
    total += (ink.tiles[i] & ~other.tiles[i] & ~changed.tiles[i]).count_ones()
  }

  total
}

// Returns a sheet's ink in one row of blocks, with a spare tile at each end.
fn blocks_of(sheet: Sheet, columns: Size, band: Int) -> Row {
  area = Rect { left: 0, top: 8 * band, width: side * columns, height: 8 }
  var blocks = Row.blank(4 * columns + 2), cutout = Cutout(sheet, area)
  cutout.paint(area.top, 1, edit blocks)
  blocks
}

fn in_square(blocks: Row, column: Int) -> [u64] { blocks.tiles[4 * column + 1..4 * column + 5] }
