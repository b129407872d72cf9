// Suggests better offsets for a sheet that's lined up with the wrong lines of a hatch or a grid.
//
// Such an offset matches the pattern and little else. It beats all its neighbors, and halving can
// make it look better than the true one. So a few tiles are taken as probes, and tried at every
// offset at full size. Those that are matched worst have the rest of the drawing, and show which
// lines belong together. As many ordinary ones keep the pattern in step.
import parallel
import ./cutout { Cutout }
import ./rect { Offset, Rect }
import ./sheet { Sheet }
import ./surface { Row }
import ./tile

// The moving sheet is cut into this many blocks each way, and each with ink gives two probes.
const blocks_per_side = 8

// One core tries this many rows of offsets at a time.
const rows_per_job = 32

// A tile of the moving sheet, with its corner's place.
data Probe { left: Int, top: Int, pixels: u64 }

// How many of the probes' pixels differ at an offset, and how far it is from the current one.
data Rated { offset: Offset, mismatches: Int, distance: Int }

fn Rated.rank(self) -> (Int, Int) { (@mismatches, @distance) }

// Returns up to `wanted` of the offsets in an area, each from a different row, with the best first.
pub fn suggest(
  moving: Sheet,
  fixed: Sheet,
  current: Offset,
  area: Rect,
  wanted: Size,
) -> List<Offset> {
  probes = parallel.filled_by(blocks_per_side, row => choose(moving, fixed, current, row)).join([])
  if probes.is_empty() { return [] }

  jobs = parallel.filled_by(area.height.ceil_div(rows_per_job), job => {
    top = area.top + job * rows_per_job
    rows = Rect { ..area, top, height: min(rows_per_job, area.bottom() - top) }
    best_in_rows(probes, fixed, current, rows)
  })

  jobs.join([]).sorted_by(rated => rated.rank()).first_items(wanted).map(rated => rated.offset)
}

// A block's first tile, and the first of those with the most `unmatched` ink.
data Choice { first: Probe? = none, worst: Probe? = none, unmatched: Int = -1 }

// Returns the probes for a row of blocks. Tiles that have slid off the other sheet are passed over,
// since the true offset may leave those unmatched too.
simd fn choose(moving: Sheet, fixed: Sheet, current: Offset, row: Size) -> List<Probe> {
  columns = moving.bounds.width.ceil_div(8)
  (width, height) =
    (columns.ceil_div(blocks_per_side), moving.band_count().ceil_div(blocks_per_side))
  area = Rect { ..moving.bounds, top: moving.bounds.top + 8 * row * height, height: 8 * height }

  var choices = List.filled(blocks_per_side, Choice {})
  var cutout = Cutout(fixed, area.moved(current.x, current.y)), under = Row.blank(columns + 2)
  for index in row * height..min((row + 1) * height, moving.band_count()) {
    top = moving.bounds.top + 8 * index
    under.tiles.fill(0)
    cutout.paint(top + current.y, 1, edit under)
    for block, edit choice in choices {
      start = block * width
      moving.band(index).each_tile(start, start + width, (i, pixels) => {
        unmatched = (pixels & ~under.tiles[1 + start + i]).count_ones()
        left = moving.bounds.left + 8 * (start + i)
        landing = Rect { left, top, width: 8, height: 8 }.moved(current.x, current.y)
        if unmatched > choice.unmatched and fixed.bounds.covers(landing) {
          probe = Probe { left, top, pixels }
          choice = Choice { first: choice.first else probe, worst: probe, unmatched }
        }
      })
    }
  }

  choices.filter_map(choice => choice.first) + choices.filter_map(choice => choice.worst)
}

// Returns the first of the best offsets in each row of an area.
simd fn best_in_rows(probes: [Probe], fixed: Sheet, current: Offset, area: Rect) -> List<Rated> {
  columns = area.width.ceil_div(8)
  reach = Rect { ..area, width: 8 * (columns + 1), height: area.height + 7 }
  var cutouts = probes.map(probe => Cutout(fixed, reach.moved(probe.left, probe.top)))

  var best = List<Rated>(), under = Row.blank(columns + 3)
  for y in area.top..area.bottom() {
    // Offsets that are whole tiles apart are counted together.
    var counts = List.filled(8, List.filled(columns, u64(0)))
    for i, probe in probes {
      under.tiles.fill(0)
      cutouts[i].paint(probe.top + y, 1, edit under)
      for shift in 0..8 {
        add_mismatches(probe.pixels, under.tiles[1..], shift, edit counts[shift])
      }
    }

    row = List.filled_by(area.width, i => {
      offset = Offset { x: area.left + i, y }
      distance = (offset.x - current.x).abs() + (y - current.y).abs()
      Rated { offset, mismatches: Int(counts[i % 8][i / 8]), distance }
    })

    best.push(row.min_by(rated => rated.rank()) else panic("the area has no width"))
  }

  best
}

// Adds a tile's mismatches at every eighth pixel along a row, from `shift` on.
inline fn add_mismatches(pixels: u64, row: [u64], shift: tile.Edge, edit counts: [u64]) {
  require counts.size < row.size

  // No count can pass 64 for each probe, and a test for overflow would rule out vector code.
  for i in 0..counts.size {
    counts[i] +%= u64((pixels ^ tile.across(row[i], row[i + 1], shift)).count_ones())
  }
}
