// Takes two sheets through every stage, from aligning them to drawing their clouds.
import ./align
import ./changes { Comparison, Counts }
import ./clouds { Arc, Layout }
import ./label
import ./marks { Marks }
import ./outline
import ./overlay { Overlay }
import ./sheet { Sheet }
import ./rect { Rect }

// By default this many arcs fit along a sheet's short side, which makes one about 3 mm wide on A0.
const arcs_per_side = 300

// Distances are in pixels.
pub data Settings { tolerance: Size, max_shift: Size, arc: Arc? = none }

// Positions are on a canvas that holds all of both sheets, with a margin for the clouds.
pub data Revision {
  canvas: Rect,
  comparison: Comparison,
  totals: Counts,
  layout: Layout,
  is_poor_match: Bool,  // So much changed that the sheets may not be aligned.
}

pub fn examine(take before: Sheet, take after: Sheet, settings: Settings) -> Revision {
  offset = align.find_offset(before, after, settings.max_shift)
  both_sheets = after.bounds.union(before.bounds.moved(offset.x, offset.y))
  arc = settings.arc else default_arc(both_sheets)
  canvas = both_sheets.grown(clouds.margin_cells * arc)

  comparison = changes.compare(
    before.moved(offset.x - canvas.left, offset.y - canvas.top),
    after.moved(-canvas.left, -canvas.top),
    settings.tolerance,
  )
  totals = comparison.totals()
  layout = clouds.group(comparison, canvas.width, canvas.height, arc)

  // A missed change is the worst mistake that this program could make, so it's checked on each run.
  var in_clouds = Counts {}
  for cloud in layout.clouds { in_clouds.add(cloud.counts) }
  if in_clouds != totals { panic("a change is outside every cloud") }

  is_poor_match =
    10 * (totals.added + totals.removed) > comparison.before.ink + comparison.after.ink
  Revision { canvas: Rect { ..canvas, left: 0, top: 0 }, comparison, totals, layout, is_poor_match }
}

fn default_arc(sheet: Rect) -> Arc {
  (min(sheet.width, sheet.height) / arcs_per_side).clamp(clouds.min_arc, clouds.max_arc)
}

pub fn Revision.draw(self) -> Overlay {
  var drawn = Marks(@canvas.width, @canvas.height)
  outline.draw(@layout.grid, edit drawn)
  label.draw_all(@layout, @comparison, edit drawn)
  Overlay { comparison: @comparison, marks: drawn.to_sheet() }
}
