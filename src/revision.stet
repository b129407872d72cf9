// Takes two sheets through every stage, from aligning them to drawing their clouds.
import ./align
import ./bitmap { Bitmap }
import ./changes { Comparison, Counts }
import ./clouds { Arc, Layout }
import ./label
import ./outline
import ./overlay { Overlay }
import ./sheet { Sheet }
import ./rect { Rect }

// By default this many arcs fit along a sheet's short side, which makes one about 3 mm wide on A0.
const arcs_per_side = 300

// Distances are in pixels.
pub data Settings { tolerance: Size, max_shift: Size, arc: Arc? = none }

// Positions are on a canvas that holds all of both sheets, with a margin for the clouds.
pub data Revision {
  old_sheet: Rect,
  new_sheet: Rect,
  comparison: Comparison,
  totals: Counts,
  layout: Layout,
  is_poor_match: Bool,  // So much changed that the sheets may not be aligned.
}

pub fn examine(old_sheet: Sheet, new_sheet: Sheet, settings: Settings) -> Revision {
  offset = align.find_offset(old_sheet, new_sheet, settings.max_shift)
  (before, after) = (Bitmap.of(old_sheet), Bitmap.of(new_sheet))
  old_bounds = before.bounds().moved(offset.x, offset.y)
  both_sheets = after.bounds().union(old_bounds)
  arc = settings.arc else default_arc(both_sheets)
  canvas = both_sheets.grown(clouds.margin_cells * arc)

  comparison = changes.compare(
    before.crop(canvas.moved(-offset.x, -offset.y)),
    after.crop(canvas),
    settings.tolerance,
  )
  totals = comparison.totals()
  layout = clouds.group(comparison, arc)

  // A missed change is the worst mistake that this program could make, so it's checked on each run.
  var in_clouds = Counts {}
  for cloud in layout.clouds { in_clouds.add(cloud.counts) }
  if in_clouds != totals { panic("a change is outside every cloud") }

  is_poor_match = 10 * (totals.added + totals.removed) > old_sheet.ink + new_sheet.ink
  Revision {
    old_sheet: old_bounds.moved(-canvas.left, -canvas.top),
    new_sheet: after.bounds().moved(-canvas.left, -canvas.top),
    comparison,
    totals,
    layout,
    is_poor_match,
  }
}

fn default_arc(sheet: Rect) -> Arc {
  (min(sheet.width, sheet.height) / arcs_per_side).clamp(clouds.min_arc, clouds.max_arc)
}

pub fn Revision.draw(self) -> Overlay {
  canvas = @comparison.changed.bounds()
  var marks = outline.draw(@layout.grid, canvas.width, canvas.height)
  label.draw_all(@layout, @comparison, edit marks)
  Overlay(@comparison, marks)
}
