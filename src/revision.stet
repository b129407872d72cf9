// Takes two sheets through every stage, from aligning them to finding their changes.
import ./align
import ./bitmap { Bitmap, Rect }
import ./changes

// Distances are in pixels.
pub data Settings { tolerance: Size, max_shift: Size }

// Positions are on a canvas that holds all of both sheets.
pub data Revision {
  old_sheet: Rect,
  new_sheet: Rect,
  comparison: changes.Comparison,
  totals: changes.Counts,
}

pub fn examine(before: Bitmap, after: Bitmap, settings: Settings) -> Revision {
  offset = align.find_offset(before, after, settings.max_shift)
  old_bounds = before.bounds().moved(offset.x, offset.y)
  canvas = after.bounds().union(old_bounds)
  comparison = changes.compare(
    before.crop(canvas.moved(-offset.x, -offset.y)),
    after.crop(canvas),
    settings.tolerance,
  )

  totals = comparison.totals()
  Revision {
    old_sheet: old_bounds.moved(-canvas.left, -canvas.top),
    new_sheet: after.bounds().moved(-canvas.left, -canvas.top),
    comparison,
    totals,
  }
}
