// Decides how two sheets are laid on one another.
import ./align
import ./fit
import ./mismatches
import ./pins { Warp }
import ./rect { Offset }
import ./redraw { is_redrawn_ink, redraw }
import ./sheet { Sheet }

pub type Placement =
  | slid(Offset)          // The old sheet is moved by whole pixels.
  | redrawn(Warp, Sheet)  // This takes the place of the sheet that the warp names.

// Whether any sheet that it holds is truly one of these two, redrawn.
pub spec fn Placement.is_of(self, before: Sheet, after: Sheet) -> Bool {
  if self is :redrawn(warp, sheet) {
    given = if warp.redraws_old { before } else { after }
    every x: Int, y: Int { sheet.has(x, y) == is_redrawn_ink(given, warp, x, y) }
  }
}

pub fn choose(
  before: Sheet,
  after: Sheet,
  pinned: Warp?,
  fits: Bool,
  max_shift: Size,
) -> Placement {
  claim result.is_of(before, after), fits or result.warp() == pinned

  unfitted = if pinned is some(warp) {
    by_pins(before, after, warp)
  } else {
    Placement.slid(align.find_offset(before, after, max_shift))
  }

  if not fits { return unfitted }
  warp = fit.find_warp(before, after, pinned, max_shift) else return unfitted
  fitted = by_pins(before, after, warp)
  if fitted.mismatches(before, after) < unfitted.mismatches(before, after) {
    fitted
  } else {
    unfitted
  }
}

// Counts the pixels that differ, before any tolerance.
fn Placement.mismatches(self, before: Sheet, after: Sheet) -> Int {
  match self {
    :slid(offset) => mismatches.count(before, after, [offset], 1)[0]
    :redrawn(warp, sheet) =>
      mismatches.count(sheet, if warp.redraws_old { after } else { before }, [Offset {}], 1)[0]
  }
}

fn by_pins(before: Sheet, after: Sheet, warp: Warp) -> Placement {
  :redrawn(warp, redraw(if warp.redraws_old { before } else { after }, warp))
}

pub fn Placement.warp(self) -> Warp? {
  if self is :redrawn(warp, _) { warp } else { none }
}

// Returns the old sheet and the new one, on the same paper.
pub fn Placement.apply(take self, take before: Sheet, take after: Sheet) -> (Sheet, Sheet) {
  match take self {
    :slid(offset) => (before.moved(offset.x, offset.y), after)
    :redrawn(warp, sheet) => if warp.redraws_old { (sheet, after) } else { (before, sheet) }
  }
}
