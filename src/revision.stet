// Takes two sheets through every stage, from aligning them to drawing their clouds.
import ./changes { Comparison, Counts, count_changes, count_unmatched }
import ./clouds { Arc, Layout }
import ./label
import ./marks { Marks }
import ./outline
import ./overlay { Overlay }
import ./pins { Warp }
import ./placement
import ./redraw { is_redrawn_ink }
import ./shading
import ./sheet { Sheet }
import ./rect { Rect }

// By default this many arcs fit along a sheet's short side, which makes one about 3 mm wide on A0.
const arcs_per_side = 300

// Distances are in pixels.
pub data Settings {
  tolerance: Size?,
  max_shift: Size,
  arc: Arc? = none,
  is_boxed: Bool = false,
  pinned: Warp? = none,
  fits: Bool = false,
}

// Redrawing shifts ink slightly.
fn default_tolerance(is_redrawn: Bool) -> Size {
  if is_redrawn { 3 } else { 2 }
}

// Positions are on a canvas that holds all of both sheets, with a margin for the clouds.
pub type Revision {
  pub readonly canvas: Rect,
  pub readonly warp: Warp?,  // This is none if neither sheet was redrawn.
  pub readonly comparison: Comparison,
  pub readonly totals: Counts,
  pub readonly layout: Layout,
  pub readonly shaded_areas: List<shading.Area>,
  pub readonly ignored: Counts,  // These pixels differ, but no cloud or shaded area counts them.
  pub readonly is_poor_match: Bool,  // So much changed that the sheets may not be aligned.
}
  // Every change is in a cloud's cells, and inside an outline.
  claim every x: Int, y: Int {
    if @comparison.has_change(x, y) { is_clouded(@layout, x, y) }
  }
  // Every difference that shading may hide is in a listed area.
  claim every x: Int, y: Int {
    if shading.may_be_hidden(@comparison, x, y) {
      any area in @shaded_areas { area.bounds.holds(x, y) }
    }
  }
  // With what was ignored, the counts add up to the number of pixels that differ.
  claim @totals.added + @shaded_areas.sum(area => area.counts.added) + @ignored.added
    == count_unmatched(@comparison.after, @comparison.before)
  claim @totals.removed + @shaded_areas.sum(area => area.counts.removed) + @ignored.removed
    == count_unmatched(@comparison.before, @comparison.after)
  // Both sheets are wholly on the canvas.
  claim @canvas.left == 0, @canvas.top == 0
  claim rect.is_inside(@comparison.before.bounds, @canvas),
    rect.is_inside(@comparison.after.bounds, @canvas)

pub spec fn is_clouded(layout: Layout, x: Int, y: Int) -> Bool {
  (column, row) = (x.floor_div(layout.arc), y.floor_div(layout.arc))
  outline.is_inside(layout, x, y)
    and layout.grid.surrounds(column, row)
    and any cloud in layout.clouds { cloud.has(column, row) }
}

// Whether a sheet is another one, moved to its own place.
spec fn is_moved(placed: Sheet, given: Sheet) -> Bool {
  (right, down) = (placed.bounds.left - given.bounds.left, placed.bounds.top - given.bounds.top)
  placed.bounds.width == given.bounds.width
    and placed.bounds.height == given.bounds.height
    and every x: Int, y: Int { placed.has(x + right, y + down) == given.has(x, y) }
}

// Whether a sheet is another one, redrawn onto a sheet that was then moved from `kept` to `placed`.
spec fn is_redrawn(redrawn: Sheet, given: Sheet, warp: Warp, kept: Rect, placed: Rect) -> Bool {
  (right, down) = (placed.left - kept.left, placed.top - kept.top)
  every x: Int, y: Int {
    redrawn.has(x + right, y + down) == is_redrawn_ink(given, warp, x, y)
  }
}

pub fn examine(take before: Sheet, take after: Sheet, settings: Settings) -> Revision {
  claim if result.warp is none {
    is_moved(result.comparison.before, before) and is_moved(result.comparison.after, after)
  }

  claim if result.warp is some(warp) {
    (old_sheet, new_sheet) = (result.comparison.before, result.comparison.after)
    if warp.redraws_old {
      is_moved(new_sheet, after)
        and is_redrawn(old_sheet, before, warp, after.bounds, new_sheet.bounds)
    } else {
      is_moved(old_sheet, before)
        and is_redrawn(new_sheet, after, warp, before.bounds, old_sheet.bounds)
    }
  }

  claim result.layout.is_boxed == settings.is_boxed
  claim if not settings.fits { result.warp == settings.pinned }
  claim result.comparison.tolerance
    == (settings.tolerance else if result.warp is none { 2 } else { 3 })
  claim result.totals.added
    == count_changes(result.comparison.after, result.comparison.before, result.comparison.tolerance)
  claim result.totals.removed
    == count_changes(result.comparison.before, result.comparison.after, result.comparison.tolerance)

  chosen = placement.choose(before, after, settings.pinned, settings.fits, settings.max_shift)
  warp = chosen.warp()
  (old_sheet, new_sheet) = chosen.apply(before, after)
  both_sheets = new_sheet.bounds.union(old_sheet.bounds)
  arc = settings.arc else default_arc(both_sheets)
  canvas = both_sheets.grown(clouds.margin_cells * arc)

  comparison = changes.compare(
    old_sheet.moved(-canvas.left, -canvas.top),
    new_sheet.moved(-canvas.left, -canvas.top),
    settings.tolerance else default_tolerance(warp is not none),
  )
  totals = comparison.totals()
  layout = clouds.group(comparison, canvas.width, canvas.height, arc, settings.is_boxed)
  prove every x: Int, y: Int {
    if comparison.has_change(x, y) { is_clouded(layout, x, y) }
  } by {
    outline.a_disc_holds_its_cell(layout, x, y)
    prove layout.grid.has(x / arc, y / arc)
  }

  // It's proved that each change is in a cloud, but not that the cloud counts it, so that's
  // checked.
  var in_clouds = Counts {}
  for cloud in layout.clouds { in_clouds.add(cloud.counts) }
  if in_clouds != totals { panic("the clouds' counts don't add up") }

  shaded_areas = shading.find_areas(comparison, canvas.width, canvas.height)
  var ignored = comparison.differences().less(totals)
  for area in shaded_areas { ignored = ignored.less(area.counts) }

  is_poor_match =
    10 * (totals.added + totals.removed) > comparison.before.ink + comparison.after.ink
  Revision {
    canvas: Rect { ..canvas, left: 0, top: 0 },
    warp,
    comparison,
    totals,
    layout,
    shaded_areas,
    ignored,
    is_poor_match,
  }
}

fn default_arc(sheet: Rect) -> Arc {
  (min(sheet.width, sheet.height) / arcs_per_side).clamp(clouds.min_arc, clouds.max_arc)
}

pub fn Revision.draw(self) -> Overlay {
  claim identical(result.comparison, @comparison), result.marks.bounds == @canvas

  // All of every outline is among the marks.
  claim every x: Int, y: Int {
    if outline.is_on(@layout, x, y) { result.marks.has(x, y) }
  }

  var drawn = Marks(@canvas.width, @canvas.height)
  outline.draw(@layout, edit drawn)
  label.draw_all(@layout, @comparison, edit drawn)
  Overlay { comparison: @comparison, marks: drawn.to_sheet() }
}
