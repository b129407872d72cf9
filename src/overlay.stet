// The colored picture of both sheets, their changes and the clouds.
//
// A pixel's palette index has three bits. The two low ones are the sheets' own ink, so nothing
// that's drawn later can erase it.
import ./changes { Comparison }
import ./cutout { Cutout }
import ./easel { Easel }
import ./png { Color }
import ./rect { Rect }
import ./sheet { Sheet }
import ./strip { Strip }
import ./zlib

// In the order of their palette indexes. The pale colors are differences within the tolerance.
pub table Paint | color: Color                              | meaning: Str {
  paper         | Color { red: 255, green: 255, blue: 255 } | "paper"
  old_only      | Color { red: 232, green: 165, blue: 165 } | "old only, within tolerance"
  new_only      | Color { red: 150, green: 180, blue: 235 } | "new only, within tolerance"
  unchanged     | Color { red: 70, green: 70, blue: 70 }    | "unchanged"
  cloud         | Color { red: 240, green: 150, blue: 0 }   | "cloud"
  removed       | Color { red: 215, green: 0, blue: 30 }    | "removed"
  added         | Color { red: 0, green: 80, blue: 255 }    | "added"
}

// One core compresses about this many pixels at a time.
const piece_size = 4_000_000

// `marks` has the clouds' outlines and numbers, and covers the canvas.
pub data Overlay { comparison: read Comparison, marks: Sheet }

// This is what each pixel is to look like.
pub spec fn Overlay.paint_at(self, x: Int, y: Int) -> Paint {
  (is_old, is_new) = (@comparison.before.has(x, y), @comparison.after.has(x, y))
  if @comparison.added.has(x, y) { return :added }
  if @comparison.removed.has(x, y) { return :removed }
  if is_old and is_new { return :unchanged }
  if is_old { return :old_only }
  if is_new { return :new_only }
  if @marks.has(x, y) { :cloud } else { :paper }
}

// Whatever is marked, ink keeps its color, which is never that of paper or of a cloud.
pub proof fn marks_never_hide_ink(first: Overlay, second: Overlay, x: Int, y: Int) {
  require identical(first.comparison, second.comparison)
  require first.comparison.before.has(x, y) or first.comparison.after.has(x, y)
  claim first.paint_at(x, y) == second.paint_at(x, y), first.paint_at(x, y) is not :paper | :cloud
}

pub fn Overlay.bounds(self) -> Rect { @marks.bounds }

// Any part of the area that's off the canvas is paper.
pub fn Overlay.to_png(self, area: Rect) -> List<u8> {
  var file = png_start(area), checksum = zlib.Checksum()
  for rows in @split(area) {
    piece = @png_piece(rows)
    file.extend(piece.bytes)
    checksum.append(piece.checksum)
  }

  file.extend(png.end(checksum))
  file
}

// Returns what a PNG of an area starts with. Its pieces come next.
pub fn png_start(area: Rect) -> List<u8> {
  png.start(area.width, area.height, Paint.all.map(paint => paint.color))
}

// Splits an area into bands of rows, one for each piece of its PNG.
pub fn Overlay.split(self, area: Rect) -> List<Rect> {
  var pieces = List<Rect>()
  height = piece_size.ceil_div(area.width).round_up(8)
  for start in @strip_top(area.top)..area.bottom() by height {
    top = max(start, area.top)
    pieces.push(Rect { ..area, top, height: min(start + height, area.bottom()) - top })
  }

  pieces
}

// Strips line up with the new sheet's bands, so that it only has to be shifted sideways.
fn Overlay.strip_top(self, y: Int) -> Int { y - (y - @comparison.after.bounds.top).floor_mod(8) }

pub fn Overlay.png_piece(self, area: Rect) -> png.Piece {
  var cutouts = Cutouts(self, area), easel = Easel(area.width), strip = Strip()
  png.piece(area.width, area.height, (edit writer, edit sums) => {
    for top in @strip_top(area.top)..area.bottom() by 8 {
      @paint_strip(area, top, edit cutouts, edit easel, edit strip)
      @write_strip(area, top, edit strip, edit writer, edit sums)
    }
  })
}

// Whether a strip has the right paint for each of an area's pixels in the eight rows from `top`.
spec fn Overlay.is_shown_by(self, strip: Strip, area: Rect, top: Int) -> Bool {
  opaque
  every x in 0..area.width, y in 0..8 {
    if area.holds(area.left + x, top + y) {
      strip.shows(x, y, Int(@paint_at(area.left + x, top + y)))
    }
  }
}

// Every pixel of every picture goes through here.
fn Overlay.write_strip(
  self,
  area: Rect,
  top: Int,
  edit strip: Strip,
  edit writer: zlib.Writer,
  edit sums: zlib.Sums,
) {
  proved require @is_shown_by(strip, area, top)
  claim strip.count == 0

  (first, end) = (max(area.top - top, 0), min(area.bottom() - top, 8))
  start = png.row_start(area.width, top + first - area.top)
  strip.write(first, end, start, png.row_size(area.width), edit writer, edit sums)
}

data Cutouts { before: Cutout, after: Cutout, added: Cutout, removed: Cutout, marks: Cutout }

spec fn Cutouts.are_cut_from(self, overlay: Overlay, area: Rect) -> Bool {
  sheets = overlay.comparison
  @before.is_cut_from(sheets.before, area)
    and @after.is_cut_from(sheets.after, area)
    and @added.is_cut_from(sheets.added, area)
    and @removed.is_cut_from(sheets.removed, area)
    and @marks.is_cut_from(overlay.marks, area)
}

fn Cutouts.new(overlay: Overlay, area: Rect) -> Cutouts {
  from overlay
  claim result.are_cut_from(overlay, area)

  Cutouts {
    before: Cutout(overlay.comparison.before, area),
    after: Cutout(overlay.comparison.after, area),
    added: Cutout(overlay.comparison.added, area),
    removed: Cutout(overlay.comparison.removed, area),
    marks: Cutout(overlay.marks, area),
  }
}

fn Overlay.paint_strip(
  self,
  area: Rect,
  top: Int,
  edit cutouts: Cutouts,
  edit easel: Easel,
  edit strip: Strip,
) {
  proved require cutouts.are_cut_from(self, area),
    easel.width == area.width,
    easel.is_blank(),
    strip.count == 0
  require area.left + area.width <= Int.max_value(), area.top + area.height <= Int.max_value()
  claim cutouts.are_cut_from(self, area), easel.width == area.width, easel.is_blank()
  claim @is_shown_by(strip, area, top)

  easel.paint(:old_ink, edit cutouts.before, top)
  easel.paint(:new_ink, edit cutouts.after, top)
  easel.paint(:changed, edit cutouts.added, top)
  easel.paint(:changed, edit cutouts.removed, top)
  easel.paint(:marks, edit cutouts.marks, top)
  spec painted = easel
  easel.move_to(edit strip)

  prove every x in 0..area.width, y in 0..8 {
    if area.holds(area.left + x, top + y) {
      strip.shows(x, y, Int(@paint_at(area.left + x, top + y)))
    }
  } by {
    spec (sheets, u, v) = (@comparison, area.left + x, top + y)
    prove painted.has(:marks, x, y) == @marks.has(u, v)
    changes.a_change_is_ink_of_one_sheet(sheets.after, sheets.before, u, v, sheets.tolerance)
    changes.a_change_is_ink_of_one_sheet(sheets.before, sheets.after, u, v, sheets.tolerance)
  }
}
