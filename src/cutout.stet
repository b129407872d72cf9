// A sheet's tiles in an area, to be drawn on tiles that needn't line up with the sheet's own.
import ./band { Span }
import ./rect { Rect }
import ./sheet { Sheet }
import ./tile { Shift }

// Bands are searched this many after their columns are asked for.
const bands_ahead = 4

// `spans` go from the top, each with the y of its band. The first `passed` have all been drawn.
pub type Cutout { spans: List<(Int, Span)>, passed: Size = 0, left_shift: Int where 0 <= it < 8 }

// Ink just outside the area may be drawn too. A narrow area has a few tiles in each band, so
// they're all asked for here, and not waited for one after another.
pub fn Cutout.new(sheet: Sheet, area: Rect) -> Cutout {
  from sheet

  block = sheet.tiles_in(area)
  is_narrow = 4 * area.width < sheet.bounds.width
  var spans = List<(Int, Span)>()
  for index in block.top..block.bottom() {
    if is_narrow and index + bands_ahead < block.bottom() {
      sheet.band(index + bands_ahead).prefetch_columns()
    }

    source = sheet.band(index)
    for lap in 0..source.laps() {
      span = source.span(lap, block.left, block.right()) else continue
      for i in 0..min(span.tiles.size + 7, 32) by 8 { span.tiles.prefetch(i) }
      spans.push((sheet.bounds.top + 8 * index, span))
    }
  }

  Cutout { spans, left_shift: (area.left - sheet.bounds.left).floor_mod(8) }
}

// Draws the eight rows from `top` down, which can't be above the last that were drawn. `add` gets
// a tile's number, from 1 at the area's left, and some of its pixels. It also gets some for the
// tiles just beyond each end, so that nothing has to be clipped.
pub inline fn Cutout.paint(edit self, top: Int, add: fn(Int, u64)) {
  while @passed < @spans.size and @spans[@passed].0 <= top - 8 { @passed += 1 }
  for (y, span) in @spans[@passed..] {
    if y >= top + 8 { break }
    shift = Shift(@left_shift, top - y)
    span.each_tile((column, pixels) => {
      (spilled, kept) = shift.apply(pixels)
      add(column, spilled)
      add(column + 1, kept)
    })
  }
}
