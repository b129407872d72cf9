// A sheet's tiles in an area, to be drawn on tiles that needn't line up with the sheet's own.
import ./band { Span }
import ./rect { Rect }
import ./sheet { Sheet }
import ./surface { Surface }
import ./tile

// Bands are searched this many after their columns are asked for.
const bands_ahead = 4

// `spans` go from the top, each with the y of its band. The first `passed` have all been drawn.
pub type Cutout { spans: List<(Int, Span)>, passed: Size = 0, left_shift: Int where 0 <= it < 8 }
  claim @passed <= @spans.size, go_down(@spans)

spec fn go_down(spans: [(Int, Span)]) -> Bool {
  every j in 0..spans.size, i in 0..j { spans[i].0 <= spans[j].0 }
}

// Whether any of the first `count` spans has a pixel.
spec fn have(spans: [(Int, Span)], count: Int, x: Int, y: Int) -> Bool {
  any i in 0..min(count, spans.size) { band.has(spans[i].1.listed(), x, y - spans[i].0) }
}

// Whether there's ink at a pixel, whose x is counted from the area's left.
pub spec fn Cutout.has(self, x: Int, y: Int) -> Bool {
  opaque
  have(@spans, @spans.size, x + @left_shift, y)
}

// Whether it has all of a sheet's ink in an area, and no ink that the sheet doesn't.
pub spec fn Cutout.is_cut_from(self, sheet: Sheet, area: Rect) -> Bool {
  every x: Int, y: Int {
    if area.holds(area.left + x, y) or @has(x, y) { @has(x, y) == sheet.has(area.left + x, y) }
  }
}

// Ink just outside the area may be drawn too. A narrow area has a few tiles in each band, so
// they're all asked for here, and not waited for one after another.
pub fn Cutout.new(sheet: Sheet, area: Rect) -> Cutout {
  from sheet
  claim result.is_cut_from(sheet, area)

  block = sheet.tiles_in(area)
  is_narrow = 4 * area.width < sheet.bounds.width
  var spans = List<(Int, Span)>()
  for index in block.top..block.bottom() {
    invariant are_cut(spans, sheet, block, index, 0)

    if is_narrow and index + bands_ahead < block.bottom() {
      sheet.band(index + bands_ahead).prefetch_columns()
    }

    source = sheet.band(index)
    for lap in 0..source.laps() {
      invariant are_cut(spans, sheet, block, index, lap)

      span = source.span(lap, block.left, block.right()) else continue
      for i in 0..min(span.tiles.size + 7, 32) by 8 { span.tiles.prefetch(i) }
      spans.push((sheet.bounds.top + 8 * index, span))
    }
  }

  Cutout { spans, left_shift: (area.left - sheet.bounds.left).floor_mod(8) }
}

// Whether the spans have just a block's ink, up to one lap of one band.
spec fn are_cut(spans: [(Int, Span)], sheet: Sheet, block: Rect, index: Int, lap: Int) -> Bool {
  go_down(spans)
    and (every i in 0..spans.size { spans[i].0 <= sheet.bounds.top + 8 * index })
    and every x: Int, y: Int {
      (column, row) = (block.left + x.floor_div(8), (y - sheet.bounds.top).floor_div(8))
      is_done = row < index or (row == index and column < lap * band.lap_size)
      have(spans, spans.size, x, y)
        == (block.holds(column, row)
          and is_done
          and sheet.has(sheet.bounds.left + 8 * block.left + x, y))
    }
}

// Draws the eight rows from `top` down, which can't be above the last that were drawn. The area's
// left edge goes on the tile `first`. The tiles just beyond each end get some pixels too, so that
// nothing has to be clipped.
pub inline fn Cutout.paint<S: Surface>(edit self, top: Int, first: Size, edit target: S) {
  require top + 8 <= Int.max_value(), @passed == 0 or @spans[@passed - 1].0 <= top - 8
  claim target.is_like(old target)
  claim every x: Int, y: Int { @has(x, y) == (old self).has(x, y) }
  claim every number: Size {
    every x in 0..8, y in 0..8 {
      tile.is_ink(target.tile_at(number), x, y)
        == (tile.is_ink((old target).tile_at(number), x, y)
          or @has(8 * (number - first) + x, top + y))
    }
  }

  while @passed < @spans.size and @spans[@passed].0 <= top - 8 { @passed += 1 }

  for done in @passed..@spans.size {
    invariant every number: Size {
      every x in 0..8, y in 0..8 {
        tile.is_ink(target.tile_at(number), x, y)
          == (tile.is_ink((old target).tile_at(number), x, y)
            or have(@spans, done, 8 * (number - first) + x + @left_shift, top + y))
      }
    }

    (span_top, span) = @spans[done]
    if span_top >= top + 8 { break }
    surface.paint(span, @left_shift, top - span_top, first, edit target)
  }
}
