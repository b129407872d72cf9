// Why a sheet's `ink` is the number of pixels that it has.
part of sheet

spec fn ink_in_row(pixels: u64, y: Int, end: Int) -> Int {
  range_list(0, end).count(x => tile.is_ink(pixels, x, y))
}

spec fn row_total(pixels: u64, y: Int) -> Int {
  Int(tile.is_ink(pixels, 0, y))
    + Int(tile.is_ink(pixels, 1, y))
    + Int(tile.is_ink(pixels, 2, y))
    + Int(tile.is_ink(pixels, 3, y))
    + Int(tile.is_ink(pixels, 4, y))
    + Int(tile.is_ink(pixels, 5, y))
    + Int(tile.is_ink(pixels, 6, y))
    + Int(tile.is_ink(pixels, 7, y))
}

proof fn a_tile_has_eight_rows(pixels: u64) {
  claim pixels.count_ones()
    == row_total(pixels, 0)
      + row_total(pixels, 1)
      + row_total(pixels, 2)
      + row_total(pixels, 3)
      + row_total(pixels, 4)
      + row_total(pixels, 5)
      + row_total(pixels, 6)
      + row_total(pixels, 7) by bits
}

// Counts the ink in the first `width` pixels of one of a band's rows.
pub spec fn ink_across(tiles: [(Int, u64)], y: Int, width: Int) -> Int {
  range_list(0, width).count(x => band.has(tiles, x, y))
}

proof fn a_tile_adds_to_a_row(tiles: [(Int, u64)], y: Int, width: Int) {
  require tiles.size > 0, width >= 0, band.are_in_order(tiles, tiles[tiles.size - 1].0 + 1)

  spec (rest, last) = (tiles[..tiles.size - 1], tiles[tiles.size - 1])
  claim ink_across(tiles, y, width)
    == ink_across(rest, y, width) + ink_in_row(last.1, y, (width - 8 * last.0).clamp(0, 8))

  decreases width

  if width > 0 {
    a_tile_adds_to_a_row(tiles, y, width - 1)
    spec is_last = tile.is_ink(last.1, width - 1 - 8 * last.0, y)
    prove band.has(tiles, width - 1, y) == (band.has(rest, width - 1, y) or is_last)
  }
}

proof fn a_row_has_eight_pixels(pixels: u64, y: Int, end: Int) {
  require 0 <= end <= 8, tile.is_within(pixels, end, 8)
  claim ink_in_row(pixels, y, end) == row_total(pixels, y)

  cases end
}

pub spec fn ink_in_band(tiles: [(Int, u64)], width: Int) -> Int {
  ink_across(tiles, 0, width)
    + ink_across(tiles, 1, width)
    + ink_across(tiles, 2, width)
    + ink_across(tiles, 3, width)
    + ink_across(tiles, 4, width)
    + ink_across(tiles, 5, width)
    + ink_across(tiles, 6, width)
    + ink_across(tiles, 7, width)
}

pub proof fn a_band_has_its_tiles_ink(tiles: [(Int, u64)], width: Int, height: Int) {
  require width >= 0, band.are_within(tiles, width, height)
  claim ink_in_band(tiles, width) == tiles.sum(found => found.1.count_ones())

  if tiles.size > 0 {
    spec (rest, last) = (tiles[..tiles.size - 1], tiles[tiles.size - 1])
    a_band_has_its_tiles_ink(rest, width, height)
    a_tile_has_eight_rows(last.1)
    prove every y in 0..8 {
      ink_across(tiles, y, width) == ink_across(rest, y, width) + row_total(last.1, y)
    } by {
      a_tile_adds_to_a_row(tiles, y, width)
      a_row_has_eight_pixels(last.1, y, (width - 8 * last.0).clamp(0, 8))
    }
  }
}

spec fn Sheet.ink_in_row(self, y: Int) -> Int {
  opaque
  range_list(0, @bounds.width).count(x => @has(@bounds.left + x, @bounds.top + y))
}

spec fn Sheet.ink_above(self, y: Int) -> Int { range_list(0, y).sum(row => @ink_in_row(row)) }

proof fn a_band_adds_its_pixels(sheet: Sheet, index: Int) {
  require index >= 0
  claim sheet.ink_above(8 * index + 8)
    == sheet.ink_above(8 * index) + sheet.listed(index).sum(found => found.1.count_ones())

  spec (box, tiles) = (sheet.bounds, sheet.listed(index))
  a_band_has_its_tiles_ink(tiles, box.width, box.height - 8 * index)
  prove every y in 0..8 {
    sheet.ink_above(8 * index + y + 1)
      == sheet.ink_above(8 * index + y) + ink_across(tiles, y, box.width)
  } by {
    prove every x in 0..box.width {
      sheet.has(box.left + x, box.top + 8 * index + y) == band.has(tiles, x, y)
    }

    prove sheet.ink_in_row(8 * index + y) == ink_across(tiles, y, box.width)
  }
}

proof fn a_part_adds_its_pixels(sheet: Sheet, number: Int, bands: Int) {
  require 0 <= number < sheet.parts.size, 0 <= bands <= sheet.parts[number].band_count

  spec (part, top) = (sheet.parts[number], number * part_height)
  claim 0 <= part.start_of(bands) <= part.tiles.size
  claim sheet.ink_above(top + 8 * bands)
    == sheet.ink_above(top) + part.tiles[..part.start_of(bands)].sum(pixels => pixels.count_ones())

  decreases bands

  if bands > 0 {
    a_part_adds_its_pixels(sheet, number, bands - 1)
    a_band_adds_its_pixels(sheet, number * bands_per_part + bands - 1)
    band.a_band_adds_its_ink(part, bands - 1)
    prove sheet.listed(number * bands_per_part + bands - 1) == part.listed(bands - 1)
  }
}

proof fn parts_add_up(sheet: Sheet, count: Int) {
  require 0 <= count <= sheet.parts.size
  claim sheet.ink_above(min(count * part_height, 8 * sheet.bounds.height.ceil_div(8)))
    == sheet.parts[..count].sum(part => ink_in(part))
  decreases count

  if count > 0 {
    spec part = sheet.parts[count - 1]
    parts_add_up(sheet, count - 1)
    a_part_adds_its_pixels(sheet, count - 1, part.band_count)
    band.a_band_adds_its_ink(part, part.band_count - 1)
  }
}

proof fn no_ink_is_below(sheet: Sheet, y: Int) {
  require y >= sheet.bounds.height
  claim sheet.ink_above(y) == sheet.ink_above(sheet.bounds.height)
  decreases y

  if y > sheet.bounds.height {
    no_ink_is_below(sheet, y - 1)
    prove sheet.ink_in_row(y - 1) == 0
  }
}
