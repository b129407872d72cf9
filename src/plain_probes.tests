// What src/probes.stet has to agree with. It works on bitmaps, a tile and an offset at a time.
import ./bitmap { Bitmap }
import ./rect { Offset, Rect }

const blocks_per_side = 8

// The `wanted` best offsets of an area, with no two from one row.
pub fn suggest(
  moving: Bitmap,
  fixed: Bitmap,
  current: Offset,
  area: Rect,
  wanted: Size,
) -> List<Offset> {
  probes = choose(moving, fixed, current)
  if probes.is_empty() { return [] }

  // Every tile of the fixed sheet that a probe could meet, by its corner.
  stride = moving.width + area.width
  under = List.filled_by(stride * (moving.height + area.height), i => {
    tile_at(fixed, area.left + i % stride, area.top + i / stride)
  })

  var ranks = List<(Int, Int, Int, Int)>()
  for y in area.top..area.bottom() {
    row = List.filled_by(area.width, i => {
      mismatches = probes.sum(probe => {
        (probe.pixels ^ under[(probe.top + y - area.top) * stride + probe.left + i]).count_ones()
      })

      (mismatches, (area.left + i - current.x).abs() + (y - current.y).abs(), y, area.left + i)
    })

    ranks.push(row.min() else panic("the area has no width"))
  }

  ranks.sorted().first_items(wanted).map(((_, _, y, x)) => Offset { x, y })
}

data Probe { left: Int, top: Int, pixels: u64, unmatched: Int }

// Of each block's inked tiles that lie on the fixed sheet, returns the first and the worst matched.
fn choose(moving: Bitmap, fixed: Bitmap, current: Offset) -> List<Probe> {
  width = 8 * moving.width.ceil_div(8 * blocks_per_side)
  height = 8 * moving.height.ceil_div(8 * blocks_per_side)
  var blocks = Map<(Int, Int), List<Probe>>()
  for top in 0..moving.height by 8 {
    for left in 0..moving.width by 8 {
      (pixels, x, y) = (tile_at(moving, left, top), left + current.x, top + current.y)
      if pixels == 0 or not 0 <= x <= fixed.width - 8 or not 0 <= y <= fixed.height - 8 { continue }
      unmatched = (pixels & ~tile_at(fixed, x, y)).count_ones()
      blocks.get_or_insert((left / width, top / height), [])
        .push(Probe { left, top, pixels, unmatched })
    }
  }

  blocks.values().flat_map(tiles => [tiles[0], tiles.sorted_by(probe => -probe.unmatched)[0]])
}

fn tile_at(sheet: Bitmap, left: Int, top: Int) -> u64 {
  var pixels = u64(0)
  if not -8 < left < sheet.width or not -8 < top < sheet.height { return pixels }
  for i in 0..64 { pixels |= u64(sheet.has(left + i % 8, top + i / 8)) << i }
  pixels
}
