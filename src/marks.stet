// What's drawn over the sheets. The same few shapes come up again and again, so each is drawn once,
// as a stamp, and then printed wherever it's needed.
import ./band { Part }
import ./cutout { Cutout }
import ./draft { Draft }
import ./rect { Rect }
import ./sheet { Sheet, bands_per_part, part_height }

// Draws a stamp whose corner is at 0,0. `draw` gets each row's number, and the band that it's in.
pub fn new_stamp(width: Size, height: Size, draw: pure fn(Int, edit Draft)) -> Sheet {
  Sheet.build(Rect { left: 0, top: 0, width, height }, (first, end, edit part) => {
    var draft = Draft(width)
    for top in 8 * first..8 * end by 8 {
      for y in top..min(top + 8, height) { draw(y, edit draft) }
      draft.move_to(edit part)
    }
  })
}

data Print { stamp: Size, area: Rect }

// There's a list of prints for each part of the finished sheet.
pub type Marks {
  pub readonly canvas: Rect,
  pub readonly stamps: List<Sheet> = [],
  prints: List<List<Print>>,
}
  claim @canvas.left == 0, @canvas.top == 0, @prints.size == @canvas.height.ceil_div(part_height)
  claim every part in @prints, print in part { is_print_of(print, @stamps, @canvas) }

spec fn is_print_of(print: Print, stamps: [Sheet], canvas: Rect) -> Bool {
  area = print.area
  stamps.get(print.stamp) is some(stamp)
    and stamp.bounds == Rect { ..area, left: 0, top: 0 }
    and 0 <= area.left <= canvas.width - area.width
    and 0 <= area.top <= canvas.height - area.height
}

// Whether any of the first `count` prints has ink at a pixel.
spec fn have(prints: [Print], count: Int, stamps: [Sheet], x: Int, y: Int) -> Bool {
  any i in 0..min(count, prints.size) {
    stamps.get(prints[i].stamp) is some(stamp)
      and stamp.has(x - prints[i].area.left, y - prints[i].area.top)
  }
}

pub spec fn Marks.has(self, x: Int, y: Int) -> Bool {
  opaque

  claim if result { @canvas.holds(x, y) }

  @prints.get(y.floor_div(part_height)) is some(prints) and have(prints, prints.size, @stamps, x, y)
}

// Whether none of the earlier marks has gone.
pub spec fn Marks.keeps(self, earlier: Marks) -> Bool {
  @canvas == earlier.canvas and every x: Int, y: Int {
    if earlier.has(x, y) { @has(x, y) }
  }
}

// The canvas has its corner at 0,0.
pub fn Marks.new(width: Size, height: Size) -> Marks {
  claim result.canvas == Rect { left: 0, top: 0, width, height }
  claim every x: Int, y: Int { not result.has(x, y) }

  canvas = Rect { left: 0, top: 0, width, height }
  Marks { canvas, prints: List.filled(sheet.part_count(height), List<Print>()) }
}

// Returns the first stamp's number. The others' follow it.
pub fn Marks.add_stamps(edit self, take stamps: List<Sheet>) -> Int {
  claim result == old @stamps.size, identical(@stamps, old @stamps + stamps), @canvas == old @canvas
  claim every x: Int, y: Int { @has(x, y) == (old self).has(x, y) }

  first = @stamps.size
  @stamps.append(stamps)
  first
}

// The whole stamp has to land on the canvas, so that no mark is ever cut short.
pub fn Marks.print(edit self, stamp: Size, left: Size, top: Size) {
  require stamp < @stamps.size, @stamps[stamp].bounds.left == 0, @stamps[stamp].bounds.top == 0
  require @canvas.covers(@stamps[stamp].bounds.moved(left, top))
  claim identical(@stamps, old @stamps), @canvas == old @canvas
  claim every x: Int, y: Int {
    @has(x, y) == ((old self).has(x, y) or @stamps[stamp].has(x - left, y - top))
  }

  print = Print { stamp, area: @stamps[stamp].bounds.moved(left, top) }
  (first, end) = (sheet.part_of_row(top), sheet.part_count(print.area.bottom()))
  for part in first..end { @prints[part].push(print) }
}

pub fn Marks.to_sheet(self) -> Sheet {
  claim result.bounds == @canvas, every x: Int, y: Int { result.has(x, y) == @has(x, y) }

  Sheet.build(@canvas, (first, end, edit part) => @add_bands(first, end, edit part))
}

spec fn Marks.is_band(self, tiles: [(Int, u64)], index: Int) -> Bool {
  opaque
  every x in 0..@canvas.width, y in 0..8 { band.has(tiles, x, y) == @has(x, 8 * index + y) }
}

// Fills one part.
fn Marks.add_bands(self, first: Size, end: Size, edit part: Part) {
  require first % bands_per_part == 0, end <= first + bands_per_part, part.band_count == 0
  claim every i in 0..end - first { @is_band(part.listed(i), first + i) }

  prints = @prints[first / bands_per_part]
  var cutouts = List<Cutout>()
  for done, print in prints {
    invariant cutouts.size == done, are_cut_out(cutouts, prints, @stamps)

    (stamp, indent) = (@stamps[print.stamp], print.area.left % 8)
    cutouts.push(Cutout(stamp, Rect {
      ..stamp.bounds,
      left: -indent,
      width: indent + print.area.width,
    }))
  }

  var draft = Draft(@canvas.width)
  for index in first..end {
    invariant cutouts.size == prints.size, are_cut_out(cutouts, prints, @stamps)
    invariant draft.is_blank(), draft.width() >= @canvas.width, part.band_count == index - first
    invariant every i in 0..index - first { @is_band(part.listed(i), first + i) }

    prove every x in 0..@canvas.width, y in 0..8 {
      @has(x, 8 * index + y) == have(prints, prints.size, @stamps, x, 8 * index + y)
    }

    if print_band(prints, proof_only(@stamps), edit cutouts, 8 * index, edit draft) {
      draft.move_to(edit part)
    } else {
      part.add_tiles([])
    }

    prove @is_band(part.listed(index - first), index)
  }
}

// Whether each cutout has all of its print's stamp, from the tile in which that starts.
spec fn are_cut_out(cutouts: [Cutout], prints: [Print], stamps: [Sheet]) -> Bool {
  every i in 0..min(cutouts.size, prints.size) {
    stamps.get(prints[i].stamp) is some(stamp)
      and stamp.bounds == Rect { ..prints[i].area, left: 0, top: 0 }
      and prints[i].area.left >= 0
      and prints[i].area.top >= 0
      and every x: Int, y: Int {
        cutouts[i].has(x, y) == stamp.has(x - prints[i].area.left % 8, y)
      }
  }
}

// Returns false if no print reaches the band.
simd fn print_band(
  prints: [Print],
  stamps: ProofOnly<List<Sheet>>,
  edit cutouts: [Cutout],
  top: Size,
  edit draft: Draft,
) -> Bool {
  proved require cutouts.size == prints.size, are_cut_out(cutouts, prints, stamps), draft.is_blank()
  claim are_cut_out(cutouts, prints, stamps),
    draft.width() == old draft.width(),
    result or draft.is_blank()
  claim every x in 0..min(draft.width(), 1 << 56), y in 0..8 {
    draft.has(x, y) == have(prints, prints.size, stamps, x, top + y)
  }

  var is_reached = false
  for i, print in prints {
    if not top - print.area.height < print.area.top < top + 8 { continue }
    is_reached = true
    cutouts[i].paint(top - print.area.top, print.area.left / 8, edit draft)
  }

  is_reached
}
