// What's drawn over the sheets. The same few shapes come up again and again, so each is drawn once,
// as a stamp, and then printed wherever it's needed.
import ./cutout { Cutout }
import ./draft { Draft }
import ./rect { Rect }
import ./sheet { Sheet }

// Draws a stamp whose corner is at 0,0. `draw` gets each row's number, and the band that it's in.
pub fn new_stamp(width: Size, height: Size, draw: pure fn(Int, edit Draft)) -> Sheet {
  Sheet.build(Rect { left: 0, top: 0, width, height }, (first, end, edit part) => {
    var draft = Draft(width)
    for top in 8 * first..8 * end by 8 {
      for y in top..min(top + 8, height) { draw(y, edit draft) }
      draft.move_to(edit part)
    }
  })
}

data Print { stamp: Int, area: Rect }

// There's a list of prints for each part of the finished sheet.
pub type Marks { canvas: Rect, stamps: List<Sheet> = [], prints: List<List<Print>> }

// The canvas has its corner at 0,0.
pub fn Marks.new(width: Size, height: Size) -> Marks {
  canvas = Rect { left: 0, top: 0, width, height }
  Marks { canvas, prints: List.filled(sheet.part_count(height), List<Print>()) }
}

// Returns the first stamp's number. The others' follow it.
pub fn Marks.add_stamps(edit self, take stamps: List<Sheet>) -> Int {
  first = @stamps.size
  @stamps.append(stamps)
  first
}

// The stamp's ink has to land on the canvas.
pub fn Marks.print(edit self, stamp: Int, left: Size, top: Size) {
  area = @stamps[stamp].bounds.moved(left, top)
  for part in sheet.part_of_row(top)..sheet.part_count(min(area.bottom(), @canvas.height)) {
    @prints[part].push(Print { stamp, area })
  }
}

pub fn Marks.to_sheet(self) -> Sheet {
  Sheet.build(@canvas, (first, end, edit part) => {
    prints = @prints[sheet.part_of_row(8 * first)]
    var cutouts = List<Cutout>()
    for print in prints {
      (stamp, indent) = (@stamps[print.stamp], print.area.left % 8)
      cutouts.push(Cutout(stamp, Rect {
        ..stamp.bounds,
        left: -indent,
        width: indent + print.area.width,
      }))
    }

    var draft = Draft(@canvas.width)
    for top in 8 * first..8 * end by 8 {
      if print_band(prints, edit cutouts, top, edit draft) {
        draft.move_to(edit part)
      } else {
        part.add_tiles([])
      }
    }
  })
}

// Returns false if no print reaches the band.
simd fn print_band(prints: [Print], edit cutouts: [Cutout], top: Int, edit draft: Draft) -> Bool {
  var is_reached = false
  for i, print in prints {
    if not top - print.area.height < print.area.top < top + 8 { continue }
    is_reached = true
    cutouts[i].paint(top - print.area.top, print.area.left / 8, edit draft)
  }

  is_reached
}
