import random

// Reads pins with spaces between them.
pub fn pins_of(text: Str) -> List<Pin> {
  text.words().map(word => Pin.read(word) else panic("the pin is malformed"))
}

fn sheet_of(width: Size, height: Size) -> Rect { Rect { left: 0, top: 0, width, height } }

// Both sheets are 30 by 20 pixels.
fn warp_of(text: Str) -> Warp { Warp(pins_of(text), sheet_of(30, 20), sheet_of(30, 20)) }

test "a pin is read in tenths of a pixel, and shown without .0" {
  pin = pins_of("0.5,12:007,2.0")[0]
  expect pin == Pin { before: Point { x: 5, y: 120 }, after: Point { x: 70, y: 20 } }
  expect "{pin}" == "0.5,12:7,2"
}

test "a malformed pin isn't read" {
  number = each("", ".5", "5.", "1.50", "1.2.3", "-1", "+1", "1e1", " 1", "1.x", "1,1", "1:1")
  expect Pin.read("{number},0:0,0") is none and Pin.read("0,0:0,{number}") is none
}

expect Pin.read(each("", "1,2", "1,2:", "1:2", "1,2:3", "99999999999999999999,0:0,0")) is none

test "pins that can't be met are refused" {
  expect warp_of("0,0:0,0 9,0:9,0 0,9:0,9 9,9:9,9") fails :too_many
  expect warp_of(each("30.1,0:0,0", "0,20.1:0,0", "0,0:30.1,0", "0,0:0,20.1")) fails :off_sheet
  expect warp_of(each("1,1:0,0 1,1:9,9", "0,0:1,1 9,0:5,0 0,9:1,1")) fails :coinciding
  expect warp_of(each("0,0:0,0 2,1:9,0 4,2:0,9", "0,0:0,0 9,0:2,1 0,9:4,2")) fails :in_line
  expect warp_of("0,0:30,0 30,0:0,0 0,20:30,20") fails :mirrored
  expect warp_of(each("0,0:0,0 2,0:10.1,0", "0,0:0,0 10.1,0:2,0")) fails :too_large
}

test "a sheet's edges are on it, and it may grow just five times" {
  expect warp_of("30,20:30,20").redraws_old
  expect warp_of("0,0:0,0 2,0:10,0").forward.box_around(sheet_of(30, 20)) == sheet_of(150, 100)
}

test "the shorter side may grow until it's five times the longer one" {
  expect warp_of("0,0:0,0 9,0:9,0 0,2:0,15").redraws_old
  expect warp_of("0,0:0,0 9,0:9,0 0,2:0,15.1") fails :too_large
}

test "pins that are nearly in line on a huge sheet are refused without overflow" {
  sheet = sheet_of(1_000_000_000, 1_000_000_000)
  pins = pins_of("0,0:0,0 999999999.9,999999999.8:999999999,0 1000000000,999999999.9:0,999999999")
  expect Warp(pins, sheet, sheet) fails :too_large
}

test "the sheet that's enlarged is redrawn, or else the one with the smaller numbers" {
  pins = each("9,9:0,0 10,9:2,0", "1,5:2,0", "1,1:1,2", "5,5:5,5 5,9:9,5", "5,5:5,5 5,1:5,9")
  expect warp_of(pins).redraws_old
  swapped = pins_of(pins).map(pin => pin.swapped())
  expect not Warp(swapped, sheet_of(30, 20), sheet_of(30, 20)).redraws_old
}

expect warp_of("3,4:3,4 9,9:9,9").redraws_old

test "two pins turn a sheet and scale it evenly" {
  box = warp_of("0,0:2.3,10 10,0:10.3,4").forward.box_around(sheet_of(20, 10))
  expect box == Rect { left: 2, top: -2, width: 23, height: 20 }
}

// Returns pins that two sheets allow. Half of the time, the points are on whole or half pixels, so
// that many centers land on boundaries.
pub fn some_warp(before: Rect, after: Rect, seed: u32) -> Warp {
  var rng = random.new(seed)
  loop {
    step = if rng.below(2) == 0 { 1 } else { 5 }
    pins = List.filled_by(1 + rng.below(3), _ => {
      Pin { before: some_point(before, step, edit rng), after: some_point(after, step, edit rng) }
    })

    return Warp(pins, before, after) catch _ { continue }
  }
}

fn some_point(sheet: Rect, step: Int, edit rng: random.Rng) -> Point {
  Point {
    x: step * rng.below(10 * sheet.width / step + 1),
    y: step * rng.below(10 * sheet.height / step + 1),
  }
}

test "swapping the sheets and each pin's halves redraws the same sheet in the same way" (
  seed: u32,
) {
  (first, second) = (sheet_of(30, 20), sheet_of(7, 50))
  warp = some_warp(first, second, seed)
  swapped = Warp(warp.pins.map(pin => pin.swapped()), second, first)
  expect swapped.forward == warp.forward and swapped.backward == warp.backward
  expect swapped.redraws_old != warp.redraws_old or warp.pins.all(pin => pin.before == pin.after)
}
