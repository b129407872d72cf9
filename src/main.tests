// These tests run the real main on a simulated machine.
import server/scenarios { CommandResult, run_command, write_file }
import ./overlay { Paint }
import ./rect { Rect }
import ./samples { Block, Skew, diagonal, drawing, frame, scanned, sheet_with, to_pbm, with_dots }
import ./scenes {
  all_files, expect_refusal, picture, read_file, read_file_bytes, report_in, unmoved,
}

// The disk starts with just these files.
pub fn with_files(files: [(Str, [u8])], scene: fn()) {
  scenarios.run(main, autostart: false, files: files, scene)
}

pub fn with_empty_disk(scene: fn()) { with_files([], scene) }

// From a to b, three dots slide 3 right and 2 up, one dot goes, and two come far from it.
pub fn with_dotted_sheets(scene: fn()) {
  a = to_pbm(with_dots(200, 40, [(90, 10), (95, 20), (110, 14), (10, 30)]))
  b = to_pbm(with_dots(200, 40, [(93, 8), (98, 18), (113, 12), (190, 30), (191, 30)]))
  with_files([("a", a[..]), ("b", b[..]), ("short", a[..100])], scene)
}

test "a revised sheet" with scenarios {
  with_dotted_sheets(() => {
    stdout = """
      The old sheet was moved 3 px right and 2 px up.
      The new sheet starts at 48,50 on the overlay.
      2 clouds: 2 px added, 1 px removed.
      Over a tenth of the ink changed. Try --fit, --pin or a larger --max-shift.
      1. 48x48 at 32,48: 0 px added, 1 px removed
      2. 48x48 at 208,64: 2 px added, 0 px removed

      """
    expect run_command("a b -o out") == CommandResult { exit_code: 1, stdout }
  })
}

test "an unchanged sheet" with scenarios {
  with_dotted_sheets(() => {
    expect run_command("a a -o out") == unmoved(0, ["0 clouds: 0 px added, 0 px removed."])
  })
}

test "the tolerance and the largest shift can be chosen" with scenarios {
  with_dotted_sheets(() => {
    expect run_command("a b -o out --max-shift 0").stdout.contains("5 px added, 4 px removed.")
    expect run_command("a b -o out --max-shift 0 -t 4").stdout.contains("2 px added, 1 px removed.")
    expect run_command("a b -o out -t -1").exit_code == 2
  })
}

test "a sheet that can't be read is named" with scenarios {
  with_dotted_sheets(() => {
    expect run_command("x b -o out")
      == CommandResult { exit_code: 2, stderr: "revcloud: \"x\": no such file or folder\n" }
    expect run_command("a short -o out")
      == CommandResult { exit_code: 2, stderr: "revcloud: short: it ends before its last pixel\n" }
  })
}

test "a raw sheet may have a long comment, or whitespace at its end, but no second page"
    with scenarios {
  with_dotted_sheets(() => {
    raw = read_file_bytes("a") else panic("the sheet is missing")
    write_file("wordy", concat(["P4 #", "x".repeat(5000), raw[2..]]))
    write_file("spaced", concat([raw, " \n"]))
    write_file("twice", concat([raw, raw]))
    expect run_command("wordy spaced -o out").exit_code == 0
    expect run_command("a twice -o out").stderr.contains("twice: it goes on after its last pixel")
  })
}

fn size_of_picture(path: Str) -> (Int, Int) {
  rows = picture(path)
  (rows[0].size, rows.size)
}

test "the overlay holds both sheets, and a margin of three arcs" with scenarios {
  with_dotted_sheets(() => {
    expect run_command("a b -o out --arc 20").exit_code == 1
    expect size_of_picture("out/overlay.png") == (203 + 120, 42 + 120)
    expect run_command("a b -o out --arc 15").exit_code == 2
  })
}

test "each cloud has a close-up that's cut from the overlay, and is on the page" with scenarios {
  with_dotted_sheets(() => {
    expect run_command("a b -o out").exit_code == 1
    expect size_of_picture("out/cloud-001.png") == (176, 176)

    // The second close-up starts at 144,0, and runs off the overlay's right and bottom edges.
    whole = picture("out/overlay.png")
    close_up = picture("out/cloud-002.png")
    for y, row in whole { expect close_up[y].starts_with(row[144..]) }

    page = read_file("out/index.html") else panic("the page is missing")
    expect page.count("<li>") == 2
    expect page.contains("<p>48x48 at 208,64: 2 px added, 0 px removed</p>")
    expect page.contains(`<img src="cloud-002.png" alt="Cloud 2"`)
  })
}

// Returns the dots of a patch of 12% gray, which is 56 by 48 pixels.
fn gray_patch() -> List<Block> {
  var dots = List<Block>()
  for top in 8..56 by 2 {
    for left in 8 + top % 4..64 by 4 { dots.push((left, top, 1, 1)) }
  }

  dots
}

// The bar is next to the one square that's shaded, and the speck is clear of the gray.
fn with_gray_sheets(scene: fn()) {
  with_empty_disk(() => {
    write_file("gray", sheet_with(80, 64, gray_patch()))
    write_file("block", sheet_with(80, 64, gray_patch() + [(24, 24, 20, 12)]))
    write_file("bar", sheet_with(80, 64, gray_patch() + [(54, 20, 2, 16)]))
    write_file("speck", sheet_with(80, 64, gray_patch() + [(75, 30, 1, 1)]))
    scene()
  })
}

test "a block that's drawn over shading is listed" with scenarios {
  with_gray_sheets(() => {
    expect run_command("gray block -o out --max-shift 0") == unmoved(1, [
      "0 clouds: 0 px added, 0 px removed.",
      "Shading 96x96 at 32,32 may hide a change: 210 px added, 0 px removed",
    ])
  })
}

test "shading comes after the clouds, and doesn't count what they do" with scenarios {
  with_gray_sheets(() => {
    expect run_command("bar speck -o out --max-shift 0") == unmoved(1, [
      "1 cloud: 1 px added, 0 px removed.",
      "1. 48x48 at 96,48: 1 px added, 0 px removed",
      "Shading 96x96 at 32,32 may hide a change: 0 px added, 28 px removed",
    ])
  })
}

test "shading isn't listed if nothing was ignored" with scenarios {
  with_gray_sheets(() => {
    expect run_command("gray gray -o out --max-shift 0")
      == unmoved(0, ["0 clouds: 0 px added, 0 px removed."])
    expect run_command("gray block -o out --max-shift 0 -t 0") == unmoved(1, [
      "1 cloud: 210 px added, 0 px removed.",
      "Over a tenth of the ink changed. Try --fit, --pin or a larger --max-shift.",
      "1. 64x64 at 48,48: 210 px added, 0 px removed",
    ])
  })
}

test "a shaded area is on the page after the clouds, with a map and a close-up of its box"
    with scenarios {
  with_gray_sheets(() => {
    expect run_command("bar speck -o out --max-shift 0").exit_code == 1
    expect picture("out/shading-001.png")
      == picture("out/overlay.png")[32..128].map(row => copy row[32..128])

    page = read_file("out/index.html") else panic("the page is missing")
    (_, some(rest)) = page.cut_text(`alt="Cloud 1"`) else panic("the cloud is missing")
    expect rest.count("<li>") == 1
    expect rest.contains(
      "<p>Shading 96x96 at 32,32 may hide a change: 0 px added, 28 px removed</p>"
    )
    expect rest.contains(`<rect x="32" y="32" width="96" height="96"/>`)
    expect rest.contains(`<img src="shading-001.png" alt="Shading 1"`)
  })
}

test "a new report removes the last one's close-ups of shading" with scenarios {
  with_gray_sheets(() => {
    expect run_command("gray block -o out").exit_code == 1
    expect read_file_bytes("out/shading-001.png") is not none
    expect run_command("gray gray -o out").exit_code == 0
    expect not all_files().any(((name, _)) => name.contains("shading"))
  })
}

// The sheets show the letter F. The sideways one has three specks too, and the large one a blot.
fn with_letters(scene: fn()) {
  with_empty_disk(() => {
    write_file("letter", sheet_with(30, 20, [(2, 2, 20, 1), (2, 3, 1, 13), (3, 8, 8, 1)]))
    write_file("slid", sheet_with(30, 20, [(5, 4, 20, 1), (5, 5, 1, 13), (6, 10, 8, 1)]))
    write_file("sideways", sheet_with(20, 30, [
      (4, 2, 14, 1),
      (11, 3, 1, 8),
      (17, 3, 1, 19),
      (5, 6, 1, 1),
      (14, 18, 1, 1),
      (4, 25, 1, 1),
    ]))
    write_file("large", sheet_with(60, 40, [
      (4, 4, 40, 2),
      (4, 6, 2, 26),
      (6, 16, 16, 2),
      (50, 30, 3, 3),
    ]))
    scene()
  })
}

test "two pins turn a sideways print, whichever sheet comes first" with scenarios {
  with_letters(() => {
    forward = """
      The old sheet was turned 90.00 degrees clockwise, and scaled to 100.00% across and 100.00% down.
      To repeat this: --pin 0,0:20,0 --pin 30,0:20,30 -t 3
      The new sheet starts at 48,48 on the overlay.
      1 cloud: 2 px added, 0 px removed.
      Ignored within the tolerance: 1 px added, 0 px removed. A smaller -t may show a change.
      1. 48x64 at 32,32: 2 px added, 0 px removed

      """
    expect run_command("letter sideways -o out --pin 0,0:20,0 --pin 30,0:20,30")
      == CommandResult { exit_code: 1, stdout: forward }

    page = read_file("out/index.html") else panic("the page is missing")
    expect page.contains("</h1>\n" + forward.lines()[..4].map(line => "<p>{line}</p>").join(""))

    backward = """
      The new sheet was turned 90.00 degrees clockwise, and scaled to 100.00% across and 100.00% down.
      To repeat this: --pin 20,0:0,0 --pin 20,30:30,0 -t 3
      The old sheet starts at 48,48 on the overlay.
      1 cloud: 0 px added, 2 px removed.
      Ignored within the tolerance: 0 px added, 1 px removed. A smaller -t may show a change.
      1. 48x64 at 32,32: 0 px added, 2 px removed

      """
    expect run_command("sideways letter -o out --pin 20,0:0,0 --pin 20,30:30,0")
      == CommandResult { exit_code: 1, stdout: backward }
  })
}

test "a half-size print is redrawn onto the full-size one" with scenarios {
  with_letters(() => {
    stdout = """
      The new sheet was turned 0.00 degrees clockwise, and scaled to 200.00% across and 200.00% down.
      To repeat this: --pin 0,0:0,0 --pin 60,40:30,20 -t 0
      The old sheet starts at 48,48 on the overlay.
      1 cloud: 0 px added, 9 px removed.
      1. 48x64 at 80,48: 0 px added, 9 px removed

      """
    expect run_command("large letter -o out --pin 0,0:0,0 --pin 60,40:30,20 -t 0")
      == CommandResult { exit_code: 1, stdout }
  })
}

test "three pins stretch and shear a sheet" with scenarios {
  with_empty_disk(() => {
    write_file("bars", sheet_with(12, 6, [(0, 0, 1, 6), (4, 0, 1, 6), (11, 0, 1, 6)]))
    write_file("blank", sheet_with(8, 20, []))
    stdout = """
      The old sheet was turned 0.00 degrees clockwise, and scaled to 50.00% across and 301.04% down.
      To repeat this: --pin 0,0:0.5,1 --pin 12,0:6.5,1 --pin 0,6:2,19 -t 0
      The new sheet starts at 48,48 on the overlay.
      1 cloud: 0 px added, 34 px removed.
      Over a tenth of the ink changed. Try --fit, --pin or a larger --max-shift.
      1. 48x64 at 32,32: 0 px added, 34 px removed

      """
    expect run_command("bars blank -o out --pin 0,0:0.5,1 --pin 12,0:6.5,1 --pin 0,6:2.0,19 -t 0")
      == CommandResult { exit_code: 1, stdout }
  })
}

test "a speck that's turned off the kept sheet still gets its cloud" with scenarios {
  with_empty_disk(() => {
    write_file("speck", sheet_with(20, 10, [(19, 8, 1, 1)]))
    write_file("blank", sheet_with(12, 12, []))
    stdout = """
      The old sheet was turned 36.87 degrees counterclockwise, and scaled to 100.00% across and 100.00% down.
      To repeat this: --pin 0,0:2.3,10 --pin 10,0:10.3,4 -t 3
      The new sheet starts at 48,50 on the overlay.
      1 cloud: 0 px added, 1 px removed.
      Over a tenth of the ink changed. Try --fit, --pin or a larger --max-shift.
      1. 48x48 at 48,32: 0 px added, 1 px removed

      """
    expect run_command("speck blank -o out --pin 0,0:2.3,10 --pin 10,0:10.3,4")
      == CommandResult { exit_code: 1, stdout }
  })
}

test "one pin moves a sheet, and it doesn't slide afterwards" with scenarios {
  with_letters(() => {
    expect run_command("letter slid -o out --pin 2,2:5,4 -t 0").exit_code == 0
    expect run_command("letter slid -o out --pin 2,2:5,3 -t 0").exit_code == 1
  })
}

test "a turn that rounds to 0.00 or 180.00 is clockwise" with scenarios {
  with_empty_disk(() => {
    write_file("long", sheet_with(2000, 1, []))
    (pins, turn) = each(
      ("0,0:0,0.1 --pin 2000,0:2000,0", "0.00 degrees clockwise"),
      ("0,0:0,0.2 --pin 2000,0:2000,0", "0.01 degrees counterclockwise"),
      ("0,0:2000,0.1 --pin 2000,0:0,0", "180.00 degrees clockwise"),
      ("0,0:2000,0.2 --pin 2000,0:0,0", "179.99 degrees counterclockwise"),
    )
    expect run_command("long long -o out --pin {pins}").stdout
      .contains("old sheet was turned {turn}")
  })
}

test "bad pins are named, and nothing is changed" with scenarios {
  with_letters(() => {
    pins = each(
      "0,0:30,0 --pin 30,0:0,0 --pin 0,20:30,20",
      "0,0:0,0 --pin 2,0:10.1,0",
      "0,0:0,0 --pin 9,0:9,0 --pin 0,9:0,9 --pin 9,9:9,9",
      "0,0:0,0 --pin 1,1:9,0 --pin 2,2:0,9",
      "0,0:0,0 --pin 0,0:1,1",
      "0,20.1:0,0",
      "-1,0:0,0",
      "1.25,0:0,0",
      "",
    )
    expect_refusal("letter slid -o out --pin {pins}", ["--pin"])
    expect run_command("letter slid -o out").exit_code == 0
    expect_refusal("letter slid -o out --pin {pins}", ["--pin"])
  })
}

test "a fit that's no better than sliding isn't used" with scenarios {
  with_letters(() => {
    stdout = """
      The old sheet was moved 3 px right and 2 px down.
      The new sheet starts at 48,48 on the overlay.
      0 clouds: 0 px added, 0 px removed.

      """
    expect run_command("letter slid -o out --fit") == CommandResult { stdout }
  })
}

test "a fit finds just the real change, and the options that it prints repeat it" with scenarios {
  set_time_limit(120s)
  with_empty_disk(() => {
    var scan = scanned(drawing(1), Skew { degrees: -1.9, across: 1.008, down: 1.004, right: 5.0 })
    scan.fill(Rect { left: 9, top: 9, width: 3, height: 2 })
    write_file("drawing", to_pbm(drawing(1)))
    write_file("scan", to_pbm(scan))

    rough = each("", " --pin 100,100:102,103")
    fitted = run_command("drawing scan -o out --max-shift 20 --fit{rough}")
    [first, second, _, totals, ignored, _] =
      fitted.stdout.lines() else panic("the list is the wrong length")
    expect first.starts_with("The old sheet was turned 1.") and first.contains("counterclockwise")
    expect second.count("--pin") == 3 and second.ends_with(" -t 3")
    expect totals == "1 cloud: 6 px added, 0 px removed."
    expect ignored.starts_with("Ignored within the tolerance:")

    options = second.trim_prefix("To repeat this: ")
    expect run_command("drawing scan -o again {options}") == fitted
    expect report_in("again") == report_in("out")
  })
}

// The new sheet gains a diagonal brace, and loses a speck.
fn with_brace(scene: fn()) {
  with_empty_disk(() => {
    write_file("old", sheet_with(140, 60, frame(140, 60) + [(120, 20, 2, 1), (120, 21, 1, 1)]))
    write_file("new", sheet_with(140, 60, frame(140, 60) + diagonal(52, 8, 45, -1)))
    scene()
  })
}

test "clouds are called rectangular on request, on the list and the page" with scenarios {
  with_brace(() => {
    boxes = [
      "1. 96x96 at 32,32: 45 px added, 0 px removed",
      "2. 48x48 at 144,48: 0 px added, 3 px removed",
    ]
    expect run_command("old new -o out")
      == unmoved(1, ["2 clouds: 45 px added, 3 px removed."] + boxes)
    expect run_command("old new -o out --boxes")
      == unmoved(1, ["2 rectangular clouds: 45 px added, 3 px removed."] + boxes)

    page = read_file("out/index.html") else panic("the page is missing")
    expect page.contains("<p>2 rectangular clouds: 45 px added, 3 px removed.</p>")

    expect run_command("new old -o out --boxes") == unmoved(1, [
      "2 rectangular clouds: 3 px added, 45 px removed.",
      "1. 96x96 at 32,32: 0 px added, 45 px removed",
      "2. 48x48 at 144,48: 3 px added, 0 px removed",
    ])
  })
}

test "--boxes takes no value, and is in the help" with scenarios {
  with_brace(() => {
    expect_refusal("old new -o out --boxes=1", ["--boxes"])
    expect run_command("--help").stdout.contains("--boxes")
  })
}

test "a difference within the tolerance gets no rectangular cloud" with scenarios {
  with_empty_disk(() => {
    box = frame(18, 10).map(((left, top, width, height)) => (left + 1, top + 1, width, height))
    write_file("box", sheet_with(20, 12, box))
    write_file("rough", sheet_with(20, 12, box + [(9, 2, 1, 1)]))
    expect run_command("box rough -o out --boxes") == unmoved(0, [
      "0 rectangular clouds: 0 px added, 0 px removed.",
      "Ignored within the tolerance: 1 px added, 0 px removed. A smaller -t may show a change.",
    ])
  })
}

test "an angle gets the same arcs as a whole frame, on the overlay and the close-up"
    with scenarios {
  with_empty_disk(() => {
    write_file("blank", sheet_with(70, 50, []))
    write_file("angle", sheet_with(70, 50, [(5, 4, 1, 41), (5, 45, 61, 1)]))
    write_file("frame", sheet_with(70, 50, frame(70, 50)))
    expect run_command("blank angle -o out --max-shift 0 --arc 20 --boxes") == CommandResult {
      exit_code: 1,
      stdout: """
        The old sheet wasn't moved.
        The new sheet starts at 60,60 on the overlay.
        1 rectangular cloud: 102 px added, 0 px removed.
        Over a tenth of the ink changed. Try --fit, --pin or a larger --max-shift.
        1. 120x100 at 40,40: 102 px added, 0 px removed

        """,
    }

    expect run_command("blank frame -o wanted --max-shift 0 --arc 20").exit_code == 1
    for name in ["overlay.png", "cloud-001.png"] {
      expect cloud_pixels("out/{name}") == cloud_pixels("wanted/{name}")
    }
  })
}

fn cloud_pixels(path: Str) -> List<List<Bool>> {
  picture(path).map(row => row.map(index => Paint.all[index] == :cloud))
}

test "--boxes works with pins, and isn't among the options that repeat them" with scenarios {
  with_empty_disk(() => {
    write_file("wide", sheet_with(50, 40, frame(50, 40) + diagonal(8, 8, 14, 1)))
    write_file("tall", sheet_with(40, 50, frame(40, 50)))
    stdout = """
      The old sheet was turned 90.00 degrees clockwise, and scaled to 100.00% across and 100.00% down.
      To repeat this: --pin 0,0:40,0 --pin 50,0:40,50 -t 3
      The new sheet starts at 48,48 on the overlay.
      1 rectangular cloud: 0 px added, 14 px removed.
      1. 48x64 at 48,32: 0 px added, 14 px removed

      """
    expect run_command("wide tall -o out --pin 0,0:40,0 --pin 50,0:40,50 --boxes")
      == CommandResult { exit_code: 1, stdout }
  })
}

test "shading is listed after rectangular clouds" with scenarios {
  with_empty_disk(() => {
    gray = List.filled_by(256, i => (16 + 2 * (i % 16), 16 + 2 * (i / 16), 1, 1))
    write_file("gray", sheet_with(100, 60, gray))
    write_file("marked", sheet_with(100, 60, gray + diagonal(70, 10, 12, 1) + [(20, 31, 20, 1)]))
    expect run_command("gray marked -o out --max-shift 0 --boxes") == unmoved(1, [
      "1 rectangular cloud: 12 px added, 0 px removed.",
      "1. 64x64 at 96,32: 12 px added, 0 px removed",
      "Shading 96x96 at 32,32 may hide a change: 20 px added, 0 px removed",
    ])
  })
}

const span_1600: [Str] = [
  "####......####.....###......###",
  "#.##.....##.......##..#....##..",
  "..##.....#.......##...##..##...",
  "..##....######...##....#..##...",
  "..##....###..##..#.....#..#....",
  "..##....##....#..#.....#..#....",
  "..##....##....#..##....#..##...",
  "..##....##....#..##...##..##...",
  "..##.....##..##...##..#....##..",
  "######....####.....###......###",
]

const span_1800: [Str] = [
  "####......####.....###......###",
  "#.##.....#...##...##..#....##..",
  "..##....##....#..##...##..##...",
  "..##.....#...##..##....#..##...",
  "..##......####...#.....#..#....",
  "..##.....#...##..#.....#..#....",
  "..##....##....#..##....#..##...",
  "..##....##....#..##...##..##...",
  "..##....##...##...##..#....##..",
  "######...#####.....###......###",
]

// Returns a framed sheet with some lettering, which is 1.8 mm high at 150 dpi.
fn lettered_sheet(rows: [Str]) -> List<u8> {
  var blocks: List<Block> = [(0, 0, 72, 2), (0, 38, 72, 2), (0, 0, 2, 40), (70, 0, 2, 40)]
  for y, row in rows {
    for x, pixel in row.bytes {
      if pixel == '#' { blocks.push((18 + x, 14 + y, 1, 1)) }
    }
  }

  sheet_with(72, 40, blocks)
}

pub fn with_dimensions(scene: fn()) {
  with_empty_disk(() => {
    write_file("1600", lettered_sheet(span_1600))
    write_file("1800", lettered_sheet(span_1800))
    scene()
  })
}

test "a digit that changed within the tolerance is counted, on the list and the page"
    with scenarios {
  with_dimensions(() => {
    lines = [
      "0 clouds: 0 px added, 0 px removed.",
      "Ignored within the tolerance: 10 px added, 10 px removed. A smaller -t may show a change.",
    ]
    expect run_command("1600 1800 -o out") == unmoved(0, lines)

    page = read_file("out/index.html") else panic("the page is missing")
    expect page.contains("<p>{lines[0]}</p><p>{lines[1]}</p>")

    expect run_command("1600 1800 -o out -t 0") == unmoved(1, [
      "1 cloud: 10 px added, 10 px removed.",
      "1. 64x64 at 48,32: 10 px added, 10 px removed",
    ])
  })
}

test "the warning follows what was ignored" with scenarios {
  with_empty_disk(() => {
    write_file("line", "P1 9 1 110000000\n")
    write_file("rough", "P1 9 1 011000001")
    expect run_command("line rough -o out --max-shift 0") == unmoved(1, [
      "1 cloud: 1 px added, 0 px removed.",
      "Ignored within the tolerance: 1 px added, 1 px removed. A smaller -t may show a change.",
      "Over a tenth of the ink changed. Try --fit, --pin or a larger --max-shift.",
      "1. 48x48 at 32,32: 1 px added, 0 px removed",
    ])
  })
}

test "a white line on black is listed as shading" with scenarios {
  with_empty_disk(() => {
    patch = (400, 400, 1200, 600)
    write_file("black", sheet_with(2000, 1414, [patch]))
    write_file("lined", sheet_with(2000, 1414, [patch], white: [(500, 700, 1000, 4)]))
    expect run_command("black lined -o out") == unmoved(1, [
      "0 clouds: 0 px added, 0 px removed.",
      "Shading 1088x96 at 512,704 may hide a change: 0 px added, 4000 px removed",
    ])
  })
}

test "what an area counts is left out of the ignored line, either way round" with scenarios {
  with_empty_disk(() => {
    blocks: List<Block> = [(8, 8, 48, 48), (110, 10, 2, 40)]
    write_file("black", sheet_with(128, 64, blocks))
    write_file("lined", sheet_with(128, 64, blocks + [(112, 20, 1, 3)], white: [(20, 30, 24, 2)]))
    expect run_command("black lined -o out --max-shift 0") == unmoved(1, [
      "0 clouds: 0 px added, 0 px removed.",
      "Ignored within the tolerance: 3 px added, 0 px removed. A smaller -t may show a change.",
      "Shading 96x96 at 32,32 may hide a change: 0 px added, 48 px removed",
    ])
    expect run_command("lined black -o out --max-shift 0 --boxes") == unmoved(1, [
      "0 rectangular clouds: 0 px added, 0 px removed.",
      "Ignored within the tolerance: 0 px added, 3 px removed. A smaller -t may show a change.",
      "Shading 96x96 at 32,32 may hide a change: 48 px added, 0 px removed",
    ])
  })
}

test "a white line on black that's a pixel too small is only counted" with scenarios {
  with_empty_disk(() => {
    block = each((9, 8, 47, 48), (8, 8, 47, 48), (8, 9, 48, 47), (8, 8, 48, 47))
    write_file("black", sheet_with(64, 64, [block]))
    write_file("lined", sheet_with(64, 64, [block], white: [(20, 30, 24, 2)]))
    expect run_command("black lined -o out --max-shift 0") == unmoved(0, [
      "0 clouds: 0 px added, 0 px removed.",
      "Ignored within the tolerance: 0 px added, 48 px removed. A smaller -t may show a change.",
    ])
  })
}

test "the ragged edge of a black patch is only counted" with scenarios {
  with_empty_disk(() => {
    patch = (4, 4, 76, 90)
    write_file("black", sheet_with(100, 100, [patch]))
    write_file("ragged", sheet_with(100, 100, [patch, (30, 94, 5, 1)], white: [(79, 20, 1, 9)]))
    expect run_command("black ragged -o out --max-shift 0") == unmoved(0, [
      "0 clouds: 0 px added, 0 px removed.",
      "Ignored within the tolerance: 5 px added, 9 px removed. A smaller -t may show a change.",
    ])
  })
}

test "a thousand clouds are counted with no comma, on the list and the page" with scenarios {
  set_time_limit(120s)
  with_empty_disk(() => {
    write_file("blank", sheet_with(1, 1, []))
    write_file("specks", sheet_with(63937, 1, List.filled_by(1000, i => (64 * i, 0, 1, 1))))
    summary = [
      "1000 clouds: 1000 px added, 0 px removed.",
      "Over a tenth of the ink changed. Try --fit, --pin or a larger --max-shift.",
    ]
    list = List.filled_by(1000, i => "{i + 1}. 48x48 at {32 + 64 * i},32: 1 px added, 0 px removed")
    expect run_command("blank specks -o out --max-shift 0")
      == unmoved(1, summary + list.map(line => line[..]))

    page = read_file("out/index.html") else panic("the page is missing")
    expect page.contains("<p>{summary[0]}</p>")
  })
}

test "ink where only one sheet reaches is a change" with scenarios {
  with_empty_disk(() => {
    write_file("narrow", sheet_with(12, 8, frame(12, 8)))
    write_file("wide", sheet_with(40, 8, frame(12, 8) + [(38, 3, 2, 1)]))
    expect run_command("narrow wide -o out") == unmoved(1, [
      "1 cloud: 2 px added, 0 px removed.",
      "1. 48x48 at 64,32: 2 px added, 0 px removed",
    ])
  })
}

test "the tolerance is a straight-line distance, and ink at just that distance is within it"
    with scenarios {
  with_empty_disk(() => {
    write_file("dot", to_pbm(with_dots(12, 12, [(5, 5)])))
    write_file("dots", to_pbm(with_dots(12, 12, [(1, 1), (5, 5), (8, 9)])))
    expect run_command("dot dots -o out --max-shift 0 -t 5") == unmoved(1, [
      "1 cloud: 1 px added, 0 px removed.",
      "Ignored within the tolerance: 1 px added, 0 px removed. A smaller -t may show a change.",
      "Over a tenth of the ink changed. Try --fit, --pin or a larger --max-shift.",
      "1. 48x48 at 32,32: 1 px added, 0 px removed",
    ])
  })
}

test "a sheet slides no further than the largest shift" with scenarios {
  with_empty_disk(() => {
    write_file("left", sheet_with(20, 5, [(2, 2, 10, 1)]))
    write_file("right", sheet_with(20, 5, [(7, 2, 10, 1)]))
    stdout = """
      The old sheet was moved 3 px right and 0 px down.
      The new sheet starts at 48,48 on the overlay.
      1 cloud: 2 px added, 2 px removed.
      Over a tenth of the ink changed. Try --fit, --pin or a larger --max-shift.
      1. 64x48 at 32,32: 2 px added, 2 px removed

      """
    expect run_command("left right -o out --max-shift 3 -t 0")
      == CommandResult { exit_code: 1, stdout }
  })
}

test "a pin is met even where sliding would match better" with scenarios {
  with_empty_disk(() => {
    write_file("upper", sheet_with(20, 8, [(2, 2, 10, 1)]))
    write_file("lower", sheet_with(20, 8, [(5, 4, 10, 1)]))
    stdout = """
      The old sheet was turned 0.00 degrees clockwise, and scaled to 100.00% across and 100.00% down.
      To repeat this: --pin 2,2:5,3 -t 0
      The new sheet starts at 48,48 on the overlay.
      1 cloud: 10 px added, 10 px removed.
      Over a tenth of the ink changed. Try --fit, --pin or a larger --max-shift.
      1. 48x48 at 32,32: 10 px added, 10 px removed

      """
    expect run_command("upper lower -o out --pin 2,2:5,3 -t 0")
      == CommandResult { exit_code: 1, stdout }
  })
}

test "changes share a cloud just if their clouds would touch" with scenarios {
  with_empty_disk(() => {
    write_file("blank", sheet_with(113, 1, []))
    write_file("dots", to_pbm(with_dots(113, 1, [(0, 0), (63, 0), (112, 0)])))
    expect run_command("blank dots -o out") == unmoved(1, [
      "2 clouds: 3 px added, 0 px removed.",
      "Over a tenth of the ink changed. Try --fit, --pin or a larger --max-shift.",
      "1. 96x48 at 32,32: 2 px added, 0 px removed",
      "2. 48x48 at 144,32: 1 px added, 0 px removed",
    ])
  })
}

test "a small frame's cloud takes in the speck inside it" with scenarios {
  with_empty_disk(() => {
    write_file("blank", sheet_with(1, 1, []))
    write_file("framed", sheet_with(129, 129, frame(129, 129) + [(64, 64, 1, 1)]))
    expect run_command("blank framed -o out --max-shift 0") == unmoved(1, [
      "1 cloud: 513 px added, 0 px removed.",
      "Over a tenth of the ink changed. Try --fit, --pin or a larger --max-shift.",
      "1. 176x176 at 32,32: 513 px added, 0 px removed",
    ])
  })
}

test "a plain sheet with a second page is refused" with scenarios {
  with_empty_disk(() => {
    write_file("one", "P1\n3 1\n100\n")
    write_file("two", "P1\n3 1\n100\nP1\n3 1\n001\n")
    expect_refusal("one two -o report", ["page"])
  })
}
