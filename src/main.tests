// These tests run the real main on a simulated machine. They cover reading the sheets, the list and
// the pictures. Saving, shading, pins and boxes each have a file beside this one.
import server/scenarios { CommandResult, run_command, write_file }
import ./samples { Block, frame, sheet_with, to_pbm, with_dots }
import ./scenes { expect_refusal, picture, read_file, read_file_bytes, unmoved }

// The disk starts with just these files.
pub fn with_files(files: [(Str, [u8])], scene: fn()) {
  scenarios.run(main, autostart: false, files: files, scene)
}

pub fn with_empty_disk(scene: fn()) { with_files([], scene) }

// From a to b, three dots slide 3 right and 2 up, one dot goes, and two come far from it.
pub fn with_dotted_sheets(scene: fn()) {
  a = to_pbm(with_dots(200, 40, [(90, 10), (95, 20), (110, 14), (10, 30)]))
  b = to_pbm(with_dots(200, 40, [(93, 8), (98, 18), (113, 12), (190, 30), (191, 30)]))
  with_files([("a", a[..]), ("b", b[..]), ("short", a[..100])], scene)
}

test "a revised sheet" with scenarios {
  with_dotted_sheets(() => {
    stdout = """
      The old sheet was moved 3 px right and 2 px up.
      The new sheet starts at 48,50 on the overlay.
      2 clouds: 2 px added, 1 px removed.
      Over a tenth of the ink changed. Try --fit, --pin or a larger --max-shift.
      1. 48x48 at 32,48: 0 px added, 1 px removed
      2. 48x48 at 208,64: 2 px added, 0 px removed

      """
    expect run_command("a b -o out") == CommandResult { exit_code: 1, stdout }
  })
}

test "an unchanged sheet" with scenarios {
  with_dotted_sheets(() => {
    expect run_command("a a -o out") == unmoved(0, ["0 clouds: 0 px added, 0 px removed."])
  })
}

test "a sheet that can't be read is named" with scenarios {
  with_dotted_sheets(() => {
    expect run_command("x b -o out")
      == CommandResult { exit_code: 2, stderr: "revcloud: \"x\": no such file or folder\n" }
    expect run_command("a short -o out")
      == CommandResult { exit_code: 2, stderr: "revcloud: short: it ends before its last pixel\n" }
  })
}

test "a raw sheet may have a long comment, or whitespace at its end, but no second page"
    with scenarios {
  with_dotted_sheets(() => {
    raw = read_file_bytes("a") else panic("the sheet is missing")
    write_file("wordy", concat(["P4 #", "x".repeat(5000), raw[2..]]))
    write_file("spaced", concat([raw, " \n"]))
    write_file("twice", concat([raw, raw]))
    expect run_command("wordy spaced -o out").exit_code == 0
    expect run_command("a twice -o out").stderr.contains("twice: it goes on after its last pixel")
  })
}

test "a plain sheet with a second page is refused" with scenarios {
  with_empty_disk(() => {
    write_file("one", "P1\n3 1\n100\n")
    write_file("two", "P1\n3 1\n100\nP1\n3 1\n001\n")
    expect_refusal("one two -o report", ["page"])
  })
}

test "the tolerance and the largest shift can be chosen" with scenarios {
  with_dotted_sheets(() => {
    expect run_command("a b -o out --max-shift 0").stdout.contains("5 px added, 4 px removed.")
    expect run_command("a b -o out --max-shift 0 -t 4").stdout.contains("2 px added, 1 px removed.")
    expect run_command("a b -o out -t -1").exit_code == 2
  })
}

test "a sheet slides no further than the largest shift" with scenarios {
  with_empty_disk(() => {
    write_file("left", sheet_with(20, 5, [(2, 2, 10, 1)]))
    write_file("right", sheet_with(20, 5, [(7, 2, 10, 1)]))
    stdout = """
      The old sheet was moved 3 px right and 0 px down.
      The new sheet starts at 48,48 on the overlay.
      1 cloud: 2 px added, 2 px removed.
      Over a tenth of the ink changed. Try --fit, --pin or a larger --max-shift.
      1. 64x48 at 32,32: 2 px added, 2 px removed

      """
    expect run_command("left right -o out --max-shift 3 -t 0")
      == CommandResult { exit_code: 1, stdout }
  })
}

test "the tolerance is a straight-line distance, and ink at just that distance is within it"
    with scenarios {
  with_empty_disk(() => {
    write_file("dot", to_pbm(with_dots(12, 12, [(5, 5)])))
    write_file("dots", to_pbm(with_dots(12, 12, [(1, 1), (5, 5), (8, 9)])))
    expect run_command("dot dots -o out --max-shift 0 -t 5") == unmoved(1, [
      "1 cloud: 1 px added, 0 px removed.",
      "Ignored within the tolerance: 1 px added, 0 px removed. A smaller -t may show a change.",
      "Over a tenth of the ink changed. Try --fit, --pin or a larger --max-shift.",
      "1. 48x48 at 32,32: 1 px added, 0 px removed",
    ])
  })
}

test "ink where only one sheet reaches is a change" with scenarios {
  with_empty_disk(() => {
    write_file("narrow", sheet_with(12, 8, frame(12, 8)))
    write_file("wide", sheet_with(40, 8, frame(12, 8) + [(38, 3, 2, 1)]))
    expect run_command("narrow wide -o out") == unmoved(1, [
      "1 cloud: 2 px added, 0 px removed.",
      "1. 48x48 at 64,32: 2 px added, 0 px removed",
    ])
  })
}

test "changes share a cloud just if their clouds would touch" with scenarios {
  with_empty_disk(() => {
    write_file("blank", sheet_with(113, 1, []))
    write_file("dots", to_pbm(with_dots(113, 1, [(0, 0), (63, 0), (112, 0)])))
    expect run_command("blank dots -o out") == unmoved(1, [
      "2 clouds: 3 px added, 0 px removed.",
      "Over a tenth of the ink changed. Try --fit, --pin or a larger --max-shift.",
      "1. 96x48 at 32,32: 2 px added, 0 px removed",
      "2. 48x48 at 144,32: 1 px added, 0 px removed",
    ])
  })
}

test "a small frame's cloud takes in the speck inside it" with scenarios {
  with_empty_disk(() => {
    write_file("blank", sheet_with(1, 1, []))
    write_file("framed", sheet_with(129, 129, frame(129, 129) + [(64, 64, 1, 1)]))
    expect run_command("blank framed -o out --max-shift 0") == unmoved(1, [
      "1 cloud: 513 px added, 0 px removed.",
      "Over a tenth of the ink changed. Try --fit, --pin or a larger --max-shift.",
      "1. 176x176 at 32,32: 513 px added, 0 px removed",
    ])
  })
}

test "a thousand clouds are counted with no comma, on the list and the page" with scenarios {
  set_time_limit(120s)
  with_empty_disk(() => {
    write_file("blank", sheet_with(1, 1, []))
    write_file("specks", sheet_with(63937, 1, List.filled_by(1000, i => (64 * i, 0, 1, 1))))
    summary = [
      "1000 clouds: 1000 px added, 0 px removed.",
      "Over a tenth of the ink changed. Try --fit, --pin or a larger --max-shift.",
    ]
    list = List.filled_by(1000, i => "{i + 1}. 48x48 at {32 + 64 * i},32: 1 px added, 0 px removed")
    expect run_command("blank specks -o out --max-shift 0")
      == unmoved(1, summary + list.map(line => line[..]))

    page = read_file("out/index.html") else panic("the page is missing")
    expect page.contains("<p>{summary[0]}</p>")
  })
}

const span_1600: [Str] = [
  "####......####.....###......###",
  "#.##.....##.......##..#....##..",
  "..##.....#.......##...##..##...",
  "..##....######...##....#..##...",
  "..##....###..##..#.....#..#....",
  "..##....##....#..#.....#..#....",
  "..##....##....#..##....#..##...",
  "..##....##....#..##...##..##...",
  "..##.....##..##...##..#....##..",
  "######....####.....###......###",
]

const span_1800: [Str] = [
  "####......####.....###......###",
  "#.##.....#...##...##..#....##..",
  "..##....##....#..##...##..##...",
  "..##.....#...##..##....#..##...",
  "..##......####...#.....#..#....",
  "..##.....#...##..#.....#..#....",
  "..##....##....#..##....#..##...",
  "..##....##....#..##...##..##...",
  "..##....##...##...##..#....##..",
  "######...#####.....###......###",
]

// Returns a framed sheet with some lettering, which is 1.8 mm high at 150 dpi.
fn lettered_sheet(rows: [Str]) -> List<u8> {
  var blocks: List<Block> = [(0, 0, 72, 2), (0, 38, 72, 2), (0, 0, 2, 40), (70, 0, 2, 40)]
  for y, row in rows {
    for x, pixel in row.bytes {
      if pixel == '#' { blocks.push((18 + x, 14 + y, 1, 1)) }
    }
  }

  sheet_with(72, 40, blocks)
}

pub fn with_dimensions(scene: fn()) {
  with_empty_disk(() => {
    write_file("1600", lettered_sheet(span_1600))
    write_file("1800", lettered_sheet(span_1800))
    scene()
  })
}

test "a digit that changed within the tolerance is counted, on the list and the page"
    with scenarios {
  with_dimensions(() => {
    lines = [
      "0 clouds: 0 px added, 0 px removed.",
      "Ignored within the tolerance: 10 px added, 10 px removed. A smaller -t may show a change.",
    ]
    expect run_command("1600 1800 -o out") == unmoved(0, lines)

    page = read_file("out/index.html") else panic("the page is missing")
    expect page.contains("<p>{lines[0]}</p><p>{lines[1]}</p>")

    expect run_command("1600 1800 -o out -t 0") == unmoved(1, [
      "1 cloud: 10 px added, 10 px removed.",
      "1. 64x64 at 48,32: 10 px added, 10 px removed",
    ])
  })
}

test "the warning follows what was ignored" with scenarios {
  with_empty_disk(() => {
    write_file("line", "P1 9 1 110000000\n")
    write_file("rough", "P1 9 1 011000001")
    expect run_command("line rough -o out --max-shift 0") == unmoved(1, [
      "1 cloud: 1 px added, 0 px removed.",
      "Ignored within the tolerance: 1 px added, 1 px removed. A smaller -t may show a change.",
      "Over a tenth of the ink changed. Try --fit, --pin or a larger --max-shift.",
      "1. 48x48 at 32,32: 1 px added, 0 px removed",
    ])
  })
}

fn size_of_picture(path: Str) -> (Int, Int) {
  rows = picture(path)
  (rows[0].size, rows.size)
}

test "the overlay holds both sheets, and a margin of three arcs" with scenarios {
  with_dotted_sheets(() => {
    expect run_command("a b -o out --arc 20").exit_code == 1
    expect size_of_picture("out/overlay.png") == (203 + 120, 42 + 120)
    expect run_command("a b -o out --arc 15").exit_code == 2
  })
}

test "each cloud has a close-up that's cut from the overlay, and is on the page" with scenarios {
  with_dotted_sheets(() => {
    expect run_command("a b -o out").exit_code == 1
    expect size_of_picture("out/cloud-001.png") == (176, 176)

    // The second close-up starts at 144,0, and runs off the overlay's right and bottom edges.
    whole = picture("out/overlay.png")
    close_up = picture("out/cloud-002.png")
    for y, row in whole { expect close_up[y].starts_with(row[144..]) }

    page = read_file("out/index.html") else panic("the page is missing")
    expect page.count("<li>") == 2
    expect page.contains("<p>48x48 at 208,64: 2 px added, 0 px removed</p>")
    expect page.contains(`<img src="cloud-002.png" alt="Cloud 2"`)
  })
}
