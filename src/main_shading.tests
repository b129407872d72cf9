// What the command says of changes that gray shading or solid black may hide.
import server/scenarios { run_command, write_file }
import ./main { with_empty_disk }
import ./samples { Block, sheet_with }
import ./scenes { all_files, picture, read_file, read_file_bytes, unmoved }

// Returns the dots of a patch of 12% gray, which is 56 by 48 pixels.
fn gray_patch() -> List<Block> {
  var dots = List<Block>()
  for top in 8..56 by 2 {
    for left in 8 + top % 4..64 by 4 { dots.push((left, top, 1, 1)) }
  }

  dots
}

// The bar is next to the one square that's shaded, and the speck is clear of the gray.
fn with_gray_sheets(scene: fn()) {
  with_empty_disk(() => {
    write_file("gray", sheet_with(80, 64, gray_patch()))
    write_file("block", sheet_with(80, 64, gray_patch() + [(24, 24, 20, 12)]))
    write_file("bar", sheet_with(80, 64, gray_patch() + [(54, 20, 2, 16)]))
    write_file("speck", sheet_with(80, 64, gray_patch() + [(75, 30, 1, 1)]))
    scene()
  })
}

test "a block that's drawn over shading is listed" with scenarios {
  with_gray_sheets(() => {
    expect run_command("gray block -o out --max-shift 0") == unmoved(1, [
      "0 clouds: 0 px added, 0 px removed.",
      "Shading 96x96 at 32,32 may hide a change: 210 px added, 0 px removed",
    ])
  })
}

test "shading comes after the clouds, and doesn't count what they do" with scenarios {
  with_gray_sheets(() => {
    expect run_command("bar speck -o out --max-shift 0") == unmoved(1, [
      "1 cloud: 1 px added, 0 px removed.",
      "1. 48x48 at 96,48: 1 px added, 0 px removed",
      "Shading 96x96 at 32,32 may hide a change: 0 px added, 28 px removed",
    ])
  })
}

test "shading isn't listed if nothing was ignored" with scenarios {
  with_gray_sheets(() => {
    expect run_command("gray gray -o out --max-shift 0")
      == unmoved(0, ["0 clouds: 0 px added, 0 px removed."])
    expect run_command("gray block -o out --max-shift 0 -t 0") == unmoved(1, [
      "1 cloud: 210 px added, 0 px removed.",
      "Over a tenth of the ink changed. Try --fit, --pin or a larger --max-shift.",
      "1. 64x64 at 48,48: 210 px added, 0 px removed",
    ])
  })
}

test "a shaded area is on the page after the clouds, with a map and a close-up of its box"
    with scenarios {
  with_gray_sheets(() => {
    expect run_command("bar speck -o out --max-shift 0").exit_code == 1
    expect picture("out/shading-001.png")
      == picture("out/overlay.png")[32..128].map(row => copy row[32..128])

    page = read_file("out/index.html") else panic("the page is missing")
    (_, some(rest)) = page.cut_text(`alt="Cloud 1"`) else panic("the cloud is missing")
    expect rest.count("<li>") == 1
    expect rest.contains(
      "<p>Shading 96x96 at 32,32 may hide a change: 0 px added, 28 px removed</p>"
    )
    expect rest.contains(`<rect x="32" y="32" width="96" height="96"/>`)
    expect rest.contains(`<img src="shading-001.png" alt="Shading 1"`)
  })
}

test "a new report removes the last one's close-ups of shading" with scenarios {
  with_gray_sheets(() => {
    expect run_command("gray block -o out").exit_code == 1
    expect read_file_bytes("out/shading-001.png") is not none
    expect run_command("gray gray -o out").exit_code == 0
    expect not all_files().any(((name, _)) => name.contains("shading"))
  })
}

test "a white line on black is listed as shading" with scenarios {
  with_empty_disk(() => {
    patch = (400, 400, 1200, 600)
    write_file("black", sheet_with(2000, 1414, [patch]))
    write_file("lined", sheet_with(2000, 1414, [patch], white: [(500, 700, 1000, 4)]))
    expect run_command("black lined -o out") == unmoved(1, [
      "0 clouds: 0 px added, 0 px removed.",
      "Shading 1088x96 at 512,704 may hide a change: 0 px added, 4000 px removed",
    ])
  })
}

test "what an area counts is left out of the ignored line, either way round" with scenarios {
  with_empty_disk(() => {
    blocks: List<Block> = [(8, 8, 48, 48), (110, 10, 2, 40)]
    write_file("black", sheet_with(128, 64, blocks))
    write_file("lined", sheet_with(128, 64, blocks + [(112, 20, 1, 3)], white: [(20, 30, 24, 2)]))
    expect run_command("black lined -o out --max-shift 0") == unmoved(1, [
      "0 clouds: 0 px added, 0 px removed.",
      "Ignored within the tolerance: 3 px added, 0 px removed. A smaller -t may show a change.",
      "Shading 96x96 at 32,32 may hide a change: 0 px added, 48 px removed",
    ])
    expect run_command("lined black -o out --max-shift 0 --boxes") == unmoved(1, [
      "0 rectangular clouds: 0 px added, 0 px removed.",
      "Ignored within the tolerance: 0 px added, 3 px removed. A smaller -t may show a change.",
      "Shading 96x96 at 32,32 may hide a change: 48 px added, 0 px removed",
    ])
  })
}

test "a white line on black that's a pixel too small is only counted" with scenarios {
  with_empty_disk(() => {
    block = each((9, 8, 47, 48), (8, 8, 47, 48), (8, 9, 48, 47), (8, 8, 48, 47))
    write_file("black", sheet_with(64, 64, [block]))
    write_file("lined", sheet_with(64, 64, [block], white: [(20, 30, 24, 2)]))
    expect run_command("black lined -o out --max-shift 0") == unmoved(0, [
      "0 clouds: 0 px added, 0 px removed.",
      "Ignored within the tolerance: 0 px added, 48 px removed. A smaller -t may show a change.",
    ])
  })
}

test "the ragged edge of a black patch is only counted" with scenarios {
  with_empty_disk(() => {
    patch = (4, 4, 76, 90)
    write_file("black", sheet_with(100, 100, [patch]))
    write_file("ragged", sheet_with(100, 100, [patch, (30, 94, 5, 1)], white: [(79, 20, 1, 9)]))
    expect run_command("black ragged -o out --max-shift 0") == unmoved(0, [
      "0 clouds: 0 px added, 0 px removed.",
      "Ignored within the tolerance: 5 px added, 9 px removed. A smaller -t may show a change.",
    ])
  })
}
