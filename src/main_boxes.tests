// The command with --boxes.
import server/scenarios { CommandResult, run_command, write_file }
import ./main { with_empty_disk }
import ./overlay { Paint }
import ./samples { diagonal, frame, sheet_with }
import ./scenes { expect_refusal, picture, read_file, unmoved }

// The new sheet gains a diagonal brace, and loses a speck.
fn with_brace(scene: fn()) {
  with_empty_disk(() => {
    write_file("old", sheet_with(140, 60, frame(140, 60) + [(120, 20, 2, 1), (120, 21, 1, 1)]))
    write_file("new", sheet_with(140, 60, frame(140, 60) + diagonal(52, 8, 45, -1)))
    scene()
  })
}

test "clouds are called rectangular on request, on the list and the page" with scenarios {
  with_brace(() => {
    boxes = [
      "1. 96x96 at 32,32: 45 px added, 0 px removed",
      "2. 48x48 at 144,48: 0 px added, 3 px removed",
    ]
    expect run_command("old new -o out")
      == unmoved(1, ["2 clouds: 45 px added, 3 px removed."] + boxes)
    expect run_command("old new -o out --boxes")
      == unmoved(1, ["2 rectangular clouds: 45 px added, 3 px removed."] + boxes)

    page = read_file("out/index.html") else panic("the page is missing")
    expect page.contains("<p>2 rectangular clouds: 45 px added, 3 px removed.</p>")

    expect run_command("new old -o out --boxes") == unmoved(1, [
      "2 rectangular clouds: 3 px added, 45 px removed.",
      "1. 96x96 at 32,32: 0 px added, 45 px removed",
      "2. 48x48 at 144,48: 3 px added, 0 px removed",
    ])
  })
}

test "--boxes takes no value, and is in the help" with scenarios {
  with_brace(() => {
    expect_refusal("old new -o out --boxes=1", ["--boxes"])
    expect run_command("--help").stdout.contains("--boxes")
  })
}

test "a difference within the tolerance gets no rectangular cloud" with scenarios {
  with_empty_disk(() => {
    box = frame(18, 10).map(((left, top, width, height)) => (left + 1, top + 1, width, height))
    write_file("box", sheet_with(20, 12, box))
    write_file("rough", sheet_with(20, 12, box + [(9, 2, 1, 1)]))
    expect run_command("box rough -o out --boxes") == unmoved(0, [
      "0 rectangular clouds: 0 px added, 0 px removed.",
      "Ignored within the tolerance: 1 px added, 0 px removed. A smaller -t may show a change.",
    ])
  })
}

test "an angle gets the same arcs as a whole frame, on the overlay and the close-up"
    with scenarios {
  with_empty_disk(() => {
    write_file("blank", sheet_with(70, 50, []))
    write_file("angle", sheet_with(70, 50, [(5, 4, 1, 41), (5, 45, 61, 1)]))
    write_file("frame", sheet_with(70, 50, frame(70, 50)))
    expect run_command("blank angle -o out --max-shift 0 --arc 20 --boxes") == CommandResult {
      exit_code: 1,
      stdout: """
        The old sheet wasn't moved.
        The new sheet starts at 60,60 on the overlay.
        1 rectangular cloud: 102 px added, 0 px removed.
        Over a tenth of the ink changed. Try --fit, --pin or a larger --max-shift.
        1. 120x100 at 40,40: 102 px added, 0 px removed

        """,
    }

    expect run_command("blank frame -o wanted --max-shift 0 --arc 20").exit_code == 1
    for name in ["overlay.png", "cloud-001.png"] {
      expect cloud_pixels("out/{name}") == cloud_pixels("wanted/{name}")
    }
  })
}

fn cloud_pixels(path: Str) -> List<List<Bool>> {
  picture(path).map(row => row.map(index => Paint.all[index] == :cloud))
}

test "--boxes works with pins, and isn't among the options that repeat them" with scenarios {
  with_empty_disk(() => {
    write_file("wide", sheet_with(50, 40, frame(50, 40) + diagonal(8, 8, 14, 1)))
    write_file("tall", sheet_with(40, 50, frame(40, 50)))
    stdout = """
      The old sheet was turned 90.00 degrees clockwise, and scaled to 100.00% across and 100.00% down.
      To repeat this: --pin 0,0:40,0 --pin 50,0:40,50 -t 3
      The new sheet starts at 48,48 on the overlay.
      1 rectangular cloud: 0 px added, 14 px removed.
      1. 48x64 at 48,32: 0 px added, 14 px removed

      """
    expect run_command("wide tall -o out --pin 0,0:40,0 --pin 50,0:40,50 --boxes")
      == CommandResult { exit_code: 1, stdout }
  })
}

test "shading is listed after rectangular clouds" with scenarios {
  with_empty_disk(() => {
    gray = List.filled_by(256, i => (16 + 2 * (i % 16), 16 + 2 * (i / 16), 1, 1))
    write_file("gray", sheet_with(100, 60, gray))
    write_file("marked", sheet_with(100, 60, gray + diagonal(70, 10, 12, 1) + [(20, 31, 20, 1)]))
    expect run_command("gray marked -o out --max-shift 0 --boxes") == unmoved(1, [
      "1 rectangular cloud: 12 px added, 0 px removed.",
      "1. 64x64 at 96,32: 12 px added, 0 px removed",
      "Shading 96x96 at 32,32 may hide a change: 20 px added, 0 px removed",
    ])
  })
}
