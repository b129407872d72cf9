// The command with --pin and --fit.
import server/scenarios { CommandResult, run_command, write_file }
import ./main { with_empty_disk }
import ./rect { Rect }
import ./samples { Skew, drawing, scanned, sheet_with, to_pbm }
import ./scenes { expect_refusal, read_file, report_in }

// The sheets show the letter F. The sideways one has three specks too, and the large one a blot.
fn with_letters(scene: fn()) {
  with_empty_disk(() => {
    write_file("letter", sheet_with(30, 20, [(2, 2, 20, 1), (2, 3, 1, 13), (3, 8, 8, 1)]))
    write_file("slid", sheet_with(30, 20, [(5, 4, 20, 1), (5, 5, 1, 13), (6, 10, 8, 1)]))
    write_file("sideways", sheet_with(20, 30, [
      (4, 2, 14, 1),
      (11, 3, 1, 8),
      (17, 3, 1, 19),
      (5, 6, 1, 1),
      (14, 18, 1, 1),
      (4, 25, 1, 1),
    ]))
    write_file("large", sheet_with(60, 40, [
      (4, 4, 40, 2),
      (4, 6, 2, 26),
      (6, 16, 16, 2),
      (50, 30, 3, 3),
    ]))
    scene()
  })
}

test "one pin moves a sheet, and it doesn't slide afterwards" with scenarios {
  with_letters(() => {
    expect run_command("letter slid -o out --pin 2,2:5,4 -t 0").exit_code == 0
    expect run_command("letter slid -o out --pin 2,2:5,3 -t 0").exit_code == 1
  })
}

test "a pin is met even where sliding would match better" with scenarios {
  with_empty_disk(() => {
    write_file("upper", sheet_with(20, 8, [(2, 2, 10, 1)]))
    write_file("lower", sheet_with(20, 8, [(5, 4, 10, 1)]))
    stdout = """
      The old sheet was turned 0.00 degrees clockwise, and scaled to 100.00% across and 100.00% down.
      To repeat this: --pin 2,2:5,3 -t 0
      The new sheet starts at 48,48 on the overlay.
      1 cloud: 10 px added, 10 px removed.
      Over a tenth of the ink changed. Try --fit, --pin or a larger --max-shift.
      1. 48x48 at 32,32: 10 px added, 10 px removed

      """
    expect run_command("upper lower -o out --pin 2,2:5,3 -t 0")
      == CommandResult { exit_code: 1, stdout }
  })
}

test "two pins turn a sideways print, whichever sheet comes first" with scenarios {
  with_letters(() => {
    forward = """
      The old sheet was turned 90.00 degrees clockwise, and scaled to 100.00% across and 100.00% down.
      To repeat this: --pin 0,0:20,0 --pin 30,0:20,30 -t 3
      The new sheet starts at 48,48 on the overlay.
      1 cloud: 2 px added, 0 px removed.
      Ignored within the tolerance: 1 px added, 0 px removed. A smaller -t may show a change.
      1. 48x64 at 32,32: 2 px added, 0 px removed

      """
    expect run_command("letter sideways -o out --pin 0,0:20,0 --pin 30,0:20,30")
      == CommandResult { exit_code: 1, stdout: forward }

    page = read_file("out/index.html") else panic("the page is missing")
    expect page.contains("</h1>\n" + forward.lines()[..4].map(line => "<p>{line}</p>").join(""))

    backward = """
      The new sheet was turned 90.00 degrees clockwise, and scaled to 100.00% across and 100.00% down.
      To repeat this: --pin 20,0:0,0 --pin 20,30:30,0 -t 3
      The old sheet starts at 48,48 on the overlay.
      1 cloud: 0 px added, 2 px removed.
      Ignored within the tolerance: 0 px added, 1 px removed. A smaller -t may show a change.
      1. 48x64 at 32,32: 0 px added, 2 px removed

      """
    expect run_command("sideways letter -o out --pin 20,0:0,0 --pin 20,30:30,0")
      == CommandResult { exit_code: 1, stdout: backward }
  })
}

test "a half-size print is redrawn onto the full-size one" with scenarios {
  with_letters(() => {
    stdout = """
      The new sheet was turned 0.00 degrees clockwise, and scaled to 200.00% across and 200.00% down.
      To repeat this: --pin 0,0:0,0 --pin 60,40:30,20 -t 0
      The old sheet starts at 48,48 on the overlay.
      1 cloud: 0 px added, 9 px removed.
      1. 48x64 at 80,48: 0 px added, 9 px removed

      """
    expect run_command("large letter -o out --pin 0,0:0,0 --pin 60,40:30,20 -t 0")
      == CommandResult { exit_code: 1, stdout }
  })
}

test "three pins stretch and shear a sheet" with scenarios {
  with_empty_disk(() => {
    write_file("bars", sheet_with(12, 6, [(0, 0, 1, 6), (4, 0, 1, 6), (11, 0, 1, 6)]))
    write_file("blank", sheet_with(8, 20, []))
    stdout = """
      The old sheet was turned 0.00 degrees clockwise, and scaled to 50.00% across and 301.04% down.
      To repeat this: --pin 0,0:0.5,1 --pin 12,0:6.5,1 --pin 0,6:2,19 -t 0
      The new sheet starts at 48,48 on the overlay.
      1 cloud: 0 px added, 34 px removed.
      Over a tenth of the ink changed. Try --fit, --pin or a larger --max-shift.
      1. 48x64 at 32,32: 0 px added, 34 px removed

      """
    expect run_command("bars blank -o out --pin 0,0:0.5,1 --pin 12,0:6.5,1 --pin 0,6:2.0,19 -t 0")
      == CommandResult { exit_code: 1, stdout }
  })
}

test "a speck that's turned off the kept sheet still gets its cloud" with scenarios {
  with_empty_disk(() => {
    write_file("speck", sheet_with(20, 10, [(19, 8, 1, 1)]))
    write_file("blank", sheet_with(12, 12, []))
    stdout = """
      The old sheet was turned 36.87 degrees counterclockwise, and scaled to 100.00% across and 100.00% down.
      To repeat this: --pin 0,0:2.3,10 --pin 10,0:10.3,4 -t 3
      The new sheet starts at 48,50 on the overlay.
      1 cloud: 0 px added, 1 px removed.
      Over a tenth of the ink changed. Try --fit, --pin or a larger --max-shift.
      1. 48x48 at 48,32: 0 px added, 1 px removed

      """
    expect run_command("speck blank -o out --pin 0,0:2.3,10 --pin 10,0:10.3,4")
      == CommandResult { exit_code: 1, stdout }
  })
}

test "a turn that rounds to 0.00 or 180.00 is clockwise" with scenarios {
  with_empty_disk(() => {
    write_file("long", sheet_with(2000, 1, []))
    (pins, turn) = each(
      ("0,0:0,0.1 --pin 2000,0:2000,0", "0.00 degrees clockwise"),
      ("0,0:0,0.2 --pin 2000,0:2000,0", "0.01 degrees counterclockwise"),
      ("0,0:2000,0.1 --pin 2000,0:0,0", "180.00 degrees clockwise"),
      ("0,0:2000,0.2 --pin 2000,0:0,0", "179.99 degrees counterclockwise"),
    )
    expect run_command("long long -o out --pin {pins}").stdout
      .contains("old sheet was turned {turn}")
  })
}

test "bad pins are named, and nothing is changed" with scenarios {
  with_letters(() => {
    pins = each(
      "0,0:30,0 --pin 30,0:0,0 --pin 0,20:30,20",
      "0,0:0,0 --pin 2,0:10.1,0",
      "0,0:0,0 --pin 9,0:9,0 --pin 0,9:0,9 --pin 9,9:9,9",
      "0,0:0,0 --pin 1,1:9,0 --pin 2,2:0,9",
      "0,0:0,0 --pin 0,0:1,1",
      "0,20.1:0,0",
      "-1,0:0,0",
      "1.25,0:0,0",
      "",
    )
    expect_refusal("letter slid -o out --pin {pins}", ["--pin"])
    expect run_command("letter slid -o out").exit_code == 0
    expect_refusal("letter slid -o out --pin {pins}", ["--pin"])
  })
}

test "a fit that's no better than sliding isn't used" with scenarios {
  with_letters(() => {
    stdout = """
      The old sheet was moved 3 px right and 2 px down.
      The new sheet starts at 48,48 on the overlay.
      0 clouds: 0 px added, 0 px removed.

      """
    expect run_command("letter slid -o out --fit") == CommandResult { stdout }
  })
}

test "a fit finds just the real change, and the options that it prints repeat it" with scenarios {
  set_time_limit(120s)
  with_empty_disk(() => {
    var scan = scanned(drawing(1), Skew { degrees: -1.9, across: 1.008, down: 1.004, right: 5.0 })
    scan.fill(Rect { left: 9, top: 9, width: 3, height: 2 })
    write_file("drawing", to_pbm(drawing(1)))
    write_file("scan", to_pbm(scan))

    rough = each("", " --pin 100,100:102,103")
    fitted = run_command("drawing scan -o out --max-shift 20 --fit{rough}")
    [first, second, _, totals, ignored, _] =
      fitted.stdout.lines() else panic("the list is the wrong length")
    expect first.starts_with("The old sheet was turned 1.") and first.contains("counterclockwise")
    expect second.count("--pin") == 3 and second.ends_with(" -t 3")
    expect totals == "1 cloud: 6 px added, 0 px removed."
    expect ignored.starts_with("Ignored within the tolerance:")

    options = second.trim_prefix("To repeat this: ")
    expect run_command("drawing scan -o again {options}") == fitted
    expect report_in("again") == report_in("out")
  })
}
