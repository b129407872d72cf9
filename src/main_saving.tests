// How the command saves a report: what it replaces, what it keeps, and what a failure leaves.
import io
import sim
import system
import server/scenarios { CommandResult, check_concurrent, main_host, run_command, write_file }
import ./main { with_dimensions, with_dotted_sheets, with_empty_disk, with_files }
import ./pbm
import ./revision
import ./scenes {
  expect_refusal, read_file, read_file_bytes, remove_file, report_in, unmoved, write_in_place,
}

fn with_small_sheets(scene: fn()) {
  with_files([("old.pbm", "P1 9 1 110000000\n"), ("new.pbm", "P1 9 1 110000001\n")], scene)
}

test "a picture that's saved in pieces is the same as one that's made whole" with scenarios {
  with_dotted_sheets(() => {
    expect run_command("a b -o out --arc 900").exit_code == 1
    sheets = ["a", "b"].map(name => pbm.decode(read_file_bytes(name) else panic("it's missing")))
    settings = revision.Settings { tolerance: 2, max_shift: 256, arc: 900 }
    found = revision.examine(sheets[0], sheets[1], settings)
    drawn = found.draw()
    expect drawn.split(drawn.bounds()).size == 8
    expect read_file_bytes("out/overlay.png") == drawn.to_png(drawn.bounds())
    expect run_command("a a -o out").exit_code == 0
  })
}

test "a new report removes the last one's close-ups, and nothing else" with scenarios {
  with_dotted_sheets(() => {
    others = [
      "out/notes.txt", "out/cloud-1.png", "out/cloud-000.png", "out/001", "out/shading-1.png",
      "out/sheet-001.png", "out/.revcloud/index.html-backup",
    ]
    expect run_command("a b -o out").exit_code == 1
    for path in others { write_file(path, "mine") }
    expect run_command("a a -o out").exit_code == 0
    expect read_file_bytes("out/cloud-001.png") is none
    for path in others { expect read_file(path) == "mine" }
  })
}

test "a report never replaces a sheet" with scenarios {
  with_dotted_sheets(() => {
    write_file("overlay.png", "P1 1 1 1")
    stderr = "revcloud: overlay.png: the report would replace this sheet\n"
    expect run_command("a overlay.png -o .") == CommandResult { exit_code: 2, stderr }
    expect read_file("overlay.png") == "P1 1 1 1"
  })
}

test "a sheet that's in the report's folder, under a report's name, is refused" with scenarios {
  with_empty_disk(() => {
    write_file("old.pbm", "P1\n3 1\n100\n")
    write_file("report/overlay.png", "P1\n3 1\n001\n")
    expect_refusal("old.pbm report/overlay.png -o report", ["replace"])
  })
}

test "a folder that has my own page is refused" with scenarios {
  with_small_sheets(() => {
    write_file("report/index.html", "My own page\n")
    expect_refusal("old.pbm new.pbm -o report", ["index.html"])
    write_file("report/cloud-20270108.png", "My photo\n")
    expect_refusal("old.pbm new.pbm -o report", ["index.html", "cloud-20270108.png"])
  })
}

test "a report is replaced until I add a file with a report's name" with scenarios {
  with_small_sheets(() => {
    unchanged = unmoved(0, ["0 clouds: 0 px added, 0 px removed."])
    write_file("report/notes.txt", "My notes\n")
    expect run_command("old.pbm old.pbm -o report") == unchanged
    expect run_command("new.pbm new.pbm -o report") == unchanged
    write_file("report/cloud-20270108.png", "My photo\n")
    expect_refusal("old.pbm new.pbm -o report", ["cloud-20270108.png"])
    expect read_file("report/notes.txt") == "My notes\n"
  })
}

test "a page that I copy over the report's is refused until I remove it" with scenarios {
  with_dimensions(() => {
    expect run_command("1600 1800 -o report -t 0").exit_code == 1
    write_in_place("report/index.html", "<p>Checked: the span is now 18000</p>\n")
    expect_refusal("1600 1800 -o report", ["index.html"])
    remove_file("report/index.html")
    expect run_command("1600 1800 -o report").exit_code == 0
  })
}

test "my Index.html is in the way just if the disk ignores case" with scenarios {
  with_dotted_sheets(() => {
    ignores_case = each(true, false)
    main_host().edit_disk(disk => { disk.ignores_case = ignores_case })
    write_file("out/Index.html", "mine")
    for _ in 0..2 {
      if ignores_case {
        expect_refusal("a b -o out", ["index.html"])
      } else {
        expect run_command("a b -o out").exit_code == 1 and read_file("out/Index.html") == "mine"
      }
    }
  })
}

test "my file is kept even if it has the record's name" with scenarios {
  with_dotted_sheets(() => {
    write_file("out/.revcloud", "mine")
    expect_refusal("a b -o out", [".revcloud"])
  })
}

table Name | path: Str                | is_reserved: Bool {
  page     | "out/index.html"         | true
  overlay  | "out/overlay.png"        | true
  close_up | "out/cloud-002.png"      | true
  photo    | "out/cloud-20270108.png" | true
  shading  | "out/shading-001.png"    | true
  notes    | "out/notes.txt"          | false
}

// A run makes fewer file operations than this.
const most_operations = 200

type Operation = Int where 1 <= it <= most_operations

type Edit = keep | overwrite | append | halve | change_byte(Size)

fn Edit.apply(self, take bytes: List<u8>) -> List<u8> {
  match self {
    :keep => {}
    :overwrite => bytes = copy "mine".bytes
    :append => bytes.push(0)
    :halve => bytes.truncate(bytes.size / 2)
    :change_byte(at) => if not bytes.is_empty() { bytes[at % bytes.size] +%= 1 }
  }

  bytes
}

type Step =
  | run(has_clouds: Bool, killed_at: Operation?)
  | add(Name)  // A new file of mine takes the name, even from a report's.
  | edit_in_place(Name, Edit)
  | move_away(Name)
  | remove(Name)

type Steps = List<Step> where it.size <= 8

fn run_until_killed(command: Str, operation: Int) -> CommandResult {
  sim.pause_at_file_operation(operation, 1m, () => run_command(command), _ => main_host().kill()).0
}

test "whatever I do between runs, just my files are refused, and they keep their bytes" (
  steps: Steps,
  has_links: Bool,
  has_report: Bool,
) with scenarios {
  set_time_limit(120s)
  with_dotted_sheets(() => {
    main_host().edit_disk(disk => { disk.supports_links = has_links })
    var mine = Map<Text, List<u8>>()
    if has_report { expect run_command("a b -o out").exit_code == 1 }
    for i, step in steps + [Step.run(true, none)] {
      match step {
        :run(has_clouds, killed_at) => {
          command = if has_clouds { "a b -o out" } else { "a a -o out" }
          in_the_way =
            Name.all.filter(name => name.is_reserved and mine.has(name.path)).map(name => name.path)
          if killed_at is some(operation) {
            _ = run_until_killed(command, operation)
          } else if in_the_way.is_empty() {
            expect run_command(command).exit_code == Int(has_clouds)
          } else {
            expect_refusal(command, in_the_way)
          }
        }
        :add(name) => {
          remove_file(name.path)
          write_file(name.path, "mine")
          mine[name.path] = copy "mine".bytes
        }
        :edit_in_place(name, change) => if read_file_bytes(name.path) is some(bytes) {
          edited = change.apply(bytes)
          write_in_place(name.path, edited)
          if edited != bytes { mine[name.path] = edited }
        }
        :move_away(name) => if read_file_bytes(name.path) is some(bytes) {
          kept = "out/kept-{i}"
          main_host()
            .run_function(() => io.rename(system.any_path(name.path), system.any_path(kept)))
          _ = mine.swap_remove(name.path)
          mine[kept] = bytes
        }
        :remove(name) => {
          remove_file(name.path)
          _ = mine.swap_remove(name.path)
        }
      }

      for path, bytes in mine { expect read_file_bytes(path) == bytes }
    }
  })
}

test "a file that I add while a run is under way is kept" with scenarios {
  set_time_limit(120s)
  with_small_sheets(() => {
    operation = each(1..=most_operations)
    (result, was_added) = sim.pause_at_file_operation(
      operation,
      1m,
      () => run_command("old.pbm new.pbm -o out"),
      _ => {
        is_free = read_file("out/index.html") is none
        if is_free { write_file("out/index.html", "mine") }
        is_free
      },
    )

    if operation == most_operations { expect was_added is none }
    if was_added == true {
      expect read_file("out/index.html") == "mine"
      expect result.exit_code == 2 and result.stdout == "" and result.stderr.contains("index.html")
    }
  })
}

test "an edit that I make while a run is under way is kept, but for the instant of the removal"
    with scenarios {
  set_time_limit(120s)
  with_small_sheets(() => {
    path = each("out/index.html", "out/overlay.png")
    var losses = 0
    for operation in 1..=most_operations {
      remove_file(path)
      expect run_command("old.pbm new.pbm -o out").exit_code == 1
      (_, edited) = sim.pause_at_file_operation(
        operation,
        1m,
        () => run_command("old.pbm new.pbm -o out"),
        _ => {
          bytes = Edit.change_byte(0).apply(try read_file_bytes(path))
          write_in_place(path, bytes)
          some(bytes)
        },
      )

      if operation == most_operations { expect edited is none }
      if edited is some(some(bytes)) and read_file_bytes(path) != bytes { losses += 1 }
    }

    expect losses <= 1
  })
}

test "two runs into one folder take turns" with scenarios {
  set_time_limit(120s)
  with_dotted_sheets(() => check_concurrent("a b -o out", "a a -o out"))
}

test "whatever fails, a page is only found with all of its own pictures" with scenarios {
  with_dotted_sheets(() => {
    expect run_command("a b -o out").stdout.contains("2 clouds")
    expect run_command("b a -t 81 -o wanted").stdout.contains("1 cloud:")
    (earlier, wanted) = (report_in("out"), report_in("wanted"))

    var exit_code = 0
    simulate(() => { exit_code = run_command("b a -t 81 -o out").exit_code })
    left = report_in("out")
    expect exit_code != 0
    expect left == wanted or (exit_code != 1 and (left == earlier or left[0] is none))
  })
}

test "whatever fails, a page is never found with part of a picture that's saved in pieces"
    with scenarios {
  with_empty_disk(() => {
    write_file("dot", "P1 1 1 1")
    expect run_command("dot dot --arc 850 -o wanted").exit_code == 0

    var exit_code = 1
    simulate(() => {
      exit_code = run_command("dot dot --arc 850 -o out").exit_code
    })

    left = report_in("out")
    expect exit_code != 1
    expect left == report_in("wanted") or (exit_code != 0 and left[0] is none)
    expect run_command("dot dot -o out").exit_code == 0
  })
}

test "whatever fails, the next run into that folder works" with scenarios {
  set_time_limit(120s)
  with_dotted_sheets(() => {
    has_links = each(true, false)
    main_host().edit_disk(disk => { disk.supports_links = has_links })
    expect run_command("a b -o out").exit_code == 1
    expect run_command("a a -o wanted").exit_code == 0
    simulate(() => { _ = run_command("b a -t 81 -o out") })
    expect run_command("a a -o out").exit_code == 0
    expect report_in("out") == report_in("wanted")
  })
}
