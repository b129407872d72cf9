// Helpers for the tests that run the real main on a simulated machine.
import io
import system
import server/scenarios { CommandResult, main_host, run_command }
import ./png_reader { read_png }

// The scenarios' own calls only know a file by one of its names, and a report's files have two.
pub fn read_file_bytes(path: Str) -> List<u8>? {
  main_host().run_function(() => {
    some(io.read(system.any_path(path))) catch io.Error { reason: :missing, .. } { none }
  })
}

pub fn read_file(path: Str) -> Text? { (try read_file_bytes(path)).into_text() }

// This is what `cp` does to a file that's already there.
pub fn write_in_place(path: Str, contents: [u8]) {
  main_host().run_function(() => {
    file = io.open_to_write(system.any_path(path))
    file.resize(0)
    file.add(contents)
  })
}

pub fn remove_file(path: Str) {
  main_host().run_function(() => io.remove(system.any_path(path)))
}

// Returns all the machine's files and folders, with the files' contents.
pub fn all_files() -> List<(Text, List<u8>?)> {
  main_host().run_function(() => io.walk(".", _ => true)).map(entry => {
    (copy entry.name, if entry.stat.kind == :file { read_file_bytes(entry.name) } else { none })
  })
}

pub fn report_in(folder: Str) -> List<List<u8>?> {
  names = ["index.html", "overlay.png", "cloud-001.png", "cloud-002.png"]
  names.map(name => read_file_bytes("{folder}/{name}"))
}

pub fn picture(path: Str) -> List<List<u8>> {
  read_png(read_file_bytes(path) else panic("the picture is missing"))
}

// Returns the whole answer for sheets that stay where they are, at the default arc.
pub fn unmoved(exit_code: Int, lines: [Str]) -> CommandResult {
  start = "The old sheet wasn't moved.\nThe new sheet starts at 48,48 on the overlay.\n"
  CommandResult { exit_code, stdout: start + lines.join("\n") + "\n" }
}

// A refused run prints no list, names what's wrong, and changes no file.
pub fn expect_refusal(command: Str, names: [Str]) {
  before = all_files()
  result = run_command(command)
  expect result.exit_code == 2 and result.stdout == ""
  for name in names { expect result.stderr.contains(name) }
  expect all_files() == before
}
