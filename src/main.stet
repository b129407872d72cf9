// The command. As with diff, it exits with 0 if nothing changed beyond the tolerance, 1 if
// something did or shading may hide that it did, and 2 if it couldn't finish.
import cli
import file_details
import io
import system
import ./clouds
import ./input
import ./output
import ./pbm
import ./pins { Pin, Warp }
import ./report
import ./revision
import ./sheet { Sheet }

// Aligns two revisions of a one-bit drawing (PBM files), and draws clouds around the real changes.
data Options {
  before: cli.File,
  after: cli.File,
  out: cli.File,  // the folder for the overlay, the close-ups and their list
  tolerance: Size?,  // ignore ink within N pixels of the other sheet's ink (2, or 3 if redrawn)
  max_shift: Size = 256,  // move the old sheet by at most N pixels along each axis
  arc: clouds.Arc?,  // make a cloud's arcs N pixels wide, and not in proportion to the sheet
  boxes: Bool,  // draw each cloud as a rectangle, and merge those that then touch
  pins: List<Pin>,  // match a point on the old sheet with one on the new, up to three times
  fit: Bool,  // find three pins, starting from the sheets as they lie or from rough pins
}

Options is cli.Cli {
  before as "OLD",
  after as "NEW",
  out as "-o --out FOLDER",
  tolerance as "-t --tolerance",
  pins as "--pin X,Y:X,Y"
}

// The limits have to allow any read, for the sake of linked sheets. So these claims say that only
// the two sheets and the report's folder are ever opened or looked at by their paths.
claim before io.open(path) { is_sheet(path) }
claim before io.read(path) { is_sheet(path) }
claim before io.stat(path) { is_sheet(path) }

claim before io.Folder.open_or_create(path) {
  any cli.read<Options> returned options { identical(path, options.out.path()) }
}

// The rest work on what's already open, and a folder's calls can't lead out of it.
claim never uses files except [
  io.open,
  io.read,
  io.stat,
  io.Folder.open_or_create,
  io.File.close,
  io.File.fail_if_changed,
  io.File.read_at,
  io.File.read_with,
  io.File.size,
  io.File.sync,
  io.File.write_at,
  io.Folder.create_new,
  io.Folder.exists,
  io.Folder.list_names,
  io.Folder.lock,
  io.Folder.make_folders,
  io.Folder.open,
  io.Folder.read,
  io.Folder.remove,
  io.Folder.rename_new,
  io.Folder.save_new,
  io.Folder.stat,
  io.Folder.subfolder,
  io.Folder.sync,
  io.Folder.sync_all,
  file_details.make_hard_link_in,
]

spec fn is_sheet(path: Path) -> Bool {
  any cli.read<Options> returned options {
    identical(path, options.before.path()) or identical(path, options.after.path())
  }
}

type Trouble { message: Text }

fn read_sheet(file: cli.File) -> Sheet {
  input.read_sheet(file.path()) catch pbm.Damaged(damage) {
    fail Trouble { message: "{file.text()}: {damage.message}" }
  }
}

fn open_output(options: Options) -> io.Folder {
  folder = io.Folder.open_or_create(options.out.path())
  sheets = [options.before, options.after]
  stats = sheets.map(sheet => io.stat(sheet.path()))
  for name in output.earlier_files(folder) {
    earlier = folder.stat(name) else continue
    for i, sheet in sheets {
      if stats[i] is some(stat) and stat.is_same_file(earlier) {
        fail Trouble { message: "{sheet.text()}: the report would replace this sheet" }
      }
    }
  }

  folder
}

// Returns the exit code.
fn run(options: Options) -> u8 {
  (before, after) = (read_sheet(options.before), read_sheet(options.after))
  settings = revision.Settings {
    tolerance: options.tolerance,
    max_shift: options.max_shift,
    arc: options.arc,
    is_boxed: options.boxes,
    fits: options.fit,
    pinned: if options.pins.is_empty() {
      none
    } else {
      Warp(options.pins, before.bounds, after.bounds)
    },
  }

  found = revision.examine(before, after, settings)
  title = "Changes from {options.before.text()} to {options.after.text()}"
  output.save(found, title, open_output(options))
  io.write_stdout(report.plain_text(found))
  if found.layout.clouds.is_empty() and found.shaded_areas.is_empty() { 0 } else { 1 }
}

fn refuse(others: output.InTheWay) -> u8 {
  for path in others.paths {
    io.print_error(
      "revcloud: {path}: it has a report's name, but isn't known to be as a run left it"
    )
  }

  io.report(2, "revcloud: nothing was changed. Move what's named above, or choose another folder.")
}

fn main() -> u8 {
  options = cli.read<Options>("revcloud") catch e { return cli.report(e) }
  run(options) catch failure {
    match failure {
      Trouble(trouble) => io.report(2, "revcloud: {system.unquoted_line(trouble.message)}")
      pins.Refused(reason) =>
        io.report(2, "revcloud: --pin: {system.unquoted_line(reason.message)}")
      output.InTheWay(others) => refuse(others)
      io.Error(e) => io.report(2, "revcloud: {e}")
    }
  }
}
