import cli
import file_details
import io
import printf
import ./library { TimeNotStored }
import ./names
import ./plan { Operand, Request }
import ./problem { Refused }
import ./report

// Corrects the times of pictures from cameras whose clocks were wrong.
type Command =
  // list the cameras and their corrections
  | status(folder: cli.File)
  // correct the cameras that took these pictures, each given as IMG_1.CR3=2026-07-14T10:30+02:00
  // or as PICTURE=OTHER, if OTHER was shot at the same moment and has the right time
  | apply(folder: cli.File, known: Operands, Options)
  // finish an interrupted command
  | resume(folder: cli.File, Options)
  // restore the original times, of these cameras or of all
  | undo(folder: cli.File, cameras: List<Text>, Options)

type Operands = List<Operand> where it.size > 0

data Options {
  dry_run: Bool,        // show what would change, and change nothing
  discard_edits: Bool,  // overwrite capture times that were changed after a correction
}

Command is cli.Cli
Options is cli.Cli { dry_run as "-n --dry-run" }

// No image's bytes ever change. Only drafts are written, they only become a sidecar or the
// journal, and only drafts and the journal are removed. Only a sidecar is turned into a draft.
claim never uses files except [
  files.read,
  io.Folder.open_to_edit,
  io.Folder.lock,
  io.Folder.stage,
  io.Folder.swap,
  io.Folder.rename,
  io.Folder.rename_new,
  io.Folder.remove,
  io.Folder.sync,
  io.Folder.sync_all,
  file_details.set_metadata,
]

claim before io.Folder.stage(_, _, _, at, _, _, _) { names.is_draft(at) }
claim before io.Folder.swap(_, from, to, _) { names.is_draft(from) and names.is_sidecar(to) }

claim before io.Folder.rename(_, from, to, _, _) {
  (names.is_draft(from) and (names.is_sidecar(to) or to == names.journal))
    or (names.is_sidecar(from) and names.is_draft(to))
}

claim before io.Folder.rename_new(_, from, to, _, _) {
  names.is_draft(from) and names.is_sidecar(to)
}

claim before io.Folder.remove(_, path, _) { names.is_draft(path) or path == names.journal }

// No file's permissions, owner or access time is ever set, and only a plan sets modification times.
claim before file_details.set_metadata(
  _, _, mode, _, accessed, user, group,
) inside library.Library.carry_out {
  mode is none and accessed is none and user is none and group is none
}

const refused: u8 = 1
const file_failure: u8 = 3

// A failure once files may have begun to change.
data Stopped { reason: Text }

fn show_status(path: Path) {
  claim never uses files except [files.read, io.Folder.lock]

  folder = library.open_to_read(path)
  (album, saved) = folder.load(:status)
  print(report.status(album, saved))
  warn(report.warnings(album))
  if not album.problems.is_empty() { fail Refused { problems: album.problems } }
}

fn change(path: Path, request: Request, options: Options) {
  // Neither a dry run nor a command that's refused changes anything.
  claim before library.Library.carry_out(_, work) {
    not options.dry_run and last plan.make returned made and identical(made, work)
  }

  claim never uses files except [
    files.read,
    io.Folder.open_to_edit,
    io.Folder.lock,
    library.Library.carry_out,
  ]

  folder = if options.dry_run { library.open_to_read(path) } else { library.open_to_edit(path) }
  (album, saved) = folder.load(:change(request))
  work = plan.make(album, saved, request, options.discard_edits)
  warn(report.warnings(album) + report.unnumbered(work.unnumbered) + report.unrestored(work.goals))

  if options.dry_run {
    print(report.preview(work.goals) + report.summary(work.goals, "would change"))
  } else {
    folder.carry_out(work) catch e {
      fail Stopped {
        reason: match e {
          io.Error(error) => error.unquoted()
          TimeNotStored(file) => "{file.path}: this disk can't store the picture's time"
        },
      }
    }

    print(report.summary(work.goals, "changed"))
  }
}

fn run(command: Command) {
  match command {
    :status(folder) => show_status(folder.path())
    :apply(folder, known, options) => change(folder.path(), :apply(known), options)
    :resume(folder, options) => change(folder.path(), :resume, options)
    :undo(folder, cameras, options) => change(folder.path(), :undo(cameras), options)
  }
}

// The names of files and cameras come from the folder, so they mustn't control the terminal.
fn print(lines: [Text]) {
  for line in lines { Console.print(printf.replace_control_chars(line)) }
}

fn warn(lines: [Text]) {
  for line in lines {
    io.print_error("shift-photo-times: {printf.replace_control_chars(line)}")
  }
}

pub fn main() -> u8 {
  command = cli.read<Command>("shift-photo-times") catch e { return cli.report(e) }
  run(command) catch e {
    match e {
      Refused(refusal) => {
        warn(refusal.problems.map(problem => "{problem}"))
        return refused
      }
      Stopped(stop) => {
        warn([stop.reason, "stopped partway. It's safe to run the command again, or to undo"])
        return file_failure
      }
      io.Error(error) => {
        warn([error.unquoted()])
        return file_failure
      }
    }
  }

  0
}
