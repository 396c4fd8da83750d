import cli
import io
import printf
import ./library
import ./problem { Refused }
import ./report

// Corrects the times of pictures from cameras whose clocks were wrong.
type Command =
  | status(folder: cli.File)  // list the cameras and their corrections

Command is cli.Cli

const refused: u8 = 1
const file_failure: u8 = 3

fn show_status(path: Path) {
  album = library.open_to_read(path).scan()
  print(report.status(album))
  warn(report.warnings(album))
  if not album.problems.is_empty() { fail Refused { problems: album.problems } }
}

fn run(command: Command) {
  match command {
    :status(folder) => show_status(folder.path())
  }
}

// The names of files and cameras come from the folder, so they mustn't control the terminal.
fn print(lines: [Text]) {
  for line in lines { Console.print(printf.replace_control_chars(line)) }
}

fn warn(lines: [Text]) {
  for line in lines {
    io.print_error("shift-photo-times: {printf.replace_control_chars(line)}")
  }
}

fn main() -> u8 {
  command = cli.read<Command>("shift-photo-times") catch e { return cli.report(e) }
  run(command) catch e {
    match e {
      Refused(refusal) => {
        warn(refusal.problems.map(problem => "{problem}"))
        return refused
      }
      io.Error(error) => {
        warn([error.unquoted()])
        return file_failure
      }
    }
  }

  0
}
