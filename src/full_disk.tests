// Interrupts a command at a known point, for the other tests.
//
// A nearly full disk has room for the journal, but not for a new draft of a padded sidecar. So a
// command that has to rewrite one stops once it has saved the journal, and before any picture
// changes.
import server/scenarios { CommandResult, main_host, run_command }

const padding_bytes = 50_000
const little_room = 20_000
const ample_room = 1_000_000

// Makes a sidecar, or a value for one, too long to be rewritten on a nearly full disk.
pub fn padded(text: Str) -> Text { text + " ".repeat(padding_bytes) }

// Runs a command on a disk that's nearly full, or that isn't. Either way, there's room afterward.
pub fn run_on_disk(command: Str, is_full: Bool) -> CommandResult {
  set_room(if is_full { little_room } else { ample_room })
  outcome = run_command(command)
  set_room(ample_room)
  outcome
}

// Runs a command that has a padded sidecar to rewrite, and checks that it stops partway.
pub fn interrupt(command: Str) { expect run_on_disk(command, is_full: true).exit_code == 3 }

fn set_room(bytes: Size) {
  main_host().edit_disk(disk => { disk.free_bytes = bytes })
}
