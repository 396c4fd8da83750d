// Undoing pictures that were corrected from another folder, and so are in another journal.
import server/scenarios { CommandResult, run_command }
import ./trip { backdate, errors, lines, shoot, snapshot, succeed, with_tool }

fn with_card(scene: fn()) {
  with_tool(() => {
    for age, (name, time) in [("card/IMG_1", "09:00"), ("card/IMG_2", "09:10")] {
      shoot(name, "R6", "2026-07-14T{time}:00")
      backdate(name, age)
    }

    scene()
  })
}

const fix_card = "apply trip/card IMG_1.CR3=2026-07-14T10:00+02:00"
const card_undone = "R6: changed 2 of 2 pictures, back to the original times\n"

fn warning(camera: Str, count: Str) -> Text {
  errors([
    "{camera}: modification times not restored for {count}. "
      + "If they were corrected from another folder, run undo there",
  ])
}

test "undo warns of the times that it has no record of, and undo there restores them"
    with scenarios {
  with_card(() => {
    untouched = snapshot()
    _ = succeed(fix_card)
    expect run_command("undo trip")
      == CommandResult { stdout: card_undone, stderr: warning("R6", "2 pictures") }
    expect succeed("undo trip/card") == card_undone
    expect snapshot() == untouched
  })
}

test "a dry run warns too, in a line for each camera" with scenarios {
  with_tool(() => {
    shoot("card/IMG_1", "R6", "2026-07-14T09:00:00")
    shoot("card/scan", "", "2026-07-14T09:00:00")
    _ = succeed("{fix_card} scan=2026-07-14T11:00Z")
    before = snapshot()
    expect run_command("undo trip --dry-run") == CommandResult {
      stdout: lines([
        "2026-07-14T10:00:00+02:00 -> 2026-07-14T09:00:00  card/IMG_1",
        "2026-07-14T11:00:00+00:00 -> 2026-07-14T09:00:00  card/scan",
        "R6: would change 1 of 1 picture, back to the original times",
        "unnamed camera in ./card/: would change 1 of 1 picture, back to the original times",
      ]),
      stderr: warning("R6", "1 picture") + warning("unnamed camera in ./card/", "1 picture"),
    }

    expect snapshot() == before
  })
}
