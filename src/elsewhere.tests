// Pictures that were corrected from another folder, and so are in another journal.
import server/scenarios { CommandResult, read_file, remove_file, run_command, write_file }
import ./full_disk { padded, run_on_disk }
import ./names
import ./samples
import ./sidecar
import ./trip {
  expect_refusal, expect_time, fix_canon, has_own_journal, lines, pictures, run_regardless, shoot,
  snapshot, succeed, unrestored_warning, with_card_folder, with_tool, with_trip,
}

const fix_card = "apply trip/card IMG_1.CR3=2026-07-14T10:00+02:00"
const card_undone = "R6: changed 2 of 2 pictures, back to the original times\n"

fn correct_regardless(command: Str) {
  outcome = run_regardless(command)
  expect outcome.stderr == "" and outcome.exit_code == 0
}

test "undo warns of the times that it has no record of, and undo there restores them"
    with scenarios {
  with_card_folder("R6", () => {
    untouched = snapshot()
    _ = succeed(fix_card)
    expect run_command("undo trip")
      == CommandResult { stdout: card_undone, stderr: unrestored_warning("R6", "2 pictures") }
    expect succeed("undo trip/card") == card_undone
    expect snapshot() == untouched
  })
}

test "undoing from above doesn't take away the times that undo there gave back" with scenarios {
  with_card_folder("R6", () => {
    untouched = snapshot()
    _ = succeed(fix_card)
    correct_regardless("apply trip card/IMG_1=2026-07-14T11:00Z")
    _ = succeed("undo trip/card")
    _ = succeed(each("status trip", "apply trip card/IMG_1=2026-07-14T12:00Z"))
    _ = succeed("undo trip")
    expect snapshot() == untouched
  })
}

test "a dry run of undo warns of unrestored times, in a line for each camera" with scenarios {
  with_tool(() => {
    shoot("card/IMG_1", "R6", "2026-07-14T09:00:00")
    shoot("card/scan", "", "2026-07-14T09:00:00")
    _ = succeed("{fix_card} scan=2026-07-14T11:00Z")
    before = snapshot()
    expect run_command("undo trip --dry-run") == CommandResult {
      stdout: lines([
        "2026-07-14T10:00:00+02:00 -> 2026-07-14T09:00:00  card/IMG_1",
        "2026-07-14T11:00:00+00:00 -> 2026-07-14T09:00:00  card/scan",
        "R6: would change 1 of 1 picture, back to the original times",
        "unnamed camera in ./card/: would change 1 of 1 picture, back to the original times",
      ]),
      stderr: unrestored_warning("R6", "1 picture")
        + unrestored_warning("unnamed camera in ./card/", "1 picture"),
    }

    expect snapshot() == before
  })
}

type Step = correct_from_top | correct_from_card | lose_journal | add_picture | add_file
type Steps = List<Step> where it.size <= 5

test "undo counts just the pictures whose modification times don't come back" (steps: Steps)
    with scenarios {
  set_time_limit(300s)
  with_card_folder("R6", () => {
    var untouched = pictures(), shot_count = 2
    for at, step in steps {
      match step {
        :correct_from_top => correct_regardless("apply trip card/IMG_1=2026-07-14T1{at}:00Z")
        :correct_from_card => _ = succeed("apply trip/card IMG_1=2026-07-14T1{at}:30Z")
        :lose_journal => if snapshot().has(names.journal) { remove_file("trip/{names.journal}") }
        :add_picture => {
          // It's in a burst with IMG_1, and its longer name gives its images other sizes.
          shot_count += 1
          shoot("card/IMG_{"0".repeat(shot_count)}", "R6", "2026-07-14T09:00:00")
        }
        :add_file => write_file("trip/card/IMG_2.WA{at}", "a voice memo")
      }

      for path, file in pictures() { _ = untouched.get_or_insert(path, file) }
    }

    outcome = run_regardless("undo trip")
    changed = pictures().filter((path, file) => file != untouched[path]).keys()
    count = Set.of(
      changed.filter(path => not names.is_ignored(path)).map(path => copy path.cut('.').0)
    ).size
    expect outcome.exit_code == 0
    expect outcome.stderr
      == if count == 0 {
        ""
      } else {
        unrestored_warning("R6", count.with_noun("picture", "pictures"))
      }
  })
}

table Top | folder: Str | known: Str   | other: Str {
  trip    | "trip"      | "card/IMG_1" | "trip/card"
  card    | "trip/card" | "IMG_1"      | "trip"
}

type Visit = correct(Top) | undo(Top) | add_file
type Visits = List<Visit> where it.size <= 6

test "whichever folder each command is given, undoing in both gives everything back" (
  visits: Visits,
) with scenarios {
  set_time_limit(300s)
  (first, second) = each((Top.card, Top.trip), (Top.trip, Top.card))
  last = each(Top.all)
  with_card_folder("R6", () => {
    var untouched = snapshot()
    for at, visit in [Visit.correct(first), Visit.correct(second)] + visits {
      match visit {
        :correct(top) => correct_regardless("apply {top.folder} {top.known}=2026-07-14T1{at}:00Z")
        :undo(top) => if run_regardless("undo {top.folder}").stderr != "" {
          expect run_regardless("undo {top.other}").exit_code == 0  // as the warning says to
        }
        :add_file => {
          path = "card/IMG_2.WA{at}"
          write_file("trip/{path}", "a voice memo")
          untouched[path] = snapshot()[path]
        }
      }
    }

    for folder in [last.other, last.folder] {
      expect run_regardless("undo {folder}").exit_code == 0
    }

    expect snapshot() == untouched
  })
}

test "whatever fails, the run that finishes an undo from above warns of unrestored times"
    with scenarios {
  set_time_limit(300s)
  with_tool(() => {
    shoot("card/IMG_1", "R6", "2026-07-14T09:00:00")
    _ = succeed(fix_card)
    times = trip.files_of("card/IMG_1").map(file => file.modified)
    _ = simulate(() => run_command("undo trip"))
    if snapshot().has(names.journal) {
      expect run_command("undo trip")
        == CommandResult { exit_code: 1, stderr: trip.errors([has_own_journal("card")]) }
    }

    outcome = if each(false, true) {
      run_regardless("undo trip")
    } else {
      run_command("resume trip")
    }

    has_work = outcome.stdout != "no pictures to change\n"
    expect outcome.exit_code == 0
    expect outcome.stderr == if has_work { unrestored_warning("R6", "1 picture") } else { "" }
    expect trip.files_of("card/IMG_1").map(file => file.modified) == times
  })
}

test "a correction is refused above a folder that has one" with scenarios {
  with_card_folder("R6", () => {
    _ = succeed(fix_card)
    trip.write_sidecar("card/IMG_2", "10:10:00+02:00", "R6")
    command = "apply trip card/IMG_1=2026-07-14T10:00+02:00" + each("", " --dry-run")
    expect_refusal(command, has_own_journal("card"))
    _ = succeed("undo trip/card")
    _ = succeed(command)
  })
}

// What happens in trip/day/card, whose pictures name no camera.
type Event =
  | correct(is_interrupted: Bool)
  | undo(is_interrupted: Bool)
  | resume
  | rename_folder
  | leave_or_return

type Events = List<Event> where it.size <= 6

fn run_below(command: Str, is_interrupted: Bool) {
  exit_code = run_on_disk(command, is_full: is_interrupted).exit_code
  expect exit_code == 0 or (is_interrupted and exit_code == 3)
}

test "whatever was done in a folder below, a correction from above shifts nothing twice" (
  events: Events,
) with scenarios {
  set_time_limit(300s)
  with_tool(() => {
    var inner = "a", is_away = false
    shoot("day/card/a/2", "", "2026-07-14T09:30:00")
    write_file("trip/day/card/a/1.xmp", padded(samples.xmp_of("", "2026-07-14T09:00:00")))
    for event in [Event.correct(false)] + events {
      folder = "day/card/{inner}"
      match event {
        :correct(stops) => run_below("apply trip/day/card {inner}/1=2026-07-14T10:00Z", stops)
        :undo(stops) => run_below("undo trip/day/card", stops)
        :resume => run_below("resume trip/day/card", false)
        :rename_folder => {
          trip.move_path(folder, "{folder}a")
          inner.add("a")
        }
        :leave_or_return => {
          (here, away) = ("{folder}/2", "day/.away")
          if is_away { trip.move_files(away, here) } else { trip.move_files(here, away) }
          is_away = not is_away
        }
      }
    }

    second = "day/card/{inner}/2"
    if is_away { trip.move_files("day/.away", second) }
    shown = sidecar.read(snapshot()["{second}.xmp"].text)?.shown else panic("it has a time")
    write_file("trip/{second}.xmp", samples.xmp_of("", "{shown}"))

    command = "apply trip day/card/{inner}/1=2026-07-14T10:00Z"
    if not succeed("status trip/day/card").contains("not corrected") {
      expect_refusal(command, has_own_journal("day/card"))
      _ = succeed("undo trip/day/card")
    }

    _ = succeed(command)
    expect_time(second, "2026-07-14T10:30Z")
  })
}

test "each folder with a damaged journal or unfinished work is named, and stops only apply"
    with scenarios {
  with_card_folder("R6", () => {
    write_file("trip/a/{names.journal}", "")
    write_file("trip/a/b/{names.journal}", `{"unfinished":["R6"]}`)
    write_file("trip/c/{names.journal}/file", "")
    write_file("trip/.trash/{names.journal}", "")
    before = snapshot()
    expect run_command("apply trip card/IMG_1=2026-07-14T10:00Z") == CommandResult {
      exit_code: 1,
      stderr: trip.errors([has_own_journal("a"), has_own_journal("a/b"), has_own_journal("c")]),
    }

    _ = succeed(each("status trip", "resume trip", "undo trip"))
    expect snapshot() == before
  })
}

test "a journal that stays for files that have left is no obstacle" with scenarios {
  with_card_folder("R6", () => {
    _ = succeed(fix_card)
    if each(false, true) { trip.forget_digests("trip/card") }

    trip.move_files("card/IMG_2", ".away", each(trip.usual_suffixes, [".JPG"]))
    _ = succeed("undo trip/card")
    expect snapshot().has("card/{names.journal}")
    count = if snapshot().has("card/IMG_2.xmp") { "2 of 2 pictures" } else { "1 of 1 picture" }
    expect succeed("apply trip card/IMG_1=2026-07-14T10:00+02:00")
      == "R6: changed {count}, shift +1:00:00\n"
  })
}

test "nothing is shifted twice when the journal is lost, or the tool is run in a subfolder"
    with scenarios {
  with_trip(() => {
    _ = succeed("apply trip {fix_canon}")
    shoot("a/IMG_3", "Canon", "2026-07-16T09:00:00")
    loses_journal = each(true, false)
    if loses_journal {
      remove_file("trip/.shift-photo-times.json")
      _ = succeed("apply trip {fix_canon}")
    } else {
      _ = succeed("apply trip/a IMG_1=2026-07-14T10:00:00+02:00")
    }

    expect_time("a/IMG_2", "2026-07-16T00:30:00+02:00")
    expect_time("a/IMG_3", "2026-07-16T10:00:00+02:00")
    if not loses_journal { expect_refusal("undo trip", has_own_journal("a")) }
    outcome = run_command(if loses_journal { "undo trip" } else { "undo trip/a" })
    expect outcome.exit_code == 0 and outcome.stderr == unrestored_warning("Canon", "2 pictures")
    expect read_file("trip/a/IMG_2.xmp") == samples.xmp_of("Canon", "2026-07-15T23:30:00")
  })
}
