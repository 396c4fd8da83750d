// Compares the whole program with a plain model, while the photographer works on the folder too.
import server/scenarios { read_file, remove_file, run_command, write_file }
import ./samples { xmp_of }
import ./trip {
  expect_refusal, expect_time, files_of, move_files, pictures, shoot, snapshot, succeed, with_tool,
  with_trip, fix_canon,
}

type Hour = Int where 8 <= it <= 11
type Choice = Int where 0 <= it <= 3

type Step =
  | correct(known: Choice, truth: Hour)
  | undo
  | add_picture(Hour)
  | rename(Choice)
  | drop_note(Choice)  // as an editor may, when it rewrites the sidecar

type Steps = List<Step> where it.size <= 8

// With so few hours, a new picture often shows the time that another was corrected to.
data Shot { name: Text, original: Int, corrected: Int? = none, untouched: List<trip.FileState> }

fn at_hour(hour: Int) -> Text { "2026-07-14T{hour.zero_pad(2)}:00:00+02:00" }

// Each has a longer name than the last, so that their images differ in size as real ones do.
fn add_shot(edit shots: List<Shot>, hour: Int) {
  name = "P".repeat(shots.size + 1)
  shoot(name, "Canon", at_hour(hour))
  shots.push(Shot { name, original: hour, untouched: files_of(name) })
}

fn take_step(edit shots: List<Shot>, step: Step) {
  match step {
    :correct(choice, truth) => {
      known = shots[choice % shots.size]
      _ = succeed("apply trip {known.name}={at_hour(truth)}")
      shift = truth - known.original
      for edit shot in shots { shot.corrected = shot.original + shift }
    }
    :undo => {
      _ = succeed("undo trip")
      for edit shot in shots { shot.corrected = none }
    }
    :add_picture(hour) => add_shot(edit shots, hour)
    :rename(choice) => {
      edit shot = shots[choice % shots.size]
      move_files(shot.name, "{shot.name}x")
      shot.name.add("x")
    }
    :drop_note(choice) => {
      shot = shots[choice % shots.size]
      hour = shot.corrected else return
      write_file("trip/{shot.name}.xmp", xmp_of("Canon", at_hour(hour)))
    }
  }
}

test "each picture is its original plus the latest shift, or else just as it was" (steps: Steps)
    with scenarios {
  set_time_limit(300s)
  with_tool(() => {
    var shots = List<Shot>()
    for hour in [9, 10] { add_shot(edit shots, hour) }
    for step in [Step.correct(0, 10)] + steps + [Step.correct(1, 8), Step.undo] {
      take_step(edit shots, step)
      if step is not :correct(_, _) | :undo { continue }

      for shot in shots {
        if shot.corrected is some(hour) {
          expect_time(shot.name, at_hour(hour))
        } else {
          expect files_of(shot.name) == shot.untouched
        }
      }
    }

    expect snapshot().size == 3 * shots.size
  })
}

test "nothing is shifted twice when the journal is lost, or the tool is run in a subfolder"
    with scenarios {
  with_trip(() => {
    _ = succeed("apply trip {fix_canon}")
    shoot("a/IMG_3", "Canon", "2026-07-16T09:00:00")
    if each(true, false) {
      remove_file("trip/.shift-photo-times.json")
      _ = succeed("apply trip {fix_canon}")
    } else {
      _ = succeed("apply trip/a IMG_1=2026-07-14T10:00:00+02:00")
    }

    expect_time("a/IMG_2", "2026-07-16T00:30:00+02:00")
    expect_time("a/IMG_3", "2026-07-16T10:00:00+02:00")
    _ = succeed("undo trip")
    expect read_file("trip/a/IMG_2.xmp") == xmp_of("Canon", "2026-07-15T23:30:00")
  })
}

fn edit_sidecar(from: Str, to: Str) {
  write_file("trip/a/IMG_2.xmp", pictures()["a/IMG_2.xmp"].text.replace(from, to))
}

test "undo keeps a rating that was added after the correction" with scenarios {
  with_trip(() => {
    _ = succeed("apply trip {fix_canon}")
    edit_sidecar("Rating=\"3\"", "Rating=\"5\"")
    _ = succeed("undo trip")
    expect read_file("trip/a/IMG_2.xmp")
      == xmp_of("Canon", "2026-07-15T23:30:00").replace("Rating=\"3\"", "Rating=\"5\"")
  })
}

test "a capture time that was changed by hand is only overwritten on request" with scenarios {
  with_trip(() => {
    _ = succeed("apply trip {fix_canon}")
    edit_sidecar("exif:DateTimeOriginal=\"2026-07-16", "exif:DateTimeOriginal=\"2026-07-20")
    expect_refusal(
      each("apply trip {fix_canon}", "undo trip"),
      "a/IMG_2: its capture time was changed after it was corrected. --discard-edits overwrites that",
    )
    _ = succeed("apply trip {fix_canon} --discard-edits")
    expect_time("a/IMG_2", "2026-07-16T00:30:00+02:00")
  })
}

test "a picture that's away during an undo can be undone when it's back" with scenarios {
  with_trip(() => {
    untouched = snapshot()
    _ = succeed("apply trip {fix_canon}")
    move_files("a/IMG_2", ".away")
    _ = succeed("undo trip")
    move_files(".away", "a/IMG_2")
    _ = succeed("undo trip")
    expect snapshot() == untouched
  })
}
