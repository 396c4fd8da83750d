// Compares the whole program with a plain model, while the photographer works on the folder too.
import server/scenarios { read_file, remove_file, run_command, write_file }
import ./samples { xmp_of }
import ./trip {
  backdate, expect_refusal, expect_time, files_of, move_files, pictures, shoot, snapshot, succeed,
  unrestored_warning, with_tool, with_trip, fix_canon,
}

type Hour = Int where 8 <= it <= 11
type Choice = Int where 0 <= it <= 5
type Folder = a | b | c

type Step =
  | correct(known: Choice, truth: Hour)
  | undo
  | undo_camera(Choice)
  | add_picture(Hour, Folder, names_camera: Bool)
  | rename(Choice)
  | move(Choice, Folder)
  | move_all(from: Folder, to: Folder)
  | trade_places(Choice, Choice)
  | drop_note(Choice, drops_offset: Bool)  // as an editor may, when it rewrites the sidecar

type Steps = List<Step> where it.size <= 8

// With so few hours, a new picture often shows the time that another was corrected to.
data Shot {
  folder: Folder,
  stem: Text,
  model: Text,  // empty if its sidecar names no camera
  original: Int,
  corrected: Int? = none,
  as_left: List<trip.FileState>? = none,  // by an editor, if no command has covered it since
  untouched: List<trip.FileState>,
}

fn Shot.name(self) -> Text { "{@folder.name}/{@stem}" }

fn Shot.camera(self) -> Text {
  if @model.is_empty() { "unnamed camera in ./{@folder.name}/" } else { @model }
}

fn Shot.settle(edit self, corrected: Int?) { (@corrected, @as_left) = (corrected, none) }

fn Shot.move_to(edit self, folder: Folder, stem: Str) {
  from = @name()
  (@folder, @stem) = (folder, stem)
  if from != @name() { move_files(from, @name()) }
}

fn at_hour(hour: Int) -> Text { "2026-07-14T{hour.zero_pad(2)}:00:00+02:00" }

// Each has a longer name than the last, so that their images differ in size as real ones do.
fn add_shot(edit shots: List<Shot>, hour: Int, folder: Folder, model: Str) {
  stem = "P".repeat(shots.size + 1)
  name = "{folder.name}/{stem}"
  shoot(name, model, at_hour(hour))
  backdate(name, shots.size)
  shots.push(Shot { folder, stem, model, original: hour, untouched: files_of(name) })
}

fn take_step(edit shots: List<Shot>, step: Step) {
  match step {
    :correct(choice, truth) => {
      known = shots[choice % shots.size]
      _ = succeed("apply trip {known.name()}={at_hour(truth)}")
      shift = truth - known.original
      for edit shot in shots {
        if shot.camera() == known.camera() { shot.settle(shot.original + shift) }
      }
    }
    :undo => {
      _ = succeed("undo trip")
      for edit shot in shots { shot.settle(none) }
    }
    :undo_camera(choice) => {
      camera = shots[choice % shots.size].camera()
      _ = succeed("undo trip \"{camera}\"")
      for edit shot in shots {
        if shot.camera() == camera { shot.settle(none) }
      }
    }
    :add_picture(hour, folder, names_camera) =>
      add_shot(edit shots, hour, folder, if names_camera { "Canon" } else { "" })
    :rename(choice) => {
      edit shot = shots[choice % shots.size]
      shot.move_to(shot.folder, "{shot.stem}x")
    }
    :move(choice, folder) => {
      edit shot = shots[choice % shots.size]
      shot.move_to(folder, shot.stem)
    }
    :move_all(from, to) => for edit shot in shots {
      if shot.folder == from { shot.move_to(to, shot.stem) }
    }
    :trade_places(one, other) => {
      (first, second) = (shots[one % shots.size], shots[other % shots.size])
      shots[one % shots.size].move_to(:a, "aside")
      shots[other % shots.size].move_to(first.folder, first.stem)
      shots[one % shots.size].move_to(second.folder, second.stem)
    }
    :drop_note(choice, drops_offset) => {
      edit shot = shots[choice % shots.size]
      hour = shot.corrected else return

      // Undo leaves a time alone if it's already the original, so that one keeps its spelling.
      offset = if drops_offset and hour != shot.original { "" } else { "+02:00" }
      time = at_hour(hour).replace("+02:00", offset)
      write_file("trip/{shot.name()}.xmp", xmp_of(shot.model, time))
      shot.as_left = files_of(shot.name())
    }
  }
}

test "each picture is its original plus the latest shift, or else just as it was" (steps: Steps)
    with scenarios {
  set_time_limit(300s)
  with_tool(() => {
    var shots = List<Shot>()
    for hour in [9, 10] { add_shot(edit shots, hour, :a, "Canon") }
    for folder in [Folder.a, Folder.b] { add_shot(edit shots, 9, folder, "") }
    first_steps = [Step.correct(0, 10), Step.correct(2, 10), Step.correct(3, 11)]
    for step in first_steps + steps + [Step.correct(1, 8), Step.correct(2, 8), Step.undo] {
      take_step(edit shots, step)
      if step is not :correct(_, _) | :undo | :undo_camera(_) { continue }

      for shot in shots {
        if shot.as_left is some(files) {
          expect files_of(shot.name()) == files
        } else if shot.corrected is some(hour) {
          expect_time(shot.name(), at_hour(hour))
        } else {
          expect files_of(shot.name()) == shot.untouched
        }
      }

      if shots.all(shot => shot.corrected is none) { expect snapshot().size == 3 * shots.size }
    }
  })
}

test "nothing is shifted twice when the journal is lost, or the tool is run in a subfolder"
    with scenarios {
  with_trip(() => {
    _ = succeed("apply trip {fix_canon}")
    shoot("a/IMG_3", "Canon", "2026-07-16T09:00:00")
    loses_journal = each(true, false)
    if loses_journal {
      remove_file("trip/.shift-photo-times.json")
      _ = succeed("apply trip {fix_canon}")
    } else {
      _ = succeed("apply trip/a IMG_1=2026-07-14T10:00:00+02:00")
    }

    expect_time("a/IMG_2", "2026-07-16T00:30:00+02:00")
    expect_time("a/IMG_3", "2026-07-16T10:00:00+02:00")
    outcome = run_command("undo trip")
    expect outcome.exit_code == 0
    expect outcome.stderr
      == unrestored_warning("Canon", if loses_journal { "2 pictures" } else { "1 picture" })
    expect read_file("trip/a/IMG_2.xmp") == xmp_of("Canon", "2026-07-15T23:30:00")
  })
}

fn edit_sidecar(from: Str, to: Str) {
  write_file("trip/a/IMG_2.xmp", pictures()["a/IMG_2.xmp"].text.replace(from, to))
}

test "undo keeps a rating that was added after the correction" with scenarios {
  with_trip(() => {
    _ = succeed("apply trip {fix_canon}")
    edit_sidecar("Rating=\"3\"", "Rating=\"5\"")
    _ = succeed("undo trip")
    expect read_file("trip/a/IMG_2.xmp")
      == xmp_of("Canon", "2026-07-15T23:30:00").replace("Rating=\"3\"", "Rating=\"5\"")
  })
}

test "a capture time that was changed by hand is only overwritten on request" with scenarios {
  with_trip(() => {
    _ = succeed("apply trip {fix_canon}")
    edit_sidecar("exif:DateTimeOriginal=\"2026-07-16", "exif:DateTimeOriginal=\"2026-07-20")
    expect_refusal(
      each("apply trip {fix_canon}", "undo trip"),
      "a/IMG_2: its capture time was changed after it was corrected. --discard-edits overwrites that",
    )
    _ = succeed("apply trip {fix_canon} --discard-edits")
    expect_time("a/IMG_2", "2026-07-16T00:30:00+02:00")
  })
}

test "a picture that's away during an undo can be undone when it's back" with scenarios {
  with_trip(() => {
    untouched = snapshot()
    _ = succeed("apply trip {fix_canon}")
    move_files("a/IMG_2", ".away")
    _ = succeed("undo trip")
    move_files(".away", "a/IMG_2")
    _ = succeed("undo trip")
    expect snapshot() == untouched
  })
}
