// A folder and one inside it, which have both been corrected.
import server/scenarios { remove_file, run_command, write_file }
import ./full_disk { interrupt, padded, run_on_disk }
import ./trip {
  Start, expect_refusal, move_path, snapshot, succeed, with_tool, write_image, write_sidecar,
}
import ./images
import ./names

// Undoing picture E needs more room than a disk that's nearly full has.
fn with_shots(start: Start, scene: fn()) {
  with_tool(() => {
    for path in ["D.NEF", "D.JPG", "jpg/known.JPG"] {
      write_image(path, "09:00:00", images.Shot { pixels: path })
    }

    start.write_sidecar("D", "09:00:00", "")
    write_sidecar("E", padded("08:00:00"), images.nikon)
    scene()
  })
}

table Top | folder: Str | known: Str {
  outer   | "trip"      | "jpg/known"
  inner   | "trip/jpg"  | "known"
}

fn Top.correction(self, hour: Int = 10) -> Text { "apply {@folder} {@known}=2026-07-14T{hour}:00Z" }

// `meanwhile` comes after D.JPG has been corrected and moved into jpg/.
fn expect_inner_undo_first(command: Str, meanwhile: fn()) {
  with_shots(each(Start.all), () => {
    untouched = snapshot()
    _ = succeed(Top.outer.correction())
    move_path("D.JPG", "jpg/D.JPG")
    meanwhile()
    for option in ["", " --dry-run"] {
      expect_refusal(command + option, trip.has_own_journal("jpg"))
    }

    expect run_command("undo trip/jpg").exit_code == 0
    _ = succeed("undo trip")
    move_path("jpg/D.JPG", "D.JPG")
    expect snapshot() == untouched
  })
}

test "undo is refused until the folder inside is undone" with scenarios {
  expect_inner_undo_first("undo trip", () => { _ = succeed(Top.inner.correction(each(10, 11))) })
}

test "resume won't finish an undo until the folder inside, corrected since, is undone"
    with scenarios {
  expect_inner_undo_first("resume trip", () => {
    interrupt("undo trip")
    _ = succeed(Top.inner.correction())
  })
}

test "an image that missed the undo inside is an obstacle again once it's back" with scenarios {
  expect_inner_undo_first(each("undo trip", Top.outer.correction()), () => {
    _ = succeed(Top.inner.correction(each(10, 11)))
    move_path("jpg/D.JPG", ".away")
    expect run_command("undo trip/jpg").exit_code == 0
    move_path(".away", "jpg/D.JPG")
  })
}

type Step =
  | correct(Top, is_replaced: Bool)
  | undo(Top, is_interrupted: Bool)
  | resume
  | move_in(is_whole: Bool)
  | leave_or_return
  | delete_sidecar

type Steps = List<Step> where it.size <= 8

fn try_command(command: Str) -> Bool { trip.succeeds_above("jpg", command) }

// The files that the two undos have to leave.
data Model {
  files: Map<Text, trip.FileState>,

  // Whether the outer journal has seen jpg/D with the inner one's note. That's just like a copy of
  // D, so the journal may stay for D.JPG, as it does for an image that was deleted.
  has_seen_copy: Bool = false,
}

fn Model.move(edit self, from: Str, to: Str) {
  if not snapshot().has(from) or snapshot().has(to) { return }
  move_path(from, to)
  if @files.swap_remove(from) is some(file) { @files[to] = file }
}

fn Model.take_step(edit self, step: Step) {
  match step {
    :correct(top, is_replaced) => _ = try_command(top.correction(if is_replaced { 11 } else { 10 }))
    :undo(top, false) => _ = try_command("undo {top.folder}")
    :undo(top, true) =>
      expect run_on_disk("undo {top.folder}", is_full: true).exit_code is 0 | 1 | 3
    :resume => if try_command("resume trip") and snapshot().has("jpg/{names.journal}") {
      @has_seen_copy = true
    }
    :move_in(is_whole) => for suffix in [".JPG", ".NEF", ".xmp"] {
      if is_whole or suffix == ".JPG" { @move("D{suffix}", "jpg/D{suffix}") }
    }
    :leave_or_return => if snapshot().has(".away") {
      @move(".away", "jpg/D.JPG")
    } else {
      @move("jpg/D.JPG", ".away")
    }
    :delete_sidecar => if snapshot().has("jpg/D.xmp") {
      remove_file("trip/jpg/D.xmp")
      _ = @files.swap_remove("jpg/D.xmp")
    }
  }
}

fn check_both_undos(start: Start, steps: [Step], is_outer_first: Bool) {
  with_shots(start, () => {
    var model = Model { files: snapshot() }
    for step in steps { model.take_step(step) }
    model.move(".away", "jpg/D.JPG")

    is_outer_undone = is_outer_first and try_command("undo trip")
    expect try_command("undo trip/jpg")
    expect is_outer_undone or try_command("undo trip")
    expect model.files == if model.has_seen_copy { trip.pictures() } else { snapshot() }
  })
}

test "whatever was done in either folder, undoing both gives back every file and time" (
  start: Start,
  first: Top,
  steps: Steps,
  is_outer_first: Bool,
) with scenarios {
  set_time_limit(300s)
  opening: List<Step> = [:correct(first, false), :move_in(false), :correct(:inner, false)]
  check_both_undos(start, opening + steps, is_outer_first)
}

test "undoing both folders restores a preview that returns to files never corrected inside"
    with scenarios {
  check_both_undos(
    each(Start.all),
    [
      :correct(:outer, false),
      :move_in(false),
      :correct(:inner, false),
      :leave_or_return,
      :undo(:inner, false),
      :move_in(true),
    ],
    true,
  )
}

test "undoing both folders restores a sidecar that follows its images and loses its note inside"
    with scenarios {
  check_both_undos(
    each(Start.all),
    [
      :correct(:outer, false),
      :move_in(false),
      :correct(:inner, false),
      :move_in(true),
      :undo(:inner, false),
      :resume,
      :move_in(true),
    ],
    false,
  )
}
