// Images that are parted from their sidecars.
import server/scenarios { power_loss, remove_file, run_command, write_file }
import ./images { Shot, nikon }
import ./trip {
  FileState, Part, Start, expect_time, fix_nikon, move_path, pictures, snapshot, succeed,
  with_nikon, write_image, write_sidecar,
}

test "a preview that's moved off alone is a picture, and gets its time back" with scenarios {
  with_nikon(() => {
    if each(false, true) { write_sidecar("DSC_1", "09:00:00", nikon) }

    untouched = snapshot()
    _ = succeed(fix_nikon)
    if each(false, true) { trip.forget_digests() }

    move_path("DSC_1.JPG", "jpg/DSC_1.JPG")
    if each(false, true) { trip.backdate("jpg/DSC_1", 9, [".JPG"]) }  // as if it had been copied

    if each(false, true) {
      expect succeed(fix_nikon) == "{nikon}: changed 1 of 3 pictures, shift +1:00:00\n"
      expect_time("jpg/DSC_1", "2026-07-14T10:00+02:00")
    }

    expect succeed("undo trip") == "{nikon}: changed 3 of 3 pictures, back to the original times\n"
    move_path("jpg/DSC_1.JPG", "DSC_1.JPG")
    expect snapshot() == untouched
  })
}

test "a picture whose sidecar is deleted goes by its Exif data, whatever that sidecar said"
    with scenarios {
  with_nikon(() => {
    untouched = snapshot()
    (time, camera) = each(("09:00:00", each(nikon, "Z6")), ("07:00:00", nikon))
    write_sidecar("DSC_1", time, camera)
    _ = succeed(fix_nikon)
    remove_file("trip/DSC_1.xmp")
    if each(false, true) {
      _ = succeed("apply trip DSC_2=2026-07-14T12:30:00.25Z")
      expect_time("DSC_1", "2026-07-14T12:00Z")
    }

    _ = succeed("undo trip")
    expect snapshot() == untouched
  })
}

test "the raw file and the sidecar keep their record while they're away from the preview"
    with scenarios {
  with_nikon(() => {
    write_sidecar("DSC_1", "09:00:00", nikon)
    untouched = snapshot()
    _ = succeed(fix_nikon)
    write_sidecar("DSC_1", "10:00:00", nikon)
    trip.move_files("DSC_1", ".away", [".NEF", ".xmp"])
    _ = succeed(each("undo trip", "resume trip"))
    trip.move_files(".away", "DSC_1", [".NEF", ".xmp"])
    _ = succeed("undo trip")
    expect snapshot() == untouched
  })
}

test "a duplicate isn't taken for an image that was deleted, however often I undo" with scenarios {
  with_nikon(() => {
    write_image("spare/DSC_2.NEF", "09:30:00", Shot { subseconds: "25" })
    spare = snapshot()["spare/DSC_2.NEF"]
    _ = succeed(fix_nikon)
    remove_file("trip/DSC_2.NEF")
    if each(false, true) { remove_file("trip/DSC_2.xmp") }

    for _ in 0..2 { _ = succeed("undo trip") }
    expect snapshot()["spare/DSC_2.NEF"] == spare and snapshot().has(names.journal)
  })
}

test "a copy of an image only gets its source's time if it has the corrected one" with scenarios {
  with_nikon(() => {
    source = snapshot()["DSC_1.JPG"]
    _ = succeed(fix_nikon)
    for path in ["fresh.JPG", "preserved.JPG"] { write_image(path, "09:00:00") }
    trip.set_modified("preserved.JPG", snapshot()["DSC_1.JPG"].modified)
    fresh = snapshot()["fresh.JPG"]
    _ = succeed(each("status trip", fix_nikon))
    _ = succeed("undo trip")
    expect snapshot()["fresh.JPG"] == fresh and snapshot()["preserved.JPG"] == source
  })
}

test "undoing two nested folders gives a card back, and the inner one has to be first"
    with scenarios {
  trip.with_tool(() => {
    write_image("card/1.NEF", "09:00:00")
    untouched = snapshot()
    _ = succeed("apply trip card/1=2026-07-14T10:00Z")
    _ = succeed("apply trip/card 1=2026-07-14T{each(10, 11)}:00Z")
    trip.expect_refusal("undo trip", trip.has_own_journal("card"))
    for folder in ["trip/card", "trip"] { expect run_command("undo {folder}").exit_code == 0 }

    expect snapshot() == untouched
  })
}

test "whatever fails, the work on a card can be finished or undone" with scenarios {
  set_time_limit(300s)
  (before, command) = each(("undo trip", fix_nikon), (fix_nikon, "undo trip"))
  recovery = each(fix_nikon, "undo trip")
  with_nikon(() => {
    untouched = snapshot()
    _ = succeed(fix_nikon)
    corrected = pictures()
    _ = succeed(before)

    _ = simulate(() => run_command(command))
    _ = succeed(recovery)
    power_loss()
    expect pictures() == if recovery == fix_nikon { corrected } else { untouched }
    _ = succeed("undo trip")
    expect snapshot() == untouched
  })
}

test "a parted image gets its time back after an editor gives it a sidecar" with scenarios {
  (name, suffix, time) = each(("DSC_1", ".JPG", "09:00:00"), ("DSC_2", ".NEF", "09:30:00"))
  with_nikon(() => {
    var expected = snapshot()
    _ = succeed(each(fix_nikon, "apply trip DSC_1=2026-07-14T09:00Z"))
    move_path(name + suffix, "best/{name}{suffix}")
    write_sidecar("best/{name}", time, nikon)
    expected["best/{name}.xmp"] = snapshot()["best/{name}.xmp"]
    _ = succeed(each("status trip", fix_nikon))
    _ = succeed("undo trip")
    move_path("best/{name}{suffix}", name + suffix)
    expect snapshot() == expected
  })
}

table Spot | path: Str {
  home     | "A"
  below    | "jpg/A"
  renamed  | "best"
}

type Hour = Int where 9 <= it <= 11

type Step =
  | correct(Hour)
  | undo
  | delete_sidecar(Spot)
  | move_image(Part, Spot)
  | move_picture(from: Spot, to: Spot)

type Steps = List<Step> where it.size <= 8

// The files that undo has to leave.
data Model { files: Map<Text, FileState> }

fn Model.move(edit self, from: Str, to: Str) {
  move_path(from, to)
  if @files.swap_remove(from) is some(file) { @files[to] = file }
}

fn Model.take_step(edit self, step: Step) {
  paths = pictures().keys()
  match step {
    :correct(hour) => {
      expect run_command("apply trip known=2026-07-14T{hour.zero_pad(2)}:00Z").exit_code == 0
      for path in paths.filter(path => names.is_image(path) and path != "known.DNG") {
        expect_time(path.cut('.').0, "2026-07-14T{hour.zero_pad(2)}:30Z")
      }
    }
    :undo => {
      outcome = run_command("undo trip")
      expect outcome.exit_code == 0 and not outcome.stderr.contains("not restored")
      expect snapshot() == @files
    }
    :delete_sidecar(spot) => if paths.has("{spot.path}.xmp") {
      remove_file("trip/{spot.path}.xmp")
      _ = @files.swap_remove("{spot.path}.xmp")
    }
    :move_image(part, to) => {
      from =
        paths.first_where(path => path.ends_with(part.suffix)) else panic("no image is deleted")
      if from != to.path + part.suffix { @move(from, to.path + part.suffix) }
    }
    :move_picture(from, to) => if not paths.any(path => path.starts_with(to.path)) {
      for path in paths {
        @move(path, to.path + (path.strip_prefix(from.path) else continue))
      }
    }
  }
}

fn follow_model(start: Start, steps: [Step]) {
  trip.with_tool(() => {
    write_image("known.DNG", "09:00:00")
    for part in Part.all { write_image("A{part.suffix}", "09:30:00") }
    start.write_sidecar("A", "09:30:00", "")

    var model = Model { files: snapshot() }
    for step in [Step.correct(10)] + steps + [Step.undo] { model.take_step(step) }
  })
}

test "however images and sidecars part and meet, each is shifted once, and undo leaves what I had" (
  start: Start,
  steps: Steps,
) with scenarios {
  set_time_limit(300s)
  follow_model(start, steps)
}

test "a sidecar keeps its record when its images leave one by one" with scenarios {
  follow_model(each(Start.all), [
    :move_image(:preview, :renamed),
    :correct(11),
    :move_image(:raw, :renamed),
  ])
}

test "two sidecars that trade images keep their records" with scenarios {
  follow_model(each(Start.all), [
    :move_image(:preview, :renamed),
    :correct(9),
    :move_image(:preview, :home),
    :move_image(:raw, :renamed),
  ])
}

test "sidecars that trade images keep their records after a rename, whenever they were parted"
    with scenarios {
  steps: List<Step> = each(
    [
      :move_image(:preview, :below),
      :correct(9),
      :move_image(:raw, :below),
      :move_picture(:below, :renamed),
      :move_image(:preview, :home),
    ],
    [
      :undo,
      :move_image(:preview, :below),
      :correct(9),
      :move_image(:preview, :home),
      :move_image(:raw, :below),
      :move_picture(:home, :renamed),
    ],
  )
  follow_model(each(Start.all), steps)
}

test "a preview can return to a picture whose own sidecar was replaced by a new one"
    with scenarios {
  follow_model(each(Start.all), [
    :delete_sidecar(:home),
    :move_image(:preview, :below),
    :correct(9),
    :move_image(:preview, :home),
  ])
}
