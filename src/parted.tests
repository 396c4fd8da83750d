// Images that are missing from their pictures during an undo.
import file_details
import system { FileTime }
import server/scenarios { CommandResult, main_host, remove_file, run_command, write_file }
import ./trip {
  errors, fix_picture_1, move_path, snapshot, succeed, with_r6, with_tool, write_sidecar,
}
import ./names

const one_undone = "R6 #123: changed 1 of 1 picture, back to the original times\n"

test "a preview gets its time back once it returns, and the rest isn't touched again"
    with scenarios {
  with_r6(() => {
    var expected = snapshot()
    _ = succeed(fix_picture_1)
    if each(false, true) { trip.forget_digests() }

    move_path("1.JPG", "jpg/1.JPG")
    expect run_command("undo trip") == CommandResult {
      stdout: "R6 #123: changed 2 of 2 pictures, back to the original times\n",
      stderr: errors(["jpg/1.JPG: left alone, since its capture time is unknown"]),
    }

    expect snapshot().has(names.journal)
    expect run_command("undo trip").stdout == "no pictures to change\n"
    expect run_command("status trip").stdout.starts_with("R6 #123: 2 pictures, not corrected\n")

    write_sidecar("1", "09:00:00.5")
    expected["1.xmp"] = snapshot()["1.xmp"]
    move_path("jpg/1.JPG", "1.JPG")
    if each(false, true) { trip.backdate("1", 9, [".JPG"]) }  // as if it had been copied back

    expect succeed(each("undo trip", "undo trip \"R6 #123\"")) == one_undone
    expect snapshot() == expected
  })
}

table Image | suffix: Str {
  raw       | ".CR3"
  preview   | ".JPG"
}

type Step = correct | undo | leave_or_return(Image) | rename | touch(Image)
type Steps = List<Step> where it.size <= 8

// Picture 1, with the modification time that each of its files has to get back.
data Model { name: Text, times: Map<Text, FileTime>, is_corrected: Bool = false }

fn Model.path(self, suffix: Str) -> Text {
  if snapshot().has(".away{suffix}") { ".away{suffix}" } else { @name + suffix }
}

fn Model.has_own_time(self, suffix: Str) -> Bool {
  snapshot()[@path(suffix)].modified == @times[suffix]
}

fn Model.take_step(edit self, step: Step, number: Int) {
  present = trip.usual_suffixes.filter(suffix => @path(suffix) == @name + suffix)
  match step {
    :correct => {
      _ = succeed("apply trip {@name}=2026-07-14T10:{number.zero_pad(2)}Z")
      @is_corrected = true
    }
    :undo => {
      _ = succeed("undo trip")
      @is_corrected = false
      for suffix in present { expect @has_own_time(suffix) }
      is_all_restored = trip.usual_suffixes.all(suffix => @has_own_time(suffix))
      expect snapshot().has(names.journal) == not is_all_restored
    }
    :leave_or_return(image) => {
      place = if present.has(image.suffix) { ".away" } else { @name }
      move_path(@path(image.suffix), place + image.suffix)
    }
    :rename => {
      trip.move_files(@name, "day{number}/shot{number}", present)
      @name = "day{number}/shot{number}"
    }
    :touch(image) => if not @is_corrected
        and present.has(image.suffix)
        and @has_own_time(image.suffix) {
      @times[image.suffix] = FileTime.from_seconds(number)
      trip.set_modified(@name + image.suffix, @times[image.suffix])
    }
  }
}

test "undo restores each image that's there, and keeps the journal just for the others" (
  steps: Steps,
  names_camera: Bool,
) with scenarios {
  set_time_limit(300s)
  with_r6(() => {
    if not names_camera { write_sidecar("1", "09:00:00", "") }

    times = Map.of(trip.usual_suffixes, suffix => (suffix, snapshot()["1{suffix}"].modified))
    var model = Model { name: "1", times }
    first: List<Step> = [:correct, :leave_or_return(:preview)]
    for number, step in first + steps + [Step.undo] { model.take_step(step, number) }
    for image in Image.all {
      if snapshot().has(".away{image.suffix}") { model.take_step(:leave_or_return(image), 0) }
      model.take_step(:undo, 0)
    }
  })
}

fn undo_without_preview() {
  move_path("1.JPG", ".away")
  _ = succeed("undo trip")
}

test "neither a new file in an image's place nor a copy of it is taken for it" with scenarios {
  with_r6(() => {
    preview = snapshot()["1.JPG"]
    _ = succeed(fix_picture_1)
    undo_without_preview()
    (name, contents) = each(("1", "new!"), ("best", "jpg1"))
    write_file("trip/{name}.JPG", contents)
    write_sidecar(name, "09:00:00")
    var expected = trip.pictures()
    _ = succeed(each("status trip", fix_picture_1))
    _ = succeed("undo trip")
    expect trip.pictures() == expected

    move_path(".away", "1.JPG")
    _ = expected.swap_remove(".away")
    expected["1.JPG"] = preview
    expect succeed("undo trip") == one_undone
    expect snapshot() == expected
  })
}

test "the journal doesn't stay for an image that a copy never had" with scenarios {
  with_r6(() => {
    _ = succeed(fix_picture_1)
    write_file("trip/best.CR3", "raw one")
    write_sidecar("best", "10:00:00")
    _ = succeed(each("status trip", fix_picture_1))
    _ = succeed("undo trip")
    expect not snapshot().has(names.journal)
  })
}

test "an image counts as missing while a link is in its place" with scenarios {
  with_r6(() => {
    untouched = snapshot()
    _ = succeed(fix_picture_1)
    move_path("1.CR3", ".away")
    main_host().run_function(() => {
      file_details.make_symlink(".away", "trip/1.CR3") catch e { panic("{e}") }
    })

    _ = succeed("undo trip")
    remove_file("trip/1.CR3")
    move_path(".away", "1.CR3")
    expect succeed("undo trip") == one_undone
    expect snapshot() == untouched
  })
}

test "whatever fails in either undo, the preview gets its time back" with scenarios {
  set_time_limit(300s)
  is_first = each(true, false)
  with_tool(() => {
    trip.shoot("1", "R6", "2026-07-14T09:00:00")
    untouched = snapshot()
    _ = succeed(fix_picture_1)
    move_path("1.JPG", ".away")
    if is_first { _ = simulate(() => run_command("undo trip")) }

    _ = succeed("undo trip")
    move_path(".away", "1.JPG")
    if not is_first { _ = simulate(() => run_command("undo trip")) }

    _ = succeed("undo trip")
    expect snapshot() == untouched
  })
}

test "a preview that missed the undos of two nested folders gets its time back in either order"
    with scenarios {
  with_tool(() => {
    trip.shoot("card/1", "R6", "2026-07-14T09:00:00")
    untouched = snapshot()
    _ = succeed("apply trip card/1=2026-07-14T10:00Z")
    _ = succeed("apply trip/card 1=2026-07-14T{each(10, 11)}:00Z")
    for (from, to) in [("card/1.JPG", ".away"), (".away", "card/1.JPG")] {
      move_path(from, to)
      is_outer_undone = each(true, false) and trip.succeeds_above("card", "undo trip")
      expect run_command("undo trip/card").exit_code == 0
      expect is_outer_undone or run_command("undo trip").exit_code == 0
    }

    expect snapshot() == untouched
  })
}

test "a picture that's away during an undo can be undone when it's back" with scenarios {
  trip.with_trip(() => {
    untouched = snapshot()
    _ = succeed("apply trip {trip.fix_canon}")
    trip.move_files("a/IMG_2", ".away")
    _ = succeed("undo trip")
    trip.move_files(".away", "a/IMG_2")
    _ = succeed("undo trip")
    expect snapshot() == untouched
  })
}
