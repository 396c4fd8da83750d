// Pictures that have lost their notes, and have only their images to be known by.
import server/scenarios { CommandResult, remove_file, run_command, write_file }
import ./trip {
  expect_time, files_of, fix_picture_1, raw_only, snapshot, succeed, with_r6, write_sidecar,
}

test "a copied or renamed picture with no note isn't shifted twice" with scenarios {
  with_r6(() => {
    untouched = files_of("2", raw_only)
    _ = succeed(fix_picture_1)
    write_file("trip/best.CR3", "raw number two")
    write_sidecar("best", each("10:30:00+02:00", "10:30:00"))
    if each(false, true) {
      for suffix in raw_only { remove_file("trip/2{suffix}") }
    }

    _ = succeed(fix_picture_1)
    expect_time("best", "2026-07-14T10:30+02:00")
    _ = succeed("undo trip")
    expect files_of("best", raw_only) == untouched
  })
}

// The last is the name of a deleted picture.
table Place | path: Str {
  beside    | "best"
  below     | "best/1"
  reused    | "2"
}

type Fate = unchanged | edited | left_out

data Copying { place: Place, raw: Fate, preview: Fate, keeps_offset: Bool, keeps_source: Bool }

// Picture 1's true time may be on the clock as it was, or be the one at which 2 was shot.
table Truth | time: Str {
  zone_only | "09:00:00"
  as_other  | "09:30:00"
  later     | "10:00:00"
}

test "a picture keeps its past under any name, while one of its images is unchanged" (
  copying: Copying,
  truth: Truth,
) with scenarios {
  set_time_limit(300s)
  if copying.raw != :unchanged and copying.preview != :unchanged { return }

  with_r6(() => {
    untouched = snapshot()
    _ = succeed("apply trip 1=2026-07-14T{truth.time}+02:00")
    for suffix in raw_only { remove_file("trip/2{suffix}") }

    name = copying.place.path
    write_sidecar(name, truth.time + if copying.keeps_offset { "+02:00" } else { "" })
    var sources: Map<Text, Text> = Map.of_pairs([("{name}.xmp", "1.xmp")])
    images = [("1.CR3", ".cr3", copying.raw), ("1.JPG", ".jpg", copying.preview)]
    for (source, suffix, fate) in images {
      if fate is :left_out { continue }
      contents = untouched[source].text
      write_file(
        "trip/{name}{suffix}",
        if fate is :edited { contents.upper_ascii() } else { contents },
      )
      sources[name + suffix] = source
    }

    if not copying.keeps_source {
      for suffix in trip.usual_suffixes { remove_file("trip/1{suffix}") }
    }

    write_sidecar("known", "08:00:00")
    _ = succeed("apply trip known=2026-07-14T13:00Z")
    expect_time(name, "2026-07-14T14:00Z")
    _ = succeed("undo trip")
    for path, source in sources {
      expect snapshot()[path].modified == untouched[source].modified
    }
  })
}

test "an unchanged image gets its modification time back under another extension" with scenarios {
  with_r6(() => {
    untouched = snapshot()
    _ = succeed(fix_picture_1)
    trip.move_path("1.JPG", "1.jpeg")
    _ = succeed("undo trip")
    trip.move_path("1.jpeg", "1.JPG")
    expect snapshot() == untouched
  })
}

test "an older journal goes by sizes until a correction next covers the picture" with scenarios {
  with_r6(() => {
    trip.shoot("other", "Fuji", "2026-07-14T09:00:00")
    _ = succeed(fix_picture_1)
    trip.forget_digests()
    command = each(
      fix_picture_1,
      "{fix_picture_1} --dry-run",
      "resume trip",
      "apply trip other=2026-07-14T12:00Z",
    )
    _ = succeed(command)
    write_file("trip/best.CR3", "raw number two")
    write_sidecar("best", "10:30:00")
    corrected = if command == fix_picture_1 { 3 } else { 2 }
    expect succeed("status trip").starts_with("R6 #123: 3 pictures, {corrected} corrected")
  })
}

test "an edited image is known as it was at any correction" with scenarios {
  with_r6(() => {
    _ = succeed(fix_picture_1)
    write_file("trip/2.CR3", "now with keywords")
    _ = succeed(fix_picture_1)
    write_file("trip/best.CR3", each("raw number two", "now with keywords"))
    write_sidecar("best", "10:30:00")
    _ = succeed(fix_picture_1)
    expect_time("best", "2026-07-14T10:30+02:00")
  })
}

test "an image that can't be read only stops a command if its picture is in doubt" with scenarios {
  with_r6(() => {
    trip.shoot("other", "Fuji", "2026-07-14T10:30:00")
    _ = succeed(fix_picture_1)
    trip.make_unreadable("other.CR3")
    command = each("status trip", fix_picture_1, "undo trip --dry-run")
    _ = succeed(command)

    write_file("trip/best.CR3", "raw number two")
    write_sidecar("best", "10:30:00")
    trip.make_unreadable("best.CR3")
    expect run_command(command)
      == CommandResult { exit_code: 3, stderr: trip.errors(["trip/best.CR3: access is denied"]) }
  })
}

test "an uncorrected duplicate doesn't take the record of a picture that was edited"
    with scenarios {
  with_r6(() => {
    write_file("trip/spare/1.CR3", "raw one")
    write_file("trip/spare/1.JPG", "jpg1")
    write_sidecar("spare/1", "09:00:00", "")
    untouched = files_of("spare/1")
    _ = succeed(fix_picture_1)
    write_file("trip/1.JPG", "now with keywords")
    _ = succeed(each(fix_picture_1, "undo trip"))
    expect files_of("spare/1") == untouched
  })
}
