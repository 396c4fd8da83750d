// Different pictures that have a name, a time or a size in common.
import server/scenarios { remove_file, write_file }
import ./full_disk { interrupt, padded }
import ./samples { stamp_of, xmp_of }
import ./trip {
  expect_time, files_of, move_files, pictures, raw_only, set_modified, snapshot, succeed, with_tool,
}

// Writes a raw file and a sidecar, with no preview.
fn shoot_raw(name: Str, time: Str, camera: Str = "R6", raw_size: Int = 20) {
  write_file("trip/{name}.CR3", time.pad_end(raw_size))
  write_file("trip/{name}.xmp", xmp_of(camera, "2026-07-14T{time}"))
}

const an_hour_on = "apply trip a/IMG_1=2026-07-14T10:00+02:00"

test "another camera's picture keeps its own time in a corrected one's place" with scenarios {
  with_tool(() => {
    shoot_raw("a/IMG_1", "09:00:00")
    _ = succeed(an_hour_on)
    shoot_raw("a/IMG_1", "10:00:00", "R5", raw_size: each(20, 30))
    untouched = pictures()
    if each(false, true) {
      _ = succeed("apply trip a/IMG_1=2026-07-14T12:00Z")
      expect_time("a/IMG_1", "2026-07-14T12:00Z")
    }

    _ = succeed("undo trip")
    expect pictures() == untouched
  })
}

fn set_raw_time(name: Str, time: Str) {
  set_modified("{name}.CR3", stamp_of("2026-07-14T{time}").file_time())
}

// Checks that repeating the correction gives a picture this time, and that undo takes it back.
fn expect_fresh_start(name: Str, corrected: Str) {
  untouched = files_of(name, raw_only)
  _ = succeed(an_hour_on)
  expect_time(name, "2026-07-14T{corrected}+02:00")
  _ = succeed("undo trip")
  expect files_of(name, raw_only) == untouched
}

test "a new picture isn't taken for a copy of one that has its raw size and its time"
    with scenarios {
  with_tool(() => {
    shoot_raw("a/IMG_1", "09:00:00")
    _ = succeed(an_hour_on)
    (name, time, modified) = each(
      ("a/IMG_2", "10:00:00", "20:00Z"),
      ("a/IMG_2", "10:00:00+02:00", "20:00Z"),
      ("a/IMG_2", "10:00:00", "10:00+02:00"),
      ("b/IMG_1", "10:00:00", "20:00Z"),
    )
    shoot_raw(name, time)
    set_raw_time(name, modified)
    expect_fresh_start(name, "11:00")
  })
}

test "a new picture isn't taken for a deleted one, where raw files are all one size"
    with scenarios {
  with_tool(() => {
    shoot_raw("a/IMG_1", "09:00:00")
    shoot_raw("a/IMG_2", "09:30:00")
    _ = succeed(an_hour_on)
    for suffix in raw_only { remove_file("trip/a/IMG_2{suffix}") }
    (name, time, corrected) =
      each(("a/IMG_3", "10:30:00+02:00", "11:30"), ("a/IMG_2", "15:00:00", "16:00"))
    shoot_raw(name, time)
    set_raw_time(name, "20:00Z")
    expect_fresh_start(name, corrected)
  })
}

test "among raw files of one size, a renamed picture with no note keeps its past" with scenarios {
  with_tool(() => {
    shoot_raw("a/IMG_1", "09:00:00")
    shoot_raw("a/IMG_2", "09:30:01")
    untouched = files_of("a/IMG_2", raw_only)
    _ = succeed(an_hour_on)
    move_files("a/IMG_2", "b/forum", raw_only)
    write_file("trip/b/forum.xmp", xmp_of("R6", "2026-07-14T10:30:01"))
    set_raw_time("b/forum", "10:30:0{each(0..=2)}+02:00")  // FAT rounds it to an even second.

    _ = succeed(an_hour_on)
    expect_time("b/forum", "2026-07-14T10:30:01+02:00")
    _ = succeed("undo trip")
    expect files_of("b/forum", raw_only) == untouched
  })
}

test "a raw file's copy that has lost its note is known by its name or its modification time"
    with scenarios {
  with_tool(() => {
    shoot_raw("a/IMG_1", "09:00:00")
    _ = succeed(an_hour_on)
    (name, modified) = each(("best/IMG_1", "20:00Z"), ("a/forum", "10:00+02:00"))
    write_file("trip/{name}.CR3", pictures()["a/IMG_1.CR3"].text)
    write_file("trip/{name}.xmp", xmp_of("R6", "2026-07-14T10:00:00+02:00"))
    set_raw_time(name, modified)
    _ = succeed(an_hour_on)
    expect_time(name, "2026-07-14T10:00+02:00")
  })
}

// IMG_1 is corrected to the time that IMG_2's sidecar and raw file had, and both lose their notes.
fn with_overlapping_times(offset: Str, scene: fn()) {
  with_tool(() => {
    for (name, time) in [("a/IMG_1", "09:00:00"), ("a/IMG_2", "10:00:00")] {
      shoot_raw(name, time)
      set_raw_time(name, "{time}+02:00")
    }

    _ = succeed(an_hour_on)
    write_file("trip/a/IMG_1.xmp", padded(xmp_of("R6", "2026-07-14T10:00:00{offset}")))
    write_file("trip/a/IMG_2.xmp", xmp_of("R6", "2026-07-14T11:00:00{offset}"))
    scene()
  })
}

test "a picture with no note isn't taken for the one that was shot at its corrected time"
    with scenarios {
  with_overlapping_times(each("", "+02:00"), () => {
    _ = succeed(an_hour_on)
    expect_time("a/IMG_2", "2026-07-14T11:00+02:00")
    _ = succeed("undo trip")
    expect pictures()["a/IMG_1.xmp"].text.trim() == xmp_of("R6", "2026-07-14T09:00:00")
  })
}

test "a picture with no note isn't taken for one that an interrupted run was giving its time"
    with scenarios {
  with_overlapping_times(each("", "+02:00"), () => {
    interrupt("apply trip a/IMG_1=2026-07-14T11:00+02:00")
    _ = succeed("resume trip")
    expect_time("a/IMG_1", "2026-07-14T11:00+02:00")
    expect_time("a/IMG_2", "2026-07-14T12:00+02:00")
  })
}

test "a renamed picture's note outweighs a new picture that's as like its record" with scenarios {
  with_tool(() => {
    shoot_raw("a/IMG_1", "09:00:00")
    shoot_raw("a/IMG_2", "09:30:00")
    _ = succeed(an_hour_on)
    move_files("a/IMG_2", "c/forum", raw_only)
    name = each("b/IMG_3", "d/IMG_3")
    shoot_raw(name, "10:30:00+02:00")
    set_raw_time(name, "10:30+02:00")
    expect_fresh_start(name, "11:30")
  })
}

test "a picture that's away keeps its record when another takes its name" with scenarios {
  with_tool(() => {
    shoot_raw("a/IMG_1", "09:00:00")
    shoot_raw("b/IMG_7", "15:00:00", each("R6", "R5"), raw_size: 30)
    untouched = snapshot()
    _ = succeed(an_hour_on)
    if each(false, true) {
      write_file("trip/a/IMG_1.xmp", xmp_of("R6", "2026-07-14T10:00:00"))
    }

    move_files("a/IMG_1", ".away", raw_only)
    move_files("b/IMG_7", "a/IMG_1", raw_only)
    _ = succeed(an_hour_on)
    move_files("a/IMG_1", "b/IMG_7", raw_only)
    move_files(".away", "a/IMG_1", raw_only)
    _ = succeed("undo trip")
    expect snapshot() == untouched
  })
}

fn with_serial(xmp: Str) -> Text {
  xmp.replace("xmp:Rating", "aux:SerialNumber=\"12\" xmp:Rating")
}

test "a picture keeps its past when an editor drops its camera's serial number" with scenarios {
  with_tool(() => {
    shoot_raw("a/IMG_1", "09:00:00")
    write_file("trip/a/IMG_1.xmp", with_serial(xmp_of("R6", "2026-07-14T09:00:00")))
    untouched = files_of("a/IMG_1", raw_only)
    _ = succeed(an_hour_on)
    write_file("trip/a/IMG_1.xmp", xmp_of("R6", "2026-07-14T10:00:00"))
    _ = succeed(each("status trip", an_hour_on))
    _ = succeed("undo trip")
    expect snapshot()["a/IMG_1.xmp"].text == xmp_of("R6", "2026-07-14T09:00:00")
    expect snapshot().values().map(file => file.modified) == untouched.map(file => file.modified)
  })
}

test "a new picture isn't taken for a deleted one by its size and its modification time"
    with scenarios {
  trip.with_r6(() => {
    _ = succeed(trip.fix_picture_1)
    for suffix in raw_only { remove_file("trip/2{suffix}") }
    write_file("trip/9.CR3", "raw number 9!!")
    trip.write_sidecar("9", each("10:30:00", "10:30:00+02:00"))
    set_raw_time("9", "10:30+02:00")
    untouched = files_of("9", raw_only)

    _ = succeed(trip.fix_picture_1)
    expect_time("9", "2026-07-14T11:30+02:00")
    _ = succeed("undo trip")
    expect files_of("9", raw_only) == untouched
  })
}

// It has the sizes of a picture that was corrected from 09:00 to 10:00.
type Hour = Int where 9 <= it <= 10
data Lookalike { shown: Hour, modified: Hour, names_camera: Bool, is_alone: Bool }

test "a picture with its own file name and images keeps its own times" (new: Lookalike)
    with scenarios {
  set_time_limit(300s)
  camera = if new.names_camera { "R6" } else { "" }
  with_tool(() => {
    trip.shoot("a/IMG_1", camera, "2026-07-14T09:00:00")
    _ = succeed(an_hour_on)
    if new.is_alone { move_files("a/IMG_1", ".away") }

    trip.shoot("b/IMG_9", camera, "2026-07-14T{new.shown.zero_pad(2)}:00:00")
    set_raw_time("b/IMG_9", "{new.modified.zero_pad(2)}:00+02:00")
    untouched = files_of("b/IMG_9")
    _ = succeed("apply trip b/IMG_9=2026-07-14T15:00Z")
    _ = succeed("undo trip")
    expect files_of("b/IMG_9") == untouched
  })
}
