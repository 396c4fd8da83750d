// Pictures straight from the card.
import server/scenarios { CommandResult, power_loss, remove_file, run_command, write_file }
import ./images { Shot, nikon }
import ./samples { stamp_of, xmp_with }
import ./sidecar
import ./trip {
  errors, expect_time, fix_nikon, lines, snapshot, succeed, with_nikon, with_tool, write_image,
}

test "a card's pictures get sidecars, which undo removes" with scenarios {
  with_nikon(() => {
    untouched = snapshot()
    expect succeed("{fix_nikon} --dry-run") == lines([
      "2026-07-14T09:00:00 -> 2026-07-14T10:00:00+02:00  DSC_1  (new sidecar)",
      "2026-07-14T09:30:00.250 -> 2026-07-14T10:30:00.250+02:00  DSC_2  (new sidecar)",
      "{nikon}: would change 2 of 2 pictures, shift +1:00:00",
    ])

    _ = succeed(each("status trip", "apply trip DSC_2=2026-07-14T05:00Z"))
    _ = succeed(fix_nikon)
    expect snapshot().has("DSC_1.xmp")
    expect_time("DSC_1", "2026-07-14T10:00+02:00")
    expect_time("DSC_2", "2026-07-14T10:30:00.25+02:00")

    corrected = snapshot()
    expect succeed(fix_nikon) == "{nikon}: changed 0 of 2 pictures, shift +1:00:00\n"
    expect succeed("undo trip --dry-run") == lines([
      "2026-07-14T10:00:00+02:00 -> 2026-07-14T09:00:00  DSC_1  (sidecar removed)",
      "2026-07-14T10:30:00.250+02:00 -> 2026-07-14T09:30:00.250  DSC_2  (sidecar removed)",
      "{nikon}: would change 2 of 2 pictures, back to the original times",
    ])
    expect snapshot() == corrected

    _ = succeed("undo trip")
    expect snapshot() == untouched
  })
}

test "a picture is left alone if its images give no time, or disagree" with scenarios {
  with_tool(() => {
    write_image("1.NEF", "09:00:00", Shot { offset: "+01:00", serial: "" })
    write_image("1.DNG", "09:00:00", Shot { subseconds: "5" })
    write_file("trip/1.JPG", "not an image")
    write_image("2.DNG", "09:31:00")
    write_image("2.NEF", "09:30:00")
    write_image("3.DNG", "09:30:00", Shot { serial: "7" })
    write_image("3.NEF", "09:30:00")
    write_file("trip/4.NEF", Shot {}.tiff()[..70])
    write_file("trip/5.NEF", Shot { time: "0000:00:00 00:00:00" }.tiff())
    warnings = ["2.DNG", "2.NEF", "3.DNG", "3.NEF", "4.NEF", "5.NEF"].map(path => {
      errors(["{path}: left alone, since its capture time is unknown"])
    })

    expect run_command("status trip") == CommandResult {
      stdout: lines([
        "{nikon}: 1 picture, not corrected",
        "  first  2026-07-14T09:00:00.500+01:00  1",
        "  last   2026-07-14T09:00:00.500+01:00  1",
      ]),
      stderr: warnings.join(""),
    }
  })
}

test "undo removes a sidecar that was moved, copied or parted from the journal" with scenarios {
  with_nikon(() => {
    _ = succeed(fix_nikon)
    trip.move_files("DSC_2", "best/two", [".NEF", ".xmp"])
    write_file("trip/spare/one.xmp", snapshot()["DSC_1.xmp"].text)
    if each(false, true) { remove_file("trip/{names.journal}") }

    _ = succeed(each("status trip", fix_nikon))
    expect run_command("undo trip").exit_code == 0
    expect snapshot().keys().sorted() == ["DSC_1.JPG", "DSC_1.NEF", "DSC_1.WAV", "best/two.NEF"]
  })
}

test "an edited sidecar stays, with its edits and the original time" with scenarios {
  (before, after) =
    each(("/>", " tiff:Orientation='6'/>"), ("</x:xmpmeta>", "</x:xmpmeta> "), ("6001", "6002"))
  with_nikon(() => {
    _ = succeed(fix_nikon)
    write_file("trip/DSC_2.xmp", snapshot()["DSC_2.xmp"].text.replace(before, after))
    _ = succeed(each("status trip", "apply trip DSC_2=2026-07-14T05:00Z"))
    expect run_command("undo trip" + each("", " --discard-edits")).exit_code == 0

    text = snapshot()["DSC_2.xmp"].text
    expect text.contains(after) and not text.contains("shift")
    expect sidecar.read(text)?.shown == stamp_of("2026-07-14T09:30:00.25")
  })
}

test "a folder with a new sidecar's name is refused" with scenarios {
  with_nikon(() => {
    write_file("trip/DSC_2.xmp/notes.txt", "")
    trip.expect_refusal(
      fix_nikon,
      "DSC_2.xmp: it's a folder, so its picture can't get a sidecar of that name",
    )
  })
}

type Digit = Int where 0 <= it <= 9
data Frame { minute: Digit, fraction: u16?, zone: Digit?, has_sidecar: Bool }
type Frames = List<Frame> where 1 <= it.size <= 4

// The first and the last frame have known times.
fn outcome_of(frames: Frames) -> (CommandResult, Map<Text, Stamp?>) {
  var outcome = (CommandResult {}, Map<Text, Stamp?>())
  with_tool(() => {
    for at, frame in frames {
      time = "09:0{frame.minute}:00"
      subseconds = frame.fraction.map(digits => digits.zero_pad(2)) else ""
      offset = frame.zone.map(hours => "+0{hours}:00") else ""
      write_image("{at}.JPG", time, Shot { subseconds, offset })
      if frame.has_sidecar {
        trip.write_sidecar("{at}", "{time}.{subseconds}0{offset}", nikon)
      }
    }

    outcome.0 = run_command(
      "apply trip 0=2026-07-14T12:00Z {frames.size - 1}=2026-07-14T12:0{frames.size - 1}Z"
    )
    for path, file in snapshot() {
      if outcome.0.exit_code == 0 and names.is_sidecar(path) {
        outcome.1[path] = sidecar.read(file.text)?.shown
      }
    }
  })

  outcome
}

test "a picture gets the same time from Exif data as from a sidecar" (frames: Frames)
    with scenarios {
  set_time_limit(300s)
  expect outcome_of(frames) == outcome_of(frames.map(frame => Frame { ..frame, has_sidecar: true }))
}

test "sidecars that all lack a time each gain one, and undo takes it out" with scenarios {
  with_nikon(() => {
    write_file("trip/DSC_1.NEF.xmp", xmp_with("xmp:Rating='4'"))
    write_file("trip/DSC_1.JPG.xmp", "")
    untouched = snapshot()
    expect succeed("{fix_nikon} --dry-run").contains("10:00:00+02:00  DSC_1\n")
    _ = succeed(fix_nikon)
    expect_time("DSC_1", "2026-07-14T10:00+02:00")
    expect not snapshot().has("DSC_1.xmp")

    // An editor drops the note.
    if each(false, true) {
      write_file(
        "trip/DSC_1.NEF.xmp",
        xmp_with("xmp:Rating='4' exif:DateTimeOriginal='2026-07-14T10:00'"),
      )
    }

    _ = succeed(each("status trip", "apply trip DSC_2=2026-07-14T05:00Z"))
    _ = succeed("undo trip")
    expect snapshot() == untouched
  })
}

test "a gained time that has lost its note is taken out, even if only its offset was corrected"
    with scenarios {
  with_nikon(() => {
    write_file("trip/DSC_1.xmp", xmp_with("xmp:Rating='4'"))
    untouched = snapshot()
    _ = succeed("apply trip DSC_1=2026-07-14T09:00Z")
    write_file(
      "trip/DSC_1.xmp",
      xmp_with("xmp:Rating='4' exif:DateTimeOriginal='2026-07-14T09:00Z'"),
    )
    _ = succeed("undo trip")
    expect snapshot() == untouched
  })
}

test "a sidecar with no time is left as it is beside one that has a time" with scenarios {
  with_nikon(() => {
    write_file("trip/DSC_1.JPG.xmp", xmp_with("xmp:Rating='4'"))
    trip.write_sidecar("DSC_1", "09:00:00", nikon)
    _ = succeed(fix_nikon)
    expect snapshot()["DSC_1.JPG.xmp"].text == xmp_with("xmp:Rating='4'")
  })
}

test "a sidecar with no time names the same camera before and after it gains one" with scenarios {
  with_nikon(() => {
    write_file("trip/DSC_1.xmp", xmp_with("tiff:Model='Z6'"))
    expect succeed(fix_nikon) == "Z6: changed 1 of 1 picture, shift +1:00:00\n"
    expect succeed(fix_nikon) == "Z6: changed 0 of 1 picture, shift +1:00:00\n"
  })
}

// What becomes of a corrected picture, so that only its sidecars give it a time.
type Mishap = nothing | image_leaves | other_image_joins

test "whatever fails, undo finishes a picture that it leaves with no time" with scenarios {
  set_time_limit(300s)
  mishap = each(Mishap.all)
  with_tool(() => {
    write_image("DSC_1.NEF", "09:00:00")
    if each(false, true) {
      for path in ["DSC_1.xmp", "DSC_1.NEF.xmp"] {
        write_file("trip/{path}", xmp_with("xmp:Rating='4'"))
      }
    }

    var untouched = snapshot()
    _ = succeed(fix_nikon)
    if mishap is :image_leaves { trip.move_path("DSC_1.NEF", "raw/DSC_1.NEF") }
    if mishap is :other_image_joins {
      write_image("DSC_1.TIF", "09:00:00", Shot { serial: "7" })
      untouched["DSC_1.TIF"] = snapshot()["DSC_1.TIF"]
    }

    _ = simulate(() => run_command("undo trip"))
    expect run_command("undo trip").exit_code == 0
    power_loss()
    if mishap is :image_leaves { trip.move_path("raw/DSC_1.NEF", "DSC_1.NEF") }

    expect snapshot() == untouched
  })
}

test "whatever fails, both sidecars gain the time" with scenarios {
  set_time_limit(300s)
  with_tool(() => {
    write_image("DSC_1.NEF", "09:00:00")
    write_file("trip/DSC_1.NEF.xmp", xmp_with("xmp:Rating='4'"))
    write_file("trip/DSC_1.xmp", xmp_with("tiff:Model='Z6'"))
    untouched = snapshot()
    _ = simulate(() => run_command(fix_nikon))
    expect succeed(fix_nikon).starts_with("Z6: ")
    expect_time("DSC_1", "2026-07-14T10:00+02:00")
    _ = succeed("undo trip")
    expect snapshot() == untouched
  })
}
