import server/scenarios { CommandResult, remove_file, run_command, write_file }
import ./full_disk { interrupt, padded }
import ./images { Shot, nikon }
import ./trip {
  errors, expect_time, fix_nikon, move_path, snapshot, succeed, with_nikon, write_image,
}

fn warning(path: Str, picture: Str = "DSC_1") -> Text {
  errors(["{path}: left alone, since it looks like an export of {picture}"])
}

test "an export is left alone, and a new shot of the same second is corrected" with scenarios {
  with_nikon(() => {
    _ = succeed("apply trip DSC_1=2026-07-14T07:00Z")
    _ = succeed(fix_nikon)
    path = each("out/DSC_1-Edit.TIF", "out/DSC_1.JPG", "DSC_1 (2).JPG")
    shot = each(Shot {}, Shot { serial: "" }, Shot { make: "", model: "", serial: "" })
    write_image(path, each("10:00:00", "07:00:00"), shot)
    write_image("DSC_5.NEF", "10:00:00", Shot { pixels: "new" })
    exported = snapshot()[path]
    expect run_command(fix_nikon) == CommandResult {
      stdout: "{nikon}: changed 1 of 3 pictures, shift +1:00:00\n",
      stderr: warning(path),
    }

    expect_time("DSC_5", "2026-07-14T11:00+02:00")
    expect run_command(each("status trip", "undo trip")).stderr == warning(path)
    expect snapshot()[path] == exported
  })
}

test "an image with another name, second or camera is a new shot" with scenarios {
  (path, time, serial) = each(
    ("Edit-DSC_1.TIF", "10:00:00", "6001"),
    ("DSC_1-Edit.TIF", each("09:00:00", "10:00:01", "10:30:00"), "6001"),
    ("DSC_1-Edit.TIF", "10:00:00", "7"),
  )
  with_nikon(() => {
    _ = succeed("apply trip DSC_1=2026-07-14T09:00Z")
    _ = succeed(fix_nikon)
    write_image(path, time, Shot { serial, pixels: "edited" })
    _ = succeed("apply trip {path}=2026-07-14T12:00Z")
  })
}

test "an export is known after its picture is renamed or deleted, or the journal is lost"
    with scenarios {
  with_nikon(() => {
    _ = succeed(fix_nikon)
    write_image("DSC_2-Edit.TIF", "10:30:00")
    (place, picture) = each(("best", "best"), (".away", "DSC_2"), ("DSC_2", "DSC_2"))
    if place == "DSC_2" {
      remove_file("trip/{names.journal}")
    } else {
      trip.move_files("DSC_2", place, [".NEF", ".xmp"])
    }

    expect run_command("status trip").stderr == warning("DSC_2-Edit.TIF", picture)
  })
}

test "a recorded picture isn't taken for an export, before it has a sidecar or after"
    with scenarios {
  with_nikon(() => {
    write_image("DSC_10.NEF", "10:00:00")
    write_file("trip/DSC_1.xmp", padded(""))
    untouched = snapshot()
    interrupt(fix_nikon)
    _ = succeed("resume trip")
    expect_time("DSC_10", "2026-07-14T11:00+02:00")

    remove_file("trip/DSC_10.xmp")
    _ = succeed("undo trip")
    expect snapshot() == untouched
  })
}

test "an export that was corrected beside its raw file isn't shifted, and gets its time back"
    with scenarios {
  with_nikon(() => {
    var untouched = snapshot()
    _ = succeed(fix_nikon)
    write_image("DSC_2.JPG", "10:30:00")
    untouched["best.JPG"] = snapshot()["DSC_2.JPG"]
    if each(false, true) { remove_file("trip/DSC_2.xmp") }

    _ = succeed(fix_nikon)
    expect_time("DSC_2", "2026-07-14T10:30:00.25+02:00")
    move_path("DSC_2.JPG", "best.JPG")
    expect run_command(fix_nikon).stderr == warning("best.JPG", "DSC_2")
    _ = succeed("undo trip")
    expect snapshot() == untouched
  })
}
