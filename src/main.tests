// These tests run the real main on a simulated machine.
import server/scenarios { CommandResult, read_file, run_command, write_file }
import ./full_disk { padded, run_on_disk }
import ./samples { xmp_of, xmp_with }
import ./trip {
  errors, expect_refusal, expect_time, fix_canon, fix_fuji, lines, pictures, shoot, snapshot,
  succeed, with_tool, with_trip,
}

test "status lists each camera" with scenarios {
  with_trip(() => {
    write_file("trip/._DSCF1.xmp", [0, 5, 0xff])
    write_file("trip/.trash/old.xmp", xmp_of("Leica", "2020-01-01T00:00"))
    write_file("trip/b/1.ORF.xmp", xmp_with("exif:DateTimeOriginal='2026:07:14 08:00:00.000'"))
    expect run_command("status trip") == CommandResult {
      stdout: lines([
        "Fuji: 3 pictures, not corrected",
        "  first  2026-07-14T12:00:00  DSCF1",
        "  last   2026-07-16T12:00:20  DSCF3",
        "Canon: 2 pictures, not corrected",
        "  first  2026-07-14T09:00:00  a/IMG_1",
        "  last   2026-07-15T23:30:00  a/IMG_2",
        "unnamed camera in ./b/: 1 picture, not corrected",
        "  first  2026-07-14T08:00:00  b/1",
        "  last   2026-07-14T08:00:00  b/1",
      ]),
    }
  })
}

test "status names the files that it can't use" with scenarios {
  with_tool(() => {
    write_file("trip/lone.JPG", "preview")
    write_file("trip/notes.txt", "not a picture")
    write_file("trip/torn.xmp", "<xmpmeta>")
    shoot("twin", "Canon", "2026-07-14T09:00:00")
    write_file("trip/twin.JPG.xmp", xmp_of("Fuji", "2026-07-14T09:00:00"))
    expect run_command("status trip") == CommandResult {
      exit_code: 1,
      stdout: "no pictures with a capture time\n",
      stderr: errors([
        "lone.JPG: left alone, since its capture time is unknown",
        "torn.xmp: left alone, since its capture time is unknown",
        "twin: its sidecars name different cameras. If they're two pictures, rename one",
        "torn.xmp: it isn't well-formed XML, at byte 9",
      ]),
    }
  })
}

test "a missing folder and a wrong command line have their own exit codes" with scenarios {
  with_tool(() => {
    expect run_command("status nowhere")
      == CommandResult { exit_code: 3, stderr: errors(["nowhere: no such file or folder"]) }
    expect run_command("status").exit_code == 2
  })
}

test "corrects a slow clock and a drifting one, and leaves the images' bytes alone" with scenarios {
  with_trip(() => {
    write_file("trip/DSCF2.CR3.xmp", xmp_with("exif:DateTimeOriginal='2026:07:15 12:00:10.000'"))
    before = snapshot()
    expect succeed("apply trip {fix_canon} {fix_fuji}") == lines([
      "Fuji: changed 3 of 3 pictures, shift -0:00:20 to +0:00:00",
      "Canon: changed 2 of 2 pictures, shift +1:00:00",
    ])
    expect_time("a/IMG_1", "2026-07-14T10:00:00+02:00")
    expect_time("a/IMG_2", "2026-07-16T00:30:00+02:00")
    expect_time("DSCF1", "2026-07-14T12:00:00+02:00")
    expect_time("DSCF2", "2026-07-15T12:00:00+02:00")
    expect_time("DSCF3", "2026-07-16T12:00:00+02:00")
    expect pictures().size == before.size
    for path, file in pictures() {
      expect path.ends_with(".xmp") or file.text == before[path].text
    }
  })
}

test "repeating a correction changes nothing" with scenarios {
  with_trip(() => {
    _ = succeed("apply trip {fix_canon}")
    before = snapshot()
    expect succeed("apply trip {fix_canon}") == "Canon: changed 0 of 2 pictures, shift +1:00:00\n"
    expect snapshot() == before
  })
}

test "a new correction replaces that camera's earlier one, and no other's" with scenarios {
  with_trip(() => {
    _ = succeed("apply trip {fix_canon} {fix_fuji}")
    _ = succeed("apply trip a/IMG_2=2026-07-15T23:00:00Z")
    expect_time("a/IMG_1", "2026-07-14T08:30:00Z")
    expect_time("DSCF2", "2026-07-15T12:00:00+02:00")
  })
}

test "a dry run shows the changes and makes none" with scenarios {
  with_trip(() => {
    before = snapshot()
    expect succeed("apply trip --dry-run {fix_canon}") == lines([
      "2026-07-14T09:00:00 -> 2026-07-14T10:00:00+02:00  a/IMG_1",
      "2026-07-15T23:30:00 -> 2026-07-16T00:30:00+02:00  a/IMG_2",
      "Canon: would change 2 of 2 pictures, shift +1:00:00",
    ])
    expect snapshot() == before
  })
}

test "reversing one camera's order is refused, and then no camera changes" with scenarios {
  with_trip(
    () => expect_refusal(
      "apply trip {fix_canon} DSCF1=2026-07-14T12:00Z DSCF2=2026-07-14T11:00Z",
      "Fuji: these times would not keep its shooting order: "
        + "DSCF1 (2026-07-14T12:00:00) at 2026-07-14T12:00:00+00:00, "
        + "and DSCF2 (2026-07-15T12:00:10) at 2026-07-14T11:00:00+00:00",
    )
  )
}

test "a damaged sidecar or journal is never overwritten" with scenarios {
  with_trip(() => {
    write_file("trip/DSCF1.xmp", "<")
    expect_refusal("apply trip {fix_canon}", "DSCF1.xmp: it isn't well-formed XML, at byte 1")
    write_file("trip/.shift-photo-times.json", "")
    expect_refusal(
      "apply trip {fix_canon}",
      ".shift-photo-times.json can't be read: must be JSON, but is empty",
    )
  })
}

test "status reports an unreadable sidecar before a damaged journal, and a change doesn't"
    with scenarios {
  with_trip(() => {
    write_file("trip/.shift-photo-times.json", "")
    trip.make_unreadable("DSCF1.xmp")
    expect run_command("status trip")
      == CommandResult { exit_code: 3, stderr: errors(["trip/DSCF1.xmp: access is denied"]) }
    expect run_command(each("apply trip {fix_canon}", "resume trip", "undo trip"))
      == CommandResult {
        exit_code: 1,
        stderr: errors([".shift-photo-times.json can't be read: must be JSON, but is empty"]),
      }
  })
}

test "a true time needs its offset from UTC" with scenarios {
  with_trip(() => {
    outcome = run_command("apply trip DSCF1=2026-07-14T12:00:00")
    expect outcome.exit_code == 2 and outcome.stderr.contains("with an offset from UTC")
  })
}

test "undo restores every byte and time, after any number of corrections" with scenarios {
  with_trip(() => {
    before = snapshot()
    _ = succeed("apply trip {fix_canon} {fix_fuji}")
    _ = succeed("apply trip a/IMG_2=2026-07-15T23:00:00Z")
    expect succeed("undo trip") == lines([
      "Fuji: changed 3 of 3 pictures, back to the original times",
      "Canon: changed 2 of 2 pictures, back to the original times",
    ])
    expect snapshot() == before
    expect succeed(each("undo trip", "resume trip")) == "no pictures to change\n"
    expect snapshot() == before
  })
}

test "one camera can be undone alone" with scenarios {
  with_trip(() => {
    _ = succeed("apply trip {fix_canon}")
    (only_canon, its_journal) = (pictures(), read_file("trip/.shift-photo-times.json"))
    _ = succeed("apply trip {fix_fuji}")
    expect_refusal("undo trip Fugi", "Fugi: no camera has this name. The status command lists them")
    _ = succeed("undo trip Fuji")
    expect pictures() == only_canon
    expect read_file("trip/.shift-photo-times.json") == its_journal
  })
}

test "a run that a full disk stops shows in the status, and resume finishes it" with scenarios {
  with_tool(() => {
    shoot("a/IMG_1", "Canon", "2026-07-14T09:00:00")
    write_file("trip/a/IMG_2.xmp", padded(xmp_of("Canon", "2026-07-14T09:05:00")))
    expect run_on_disk("apply trip {fix_canon}", is_full: true) == CommandResult {
      exit_code: 3,
      stderr: errors([
        "trip/a/IMG_2.xmp: the disk is full",
        "stopped partway. It's safe to run the command again, or to undo",
      ]),
    }

    expect succeed("status trip")
      .starts_with("Canon: 2 pictures, correction interrupted. The resume command finishes it\n")

    expect succeed("resume trip") == "Canon: changed 2 of 2 pictures, shift +1:00:00\n"
    expect succeed("status trip") == lines([
      "Canon: 2 pictures, 2 corrected",
      "  first  2026-07-14T10:00:00+02:00  a/IMG_1",
      "  last   2026-07-14T10:05:00+02:00  a/IMG_2",
      "  known  2026-07-14T10:00:00+02:00  a/IMG_1",
    ])
    expect pictures().size == 4
  })
}
