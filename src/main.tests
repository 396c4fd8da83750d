// These tests run the real main on a simulated machine.
import server/scenarios { CommandResult, run_command, write_file }
import ./samples { xmp_of, xmp_with }
import ./trip { errors, lines, shoot, shoot_trip }

fn with_tool(scene: fn()) { scenarios.run(main, autostart: false, scene) }

fn with_trip(scene: fn()) {
  with_tool(() => {
    shoot_trip()
    scene()
  })
}

test "status lists each camera" with scenarios {
  with_trip(() => {
    write_file("trip/._DSCF1.xmp", [0, 5, 0xff])
    write_file("trip/.trash/old.xmp", xmp_of("Leica", "2020-01-01T00:00"))
    write_file("trip/b/1.ORF.xmp", xmp_with("exif:DateTimeOriginal='2026:07:14 08:00:00.000'"))
    expect run_command("status trip") == CommandResult {
      stdout: lines([
        "Fuji: 3 pictures",
        "  first  2026-07-14T12:00:00  DSCF1",
        "  last   2026-07-16T12:00:20  DSCF3",
        "Canon: 2 pictures",
        "  first  2026-07-14T09:00:00  a/IMG_1",
        "  last   2026-07-15T23:30:00  a/IMG_2",
        "unnamed camera in ./b/: 1 picture",
        "  first  2026-07-14T08:00:00  b/1",
        "  last   2026-07-14T08:00:00  b/1",
      ]),
    }
  })
}

test "status names the files that it can't use" with scenarios {
  with_tool(() => {
    write_file("trip/lone.JPG", "preview")
    write_file("trip/notes.txt", "not a picture")
    write_file("trip/torn.xmp", "<x:xmpmeta>")
    shoot("twin", "Canon", "2026-07-14T09:00:00")
    write_file("trip/twin.JPG.xmp", xmp_of("Fuji", "2026-07-14T09:00:00"))
    expect run_command("status trip") == CommandResult {
      exit_code: 1,
      stdout: "no pictures with a capture time in a sidecar\n",
      stderr: errors([
        "lone.JPG: left alone, since no sidecar gives its capture time",
        "torn.xmp: left alone, since no sidecar gives its capture time",
        "twin: its sidecars name different cameras. If they're two pictures, rename one",
        "torn.xmp: it isn't well-formed XML, at byte 11",
      ]),
    }
  })
}

test "a missing folder and a wrong command line have their own exit codes" with scenarios {
  with_tool(() => {
    expect run_command("status nowhere")
      == CommandResult { exit_code: 3, stderr: errors(["nowhere: no such file or folder"]) }
    expect run_command("status").exit_code == 2
  })
}
