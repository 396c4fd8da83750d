// Corrected pictures whose sidecars an editor has left without a serial number, or with no camera.
import server/scenarios { CommandResult, run_command, write_file }
import ./full_disk { padded, run_on_disk }
import ./samples { xmp_with }
import ./trip { expect_time, fix_picture_1, lines, succeed, with_r6, write_sidecar }

// With only one number, an R6 that has none would be the same camera anyway.
fn shoot_with_second_body() { trip.shoot("0", "R6 #456", "2026-07-14T08:00:00") }

test "a picture that loses its camera's name stays with that camera until it's undone"
    with scenarios {
  (camera, listed_as) = each(("R6", "R6"), ("", "unnamed camera in ./"))
  with_r6(() => {
    shoot_with_second_body()
    _ = succeed(fix_picture_1)
    write_sidecar("2", "10:30:00+02:00", camera)
    expect succeed("apply trip 1=2026-07-14T11:00+02:00")
      == "R6 #123: changed 2 of 2 pictures, shift +2:00:00\n"
    expect_time("2", "2026-07-14T11:30+02:00")

    _ = succeed("undo trip \"R6 #123\"")
    expect succeed("status trip").ends_with(lines([
      "{listed_as}: 1 picture, not corrected",
      "  first  2026-07-14T09:30:00  2",
      "  last   2026-07-14T09:30:00  2",
    ]))
  })
}

test "a picture that loses just its make or its model stays with its camera" with scenarios {
  camera = `tiff:Make="SONY" tiff:Model="ILCE-7" aux:SerialNumber="1"`
  rest = camera
    .replace(each(`tiff:Make="SONY"`, `tiff:Model="ILCE-7"`), "")
    .replace(each("nothing", `aux:SerialNumber="1"`), "")
  with_r6(() => {
    write_named("1", camera, "09:00")
    write_named("2", camera, "09:30")
    _ = succeed(fix_picture_1)
    write_named("2", rest, "10:30")
    expect succeed("apply trip 1=2026-07-14T11:00+02:00")
      == "SONY ILCE-7 #1: changed 2 of 2 pictures, shift +2:00:00\n"
    expect_time("2", "2026-07-14T11:30+02:00")
  })
}

fn write_named(name: Str, camera: Str, time: Str) {
  write_file("trip/{name}.xmp", xmp_with("{camera} exif:DateTimeOriginal='2026-07-14T{time}'"))
}

table Loss | attributes: Str {
  serial   | ` aux:SerialNumber="123"`
  camera   | `tiff:Model="R6" aux:SerialNumber="123"`
}

table Command     | arguments: Str {
  status          | "status trip"
  resume          | "resume trip"
  correct_by_one  | "apply trip 1=2026-07-14T12:00Z"
  correct_by_two  | "apply trip 2=2026-07-14T07:00Z"
  correct_by_both | "apply trip 1=2026-07-14T12:00Z 2=2026-07-14T12:10Z"
  reverse_order   | "apply trip 1=2026-07-14T12:00Z 2=2026-07-14T11:00Z"
  correct_others  | "apply trip plain=2026-07-14T15:00Z scan=2026-07-14T16:00Z"
  undo_others     | "undo trip R6 \"unnamed camera in ./\""
  preview_undo    | "undo trip --dry-run"
}

data Run { command: Command, is_interrupted: Bool }
type Runs = List<Run> where it.size <= 5

// Returns what the commands print. `loss` is what picture 2 loses once it's corrected.
fn results_of(runs: [Run], loss: Loss?, keeps_note: Bool) -> List<CommandResult> {
  var results = List<CommandResult>()
  with_r6(() => {
    shoot_with_second_body()
    trip.shoot("plain", "R6", "2026-07-14T09:30:00")
    trip.shoot("scan", "", "2026-07-14T10:30:00")
    expect run_command(fix_picture_1) == CommandResult {
      stdout: "R6 #123: changed 2 of 2 pictures, shift +1:00:00\n",
      stderr: trip.errors(["R6: 1 picture with no serial number left alone"]),
    }

    if not keeps_note { write_sidecar("2", "10:30:00") }

    var text = trip.snapshot()["2.xmp"].text
    if loss is some(lost) { text = text.replace(lost.attributes, "") }

    write_file("trip/2.xmp", padded(text))

    for run in runs {
      results.push(run_on_disk(run.command.arguments, is_full: run.is_interrupted))
    }

    for last in ["status trip", "undo trip \"R6 #123\""] { results.push(run_command(last)) }
  })

  results
}

test "every command does and says the same after a picture loses its camera's name" (
  runs: Runs,
  loss: Loss,
  keeps_note: Bool,
) with scenarios {
  set_time_limit(300s)
  expect results_of(runs, loss, keeps_note) == results_of(runs, none, keeps_note)
}

test "a copy, a new picture and one that has lost its camera are corrected together"
    with scenarios {
  with_r6(() => {
    expect succeed(fix_picture_1) == "R6 #123: changed 2 of 2 pictures, shift +1:00:00\n"
    for (path, contents) in [
      ("best.CR3", "raw number two"),
      ("9.CR3", "raw new"),
      ("9.JPG", "jpg9"),
    ] {
      write_file("trip/{path}", contents)
    }

    write_sidecar("best", "10:30:00+02:00")
    write_sidecar("9", "10:00:00")
    expect succeed("{fix_picture_1} --dry-run") == lines([
      "2026-07-14T10:00:00 -> 2026-07-14T11:00:00+02:00  9",
      "2026-07-14T10:30:00+02:00 -> 2026-07-14T10:30:00+02:00  best",
      "R6 #123: would change 2 of 4 pictures, shift +1:00:00",
    ])

    write_sidecar("2", "10:30:00+02:00", "R6")
    expect succeed("apply trip 1=2026-07-14T11:00+02:00")
      == "R6 #123: changed 4 of 4 pictures, shift +2:00:00\n"

    write_sidecar("9", "12:00:00+02:00", "")
    expect succeed("status trip") == lines([
      "R6 #123: 4 pictures, 4 corrected",
      "  first  2026-07-14T11:00:00+02:00  1",
      "  last   2026-07-14T12:00:00+02:00  9",
      "  known  2026-07-14T11:00:00+02:00  1",
    ])
  })
}
