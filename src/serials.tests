// Cameras whose serial number only some pictures give.
import server/scenarios { CommandResult, run_command, write_file }
import ./full_disk { padded, run_on_disk }
import ./trip {
  errors, expect_refusal, expect_time, fix_picture_1, lines, shoot, snapshot, succeed, with_tool,
  write_sidecar,
}
import ./names

// Picture 1 was shot at 09:00, and the others follow ten minutes apart.
fn with_cameras(cameras: [Str], scene: fn()) {
  with_tool(() => {
    for at, camera in cameras { shoot("{at + 1}", camera, "2026-07-14T09:{at}0:00") }
    scene()
  })
}

fn add_number(name: Str, serial: Str = "123") {
  number = " aux:SerialNumber=\"{serial}\""
  text = snapshot()["{name}.xmp"].text.replace(number, "")
  write_file("trip/{name}.xmp", text.replace(" xmp:Rating", "{number} xmp:Rating"))
}

test "pictures of one model are one camera, which is shown with its number" with scenarios {
  with_cameras(["R6", "R6 #123", "R6"], () => {
    untouched = snapshot()
    expect succeed(fix_picture_1) == "R6 #123: changed 3 of 3 pictures, shift +1:00:00\n"
    expect succeed("undo trip \"{each("R6", "R6 #123")}\"")
      == "R6 #123: changed 3 of 3 pictures, back to the original times\n"
    expect snapshot() == untouched
  })
}

test "a correction is still listed, replaced and undone once an editor adds the number"
    with scenarios {
  with_cameras(["R6", "R6", "R6"], () => {
    _ = succeed(fix_picture_1)
    add_number("2")
    expect succeed("status trip") == lines([
      "R6 #123: 3 pictures, 3 corrected",
      "  first  2026-07-14T10:00:00+02:00  1",
      "  last   2026-07-14T10:20:00+02:00  3",
      "  known  2026-07-14T10:00:00+02:00  1",
    ])

    if each(false, true) {
      _ = succeed("apply trip 1=2026-07-14T12:00Z")
      expect_time("2", "2026-07-14T12:10Z")
    }

    expect succeed("undo trip \"{each("R6", "R6 #123")}\"").contains("changed 3 of 3")
    expect not snapshot().has(names.journal)
  })
}

test "with two numbers, correcting either warns of the uncorrected pictures that have none"
    with scenarios {
  with_cameras(["R6 #123", "R6 #456", "R6", "R6", "R5"], () => {
    warning = errors(["R6: 2 pictures with no serial number left alone"])
    expect run_command("{fix_picture_1} 2=2026-07-14T12:00Z --dry-run").stderr == warning
    expect run_command(fix_picture_1) == CommandResult {
      stdout: "R6 #123: changed 1 of 1 picture, shift +1:00:00\n",
      stderr: warning,
    }

    expect succeed("undo trip R6") == "no pictures to change\n"
    _ = succeed("apply trip 5=2026-07-14T12:00Z")

    _ = succeed("{fix_picture_1} 3=2026-07-14T12:00Z")
    _ = succeed(fix_picture_1)
    shoot("6", "R6", "2026-07-14T17:00:00")
    expect run_command(fix_picture_1).stderr
      == errors(["R6: 1 picture with no serial number left alone"])
    _ = succeed("undo trip")
  })
}

test "a picture stays with the camera that it was corrected with when a second number turns up"
    with scenarios {
  with_cameras(["R6", "R6 #123"], () => {
    _ = succeed(fix_picture_1)
    shoot("3", "R6 #456", "2026-07-14T17:00:00")
    _ = succeed(each("status trip", "apply trip 3=2026-07-14T18:00Z"))
    expect succeed("apply trip 2=2026-07-14T12:10Z")
      == "R6 #123: changed 2 of 2 pictures, shift +3:00:00\n"
    expect_refusal("undo trip R6", "R6: no camera has this name. The status command lists them")
  })
}

test "a picture that was corrected with one serial number keeps its past when it gains another"
    with scenarios {
  with_cameras(["R6", "R6 #123"], () => {
    untouched = snapshot()["1.CR3"]
    _ = succeed(fix_picture_1)
    if each(false, true) { write_sidecar("1", "10:00:00", "R6") }
    add_number("1", "456")
    expect succeed("undo trip \"R6 #456\"")
      == "R6 #456: changed 1 of 1 picture, back to the original times\n"
    expect snapshot()["1.CR3"] == untouched
  })
}

test "a number alone, or a # in a folder's name, joins no cameras" with scenarios {
  with_cameras(["", " #123"], () => {
    shoot(" #1/3", "", "2026-07-14T17:00:00")
    expect succeed(fix_picture_1)
      == "unnamed camera in ./: changed 1 of 1 picture, shift +1:00:00\n"
  })
}

table Command     | arguments: Str {
  resume          | "resume trip"
  correct_by_one  | "apply trip 1=2026-07-14T12:00Z"
  correct_by_both | "apply trip 1=2026-07-14T07:00Z 2=2026-07-14T07:20Z"
  correct_other   | "apply trip other=2026-07-14T15:00Z"
  pair_other      | "apply trip other=2"
  undo_by_model   | "undo trip R6"
  undo            | "undo trip"
}

type Choice = Int where 0 <= it <= 3
type Step = run(Command, is_interrupted: Bool) | gain_number(Choice) | add_picture(has_number: Bool)
type Steps = List<Step> where it.size <= 7

// What the commands print, with the number left out. `usual` is the name in a new sidecar.
fn results_of(steps: [Step], usual: Str) -> List<CommandResult> {
  var results = List<CommandResult>()
  with_cameras([usual, usual], () => {
    shoot("other", "R5", "2026-07-14T09:00:00")

    write_file("trip/1.xmp", padded(snapshot()["1.xmp"].text))
    var count = 2
    for step in steps + [Step.run(:undo, false)] {
      match step {
        :run(command, is_interrupted) =>
          results.push(run_on_disk(command.arguments, is_full: is_interrupted))
        :gain_number(choice) => add_number("{choice % count + 1}")
        :add_picture(has_number) => {
          shoot(
            "{count + 1}",
            if has_number { "R6 #123" } else { usual },
            "2026-07-15T0{count}:00:00",
          )
          count += 1
        }
      }

      results.push(run_command("status trip"))
    }

    expect not snapshot().has(names.journal)
  })

  results.map(result => CommandResult { ..result, stdout: result.stdout.replace(" #123", "") })
}

test "every command does what it would if all of the camera's pictures gave its number" (
  is_interrupted: Bool,
  steps: Steps,
) with scenarios {
  set_time_limit(300s)
  all = [Step.run(:correct_by_one, is_interrupted)] + steps
  expect results_of(all, "R6") == results_of(all, "R6 #123")
}
