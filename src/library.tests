// What happens to the files when a run is interrupted, or isn't alone.
import sim
import server/scenarios {
  check_concurrent, main_host, power_loss, read_file, run_command, write_file,
}
import ./samples { xmp_of }
import ./trip { FileState, expect_time, move_path, pictures, shoot, snapshot, succeed, with_tool }
import ./images

const an_hour_on = "apply trip A=2026-07-14T10:00Z"
const with_drift = "apply trip A=2026-07-14T08:00Z b/B=2026-07-14T08:29:59Z"

fn with_two_pictures(scene: fn()) {
  with_tool(() => {
    shoot("A", "Canon", "2026-07-14T09:00:00")
    shoot("b/B", "Canon", "2026-07-14T09:30:00")
    scene()
  })
}

// Each is a command, and the one that ran before it.
table Work  | before: Str | command: Str {
  first     | "undo trip" | an_hour_on
  replacing | an_hour_on  | with_drift
  undoing   | an_hour_on  | "undo trip"
}

fn expect_whole(start: Map<Text, FileState>, end: Map<Text, FileState>) {
  now = snapshot()
  for path, file in start {
    expect now[path].text == file.text or now[path].text == end[path].text
  }
}

test "whatever fails, no file is damaged, and the work can be finished or undone" with scenarios {
  set_time_limit(300s)
  work = each(Work.all)
  recovery = each("resume trip", work.command, "undo trip")
  with_two_pictures(() => {
    untouched = snapshot()
    _ = succeed(work.command)
    finished = pictures()
    _ = succeed("undo trip")
    _ = succeed(work.before)
    start = pictures()

    outcome = simulate(() => run_command(work.command))
    expect_whole(start, finished)
    if outcome.exit_code == 0 { expect pictures() == finished }

    // There's nothing to resume if the failure came before the journal reached the disk.
    has_changed_files = pictures().any((path, file) => start.has(path) and start[path] != file)
    found_work = succeed(recovery) != "no pictures to change\n"
    has_begun = outcome.exit_code == 0 or has_changed_files or found_work
    power_loss()
    if recovery == "undo trip" {
      expect snapshot() == untouched
    } else {
      expect pictures() == if recovery == work.command or has_begun { finished } else { start }
    }

    _ = succeed("undo trip")
    expect snapshot() == untouched
  })
}

test "whatever fails, the work is finished though its pictures have moved" with scenarios {
  set_time_limit(300s)
  (before, command) = each(
    ("undo trip", "apply trip a/A=2026-07-14T10:00Z"),
    ("apply trip a/A=2026-07-14T10:00Z", "apply trip a/A=2026-07-14T08:00Z"),
    ("apply trip a/A=2026-07-14T10:00Z", "undo trip"),
  )
  with_tool(() => {
    shoot("a/A", "", "2026-07-14T09:00:00")
    untouched = snapshot()
    _ = succeed(command)
    finished = pictures()
    _ = succeed("undo trip")
    _ = succeed(before)
    start = pictures()

    _ = simulate(() => run_command(command))
    has_changed_files = pictures().any((path, file) => start.has(path) and start[path] != file)
    move_path("a", "b")
    found_work = succeed("resume trip") != "no pictures to change\n"
    move_path("b", "a")
    expect pictures() == if has_changed_files or found_work { finished } else { start }

    _ = succeed("undo trip")
    expect snapshot() == untouched
  })
}

test "two commands at once act as if one ran after the other" with scenarios {
  set_time_limit(300s)
  (first, second) = each(
    (an_hour_on, an_hour_on),
    (with_drift, "undo trip"),
    ("undo trip", with_drift),
    (with_drift, "status trip"),
    ("status trip", with_drift),
  )
  with_two_pictures(() => {
    _ = succeed("apply trip A=2026-07-14T05:00Z")
    check_concurrent(first, second)
  })
}

test "a command in a subfolder takes turns with one in the folder above" with scenarios {
  set_time_limit(300s)
  with_two_pictures(() => check_concurrent(an_hour_on, "apply trip/b B=2026-07-14T12:00Z"))
}

// Each has the same picture in it, or below it.
table Top | folder: Str | picture: Str {
  trip    | "trip"      | "b/c/C"
  day     | "trip/b"    | "c/C"
  card    | "trip/b/c"  | "C"
}

fn any_command(top: Top) -> Text {
  each(
    "apply {top.folder} {top.picture}=2026-07-14T1{Int(top)}:00Z",
    "undo {top.folder}",
    "status {top.folder}",
  )
}

test "any two commands that reach one picture take turns, whichever folders they're given"
    with scenarios {
  set_time_limit(300s)
  (one, other) = each((Top.trip, Top.card), (Top.card, Top.trip), (Top.day, Top.card))
  (first, second) = (any_command(one), any_command(other))
  with_tool(() => {
    shoot("b/c/C", "Canon", "2026-07-14T09:00:00")
    _ = succeed("apply trip b/c/C=2026-07-14T05:00Z")
    check_concurrent(first, second)
  })
}

test "a rating that an editor saves during a run is kept" with scenarios {
  set_time_limit(300s)
  with_tool(() => {
    shoot("A", "Canon", "2026-07-14T09:00:00")
    operation = each(1..=120)
    (_, saved) = sim.pause_at_file_operation(
      operation,
      1m,
      () => run_command(an_hour_on),
      _ => {
        text = read_file("trip/A.xmp") else panic("a sidecar is never missing")
        write_file("trip/A.xmp", text.replace("Rating=\"3\"", "Rating=\"5\""))
      },
    )
    if operation == 120 { expect saved is none }  // So no operation was left out.

    _ = succeed(an_hour_on)
    expect_time("A", "2026-07-14T10:00Z")
    expect saved is none or snapshot()["A.xmp"].text.contains("Rating=\"5\"")
  })
}

test "a capture time that an editor saves during a run isn't lost" with scenarios {
  set_time_limit(300s)
  with_tool(() => {
    shoot("A", "Canon", "2026-07-14T09:00:00")
    edited = "2026-07-20T15:00:00"
    operation = each(1..=120)
    (_, saved) = sim.pause_at_file_operation(
      operation,
      1m,
      () => run_command(an_hour_on),
      _ => write_file("trip/A.xmp", xmp_of("Canon", edited)),
    )
    if operation == 120 { expect saved is none }  // So no operation was left out.

    // If it was saved before the scan, it's the original that the correction starts from.
    found = sidecar.read(snapshot()["A.xmp"].text) else panic("it has a time")
    expect saved is none or "{found.note?.original else found.shown}" == edited
  })
}

test "a disk that can't swap two files works too" with scenarios {
  with_two_pictures(() => {
    main_host().edit_disk(disk => { disk.supports_swaps = false })
    untouched = snapshot()
    _ = succeed(an_hour_on)
    expect_time("b/B", "2026-07-14T10:30Z")
    _ = succeed("undo trip")
    expect snapshot() == untouched
  })
}

test "a sidecar that an editor saves during a run is neither replaced by a new one nor removed"
    with scenarios {
  set_time_limit(300s)
  (before, command) = each(("undo trip", an_hour_on), (an_hour_on, "undo trip"))
  with_tool(() => {
    trip.write_image("A.NEF", "09:00:00")
    _ = succeed(before)
    operation = each(1..=140)
    (first, saved) = sim.pause_at_file_operation(
      operation,
      1m,
      () => run_command(command),
      _ => write_file("trip/A.xmp", xmp_of("", "2026-07-14T09:00:00")),
    )
    if operation == 140 { expect saved is none }  // So no operation was left out.

    // One that's saved over the new sidecar may be given the corrected time, and has no record.
    second = run_command("undo trip")
    warning = trip.unrestored_warning(images.nikon, "1 picture")
    is_unrestored =
      snapshot().get("A.xmp")?.modified == samples.stamp_of("2026-07-14T10:00Z").file_time()
    expect second.exit_code == 0
      and (first.stderr + second.stderr).contains(warning) == is_unrestored
    expect saved is none or read_file("trip/A.xmp") == xmp_of("", "2026-07-14T09:00:00")
    expect snapshot().size == if saved is none { 1 } else { 2 }
  })
}

test "an editor's sidecar isn't lost if undo is killed just after it's saved" with scenarios {
  set_time_limit(300s)
  with_tool(() => {
    trip.write_image("A.NEF", "09:00:00")
    _ = succeed(an_hour_on)
    write_file("trip/A.xmp", snapshot()["A.xmp"].text + "<!-- mine -->")
    move_path("A.xmp", names.draft_of("A.xmp", 0))  // as far as that undo got

    expect run_command("undo trip").exit_code == 3
    _ = succeed("undo trip")
    expect snapshot().size == 2 and snapshot()["A.xmp"].text.ends_with("<!-- mine -->")
    expect sidecar.read(snapshot()["A.xmp"].text)?.shown == samples.stamp_of("2026-07-14T09:00")
  })
}
