// Compares the whole program with a plain model, while the photographer works on the folder too.
import server/scenarios { run_command, write_file }
import ./samples { xmp_of }
import ./trip { backdate, expect_time, files_of, move_files, shoot, snapshot, succeed, with_tool }

type Hour = Int where 8 <= it <= 11
type Choice = Int where 0 <= it <= 5
type Folder = a | b | c

table Camera | model: Str {
  canon      | "Canon"
  fuji       | "Fuji"
  sony       | "Sony"  // It writes no previews, and its raw files are all one size.
  unnamed    | ""
}

// The later pictures are chosen from those of the first one's camera.
type KnownHours = List<(Choice, Hour)> where 2 <= it.size <= 3

type Step =
  | correct(known: Choice, truth: Hour)
  | correct_drift(KnownHours)
  | pair(Choice, other: Choice)
  | pair_and_correct(Choice, other: Choice, known: Choice, truth: Hour)
  | undo
  | undo_camera(Choice)
  | add_picture(Hour, Folder, Camera)
  | rename(Choice)
  | move(Choice, Folder)
  | move_all(from: Folder, to: Folder)
  | trade_places(Choice, Choice)
  | drop_note(Choice, drops_offset: Bool)  // as an editor may, when it rewrites the sidecar

type Steps = List<Step> where it.size <= 8

// With so few hours, a new picture often shows the time that another was corrected to.
data Shot {
  folder: Folder,
  stem: Text,
  suffixes: List<Text>,
  model: Text,    // empty if its sidecar names no camera
  original: Int,  // in minutes, as is `corrected`
  corrected: Int? = none,
  as_left: List<trip.FileState>? = none,  // by an editor, if no command has covered it since
  lacks_offset: Bool = false,
  untouched: List<trip.FileState>,
}

fn Shot.name(self) -> Text { "{@folder.name}/{@stem}" }

fn Shot.files(self) -> List<trip.FileState> { files_of(@name(), @suffixes) }

fn Shot.camera(self) -> Text {
  if @model.is_empty() { "unnamed camera in ./{@folder.name}/" } else { @model }
}

fn Shot.settle(edit self, corrected: Int?) {
  (@corrected, @as_left, @lacks_offset) = (corrected, none, false)
}

fn Shot.move_to(edit self, folder: Folder, stem: Str) {
  from = @name()
  (@folder, @stem) = (folder, stem)
  if from != @name() { move_files(from, @name(), @suffixes) }
}

fn at_minute(minute: Int) -> Text {
  "2026-07-14T{(minute / 60).zero_pad(2)}:{(minute % 60).zero_pad(2)}:00+02:00"
}

data KnownShift { original: Int, shift: Int }

// The shift changes evenly between known pictures, and beyond them for as long again as they span.
fn shift_at(original: Int, known: [KnownShift]) -> Int {
  var sorted = known.sorted_by(each => each.original)
  sorted.dedup()
  if sorted.size == 1 { return sorted[0].shift }

  var from = sorted[0], to = sorted[sorted.size - 1]
  for at in 1..sorted.size {
    if sorted[at - 1].original <= original <= sorted[at].original {
      (from, to) = (sorted[at - 1], sorted[at])
    }
  }

  span = to.original - from.original
  from.shift + (to.shift - from.shift) * (original - from.original).clamp(-span, 2 * span) / span
}

fn correct(edit shots: List<Shot>, hours: [(Choice, Hour)]) {
  first = shots[hours[0].0 % shots.size]
  its_shots = shots.filter(shot => shot.camera() == first.camera())
  var command = "apply trip", known = List<KnownShift>()
  for at, (choice, hour) in hours {
    shot = if at == 0 { first } else { its_shots[choice % its_shots.size] }
    command.add(" {shot.name()}={at_minute(hour * 60)}")
    known.push(KnownShift { original: shot.original, shift: hour * 60 - shot.original })
  }

  keeps_order = known.all(a => {
    known.all(b => (a.original < b.original) == (a.original + a.shift < b.original + b.shift))
  })

  if not keeps_order {
    before = snapshot()
    outcome = run_command(command)
    expect outcome.exit_code == 1 and outcome.stderr.contains("would not keep its shooting order")
    expect snapshot() == before
    return
  }

  _ = succeed(command)
  for edit shot in shots {
    if shot.camera() == first.camera() {
      shot.settle(shot.original + shift_at(shot.original, known))
    }
  }
}

// `typed` is for the same command to correct some other camera, which may be the other picture's.
fn pair(edit shots: List<Shot>, choice: Choice, other_choice: Choice, typed: (Choice, Hour)?) {
  shot = shots[choice % shots.size]
  var command = "apply trip {shot.name()}={shots[other_choice % shots.size].name()}"
  var after = copy shots
  if typed is some((at, hour)) and shots[at % shots.size].camera() != shot.camera() {
    command.add(" {shots[at % shots.size].name()}={at_minute(hour * 60)}")
    shift_camera(edit after, shots[at % shots.size], hour * 60)
  }

  other = after[other_choice % shots.size]
  if reason_to_refuse(shot, other, after) is some(reason) {
    before = snapshot()
    outcome = run_command(command)
    expect outcome.exit_code == 1 and outcome.stderr.contains(reason)
    expect snapshot() == before
    return
  }

  _ = succeed(command)
  shift_camera(edit after, shot, other.corrected else other.original)
  shots = after
}

fn reason_to_refuse(shot: Shot, other: Shot, shots: [Shot]) -> Text? {
  if other.lacks_offset { return "has no offset" }
  if other.camera() == shot.camera() {
    is_sound = other.original == shot.original and other.corrected is none
    return if is_sound { none } else { "can't take its time" }
  }

  has_wrong_clock =
    shots.any(each => each.camera() == other.camera() and each.corrected is not none)
  if has_wrong_clock and other.corrected is none { "it isn't corrected" } else { none }
}

fn shift_camera(edit shots: List<Shot>, known: Shot, truth: Int) {
  for edit shot in shots {
    if shot.camera() == known.camera() { shot.settle(shot.original + truth - known.original) }
  }
}

// Each has a longer name than the last, so that their images differ in size as most real ones do.
fn add_shot(edit shots: List<Shot>, hour: Int, folder: Folder, camera: Camera) {
  (model, original) = (camera.model, hour * 60)
  stem = "P".repeat(shots.size + 1)
  name = "{folder.name}/{stem}"
  if camera is :sony {
    // Two of one second and one size may get each other's modification times, as NOTES.md says.
    if shots.any(shot => shot.model == model and shot.original == original) { return }
    write_file("trip/{name}.CR3", name.pad_end(100))
    write_file("trip/{name}.xmp", xmp_of(model, at_minute(original)))
  } else {
    shoot(name, model, at_minute(original))
  }

  suffixes = if camera is :sony { trip.raw_only } else { trip.usual_suffixes }
  backdate(name, shots.size, suffixes)
  shots.push(Shot { folder, stem, suffixes, model, original, untouched: files_of(name, suffixes) })
}

fn take_step(edit shots: List<Shot>, step: Step) {
  match step {
    :correct(choice, truth) => correct(edit shots, [(choice, truth)])
    :correct_drift(hours) => correct(edit shots, hours)
    :pair(choice, other) => pair(edit shots, choice, other, none)
    :pair_and_correct(choice, other, known, truth) =>
      pair(edit shots, choice, other, (known, truth))
    :undo => {
      _ = succeed("undo trip")
      for edit shot in shots { shot.settle(none) }
    }
    :undo_camera(choice) => {
      camera = shots[choice % shots.size].camera()
      _ = succeed("undo trip \"{camera}\"")
      for edit shot in shots {
        if shot.camera() == camera { shot.settle(none) }
      }
    }
    :add_picture(hour, folder, camera) => add_shot(edit shots, hour, folder, camera)
    :rename(choice) => {
      edit shot = shots[choice % shots.size]
      shot.move_to(shot.folder, "{shot.stem}x")
    }
    :move(choice, folder) => {
      edit shot = shots[choice % shots.size]
      shot.move_to(folder, shot.stem)
    }
    :move_all(from, to) => for edit shot in shots {
      if shot.folder == from { shot.move_to(to, shot.stem) }
    }
    :trade_places(one, other) => {
      (first, second) = (shots[one % shots.size], shots[other % shots.size])
      shots[one % shots.size].move_to(:a, "aside")
      shots[other % shots.size].move_to(first.folder, first.stem)
      shots[one % shots.size].move_to(second.folder, second.stem)
    }
    :drop_note(choice, drops_offset) => {
      edit shot = shots[choice % shots.size]
      minute = shot.corrected else return

      // Undo leaves a time alone if it's already the original, so that one keeps its spelling.
      offset = if drops_offset and minute != shot.original { "" } else { "+02:00" }
      time = at_minute(minute).replace("+02:00", offset)
      write_file("trip/{shot.name()}.xmp", xmp_of(shot.model, time))
      (shot.as_left, shot.lacks_offset) = (shot.files(), offset.is_empty())
    }
  }
}

fn check_steps(first_shots: [(Hour, Folder, Camera)], steps: [Step]) {
  with_tool(() => {
    var shots = List<Shot>()
    for (hour, folder, camera) in first_shots { add_shot(edit shots, hour, folder, camera) }
    for step in steps + [Step.correct(1, 8), Step.correct(2, 8), Step.undo] {
      take_step(edit shots, step)
      is_command = step is :correct(_, _) | :correct_drift(_) | :undo | :undo_camera(_)
        or step is :pair(_, _) | :pair_and_correct(_, _, _, _)
      if not is_command { continue }

      for shot in shots {
        if shot.as_left is some(files) {
          expect shot.files() == files
        } else if shot.corrected is some(minute) {
          expect_time(shot.name(), at_minute(minute))
        } else {
          expect shot.files() == shot.untouched
        }
      }

      if shots.all(shot => shot.corrected is none) {
        expect snapshot().size == shots.sum(shot => shot.suffixes.size)
      }
    }
  })
}

const mixed_shots: List<(Hour, Folder, Camera)> = [
  (9, :a, :canon),
  (10, :a, :canon),
  (9, :a, :unnamed),
  (9, :b, :unnamed),
  (10, :a, :fuji),
  (11, :b, :canon),
]

test "each picture is its original plus the latest shift, or else just as it was" (steps: Steps)
    with scenarios {
  set_time_limit(300s)
  check_steps(mixed_shots, [Step.correct(0, 10), Step.correct(2, 10), Step.correct(3, 11)] + steps)
}

// Most generated drift is refused, so this tries each kind that isn't.
test "drift is followed between the known pictures and beyond them" with scenarios {
  hours: KnownHours =
    each([(0, 8), (5, 11)], [(5, 10), (0, 9)], [(1, 8), (5, 10)], [(5, 11), (0, 8), (1, 10)])
  check_steps(mixed_shots, [
    :add_picture(8, :c, :canon),
    :correct_drift(hours),
    :drop_note(1, true),
    :rename(1),
    :correct_drift(hours),
  ])
}

test "any two pictures can be tried as a pair" with scenarios {
  check_steps(mixed_shots, [
    :correct(0, 10),
    :drop_note(1, true),
    :pair(each(0, 2), each(0..6)),
    :pair_and_correct(4, 1, 5, 8),
  ])
}

test "a pair follows the model once corrected and uncorrected pictures share a folder"
    with scenarios {
  set_time_limit(120s)
  check_steps(mixed_shots, [
    :correct(each(2, 3), 10),
    :move(3, :a),
    :pair(each(0, 2, 3), each(0..6)),
  ])
}

fn check_one_size(steps: [Step]) {
  check_steps([(8, :a, :sony), (9, :a, :sony)], [Step.correct(0, 9)] + steps)
}

test "pictures follow the model though their raw files are all one size" (steps: Steps)
    with scenarios {
  set_time_limit(300s)
  check_one_size(steps)
}

test "among raw files of one size, a picture isn't taken for the one that had its name and time"
    with scenarios {
  check_one_size([:correct(0, 8), :trade_places(1, 0), :drop_note(1, false)])
}
