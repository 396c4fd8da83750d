// Decides what a command has to do, or refuses it, without touching any file.
part given, jobs

import system { FileTime }
import ./agenda { Agenda }
import ./album { Album, File, Picture }
import ./camera
import ./goal { Goal }
import ./history { History }
import ./journal { Journal, Known, KnownTimes, TrueTime, Work }
import ./names
import ./problem { Problem, Refused }
import ./recording
import ./serials
import ./stamp { Stamp }

pub type Request =
  | apply(List<Given>)
  | resume
  | undo(cameras: List<Text>)  // all of them, if it's empty

pub data Plan {
  goals: List<Goal>,  // for each picture that's unfinished in `during`
  during: Journal,    // to save before the first change
  after: Journal,     // to save after the last
  has_work: Bool,
  unnumbered: Map<Text, Int>,  // how many pictures are left alone for lack of a serial number
}

// Every command also finishes whatever an interrupted one left.
pub fn make(album: Album, saved: Journal, request: Request, discards_edits: Bool) -> Plan {
  // Each picture of a camera that's being corrected or undone goes by that camera's known times.
  claim if succeeds {
    every goal in result.goals {
      obeys_journal(goal, result.during.unfinished, result.during.corrections)
    }
  }

  claim if succeeds {
    every goal in result.goals { history.starts_from_original(goal.history) }
  }

  // No picture is touched while it has another shot's image, or corrected while it has two
  // cameras'. That's checked on every call.
  claim if succeeds {
    every goal in result.goals { is_one_shot(goal) }
  }

  // The journal that's saved first has a record for every picture that will be touched.
  claim if succeeds {
    every goal in result.goals { result.during.pictures.has(goal.history.picture.name) }
  }

  // The two pictures of each pair end with the same moment. That's checked on every call.
  claim if succeeds and request is :apply(given) {
    traced = history.trace_all(album.pictures, saved.with_records_joined(album.pictures))
    every pair in resolve(given, traced, agenda.left_by(saved, traced)) {
      ends_together(pair, result.goals)
    }
  }

  refuse_any(album.problems)
  joined = saved.with_records_joined(album.pictures)
  histories = history.trace_all(album.pictures, joined)
  earlier = agenda.left_by(saved, histories)

  found: List<Found> = if request is :apply(given) {
    resolve(given, histories, earlier)
  } else {
    []
  }

  asked = match request {
    :apply(_) => earlier.with_corrections(known_by_camera(found))
    :resume => earlier
    :undo(named) => earlier.with_undos(cameras_to_undo(named, earlier, histories))
  }

  goals = choose_goals(histories, asked, earlier, discards_edits)
  correcting = goals.filter(goal => goal.outcome is not :restored)
  refuse_clashes(correcting, histories)
  refuse_broken_pairs(found, goals)
  refuse_any(special_files(correcting) + shared_files(goals, histories))
  refuse_any(taken_names(correcting, album.folders))

  during = recording.journal_during(joined, asked, histories, goals)
  after = recording.journal_after(during, goals)
  Plan {
    goals,
    during,
    after,
    has_work: after != saved or goals.any(goal => not goal.is_met()),
    unnumbered: serials.left_alone(histories, correcting),
  }
}

spec fn is_one_shot(goal: Goal) -> Bool {
  goal.history.strangers.is_empty()
    and (goal.outcome is :restored or goal.history.clash.images.is_empty())
}

spec fn obeys_journal(goal: Goal, unfinished: Set<Text>, by_camera: Map<Text, KnownTimes>) -> Bool {
  name = goal.history.picture.camera
  if not unfinished.has(name) { return true }
  known = by_camera.get(name) else return goal.outcome is :restored
  obeys_known_times(goal, known)
}

spec fn obeys_known_times(goal: Goal, known: [Known]) -> Bool {
  goal.outcome is :corrected(time) and every each in known {
    if known.size == 1 or each.original == goal.history.original {
      time.instant() == camera.shifted_like(each, goal.history.original)
    }
  }
}

fn cameras_to_undo(named: [Text], earlier: Agenda, histories: [History]) -> Set<Text> {
  var corrected = Set.of(earlier.corrections.keys()).union(earlier.unfinished)
  for each in histories {
    if each.needs_undo() { corrected.add(each.picture.camera) }
  }

  // A camera may be named, or be in the journal, with its serial number or without.
  full_names = serials.full_names(histories)
  var wanted = Set.of(named)
  for model, camera in full_names {
    if wanted.has(model) or wanted.has(camera) { wanted.extend([model, camera]) }
  }

  unknown = named.filter(name => {
    not corrected.has(name)
      and not full_names.has(name)
      and not histories.any(each => each.picture.camera == name)
  })

  refuse_any(unknown.map(name => Problem.unknown_camera(name)))
  if named.is_empty() { corrected } else { corrected.intersection(wanted) }
}

fn refuse_any(problems: [Problem]) {
  if not problems.is_empty() { fail Refused { problems } }
}

fn refuse_other_shots(images: [Text]) {
  claim succeeds == images.is_empty()

  refuse_any(Set.of(images).map(image => Problem.other_shot(image)))
}

// A picture that has two cameras' images counts as only one's, or as neither's.
fn refuse_clashes(correcting: [Goal], histories: [History]) {
  claim if succeeds {
    every goal in correcting { goal.history.clash.images.is_empty() }
  }

  cameras = Set.of(correcting.map(goal => goal.history.picture.camera))
  listed = Set.of(histories.map(each => each.picture.camera))
  full_names = serials.full_names(histories)
  skipped = histories.filter(each => each.clash.cameras.any(name => {
    // The serial number may be only in that picture, or only in the others.
    cameras.has(full_names.get(name) else name)
      or (not listed.has(name) and cameras.any(camera => album.is_name_for(camera, name)))
  }))

  refuse_other_shots(
    correcting.flat_map(goal => goal.history.clash.images)
      + skipped.flat_map(each => each.clash.images)
  )
}

fn refuse_doubtful(histories: [History], discards_edits: Bool) {
  claim if succeeds {
    every each in histories { each.strangers.is_empty() }
  }

  refuse_other_shots(histories.flat_map(each => each.strangers))
  refuse_any(histories.filter_map(each => {
    if each.is_ambiguous() { return Problem.two_times(each.picture.name) }
    if each.was_edited() and not discards_edits { return Problem.edited(each.picture.name) }
    none
  }))
}

// Finds the links and special files, which can't be given their picture's time.
fn special_files(correcting: [Goal]) -> List<Problem> {
  correcting.flat_map(goal => {
    special = goal.history.picture.files.filter(file => file.stat.kind is not :file)
    special.map(file => Problem.not_a_file(file.path))
  })
}

fn taken_names(correcting: [Goal], folders: Set<Text>) -> List<Problem> {
  wanted = correcting.filter_map(goal => goal.new_sidecar())
  wanted.filter(path => folders.has(path)).map(path => Problem.name_taken(path))
}

// The time that a file has to end with, and whether that's a corrected picture's.
data Ending { file: read File, modified: FileTime, is_corrected: Bool }

// Finds the hard links that would part a corrected picture's file from its time, or would give that
// time to another picture, whether or not the command is about both.
fn shared_files(goals: [Goal], histories: [History]) -> List<Problem> {
  var endings = List<Ending>()
  for goal in goals {
    is_corrected = goal.outcome is not :restored
    for file in goal.history.picture.files {
      if goal.removes(file.path) { continue }
      endings.push(Ending { file, modified: goal.modified_time(file), is_corrected })
    }
  }

  planned = Set.of(goals.map(goal => goal.history.picture.name))
  for each in histories {
    if planned.has(each.picture.name) { continue }
    for file in each.picture.files {
      endings.push(Ending {
        file,
        modified: file.stat.modified,
        is_corrected: each.was_corrected(),
      })
    }
  }

  var first_corrected = Map<(Int, Int), Int>()
  for at, each in endings {
    if each.is_corrected { _ = first_corrected.get_or_insert(each.file.identity(), at) }
  }

  endings.filter_map(each => {
    other = endings[try first_corrected.get(each.file.identity())]
    if other.modified == each.modified { return none }
    paths = [other.file.path, each.file.path].sorted()
    Problem.same_file(paths[0], paths[1])
  })
}
