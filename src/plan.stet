// Decides what a command has to do, or refuses it, without touching any file.
part jobs, operands, refusals

import system { FileTime }
import ./agenda { Agenda }
import ./album { Album, File, Picture }
import ./camera
import ./camera_names
import ./goal { Goal }
import ./history { History }
import ./journal { Journal, Known, KnownTimes, TrueTime, Work }
import ./names
import ./problem { Problem, Refused }
import ./recording
import ./stamp { Stamp }
import ./tracing

pub type Request =
  | apply(List<Operand>)
  | resume
  | undo(cameras: List<Text>)  // all of them, if it's empty

pub data Plan {
  goals: List<Goal>,  // for each picture that's unfinished in `during`
  during: Journal,    // to save before the first change
  after: Journal,     // to save after the last
  has_work: Bool,
  unnumbered: Map<Text, Int>,  // how many pictures are left alone for lack of a serial number
}

// Every command also finishes whatever an interrupted one left.
pub fn make(album: Album, saved: Journal, request: Request, discards_edits: Bool) -> Plan {
  // Each picture of a camera that's being corrected or undone goes by that camera's known times.
  claim if succeeds {
    every goal in result.goals {
      obeys_journal(goal, result.during.unfinished, result.during.corrections)
    }
  }

  claim if succeeds {
    every goal in result.goals { history.starts_from_original(goal.history) }
  }

  // No picture is touched while it has another shot's image, or corrected while it has two
  // cameras'. That's checked on every call.
  claim if succeeds {
    every goal in result.goals { is_one_shot(goal) }
  }

  // The journal that's saved first has a record for every picture that will be touched.
  claim if succeeds {
    every goal in result.goals { result.during.pictures.has(goal.history.picture.name) }
  }

  // The two pictures of each pair end with the same moment. That's checked on every call.
  claim if succeeds and request is :apply(operands) {
    traced = tracing.trace_all(album.pictures, saved.with_records_joined(album.pictures))
    every pair in resolve(operands, traced, agenda.left_by(saved, traced)) {
      ends_together(pair, result.goals)
    }
  }

  refuse_any(album.problems)
  joined = saved.with_records_joined(album.pictures)
  histories = tracing.trace_all(album.pictures, joined)
  earlier = agenda.left_by(saved, histories)

  found: List<Found> = if request is :apply(operands) {
    resolve(operands, histories, earlier)
  } else {
    []
  }

  asked = match request {
    :apply(_) => earlier.with_corrections(known_by_camera(found))
    :resume => copy earlier
    :undo(named) => earlier.with_undos(cameras_to_undo(named, earlier, histories))
  }

  goals = choose_goals(histories, asked, earlier, discards_edits)
  correcting = goals.filter(goal => goal.outcome is not :restored)
  refuse_second_cameras(correcting, histories)
  refuse_broken_pairs(found, goals)
  refuse_any(special_files(correcting) + shared_files(goals, histories))
  refuse_any(taken_names(correcting, album.folders))

  during = recording.journal_during(joined, asked, histories, goals)
  after = recording.journal_after(during, goals)
  Plan {
    goals,
    during,
    after,
    has_work: after != saved or goals.any(goal => not goal.is_met()),
    unnumbered: camera_names.count_unnumbered(histories, correcting),
  }
}

spec fn is_one_shot(goal: Goal) -> Bool {
  goal.history.misfiled.is_empty()
    and (goal.outcome is :restored or goal.history.second_camera.images.is_empty())
}

spec fn obeys_journal(goal: Goal, unfinished: Set<Text>, by_camera: Map<Text, KnownTimes>) -> Bool {
  name = goal.history.listed_camera()
  if not unfinished.has(name) { return true }
  known = by_camera.get(name) else return goal.outcome is :restored
  obeys_known_times(goal, known)
}

spec fn obeys_known_times(goal: Goal, known: [Known]) -> Bool {
  goal.outcome is :corrected(time) and every each in known {
    if known.size == 1 or each.original == goal.history.original {
      time.instant() == camera.shifted_like(each, goal.history.original)
    }
  }
}

fn cameras_to_undo(named: [Text], earlier: Agenda, histories: [History]) -> Set<Text> {
  var corrected = Set.of(earlier.corrections.keys()).union(earlier.unfinished)
  for each in histories {
    if undo_covers(each) { corrected.add(each.listed_camera()) }
  }

  numbered = camera_names.numbered_names(histories)
  unknown = named.filter(name => {
    not corrected.has(name)
      and not numbered.has(name)
      and not histories.any(each => each.listed_camera() == name)
  })

  refuse_any(unknown.map(name => Problem.unknown_camera(name)))
  if named.is_empty() { return corrected }
  corrected.intersection(camera_names.with_both_spellings(named, numbered))
}
