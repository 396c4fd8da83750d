// The lines that the commands print.
import ./agenda { Agenda }
import ./album { Album, Picture }
import ./goal { Goal }
import ./history { History }
import ./journal { Journal }
import ./tracing

pub fn status(album: Album, journal: Journal) -> List<Text> {
  var lines = List<Text>()
  histories = tracing.trace_all(album.pictures, journal)
  earlier = agenda.left_by(journal, histories)
  for camera, taken in histories.group_by(each => each.listed_camera()) {
    in_order = List.filled_by(taken.size, at => at).sorted_by(at => taken[at].original.instant())
    total = taken.size.with_noun("picture", "pictures")
    lines.push("{camera}: {total}, {progress(camera, taken, earlier)}")
    lines.push("  first  {with_time(taken[in_order[0]].picture)}")
    lines.push("  last   {with_time(taken[in_order[taken.size - 1]].picture)}")
    known_times = earlier.corrections.get(camera) else continue
    for known in known_times { lines.push("  known  {known.truth}  {known.picture}") }
  }

  if lines.is_empty() { ["no pictures with a capture time"] } else { lines }
}

fn progress(camera: Str, histories: [History], earlier: Agenda) -> Text {
  from_elsewhere = histories.filter_map(each => {
    record = try each.record
    pending = record.pending else return interrupted_work(record.listed_camera(), earlier)
    if pending is :restored { "undo" } else { "correction" }
  })

  if (interrupted_work(camera, earlier) else from_elsewhere.first()) is some(work) {
    return "{work} interrupted. The resume command finishes it"
  }

  corrected = histories.count(each => each.counts_as_corrected())
  if corrected == 0 { "not corrected" } else { "{corrected.with_commas()} corrected" }
}

fn interrupted_work(camera: Str, earlier: Agenda) -> Text? {
  match try earlier.work_on(camera) {
    :correction(_) => "correction"
    :undo => "undo"
  }
}

fn with_time(picture: Picture) -> Text { "{picture.shown()}  {picture.name}" }

pub fn warnings(album: Album) -> List<Text> {
  album.undated.map(path => "{path}: left alone, since its capture time is unknown")
    + album.exports.map(
      (path, picture) => "{path}: left alone, since it looks like an export of {picture}"
    )
}

pub fn unnumbered(counts: Map<Text, Int>) -> List<Text> {
  counts.map((model, count) => {
    "{model}: {count.with_noun("picture", "pictures")} with no serial number left alone"
  })
}

// A line for each camera that's undone without getting all of its modification times back.
pub fn unrestored(goals: [Goal]) -> List<Text> {
  var counts = Map<Text, Int>()
  for goal in goals {
    if goal.outcome is :restored and goal.history.lacks_times() {
      counts.increment(goal.history.listed_camera())
    }
  }

  counts.map((camera, count) => {
    "{camera}: modification times not restored for {count.with_noun("picture", "pictures")}. "
      + "If they were corrected from another folder, run undo there"
  })
}

// A line for each picture that would change.
pub fn preview(goals: [Goal]) -> List<Text> {
  goals.filter(goal => not goal.is_met()).map(goal => {
    picture = goal.history.picture
    "{picture.shown()} -> {goal.time()}  {picture.name}{sidecar_remark(goal)}"
  })
}

fn sidecar_remark(goal: Goal) -> Text {
  if goal.new_sidecar() is not none { return "  (new sidecar)" }
  if goal.history.picture.files.any(file => goal.removes(file.path)) {
    "  (sidecar removed)"
  } else {
    ""
  }
}

// A line for each camera. `verb` is for the pictures that didn't meet their goals.
pub fn summary(goals: [Goal], verb: Str) -> List<Text> {
  var lines = List<Text>()
  for camera, its_goals in goals.group_by(goal => goal.history.listed_camera()) {
    changed = its_goals.count(goal => not goal.is_met())
    total = its_goals.size.with_noun("picture", "pictures")
    lines.push("{camera}: {verb} {changed.with_commas()} of {total}, {describe(its_goals)}")
  }

  if lines.is_empty() { ["no pictures to change"] } else { lines }
}

fn describe(goals: [Goal]) -> Text {
  if goals[0].outcome is :restored { return "back to the original times" }

  shifts = goals.map(goal => goal.time().wall - goal.history.original.wall).sorted()
  least = signed_duration(shifts[0])
  most = signed_duration(shifts[shifts.size - 1])
  if least == most { "shift {least}" } else { "shift {least} to {most}" }
}

// As in +1:00:00 or -0:00:02.500.
fn signed_duration(ms: Int) -> Text {
  seconds = ms.abs() / 1000
  var text = if ms < 0 { "-" } else { "+" }
  text.add("{seconds / 3600}:{(seconds / 60 % 60).zero_pad(2)}:{(seconds % 60).zero_pad(2)}")
  if ms % 1000 != 0 { text.add(".{(ms.abs() % 1000).zero_pad(3)}") }
  text
}

expect signed_duration(-2500) == "-0:00:02.500" and signed_duration(90_061_000) == "+25:01:01"
