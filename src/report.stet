// The lines that the commands print.
import ./album { Album, Picture }
import ./goal { Goal }

pub fn status(album: Album) -> List<Text> {
  var lines = List<Text>()
  for camera, pictures in album.pictures.group_by(picture => picture.camera) {
    in_order = pictures.sorted_by(picture => picture.shown().instant())
    lines.push("{camera}: {pictures.size.with_noun("picture", "pictures")}")
    lines.push("  first  {with_time(in_order[0])}")
    lines.push("  last   {with_time(in_order[in_order.size - 1])}")
  }

  if lines.is_empty() { ["no pictures with a capture time in a sidecar"] } else { lines }
}

fn with_time(picture: Picture) -> Text { "{picture.shown()}  {picture.name}" }

pub fn warnings(album: Album) -> List<Text> {
  album.undated.map(path => "{path}: left alone, since no sidecar gives its capture time")
}

// A line for each picture that would change.
pub fn preview(goals: [Goal]) -> List<Text> {
  goals.filter(goal => not goal.is_met()).map(goal => {
    picture = goal.history.picture
    "{picture.shown()} -> {goal.corrected}  {picture.name}"
  })
}

// A line for each camera. `verb` is for the pictures that didn't meet their goals.
pub fn summary(goals: [Goal], verb: Str) -> List<Text> {
  var lines = List<Text>()
  for camera, its_goals in goals.group_by(goal => goal.history.picture.camera) {
    changed = its_goals.count(goal => not goal.is_met())
    total = its_goals.size.with_noun("picture", "pictures")
    lines.push("{camera}: {verb} {changed} of {total}, {describe(its_goals)}")
  }

  lines
}

fn describe(goals: [Goal]) -> Text {
  shifts = goals.map(goal => goal.corrected.wall - goal.history.original.wall).sorted()
  least = signed_duration(shifts[0])
  most = signed_duration(shifts[shifts.size - 1])
  if least == most { "shift {least}" } else { "shift {least} to {most}" }
}

// As in +1:00:00 or -0:00:02.500.
fn signed_duration(ms: Int) -> Text {
  seconds = ms.abs() / 1000
  var text = if ms < 0 { "-" } else { "+" }
  text.add("{seconds / 3600}:{(seconds / 60 % 60).zero_pad(2)}:{(seconds % 60).zero_pad(2)}")
  if ms % 1000 != 0 { text.add(".{(ms.abs() % 1000).zero_pad(3)}") }
  text
}

expect signed_duration(-2500) == "-0:00:02.500" and signed_duration(90_061_000) == "+25:01:01"
