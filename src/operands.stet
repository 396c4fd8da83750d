// Turns the pictures on a command line into known times.
part of plan

// A picture, by its name or that of any of its files, and its true time.
pub data Operand { picture: Text, truth: Truth }

pub type Truth = typed(TrueTime) | same_as(other: Text)

pub Operand is Shown, FromText {
  misfit = "must be PICTURE=TIME with an offset from UTC, as in IMG_1.CR3=2026-07-14T10:30:00+02:00, or PICTURE=OTHER"

  fn text(self) -> Text {
    match @truth {
      :typed(time) => "{@picture}={time}"
      :same_as(other) => "{@picture}={other}"
    }
  }

  fn read(text: Str) -> Operand? {
    (picture, some(rest)) = text.cut_last('=') else return none
    if not rest.is_empty() and not rest.has(':') {
      return Operand { picture, truth: :same_as(rest) }
    }

    Operand { picture, truth: :typed(try TrueTime.of(try Stamp.parse(rest))) }
  }
}

// An Operand whose pictures have been found. A pair has no `truth` until it's copied from `other`.
data Found {
  history: History,
  other: History? = none,
  truth: TrueTime? = none,
  is_guess: Bool = false,  // whether it was copied while that time could still change
  is_stale: Bool = false,  // whether it came from a correction that the command replaces
}

// The results are in the command line's order.
fn resolve(operands: [Operand], histories: [History], earlier: Agenda) -> List<Found> {
  // No pair is left without a time.
  claim if succeeds {
    every each in result { each.truth is not none }
  }

  var found = find_all(operands, histories)
  refuse_foreign(found.flat_map(each => each.other?.foreign_images() else []))
  wrong_clocks = corrected_cameras(histories, earlier)
  while found.any(each => each.truth is none) {
    copy_times(edit found, next_pairs(found), earlier, wrong_clocks)
  }

  found
}

// A picture doesn't count if the command will finish undoing it.
fn corrected_cameras(histories: [History], earlier: Agenda) -> Set<Text> {
  Set.of(histories.filter_map(each => {
    if each.was_corrected() and not earlier.is_undoing(each) { each.listed_camera() } else { none }
  }))
}

fn find_all(operands: [Operand], histories: [History]) -> List<Found> {
  var found = List<Found>(), problems = List<Problem>()
  for each in operands {
    history = find_picture(each.picture, histories)
    if history is none { problems.push(:unknown_picture(each.picture)) }

    match each.truth {
      :typed(truth) => found.push(Found { history: history else continue, truth })
      :same_as(path) => {
        other = find_picture(path, histories)
        if other is none { _ = problems.push_unique(:unknown_picture(path)) }
        found.push(Found { history: history else continue, other })
      }
    }
  }

  refuse_any(problems)
  found
}

fn find_picture(path: Str, histories: [History]) -> History? {
  // What follows a dot may be part of a name, as in beach.2.
  has_extension = names.is_image(path) or names.is_sidecar(path)
  histories.first_where(each => each.picture.name == path)
    else histories.first_where(each => each.picture.has_file(path))
    else histories.first_where(
      each => has_extension and each.picture.name == names.picture_of(path)
    )
}

fn known_by_camera(found: [Found]) -> Map<Text, List<Known>> {
  var by_camera = Map<Text, List<Known>>()
  for each in found {
    truth = each.truth else continue
    known = Known { picture: each.history.picture.name, original: each.history.original, truth }
    by_camera.get_or_insert(each.history.listed_camera(), []).push(known)
  }

  by_camera
}

// A pair that has no time yet, by its place on the command line.
data Waiting { at: Int, other: History, is_guess: Bool = false }

// A pair waits until the other picture's camera has all of its known times.
fn next_pairs(found: [Found]) -> List<Waiting> {
  var waiting = List<Waiting>()
  for at, each in found {
    if each.truth is none and each.other is some(other) { waiting.push(Waiting { at, other }) }
  }

  unsettled = Set.of(waiting.map(pair => found[pair.at].history.listed_camera()))
  ready = waiting.filter(pair => not unsettled.has(pair.other.listed_camera()))
  if not ready.is_empty() { return ready }

  // The cameras are waiting for each other, but no drift moves a picture whose own time is known.
  timed = found.filter(each => each.truth is not none)
  known = Set.of(timed.map(each => (each.history.listed_camera(), each.history.original)))
  fixed = waiting.filter(pair => known.has((pair.other.listed_camera(), pair.other.original)))
  if fixed.is_empty() { waiting.map(pair => Waiting { ..pair, is_guess: true }) } else { fixed }
}

fn copy_times(edit found: [Found], pairs: [Waiting], earlier: Agenda, wrong_clocks: Set<Text>) {
  asked = known_by_camera(found)

  // These are the goals that the other pictures would get from the times that are known so far.
  so_far = earlier.with_corrections(asked)
  goals = jobs_for(pairs.map(pair => pair.other), so_far).flat_map(job => job.goals(earlier))
  var problems = List<Problem>()
  for pair in pairs {
    other = pair.other.picture
    found[pair.at].truth = TrueTime.of(final_time(other, goals))
    found[pair.at].is_guess = pair.is_guess
    found[pair.at].is_stale = pair.is_guess
      and not asked.has(pair.other.listed_camera())
      and keeps_corrected_time(pair.other, goals)
    if stamp.disagree(final_times(other, goals)) {
      _ = problems.push_unique(:two_times(other.name))
    } else if not pair.is_guess
        and wrong_clocks.has(pair.other.listed_camera())
        and keeps_camera_time(pair.other, goals) {
      _ = problems.push_unique(:uncorrected(other.name))
    } else if found[pair.at].truth is none {
      _ = problems.push_unique(:no_offset(other.name))
    }
  }

  refuse_any(problems)
}

fn goal_for(picture: Picture, goals: [Goal]) -> read Goal? {
  goals.first_where(each => each.history.picture.name == picture.name)
}

fn keeps_camera_time(history: History, goals: [Goal]) -> Bool {
  goal = goal_for(history.picture, goals) else return history.shows_camera_time()
  goal.outcome is :restored
}

fn keeps_corrected_time(history: History, goals: [Goal]) -> Bool {
  if goal_for(history.picture, goals) is some(goal) { return goal.outcome is :corrected(_) }
  not history.shows_camera_time() and not history.was_edited()
}

// The times that a picture shows once these goals are met.
fn final_times(picture: Picture, goals: [Goal]) -> List<Stamp> {
  goal_for(picture, goals)?.final_times() else picture.times()
}

fn final_time(picture: Picture, goals: [Goal]) -> Stamp {
  stamp.combine(final_times(picture, goals))
}

spec fn ends_together(pair: Found, goals: [Goal]) -> Bool {
  other = pair.other else return true
  final_time(pair.history.picture, goals).instant() == final_time(other.picture, goals).instant()
}

fn refuse_broken_pairs(found: [Found], goals: [Goal]) {
  claim if succeeds {
    every pair in found { ends_together(pair, goals) }
  }

  refuse_any(found.filter_map(pair => {
    (picture, other) = (pair.history.picture, (try pair.other).picture)
    time = final_time(other, goals)

    // Without this, A=B B=A could trade their offsets each time that it's repeated.
    is_copy = not pair.is_guess or (pair.truth == time and not pair.is_stale)
    if is_copy and final_time(picture, goals).instant() == time.instant() { return none }
    Problem.broken_pair(picture.name, other.name)
  }))
}
