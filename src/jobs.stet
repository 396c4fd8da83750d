// Chooses each picture's goal, a camera at a time.
part of plan

// A camera's work, and the pictures that it covers. A camera with no work may still have strays,
// which are pictures that joined it while their own camera's work was unfinished.
data Job { camera: Text, work: Work?, histories: List<History> }

// `asked` is `earlier` with this command's work added. The corrections come first in the result.
fn choose_goals(
  histories: [History],
  asked: Agenda,
  earlier: Agenda,
  discards_edits: Bool,
) -> List<Goal> {
  proved require every each in histories { history.starts_from_original(each) }

  claim if succeeds {
    every goal in result { is_sound(goal, asked) and goal.history.misfiled.is_empty() }
  }

  var goals = List<Goal>(), strays = List<Goal>()
  for job in take jobs_for(histories, asked) {
    invariant every goal in goals { is_sound(goal, asked) and goal.history.misfiled.is_empty() }
    invariant every goal in strays { is_sound(goal, asked) }

    if job.work is none {
      strays.append(job.goals(earlier))
    } else {
      refuse_doubtful(job.histories, discards_edits)
      goals.append(job.goals(earlier))
    }
  }

  refuse_doubtful(strays.map(goal => goal.history), discards_edits)
  goals.append(strays)
  goals.sort_by(goal => goal.outcome is :restored)
  goals
}

spec fn is_sound(goal: Goal, asked: Agenda) -> Bool {
  obeys_journal(goal, asked.unfinished, asked.corrections)
    and history.starts_from_original(goal.history)
}

// Whether the job has its camera's work, and only pictures of that camera.
spec fn is_job_for(job: Job, histories: [History], asked: Agenda) -> Bool {
  has_its_work = match job.work {
    some(:correction(known)) =>
      asked.corrections.get(job.camera) is some(listed) and identical(listed, known)
    some(:undo) => not asked.corrections.has(job.camera)
    none => not asked.unfinished.has(job.camera)
  }

  has_its_work and every each in job.histories {
    each.listed_camera() == job.camera and any traced in histories { identical(traced, each) }
  }
}

fn jobs_for(histories: [History], asked: Agenda) -> List<Job> {
  claim every job in result { is_job_for(job, histories, asked) }

  var jobs = List<Job>()
  for camera, taken in take histories.group_by(each => each.listed_camera()) {
    invariant every job in jobs { is_job_for(job, histories, asked) }

    prove every each in taken {
      each.listed_camera() == camera and any traced in histories { identical(traced, each) }
    }

    var job = Job { camera, work: asked.work_on(camera), histories: taken }
    if job.work is some(:undo) { job.histories.retain(each => undo_covers(each)) }
    jobs.push(job)
  }

  jobs
}

// An uncorrected picture may hold another's corrected image. Passing over it would leave that image
// with its corrected time and say nothing, so undo covers the picture, and is then refused.
fn undo_covers(history: History) -> Bool { history.needs_undo() or not history.misfiled.is_empty() }

fn Job.goals(self, earlier: Agenda) -> List<Goal> {
  match @work {
    some(:correction(known)) => corrections(@camera, @histories, known)
    some(:undo) => @histories.map(history => Goal { history, outcome: :restored })
    none => @histories.filter_map(each => stray_goal(each, earlier))
  }
}

fn corrections(name: Str, histories: [History], known: KnownTimes) -> List<Goal> {
  // It's the original times that are corrected, and not those that the pictures show now.
  claim before camera.correct_times(originals, _) {
    originals == histories.map(each => each.original)
  }

  // Each picture gets its own time, and none is left out.
  claim if succeeds {
    true_times = camera.correct_times(histories.map(each => each.original), known)
    result.size == histories.size and every at in 0..histories.size {
      identical(result[at].history, histories[at])
        and result[at].outcome == :corrected(true_times[at])
    }
  }

  claim if succeeds {
    every goal in result { obeys_known_times(goal, known) }
  }

  // No picture ends up before one that was shot earlier.
  claim if succeeds {
    every a in result {
      every b in result {
        if camera.shot_no_later(a.history.original, b.history.original) {
          a.time().instant() <= b.time().instant()
        }
      }
    }
  }

  times = camera.correct_times(histories.map(each => each.original), known) catch impossible {
    fail Refused { problems: [:impossible(name, impossible)] }
  }

  List.filled_by(histories.size, at => Goal {
    history: histories[at],
    outcome: :corrected(times[at]),
  })
}

// What an interrupted command left to do for a picture that has since moved to another camera, as
// one that names no camera does when it changes folders.
fn stray_goal(history: History, earlier: Agenda) -> Goal? {
  claim if succeeds and result is some(goal) { identical(goal.history, history) }

  record = try history.record
  if record.pending is some(outcome) { return Goal { history, outcome } }
  listed = record.listed_camera()
  match try earlier.work_on(listed) {
    :correction(known) => corrections(listed, [history], known)[0]
    :undo => Goal { history, outcome: :restored }
  }
}
