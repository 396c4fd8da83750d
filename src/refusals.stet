// The checks that a plan has to pass.
part of plan

fn refuse_any(problems: [Problem]) {
  if not problems.is_empty() { fail Refused { problems } }
}

fn refuse_foreign(images: [Text]) {
  claim succeeds == images.is_empty()

  refuse_any(Set.of(images).map(image => Problem.other_shot(image)))
}

// A picture that has two cameras' images counts as only one's, or as neither's.
fn refuse_second_cameras(correcting: [Goal], histories: [History]) {
  claim if succeeds {
    every goal in correcting { goal.history.second_camera.images.is_empty() }
  }

  cameras = Set.of(correcting.map(goal => goal.history.listed_camera()))
  listed = Set.of(histories.map(each => each.listed_camera()))
  numbered = camera_names.numbered_names(histories)
  skipped = histories.filter(each => {
    each.second_camera.cameras.any(name => camera_names.means_any(name, cameras, listed, numbered))
  })

  refuse_foreign(
    correcting.flat_map(goal => goal.history.second_camera.images)
      + skipped.flat_map(each => each.second_camera.images)
  )
}

fn refuse_doubtful(histories: [History], discards_edits: Bool) {
  claim if succeeds {
    every each in histories { each.misfiled.is_empty() }
  }

  refuse_foreign(histories.flat_map(each => each.misfiled))
  refuse_any(histories.filter_map(each => {
    if each.is_ambiguous() { return Problem.two_times(each.picture.name) }
    if each.was_edited() and not discards_edits { return Problem.edited(each.picture.name) }
    none
  }))
}

// Finds the links and special files, which can't be given their picture's time.
fn special_files(correcting: [Goal]) -> List<Problem> {
  correcting.flat_map(goal => {
    special = goal.history.picture.files.filter(file => file.stat.kind is not :file)
    special.map(file => Problem.not_a_file(file.path))
  })
}

fn taken_names(correcting: [Goal], folders: Set<Text>) -> List<Problem> {
  wanted = correcting.filter_map(goal => goal.new_sidecar())
  wanted.filter(path => folders.has(path)).map(path => Problem.name_taken(path))
}

// The time that a file has to end with, and whether that's a corrected picture's.
data Ending { file: read File, modified: FileTime, is_corrected: Bool }

// Finds the hard links that would part a corrected picture's file from its time, or would give that
// time to another picture, whether or not the command is about both.
fn shared_files(goals: [Goal], histories: [History]) -> List<Problem> {
  var endings = List<Ending>()
  for goal in goals {
    is_corrected = goal.outcome is not :restored
    for file in goal.history.picture.files {
      if goal.removes(file.path) { continue }
      endings.push(Ending { file, modified: goal.modified_time(file), is_corrected })
    }
  }

  planned = Set.of(goals.map(goal => goal.history.picture.name))
  for each in histories {
    if planned.has(each.picture.name) { continue }
    for file in each.picture.files {
      endings.push(Ending {
        file,
        modified: file.stat.modified,
        is_corrected: each.was_corrected(),
      })
    }
  }

  var first_corrected = Map<(Int, Int), Int>()
  for at, each in endings {
    if each.is_corrected { _ = first_corrected.get_or_insert(each.file.identity(), at) }
  }

  endings.filter_map(each => {
    other = endings[try first_corrected.get(each.file.identity())]
    if other.modified == each.modified { return none }
    paths = [other.file.path, each.file.path].sorted()
    Problem.same_file(paths[0], paths[1])
  })
}
