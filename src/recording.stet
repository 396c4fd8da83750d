// The two journals that a command saves, one before its first change and one after its last.
import ./agenda { Agenda }
import ./camera_names
import ./digest { Digest }
import ./goal { Goal }
import ./history { History }
import ./journal { Journal, Record }
import ./parted

// It has all that a later command needs to finish these goals, or to undo them.
pub fn journal_during(
  take saved: Journal,
  asked: Agenda,
  histories: [History],
  goals: [Goal],
) -> Journal {
  claim identical(result.corrections, asked.corrections)
  claim identical(result.unfinished, asked.unfinished)
  claim every goal in goals { result.pictures.has(goal.history.picture.name) }

  var during = Journal { ..saved, corrections: asked.corrections, unfinished: asked.unfinished }
  follow_moves(edit during, histories)

  // An image that's back goes into its picture's record.
  returned = Set.of(goals.flat_map(goal => goal.history.returned.values()))
  during.parted.retain(image => not returned.has(image))
  for goal in goals {
    picture = goal.history.picture
    if goal.history.record is none { during.set_aside(picture.name) }

    // A stray's camera has no work to say what becomes of it, so its record has to.
    var record = goal.record()
    if asked.work_on(goal.history.listed_camera()) is none { record.pending = goal.outcome }
    during.pictures[picture.name] = record
  }

  during
}

pub fn journal_after(during: Journal, goals: [Goal]) -> Journal {
  var after = Journal { ..during, unfinished: Set() }
  var restored = Set<Text>(), restored_images = Set<Digest>()
  for goal in goals {
    picture = goal.history.picture
    match goal.outcome {
      :corrected(time) => {
        edit record = after.pictures[picture.name]
        (record.latest, record.pending) = ([time], none)
      }
      :restored => {
        restored.add(picture.name)
        restored_images.extend(picture.digests())
        record = goal.history.record else continue
        after.parted.append(parted.missing_from(picture, record))
      }
    }
  }

  after.pictures.retain((name, _) => not restored.has(name))
  after.mark_duplicates(restored_images)

  // An unnamed camera is no more once its pictures have all left its folder.
  cameras = Set.of(after.pictures.map((_, record) => record.listed_camera()))
  after.corrections.retain((name, _) => cameras.has(name))
  after
}

// The record of a picture that has gone is kept, in case it comes back.
fn follow_moves(edit journal: Journal, histories: [History]) {
  found = Set.of(histories.filter_map(each => each.recorded_as))
  for each in histories {
    for image in each.taken {
      journal.pictures[image.name].files[image.suffix].is_elsewhere = true
    }
  }

  journal.pictures.retain((name, record) => not found.has(name) and not record.is_spent())
  for each in histories {
    var record = each.record else continue
    camera_names.update_record(edit record, each)
    journal.set_aside(each.picture.name)
    journal.pictures[each.picture.name] = record
  }
}
