// Each camera's correction, and whether it's being corrected or undone.
import ./camera_names
import ./history { History }
import ./journal { Journal, Known, KnownTimes, Work }

// The fields mean what a Journal's do, but go by the names that the cameras have now.
pub data Agenda { corrections: Map<Text, KnownTimes>, unfinished: Set<Text> }

// What earlier commands left. It's also listed under the names that Exif data or a serial number
// has since given their cameras.
pub fn left_by(saved: Journal, histories: [History]) -> Agenda {
  var corrections = copy saved.corrections, unfinished = copy saved.unfinished
  for model, camera in camera_names.numbered_names(histories) {
    if unfinished.has(camera) { continue }
    if unfinished.has(model) {
      unfinished.add(camera)
      corrections.retain((name, _) => name != camera)
    }

    if saved.corrections.get(model) is some(known) { _ = corrections.get_or_insert(camera, known) }
  }

  for each in histories {
    camera = each.listed_camera()
    if corrections.has(camera) or unfinished.has(camera) { continue }
    record = each.record else continue
    if camera_names.name_without_exif(each.picture) == record.own_camera
        and saved.corrections.get(record.own_camera) is some(known) {
      corrections[camera] = known
    }
  }

  Agenda { corrections, unfinished }
}

pub fn Agenda.work_on(self, camera: Str) -> Work? {
  journal.work_on(camera, @corrections, @unfinished)
}

// Whether an unfinished undo covers the picture, by its camera or by the one that it has left.
pub fn Agenda.is_undoing(self, history: History) -> Bool {
  if @work_on(history.listed_camera()) is some(:undo) { return true }
  record = history.record else return false
  record.pending == :restored or @work_on(record.listed_camera()) is some(:undo)
}

pub fn Agenda.with_corrections(self, by_camera: Map<Text, List<Known>>) -> Agenda {
  var next = copy self
  for camera, known in by_camera {
    next.corrections[camera] = known
    next.unfinished.add(camera)
  }

  next
}

pub fn Agenda.with_undos(self, cameras: Set<Text>) -> Agenda {
  var next = copy self
  next.corrections.retain((camera, _) => not cameras.has(camera))
  next.unfinished.add_all(cameras)
  next
}
