// Finds each picture's original time, whatever has happened to it since.
import ./album { Picture }
import ./camera_names
import ./foreign
import ./handover
import ./history { History, starts_from_exif, starts_from_original }
import ./image_records
import ./journal { ImageRecord, Journal, Record }
import ./matching
import ./parted

pub fn trace_all(pictures: [Picture], journal: Journal) -> List<History> {
  claim every each in result { starts_from_original(each) }

  // An image with no dated sidecar starts from its Exif time, whatever the journal says.
  claim every each in result { starts_from_exif(each) }

  // Sidecars come first, since a record goes with its sidecar. That settles each original time, and
  // no later step changes one.
  var histories = trace_sidecars(pictures, journal)

  // Only once every record is placed is it known which images are missing from one.
  awaited = image_records.Index.new(journal.parted)
  var handovers = handover.find(histories, journal, awaited)
  for at, edit history in histories {
    receive_images(edit history, at, edit handovers, journal)

    // A handover may have brought the picture its first record, and with that a camera.
    camera_names.keep_recorded(edit history)

    // An image only counts as back if it's still in no record, and is judged by that camera.
    history.returned = parted.returned_to(awaited, history)
  }

  // A serial number may be only in a name that some picture has just got back, so this comes last.
  numbered = camera_names.numbered_names(histories)
  for edit history in histories { camera_names.share_number(edit history, numbered) }

  histories
}

fn trace_sidecars(pictures: [Picture], journal: Journal) -> List<History> {
  claim every each in result { starts_from_original(each) and starts_from_exif(each) }

  found = matching.find_records(pictures, journal.pictures)
  copies = copies_among(pictures, found)

  // These are taken out before a record is fitted to its picture's files, or they'd get into it.
  misfiled = foreign.find_misfiled(pictures, found, journal)
  List.filled_by(pictures.size, at => {
    picture = pictures[at]
    History {
      ..trace_one(picture.without(misfiled), found[at], copies.has(at), journal),
      misfiled: picture.files.filter(file => misfiled.has(file.path)).map(file => file.path),
      second_camera: foreign.find_second_camera(picture, found[at], journal),
    }
  })
}

// Of the pictures that share a record, all are copies but the one that's still in its place, or
// else the most complete. Returns their positions.
fn copies_among(pictures: [Picture], found: [Text?]) -> Set<Int> {
  var copies = Set<Int>()
  for recorded_as, sharing in List.filled_by(found.size, at => at).group_by(at => found[at]) {
    name = recorded_as else continue
    source = sharing.max_by(at => (pictures[at].name == name, pictures[at].files.size))
    copies.extend(sharing.filter(at => at != source))
  }

  copies
}

fn trace_one(
  take picture: Picture,
  recorded_as: Text?,
  is_copy: Bool,
  journal: Journal,
) -> History {
  claim identical(result.picture, old picture)
  claim starts_from_original(result)
  claim if recorded_as is none { result.record is none }

  var record = recorded_as.map(name => journal.record_for(picture, journal.pictures[name]))

  // The images that weren't copied aren't missing from the copy.
  if is_copy and edit record is some(inherited) {
    inherited.files.retain((suffix, _) => not picture.lacks_image(suffix))
  }

  original = picture.note()?.original else record?.original else picture.shown()
  History { own_camera: picture.stated_camera, picture, original, record, recorded_as }
}

// `at` is the picture's position.
fn receive_images(
  edit history: History,
  at: Int,
  edit handovers: handover.Changes,
  journal: Journal,
) {
  claim if starts_from_original(old history) { starts_from_original(history) }
  claim starts_from_exif(history) == starts_from_exif(old history)

  record = handovers.records.swap_remove(at) else return
  history.record = Record {
    ..journal.record_for(history.picture, record),
    original: history.original,
  }

  history.taken = handovers.taken.swap_remove(at) else []
}

// Whether the journal of a folder below is there for more than files that have left. It may list no
// correction and still know of one, as when a picture or an image has come back since an undo.
pub fn is_in_force(below: Journal, folder: Str, pictures: [Picture]) -> Bool {
  if not below.corrections.is_empty() or not below.unfinished.is_empty() { return true }

  prefix = "{folder}/"
  records = Map.of_pairs(below.pictures.map((name, record) => (prefix + name, record)))
  inside = pictures.filter(picture => picture.name.starts_with(prefix))
  images = below.parted.map(image => ImageRecord { ..image, path: prefix + image.path })
  trace_all(inside, Journal { pictures: records, parted: images }).any(each => {
    each.has_time_to_restore()
      or (each.record is some(record)
        and (record.pending is not none or each.picture.shown() != record.original))
  })
}
