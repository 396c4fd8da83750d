// Finds each picture's original time, whatever has happened to it since.
import ./album { Picture }
import ./journal { Journal, Record }
import ./sidecar { Note }
import ./stamp { Stamp }

pub data History {
  picture: Picture,
  original: Stamp,
  record: Record?,
  recorded_as: Text?,  // its name in the journal, which differs if it was renamed or copied
}

// The names of the journal's pictures, by their camera and each time that they've shown.
type Index = Map<(Text, Stamp), List<Text>>

pub fn trace_all(pictures: [Picture], journal: Journal) -> List<History> {
  var index = Index()
  for name, record in journal.pictures {
    for time in record.times() { index.get_or_insert((record.camera, time), []).push(name) }
  }

  pictures.map(picture => trace_one(picture, journal.pictures, index))
}

fn trace_one(picture: Picture, records: Map<Text, Record>, index: Index) -> History {
  // The time that a sidecar shows is only taken as the original if nothing says it was corrected.
  claim if first_note(picture) is some(note) {
    result.original == note.original
  } else if result.record is some(record) {
    result.original == record.original
  } else {
    result.original == picture.shown()
  }

  note = first_note(picture)
  recorded_as = if note is some(noted) {
    find_by_note(picture, noted, records, index)
  } else {
    find_without_note(picture, records, index)
  }

  record = recorded_as.map(name => records[name])
  original = note?.original else record?.original else picture.shown()
  History { picture, original, record, recorded_as }
}

fn first_note(picture: Picture) -> Note? {
  picture.sidecars.first_where(each => each.contents.note is not none)?.contents.note
}

fn find_by_note(picture: Picture, note: Note, records: Map<Text, Record>, index: Index) -> Text? {
  if records.get(picture.name)?.original == note.original { return picture.name }

  // The frames of a burst may share a time, and then their sizes tell them apart.
  others = (try index.get((picture.camera, note.original))).filter(
    name => records[name].original == note.original
  )
  others.first_where(name => records[name].shares_image(picture)) else others.first()
}

// Either the picture isn't corrected, or an editor has dropped its note.
fn find_without_note(picture: Picture, records: Map<Text, Record>, index: Index) -> Text? {
  namesake = records.get(picture.name)
  if namesake is some(record) and record.has_shown(picture.shown()) { return picture.name }

  // A new picture may happen to show a time that another was given, so the time isn't enough.
  if index.get((picture.camera, picture.shown())) is some(others) {
    if others.first_where(name => records[name].shares_image(picture)) is some(name) { return name }
  }

  // Cameras reuse names, so neither is the name.
  if namesake is some(record) and record.shares_image(picture) { picture.name } else { none }
}

// Whether a correction has ever set out to change the picture.
pub fn History.was_corrected(self) -> Bool {
  @record is not none or first_note(@picture) is not none
}

// Whether its sidecars are about different original times, so that there's no telling which is
// right.
pub fn History.is_ambiguous(self) -> Bool {
  @picture.sidecars.any(each => match each.contents.note {
    some(note) => not note.original.shows_same_second(@original)
    none => not @was_corrected() and not each.contents.shown.shows_same_second(@original)
  })
}

// Whether someone else has changed its capture time since it was corrected.
pub fn History.was_edited(self) -> Bool {
  var expected: List<Stamp> = [@original]
  expected.append(@picture.sidecars.filter_map(each => each.contents.note?.corrected))
  if @record is some(record) { expected.extend(record.written) }
  @picture.sidecars.any(
    each => not expected.any(time => time.shows_same_second(each.contents.shown))
  )
}
