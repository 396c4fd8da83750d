// Finds each picture's original time, whatever has happened to it since.
import ./album { Picture }
import ./journal { Journal, Record }
import ./matching
import ./stamp { Stamp }

pub data History {
  picture: Picture,
  original: Stamp,
  record: Record?,
  recorded_as: Text?,  // its name in the journal, which differs if it was moved or copied
}

pub fn trace_all(pictures: [Picture], journal: Journal) -> List<History> {
  found = matching.find_records(pictures, journal.pictures)
  List.filled_by(pictures.size, at => trace_one(pictures[at], found[at], journal.pictures))
}

fn trace_one(picture: Picture, recorded_as: Text?, records: Map<Text, Record>) -> History {
  // The time that a sidecar shows is only taken as the original if nothing says it was corrected.
  claim if picture.note() is some(note) {
    result.original == note.original
  } else if result.record is some(record) {
    result.original == record.original
  } else {
    result.original == picture.shown()
  }

  record = recorded_as.map(name => records[name].respelled_for(picture))
  original = picture.note()?.original else record?.original else picture.shown()
  History { picture, original, record, recorded_as }
}

// Whether a correction has ever set out to change the picture.
pub fn History.was_corrected(self) -> Bool { @record is not none or @picture.note() is not none }

// Whether a correction has changed a modification time that the journal has no record of, as one
// that's made from another folder does.
pub fn History.lacks_times(self) -> Bool {
  note = @picture.note()
  record = @record else return note is not none
  record.lacks_times or @picture.files.any(file => {
    not record.files.has(@picture.suffix_of(file))
      and (record.gave(file.stat.modified) or note?.corrected.file_time() == file.stat.modified)
  })
}

// Whether its sidecars are about different original times, so that there's no telling which is
// right.
pub fn History.is_ambiguous(self) -> Bool {
  @picture.sidecars.any(each => match each.contents.note {
    some(note) => not note.original.shows_same_second(@original)
    none => not @was_corrected() and not each.contents.shown.shows_same_second(@original)
  })
}

// Whether someone else has changed its capture time since it was corrected.
pub fn History.was_edited(self) -> Bool {
  var expected: List<Stamp> = [@original]
  expected.append(@picture.sidecars.filter_map(each => each.contents.note?.corrected))
  if @record is some(record) { expected.extend(record.written) }
  @picture.sidecars.any(
    each => not expected.any(time => time.shows_same_second(each.contents.shown))
  )
}
