// Finds each picture's original time, whatever has happened to it since.
import ./album { File, Picture, SidecarFile }
import ./camera_names
import ./foreign { SecondCamera }
import ./handover { Taken }
import ./journal { Journal, OriginalFile, PartedImage, Record }
import ./matching
import ./parted
import ./stamp { Stamp }
import ./names

pub data History {
  picture: Picture,
  original: Stamp,
  record: Record?,
  recorded_as: Text?,  // its name in the journal, which differs if it was moved or copied

  // Its images that missed an undo and are back, by their suffixes. None of them is in `record`.
  returned: Map<Text, PartedImage> = Map(),
  taken: List<Taken> = [],

  // Its two kinds of foreign image, which foreign.stet describes. The misfiled ones are left out of
  // `picture`'s files, so that they never get into its record.
  misfiled: List<Text> = [],
  second_camera: SecondCamera = SecondCamera {},

  // Its stated camera, or its record's if an editor has dropped some or all of that name.
  own_camera: Text,

  // That name with a serial number, if the number is only from other pictures.
  counted_as: Text? = none,
}

// The camera that it's shown, corrected and undone with.
pub fn History.listed_camera(self) -> Str { @counted_as else @own_camera }

// The time that a sidecar shows is only taken as the original if nothing says it was corrected.
pub spec fn starts_from_original(history: History) -> Bool {
  if history.picture.note() is some(note) {
    history.original == note.original
  } else if history.record is some(record) {
    history.original == record.original
  } else {
    history.original == history.picture.shown()
  }
}

spec fn starts_from_exif(history: History) -> Bool {
  if history.picture.exif_time is some(time) and history.picture.has_image() {
    history.original == time
  } else {
    true
  }
}

pub fn trace_all(pictures: [Picture], journal: Journal) -> List<History> {
  claim every each in result { starts_from_original(each) }

  // An image with no dated sidecar starts from its Exif time, whatever the journal says.
  claim every each in result { starts_from_exif(each) }

  found = records_of(pictures, journal)
  copies = copies_among(pictures, found)
  awaited = parted.Index.new(journal.parted)
  misfiled = foreign.find_misfiled(pictures, found, journal)
  var histories = List.filled_by(pictures.size, at => {
    picture = pictures[at]
    History {
      ..trace_one(picture.without(misfiled), found[at], copies.has(at), journal),
      misfiled: picture.files.filter(file => misfiled.has(file.path)).map(file => file.path),
      second_camera: foreign.find_second_camera(picture, found[at], journal),
    }
  })

  var changes = handover.find(histories, journal, awaited)
  for at, edit history in histories {
    if changes.records.swap_remove(at) is some(record) {
      history.record = Record {
        ..journal.record_for(history.picture, record),
        original: history.original,
      }

      history.taken = changes.taken.swap_remove(at) else []
    }

    camera_names.keep_recorded(edit history)
    history.returned = history.find_returned(awaited)
  }

  numbered = camera_names.numbered_names(histories)
  for edit history in histories { camera_names.share_number(edit history, numbered) }

  histories
}

pub spec fn starts_alike(one: History, other: History) -> Bool {
  starts_from_original(one) == starts_from_original(other)
    and starts_from_exif(one) == starts_from_exif(other)
}

// The name of each picture's record. One that an undo has left with no dated sidecar, and that has
// no image either, has only its name to go by.
fn records_of(pictures: [Picture], journal: Journal) -> List<Text?> {
  claim result.size == pictures.size
  claim every at in 0..pictures.size {
    if pictures[at].sidecars.is_empty() and pictures[at].has_image() { result[at] is none }
  }

  var found = matching.find_records(pictures, journal.pictures)
  owned = Set.of(found.filter_map(name => name))
  for at, picture in pictures {
    if picture.sidecars.is_empty()
        and not picture.has_image()
        and journal.pictures.has(picture.name)
        and not owned.has(picture.name) {
      found[at] = picture.name
    }
  }

  // A record stays with the sidecar that has its note. An image that has left it is no copy.
  noted = Set.of(List.filled_by(pictures.size, at => if pictures[at].note() is none {
    none
  } else {
    found[at]
  }))

  for at, picture in pictures {
    if found[at] is some(name)
        and noted.has(name)
        and has_fresh_sidecar(picture, journal.pictures[name]) {
      found[at] = none
    }
  }

  found
}

// Of the pictures that share a record, all are copies but the one that's still in its place, or
// else the most complete. Returns their positions.
fn copies_among(pictures: [Picture], found: [Text?]) -> Set<Int> {
  var copies = Set<Int>()
  for recorded_as, sharing in List.filled_by(found.size, at => at).group_by(at => found[at]) {
    name = recorded_as else continue
    source = sharing.max_by(at => (pictures[at].name == name, pictures[at].files.size))
    copies.extend(sharing.filter(at => at != source))
  }

  copies
}

// Whether it's a corrected image that has left its sidecar behind, and has been given another from
// its Exif data.
fn has_fresh_sidecar(picture: Picture, record: Record) -> Bool {
  picture.note() is none
    and picture.shown().shows_same_second(record.original)
    and not record.written.has(picture.shown())
    and picture.files.any(file => record.has_contents_of(file) and record.gave(file.stat.modified))
}

fn trace_one(
  take picture: Picture,
  recorded_as: Text?,
  is_copy: Bool,
  journal: Journal,
) -> History {
  claim identical(result.picture, old picture)
  claim starts_from_original(result)
  claim if recorded_as is none { result.record is none }

  var record = recorded_as.map(name => journal.record_for(picture, journal.pictures[name]))

  // The images that weren't copied aren't missing from the copy.
  if is_copy and edit record is some(inherited) {
    inherited.files.retain((suffix, _) => not picture.lacks_image(suffix))
  }

  original = picture.note()?.original else record?.original else picture.shown()
  History { own_camera: picture.stated_camera, picture, original, record, recorded_as }
}

pub fn History.foreign_images(self) -> List<Text> { @misfiled + @second_camera.images }

// Whether a picture's original time came from Exif data. An earlier release's record only shows it
// by having had no dated sidecar.
pub fn began_with_exif(picture: Picture, record: read Record?) -> Bool {
  if picture.sidecars.is_empty() or picture.sidecars.any(each => each.contents.origin is not :own) {
    return true
  }

  record is some(saved)
    and (saved.is_from_exif
      else saved.files.all((suffix, file) => file.was_undated or not names.is_sidecar(suffix)))
}

pub fn History.has_record_of(self, file: File) -> Bool {
  @record is some(record) and record.files.has(@picture.suffix_of(file))
}

fn History.find_returned(self, awaited: parted.Index) -> Map<Text, PartedImage> {
  Map.of_pairs(@picture.files.filter_map(file => {
    if @has_record_of(file) { return none }
    (@picture.suffix_of(file), try awaited.find(file, self))
  }))
}

// Whether the journal of a folder below is there for more than files that have left. It may list no
// correction and still know of one, as when a picture or an image has come back since an undo.
pub fn is_in_force(below: Journal, folder: Str, pictures: [Picture]) -> Bool {
  if not below.corrections.is_empty() or not below.unfinished.is_empty() { return true }

  prefix = "{folder}/"
  records = Map.of_pairs(below.pictures.map((name, record) => (prefix + name, record)))
  inside = pictures.filter(picture => picture.name.starts_with(prefix))
  images = below.parted.map(image => PartedImage { ..image, path: prefix + image.path })
  trace_all(inside, Journal { pictures: records, parted: images }).any(each => {
    each.has_time_to_restore()
      or (each.record is some(record)
        and (record.pending is not none or each.picture.shown() != record.original))
  })
}

// Whether undo would give one of its files a modification time that it takes for the original.
fn History.has_time_to_restore(self) -> Bool {
  @returned.any((_, image) => not image.lacks_times)
    or (@record is some(record) and not record.lacks_times and @picture.files.any(file => {
      record.gave(file.stat.modified) or @original_file(file).modified != file.stat.modified
    }))
}

// Whether a correction has ever set out to change the picture.
pub fn History.was_corrected(self) -> Bool { @record is not none or @picture.note() is not none }

// An image that's parted from its sidecar is back to its Exif time.
pub fn History.counts_as_corrected(self) -> Bool {
  @was_corrected() and not @picture.sidecars.is_empty()
}

// Whether the time that it shows is still its camera's, or is again, as when an editor has written
// a new sidecar from the Exif data.
pub fn History.shows_camera_time(self) -> Bool {
  if not @counts_as_corrected() { return true }
  shown = @picture.shown()
  if @was_edited() or not shown.shows_same_second(@original) { return false }

  // A correction may have found the camera right.
  given = @picture.note()?.corrected else @record?.latest.last() else @record?.written.last()
  given is not some(time) or stamp.disagree([time, shown])
}

pub fn History.needs_undo(self) -> Bool { @was_corrected() or not @returned.is_empty() }

// Whether a sidecar only has a time because of a correction. Without the note, it has to show a
// time that it was given, since an editor may have put in the original itself.
pub fn History.has_gained(self, sidecar: SidecarFile) -> Bool {
  shown = sidecar.contents.shown
  if sidecar.contents.note is not none { return sidecar.contents.origin is :gained }
  @record is some(record)
    and record.files.get(sidecar.path[@picture.name.size..])?.was_undated == true
    and (record.written.has(shown) or not shown.shows_same_second(@original))
}

// One of the picture's files as the journal first saw it, or else as it is.
pub fn History.original_file(self, file: File) -> OriginalFile {
  suffix = @picture.suffix_of(file)
  if @record?.files.get(suffix) is some(recorded) { return recorded }
  if @returned.get(suffix) is some(image) { return parted.original_file(image, file) }
  OriginalFile { modified: file.stat.modified, size: file.stat.size }
}

// Whether a correction has changed a modification time that the journal has no record of, as one
// that's made from another folder does.
pub fn History.lacks_times(self) -> Bool {
  for file in @picture.files {
    image = @returned.get(@picture.suffix_of(file)) else continue
    if parted.lacks_time(image, file) { return true }
  }

  // A sidecar that the tool made had no time before.
  files = @picture.files.filter(
    file => @picture.origin_of(file.path) is not some(:made | :made_and_edited)
  )
  note = @picture.note()
  record = @record else return note is not none and not files.is_empty()
  record.lacks_times or files.any(file => {
    suffix = @picture.suffix_of(file)
    not record.files.has(suffix)
      and not @returned.has(suffix)
      and (record.gave(file.stat.modified) or note?.corrected.file_time() == file.stat.modified)
  })
}

// Whether its sidecars are about different original times, so that there's no telling which is
// right.
pub fn History.is_ambiguous(self) -> Bool {
  @picture.sidecars.any(each => match each.contents.note {
    some(note) => not note.original.shows_same_second(@original)
    none => not @was_corrected() and not each.contents.shown.shows_same_second(@original)
  })
}

// Whether someone else has changed its capture time since it was corrected.
pub fn History.was_edited(self) -> Bool {
  var expected: List<Stamp> = [@original]
  expected.append(@picture.sidecars.filter_map(each => each.contents.note?.corrected))
  if @record is some(record) { expected.extend(record.written) }
  @picture.sidecars.any(each => {
    not expected.any(time => time.shows_same_second(each.contents.shown))
      or each.contents.has_new_offset()
  })
}
