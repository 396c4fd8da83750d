// What's known of a picture's past, and what follows from that. tracing.stet finds it out.
import ./album { File, Picture, SidecarFile }
import ./foreign { SecondCamera }
import ./handover { Taken }
import ./journal { ImageRecord, OriginalFile, Record }
import ./names
import ./parted
import ./stamp { Stamp }

pub data History {
  picture: Picture,
  original: Stamp,
  record: Record?,
  recorded_as: Text?,  // its name in the journal, which differs if it was moved or copied

  // Its images that missed an undo and are back, by their suffixes. None of them is in `record`.
  returned: Map<Text, ImageRecord> = Map(),
  taken: List<Taken> = [],  // its images that came from the records of pictures that have gone

  // Its two kinds of foreign image, which foreign.stet describes. The misfiled ones are left out of
  // `picture`'s files, so that they never get into its record.
  misfiled: List<Text> = [],
  second_camera: SecondCamera = SecondCamera {},

  // Its stated camera, or its record's if an editor has dropped some or all of that name.
  own_camera: Text,

  // That name with a serial number, if the number is only from other pictures.
  counted_as: Text? = none,
}

// The camera that it's shown, corrected and undone with.
pub fn History.listed_camera(self) -> Str { @counted_as else @own_camera }

// The time that a sidecar shows is only taken as the original if nothing says it was corrected.
pub spec fn starts_from_original(history: History) -> Bool {
  if history.picture.note() is some(note) {
    history.original == note.original
  } else if history.record is some(record) {
    history.original == record.original
  } else {
    history.original == history.picture.shown()
  }
}

pub spec fn starts_from_exif(history: History) -> Bool {
  if history.picture.exif_time is some(time) and history.picture.has_image() {
    history.original == time
  } else {
    true
  }
}

pub spec fn starts_alike(one: History, other: History) -> Bool {
  starts_from_original(one) == starts_from_original(other)
    and starts_from_exif(one) == starts_from_exif(other)
}

pub fn History.foreign_images(self) -> List<Text> { @misfiled + @second_camera.images }

// Whether a picture's original time came from Exif data. An earlier release's record only shows it
// by having had no dated sidecar.
pub fn began_with_exif(picture: Picture, record: read Record?) -> Bool {
  if picture.sidecars.is_empty() or picture.sidecars.any(each => each.contents.origin is not :own) {
    return true
  }

  record is some(saved)
    and (saved.is_from_exif
      else saved.files.all((suffix, file) => file.was_undated or not names.is_sidecar(suffix)))
}

pub fn History.has_record_of(self, file: File) -> Bool {
  @record is some(record) and record.files.has(@picture.suffix_of(file))
}

// Whether undo would give one of its files a modification time that it takes for the original.
pub fn History.has_time_to_restore(self) -> Bool {
  @returned.any((_, image) => not image.lacks_times)
    or (@record is some(record) and not record.lacks_times and @picture.files.any(file => {
      record.gave_exact_file_time(file.stat.modified)
        or @original_file(file).modified != file.stat.modified
    }))
}

// Whether a correction has ever set out to change the picture.
pub fn History.was_corrected(self) -> Bool { @record is not none or @picture.note() is not none }

// An image that's parted from its sidecar is back to its Exif time.
pub fn History.counts_as_corrected(self) -> Bool {
  @was_corrected() and not @picture.sidecars.is_empty()
}

// Whether the time that it shows is still its camera's, or is again, as when an editor has written
// a new sidecar from the Exif data.
pub fn History.shows_camera_time(self) -> Bool {
  if not @counts_as_corrected() { return true }
  shown = @picture.shown()
  if @was_edited() or not shown.shows_same_second(@original) { return false }

  // A correction may have found the camera right.
  given = @picture.note()?.corrected else @record?.latest.last() else @record?.written.last()
  given is not some(time) or stamp.disagree([time, shown])
}

pub fn History.needs_undo(self) -> Bool { @was_corrected() or not @returned.is_empty() }

// Whether a sidecar only has a time because of a correction. Without the note, it has to show a
// time that it was given, since an editor may have put in the original itself.
pub fn History.has_gained(self, sidecar: SidecarFile) -> Bool {
  shown = sidecar.contents.shown
  if sidecar.contents.note is not none { return sidecar.contents.origin is :gained }
  @record is some(record)
    and record.files.get(sidecar.path[@picture.name.size..])?.was_undated == true
    and (record.written.has(shown) or not shown.shows_same_second(@original))
}

// One of the picture's files as the journal first saw it, or else as it is.
pub fn History.original_file(self, file: File) -> OriginalFile {
  suffix = @picture.suffix_of(file)
  if @record?.files.get(suffix) is some(recorded) { return recorded }
  if @returned.get(suffix) is some(image) { return parted.original_file(image, file) }
  OriginalFile { modified: file.stat.modified, size: file.stat.size }
}

// Whether a correction has changed a modification time that the journal has no record of, as one
// that's made from another folder does.
pub fn History.lacks_times(self) -> Bool {
  for file in @picture.files {
    image = @returned.get(@picture.suffix_of(file)) else continue
    if parted.lacks_time(image, file) { return true }
  }

  // A sidecar that the tool made had no time before.
  files = @picture.files.filter(
    file => @picture.origin_of(file.path) is not some(:made | :made_and_edited)
  )
  note = @picture.note()
  record = @record else return note is not none and not files.is_empty()
  record.lacks_times or files.any(file => {
    suffix = @picture.suffix_of(file)
    not record.files.has(suffix)
      and not @returned.has(suffix)
      and (record.gave_exact_file_time(file.stat.modified)
        or note?.corrected.file_time() == file.stat.modified)
  })
}

// Whether its sidecars are about different original times, so that there's no telling which is
// right.
pub fn History.is_ambiguous(self) -> Bool {
  @picture.sidecars.any(each => match each.contents.note {
    some(note) => not note.original.shows_same_second(@original)
    none => not @was_corrected() and not each.contents.shown.shows_same_second(@original)
  })
}

// Whether someone else has changed its capture time since it was corrected.
pub fn History.was_edited(self) -> Bool {
  var expected: List<Stamp> = [@original]
  expected.append(@picture.sidecars.filter_map(each => each.contents.note?.corrected))
  if @record is some(record) { expected.extend(record.written) }
  @picture.sidecars.any(each => {
    not expected.any(time => time.shows_same_second(each.contents.shown))
      or each.contents.has_new_offset()
  })
}
