// What the program remembers about a folder from one run to the next.
import json { Json }
import system { FileTime }
import ./album { File, Images, Picture }
import ./camera_names
import ./digest { Digest }
import ./names
import ./stamp { Stamp }

pub data Journal {
  corrections: Map<Text, KnownTimes> = Map(),  // by camera

  // The cameras whose files may not match `corrections` yet. One that has no correction there is
  // being undone.
  unfinished: Set<Text> = Set(),
  pictures: Map<Text, Record> = Map(),  // by name
  parted: List<ImageRecord> = [],  // the images that were missing when their pictures were undone
}

pub Journal is Json { is_saved = true }

// A picture whose true time the photographer gave.
pub data Known { picture: Text, original: Stamp, truth: TrueTime }

pub type KnownTimes = List<Known> where it.size > 0
pub type TrueTime = Stamp where it.offset is not none

// A picture as it was before its first correction.
pub data Record {
  own_camera: Text,  // as of the last time that the journal was saved
  original: Stamp,
  written: List<Stamp> = [],               // every time that a correction has set out to give it
  files: Map<Text, OriginalFile> = Map(),  // by what follows the picture's name, such as .CR3

  // Whether some of those files were first seen with a corrected time, so that undo can't give
  // theirs back.
  lacks_times: Bool = false,

  // What it still has to become, if it left its camera while that was unfinished.
  pending: Outcome? = none,

  // The time that it was left showing, or until the work is finished, the ones before and after.
  // It's empty in an earlier release's record.
  latest: List<Stamp> = [],

  // Whether the undo that's under way leaves the picture with no dated sidecar.
  loses_time: Bool = false,

  // Whether `original` came from Exif data. An earlier release's record doesn't say.
  is_from_exif: Bool? = none,

  // The camera that it was corrected with, if `own_camera` is that name without the serial number.
  // The two are kept apart, since the picture may yet turn out to have another number.
  counted_as: Text? = none,
}

pub Record is Json { own_camera as "camera" }

pub type Outcome = corrected(Stamp) | restored

pub data OriginalFile {
  modified: FileTime,
  size: Int,

  // What an image has held at each correction. It's empty in an earlier release's record.
  digests: List<Digest> = [],

  // Whether the image was found in another picture, whose record it has gone into.
  is_elsewhere: Bool = false,

  // Whether another image with the same contents has been undone, and so has no record to show that
  // it isn't this one.
  has_duplicate: Bool = false,

  // Whether it's a sidecar that had no capture time until a correction gave it one.
  was_undated: Bool = false,
}

pub OriginalFile is Json { omits_defaults = true }

// What the journal knows of one image, in a form that can stand apart from its picture's record.
// The last four are copied from there.
pub data ImageRecord {
  path: Text,
  file: OriginalFile,
  camera: Text,
  original: Stamp,
  written: List<Stamp>,
  lacks_times: Bool,
}

// What a camera's pictures are waiting for.
pub type Work = correction(read KnownTimes) | undo

// Returns none if the camera's work is finished. The last two are a Journal's or an Agenda's.
pub fn work_on(camera: Str, corrections: Map<Text, KnownTimes>, unfinished: Set<Text>) -> Work? {
  if not unfinished.has(camera) { return none }
  if corrections.get(camera) is some(known) { :correction(known) } else { :undo }
}

pub fn Journal.is_empty(self) -> Bool { self == Journal {} }

// Frees a name for another picture. The record of one that has left it moves to a hidden folder,
// where no picture is ever found.
pub fn Journal.set_aside(edit self, name: Str) {
  // No record is lost.
  claim if (old @pictures).get(name) is some(moved) {
    any other, record in @pictures { other != name and identical(record, moved) }
  }

  claim every other, record in old @pictures {
    if other != name { @pictures.has(other) and identical(@pictures[other], record) }
  }

  record = @pictures.swap_remove(name) else return
  var hidden = ".away/{name}"
  while @pictures.has(hidden) { hidden = ".{hidden}" }

  @pictures[hidden] = record
}

// The name that a record had before it was set aside, if it was.
pub fn last_name(name: Str) -> Str {
  if name.starts_with(".") { name.cut('/').1 else name } else { name }
}

// The first release recorded a moved picture afresh if it named no camera, with the modification
// times that its correction had given it. This joins such a record to the one before it.
pub fn Journal.with_records_joined(self, pictures: [Picture]) -> Journal {
  present = Map.of(pictures, picture => (picture.name, picture.images()))

  // The records whose pictures have left, by the modification times that they gave them.
  var left = Map<(Stamp, FileTime), List<Text>>(), joined = Set<Text>()
  var journal = copy self
  for name, later in @pictures {
    suspects = later.files.values().filter_map(file => left.get((later.original, file.modified)))
    earlier_name = suspects.flat_map(each => each).first_where(each => {
      not joined.has(each) and later.follows(journal.pictures[each])
    })

    if earlier_name is some(found) {
      earlier = journal.pictures[found]
      edit record = journal.pictures[name]
      for suffix, file in earlier.files { record.files[suffix] = file }
      for time in earlier.written { _ = record.written.push_unique(time) }
      joined.add(found)
    }

    if present.get(name) is some(images) and images.has_any(later.images()) { continue }
    for time in later.written {
      left.get_or_insert((later.original, time.file_time()), []).push(name)
    }
  }

  journal.pictures.retain((name, _) => not joined.has(name))
  journal
}

// Whether this record first saw one of the other's images with a time that the other gave it.
fn Record.follows(self, earlier: Record) -> Bool {
  not @has_digests()
    and @own_camera != earlier.own_camera
    and camera_names.record_fits(self, earlier.own_camera)
    and @files.any((suffix, file) => {
      names.is_image(suffix)
        and earlier.files.get(suffix) is some(was)
        and was.size == file.size
        and was.modified != file.modified
        and earlier.gave_exact_file_time(file.modified)
    })
}

// Notes the recorded images that have the contents of an undone one.
pub fn Journal.mark_duplicates(edit self, undone: Set<Digest>) {
  for _, edit record in @pictures {
    for _, edit file in record.files { file.mark_duplicate(undone) }
  }

  for edit image in @parted { image.file.mark_duplicate(undone) }
}

fn OriginalFile.mark_duplicate(edit self, undone: Set<Digest>) {
  if @digests.any(digest => undone.has(digest)) { @has_duplicate = true }
}

pub fn Record.has_handed_over(self) -> Bool { @files.any((_, file) => file.is_elsewhere) }

// Whether one of the two has handed an image over to the other.
pub fn Record.was_split_with(self, other: Record) -> Bool {
  (@has_handed_over() or other.has_handed_over())
    and Set.of(@digests()).has_any(Set.of(other.digests()))
}

// Whether the record of a picture that has gone has nothing left to wait for.
pub fn Record.is_spent(self) -> Bool {
  @files.is_empty()
    or (@has_handed_over()
      and @files.all((suffix, file) => file.is_elsewhere or not names.is_image(suffix)))
}

pub fn Record.times(self) -> List<Stamp> { [@original] + @written }

pub fn Record.has_shown(self, shown: Stamp) -> Bool {
  @times().any(time => time.shows_same_second(shown))
}

// Whether a correction gave the picture a capture time in this second.
pub fn Record.gave_capture_time(self, shown: Stamp) -> Bool {
  @written.any(time => time.shows_same_second(shown))
}

// Whether a correction gave its files this very modification time.
pub fn Record.gave_exact_file_time(self, modified: FileTime) -> Bool {
  @written.any(time => time.file_time() == modified)
}

// The same, but allowing for a disk that rounds it.
pub fn Record.gave_rounded_file_time(self, modified: FileTime) -> Bool {
  any_rounds_to(@written, modified)
}

pub fn ImageRecord.gave_rounded_file_time(self, modified: FileTime) -> Bool {
  any_rounds_to(@written, modified)
}

fn any_rounds_to(written: [Stamp], modified: FileTime) -> Bool {
  written.any(time => stamp.could_be_stored_as(time.file_time(), modified))
}

// Whether a file's modification time is the one that's recorded for it, or one that it was given.
pub fn Record.explains(self, suffix: Str, modified: FileTime) -> Bool {
  @files.get(suffix)?.modified == modified or @gave_rounded_file_time(modified)
}

// A record, brought up to date with what has happened to its picture's files.
pub fn Journal.record_for(self, picture: Picture, saved: Record) -> Record {
  var record = saved.respelled_for(picture)
  if not @was_undone_elsewhere(picture, record) { return record }

  // That undo has given back the times that this journal never saw, so they're the ones to keep.
  // A missing image's is still unknown.
  record.lacks_times =
    record.files.any((suffix, file) => not file.is_elsewhere and picture.lacks_image(suffix))
  for file in picture.files {
    suffix = picture.suffix_of(file)
    if record.explains(suffix, file.stat.modified) {
      record.lacks_times = true
    } else if edit record.files.get(suffix) is some(recorded) {
      recorded.modified = file.stat.modified
    }
  }

  record
}

// Whether a picture that was first seen corrected has since been undone from another folder.
fn Journal.was_undone_elsewhere(self, picture: Picture, record: Record) -> Bool {
  if not record.lacks_times or picture.note() is not none { return false }
  if not picture.shown().shows_same_second(record.original) { return false }

  // An undo that's interrupted here can leave a sidecar with the time at which it was rewritten.
  picture.files.any(file => {
    not record.explains(picture.suffix_of(file), file.stat.modified)
      and not (@is_undoing(record) and names.is_sidecar(file.path))
  })
}

pub fn Journal.is_undoing(self, record: Record) -> Bool {
  record.pending == :restored
    or work_on(record.listed_camera(), @corrections, @unfinished) is some(:undo)
}

// Whether an interrupted undo has original modification times to give back.
pub fn Journal.is_restoring_times(self) -> Bool {
  @pictures.any((_, record) => {
    @is_undoing(record) and not record.lacks_times and not record.files.is_empty()
  })
}

// The name that the journal has its camera's correction under.
pub fn Record.listed_camera(self) -> Str { @counted_as else @own_camera }

// The record with its files under the suffixes that they have now, since a rename may turn .CR3
// into .cr3, .JPG into .jpeg, or .xmp into .cr3.xmp.
fn Record.respelled_for(self, picture: Picture) -> Record {
  suffixes = picture.files.map(file => picture.suffix_of(file))
  var record = copy self
  for at, suffix in suffixes {
    if record.files.has(suffix) { continue }
    gone = record.files.keys().filter(each => not suffixes.has(each))
    former = gone.first_where(each => each.equals_no_case_ascii(suffix))
      else gone.first_where(each => names.is_sidecar(each) and names.is_sidecar(suffix))
      else gone.first_where(each => record.files[each].has_contents_of(picture.files[at]))
      else continue
    record.files[suffix] = record.files.swap_remove(former) else panic("it was just listed")
  }

  // If such an image is back, its entry is in the other record.
  record.files.retain((suffix, file) => not file.is_elsewhere or not suffixes.has(suffix))
  record
}

pub fn Record.images(self) -> Images {
  images = @files.filter((suffix, _) => names.is_image(suffix))
  Set.of(images.map((suffix, file) => (suffix.lower_ascii(), file.size)))
}

pub fn Record.has_sidecar(self) -> Bool { @files.any((suffix, _) => names.is_sidecar(suffix)) }

pub fn Record.has_digests(self) -> Bool { @files.any((_, file) => not file.digests.is_empty()) }

pub fn Record.digests(self) -> List<Digest> { @files.values().flat_map(file => file.digests) }

// Whether the file is this image, unchanged.
pub fn OriginalFile.has_contents_of(self, file: File) -> Bool {
  file.digest is some(digest) and @digests.has(digest)
}

pub fn Record.has_contents_of(self, file: File) -> Bool {
  @files.any((_, recorded) => recorded.has_contents_of(file))
}
