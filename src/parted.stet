// Images that were missing from their pictures during an undo, and so kept a corrected time.
//
// They're kept apart from the pictures' records, since their pictures count as never corrected, and
// may be edited, moved or corrected afresh before they're back.
import ./album { File, Picture }
import ./by_size
import ./camera_names
import ./history { History }
import ./image_records { Index }
import ./journal { ImageRecord, OriginalFile, Record }

pub fn missing_from(picture: Picture, record: Record) -> List<ImageRecord> {
  record.files
    .filter((suffix, file) => picture.lacks_image(suffix) and not file.is_elsewhere)
    .map((suffix, file) => image_records.of(picture.name + suffix, file, record))
}

// Finds the parted image that the file is. `awaited` is an index of the journal's.
pub fn find(awaited: Index, file: File, history: History) -> ImageRecord? {
  if awaited.images.is_empty() or not file.is_image() { return none }
  positions = awaited.suspects(file, history.original)
  awaited.images[try positions.first_where(at => is_back_as(awaited.images[at], file, history))]
}

// The images that are back in a picture, by their suffixes.
pub fn returned_to(awaited: Index, history: History) -> Map<Text, ImageRecord> {
  Map.of_pairs(history.picture.files.filter_map(file => {
    if history.has_record_of(file) { return none }
    (history.picture.suffix_of(file), try find(awaited, file, history))
  }))
}

// Another file may have taken the image's path, and a copy has its contents, so it takes two of its
// path, its contents and its corrected time. Its contents are enough if it's still away from any
// sidecar, and no duplicate is known.
fn is_back_as(image: ImageRecord, file: File, history: History) -> Bool {
  if history.picture.sidecars.is_empty()
      and not image.file.has_duplicate
      and image_records.is_unchanged(image, file, history) {
    return true
  }

  has_digest = image.file.has_contents_of(file)
  is_its_shot = has_digest
    or (history.original.shows_same_second(image.original)
      and camera_names.history_fits(history, image.camera))
  signs = [
    file.path == image.path,
    has_digest or by_size.may_have_contents(image, file),
    image.gave_rounded_file_time(file.stat.modified),
  ]

  is_its_shot and signs.count(sign => sign) >= 2
}

// Whether this journal may have first seen the image with another folder's correction, and that
// folder's undo hasn't restored it since.
pub fn lacks_time(image: ImageRecord, file: File) -> Bool {
  modified = file.stat.modified
  image.lacks_times and (modified == image.file.modified or image.gave_rounded_file_time(modified))
}

// What to record of an image that's back. A time that another folder's undo gave it is kept.
pub fn original_file(image: ImageRecord, file: File) -> OriginalFile {
  if not image.lacks_times or lacks_time(image, file) { return image.file }
  OriginalFile { ..image.file, modified: file.stat.modified }
}
