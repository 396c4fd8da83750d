// Images that were missing from their pictures during an undo, and so kept a corrected time.
//
// They're kept apart from the pictures' records, since their pictures count as never corrected, and
// may be edited, moved or corrected afresh before they're back.
import system { FileTime }
import ./album { File, Picture }
import ./camera_names
import ./digest { Digest }
import ./history { History }
import ./journal { OriginalFile, PartedImage, Record }
import ./names
import ./stamp { Stamp }

pub fn missing_from(picture: Picture, record: Record) -> List<PartedImage> {
  record.files
    .filter((suffix, file) => picture.lacks_image(suffix) and not file.is_elsewhere)
    .map((suffix, file) => image_at(picture.name + suffix, file, record))
}

pub fn image_at(path: Str, file: OriginalFile, record: Record) -> PartedImage {
  PartedImage {
    path,
    file,
    camera: record.own_camera,
    original: record.original,
    written: record.written,
    lacks_times: record.lacks_times,
  }
}

pub type Index {
  images: [PartedImage],
  by_path: Map<Text, List<Int>> = Map(),
  by_digest: Map<Digest, List<Int>> = Map(),
  by_second: Map<Int, List<Int>> = Map(),  // an earlier release's, by their original times
}

pub fn Index.new(images: [PartedImage]) -> Index {
  var index = Index { images }
  for at, image in images {
    index.by_path.get_or_insert(image.path, []).push(at)
    digests = image.file.digests
    if digests.is_empty() {
      index.by_second.get_or_insert(image.original.second(), []).push(at)
    }

    for digest in digests { index.by_digest.get_or_insert(digest, []).push(at) }
  }

  index
}

// The positions of the images that one of a picture's files may be. `original` is the picture's
// time.
pub fn Index.suspects(self, file: File, original: Stamp) -> List<Int> {
  var positions = (@by_path.get(file.path) else []) + (@by_second.get(original.second()) else [])
  if file.digest is some(digest) and @by_digest.get(digest) is some(alike) {
    positions.extend(alike)
  }

  positions
}

// Finds the parted image that the file is.
pub fn Index.find(self, file: File, history: History) -> PartedImage? {
  if @images.is_empty() or not file.is_image() { return none }
  positions = @suspects(file, history.original)
  @images[try positions.first_where(at => is_back_as(@images[at], file, history))]
}

// The images that are back in a picture, by their suffixes.
pub fn Index.returned_to(self, history: History) -> Map<Text, PartedImage> {
  Map.of_pairs(history.picture.files.filter_map(file => {
    if history.has_record_of(file) { return none }
    (history.picture.suffix_of(file), try @find(file, history))
  }))
}

// Whether a picture with no dated sidecar has the image's second and camera.
pub fn has_exif_of(image: PartedImage, history: History) -> Bool {
  history.picture.exif_time is some(time)
    and time.shows_same_second(image.original)
    and camera_names.history_fits(history, image.camera)
}

// With no digest to go by, it takes the Exif data, the size and one more sign.
pub fn is_unchanged(image: PartedImage, file: File, history: History) -> Bool {
  if not image.file.digests.is_empty() { return image.file.has_contents_of(file) }
  has_exif_of(image, history)
    and image.file.size == file.stat.size
    and (names.file_name(file.path) == names.file_name(image.path)
      or was_given(image, file.stat.modified))
}

// Another file may have taken the image's path, and a copy has its contents, so it takes two of its
// path, its contents and its corrected time. Its contents are enough if it's still away from any
// sidecar, and no duplicate is known.
fn is_back_as(image: PartedImage, file: File, history: History) -> Bool {
  if history.picture.sidecars.is_empty()
      and not image.file.has_duplicate
      and is_unchanged(image, file, history) {
    return true
  }

  has_digest = image.file.has_contents_of(file)
  is_its_shot = has_digest
    or (history.original.shows_same_second(image.original)
      and camera_names.history_fits(history, image.camera))
  signs = [
    file.path == image.path,
    has_digest or (image.file.digests.is_empty() and image.file.size == file.stat.size),
    was_given(image, file.stat.modified),
  ]

  is_its_shot and signs.count(sign => sign) >= 2
}

pub fn was_given(image: PartedImage, modified: FileTime) -> Bool {
  image.written.any(time => stamp.could_be_stored_as(time.file_time(), modified))
}

// Whether this journal may have first seen the image with another folder's correction, and that
// folder's undo hasn't restored it since.
pub fn lacks_time(image: PartedImage, file: File) -> Bool {
  modified = file.stat.modified
  image.lacks_times and (modified == image.file.modified or was_given(image, modified))
}

// What to record of an image that's back. A time that another folder's undo gave it is kept.
pub fn original_file(image: PartedImage, file: File) -> OriginalFile {
  if not image.lacks_times or lacks_time(image, file) { return image.file }
  OriginalFile { ..image.file, modified: file.stat.modified }
}
