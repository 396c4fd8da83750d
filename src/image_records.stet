// Compares one file with the records of single images, wherever its picture's record is.
import ./album { File }
import ./camera_names
import ./digest { Digest }
import ./history { History }
import ./journal { ImageRecord, OriginalFile, Record }
import ./names
import ./stamp { Stamp }

pub fn of(path: Str, file: OriginalFile, record: Record) -> ImageRecord {
  ImageRecord {
    path,
    file,
    camera: record.own_camera,
    original: record.original,
    written: record.written,
    lacks_times: record.lacks_times,
  }
}

pub type Index {
  pub readonly images: [ImageRecord],
  by_path: Map<Text, List<Int>> = Map(),
  by_digest: Map<Digest, List<Int>> = Map(),
  by_second: Map<Int, List<Int>> = Map(),  // an earlier release's, by their original times
}

pub fn Index.new(images: [ImageRecord]) -> Index {
  var index = Index { images }
  for at, image in images {
    index.by_path.get_or_insert(image.path, []).push(at)
    digests = image.file.digests
    if digests.is_empty() {
      index.by_second.get_or_insert(image.original.second(), []).push(at)
    }

    for digest in digests { index.by_digest.get_or_insert(digest, []).push(at) }
  }

  index
}

// The positions of the images that one of a picture's files may be. `original` is the picture's
// time.
pub fn Index.suspects(self, file: File, original: Stamp) -> List<Int> {
  var positions = (@by_path.get(file.path) else []) + (@by_second.get(original.second()) else [])
  if file.digest is some(digest) and @by_digest.get(digest) is some(alike) {
    positions.extend(alike)
  }

  positions
}

// Whether a picture with no dated sidecar has the image's second and camera.
pub fn has_exif_of(image: ImageRecord, history: History) -> Bool {
  history.picture.exif_time is some(time)
    and time.shows_same_second(image.original)
    and camera_names.history_fits(history, image.camera)
}

// With no digest to go by, it takes the Exif data, the size and one more sign.
pub fn is_unchanged(image: ImageRecord, file: File, history: History) -> Bool {
  if not image.file.digests.is_empty() { return image.file.has_contents_of(file) }
  has_exif_of(image, history)
    and image.file.size == file.stat.size
    and (names.file_name(file.path) == names.file_name(image.path)
      or image.gave_rounded_file_time(file.stat.modified))
}
