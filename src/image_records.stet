// Compares one file with the records of single images, wherever its picture's record is.
import ./album { File }
import ./by_size
import ./camera_names
import ./digest { Digest }
import ./history { History }
import ./journal { ImageRecord, OriginalFile, Record }
import ./stamp { Stamp }

pub fn of(path: Str, file: OriginalFile, record: Record) -> ImageRecord {
  ImageRecord {
    path,
    file,
    camera: record.own_camera,
    original: record.original,
    written: record.written,
    lacks_times: record.lacks_times,
  }
}

pub type Index {
  pub readonly images: [ImageRecord],
  by_path: Map<Text, List<Int>> = Map(),
  by_digest: Map<Digest, List<Int>> = Map(),
  by_second: Map<Int, List<Int>>,  // only those with no digests
}

pub fn Index.new(images: [ImageRecord]) -> Index {
  var index = Index { images, by_second: by_size.positions_by_second(images) }
  for at, image in images {
    index.by_path.get_or_insert(image.path, []).push(at)
    for digest in image.file.digests { index.by_digest.get_or_insert(digest, []).push(at) }
  }

  index
}

// The positions of the images that one of a picture's files may be. `original` is the picture's
// time.
pub fn Index.suspects(self, file: File, original: Stamp) -> List<Int> {
  var positions = (@by_path.get(file.path) else []) + (@by_second.get(original.second()) else [])
  if file.digest is some(digest) and @by_digest.get(digest) is some(alike) {
    positions.extend(alike)
  }

  positions
}

// Whether a picture with no dated sidecar has the image's second and camera.
pub fn has_exif_of(image: ImageRecord, history: History) -> Bool {
  history.picture.exif_time is some(time)
    and time.shows_same_second(image.original)
    and camera_names.history_fits(history, image.camera)
}

pub fn is_unchanged(image: ImageRecord, file: File, history: History) -> Bool {
  image.file.has_contents_of(file) or by_size.is_unchanged(image, file, history)
}
