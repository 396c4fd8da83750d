// Images that were missing from their pictures during an undo, and so kept a corrected time.
//
// They're kept apart from the pictures' records, since their pictures count as never corrected, and
// may be edited, moved or corrected afresh before they're back.
import system { FileTime }
import ./album { File, Picture }
import ./digest { Digest }
import ./journal { OriginalFile, PartedImage, Record }
import ./stamp { Stamp }

pub fn missing_from(picture: Picture, record: Record) -> List<PartedImage> {
  record.files
    .filter((suffix, _) => picture.lacks_image(suffix))
    .map((suffix, file) => PartedImage {
      path: picture.name + suffix,
      file,
      camera: record.camera,
      original: record.original,
      written: record.written,
      lacks_times: record.lacks_times,
    })
}

pub type Index {
  images: [PartedImage],
  by_path: Map<Text, List<Int>> = Map(),

  // By their original second and each of their digests, or none for an earlier release's.
  by_contents: Map<(Int, Digest?), List<Int>> = Map(),
}

pub fn Index.new(images: [PartedImage]) -> Index {
  var index = Index { images }
  for at, image in images {
    index.by_path.get_or_insert(image.path, []).push(at)
    (second, digests) = (image.original.second(), image.file.digests)
    if digests.is_empty() { index.by_contents.get_or_insert((second, none), []).push(at) }
    for digest in digests {
      index.by_contents.get_or_insert((second, digest), []).push(at)
    }
  }

  index
}

// Finds the parted image that one of a picture's files is. `original` is the picture's time.
pub fn Index.find(self, file: File, picture: Picture, original: Stamp) -> PartedImage? {
  if @images.is_empty() or not file.is_image() { return none }

  positions = (@by_path.get(file.path) else [])
    + (@by_contents.get((original.second(), file.digest)) else [])
    + (@by_contents.get((original.second(), none)) else [])
  @images[try positions.first_where(at => is_back_as(@images[at], file, picture, original))]
}

// Another file may have taken the image's path, and a copy has its contents, so it takes two of its
// path, its contents and its corrected time.
fn is_back_as(image: PartedImage, file: File, picture: Picture, original: Stamp) -> Bool {
  has_digest = image.file.has_contents_of(file)
  is_its_shot = has_digest
    or (original.shows_same_second(image.original) and picture.could_be_from(image.camera))
  signs = [
    file.path == image.path,
    has_digest or (image.file.digests.is_empty() and image.file.size == file.stat.size),
    was_given(image, file.stat.modified),
  ]

  is_its_shot and signs.count(sign => sign) >= 2
}

fn was_given(image: PartedImage, modified: FileTime) -> Bool {
  image.written.any(time => stamp.could_be_stored_as(time.file_time(), modified))
}

// Whether this journal may have first seen the image with another folder's correction, and that
// folder's undo hasn't restored it since.
pub fn lacks_time(image: PartedImage, file: File) -> Bool {
  modified = file.stat.modified
  image.lacks_times and (modified == image.file.modified or was_given(image, modified))
}

// What to record of an image that's back. A time that another folder's undo gave it is kept.
pub fn original_file(image: PartedImage, file: File) -> OriginalFile {
  if not image.lacks_times or lacks_time(image, file) { return image.file }
  OriginalFile { ..image.file, modified: file.stat.modified }
}
