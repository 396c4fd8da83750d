// Knows an image by its size, where there's no digest to go by.
//
// Everywhere else, an image is a recorded one just if it has that one's digest. But an earlier
// release's record has none, and nor does an image that hasn't been read. Some cameras' raw files
// are all one size, so each rule here asks for other signs too.
import system { FileTime }
import ./album { File, Picture }
import ./history { History }
import ./image_records
import ./journal { ImageRecord, OriginalFile, Record }
import ./matching { Likeness, SharedImages }
import ./names
import ./stamp { Stamp }

// The first rules are for matching.stet, which compares whole pictures.

// A picture's note may have spared its images from being read.
pub fn stands_in(picture: Picture, record: Record) -> Bool {
  not record.has_digests() or (picture.note() is not none and picture.digests().is_empty())
}

pub type Index {
  // The names of the records with no digests, by a second that they've shown and an image's size.
  names: Map<(Int, Int), List<Text>> = Map(),

  // The sizes that images of different original times have.
  common_sizes: Set<Int> = Set(),
}

pub fn Index.new(records: Map<Text, Record>) -> Index {
  var index = Index {}, original_by_size = Map<Int, Stamp>()
  for name, record in records {
    for (_, size) in record.images() {
      first = original_by_size.get_or_insert(size, record.original)
      if first != record.original { index.common_sizes.add(size) }
      if record.has_digests() { continue }
      for time in record.times() {
        index.names.get_or_insert((time.second(), size), []).push(name)
      }
    }
  }

  index
}

// The records with no digests that have shown this second, and have one of the picture's sizes.
pub fn Index.suspects(self, picture: Picture, second: Int) -> Set<Text> {
  var suspects = Set<Text>()
  for (_, size) in picture.images() {
    if @names.get((second, size)) is some(sharing) { suspects.extend(sharing) }
  }

  suspects
}

pub fn Index.shared_images(self, picture: Picture, record: Record) -> SharedImages {
  (images, recorded) = (picture.images(), record.images())
  shared = images.intersection(recorded)
  SharedImages {
    has_any: not shared.is_empty(),
    has_all: images == recorded,
    possible_files: picture.files,
    has_rare_size: shared.any(((_, size)) => not @common_sizes.has(size)),
    has_two_sizes: shared.size > 1,
  }
}

// Whether a picture with no note, which shares a size with a record, has that record's image.
pub fn shows_move(likeness: Likeness) -> Bool {
  likeness.has_modified_time
    or likeness.has_given_file_time
    or likeness.has_two_sizes
    or (likeness.has_rare_size and (likeness.has_exact_time or likeness.has_name))
}

// A copy needs more than a move does. A new picture that's taken for one loses its own time for
// good, and it can have a sign or two by chance.
pub fn shows_copy(likeness: Likeness) -> Bool {
  is_same_shot = (likeness.has_camera and likeness.shares_image) or likeness.has_same_images
  if not is_same_shot { return false }

  // It's still in its place, and its copy got the record.
  if likeness.has_name and likeness.has_given_file_time { return true }

  signs = [
    likeness.has_file_name,
    likeness.has_exact_time,
    likeness.has_given_file_time,
    likeness.has_rare_size,
    likeness.has_two_sizes,
  ]

  signs.count(sign => sign) >= 3 or (likeness.has_two_sizes and likeness.has_rare_size)
}

// The next are for image_records.stet and parted.stet, which follow one image.

// The positions of the images with no digests, by the second of their original times.
pub fn positions_by_second(images: [ImageRecord]) -> Map<Int, List<Int>> {
  var positions = Map<Int, List<Int>>()
  for at, image in images {
    if image.file.digests.is_empty() {
      positions.get_or_insert(image.original.second(), []).push(at)
    }
  }

  positions
}

// Whether the image has no digests, and the file has its size.
pub fn may_have_contents(image: ImageRecord, file: File) -> Bool {
  image.file.digests.is_empty() and image.file.size == file.stat.size
}

// It takes the size, the Exif data and one more sign.
pub fn is_unchanged(image: ImageRecord, file: File, history: History) -> Bool {
  may_have_contents(image, file)
    and image_records.has_exif_of(image, history)
    and (names.file_name(file.path) == names.file_name(image.path)
      or image.gave_rounded_file_time(file.stat.modified))
}

// The last are for foreign.stet, which looks for misfiled images.

// Whether the file is as the correction left the record's image with that suffix.
pub fn is_as_left(file: File, suffix: Str, record: Record) -> Bool {
  record.files.get(suffix) is some(recorded)
    and (recorded.digests.is_empty() or file.digest is none)
    and recorded.size == file.stat.size
    and record.explains(suffix, file.stat.modified)
}

// What a corrected image is known by under any name.
pub data Mark { size: Int, modified: FileTime }

pub fn mark_of(file: File) -> Mark { Mark { size: file.stat.size, modified: file.stat.modified } }

// An image with digests has none of these.
pub fn recorded_marks(file: OriginalFile, written: [Stamp]) -> List<Mark> {
  if not file.digests.is_empty() { return [] }
  written.map(time => Mark { size: file.size, modified: time.file_time() })
}
