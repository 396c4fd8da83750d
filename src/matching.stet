// Finds each picture's record in the journal, wherever the picture is now.
//
// No one thing tells. Cameras reuse names, two cards may have pictures of the same second, some raw
// files are all one size, and editors rewrite previews and drop notes. So each record goes to the
// picture that's most like it, and only a copy gets one that's taken.
import ./album { Picture }
import ./journal { Record }
import ./names

// What a picture has in common with a record. These compare field by field, so the weightiest
// comes first.
data Likeness {
  has_second: Bool,  // the original in its note, or else the time that it shows, is the record's
  shares_image: Bool,
  has_same_images: Bool,
  has_modified_time: Bool,  // one of its files has the time that it had, or one that it was given
  has_exact_time: Bool,     // the correction in its note, or else the time that it shows
  has_name: Bool,
  has_file_name: Bool,
  has_camera: Bool,
}

Likeness is Ordered

data Candidate { name: Text, likeness: Likeness }

// The names of the records, by a second that they've shown and the size of one of their images.
// With no size, it's all that have shown that second.
type Index = Map<(Int, Int?), List<Text>>

// Returns the name of each picture's record, in the same order as `pictures`.
pub fn find_records(pictures: [Picture], records: Map<Text, Record>) -> List<Text?> {
  index = index_of(records)
  var found: List<Text?> = List.filled(pictures.size, none)

  // A picture that loses its record to a closer match waits for another turn.
  var owners = Map<Text, (Int, Likeness)>(), waiting = List.filled_by(pictures.size, at => at)
  waiting.reverse()
  while waiting.pop() is some(at) {
    picture = pictures[at]
    possible = candidates(picture, records, index)
    winnable = possible.filter(each => {
      owners.get(each.name) is not some((_, closest)) or closest < each.likeness
    })

    if winnable.max_by(each => each.likeness) is some(best) {
      if owners.put(best.name, (at, best.likeness)) is some((loser, _)) { waiting.push(loser) }
      found[at] = best.name
    } else {
      copied = possible.filter(each => is_copy(picture, records[each.name], each.likeness))
      found[at] = copied.max_by(each => each.likeness)?.name
    }
  }

  found
}

fn index_of(records: Map<Text, Record>) -> Index {
  var index = Index()
  for name, record in records {
    images = record.images()
    for time in record.times() {
      index.get_or_insert((time.second(), none), []).push(name)
      for (_, size) in images { index.get_or_insert((time.second(), size), []).push(name) }
    }
  }

  index
}

// The records that could be the picture's.
fn candidates(picture: Picture, records: Map<Text, Record>, index: Index) -> List<Candidate> {
  namesake = candidate(picture, picture.name, records)

  // Most pictures are just as they were left, and thousands of scans may share one second.
  if namesake is some(same) and same.likeness.is_untouched() { return [same] }

  second = (picture.note()?.original else picture.shown()).second()
  var others = Set<Text>()
  for (_, size) in picture.images() {
    if index.get((second, size)) is some(sharing) { others.extend(sharing) }
  }

  // A picture may have no images, and a note can find its record though they were all edited.
  needs_no_size = picture.images().is_empty() or picture.note() is not none
  if others.is_empty() and needs_no_size and index.get((second, none)) is some(all) {
    others.extend(all)
  }

  var possible = others.filter_map(name => candidate(picture, name, records))
  if namesake is some(same) { possible.push(same) }
  possible
}

// Returns none if the record can't be the picture's.
fn candidate(picture: Picture, name: Str, records: Map<Text, Record>) -> Candidate? {
  record = try records.get(name)
  if not album.could_be_one_camera(picture.camera, record.camera) { return none }

  note = picture.note()
  if note is some(noted) and noted.original != record.original { return none }

  likeness = compare(picture, name, record)
  could_be = if likeness.has_name {
    // Cameras reuse names, so the name isn't enough.
    likeness.has_second or likeness.shares_image
  } else {
    // A new picture may happen to show a time that another was given, so nor is the time.
    has_more_in_common = likeness.shares_image
      or (note is not none and likeness.has_exact_time)
      or (likeness.has_same_images and likeness.has_file_name)
    likeness.has_second and has_more_in_common
  }

  if could_be { Candidate { name, likeness } } else { none }
}

fn compare(picture: Picture, name: Str, record: Record) -> Likeness {
  (images, recorded_images) = (picture.images(), record.images())
  note = picture.note()
  Likeness {
    has_second: record.has_shown(note?.original else picture.shown()),
    shares_image: images.has_any(recorded_images),
    has_same_images: images == recorded_images,
    has_modified_time: picture.files.any(file => {
      record.files.get(picture.suffix_of(file))?.modified == file.stat.modified
        or record.gave(file.stat.modified)
    }),
    has_exact_time: record.times().has(note?.corrected else picture.shown()),
    has_name: name == picture.name,
    has_file_name: names.file_name(name) == names.file_name(picture.name),
    has_camera: record.camera == picture.camera,
  }
}

fn Likeness.is_untouched(self) -> Bool {
  @has_name and @has_second and @has_same_images and @has_modified_time and @has_exact_time
}

// Whether a picture is a copy of the one that has the record, and not a different picture.
fn is_copy(picture: Picture, record: Record, likeness: Likeness) -> Bool {
  is_same_shot = likeness.has_camera and likeness.shares_image
  if picture.note() is not none {
    return is_same_shot
      or (likeness.has_exact_time and (likeness.has_name or likeness.has_same_images))
  }

  // One that shows the original time loses nothing by starting afresh.
  if not likeness.has_second or picture.shown().shows_same_second(record.original) { return false }

  // Another card's raw file may well have the same size, so that alone isn't enough.
  is_same_shot
    or (likeness.has_same_images and (likeness.has_file_name or picture.images().size > 1))
}
