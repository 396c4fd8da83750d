// Finds each picture's record in the journal, wherever the picture is now.
//
// No one thing tells. Cameras reuse names, two cards may have pictures of the same second, and
// editors rewrite images and drop notes. So each record goes to the picture that's most like it,
// and only a copy gets one that's taken.
import ./album { File, Picture }
import ./by_size
import ./camera_names
import ./digest { Digest }
import ./journal { Record }
import ./names
import ./stamp

// What a picture has in common with a record. These compare field by field, so the weightiest
// comes first.
pub data Likeness {
  has_second: Bool,  // the original in its note, or else the time that it shows, is the record's
  shares_image: Bool,
  shares_digest: Bool,
  is_intact: Bool,        // it shares a digest and is current, unlike an uncorrected duplicate
  has_its_sidecar: Bool,  // both or neither have one that the tool didn't make
  has_same_images: Bool,
  has_modified_time: Bool,  // one of its files has the time that it had, or one that it was given
  is_current: Bool,         // the record's picture wasn't left showing another second
  has_exact_time: Bool,     // the correction in its note, or else the time that it shows
  has_name: Bool,
  has_file_name: Bool,
  has_camera: Bool,
  has_note: Bool,
  has_given_file_time: Bool,  // one of its files has a time that it was given, perhaps rounded
  has_rare_size: Bool,        // it shares an image whose size is that of no other shot's
  has_two_sizes: Bool,        // it shares more than one image
}

Likeness is Ordered

// Which of a picture's images are a record's.
pub data SharedImages {
  has_any: Bool,
  has_all: Bool,  // neither has an image that the other lacks
  has_digest: Bool = false,
  possible_files: List<File>,  // all of the picture's but the images that are known to differ

  // Only by_size.stet sets these.
  has_rare_size: Bool = false,
  has_two_sizes: Bool = false,
}

data Candidate { name: Text, likeness: Likeness }

// The picture that has each record so far, by its position, and how like the record it is.
type Owners = Map<Text, (Int, Likeness)>

fn Candidate.can_win(self, owners: Owners) -> Bool {
  owners.get(@name) is not some((_, closest)) or closest < @likeness
}

// `copied` has the records that the picture could have as a copy.
fn closest_of(
  picture: Picture,
  winnable: [Candidate],
  copied: [Candidate],
  records: Map<Text, Record>,
) -> Candidate? {
  claim if result is some(closest) { winnable.has(closest) }
  claim if result is none { winnable.is_empty() or not copied.is_empty() }

  // A copy may have been given the name of a picture that has gone, and mustn't get its record.
  is_identified = copied.any(each => each.likeness.shares_digest)
  allowed = winnable.filter(each => {
    each.likeness.shares_image
      or not is_identified
      or copied.any(other => may_have_traded(picture, each, other, records))
  })

  // A record stays with its sidecar when the parts of one picture trade images.
  closest = try allowed.max_by(each => each.likeness)
  suited = try allowed.max_by(
    each => (each.likeness.has_its_sidecar, each.likeness.has_name, each.likeness)
  )
  if may_have_traded(picture, suited, closest, records) { suited } else { closest }
}

// Whether the picture's sidecar may be one record's, though it has an image from the other.
fn may_have_traded(
  picture: Picture,
  one: Candidate,
  other: Candidate,
  records: Map<Text, Record>,
) -> Bool {
  record = records[one.name]
  if not one.likeness.has_note or not record.has_digests() { return false }
  if record.was_split_with(records[other.name]) { return true }

  // Two pictures that both had sidecars of their own are likelier to have been moved whole.
  one.likeness.has_exact_time
    and one.likeness.has_its_sidecar
    and not (record.has_sidecar() and records[other.name].has_sidecar())
    and picture.files.all(file => {
      not file.is_image()
        or not record.files.has(picture.suffix_of(file))
        or record.has_contents_of(file)
    })
}

data Index {
  // The names of the records, by a second that they've shown.
  by_second: Map<Int, List<Text>> = Map(),

  // The same, by a second that they've shown and their file name.
  namesakes: Map<(Int, Text), List<Text>> = Map(),

  // The same, by a second that they've shown and the digest of one of their images.
  by_digest: Map<(Int, Digest), List<Text>> = Map(),

  sizes: by_size.Index,
}

// Returns the name of each picture's record, in the same order as `pictures`.
pub fn find_records(pictures: [Picture], records: Map<Text, Record>) -> List<Text?> {
  claim result.size == pictures.size
  claim every at in 0..pictures.size {
    if pictures[at].sidecars.is_empty() and pictures[at].has_image() { result[at] is none }
  }

  // What's claimed of match_sidecars still holds of the whole answer.
  claim every at in 0..pictures.size {
    if not pictures[at].sidecars.is_empty() {
      result[at] == match_sidecars(pictures, records)[at]
        or (result[at] is none and pictures[at].note() is none)
    }
  }

  matched = match_sidecars(pictures, records)
  var taken = Set<Text>(), noted = Set<Text>()
  for at, picture in pictures {
    name = matched[at] else continue
    taken.add(name)
    if picture.note() is not none { noted.add(name) }
  }

  List.filled_by(pictures.size, at => {
    picture = pictures[at]
    if picture.sidecars.is_empty() { return record_without_sidecar(picture, records, taken) }

    // A record stays with the sidecar that has its note. An image that has left it is no copy.
    name = try matched[at]
    if noted.has(name) and has_fresh_sidecar(picture, records[name]) { none } else { name }
  })
}

// A picture with no dated sidecar is left to handover.stet, which follows its images. But an undo
// can leave one with no image either, and that has only its name to go by.
fn record_without_sidecar(picture: Picture, records: Map<Text, Record>, taken: Set<Text>) -> Text? {
  if picture.has_image() { return none }
  if records.has(picture.name) and not taken.has(picture.name) { picture.name } else { none }
}

// Whether it's a corrected image that has left its sidecar behind, and has been given another from
// its Exif data.
fn has_fresh_sidecar(picture: Picture, record: Record) -> Bool {
  picture.note() is none
    and picture.shown().shows_same_second(record.original)
    and not record.written.has(picture.shown())
    and picture.files.any(
      file => record.has_contents_of(file) and record.gave_exact_file_time(file.stat.modified)
    )
}

// The record that each picture with a dated sidecar is most like, if it can have one.
fn match_sidecars(pictures: [Picture], records: Map<Text, Record>) -> List<Text?> {
  claim result.size == pictures.size
  claim every at in 0..pictures.size {
    if result[at] is some(name) {
      records.has(name) and may_have(pictures[at], name, records[name])
    }
  }

  // A new picture with its own file name and images never gets another's times, unless they're from
  // an earlier release's record.
  claim every at in 0..pictures.size {
    if result[at] is some(name) and records.get(name) is some(record) and has_digests(record) {
      pictures[at].note() is not none
        or names.file_name(pictures[at].name) == names.file_name(name)
        or has_unchanged_image(pictures[at], record)
    }
  }

  // A picture that's as a correction left it is never taken for a new one.
  claim every at in 0..pictures.size {
    if is_as_left(pictures[at], records) { result[at] is not none }
  }

  // A time and one image's size never make a picture the copy of another.
  claim every a in 0..pictures.size {
    every b in 0..a {
      if result[a] is some(name) and result[b] == name {
        looks_copied(pictures[a], name, records[name])
          or looks_copied(pictures[b], name, records[name])
      }
    }
  }

  index = index_of(records)
  var found: List<Text?> = List.filled(pictures.size, none)

  // A picture that loses its record to a closer match waits for another turn.
  var owners: Owners = Map(), waiting = List.filled_by(pictures.size, at => at)
  waiting.reverse()
  while waiting.pop() is some(at) {
    invariant found.size == pictures.size
    invariant every each in 0..pictures.size {
      if found[each] is some(name) {
        records.has(name) and may_have(pictures[each], name, records[name])
      }
    }

    invariant every each in 0..pictures.size {
      if is_as_left(pictures[each], records) { found[each] is not none or waiting.has(each) }
    }

    invariant every each in 0..pictures.size {
      if found[each] is some(name) and not waiting.has(each) {
        (owners.get(name) is some((owner, _)) and owner == each)
          or looks_copied(pictures[each], name, records[name])
      }
    }

    picture = pictures[at]
    possible = candidates(picture, records, index, owners)
    copied = possible.filter(each => is_copy(picture, records[each.name], each.likeness))

    winnable = possible.filter(each => each.can_win(owners))
    if closest_of(picture, winnable, copied, records) is some(best) {
      if owners.put(best.name, (at, best.likeness)) is some((loser, _)) { waiting.push(loser) }
      found[at] = best.name
    } else {
      found[at] = copied.max_by(each => each.likeness)?.name
    }
  }

  found
}

// The names of the pictures that may have a record, but lack the place and the note to show it.
pub fn in_doubt(pictures: [Picture], records: Map<Text, Record>) -> Set<Text> {
  var cameras_by_second = Map<Int, List<Text>>()
  for _, record in records {
    for time in record.times() {
      _ = cameras_by_second.get_or_insert(time.second(), []).push_unique(record.own_camera)
    }
  }

  Set.of(pictures.filter_map(picture => {
    note = picture.note()
    is_in_doubt = if records.get(picture.name) is some(record) {
      note?.original != record.original or picture.stated_camera != record.own_camera
    } else {
      cameras_by_second.get((note?.original else picture.shown()).second()) is some(cameras)
        and cameras.any(
          camera => camera_names.picture_fits(picture, camera)
            or camera_names.sidecars_allow(picture, camera)
        )
    }

    if is_in_doubt { picture.name } else { none }
  }))
}

spec fn may_have(picture: Picture, name: Str, record: Record) -> Bool {
  if picture.sidecars.is_empty() { return false }
  if are_two_cameras(picture.stated_camera, record.own_camera)
      and not only_lacks_parts(picture, record.own_camera) {
    return false
  }

  if picture.note() is some(note) { return note.original == record.original }

  // The time alone is never enough, and nor is a name or an image.
  has_time = record.has_shown(picture.shown())
  has_name = names.file_name(name) == names.file_name(picture.name)
  has_image = has_image_of(picture, record)
  (has_time and has_name) or (has_time and has_image) or (has_name and has_image)
}

spec fn has_image_of(picture: Picture, record: Record) -> Bool {
  if has_digests(record) {
    has_unchanged_image(picture, record)
  } else {
    picture.images().has_any(record.images())
  }
}

spec fn has_digests(record: Record) -> Bool {
  any _, recorded in record.files { not recorded.digests.is_empty() }
}

spec fn has_unchanged_image(picture: Picture, record: Record) -> Bool {
  any file in picture.files {
    file.digest is some(digest) and any _, recorded in record.files { recorded.digests.has(digest) }
  }
}

// Both are named, and one name isn't just the other with a serial number.
spec fn are_two_cameras(one: Str, other: Str) -> Bool {
  is_named(one)
    and is_named(other)
    and one != other
    and not one.starts_with("{other} #")
    and not other.starts_with("{one} #")
}

spec fn only_lacks_parts(picture: Picture, camera: Str) -> Bool {
  picture.naming.is_part_of(camera)
    or picture.naming.covers(camera)
    or camera_names.sidecars_allow(picture, camera)
}

spec fn is_named(camera: Str) -> Bool { not camera.starts_with("unnamed camera in ./") }

spec fn is_as_left(picture: Picture, records: Map<Text, Record>) -> Bool {
  records.get(picture.name) is some(record)
    and record.own_camera == picture.stated_camera
    and picture.note() is some(note)
    and note.original == record.original
    and record.written.has(note.corrected)
}

spec fn looks_copied(picture: Picture, name: Str, record: Record) -> Bool {
  picture.note() is not none
    or names.file_name(name) == names.file_name(picture.name)
    or has_unchanged_image(picture, record)
    or picture.files.count(file => names.is_image(file.path)) > 1
    or any file in picture.files {
      any time in record.written {
        stamp.could_be_stored_as(time.file_time(), file.stat.modified)
      }
    }
}

spec fn is_telling(likeness: Likeness) -> Bool {
  likeness.shares_digest
    or likeness.has_file_name
    or likeness.has_given_file_time
    or likeness.has_two_sizes
}

fn index_of(records: Map<Text, Record>) -> Index {
  var index = Index { sizes: by_size.Index.new(records) }
  for name, record in records {
    digests = record.digests()
    for time in record.times() {
      index.by_second.get_or_insert(time.second(), []).push(name)
      index.namesakes.get_or_insert((time.second(), names.file_name(name)), []).push(name)
      for digest in digests {
        index.by_digest.get_or_insert((time.second(), digest), []).push(name)
      }
    }
  }

  index
}

// More records than this only share a second if a clock had stopped, and comparing them all is
// slow.
const longest_burst = 64

// The records that could be the picture's, or just the closest if it can have one of those.
fn candidates(
  picture: Picture,
  records: Map<Text, Record>,
  index: Index,
  owners: Owners,
) -> List<Candidate> {
  claim every each in result {
    records.has(each.name) and may_have(picture, each.name, records[each.name])
  }

  claim if is_as_left(picture, records) {
    any each in result { each.likeness.has_name and each.likeness.has_exact_time }
  }

  claim every each in result {
    if is_telling(each.likeness) { looks_copied(picture, each.name, records[each.name]) }
  }

  if picture.sidecars.is_empty() { return [] }

  namesake = candidate(picture, picture.name, records, index)

  // Most pictures are just as they were left, and thousands of scans may share one second.
  if namesake is some(same) and same.likeness.is_unchanged() { return [same] }

  // The same goes for a sidecar that its images have left behind.
  if namesake is some(same)
      and same.likeness.has_note
      and same.likeness.has_exact_time
      and same.likeness.has_its_sidecar
      and same.can_win(owners)
      and not picture.has_image() {
    return [same]
  }

  // The rest have mostly moved with their folder. No record of another file name is any closer.
  second = (picture.note()?.original else picture.shown()).second()
  alike = index.namesakes.get((second, names.file_name(picture.name))) else []
  var possible = alike.filter_map(name => candidate(picture, name, records, index))
  if namesake is some(same) { possible.push(same) }
  prove every each in possible {
    records.has(each.name) and may_have(picture, each.name, records[each.name])
  }

  if possible.any(each => each.likeness.is_unchanged() and each.can_win(owners)) { return possible }

  var others = index.sizes.suspects(picture, second)
  for digest in picture.digests() {
    if index.by_digest.get((second, digest)) is some(sharing) { others.extend(sharing) }
  }

  // A picture may have no images, and a note can find its record though they were all edited.
  needs_no_image = picture.images().is_empty() or picture.note() is not none
  if others.is_empty() and needs_no_image and index.by_second.get(second) is some(all) {
    others.extend(all)
  }

  // Its images may all have come from another part of the same shot.
  if picture.note() is not none
      and picture.digests().any(digest => index.by_digest.has((second, digest)))
      and index.by_second.get(second) is some(burst)
      and burst.size <= longest_burst {
    others.extend(burst)
  }

  possible + others.filter_map(name => candidate(picture, name, records, index))
}

// Returns none if the record can't be the picture's.
fn candidate(picture: Picture, name: Str, records: Map<Text, Record>, index: Index) -> Candidate? {
  require not picture.sidecars.is_empty()

  claim if result is some(found) {
    found.name == name and records.has(name) and may_have(picture, name, records[name])
  }

  claim if name == picture.name and is_as_left(picture, records) {
    result is some(found) and found.likeness.has_name and found.likeness.has_exact_time
  }

  claim if result is some(found) and is_telling(found.likeness) {
    looks_copied(picture, name, records[name])
  }

  record = try records.get(name)
  names_camera = camera_names.picture_fits(picture, record.own_camera)
  if not names_camera and not camera_names.sidecars_allow(picture, record.own_camera) {
    return none
  }

  note = picture.note()
  if note is some(noted) and noted.original != record.original { return none }

  likeness = compare(picture, name, record, index)

  // Once an editor has dropped a camera's name, the Exif data may give it in other words.
  if not names_camera and not likeness.shares_image and note is none { return none }

  has_its_image = likeness.shares_digest
    or (likeness.shares_image and (note is not none or by_size.shows_move(likeness)))
  could_be = if likeness.has_name {
    // Cameras reuse names, so the name isn't enough.
    likeness.has_second or has_its_image
  } else {
    // A new picture may happen to show a time that another was given, so nor is the time.
    is_shifted = not picture.shown().shows_same_second(record.original)
    has_more_in_common = has_its_image
      or (note is not none and likeness.has_exact_time)
      or (likeness.has_file_name
        and (is_shifted or likeness.shares_image or likeness.has_same_images))
    likeness.has_second and has_more_in_common
  }

  if could_be { Candidate { name, likeness } } else { none }
}

fn compare(picture: Picture, name: Str, record: Record, index: Index) -> Likeness {
  claim if result.shares_image and picture.note() is none { has_image_of(picture, record) }
  claim if is_telling(result) { looks_copied(picture, name, record) }

  shared = if by_size.stands_in(picture, record) {
    index.sizes.shared_images(picture, record)
  } else {
    shared_images(picture, record)
  }

  prove record.has_digests() == has_digests(record)

  note = picture.note()
  is_current =
    record.latest.is_empty() or record.latest.any(time => time.shows_same_second(picture.shown()))
  Likeness {
    has_second: record.has_shown(note?.original else picture.shown()),
    shares_image: shared.has_any,
    shares_digest: shared.has_digest,
    is_intact: shared.has_digest and is_current,
    has_its_sidecar: picture.sidecars.any(each => each.contents.origin is :own | :gained)
      == record.has_sidecar(),
    has_same_images: not record.has_handed_over() and shared.has_all,
    has_modified_time: shared.possible_files.any(file => {
      record.files.get(picture.suffix_of(file))?.modified == file.stat.modified
        or record.gave_exact_file_time(file.stat.modified)
    }),
    is_current,
    has_exact_time: record.times().has(note?.corrected else picture.shown()),
    has_name: name == picture.name,
    has_file_name: names.file_name(name) == names.file_name(picture.name),
    has_camera: record.own_camera == picture.stated_camera,
    has_note: note is not none,
    has_given_file_time: shared.possible_files.any(
      file => record.gave_rounded_file_time(file.stat.modified)
    ),
    has_rare_size: shared.has_rare_size,
    has_two_sizes: shared.has_two_sizes,
  }
}

// An image is the record's just if it has one of the record's digests.
fn shared_images(picture: Picture, record: Record) -> SharedImages {
  claim if result.has_any or result.has_digest {
    has_digests(record) and has_unchanged_image(picture, record)
  }

  unchanged = picture.files.filter(file => record.has_contents_of(file))
  SharedImages {
    has_any: not unchanged.is_empty(),
    has_all: unchanged.size == picture.images().size and unchanged.size == record.images().size,
    has_digest: not unchanged.is_empty(),
    possible_files: picture.files.filter(
      file => record.has_contents_of(file) or not names.is_image(file.path)
    ),
  }
}

fn Likeness.is_unchanged(self) -> Bool {
  @has_second
    and @has_its_sidecar
    and @has_same_images
    and @has_modified_time
    and @is_current
    and @has_exact_time
}

// Whether a picture is a copy of the one that has the record, and not a different picture.
fn is_copy(picture: Picture, record: Record, likeness: Likeness) -> Bool {
  claim if result { picture.note() is not none or is_telling(likeness) }

  if picture.note() is not none {
    return (likeness.has_camera and likeness.shares_image)
      or likeness.shares_digest
      or (likeness.has_exact_time and (likeness.has_name or likeness.has_same_images))
  }

  if likeness.shares_digest and record.gave_capture_time(picture.shown()) { return true }

  // One that shows the original time loses nothing by starting afresh.
  if not likeness.has_second or picture.shown().shows_same_second(record.original) { return false }

  if picture.images().is_empty() { return likeness.has_same_images and likeness.has_file_name }
  by_size.shows_copy(likeness)
}
