// Finds the two kinds of foreign image, which share a picture's name but are another shot's.
// - A misfiled image has joined the wrong picture since a correction, as by being renumbered. It
//   takes a record or a note to tell. It stops a correction, an undo and a pair.
// - A second camera's image has another time and camera than the picture's other files, which needs
//   no correction to tell. It stops a correction and a pair, but not an undo.
import ./album { File, Picture }
import ./by_size
import ./digest { Digest }
import ./history
import ./journal { Journal, OriginalFile, Record }
import ./names
import ./naming
import ./stamp { Stamp }

// What a corrected image is known by.
type Mark = contents(Digest) | stand_in(by_size.Mark)

// A picture that the journal has an image in.
data Home {
  original: Stamp,
  written: List<Stamp>,
  is_here: Bool,  // whether its sidecar is still in the folder
}

type Homes = Map<Mark, Set<Home>>

// The paths of the images that have joined the wrong picture since a correction. `found` has the
// name of each picture's record.
pub fn find_misfiled(pictures: [Picture], found: [Text?], journal: Journal) -> Set<Text> {
  var newcomers = List<(Int, File)>(), at_home = Set<Mark>()
  for at, picture in pictures {
    if journal.is_empty() and picture.note() is none { continue }
    record = record_named(found[at], journal)
    for file in picture.files {
      if not file.is_image() { continue }
      if was_there(file, picture, record) {
        at_home.extend(marks_of(file).first_items(1))
      } else {
        newcomers.push((at, file))
      }
    }
  }

  if newcomers.is_empty() { return Set() }

  // A sidecar with no note may still be in its place, and have been taken for another's.
  var here = Set.of(found.filter_map(name => name))
  for picture in pictures {
    if not picture.sidecars.is_empty() { here.add(picture.name) }
  }

  homes = homes_of(Set.of(newcomers.flat_map(((_, file)) => marks_of(file))), here, journal)
  Set.of(newcomers.filter_map(((at, file)) => {
    (picture, record) = (pictures[at], record_named(found[at], journal))
    is_misfiled = if record is none and picture.note() is none {
      not marks_of(file).first_items(1).any(mark => at_home.has(mark))
        and has_strayed(file, picture, homes)
    } else {
      is_other_pictures(file, picture, record, homes)
        or (history.began_with_exif(picture, record) and shows_new_second(file, picture, record))
    }

    if is_misfiled { file.path } else { none }
  }))
}

fn record_named(name: Text?, journal: Journal) -> read Record? { journal.pictures.get(try name) }

// Whether the image is as the picture's correction left it.
fn was_there(file: File, picture: Picture, record: read Record?) -> Bool {
  saved = record else return picture.note()?.corrected.file_time() == file.stat.modified
  saved.has_contents_of(file) or by_size.is_as_left(file, picture.suffix_of(file), saved)
}

// The surest comes first. Failed copies leave empty files, which are all alike.
fn marks_of(file: File) -> List<Mark> {
  if file.stat.size == 0 { return [] }
  mark = Mark.stand_in(by_size.mark_of(file))
  if file.digest is some(digest) { [:contents(digest), mark] } else { [mark] }
}

fn recorded_marks(file: OriginalFile, written: [Stamp]) -> List<Mark> {
  file.digests.map(digest => Mark.contents(digest))
    + by_size.recorded_marks(file, written).map(mark => Mark.stand_in(mark))
}

fn homes_of(wanted: Set<Mark>, here: Set<Text>, journal: Journal) -> Homes {
  var homes: Homes = Map()
  for name, record in journal.pictures {
    home = Home { original: record.original, written: record.written, is_here: here.has(name) }
    for suffix, file in record.files {
      if names.is_image(suffix) and not file.is_elsewhere { home.add_to(edit homes, file, wanted) }
    }
  }

  for image in journal.parted {
    home = Home { original: image.original, written: image.written, is_here: false }
    home.add_to(edit homes, image.file, wanted)
  }

  homes
}

fn Home.add_to(self, edit homes: Homes, file: OriginalFile, wanted: Set<Mark>) {
  for mark in recorded_marks(file, @written) {
    if wanted.has(mark) { homes.get_or_insert(mark, Set()).add(self) }
  }
}

fn has_home(file: File, homes: Homes, fits: fn(Home) -> Bool) -> Bool {
  marks_of(file).any(mark => homes.get(mark) is some(all) and all.any(fits))
}

fn is_other_pictures(file: File, picture: Picture, record: read Record?, homes: Homes) -> Bool {
  original = picture.note()?.original else record?.original else return false
  own = picture.files.filter(each => was_there(each, picture, record))

  // One shot's images may have been corrected apart, one of them by a sidecar with no fraction.
  in_full = stamp.combine([original] + exif_times(own, picture))
  has_home(file, homes, home => {
    differ(original, home.original)
      and differ(in_full, stamp.combine([home.original] + exif_times([file], picture)))
  })
}

fn differ(one: Stamp, other: Stamp) -> Bool {
  one.wall != other.wall or stamp.disagree([one, other])
}

// Whether an uncorrected picture would give a corrected image a time that isn't its shot's.
fn has_strayed(file: File, picture: Picture, homes: Homes) -> Bool {
  has_home(file, homes, home => {
    // The sidecar may have come with it, and have been changed by hand.
    has_sidecar = not picture.sidecars.is_empty()
    if has_sidecar and not home.is_here { return false }

    companions = picture.files.filter(each => has_home(each, homes, other => other == home))
    shown = picture.shown().wall
    not ([home.original] + exif_times(companions, picture)).any(time => {
      shown == time.wall or (has_sidecar and shown == time.second() * 1000)
    })
  })
}

fn exif_times(files: [File], picture: Picture) -> List<Stamp> {
  files.filter_map(file => picture.exif.get(file.path)?.time)
}

// Whether the image's Exif data shows a second that the picture has never had.
fn shows_new_second(file: File, picture: Picture, record: read Record?) -> Bool {
  time = picture.exif.get(file.path)?.time else return false
  var had: List<Stamp> = [picture.shown()]
  if picture.note() is some(note) { had.extend([note.original, note.corrected]) }
  if record is some(saved) { had.append(saved.times()) }
  not had.any(each => each.shows_same_second(time))
}

// The images of a picture that are from another time and camera, and all the cameras that it names.
pub data SecondCamera { images: List<Text> = [], cameras: List<Text> = [] }

// Without a dated sidecar, such images make no picture.
pub fn find_second_camera(picture: Picture, recorded_as: Text?, journal: Journal) -> SecondCamera {
  if picture.sidecars.is_empty() { return SecondCamera {} }
  record = record_named(recorded_as, journal)
  images = picture.files.filter(file => {
    shows_new_second(file, picture, record)
      and picture.namings()
        .any(other => naming.combine([picture.exif[file.path].camera, other]) is none)
  })

  if images.is_empty() { return SecondCamera {} }
  named =
    picture.namings().filter_map(each => (naming.combine([each, picture.naming]) else each).name())
  SecondCamera { images: images.map(file => file.path), cameras: named }
}
