// Finds the images that an editor has exported from corrected pictures. Their Exif data already has
// a corrected time, so a correction would shift them twice.
import ./album { File, Scan }
import ./camera_names
import ./digest { Digest }
import ./exif { Exif }
import ./journal { Journal }
import ./names
import ./stamp { Stamp }
import ./tracing

pub data Export {
  picture: Text,
  original: Stamp,

  // Whether it was corrected as one of that picture's files, and that's now being undone.
  is_being_restored: Bool,
}

// A recorded picture, under one of the file names that it has had.
data Source {
  picture: Text,
  file_name: Text,
  camera: Text,
  original: Stamp,
  written: List<Stamp>,
  digests: List<Digest>,
  is_being_undone: Bool,
}

// Returns them by their paths.
pub fn find(found: Scan, journal: Journal, is_undo: Bool) -> Map<Text, Export> {
  var exports = Map<Text, Export>()
  if not shows_given_second(found, journal) { return exports }

  sources = sources_in(found, journal)
  var by_digest = Map<Digest, List<Int>>(), by_name = Map<Text, List<Int>>()
  for image in journal.parted {
    for digest in image.file.digests { by_digest[digest] = [] }
  }

  for at, source in sources {
    by_name.get_or_insert(source.file_name, []).push(at)
    for digest in source.digests { by_digest.get_or_insert(digest, []).push(at) }
  }

  for group in found.groups {
    for file in group.files {
      image = group.exif.get(file.path) else continue
      time = image.time else continue
      source = if file.digest is some(digest) and by_digest.get(digest) is some(holders) {
        source_by_digest(time, holders.map(at => sources[at]))
      } else {
        name = names.file_name(file.path)
        starts = List.filled_by(name.size, size => by_name.get(name.first_bytes(size)) else [])
        source_by_name(file, image, time, starts.flat_map(each => each.map(at => sources[at])))
      }

      if source is some(from) {
        is_its_file = file.digest is some(digest) and from.digests.has(digest)
        exports[file.path] = Export {
          picture: from.picture,
          original: from.original,
          is_being_restored: is_its_file and (is_undo or from.is_being_undone),
        }
      }
    }
  }

  exports
}

// This spares most commands the search.
fn shows_given_second(found: Scan, journal: Journal) -> Bool {
  shown = Set.of(
    found.groups.flat_map(group => group.exif.values().filter_map(image => image.time?.second()))
  )
  journal.pictures.any((_, record) => record.written.any(time => shown.has(time.second())))
    or found.pictures.any(
      picture => picture.note() is some(note) and shown.has(note.corrected.second())
    )
}

fn sources_in(found: Scan, saved: Journal) -> List<Source> {
  var sources = List<Source>(), owned = Set<Text>()
  for each in tracing.trace_all(found.pictures, saved) {
    if not each.was_corrected() { continue }
    picture = each.picture
    source = Source {
      picture: picture.name,
      file_name: names.file_name(picture.name),
      camera: each.own_camera,
      original: each.original,
      written: (each.record?.written else [])
        + picture.sidecars.filter_map(sidecar => sidecar.contents.note?.corrected),
      digests: each.record?.digests() else [],
      is_being_undone: each.record is some(record) and saved.is_undoing(record),
    }

    sources.push(source)
    name = each.recorded_as else continue
    owned.add(name)
    if name != picture.name {
      sources.push(Source { ..source, file_name: names.file_name(name) })
    }
  }

  for name, record in saved.pictures {
    if owned.has(name) { continue }
    sources.push(Source {
      picture: journal.last_name(name),
      file_name: names.file_name(name),
      camera: record.own_camera,
      original: record.original,
      written: record.written,
      digests: record.digests(),
      is_being_undone: saved.is_undoing(record),
    })
  }

  sources
}

fn Source.has_shown(self, time: Stamp) -> Bool {
  @original.shows_same_second(time) or @written.any(each => each.shows_same_second(time))
}

// `holders` has the pictures that the image was recorded in.
fn source_by_digest(time: Stamp, holders: [Source]) -> Source? {
  if holders.any(source => source.original.shows_same_second(time)) { return none }
  holders.first_where(source => source.has_shown(time))
}

// `alike` has the pictures whose file names the file's begins with.
fn source_by_name(file: File, image: Exif, time: Stamp, alike: [Source]) -> Source? {
  possible =
    alike.filter(source => source.has_shown(time) and camera_names.image_fits(image, source.camera))

  // DSC_10 may have been shot in the very second that DSC_1 was given.
  name = names.file_name(names.picture_of(file.path))
  if possible.any(source => source.file_name == name and source.original.shows_same_second(time)) {
    return none
  }

  possible
    .filter(source => not source.original.shows_same_second(time))
    .min_by(source => (-source.file_name.size, names.file_name(source.picture) != source.file_name))
}
