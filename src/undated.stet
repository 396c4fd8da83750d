// Decides what the files with no dated sidecar are, by their images' Exif data.
import ./album { Album, Group, Picture, Scan }
import ./camera_names
import ./exif { Exif }
import ./exports { Export }
import ./journal { Journal }
import ./names
import ./naming
import ./stamp { Stamp }

// Makes a picture of each of the scan's groups, or else lists its files as left alone.
pub fn settle(take found: Scan, journal: Journal, is_undo: Bool = false) -> Album {
  if found.groups.is_empty() {
    return Album { pictures: found.pictures, folders: found.folders, problems: found.problems }
  }

  exported = exports.find(found, journal, is_undo)
  var settled = Album { problems: found.problems, folders: found.folders }
  var placed = Map<Int, List<Picture>>()
  for group in found.groups {
    if picture_from(group, exported, journal, edit settled) is some(picture) {
      placed.get_or_insert(group.position, []).push(picture)
    }
  }

  dated = found.pictures.size
  for at, picture in take found.pictures {
    settled.pictures.append(placed.swap_remove(at) else [])
    settled.pictures.push(picture)
  }

  settled.pictures.append(placed.swap_remove(dated) else [])
  settled
}

// If the group makes no picture, the album gets a warning or a problem.
fn picture_from(
  group: Group,
  exported: Map<Text, Export>,
  journal: Journal,
  edit settled: Album,
) -> Picture? {
  images = group.exif.filter_map((path, image) => {
    export = exported.get(path) else return image
    if export.is_being_restored { Exif { ..image, time: export.original } } else { none }
  })

  time = agreed_time(images) else time_being_restored(group, journal) else {
    for file in group.files {
      if exported.get(file.path) is some(export) {
        settled.exports[file.path] = export.picture
      } else if names.is_image(file.path) or names.is_sidecar(file.path) {
        settled.undated.push(file.path)
      }
    }

    return none
  }

  named = naming.combine(group.cameras) else {
    settled.problems.push(:two_cameras(group.name))
    return none
  }

  var picture = Picture {
    name: group.name,
    stated_camera: camera_names.stated_name(named, group.name),
    files: group.files,
    sidecars: [],
    naming: named,
    exif_time: time,
    exif: Frozen.of(group.exif),
  }

  camera_names.fill_in(edit picture, images)
  picture
}

// Returns none if the images give no time, or disagree on the second or the camera.
fn agreed_time(images: [Exif]) -> Stamp? {
  times = images.filter_map(image => image.time)
  first = try times.first()
  if naming.combine(images.map(image => image.camera)) is none { return none }
  if times.all(time => time.shows_same_second(first)) { stamp.combine(times) } else { none }
}

// An interrupted undo may have taken away the only time that made these files a picture, and still
// have their modification times to restore.
fn time_being_restored(group: Group, journal: Journal) -> Stamp? {
  record = try journal.pictures.get(group.name)
  if record.loses_time and journal.is_undoing(record) { record.original } else { none }
}
