// Decides what the files with no dated sidecar are, by their images' Exif data.
import ./album { Album, Group, Picture }
import ./names
import ./naming
import ./stamp { Stamp }

// Makes a picture of each of the album's groups, or else lists its files as left alone.
pub fn settle(take found: Album) -> Album {
  var settled = Album { problems: found.problems, folders: found.folders }
  var placed = Map<Int, List<Picture>>()
  for group in found.groups {
    if picture_from(group) is some(picture) {
      placed.get_or_insert(group.position, []).push(picture)
    } else {
      paths = group.files.map(file => file.path)
      settled.undated.append(paths.filter(path => names.is_image(path) or names.is_sidecar(path)))
    }
  }

  dated = found.pictures.size
  for at, picture in take found.pictures {
    settled.pictures.append(placed.swap_remove(at) else [])
    settled.pictures.push(picture)
  }

  settled.pictures.append(placed.swap_remove(dated) else [])
  settled
}

fn picture_from(group: Group) -> Picture? {
  images = group.exif.values()
  time = try agreed_time(images.filter_map(image => image.time))
  named = try naming.combine(images.map(image => image.camera))
  Picture {
    name: group.name,
    camera: album.camera_name(named, group.name),
    files: group.files,
    sidecars: [],
    naming: named,
    exif_time: time,
  }
}

fn agreed_time(times: [Stamp]) -> Stamp? {
  first = try times.first()
  if times.all(time => time.shows_same_second(first)) { stamp.combine(times) } else { none }
}
