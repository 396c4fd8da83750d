// Groups a folder's files into pictures.
import io
import ./names { SidecarPath }
import ./problem { Problem }
import ./sidecar { Note, Sidecar }
import ./stamp { Stamp }

pub data File { path: Text, stat: io.Stat }

// A sidecar that has a capture time.
pub data SidecarFile { path: SidecarPath, contents: Sidecar }

pub data Picture {
  name: Text,
  camera: Text,
  files: List<File>,  // its sidecars among them
  sidecars: List<SidecarFile>,
} where sidecars.size > 0

pub data Album {
  pictures: List<Picture> = [],
  undated: List<Text> = [],  // the images and sidecars of pictures that have no capture time
  problems: List<Problem> = [],
}

pub fn Picture.shown(self) -> Stamp { @sidecars[0].contents.shown }

pub fn Picture.note(self) -> Note? {
  @sidecars.first_where(each => each.contents.note is not none)?.contents.note
}

// What follows the picture's name in the name of one of its files, such as .CR3.
pub fn Picture.suffix_of(self, file: File) -> Text { file.path[@name.size..] }

// The lowercase suffix and the size of each of a picture's images, which another's seldom have.
pub type Images = Set<(Text, Int)>

pub fn Picture.images(self) -> Images {
  claim result.size <= @files.count(file => names.is_image(file.path))

  images = @files.filter(file => names.is_image(file.path))
  Set.of(images.map(file => (@suffix_of(file).lower_ascii(), file.stat.size)))
}

const unnamed_camera = "unnamed camera in ./"

// An unnamed camera goes by its folder, which changes when its pictures are moved.
pub fn could_be_one_camera(one: Str, other: Str) -> Bool {
  one == other or one.starts_with(unnamed_camera) or other.starts_with(unnamed_camera)
}

// `sidecars` has what was read from those of the files that hold a capture time.
pub fn gather(files: [File], sidecars: [SidecarFile]) -> Album {
  var files_by_name = Map<Text, List<File>>(), sidecars_by_name = Map<Text, List<SidecarFile>>()
  for file in files {
    files_by_name.get_or_insert(names.picture_of(file.path), []).push(file)
  }

  for each in sidecars {
    sidecars_by_name.get_or_insert(names.picture_of(each.path), []).push(each)
  }

  var album = Album {}
  for name, group in files_by_name {
    if sidecars_by_name.get(name) is some(dated) {
      album.add(name, group, dated)
    } else {
      paths = group.map(file => file.path)
      album.undated.append(paths.filter(path => names.is_image(path) or names.is_sidecar(path)))
    }
  }

  album
}

fn Album.add(edit self, name: Str, files: [File], sidecars: [SidecarFile]) {
  cameras = sidecars.filter_map(each => each.contents.camera)
  if cameras.any(camera => camera != cameras[0]) { return @problems.push(:two_cameras(name)) }

  // Some editors leave the camera out. Each card is usually copied to a folder of its own.
  camera = cameras.first() else "{unnamed_camera}{names.folder_of(name)}"
  @pictures.push(Picture { name, camera, files, sidecars })
}
