// Groups a folder's files into pictures.
import io
import ./camera_names
import ./digest { Digest }
import ./exif { Exif }
import ./names { SidecarPath }
import ./naming { Naming }
import ./problem { Problem }
import ./sidecar { Note, Origin, Sidecar }
import ./stamp { Stamp }

pub data File {
  path: Text,
  stat: io.Stat,
  digest: Digest? = none,  // if it's an image, and has been read
}

pub fn File.is_image(self) -> Bool { @stat.kind is :file and names.is_image(@path) }

// What hard links to one file have in common.
pub fn File.identity(self) -> (Int, Int) { (@stat.device, @stat.inode) }

// A sidecar that has a capture time.
pub data SidecarFile { path: SidecarPath, contents: Sidecar }

pub data Picture {
  name: Text,
  stated_camera: Text,  // `naming` as one name. See camera_names.stet.
  files: List<File>,    // its sidecars among them
  sidecars: List<SidecarFile>,
  naming: Naming = Naming {},          // all that its files say of its camera
  exif_time: Stamp? = none,            // only if no sidecar has a time
  undated_cameras: List<Naming> = [],  // in its sidecars with no time

  // By the image's path, if it has been read. A plan has several copies of each picture.
  exif: Frozen<Map<Text, Exif>> = Frozen.of(Map()),
} where sidecars.is_empty() == (exif_time is not none)

// The files that share a name, when none of them is a sidecar with a time.
pub data Group {
  name: Text,
  files: List<File>,
  cameras: List<Naming>,          // in its sidecars
  position: Int,                  // how many pictures with such a sidecar come before it
  exif: Map<Text, Exif> = Map(),  // by the image's path
}

// A folder's files, as far as the sidecars can sort them. undated.settle makes an Album of it.
pub data Scan {
  pictures: List<Picture> = [],  // those with a dated sidecar
  groups: List<Group> = [],      // the other files
  folders: Set<Text> = Set(),
  problems: List<Problem> = [],
}

// All of a folder's pictures, and the files that are left alone.
pub data Album {
  pictures: List<Picture> = [],
  undated: List<Text> = [],  // the images and sidecars of pictures that have no capture time
  exports: Map<Text, Text> = Map(),  // the picture that each seems to be from, by its path
  folders: Set<Text>,
  problems: List<Problem>,
}

pub fn Picture.shown(self) -> Stamp {
  @exif_time else stamp.combine(@sidecars.map(each => each.contents.shown))
}

// The time in each of its sidecars, or else the one in its Exif data.
pub fn Picture.times(self) -> List<Stamp> {
  if @exif_time is some(time) { [time] } else { @sidecars.map(each => each.contents.shown) }
}

// Returns none unless the file is one of its sidecars with a time.
pub fn Picture.origin_of(self, path: Str) -> Origin? {
  @sidecars.first_where(each => each.path == path)?.contents.origin
}

// Whether the file is a sidecar that's still just as the tool made it.
pub fn Picture.has_made_sidecar(self, path: Str) -> Bool {
  @sidecars.any(each => each.path == path and each.contents.origin is :made)
}

pub fn Picture.note(self) -> Note? {
  @sidecars.first_where(each => each.contents.note is not none)?.contents.note
}

pub fn Picture.has_image(self) -> Bool { @files.any(file => file.is_image()) }

pub fn Picture.without(self, paths: Set<Text>) -> Picture {
  claim identical(result, Picture { ..self, files: result.files })
  claim if result.has_image() { @has_image() }

  Picture { ..self, files: @files.filter(file => not paths.has(file.path)) }
}

pub fn Picture.has_file(self, path: Str) -> Bool { @files.any(file => file.path == path) }

// Whether the picture has no file with this suffix, or only a link in its place.
pub fn Picture.lacks_file(self, suffix: Str) -> Bool {
  not @files.any(file => file.stat.kind is :file and @suffix_of(file) == suffix)
}

pub fn Picture.lacks_image(self, suffix: Str) -> Bool {
  names.is_image(suffix) and @lacks_file(suffix)
}

// What follows the picture's name in the name of one of its files, such as .CR3.
pub fn Picture.suffix_of(self, file: File) -> Text { file.path[@name.size..] }

// The lowercase suffix and the size of each of a picture's images, which another's seldom have.
pub type Images = Set<(Text, Int)>

pub fn Picture.images(self) -> Images {
  claim result.size <= @files.count(file => names.is_image(file.path))

  images = @files.filter(file => names.is_image(file.path))
  Set.of(images.map(file => (@suffix_of(file).lower_ascii(), file.stat.size)))
}

pub fn Picture.digests(self) -> List<Digest> { @files.filter_map(file => file.digest) }

// What each of its files says of its camera.
pub fn Picture.namings(self) -> List<Naming> {
  @sidecars.map(each => each.contents.camera)
    + @undated_cameras
    + @exif.map((_, image) => image.camera)
}

// `sidecars` has what was read from those of the files that hold a capture time, and `undated` has
// the cameras in the other sidecars.
pub fn gather(files: [File], sidecars: [SidecarFile], undated: Map<Text, Naming> = Map()) -> Scan {
  described = described_files(files, sidecars)
  var files_by_name = Map<Text, List<File>>(), sidecars_by_name = Map<Text, List<SidecarFile>>()
  for file in files {
    files_by_name.get_or_insert(picture_of(file.path, described), []).push(file)
  }

  for each in sidecars {
    sidecars_by_name.get_or_insert(picture_of(each.path, described), []).push(each)
  }

  var scan = Scan {}
  for name, group in files_by_name {
    cameras = group.filter_map(file => undated.get(file.path))
    if sidecars_by_name.get(name) is some(dated) {
      scan.add(name, group, dated, cameras)
    } else {
      scan.groups.push(Group { name, files: group, cameras, position: scan.pictures.size })
    }
  }

  scan
}

// The files that sidecars are named after, by the picture that such a sidecar's name alone gives.
// MVI_2.AVI.xmp is about MVI_2.AVI, unless there's an image such as MVI_2.AVI.JPG for it to be
// about.
fn described_files(files: [File], sidecars: [SidecarFile]) -> Map<Text, Text> {
  stems = Set.of(sidecars.map(each => copy each.path.cut_last('.').0))
  var described = Map<Text, Text>()
  for file in files {
    if not stems.has(file.path) { continue }
    name = copy names.picture_of("{file.path}.xmp")
    if name != names.picture_of(file.path) { described[name] = file.path }
  }

  for file in files {
    if names.is_image(file.path) { _ = described.swap_remove(names.picture_of(file.path)) }
  }

  described
}

fn picture_of(path: Str, described: Map<Text, Text>) -> Text {
  name = names.picture_of(path)
  if described.get(name) is some(file) { picture_of(file, described) } else { name }
}

fn Scan.add(edit self, name: Str, files: [File], sidecars: [SidecarFile], undated: [Naming]) {
  var cameras = sidecars.map(each => each.contents.camera)

  // The camera mustn't change when a run is interrupted after only some have gained a time.
  if sidecars.all(each => each.contents.origin is :gained) { cameras.extend(undated) }

  named = naming.combine(cameras) else return @problems.push(:two_cameras(name))
  @pictures.push(Picture {
    name,
    stated_camera: camera_names.stated_name(named, name),
    files,
    sidecars,
    naming: named,
    undated_cameras: undated,
  })
}
