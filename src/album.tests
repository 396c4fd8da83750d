// Which files make up a picture, and which time it starts from.
import io
import system { FileTime }
import server/scenarios { write_file }
import ./samples { stamp_of, xmp_of }
import ./sidecar { Sidecar }
import ./trip { expect_time, shoot, snapshot, succeed, with_tool }

const an_hour_on = "apply trip A=2026-07-14T10:00Z"

test "a video gets the time of the sidecar that's named after it" with scenarios {
  with_tool(() => {
    shoot("A", "Canon", "2026-07-14T09:00:00")
    write_file("trip/MVI_2.AVI", "video")
    write_file("trip/MVI_2.AVI.xmp", xmp_of("Canon", "2026-07-14T09:10:00"))
    untouched = snapshot()
    _ = succeed(an_hour_on)
    expect_time("MVI_2", "2026-07-14T10:10Z")
    _ = succeed("undo trip")
    expect snapshot() == untouched
  })
}

fn scan_of(paths: [Text]) -> Scan {
  stat = io.Stat { kind: :file, size: 1, modified: FileTime.from_seconds(0), device: 1, inode: 1 }
  contents = Sidecar { camera: Naming {}, shown: stamp_of("2026-07-14T09:00"), note: none }
  gather(
    paths.map(path => File { path, stat }),
    paths.filter_map(path => SidecarFile { path: try SidecarPath.of(path), contents }),
  )
}

table Word | text: Str {
  raw      | "CR3"
  preview  | "jpg"
  video    | "MTS"
  number   | "2"
  edited   | "edited"
}

type Words = List<Word> where 1 <= it.size <= 3

test "a sidecar that's named after a file is in its picture, whatever the extensions" (
  words: Words,
  has_raw: Bool,
) {
  file = "day.1/IMG_1.{words.map(word => word.text).join(".")}"
  var paths: List<Text> = [file, "{file}.xmp"]
  if has_raw { _ = paths.push_unique("day.1/IMG_1.CR3") }

  [picture] = scan_of(paths).pictures else panic("there's one sidecar")
  expect picture.files.any(each => each.path == file)
  expect picture.files.all(each => picture.name + picture.suffix_of(each) == each.path)
}

test "a sidecar stays with the images that share its name, though another file has that name" {
  [picture] =
    scan_of(["beach.2", "beach.2.CR3", "beach.2.xmp"]).pictures else panic("there's one sidecar")
  expect picture.files.map(file => file.path) == ["beach.2.CR3", "beach.2.xmp"]
}

test "undo restores a sidecar that an earlier release took for a picture of its own"
    with scenarios {
  with_tool(() => {
    write_file("trip/MVI_2.AVI.xmp", xmp_of("Canon", "2026-07-14T09:10:00"))
    write_file("trip/.aside", "video")
    untouched = snapshot()
    _ = succeed("apply trip MVI_2.AVI.xmp=2026-07-14T10:10Z")
    trip.move_path(".aside", "MVI_2.AVI")
    _ = succeed(each("status trip", "apply trip MVI_2.AVI.xmp=2026-07-14T11:10Z"))
    _ = succeed("undo trip")
    trip.move_path("MVI_2.AVI", ".aside")
    expect snapshot() == untouched
  })
}

test "a burst keeps its order when a picture's other sidecar has no fraction" with scenarios {
  with_tool(() => {
    shoot("A", "Canon", "2026-07-14T09:00:00.3")
    shoot("B", "Canon", "2026-07-14T09:00:00.8")
    write_file("trip/B.CR3.xmp", xmp_of("Canon", "2026:07:14 09:00:00"))
    untouched = snapshot()
    _ = succeed(an_hour_on)
    expect_time("B", "2026-07-14T10:00:00.5Z")
    _ = succeed("undo trip")
    expect snapshot() == untouched
  })
}
