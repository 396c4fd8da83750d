import io
import ./album { File, SidecarFile }
import ./samples { naming_of, stamp_of }
import ./sidecar { Sidecar }
import ./undated

fn file(path: Str, inode: Int, kind: system.FileKind = :file) -> File {
  File {
    path,
    stat: io.Stat { kind, size: 9, modified: FileTime.from_seconds(inode), device: 1, inode },
  }
}

fn sidecar_file(path: Str, camera: Str, time: Str) -> SidecarFile {
  SidecarFile {
    path,
    contents: Sidecar { camera: naming_of(camera), shown: stamp_of(time), note: none },
  }
}

fn album_of(files: [File], sidecars: [SidecarFile]) -> Album {
  undated.settle(album.gather(files, sidecars), Journal {})
}

// Plans to move the Canon's A and B an hour on, in a folder that also has the Fuji's C.
fn plan_with(
  more_files: [File],
  more_sidecars: [SidecarFile] = [],
  picture: Str = "A.CR3",
) -> Plan {
  files = [file("A.CR3", 1), file("A.xmp", 2), file("B.xmp", 3), file("C.xmp", 4)]
  sidecars = [
    sidecar_file("A.xmp", "Canon", "1970-01-01T09:00"),
    sidecar_file("B.xmp", "Canon", "1970-01-01T09:30:00.5"),
    sidecar_file("C.xmp", "Fuji", "1970-01-01T09:00"),
  ]
  operand = Operand { picture, truth: :typed(stamp_of("1970-01-01T10:00+01:00")) }
  make(album_of(files + more_files, sidecars + more_sidecars), Journal {}, :apply([operand]), false)
}

fn problems_with(files: [File], sidecars: [SidecarFile] = [], picture: Str = "A") -> List<Problem> {
  _ = plan_with(files, sidecars, picture) catch refusal { return refusal.problems }
  []
}

test "only the camera that took the known picture is corrected, and its originals are recorded" {
  plan = plan_with([])
  expect plan.goals.map(goal => "{goal.time()}")
    == ["1970-01-01T10:00:00+01:00", "1970-01-01T10:30:00.500+01:00"]
  expect plan.goals[1].modified_time(file("B.xmp", 3)) == FileTime.from_seconds(34_200, 500_000_000)
  expect plan.during.unfinished.keys() == ["Canon"] and plan.after.unfinished.is_empty()
  expect plan.during.pictures.keys() == ["A", "B"]
  expect plan.during.pictures["A"].files[".CR3"].modified == FileTime.from_seconds(1)
}

test "a picture whose files can't end with one time is refused" {
  expect problems_with([file("B.JPG", 5, :link)]) == [:not_a_file("B.JPG")]
  expect problems_with([file("B.CR3", 1)]) == [:same_file("A.CR3", "B.CR3")]
  expect problems_with(
    [file("B.JPG.xmp", 5)],
    [sidecar_file("B.JPG.xmp", "Canon", "1970-01-01T11:00")],
  ) == [:two_times("B")]
}

test "another camera's doubtful picture doesn't get in the way" {
  expect problems_with([file("C.JPG", 5, :link)]).is_empty()
}

test "a known picture has to be there" {
  expect problems_with([], picture: "D.CR3") == [:unknown_picture("D.CR3")]
}

test "a mistyped name isn't cut short to another picture's" {
  expect problems_with([], picture: "A.2") == [:unknown_picture("A.2")]
}

table Dotted | text: Str {
  plain      | "beach"
  first      | "beach.1"
  second     | "beach.2"
  edited     | "beach.1.edited"
}

test "a true time goes to the picture that was named, or is refused" (
  present: List<Dotted>,
  named: Dotted,
) {
  pictures = Set.of(present).keys()
  sidecars = pictures.map(each => sidecar_file("{each.text}.xmp", "Canon", "1970-01-01T09:00"))
  files = List.filled_by(sidecars.size, at => file(sidecars[at].path, at))
  picture = named.text + each("", ".xmp", ".CR3")
  request = Request.apply([Operand { picture, truth: :typed(stamp_of("1970-01-01T10:00Z")) }])
  plan = make(album_of(files, sidecars), Journal {}, request, false) catch refusal {
    expect not pictures.has(named) and refusal.problems == [:unknown_picture(picture)]
    return
  }

  expect plan.during.corrections["Canon"].map(known => known.picture) == [named.text]
}

type Millis = Int where 0 <= it <= 2999
type Hours = Int where -2 <= it <= 2

// A second editor's sidecar, which may sort before the camera's own or after it.
data Retelling { is_first: Bool, drops_fraction: Bool, drops_offset: Bool }
data Shot { instant: Millis, zone: Hours, retelling: Retelling? }

fn Shot.sidecars(self, name: Str) -> List<SidecarFile> {
  time = Stamp.at(@instant, @zone * 60) else panic("it's in 1970")
  exact = sidecar_file("{name}.JPG.xmp", "Canon", "{time}")
  retelling = @retelling else return [exact]
  retold = Stamp {
    wall: if retelling.drops_fraction { time.second() * 1000 } else { time.wall },
    offset: if retelling.drops_offset { none } else { time.offset },
  }

  suffix = if retelling.is_first { ".CR3.xmp" } else { ".xmp" }
  both: List<SidecarFile> = [exact, sidecar_file(name + suffix, "Canon", "{retold}")]
  both.sorted_by(each => each.path)
}

test "two shots stay as far apart as they were, whatever their other sidecars leave out" (
  a: Shot,
  b: Shot,
) {
  sidecars = a.sidecars("A") + b.sidecars("B")
  files = List.filled_by(sidecars.size, at => file(sidecars[at].path, at))
  request = Request.apply([Operand { picture: "A", truth: :typed(stamp_of("1970-01-01T10:00Z")) }])
  goals = make(album_of(files, sidecars), Journal {}, request, false).goals
  expect goals[1].time().instant() - goals[0].time().instant() == b.instant - a.instant
}

test "a hard link to another camera's picture is refused" {
  expect problems_with([file("C.CR3", 1)]) == [:same_file("A.CR3", "C.CR3")]
}
