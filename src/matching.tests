import io
import system { FileTime }
import ./album { File, SidecarFile }
import ./goal { Goal }
import ./history { History }
import ./samples { hour, naming_of, stamp_of }
import ./sidecar { Note, Sidecar }

// It was shot at nine, and its images have these sizes.
data Shot {
  sizes: List<Int>,
  shown: Int = 10,
  has_note: Bool = true,
  model: Text? = none,
  modified: FileTime? = none,
}

fn Shot.at(self, name: Str) -> Picture {
  modified = @modified else FileTime.from_seconds(0)
  files = List.filled_by(@sizes.size, at => File {
    path: name + [".CR3", ".JPG"][at],
    stat: io.Stat { kind: :file, size: @sizes[at], modified, device: 1, inode: 1 },
  })

  note: Note? = if @has_note { Note { original: hour(9), corrected: hour(@shown) } } else { none }
  contents = Sidecar { camera: naming_of(@model else ""), shown: hour(@shown), note }
  sidecar_file = File {
    path: "{name}.xmp",
    stat: io.Stat { kind: :file, size: 1, modified, device: 1, inode: 1 },
  }

  album.gather(files + [sidecar_file], [SidecarFile { path: "{name}.xmp", contents }]).pictures[0]
}

fn record_of(picture: Picture, shot_at: Int) -> Record {
  history = History {
    picture,
    original: hour(shot_at),
    record: none,
    recorded_as: none,
    own_camera: picture.stated_camera,
  }

  Goal { history, outcome: :corrected(picture.shown()) }.record()
}

// `corrected` has the pictures as they were when the journal was saved.
fn found_for(corrected: [Picture], pictures: [Picture]) -> List<Text?> {
  records = Map.of(corrected, picture => (picture.name, record_of(picture, 9)))
  found = match_sidecars(pictures, records)
  expect match_sidecars(pictures.reversed(), records) == found.reversed()
  found
}

test "two cards' pictures of one second are told apart by a size or by their corrections" {
  has_note = each(true, false)
  one = Shot { sizes: [100, 10], has_note }
  other = each(
    Shot { ..one, sizes: [200, 20] },
    Shot { ..one, sizes: [100, 20] },
    Shot { ..one, shown: 11 },
  )
  (first, second) = each(("c/1", "d/1"), ("b/1", "a/1"), ("b/1", "b/2"), ("c/3", "a/1"))
  expect found_for([one.at("a/1"), other.at("b/1")], [one.at(first), other.at(second)])
    == ["a/1", "b/1"]
}

test "pictures that are otherwise alike are told apart by their names" {
  shot = Shot { sizes: each([100], []) }
  expect found_for([shot.at("a/1"), shot.at("b/2")], [shot.at("d/1"), shot.at("c/2")])
    == ["a/1", "b/2"]
  expect found_for([shot.at("a/1"), shot.at("b/1")], [shot.at("c/3"), shot.at("a/1")])
    == ["b/1", "a/1"]
}

test "a moved picture is found after an edit to its images, or to the name of its camera" {
  shot = Shot { sizes: [100, 10], model: each("Canon", none) }
  edited = each(
    Shot { ..shot, sizes: [101, 11] },
    Shot { ..shot, sizes: [100, 11], has_note: false },
    Shot { ..shot, model: if shot.model is none { "Canon" } else { none }, has_note: false },
  )
  expect found_for([shot.at("a/1")], [edited.at("b/2")]) == ["a/1"]
}

test "a lone sidecar that has lost its note is found in another folder by its name and its time" {
  shot = Shot { sizes: [] }
  rewritten = Shot { ..shot, has_note: false }
  expect found_for([shot.at("a/1")], [rewritten.at("b/1")]) == ["a/1"]
  expect found_for([shot.at("a/1")], [rewritten.at("b/2")]) == [none]
}

test "a new picture doesn't get the record of a moved one, even at its old name" {
  moved = Shot { sizes: [100], has_note: each(true, false) }
  new = Shot { sizes: [200], shown: each(9, 10), has_note: false }
  expect found_for([moved.at("a/1")], [moved.at("b/1"), new.at(each("a/1", "c/1"))])
    == ["a/1", none]
}

test "another card's picture doesn't get a record by the size of its raw file" {
  shot = Shot { sizes: each([100], [100, 10]) }
  new = Shot { sizes: each([100], [100, 20]), shown: each(9, 10), has_note: false }
  expect found_for([shot.at("a/1")], [shot.at(each("a/1", "b/1")), new.at("c/7")]) == ["a/1", none]
}

test "a picture doesn't get another named camera's record, even at the same name" {
  shot = Shot { sizes: [100], model: "Canon", has_note: each(true, false) }
  other = Shot { ..shot, model: "Fuji", sizes: each([100], [200]) }
  expect found_for([shot.at("a/1")], [other.at(each("a/1", "b/1"))]) == [none]
}

test "a copy shares its picture's record" {
  shot = Shot { sizes: [100, 10], model: each("Canon", none) }
  copied = Shot { ..shot, has_note: each(true, false) }.at(each("a/2", "b/1", "b/2"))
  expect found_for([shot.at("a/1")], [shot.at("a/1"), copied]) == ["a/1", "a/1"]
}

test "a lone sidecar with no note is only a copy if it has the file name too" {
  shot = Shot { sizes: [] }
  rewritten = Shot { ..shot, has_note: false }
  expect found_for([shot.at("a/1")], [shot.at("a/1"), rewritten.at("b/1")]) == ["a/1", "a/1"]
  expect found_for([shot.at("a/1")], [shot.at("a/1"), rewritten.at("b/2")]) == ["a/1", none]
}

// What a picture with no note shares with a record, besides a second and the size of its raw file.
type Sign = file_name | exact_time | given_time | rare_size | second_size

fn is_recognized(signs: [Sign], has_source: Bool) -> Bool {
  shot = Shot { sizes: if signs.has(:second_size) { [100, 10] } else { [100] }, model: "Canon" }
  name = if signs.has(:file_name) { "b/1" } else { "b/2" }
  modified = hour(if signs.has(:given_time) { 10 } else { 20 }).file_time()
  var picture = Shot { ..shot, has_note: false, modified }.at(name)
  if not signs.has(:exact_time) { picture.sidecars[0].contents.shown.offset = 60 }

  var records: Map<Text, Record> = Map.of_pairs([("a/1", record_of(shot.at("a/1"), 9))])
  if not signs.has(:rare_size) {
    records["a/9"] = record_of(Shot { ..shot, shown: 16 }.at("a/9"), 15)
  }

  source = Shot { ..shot, modified: hour(10).file_time() }.at("a/1")
  pictures: List<Picture> = if has_source { [picture, source] } else { [picture] }
  match_sidecars(pictures, records)[0] == "a/1"
}

test "a copy with no note needs more signs than a moved picture does" {
  (signs, shows_move, shows_copy): (List<Sign>, Bool, Bool) = each(
    ([], false, false),
    ([:exact_time], false, false),
    ([:rare_size], false, false),
    ([:file_name], true, false),
    ([:given_time], true, false),
    ([:second_size], true, false),
    ([:exact_time, :rare_size], true, false),
    ([:exact_time, :given_time], true, false),
    ([:rare_size, :second_size], true, true),
    ([:file_name, :exact_time, :second_size], true, true),
    ([:file_name, :given_time, :rare_size], true, true),
  )
  expect is_recognized(signs, has_source: false) == shows_move
  expect is_recognized(signs, has_source: true) == shows_copy
}

test "a picture that has lost its note keeps its past when its copy gets the record" {
  shot = Shot { sizes: [100], model: "Canon" }
  records: Map<Text, Record> = Map.of_pairs([
    ("a/1", record_of(shot.at("a/1"), 9)),
    ("a/9", record_of(Shot { ..shot, shown: 16 }.at("a/9"), 15)),
  ])
  var rewritten = Shot { ..shot, has_note: false, modified: hour(10).file_time() }.at("a/1")
  rewritten.sidecars[0].contents.shown.offset = 60
  copied = Shot { ..shot, modified: hour(10).file_time() }.at("b/2")
  expect match_sidecars([rewritten, copied], records) == ["a/1", "a/1"]
}

// README.md gives this limit.
test "a picture with no note whose only image was edited is only found by its file name" {
  (shot, edited) = (Shot { sizes: [100] }, Shot { sizes: [101], has_note: false })
  expect found_for([shot.at("a/1")], [edited.at(each("a/1", "b/1"))]) == ["a/1"]
  expect found_for([shot.at("a/1")], [edited.at(each("a/2", "b/2"))]) == [none]
}

test "another card's picture doesn't get a record by its file name and its time alone" {
  (shot, new) = (Shot { sizes: [100] }, Shot { sizes: [200], has_note: false })
  expect found_for([shot.at("a/1")], [shot.at(each("a/1", "c/2")), new.at("b/1")]) == ["a/1", none]
  expect found_for([shot.at("a/1")], [Shot { ..new, shown: 9 }.at("b/1")]) == [none]
}

// What a sidecar says of its camera. An editor may leave out the serial number, or all of it.
type Model = r5 | r6 | r6_mark_2
type Serial = Int where 1 <= it <= 12
data Naming { model: Model, serial: Serial? }

fn Naming.text(self) -> Text {
  @model.name.replace("_", " ") + (@serial.map(serial => " #{serial}") else "")
}

fn contradict(one: Naming?, other: Naming?) -> Bool {
  (some(a), some(b)) = (one, other) else return false
  a.model != b.model or (a.serial is some(x) and b.serial is some(y) and x != y)
}

test "a picture is known unless its sidecar now contradicts the camera that it named" (
  before: Naming?,
  after: Naming?,
  has_note: Bool,
) {
  shot = Shot { sizes: [100, 10], model: before.map(each => each.text()) }
  edited = Shot { ..shot, model: after.map(each => each.text()), has_note }
  found = found_for([shot.at("a/1")], [edited.at(each("a/1", "b/2"))])
  expect (found[0] is none) == contradict(before, after)
}

test "sidecars only name two cameras if they contradict each other" (namings: List<Naming?>) {
  if namings.is_empty() { return }
  sidecars = List.filled_by(namings.size, at => SidecarFile {
    path: "1.{["CR3", "JPG"][at % 2]}.xmp",
    contents: Sidecar {
      camera: naming_of(namings[at]?.text() else ""),
      shown: hour(9),
      note: none,
    },
  })

  found = album.gather(Shot { sizes: [100] }.at("1").files, sidecars)
  expect found.pictures.is_empty() == namings.any(a => namings.any(b => contradict(a, b)))
  for picture in found.pictures {
    for naming in namings {
      expect picture.stated_camera.starts_with(naming?.text() else "")
    }
  }
}

data Edits { raw: Bool, preview: Bool, note: Bool, offset: Bool, camera: Bool, modified: Bool }
type ImageCount = Int where 0 <= it <= 2

test "a picture that shows its corrected time is known in any folder, whatever was edited" (
  image_count: ImageCount,
  edits: Edits,
) {
  shot = Shot { sizes: copy [100, 10][..image_count], model: "Canon" }
  sizes = [if edits.raw { 101 } else { 100 }, if edits.preview { 11 } else { 10 }]
  var edited = Shot {
    sizes: copy sizes[..image_count],
    has_note: not edits.note,
    model: if edits.camera { none } else { "Canon" },
    modified: hour(if edits.modified { 20 } else { 10 }).file_time(),
  }.at(each("a/1", "b/1", "1"))

  if edits.offset { edited.sidecars[0].contents.shown.offset = 60 }

  expect found_for([shot.at("a/1")], [edited]) == ["a/1"]
}

test "a picture that's renamed to another's file name still finds a record of its own" {
  shot = Shot { sizes: [100], modified: hour(10).file_time() }
  records: Map<Text, Record> = Map.of(["a/1", "a/2"], name => (name, record_of(shot.at(name), 9)))
  expect match_sidecars([shot.at("b/1"), shot.at("c/1")], records) == ["a/1", "a/2"]
}
