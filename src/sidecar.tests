import ./samples { stamp_of, xmp_of, xmp_with }

const noon = "2026-07-14T12:00:00"
const evening = "2026-07-14T19:30:00.500+02:00"

fn to_evening(text: Str) -> Text { correct(text, stamp_of(noon), stamp_of(evening)) }
fn to_noon(text: Str) -> Text { restore(text, stamp_of(noon)) }

test "names the camera by its make, model and serial number" {
  (attributes, camera) = each(
    (`tiff:Make="Canon" tiff:Model="Canon EOS R6" aux:SerialNumber="12"`, "Canon EOS R6 #12"),
    (`tiff:Make="SONY" tiff:Model=" ILCE-7 "`, "SONY ILCE-7"),
    (`tiff:Make="SONY" aux:SerialNumber=""`, "SONY"),
    ("", "none"),
  )
  found = read(xmp_with("{attributes} xmp:CreateDate=\"{noon}\"")) else panic("it has a time")
  expect (found.camera.name() else "none") == camera
}

test "a sidecar with no time of day has no capture time" {
  expect read(each("", xmp_with(""), xmp_of("A", "1987"))) is none
}

test "a damaged sidecar is reported" {
  expect read([0xff, 0xfe]) fails :not_utf8
  expect read(xmp_of("A", noon)[..200]) fails :malformed(_)
  expect read(
    xmp_with("xmp:CreateDate='{noon}'", "<xmp:CreateDate>{noon}</xmp:CreateDate>")
  ) fails :repeated("CreateDate")
  expect read(to_evening(xmp_of("A", noon)).replace(noon, "soon")) fails :bad_note
  expect read(to_evening(xmp_of("A", noon)).replace("xmlns:shift", "xmlns:lost")) fails :malformed(
    _
  )
}

test "a correction changes the copies of the capture time, adds the note, and does nothing else" {
  before = xmp_with(
    "exif:DateTimeOriginal='2026:07:14 12:00:00' xmp:ModifyDate='{noon}' xmp:CreateDate='2020-01-01T00:00'",
    "<photoshop:DateCreated> {noon}.00Z </photoshop:DateCreated>",
  )
  after = xmp_with(
    "exif:DateTimeOriginal='{evening}' xmp:ModifyDate='{noon}' xmp:CreateDate='2020-01-01T00:00'",
    "<photoshop:DateCreated> {evening} </photoshop:DateCreated>",
  )
  note = " xmlns:shift=\"urn:shift-photo-times:1/\""
    + " shift:Original=\"{noon}\" shift:Corrected=\"{evening}\""
    + " shift:FormerDateTimeOriginal=\"2026:07:14 12:00:00\" shift:FormerDateCreated=\"{noon}.00Z\""
    + " shift:FormerCreateDate=\"2020-01-01T00:00\""
  expect to_evening(before) == after.replace("<rdf:Description", "<rdf:Description{note}")
}

// Few enough that a correction often lands on a time that another field already has.
table Time       | text: Str {
  noon           | "2026-07-14T12:00:00"
  noon_as_exif   | "2026:07:14 12:00:00.000"
  just_past_noon | "2026-07-14T12:00:00.1234+01:00"
  one            | "2026-07-14T13:00Z"
  two            | "2026-07-14T14:00:00"
}

test "corrections leave no trace of one another, and undo gives back every byte" (
  taken: Time,
  created: Time?,
  corrections: List<Time>,
) {
  before = xmp_with(
    "exif:DateTimeOriginal='{taken.text}'",
    if created is some(time) { "<xmp:CreateDate>{time.text}</xmp:CreateDate>" } else { "" },
  )
  original = stamp_of(taken.text)
  var text = copy before
  for time in corrections {
    corrected = stamp_of(time.text)
    text = correct(text, original, corrected)
    expect text == correct(before, original, corrected)
    note = Note { original, corrected }
    expect read(text) == Sidecar { camera: Naming {}, shown: corrected, note, former: original }
  }

  expect restore(text, original) == before
}

test "the time that undo will give a sidecar is foreseen, with or without its note" {
  original = stamp_of(each(Time.all).text)
  var text = xmp_of("A", each(Time.all).text)
  if each(false, true) {
    text = correct(text, original, stamp_of(each(Time.all).text))
  }

  expect read(restore(text, original))?.shown == read(text)?.restored_time(original)
}

test "a note that an editor has turned into elements is still found and removed" {
  text = xmp_with(
    "exif:DateTimeOriginal='{evening}' xmlns:ns1='{note_namespace}'",
    "\n <ns1:Original>{noon}</ns1:Original>\n <ns1:Corrected>{evening}</ns1:Corrected>"
      + "\n <ns1:FormerDateTimeOriginal>{noon}</ns1:FormerDateTimeOriginal>",
  )
  expect read(text)?.note?.original == stamp_of(noon)
  expect to_noon(text) == xmp_with("exif:DateTimeOriginal='{noon}'")
}

test "without its note, a sidecar gets the original that it's given" {
  expect to_noon(xmp_of("A", evening)) == xmp_of("A", noon)
}

test "a copy of the note in an editor's history keeps its prefix bound" {
  history = "<xmp:Pantry><rdf:Description shift:Corrected='{evening}'/></xmp:Pantry>"
  text = to_evening(xmp_of("A", noon)).replace("\"3\">", "\"3\">{history}")
  expect to_noon(text).contains("xmlns:shift=")
  expect to_evening(text).count("xmlns:shift=") == 1
  expect read(to_evening(text))?.note?.original == stamp_of(noon)
}

test "a part of the note that an editor has emptied or made a structure keeps its prefix bound" {
  part =
    each("<shift:FormerCreateDate/>", "<shift:FormerCreateDate><rdf:Bag/></shift:FormerCreateDate>")
  text = to_evening(xmp_of("A", noon)).replace("\"3\">", "\"3\">{part}")
  expect read(to_noon(text)) == read(xmp_of("A", noon))
  expect read(to_evening(text)) == read(text)
}

test "the original isn't lost when an editor removes the field that held it" {
  before = xmp_with("exif:DateTimeOriginal='{noon}' xmp:CreateDate='2020-01-01T00:00'")
  text = to_evening(before).replace("exif:DateTimeOriginal='{evening}' ", "")
  expect to_noon(text) == xmp_with("xmp:CreateDate='{noon}'")
}

test "however it's damaged, a sidecar that can be read can be rewritten" (
  position: u16,
  new_byte: u8?,
) {
  var bytes = to_evening(xmp_of("A", noon)).into_bytes()
  index = Int(position) % bytes.size
  if new_byte is some(byte) { bytes[index] = byte } else { _ = bytes.remove(index) }
  found = read(bytes) catch _ { return }
  if found is none { return }

  expect read(correct(bytes, stamp_of(noon), stamp_of(evening)))?.shown == stamp_of(evening)
  restored = read(restore(bytes, stamp_of(noon))) else panic("it still has a time")
  expect restored.shown.shows_same_second(stamp_of(noon)) and restored.note is none
}

test "a capture time whose offset has no colon isn't passed over" {
  before = xmp_with("exif:DateTimeOriginal='{noon}+0200' xmp:CreateDate='{noon}'")
  expect to_evening(before).contains("exif:DateTimeOriginal='{evening}'")
  expect to_noon(to_evening(before)) == before
}

test "a use of the note's prefix outside the picture's properties keeps it bound" {
  text = to_evening(xmp_of("A", noon))
    .replace("<rdf:RDF", "<rdf:RDF xmlns:shift='{note_namespace}' shift:Original='{noon}'")
  expect read(to_noon(text)) == read(xmp_of("A", noon))
}

type Tag = Int where 0 <= it <= 7

test "wherever an editor puts a part of the note, the sidecar can be rewritten" (
  parts: List<(Tag, Bool)>,
) {
  title = "<xmp:Title><rdf:Alt><rdf:li>A</rdf:li></rdf:Alt></xmp:Title>"
  var text = to_evening(xmp_with("xmp:CreateDate='{noon}'", title))
    .replace("<x:xmpmeta", "<x:xmpmeta xmlns:part='{note_namespace}'")
  for number, (tag, is_attribute) in parts {
    pieces = text.split('>').list()
    end = pieces[..tag + 1].join(">")
    part = if is_attribute { " part:P{number}='1'>" } else { "><part:P{number}>1</part:P{number}>" }
    changed = end + part + pieces[tag + 1..].join(">")
    _ = read(changed) catch _ { continue }
    text = changed
  }

  expect read(to_noon(text)) == Sidecar { camera: Naming {}, shown: stamp_of(noon), note: none }
  expect read(to_evening(text)) == read(text)
}

const odd_camera = Naming { make: `B&H <"x">`, model: "&amp; é'", serial: "1" }

fn made_for(time: Str) -> Text { create(odd_camera, stamp_of(noon), stamp_of(time)) }

test "a new sidecar has the time, the camera and the note, and stays the tool's when it's corrected" {
  note = Note { original: stamp_of(noon), corrected: stamp_of(evening) }
  expect read(made_for(evening)) == Sidecar {
    camera: odd_camera,
    shown: note.corrected,
    note,
    origin: :made,
    former: note.original,
  }

  expect to_evening(made_for("2020-01-01T00:00Z")) == made_for(evening)
}

test "a change to any byte of a new sidecar is an edit" {
  text = made_for(evening)
  for at in 0..=text.size {
    var bytes = copy text.bytes
    if at < text.size { bytes[at] ^= 1 } else { bytes.push(' ') }
    found = read(bytes) catch _ { continue }
    expect found?.origin != :made
  }
}

test "a new sidecar keeps its edits through a correction, and undo gives it the original time" {
  edited = made_for(each(evening, "{noon}Z")).replace("/>", " tiff:Orientation='6'/>")
  expect read(to_evening(edited))?.origin == :own
  restored = to_noon(each(edited, to_evening(edited)))
  expect read(restored) == Sidecar { camera: odd_camera, shown: stamp_of(noon), note: none }
  expect restored.contains("tiff:Orientation='6'") and not restored.contains("shift")
}

fn any_undated() -> Text {
  rdf = "xmlns:r='{xmp.rdf}'"
  each(
    xmp_with("xmp:Rating='4'"),
    xmp_of("A", each("", "1987", "0000:00:00 00:00:00")),
    xmp_with("", "<exif:DateTimeOriginal> \"a\" &amp;\n'b' </exif:DateTimeOriginal>"),
    "<r:RDF {rdf}><r:Description/><r:Description xmlns:exif='{exif}' exif:ISO='1'/></r:RDF>",
    "<r:RDF {rdf} xmlns:exif='other'><r:Description exif:DateTimeOriginal='1'/></r:RDF>",
    "<r:RDF {rdf}>\n</r:RDF>",
    "<r:RDF {rdf} />",
    "<xmpmeta></xmpmeta>",
    "<xmpmeta/>",
    "",
  )
}

test "a sidecar with no time gains one, and undo gives back every byte" {
  before = any_undated()
  text = to_evening(before)
  found = read(text) else panic("it has a time")
  expect found.shown == stamp_of(evening) and found.note?.original == stamp_of(noon)
  expect to_evening(correct(before, stamp_of(noon), stamp_of("{noon}Z"))) == text
  expect to_noon(text) == before
}

test "undo takes a gained time out of a sidecar that an editor has added to" {
  before = "<r:RDF xmlns:r='{xmp.rdf}'><r:Description r:about=''/></r:RDF>"
  (added, left) = each(
    ("exif:ISO='1'", "r:about='' exif:ISO='1'"),
    ("exif:DateTimeDigitized='{evening}'", "r:about='' exif:DateTimeDigitized='{noon}'"),
    (
      "exif:DateTimeDigitized='2020-01-01T00:00'",
      "exif:DateTimeOriginal=\"{noon}\" r:about='' exif:DateTimeDigitized='2020-01-01T00:00'",
    ),
  )
  expect to_noon(to_evening(before).replace("/>", " {added}/>"))
    == before.replace("r:about=''", "xmlns:exif=\"{exif}\" {left}")
}

test "however it's damaged, a new or an undated sidecar that can be read can be rewritten" (
  position: u16,
  new_byte: u8?,
) {
  undated = any_undated()
  var bytes = each("{undated} ", to_evening(undated), made_for(evening)).into_bytes()
  index = Int(position) % bytes.size
  if new_byte is some(byte) { bytes[index] = byte } else { _ = bytes.remove(index) }
  _ = read(bytes) catch _ { return }

  expect read(correct(bytes, stamp_of(noon), stamp_of(evening)))?.shown == stamp_of(evening)
  restored = read(restore(bytes, stamp_of(noon))) else return
  expect restored.shown.shows_same_second(stamp_of(noon)) and restored.note is none
}
