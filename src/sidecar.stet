// Reads and rewrites the capture time in an XMP sidecar.
//
// A corrected sidecar also gets a note of the times that it had. The note is written in the same
// step as the new time and goes wherever the sidecar goes, so a picture that's renamed, copied or
// parted from the journal still can't be shifted twice.
part gained

import xxh
import ./naming { Naming }
import ./stamp { Stamp }
import ./xmp { Packet, Property, Span, Splice }

pub data Sidecar {
  camera: Naming,
  shown: Stamp,  // the capture time that it has now
  note: Note?,
  origin: Origin = :own,
  former: Stamp? = none,  // what its note says was in the place of `shown`
}

// How a sidecar came by its capture time, as far as its note says.
pub type Origin =
  | own
  | gained  // it had none before
  | made    // the tool made it, and not a byte has changed since
  | made_and_edited

// `original` is the picture's, so it's the same in all of its sidecars, however each spelled it.
pub data Note { original: Stamp, corrected: Stamp }

// Whether it shows its corrected time with another offset from UTC, which is another instant.
pub fn Sidecar.has_new_offset(self) -> Bool {
  note = @note else return false
  @shown.shows_same_second(note.corrected)
    and @shown.offset is not none
    and @shown.offset != note.corrected.offset
    and @shown != note.original
}

// The capture time that `restore` gives it, unless that takes a gained time out.
pub fn Sidecar.restored_time(self, original: Stamp) -> Stamp {
  if @former is some(former) and former.shows_same_second(original) { return former }
  if @shown.shows_same_second(original) { @shown } else { original }
}

pub type Damaged = not_utf8 | malformed(offset: Size) | repeated(name: Text) | bad_note

pub Damaged is Shown {
  fn text(self) -> Text {
    match self {
      :not_utf8 => "it isn't UTF-8 text"
      :malformed(offset) => "it isn't well-formed XML, at byte {offset}"
      :repeated(name) => "it has {name} twice"
      :bad_note => "its capture time, or its note of the original one, can't be read"
    }
  }
}

const exif = "http://ns.adobe.com/exif/1.0/"
const exif_extended = "http://cipa.jp/exif/1.0/"
const exif_auxiliary = "http://ns.adobe.com/exif/1.0/aux/"
const tiff = "http://ns.adobe.com/tiff/1.0/"
const note_namespace = "urn:shift-photo-times:1/"

// The properties that may hold the capture time. The first one that a sidecar has is the one that
// counts, and the others move with it if they show the same second.
table Field    | namespace: Str                       | tag: Str {
  taken        | exif                                 | "DateTimeOriginal"
  date_created | "http://ns.adobe.com/photoshop/1.0/" | "DateCreated"
  create_date  | "http://ns.adobe.com/xap/1.0/"       | "CreateDate"
  digitized    | exif                                 | "DateTimeDigitized"
}

fn Field.note_tag(self) -> Text { "Former{@tag}" }

// A field that holds a time.
data Dated { field: Field, stamp: Stamp, value: Span, tag_name: Span }

type Document { text: Str, packet: Packet }

// Returns none if the sidecar has no capture time.
pub fn read(bytes: [u8]) -> Sidecar? {
  document = parse(bytes)
  note = document.note()
  times = document.times()
  if times.is_empty() and note is not none { fail Damaged.bad_note }
  capture = try times.first()
  former = document.value(note_namespace, capture.field.note_tag())
  Sidecar {
    camera: document.camera(),
    shown: capture.stamp,
    note,
    origin: document.origin(),
    former: if former is some(text) { Stamp.parse(text) } else { none },
  }
}

pub fn camera_in(bytes: [u8]) -> Naming { parse(bytes).camera() }

// Gives a sidecar back its original times, and takes the note out. `original` is the picture's,
// for a field that the note doesn't cover, as when an editor has dropped the note.
// `was_undated` is for when the note no longer says that the time was gained.
pub fn restore(bytes: [u8], original: Stamp, was_undated: Bool = false) -> Text {
  parse(bytes).restored(original, was_undated)
}

fn Document.restored(self, original: Stamp, was_undated: Bool) -> Text {
  text = @with_original_times(original)
  if was_undated or @origin() is :gained { @without_time(text) } else { text }
}

fn Document.with_original_times(self, original: Stamp) -> Text {
  note = @note()
  times = @times()
  var splices = @removal_of_note()
  for time in times {
    is_as_corrected = note is some(noted) and time.stamp.shows_same_second(noted.corrected)
    if not is_as_corrected and not time.stamp.shows_same_second(times[0].stamp) { continue }

    // If an editor has removed the field that held the capture time, the next one has to hold it.
    is_capture = time.field == times[0].field
    if @value(note_namespace, time.field.note_tag()) is some(former)
        and (not is_capture or Stamp.parse(former)?.second() == original.second()) {
      splices.push(Splice { span: time.value, text: former })
    } else if not time.stamp.shows_same_second(original) {
      splices.push(Splice { span: time.value, text: "{original}" })
    }
  }

  xmp.apply(@text, splices)
}

// Any earlier correction is undone first, so that it leaves no trace in this one.
pub fn correct(bytes: [u8], original: Stamp, corrected: Stamp, was_undated: Bool = false) -> Text {
  found = parse(bytes)
  if found.origin() is :made { return create(found.camera(), original, corrected) }

  restored = found.restored(original, was_undated)
  document = if restored == found.text { found } else { parse(restored) }
  times = document.times()
  capture = times.first() else return document.gain_time(original, corrected)

  prefix = unused_prefix(restored)
  var splices = List<Splice>()
  var note = note_attributes(prefix, original, corrected)
  for time in times {
    note.add(" {prefix}:{time.field.note_tag()}=\"{time.value.of(restored)}\"")
    if time.stamp.shows_same_second(capture.stamp) {
      splices.push(Splice { span: time.value, text: "{corrected}" })
    }
  }

  splices.push(capture.tag_name.followed_by(note))
  xmp.apply(restored, splices)
}

// The note has a checksum of the rest of the text, which tells whether it has been edited.
pub fn create(camera: Naming, original: Stamp, corrected: Stamp) -> Text {
  parts = [
    ("tiff:Make", camera.make),
    ("tiff:Model", camera.model),
    ("aux:SerialNumber", camera.serial),
  ]
  named = parts.filter_map(((name, value)) => attribute(name, try value)).join("")
  unsigned = """
    <x:xmpmeta xmlns:x="adobe:ns:meta/">
     <rdf:RDF xmlns:rdf="{xmp.rdf}">
      <rdf:Description rdf:about=""
       xmlns:exif="{exif}"
       xmlns:tiff="{tiff}"
       xmlns:aux="{exif_auxiliary}"
       exif:DateTimeOriginal="{corrected}"{named}
      {note_attributes("shift", original, corrected)}
       shift:{Field.taken.note_tag()}="{original}"
       shift:Made=""/>
     </rdf:RDF>
    </x:xmpmeta>

    """
  unsigned.replace(`shift:Made=""`, "shift:Made=\"{checksum(unsigned)}\"")
}

pub fn is_as_made(bytes: [u8]) -> Bool {
  (read(bytes) catch _ { return false })?.origin == :made
}

fn checksum(text: Str) -> Text { "{xxh.xxh64(text)}" }

fn Document.origin(self) -> Origin {
  if @find(note_namespace, "Gained") is not none { return :gained }
  sum = @find(note_namespace, "Made")?.value else return :own
  unsigned = xmp.apply(@text, [Splice { span: sum, text: "" }])
  if sum.of(@text) == checksum(unsigned) { :made } else { :made_and_edited }
}

fn note_attributes(prefix: Str, original: Stamp, corrected: Stamp) -> Text {
  attribute("xmlns:{prefix}", note_namespace)
    + attribute("{prefix}:Original", "{original}")
    + attribute("{prefix}:Corrected", "{corrected}")
}

fn attribute(name: Str, value: Str) -> Text { " {name}=\"{xmp.escape(value)}\"" }

fn unused_prefix(text: Str) -> Text {
  var prefix = "shift"
  while text.contains("xmlns:{prefix}") { prefix.add("_") }
  prefix
}

fn parse(bytes: [u8]) -> Document {
  text = bytes.utf8() else fail Damaged.not_utf8
  packet = xmp.parse(text) catch e { fail Damaged.malformed(e.offset) }
  Document { text, packet }
}

// Returns a property with the whitespace around its value left out.
fn Document.find(self, namespace: Str, name: Str) -> Property? {
  matches = @packet.properties.filter(each => each.name == name and each.namespace == namespace)
  if matches.size > 1 { fail Damaged.repeated(name) }
  property = try matches.first()
  padded = property.value.of(@text)
  start = property.value.end - padded.trim_start().size
  Property { ..property, value: Span { start, end: start + padded.trim().size } }
}

fn Document.value(self, namespace: Str, name: Str) -> Text? {
  value = (try @find(namespace, name)).value.of(@text)
  if value.is_empty() { none } else { value }
}

fn Document.times(self) -> List<Dated> {
  var times = List<Dated>()
  for field in Field.all {
    property = @find(field.namespace, field.tag) else continue
    stamp = Stamp.parse(property.value.of(@text)) else continue
    times.push(Dated { field, stamp, value: property.value, tag_name: property.tag_name })
  }

  times
}

fn Document.camera(self) -> Naming {
  Naming {
    make: @name_part(tiff, "Make"),
    model: @name_part(tiff, "Model"),
    serial: @name_part(exif_extended, "BodySerialNumber")
      else @name_part(exif_auxiliary, "SerialNumber"),
  }
}

fn Document.name_part(self, namespace: Str, name: Str) -> Text? {
  xmp.unescape(try @value(namespace, name))
}

fn Document.note(self) -> Note? {
  if not @packet.properties.any(each => each.namespace == note_namespace) { return none }

  for field in Field.all {
    former = @value(note_namespace, field.note_tag()) else continue
    if Stamp.parse(former) is none { fail Damaged.bad_note }
  }

  // Undo needs these, so one that's there twice has to be found now.
  for name in ["Replaced", "Frame"] { _ = @find(note_namespace, name) }

  Note { original: @noted_time("Original"), corrected: @noted_time("Corrected") }
}

fn Document.noted_time(self, name: Str) -> Stamp {
  text = @value(note_namespace, name) else fail Damaged.bad_note
  Stamp.parse(text) else fail Damaged.bad_note
}

fn Document.removal_of_note(self) -> List<Splice> {
  var spans =
    @packet.properties.filter(each => each.namespace == note_namespace).map(each => each.whole)

  // An editor may have copied the note into its history, which then needs the declaration.
  if not @packet.other_namespaces.has(note_namespace) {
    for declaration in @packet.declarations {
      if declaration.namespace == note_namespace { spans.push(declaration.whole) }
    }
  }

  spans.map(span => Splice { span, text: "" })
}
