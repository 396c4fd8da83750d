// Gives a capture time to a sidecar that has none, and takes it out again.
part of sidecar

// The note's Replaced has what DateTimeOriginal held, if that wasn't a time. Its Frame has the
// elements that were added, if there was no rdf:Description.
fn Document.with_time(self, original: Stamp, corrected: Stamp, frame: Str = "") -> Text {
  prefix = unused_prefix(@text)
  var note = note_attributes(prefix, original, corrected)
  note.add(attribute("{prefix}:{Field.taken.note_tag()}", "{original}"))
  note.add(attribute("{prefix}:Gained", "True"))
  if not frame.is_empty() { note.add(attribute("{prefix}:Frame", frame)) }

  if @find(exif, Field.taken.tag) is some(unreadable) {
    note.add(attribute("{prefix}:Replaced", unreadable.value.of(@text)))
    return xmp.apply(@text, [
      unreadable.tag_name.followed_by(note),
      Splice { span: unreadable.value, text: "{corrected}" },
    ])
  }

  host = @packet.host else panic("it has a description")
  bound = @packet.declarations.first_where(each => {
    host.name.end <= each.whole.start < host.end and each.prefix.of(@text) == "exif"
  })

  // In the odd sidecar where exif: means something else, it has to go on meaning that.
  is_taken =
    @packet.declarations.any(each => each.prefix.of(@text) == "exif" and each.namespace != exif)
  time_prefix = if is_taken { "{prefix}Exif" } else { "exif" }
  if is_taken or bound is none { note.add(attribute("xmlns:{time_prefix}", exif)) }
  note.add(attribute("{time_prefix}:{Field.taken.tag}", "{corrected}"))
  xmp.apply(@text, [host.name.followed_by(note)])
}

fn Document.gain_time(self, original: Stamp, corrected: Stamp) -> Text {
  frame = @frame() else return @with_time(original, corrected)
  parse(xmp.apply(@text, [frame])).with_time(original, corrected, frame.text)
}

// What gives the sidecar an rdf:Description, or none if it has one.
fn Document.frame(self) -> Splice? {
  rdf = attribute("xmlns:rdf", xmp.rdf)
  description = "<rdf:Description{rdf} rdf:about=\"\"/>"
  root = "<rdf:RDF{rdf}>{description}</rdf:RDF>"
  host = @packet.host else return Span { start: 0, end: @text.size }.followed_by(
    "<x:xmpmeta xmlns:x=\"adobe:ns:meta/\">{root}</x:xmpmeta>"
  )
  if host.level is :description { return none }

  inside = if host.level is :rdf_root { description } else { root }
  ending = Span { start: host.end - "/>".size, end: host.end }
  if ending.of(@text) != "/>" { return ending.followed_by(inside) }
  Splice { span: ending, text: ">{inside}</{host.name.of(@text)}>" }
}

// `restored` is this document's text, with the original time and no note.
fn Document.without_time(self, restored: Str) -> Text {
  document = parse(restored)
  times = document.times()

  // A time that an editor has added would take over as the capture time.
  if times.get(1) is some(next) and not next.stamp.shows_same_second(times[0].stamp) {
    return restored
  }

  if times.first()?.field != :taken { return restored }

  property = document.find(exif, Field.taken.tag) else panic("it holds the time")
  if @find(note_namespace, "Replaced") is some(former) {
    return spliced_if_sound(restored, Splice {
      span: property.value,
      text: xmp.unescape(former.value.of(@text)),
    })
  }

  var text = xmp.apply(restored, [Splice { span: property.whole, text: "" }])
  for each in document.packet.declarations {
    if each.namespace == exif and each.whole.end == property.whole.start {
      text = spliced_if_sound(text, Splice { span: each.whole, text: "" })
    }
  }

  frame = xmp.unescape(@value(note_namespace, "Frame") else return text)
  start = text.find_bytes(frame) else return text
  span = Span { start, end: start + frame.size }
  spliced_if_sound(text, Splice { span, text: if frame.starts_with(">") { "/>" } else { "" } })
}

// An editor may have come to rely on a declaration, or have changed the note. So a splice is left
// out if it would damage the sidecar, or give it another capture time.
fn spliced_if_sound(text: Str, splice: Splice) -> Text {
  spliced = xmp.apply(text, [splice])
  after = read(spliced) catch _ { return text }
  if after is some(dated)
      and (dated.note is not none or dated.shown.second() != read(text)?.shown.second()) {
    text
  } else {
    spliced
  }
}
