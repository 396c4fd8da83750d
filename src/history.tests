import io
import system { FileTime }
import ./album { File, SidecarFile }
import ./journal { Journal, OriginalFile }
import ./samples { hour, naming_of, stamp_of }
import ./sidecar { Note, Sidecar }
import ./tracing { trace_all }

fn picture_showing(name: Str, shown: Int, raw_size: Int = 100, note: Note? = none) -> Picture {
  stat = io.Stat {
    kind: :file,
    size: raw_size,
    modified: FileTime.from_seconds(0),
    device: 1,
    inode: 1,
  }

  contents = Sidecar { camera: naming_of("Canon"), shown: hour(shown), note }
  Picture {
    name,
    stated_camera: "Canon",
    files: [File { path: "{name}.CR3", stat }],
    sidecars: [SidecarFile { path: "{name}.xmp", contents }],
  }
}

fn nine_to_ten() -> Note { Note { original: hour(9), corrected: hour(10) } }

// The journal says that A and B, a burst at nine, were corrected to ten.
fn history_of(picture: Picture) -> History {
  var saved = Journal {}
  for (name, size) in [("A", 100), ("B", 200)] {
    files: Map<Text, OriginalFile> =
      Map.of_pairs([(".CR3", OriginalFile { modified: FileTime.from_seconds(0), size })])
    saved.pictures[name] = Record {
      own_camera: "Canon",
      original: hour(9),
      written: [hour(10)],
      files,
    }
  }

  trace_all([picture], saved)[0]
}

test "a corrected picture is known by its note, or by the journal, even under a new name" {
  found = history_of(picture_showing(each("B", "renamed"), 10, 200, each(nine_to_ten(), none)))
  expect found.original == hour(9) and found.recorded_as == "B"
  expect found.was_corrected() and not found.was_edited() and not found.is_ambiguous()
}

test "the note is enough without a journal" {
  found = trace_all([picture_showing("A", 10, note: nine_to_ten())], Journal {})[0]
  expect found.original == hour(9) and found.was_corrected() and not found.was_edited()
}

test "a picture that an interrupted run didn't reach keeps its record" {
  found = history_of(picture_showing("A", 9))
  expect found.original == hour(9) and found.recorded_as == "A" and not found.was_edited()
}

test "a new picture isn't mistaken for one that had its name or its time" {
  (name, shown) = each(("A", 15), ("C", 10))
  found = history_of(picture_showing(name, shown, raw_size: 300))
  expect found.original == hour(shown) and not found.was_corrected()
}

test "a time that someone else changed is noticed, and isn't taken as the original" {
  found = history_of(picture_showing("A", 15, note: each(nine_to_ten(), none)))
  expect found.original == hour(9) and found.was_edited()
}

test "sidecars that start from different times are ambiguous" {
  var picture = picture_showing("C", 10, raw_size: 300, note: each(nine_to_ten(), none))
  other_note = picture.sidecars[0].contents.note.map(note => Note { ..note, original: hour(8) })
  picture.sidecars.append(picture_showing("C", 11, note: other_note).sidecars)
  expect history_of(picture).is_ambiguous()
}

type Hour = Int where 9 <= it <= 11
type Zone = Int where -1 <= it <= 1
data Time { hour: Hour, zone: Zone? }

fn Time.stamp(self) -> Stamp {
  Stamp { ..hour(@hour), offset: @zone.map(zone => zone * 60) }
}

test "any time counts as an edit unless it's the corrected one or the original" (
  original: Time,
  corrected: (Hour, Zone),
  shown: Time,
) {
  given = Time { hour: corrected.0, zone: corrected.1 }
  var picture =
    picture_showing("A", 0, note: Note { original: original.stamp(), corrected: given.stamp() })
  picture.sidecars[0].contents.shown = shown.stamp()

  // An editor may drop the offset, or bring the original back from the image with one of its own.
  is_given = shown == given or shown == Time { ..given, zone: none }
  is_original = shown == original or (shown.hour == original.hour and shown.hour != given.hour)
  expect trace_all([picture], Journal {})[0].was_edited() == not (is_given or is_original)
}

test "a copy's record leaves out the images that weren't copied" {
  file = OriginalFile { modified: FileTime.from_seconds(0), size: 100 }
  files: Map<Text, OriginalFile> = Map.of_pairs([(".CR3", file), (".JPG", file)])
  var saved = Journal {}
  saved.pictures["B"] = Record {
    own_camera: "Canon",
    original: hour(9),
    written: [hour(10)],
    files,
  }

  pictures = ["A", "B", "C"].map(name => picture_showing(name, 10, note: nine_to_ten()))
  expect trace_all(pictures, saved).map(each => each.record?.files.size) == [1, 2, 1]
}
