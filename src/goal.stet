// How one picture's files have to end up. A run compares them with that and mends what differs, so
// it needn't know how far an earlier run got.
import system { FileTime }
import ./album { File, SidecarFile }
import ./history { History }
import ./journal { OriginalFile, Record }
import ./sidecar { Note }
import ./stamp { Stamp }

pub data Goal { history: History, corrected: Stamp }

pub fn Goal.modified_time(self, _file: File) -> FileTime { file_time(@corrected) }

fn file_time(time: Stamp) -> FileTime {
  instant = time.instant()
  FileTime.from_seconds(instant.floor_div(1000), instant.floor_mod(1000) * 1_000_000)
}

pub fn Goal.stale_sidecars(self) -> List<SidecarFile> {
  note = Note { original: @history.original, corrected: @corrected }
  @history.picture.sidecars.filter(
    each => each.contents.shown != @corrected or each.contents.note != note
  )
}

pub fn Goal.rewrite(self, bytes: [u8]) -> Text {
  sidecar.correct(bytes, @history.original, @corrected)
}

pub fn Goal.is_met(self) -> Bool {
  @stale_sidecars().is_empty()
    and @history.picture.files.all(file => file.stat.modified == @modified_time(file))
}

// What the journal has to hold before any of the picture's files is touched.
pub fn Goal.record(self) -> Record {
  picture = @history.picture
  var record = Record { camera: picture.camera, original: @history.original }
  if @history.record is some(earlier) {
    (record.written, record.files) = (earlier.written, earlier.files)
  }

  _ = record.written.push_unique(@corrected)
  for file in picture.files {
    as_it_is = OriginalFile { modified: file.stat.modified, size: file.stat.size }
    _ = record.files.get_or_insert(picture.suffix_of(file), as_it_is)
  }

  record
}
