// How one picture's files have to end up. A run compares them with that and mends what differs, so
// it needn't know how far an earlier run got.
import system { FileTime }
import ./album { File, SidecarFile }
import ./history { History }
import ./journal { Outcome, Record }
import ./names { SidecarPath }
import ./sidecar { Note, Sidecar }
import ./stamp { Stamp }

pub data Goal { history: History, outcome: Outcome }

// The capture time that the picture ends with.
pub fn Goal.time(self) -> Stamp {
  match @outcome {
    :corrected(time) => time
    :restored => @history.original
  }
}

// The times that the picture is left showing. Undo gives each sidecar its own fraction and offset.
pub fn Goal.final_times(self) -> List<Stamp> {
  picture = @history.picture
  if @outcome is :corrected(time) { return [time] }

  kept = picture.sidecars.filter(each => not @removes(each.path) and not @history.has_gained(each))
  if kept.is_empty() { return [picture.exif_time else @history.original] }
  kept.map(each => each.contents.restored_time(@history.original))
}

pub fn Goal.modified_time(self, file: File) -> FileTime {
  // Whichever of a corrected picture's files it is, it gets the very instant that the sidecar
  // shows.
  claim if @outcome is :corrected(time) {
    result.seconds * 1_000_000_000 + result.subsecond_nanos == time.instant() * 1_000_000
  }

  // Undo gives a file the time that's in its picture's record, or in its own if it missed an undo,
  // and otherwise leaves it alone.
  claim if @outcome is :restored {
    if @history.record is some(record)
        and record.files.get(@history.picture.suffix_of(file)) is some(was) {
      result == was.modified
    } else if @history.returned.get(@history.picture.suffix_of(file)) is some(image) {
      result == image.file.modified or (image.lacks_times and result == file.stat.modified)
    } else {
      result == file.stat.modified
    }
  }

  match @outcome {
    :corrected(time) => time.file_time()
    :restored => @history.original_file(file).modified
  }
}

spec fn shows_goal(contents: Sidecar, goal: Goal) -> Bool {
  original = goal.history.original
  if goal.outcome is :corrected(time) {
    contents.shown == time and contents.note is some(note) and note.original == original
  } else {
    contents.shown.wall.floor_div(1000) == original.wall.floor_div(1000) and contents.note is none
  }
}

pub fn Goal.stale_sidecars(self) -> List<SidecarFile> {
  // A sidecar is only left as it is if it already shows the goal's time.
  claim every each in @history.picture.sidecars {
    result.has(each) or shows_goal(each.contents, self)
  }

  @history.picture.sidecars.filter(each => {
    not @is_met_by(each.contents) or (@outcome is :restored and @history.has_gained(each))
  })
}

fn Goal.is_met_by(self, contents: Sidecar) -> Bool {
  original = @history.original
  match @outcome {
    :corrected(time) => contents.shown == time
      and contents.note == Note { original, corrected: time }
    :restored => contents.shown.shows_same_second(original) and contents.note is none
  }
}

// The sidecars with no time that have to gain one. None does if another has a time of its own.
pub fn Goal.gaining_sidecars(self) -> List<SidecarPath> {
  picture = @history.picture
  if @outcome is :restored or not picture.sidecars.all(each => @history.has_gained(each)) {
    return []
  }

  paths = picture.files.filter_map(file => SidecarPath.of(file.path))
  paths.filter(path => picture.origin_of(path) is none)
}

fn Goal.was_undated(self, path: Str) -> Bool {
  @history.picture.sidecars.any(each => each.path == path and @history.has_gained(each))
    or @gaining_sidecars().any(each => each == path)
}

pub fn Goal.rewrite(self, path: Str, bytes: [u8]) -> Text {
  // The new text reads back with the goal's time, or with none if undo takes a gained one out.
  // That's checked on every call.
  claim if succeeds {
    (sidecar.read(result) returns some(contents) and shows_goal(contents, self))
      or (sidecar.read(result) returns none and @outcome is :restored and @was_undated(path))
  }

  was_undated = @was_undated(path)
  text = match @outcome {
    :corrected(time) => sidecar.correct(bytes, @history.original, time, was_undated)
    :restored => sidecar.restore(bytes, @history.original, was_undated)
  }

  is_right = match sidecar.read(text) {
    some(contents) => @is_met_by(contents)
    none => @outcome is :restored and was_undated
  }

  if is_right { text } else { panic("a rewritten sidecar shows its goal's time") }
}

pub fn Goal.new_sidecar(self) -> SidecarPath? {
  files = @history.picture.files
  if @outcome is :restored or files.any(file => names.is_sidecar(file.path)) { return none }
  names.sidecar_for((try files.first()).path)
}

pub fn Goal.new_text(self) -> Text {
  // It reads back with the goal's time. That's checked on every call.
  claim if succeeds {
    sidecar.read(result) returns some(contents) and shows_goal(contents, self)
  }

  text = sidecar.create(@history.picture.naming, @history.original, @time())
  if sidecar.read(text) is some(contents) and @is_met_by(contents) { return text }
  panic("a new sidecar shows its goal's time")
}

pub fn Goal.removes(self, path: Str) -> Bool {
  @outcome is :restored and @history.picture.has_made_sidecar(path)
}

pub fn Goal.is_met(self) -> Bool {
  @stale_sidecars().is_empty()
    and @new_sidecar() is none
    and @history.picture.files.all(file => file.stat.modified == @modified_time(file))
}

// What the journal has to hold before any of the picture's files is touched.
pub fn Goal.record(self) -> Record {
  claim result.original == @history.original
  claim every file in @history.picture.files {
    result.files.has(@history.picture.suffix_of(file))
      or @history.picture.has_made_sidecar(file.path)
  }

  // A later correction never replaces a modification time that's already recorded.
  claim if @history.record is some(earlier) {
    every suffix, was in earlier.files { result.files.get(suffix)?.modified == was.modified }
  }

  picture = @history.picture
  var record = Record {
    own_camera: @history.own_camera,
    counted_as: @history.counted_as,
    original: @history.original,
    lacks_times: @history.lacks_times(),
    latest: [picture.shown(), @time()],
    is_from_exif: history.began_with_exif(picture, @history.record),
    loses_time: @outcome is :restored
      and picture.sidecars.all(each => @removes(each.path) or @history.has_gained(each)),
  }

  if @history.record is some(earlier) {
    (record.written, record.files) = (earlier.written, earlier.files)
  }

  if @outcome is :corrected(time) { _ = record.written.push_unique(time) }
  files = picture.files.filter(file => not picture.has_made_sidecar(file.path))
  for done, file in files {
    invariant every at in 0..done { record.files.has(picture.suffix_of(files[at])) }

    @record_file(file, picture.suffix_of(file), edit record)
  }

  prove every file in files { record.files.has(picture.suffix_of(file)) }
  prove every file in picture.files { files.has(file) or picture.has_made_sidecar(file.path) }
  record
}

fn Goal.record_file(self, file: File, suffix: Str, edit record: Record) {
  claim record.files.has(suffix)
  claim every other, was in old record.files {
    record.files.has(other) and record.files[other].modified == was.modified
  }

  // A picture with no dated sidecar has only its images to be known by.
  needs_digest = @outcome is :corrected(_) or record.loses_time
  edit recorded = record.files.get_or_insert(suffix, @history.original_file(file))
  recorded.was_undated = @was_undated(file.path)
  if needs_digest and file.digest is some(digest) { _ = recorded.digests.push_unique(digest) }
}
