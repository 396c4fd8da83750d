// A folder of pictures on a simulated machine, for the tests that run the whole program.
import file_details
import io
import json
import system { FileTime }
import server/scenarios { CommandResult, main_host, read_file, run_command, write_file }
import ./images { Shot }
import ./journal { Journal }
import ./main as program
import ./names
import ./samples { stamp_of, xmp_of, xmp_with }
import ./sidecar

pub const usual_suffixes: List<Text> = [".CR3", ".JPG", ".xmp"]
pub const raw_only: List<Text> = [".CR3", ".xmp"]

// Writes a raw file, a preview and a sidecar in trip/. If `camera` is empty, the sidecar names
// none.
pub fn shoot(name: Str, camera: Str, time: Str) {
  write_file("trip/{name}.CR3", "raw {name}")
  write_file("trip/{name}.JPG", "preview {name}")
  write_file("trip/{name}.xmp", xmp_of(camera, time))
}

// Gives each of a picture's files a modification time of its own, `age` days into 2020.
pub fn backdate(name: Str, age: Int, suffixes: [Text] = usual_suffixes) {
  for at, suffix in suffixes {
    set_modified(name + suffix, FileTime.from_seconds(1_577_836_800 + age * 86_400 + at))
  }
}

pub fn set_modified(path: Str, modified: FileTime) {
  main_host().run_function(() => {
    file_details.set_metadata(io.Folder.open_to_edit("trip"), path, modified: modified) catch e {
      panic("{e}")
    }
  })
}

pub fn make_unreadable(path: Str) {
  write_only = 0x80
  main_host().run_function(() => {
    file_details.set_metadata(io.Folder.open_to_edit("trip"), path, mode: write_only) catch e {
      panic("{e}")
    }
  })
}

// Moves a file or a folder within trip/.
pub fn move_path(from: Str, to: Str) {
  main_host().run_function(() => {
    {
      folder = io.Folder.open_to_edit("trip")
      if to.cut_last('/') is (parent, some(_)) { folder.make_folders(parent) }
      folder.rename(from, to)
    } catch e {
      panic("{e}")
    }
  })
}

pub fn move_files(from: Str, to: Str, suffixes: [Text] = usual_suffixes) {
  for suffix in suffixes { move_path(from + suffix, to + suffix) }
}

// The Canon's clock is an hour slow. The Fuji's is right at first, and gains ten seconds a day.
fn shoot_trip() {
  shoot("a/IMG_1", "Canon", "2026-07-14T09:00:00")
  shoot("a/IMG_2", "Canon", "2026-07-15T23:30:00")
  shoot("DSCF1", "Fuji", "2026-07-14T12:00:00")
  shoot("DSCF2", "Fuji", "2026-07-15T12:00:10")
  shoot("DSCF3", "Fuji", "2026-07-16T12:00:20")
}

pub fn lines(texts: [Str]) -> Text { texts.map(text => "{text}\n").join("") }

pub fn errors(texts: [Str]) -> Text { texts.map(text => "shift-photo-times: {text}\n").join("") }

pub fn unrestored_warning(camera: Str, count: Str) -> Text {
  errors([
    "{camera}: modification times not restored for {count}. "
      + "If they were corrected from another folder, run undo there",
  ])
}

pub const fix_canon = "a/IMG_1.CR3=2026-07-14T10:00:00+02:00"
pub const fix_fuji = "DSCF1=2026-07-14T12:00:00+02:00 DSCF3=2026-07-16T12:00:00+02:00"

pub data FileState { text: Text, modified: FileTime }

// Every file in trip/, hidden ones too.
pub fn snapshot() -> Map<Text, FileState> {
  main_host().run_function(() => read_files() catch e { panic("{e}") })
}

fn read_files() -> Map<Text, FileState> {
  folder = io.Folder.open_to_read("trip")
  Map.of(folder.walk("", _ => true).filter(entry => entry.stat.kind is :file), entry => {
    text = folder.read(entry.name).utf8_lossy()
    (entry.name, FileState { text, modified: entry.stat.modified })
  })
}

pub fn files_of(name: Str, suffixes: [Text] = usual_suffixes) -> List<FileState> {
  files = snapshot()
  suffixes.map(suffix => files[name + suffix])
}

// Every file but the journal.
pub fn pictures() -> Map<Text, FileState> {
  var files = snapshot()
  _ = files.swap_remove(names.journal)
  files
}

// Checks the time in a picture's sidecars, and the modification time of each of its files.
pub fn expect_time(picture: Str, time: Str) {
  files = snapshot().filter((path, _) => path.starts_with("{picture}."))
  expect files.size >= 2
  for path, file in files {
    expect file.modified == FileTime.of(Moment.from_ms(stamp_of(time).instant()))
    if path.ends_with(".xmp") { expect sidecar.read(file.text)?.shown == stamp_of(time) }
  }
}

pub fn with_tool(scene: fn()) { scenarios.run(program.main, autostart: false, scene) }

pub fn with_trip(scene: fn()) {
  with_tool(() => {
    shoot_trip()
    scene()
  })
}

pub const r6 = "R6 #123"
pub const fix_picture_1 = "apply trip 1=2026-07-14T10:00+02:00"

// Writes a sidecar with no note, as a camera or an editor does.
pub fn write_sidecar(name: Str, time: Str, camera: Str = r6) {
  write_file("trip/{name}.xmp", xmp_of(camera, "2026-07-14T{time}"))
}

// Writes an image with Exif data, in the format that its extension gives.
pub fn write_image(path: Str, time: Str, shot: Shot = Shot {}) {
  dated = Shot { ..shot, time: "2026:07:14 {time}" }
  write_file("trip/{path}", if path.ends_with(".JPG") { dated.jpeg() } else { dated.tiff() })
}

// The images of one of the Nikon's pictures.
pub table Part | suffix: Str {
  raw          | ".NEF"
  preview      | ".JPG"
}

// The sidecar that a picture has before any correction.
pub type Start = no_sidecar | rating | dated

// `time` and `camera` are only for a dated sidecar.
pub fn Start.write_sidecar(self, name: Str, time: Str, camera: Str) {
  match self {
    :no_sidecar => {}
    :rating => write_file("trip/{name}.xmp", xmp_with("xmp:Rating='4'"))
    :dated => write_sidecar(name, time, camera)
  }
}

pub const fix_nikon = "apply trip DSC_1.NEF=2026-07-14T10:00+02:00"

// A card with no sidecars.
pub fn with_nikon(scene: fn()) {
  with_tool(() => {
    write_image("DSC_1.NEF", "09:00:00")
    write_image("DSC_1.JPG", "09:00:00")
    write_file("trip/DSC_1.WAV", "a voice memo")
    backdate("DSC_1", 1, [".NEF", ".JPG", ".WAV"])
    write_image("DSC_2.NEF", "09:30:00", Shot { subseconds: "25" })
    backdate("DSC_2", 2, [".NEF"])
    scene()
  })
}

// Picture 1 was shot at 09:00, and picture 2, which has no preview, at 09:30.
pub fn with_r6(scene: fn()) {
  with_tool(() => {
    write_file("trip/1.CR3", "raw one")
    write_file("trip/1.JPG", "jpg1")
    write_sidecar("1", "09:00:00")
    backdate("1", 1)
    write_file("trip/2.CR3", "raw number two")
    write_sidecar("2", "09:30:00")
    backdate("2", 2, raw_only)
    scene()
  })
}

// Two pictures in the folder card/, which were shot at 09:00 and 09:10.
pub fn with_card_folder(camera: Str, scene: fn()) {
  with_tool(() => {
    for age, (name, time) in [("card/IMG_1", "09:00"), ("card/IMG_2", "09:10")] {
      shoot(name, camera, "2026-07-14T{time}:00")
      backdate(name, age)
    }

    scene()
  })
}

// Makes the journal like one that a release without digests wrote.
pub fn forget_digests(folder: Str = "trip") {
  path = "{folder}/{names.journal}"
  text = read_file(path) else panic("there's a journal")
  var saved = json.decode_saved<Journal>(text) catch e { panic("{e}") }
  for _, edit record in saved.pictures {
    for _, edit file in record.files { file.digests = [] }
  }

  write_file(path, json.encode(saved))
}

pub fn succeed(arguments: Str) -> Text {
  outcome = run_command(arguments)
  expect outcome.stderr == "" and outcome.exit_code == 0
  outcome.stdout
}

pub fn expect_refusal(arguments: Str, reason: Str) {
  before = snapshot()
  expect run_command(arguments) == CommandResult { exit_code: 1, stderr: errors([reason]) }
  expect snapshot() == before
}

pub fn shares_name(path: Str) -> Text {
  "{path}: it shares its name with another shot's sidecar. Rename or move one of them"
}

pub fn has_own_journal(folder: Str) -> Text {
  "{folder}: it has a journal of its own. Run undo there first, or apply there"
}

// Returns false if the command is refused, which only the journal in `inner` may cause.
pub fn succeeds_above(inner: Str, arguments: Str) -> Bool {
  before = snapshot()
  outcome = run_command(arguments)
  if outcome.exit_code == 0 { return true }

  expect outcome == CommandResult { exit_code: 1, stderr: errors([has_own_journal(inner)]) }
  expect snapshot() == before
  false
}

// Runs a command as an earlier release did, which took no notice of the card's journal from above.
pub fn run_regardless(arguments: Str) -> CommandResult {
  path = "card/{names.journal}"
  is_in_the_way = snapshot().has(path) and not arguments.contains("trip/card")
  if is_in_the_way { move_path(path, ".aside") }

  outcome = run_command(arguments)
  if is_in_the_way { move_path(".aside", path) }
  outcome
}
