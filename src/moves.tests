// Pictures that name no camera, and are moved after they were corrected.
import system { FileTime }
import server/scenarios { read_file, write_file }
import ./full_disk { interrupt, padded }
import ./samples { xmp_of }
import ./trip {
  expect_time, files_of, lines, move_path, shoot, snapshot, succeed, with_card_folder, with_tool,
}

const unnamed = ""
const fix_card = "apply trip card/IMG_1.CR3=2026-07-14T10:00+02:00"
const fix_rome = "apply trip Rome/IMG_1.CR3=2026-07-14T10:00+02:00"

const rome_undone =
  "unnamed camera in ./Rome/: changed 2 of 2 pictures, back to the original times\n"

test "undo restores a renamed folder, whether or not it's corrected again first" with scenarios {
  with_card_folder(unnamed, () => {
    untouched = files_of("card/IMG_1") + files_of("card/IMG_2")
    _ = succeed(fix_card)
    move_path("card", "Rome")
    _ = succeed(each("status trip", fix_rome, "apply trip Rome/IMG_2=2026-07-14T05:00Z"))
    expect succeed(each("undo trip", "undo trip \"unnamed camera in ./Rome/\"")) == rome_undone
    expect files_of("Rome/IMG_1") + files_of("Rome/IMG_2") == untouched
    expect read_file("trip/.shift-photo-times.json") is none
  })
}

test "a moved picture isn't shifted twice, however an editor rewrote its sidecar" with scenarios {
  with_card_folder(unnamed, () => {
    _ = succeed(fix_card)
    move_path("card", "Rome")
    write_file("trip/Rome/IMG_2.xmp", xmp_of("", "2026-07-14T10:10:00" + each("+02:00", "")))
    _ = succeed(fix_rome)
    expect_time("Rome/IMG_2", "2026-07-14T10:10:00+02:00")
  })
}

test "a moved picture isn't shifted twice if it has lost its note and its images were all edited"
    with scenarios {
  with_card_folder(unnamed, () => {
    untouched = files_of("card/IMG_2").map(file => file.modified)
    _ = succeed(fix_card)
    move_path("card", "Rome")
    for suffix in [".CR3", ".JPG"] { write_file("trip/Rome/IMG_2{suffix}", "now with keywords") }
    write_file("trip/Rome/IMG_2.xmp", xmp_of("", "2026-07-14T10:10:00"))
    _ = succeed(fix_rome)
    expect_time("Rome/IMG_2", "2026-07-14T10:10:00+02:00")
    _ = succeed("undo trip")
    expect files_of("Rome/IMG_2").map(file => file.modified) == untouched
  })
}

test "a picture keeps its past when its files' extensions are respelled" with scenarios {
  with_card_folder(unnamed, () => {
    untouched = files_of("card/IMG_2")
    _ = succeed(fix_card)
    if each(false, true) {
      write_file("trip/card/IMG_2.xmp", xmp_of("", "2026-07-14T10:10:00+02:00"))
    }

    renamed = ["Rome/forum.cr3", "Rome/forum.jpg", each("Rome/forum.XMP", "Rome/forum.cr3.xmp")]
    for at, suffix in [".CR3", ".JPG", ".xmp"] { move_path("card/IMG_2{suffix}", renamed[at]) }
    _ = succeed(each("status trip", "apply trip Rome/forum=2026-07-14T05:00Z"))
    _ = succeed("undo trip")
    expect renamed.map(path => snapshot()[path]) == untouched
    expect snapshot().size == 6
  })
}

fn with_long_sidecar(scene: fn()) {
  with_card_folder(unnamed, () => {
    write_file("trip/card/IMG_2.xmp", padded(xmp_of("", "2026-07-14T09:10:00")))
    scene()
  })
}

test "an interrupted correction is finished after a move, for just its own pictures"
    with scenarios {
  with_long_sidecar(() => {
    interrupt(fix_card)
    move_path("card", "Rome")
    shoot("Rome/other", "", "2026-07-14T09:05:00")
    other = files_of("Rome/other")

    // The next card goes in the same folder, and its correction is interrupted too.
    if each(false, true) {
      shoot("card/next", "", "2026-07-15T09:00:00")
      interrupt("apply trip card/next=2026-07-15T03:00Z")
    }

    expect succeed("status trip").starts_with(
      "unnamed camera in ./Rome/: 3 pictures, correction interrupted. The resume command finishes it"
    )
    _ = succeed("resume trip")
    expect_time("Rome/IMG_1", "2026-07-14T10:00:00+02:00")
    expect_time("Rome/IMG_2", "2026-07-14T10:10:00+02:00")
    expect files_of("Rome/other") == other
    expect succeed("resume trip") == "no pictures to change\n"
  })
}

// A record as the first release wrote it.
fn old_record(name: Str, minute: Str, raw_size: Int, preview_size: Int) -> Text {
  file = `{"modified":"1600000000000000000","size":`
  `"NAME":{"camera":"unnamed camera in ./FOLDER/","original":"2026-07-14T09:MINUTE:00",`
      .replace("NAME", name)
      .replace("FOLDER", name.cut('/').0)
      .replace("MINUTE", minute)
    + "\"written\":[\"2026-07-14T10:{minute}:00+02:00\"],\"files\":\{"
    + "\".CR3\":{file}{raw_size}},\".JPG\":{file}{preview_size}},\".xmp\":{file}229}}}"
}

fn write_old_journal() {
  write_file(
    "trip/.shift-photo-times.json",
    `{"corrections":{"unnamed camera in ./card/":[{"picture":"card/IMG_1",`
      + `"original":"2026-07-14T09:00:00","truth":"2026-07-14T10:00:00+02:00"}]},`
      + `"unfinished":[],"pictures":{`
      + "{old_record("card/IMG_1", "00", 7, 4)},{old_record("card/IMG_2", "10", 14, 11)}}}",
  )
}

// The card's pictures as they are once corrected and moved, and IMG_2's note is dropped.
fn write_rome() {
  for (name, contents) in [
    ("IMG_1.CR3", "raw one"),
    ("IMG_1.JPG", "jpg1"),
    ("IMG_2.CR3", "raw number two"),
    ("IMG_2.JPG", "preview two"),
  ] {
    write_file("trip/Rome/{name}", contents)
  }

  note = `xmlns:shift="urn:shift-photo-times:1/" shift:Original="2026-07-14T09:00:00" `
    + `shift:Corrected="2026-07-14T10:00:00+02:00" `
    + `shift:FormerDateTimeOriginal="2026-07-14T09:00:00" xmp:Rating`
  write_file(
    "trip/Rome/IMG_1.xmp",
    xmp_of("", "2026-07-14T10:00:00+02:00").replace("xmp:Rating", note),
  )
  write_file("trip/Rome/IMG_2.xmp", xmp_of("", "2026-07-14T10:10:00+02:00"))
}

fn expect_old_times() {
  expect snapshot().size == 6
  for _, file in snapshot() { expect file.modified == FileTime.from_seconds(1_600_000_000) }
}

test "an old journal follows a move, for repeating, replacing and undoing" with scenarios {
  with_tool(() => {
    write_old_journal()
    write_rome()
    expect succeed("{fix_rome} --dry-run") == lines([
      "2026-07-14T10:00:00+02:00 -> 2026-07-14T10:00:00+02:00  Rome/IMG_1",
      "2026-07-14T10:10:00+02:00 -> 2026-07-14T10:10:00+02:00  Rome/IMG_2",
      "unnamed camera in ./Rome/: would change 2 of 2 pictures, shift +1:00:00",
    ])
    expect succeed("apply trip Rome/IMG_1.CR3=2026-07-14T11:00+02:00")
      == "unnamed camera in ./Rome/: changed 2 of 2 pictures, shift +2:00:00\n"
    expect succeed("undo trip") == rome_undone
    expect_old_times()
    expect succeed("status trip") == lines([
      "unnamed camera in ./Rome/: 2 pictures, not corrected",
      "  first  2026-07-14T09:00:00  Rome/IMG_1",
      "  last   2026-07-14T09:10:00  Rome/IMG_2",
    ])
  })
}

test "a new picture isn't taken for a moved one because it shows the same time" with scenarios {
  with_tool(() => {
    write_old_journal()
    write_file("trip/other/DSC_7.CR3", "the raw file of quite another picture")
    write_file("trip/other/DSC_7.xmp", xmp_of("", "2026-07-14T10:10:00+02:00"))
    expect succeed("status trip") == lines([
      "unnamed camera in ./other/: 1 picture, not corrected",
      "  first  2026-07-14T10:10:00+02:00  other/DSC_7",
      "  last   2026-07-14T10:10:00+02:00  other/DSC_7",
    ])
  })
}

// The first release took a moved picture for a new one, and recorded its corrected times afresh.
test "an old journal that has a moved picture twice gives back the earliest times" with scenarios {
  with_tool(() => {
    var records = List<Text>()
    for at, folder in each("card Rome", "card Italy Rome", "card Italy").words() {
      for (name, minute, raw_size, preview_size) in [("1", 0, 7, 4), ("2", 10, 14, 11)] {
        record = old_record("{folder}/IMG_{name}", minute.zero_pad(2), raw_size, preview_size)
        modified = if at == 0 { 1_600_000_000 } else { 1_784_016_000 + minute * 60 }
        records.push(record.replace("1600000000", "{modified}"))
      }
    }

    write_file("trip/.shift-photo-times.json", "\{\"pictures\":\{{records.join(",")}}}")
    write_rome()
    _ = succeed(each("status trip", fix_rome))
    expect succeed("undo trip") == rome_undone
    expect_old_times()
  })
}
