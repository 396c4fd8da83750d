// Images that have taken the name of another shot's sidecar since a correction.
import server/scenarios { remove_file, run_command, write_file }
import ./images { Shot, nikon }
import ./names
import ./samples { stamp_of, xmp_with }
import ./trip {
  Part, Start, expect_refusal, expect_time, move_path, shares_name, snapshot, succeed, with_tool,
  write_image, write_sidecar,
}
import ./sidecar

const half_hour_on = "apply trip DSC_1=2026-07-14T09:30Z"

fn with_numbered_raws(scene: fn()) {
  with_tool(() => {
    for age, (name, time) in [("DSC_1", "09:00:00"), ("DSC_2", "10:00:00")] {
      write_image("{name}.NEF", time)
      trip.backdate(name, age, [".NEF"])
    }

    trip.shoot("fuji", "X-T5", "2026-07-14T05:00:00")
    scene()
  })
}

fn expect_all_refused(path: Str) {
  for command in [half_hour_on, "undo trip", "apply trip fuji={path}"] {
    for option in ["", " --dry-run", " --discard-edits"] {
      expect_refusal(command + option, shares_name(path))
    }
  }
}

test "renumbered images are refused until they're away from each other's sidecars" with scenarios {
  with_numbered_raws(() => {
    untouched = snapshot()
    _ = succeed(half_hour_on)
    move_path("DSC_2.NEF", "DSC_3.NEF")
    move_path("DSC_1.NEF", "DSC_2.NEF")
    if each(false, true) { _ = succeed("apply trip fuji=2026-07-14T06:00Z") }
    expect_all_refused("DSC_2.NEF")

    move_path("DSC_2.xmp", "DSC_3.xmp")
    if each(false, true) { move_path("DSC_1.xmp", "DSC_2.xmp") }
    _ = succeed("apply trip DSC_3=2026-07-14T10:30Z")
    expect_time("DSC_2", "2026-07-14T09:30Z")
    _ = succeed("undo trip")
    move_path("DSC_2.NEF", "DSC_1.NEF")
    move_path("DSC_3.NEF", "DSC_2.NEF")
    expect snapshot() == untouched
  })
}

test "a new shot under a deleted image's name is refused" with scenarios {
  with_numbered_raws(() => {
    if each(false, true) { write_file("trip/DSC_2.xmp", xmp_with("xmp:Rating='4'")) }
    _ = succeed(half_hour_on)
    if each(false, true) {
      write_sidecar("DSC_2", "10:30:00Z", nikon)
      _ = succeed(each("status trip", half_hour_on))
    } else if each(false, true) {
      remove_file("trip/{names.journal}")
    }

    write_image("DSC_2.NEF", "17:00:00")
    expect_all_refused("DSC_2.NEF")
  })
}

test "an image with no Exif data is known by the journal, even an earlier release's"
    with scenarios {
  trip.with_r6(() => {
    _ = succeed(trip.fix_picture_1)
    if each(false, true) { trip.forget_digests() }
    suffix = each(".CR3", ".JPG")
    move_path("1{suffix}", "2{suffix}")
    expect_refusal(each(trip.fix_picture_1, "undo trip"), shares_name("2{suffix}"))
  })
}

test "a corrected image is refused in a picture that was added since" with scenarios {
  with_numbered_raws(() => {
    write_file("trip/DSC_2.MOV", "a clip")
    _ = succeed(half_hour_on)
    write_image("DSC_3.NEF", "11:00:00")
    if each(false, true) { write_sidecar("DSC_3", "11:00:00", nikon) }
    move_path("DSC_2.MOV", "DSC_3.MOV")
    expect_all_refused("DSC_3.MOV")
  })
}

test "a corrected image is refused in a new picture, despite a shared size or time" with scenarios {
  with_numbered_raws(() => {
    write_file("trip/DSC_2.MOV", "clip 1")
    write_file("trip/DSC_2.MP4", each("clip 2", "a longer clip"))
    _ = succeed(half_hour_on)
    write_image("DSC_3.NEF", each("11:00:00", "10:30:00"))
    move_path("DSC_2.MOV", "DSC_3.MOV")
    expect_refusal(half_hour_on, shares_name("DSC_3.MOV"))
  })
}

test "two images that trade names are refused, though one sidecar then passes for the other"
    with scenarios {
  with_numbered_raws(() => {
    _ = succeed("apply trip DSC_1=2026-07-14T10:00Z")
    write_sidecar("DSC_1", "10:00:00Z", nikon)
    write_sidecar("DSC_2", "11:00:00Z", nikon)
    for (from, to) in [("DSC_1", "aside"), ("DSC_2", "DSC_1"), ("aside", "DSC_2")] {
      trip.move_files(from, to, [".NEF"])
    }

    expect_refusal(each(half_hour_on, "undo trip"), shares_name("DSC_2.NEF"))
  })
}

test "an edited image or an export is still its picture's" with scenarios {
  with_numbered_raws(() => {
    _ = succeed("apply trip DSC_1=2026-07-14T12:00Z")
    _ = succeed(half_hour_on)
    time = each("10:00:00", "10:30:00", "13:00:00")
    write_image(each("DSC_2.NEF", "DSC_2.JPG"), time, Shot { pixels: "edited" })
    _ = succeed(half_hour_on)
    expect_time("DSC_2", "2026-07-14T10:30Z")
  })
}

test "a new image of any time is its picture's, if the original came from a sidecar"
    with scenarios {
  with_numbered_raws(() => {
    write_sidecar("DSC_2", "10:00:00", nikon)
    _ = succeed(half_hour_on)
    write_image("DSC_2.JPG", "17:00:00")
    _ = succeed(each(half_hour_on, "undo trip"))
  })
}

test "a shot's two images can meet, though a sidecar left out their fraction and offset"
    with scenarios {
  with_numbered_raws(() => {
    for path in ["DSC_2.NEF", "jpg/DSC_2.JPG"] {
      write_image(path, "10:00:00", Shot { subseconds: "25", offset: "+01:00" })
    }

    write_sidecar("DSC_2", "10:00:00", nikon)
    _ = succeed(half_hour_on)
    (from, to) = each(("jpg/DSC_2.JPG", "DSC_2.JPG"), ("DSC_2.NEF", "jpg/DSC_2.NEF"))
    move_path(from, to)
    _ = succeed(each(half_hour_on, "undo trip"))
  })
}

// The first two are a burst.
table Frame | hour: Str | subseconds: Str {
  first     | "09"      | "00"
  second    | "09"      | "50"
  third     | "10"      | "00"
}

fn Frame.time(self, minute: Int) -> Text { "{@hour}:{minute.zero_pad(2)}:00.{@subseconds}Z" }

// The last number is free at first.
type Number = Int where 0 <= it <= 3
data Setup { start: Start, has_preview: Bool }

type Step =
  | trade(Number, Number, only: Part?)
  | correct(is_replaced: Bool)
  | correct_other_camera
  | undo_other_camera

type Steps = List<Step> where it.size <= 6

// An image, and where it is now.
data Image { frame: Frame, home: Text, path: Text }

fn Image.is_beside_other_sidecar(self) -> Bool {
  text = snapshot().get(names.sidecar_for(@path))?.text else return false
  note = sidecar.read(text)?.note else return false
  note.original.wall != stamp_of("2026-07-14T{@frame.time(0)}").wall
}

fn trade(edit images: List<Image>, one: Str, other: Str) {
  for (from, to) in [(one, "aside"), (other, one), ("aside", other)] {
    edit image = images.first_where(each => each.path == from) else continue
    move_path(from, to)
    image.path = to
  }
}

fn shoot_frames(setups: [Setup; 3]) -> List<Image> {
  var images = List<Image>()
  for at, frame in Frame.all {
    for part in Part.all.filter(part => part is :raw or setups[at].has_preview) {
      path = "{at}{part.suffix}"
      write_image(path, "{frame.hour}:00:00", Shot { subseconds: frame.subseconds })
      images.push(Image { frame, home: path, path })
    }

    setups[at].start.write_sidecar("{at}", frame.time(0), nikon)
  }

  images
}

// Returns false if the command is refused, which it may only be while two shots share a name.
fn try_command(command: Str, images: [Image]) -> Bool {
  is_misplaced = images.any(image => image.is_beside_other_sidecar())
  is_mixed = images
    .group_by(image => copy names.picture_of(image.path))
    .any((_, together) => together.any(image => image.frame != together[0].frame))
  before = snapshot()
  outcome = run_command(command)
  if outcome.exit_code == 0 and not is_misplaced { return true }

  expect outcome.exit_code == 1 and outcome.stderr.contains("another shot's sidecar")
  expect (is_misplaced or is_mixed) and snapshot() == before
  false
}

fn check_renumbering(setups: [Setup; 3], steps: [Step]) {
  with_tool(() => {
    write_image("known.NEF", "08:00:00")
    trip.shoot("fuji", "X-T5", "2026-07-14T05:00:00")
    var images = shoot_frames(setups)
    untouched = snapshot()
    for step in [Step.correct(false)] + steps {
      match step {
        :trade(one, other, only) => for part in Part.all {
          if one != other and (only else part) == part {
            trade(edit images, "{one}{part.suffix}", "{other}{part.suffix}")
          }
        }
        :correct(is_replaced) => {
          minute = if is_replaced { 40 } else { 30 }
          _ = try_command("apply trip known=2026-07-14T08:{minute}Z", images)
        }
        :correct_other_camera =>
          expect run_command("apply trip fuji=2026-07-14T06:00Z").exit_code == 0
        :undo_other_camera => expect run_command("undo trip X-T5").exit_code == 0
      }

      files = snapshot()
      for image in images {
        own = [30, 40].map(minute => stamp_of("2026-07-14T{image.frame.time(minute)}").file_time())
        expect own.has(files[image.path].modified)
      }
    }

    _ = try_command("undo trip", images)
    for at in 0..images.size { trade(edit images, images[at].path, images[at].home) }
    _ = succeed("undo trip")
    expect snapshot() == untouched
  })
}

test "however images are renumbered, each only ever gets its own shot's times" (
  setups: [Setup; 3],
  steps: Steps,
) with scenarios {
  set_time_limit(300s)
  check_renumbering(setups, steps)
}
