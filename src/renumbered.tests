// Images that have taken the name of another shot's sidecar since a correction.
import server/scenarios { remove_file, write_file }
import ./images { Shot, nikon }
import ./names
import ./samples { xmp_with }
import ./trip {
  expect_refusal, expect_time, move_path, shares_name, snapshot, succeed, with_tool, write_image,
  write_sidecar,
}

const half_hour_on = "apply trip DSC_1=2026-07-14T09:30Z"

fn with_card(scene: fn()) {
  with_tool(() => {
    for age, (name, time) in [("DSC_1", "09:00:00"), ("DSC_2", "10:00:00")] {
      write_image("{name}.NEF", time)
      trip.backdate(name, age, [".NEF"])
    }

    trip.shoot("fuji", "X-T5", "2026-07-14T05:00:00")
    scene()
  })
}

fn expect_all_refused(path: Str) {
  for command in [half_hour_on, "undo trip", "apply trip fuji={path}"] {
    for option in ["", " --dry-run", " --discard-edits"] {
      expect_refusal(command + option, shares_name(path))
    }
  }
}

test "renumbered images are refused until they're away from each other's sidecars" with scenarios {
  with_card(() => {
    untouched = snapshot()
    _ = succeed(half_hour_on)
    move_path("DSC_2.NEF", "DSC_3.NEF")
    move_path("DSC_1.NEF", "DSC_2.NEF")
    if each(false, true) { _ = succeed("apply trip fuji=2026-07-14T06:00Z") }
    expect_all_refused("DSC_2.NEF")

    move_path("DSC_2.xmp", "DSC_3.xmp")
    if each(false, true) { move_path("DSC_1.xmp", "DSC_2.xmp") }
    _ = succeed("apply trip DSC_3=2026-07-14T10:30Z")
    expect_time("DSC_2", "2026-07-14T09:30Z")
    _ = succeed("undo trip")
    move_path("DSC_2.NEF", "DSC_1.NEF")
    move_path("DSC_3.NEF", "DSC_2.NEF")
    expect snapshot() == untouched
  })
}

test "a new shot under a deleted image's name is refused" with scenarios {
  with_card(() => {
    if each(false, true) { write_file("trip/DSC_2.xmp", xmp_with("xmp:Rating='4'")) }
    _ = succeed(half_hour_on)
    if each(false, true) {
      write_sidecar("DSC_2", "10:30:00Z", nikon)
      _ = succeed(each("status trip", half_hour_on))
    } else if each(false, true) {
      remove_file("trip/{names.journal}")
    }

    write_image("DSC_2.NEF", "17:00:00")
    expect_all_refused("DSC_2.NEF")
  })
}

test "an image with no Exif data is known by the journal, even an earlier release's"
    with scenarios {
  trip.with_pair(() => {
    _ = succeed(trip.fix_pair)
    if each(false, true) { trip.forget_digests() }
    suffix = each(".CR3", ".JPG")
    move_path("1{suffix}", "2{suffix}")
    expect_refusal(each(trip.fix_pair, "undo trip"), shares_name("2{suffix}"))
  })
}

test "a corrected image is refused in a picture that was added since" with scenarios {
  with_card(() => {
    write_file("trip/DSC_2.MOV", "a clip")
    _ = succeed(half_hour_on)
    write_image("DSC_3.NEF", "11:00:00")
    if each(false, true) { write_sidecar("DSC_3", "11:00:00", nikon) }
    move_path("DSC_2.MOV", "DSC_3.MOV")
    expect_all_refused("DSC_3.MOV")
  })
}

test "an edited image or an export is still its picture's" with scenarios {
  with_card(() => {
    _ = succeed("apply trip DSC_1=2026-07-14T12:00Z")
    _ = succeed(half_hour_on)
    time = each("10:00:00", "10:30:00", "13:00:00")
    write_image(each("DSC_2.NEF", "DSC_2.JPG"), time, Shot { pixels: "edited" })
    _ = succeed(half_hour_on)
    expect_time("DSC_2", "2026-07-14T10:30Z")
  })
}

test "so is a new image of any time, if the original came from a sidecar" with scenarios {
  with_card(() => {
    write_sidecar("DSC_2", "10:00:00", nikon)
    _ = succeed(half_hour_on)
    write_image("DSC_2.JPG", "17:00:00")
    _ = succeed(each(half_hour_on, "undo trip"))
  })
}

test "a shot's two images can meet, though a sidecar left out their fraction and offset"
    with scenarios {
  with_card(() => {
    for path in ["DSC_2.NEF", "jpg/DSC_2.JPG"] {
      write_image(path, "10:00:00", Shot { subseconds: "25", offset: "+01:00" })
    }

    write_sidecar("DSC_2", "10:00:00", nikon)
    _ = succeed(half_hour_on)
    (from, to) = each(("jpg/DSC_2.JPG", "DSC_2.JPG"), ("DSC_2.NEF", "jpg/DSC_2.NEF"))
    move_path(from, to)
    _ = succeed(each(half_hour_on, "undo trip"))
  })
}
