// Two cameras' images that share a name, and a dated sidecar.
import server/scenarios { remove_file, write_file }
import ./images { Shot }
import ./samples { xmp_with }
import ./trip {
  expect_refusal, expect_time, shares_name, snapshot, succeed, with_tool, write_image,
  write_sidecar,
}

const canon = Shot { make: "Canon", model: "Canon EOS R6", serial: "" }
const iphone = Shot { make: "Apple", model: "iPhone 15", serial: "", offset: "+02:00" }
const fix_canon = "apply trip IMG_1=2026-07-14T12:00+02:00"
const fix_iphone = "apply trip IMG_9=2026-07-14T21:00+02:00"

// `stated` is the camera in IMG_2's sidecar.
fn with_canon(stated: Str, scene: fn()) {
  with_tool(() => {
    write_image("IMG_1.CR2", "09:00:00", canon)
    write_image("IMG_2.CR2", "09:10:00", canon)
    write_sidecar("IMG_2.CR2", "09:10:00", stated)
    write_image("IMG_9.JPG", "20:00:00", iphone)
    write_image("DSC_1.NEF", "09:00:00")
    scene()
  })
}

test "neither camera is corrected while their images share a name" with scenarios {
  with_canon(each("", "Canon EOS R6"), () => {
    write_image("IMG_2.JPG", "18:00:00", iphone)
    for command in [
      fix_canon,
      fix_iphone,
      "apply trip DSC_1=IMG_2.JPG",
      "apply trip IMG_2=2026-07-14T12:00Z",
    ] {
      expect_refusal(command, shares_name("IMG_2.JPG"))
    }

    _ = succeed(trip.fix_nikon)
    trip.move_path("IMG_2.JPG", "phone/IMG_2.JPG")
    _ = succeed(fix_canon)
    expect_time("IMG_2", "2026-07-14T12:10+02:00")
  })
}

test "two cameras' images with one name don't stop an undo" with scenarios {
  with_canon(each("", "Canon EOS R6"), () => {
    var untouched = snapshot()
    _ = succeed(fix_canon)
    write_image("IMG_2.JPG", "18:00:00", iphone)
    untouched["IMG_2.JPG"] = snapshot()["IMG_2.JPG"]
    expect_refusal(fix_canon, shares_name("IMG_2.JPG"))
    _ = succeed(each("undo trip", "undo trip \"Canon EOS R6\""))
    expect snapshot() == untouched
  })
}

test "another camera's image is refused if only a sidecar disagrees with it, dated or not"
    with scenarios {
  with_canon("", () => {
    write_file("trip/IMG_2.CR2", "no Exif data")
    write_image("IMG_2.JPG", "18:00:00", iphone)
    time = each("", "exif:DateTimeOriginal='2026-07-14T09:10'")
    write_file("trip/IMG_2.xmp", xmp_with("tiff:Model='Canon EOS R6' {time}"))
    expect_refusal(each(fix_canon, fix_iphone), shares_name("IMG_2.JPG"))
  })
}

test "a picture's only image is refused if its sidecar has another camera and time" with scenarios {
  with_canon("R6", () => {
    write_image("IMG_2.CR2", "07:00:00", canon)
    expect_refusal(each(fix_canon, "apply trip IMG_2=2026-07-14T12:00Z"), shares_name("IMG_2.CR2"))
  })
}

test "an image that shows a second that the picture has had may name any camera" with scenarios {
  with_canon("Canon EOS R6", () => {
    _ = succeed(fix_canon)
    write_image("IMG_2.JPG", each("09:10:00", "12:10:00"), iphone)
    _ = succeed(fix_canon)
  })
}

table Stated | camera: Str {
  nothing    | ""
  model      | "Canon EOS R6"
  number     | " #123"
  both       | "Canon EOS R6 #123"
}

data Case {
  stated: Stated?,            // none if IMG_2 has no sidecar until the Canon's first correction
  has_numbers: (Bool, Bool),  // in the Exif data of IMG_1 and IMG_2
  is_canon_corrected: Bool,
  is_iphone_corrected: Bool,
}

test "two cameras that share a picture are both refused, however they're named or were corrected" (
  case: Case,
) with scenarios {
  set_time_limit(300s)
  with_canon(case.stated?.camera else "", () => {
    if case.stated is none { remove_file("trip/IMG_2.CR2.xmp") }
    if case.has_numbers.0 {
      write_image("IMG_1.CR2", "09:00:00", Shot { ..canon, serial: "123" })
    }

    if case.has_numbers.1 {
      write_image("IMG_2.CR2", "09:10:00", Shot { ..canon, serial: "123" })
    }

    write_image("phone/IMG_2.JPG", "18:00:00", iphone)
    if case.is_canon_corrected or case.stated is none { _ = succeed(fix_canon) }
    if case.is_iphone_corrected { _ = succeed(fix_iphone) }

    trip.move_path("phone/IMG_2.JPG", "IMG_2.JPG")
    _ = succeed(trip.fix_nikon)
    for command in [fix_canon, fix_iphone] { expect_refusal(command, shares_name("IMG_2.JPG")) }

    trip.move_path("IMG_2.JPG", "phone/IMG_2.JPG")
    for command in [fix_canon, fix_iphone] { _ = succeed(command) }
    expect_time("IMG_2", "2026-07-14T12:10+02:00")
    expect_time("phone/IMG_2", "2026-07-14T19:00+02:00")
  })
}
