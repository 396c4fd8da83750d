// Cameras that are named by their images' Exif data as well as by their sidecars.
import server/scenarios { read_file, write_file }
import ./full_disk { interrupt, padded }
import ./images { Shot, nikon }
import ./names
import ./trip {
  expect_time, fix_picture_1, lines, snapshot, succeed, with_tool, write_image, write_sidecar,
}

test "images fill in what a sidecar's name lacks, unless they contradict it or each other"
    with scenarios {
  (stated, preview, camera) = each(
    (each("", "NIKON Z 6", " #6001"), Shot { serial: each("6001", "") }, nikon),
    ("Z6", Shot {}, "Z6"),
    (" #7", Shot {}, "#7"),
    ("NIKON Z 6", Shot { serial: "7" }, "NIKON Z 6"),
    ("", Shot { model: "NIKON Z 7" }, "unnamed camera in ./"),
  )
  with_tool(() => {
    write_image("1.NEF", "07:00:00")
    write_image("1.JPG", "08:00:00", preview)
    write_sidecar("1", "09:00:00", stated)
    expect succeed("status trip")
      .starts_with("{camera}: 1 picture, not corrected\n  first  2026-07-14T09:00:00  1\n")
  })
}

// Leaves two pictures as a release that read no Exif data would have corrected them.
fn with_earlier_correction(is_interrupted: Bool, scene: fn()) {
  (stated, former) =
    each(("", "unnamed camera in ./"), ("NIKON Z 6", "NIKON Z 6"), (" #6001", "#6001"))
  with_tool(() => {
    for (name, time) in [("1", "09:00:00"), ("2", "09:30:00")] {
      write_image("{name}.NEF", time)
      write_sidecar(name, padded(time), stated)
    }

    untouched = snapshot()
    if is_interrupted { interrupt(fix_picture_1) } else { _ = succeed(fix_picture_1) }

    saved = read_file("trip/{names.journal}") else panic("there's a journal")
    write_file("trip/{names.journal}", saved.replace(nikon, former))
    if each(false, true) { trip.forget_digests() }

    scene()
    _ = succeed("undo trip \"{nikon}\"")
    expect snapshot() == untouched
  })
}

test "an earlier release's correction is kept under the new name" with scenarios {
  with_earlier_correction(false, () => {
    _ = succeed(each("status trip", "resume trip", fix_picture_1))
    expect succeed("status trip") == lines([
      "{nikon}: 2 pictures, 2 corrected",
      "  first  2026-07-14T10:00:00+02:00  1",
      "  last   2026-07-14T10:30:00+02:00  2",
      "  known  2026-07-14T10:00:00+02:00  1",
    ])
  })
}

test "an earlier release's interrupted correction can be finished or undone under the new name"
    with scenarios {
  with_earlier_correction(true, () => {
    expect succeed("status trip").starts_with("{nikon}: 2 pictures, correction interrupted")
    if each(false, true) {
      _ = succeed("resume trip")
      expect_time("2", "2026-07-14T10:30+02:00")
    }
  })
}

test "a picture that loses its camera's name stays with it, whatever its images say"
    with scenarios {
  with_tool(() => {
    write_image("1.NEF", "09:00:00")
    write_sidecar("1", "09:00:00", "Z6")
    _ = succeed(fix_picture_1)
    write_sidecar("1", "10:00:00", "")
    trip.move_files("1", "best", each([], [".NEF", ".xmp"]))
    expect succeed("status trip").starts_with("Z6: 1 picture, 1 corrected")
  })
}

test "another camera's image in a corrected picture's place keeps its own time" with scenarios {
  with_tool(() => {
    write_image("1.DNG", "09:00:00")
    write_sidecar("1", "09:00:00", "")
    _ = succeed(fix_picture_1)
    write_image("1.DNG", "10:00:00", Shot { serial: "7" })
    write_sidecar("1", "10:00:00", "")
    expect succeed("status trip").starts_with("NIKON Z 6 #7: 1 picture, not corrected")
  })
}
