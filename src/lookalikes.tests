// Different pictures that have a name, a time or a size in common.
import server/scenarios { write_file }
import ./samples { xmp_of }
import ./trip { expect_time, pictures, succeed, with_tool }

// Writes a raw file and a sidecar, with no preview.
fn shoot_raw(name: Str, time: Str, camera: Str = "R6", raw_size: Int = 20) {
  write_file("trip/{name}.CR3", time.pad_end(raw_size))
  write_file("trip/{name}.xmp", xmp_of(camera, "2026-07-14T{time}"))
}

const an_hour_on = "apply trip a/IMG_1=2026-07-14T10:00+02:00"

test "another camera's picture keeps its own time in a corrected one's place" with scenarios {
  with_tool(() => {
    shoot_raw("a/IMG_1", "09:00:00")
    _ = succeed(an_hour_on)
    shoot_raw("a/IMG_1", "10:00:00", "R5", raw_size: each(20, 30))
    untouched = pictures()
    if each(false, true) {
      _ = succeed("apply trip a/IMG_1=2026-07-14T12:00Z")
      expect_time("a/IMG_1", "2026-07-14T12:00Z")
    }

    _ = succeed("undo trip")
    expect pictures() == untouched
  })
}
