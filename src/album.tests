// Which files make up a picture, and which time it starts from.
import server/scenarios { write_file }
import ./samples { xmp_of }
import ./trip { expect_time, shoot, snapshot, succeed, with_tool }

const an_hour_on = "apply trip A=2026-07-14T10:00Z"

test "a video gets the time of the sidecar that's named after it" with scenarios {
  with_tool(() => {
    shoot("A", "Canon", "2026-07-14T09:00:00")
    write_file("trip/MVI_2.AVI", "video")
    write_file("trip/MVI_2.AVI.xmp", xmp_of("Canon", "2026-07-14T09:10:00"))
    untouched = snapshot()
    _ = succeed(an_hour_on)
    expect_time("MVI_2", "2026-07-14T10:10Z")
    _ = succeed("undo trip")
    expect snapshot() == untouched
  })
}
