// Corrected pictures whose sidecars an editor has left without a serial number, or with no camera.
import server/scenarios
import ./trip { expect_time, fix_pair, lines, succeed, with_pair, write_sidecar }

test "a picture that loses its camera's name stays with that camera until it's undone"
    with scenarios {
  (camera, listed_as) = each(("R6", "R6"), ("", "unnamed camera in ./"))
  with_pair(() => {
    _ = succeed(fix_pair)
    write_sidecar("2", "10:30:00+02:00", camera)
    expect succeed("apply trip 1=2026-07-14T11:00+02:00")
      == "R6 #123: changed 2 of 2 pictures, shift +2:00:00\n"
    expect_time("2", "2026-07-14T11:30+02:00")

    _ = succeed("undo trip \"R6 #123\"")
    expect succeed("status trip").ends_with(lines([
      "{listed_as}: 1 picture, not corrected",
      "  first  2026-07-14T09:30:00  2",
      "  last   2026-07-14T09:30:00  2",
    ]))
  })
}
