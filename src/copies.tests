// Pictures that have lost their notes, and have only their images to be known by.
import server/scenarios { remove_file, write_file }
import ./trip { expect_time, files_of, fix_pair, raw_only, succeed, with_pair, write_sidecar }

test "a copied or renamed picture with no note isn't shifted twice" with scenarios {
  with_pair(() => {
    untouched = files_of("2", raw_only)
    _ = succeed(fix_pair)
    write_file("trip/best.CR3", "raw number two")
    write_sidecar("best", each("10:30:00+02:00", "10:30:00"))
    if each(false, true) {
      for suffix in raw_only { remove_file("trip/2{suffix}") }
    }

    _ = succeed(fix_pair)
    expect_time("best", "2026-07-14T10:30+02:00")
    _ = succeed("undo trip")
    expect files_of("best", raw_only) == untouched
  })
}
