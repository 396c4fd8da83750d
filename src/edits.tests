// Sidecars that are edited after their correction.
import server/scenarios { read_file, write_file }
import ./samples { xmp_of }
import ./trip { expect_refusal, expect_time, fix_canon, pictures, succeed, with_trip }

fn edit_sidecar(from: Str, to: Str) {
  write_file("trip/a/IMG_2.xmp", pictures()["a/IMG_2.xmp"].text.replace(from, to))
}

test "undo keeps a rating that was added after the correction" with scenarios {
  with_trip(() => {
    _ = succeed("apply trip {fix_canon}")
    edit_sidecar("Rating=\"3\"", "Rating=\"5\"")
    _ = succeed("undo trip")
    expect read_file("trip/a/IMG_2.xmp")
      == xmp_of("Canon", "2026-07-15T23:30:00").replace("Rating=\"3\"", "Rating=\"5\"")
  })
}

test "a capture time that was changed by hand is only overwritten on request" with scenarios {
  with_trip(() => {
    _ = succeed("apply trip {fix_canon}")
    edit_sidecar("exif:DateTimeOriginal=\"2026-07-16", "exif:DateTimeOriginal=\"2026-07-20")
    expect_refusal(
      each("apply trip {fix_canon}", "undo trip"),
      "a/IMG_2: its capture time was changed after it was corrected. --discard-edits overwrites that",
    )
    _ = succeed("apply trip {fix_canon} --discard-edits")
    expect_time("a/IMG_2", "2026-07-16T00:30:00+02:00")
  })
}

test "an offset from UTC that was changed by hand is only overwritten on request" with scenarios {
  with_trip(() => {
    _ = succeed("apply trip {fix_canon}")
    field = "exif:DateTimeOriginal=\"2026-07-16T00:30:00"
    edit_sidecar("{field}+02:00", "{field}+09:00")
    expect_refusal(
      each("apply trip {fix_canon}", "undo trip"),
      "a/IMG_2: its capture time was changed after it was corrected. --discard-edits overwrites that",
    )
    _ = succeed("apply trip {fix_canon} --discard-edits")
    expect_time("a/IMG_2", "2026-07-16T00:30:00+02:00")
  })
}
