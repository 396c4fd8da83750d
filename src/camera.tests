import ./samples { stamp_of }

fn corrected(originals: [Str], known: [(Str, Str)]) -> List<Text> {
  times = known.map(((original, truth)) => Known {
    picture: original,
    original: stamp_of(original),
    truth: stamp_of(truth),
  })

  correct_times(originals.map(text => stamp_of(text)), times).map(time => "{time}")
}

test "a clock that was left on home time gets the trip's time and offset" {
  originals = ["2026-12-31T20:00:00+01:00", "2026-12-31T10:00:00.25"]
  expect corrected(originals, [(originals[0], "2027-01-01T04:00:00+09:00")])
    == ["2027-01-01T04:00:00+09:00", "2026-12-31T18:00:00.250+09:00"]
}

test "a burst stays in order across a second, on a clock that runs fast" {
  known = [
    ("2026-07-14T10:00:00", "2026-07-14T10:00:00Z"),
    ("2026-07-14T10:00:20", "2026-07-14T10:00:19Z"),
  ]
  expect corrected(["2026-07-14T10:00:10.9", "2026-07-14T10:00:11.1"], known)
    == ["2026-07-14T10:00:10.355+00:00", "2026-07-14T10:00:10.545+00:00"]
}

test "known times in two zones give the earlier one's offset" {
  known = [
    ("2026-07-15T10:00", "2026-07-15T09:00+01:00"),
    ("2026-07-14T10:00", "2026-07-14T10:00+02:00"),
  ]
  expect corrected(["2026-07-15T10:00"], known) == ["2026-07-15T10:00:00+02:00"]
}

test "a camera whose zone was changed on the way is read by its offsets" {
  originals = ["2026-07-14T10:00+02:00", "2026-07-14T05:00-04:00"]
  known = [(originals[0], "2026-07-14T10:05+02:00")]
  expect corrected(originals, known) == ["2026-07-14T10:05:00+02:00", "2026-07-14T11:05:00+02:00"]
  expect corrected(originals + ["2026-07-14T07:00"], known) fails :mixed_offsets
}

test "a correction that leaves the calendar is refused" {
  expect corrected(
    ["2026-07-14T10:00", "2026-07-15T10:00"],
    [("2026-07-14T10:00", "9999-12-31T10:00Z")],
  ) fails :out_of_range
}

test "a reversal names the two pictures" {
  known = [("2026-07-14T10:00", "2026-07-14T12:00Z"), ("2026-07-14T11:00", "2026-07-14T11:59Z")]
  expect corrected([], known) fails :reverses_order(
    Known { picture: "2026-07-14T10:00", .. },
    Known { picture: "2026-07-14T11:00", .. },
  )
}

test "no times make a camera's correction panic" (originals: List<Stamp>, known: KnownTimes) {
  _ = correct_times(originals, known) catch _ {}
}
