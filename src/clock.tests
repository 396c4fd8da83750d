fn through(pairs: [(Instant, Instant)]) -> Correction {
  derive(pairs.map(((reading, truth)) => Point { reading, truth }))
}

test "one known time shifts everything alike" {
  correction = through([(1000, 4600)])
  expect correction.true_time(0) == 3600 and correction.true_time(9000) == 12_600
}

test "drift is spread evenly between neighboring known times, given in any order" {
  correction = through([(3000, 3100), (1000, 1000), (2000, 2200), (1000, 1000)])
  expect correction.true_time(1500) == 1600
  expect correction.true_time(2000) == 2200
  expect correction.true_time(2500) == 2650
}

test "drift goes on for as long again as the known times span, and then stops" {
  correction = through([(10_000, 10_000), (11_000, 11_100)])
  expect correction.true_time(11_500) == 11_650 and correction.true_time(9500) == 9450
  expect correction.true_time(12_000) == 12_200 and correction.true_time(9000) == 8900
  expect correction.true_time(90_000) == 90_200 and correction.true_time(0) == -100
}

test "known times that reverse, split or merge two readings are refused" {
  second = each((2000, 4000), (1000, 6000), (2000, 5000))
  expect through([(1000, 5000), second]) fails Contradiction { .. }
}

test "no times, however far apart, overflow" (a: Point, b: Point, reading: Instant) {
  correction = derive([a, b]) catch _ { return }
  expect correction.true_time(a.reading) == a.truth
  expect if reading <= a.reading { correction.true_time(reading) <= a.truth } else { true }
}
