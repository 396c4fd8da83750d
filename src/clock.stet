// Works out the true time for any reading of one camera's clock, from a few that are known.
import ./stamp { Instant }

// The camera's clock read `reading` when the time was really `truth`.
pub data Point { reading: Instant, truth: Instant }

// Two points that no clock running forward could have gone through.
pub data Contradiction { first: Point, second: Point }

pub type Correction { pub readonly points: List<Point> }
  claim @points.size > 0
  claim every later in 0..@points.size {
    every earlier in 0..later { @points[earlier].precedes(@points[later]) }
  }

fn Point.precedes(self, other: Point) -> Bool { @reading < other.reading and @truth < other.truth }

// The points may be in any order, and may repeat.
pub fn derive(known: [Point]) -> Correction {
  require known.size > 0

  // It's refused just when two known times disagree with the camera about which came first.
  claim succeeds == every a in known {
    every b in known { (a.reading < b.reading) == (a.truth < b.truth) }
  }

  claim if succeeds {
    every point in known { result.points.has(point) }
  }

  claim if succeeds {
    every point in result.points { known.has(point) }
  }

  var correction = Correction { points: [known[0]] }
  for point in known { correction.add(point) }
  correction
}

fn Correction.add(edit self, point: Point) {
  if @points.has(point) { return }
  for other in @points {
    if not other.precedes(point) and not point.precedes(other) {
      fail Contradiction { first: other, second: point }
    }
  }

  @points.insert(@points.find_where(other => point.precedes(other)) else @points.size, point)
}

// Between two known points, the clock is taken to have drifted evenly.
pub fn Correction.true_time(self, reading: Instant) -> Int {
  first = @points[0]
  last = @points[@points.size - 1]
  if reading <= first.reading {
    return first.truth - beyond(first, last, first.reading - reading)
  }

  if reading >= last.reading {
    return last.truth + beyond(first, last, reading - last.reading)
  }

  next = @points.find_where(point => reading < point.reading) else panic("the last point is later")
  previous = @points[next - 1]
  previous.truth + elapsed(previous, @points[next], reading - previous.reading)
}

// How much time really passed while the clock advanced by `ticks`, outside the known points. Their
// overall drift goes on for as long again as they span, and then stops, so that a small error in
// two points that are close together can't grow into a large one.
fn beyond(first: Point, last: Point, ticks: Int) -> Int {
  span = last.reading - first.reading
  if ticks < span { elapsed(first, last, ticks) } else { last.truth - first.truth + ticks - span }
}

// How much time really passed while the clock advanced by `ticks`, at its rate between two points.
fn elapsed(from: Point, to: Point, ticks: Int) -> Int {
  require from.precedes(to), 0 <= ticks <= to.reading - from.reading

  Int(i128(ticks) * (to.truth - from.truth) / (to.reading - from.reading))
}

// A picture that was shot later never ends up earlier.
pub proof fn keeps_shooting_order(correction: Correction, earlier: Instant, later: Instant) {
  require earlier <= later

  claim correction.true_time(earlier) <= correction.true_time(later)
}

// A picture whose time is known gets exactly that time.
pub proof fn meets_known_times(correction: Correction, point: Point) {
  require correction.points.has(point)

  claim correction.true_time(point.reading) == point.truth
}

// With one known time, every picture moves by the same amount.
pub proof fn one_point_shifts_evenly(correction: Correction, point: Point, reading: Instant) {
  require correction.points == [point]

  claim correction.true_time(reading) - reading == point.truth - point.reading
}

// No picture is flung far away. If the known shifts are all from `low` to `high`, no shift is
// outside that range by more than its width.
pub proof fn shifts_stay_near(correction: Correction, low: Int, high: Int, reading: Instant) {
  require every point in correction.points { low <= point.truth - point.reading <= high }

  claim low - (high - low) <= correction.true_time(reading) - reading <= high + (high - low)
}
