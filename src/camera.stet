// Turns one camera's original capture times into corrected ones.
import ./clock { Correction, Point }
import ./journal { Known, KnownTimes }
import ./stamp { Instant, Stamp }

pub type Impossible = reverses_order(first: Known, second: Known) | mixed_offsets | out_of_range

// The results are in the same order as `originals`, and all have the same offset from UTC.
pub fn correct_times(originals: [Stamp], known: KnownTimes) -> List<Stamp> {
  claim if succeeds { result.size == originals.size }

  // Known times count as out of order just when two of them disagree with the camera.
  claim if succeeds { agree_on_order(known) }
  claim if fails Impossible.reverses_order(_, _) { not agree_on_order(known) }

  // No two pictures change places, by the instant or by the time that an editor shows.
  claim if succeeds {
    every a in 0..originals.size {
      every b in 0..originals.size {
        if shot_no_later(originals[a], originals[b]) {
          result[a].instant() <= result[b].instant() and result[a].wall <= result[b].wall
        }
      }
    }
  }

  // A picture whose true time is known gets that time.
  claim if succeeds {
    every at in 0..originals.size {
      every each in known {
        if each.original == originals[at] { result[at].instant() == each.truth.instant() }
      }
    }
  }

  // With one known time, the pictures stay exactly as far from that one as they were.
  claim if succeeds and known.size == 1 {
    every at in 0..originals.size {
      result[at].instant() == shifted_like(known[0], originals[at])
    }
  }

  // No picture is flung far away. If each known time alone would put it from `low` to `high`, it's
  // not outside that range by more than its width.
  claim if succeeds {
    every at in 0..originals.size {
      every low: Int {
        every high: Int {
          if puts_between(known, originals[at], low, high) {
            low - (high - low) <= result[at].instant() <= high + (high - low)
          }
        }
      }
    }
  }

  scale = scale_for(originals, known)
  correction = derive(known, scale)
  earliest = known.min_by(each => each.truth.instant()) else panic("there's a known time")
  offset = earliest.truth.offset else panic("a true time has an offset")

  var corrected = List<Stamp>()
  for done, original in originals {
    invariant corrected.size == done
    invariant every at in 0..done {
      corrected[at].offset == offset
        and corrected[at].instant() == correction.true_time(scale.reading(originals[at]))
    }

    instant = correction.true_time(scale.reading(original))
    corrected.push(Stamp.at(instant, offset) else fail Impossible.out_of_range)
  }

  prove every a in 0..originals.size {
    every b in 0..originals.size {
      if shot_no_later(originals[a], originals[b]) {
        corrected[a].instant() <= corrected[b].instant()
      }
    }
  } by {
    if shot_no_later(originals[a], originals[b]) {
      clock.keeps_shooting_order(
        correction,
        scale.reading(originals[a]),
        scale.reading(originals[b]),
      )
    }
  }

  prove every at in 0..originals.size {
    every low: Int {
      every high: Int {
        if puts_between(known, originals[at], low, high) {
          low - (high - low) <= corrected[at].instant() <= high + (high - low)
        }
      }
    }
  } by {
    if puts_between(known, originals[at], low, high) {
      reading = scale.reading(originals[at])
      clock.shifts_stay_near(correction, low - reading, high - reading, reading)
    }
  }

  corrected
}

spec fn agree_on_order(known: [Known]) -> Bool {
  every a in known {
    every b in known {
      shot_no_later(a.original, b.original) == (a.truth.instant() <= b.truth.instant())
    }
  }
}

// Where a picture would be if the clock hadn't drifted since a known time.
pub spec fn shifted_like(known: Known, original: Stamp) -> Int {
  known.truth.instant() + time_between(known.original, original)
}

spec fn puts_between(known: [Known], original: Stamp, low: Int, high: Int) -> Bool {
  every each in known { low <= shifted_like(each, original) <= high }
}

spec fn time_between(a: Stamp, b: Stamp) -> Int {
  if a.offset is none or b.offset is none { b.wall - a.wall } else { b.instant() - a.instant() }
}

// Two times compare by their instants if both have an offset, and otherwise as they're written.
pub spec fn shot_no_later(a: Stamp, b: Stamp) -> Bool {
  if a.offset is none or b.offset is none { a.wall <= b.wall } else { a.instant() <= b.instant() }
}

// How to read one camera's times so that they're all on the same clock.
type Scale = as_written | in_utc

fn Scale.reading(self, original: Stamp) -> Instant {
  match self {
    :as_written => original.wall
    :in_utc => original.instant()
  }
}

// Editors add an offset to some sidecars and not to others, so it's ignored unless the camera's own
// changed, as when its time zone was set on the way.
fn scale_for(originals: [Stamp], known: [Known]) -> Scale {
  claim if succeeds {
    every a in originals {
      every b in originals {
        shot_no_later(a, b) == (result.reading(a) <= result.reading(b))
      }
    }
  }

  claim if succeeds {
    every each in known {
      every original in originals {
        time_between(each.original, original)
          == result.reading(original) - result.reading(each.original)
      }
    }
  }

  claim if succeeds {
    every a in known {
      every b in known {
        shot_no_later(a.original, b.original)
          == (result.reading(a.original) <= result.reading(b.original))
      }
    }
  }

  times = originals + known.map(each => each.original)
  zoned = times.first_where(each => each.offset is not none) else return :as_written
  if times.all(each => each.offset is none or each.offset == zoned.offset) { return :as_written }
  if times.any(each => each.offset is none) { fail Impossible.mixed_offsets }
  :in_utc
}

fn derive(known: KnownTimes, scale: Scale) -> Correction {
  claim if succeeds {
    every each in known {
      result.true_time(scale.reading(each.original)) == each.truth.instant()
    }
  }

  claim if succeeds {
    every point in result.points {
      any each in known {
        point.reading == scale.reading(each.original) and point.truth == each.truth.instant()
      }
    }
  }

  points =
    known.map(each => Point { reading: scale.reading(each.original), truth: each.truth.instant() })
  clock.derive(points) catch contradiction {
    first = points.find(contradiction.first) else panic("it's one of the points")
    second = points.find(contradiction.second) else panic("it's one of the points")
    fail Impossible.reverses_order(known[first], known[second])
  }
}
