// A date and time as a sidecar holds it: what a clock showed, and perhaps its offset from UTC.
import system { FileTime }
import time

// What a clock shows, in milliseconds since it showed the start of 1970.
pub type Wall = Int where time.min_millis <= it <= time.max_millis

// Milliseconds since 1970 in UTC. An offset can put it up to a day outside Wall's range.
pub type Instant = Int where time.min_millis - ms_per_day <= it <= time.max_millis + ms_per_day

pub data Stamp { wall: Wall, offset: time.Offset? }

const ms_per_minute = 60_000
const ms_per_day = 86_400_000

// Reads XMP's 2026-07-14T10:30:05.25+02:00, where the seconds and the offset may be left out, or
// Exif's 2026:07:14 10:30:05, which darktable writes. Digits past the millisecond are dropped.
pub fn Stamp.parse(text: Str) -> Stamp? {
  (day, rest) = text.cut(if text.has('T') { 'T' } else { ' ' })
  date = try time.Date.parse(day.replace(":", "-"))
  clock_and_zone = try rest
  zone_start = clock_and_zone.find_in(zone_signs) else clock_and_zone.size
  clock = try time.TimeOfDay.parse(clock_and_zone[..zone_start])
  wall = try Wall.of(date.at(clock).ms())
  if zone_start == clock_and_zone.size { return Stamp { wall, offset: none } }
  Stamp { wall, offset: try parse_offset(clock_and_zone[zone_start..]) }
}

const zone_signs = ascii_set("Z+-")

// XMP has only Z and +02:00, but other programs write +0200 or +02 there too.
pub fn parse_offset(text: Str) -> time.Offset? {
  if text == "Z" { return 0 }
  clock: [u8; 5] = match text.bytes {
    ['+' | '-', a, b] => [a, b, ':', '0', '0']
    ['+' | '-', a, b, c, d] | ['+' | '-', a, b, ':', c, d] => [a, b, ':', c, d]
    else => return none
  }

  minutes = (try time.TimeOfDay.parse(clock)).ms_since_midnight() / ms_per_minute
  time.Offset.of(if text[0] == '-' { -minutes } else { minutes })
}

pub Stamp is Shown, FromText {
  // XMP's form, with a fraction only if there is one.
  fn text(self) -> Text {
    moment = Moment.from_ms(@wall)
    clock = time.time_of_day(moment)
    var text = "{time.date(moment)}T"
    text.add("{clock.hour.zero_pad(2)}:{clock.minute.zero_pad(2)}:{clock.second.zero_pad(2)}")
    if clock.ms != 0 { text.add(".{clock.ms.zero_pad(3)}") }
    if @offset is some(minutes) {
      text.add(if minutes < 0 { "-" } else { "+" })
      text.add("{(minutes.abs() / 60).zero_pad(2)}:{(minutes.abs() % 60).zero_pad(2)}")
    }

    text
  }

  fn read(text: Str) -> Stamp? { Stamp.parse(text) }
}

// A stamp with no offset counts as UTC.
pub fn Stamp.instant(self) -> Instant { @wall - (@offset else 0) * ms_per_minute }

pub fn Stamp.file_time(self) -> FileTime {
  instant = @instant()
  FileTime.from_seconds(instant.floor_div(1000), instant.floor_mod(1000) * 1_000_000)
}

// FAT, the coarsest disk in use, rounds a time to two seconds.
const coarsest_seconds = 2

pub fn could_be_stored_as(given: FileTime, stored: FileTime) -> Bool {
  (i128(stored.seconds) - given.seconds).abs() <= coarsest_seconds
}

// Returns none if a clock at this offset would be outside the years 0 to 9999.
pub fn Stamp.at(instant: Int, offset: time.Offset) -> Stamp? {
  claim if result is some(stamp) { stamp.instant() == instant and stamp.offset == offset }

  Stamp { wall: try Wall.of(try instant.checked_add(offset * ms_per_minute)), offset }
}

// Editors drop a time's fraction and add or drop its offset as they rewrite a sidecar, so this is
// how to tell whether two stamps are copies of one time.
pub fn Stamp.shows_same_second(self, other: Stamp) -> Bool { @second() == other.second() }

pub fn Stamp.second(self) -> Int { @wall.floor_div(1000) }

// The first time, with any fraction or offset that it lacks and a copy of it has.
pub fn combine(times: [Stamp]) -> Stamp {
  require times.size > 0

  var whole = times[0]
  for other in times {
    if other.shows_same_second(whole) {
      whole = Stamp { wall: max(whole.wall, other.wall), offset: whole.offset else other.offset }
    }
  }

  whole
}

// Whether they give two seconds or two offsets. One that lacks an offset agrees with any.
pub fn disagree(times: [Stamp]) -> Bool {
  Set.of(times.map(each => each.second())).size > 1
    or Set.of(times.filter_map(each => each.offset)).size > 1
}
