fn normalized(text: Str) -> Text? { Stamp.parse(text).map(stamp => "{stamp}") }

test "reads the forms that editors write" {
  expect normalized("2026-07-14T10:30:05") == "2026-07-14T10:30:05"
  expect normalized("2026-07-14T10:30") == "2026-07-14T10:30:00"
  expect normalized("2026-07-14T10:30:05Z") == "2026-07-14T10:30:05+00:00"
  expect normalized("2026-07-14T10:30:05.25-03:30") == "2026-07-14T10:30:05.250-03:30"
  expect normalized("2026-07-14T10:30:05.123987") == "2026-07-14T10:30:05.123"
  expect normalized("2026:07:14 10:30:05.000") == "2026-07-14T10:30:05"
}

test "refuses what isn't a whole, real time" {
  text = each(
    "",
    "2026",
    "2026-07-14",
    "2026-02-30T10:00:00",
    "2026-07-14T24:00:00",
    "0000:00:00 00:00:00",
    "2026-07-14T10:00:00+2",
    "2026-07-14T10:00:00+24:00",
    "2026-07-14T10:00:00Z02:00",
    "2026-07-14T10:00:00+02:00 ",
    "2026-07-14T10:00é",
  )
  expect Stamp.parse(text) is none
}

test "an offset east of UTC is an earlier instant" {
  expect Stamp.parse("1970-01-01T02:00:01+02:00")?.instant() == 1000
  expect Stamp.parse("1969-12-31T23:30:00-00:30")?.instant() == 0
}

test "a time that's written reads back" (stamp: Stamp) { expect Stamp.parse("{stamp}") == stamp }

test "no text makes the parser panic" (text: Text) { _ = Stamp.parse("2026-07-14T10:00{text}") }

test "reads each of ISO 8601's spellings of an offset" (minutes: time.Offset) {
  hours_text = (if minutes < 0 { "-" } else { "+" }) + (minutes.abs() / 60).zero_pad(2)
  minutes_text = (minutes.abs() % 60).zero_pad(2)
  day = each("1970-01-01T", "1970:01:01 ")
  expect Stamp.parse("{day}00:00:00{hours_text}{each(":", "")}{minutes_text}")
    == Stamp { wall: 0, offset: minutes }
  expect Stamp.parse("{day}00:00:00{hours_text}") == Stamp { wall: 0, offset: minutes / 60 * 60 }
}
