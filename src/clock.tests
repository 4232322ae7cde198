fn at(text: Str) -> Minute { (Time.read(text) else panic("that's a time")).minute }

test "a time reads back as it was written" (time: Time) { expect Time.read("{time}") == time }

test "minutes count across days, leap days and years" {
  expect at("0000-01-01 00:01") == 1
  expect at("2028-03-01 00:00") - at("2028-02-28 23:00") == 25 * 60
  expect at("2026-12-31 24:00") == at("2027-01-01T00:00")
}

test "the weekend is Saturday and Sunday" (minute: Minute) {
  date = time.Date.parse("{Time { minute }}".bytes[..10]) else panic("that's a date")
  expect is_weekend(minute / minutes_per_day) == (date.weekday() >= 6)
}

test "anything but a local time to the minute is refused" {
  text = each(
    "",
    "2027-01-07",
    "2027-02-29 18:00",
    "2027-01-07 24:01",
    "2027-01-07 18:60",
    "2027-01-07_18:00",
    "2027-01-07 18:00:30",
    "2027-01-07T18:00Z",
    "9999-12-31 24:00",
  )
  expect Time.read(text) is none
}

test "a span names a second date only if it runs past midnight" {
  start = at("2027-01-07 22:00")
  expect "{Span { start, end: start + 120 }}" == "2027-01-07 22:00 to 24:00"
  expect "{Span { start, end: start + 150 }}" == "2027-01-07 22:00 to 2027-01-08 00:30"
}
