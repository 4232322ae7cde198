import ./clock { Minute, Time }

fn at(text: Str) -> Minute { (Time.read(text) else panic("that's a time")).minute }

// The profile falls all day, from 100 on a weekday and from 50 at the weekend.
fn lowest(start: Str, end: Str) -> Int {
  falling = Profile {
    weekday: List<LoadPercent>.filled_by(24, hour => 100 - hour),
    weekend: List<LoadPercent>.filled_by(24, hour => 50 - hour),
  }

  falling.lowest_in(Span { start: at(start), end: at(end) })
}

test "a span doesn't touch the hour that starts as it ends" {
  expect lowest("2027-01-08 15:00", "2027-01-08 17:00") == 84
  expect lowest("2027-01-08 15:00", "2027-01-08 17:01") == 83
}

test "an hour goes by its own date, into the weekend and out of it" {
  expect lowest("2027-01-08 23:00", "2027-01-08 24:00") == 77
  expect lowest("2027-01-08 23:00", "2027-01-09 00:01") == 50
  expect lowest("2027-01-10 23:59", "2027-01-11 01:00") == 27
  expect lowest("2027-01-11 00:00", "2027-01-11 01:00") == 100
}

test "a long span finds a lowest hour that is days away" {
  expect lowest("2027-01-11 00:30", "2027-01-16 23:00") == 28
  expect lowest("2027-01-11 00:30", "2027-01-16 23:01") == 27
  expect lowest("2027-01-11 00:30", "9999-12-31 23:59") == 27
}
