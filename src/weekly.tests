import random

test "a sum agrees with a count of each minute" (seed: u32) {
  var rng = random.new(seed)
  rates = List<Rate>.filled_by(168, _ => rng.below(highest_rate + 1))
  start = rng.below(clock.minutes_in_calendar - 30_000)
  span = Span { start, end: start + 1 + rng.below(each(200, 30_000)) }

  var total = 0
  for minute in span.start..span.end { total += rates[minute % (7 * 1440) / 60] }
  expect Weekly(rates).sum_in(span) == total
}

test "the highest rate over the whole calendar doesn't overflow" {
  span = Span { start: 0, end: clock.minutes_in_calendar - 1 }
  expect Weekly(List<Rate>.filled(168, highest_rate)).sum_in(span) == highest_rate * span.minutes()
}
