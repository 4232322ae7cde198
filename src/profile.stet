// How much of its load an area draws in each hour of the week.
import ./clock { Span, hours_per_week }

pub type LoadPercent = Int where 0 <= it <= 100

// For the hours that start at 00:00 to 23:00.
pub type DayPercents = List<LoadPercent> where it.size == 24, "must have 24 percents"

pub data Profile { weekday: DayPercents, weekend: DayPercents }

// The calendar begins on a Saturday.
pub spec fn Profile.percent_at(self, minute: Int) -> LoadPercent {
  day = if minute / 1440 % 7 < 2 { @weekend } else { @weekday }
  day[minute.floor_mod(1440) / 60]
}

// `hour` is counted from the start of the calendar.
pub fn Profile.percent_in(self, hour: Size) -> LoadPercent {
  claim every minute in hour * 60..hour * 60 + 60 { result == @percent_at(minute) }

  if clock.is_weekend(hour / 24) { @weekend[hour % 24] } else { @weekday[hour % 24] }
}

// The lowest percent in the hours that the span touches.
pub fn Profile.lowest_in(self, span: Span) -> LoadPercent {
  claim every minute in span.start..span.end { result <= @percent_at(minute) } by {
    each_week_is_alike(self, span.start, minute)
  }

  claim any minute in span.start..span.end { result == @percent_at(minute) }

  first = span.start / 60

  // After a week, the percents only repeat.
  end = min(span.end.ceil_div(60), first + hours_per_week)
  var lowest = @percent_in(first)
  for hour in first + 1..end {
    invariant every minute in span.start..hour * 60 { lowest <= @percent_at(minute) }

    lowest = min(lowest, @percent_in(hour))
  }

  lowest
}

proof fn each_week_is_alike(profile: Profile, start: Int, minute: Int) {
  require 0 <= start <= minute

  claim profile.percent_at(minute) == profile.percent_at(start + (minute - start) % (7 * 1440))
}
