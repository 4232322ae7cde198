// Times on the town's own clock, to the minute. South Africa has no clock changes, so there are no
// time zones here and every day is 24 hours long.
import time

pub const minutes_per_day = 24 * 60
pub const hours_per_week = 7 * 24

// The years 0 to 9999 have this many days, and this many of them come before 1970.
pub const days_in_calendar = 3_652_425
const days_before_1970 = 719_528

pub const minutes_in_calendar = days_in_calendar * minutes_per_day

// Minutes since the start of the year 0.
pub type Minute = Int where 0 <= it < minutes_in_calendar

// `day` is counted from the start of the year 0, which was a Saturday.
pub fn is_weekend(day: Size) -> Bool { day % 7 < 2 }

// From `start` up to, but not including, `end`.
pub data Span { start: Minute, end: Minute } where start < end

pub fn Span.minutes(self) -> Int { @end - @start }

// Leaves out the end's date if the span ends by midnight, as in 2027-01-07 22:00 to 24:00.
Span is Shown {
  fn text(self) -> Text {
    midnight = @start - @start % minutes_per_day
    end = if @end - midnight <= minutes_per_day {
      hours_and_minutes(@end - midnight)
    } else {
      "{Time { minute: @end }}"
    }

    "{Time { minute: @start }} to {end}"
  }
}

// A minute as people write it: 2027-01-07 18:00.
pub data Time { minute: Minute }

Time is Shown {
  fn text(self) -> Text {
    date = time.Date.from_day_number(@minute / minutes_per_day - days_before_1970)
    "{date} {hours_and_minutes(@minute % minutes_per_day)}"
  }
}

pub Time is FromText {
  misfit = "must be a local time such as 2027-01-07 18:00"

  // A T may stand for the space, and 24:00 for the end of a day.
  fn read(text: Str) -> Time? {
    bytes = text.bytes
    if bytes.size != "2027-01-07 18:00".size or bytes[10] is not ' ' | 'T' { return none }
    date = try time.Date.parse(bytes[..10])
    minute_of_day = if bytes.ends_with("24:00") {
      minutes_per_day
    } else {
      time_of_day = try time.TimeOfDay.parse(bytes[11..])
      Int(time_of_day.hour) * 60 + time_of_day.minute
    }

    day = date.day_number() + days_before_1970
    Time { minute: try Minute.of(day * minutes_per_day + minute_of_day) }
  }
}

// Writes 90 as 01:30.
pub fn hours_and_minutes(minutes: Int) -> Text {
  "{(minutes / 60).zero_pad(2)}:{(minutes % 60).zero_pad(2)}"
}
