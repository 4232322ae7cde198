// An amount for each minute, which depends only on the hour of the week. Adding it up takes no
// longer for years than for an hour.
import ./clock { Minute, Span, hours_per_week }

// The limit keeps a sum over the whole calendar from overflowing.
const highest_rate = 100_000_000

pub type Rate = Int where 0 <= it <= highest_rate

// `totals` adds up the rates before each hour of the week, and then those of the whole week.
pub type Weekly { totals: List<Int> }
  claim @totals.size == hours_per_week + 1
  claim every hour, total in @totals { 0 <= total <= hour * highest_rate }
  claim every hour in 0..hours_per_week { 0 <= @totals[hour + 1] - @totals[hour] <= highest_rate }

pub spec fn Weekly.at(self, minute: Int) -> Int {
  claim 0 <= result <= highest_rate

  hour = (minute / 60).floor_mod(hours_per_week)
  @totals[hour + 1] - @totals[hour]
}

// `rates` has a minute's amount for each hour of the calendar's first week.
pub fn Weekly.new(rates: [Rate]) -> Weekly {
  require rates.size == hours_per_week
  claim every minute: Minute { result.at(minute) == rates[minute / 60 % hours_per_week] }

  var totals = List.filled(hours_per_week + 1, 0)
  for hour, rate in rates {
    invariant every earlier in 0..hour { totals[earlier + 1] - totals[earlier] == rates[earlier] }

    totals[hour + 1] = totals[hour] + rate
  }

  Weekly { totals }
}

// The sum from the start of the calendar to `end`.
fn Weekly.sum_until(self, end: Minute) -> Int {
  (weeks, hour) = (end / 60 / hours_per_week, end / 60 % hours_per_week)
  in_whole_hours = (weeks * @totals[hours_per_week] + @totals[hour]) * 60
  in_whole_hours + end % 60 * (@totals[hour + 1] - @totals[hour])
}

pub fn Weekly.sum_in(self, span: Span) -> Int {
  claim result == range_list(span.start, span.end).sum(minute => @at(minute))
  claim 0 <= result <= highest_rate * span.minutes()

  proof minutes_add_up(self, span.start, span.end)
  @sum_until(span.end) - @sum_until(span.start)
}

proof fn minutes_add_up(week: Weekly, start: Minute, end: Minute) {
  require start <= end
  decreases end

  spec between = week.sum_until(end) - week.sum_until(start)
  claim between == range_list(start, end).sum(minute => week.at(minute))
  claim 0 <= between <= highest_rate * (end - start)

  if start < end {
    minutes_add_up(week, start, end - 1)
    prove week.sum_until(end) - week.sum_until(end - 1) == week.at(end - 1) by {
      cases end % 60 == 0
    }
  }
}
