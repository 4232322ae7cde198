// All that a rota is planned from.
import ./burden { Evening, Spell }
import ./clock { Minute, Span }
import ./network { Kilowatts, Network }

// No window needs to be longer than the calendar.
pub type RecentDays = Int where 1 <= it <= clock.days_in_calendar

// How long it takes to close the switches after a period ends.
pub type RestoreMinutes = Int where 0 <= it <= 240

pub data Period { span: Span, reduction_kw: Kilowatts }

// Whether a spell may be in the history of a rota that starts at `start`. Only an outage may still
// be going on then, and for no longer than the wait.
internal fn is_history(spell: Spell, start: Minute, restore_minutes: RestoreMinutes) -> Bool {
  wait = if spell.cut == :off { restore_minutes } else { 0 }
  spell.span.start < start and spell.span.end <= start + wait
}

// The periods are in order of time, and come after all the history but its waits. Each one's own
// wait ends within the calendar.
pub data Town {
  network: Network,
  evening: Evening,
  recent_days: RecentDays,
  history: List<List<Spell>>,  // One list for each area.
  periods: List<Period>,
  restore_minutes: RestoreMinutes = 0,
}
  where history.size == network.areas.size,
    every at in 1..periods.size { periods[at - 1].span.end <= periods[at].span.start },
    every period in periods {
      period.span.end + restore_minutes < clock.minutes_in_calendar
    },
    periods.is_empty()
      or history.all(
        spells => spells.all(spell => is_history(spell, periods[0].span.start, restore_minutes))
      )

// How long the areas that are off in one of the town's periods go without power, with the wait.
internal fn Town.outage_in(self, period: Span) -> Span {
  Span { ..period, end: period.end + @restore_minutes }
}
