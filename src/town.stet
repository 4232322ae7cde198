// All that a rota is planned from.
import ./burden { Evening, Spell }
import ./clock { Span }
import ./network { Kilowatts, Network }

// No window needs to be longer than the calendar.
pub type RecentDays = Int where 1 <= it <= clock.days_in_calendar

pub data Period { span: Span, reduction_kw: Kilowatts }

// The periods are in order of time, and come after all the history.
pub data Town {
  network: Network,
  evening: Evening,
  recent_days: RecentDays,
  history: List<List<Spell>>,  // One list for each area.
  periods: List<Period>,
}
  where history.size == network.areas.size,
    every at in 1..periods.size { periods[at - 1].span.end <= periods[at].span.start },
    periods.is_empty()
      or history.all(spells => spells.all(spell => spell.span.end <= periods[0].span.start))
