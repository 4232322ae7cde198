// A rota in the town's own names, which is how the slow model gives one.
import ../clock { Time }
import ../names { Name }
import ../request { HistoryRow, PeriodRow, Request }
import ../rota
import ../shedding { Supply }

// What happens in one period.
pub data Outcome {
  period: PeriodRow,
  opened: List<Text>,              // In order of name.
  supplies: List<(Name, Supply)>,  // One for each area, in order of name.
  saved_kw: Int,
  shortfall_kw: Int,
}

pub fn Outcome.areas_off(self) -> List<Name> {
  @supplies.filter(((_, supply)) => supply == :off).map(((name, _)) => name)
}

pub fn periods_in_order(request: Request) -> List<PeriodRow> {
  request.periods.sorted_by(period => period.start.minute)
}

// What the library plans for the town.
pub fn planned_outcomes(request: Request) -> List<Outcome> {
  town = request.to_town()
  (feeders, areas) = (town.network.feeders, town.network.areas)
  periods = periods_in_order(request)
  var outcomes = List<Outcome>()
  for done, shedding in rota.plan(town).sheddings {
    outcomes.push(Outcome {
      period: periods[done],
      opened: shedding.opened.map(at => feeders[at].name).sorted(),
      supplies: List<(Name, Supply)>.filled_by(
        areas.size,
        at => (areas[at].name, shedding.supplies[at]),
      ),
      saved_kw: shedding.saved_kw,
      shortfall_kw: shedding.shortfall_kw,
    })
  }

  outcomes
}

// The town once its first periods have gone by, with their outcomes added to its history.
pub fn town_after(request: Request, past: [Outcome]) -> Request {
  periods = periods_in_order(request)
  var town = Request { ..request, periods: periods[past.size..] }
  for Outcome { period, supplies, .. } in past {
    back_on = Time { minute: period.end.minute + request.restore_minutes }
    for (area, supply) in supplies {
      row = HistoryRow { area, start: period.start, end: period.end }
      match supply {
        :on => {}
        :limited => town.history.push(HistoryRow { ..row, supply: :limited })
        :off => town.history.push(HistoryRow { ..row, end: back_on })
      }
    }
  }

  town
}
