// Builds the small towns that the examples in the tests use.
import ../clock { Time }
import ../metering { Meters }
import ../names { Name }
import ../request { AreaRow, FeederRow, HistoryRow, PeriodRow, Request }

pub const day = 24 * 60

pub const wednesday = "2027-01-06"
pub const thursday = "2027-01-07"
pub const friday = "2027-01-08"
pub const saturday = "2027-01-09"

// These save 250 kW.
pub const usual_meters = Meters { households: 250, usual_watts: 2000, limit_watts: 1000 }

pub fn time(date: Str, of_day: Str) -> Time {
  Time.read("{date} {of_day}") else panic("it's a time")
}

pub fn order(reduction_kw: Int, date: Str, start: Str, end: Str) -> PeriodRow {
  PeriodRow { start: time(date, start), end: time(date, end), reduction_kw }
}

// The same order on each of the `days` that begin with Friday, which all have to be in January.
pub fn daily_orders(reduction_kw: Int, days: Int, start: Str, end: Str) -> List<PeriodRow> {
  List.filled_by(days, at => order(reduction_kw, "2027-01-{(8 + at).zero_pad(2)}", start, end))
}

pub fn outage(area: Name, date: Str, start: Str, end: Str) -> HistoryRow {
  HistoryRow { area, start: time(date, start), end: time(date, end) }
}

// An area on a feeder of the same name.
pub fn area(name: Name, load_kw: Int = 1000, meters: Meters? = none) -> AreaRow {
  AreaRow { name, feeder: name, load_kw, meters }
}

// A town with one feeder for each area. Each is fed from the grid, unless `fed_from` has its name
// followed by its parent's.
pub fn town_of(
  areas: [AreaRow],
  periods: [PeriodRow],
  history: [HistoryRow] = [],
  fed_from: [(Name, Name)] = [],
) -> Request {
  parents = Map.of_pairs(fed_from)
  Request {
    min_on_minutes: 240,
    feeders: areas.map(row => FeederRow { name: row.feeder, fed_from: parents.get(row.feeder) }),
    areas,
    protected_sites: [],
    history,
    periods,
  }
}
