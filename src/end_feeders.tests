// Whose turn it is among end feeders, from a town's request to its printed rota.
import ./clock { Time }
import ./helpers/printed
import ./request { AreaRow, FeederRow, HistoryRow, Name, PeriodRow, Request, SiteRow }

// An area on a feeder of the same name: what feeds it, its load, and its hours off on Wednesday.
type Row = (Name, Name?, Int, Int)

fn after_wednesday_starts(hours: Int) -> Time {
  midnight = Time.read("2027-01-06 00:00") else panic("it's a time")
  Time { minute: midnight.minute + hours * 60 }
}

// The order is from 10:00 to 12:00, on each of the `days` that begin with Friday.
fn town_of(rows: [Row], reduction_kw: Int, days: Int = 1) -> Request {
  Request {
    min_on_minutes: 240,
    feeders: rows.map(((name, fed_from, _, _)) => FeederRow { name, fed_from }),
    areas: rows.map(((name, _, load_kw, _)) => AreaRow { name, feeder: name, load_kw }),
    protected_sites: [],
    history: rows.filter(((_, _, _, hours)) => hours > 0).map(((area, _, _, hours)) => {
      HistoryRow { area, start: after_wednesday_starts(0), end: after_wednesday_starts(hours) }
    }),
    periods: List.filled_by(days, day => PeriodRow {
      start: after_wednesday_starts((day + 2) * 24 + 10),
      end: after_wednesday_starts((day + 2) * 24 + 12),
      reduction_kw,
    }),
  }
}

fn times_off(request: Request, areas: [Str]) -> List<Text> {
  areas.map(area => "{printed.after(request, area)[0].cut(' ').0}")
}

fn two_substations(north: Name) -> List<Row> {
  [
    (north, none, 100, 0),
    ("Ash", north, 200, 10),
    ("Dairy", north, 1000, 10),
    ("South", none, 100, 0),
    ("Birch", "South", 200, 0),
    ("Quarry", "South", 1000, 10),
    ("Mill", none, 1000, 10),
  ]
}

fn ash_below_a_trunk(birch_kw: Int) -> List<Row> {
  [
    ("Trunk", none, 1000, 0),
    ("Ash", "Trunk", 100, 10),
    ("Birch", none, birch_kw, 1),
    ("Mill", none, 2000, 2),
  ]
}

test "below two like substations, the lighter twin goes off, whatever their names" {
  town = town_of(two_substations(each("North", "West")), 3100)
  expect printed.open_feeders(town) == ["Birch, Dairy, Mill, Quarry"]
  expect printed.after(town, "2027-01-08 10:00 to 12:00")
    == ["3,100 kW ordered, 3,200 kW saved, met"]
  expect times_off(town, ["Ash", "Birch"]) == ["10:00", "02:00"]
}

test "an area below a trunk that stays on doesn't take its equal's turn" {
  town = town_of(ash_below_a_trunk(100), 2100)
  expect printed.open_feeders(town) == ["Birch, Mill"]
  expect printed.after(town, "2027-01-08 10:00 to 12:00")
    == ["2,100 kW ordered, 2,100 kW saved, met"]
  expect times_off(town, ["Ash", "Birch", "Mill", "Trunk"]) == ["10:00", "03:00", "04:00", "00:00"]
}

test "equal areas in different parts of the tree share 24 like orders evenly" {
  (rows, reduction_kw) = each((two_substations("North"), 3100), (ash_below_a_trunk(100), 2100))
  town = Request { ..town_of(rows, reduction_kw, days: 24), history: [] }
  expect times_off(town, ["Ash", "Birch"]) == ["24:00", "24:00"]
}

test "a lighter end feeder of another size takes the turn, if it meets the order" {
  (birch_kw, opened, saved) = each((110, "Birch, Mill", "2,110"), (90, "Ash, Mill", "2,100"))
  town = town_of(ash_below_a_trunk(birch_kw), 2100)
  expect printed.open_feeders(town) == [opened]
  expect printed.after(town, "2027-01-08 10:00 to 12:00")
    == ["2,100 kW ordered, {saved} kW saved, met"]
}

test "a lighter end feeder stays on if it's protected or owed time on" {
  var town = town_of(ash_below_a_trunk(100), 2100)
  if each(true, false) {
    town.protected_sites = [SiteRow { name: "Clinic", feeder: "Birch" }]
  } else {
    town.areas[2].min_on_minutes = 3 * 24 * 60
  }

  expect printed.open_feeders(town) == ["Ash, Mill"]
}
