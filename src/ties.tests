// Whose turn it is when recent burdens are equal, from a town's request to its printed rota.
import ./clock { Time }
import ./report
import ./request { AreaRow, FeederRow, HistoryRow, Meters, Name, PeriodRow, Request }
import ./rota

const june = "2026-06-01"
const yesterday = "2026-12-31"

fn time(date: Str, of_day: Str) -> Time { Time.read("{date} {of_day}") else panic("it's a time") }

fn outage(area: Name, date: Str, start: Str, end: Str) -> HistoryRow {
  HistoryRow { area, start: time(date, start), end: time(date, end) }
}

// Each area has a feeder of the same name. An order comes on the first of each of the `months`.
fn town_of(
  loads: [(Name, Int)],
  reduction_kw: Int,
  history: [HistoryRow] = [],
  months: [Int] = [1],
) -> Request {
  Request {
    min_on_minutes: 240,
    feeders: loads.map(((name, _)) => FeederRow { name }),
    areas: loads.map(((name, load_kw)) => AreaRow { name, feeder: name, load_kw }),
    protected_sites: [],
    history,
    periods: months.map(month => {
      date = "2027-{month.zero_pad(2)}-01"
      PeriodRow { start: time(date, "10:00"), end: time(date, "12:00"), reduction_kw }
    }),
  }
}

// What follows `label` on each printed line that begins with it, with one space between words.
fn printed(request: Request, label: Str) -> List<Text> {
  town = request.to_town()
  planned = rota.plan(town)
  expect planned.sheddings.all(shedding => shedding.shortfall_kw == 0)
  text = report.text(town, planned)
  text.lines()
    .filter_map(line => line.strip_prefix(label))
    .map(rest => rest.words().list().join(" "))
}

test "turns go round when orders are further apart than the recent days" {
  town = town_of([("Ash", 100), ("Birch", 110), ("Cedar", 120)], 100, months: [1, 3, 5, 7, 9, 11])
  expect printed(town, "  Areas off:") == ["Ash", "Birch", "Cedar", "Ash", "Birch", "Cedar"]
  for area in town.areas {
    expect printed(town, area.name) == ["04:00 00:00 04:00 33.33%"]
  }
}

test "an old evening outage still counts for more" {
  history = [outage("Ash", june, "18:00", "20:00"), outage("Birch", june, "09:00", "12:00")]
  expect printed(town_of([("Ash", 100), ("Birch", 110)], 100, history), "  Areas off:") == ["Birch"]
}

test "a recent minute outweighs an old day" {
  history = [outage("Ash", june, "00:00", "24:00"), outage("Birch", yesterday, "10:00", "10:01")]
  expect printed(town_of([("Ash", 100), ("Birch", 100)], 100, history), "  Areas off:") == ["Ash"]
}

test "an old outage settles a tie that isn't at zero" {
  town = town_of([("Ash", 100), ("Birch", 110)], 100, [
    outage("Ash", yesterday, "10:00", "12:00"),
    outage("Birch", yesterday, "10:00", "12:00"),
    outage("Ash", june, "10:00", "11:00"),
  ])
  expect printed(town, "  Areas off:") == ["Birch"]
}

test "meters take turns when orders are further apart than the recent days" {
  var town = town_of([("Ash", 1000), ("Birch", 1000)], 100, months: [1, 3, 5])
  for edit area in town.areas {
    area.meters = Meters { households: 100, usual_watts: 2000, limit_watts: 1000 }
  }

  expect printed(town, "  Limit meters:") == ["Ash", "Birch", "Ash"]
  expect printed(town, "  Open feeders:").is_empty()
}

test "a feeder's whole burden is a mean that's weighted by load" {
  var town = town_of([("Ash", 90), ("Birch", 10), ("Cedar", 90)], 90, [
    outage("Ash", june, "10:00", "11:00"),
    outage("Birch", june, "10:00", "15:00"),
    outage("Cedar", june, "10:00", "12:00"),
  ])
  town.feeders = [FeederRow { name: "East" }, FeederRow { name: "West" }]
  for edit area in town.areas {
    area.feeder = if area.name == "Cedar" { "West" } else { "East" }
  }

  expect printed(town, "  Open feeders:") == ["East"]
  expect printed(town, "2027-01-01 10:00 to 12:00") == ["90 kW ordered, 100 kW saved, met"]
}

test "of two trunks with equal recent burdens, the one with the heavier whole burden is let off" {
  var town = town_of([("Ash", 10), ("Birch", 10), ("Cedar", 10), ("Dune", 10), ("Elm", 50)], 80, [
    outage("Cedar", yesterday, "10:00", "11:00"),
    outage("Dune", yesterday, "10:00", "11:00"),
    outage("Elm", yesterday, "10:00", "12:00"),
    outage("Ash", june, "10:00", "11:00"),
  ])
  town.feeders[2].fed_from = "Ash"
  town.feeders[3].fed_from = "Birch"

  expect printed(town, "  Open feeders:") == ["Birch, Cedar, Elm"]
  expect printed(town, "  Areas off:") == ["Birch, Cedar, Dune, Elm"]
  expect printed(town, "2027-01-01 10:00 to 12:00") == ["80 kW ordered, 80 kW saved, met"]
}
