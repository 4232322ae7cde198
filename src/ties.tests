// Whose turn it is when recent burdens are equal, from a town's request to its printed rota.
import random
import ./clock { Time }
import ./helpers/printed
import ./metering { Meters }
import ./request { AreaRow, FeederRow, HistoryRow, Name, PeriodRow, Request }
import ./rota

const june = "2026-06-01"
const yesterday = "2026-12-31"

fn time(date: Str, of_day: Str) -> Time { Time.read("{date} {of_day}") else panic("it's a time") }

fn outage(area: Name, date: Str, start: Str, end: Str) -> HistoryRow {
  HistoryRow { area, start: time(date, start), end: time(date, end) }
}

// Each area has a feeder of the same name. An order comes on the first of each of the `months`.
fn town_of(
  loads: [(Name, Int)],
  reduction_kw: Int,
  history: [HistoryRow] = [],
  months: [Int] = [1],
) -> Request {
  Request {
    min_on_minutes: 240,
    feeders: loads.map(((name, _)) => FeederRow { name }),
    areas: loads.map(((name, load_kw)) => AreaRow { name, feeder: name, load_kw }),
    protected_sites: [],
    history,
    periods: months.map(month => {
      date = "2027-{month.zero_pad(2)}-01"
      PeriodRow { start: time(date, "10:00"), end: time(date, "12:00"), reduction_kw }
    }),
  }
}

fn meets_every_order(request: Request) -> Bool {
  rota.plan(request.to_town()).sheddings.all(shedding => shedding.shortfall_kw == 0)
}

test "turns go round when orders are further apart than the recent days" {
  town = town_of([("Ash", 100), ("Birch", 110), ("Cedar", 120)], 100, months: [1, 3, 5, 7, 9, 11])
  expect meets_every_order(town)
  expect printed.areas_off(town) == ["Ash", "Birch", "Cedar", "Ash", "Birch", "Cedar"]
  expect printed.shares(town) == town.areas.map(area => "{area.name} 04:00 00:00 04:00 33.33%")
}

test "an old evening outage still counts for more" {
  history = [outage("Ash", june, "18:00", "20:00"), outage("Birch", june, "09:00", "12:00")]
  town = town_of([("Ash", 100), ("Birch", 110)], 100, history)
  expect meets_every_order(town)
  expect printed.areas_off(town) == ["Birch"]
}

test "a recent minute outweighs an old day" {
  history = [outage("Ash", june, "00:00", "24:00"), outage("Birch", yesterday, "10:00", "10:01")]
  town = town_of([("Ash", 100), ("Birch", 100)], 100, history)
  expect meets_every_order(town)
  expect printed.areas_off(town) == ["Ash"]
}

test "an old outage settles a tie that isn't at zero" {
  town = town_of([("Ash", 100), ("Birch", 110)], 100, [
    outage("Ash", yesterday, "10:00", "12:00"),
    outage("Birch", yesterday, "10:00", "12:00"),
    outage("Ash", june, "10:00", "11:00"),
  ])
  expect meets_every_order(town)
  expect printed.areas_off(town) == ["Birch"]
}

test "meters take turns when orders are further apart than the recent days" {
  var town = town_of([("Ash", 1000), ("Birch", 1000)], 100, months: [1, 3, 5])
  for edit area in town.areas {
    area.meters = Meters { households: 100, usual_watts: 2000, limit_watts: 1000 }
  }

  expect meets_every_order(town)
  expect printed.limit_meters(town) == ["Ash", "Birch", "Ash"]
  expect printed.open_feeders(town).is_empty()
}

test "a feeder's whole burden is a mean that's weighted by load" {
  var town = town_of([("Ash", 90), ("Birch", 10), ("Cedar", 90)], 90, [
    outage("Ash", june, "10:00", "11:00"),
    outage("Birch", june, "10:00", "15:00"),
    outage("Cedar", june, "10:00", "12:00"),
  ])
  town.feeders = [FeederRow { name: "East" }, FeederRow { name: "West" }]
  for edit area in town.areas {
    area.feeder = if area.name == "Cedar" { "West" } else { "East" }
  }

  expect meets_every_order(town)
  expect printed.open_feeders(town) == ["East"]
  expect printed.after(town, "2027-01-01 10:00 to 12:00") == ["90 kW ordered, 100 kW saved, met"]
}

test "of two trunks with equal recent burdens, the one with the heavier whole burden is let off" {
  var town = town_of([("Ash", 10), ("Birch", 10), ("Cedar", 10), ("Dune", 10), ("Elm", 50)], 80, [
    outage("Cedar", yesterday, "10:00", "11:00"),
    outage("Dune", yesterday, "10:00", "11:00"),
    outage("Elm", yesterday, "10:00", "12:00"),
    outage("Ash", june, "10:00", "11:00"),
  ])
  town.feeders[2].fed_from = "Ash"
  town.feeders[3].fed_from = "Birch"

  expect meets_every_order(town)
  expect printed.open_feeders(town) == ["Birch, Cedar, Elm"]
  expect printed.areas_off(town) == ["Birch, Cedar, Dune, Elm"]
  expect printed.after(town, "2027-01-01 10:00 to 12:00") == ["80 kW ordered, 80 kW saved, met"]
}

// The positions of the areas that are off or limited, in each period.
fn turns_taken(request: Request) -> List<List<Int>> {
  rota.plan(request.to_town()).sheddings.map(shedding => {
    List.filled_by(request.areas.size, at => at).filter(at => shedding.supplies[at] != :on)
  })
}

test "a turn goes to whoever had least lately, and then least before that" (seed: u32) {
  var rng = random.new(seed)
  var town = town_of(List.filled_by(2 + rng.below(6), at => ("A{at}", 100 + rng.below(50))), 10)
  has_meters = each(false, true)
  var hours_off = List<(Int, Int)>()
  for edit area in town.areas {
    if has_meters {
      area.meters = Meters { households: 10 + rng.below(40), usual_watts: 2000, limit_watts: 1000 }
    }

    (lately, before) = (rng.below(3), rng.below(17))
    hours_off.push((lately, before))
    for (date, hours) in [(yesterday, lately), (june, before)] {
      if hours > 0 {
        town.history.push(outage(area.name, date, "00:00", "{hours.zero_pad(2)}:00"))
      }
    }
  }

  expect turns_taken(town)[0].map(at => hours_off[at]) == hours_off.sorted()[..1]
}

test "equal areas stay within one turn of each other, however far apart the orders" (seed: u32) {
  var rng = random.new(seed)
  load_kw = 2 + rng.below(1000)
  var town = town_of(List.filled_by(1 + rng.below(9), at => ("A{at}", load_kw)), 0, months: [])
  town.recent_days = 1 + rng.below(60)
  (reduction_kw, minutes) = (1 + rng.below(load_kw), 1 + rng.below(1440))
  var start = time("2027-01-01", "00:00").minute + rng.below(1440)
  for _ in 0..1 + rng.below(30) {
    end = start + minutes
    town.periods.push(PeriodRow {
      start: Time { minute: start },
      end: Time { minute: end },
      reduction_kw,
    })

    start += (town.recent_days + 1 + rng.below(400)) * 1440
  }

  town.restore_minutes = each(0, 240)
  var turns = List.filled(town.areas.size, 0)
  for taken in turns_taken(town) {
    expect taken.size == 1
    turns[taken[0]] += 1
    expect turns.all(count => turns[taken[0]] - count <= 1)
  }
}
