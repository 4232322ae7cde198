// Whose turn it is when recent burdens are equal, from a town's request to its printed rota.
import random
import ./clock { Time }
import ./helpers/printed
import ./helpers/towns { area, order, outage, time, town_of }
import ./metering { Meters }
import ./request { FeederRow, PeriodRow, Request }
import ./rota

const june = "2026-06-01"
const yesterday = "2026-12-31"

// An order on the first of each of the `months` of 2027.
fn orders(reduction_kw: Int, months: [Int] = [1]) -> List<PeriodRow> {
  months.map(month => order(reduction_kw, "2027-{month.zero_pad(2)}-01", "10:00", "12:00"))
}

fn meets_every_order(request: Request) -> Bool {
  rota.plan(request.to_town()).sheddings.all(shedding => shedding.shortfall_kw == 0)
}

test "turns go round when orders are further apart than the recent days" {
  areas = [area("Ash", 100), area("Birch", 110), area("Cedar", 120)]
  town = town_of(areas, orders(100, months: [1, 3, 5, 7, 9, 11]))
  expect meets_every_order(town)
  expect printed.areas_off(town) == ["Ash", "Birch", "Cedar", "Ash", "Birch", "Cedar"]
  expect printed.shares(town) == town.areas.map(row => "{row.name} 04:00 00:00 04:00 33.33%")
}

test "an old evening outage still counts for more" {
  history = [outage("Ash", june, "18:00", "20:00"), outage("Birch", june, "09:00", "12:00")]
  town = town_of([area("Ash", 100), area("Birch", 110)], orders(100), history)
  expect meets_every_order(town)
  expect printed.areas_off(town) == ["Birch"]
}

test "a recent minute outweighs an old day" {
  history = [outage("Ash", june, "00:00", "24:00"), outage("Birch", yesterday, "10:00", "10:01")]
  town = town_of([area("Ash", 100), area("Birch", 100)], orders(100), history)
  expect meets_every_order(town)
  expect printed.areas_off(town) == ["Ash"]
}

test "an old outage settles a tie that isn't at zero" {
  town = town_of([area("Ash", 100), area("Birch", 110)], orders(100), [
    outage("Ash", yesterday, "10:00", "12:00"),
    outage("Birch", yesterday, "10:00", "12:00"),
    outage("Ash", june, "10:00", "11:00"),
  ])
  expect meets_every_order(town)
  expect printed.areas_off(town) == ["Birch"]
}

test "meters take turns when orders are further apart than the recent days" {
  var town = town_of([area("Ash", 1000), area("Birch", 1000)], orders(100, months: [1, 3, 5]))
  for edit row in town.areas {
    row.meters = Meters { households: 100, usual_watts: 2000, limit_watts: 1000 }
  }

  expect meets_every_order(town)
  expect printed.limit_meters(town) == ["Ash", "Birch", "Ash"]
  expect printed.open_feeders(town).is_empty()
}

test "a feeder's whole burden is a mean that's weighted by load" {
  areas = [area("Ash", 90), area("Birch", 10), area("Cedar", 90)]
  var town = town_of(areas, orders(90), [
    outage("Ash", june, "10:00", "11:00"),
    outage("Birch", june, "10:00", "15:00"),
    outage("Cedar", june, "10:00", "12:00"),
  ])
  town.feeders = [FeederRow { name: "East" }, FeederRow { name: "West" }]
  for edit row in town.areas {
    row.feeder = if row.name == "Cedar" { "West" } else { "East" }
  }

  expect meets_every_order(town)
  expect printed.open_feeders(town) == ["East"]
  expect printed.after(town, "2027-01-01 10:00 to 12:00") == ["90 kW ordered, 100 kW saved, met"]
}

test "of two trunks with equal recent burdens, the one with the heavier whole burden is let off" {
  areas = [area("Ash", 10), area("Birch", 10), area("Cedar", 10), area("Dune", 10), area("Elm", 50)]
  var town = town_of(areas, orders(80), [
    outage("Cedar", yesterday, "10:00", "11:00"),
    outage("Dune", yesterday, "10:00", "11:00"),
    outage("Elm", yesterday, "10:00", "12:00"),
    outage("Ash", june, "10:00", "11:00"),
  ])
  town.feeders[2].fed_from = "Ash"
  town.feeders[3].fed_from = "Birch"

  expect meets_every_order(town)
  expect printed.open_feeders(town) == ["Birch, Cedar, Elm"]
  expect printed.areas_off(town) == ["Birch, Cedar, Dune, Elm"]
  expect printed.after(town, "2027-01-01 10:00 to 12:00") == ["80 kW ordered, 80 kW saved, met"]
}

// The positions of the areas that are off or limited, in each period.
fn turns_taken(request: Request) -> List<List<Int>> {
  rota.plan(request.to_town()).sheddings.map(shedding => {
    List.filled_by(request.areas.size, at => at).filter(at => shedding.supplies[at] != :on)
  })
}

test "a turn goes to whoever had least lately, and then least before that" (seed: u32) {
  var rng = random.new(seed)
  areas = List.filled_by(2 + rng.below(6), at => area("A{at}", 100 + rng.below(50)))
  var town = town_of(areas, orders(10))
  has_meters = each(false, true)
  var hours_off = List<(Int, Int)>()
  for edit row in town.areas {
    if has_meters {
      row.meters = Meters { households: 10 + rng.below(40), usual_watts: 2000, limit_watts: 1000 }
    }

    (lately, before) = (rng.below(3), rng.below(17))
    hours_off.push((lately, before))
    for (date, hours) in [(yesterday, lately), (june, before)] {
      if hours > 0 {
        town.history.push(outage(row.name, date, "00:00", "{hours.zero_pad(2)}:00"))
      }
    }
  }

  expect turns_taken(town)[0].map(at => hours_off[at]) == hours_off.sorted()[..1]
}

test "equal areas stay within one turn of each other, however far apart the orders" (seed: u32) {
  var rng = random.new(seed)
  load_kw = 2 + rng.below(1000)
  var town = town_of(List.filled_by(1 + rng.below(9), at => area("A{at}", load_kw)), [])
  town.recent_days = 1 + rng.below(60)
  (reduction_kw, minutes) = (1 + rng.below(load_kw), 1 + rng.below(1440))
  var start = time("2027-01-01", "00:00").minute + rng.below(1440)
  for _ in 0..1 + rng.below(30) {
    end = start + minutes
    town.periods.push(PeriodRow {
      start: Time { minute: start },
      end: Time { minute: end },
      reduction_kw,
    })

    start += (town.recent_days + 1 + rng.below(400)) * 1440
  }

  town.restore_minutes = each(0, 240)
  var turns = List.filled(town.areas.size, 0)
  for taken in turns_taken(town) {
    expect taken.size == 1
    turns[taken[0]] += 1
    expect turns.all(count => turns[taken[0]] - count <= 1)
  }
}
