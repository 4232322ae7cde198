// Compares whole rotas with a slow, plain model. The model works on the town's own names, counts
// burdens an hour at a time, and calls none of the library's code.
import random
import ./clock { Time }
import ./report
import ./request { AreaRow, FeederRow, HistoryRow, Meters, Name, PeriodRow, Request, SiteRow }
import ./rota

fn hour(count: Int) -> Time { Time { minute: count * 60 } }

// A small town, with few different numbers so that there are many ties.
fn drawn_request(edit rng: random.Rng) -> Request {
  var feeders = List<FeederRow>(), areas = List<AreaRow>(), protected_sites = List<SiteRow>()
  for at in 0..1 + rng.below(9) {
    name = "F{at}"
    parent = rng.below(at + 1)
    feeders.push(FeederRow { name, fed_from: if parent == at { none } else { "F{parent}" } })
    if rng.below(8) == 0 {
      protected_sites.push(SiteRow { name: "Clinic", feeder: name })
    }

    for part in 0..rng.below(3) {
      load_kw = rng.below(5) * 10
      meters = Meters { households: rng.below(load_kw + 1), usual_watts: 1000, limit_watts: 400 }
      areas.push(AreaRow {
        name: "A{at}{part}",
        feeder: name,
        load_kw,
        meters: if rng.below(3) == 0 { meters } else { none },
        min_on_minutes: if rng.below(4) == 0 { rng.below(400) } else { none },
      })
    }
  }

  var history = List<HistoryRow>()
  for area in areas {
    for _ in 0..rng.below(3) {
      start = rng.below(44)
      history.push(HistoryRow {
        area: area.name,
        start: hour(start),
        end: hour(start + 1 + rng.below(5)),
        supply: if area.meters is not none and rng.below(2) == 0 { :limited } else { :off },
      })
    }
  }

  var periods = List<PeriodRow>(), now = 48
  for _ in 0..rng.below(9) {
    start = now + rng.below(3)
    now = start + 1 + rng.below(4)
    reduction_kw = rng.below(1 + areas.sum(area => area.load_kw) / (1 + rng.below(4)))
    periods.push(PeriodRow { start: hour(start), end: hour(now), reduction_kw })
  }

  min_on_minutes = rng.below(4) * 60
  Request { min_on_minutes, recent_days: 1, feeders, areas, protected_sites, history, periods }
}

// The names of the feeders from the national grid down to this one.
fn path_to(town: Request, feeder: Str) -> List<Text> {
  row = town.feeders.first_where(row => row.name == feeder) else panic("it's a feeder")
  if row.fed_from is some(parent) { path_to(town, parent) + [row.name] } else { [row.name] }
}

fn is_off(town: Request, area: AreaRow, opened: [Text]) -> Bool {
  path_to(town, area.feeder).any(feeder => opened.has(feeder))
}

fn meter_kw(area: AreaRow) -> Int {
  meters = area.meters else return 0
  meters.households * (meters.usual_watts - meters.limit_watts) / 1000
}

// What the town saves with every meter limiting and these switches open.
fn saved_kw(town: Request, opened: [Text]) -> Int {
  town.areas.sum(area => if is_off(town, area, opened) { area.load_kw } else { meter_kw(area) })
}

// In millionths of a minute, between two hours.
fn burden_of(town: Request, area: AreaRow, from: Int, to: Int) -> Int {
  var total = 0
  for at in from..to {
    rows = town.history.filter(row => {
      row.area == area.name and row.start.minute <= at * 60 < row.end.minute
    })

    full = if 17 <= at % 24 < 21 { 120_000_000 } else { 60_000_000 }
    if rows.any(row => row.supply == :off) {
      total += full
    } else if not rows.is_empty() and meter_kw(area) > 0 {
      total += full / 10_000 * (meter_kw(area) * 10_000 / area.load_kw)
    }
  }

  total
}

fn may_open(town: Request, feeder: Text, start: Time) -> Bool {
  if town.protected_sites.any(site => path_to(town, site.feeder).has(feeder)) { return false }
  town.areas.filter(area => is_off(town, area, [feeder])).all(area => {
    town.history.filter(row => row.area == area.name and row.supply == :off).all(row => {
      start.minute - row.end.minute >= (area.min_on_minutes else town.min_on_minutes)
    })
  })
}

fn meters_to_limit(town: Request, burdens: Map<Name, Int>, reduction_kw: Int) -> List<Text> {
  var picks = List<AreaRow>()
  for area in town.areas.sorted_by(area => (burdens[area.name], meter_kw(area), area.name[..])) {
    if meter_kw(area) > 0 and picks.sum(meter_kw) < reduction_kw { picks.push(area) }
  }

  for at in reverse 0..picks.size {
    if picks.sum(meter_kw) - meter_kw(picks[at]) >= reduction_kw { _ = picks.remove(at) }
  }

  picks.map(area => area.name)
}

fn switches_to_open(town: Request, burdens: Map<Name, Int>, period: PeriodRow) -> List<Text> {
  var picks = List<Text>()
  while saved_kw(town, picks) < period.reduction_kw {
    var choices = List<(Int, Int, Int, List<Text>)>()
    for FeederRow { name, .. } in town.feeders {
      children = town.feeders.filter(row => row.fed_from == name).map(row => row.name)
      with_children = saved_kw(town, picks + children)
      if not may_open(town, name, period.start) or with_children >= period.reduction_kw { continue }
      if saved_kw(town, picks + [name]) == with_children { continue }

      hit = town.areas.filter(area => is_off(town, area, [name]) and not is_off(town, area, picks))
      kw = hit.sum(area => area.load_kw - meter_kw(area))
      mean = hit.sum(area => burdens[area.name] * (area.load_kw - meter_kw(area))) / kw
      choices.push((mean, kw, path_to(town, name).size, path_to(town, name)))
    }

    (_, _, depth, path) = choices.min() else break
    picks.push(path[depth - 1])
  }

  for at in reverse 0..picks.size {
    var others = copy picks
    _ = others.remove(at)
    if saved_kw(town, others) >= min(period.reduction_kw, saved_kw(town, picks)) { picks = others }
  }

  picks.sorted()
}

test "a rota matches the model" (seed: u32) {
  var rng = random.new(seed)
  var model = drawn_request(edit rng)
  town = model.to_town()
  planned = rota.plan(town)
  for at, period in copy model.periods {
    now = period.start.minute / 60
    burdens = Map.of(model.areas, area => (area.name, burden_of(model, area, now - 24, now)))
    limited = meters_to_limit(model, burdens, period.reduction_kw)
    opened = switches_to_open(model, burdens, period)
    shedding = planned.sheddings[at]
    expect shedding.opened.map(feeder => town.network.feeders[feeder].name).sorted() == opened

    var saved = 0
    for position, area in copy model.areas {
      row = HistoryRow { area: area.name, start: period.start, end: period.end }
      if is_off(model, area, opened) {
        expect shedding.supplies[position] == :off
        saved += area.load_kw
        model.history.push(row)
      } else if limited.has(area.name) {
        expect shedding.supplies[position] == :limited
        saved += meter_kw(area)
        model.history.push(HistoryRow { ..row, supply: :limited })
      } else {
        expect shedding.supplies[position] == :on
      }
    }

    expect (shedding.saved_kw, shedding.shortfall_kw)
      == (saved, max(period.reduction_kw - saved, 0))

    // Whatever the order of choosing, closing any one switch again would miss the order.
    for feeder in opened {
      expect saved_kw(model, opened.filter(other => other != feeder)) < period.reduction_kw
    }
  }

  expect planned.ledgers.map(ledger => ledger.total)
    == model.areas.map(area => burden_of(model, area, 0, 100))
}

test "the order of the town's lists doesn't change the rota" (seed: u32) {
  var rng = random.new(seed)
  var request = drawn_request(edit rng)
  town = request.to_town()
  rng.shuffle(edit request.feeders)
  rng.shuffle(edit request.areas)
  rng.shuffle(edit request.history)
  rng.shuffle(edit request.periods)
  shuffled = request.to_town()
  expect report.text(shuffled, rota.plan(shuffled)) == report.text(town, rota.plan(town))
}
