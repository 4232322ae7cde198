// Draws small towns at random.
import random
import ../burden { Evening }
import ../clock { Time }
import ../metering { Meters }
import ../names { Name }
import ../profile { DayPercents, LoadPercent }
import ../request { AreaRow, FeederRow, HistoryRow, PeriodRow, ProfileRow, Request, SiteRow }
import ./towns { day }

// Feeders and areas both draw from these, so the two can share a name. Some differ only in their
// case, and some begin others.
const name_pool: List<Name> = [
  "A", "a", "B", "b", "Ab", "A b", "A 1", "A 10", "A 2",
  "1", "10", "9", "Zoo", "zoo", "Éland", "Eland", "eMba", "Ṱhoho",
]

fn drawn_names(edit rng: random.Rng) -> List<Name> {
  var unused = copy name_pool
  rng.shuffle(edit unused)
  unused
}

// A multiple of `step` that's less than `limit`.
fn drawn_minutes(edit rng: random.Rng, step: Int, limit: Int) -> Int {
  rng.below(limit / step) * step
}

fn drawn_evening(edit rng: random.Rng) -> Evening {
  if rng.below(4) == 0 { return Evening {} }
  start_hour = rng.below(24)
  percent = [100, 101, 150, 333, 10_000][rng.below(5)]
  Evening { start_hour, end_hour: start_hour + 1 + rng.below(24 - start_hour), percent }
}

// Half of these are a whole number of steps, which the gap between two outages often equals. The
// rest are a minute more.
fn drawn_min_on(edit rng: random.Rng, step: Int) -> Int {
  drawn_minutes(edit rng, step, 420) + rng.below(2)
}

// A small town, with its lists in no order. Ties are wanted, so it has few different numbers, and
// half of the towns keep to whole hours. In a third, the areas start out alike, so names decide.
pub fn drawn_request(edit rng: random.Rng) -> Request {
  step = [60, 60, 15, 1][rng.below(4)]
  is_even = rng.below(3) == 0
  feeder_names = drawn_names(edit rng)
  area_names = drawn_names(edit rng)
  var feeders = List<FeederRow>(), areas = List<AreaRow>(), protected_sites = List<SiteRow>()
  for at, name in feeder_names[..1 + rng.below(9)] {
    parent = rng.below(at + 1)
    feeders.push(FeederRow {
      name,
      fed_from: if parent == at { none } else { feeder_names[parent] },
    })

    if rng.below(8) == 0 {
      protected_sites.push(SiteRow { name: "Clinic", feeder: name })
    }

    for _ in 0..if is_even { 1 } else { rng.below(3) } {
      load_kw = if is_even { 10 } else { rng.below(5) * 10 }
      limit_watts = [400, 400, 400, 1, 1000, 1200][rng.below(6)]
      meters = Meters { households: rng.below(load_kw + 1), usual_watts: 1000, limit_watts }
      areas.push(AreaRow {
        name: area_names[areas.size],
        feeder: name,
        load_kw,
        meters: if rng.below(3) == 0 { meters } else { none },
        min_on_minutes: if rng.below(4) == 0 { drawn_min_on(edit rng, step) } else { none },
      })
    }
  }

  // Half of the history is in its last hours, where it overlaps and leaves areas owed time on.
  var history = List<HistoryRow>(), now = 4 * day + drawn_minutes(edit rng, step, day)
  for area in areas {
    for _ in 0..if is_even { 0 } else { rng.below(4) } {
      end = now - drawn_minutes(edit rng, step, if rng.below(2) == 0 { 480 } else { 3 * day })
      history.push(HistoryRow {
        area: area.name,
        start: Time { minute: end - step - drawn_minutes(edit rng, step, 300) },
        end: Time { minute: end },
        supply: if area.meters is not none and rng.below(2) == 0 { :limited } else { :off },
      })
    }
  }

  var periods = List<PeriodRow>()
  for _ in 0..rng.below(9) {
    start = now + drawn_minutes(edit rng, step, [60, 180, 180, 2 * day][rng.below(4)])
    now = start + step + drawn_minutes(edit rng, step, 240)
    reduction_kw = rng.below(1 + areas.sum(area => area.load_kw) / (1 + rng.below(4)))
    periods.push(PeriodRow {
      start: Time { minute: start },
      end: Time { minute: now },
      reduction_kw,
    })
  }

  var town = Request {
    min_on_minutes: drawn_min_on(edit rng, step),
    recent_days: [1, 1, 2, 3, 30][rng.below(5)],
    evening: drawn_evening(edit rng),
    feeders,
    areas,
    protected_sites,
    history,
    periods,
  }

  shuffle_lists(edit rng, edit town)
  town
}

// A town where every trunk may be opened, and where uneven loads often overshoot an order by far.
pub fn drawn_uneven_request(edit rng: random.Rng) -> Request {
  var town = Request { ..drawn_request(edit rng), min_on_minutes: 0, protected_sites: [] }
  for edit area in town.areas {
    area.load_kw += rng.below([10, 100, 300][rng.below(3)])
    area.min_on_minutes = none
  }

  load_kw = town.areas.sum(area => area.load_kw)
  for edit period in town.periods { period.reduction_kw = rng.below(1 + load_kw) }
  town
}

// Some days have few different percents, for ties and for hours with no load. In others, meters
// always save something.
fn drawn_day(edit rng: random.Rng) -> DayPercents {
  kind = rng.below(3)
  List<LoadPercent>.filled_by(24, _ => match kind {
    0 => [0, 50, 50, 100, 100, 100][rng.below(6)]
    1 => 60 + rng.below(41)
    else => rng.below(101)
  })
}

// A town where most areas have profiles. It starts on any day, and its last period may be long.
pub fn drawn_hourly_request(edit rng: random.Rng) -> Request {
  var town = if rng.below(2) == 0 {
    drawn_uneven_request(edit rng)
  } else {
    drawn_request(edit rng)
  }

  for name in drawn_names(edit rng)[..1 + rng.below(3)] {
    weekend: DayPercents? = if rng.below(3) == 0 { none } else { drawn_day(edit rng) }
    town.profiles.push(ProfileRow { name, weekday: drawn_day(edit rng), weekend })
  }

  for edit area in town.areas {
    if rng.below(5) > 0 {
      area.profile = town.profiles[rng.below(town.profiles.size)].name
    }
  }

  town.periods.sort_by(period => period.start.minute)
  if rng.below(8) == 0 and not town.periods.is_empty() {
    town.periods[town.periods.size - 1].end.minute += rng.below(9 * day)
  }

  later = rng.below(1_000_000) * day
  for edit row in town.history {
    row.end.minute += later
    row.start.minute += later
  }

  for edit period in town.periods {
    period.end.minute += later
    period.start.minute += later
    period.reduction_kw /= 1 + rng.below(3)
  }

  shuffle_lists(edit rng, edit town)
  town
}

// Any of those towns, with a wait that often reaches into the next period. Some areas need no time
// on, and so can go off again during it.
pub fn drawn_waiting_request(edit rng: random.Rng) -> Request {
  var town = match rng.below(3) {
    0 => drawn_request(edit rng)
    1 => drawn_uneven_request(edit rng)
    else => drawn_hourly_request(edit rng)
  }

  town.restore_minutes = [1, 15, 60, 120, 240, 1 + rng.below(240)][rng.below(6)]
  for edit area in town.areas {
    if rng.below(4) == 0 { area.min_on_minutes = rng.below(2) }
  }

  town
}

// A town whose trunks have had no outages, so that they're picked early. Then a large mill is
// picked, which often lets them off again.
pub fn drawn_mill_request(edit rng: random.Rng) -> Request {
  var town = Request {
    ..drawn_request(edit rng),
    feeders: [],
    areas: [],
    protected_sites: [],
    history: [],
  }

  trunks = 1 + rng.below(3)
  feeder_names = drawn_names(edit rng)
  for at, name in feeder_names[..6 + rng.below(9)] {
    parent = rng.below(if rng.below(4) == 0 { at + 1 } else { trunks + 1 })
    fed_from: Name? = if at < trunks or parent == trunks or parent == at {
      none
    } else {
      feeder_names[parent]
    }

    town.feeders.push(FeederRow { name, fed_from })
    if rng.below(30) == 0 {
      town.protected_sites.push(SiteRow { name: "Clinic", feeder: name })
    }

    for _ in 0..[0, 1, 1, 1, 1, 2][rng.below(6)] {
      area: Name = "Area {town.areas.size}"
      load_kw = rng.below(if at < trunks { 15 } else { 6 }) * 10
      meters = Meters { households: rng.below(load_kw + 1), usual_watts: 1000, limit_watts: 400 }
      town.areas.push(AreaRow {
        name: area,
        feeder: name,
        load_kw,
        meters: if rng.below(6) == 0 { meters } else { none },
      })

      if at >= trunks {
        start = Time { minute: rng.below(4) * day }
        town.history.push(HistoryRow {
          area,
          start,
          end: Time { minute: start.minute + 30 + rng.below(4) * 30 },
        })
      }
    }
  }

  load_kw = town.areas.sum(area => area.load_kw)
  for edit period in town.periods { period.reduction_kw = 1000 + rng.below(1 + load_kw) }
  town.feeders.push(FeederRow { name: "Mill" })
  town.areas.push(AreaRow { name: "Mill", feeder: "Mill", load_kw: 1000, min_on_minutes: 0 })
  town.history.push(HistoryRow {
    area: "Mill",
    start: Time { minute: 4 * day - 120 },
    end: Time { minute: 4 * day },
  })

  town
}

pub fn shuffle_lists(edit rng: random.Rng, edit town: Request) {
  rng.shuffle(edit town.feeders)
  rng.shuffle(edit town.areas)
  rng.shuffle(edit town.protected_sites)
  rng.shuffle(edit town.history)
  rng.shuffle(edit town.periods)
  rng.shuffle(edit town.profiles)
}
