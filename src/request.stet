// What a town supplies, with everything named as the town names it, and the checks that turn it
// into a Town.
part request/feeders, request/problems, request/terms

import json { Json }
import ./burden { Cut, Evening, Spell }
import ./clock { Span, Time }
import ./metering { Meters }
import ./names { Name, first_lookalikes, spelled_out }
import ./network { Area, Feeder, Kilowatts, Network, Site, Variation }
import ./profile { DayPercents, Profile }
import ./town { Period, RecentDays, RestoreMinutes, Town, is_history }

// The protected sites and the history have no defaults, so that neither is left out by accident.
pub data Request {
  min_on_minutes: Size,
  recent_days: RecentDays = 30,
  evening: Evening = Evening {},
  feeders: List<FeederRow>,
  areas: List<AreaRow>,
  protected_sites: List<SiteRow>,
  history: List<HistoryRow>,
  periods: List<PeriodRow>,
  profiles: List<ProfileRow> = [],
  restore_minutes: RestoreMinutes = 0,
}

pub Request is Json

pub data FeederRow { name: Name, fed_from: Name? = none }

pub data AreaRow {
  name: Name,
  feeder: Name,
  load_kw: Kilowatts,
  meters: Meters? = none,
  min_on_minutes: Size? = none,
  profile: Name? = none,
}

// Without `weekend`, `weekday` serves every day.
pub data ProfileRow { name: Name, weekday: DayPercents, weekend: DayPercents? = none }

pub data SiteRow { name: Name, feeder: Name }

pub data HistoryRow { area: Name, start: Time, end: Time, supply: Cut = :off }
  where start.minute < end.minute, "must start before it ends"

pub data PeriodRow { start: Time, end: Time, reduction_kw: Kilowatts }
  where start.minute < end.minute, "must start before it ends"

// Everything is sorted on the way in, so the order of the town's lists never decides a turn.
pub fn Request.to_town(self) -> Town fails Problem {
  claim if succeeds { keeps_feeders(@feeders, result.network.feeders) }
  claim if succeeds {
    keeps_sites(@protected_sites, result.network.protected_sites, result.network.feeders)
  }

  claim if succeeds { @keeps_areas(result.network.areas, result.network.feeders) }
  claim if succeeds {
    keeps_history(@history, result.history, result.network.areas.map(area => area.name))
  }

  claim if succeeds { keeps_periods(@periods, result.periods) }
  claim if succeeds {
    result.evening == @evening and result.recent_days == @recent_days
  }

  claim if succeeds { result.restore_minutes == @restore_minutes }

  feeders = feeders_from_the_top(@feeders)
  var positions = Map<Text, Size>()
  for at, feeder in feeders {
    invariant every name, position in positions { is_named(feeders, position, name) }

    positions[feeder.name] = at
  }

  var protected_sites = List<Site>()
  for SiteRow { name, feeder } in @protected_sites {
    protected_sites.push(Site { name, feeder: position_of(positions, feeder, name) })
  }

  profiles = profiles_by_name(@profiles)
  area_rows = @areas.sorted_by(row => row.name[..])
  var areas = List<Area>()
  for done, row in area_rows {
    invariant areas.size == done and is_in_order_of_name(areas)
    invariant every at, area in areas { @describes(area_rows[at], area, feeders) }

    if areas.last()?.name == row.name { fail Problem.repeated_area(row.name) }
    areas.push(row.to_area(position_of(positions, row.feeder, row.name), @min_on_minutes, profiles))
  }

  prove @keeps_areas(areas, feeders)
  refuse_lookalikes(feeders, areas)
  periods = periods_in_order(@periods)
  refuse_late_waits(periods, @restore_minutes)
  Town {
    network: Network { feeders, areas, protected_sites },
    evening: @evening,
    recent_days: @recent_days,
    history: history_by_area(@history, area_rows, periods, @restore_minutes),
    periods,
    restore_minutes: @restore_minutes,
  }
}

// An order to open one feeder mustn't read as an order to open another, which may feed a hospital.
fn refuse_lookalikes(feeders: [Feeder], areas: [Area]) {
  if first_lookalikes(feeders.map(feeder => feeder.name)) is some((one, other)) {
    fail Problem.feeders_look_alike(one, other)
  }

  if first_lookalikes(areas.map(area => area.name)) is some((one, other)) {
    fail Problem.areas_look_alike(one, other)
  }
}

fn position_of(positions: Map<Text, Size>, feeder: Str, user: Str) -> Size {
  positions.get(feeder) else fail Problem.unknown_feeder(feeder, user)
}

fn profiles_by_name(rows: [ProfileRow]) -> Map<Text, Profile> {
  claim if succeeds {
    every name, profile in result {
      any row in rows { row.name == name and row.describes(profile) }
    }
  }

  var profiles = Map<Text, Profile>()
  for ProfileRow { name, weekday, weekend } in rows {
    if profiles.has(name) { fail Problem.repeated_profile(name) }
    profiles[name] = Profile { weekday, weekend: weekend else weekday }
  }

  if first_lookalikes(profiles.keys()) is some((one, other)) {
    fail Problem.profiles_look_alike(one, other)
  }

  profiles
}

fn AreaRow.variation(self, profiles: Map<Text, Profile>) -> Frozen<Variation>? {
  name = try @profile
  profile = profiles.get(name) else fail Problem.unknown_profile(name, @name)
  Frozen.of(Variation { profile, meters: @meters })
}

fn AreaRow.to_area(self, feeder: Size, usual_min_on: Size, profiles: Map<Text, Profile>) -> Area {
  if @meters is some(meters) and not meters.fit_in(@load_kw) {
    fail Problem.meters_exceed_load(@name)
  }

  Area {
    name: @name,
    feeder,
    load_kw: @load_kw,
    meter_kw: @meters?.saved_kw() else 0,
    min_on_minutes: @min_on_minutes else usual_min_on,
    variation: @variation(profiles),
  }
}

fn periods_in_order(rows: [PeriodRow]) -> List<Period> {
  claim if succeeds { keeps_periods(rows, result) }

  sorted = rows.sorted_by(row => row.start.minute)
  var periods = List<Period>()
  for done, row in sorted {
    invariant periods.size == done and every at, period in periods { sorted[at].describes(period) }

    span = Span { start: row.start.minute, end: row.end.minute }
    if periods.last() is some(last) and span.start < last.span.end {
      fail Problem.periods_overlap(last.span, span)
    }

    periods.push(Period { span, reduction_kw: row.reduction_kw })
  }

  periods
}

fn refuse_late_waits(periods: [Period], restore_minutes: RestoreMinutes) {
  for Period { span, .. } in periods {
    if span.end + restore_minutes >= clock.minutes_in_calendar { fail Problem.wait_too_late(span) }
  }
}

fn history_by_area(
  rows: [HistoryRow],
  areas: [AreaRow],
  periods: [Period],
  restore_minutes: RestoreMinutes,
) -> List<List<Spell>> {
  claim if succeeds { keeps_history(rows, result, areas.map(area => area.name)) }

  spec names = areas.map(area => area.name)
  var positions = Map<Text, Size>()
  for at, area in areas {
    invariant every name, position in positions {
      position < areas.size and names[position] == name
    }

    positions[area.name] = at
  }

  var history = List.filled(areas.size, List<Spell>())
  for done, row in rows {
    invariant keeps_history(rows[..done], history, names)

    at = positions.get(row.area) else fail Problem.unknown_area(row.area)
    span = Span { start: row.start.minute, end: row.end.minute }
    if row.supply == :limited and areas[at].meters is none {
      fail Problem.limited_without_meters(row.area)
    }

    spell = Spell { span, cut: row.supply }
    if periods.first() is some(first) and not is_history(spell, first.span.start, restore_minutes) {
      fail Problem.history_too_late(row.area, span)
    }

    history[at].push(spell)
  }

  history
}
