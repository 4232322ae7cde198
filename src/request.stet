// What a town supplies, with everything named as the town names it, and the checks that turn it
// into a Town.
import json { Json }
import ./burden { Cut, Evening, Spell }
import ./clock { Span, Time }
import ./lookalikes { is_visible, spelled_out }
import ./metering { Meters }
import ./network { Area, Feeder, Kilowatts, Network, Site, Variation }
import ./profile { DayPercents, Profile }
import ./town { Period, RecentDays, RestoreMinutes, Town, is_history }

// A line break in a name could pass for a line of the rota.
pub type Name = Text
  where it.chars.any(c => is_visible(c)), "can't be blank",
    not it.chars.any(c => c.is_unsafe_to_print()), "can't have control characters"

// The protected sites and the history have no defaults, so that neither is left out by accident.
pub data Request {
  min_on_minutes: Size,
  recent_days: RecentDays = 30,
  evening: Evening = Evening {},
  feeders: List<FeederRow>,
  areas: List<AreaRow>,
  protected_sites: List<SiteRow>,
  history: List<HistoryRow>,
  periods: List<PeriodRow>,
  profiles: List<ProfileRow> = [],
  restore_minutes: RestoreMinutes = 0,
}

pub Request is Json

pub data FeederRow { name: Name, fed_from: Name? = none }

pub data AreaRow {
  name: Name,
  feeder: Name,
  load_kw: Kilowatts,
  meters: Meters? = none,
  min_on_minutes: Size? = none,
  profile: Name? = none,
}

// Without `weekend`, `weekday` serves every day.
pub data ProfileRow { name: Name, weekday: DayPercents, weekend: DayPercents? = none }

pub data SiteRow { name: Name, feeder: Name }

pub data HistoryRow { area: Name, start: Time, end: Time, supply: Cut = :off }
  where start.minute < end.minute, "must start before it ends"

pub data PeriodRow { start: Time, end: Time, reduction_kw: Kilowatts }
  where start.minute < end.minute, "must start before it ends"

pub type Problem =
  | repeated_feeder(name: Text)
  | repeated_area(name: Text)
  | feeders_look_alike(Text, Text)
  | areas_look_alike(Text, Text)
  | unknown_feeder(name: Text, user: Text)
  | unknown_area(name: Text)
  | feeder_loop(name: Text)
  | meters_exceed_load(area: Text)
  | limited_without_meters(area: Text)
  | periods_overlap(Span, Span)
  | history_too_late(area: Text, Span)
  | repeated_profile(name: Text)
  | profiles_look_alike(Text, Text)
  | unknown_profile(name: Text, area: Text)
  | wait_too_late(Span)

Problem is Shown {
  fn text(self) -> Text {
    match self {
      :repeated_feeder(name) => "two feeders are named \"{name}\""
      :repeated_area(name) => "two areas are named \"{name}\""
      :feeders_look_alike(one, other) => look_alike_text("feeders", one, other) + " in the rota"
      :areas_look_alike(one, other) => look_alike_text("areas", one, other) + " in the rota"
      :unknown_feeder(name, user) => "\"{user}\" is fed from \"{name}\", which isn't a feeder"
      :unknown_area(name) => "the history names \"{name}\", which isn't an area"
      :feeder_loop(name) => "feeder \"{name}\" is in a loop, or fed from one"
      :meters_exceed_load(area) => "the metered households of \"{area}\" draw more than its load"
      :limited_without_meters(area) => "the history has \"{area}\" limited, but it has no meters"
      :periods_overlap(first, second) => "the periods {first} and {second} overlap"
      :history_too_late(area, span) =>
        "the history of \"{area}\" has {span}, which ends after the first period starts"
      :repeated_profile(name) => "two profiles are named \"{name}\""
      :profiles_look_alike(one, other) => look_alike_text("profiles", one, other)
      :unknown_profile(name, area) => "\"{area}\" names \"{name}\", which isn't a profile"
      :wait_too_late(span) =>
        "with restore_minutes, the period {span} would end later than 9999-12-31 23:59"
    }
  }
}

fn look_alike_text(things: Str, one: Str, other: Str) -> Text {
  "the {things} \"{spelled_out(one)}\" and \"{spelled_out(other)}\" would look alike"
}

// The feeders are those of the rows, each once, and each is fed from the one that its row names.
pub spec fn keeps_feeders(rows: [FeederRow], feeders: [Feeder]) -> Bool {
  none_added = every feeder in feeders { is_as_listed(rows, feeders, feeder) }
  none_lost = every row in rows {
    any feeder in feeders { feeder.name == row.name }
  }

  none_added and none_lost and rows_differ(rows) and feeders_differ(feeders)
}

pub spec fn is_as_listed(rows: [FeederRow], feeders: [Feeder], feeder: Feeder) -> Bool {
  parent = feeder.parent
    else return any row in rows { row.name == feeder.name and row.fed_from is none }
  parent < feeders.size and is_fed_from(rows, feeder.name, feeders[parent].name)
}

pub spec fn is_fed_from(rows: [FeederRow], name: Str, parent: Str) -> Bool {
  any row in rows { row.name == name and row.fed_from == parent }
}

pub spec fn rows_differ(rows: [FeederRow]) -> Bool {
  every at in 0..rows.size {
    every other in 0..at { rows[other].name != rows[at].name }
  }
}

pub spec fn feeders_differ(feeders: [Feeder]) -> Bool {
  every at in 0..feeders.size {
    every other in 0..at { feeders[other].name != feeders[at].name }
  }
}

pub spec fn is_named(feeders: [Feeder], at: Int, name: Str) -> Bool {
  0 <= at < feeders.size and feeders[at].name == name
}

// Every protected site is kept, on the feeder that it names, and none is added.
pub spec fn keeps_sites(rows: [SiteRow], sites: [Site], feeders: [Feeder]) -> Bool {
  sites.size == rows.size and every at, row in rows {
    sites[at].name == row.name and is_named(feeders, sites[at].feeder, row.feeder)
  }
}

// The areas are those of the rows, each once, and in order of name.
pub spec fn Request.keeps_areas(self, areas: [Area], feeders: [Feeder]) -> Bool {
  none_added = every area in areas {
    any row in @areas { @describes(row, area, feeders) }
  }

  none_lost = every row in @areas {
    any area in areas { @describes(row, area, feeders) }
  }

  none_added and none_lost and areas.size == @areas.size and is_in_order_of_name(areas)
}

pub spec fn Request.describes(self, row: AreaRow, area: Area, feeders: [Feeder]) -> Bool {
  area.name == row.name
    and is_named(feeders, area.feeder, row.feeder)
    and area.load_kw == row.load_kw
    and area.meter_kw == (row.meters?.saved_kw() else 0)
    and area.min_on_minutes == (row.min_on_minutes else @min_on_minutes)
    and keeps_profile(@profiles, row, area.variation)
}

// An area varies just if its row names a profile, and then by that profile and its own meters.
pub spec fn keeps_profile(
  rows: [ProfileRow],
  area: AreaRow,
  variation: Frozen<Variation>?,
) -> Bool {
  varying = variation else return area.profile is none
  varying.meters == area.meters
    and any row in rows { area.profile == row.name and row.describes(varying.profile) }
}

pub spec fn ProfileRow.describes(self, profile: Profile) -> Bool {
  profile.weekday == @weekday and profile.weekend == (@weekend else @weekday)
}

pub spec fn is_in_order_of_name(areas: [Area]) -> Bool {
  every at in 0..areas.size {
    every other in 0..at { areas[other].name < areas[at].name }
  }
}

// Each area has exactly the spells that the rows give for its name, and no row is left over.
pub spec fn keeps_history(rows: [HistoryRow], history: [List<Spell>], areas: [Text]) -> Bool {
  if history.size != areas.size { return false }
  none_added = every at, spells in history {
    every spell in spells {
      any row in rows { row.area == areas[at] and row.describes(spell) }
    }
  }

  none_lost = every row in rows {
    any at, spells in history {
      row.area == areas[at] and any spell in spells { row.describes(spell) }
    }
  }

  none_added and none_lost
}

pub spec fn HistoryRow.describes(self, spell: Spell) -> Bool {
  spell.span.start == @start.minute and spell.span.end == @end.minute and spell.cut == @supply
}

// The periods are those of the rows, with their times and their orders.
pub spec fn keeps_periods(rows: [PeriodRow], periods: [Period]) -> Bool {
  none_added = every period in periods {
    any row in rows { row.describes(period) }
  }

  none_lost = every row in rows {
    any period in periods { row.describes(period) }
  }

  none_added and none_lost and periods.size == rows.size
}

pub spec fn PeriodRow.describes(self, period: Period) -> Bool {
  period.span.start == @start.minute
    and period.span.end == @end.minute
    and period.reduction_kw == @reduction_kw
}

// Everything is sorted on the way in, so the order of the town's lists never decides a turn.
pub fn Request.to_town(self) -> Town fails Problem {
  claim if succeeds { keeps_feeders(@feeders, result.network.feeders) }
  claim if succeeds {
    keeps_sites(@protected_sites, result.network.protected_sites, result.network.feeders)
  }

  claim if succeeds { @keeps_areas(result.network.areas, result.network.feeders) }
  claim if succeeds {
    keeps_history(@history, result.history, result.network.areas.map(area => area.name))
  }

  claim if succeeds { keeps_periods(@periods, result.periods) }
  claim if succeeds {
    result.evening == @evening and result.recent_days == @recent_days
  }

  claim if succeeds { result.restore_minutes == @restore_minutes }

  feeders = feeders_from_the_top(@feeders)
  var positions = Map<Text, Size>()
  for at, feeder in feeders {
    invariant every name, position in positions { is_named(feeders, position, name) }

    positions[feeder.name] = at
  }

  var protected_sites = List<Site>()
  for SiteRow { name, feeder } in @protected_sites {
    protected_sites.push(Site { name, feeder: position_of(positions, feeder, name) })
  }

  profiles = profiles_by_name(@profiles)
  area_rows = @areas.sorted_by(row => row.name[..])
  var areas = List<Area>()
  for done, row in area_rows {
    invariant areas.size == done and is_in_order_of_name(areas)
    invariant every at, area in areas { @describes(area_rows[at], area, feeders) }

    if areas.last()?.name == row.name { fail Problem.repeated_area(row.name) }
    areas.push(row.to_area(position_of(positions, row.feeder, row.name), @min_on_minutes, profiles))
  }

  prove @keeps_areas(areas, feeders)
  refuse_lookalikes(feeders, areas)
  periods = periods_in_order(@periods)
  refuse_late_waits(periods, @restore_minutes)
  Town {
    network: Network { feeders, areas, protected_sites },
    evening: @evening,
    recent_days: @recent_days,
    history: history_by_area(@history, area_rows, periods, @restore_minutes),
    periods,
    restore_minutes: @restore_minutes,
  }
}

// An order to open one feeder mustn't read as an order to open another, which may feed a hospital.
fn refuse_lookalikes(feeders: [Feeder], areas: [Area]) {
  if lookalikes.first_pair(feeders.map(feeder => feeder.name)) is some((one, other)) {
    fail Problem.feeders_look_alike(one, other)
  }

  if lookalikes.first_pair(areas.map(area => area.name)) is some((one, other)) {
    fail Problem.areas_look_alike(one, other)
  }
}

fn position_of(positions: Map<Text, Size>, feeder: Str, user: Str) -> Size {
  positions.get(feeder) else fail Problem.unknown_feeder(feeder, user)
}

// Lists the tree a level at a time, with each feeder's children in order of name.
fn feeders_from_the_top(rows: [FeederRow]) -> List<Feeder> {
  claim if succeeds { keeps_feeders(rows, result) }
  claim never panics
  claim terminates

  var children = Map<Text, List<Text>>()
  for done, row in rows {
    invariant rows_differ(rows[..done])
    invariant every earlier in rows[..done] { children.has(earlier.name) }
    invariant every _, names in children { names.is_empty() }

    if children.has(row.name) { fail Problem.repeated_feeder(row.name) }
    children[row.name] = []
  }

  var feeders = List<Feeder>()
  sorted = rows.sorted_by(row => row.name[..])
  prove rows_differ(sorted)
  for done, row in sorted {
    // The rows' names differ, so no name is put in a list twice.
    invariant feeders_differ(feeders)
    invariant every feeder in feeders {
      any earlier in sorted[..done] { earlier.name == feeder.name }
    }

    invariant every _, names in children {
      every name in names {
        any earlier in sorted[..done] { earlier.name == name }
      }
    }

    invariant every _, names in children { names_differ(names) }

    // Each name is put where its row says.
    invariant every listed in rows { children.has(listed.name) }
    invariant every upper, names in children {
      every name in names { is_fed_from(rows, name, upper) }
    }

    invariant every feeder in feeders {
      feeder.parent is none and is_as_listed(rows, feeders, feeder)
    }

    if row.fed_from is some(parent) {
      edit siblings = children.get(parent) else fail Problem.unknown_feeder(parent, row.name)
      siblings.push(row.name)
    } else {
      feeders.push(Feeder { name: row.name, parent: none })
    }
  }

  var parent: Size = 0
  while parent < feeders.size {
    decreases children.size
    invariant parent <= feeders.size

    // A feeder leaves `children` when its own are listed, so none is reached twice.
    invariant every at in parent..feeders.size { children.has(feeders[at].name) }
    invariant every _, below in children { names_differ(below) }
    invariant every feeder in feeders {
      if feeder.parent is some(upper) { upper < parent }
    }

    invariant every upper, below in children {
      every name in below { is_fed_from(rows, name, upper) }
    }

    invariant every feeder in feeders { is_as_listed(rows, feeders, feeder) }

    // No feeder is lost: one that's never reached is still in `children` at the end.
    invariant every row in rows {
      children.has(row.name) or any feeder in feeders { feeder.name == row.name }
    }

    invariant every at in 0..parent { not children.has(feeders[at].name) }
    invariant feeders_differ(feeders)

    names = children.swap_remove(feeders[parent].name) else panic("a feeder is reached only once")
    spec before = feeders
    prove every name in names {
      every feeder in feeders { feeder.name != name }
    }

    prove every name in names { children.has(name) }
    for done, name in names {
      invariant feeders.size == before.size + done
      invariant every at, feeder in before { feeders[at] == feeder }
      invariant every at in before.size..feeders.size {
        feeders[at].name == names[at - before.size] and feeders[at].parent == parent
      }

      feeders.push(Feeder { name, parent })
    }

    parent += 1
  }

  if children.keys().min() is some(unreached) { fail Problem.feeder_loop(unreached) }
  feeders
}

fn profiles_by_name(rows: [ProfileRow]) -> Map<Text, Profile> {
  claim if succeeds {
    every name, profile in result {
      any row in rows { row.name == name and row.describes(profile) }
    }
  }

  var profiles = Map<Text, Profile>()
  for ProfileRow { name, weekday, weekend } in rows {
    if profiles.has(name) { fail Problem.repeated_profile(name) }
    profiles[name] = Profile { weekday, weekend: weekend else weekday }
  }

  if lookalikes.first_pair(profiles.keys()) is some((one, other)) {
    fail Problem.profiles_look_alike(one, other)
  }

  profiles
}

fn AreaRow.variation(self, profiles: Map<Text, Profile>) -> Frozen<Variation>? {
  name = try @profile
  profile = profiles.get(name) else fail Problem.unknown_profile(name, @name)
  Frozen.of(Variation { profile, meters: @meters })
}

fn AreaRow.to_area(self, feeder: Size, usual_min_on: Size, profiles: Map<Text, Profile>) -> Area {
  if @meters is some(meters) and not meters.fit_in(@load_kw) {
    fail Problem.meters_exceed_load(@name)
  }

  Area {
    name: @name,
    feeder,
    load_kw: @load_kw,
    meter_kw: @meters?.saved_kw() else 0,
    min_on_minutes: @min_on_minutes else usual_min_on,
    variation: @variation(profiles),
  }
}

fn periods_in_order(rows: [PeriodRow]) -> List<Period> {
  claim if succeeds { keeps_periods(rows, result) }

  sorted = rows.sorted_by(row => row.start.minute)
  var periods = List<Period>()
  for done, row in sorted {
    invariant periods.size == done and every at, period in periods { sorted[at].describes(period) }

    span = Span { start: row.start.minute, end: row.end.minute }
    if periods.last() is some(last) and span.start < last.span.end {
      fail Problem.periods_overlap(last.span, span)
    }

    periods.push(Period { span, reduction_kw: row.reduction_kw })
  }

  periods
}

fn refuse_late_waits(periods: [Period], restore_minutes: RestoreMinutes) {
  for Period { span, .. } in periods {
    if span.end + restore_minutes >= clock.minutes_in_calendar { fail Problem.wait_too_late(span) }
  }
}

fn history_by_area(
  rows: [HistoryRow],
  areas: [AreaRow],
  periods: [Period],
  restore_minutes: RestoreMinutes,
) -> List<List<Spell>> {
  claim if succeeds { keeps_history(rows, result, areas.map(area => area.name)) }

  spec names = areas.map(area => area.name)
  var positions = Map<Text, Size>()
  for at, area in areas {
    invariant every name, position in positions {
      position < areas.size and names[position] == name
    }

    positions[area.name] = at
  }

  var history = List.filled(areas.size, List<Spell>())
  for done, row in rows {
    invariant keeps_history(rows[..done], history, names)

    at = positions.get(row.area) else fail Problem.unknown_area(row.area)
    span = Span { start: row.start.minute, end: row.end.minute }
    if row.supply == :limited and areas[at].meters is none {
      fail Problem.limited_without_meters(row.area)
    }

    spell = Spell { span, cut: row.supply }
    if periods.first() is some(first) and not is_history(spell, first.span.start, restore_minutes) {
      fail Problem.history_too_late(row.area, span)
    }

    history[at].push(spell)
  }

  history
}

spec fn names_differ(names: [Text]) -> Bool {
  every at in 0..names.size {
    every other in 0..at { names[other] != names[at] }
  }
}
