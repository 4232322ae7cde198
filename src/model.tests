// Compares whole rotas with a slow, plain model. The model works on the town's own names, counts
// burdens a minute at a time, and calls none of the library's code.
import random
import time
import ./burden { Cut, Evening }
import ./clock { Time }
import ./helpers/printed
import ./metering { Meters }
import ./profile { DayPercents, LoadPercent }
import ./report
import ./request { AreaRow, FeederRow, HistoryRow, Name, PeriodRow, ProfileRow, Request, SiteRow }
import ./rota

const day = 24 * 60

// Feeders and areas both draw from these, so the two can share a name. Some differ only in their
// case, and some begin others.
const names: List<Name> = [
  "A", "a", "B", "b", "Ab", "A b", "A 1", "A 10", "A 2",
  "1", "10", "9", "Zoo", "zoo", "Éland", "Eland", "eMba", "Ṱhoho",
]

fn drawn_names(edit rng: random.Rng) -> List<Name> {
  var unused = copy names
  rng.shuffle(edit unused)
  unused
}

// A multiple of `step` that's less than `limit`.
fn drawn_minutes(edit rng: random.Rng, step: Int, limit: Int) -> Int {
  rng.below(limit / step) * step
}

fn drawn_evening(edit rng: random.Rng) -> Evening {
  if rng.below(4) == 0 { return Evening {} }
  start_hour = rng.below(24)
  percent = [100, 101, 150, 333, 10_000][rng.below(5)]
  Evening { start_hour, end_hour: start_hour + 1 + rng.below(24 - start_hour), percent }
}

// Half of these are a whole number of steps, which the gap between two outages often equals. The
// rest are a minute more.
fn drawn_min_on(edit rng: random.Rng, step: Int) -> Int {
  drawn_minutes(edit rng, step, 420) + rng.below(2)
}

// A small town, with its lists in no order. Ties are wanted, so it has few different numbers, and
// half of the towns keep to whole hours. In a third, the areas start out alike, so names decide.
fn drawn_request(edit rng: random.Rng) -> Request {
  step = [60, 60, 15, 1][rng.below(4)]
  is_even = rng.below(3) == 0
  feeder_names = drawn_names(edit rng)
  area_names = drawn_names(edit rng)
  var feeders = List<FeederRow>(), areas = List<AreaRow>(), protected_sites = List<SiteRow>()
  for at, name in feeder_names[..1 + rng.below(9)] {
    parent = rng.below(at + 1)
    feeders.push(FeederRow {
      name,
      fed_from: if parent == at { none } else { feeder_names[parent] },
    })

    if rng.below(8) == 0 {
      protected_sites.push(SiteRow { name: "Clinic", feeder: name })
    }

    for _ in 0..if is_even { 1 } else { rng.below(3) } {
      load_kw = if is_even { 10 } else { rng.below(5) * 10 }
      limit_watts = [400, 400, 400, 1, 1000, 1200][rng.below(6)]
      meters = Meters { households: rng.below(load_kw + 1), usual_watts: 1000, limit_watts }
      areas.push(AreaRow {
        name: area_names[areas.size],
        feeder: name,
        load_kw,
        meters: if rng.below(3) == 0 { meters } else { none },
        min_on_minutes: if rng.below(4) == 0 { drawn_min_on(edit rng, step) } else { none },
      })
    }
  }

  // Half of the history is in its last hours, where it overlaps and leaves areas owed time on.
  var history = List<HistoryRow>(), now = 4 * day + drawn_minutes(edit rng, step, day)
  for area in areas {
    for _ in 0..if is_even { 0 } else { rng.below(4) } {
      end = now - drawn_minutes(edit rng, step, if rng.below(2) == 0 { 480 } else { 3 * day })
      history.push(HistoryRow {
        area: area.name,
        start: Time { minute: end - step - drawn_minutes(edit rng, step, 300) },
        end: Time { minute: end },
        supply: if area.meters is not none and rng.below(2) == 0 { :limited } else { :off },
      })
    }
  }

  var periods = List<PeriodRow>()
  for _ in 0..rng.below(9) {
    start = now + drawn_minutes(edit rng, step, [60, 180, 180, 2 * day][rng.below(4)])
    now = start + step + drawn_minutes(edit rng, step, 240)
    reduction_kw = rng.below(1 + areas.sum(area => area.load_kw) / (1 + rng.below(4)))
    periods.push(PeriodRow {
      start: Time { minute: start },
      end: Time { minute: now },
      reduction_kw,
    })
  }

  var town = Request {
    min_on_minutes: drawn_min_on(edit rng, step),
    recent_days: [1, 1, 2, 3, 30][rng.below(5)],
    evening: drawn_evening(edit rng),
    feeders,
    areas,
    protected_sites,
    history,
    periods,
  }

  shuffle_lists(edit rng, edit town)
  town
}

// A town where every trunk may be opened, and where uneven loads often overshoot an order by far.
fn drawn_uneven_request(edit rng: random.Rng) -> Request {
  var town = Request { ..drawn_request(edit rng), min_on_minutes: 0, protected_sites: [] }
  for edit area in town.areas {
    area.load_kw += rng.below([10, 100, 300][rng.below(3)])
    area.min_on_minutes = none
  }

  load_kw = town.areas.sum(area => area.load_kw)
  for edit period in town.periods { period.reduction_kw = rng.below(1 + load_kw) }
  town
}

// Some days have few different percents, for ties and for hours with no load. In others, meters
// always save something.
fn drawn_day(edit rng: random.Rng) -> DayPercents {
  kind = rng.below(3)
  List<LoadPercent>.filled_by(24, _ => match kind {
    0 => [0, 50, 50, 100, 100, 100][rng.below(6)]
    1 => 60 + rng.below(41)
    else => rng.below(101)
  })
}

// A town where most areas have profiles. It starts on any day, and its last period may be long.
fn drawn_hourly_request(edit rng: random.Rng) -> Request {
  var town = if rng.below(2) == 0 {
    drawn_uneven_request(edit rng)
  } else {
    drawn_request(edit rng)
  }

  for name in drawn_names(edit rng)[..1 + rng.below(3)] {
    weekend: DayPercents? = if rng.below(3) == 0 { none } else { drawn_day(edit rng) }
    town.profiles.push(ProfileRow { name, weekday: drawn_day(edit rng), weekend })
  }

  for edit area in town.areas {
    if rng.below(5) > 0 {
      area.profile = town.profiles[rng.below(town.profiles.size)].name
    }
  }

  town.periods.sort_by(period => period.start.minute)
  if rng.below(8) == 0 and not town.periods.is_empty() {
    town.periods[town.periods.size - 1].end.minute += rng.below(9 * day)
  }

  later = rng.below(1_000_000) * day
  for edit row in town.history {
    row.end.minute += later
    row.start.minute += later
  }

  for edit period in town.periods {
    period.end.minute += later
    period.start.minute += later
    period.reduction_kw /= 1 + rng.below(3)
  }

  shuffle_lists(edit rng, edit town)
  town
}

// Any of those towns, with a wait that often reaches into the next period. Some areas need no time
// on, and so can go off again during it.
fn drawn_waiting_request(edit rng: random.Rng) -> Request {
  var town = match rng.below(3) {
    0 => drawn_request(edit rng)
    1 => drawn_uneven_request(edit rng)
    else => drawn_hourly_request(edit rng)
  }

  town.restore_minutes = [1, 15, 60, 120, 240, 1 + rng.below(240)][rng.below(6)]
  for edit area in town.areas {
    if rng.below(4) == 0 { area.min_on_minutes = rng.below(2) }
  }

  town
}

// A town whose trunks have had no outages, so that they're picked early. Then a large mill is
// picked, which often lets them off again.
fn drawn_mill_request(edit rng: random.Rng) -> Request {
  var town = Request {
    ..drawn_request(edit rng),
    feeders: [],
    areas: [],
    protected_sites: [],
    history: [],
  }

  trunks = 1 + rng.below(3)
  feeder_names = drawn_names(edit rng)
  for at, name in feeder_names[..6 + rng.below(9)] {
    parent = rng.below(if rng.below(4) == 0 { at + 1 } else { trunks + 1 })
    fed_from: Name? = if at < trunks or parent == trunks or parent == at {
      none
    } else {
      feeder_names[parent]
    }

    town.feeders.push(FeederRow { name, fed_from })
    if rng.below(30) == 0 {
      town.protected_sites.push(SiteRow { name: "Clinic", feeder: name })
    }

    for _ in 0..[0, 1, 1, 1, 1, 2][rng.below(6)] {
      area: Name = "Area {town.areas.size}"
      load_kw = rng.below(if at < trunks { 15 } else { 6 }) * 10
      meters = Meters { households: rng.below(load_kw + 1), usual_watts: 1000, limit_watts: 400 }
      town.areas.push(AreaRow {
        name: area,
        feeder: name,
        load_kw,
        meters: if rng.below(6) == 0 { meters } else { none },
      })

      if at >= trunks {
        start = Time { minute: rng.below(4) * day }
        town.history.push(HistoryRow {
          area,
          start,
          end: Time { minute: start.minute + 30 + rng.below(4) * 30 },
        })
      }
    }
  }

  load_kw = town.areas.sum(area => area.load_kw)
  for edit period in town.periods { period.reduction_kw = 1000 + rng.below(1 + load_kw) }
  town.feeders.push(FeederRow { name: "Mill" })
  town.areas.push(AreaRow { name: "Mill", feeder: "Mill", load_kw: 1000, min_on_minutes: 0 })
  town.history.push(HistoryRow {
    area: "Mill",
    start: Time { minute: 4 * day - 120 },
    end: Time { minute: 4 * day },
  })

  town
}

fn shuffle_lists(edit rng: random.Rng, edit town: Request) {
  rng.shuffle(edit town.feeders)
  rng.shuffle(edit town.areas)
  rng.shuffle(edit town.protected_sites)
  rng.shuffle(edit town.history)
  rng.shuffle(edit town.periods)
  rng.shuffle(edit town.profiles)
}

// The names of the feeders from the national grid down to this one.
fn path_to(town: Request, feeder: Str) -> List<Text> {
  row = town.feeders.first_where(row => row.name == feeder) else panic("it's a feeder")
  if row.fed_from is some(parent) { path_to(town, parent) + [row.name] } else { [row.name] }
}

fn is_off(town: Request, area: AreaRow, opened: [Text]) -> Bool {
  path_to(town, area.feeder).any(feeder => opened.has(feeder))
}

fn meter_kw(area: AreaRow) -> Int {
  meters = area.meters else return 0
  held_to = min(meters.usual_watts, meters.limit_watts)
  meters.households * (meters.usual_watts - held_to) / 1000
}

fn percent_at(town: Request, area: AreaRow, minute: Int) -> Int {
  row = town.profiles.first_where(row => area.profile == row.name) else return 100
  date = time.Date.from_day_number(minute / day - 719_528)
  hour = minute % day / 60
  if date.weekday() >= 6 and row.weekend is some(weekend) {
    weekend[hour]
  } else {
    row.weekday[hour]
  }
}

// The area as a town would give it, if it always drew this percent.
fn at_percent(area: AreaRow, percent: Int) -> AreaRow {
  var scaled = AreaRow {
    ..area,
    load_kw: area.load_kw * percent / 100,
    meters: none,
    profile: none,
  }

  if area.meters is some(meters) and meters.usual_watts * percent >= 100 {
    scaled.meters = Meters { ..meters, usual_watts: meters.usual_watts * percent / 100 }
  }

  scaled
}

fn as_counted_in(town: Request, period: PeriodRow) -> Request {
  areas = town.areas.map(area => {
    var lowest = 100
    for minute in period.start.minute..period.end.minute {
      lowest = min(lowest, percent_at(town, area, minute))
    }

    at_percent(area, lowest)
  })

  Request { ..town, areas }
}

// What the town saves with every meter limiting and these switches open.
fn saved_kw(town: Request, opened: [Text]) -> Int {
  town.areas.sum(area => if is_off(town, area, opened) { area.load_kw } else { meter_kw(area) })
}

// How the area's supply was cut, for each minute in which it was.
fn cuts_of(town: Request, area: AreaRow) -> Map<Int, Cut> {
  var cuts = Map<Int, Cut>()
  for row in town.history.filter(row => row.area == area.name) {
    for minute in row.start.minute..row.end.minute {
      if cuts.get(minute) != :off { cuts[minute] = row.supply }
    }
  }

  cuts
}

// In millionths of a minute.
fn burden_of(town: Request, area: AreaRow, since: Int) -> Int {
  var total = 0
  for minute, cut in cuts_of(town, area) {
    if minute < since { continue }
    is_evening = town.evening.start_hour <= minute / 60 % 24 < town.evening.end_hour
    percent = if is_evening { town.evening.percent } else { 100 }
    just_then = at_percent(area, percent_at(town, area, minute))
    if cut == :off {
      total += percent * 10_000
    } else if meter_kw(just_then) > 0 {
      total += percent * (meter_kw(just_then) * 10_000 / just_then.load_kw)
    }
  }

  total
}

fn may_open(town: Request, feeder: Text, start: Time) -> Bool {
  if town.protected_sites.any(site => path_to(town, site.feeder).has(feeder)) { return false }
  town.areas.filter(area => is_off(town, area, [feeder])).all(area => {
    town.history.filter(row => row.area == area.name and row.supply == :off).all(row => {
      minutes_on = if row.end.minute < start.minute { start.minute - row.end.minute } else { 0 }
      minutes_on >= (area.min_on_minutes else town.min_on_minutes)
    })
  })
}

// Each area's recent burden, and then its whole burden.
type Burdens = Map<Name, (Int, Int)>

fn meters_to_limit(town: Request, burdens: Burdens, reduction_kw: Int) -> List<Text> {
  var picks = List<AreaRow>()
  for area in town.areas.sorted_by(area => (burdens[area.name], meter_kw(area), area.name[..])) {
    if meter_kw(area) > 0 and picks.sum(meter_kw) < reduction_kw { picks.push(area) }
  }

  for at in reverse 0..picks.size {
    if picks.sum(meter_kw) - meter_kw(picks[at]) >= reduction_kw { _ = picks.remove(at) }
  }

  picks.map(area => area.name)
}

fn children_of(town: Request, feeder: Str) -> List<Text> {
  town.feeders.filter(row => row.fed_from == feeder).map(row => row.name)
}

// The mean recent and whole burdens, a saving, a depth and a path. The lowest is first to go off,
// and last to come back.
type Rank = (Int, Int, Int, Int, List<Text>)

fn rank(town: Request, burdens: Burdens, feeder: Str, areas: [AreaRow]) -> Rank {
  kw = areas.sum(area => area.load_kw - meter_kw(area))
  recent = areas.sum(area => burdens[area.name].0 * (area.load_kw - meter_kw(area)))
  whole = areas.sum(area => burdens[area.name].1 * (area.load_kw - meter_kw(area)))
  path = path_to(town, feeder)
  if kw == 0 { return (Int.max_value(), 0, kw, path.size, path) }
  (recent / kw, whole / kw, kw, path.size, path)
}

fn end_feeders(town: Request) -> List<Text> {
  town.feeders
    .filter(
      row => town.areas.all(area => area.feeder == row.name or not is_off(town, area, [row.name]))
    )
    .map(row => row.name)
}

fn own_rank(town: Request, burdens: Burdens, feeder: Str) -> Rank {
  rank(town, burdens, feeder, town.areas.filter(area => area.feeder == feeder))
}

// The end feeders that are on, free and lighter than `feeder`, and meet the order in its place.
fn stand_ins(
  town: Request,
  burdens: Burdens,
  period: PeriodRow,
  opened: [Text],
  feeder: Str,
) -> List<Text> {
  (recent, whole, _, _, _) = own_rank(town, burdens, feeder)
  end_feeders(town).filter(other => {
    (other_recent, other_whole, _, _, path) = own_rank(town, burdens, other)
    (other_recent, other_whole) < (recent, whole)
      and not path.any(upper => opened.has(upper))
      and may_open(town, other, period.start)
      and saved_kw(town, opened.filter(name => name != feeder) + [other]) >= period.reduction_kw
  })
}

fn with_branches_instead(town: Request, opened: [Text], trunk: Str) -> List<Text> {
  opened.filter(other => other != trunk) + children_of(town, trunk)
}

fn switches_to_open(town: Request, burdens: Burdens, period: PeriodRow) -> List<Text> {
  var picks = List<Text>()
  while saved_kw(town, picks) < period.reduction_kw {
    var choices = List<Rank>()
    for FeederRow { name, .. } in town.feeders {
      with_children = saved_kw(town, picks + children_of(town, name))
      if not may_open(town, name, period.start) or with_children >= period.reduction_kw { continue }
      if saved_kw(town, picks + [name]) == with_children { continue }

      hit = town.areas.filter(area => is_off(town, area, [name]) and not is_off(town, area, picks))
      choices.push(rank(town, burdens, name, hit))
    }

    (_, _, _, depth, path) = choices.min() else break
    picks.push(path[depth - 1])
  }

  for at in reverse 0..picks.size {
    var others = copy picks
    _ = others.remove(at)
    if saved_kw(town, others) >= min(period.reduction_kw, saved_kw(town, picks)) { picks = others }
  }

  needed_kw = min(period.reduction_kw, saved_kw(town, picks))
  loop {
    needed = with_trunks_let_off(town, burdens, picks, needed_kw)
    picks = with_turns_handed_over(town, burdens, period, needed)
    if picks == needed { return picks }
  }
}

fn with_turns_handed_over(
  town: Request,
  burdens: Burdens,
  period: PeriodRow,
  opened: [Text],
) -> List<Text> {
  var picks = copy opened
  for feeder in reverse end_feeders(town).sorted_by(name => own_rank(town, burdens, name)) {
    if not picks.has(feeder) { continue }
    others = picks.filter(name => name != feeder)
    choices = stand_ins(town, burdens, period, picks, feeder)
    if saved_kw(town, others) >= period.reduction_kw {
      picks = others
    } else if choices.min_by(name => own_rank(town, burdens, name)) is some(lightest) {
      picks = others + [lightest]
    }
  }

  picks
}

fn with_trunks_let_off(
  town: Request,
  burdens: Burdens,
  opened: [Text],
  needed_kw: Int,
) -> List<Text> {
  var picks = copy opened
  loop {
    trunks =
      picks.filter(name => saved_kw(town, with_branches_instead(town, picks, name)) >= needed_kw)
    trunk = trunks.max_by(name => own_rank(town, burdens, name)) else return picks.sorted()
    picks = with_branches_instead(town, picks, trunk)
  }
}

fn two_digits(number: Int) -> Text { number.zero_pad(2) }

fn duration(minutes: Int) -> Text { "{two_digits(minutes / 60)}:{two_digits(minutes % 60)}" }

// A half is rounded up.
fn nearest(amount: Int, divisor: Int) -> Int {
  amount / divisor + if amount % divisor * 2 >= divisor { 1 } else { 0 }
}

// The area's line in the table of shares, with one space between its columns.
fn share_line(town: Request, area: AreaRow, whole_burden: Int) -> Text {
  cuts = cuts_of(town, area).values()
  total = burden_of(town, area, 0)
  share = if whole_burden == 0 { 0 } else { nearest(total * 10_000, whole_burden) }
  minutes = [
    cuts.count(cut => cut == :off),
    cuts.count(cut => cut == :limited),
    nearest(total, 1_000_000),
  ]
  "{area.name} {minutes.map(duration).join(" ")} {share / 100}.{two_digits(share % 100)}%"
}

// `outages` has each period, with the areas that are off in it.
fn back_on_lines(outages: [(PeriodRow, List<Name>)], wait: Int) -> List<Text> {
  var lines = List<Text>()
  for at, (period, off) in outages {
    if wait == 0 or off.is_empty() { continue }
    back_on = Time { minute: period.end.minute + wait }
    again = off.filter(name => {
      outages[at + 1..].any(
        ((later, off_later)) => later.start.minute <= back_on.minute and off_later.has(name)
      )
    })

    line = "  Back on:      {back_on}"
    lines.push(if again.is_empty() { line } else { "{line}, except {again.join(", ")}" })
  }

  lines
}

fn compare_with_model(take request: Request, uses_whole_burden: Bool) {
  var model = request
  town = model.to_town()
  planned = rota.plan(town)
  areas = model.areas.sorted_by(area => area.name[..])
  expect town.network.areas.map(area => area.name) == areas.map(area => area.name)

  var outages = List<(PeriodRow, List<Name>)>()
  for at, period in model.periods.sorted_by(period => period.start.minute) {
    since = period.start.minute - model.recent_days * day
    burdens = Map.of(areas, area => {
      whole = if uses_whole_burden { burden_of(model, area, 0) } else { 0 }
      (area.name, (burden_of(model, area, since), whole))
    })

    counted = as_counted_in(Request { ..model, areas }, period)
    limited = meters_to_limit(counted, burdens, period.reduction_kw)
    opened = switches_to_open(counted, burdens, period)
    shedding = planned.sheddings[at]
    expect shedding.opened.map(feeder => town.network.feeders[feeder].name).sorted() == opened

    back_on = Time { minute: period.end.minute + model.restore_minutes }
    outages.push((period, areas.filter(area => is_off(model, area, opened)).map(area => area.name)))

    var saved = 0
    for position, area in counted.areas {
      row = HistoryRow { area: area.name, start: period.start, end: period.end }
      if is_off(model, area, opened) {
        expect shedding.supplies[position] == :off
        saved += area.load_kw
        model.history.push(HistoryRow { ..row, end: back_on })
      } else if limited.has(area.name) {
        expect shedding.supplies[position] == :limited
        saved += meter_kw(area)
        model.history.push(HistoryRow { ..row, supply: :limited })
      } else {
        expect shedding.supplies[position] == :on
      }
    }

    expect (shedding.saved_kw, shedding.shortfall_kw)
      == (saved, max(period.reduction_kw - saved, 0))

    // Whatever the order of choosing, closing any one switch again would miss the order.
    for feeder in opened {
      expect saved_kw(counted, opened.filter(other => other != feeder)) < period.reduction_kw
    }
  }

  burdens = areas.map(area => burden_of(model, area, 0))
  expect planned.ledgers.map(ledger => ledger.total) == burdens

  text = report.text(town, planned)
  expect text.lines().filter(line => line.contains("Back on:")).map(line => copy line)
    == back_on_lines(outages, model.restore_minutes)
  expect text.lines().last_items(areas.size).map(line => line.words().list().join(" "))
    == areas.map(area => share_line(model, area, burdens.sum()))
}

test "a rota matches the model" (seed: u32) {
  var rng = random.new(seed)
  is_uneven = each(false, true)
  request = if is_uneven { drawn_uneven_request(edit rng) } else { drawn_request(edit rng) }
  compare_with_model(request, uses_whole_burden: true)
}

test "a rota whose trunks are let off matches the model" (seed: u32) {
  var rng = random.new(seed)
  for _ in 0..10 {
    compare_with_model(drawn_mill_request(edit rng), uses_whole_burden: true)
  }
}

test "a rota with profiles matches the model" (seed: u32) {
  var rng = random.new(seed)
  compare_with_model(drawn_hourly_request(edit rng), uses_whole_burden: true)
}

test "a rota with a wait matches the model" (seed: u32) {
  var rng = random.new(seed)
  request = drawn_waiting_request(edit rng)
  compare_with_model(request, uses_whole_burden: true)

  // Nothing in it is a year old, so then whole burdens change nothing.
  compare_with_model(Request { ..request, recent_days: 365 }, uses_whole_burden: false)
}

// This knows nothing of lowest percents.
test "every minute of a period saves at least what's stated" (seed: u32) {
  var rng = random.new(seed)
  request = drawn_hourly_request(edit rng)
  town = request.to_town()
  areas = request.areas.sorted_by(area => area.name[..])
  for at, shedding in rota.plan(town).sheddings {
    span = town.periods[at].span
    for minute in span.start..span.end {
      var saved = 0
      for position, area in areas {
        just_then = at_percent(area, percent_at(request, area, minute))
        saved += match shedding.supplies[position] {
          :on => 0
          :limited => meter_kw(just_then)
          :off => just_then.load_kw
        }
      }

      expect saved >= shedding.saved_kw
    }
  }
}

test "a profile that's always at 100 percent changes nothing" (seed: u32) {
  var rng = random.new(seed)
  var request = drawn_request(edit rng)
  without_profiles = printed.text(request)
  request.profiles = [ProfileRow { name: "Full", weekday: List<LoadPercent>.filled(24, 100) }]
  for edit area in request.areas {
    if rng.below(4) > 0 { area.profile = "Full" }
  }

  expect printed.text(request) == without_profiles
}

// Every period here begins with a tie, so whole burdens decide it all the way down the tree.
test "a rota matches the model when orders are further apart than the recent days" (seed: u32) {
  var rng = random.new(seed)
  var request = Request { ..drawn_uneven_request(edit rng), recent_days: 1 }
  request.periods.sort_by(period => period.start.minute)
  for at, edit period in request.periods {
    period.end.minute += (at + 1) * day
    period.start.minute += (at + 1) * day
  }

  compare_with_model(request, uses_whole_burden: true)
}

test "whole burdens change nothing if nothing is older than the recent days" (seed: u32) {
  var rng = random.new(seed)
  is_uneven = each(false, true)
  request = if is_uneven { drawn_uneven_request(edit rng) } else { drawn_request(edit rng) }
  compare_with_model(Request { ..request, recent_days: 365 }, uses_whole_burden: false)
}

// This knows nothing of how turns are chosen. It tries every set of the feeders that are cut off.
test "no other switches would meet the order with just some of the same areas off" (seed: u32) {
  var rng = random.new(seed)
  request = drawn_uneven_request(edit rng)
  town = request.to_town()
  for at, shedding in rota.plan(town).sheddings {
    opened = shedding.opened.map(feeder => town.network.feeders[feeder].name)
    var choices: List<List<Text>> = [[]]
    for FeederRow { name, .. } in request.feeders {
      if path_to(request, name).any(upper => opened.has(upper)) {
        choices += choices.map(others => others + [name])
      }
    }

    planned_kw = saved_kw(request, opened)
    for others in choices {
      expect not (town.periods[at].reduction_kw <= saved_kw(request, others) < planned_kw)
    }
  }
}

test "the order of the town's lists doesn't change the rota" (seed: u32) {
  var rng = random.new(seed)
  has_profiles = each(false, true)
  var request = if has_profiles { drawn_hourly_request(edit rng) } else { drawn_request(edit rng) }
  as_drawn = printed.text(request)
  shuffle_lists(edit rng, edit request)
  expect printed.text(request) == as_drawn
}

// The town with just its periods from `cut` on, and what was planned for the rest as its history.
fn cut_at(request: Request, planned: rota.Rota, cut: Int) -> Request {
  periods = request.periods.sorted_by(period => period.start.minute)
  var rest = Request { ..request, periods: periods[cut..] }
  for at, period in periods[..cut] {
    back_on = Time { minute: period.end.minute + request.restore_minutes }
    for position, area in request.areas.sorted_by(area => area.name[..]) {
      row = HistoryRow { area: area.name, start: period.start, end: period.end }
      match planned.sheddings[at].supplies[position] {
        :on => {}
        :limited => rest.history.push(HistoryRow { ..row, supply: :limited })
        :off => rest.history.push(HistoryRow { ..row, end: back_on })
      }
    }
  }

  rest
}

// This knows nothing of the steps by which turns are chosen.
fn expect_no_stand_ins(request: Request) {
  town = request.to_town()
  planned = rota.plan(town)
  for at, shedding in planned.sheddings {
    rest = cut_at(request, planned, at)
    period = rest.periods[0]
    since = period.start.minute - rest.recent_days * day
    burdens = Map.of(
      rest.areas,
      area => (area.name, (burden_of(rest, area, since), burden_of(rest, area, 0))),
    )
    counted = as_counted_in(rest, period)
    opened = shedding.opened.map(feeder => town.network.feeders[feeder].name)
    for feeder in end_feeders(rest).filter(name => opened.has(name)) {
      expect stand_ins(counted, burdens, period, opened, feeder) == []
    }
  }
}

test "no end feeder is opened while a lighter one could meet the order in its place" (seed: u32) {
  var rng = random.new(seed)
  expect_no_stand_ins(drawn_waiting_request(edit rng))
  for _ in 0..10 { expect_no_stand_ins(drawn_mill_request(edit rng)) }
}

test "a rota that's cut anywhere, with its first part as history, ends the same" (seed: u32) {
  var rng = random.new(seed)
  request = drawn_waiting_request(edit rng)
  planned = rota.plan(request.to_town())
  blocks = printed.text(request).split_text("\n\n").map(block => copy block)
  for cut in 0..=request.periods.size {
    expect printed.text(cut_at(request, planned, cut)) == blocks[cut..].join("\n\n")
  }
}

// This goes by the minutes in which each area has no power, and not by when periods start.
test "a Back on line covers just the areas that have power at that time" (seed: u32) {
  var rng = random.new(seed)
  request = drawn_waiting_request(edit rng)
  afterward = cut_at(request, rota.plan(request.to_town()), request.periods.size)
  text = printed.text(request)
  lines = text.lines()
  for at, line in lines {
    promise = line.strip_prefix("  Back on:      ") else continue
    (when, excepted) = promise.cut_text(", except ")
    back_on = Time.read(when) else panic("it's a time")
    off = lines[at - 1].strip_prefix("  Areas off:    ") else panic("the areas come just before")
    still_off = off.split_text(", ").filter(name => {
      request.areas.any(
        area => area.name == name and cuts_of(afterward, area).get(back_on.minute) == :off
      )
    })

    expect (excepted else "") == still_off.join(", ")
  }
}
