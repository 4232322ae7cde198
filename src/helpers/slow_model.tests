// A slow, plain model of how a rota is planned and printed. It works on the town's own names,
// counts burdens a minute at a time, and calls none of the library's code.
import time
import ../burden { Cut }
import ../clock { Time }
import ../metering { Meters }
import ../names { Name }
import ../request { AreaRow, FeederRow, PeriodRow, Request }
import ../shedding { Supply }
import ./outcomes { Outcome, periods_in_order, town_after }
import ./towns { day }

// `weigh` gives the burdens by which a period's turns are chosen.
pub fn plan(request: Request, weigh: fn(Request, PeriodRow) -> Burdens) -> List<Outcome> {
  var outcomes = List<Outcome>()
  for period in periods_in_order(request) {
    town = town_after(request, outcomes)
    outcomes.push(outcome_of(as_counted_in(town, period), weigh(town, period), period))
  }

  outcomes
}

fn outcome_of(town: Request, burdens: Burdens, period: PeriodRow) -> Outcome {
  limited = meters_to_limit(town, burdens, period.reduction_kw)
  opened = switches_to_open(town, burdens, period)
  var supplies = List<(Name, Supply)>(), saved = 0
  for area in town.areas.sorted_by(area => area.name[..]) {
    if is_off(town, area, opened) {
      supplies.push((area.name, :off))
      saved += area.load_kw
    } else if limited.has(area.name) {
      supplies.push((area.name, :limited))
      saved += meter_kw(area)
    } else {
      supplies.push((area.name, :on))
    }
  }

  Outcome {
    period,
    opened,
    supplies,
    saved_kw: saved,
    shortfall_kw: max(period.reduction_kw - saved, 0),
  }
}

// The names of the feeders from the national grid down to this one.
pub fn path_to(town: Request, feeder: Str) -> List<Text> {
  row = town.feeders.first_where(row => row.name == feeder) else panic("it's a feeder")
  if row.fed_from is some(parent) { path_to(town, parent) + [row.name] } else { [row.name] }
}

fn is_off(town: Request, area: AreaRow, opened: [Text]) -> Bool {
  path_to(town, area.feeder).any(feeder => opened.has(feeder))
}

pub fn meter_kw(area: AreaRow) -> Int {
  meters = area.meters else return 0
  held_to = min(meters.usual_watts, meters.limit_watts)
  meters.households * (meters.usual_watts - held_to) / 1000
}

pub fn percent_at(town: Request, area: AreaRow, minute: Int) -> Int {
  row = town.profiles.first_where(row => area.profile == row.name) else return 100
  date = time.Date.from_day_number(minute / day - 719_528)
  hour = minute % day / 60
  if date.weekday() >= 6 and row.weekend is some(weekend) {
    weekend[hour]
  } else {
    row.weekday[hour]
  }
}

// The area as a town would give it, if it always drew this percent.
pub fn at_percent(area: AreaRow, percent: Int) -> AreaRow {
  var scaled = AreaRow {
    ..area,
    load_kw: area.load_kw * percent / 100,
    meters: none,
    profile: none,
  }

  if area.meters is some(meters) and meters.usual_watts * percent >= 100 {
    scaled.meters = Meters { ..meters, usual_watts: meters.usual_watts * percent / 100 }
  }

  scaled
}

pub fn as_counted_in(town: Request, period: PeriodRow) -> Request {
  areas = town.areas.map(area => {
    var lowest = 100
    for minute in period.start.minute..period.end.minute {
      lowest = min(lowest, percent_at(town, area, minute))
    }

    at_percent(area, lowest)
  })

  Request { ..town, areas }
}

// What the town saves with every meter limiting and these switches open.
pub fn saved_kw(town: Request, opened: [Text]) -> Int {
  town.areas.sum(area => if is_off(town, area, opened) { area.load_kw } else { meter_kw(area) })
}

// How the area's supply was cut, for each minute in which it was.
pub fn cuts_of(town: Request, area: AreaRow) -> Map<Int, Cut> {
  var cuts = Map<Int, Cut>()
  for row in town.history.filter(row => row.area == area.name) {
    for minute in row.start.minute..row.end.minute {
      if cuts.get(minute) != :off { cuts[minute] = row.supply }
    }
  }

  cuts
}

// In millionths of a minute.
pub fn burden_of(town: Request, area: AreaRow, since: Int) -> Int {
  var total = 0
  for minute, cut in cuts_of(town, area) {
    if minute < since { continue }
    is_evening = town.evening.start_hour <= minute / 60 % 24 < town.evening.end_hour
    percent = if is_evening { town.evening.percent } else { 100 }
    just_then = at_percent(area, percent_at(town, area, minute))
    if cut == :off {
      total += percent * 10_000
    } else if meter_kw(just_then) > 0 {
      total += percent * (meter_kw(just_then) * 10_000 / just_then.load_kw)
    }
  }

  total
}

fn may_open(town: Request, feeder: Text, start: Time) -> Bool {
  if town.protected_sites.any(site => path_to(town, site.feeder).has(feeder)) { return false }
  town.areas.filter(area => is_off(town, area, [feeder])).all(area => {
    town.history.filter(row => row.area == area.name and row.supply == :off).all(row => {
      minutes_on = if row.end.minute < start.minute { start.minute - row.end.minute } else { 0 }
      minutes_on >= (area.min_on_minutes else town.min_on_minutes)
    })
  })
}

// Each area's recent burden, and then its whole burden.
pub type Burdens = Map<Name, (Int, Int)>

pub fn burdens_before(town: Request, period: PeriodRow) -> Burdens {
  since = period.start.minute - town.recent_days * day
  Map.of(town.areas, area => (area.name, (burden_of(town, area, since), burden_of(town, area, 0))))
}

fn meters_to_limit(town: Request, burdens: Burdens, reduction_kw: Int) -> List<Text> {
  var picks = List<AreaRow>()
  for area in town.areas.sorted_by(area => (burdens[area.name], meter_kw(area), area.name[..])) {
    if meter_kw(area) > 0 and picks.sum(meter_kw) < reduction_kw { picks.push(area) }
  }

  for at in reverse 0..picks.size {
    if picks.sum(meter_kw) - meter_kw(picks[at]) >= reduction_kw { _ = picks.remove(at) }
  }

  picks.map(area => area.name)
}

fn children_of(town: Request, feeder: Str) -> List<Text> {
  town.feeders.filter(row => row.fed_from == feeder).map(row => row.name)
}

// The mean recent and whole burdens, a saving, a depth and a path. The lowest is first to go off,
// and last to come back.
type Rank = (Int, Int, Int, Int, List<Text>)

fn rank(town: Request, burdens: Burdens, feeder: Str, areas: [AreaRow]) -> Rank {
  kw = areas.sum(area => area.load_kw - meter_kw(area))
  recent = areas.sum(area => burdens[area.name].0 * (area.load_kw - meter_kw(area)))
  whole = areas.sum(area => burdens[area.name].1 * (area.load_kw - meter_kw(area)))
  path = path_to(town, feeder)
  if kw == 0 { return (Int.max_value(), 0, kw, path.size, path) }
  (recent / kw, whole / kw, kw, path.size, path)
}

pub fn end_feeders(town: Request) -> List<Text> {
  town.feeders
    .filter(
      row => town.areas.all(area => area.feeder == row.name or not is_off(town, area, [row.name]))
    )
    .map(row => row.name)
}

fn own_rank(town: Request, burdens: Burdens, feeder: Str) -> Rank {
  rank(town, burdens, feeder, town.areas.filter(area => area.feeder == feeder))
}

// The end feeders that are on, free and lighter than `feeder`, and meet the order in its place.
pub fn stand_ins(
  town: Request,
  burdens: Burdens,
  period: PeriodRow,
  opened: [Text],
  feeder: Str,
) -> List<Text> {
  (recent, whole, _, _, _) = own_rank(town, burdens, feeder)
  end_feeders(town).filter(other => {
    (other_recent, other_whole, _, _, path) = own_rank(town, burdens, other)
    (other_recent, other_whole) < (recent, whole)
      and not path.any(upper => opened.has(upper))
      and may_open(town, other, period.start)
      and saved_kw(town, opened.filter(name => name != feeder) + [other]) >= period.reduction_kw
  })
}

fn with_branches_instead(town: Request, opened: [Text], trunk: Str) -> List<Text> {
  opened.filter(other => other != trunk) + children_of(town, trunk)
}

fn switches_to_open(town: Request, burdens: Burdens, period: PeriodRow) -> List<Text> {
  var picks = List<Text>()
  while saved_kw(town, picks) < period.reduction_kw {
    var choices = List<Rank>()
    for FeederRow { name, .. } in town.feeders {
      with_children = saved_kw(town, picks + children_of(town, name))
      if not may_open(town, name, period.start) or with_children >= period.reduction_kw { continue }
      if saved_kw(town, picks + [name]) == with_children { continue }

      hit = town.areas.filter(area => is_off(town, area, [name]) and not is_off(town, area, picks))
      choices.push(rank(town, burdens, name, hit))
    }

    (_, _, _, depth, path) = choices.min() else break
    picks.push(path[depth - 1])
  }

  for at in reverse 0..picks.size {
    var others = copy picks
    _ = others.remove(at)
    if saved_kw(town, others) >= min(period.reduction_kw, saved_kw(town, picks)) { picks = others }
  }

  needed_kw = min(period.reduction_kw, saved_kw(town, picks))
  loop {
    needed = with_trunks_let_off(town, burdens, picks, needed_kw)
    picks = with_turns_handed_over(town, burdens, period, needed)
    if picks == needed { return picks }
  }
}

fn with_turns_handed_over(
  town: Request,
  burdens: Burdens,
  period: PeriodRow,
  opened: [Text],
) -> List<Text> {
  var picks = copy opened
  for feeder in reverse end_feeders(town).sorted_by(name => own_rank(town, burdens, name)) {
    if not picks.has(feeder) { continue }
    others = picks.filter(name => name != feeder)
    choices = stand_ins(town, burdens, period, picks, feeder)
    if saved_kw(town, others) >= period.reduction_kw {
      picks = others
    } else if choices.min_by(name => own_rank(town, burdens, name)) is some(lightest) {
      picks = others + [lightest]
    }
  }

  picks
}

fn with_trunks_let_off(
  town: Request,
  burdens: Burdens,
  opened: [Text],
  needed_kw: Int,
) -> List<Text> {
  var picks = copy opened
  loop {
    trunks =
      picks.filter(name => saved_kw(town, with_branches_instead(town, picks, name)) >= needed_kw)
    trunk = trunks.max_by(name => own_rank(town, burdens, name)) else return picks.sorted()
    picks = with_branches_instead(town, picks, trunk)
  }
}

fn two_digits(number: Int) -> Text { number.zero_pad(2) }

fn duration(minutes: Int) -> Text { "{two_digits(minutes / 60)}:{two_digits(minutes % 60)}" }

// A half is rounded up.
fn nearest(amount: Int, divisor: Int) -> Int {
  amount / divisor + if amount % divisor * 2 >= divisor { 1 } else { 0 }
}

// The area's line in the table of shares, with one space between its columns.
pub fn share_line(town: Request, area: AreaRow, whole_burden: Int) -> Text {
  cuts = cuts_of(town, area).values()
  total = burden_of(town, area, 0)
  share = if whole_burden == 0 { 0 } else { nearest(total * 10_000, whole_burden) }
  minutes = [
    cuts.count(cut => cut == :off),
    cuts.count(cut => cut == :limited),
    nearest(total, 1_000_000),
  ]
  "{area.name} {minutes.map(duration).join(" ")} {share / 100}.{two_digits(share % 100)}%"
}

pub fn back_on_lines(outcomes: [Outcome], wait: Int) -> List<Text> {
  var lines = List<Text>()
  for at, outcome in outcomes {
    off = outcome.areas_off()
    if wait == 0 or off.is_empty() { continue }
    back_on = Time { minute: outcome.period.end.minute + wait }
    again = off.filter(name => {
      outcomes[at + 1..].any(
        later => later.period.start.minute <= back_on.minute and later.areas_off().has(name)
      )
    })

    line = "  Back on:      {back_on}"
    lines.push(if again.is_empty() { line } else { "{line}, except {again.join(", ")}" })
  }

  lines
}
