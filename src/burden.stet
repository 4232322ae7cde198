// What outages and limits have cost each area. A burden is time, times how much that time of day
// matters, times how much of the area's load was taken.
part proofs/burden

import ./clock { Minute, Span, hours_per_week, minutes_in_calendar, minutes_per_day }
import ./loads
import ./network { Area, Kilowatts }
import ./weekly { Rate, Weekly }

// An outage takes all of an area's load, and a limit takes some number of these parts.
const whole_load = 10_000

type Parts = Int where 0 <= it <= whole_load

// The burden of one minute without power, outside the evening. It's large enough that every burden
// is a whole number.
pub const plain_minute = 100 * whole_load

pub type Hour = Int where 0 <= it <= 24

// The limit keeps a burden of any length from overflowing.
pub type EveningPercent = Int where 100 <= it <= 10_000

// The burden of one minute without power, in the heaviest evening there can be.
const heaviest_minute = 10_000 * whole_load

// A minute of the evening counts as `percent` percent of any other minute.
pub data Evening { start_hour: Hour = 17, end_hour: Hour = 21, percent: EveningPercent = 200 }
  where start_hour < end_hour, "must start before it ends"

// Adds up the percent that each minute counts for, from the start of the calendar to `end`.
fn Evening.weight_until(self, end: Minute) -> Int {
  length = (@end_hour - @start_hour) * 60
  on_last_day = (end % minutes_per_day - @start_hour * 60).clamp(0, length)
  evening_minutes = end / minutes_per_day * length + on_last_day
  end * 100 + evening_minutes * (@percent - 100)
}

pub fn Evening.weigh(self, span: Span) -> Int {
  claim span.minutes() * 100 <= result <= span.minutes() * 10_000

  proof each_minute_has_a_weight(self, span.start, span.end)
  @weight_until(span.end) - @weight_until(span.start)
}

// A minute counts extra just when it's in the evening, and a span counts for the sum of its parts.
pub proof fn weighs_each_minute(evening: Evening, start: Minute, middle: Minute, end: Minute) {
  require start < middle < end

  spec hour = start % 1440 / 60
  claim evening.weigh(Span { start, end: start + 1 })
    == if evening.start_hour <= hour < evening.end_hour { evening.percent } else { 100 }
  claim evening.weigh(Span { start, end })
    == evening.weigh(Span { start, end: middle }) + evening.weigh(Span { start: middle, end })
}

// What decides whose turn it is. The lighter recent burden goes first, and the whole burden, which
// includes the recent one, only settles a tie.
pub data Burden { recent: Int, whole: Int }

pub Burden is Ordered

// The same order for claims, so that they don't depend on the order of the fields.
pub spec fn Burden.is_lighter_than(self, other: Burden) -> Bool {
  if @recent == other.recent { @whole < other.whole } else { @recent < other.recent }
}

// What an area's time under a limit counts for. With a profile, `hourly` has a minute's burden in
// each hour of the week. Other areas don't need such a table.
type Credit = steady(Parts) | hourly(Weekly)

spec fn Credit.at(self, evening: Evening, minute: Int) -> Int {
  match self {
    :steady(parts) => weight_at(evening, minute) * parts
    :hourly(week) => week.at(minute)
  }
}

spec fn Credit.is_of(self, area: Area, evening: Evening) -> Bool {
  every minute: Minute {
    @at(evening, minute) == minute_burden(area, evening, :limited, minute)
  }
}

fn credit_of(area: Area, evening: Evening) -> Credit {
  claim result.is_of(area, evening)

  if area.variation is none or area.meter_kw == 0 {
    return :steady(parts_of(area.meter_kw, area.load_kw))
  }

  rates = List<Rate>.filled_by(hours_per_week, hour => {
    first_minute = Span { start: hour * 60, end: hour * 60 + 1 }
    load = loads.lowest_in(area, first_minute)
    evening.weigh(first_minute) * parts_of(load.meter_kw, load.load_kw)
  })

  :hourly(Weekly(rates))
}

fn parts_of(meter_kw: Kilowatts, load_kw: Kilowatts) -> Parts {
  require meter_kw <= load_kw

  if meter_kw == 0 { 0 } else { meter_kw * whole_load / load_kw }
}

fn Credit.burden_in(self, evening: Evening, span: Span) -> Int {
  claim result == range_list(span.start, span.end).sum(minute => @at(evening, minute))
  claim 0 <= result <= heaviest_minute * span.minutes()

  proof if self is :steady(parts) { a_steady_cut_adds_up(evening, parts, span.start, span.end) }
  match self {
    :steady(parts) => evening.weigh(span) * parts
    :hourly(week) => week.sum_in(span)
  }
}

// How an area's supply was cut.
pub type Cut = limited | off

pub data Spell { span: Span, cut: Cut }

type Entry { spell: Spell, burden_before: Int }

// One area's spells, in order of time and with no overlaps.
pub type Ledger {
  evening: Evening,
  credit: Credit,
  entries: List<Entry> = [],
  pub readonly total: Int = 0,
}
  claim every at, entry in @entries {
    every earlier in 0..at { @entries[earlier].spell.span.end <= entry.spell.span.start }
  }
  // The running totals are never out of date, and can't overflow.
  claim every at, entry in @entries {
    entry.burden_before
      == @entries[..at].sum(earlier => spell_burden(@evening, @credit, earlier.spell, 0))
  }
  claim @total == @entries.sum(entry => spell_burden(@evening, @credit, entry.spell, 0))
  claim 0
    <= @total
    <= heaviest_minute * if @entries.last() is some(last) { last.spell.span.end } else { 0 }

// The burden of the part of a spell that comes after `start`.
spec fn spell_burden(evening: Evening, credit: Credit, spell: Spell, start: Int) -> Int {
  claim result >= 0

  if spell.span.end <= start { return 0 }
  later_part = Span { start: max(start, spell.span.start), end: spell.span.end }
  if spell.cut == :off {
    evening.weigh(later_part) * whole_load
  } else {
    credit.burden_in(evening, later_part)
  }
}

// When the ledger's last spell ends.
pub spec fn Ledger.end(self) -> Int {
  if @entries.last() is some(last) { last.spell.span.end } else { 0 }
}

pub spec fn Ledger.spells(self) -> [Spell] { @entries.map(entry => entry.spell) }

pub spec fn Spell.covers(self, cut: Cut, minute: Int) -> Bool {
  @cut == cut and @span.start <= minute < @span.end
}

// How these spells cut the supply in one minute, if they did.
pub spec fn cut_at(spells: [Spell], minute: Int) -> Cut? {
  if spells.any(spell => spell.covers(:off, minute)) { return :off }
  if spells.any(spell => spell.covers(:limited, minute)) { :limited } else { none }
}

// How many minutes these spells cut the supply in that way, however many of them cover each.
pub spec fn minutes_cut(spells: [Spell], cut: Cut) -> Int {
  range_list(0, minutes_in_calendar)
    .sum(minute => if cut_at(spells, minute) == cut { 1 } else { 0 })
}

// An area's burden from `start` on, counted a minute at a time.
pub spec fn burden_since(area: Area, evening: Evening, spells: [Spell], start: Int) -> Int {
  claim 0 <= result <= heaviest_minute * minutes_in_calendar

  range_list(0, minutes_in_calendar).sum(minute => {
    if minute < start { 0 } else { minute_burden(area, evening, cut_at(spells, minute), minute) }
  })
}

pub spec fn minute_burden(area: Area, evening: Evening, cut: Cut?, minute: Int) -> Int {
  claim 0 <= result <= heaviest_minute

  if cut is none { return 0 }
  weight_at(evening, minute) * if cut == :off { whole_load } else { parts_saved(area, minute) }
}

// The percent that a minute counts for.
pub spec fn weight_at(evening: Evening, minute: Int) -> Int {
  if evening.start_hour <= minute % 1440 / 60 < evening.end_hour { evening.percent } else { 100 }
}

pub spec fn parts_saved(area: Area, minute: Int) -> Int {
  load_kw = loads.load_kw_at(area, minute)
  if load_kw == 0 { 0 } else { loads.meter_kw_at(area, minute) * whole_load / load_kw }
}

// Whether this is the area's ledger, with the same minutes as `spells`.
pub spec fn Ledger.is_of(self, area: Area, evening: Evening, spells: [Spell]) -> Bool {
  @evening == evening
    and @credit.is_of(area, evening)
    and every minute: Minute { cut_at(@spells(), minute) == cut_at(spells, minute) }
}

// Whether this is the `earlier` ledger with one more spell.
pub spec fn Ledger.follows(self, earlier: Ledger, spell: Spell) -> Bool {
  @evening == earlier.evening
    and @credit == earlier.credit
    and @spells() == earlier.spells() + [spell]
}

// The same, but only minute by minute, since the spell may overlap the earlier ones.
pub spec fn Ledger.takes_in(self, earlier: Ledger, spell: Spell) -> Bool {
  @evening == earlier.evening and @credit == earlier.credit and every minute: Minute {
    cut_at(@spells(), minute) == cut_at(earlier.spells() + [spell], minute)
  }
}

// Whether all that the ledger has from `start` on is one stretch without power.
pub spec fn Ledger.is_off_from(self, start: Int) -> Bool {
  every minute: Minute {
    if start <= minute < @end() { cut_at(@spells(), minute) == :off }
  }
}

// What `since` returns. The lemma counts_each_minute shows that it equals `burden_since`.
pub spec fn Ledger.sum_since(self, start: Int) -> Int {
  @entries.sum(entry => spell_burden(@evening, @credit, entry.spell, start))
}

// A spell's start, where `change` is 1, or its end, where it's -1.
data Edge { minute: Minute, cut: Cut, change: Int }

// The history may be in any order. A minute that it gives twice counts once, and as off if either
// spell was an outage.
pub fn Ledger.new(area: Area, evening: Evening, history: [Spell]) -> Ledger {
  claim result.is_of(area, evening, history)
  claim every end: Minute {
    if history.all(spell => spell.span.end <= end) { result.end() <= end }
  }

  var ledger = Ledger { evening, credit: credit_of(area, evening) }

  var edges = List<Edge>()
  for done, spell in history {
    invariant every edge in edges { edge.change == 1 or edge.change == -1 }
    invariant every edge in edges {
      any other in history { edge.minute <= other.span.end }
    }

    // The edges up to any minute add up to the number of spells that cover it.
    invariant every minute: Minute {
      every cut: Cut {
        open_at(edges, cut, minute) == history[..done].count(other => other.covers(cut, minute))
      }
    }

    invariant every other in history[..done] {
      any edge in edges { edge.minute == other.span.end }
    }

    edges.push(Edge { minute: spell.span.start, cut: spell.cut, change: 1 })
    edges.push(Edge { minute: spell.span.end, cut: spell.cut, change: -1 })
  }

  edges.sort_by(edge => edge.minute)

  prove every minute: Minute {
    every cut: Cut {
      open_at(edges, cut, minute) == history.count(other => other.covers(cut, minute))
    }
  }

  var start: Minute = 0, outages = 0, limits = 0
  for done, Edge { minute, cut, change } in edges {
    invariant start == if done == 0 { 0 } else { edges[done - 1].minute }
    invariant ledger.end() <= start and -done <= outages <= done and -done <= limits <= done
    invariant outages == changes_to(edges[..done], :off)
      and limits == changes_to(edges[..done], :limited)

    // The ledger agrees with the history up to `start`, and has nothing after it.
    invariant every earlier: Minute {
      cut_at(ledger.spells(), earlier)
        == if earlier < start { cut_at(history, earlier) } else { none }
    }

    prove every between: Minute {
      if start <= between < minute {
        outages == open_at(edges, :off, between) and limits == open_at(edges, :limited, between)
      }
    } by {
      the_edges_so_far(edges, done, :off, between)
      the_edges_so_far(edges, done, :limited, between)
    }

    prove every between: Minute {
      if start <= between < minute {
        outages >= 0
          and limits >= 0
          and cut_at(history, between)
            == if outages > 0 { :off } else if limits > 0 { :limited } else { none }
      }
    } by {
      a_count_gives_the_cut(history, between)
    }

    if start < minute and outages + limits > 0 {
      span = Span { start, end: minute }
      ledger.add(Spell { span, cut: if outages > 0 { :off } else { :limited } })
    }

    start = minute
    match cut {
      :off => outages += change
      :limited => limits += change
    }
  }

  ledger
}

fn Ledger.burden_of(self, spell: Spell) -> Int {
  claim result == spell_burden(@evening, @credit, spell, 0)
  claim 0 <= result <= heaviest_minute * spell.span.minutes()

  match spell.cut {
    :off => @evening.weigh(spell.span) * whole_load
    :limited => @credit.burden_in(@evening, spell.span)
  }
}

pub fn Ledger.add(edit self, spell: Spell) {
  require if @entries.last() is some(last) { last.spell.span.end <= spell.span.start }
  claim @end() == spell.span.end
  claim @follows(old self, spell)

  burden = @burden_of(spell)
  @entries.push(Entry { spell, burden_before: @total })
  @total += burden
}

// Adds a spell that may begin during the ledger's last outage. The minutes that they share count
// once, as off, so just the rest of the spell is added.
internal fn Ledger.add_rest(edit self, spell: Spell) {
  claim if (old self).is_off_from(spell.span.start) {
    @takes_in(old self, spell)
      and @is_off_from(if spell.cut == :off { spell.span.start } else { spell.span.end })
  }

  start = max(spell.span.start, @entries.last()?.spell.span.end else 0)
  if start < spell.span.end { @add(Spell { ..spell, span: Span { ..spell.span, start } }) }
}

// The burden from `start` on. A spell that began earlier counts for its later part.
pub fn Ledger.since(self, start: Int) -> Int {
  claim result == @sum_since(start)
  claim 0 <= result <= @total

  first = @entries.partition_point(entry => entry.spell.span.end <= start)

  // The spells before `first` count for nothing, and those after it count in full.
  prove @entries[..first].sum(entry => spell_burden(@evening, @credit, entry.spell, start)) == 0
  Entry { spell, burden_before } = @entries.get(first) else return 0
  prove @entries[first + 1..].sum(entry => spell_burden(@evening, @credit, entry.spell, start))
    == @entries[first + 1..].sum(entry => spell_burden(@evening, @credit, entry.spell, 0))
  prove @total
    == burden_before
      + spell_burden(@evening, @credit, spell, 0)
      + @entries[first + 1..].sum(entry => spell_burden(@evening, @credit, entry.spell, 0))
  from_first = @total - burden_before
  if start <= spell.span.start { return from_first }
  from_first - @burden_of(Spell { ..spell, span: Span { ..spell.span, end: start } })
}

pub fn Ledger.minutes(self, cut: Cut) -> Int {
  claim result == minutes_cut(@spells(), cut)
  claim never panics

  proof lengths_add_up_by_minute(@spells(), cut)
  @entries.sum(entry => if entry.spell.cut == cut { entry.spell.span.minutes() } else { 0 })
}

pub type Percent = Decimal(2)

// Each ledger's part of the whole burden. Each is rounded by itself, so that equal burdens get
// equal shares, and so they may not add up to exactly 100.
pub fn shares(ledgers: [Ledger]) -> List<Percent> {
  spec all = ledgers.sum(ledger => ledger.total)
  claim result.size == ledgers.size

  // Each share is to the nearest 0.01%.
  claim every at, share in result {
    if all == 0 {
      share == Percent.units(0)
    } else {
      -all <= 2 * (share.units * all - ledgers[at].total * 10_000) <= all
    }
  }

  var whole: i128 = 0
  for ledger in ledgers { whole += ledger.total }
  if whole == 0 { return List.filled(ledgers.size, Percent.units(0)) }
  ledgers.map(ledger => Percent.units(Int((i128(ledger.total) * 10_000 + whole / 2) / whole)))
}
