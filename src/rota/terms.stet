// The terms in which `plan` claims that each period is judged by all that came before it.
part of rota

// The town's network, with the figures that count in the period at `at`.
pub spec fn network_in(town: Town, at: Int) -> Network {
  period = town.periods.get(at) else return town.network
  loads.at_their_lowest(town.network, period.span)
}

// Whether the area is owed time on at `start` for one of its outages, either in its history or in
// the `earlier` periods. An area has no time on until its wait is over.
pub spec fn is_owed_time_on(town: Town, earlier: [Shedding], area: Int, start: Int) -> Bool {
  if not 0 <= area < town.network.areas.size { return false }
  min_on = town.network.areas[area].min_on_minutes
  if min_on == 0 { return false }
  in_history = any spell in town.history[area] {
    spell.cut == :off and start - spell.span.end < min_on
  }

  in_history or any at in 0..min(earlier.size, town.periods.size) {
    back_on = town.periods[at].span.end + town.restore_minutes
    earlier[at].supplies.get(area) == :off and start - back_on < min_on
  }
}

// Every area that's off in the period has had its minimum time on.
pub spec fn gives_time_on(town: Town, earlier: [Shedding], shedding: Shedding, start: Int) -> Bool {
  every area, supply in shedding.supplies {
    if supply == :off { not is_owed_time_on(town, earlier, area, start) }
  }
}

// Every meter is limiting, and any area with more to give is on a feeder that has to stay on.
pub spec fn sheds_all_it_may(
  town: Town,
  earlier: [Shedding],
  shedding: Shedding,
  start: Int,
) -> Bool {
  network = network_in(town, earlier.size)
  shedding.uses_every_meter(network) and every at, area in network.areas {
    if shedding.supplies[at] != :off and area.meter_kw < area.load_kw {
      feeds_protected_site(network, area.feeder) or any other, below in network.areas {
        network.feeds(area.feeder, below.feeder) and is_owed_time_on(town, earlier, other, start)
      }
    }
  }
}

// An area's spells, in its history and in the `earlier` periods. The rota's outages include their
// waits, so they may overlap the spells after them.
pub spec fn spells_of(town: Town, earlier: [Shedding], area: Int) -> [Spell] {
  last = earlier.last() else return town.history.get(area) else []
  before = spells_of(town, earlier[..earlier.size - 1], area)
  period = town.periods.get(earlier.size - 1) else return before
  match last.supplies.get(area) else :on {
    :on => before
    :limited => before + [Spell { span: period.span, cut: :limited }]
    :off => {
      span = Span { start: period.span.start, end: period.span.end + town.restore_minutes }
      before + [Spell { span, cut: :off }]
    }
  }
}

// Each area's recent and whole burdens, in its history and in the `earlier` periods.
pub spec fn burdens_of(town: Town, earlier: [Shedding], recent_start: Int) -> [Burden] {
  range_list(0, town.network.areas.size).map(at => {
    spells = spells_of(town, earlier, at)
    Burden {
      recent: burden.burden_since(town.network.areas[at], town.evening, spells, recent_start),
      whole: burden.burden_since(town.network.areas[at], town.evening, spells, 0),
    }
  })
}

// The meters are taken in order of each area's burden in the recent days before the period, and
// where those are equal, of its whole burden so far.
pub spec fn limits_in_turn(
  town: Town,
  earlier: [Shedding],
  shedding: Shedding,
  period: Period,
) -> Bool {
  burdens = burdens_of(town, earlier, period.span.start - town.recent_days * 1440)
  shedding.limits_lightest_first(network_in(town, earlier.size), period.reduction_kw, burdens)
}

// No end feeder is opened while a lighter one that's on, and free to go off, could meet the order
// in its place.
pub spec fn opens_in_turn(
  town: Town,
  earlier: [Shedding],
  shedding: Shedding,
  period: Period,
) -> Bool {
  network = network_in(town, earlier.size)
  burdens = burdens_of(town, earlier, period.span.start - town.recent_days * 1440)
  every feeder in 0..network.feeders.size {
    if shedding.passes_over(network, period.reduction_kw, burdens, feeder) {
      feeds_protected_site(network, feeder) or any at, area in network.areas {
        network.feeds(feeder, area.feeder) and is_owed_time_on(town, earlier, at, period.span.start)
      }
    }
  }
}
