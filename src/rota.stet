// Plans a town's periods one after another, so that each is judged by the outages before it.
part proofs/rota

import ./burden { Burden, Cut, Ledger, Spell }
import ./clock { Minute, Span, minutes_per_day }
import ./loads
import ./network { Area, Network }
import ./shedding { Shedding, Supply, feeds_protected_site, kw_saved_at, kw_saved_by, shed }
import ./town { Period, Town }

pub data Rota {
  sheddings: List<Shedding>,  // One for each period.
  ledgers: List<Ledger>,      // One for each area, with its history and this rota.
}

// The town's network, with the figures that count in the period at `at`.
pub spec fn network_in(town: Town, at: Int) -> Network {
  period = town.periods.get(at) else return town.network
  loads.at_their_lowest(town.network, period.span)
}

// Whether the area is owed time on at `start` for one of its outages, either in its history or in
// the `earlier` periods. An area has no time on until its wait is over.
pub spec fn is_owed_time_on(town: Town, earlier: [Shedding], area: Int, start: Int) -> Bool {
  if not 0 <= area < town.network.areas.size { return false }
  min_on = town.network.areas[area].min_on_minutes
  if min_on == 0 { return false }
  in_history = any spell in town.history[area] {
    spell.cut == :off and start - spell.span.end < min_on
  }

  in_history or any at in 0..min(earlier.size, town.periods.size) {
    back_on = town.periods[at].span.end + town.restore_minutes
    earlier[at].supplies.get(area) == :off and start - back_on < min_on
  }
}

// Every area that's off in the period has had its minimum time on.
pub spec fn gives_time_on(town: Town, earlier: [Shedding], shedding: Shedding, start: Int) -> Bool {
  every area, supply in shedding.supplies {
    if supply == :off { not is_owed_time_on(town, earlier, area, start) }
  }
}

// Every meter is limiting, and any area with more to give is on a feeder that has to stay on.
pub spec fn sheds_all_it_may(
  town: Town,
  earlier: [Shedding],
  shedding: Shedding,
  start: Int,
) -> Bool {
  network = network_in(town, earlier.size)
  shedding.uses_every_meter(network) and every at, area in network.areas {
    if shedding.supplies[at] != :off and area.meter_kw < area.load_kw {
      feeds_protected_site(network, area.feeder) or any other, below in network.areas {
        network.feeds(area.feeder, below.feeder) and is_owed_time_on(town, earlier, other, start)
      }
    }
  }
}

// An area's spells, in its history and in the `earlier` periods. The rota's outages include their
// waits, so they may overlap the spells after them.
pub spec fn spells_of(town: Town, earlier: [Shedding], area: Int) -> [Spell] {
  last = earlier.last() else return town.history.get(area) else []
  before = spells_of(town, earlier[..earlier.size - 1], area)
  period = town.periods.get(earlier.size - 1) else return before
  match last.supplies.get(area) else :on {
    :on => before
    :limited => before + [Spell { span: period.span, cut: :limited }]
    :off => {
      span = Span { start: period.span.start, end: period.span.end + town.restore_minutes }
      before + [Spell { span, cut: :off }]
    }
  }
}

// Each area's recent and whole burdens, in its history and in the `earlier` periods.
pub spec fn burdens_of(town: Town, earlier: [Shedding], recent_start: Int) -> [Burden] {
  range_list(0, town.network.areas.size).map(at => {
    spells = spells_of(town, earlier, at)
    Burden {
      recent: burden.burden_since(town.network.areas[at], town.evening, spells, recent_start),
      whole: burden.burden_since(town.network.areas[at], town.evening, spells, 0),
    }
  })
}

// The meters are taken in order of each area's burden in the recent days before the period, and
// where those are equal, of its whole burden so far.
pub spec fn limits_in_turn(
  town: Town,
  earlier: [Shedding],
  shedding: Shedding,
  period: Period,
) -> Bool {
  burdens = burdens_of(town, earlier, period.span.start - town.recent_days * 1440)
  shedding.limits_lightest_first(network_in(town, earlier.size), period.reduction_kw, burdens)
}

// No end feeder is opened while a lighter one that's on, and free to go off, could meet the order
// in its place.
pub spec fn opens_in_turn(
  town: Town,
  earlier: [Shedding],
  shedding: Shedding,
  period: Period,
) -> Bool {
  network = network_in(town, earlier.size)
  burdens = burdens_of(town, earlier, period.span.start - town.recent_days * 1440)
  every feeder in 0..network.feeders.size {
    if shedding.passes_over(network, period.reduction_kw, burdens, feeder) {
      feeds_protected_site(network, feeder) or any at, area in network.areas {
        network.feeds(feeder, area.feeder) and is_owed_time_on(town, earlier, at, period.span.start)
      }
    }
  }
}

pub fn plan(town: Town) -> Rota {
  // Every town gets a rota.
  claim never panics
  claim terminates

  claim result.sheddings.size == town.periods.size
  claim every shedding in result.sheddings { shedding.spares_protected_sites(town.network) }
  claim every shedding in result.sheddings { shedding.lists_who_is_off(town.network) }
  claim every at, shedding in result.sheddings {
    shedding.adds_up(network_in(town, at), town.periods[at].reduction_kw)
  }

  // No period is met only on paper.
  claim every at, shedding in result.sheddings {
    shedding.saves_in_every_minute(town.network, town.periods[at].span)
  }

  claim every at, shedding in result.sheddings {
    shedding.uses_meters_first(network_in(town, at), town.periods[at].reduction_kw)
  }

  claim every at, shedding in result.sheddings {
    shedding.needs_each_limit(network_in(town, at), town.periods[at].reduction_kw)
  }

  claim every at, shedding in result.sheddings {
    shedding.needs_each_switch(network_in(town, at), town.periods[at].reduction_kw)
  }

  claim every at, shedding in result.sheddings {
    if town.periods[at].reduction_kw == 0 { shedding.supplies.all(supply => supply == :on) }
  }

  claim every at, shedding in result.sheddings {
    gives_time_on(town, result.sheddings[..at], shedding, town.periods[at].span.start)
  }

  claim every at, shedding in result.sheddings {
    if shedding.shortfall_kw > 0 {
      sheds_all_it_may(town, result.sheddings[..at], shedding, town.periods[at].span.start)
    }
  }

  claim every at, shedding in result.sheddings {
    limits_in_turn(town, result.sheddings[..at], shedding, town.periods[at])
  }

  claim every at, shedding in result.sheddings {
    opens_in_turn(town, result.sheddings[..at], shedding, town.periods[at])
  }

  // Each minute without power counts once, the waits included, in the burden and in the time off.
  claim result.ledgers.map(ledger => ledger.total)
    == burdens_of(town, result.sheddings, 0).map(each => each.whole)
  claim every at, ledger in result.ledgers {
    every cut: Cut {
      ledger.minutes(cut) == burden.minutes_cut(spells_of(town, result.sheddings, at), cut)
    }
  }

  areas = town.network.areas
  var ledgers = List.filled_by(areas.size, at => Ledger(areas[at], town.evening, town.history[at]))
  var back_on = town.history.map(spells => end_of_last_outage(spells))
  var sheddings = List<Shedding>(), network = town.network
  has_profiles = areas.any(area => area.variation is not none)
  for done, Period { span, reduction_kw } in town.periods {
    invariant sheddings.size == done and back_on.size == areas.size
    invariant every area, since in back_on { is_last_outage(town, sheddings, area, since) }

    // Only a wait reaches into the next period.
    invariant every ledger in ledgers {
      done == town.periods.size or ledger.is_off_from(town.periods[done].span.start)
    }

    // Each ledger holds its area's history and the rota so far.
    invariant are_up_to_date(town, sheddings, ledgers)
    invariant every at, past in sheddings {
      limits_in_turn(town, sheddings[..at], past, town.periods[at])
    }

    invariant every at, past in sheddings {
      opens_in_turn(town, sheddings[..at], past, town.periods[at])
    }

    invariant every at, past in sheddings {
      gives_time_on(town, sheddings[..at], past, town.periods[at].span.start)
    }

    invariant every at, past in sheddings {
      if past.shortfall_kw > 0 {
        sheds_all_it_may(town, sheddings[..at], past, town.periods[at].span.start)
      }
    }

    recent_start = span.start - town.recent_days * minutes_per_day
    burdens =
      ledgers.map(ledger => Burden { recent: ledger.since(recent_start), whole: ledger.total })
    proof ledgers_hold_the_burdens(town, sheddings, ledgers, recent_start)
    prove burdens == burdens_of(town, sheddings, recent_start)
    owed_time_on = areas_owed_time_on(town, back_on, span.start)

    // Without profiles, this would only copy the network.
    if has_profiles { network = loads.during(town.network, span) }

    // Skipping the copy changes no figure.
    proof loads.nothing_varies_without_profiles(town.network, span)
    prove network == network_in(town, done)

    // What `shed` says of the period's feeders is true of the town's.
    proof loads.the_tree_is_the_same(town.network, span)
    shedding = shed(network, reduction_kw, burdens, owed_time_on)
    proof the_lowest_figures_are_safe(town.network, span, shedding)

    // `shed` passes over these areas, which is allowed only if they really are owed time on.
    prove every area in owed_time_on { is_owed_time_on(town, sheddings, area, span.start) }

    // So this period keeps the rule on end feeders.
    prove opens_in_turn(town, sheddings, shedding, town.periods[done])

    outage = town.outage_in(span)
    spec before = ledgers
    record(edit ledgers, shedding, span, outage)
    proof recording_keeps_up_to_date(town, sheddings, shedding, outage, before, ledgers)
    for area, supply in shedding.supplies {
      if supply == :off { back_on[area] = outage.end }
    }

    sheddings.push(shedding)
  }

  proof ledgers_hold_the_burdens(town, sheddings, ledgers, 0)
  Rota { sheddings, ledgers }
}

spec fn is_last_outage(town: Town, earlier: [Shedding], area: Int, end: Minute?) -> Bool {
  0 <= area < town.network.areas.size and every start: Minute {
    is_owed_time_on(town, earlier, area, start)
      == is_still_owed_time_on(town.network.areas[area], end, start)
  }
}

fn end_of_last_outage(history: [Spell]) -> Minute? {
  history.filter(spell => spell.cut == :off).map(spell => spell.span.end).max()
}

// `back_on` has the end of each area's last outage.
fn areas_owed_time_on(town: Town, back_on: [Minute?], start: Minute) -> List<Size> {
  require back_on.size == town.network.areas.size
  claim every at in result { at < back_on.size }
  claim every at, area in town.network.areas {
    result.has(at) == is_still_owed_time_on(area, back_on[at], start)
  }

  List<Size>
    .filled_by(back_on.size, at => at)
    .filter(at => is_still_owed_time_on(town.network.areas[at], back_on[at], start))
}

// An area that's still waiting has had no time on, which is enough only if its minimum is 0.
fn is_still_owed_time_on(area: Area, back_on: Minute?, start: Minute) -> Bool {
  back_on is some(since) and max(start - since, 0) < area.min_on_minutes
}

fn record(edit ledgers: [Ledger], shedding: Shedding, span: Span, outage: Span) {
  require ledgers.size == shedding.supplies.size
  proved require outage.start == span.start
  proved require every ledger in ledgers { ledger.is_off_from(span.start) }
  claim every area, supply in shedding.supplies {
    is_recorded((old ledgers)[area], ledgers[area], supply, span, outage)
  }

  claim every ledger in ledgers { ledger.is_off_from(span.end) }

  for area, supply in shedding.supplies {
    match supply {
      :on => {}
      :limited => ledgers[area].add_rest(Spell { span, cut: :limited })
      :off => ledgers[area].add_rest(Spell { span: outage, cut: :off })
    }
  }
}
