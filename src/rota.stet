// Plans a town's periods one after another, so that each is judged by the outages before it.
part rota/terms, proofs/rota

import ./burden { Burden, Cut, Ledger, Spell }
import ./clock { Minute, Span, minutes_per_day }
import ./loads
import ./network { Area, Network }
import ./shedding { Shedding, Supply, feeds_protected_site, kw_saved_at, kw_saved_by, shed }
import ./town { Period, Town }

pub data Rota {
  sheddings: List<Shedding>,  // One for each period.
  ledgers: List<Ledger>,      // One for each area, with its history and this rota.
}

pub fn plan(town: Town) -> Rota {
  // Every town gets a rota.
  claim never panics
  claim terminates

  claim result.sheddings.size == town.periods.size
  claim every shedding in result.sheddings { shedding.spares_protected_sites(town.network) }
  claim every shedding in result.sheddings { shedding.lists_who_is_off(town.network) }
  claim every at, shedding in result.sheddings {
    shedding.adds_up(network_in(town, at), town.periods[at].reduction_kw)
  }

  // No period is met only on paper.
  claim every at, shedding in result.sheddings {
    shedding.saves_in_every_minute(town.network, town.periods[at].span)
  }

  claim every at, shedding in result.sheddings {
    shedding.uses_meters_first(network_in(town, at), town.periods[at].reduction_kw)
  }

  claim every at, shedding in result.sheddings {
    shedding.needs_each_limit(network_in(town, at), town.periods[at].reduction_kw)
  }

  claim every at, shedding in result.sheddings {
    shedding.needs_each_switch(network_in(town, at), town.periods[at].reduction_kw)
  }

  claim every at, shedding in result.sheddings {
    if town.periods[at].reduction_kw == 0 { shedding.supplies.all(supply => supply == :on) }
  }

  claim every at, shedding in result.sheddings {
    gives_time_on(town, result.sheddings[..at], shedding, town.periods[at].span.start)
  }

  claim every at, shedding in result.sheddings {
    if shedding.shortfall_kw > 0 {
      sheds_all_it_may(town, result.sheddings[..at], shedding, town.periods[at].span.start)
    }
  }

  claim every at, shedding in result.sheddings {
    limits_in_turn(town, result.sheddings[..at], shedding, town.periods[at])
  }

  claim every at, shedding in result.sheddings {
    opens_in_turn(town, result.sheddings[..at], shedding, town.periods[at])
  }

  // Each minute without power counts once, the waits included, in the burden and in the time off.
  claim result.ledgers.map(ledger => ledger.total)
    == burdens_of(town, result.sheddings, 0).map(each => each.whole)
  claim every at, ledger in result.ledgers {
    every cut: Cut {
      ledger.minutes(cut) == burden.minutes_cut(spells_of(town, result.sheddings, at), cut)
    }
  }

  areas = town.network.areas
  var ledgers = List.filled_by(areas.size, at => Ledger(areas[at], town.evening, town.history[at]))
  var back_on = town.history.map(spells => end_of_last_outage(spells))
  var sheddings = List<Shedding>()
  has_profiles = areas.any(area => area.variation is not none)
  for done, period in town.periods {
    invariant sheddings.size == done and back_on.size == areas.size
    invariant every area, since in back_on { is_last_outage(town, sheddings, area, since) }

    // Only a wait reaches into the next period.
    invariant every ledger in ledgers {
      done == town.periods.size or ledger.is_off_from(town.periods[done].span.start)
    }

    // Each ledger holds its area's history and the rota so far.
    invariant are_up_to_date(town, sheddings, ledgers)

    // The periods so far keep every rule.
    invariant every at, past in sheddings {
      is_sound_by_itself(town.network, past, town.periods[at])
    }

    invariant every at, past in sheddings {
      respects_the_past(town, sheddings[..at], past, town.periods[at])
    }

    recent_start = period.span.start - town.recent_days * minutes_per_day
    burdens =
      ledgers.map(ledger => Burden { recent: ledger.since(recent_start), whole: ledger.total })
    owed_time_on = areas_owed_time_on(town, back_on, period.span.start)
    shedding = shed_in(town.network, has_profiles, period, burdens, owed_time_on)

    // The period was judged by the right burdens, and passed over only areas that are owed time on.
    proof ledgers_hold_the_burdens(town, sheddings, ledgers, recent_start)
    prove burdens == burdens_of(town, sheddings, recent_start)
    prove every area in owed_time_on { is_owed_time_on(town, sheddings, area, period.span.start) }

    // What `shed` says of the period's network is true of the town's.
    proof loads.the_tree_is_the_same(town.network, period.span)
    proof the_lowest_figures_are_safe(town.network, period.span, shedding)
    prove is_sound_by_itself(town.network, shedding, period)

    // So this period keeps the rules on end feeders and shortfalls.
    prove opens_in_turn(town, sheddings, shedding, period)
    prove if shedding.shortfall_kw > 0 {
      sheds_all_it_may(town, sheddings, shedding, period.span.start)
    }

    outage = town.outage_in(period.span)
    spec before = ledgers
    record(edit ledgers, shedding, period.span, outage)
    proof recording_keeps_up_to_date(town, sheddings, shedding, outage, before, ledgers)
    for area, supply in shedding.supplies {
      if supply == :off { back_on[area] = outage.end }
    }

    sheddings.push(shedding)
  }

  proof ledgers_hold_the_burdens(town, sheddings, ledgers, 0)
  Rota { sheddings, ledgers }
}

// Sheds by the figures that count in the period. Without profiles those are the network's own,
// which saves copying it.
fn shed_in(
  network: Network,
  has_profiles: Bool,
  period: Period,
  burdens: [Burden],
  owed_time_on: [Size],
) -> Shedding {
  require burdens.size == network.areas.size
  proved require every area in owed_time_on { area < network.areas.size }
  proved require has_profiles or network.areas.all(area => area.variation is none)
  claim result
    == shed(loads.at_their_lowest(network, period.span), period.reduction_kw, burdens, owed_time_on)

  if has_profiles {
    shed(loads.during(network, period.span), period.reduction_kw, burdens, owed_time_on)
  } else {
    proof loads.nothing_varies_without_profiles(network, period.span)
    shed(network, period.reduction_kw, burdens, owed_time_on)
  }
}

fn end_of_last_outage(history: [Spell]) -> Minute? {
  history.filter(spell => spell.cut == :off).map(spell => spell.span.end).max()
}

// `back_on` has the end of each area's last outage.
fn areas_owed_time_on(town: Town, back_on: [Minute?], start: Minute) -> List<Size> {
  require back_on.size == town.network.areas.size
  claim every at in result { at < back_on.size }
  claim every at, area in town.network.areas {
    result.has(at) == is_still_owed_time_on(area, back_on[at], start)
  }

  List<Size>
    .filled_by(back_on.size, at => at)
    .filter(at => is_still_owed_time_on(town.network.areas[at], back_on[at], start))
}

// An area that's still waiting has had no time on, which is enough only if its minimum is 0.
fn is_still_owed_time_on(area: Area, back_on: Minute?, start: Minute) -> Bool {
  back_on is some(since) and max(start - since, 0) < area.min_on_minutes
}

fn record(edit ledgers: [Ledger], shedding: Shedding, span: Span, outage: Span) {
  require ledgers.size == shedding.supplies.size
  proved require outage.start == span.start
  proved require every ledger in ledgers { ledger.is_off_from(span.start) }
  claim every area, supply in shedding.supplies {
    is_recorded((old ledgers)[area], ledgers[area], supply, span, outage)
  }

  claim every ledger in ledgers { ledger.is_off_from(span.end) }

  for area, supply in shedding.supplies {
    match supply {
      :on => {}
      :limited => ledgers[area].add_rest(Spell { span, cut: :limited })
      :off => ledgers[area].add_rest(Spell { span: outage, cut: :off })
    }
  }
}
