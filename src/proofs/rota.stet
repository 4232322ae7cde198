// The lemmas for rota.stet, and the terms that only its proofs use.
part of rota

// The rules for a period that don't depend on what came before it.
spec fn is_sound_by_itself(network: Network, shedding: Shedding, period: Period) -> Bool {
  lowest = loads.at_their_lowest(network, period.span)
  shedding.spares_protected_sites(network)
    and shedding.lists_who_is_off(network)
    and shedding.saves_in_every_minute(network, period.span)
    and shedding.adds_up(lowest, period.reduction_kw)
    and shedding.uses_meters_first(lowest, period.reduction_kw)
    and shedding.needs_each_limit(lowest, period.reduction_kw)
    and shedding.needs_each_switch(lowest, period.reduction_kw)
    and if period.reduction_kw == 0 { shedding.supplies.all(supply => supply == :on) }
}

// The rules for a period that depend on the history and the `earlier` periods.
spec fn respects_the_past(
  town: Town,
  earlier: [Shedding],
  shedding: Shedding,
  period: Period,
) -> Bool {
  limits_in_turn(town, earlier, shedding, period)
    and opens_in_turn(town, earlier, shedding, period)
    and gives_time_on(town, earlier, shedding, period.span.start)
    and if shedding.shortfall_kw > 0 {
      sheds_all_it_may(town, earlier, shedding, period.span.start)
    }
}

spec fn is_last_outage(town: Town, earlier: [Shedding], area: Int, end: Minute?) -> Bool {
  0 <= area < town.network.areas.size and every start: Minute {
    is_owed_time_on(town, earlier, area, start)
      == is_still_owed_time_on(town.network.areas[area], end, start)
  }
}

spec fn are_up_to_date(town: Town, earlier: [Shedding], ledgers: [Ledger]) -> Bool {
  ledgers.size == town.network.areas.size and every at, ledger in ledgers {
    ledger.is_of(town.network.areas[at], town.evening, spells_of(town, earlier, at))
  }
}

spec fn is_recorded(
  before: Ledger,
  after: Ledger,
  supply: Supply,
  span: Span,
  outage: Span,
) -> Bool {
  match supply {
    :on => after == before
    :limited => after.takes_in(before, Spell { span, cut: :limited })
    :off => after.takes_in(before, Spell { span: outage, cut: :off })
  }
}

proof fn ledgers_hold_the_burdens(town: Town, earlier: [Shedding], ledgers: [Ledger], start: Int) {
  require are_up_to_date(town, earlier, ledgers)

  spec burdens = burdens_of(town, earlier, start)
  claim every at, ledger in ledgers {
    ledger.sum_since(start) == burdens[at].recent and ledger.total == burdens[at].whole
  } by {
    spec spells = spells_of(town, earlier, at)
    burden.counts_each_minute(ledger, town.network.areas[at], town.evening, spells, start)
    burden.counts_each_minute(ledger, town.network.areas[at], town.evening, spells, 0)
  }
}

proof fn recording_keeps_up_to_date(
  town: Town,
  earlier: [Shedding],
  shedding: Shedding,
  outage: Span,
  before: [Ledger],
  after: [Ledger],
) {
  require are_up_to_date(town, earlier, before) and earlier.size < town.periods.size

  spec span = town.periods[earlier.size].span

  require outage.start == span.start and outage.end == span.end + town.restore_minutes
  require after.size == before.size == shedding.supplies.size
  require every at, supply in shedding.supplies {
    is_recorded(before[at], after[at], supply, span, outage)
  }

  claim are_up_to_date(town, earlier + [shedding], after)

  prove every at, ledger in after {
    ledger.is_of(town.network.areas[at], town.evening, spells_of(town, earlier + [shedding], at))
  } by {
    spec cut = if shedding.supplies[at] == :off { burden.Cut.off } else { burden.Cut.limited }
    burden.keeps_one_more(
      before[at],
      ledger,
      town.network.areas[at],
      town.evening,
      spells_of(town, earlier, at),
      Spell { span: if cut == :off { outage } else { span }, cut },
    )
  }
}

proof fn the_lowest_figures_are_safe(network: Network, span: Span, shedding: Shedding) {
  require shedding.supplies.size == network.areas.size
  require shedding.saved_kw == kw_saved_by(shedding.supplies, loads.at_their_lowest(network, span))

  claim shedding.saves_in_every_minute(network, span)

  spec lowest = loads.at_their_lowest(network, span)
  prove every minute in span.start..span.end {
    shedding.saved_kw <= kw_saved_at(shedding.supplies, network, minute)
  } by {
    prove every at, area in network.areas {
      lowest.areas[at].load_kw <= loads.load_kw_at(area, minute)
        and lowest.areas[at].meter_kw <= loads.meter_kw_at(area, minute)
    } by {
      // Neither figure falls as the percent rises, despite the rounding.
      loads.no_minute_saves_less(area, span, minute)
    }
  }
}
