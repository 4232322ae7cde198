// What's shed in one period, and the rules that it keeps.
import ./burden { Burden }
import ./clock { Span }
import ./loads
import ./network { Area, Kilowatts, Network }
import ./turns

pub type Supply = on | limited | off

pub data Shedding {
  opened: List<Size>,      // The feeders whose switches are opened.
  supplies: List<Supply>,  // One for each area.
  saved_kw: Int,
  shortfall_kw: Int,
}

// No switch is opened above a protected site.
pub spec fn Shedding.spares_protected_sites(self, network: Network) -> Bool {
  every feeder in @opened { not feeds_protected_site(network, feeder) }
}

pub spec fn feeds_protected_site(network: Network, feeder: Int) -> Bool {
  any site in network.protected_sites { network.feeds(feeder, site.feeder) }
}

// An area is listed as off just when a switch above it is open.
pub spec fn Shedding.lists_who_is_off(self, network: Network) -> Bool {
  @supplies.size == network.areas.size and every at, area in network.areas {
    (@supplies[at] == :off) == any feeder in @opened { network.feeds(feeder, area.feeder) }
  }
}

// Each area counts once, however many switches are open above it and whether or not it has meters.
// Whatever that leaves of the reduction is stated.
pub spec fn Shedding.adds_up(self, network: Network, reduction_kw: Int) -> Bool {
  @supplies.size == network.areas.size
    and @saved_kw == kw_saved_by(@supplies, network)
    and @shortfall_kw == max(reduction_kw - @saved_kw, 0)
}

pub spec fn kw_saved_by(supplies: [Supply], network: Network) -> Int {
  range_list(0, min(supplies.size, network.areas.size)).sum(at => match supplies[at] {
    :on => 0
    :limited => network.areas[at].meter_kw
    :off => network.areas[at].load_kw
  })
}

// In each minute, the areas that are off or limited save at least what's stated, at that hour's
// percents.
pub spec fn Shedding.saves_in_every_minute(self, network: Network, span: Span) -> Bool {
  @supplies.size == network.areas.size and every minute in span.start..span.end {
    @saved_kw <= kw_saved_at(@supplies, network, minute)
  }
}

pub spec fn kw_saved_at(supplies: [Supply], network: Network, minute: Int) -> Int {
  range_list(0, min(supplies.size, network.areas.size)).sum(at => match supplies[at] {
    :on => 0
    :limited => loads.meter_kw_at(network.areas[at], minute)
    :off => loads.load_kw_at(network.areas[at], minute)
  })
}

// No switch is opened if meters alone would do, or while any meter is idle.
pub spec fn Shedding.uses_meters_first(self, network: Network, reduction_kw: Int) -> Bool {
  if @opened.is_empty() { return true }
  network.areas.sum(area => area.meter_kw) < reduction_kw and @uses_every_meter(network)
}

pub spec fn Shedding.uses_every_meter(self, network: Network) -> Bool {
  @supplies.size == network.areas.size and every at, area in network.areas {
    if area.meter_kw > 0 { @supplies[at] != :on }
  }
}

// An area is limited only if that saves something. Unless switches are opened too, which takes
// every meter, the order would be missed without it.
pub spec fn Shedding.needs_each_limit(self, network: Network, reduction_kw: Int) -> Bool {
  @supplies.size == network.areas.size and every at, area in network.areas {
    if @supplies[at] == :limited {
      area.meter_kw > 0 and if @opened.is_empty() { @saved_kw - area.meter_kw < reduction_kw }
    }
  }
}

// Nobody is limited if the meters of the areas with lighter burdens could meet the order.
pub spec fn Shedding.limits_lightest_first(
  self,
  network: Network,
  reduction_kw: Int,
  burdens: [Burden],
) -> Bool {
  @supplies.size == burdens.size and every at, burden in burdens {
    if @supplies[at] == :limited {
      turns.lighter_meters_kw(network, burdens, burden) < reduction_kw
    }
  }
}

// No open switch is above another. Closing any one again would miss the order or add to the
// shortfall, even with its areas' meters limiting and every feeder below it opened in its place.
pub spec fn Shedding.needs_each_switch(self, network: Network, reduction_kw: Int) -> Bool {
  turns.none_is_above_another(network, @opened) and every feeder in @opened {
    lost_kw = network.areas.sum(area => if area.feeder == feeder {
      area.load_kw - area.meter_kw
    } else {
      0
    })

    @saved_kw - lost_kw < min(@saved_kw, reduction_kw)
  }
}

// No switch is opened if the meters and the feeders below it could meet the order. That follows
// from the rules above, so it's only here for the claims of the library's callers.
pub spec fn Shedding.spares_trunks(self, network: Network, reduction_kw: Int) -> Bool {
  claim if @lists_who_is_off(network)
      and @adds_up(network, reduction_kw)
      and @uses_meters_first(network, reduction_kw)
      and @needs_each_switch(network, reduction_kw) {
    result
  } by {
    prove every feeder in @opened {
      network.areas.sum(area => area.meter_kw)
          + below_kw(network, feeder)
          + turns.own_kw(network.areas, feeder)
        <= @saved_kw
    }
  }

  every feeder in @opened {
    network.areas.sum(area => area.meter_kw) + below_kw(network, feeder) < reduction_kw
  }
}

// What switching off the areas on the feeders below this one would save on top of their meters.
pub spec fn below_kw(network: Network, feeder: Int) -> Int {
  network.areas.sum(area => {
    is_below = area.feeder != feeder and network.feeds(feeder, area.feeder)
    if is_below { area.load_kw - area.meter_kw } else { 0 }
  })
}

// Whether `feeder` is an end feeder that's left on, though it would meet the order in the place of
// a heavier one that's opened.
pub spec fn Shedding.passes_over(
  self,
  network: Network,
  reduction_kw: Int,
  burdens: [Burden],
  feeder: Int,
) -> Bool {
  turns.could_stand_in(network, burdens, feeder, @opened, @saved_kw - reduction_kw)
}

// `network` has the period's own figures, from `loads.during`. `burdens` has one for each area, and
// `owed_time_on` lists the areas that can't go off yet.
pub fn shed(
  network: Network,
  reduction_kw: Kilowatts,
  burdens: [Burden],
  owed_time_on: [Size],
) -> Shedding {
  require burdens.size == network.areas.size
  require every area in owed_time_on { area < network.areas.size }
  claim never panics
  claim terminates
  claim result.spares_protected_sites(network)
  claim result.lists_who_is_off(network)
  claim result.adds_up(network, reduction_kw)
  claim result.uses_meters_first(network, reduction_kw)
  claim result.needs_each_limit(network, reduction_kw)
  claim result.limits_lightest_first(network, reduction_kw, burdens)
  claim result.needs_each_switch(network, reduction_kw)
  claim every area in owed_time_on { result.supplies[area] != :off }

  // Nobody loses anything if nothing is ordered.
  claim if reduction_kw == 0 {
    result.opened.is_empty() and result.supplies.all(supply => supply == :on)
  }

  // The grid is never told of more savings than the town has load.
  claim result.saved_kw <= network.areas.sum(area => area.load_kw)

  // A period is short only if nothing more may be shed.
  claim if result.shortfall_kw > 0 { result.uses_every_meter(network) }
  claim every at, area in network.areas {
    if result.shortfall_kw > 0 and result.supplies[at] != :off and area.meter_kw < area.load_kw {
      feeds_protected_site(network, area.feeder)
        or any other in owed_time_on { network.feeds(area.feeder, network.areas[other].feeder) }
    }
  }

  // A lighter end feeder is passed over only if it has to stay on.
  claim every feeder in 0..network.feeders.size {
    if result.passes_over(network, reduction_kw, burdens, feeder) {
      feeds_protected_site(network, feeder)
        or any area in owed_time_on { network.feeds(feeder, network.areas[area].feeder) }
    }
  }

  is_barred = network.needed_by(
    network.protected_sites.map(site => site.feeder)
      + owed_time_on.map(area => network.areas[area].feeder)
  )

  beyond_meters_kw = reduction_kw - network.areas.sum(area => area.meter_kw)
  (is_limited, opened) = if beyond_meters_kw <= 0 {
    (turns.choose_meters(network, burdens, reduction_kw), List<Size>())
  } else {
    (
      network.areas.map(area => area.meter_kw > 0),
      turns.choose_switches(network, burdens, is_barred, beyond_meters_kw),
    )
  }

  supplies = supplies_under(network, opened, is_limited)
  saved_kw = savings(network, supplies)
  prove if beyond_meters_kw > 0 {
    saved_kw == network.areas.sum(area => area.meter_kw) + turns.switched_kw(network, opened)
  }

  prove if opened.is_empty() { saved_kw == turns.limited_kw(network, is_limited) }
  prove if beyond_meters_kw > 0 {
    turns.limited_kw(network, is_limited) == network.areas.sum(area => area.meter_kw)
  }

  prove every burden in burdens {
    turns.lighter_meters_kw(network, burdens, burden) <= network.areas.sum(area => area.meter_kw)
  }

  // Only feeders that aren't barred are cut off, so to save all that they could takes them all.
  prove every area in network.areas {
    if turns.is_cut_off(network, area.feeder, opened) { not is_barred[area.feeder] }
  }

  prove every area in network.areas {
    if saved_kw < reduction_kw and not is_barred[area.feeder] and area.meter_kw < area.load_kw {
      turns.is_cut_off(network, area.feeder, opened)
    }
  }

  Shedding { opened, supplies, saved_kw, shortfall_kw: max(reduction_kw - saved_kw, 0) }
}

fn supplies_under(network: Network, opened: [Size], is_limited: [Bool]) -> List<Supply> {
  is_cut = network.cut_off_by(opened)
  List.filled_by(network.areas.size, at => {
    if is_cut[network.areas[at].feeder] { :off } else if is_limited[at] { :limited } else { :on }
  })
}

fn savings(network: Network, supplies: [Supply]) -> Int {
  require supplies.size == network.areas.size
  claim result == kw_saved_by(supplies, network)

  var saved_kw = 0
  for at, area in network.areas { saved_kw += saving(area, supplies[at]) }
  saved_kw
}

pub fn saving(area: Area, supply: Supply) -> Kilowatts {
  match supply {
    :on => 0
    :limited => area.meter_kw
    :off => area.load_kw
  }
}
