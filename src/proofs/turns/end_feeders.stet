// The lemmas for turns/end_feeders.stet, and the terms that only proofs use.
part of turns

// Whether this is an end feeder with load to shed, and has that feeder's own figures.
spec fn Candidate.is_end_of(self, network: Network, burdens: [Burden]) -> Bool {
  @feeder < network.feeders.size
    and is_end_feeder(network, @feeder)
    and 0 < @kw == own_kw(network.areas, @feeder)
    and @mean_burden.recent == own_mean(network, recent_of(burdens), @feeder)
    and @mean_burden.whole == own_mean(network, whole_of(burdens), @feeder)
}

spec fn is_lightest_first(ends: [Candidate]) -> Bool {
  every at, end in ends {
    every earlier in 0..at {
      not end.mean_burden.is_lighter_than(ends[earlier].mean_burden)
    }
  }
}

spec fn feeders_differ(ends: [Candidate]) -> Bool { ends.all_distinct(end => end.feeder) }

// Whether none of the `ends` could stand in for `end`, if its switch is open.
spec fn keeps_its_turn(
  network: Network,
  ends: [Candidate],
  end: Candidate,
  switches: Switches,
) -> Bool {
  not switches.opened().has(end.feeder) or every other in ends {
    if not is_cut_off(network, other.feeder, switches.opened())
        and other.mean_burden.is_lighter_than(end.mean_burden) {
      end.kw - other.kw > switches.spare_kw
    }
  }
}

// Whether each switch that's newly open is that of one of the `ends`.
spec fn opens_only(ends: [Candidate], before: Switches, after: Switches) -> Bool {
  every feeder, is_open in after.is_open {
    if is_open and before.is_open.get(feeder) != true {
      any end in ends { end.feeder == feeder }
    }
  }
}

// Whether each switch has load of its own, so that no end feeder is above it.
spec fn each_has_load(network: Network, opened: [Size]) -> Bool {
  every feeder in opened { own_kw(network.areas, feeder) > 0 }
}

proof fn what_is_spare_fits(network: Network, switches: Switches, feeder: Int) {
  require switches.needed_kw(network) >= 0

  claim switches.spare_kw + own_kw(network.areas, feeder) < 1 << 63
}

// What follows when `more` has one more end feeder's switch open than `fewer`.
spec fn adds_an_end(
  network: Network,
  burdens: [Burden],
  fewer: [Size],
  more: [Size],
  end: Candidate,
) -> Bool {
  switched_kw(network, more) == switched_kw(network, fewer) + end.kw
    and switched_rank(network, burdens, more)
      == switched_rank(network, burdens, fewer) + rank(network, burdens, end.feeder)
    and every other in 0..network.feeders.size {
      if other != end.feeder and own_kw(network.areas, other) > 0 {
        is_cut_off(network, other, more) == is_cut_off(network, other, fewer)
      }
    }
}

proof fn opening_an_end(
  network: Network,
  burdens: [Burden],
  before: Switches,
  after: Switches,
  end: Candidate,
) {
  require before.are_sound(network) and each_has_load(network, before.opened())
  require end.is_end_of(network, burdens) and not is_cut_off(network, end.feeder, before.opened())
  require after.is_open == before.is_open.with_item_at(end.feeder, true)

  claim are_apart(network, after.opened()) and each_has_load(network, after.opened())
  claim adds_an_end(network, burdens, before.opened(), after.opened(), end)

  prove every feeder in after.opened() { before.opened().has(feeder) or feeder == end.feeder }
  prove after.opened().has(end.feeder)

  one_more_feeder(network, burdens, before.opened(), after.opened(), end.feeder)
}

proof fn closing_an_end(
  network: Network,
  burdens: [Burden],
  before: Switches,
  after: Switches,
  end: Candidate,
) {
  require before.are_sound(network) and each_has_load(network, before.opened())
  require end.is_end_of(network, burdens) and before.is_open[end.feeder]
  require after.is_open == before.is_open.with_item_at(end.feeder, false)

  claim are_apart(network, after.opened()) and each_has_load(network, after.opened())
  claim adds_an_end(network, burdens, after.opened(), before.opened(), end)

  prove every feeder in before.opened() { after.opened().has(feeder) or feeder == end.feeder }
  prove every feeder in after.opened() { before.opened().has(feeder) and feeder != end.feeder }
  prove before.opened().has(end.feeder)

  one_more_feeder(network, burdens, after.opened(), before.opened(), end.feeder)
}
