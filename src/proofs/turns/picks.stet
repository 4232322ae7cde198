// The lemmas for turns/picks.stet, and the terms that only proofs use.
part of turns

spec fn feeders_of(picks: [Candidate]) -> [Size] { picks.map(pick => pick.feeder) }

// Each pick saves something, and is credited with just what it adds to the picks before it.
spec fn each_adds_its_branch(network: Network, picks: [Candidate]) -> Bool {
  every at, pick in picks {
    earlier = feeders_of(picks[..at])
    not is_cut_off(network, pick.feeder, earlier)
      and 0 < pick.kw == branch_kw(network, pick.feeder, earlier)
  }
}

proof fn a_branch_includes_its_own_load(network: Network, feeder: Int, opened: [Size]) {
  require not is_cut_off(network, feeder, opened)

  claim own_kw(network.areas, feeder) <= branch_kw(network, feeder, opened)
}

proof fn a_switch_saves_its_branch(network: Network, feeder: Size, opened: [Size]) {
  claim switched_kw(network, opened + [feeder])
    == switched_kw(network, opened) + branch_kw(network, feeder, opened)
}

proof fn a_switch_shrinks_the_branches_above(
  network: Network,
  burdens: [Int],
  feeder: Size,
  opened: [Size],
) {
  claim every upper in 0..network.feeders.size {
    if not network.feeds(feeder, upper) {
      branch_kw(network, upper, opened + [feeder])
          == branch_kw(network, upper, opened)
            - if network.feeds(upper, feeder) { branch_kw(network, feeder, opened) } else { 0 }
        and branch_burden(network, burdens, upper, opened + [feeder])
          == branch_burden(network, burdens, upper, opened)
            - if network.feeds(upper, feeder) {
              branch_burden(network, burdens, feeder, opened)
            } else {
              0
            }
    }
  } by {
    prove every area in network.areas {
      if network.feeds(feeder, area.feeder) {
        network.feeds(upper, area.feeder) == network.feeds(upper, feeder)
      }
    } by {
      feeding_is_linear(network, upper, feeder, area.feeder)
      feeding_is_transitive(network, upper, feeder, area.feeder)
    }
  }
}

proof fn a_pick_adds_its_branch_unless_it_is_cut_off(
  network: Network,
  pick: Size,
  earlier: [Size],
  later: [Size],
) {
  require every feeder in later { not network.feeds(pick, feeder) }

  claim switched_kw(network, earlier + [pick] + later)
    == switched_kw(network, earlier + later)
      + if is_cut_off(network, pick, later) { 0 } else { branch_kw(network, pick, earlier) }

  prove every area in network.areas {
    every upper in later {
      if network.feeds(pick, area.feeder) {
        network.feeds(upper, area.feeder) == network.feeds(upper, pick)
      }
    }
  } by {
    feeding_is_linear(network, upper, pick, area.feeder)
    feeding_is_transitive(network, upper, pick, area.feeder)
  }
}

spec fn is_queued(queue: [Candidate], feeder: Int, kw: Int) -> Bool {
  any waiting in queue { waiting.feeder == feeder and waiting.kw == kw }
}

spec fn could_be_picked(network: Network, is_barred: [Bool], opened: [Size], feeder: Int) -> Bool {
  own_kw(network.areas, feeder) > 0
    and is_barred.get(feeder) == false
    and not is_cut_off(network, feeder, opened)
}

spec fn all_have_more_below(network: Network, is_barred: [Bool], opened: [Size]) -> Bool {
  every feeder in 0..network.feeders.size {
    if could_be_picked(network, is_barred, opened, feeder) {
      branch_kw(network, feeder, opened) > own_kw(network.areas, feeder)
    }
  }
}

// If each feeder that could be picked has more load below it, there's no lowest one, and so none.
proof fn nothing_is_left(network: Network, is_barred: [Bool], opened: [Size]) {
  require is_barred.size == network.feeders.size and network.marks_all_above(is_barred)
  require all_have_more_below(network, is_barred, opened)

  claim switched_kw(network, opened) >= allowed_kw(network, is_barred)

  prove every area in network.areas {
    not could_be_picked(network, is_barred, opened, area.feeder)
  } by {
    none_is_lowest(network, is_barred, opened, area.feeder)
  }
}

proof fn none_is_lowest(network: Network, is_barred: [Bool], opened: [Size], feeder: Int) {
  require is_barred.size == network.feeders.size and network.marks_all_above(is_barred)
  require all_have_more_below(network, is_barred, opened)
  require 0 <= feeder < network.feeders.size
  decreases network.feeders.size - feeder

  claim not could_be_picked(network, is_barred, opened, feeder)

  spec found = network.areas.first_where(area => {
    area.feeder != feeder
      and network.feeds(feeder, area.feeder)
      and area.meter_kw < area.load_kw
      and not is_cut_off(network, area.feeder, opened)
  })

  if found is some(below) { none_is_lowest(network, is_barred, opened, below.feeder) }
}
