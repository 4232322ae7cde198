// The lemmas for turns.stet, and the terms that only its helpers' claims use.
part of turns

proof fn lighter_areas_come_first(network: Network, burdens: [Int], queue: [Int], at: Int) {
  require burdens.size == network.areas.size and 0 <= at < queue.size
  require every area in queue { 0 <= area < network.areas.size }
  require is_permutation(queue, range_list(0, network.areas.size))
  require every later in at..queue.size { burdens[queue[at]] <= burdens[queue[later]] }

  claim lighter_meters_kw(network, burdens, burdens[queue[at]])
    <= queue[..at].sum(area => network.areas[area].meter_kw)
}

// What switching off the areas on the feeder itself would save on top of their meters.
spec fn own_kw(areas: [Area], feeder: Int) -> Int {
  claim result >= 0

  areas.sum(area => if area.feeder == feeder { area.load_kw - area.meter_kw } else { 0 })
}

// Whether the load on `lower` has reached `upper`, once the feeders from `done` on have each been
// added to their parents.
spec fn is_gathered(network: Network, upper: Int, lower: Int, done: Int) -> Bool {
  decreases max(lower, 0)
  claim if result { upper <= lower }

  if upper == lower { return true }
  feeder = network.feeders.get(lower) else return false
  lower >= done
    and feeder.parent is some(parent)
    and parent < lower
    and is_gathered(network, upper, parent, done)
}

spec fn gathered_kw(network: Network, upper: Int, done: Int) -> Int {
  network.areas.sum(area => if is_gathered(network, upper, area.feeder, done) {
    area.load_kw - area.meter_kw
  } else {
    0
  })
}

proof fn nothing_is_gathered_at_first(network: Network) {
  claim every upper in 0..network.feeders.size {
    gathered_kw(network, upper, network.feeders.size) == own_kw(network.areas, upper)
  }
}

proof fn a_parent_gathers_its_child(network: Network, child: Int) {
  require 0 <= child < network.feeders.size

  claim every upper in 0..network.feeders.size {
    gathered_kw(network, upper, child)
      == gathered_kw(network, upper, child + 1)
        + if network.feeders[child].parent == upper {
          gathered_kw(network, child, child + 1)
        } else {
          0
        }
  } by {
    prove every area in network.areas { is_gathered_once(network, upper, area.feeder, child) } by {
      loads_are_gathered_once(network, upper, area.feeder, child)
    }
  }
}

spec fn is_gathered_once(network: Network, upper: Int, lower: Int, child: Int) -> Bool {
  earlier = is_gathered(network, upper, lower, child + 1)
  now = network.feeders.get(child) is some(feeder)
    and feeder.parent is some(parent)
    and parent == upper
    and is_gathered(network, child, lower, child + 1)
  is_gathered(network, upper, lower, child) == (earlier or now) and not (earlier and now)
}

proof fn loads_are_gathered_once(network: Network, upper: Int, lower: Int, child: Int) {
  decreases max(lower, 0)
  claim is_gathered_once(network, upper, lower, child)

  if network.feeders.get(lower) is some(feeder) and feeder.parent is some(parent) {
    loads_are_gathered_once(network, upper, parent, child)
  }
}

proof fn everything_is_gathered_at_last(network: Network) {
  claim every upper in 0..network.feeders.size {
    gathered_kw(network, upper, 0) == branch_kw(network, upper, [])
  } by {
    prove every area in network.areas {
      is_gathered(network, upper, area.feeder, 0) == network.feeds(upper, area.feeder)
    } by {
      gathering_ends_at_feeding(network, upper, area.feeder)
    }
  }
}

proof fn gathering_ends_at_feeding(network: Network, upper: Int, lower: Int) {
  claim is_gathered(network, upper, lower, 0) == network.feeds(upper, lower)
}

spec fn feeders_of(picks: [Candidate]) -> [Size] { picks.map(pick => pick.feeder) }

// Each pick saves something, and is credited with just what it adds to the picks before it.
spec fn each_adds_its_branch(network: Network, picks: [Candidate]) -> Bool {
  every at, pick in picks {
    earlier = feeders_of(picks[..at])
    not is_cut_off(network, pick.feeder, earlier)
      and 0 < pick.kw == branch_kw(network, pick.feeder, earlier)
  }
}

proof fn a_branch_includes_its_own_load(network: Network, feeder: Int, opened: [Size]) {
  require not is_cut_off(network, feeder, opened)

  claim own_kw(network.areas, feeder) <= branch_kw(network, feeder, opened)
}

proof fn what_is_below_is_on_or_switched(network: Network, feeder: Int, opened: [Size]) {
  require not is_cut_off(network, feeder, opened)

  claim below_kw(network, feeder) + own_kw(network.areas, feeder)
    <= branch_kw(network, feeder, opened) + switched_kw(network, opened)
}

proof fn a_switch_saves_its_branch(network: Network, feeder: Size, opened: [Size]) {
  claim switched_kw(network, opened + [feeder])
    == switched_kw(network, opened) + branch_kw(network, feeder, opened)
}

proof fn a_switch_shrinks_the_branches_above(network: Network, feeder: Size, opened: [Size]) {
  claim every upper in 0..network.feeders.size {
    if not network.feeds(feeder, upper) {
      branch_kw(network, upper, opened + [feeder])
        == branch_kw(network, upper, opened)
          - if network.feeds(upper, feeder) { branch_kw(network, feeder, opened) } else { 0 }
    }
  } by {
    prove every area in network.areas {
      if network.feeds(feeder, area.feeder) {
        network.feeds(upper, area.feeder) == network.feeds(upper, feeder)
      }
    } by {
      feeding_is_linear(network, upper, feeder, area.feeder)
      feeding_is_transitive(network, upper, feeder, area.feeder)
    }

    cases network.feeds(upper, feeder)
  }
}

proof fn a_pick_adds_its_branch_unless_it_is_cut_off(
  network: Network,
  pick: Size,
  earlier: [Size],
  later: [Size],
) {
  require every feeder in later { not network.feeds(pick, feeder) }

  claim switched_kw(network, earlier + [pick] + later)
    == switched_kw(network, earlier + later)
      + if is_cut_off(network, pick, later) { 0 } else { branch_kw(network, pick, earlier) }

  prove every area in network.areas {
    every upper in later {
      if network.feeds(pick, area.feeder) {
        network.feeds(upper, area.feeder) == network.feeds(upper, pick)
      }
    }
  } by {
    feeding_is_linear(network, upper, pick, area.feeder)
    feeding_is_transitive(network, upper, pick, area.feeder)
  }
}

spec fn is_queued(queue: [Candidate], feeder: Int, kw: Int) -> Bool {
  any waiting in queue { waiting.feeder == feeder and waiting.kw == kw }
}

spec fn could_be_picked(network: Network, is_barred: [Bool], opened: [Size], feeder: Int) -> Bool {
  own_kw(network.areas, feeder) > 0
    and is_barred.get(feeder) == false
    and not is_cut_off(network, feeder, opened)
}

spec fn all_have_more_below(network: Network, is_barred: [Bool], opened: [Size]) -> Bool {
  every feeder in 0..network.feeders.size {
    if could_be_picked(network, is_barred, opened, feeder) {
      branch_kw(network, feeder, opened) > own_kw(network.areas, feeder)
    }
  }
}

// If each feeder that could be picked has more load below it, there's no lowest one, and so none.
proof fn nothing_is_left(network: Network, is_barred: [Bool], opened: [Size]) {
  require is_barred.size == network.feeders.size and network.marks_all_above(is_barred)
  require all_have_more_below(network, is_barred, opened)

  claim switched_kw(network, opened) >= allowed_kw(network, is_barred)

  prove every area in network.areas {
    not could_be_picked(network, is_barred, opened, area.feeder)
  } by {
    none_is_lowest(network, is_barred, opened, area.feeder)
  }

  prove every area in network.areas {
    area.load_kw - area.meter_kw <= own_kw(network.areas, area.feeder)
  }
}

proof fn none_is_lowest(network: Network, is_barred: [Bool], opened: [Size], feeder: Int) {
  require is_barred.size == network.feeders.size and network.marks_all_above(is_barred)
  require all_have_more_below(network, is_barred, opened)
  require 0 <= feeder < network.feeders.size
  decreases network.feeders.size - feeder

  claim not could_be_picked(network, is_barred, opened, feeder)

  spec found = network.areas.first_where(area => {
    area.feeder != feeder
      and network.feeds(feeder, area.feeder)
      and area.meter_kw < area.load_kw
      and not is_cut_off(network, area.feeder, opened)
  })

  if found is some(below) {
    none_is_lowest(network, is_barred, opened, below.feeder)
    prove own_kw(network.areas, below.feeder) > 0
  } else {
    prove branch_kw(network, feeder, opened) <= own_kw(network.areas, feeder)
  }
}
