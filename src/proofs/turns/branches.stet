// The lemmas for turns/branches.stet, and the terms that only proofs use.
part of turns

// What switching off the areas at or below `feeder` would save on top of their meters, leaving out
// those that `opened` has switched off already.
spec fn branch_kw(network: Network, feeder: Int, opened: [Size]) -> Int {
  claim result >= 0

  network.areas.sum(area => {
    is_added = network.feeds(feeder, area.feeder) and not is_cut_off(network, area.feeder, opened)
    if is_added { area.load_kw - area.meter_kw } else { 0 }
  })
}

// Recent and whole burdens are added up alike, so the terms and lemmas below take either.
spec fn recent_of(burdens: [Burden]) -> [Int] { burdens.map(each => each.recent) }

spec fn whole_of(burdens: [Burden]) -> [Int] { burdens.map(each => each.whole) }

// The next three are own_kw, gathered_kw and branch_kw, with each kilowatt times its area's burden.
spec fn own_burden(network: Network, burdens: [Int], feeder: Int, areas_done: Int) -> Int {
  weighted_total(network, burdens, areas_done, lower => lower == feeder)
}

spec fn gathered_burden(network: Network, burdens: [Int], upper: Int, done: Int) -> Int {
  weighted_total(
    network,
    burdens,
    network.areas.size,
    lower => is_gathered(network, upper, lower, done),
  )
}

spec fn branch_burden(network: Network, burdens: [Int], feeder: Int, opened: [Size]) -> Int {
  weighted_total(
    network,
    burdens,
    network.areas.size,
    lower => network.feeds(feeder, lower) and not is_cut_off(network, lower, opened),
  )
}

// Covers those of the first `count` areas whose feeders are included. It always fits in an i128.
spec fn weighted_total(
  network: Network,
  burdens: [Int],
  count: Int,
  includes: fn(Int) -> Bool,
) -> Int {
  claim -(1 << 125) <= result <= 1 << 125

  areas = range_list(0, count.clamp(0, network.areas.size))
  proof sum_bounds(
    areas,
    at => if includes(network.areas[at].feeder) { weighted(network, burdens, at) } else { 0 },
    -(1 << 93),
    1 << 93,
  )
  areas.sum(at => if includes(network.areas[at].feeder) {
    weighted(network, burdens, at)
  } else {
    0
  })
}

spec fn weighted(network: Network, burdens: [Int], at: Int) -> Int {
  claim -(1 << 93) <= result <= 1 << 93
  claim if network.areas.get(at) is some(each) { mean_fits(result, each.load_kw - each.meter_kw) }

  area = network.areas.get(at) else return 0
  burden = burdens.get(at) else return 0

  // The code's burdens always fit in 64 bits, but a spec's list could hold any numbers.
  if -(1 << 63) <= burden < 1 << 63 { burden * (area.load_kw - area.meter_kw) } else { 0 }
}

// Whether `total` divided by `kw` is within 64 bits.
spec fn mean_fits(total: Int, kw: Int) -> Bool { -(1 << 63) * kw <= total <= ((1 << 63) - 1) * kw }

spec fn Branch.means_fit(self) -> Bool {
  mean_fits(@recent_times_kw, @kw) and mean_fits(@whole_times_kw, @kw)
}

proof fn a_branch_has_means_that_fit(
  network: Network,
  burdens: [Burden],
  feeder: Int,
  opened: [Size],
) {
  spec kw = branch_kw(network, feeder, opened)
  claim mean_fits(branch_burden(network, recent_of(burdens), feeder, opened), kw)
  claim mean_fits(branch_burden(network, whole_of(burdens), feeder, opened), kw)

  a_mean_fits_so_far(network, recent_of(burdens), feeder, opened, network.areas.size)

  // The same induction over the areas covers the whole burden.
  a_mean_fits_so_far(network, whole_of(burdens), feeder, opened, network.areas.size)
}

proof fn a_mean_fits_so_far(
  network: Network,
  burdens: [Int],
  feeder: Int,
  opened: [Size],
  count: Int,
) {
  require 0 <= count <= network.areas.size
  decreases count

  spec total = weighted_total(
    network,
    burdens,
    count,
    lower => network.feeds(feeder, lower) and not is_cut_off(network, lower, opened),
  )
  spec kw = network.areas[..count].sum(area => {
    is_added = network.feeds(feeder, area.feeder) and not is_cut_off(network, area.feeder, opened)
    if is_added { area.load_kw - area.meter_kw } else { 0 }
  })

  claim mean_fits(total, kw)

  if count > 0 {
    a_mean_fits_so_far(network, burdens, feeder, opened, count - 1)
  }
}

// Each feeder has the figures of just the areas on it.
spec fn are_own_loads(network: Network, burdens: [Burden], loads: [Branch]) -> Bool {
  loads.size == network.feeders.size and every feeder, each in loads {
    each.own_kw == own_kw(network.areas, feeder)
      and each.kw == each.own_kw
      and each.recent_times_kw
        == own_burden(network, recent_of(burdens), feeder, network.areas.size)
      and each.whole_times_kw == own_burden(network, whole_of(burdens), feeder, network.areas.size)
      and each.means_fit()
  }
}

// Each feeder that still has power knows what its switch would add to those in `opened`.
spec fn are_current(
  network: Network,
  burdens: [Burden],
  branches: [Branch],
  opened: [Size],
) -> Bool {
  branches.size == network.feeders.size and every feeder, branch in branches {
    branch.own_kw == own_kw(network.areas, feeder)
      and branch.kw >= 0
      and if not is_cut_off(network, feeder, opened) {
        branch.kw == branch_kw(network, feeder, opened)
          and branch.recent_times_kw == branch_burden(network, recent_of(burdens), feeder, opened)
          and branch.whole_times_kw == branch_burden(network, whole_of(burdens), feeder, opened)
      }
  }
}

spec fn Branch.is_without(self, lower: Branch, whole: Branch) -> Bool {
  @own_kw == whole.own_kw
    and @kw == whole.kw - lower.kw
    and @recent_times_kw == whole.recent_times_kw - lower.recent_times_kw
    and @whole_times_kw == whole.whole_times_kw - lower.whole_times_kw
}

// Whether the load on `lower` has reached `upper`, once the feeders from `done` on have each been
// added to their parents.
spec fn is_gathered(network: Network, upper: Int, lower: Int, done: Int) -> Bool {
  decreases max(lower, 0)
  claim if result { upper <= lower }

  if upper == lower { return true }
  feeder = network.feeders.get(lower) else return false
  lower >= done
    and feeder.parent is some(parent)
    and parent < lower
    and is_gathered(network, upper, parent, done)
}

spec fn gathered_kw(network: Network, upper: Int, done: Int) -> Int {
  network.areas.sum(area => if is_gathered(network, upper, area.feeder, done) {
    area.load_kw - area.meter_kw
  } else {
    0
  })
}

proof fn nothing_is_gathered_at_first(network: Network, burdens: [Int]) {
  claim every upper in 0..network.feeders.size {
    gathered_burden(network, burdens, upper, network.feeders.size)
      == own_burden(network, burdens, upper, network.areas.size)
  }

  claim every upper in 0..network.feeders.size {
    gathered_kw(network, upper, network.feeders.size) == own_kw(network.areas, upper)
  }
}

proof fn a_parent_gathers_its_child(network: Network, burdens: [Int], child: Int) {
  require 0 <= child < network.feeders.size

  claim every upper in 0..network.feeders.size {
    added = if network.feeders[child].parent == upper {
      gathered_kw(network, child, child + 1)
    } else {
      0
    }

    gathered_kw(network, upper, child) == gathered_kw(network, upper, child + 1) + added
  }

  claim every upper in 0..network.feeders.size {
    added = if network.feeders[child].parent == upper {
      gathered_burden(network, burdens, child, child + 1)
    } else {
      0
    }

    gathered_burden(network, burdens, upper, child)
      == gathered_burden(network, burdens, upper, child + 1) + added
  }

  prove every upper in 0..network.feeders.size {
    every area in network.areas { is_gathered_once(network, upper, area.feeder, child) }
  } by {
    loads_are_gathered_once(network, upper, area.feeder, child)
  }
}

spec fn is_gathered_once(network: Network, upper: Int, lower: Int, child: Int) -> Bool {
  earlier = is_gathered(network, upper, lower, child + 1)
  now = network.feeders.get(child) is some(feeder)
    and feeder.parent is some(parent)
    and parent == upper
    and is_gathered(network, child, lower, child + 1)
  is_gathered(network, upper, lower, child) == (earlier or now) and not (earlier and now)
}

proof fn loads_are_gathered_once(network: Network, upper: Int, lower: Int, child: Int) {
  decreases max(lower, 0)
  claim is_gathered_once(network, upper, lower, child)

  if network.feeders.get(lower) is some(feeder) and feeder.parent is some(parent) {
    loads_are_gathered_once(network, upper, parent, child)
  }
}

proof fn everything_is_gathered_at_last(network: Network, burdens: [Int]) {
  claim every upper in 0..network.feeders.size {
    gathered_kw(network, upper, 0) == branch_kw(network, upper, [])
      and gathered_burden(network, burdens, upper, 0) == branch_burden(network, burdens, upper, [])
  } by {
    prove every area in network.areas {
      is_gathered(network, upper, area.feeder, 0) == network.feeds(upper, area.feeder)
    } by {
      gathering_ends_at_feeding(network, upper, area.feeder)
    }
  }
}

proof fn gathering_ends_at_feeding(network: Network, upper: Int, lower: Int) {
  claim is_gathered(network, upper, lower, 0) == network.feeds(upper, lower)
}
