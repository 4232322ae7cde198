// The lemmas for turns.stet, and the terms that only its helpers' claims use.
part of turns

proof fn lighter_areas_come_first(network: Network, burdens: [Burden], queue: [Int], at: Int) {
  require burdens.size == network.areas.size and 0 <= at < queue.size
  require every area in queue { 0 <= area < network.areas.size }
  require is_permutation(queue, range_list(0, network.areas.size))
  require every later in at..queue.size {
    not burdens[queue[later]].is_lighter_than(burdens[queue[at]])
  }

  claim lighter_meters_kw(network, burdens, burdens[queue[at]])
    <= queue[..at].sum(area => network.areas[area].meter_kw)
}

// Recent and whole burdens are added up alike, so the terms and lemmas below take either.
spec fn recent_of(burdens: [Burden]) -> [Int] { burdens.map(each => each.recent) }

spec fn whole_of(burdens: [Burden]) -> [Int] { burdens.map(each => each.whole) }

// The next three are own_kw, gathered_kw and branch_kw, with each kilowatt times its area's burden.
spec fn own_burden(network: Network, burdens: [Int], feeder: Int, areas_done: Int) -> Int {
  weighted_total(network, burdens, areas_done, lower => lower == feeder)
}

spec fn gathered_burden(network: Network, burdens: [Int], upper: Int, done: Int) -> Int {
  weighted_total(
    network,
    burdens,
    network.areas.size,
    lower => is_gathered(network, upper, lower, done),
  )
}

spec fn branch_burden(network: Network, burdens: [Int], feeder: Int, opened: [Size]) -> Int {
  weighted_total(
    network,
    burdens,
    network.areas.size,
    lower => network.feeds(feeder, lower) and not is_cut_off(network, lower, opened),
  )
}

// Covers those of the first `count` areas whose feeders are included. It always fits in an i128.
spec fn weighted_total(
  network: Network,
  burdens: [Int],
  count: Int,
  includes: fn(Int) -> Bool,
) -> Int {
  claim -(1 << 125) <= result <= 1 << 125

  areas = range_list(0, count.clamp(0, network.areas.size))
  proof sum_bounds(
    areas,
    at => if includes(network.areas[at].feeder) { weighted(network, burdens, at) } else { 0 },
    -(1 << 93),
    1 << 93,
  )
  areas.sum(at => if includes(network.areas[at].feeder) {
    weighted(network, burdens, at)
  } else {
    0
  })
}

spec fn weighted(network: Network, burdens: [Int], at: Int) -> Int {
  claim -(1 << 93) <= result <= 1 << 93
  claim if network.areas.get(at) is some(each) { mean_fits(result, each.load_kw - each.meter_kw) }

  area = network.areas.get(at) else return 0
  burden = burdens.get(at) else return 0

  // The code's burdens always fit in 64 bits, but a spec's list could hold any numbers.
  if -(1 << 63) <= burden < 1 << 63 { burden * (area.load_kw - area.meter_kw) } else { 0 }
}

// Whether `total` divided by `kw` is within 64 bits.
spec fn mean_fits(total: Int, kw: Int) -> Bool { -(1 << 63) * kw <= total <= ((1 << 63) - 1) * kw }

spec fn Branch.means_fit(self) -> Bool {
  mean_fits(@recent_times_kw, @kw) and mean_fits(@whole_times_kw, @kw)
}

proof fn a_branch_has_means_that_fit(
  network: Network,
  burdens: [Burden],
  feeder: Int,
  opened: [Size],
) {
  spec kw = branch_kw(network, feeder, opened)
  claim mean_fits(branch_burden(network, recent_of(burdens), feeder, opened), kw)
  claim mean_fits(branch_burden(network, whole_of(burdens), feeder, opened), kw)

  a_mean_fits_so_far(network, recent_of(burdens), feeder, opened, network.areas.size)

  // The same induction over the areas covers the whole burden.
  a_mean_fits_so_far(network, whole_of(burdens), feeder, opened, network.areas.size)
}

proof fn a_mean_fits_so_far(
  network: Network,
  burdens: [Int],
  feeder: Int,
  opened: [Size],
  count: Int,
) {
  require 0 <= count <= network.areas.size
  decreases count

  spec total = weighted_total(
    network,
    burdens,
    count,
    lower => network.feeds(feeder, lower) and not is_cut_off(network, lower, opened),
  )
  spec kw = network.areas[..count].sum(area => {
    is_added = network.feeds(feeder, area.feeder) and not is_cut_off(network, area.feeder, opened)
    if is_added { area.load_kw - area.meter_kw } else { 0 }
  })

  claim mean_fits(total, kw)

  if count > 0 {
    a_mean_fits_so_far(network, burdens, feeder, opened, count - 1)
  }
}

// Each feeder that still has power knows what its switch would add to those in `opened`.
spec fn are_current(
  network: Network,
  burdens: [Burden],
  branches: [Branch],
  opened: [Size],
) -> Bool {
  branches.size == network.feeders.size and every feeder, branch in branches {
    branch.own_kw == own_kw(network.areas, feeder)
      and branch.kw >= 0
      and if not is_cut_off(network, feeder, opened) {
        branch.kw == branch_kw(network, feeder, opened)
          and branch.recent_times_kw == branch_burden(network, recent_of(burdens), feeder, opened)
          and branch.whole_times_kw == branch_burden(network, whole_of(burdens), feeder, opened)
      }
  }
}

spec fn Branch.is_without(self, lower: Branch, whole: Branch) -> Bool {
  @own_kw == whole.own_kw
    and @kw == whole.kw - lower.kw
    and @recent_times_kw == whole.recent_times_kw - lower.recent_times_kw
    and @whole_times_kw == whole.whole_times_kw - lower.whole_times_kw
}

// Whether the load on `lower` has reached `upper`, once the feeders from `done` on have each been
// added to their parents.
spec fn is_gathered(network: Network, upper: Int, lower: Int, done: Int) -> Bool {
  decreases max(lower, 0)
  claim if result { upper <= lower }

  if upper == lower { return true }
  feeder = network.feeders.get(lower) else return false
  lower >= done
    and feeder.parent is some(parent)
    and parent < lower
    and is_gathered(network, upper, parent, done)
}

spec fn gathered_kw(network: Network, upper: Int, done: Int) -> Int {
  network.areas.sum(area => if is_gathered(network, upper, area.feeder, done) {
    area.load_kw - area.meter_kw
  } else {
    0
  })
}

proof fn nothing_is_gathered_at_first(network: Network, burdens: [Int]) {
  claim every upper in 0..network.feeders.size {
    gathered_burden(network, burdens, upper, network.feeders.size)
      == own_burden(network, burdens, upper, network.areas.size)
  }

  claim every upper in 0..network.feeders.size {
    gathered_kw(network, upper, network.feeders.size) == own_kw(network.areas, upper)
  }
}

proof fn a_parent_gathers_its_child(network: Network, burdens: [Int], child: Int) {
  require 0 <= child < network.feeders.size

  claim every upper in 0..network.feeders.size {
    added = if network.feeders[child].parent == upper {
      gathered_kw(network, child, child + 1)
    } else {
      0
    }

    gathered_kw(network, upper, child) == gathered_kw(network, upper, child + 1) + added
  }

  claim every upper in 0..network.feeders.size {
    added = if network.feeders[child].parent == upper {
      gathered_burden(network, burdens, child, child + 1)
    } else {
      0
    }

    gathered_burden(network, burdens, upper, child)
      == gathered_burden(network, burdens, upper, child + 1) + added
  }

  prove every upper in 0..network.feeders.size {
    every area in network.areas { is_gathered_once(network, upper, area.feeder, child) }
  } by {
    loads_are_gathered_once(network, upper, area.feeder, child)
  }
}

spec fn is_gathered_once(network: Network, upper: Int, lower: Int, child: Int) -> Bool {
  earlier = is_gathered(network, upper, lower, child + 1)
  now = network.feeders.get(child) is some(feeder)
    and feeder.parent is some(parent)
    and parent == upper
    and is_gathered(network, child, lower, child + 1)
  is_gathered(network, upper, lower, child) == (earlier or now) and not (earlier and now)
}

proof fn loads_are_gathered_once(network: Network, upper: Int, lower: Int, child: Int) {
  decreases max(lower, 0)
  claim is_gathered_once(network, upper, lower, child)

  if network.feeders.get(lower) is some(feeder) and feeder.parent is some(parent) {
    loads_are_gathered_once(network, upper, parent, child)
  }
}

proof fn everything_is_gathered_at_last(network: Network, burdens: [Int]) {
  claim every upper in 0..network.feeders.size {
    gathered_kw(network, upper, 0) == branch_kw(network, upper, [])
      and gathered_burden(network, burdens, upper, 0) == branch_burden(network, burdens, upper, [])
  } by {
    prove every area in network.areas {
      is_gathered(network, upper, area.feeder, 0) == network.feeds(upper, area.feeder)
    } by {
      gathering_ends_at_feeding(network, upper, area.feeder)
    }
  }
}

proof fn gathering_ends_at_feeding(network: Network, upper: Int, lower: Int) {
  claim is_gathered(network, upper, lower, 0) == network.feeds(upper, lower)
}

spec fn feeders_of(picks: [Candidate]) -> [Size] { picks.map(pick => pick.feeder) }

// Each pick saves something, and is credited with just what it adds to the picks before it.
spec fn each_adds_its_branch(network: Network, picks: [Candidate]) -> Bool {
  every at, pick in picks {
    earlier = feeders_of(picks[..at])
    not is_cut_off(network, pick.feeder, earlier)
      and 0 < pick.kw == branch_kw(network, pick.feeder, earlier)
  }
}

proof fn a_branch_includes_its_own_load(network: Network, feeder: Int, opened: [Size]) {
  require not is_cut_off(network, feeder, opened)

  claim own_kw(network.areas, feeder) <= branch_kw(network, feeder, opened)
}

proof fn a_switch_saves_its_branch(network: Network, feeder: Size, opened: [Size]) {
  claim switched_kw(network, opened + [feeder])
    == switched_kw(network, opened) + branch_kw(network, feeder, opened)
}

proof fn a_switch_shrinks_the_branches_above(
  network: Network,
  burdens: [Int],
  feeder: Size,
  opened: [Size],
) {
  claim every upper in 0..network.feeders.size {
    if not network.feeds(feeder, upper) {
      branch_kw(network, upper, opened + [feeder])
          == branch_kw(network, upper, opened)
            - if network.feeds(upper, feeder) { branch_kw(network, feeder, opened) } else { 0 }
        and branch_burden(network, burdens, upper, opened + [feeder])
          == branch_burden(network, burdens, upper, opened)
            - if network.feeds(upper, feeder) {
              branch_burden(network, burdens, feeder, opened)
            } else {
              0
            }
    }
  } by {
    prove every area in network.areas {
      if network.feeds(feeder, area.feeder) {
        network.feeds(upper, area.feeder) == network.feeds(upper, feeder)
      }
    } by {
      feeding_is_linear(network, upper, feeder, area.feeder)
      feeding_is_transitive(network, upper, feeder, area.feeder)
    }
  }
}

proof fn a_pick_adds_its_branch_unless_it_is_cut_off(
  network: Network,
  pick: Size,
  earlier: [Size],
  later: [Size],
) {
  require every feeder in later { not network.feeds(pick, feeder) }

  claim switched_kw(network, earlier + [pick] + later)
    == switched_kw(network, earlier + later)
      + if is_cut_off(network, pick, later) { 0 } else { branch_kw(network, pick, earlier) }

  prove every area in network.areas {
    every upper in later {
      if network.feeds(pick, area.feeder) {
        network.feeds(upper, area.feeder) == network.feeds(upper, pick)
      }
    }
  } by {
    feeding_is_linear(network, upper, pick, area.feeder)
    feeding_is_transitive(network, upper, pick, area.feeder)
  }
}

// What the feeders that are marked in `is_cut` save on top of the meters.
spec fn cut_kw(network: Network, is_cut: [Bool]) -> Int {
  network.areas.sum(area => if is_cut.get(area.feeder) == true {
    area.load_kw - area.meter_kw
  } else {
    0
  })
}

spec fn is_queued(queue: [Candidate], feeder: Int, kw: Int) -> Bool {
  any waiting in queue { waiting.feeder == feeder and waiting.kw == kw }
}

spec fn could_be_picked(network: Network, is_barred: [Bool], opened: [Size], feeder: Int) -> Bool {
  own_kw(network.areas, feeder) > 0
    and is_barred.get(feeder) == false
    and not is_cut_off(network, feeder, opened)
}

spec fn all_have_more_below(network: Network, is_barred: [Bool], opened: [Size]) -> Bool {
  every feeder in 0..network.feeders.size {
    if could_be_picked(network, is_barred, opened, feeder) {
      branch_kw(network, feeder, opened) > own_kw(network.areas, feeder)
    }
  }
}

// If each feeder that could be picked has more load below it, there's no lowest one, and so none.
proof fn nothing_is_left(network: Network, is_barred: [Bool], opened: [Size]) {
  require is_barred.size == network.feeders.size and network.marks_all_above(is_barred)
  require all_have_more_below(network, is_barred, opened)

  claim switched_kw(network, opened) >= allowed_kw(network, is_barred)

  prove every area in network.areas {
    not could_be_picked(network, is_barred, opened, area.feeder)
  } by {
    none_is_lowest(network, is_barred, opened, area.feeder)
  }
}

proof fn none_is_lowest(network: Network, is_barred: [Bool], opened: [Size], feeder: Int) {
  require is_barred.size == network.feeders.size and network.marks_all_above(is_barred)
  require all_have_more_below(network, is_barred, opened)
  require 0 <= feeder < network.feeders.size
  decreases network.feeders.size - feeder

  claim not could_be_picked(network, is_barred, opened, feeder)

  spec found = network.areas.first_where(area => {
    area.feeder != feeder
      and network.feeds(feeder, area.feeder)
      and area.meter_kw < area.load_kw
      and not is_cut_off(network, area.feeder, opened)
  })

  if found is some(below) { none_is_lowest(network, is_barred, opened, below.feeder) }
}

spec fn none_is_barred(opened: [Size], is_barred: [Bool]) -> Bool {
  every feeder in opened { feeder < is_barred.size and not is_barred[feeder] }
}

// Whether this is an end feeder with load to shed, and has that feeder's own figures.
spec fn Candidate.is_end_of(self, network: Network, burdens: [Burden]) -> Bool {
  @feeder < network.feeders.size
    and is_end_feeder(network, @feeder)
    and 0 < @kw == own_kw(network.areas, @feeder)
    and @mean_burden.recent == own_mean(network, recent_of(burdens), @feeder)
    and @mean_burden.whole == own_mean(network, whole_of(burdens), @feeder)
}

spec fn is_lightest_first(ends: [Candidate]) -> Bool {
  every at, end in ends {
    every earlier in 0..at {
      not end.mean_burden.is_lighter_than(ends[earlier].mean_burden)
    }
  }
}

// Whether power reaches the feeder's switch.
spec fn is_fed(network: Network, feeder: Int, is_cut: [Bool]) -> Bool {
  not (network.feeders.get(feeder) is some(each)
    and each.parent is some(parent)
    and is_cut.get(parent) == true)
}

// Whether none of the `ends` could stand in for `end`, if its switch is open.
spec fn keeps_its_turn(
  network: Network,
  ends: [Candidate],
  end: Candidate,
  opened: [Size],
  spare_kw: Int,
) -> Bool {
  not opened.has(end.feeder) or every other in ends {
    if not is_cut_off(network, other.feeder, opened)
        and other.mean_burden.is_lighter_than(end.mean_burden) {
      end.kw - other.kw > spare_kw
    }
  }
}

// A feeder's two mean burdens as one positive number, in the same order. It's 0 with no load.
spec fn rank(network: Network, burdens: [Burden], feeder: Int) -> Int {
  claim result >= 0

  if own_kw(network.areas, feeder) == 0 { return 0 }
  recent = own_mean(network, recent_of(burdens), feeder) + (1 << 63)
  whole = own_mean(network, whole_of(burdens), feeder) + (1 << 63)
  1 + max(recent * (1 << 64) + whole, 0)
}

// This falls whenever a feeder with load is let off, or hands its turn to a lighter one.
spec fn switched_rank(network: Network, burdens: [Burden], opened: [Size]) -> Int {
  claim result >= 0

  range_list(0, network.feeders.size).sum(feeder => if is_cut_off(network, feeder, opened) {
    rank(network, burdens, feeder)
  } else {
    0
  })
}

spec fn cut_rank(network: Network, burdens: [Burden], is_cut: [Bool]) -> Int {
  range_list(0, network.feeders.size)
    .sum(feeder => if is_cut.get(feeder) == true { rank(network, burdens, feeder) } else { 0 })
}

spec fn feeders_differ(ends: [Candidate]) -> Bool {
  every at in 0..ends.size {
    every other in 0..at { ends[other].feeder != ends[at].feeder }
  }
}

// Whether the marks differ only at some of the `ends`, with no open switch above them.
spec fn only_ends_change(
  network: Network,
  ends: [Candidate],
  was_cut: [Bool],
  is_cut: [Bool],
) -> Bool {
  is_cut.size == was_cut.size == network.feeders.size and every feeder, marked in is_cut {
    if marked != was_cut[feeder] {
      is_end_feeder(network, feeder)
        and is_fed(network, feeder, was_cut)
        and any end in ends { end.feeder == feeder }
    }
  }
}

proof fn no_end_is_above_a_load(network: Network, feeder: Int) {
  require own_kw(network.areas, feeder) > 0

  claim every upper in 0..feeder {
    not (network.feeds(upper, feeder) and is_end_feeder(network, upper))
  }
}

proof fn marking_one_feeder(
  network: Network,
  burdens: [Burden],
  is_cut: [Bool],
  feeder: Int,
  mark: Bool,
) {
  require 0 <= feeder < is_cut.size == network.feeders.size and is_cut[feeder] != mark

  spec marked = is_cut.with_item_at(feeder, mark)
  spec kw = own_kw(network.areas, feeder)
  spec own_rank = rank(network, burdens, feeder)
  claim cut_kw(network, marked) == cut_kw(network, is_cut) + if mark { kw } else { -kw }
  claim cut_rank(network, burdens, marked)
    == cut_rank(network, burdens, is_cut) + if mark { own_rank } else { -own_rank }

  sum_differs_at(
    range_list(0, network.feeders.size),
    feeder,
    other => if marked.get(other) == true { rank(network, burdens, other) } else { 0 },
    other => if is_cut.get(other) == true { rank(network, burdens, other) } else { 0 },
  )
}

// The marks on feeders with no areas may be out of date, but those don't matter.
proof fn marks_still_cover_the_areas(
  network: Network,
  ends: [Candidate],
  was_cut: [Bool],
  is_cut: [Bool],
) {
  require only_ends_change(network, ends, was_cut, is_cut) and network.marks_all_below(was_cut)

  claim every area in network.areas {
    every upper, marked in is_cut {
      if marked and network.feeds(upper, area.feeder) { is_cut[area.feeder] }
    }
  }
}

proof fn marks_and_switches_agree(
  network: Network,
  burdens: [Burden],
  is_cut: [Bool],
  opened: [Size],
) {
  require is_cut.size == network.feeders.size
  require every area in network.areas {
    is_cut[area.feeder] == is_cut_off(network, area.feeder, opened)
  }

  claim cut_kw(network, is_cut) == switched_kw(network, opened)
  claim cut_rank(network, burdens, is_cut) == switched_rank(network, burdens, opened)

  prove every feeder, marked in is_cut {
    own_kw(network.areas, feeder) == 0 or marked == is_cut_off(network, feeder, opened)
  }
}

proof fn letting_off_adds_no_rank(
  network: Network,
  burdens: [Burden],
  opened: [Size],
  fewer: [Size],
) {
  require every feeder in fewer { is_cut_off(network, feeder, opened) }

  claim switched_rank(network, burdens, fewer) <= switched_rank(network, burdens, opened)

  prove every lower in 0..network.feeders.size {
    every middle in fewer {
      every upper in opened {
        if network.feeds(upper, middle) and network.feeds(middle, lower) {
          network.feeds(upper, lower)
        }
      }
    }
  }
}
