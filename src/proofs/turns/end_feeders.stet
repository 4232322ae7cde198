// The lemmas for turns/end_feeders.stet, and the terms that only proofs use.
part of turns

// What the feeders that are marked in `is_cut` save on top of the meters.
spec fn cut_kw(network: Network, is_cut: [Bool]) -> Int {
  network.areas.sum(area => if is_cut.get(area.feeder) == true {
    area.load_kw - area.meter_kw
  } else {
    0
  })
}

spec fn none_is_barred(opened: [Size], is_barred: [Bool]) -> Bool {
  every feeder in opened { feeder < is_barred.size and not is_barred[feeder] }
}

// Whether this is an end feeder with load to shed, and has that feeder's own figures.
spec fn Candidate.is_end_of(self, network: Network, burdens: [Burden]) -> Bool {
  @feeder < network.feeders.size
    and is_end_feeder(network, @feeder)
    and 0 < @kw == own_kw(network.areas, @feeder)
    and @mean_burden.recent == own_mean(network, recent_of(burdens), @feeder)
    and @mean_burden.whole == own_mean(network, whole_of(burdens), @feeder)
}

spec fn is_lightest_first(ends: [Candidate]) -> Bool {
  every at, end in ends {
    every earlier in 0..at {
      not end.mean_burden.is_lighter_than(ends[earlier].mean_burden)
    }
  }
}

// Whether power reaches the feeder's switch.
spec fn is_fed(network: Network, feeder: Int, is_cut: [Bool]) -> Bool {
  not (network.feeders.get(feeder) is some(each)
    and each.parent is some(parent)
    and is_cut.get(parent) == true)
}

// Whether none of the `ends` could stand in for `end`, if its switch is open.
spec fn keeps_its_turn(
  network: Network,
  ends: [Candidate],
  end: Candidate,
  opened: [Size],
  spare_kw: Int,
) -> Bool {
  not opened.has(end.feeder) or every other in ends {
    if not is_cut_off(network, other.feeder, opened)
        and other.mean_burden.is_lighter_than(end.mean_burden) {
      end.kw - other.kw > spare_kw
    }
  }
}

// A feeder's two mean burdens as one positive number, in the same order. It's 0 with no load.
spec fn rank(network: Network, burdens: [Burden], feeder: Int) -> Int {
  claim result >= 0

  if own_kw(network.areas, feeder) == 0 { return 0 }
  recent = own_mean(network, recent_of(burdens), feeder) + (1 << 63)
  whole = own_mean(network, whole_of(burdens), feeder) + (1 << 63)
  1 + max(recent * (1 << 64) + whole, 0)
}

// This falls whenever a feeder with load is let off, or hands its turn to a lighter one.
spec fn switched_rank(network: Network, burdens: [Burden], opened: [Size]) -> Int {
  claim result >= 0

  range_list(0, network.feeders.size).sum(feeder => if is_cut_off(network, feeder, opened) {
    rank(network, burdens, feeder)
  } else {
    0
  })
}

spec fn cut_rank(network: Network, burdens: [Burden], is_cut: [Bool]) -> Int {
  range_list(0, network.feeders.size)
    .sum(feeder => if is_cut.get(feeder) == true { rank(network, burdens, feeder) } else { 0 })
}

spec fn feeders_differ(ends: [Candidate]) -> Bool {
  every at in 0..ends.size {
    every other in 0..at { ends[other].feeder != ends[at].feeder }
  }
}

// Whether the marks differ only at some of the `ends`, with no open switch above them.
spec fn only_ends_change(
  network: Network,
  ends: [Candidate],
  was_cut: [Bool],
  is_cut: [Bool],
) -> Bool {
  is_cut.size == was_cut.size == network.feeders.size and every feeder, marked in is_cut {
    if marked != was_cut[feeder] {
      is_end_feeder(network, feeder)
        and is_fed(network, feeder, was_cut)
        and any end in ends { end.feeder == feeder }
    }
  }
}

proof fn no_end_is_above_a_load(network: Network, feeder: Int) {
  require own_kw(network.areas, feeder) > 0

  claim every upper in 0..feeder {
    not (network.feeds(upper, feeder) and is_end_feeder(network, upper))
  }
}

proof fn marking_one_feeder(
  network: Network,
  burdens: [Burden],
  is_cut: [Bool],
  feeder: Int,
  mark: Bool,
) {
  require 0 <= feeder < is_cut.size == network.feeders.size and is_cut[feeder] != mark

  spec marked = is_cut.with_item_at(feeder, mark)
  spec kw = own_kw(network.areas, feeder)
  spec own_rank = rank(network, burdens, feeder)
  claim cut_kw(network, marked) == cut_kw(network, is_cut) + if mark { kw } else { -kw }
  claim cut_rank(network, burdens, marked)
    == cut_rank(network, burdens, is_cut) + if mark { own_rank } else { -own_rank }

  sum_differs_at(
    range_list(0, network.feeders.size),
    feeder,
    other => if marked.get(other) == true { rank(network, burdens, other) } else { 0 },
    other => if is_cut.get(other) == true { rank(network, burdens, other) } else { 0 },
  )
}

// The marks on feeders with no areas may be out of date, but those don't matter.
proof fn marks_still_cover_the_areas(
  network: Network,
  ends: [Candidate],
  was_cut: [Bool],
  is_cut: [Bool],
) {
  require only_ends_change(network, ends, was_cut, is_cut) and network.marks_all_below(was_cut)

  claim every area in network.areas {
    every upper, marked in is_cut {
      if marked and network.feeds(upper, area.feeder) { is_cut[area.feeder] }
    }
  }
}

proof fn marks_and_switches_agree(
  network: Network,
  burdens: [Burden],
  is_cut: [Bool],
  opened: [Size],
) {
  require is_cut.size == network.feeders.size
  require every area in network.areas {
    is_cut[area.feeder] == is_cut_off(network, area.feeder, opened)
  }

  claim cut_kw(network, is_cut) == switched_kw(network, opened)
  claim cut_rank(network, burdens, is_cut) == switched_rank(network, burdens, opened)

  prove every feeder, marked in is_cut {
    own_kw(network.areas, feeder) == 0 or marked == is_cut_off(network, feeder, opened)
  }
}

proof fn letting_off_adds_no_rank(
  network: Network,
  burdens: [Burden],
  opened: [Size],
  fewer: [Size],
) {
  require every feeder in fewer { is_cut_off(network, feeder, opened) }

  claim switched_rank(network, burdens, fewer) <= switched_rank(network, burdens, opened)

  prove every lower in 0..network.feeders.size {
    every middle in fewer {
      every upper in opened {
        if network.feeds(upper, middle) and network.feeds(middle, lower) {
          network.feeds(upper, lower)
        }
      }
    }
  }
}
