// Step 5: hand an end feeder's turn to a lighter one.
part of turns

// The end feeders that have load to shed and may be opened, lightest first. Only the claims use
// `burdens`.
fn free_end_feeders(
  network: Network,
  burdens: [Burden],
  loads: [Branch],
  is_barred: [Bool],
) -> List<Candidate> {
  require is_barred.size == network.feeders.size
  proved require are_own_loads(network, burdens, loads)
  claim every end in result {
    end.is_end_of(network, burdens) and not is_barred[end.feeder]
  }

  claim every feeder, barred in is_barred {
    if not barred and is_end_feeder(network, feeder) and own_kw(network.areas, feeder) > 0 {
      any end in result { end.feeder == feeder }
    }
  }

  claim is_lightest_first(result) and feeders_differ(result)

  is_trunk =
    network.needed_by(network.areas.filter_map(area => network.feeders[area.feeder].parent))
  prove every feeder, marked in is_trunk { marked != is_end_feeder(network, feeder) }
  var ends = List<Candidate>()
  for feeder, load in loads {
    invariant feeders_differ(ends) and every end in ends { end.feeder < feeder }

    if load.kw > 0 and not is_trunk[feeder] and not is_barred[feeder] {
      ends.push(load.candidate(feeder))
    }
  }

  ends.sort()
  ends
}

// Goes through the `ends` whose switches are open, heaviest first. Each is let off if it's no
// longer needed, or if a lighter one can be opened in its place. Returns whether anything changed.
// Only the claims use `burdens`.
fn hand_over_turns(
  network: Network,
  burdens: [Burden],
  ends: [Candidate],
  edit switches: Switches,
) -> Bool {
  proved require switches.are_sound(network) and switches.needed_kw(network) >= 0
  proved require each_has_load(network, switches.opened())
  proved require is_lightest_first(ends) and feeders_differ(ends)
  proved require every end in ends { end.is_end_of(network, burdens) }

  spec before = old switches
  spec rank_before = switched_rank(network, burdens, before.opened())
  claim switches.are_sound(network) and switches.needed_kw(network) == before.needed_kw(network)
  claim opens_only(ends, before, switches)
  claim if result {
    switched_rank(network, burdens, switches.opened()) < rank_before
  }

  claim if not result {
    switches == before and every end in ends { keeps_its_turn(network, ends, end, before) }
  }

  var reserve = Reserve(network, ends, switches), has_changed = false
  for done, end in reverse ends {
    invariant switches.are_sound(network) and each_has_load(network, switches.opened())
    invariant switches.needed_kw(network) == before.needed_kw(network)
    invariant opens_only(ends, before, switches)
    invariant every other in reserve.ends {
      ends.has(other) and not is_cut_off(network, other.feeder, switches.opened())
    }

    invariant switched_rank(network, burdens, switches.opened()) + Int(has_changed) <= rank_before
    invariant has_changed or switches == before
    invariant has_changed
      or every kept in ends[done..] { keeps_its_turn(network, ends, kept, before) }
    invariant has_changed or done == 0 or every other in ends {
      if not is_cut_off(network, other.feeder, before.opened())
          and other.mean_burden.is_lighter_than(ends[done - 1].mean_burden) {
        reserve.ends.has(other)
      }
    }

    if not switches.is_open[end.feeder] { continue }
    if end.kw > switches.spare_kw {
      stand_in = reserve.take_stand_in(end.mean_burden, end.kw - switches.spare_kw) else continue
      spec fewer = switches
      proof what_is_spare_fits(network, fewer, stand_in.feeder)
      switches.is_open[stand_in.feeder] = true
      switches.spare_kw += stand_in.kw
      proof opening_an_end(network, burdens, fewer, switches, stand_in)
      prove rank(network, burdens, stand_in.feeder) < rank(network, burdens, end.feeder)
    }

    spec more = switches
    switches.is_open[end.feeder] = false
    switches.spare_kw -= end.kw
    proof closing_an_end(network, burdens, more, switches, end)
    has_changed = true
  }

  has_changed
}

// The end feeders that are on, and could take another's turn.
type Reserve {
  ends: List<Candidate>,           // The lightest is last, where it's cheap to remove.
  most_kw: Int = Int.max_value(),  // Knowing this spares most feeders a search.
}
  claim feeders_differ(@ends) and every end in @ends { end.kw <= @most_kw }

fn Reserve.new(network: Network, ends: [Candidate], switches: Switches) -> Reserve {
  proved require switches.are_sound(network) and feeders_differ(ends)
  proved require every end in ends { end.feeder < network.feeders.size }

  spec opened = switches.opened()
  claim every end in result.ends {
    ends.has(end) and not is_cut_off(network, end.feeder, opened)
  }

  claim every end in ends {
    is_cut_off(network, end.feeder, opened) or result.ends.has(end)
  }

  is_cut = network.cut_off_by(switches.list())
  Reserve { ends: ends.filter(end => not is_cut[end.feeder]).reversed() }
}

// Removes the lightest that's lighter than `burden` and saves `needed_kw`. It may drop those that
// aren't lighter, so the heaviest burden has to ask first.
fn Reserve.take_stand_in(edit self, burden: Burden, needed_kw: Int) -> Candidate? {
  claim every end in @ends { (old @ends).has(end) and result?.feeder != end.feeder }
  claim if result is some(end) {
    (old @ends).has(end) and end.mean_burden.is_lighter_than(burden) and end.kw >= needed_kw
  }

  claim every end in old @ends {
    if result is none and end.mean_burden.is_lighter_than(burden) {
      @ends.has(end) and end.kw < needed_kw
    }
  }

  if needed_kw > @most_kw { return none }
  if @ends.find_last_where(end => end.kw >= needed_kw and end.mean_burden < burden) is some(at) {
    return @ends.remove(at)
  }

  @ends.retain(end => end.mean_burden < burden)
  @most_kw = @ends.map(end => end.kw).max() else 0
  none
}

// Whether `other` is an end feeder that's on, and that could be opened in place of a heavier end
// feeder in `opened`, at a loss of no more than `spare_kw`.
pub spec fn could_stand_in(
  network: Network,
  burdens: [Burden],
  other: Int,
  opened: [Size],
  spare_kw: Int,
) -> Bool {
  is_end_feeder(network, other)
    and not is_cut_off(network, other, opened)
    and any feeder in opened {
      is_end_feeder(network, feeder)
        and is_lighter(network, burdens, other, feeder)
        and own_kw(network.areas, feeder) - own_kw(network.areas, other) <= spare_kw
    }
}

// Whether the feeders below this one, if any, have no areas.
pub spec fn is_end_feeder(network: Network, feeder: Int) -> Bool {
  every area in network.areas {
    if network.feeds(feeder, area.feeder) { area.feeder == feeder }
  }
}

// Whether the areas on `feeder` itself have a lighter mean burden than those on `other`.
pub spec fn is_lighter(network: Network, burdens: [Burden], feeder: Int, other: Int) -> Bool {
  (recent, whole) = (recent_of(burdens), whole_of(burdens))
  if own_mean(network, recent, feeder) == own_mean(network, recent, other) {
    own_mean(network, whole, feeder) < own_mean(network, whole, other)
  } else {
    own_mean(network, recent, feeder) < own_mean(network, recent, other)
  }
}

// The mean for the areas on the feeder itself, weighted by the kilowatts that each would add.
spec fn own_mean(network: Network, burdens: [Int], feeder: Int) -> Int {
  kw = own_kw(network.areas, feeder)
  if kw == 0 {
    0
  } else {
    own_burden(network, burdens, feeder, network.areas.size) / kw
  }
}
