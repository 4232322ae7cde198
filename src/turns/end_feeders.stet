// Step 5: hand an end feeder's turn to a lighter one.
part of turns

// The end feeders that have load to shed and may be opened, lightest first.
fn free_end_feeders(network: Network, burdens: [Burden], is_barred: [Bool]) -> List<Candidate> {
  require burdens.size == network.areas.size and is_barred.size == network.feeders.size
  claim every end in result {
    end.is_end_of(network, burdens) and not is_barred[end.feeder]
  }

  claim every feeder, barred in is_barred {
    if not barred and is_end_feeder(network, feeder) and own_kw(network.areas, feeder) > 0 {
      any end in result { end.feeder == feeder }
    }
  }

  claim is_lightest_first(result) and feeders_differ(result)

  is_trunk =
    network.needed_by(network.areas.filter_map(area => network.feeders[area.feeder].parent))
  prove every feeder, marked in is_trunk { marked != is_end_feeder(network, feeder) }
  var ends = List<Candidate>()
  for feeder, load in own_loads(network, burdens) {
    invariant feeders_differ(ends) and every end in ends { end.feeder < feeder }

    if load.kw > 0 and not is_trunk[feeder] and not is_barred[feeder] {
      ends.push(load.candidate(feeder))
    }
  }

  ends.sort()
  ends
}

// Goes through the `ends` whose own switches are open, heaviest first. Each is let off if it's no
// longer needed, or if a lighter one can be opened in its place. Returns the feeders of the areas
// that are then off, or none if nothing changed. Only the claims use `burdens`.
fn hand_over_turns(
  network: Network,
  burdens: [Burden],
  ends: [Candidate],
  opened: [Size],
  edit spare_kw: Int,
) -> List<Size>? {
  require every feeder in opened { feeder < network.feeders.size }
  proved require 0 <= spare_kw <= switched_kw(network, opened)
  proved require none_is_above_another(network, opened)
  proved require is_lightest_first(ends) and feeders_differ(ends)
  proved require every end in ends { end.is_end_of(network, burdens) }

  spec least_kw = switched_kw(network, opened) - old spare_kw
  claim if result is some(cut) { 0 <= spare_kw == switched_kw(network, cut) - least_kw }
  claim if result is some(cut) {
    switched_rank(network, burdens, cut) < switched_rank(network, burdens, opened)
  }

  claim if result is some(cut) {
    every feeder in cut {
      feeder < network.feeders.size
        and (is_cut_off(network, feeder, opened) or any end in ends { end.feeder == feeder })
    }
  }

  claim if result is none {
    every end in ends { keeps_its_turn(network, ends, end, opened, old spare_kw) }
  }

  var is_cut = network.cut_off_by(opened), has_changed = false
  var reserve = Reserve(ends, is_cut)
  spec was_cut = is_cut
  for done, end in reverse ends {
    invariant only_ends_change(network, ends, was_cut, is_cut)
    invariant 0 <= spare_kw == cut_kw(network, is_cut) - least_kw
    invariant every other in reserve.ends {
      ends.has(other) and not was_cut[other.feeder] and not is_cut[other.feeder]
    }

    invariant cut_rank(network, burdens, is_cut) + Int(has_changed)
      <= cut_rank(network, burdens, was_cut)
    invariant has_changed or (is_cut == was_cut and spare_kw == old spare_kw)
    invariant has_changed
      or every kept in ends[done..] { keeps_its_turn(network, ends, kept, opened, spare_kw) }
    invariant has_changed or done == 0 or every other in ends {
      if not was_cut[other.feeder]
          and other.mean_burden.is_lighter_than(ends[done - 1].mean_burden) {
        reserve.ends.has(other)
      }
    }

    is_cut_above = network.feeders[end.feeder].parent is some(parent) and is_cut[parent]
    prove if not has_changed and opened.has(end.feeder) { is_cut[end.feeder] and not is_cut_above }
    if not is_cut[end.feeder] or is_cut_above { continue }
    proof no_end_is_above_a_load(network, end.feeder)
    prove is_fed(network, end.feeder, was_cut)

    if end.kw > spare_kw {
      stand_in = reserve.take_stand_in(end.mean_burden, end.kw - spare_kw) else continue
      proof marking_one_feeder(network, burdens, is_cut, stand_in.feeder, true)
      is_cut[stand_in.feeder] = true
      spare_kw += stand_in.kw
      prove rank(network, burdens, stand_in.feeder) < rank(network, burdens, end.feeder)
    }

    proof marking_one_feeder(network, burdens, is_cut, end.feeder, false)
    is_cut[end.feeder] = false
    spare_kw -= end.kw
    has_changed = true
  }

  if not has_changed { return none }
  cut = network.areas.map(area => area.feeder).filter(feeder => is_cut[feeder])
  proof marks_still_cover_the_areas(network, ends, was_cut, is_cut)
  proof marks_and_switches_agree(network, burdens, is_cut, cut)
  cut
}

// The end feeders that are on, and could take another's turn.
type Reserve {
  ends: List<Candidate>,           // The lightest is last, where it's cheap to remove.
  most_kw: Int = Int.max_value(),  // Knowing this spares most feeders a search.
}
  claim feeders_differ(@ends) and every end in @ends { end.kw <= @most_kw }

fn Reserve.new(ends: [Candidate], is_cut: [Bool]) -> Reserve {
  proved require feeders_differ(ends) and every end in ends { end.feeder < is_cut.size }
  claim every end in result.ends { ends.has(end) and not is_cut[end.feeder] }
  claim every end in ends { is_cut[end.feeder] or result.ends.has(end) }

  Reserve { ends: ends.filter(end => not is_cut[end.feeder]).reversed() }
}

// Removes the lightest that's lighter than `burden` and saves `needed_kw`. It may drop those that
// aren't lighter, so the heaviest burden has to ask first.
fn Reserve.take_stand_in(edit self, burden: Burden, needed_kw: Int) -> Candidate? {
  claim every end in @ends { (old @ends).has(end) and result?.feeder != end.feeder }
  claim if result is some(end) {
    (old @ends).has(end) and end.mean_burden.is_lighter_than(burden) and end.kw >= needed_kw
  }

  claim every end in old @ends {
    if result is none and end.mean_burden.is_lighter_than(burden) {
      @ends.has(end) and end.kw < needed_kw
    }
  }

  if needed_kw > @most_kw { return none }
  if @ends.find_last_where(end => end.kw >= needed_kw and end.mean_burden < burden) is some(at) {
    return @ends.remove(at)
  }

  @ends.retain(end => end.mean_burden < burden)
  @most_kw = @ends.map(end => end.kw).max() else 0
  none
}

// Whether `other` is an end feeder that's on, and that could be opened in place of a heavier end
// feeder in `opened`, at a loss of no more than `spare_kw`.
pub spec fn could_stand_in(
  network: Network,
  burdens: [Burden],
  other: Int,
  opened: [Size],
  spare_kw: Int,
) -> Bool {
  is_end_feeder(network, other)
    and not is_cut_off(network, other, opened)
    and any feeder in opened {
      is_end_feeder(network, feeder)
        and is_lighter(network, burdens, other, feeder)
        and own_kw(network.areas, feeder) - own_kw(network.areas, other) <= spare_kw
    }
}

// Whether the feeders below this one, if any, have no areas.
pub spec fn is_end_feeder(network: Network, feeder: Int) -> Bool {
  every area in network.areas {
    if network.feeds(feeder, area.feeder) { area.feeder == feeder }
  }
}

// Whether the areas on `feeder` itself have a lighter mean burden than those on `other`.
pub spec fn is_lighter(network: Network, burdens: [Burden], feeder: Int, other: Int) -> Bool {
  (recent, whole) = (recent_of(burdens), whole_of(burdens))
  if own_mean(network, recent, feeder) == own_mean(network, recent, other) {
    own_mean(network, whole, feeder) < own_mean(network, whole, other)
  } else {
    own_mean(network, recent, feeder) < own_mean(network, recent, other)
  }
}

// The mean for the areas on the feeder itself, weighted by the kilowatts that each would add.
spec fn own_mean(network: Network, burdens: [Int], feeder: Int) -> Int {
  kw = own_kw(network.areas, feeder)
  if kw == 0 {
    0
  } else {
    own_burden(network, burdens, feeder, network.areas.size) / kw
  }
}
