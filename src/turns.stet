// Whose turn it is. `burdens` always has one for each area. This module only chooses: shedding.stet
// works out from scratch what a choice saves.
part proofs/turns

import ./burden { Burden }
import ./network { Area, Kilowatts, Network, feeding_is_linear, feeding_is_transitive }

// What the meters of the areas that are marked in `is_limited` save.
pub spec fn limited_kw(network: Network, is_limited: [Bool]) -> Int {
  range_list(0, network.areas.size)
    .sum(at => if is_limited.get(at) == true { network.areas[at].meter_kw } else { 0 })
}

// What the meters of the areas whose burdens are lighter than `burden` could save.
pub spec fn lighter_meters_kw(network: Network, burdens: [Burden], burden: Burden) -> Int {
  range_list(0, network.areas.size)
    .sum(at => if burdens.get(at) is some(other) and other.is_lighter_than(burden) {
      network.areas[at].meter_kw
    } else {
      0
    })
}

// Says for each area whether to limit it: the lightest burdens first, until that saves `wanted_kw`.
pub fn choose_meters(network: Network, burdens: [Burden], wanted_kw: Kilowatts) -> List<Bool> {
  require burdens.size == network.areas.size
  claim result.size == network.areas.size
  claim limited_kw(network, result) >= min(wanted_kw, network.areas.sum(area => area.meter_kw))

  // Each area that's limited is needed, and those with lighter burdens weren't enough.
  claim every at, area in network.areas {
    if result[at] {
      area.meter_kw > 0 and limited_kw(network, result) - area.meter_kw < wanted_kw
    }
  }

  claim every at, burden in burdens {
    if result[at] { lighter_meters_kw(network, burdens, burden) < wanted_kw }
  }

  var queue = List.filled_by(network.areas.size, area => area)
  prove queue == range_list(0, network.areas.size)
  queue.sort_by(area => (burdens[area], network.areas[area].meter_kw))

  var is_limited = List.filled(network.areas.size, false), spare_kw = -wanted_kw
  for done, area in queue {
    invariant spare_kw + wanted_kw == limited_kw(network, is_limited)
    invariant spare_kw + wanted_kw == queue[..done].sum(other => network.areas[other].meter_kw)
    invariant every later in done..queue.size { not is_limited[queue[later]] }

    if spare_kw >= 0 { break }
    proof lighter_areas_come_first(network, burdens, queue, done)
    is_limited[area] = network.areas[area].meter_kw > 0
    spare_kw += network.areas[area].meter_kw
  }

  // The last area may have saved enough to let earlier ones off.
  for done, area in reverse queue {
    invariant spare_kw + wanted_kw == limited_kw(network, is_limited)
    invariant every at, each in network.areas {
      if is_limited[at] {
        each.meter_kw > 0 and lighter_meters_kw(network, burdens, burdens[at]) < wanted_kw
      }
    }

    // What's spare only shrinks, so an area that was needed stays needed.
    invariant every kept in queue[done..] {
      if is_limited[kept] { network.areas[kept].meter_kw > spare_kw }
    }

    if is_limited[area] and network.areas[area].meter_kw <= spare_kw {
      is_limited[area] = false
      spare_kw -= network.areas[area].meter_kw
    }
  }

  is_limited
}

// What switching off the areas at or below `feeder` would save on top of their meters, leaving out
// those that `opened` has switched off already.
pub spec fn branch_kw(network: Network, feeder: Int, opened: [Size]) -> Int {
  claim result >= 0

  network.areas.sum(area => {
    is_added = network.feeds(feeder, area.feeder) and not is_cut_off(network, area.feeder, opened)
    if is_added { area.load_kw - area.meter_kw } else { 0 }
  })
}

// What switching off the areas on the feeder itself would save on top of their meters.
pub spec fn own_kw(areas: [Area], feeder: Int) -> Int {
  claim result >= 0

  areas.sum(area => if area.feeder == feeder { area.load_kw - area.meter_kw } else { 0 })
}

// What these switches save on top of the meters.
pub spec fn switched_kw(network: Network, opened: [Size]) -> Int {
  network.areas.sum(area => if is_cut_off(network, area.feeder, opened) {
    area.load_kw - area.meter_kw
  } else {
    0
  })
}

// What opening every switch that isn't barred would save on top of the meters.
pub spec fn allowed_kw(network: Network, is_barred: [Bool]) -> Int {
  network.areas.sum(area => if is_barred.get(area.feeder) == false {
    area.load_kw - area.meter_kw
  } else {
    0
  })
}

pub spec fn is_cut_off(network: Network, feeder: Int, opened: [Size]) -> Bool {
  any upper in opened { network.feeds(upper, feeder) }
}

pub spec fn none_is_above_another(network: Network, opened: [Size]) -> Bool {
  every at, feeder in opened {
    every other in 0..opened.size { other == at or not network.feeds(opened[other], feeder) }
  }
}

// Whether the feeders below this one, if any, have no areas.
pub spec fn is_end_feeder(network: Network, feeder: Int) -> Bool {
  every area in network.areas {
    if network.feeds(feeder, area.feeder) { area.feeder == feeder }
  }
}

// Whether the areas on `feeder` itself have a lighter mean burden than those on `other`.
pub spec fn is_lighter(network: Network, burdens: [Burden], feeder: Int, other: Int) -> Bool {
  (recent, whole) = (recent_of(burdens), whole_of(burdens))
  if own_mean(network, recent, feeder) == own_mean(network, recent, other) {
    own_mean(network, whole, feeder) < own_mean(network, whole, other)
  } else {
    own_mean(network, recent, feeder) < own_mean(network, recent, other)
  }
}

// The mean for the areas on the feeder itself, weighted by the kilowatts that each would add.
spec fn own_mean(network: Network, burdens: [Int], feeder: Int) -> Int {
  kw = own_kw(network.areas, feeder)
  if kw == 0 {
    0
  } else {
    own_burden(network, burdens, feeder, network.areas.size) / kw
  }
}

// Whether `other` is an end feeder that's on, and that could be opened in place of a heavier end
// feeder in `opened`, at a loss of no more than `spare_kw`.
pub spec fn could_stand_in(
  network: Network,
  burdens: [Burden],
  other: Int,
  opened: [Size],
  spare_kw: Int,
) -> Bool {
  is_end_feeder(network, other)
    and not is_cut_off(network, other, opened)
    and any feeder in opened {
      is_end_feeder(network, feeder)
        and is_lighter(network, burdens, other, feeder)
        and own_kw(network.areas, feeder) - own_kw(network.areas, other) <= spare_kw
    }
}

// What opening a feeder's switch would add to the savings so far, given that every meter is
// limiting already.
data Branch {
  own_kw: Int = 0,  // From the areas on the feeder itself.
  kw: Int = 0,      // From those and the areas below it that are still on.
  recent_times_kw: i128 = 0,
  whole_times_kw: i128 = 0,
}

// The fields are in the order in which they decide who goes first.
data Candidate { mean_burden: Burden, kw: Int, feeder: Size }

Candidate is Ordered

fn Branch.candidate(self, feeder: Size) -> Candidate {
  proved require @kw > 0 and @means_fit()

  mean_burden = Burden { recent: Int(@recent_times_kw / @kw), whole: Int(@whole_times_kw / @kw) }
  Candidate { mean_burden, kw: @kw, feeder }
}

// Each feeder's branch, as if there were nothing below it.
fn own_loads(network: Network, burdens: [Burden]) -> List<Branch> {
  require burdens.size == network.areas.size
  claim result.size == network.feeders.size
  claim every feeder, each in result {
    each.own_kw == own_kw(network.areas, feeder)
      and each.kw == each.own_kw
      and each.recent_times_kw
        == own_burden(network, recent_of(burdens), feeder, network.areas.size)
      and each.whole_times_kw == own_burden(network, whole_of(burdens), feeder, network.areas.size)
  }

  claim every each in result { each.means_fit() }

  var branches = List.filled(network.feeders.size, Branch {})
  for at, area in network.areas {
    invariant every each in branches { each.means_fit() }
    invariant every feeder, each in branches {
      each.own_kw == own_kw(network.areas[..at], feeder)
        and each.kw == each.own_kw
        and each.recent_times_kw == own_burden(network, recent_of(burdens), feeder, at)
        and each.whole_times_kw == own_burden(network, whole_of(burdens), feeder, at)
    }

    kw = area.load_kw - area.meter_kw
    edit branch = branches[area.feeder]
    branch.own_kw += kw
    branch.kw += kw
    branch.recent_times_kw += i128(burdens[at].recent) * kw
    branch.whole_times_kw += i128(burdens[at].whole) * kw
  }

  branches
}

fn branches_of(network: Network, burdens: [Burden]) -> List<Branch> {
  require burdens.size == network.areas.size
  claim are_current(network, burdens, result, [])

  var branches = own_loads(network, burdens)
  proof nothing_is_gathered_at_first(network, recent_of(burdens))
  proof nothing_is_gathered_at_first(network, whole_of(burdens))
  for at, feeder in reverse network.feeders {
    invariant every upper, branch in branches {
      branch.own_kw == own_kw(network.areas, upper)
        and branch.kw == gathered_kw(network, upper, at)
        and branch.recent_times_kw == gathered_burden(network, recent_of(burdens), upper, at)
        and branch.whole_times_kw == gathered_burden(network, whole_of(burdens), upper, at)
    }

    proof a_parent_gathers_its_child(network, recent_of(burdens), at)
    proof a_parent_gathers_its_child(network, whole_of(burdens), at)
    parent = feeder.parent else continue
    branches[parent].kw += branches[at].kw
    branches[parent].recent_times_kw += branches[at].recent_times_kw
    branches[parent].whole_times_kw += branches[at].whole_times_kw
  }

  proof everything_is_gathered_at_last(network, recent_of(burdens))
  proof everything_is_gathered_at_last(network, whole_of(burdens))
  branches
}

// Returns switches that save `wanted_kw` on top of what all the meters save, or as much as can be
// saved without opening any that `is_barred`. None of them is above another.
pub fn choose_switches(
  network: Network,
  burdens: [Burden],
  is_barred: [Bool],
  wanted_kw: Kilowatts,
) -> List<Size> {
  require burdens.size == network.areas.size and is_barred.size == network.feeders.size
  proved require network.marks_all_above(is_barred)
  claim every feeder in result { feeder < is_barred.size and not is_barred[feeder] }
  claim none_is_above_another(network, result)
  claim switched_kw(network, result) >= min(wanted_kw, allowed_kw(network, is_barred))

  // Each switch has load of its own, and too little would be saved without that.
  claim every feeder in result {
    own_kw(network.areas, feeder) > max(switched_kw(network, result) - wanted_kw, 0)
  }

  // No end feeder takes the turn of a lighter one that's free to go off.
  claim every other, barred in is_barred {
    if could_stand_in(network, burdens, other, result, switched_kw(network, result) - wanted_kw) {
      barred
    }
  }

  picks = pick_lightest(network, burdens, is_barred, wanted_kw)

  // The last pick may have saved enough to let earlier ones off. A feeder is picked after any that
  // were picked below it, so going backward settles it before them.
  var spare_kw = picks.sum(pick => pick.kw) - wanted_kw
  var is_open = List.filled(network.feeders.size, false), opened = List<Size>()
  for done, pick in reverse picks {
    invariant is_open.size == network.feeders.size
    invariant every feeder, marked in is_open { marked == opened.has(feeder) }
    invariant every feeder in opened { feeder < is_barred.size and not is_barred[feeder] }
    invariant every feeder in opened { not is_cut_off(network, feeder, feeders_of(picks[..done])) }
    invariant spare_kw + wanted_kw >= min(wanted_kw, allowed_kw(network, is_barred))

    // What's spare counts the picks that aren't settled yet as open.
    invariant spare_kw + wanted_kw == switched_kw(network, feeders_of(picks[..done]) + opened)

    spec earlier = feeders_of(picks[..done])
    prove feeders_of(picks[..done + 1]) == earlier + [pick.feeder]
    prove not is_cut_off(network, pick.feeder, earlier)
      and 0 < pick.kw == branch_kw(network, pick.feeder, earlier)
    prove every feeder in opened {
      not network.feeds(pick.feeder, feeder) and not is_cut_off(network, feeder, earlier)
    }

    proof a_pick_adds_its_branch_unless_it_is_cut_off(network, pick.feeder, earlier, opened)
    prove switched_kw(network, earlier + [pick.feeder] + opened)
      == switched_kw(network, earlier + (opened + [pick.feeder]))

    if network.above(pick.feeder).any(upper => is_open[upper]) { continue }
    prove not is_cut_off(network, pick.feeder, opened)
    if pick.kw <= spare_kw {
      spare_kw -= pick.kw
    } else {
      is_open[pick.feeder] = true
      opened.push(pick.feeder)
    }
  }

  prove switched_kw(network, opened) == spare_kw + wanted_kw
  settle(network, burdens, is_barred, opened, max(spare_kw, 0))
}

// Letting a trunk off leaves its branches open, though it may not be their turn. Handing their
// turns over may then leave enough to spare for another trunk. So this repeats both.
fn settle(
  network: Network,
  burdens: [Burden],
  is_barred: [Bool],
  opened: [Size],
  spare_kw: Int,
) -> List<Size> {
  require burdens.size == network.areas.size and is_barred.size == network.feeders.size
  require spare_kw >= 0
  proved require spare_kw <= switched_kw(network, opened)
  proved require network.marks_all_above(is_barred) and none_is_barred(opened, is_barred)

  spec least_kw = switched_kw(network, opened) - spare_kw
  claim switched_kw(network, result) >= least_kw
  claim none_is_above_another(network, result) and none_is_barred(result, is_barred)
  claim every feeder in result {
    own_kw(network.areas, feeder) > switched_kw(network, result) - least_kw
  }

  claim every other, barred in is_barred {
    if could_stand_in(network, burdens, other, result, switched_kw(network, result) - least_kw) {
      barred
    }
  }

  ends = free_end_feeders(network, burdens, is_barred)
  var switches = copy opened, left_kw = spare_kw
  loop {
    decreases switched_rank(network, burdens, switches)
    invariant none_is_barred(switches, is_barred)
    invariant 0 <= left_kw == switched_kw(network, switches) - least_kw

    needed = let_off_trunks(network, burdens, switches, edit left_kw)
    proof letting_off_adds_no_rank(network, burdens, switches, needed)
    switches = hand_over_turns(network, burdens, ends, needed, edit left_kw) else return needed
  }
}

// The end feeders that have load to shed and may be opened, lightest first.
fn free_end_feeders(network: Network, burdens: [Burden], is_barred: [Bool]) -> List<Candidate> {
  require burdens.size == network.areas.size and is_barred.size == network.feeders.size
  claim every end in result {
    end.is_end_of(network, burdens) and not is_barred[end.feeder]
  }

  claim every feeder, barred in is_barred {
    if not barred and is_end_feeder(network, feeder) and own_kw(network.areas, feeder) > 0 {
      any end in result { end.feeder == feeder }
    }
  }

  claim is_lightest_first(result) and feeders_differ(result)

  is_trunk =
    network.needed_by(network.areas.filter_map(area => network.feeders[area.feeder].parent))
  prove every feeder, marked in is_trunk { marked != is_end_feeder(network, feeder) }
  var ends = List<Candidate>()
  for feeder, load in own_loads(network, burdens) {
    invariant feeders_differ(ends) and every end in ends { end.feeder < feeder }

    if load.kw > 0 and not is_trunk[feeder] and not is_barred[feeder] {
      ends.push(load.candidate(feeder))
    }
  }

  ends.sort()
  ends
}

// Goes through the `ends` whose own switches are open, heaviest first. Each is let off if it's no
// longer needed, or if a lighter one can be opened in its place. Returns the feeders of the areas
// that are then off, or none if nothing changed. Only the claims use `burdens`.
fn hand_over_turns(
  network: Network,
  burdens: [Burden],
  ends: [Candidate],
  opened: [Size],
  edit spare_kw: Int,
) -> List<Size>? {
  require every feeder in opened { feeder < network.feeders.size }
  proved require 0 <= spare_kw <= switched_kw(network, opened)
  proved require none_is_above_another(network, opened)
  proved require is_lightest_first(ends) and feeders_differ(ends)
  proved require every end in ends { end.is_end_of(network, burdens) }

  spec least_kw = switched_kw(network, opened) - old spare_kw
  claim if result is some(cut) { 0 <= spare_kw == switched_kw(network, cut) - least_kw }
  claim if result is some(cut) {
    switched_rank(network, burdens, cut) < switched_rank(network, burdens, opened)
  }

  claim if result is some(cut) {
    every feeder in cut {
      feeder < network.feeders.size
        and (is_cut_off(network, feeder, opened) or any end in ends { end.feeder == feeder })
    }
  }

  claim if result is none {
    every end in ends { keeps_its_turn(network, ends, end, opened, old spare_kw) }
  }

  var is_cut = network.cut_off_by(opened), has_changed = false
  var reserve = Reserve(ends, is_cut)
  spec was_cut = is_cut
  for done, end in reverse ends {
    invariant only_ends_change(network, ends, was_cut, is_cut)
    invariant 0 <= spare_kw == cut_kw(network, is_cut) - least_kw
    invariant every other in reserve.ends {
      ends.has(other) and not was_cut[other.feeder] and not is_cut[other.feeder]
    }

    invariant cut_rank(network, burdens, is_cut) + Int(has_changed)
      <= cut_rank(network, burdens, was_cut)
    invariant has_changed or (is_cut == was_cut and spare_kw == old spare_kw)
    invariant has_changed
      or every kept in ends[done..] { keeps_its_turn(network, ends, kept, opened, spare_kw) }
    invariant has_changed or done == 0 or every other in ends {
      if not was_cut[other.feeder]
          and other.mean_burden.is_lighter_than(ends[done - 1].mean_burden) {
        reserve.ends.has(other)
      }
    }

    is_cut_above = network.feeders[end.feeder].parent is some(parent) and is_cut[parent]
    prove if not has_changed and opened.has(end.feeder) { is_cut[end.feeder] and not is_cut_above }
    if not is_cut[end.feeder] or is_cut_above { continue }
    proof no_end_is_above_a_load(network, end.feeder)
    prove is_fed(network, end.feeder, was_cut)

    if end.kw > spare_kw {
      stand_in = reserve.take_stand_in(end.mean_burden, end.kw - spare_kw) else continue
      proof marking_one_feeder(network, burdens, is_cut, stand_in.feeder, true)
      is_cut[stand_in.feeder] = true
      spare_kw += stand_in.kw
      prove rank(network, burdens, stand_in.feeder) < rank(network, burdens, end.feeder)
    }

    proof marking_one_feeder(network, burdens, is_cut, end.feeder, false)
    is_cut[end.feeder] = false
    spare_kw -= end.kw
    has_changed = true
  }

  if not has_changed { return none }
  cut = network.areas.map(area => area.feeder).filter(feeder => is_cut[feeder])
  proof marks_still_cover_the_areas(network, ends, was_cut, is_cut)
  proof marks_and_switches_agree(network, burdens, is_cut, cut)
  cut
}

// The end feeders that are on, and could take another's turn.
type Reserve {
  ends: List<Candidate>,           // The lightest is last, where it's cheap to remove.
  most_kw: Int = Int.max_value(),  // Knowing this spares most feeders a search.
}
  claim feeders_differ(@ends) and every end in @ends { end.kw <= @most_kw }

fn Reserve.new(ends: [Candidate], is_cut: [Bool]) -> Reserve {
  proved require feeders_differ(ends) and every end in ends { end.feeder < is_cut.size }
  claim every end in result.ends { ends.has(end) and not is_cut[end.feeder] }
  claim every end in ends { is_cut[end.feeder] or result.ends.has(end) }

  Reserve { ends: ends.filter(end => not is_cut[end.feeder]).reversed() }
}

// Removes the lightest that's lighter than `burden` and saves `needed_kw`. It may drop those that
// aren't lighter, so the heaviest burden has to ask first.
fn Reserve.take_stand_in(edit self, burden: Burden, needed_kw: Int) -> Candidate? {
  claim every end in @ends { (old @ends).has(end) and result?.feeder != end.feeder }
  claim if result is some(end) {
    (old @ends).has(end) and end.mean_burden.is_lighter_than(burden) and end.kw >= needed_kw
  }

  claim every end in old @ends {
    if result is none and end.mean_burden.is_lighter_than(burden) {
      @ends.has(end) and end.kw < needed_kw
    }
  }

  if needed_kw > @most_kw { return none }
  if @ends.find_last_where(end => end.kw >= needed_kw and end.mean_burden < burden) is some(at) {
    return @ends.remove(at)
  }

  @ends.retain(end => end.mean_burden < burden)
  @most_kw = @ends.map(end => end.kw).max() else 0
  none
}

// Gives up to `spare_kw` back to the areas on open trunks, by opening their branches instead. The
// trunk whose own areas have the heaviest burden goes first.
fn let_off_trunks(
  network: Network,
  burdens: [Burden],
  opened: [Size],
  edit spare_kw: Int,
) -> List<Size> {
  require burdens.size == network.areas.size and spare_kw >= 0
  require every feeder in opened { feeder < network.feeders.size }

  spec least_kw = switched_kw(network, opened) - old spare_kw
  claim 0 <= spare_kw == switched_kw(network, result) - least_kw
  claim none_is_above_another(network, result)
  claim every feeder in result {
    feeder < network.feeders.size and is_cut_off(network, feeder, opened)
  }

  claim every feeder in result {
    own_kw(network.areas, feeder) > switched_kw(network, result) - least_kw
  }

  loads = own_loads(network, burdens)
  prove every feeder, load in loads { load.kw == own_kw(network.areas, feeder) }
  var is_cut = network.cut_off_by(opened)
  loop {
    decreases is_cut.count(marked => marked)

    // Only a feeder at an open switch is let off, so none is on below one that's off.
    invariant is_cut.size == network.feeders.size and network.marks_all_below(is_cut)
    invariant every feeder, marked in is_cut {
      if marked { is_cut_off(network, feeder, opened) }
    }

    invariant 0 <= spare_kw == cut_kw(network, is_cut) - least_kw

    switches = network.switches_for(is_cut)
    prove switched_kw(network, switches) == cut_kw(network, is_cut)
    unneeded = switches.filter(feeder => loads[feeder].kw <= spare_kw)

    // A feeder with no load costs nothing to let off, and that lets those below it be weighed too.
    next = unneeded.first_where(feeder => loads[feeder].kw == 0)
      else unneeded.max_by(feeder => loads[feeder].candidate(feeder))
      else return switches
    is_cut[next] = false
    spare_kw -= loads[next].kw
  }
}

// Picks the feeder with the lightest mean burden, again and again, until the picks save enough.
fn pick_lightest(
  network: Network,
  burdens: [Burden],
  is_barred: [Bool],
  wanted_kw: Kilowatts,
) -> List<Candidate> {
  require burdens.size == network.areas.size and is_barred.size == network.feeders.size
  proved require network.marks_all_above(is_barred)
  claim every pick in result { pick.feeder < is_barred.size and not is_barred[pick.feeder] }
  claim each_adds_its_branch(network, result)
  claim switched_kw(network, feeders_of(result)) >= min(wanted_kw, allowed_kw(network, is_barred))
  claim result.sum(pick => pick.kw) == switched_kw(network, feeders_of(result))

  var branches = branches_of(network, burdens), queue = Heap<Candidate>()
  prove every feeder, branch in branches { branch.own_kw <= branch.kw } by {
    a_branch_includes_its_own_load(network, feeder, [])
  }

  for feeder, branch in branches {
    invariant every other in 0..feeder {
      if branches[other].own_kw > 0 { is_queued(queue.items(), other, branches[other].kw) }
    }

    invariant every waiting in queue.items() {
      waiting.feeder < branches.size and branches[waiting.feeder].own_kw > 0
    }

    proof a_branch_has_means_that_fit(network, burdens, feeder, [])
    if branch.own_kw > 0 { queue.push(branch.candidate(feeder), (a, b) => a < b) }
  }

  var picks = List<Candidate>(), is_picked = List.filled(branches.size, false), left_kw = wanted_kw
  while left_kw > 0 {
    decreases (max(left_kw, 0), queue.size)
    invariant is_picked.size == network.feeders.size
    invariant every pick in picks { pick.feeder < is_barred.size and not is_barred[pick.feeder] }
    invariant every feeder, marked in is_picked { marked == feeders_of(picks).has(feeder) }
    invariant are_current(network, burdens, branches, feeders_of(picks))
    invariant every waiting in queue.items() {
      waiting.feeder < branches.size and own_kw(network.areas, waiting.feeder) > 0
    }

    invariant each_adds_its_branch(network, picks)

    // A feeder that could still be picked only leaves the queue while those below it are enough.
    invariant every feeder, each in branches {
      if each.own_kw > 0
          and not is_barred[feeder]
          and not is_cut_off(network, feeder, feeders_of(picks)) {
        is_queued(queue.items(), feeder, each.kw) or each.kw - each.own_kw >= left_kw
      }
    }

    invariant left_kw == wanted_kw - switched_kw(network, feeders_of(picks))
    invariant left_kw == wanted_kw - picks.sum(pick => pick.kw)

    spec waited = queue.items()
    next = queue.pop((a, b) => a < b) else break
    prove every feeder, each in branches {
      if is_queued(waited, feeder, each.kw) {
        is_queued(queue.items(), feeder, each.kw) or (next.feeder == feeder and next.kw == each.kw)
      }
    }

    branch = branches[next.feeder]
    is_out_of_date = next.kw != branch.kw
    if is_barred[next.feeder] or is_out_of_date { continue }

    // Without this, a substation with one lucky street would be blacked out for a small order.
    if branch.kw - branch.own_kw >= left_kw { continue }

    above = network.above(next.feeder)
    if is_picked[next.feeder] or above.any(upper => is_picked[upper]) { continue }

    spec earlier = feeders_of(picks)
    spec before = branches
    spec queued = queue.items()
    prove not is_cut_off(network, next.feeder, earlier)
    proof a_branch_includes_its_own_load(network, next.feeder, earlier)
    proof a_switch_saves_its_branch(network, next.feeder, earlier)
    proof a_switch_shrinks_the_branches_above(network, recent_of(burdens), next.feeder, earlier)
    proof a_switch_shrinks_the_branches_above(network, whole_of(burdens), next.feeder, earlier)
    prove every upper in above { not is_cut_off(network, upper, earlier + [next.feeder]) }
    prove every upper in above {
      own_kw(network.areas, upper) <= branch_kw(network, upper, earlier + [next.feeder])
    }

    prove every upper in above { before[upper].own_kw <= before[upper].kw - branch.kw }
    prove every upper in above {
      before[upper].recent_times_kw - branch.recent_times_kw
        == branch_burden(network, recent_of(burdens), upper, earlier + [next.feeder])
    }

    prove every upper in above {
      before[upper].whole_times_kw - branch.whole_times_kw
        == branch_burden(network, whole_of(burdens), upper, earlier + [next.feeder])
    }

    picks.push(next)
    prove feeders_of(picks) == earlier + [next.feeder]
    is_picked[next.feeder] = true
    left_kw -= branch.kw
    for done, upper in above {
      invariant every waiting in queued { queue.items().has(waiting) }
      invariant every feeder in above[..done] {
        if branches[feeder].own_kw > 0 { is_queued(queue.items(), feeder, branches[feeder].kw) }
      }

      invariant every feeder, each in branches {
        if above[..done].has(feeder) {
          each.is_without(branch, before[feeder])
        } else {
          each == before[feeder]
        }
      }

      proof a_branch_has_means_that_fit(network, burdens, upper, earlier + [next.feeder])
      edit rest = branches[upper]
      rest.kw -= branch.kw
      rest.recent_times_kw -= branch.recent_times_kw
      rest.whole_times_kw -= branch.whole_times_kw
      if rest.own_kw > 0 { queue.push(rest.candidate(upper), (a, b) => a < b) }
    }
  }

  prove if left_kw > 0 {
    switched_kw(network, feeders_of(picks)) >= allowed_kw(network, is_barred)
  } by {
    nothing_is_left(network, is_barred, feeders_of(picks))
  }

  picks
}
