// Whose turn it is, in the five steps that README.md gives. `choose_meters` is step 1, and
// `choose_switches` takes the other four. This module only chooses: shedding.stet works out from
// scratch what a choice saves. `burdens` always has one for each area.
part turns/meters, turns/branches, turns/switches, turns/picks, turns/trunks, turns/end_feeders
part proofs/turns/meters, proofs/turns/branches, proofs/turns/switches
part proofs/turns/picks, proofs/turns/trunks, proofs/turns/end_feeders

import ./burden { Burden }
import ./network { Area, Kilowatts, Network, feeding_is_linear, feeding_is_transitive }

// Returns switches that save `wanted_kw` on top of what all the meters save, or as much as can be
// saved without opening any that `is_barred`. None of them is above another.
pub fn choose_switches(
  network: Network,
  burdens: [Burden],
  is_barred: [Bool],
  wanted_kw: Kilowatts,
) -> List<Size> {
  require burdens.size == network.areas.size and is_barred.size == network.feeders.size
  proved require network.marks_all_above(is_barred)
  claim every feeder in result { feeder < is_barred.size and not is_barred[feeder] }
  claim none_is_above_another(network, result)
  claim switched_kw(network, result) >= min(wanted_kw, allowed_kw(network, is_barred))

  // Each switch has load of its own, and too little would be saved without that.
  claim every feeder in result {
    own_kw(network.areas, feeder) > max(switched_kw(network, result) - wanted_kw, 0)
  }

  // No end feeder takes the turn of a lighter one that's free to go off.
  claim every other, barred in is_barred {
    if could_stand_in(network, burdens, other, result, switched_kw(network, result) - wanted_kw) {
      barred
    }
  }

  picks = pick_lightest(network, burdens, is_barred, wanted_kw)
  var switches = let_off_picks(network, picks, wanted_kw)
  loads = own_loads(network, burdens)
  ends = free_end_feeders(network, burdens, loads, is_barred)

  // Letting a trunk off leaves its branches open, though it may not be their turn. Handing their
  // turns over may then leave enough to spare for another trunk. So this repeats both.
  spec needed_kw = switches.needed_kw(network)
  loop {
    decreases switched_rank(network, burdens, switches.opened())
    invariant switches.are_sound(network) and switches.needed_kw(network) == needed_kw
    invariant none_is_barred(switches.opened(), is_barred)

    spec before = switches.opened()
    let_off_trunks(network, burdens, loads, edit switches)
    proof letting_off_adds_no_rank(network, burdens, before, switches.opened())
    prove none_is_barred(switches.opened(), is_barred)
    if not hand_over_turns(network, burdens, ends, edit switches) { return switches.list() }
  }
}

// What switching off the areas on the feeder itself would save on top of their meters.
pub spec fn own_kw(areas: [Area], feeder: Int) -> Int {
  claim result >= 0

  areas.sum(area => if area.feeder == feeder { area.load_kw - area.meter_kw } else { 0 })
}

// What these switches save on top of the meters.
pub spec fn switched_kw(network: Network, opened: [Size]) -> Int {
  network.areas.sum(area => if is_cut_off(network, area.feeder, opened) {
    area.load_kw - area.meter_kw
  } else {
    0
  })
}

// What opening every switch that isn't barred would save on top of the meters.
pub spec fn allowed_kw(network: Network, is_barred: [Bool]) -> Int {
  network.areas.sum(area => if is_barred.get(area.feeder) == false {
    area.load_kw - area.meter_kw
  } else {
    0
  })
}

pub spec fn is_cut_off(network: Network, feeder: Int, opened: [Size]) -> Bool {
  any upper in opened { network.feeds(upper, feeder) }
}

pub spec fn none_is_above_another(network: Network, opened: [Size]) -> Bool {
  every at, feeder in opened {
    every other in 0..opened.size { other == at or not network.feeds(opened[other], feeder) }
  }
}
