// Step 4: let a trunk's own areas off, and open its branches instead.
part of turns

// Gives up to `spare_kw` back to the areas on open trunks, by opening their branches instead. The
// trunk whose own areas have the heaviest burden goes first.
fn let_off_trunks(
  network: Network,
  burdens: [Burden],
  opened: [Size],
  edit spare_kw: Int,
) -> List<Size> {
  require burdens.size == network.areas.size and spare_kw >= 0
  require every feeder in opened { feeder < network.feeders.size }

  spec least_kw = switched_kw(network, opened) - old spare_kw
  claim 0 <= spare_kw == switched_kw(network, result) - least_kw
  claim none_is_above_another(network, result)
  claim every feeder in result {
    feeder < network.feeders.size and is_cut_off(network, feeder, opened)
  }

  claim every feeder in result {
    own_kw(network.areas, feeder) > switched_kw(network, result) - least_kw
  }

  loads = own_loads(network, burdens)
  prove every feeder, load in loads { load.kw == own_kw(network.areas, feeder) }
  var is_cut = network.cut_off_by(opened)
  loop {
    decreases is_cut.count(marked => marked)

    // Only a feeder at an open switch is let off, so none is on below one that's off.
    invariant is_cut.size == network.feeders.size and network.marks_all_below(is_cut)
    invariant every feeder, marked in is_cut {
      if marked { is_cut_off(network, feeder, opened) }
    }

    invariant 0 <= spare_kw == cut_kw(network, is_cut) - least_kw

    switches = network.switches_for(is_cut)
    prove switched_kw(network, switches) == cut_kw(network, is_cut)
    unneeded = switches.filter(feeder => loads[feeder].kw <= spare_kw)

    // A feeder with no load costs nothing to let off, and that lets those below it be weighed too.
    next = unneeded.first_where(feeder => loads[feeder].kw == 0)
      else unneeded.max_by(feeder => loads[feeder].candidate(feeder))
      else return switches
    is_cut[next] = false
    spare_kw -= loads[next].kw
  }
}
