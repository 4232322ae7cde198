// Step 4: let a trunk's own areas off, and open its branches instead.
part of turns

// Gives what's spare back to the areas on open trunks. Only the claims use `burdens`.
fn let_off_trunks(network: Network, burdens: [Burden], loads: [Branch], edit switches: Switches) {
  proved require switches.are_sound(network) and are_own_loads(network, burdens, loads)

  spec before = old switches
  claim switches.are_sound(network) and switches.needed_kw(network) == before.needed_kw(network)
  claim every feeder in switches.opened() { is_cut_off(network, feeder, before.opened()) }
  claim every feeder in switches.opened() { own_kw(network.areas, feeder) > switches.spare_kw }

  while next_to_let_off(loads, switches) is some(trunk) {
    decreases feeders_cut_off(network, switches.opened())

    // A trunk's switch is closed as its branches' are opened, so none is ever above another.
    invariant switches.are_sound(network)
    invariant switches.needed_kw(network) == before.needed_kw(network)
    invariant every feeder in 0..network.feeders.size {
      if is_cut_off(network, feeder, switches.opened()) {
        is_cut_off(network, feeder, before.opened())
      }
    }

    spec earlier = switches.opened()
    switches.open_branches_instead(network, trunk)
    proof one_more_feeder(network, burdens, switches.opened(), earlier, trunk)
    switches.spare_kw -= loads[trunk].kw
  }
}

// Of the open feeders whose own loads can be spared, the one whose areas have the heaviest burden.
fn next_to_let_off(loads: [Branch], switches: Switches) -> Size? {
  require loads.size == switches.is_open.size
  proved require every load in loads { load.kw >= 0 and load.means_fit() }
  claim if result is some(feeder) {
    feeder < loads.size and switches.is_open[feeder] and loads[feeder].kw <= switches.spare_kw
  } else {
    every feeder in switches.opened() { loads[feeder].kw > switches.spare_kw }
  }

  var unneeded = List<Size>()
  for feeder, load in loads {
    if not switches.is_open[feeder] or load.kw > switches.spare_kw { continue }

    // A feeder with no load costs nothing to let off, and that lets those below it be weighed too.
    if load.kw == 0 { return feeder }
    unneeded.push(feeder)
  }

  unneeded.max_by(feeder => loads[feeder].candidate(feeder))
}

fn Switches.open_branches_instead(edit self, network: Network, trunk: Size) {
  proved require @are_sound(network) and @opened().has(trunk)

  spec before = (old self).opened()
  claim @are_sound(network) and @spare_kw == old @spare_kw
  claim lets_off_just(network, before, @opened(), trunk)
  claim feeders_cut_off(network, @opened()) < feeders_cut_off(network, before)

  @is_open[trunk] = false
  for done in trunk + 1..network.feeders.size {
    // The trunk's branches so far are open, and the other switches are as they were.
    invariant every at, feeder in network.feeders {
      @is_open[at] == ((before.has(at) and at != trunk) or (at < done and feeder.parent == trunk))
    }

    if network.feeders[done].parent == trunk { @is_open[done] = true }
  }

  proof branches_cut_off_the_rest(network, before, @opened(), trunk)
}
