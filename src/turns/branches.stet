// How steps 2, 4 and 5 weigh a feeder: by what it would save, and the mean burden of its areas.
part of turns

// What opening a feeder's switch would add to the savings so far, given that every meter is
// limiting already.
data Branch {
  own_kw: Int = 0,  // From the areas on the feeder itself.
  kw: Int = 0,      // From those and the areas below it that are still on.
  recent_times_kw: i128 = 0,
  whole_times_kw: i128 = 0,
}

// The fields are in the order in which they decide who goes first.
data Candidate { mean_burden: Burden, kw: Int, feeder: Size }

Candidate is Ordered

fn Branch.candidate(self, feeder: Size) -> Candidate {
  proved require @kw > 0 and @means_fit()

  mean_burden = Burden { recent: Int(@recent_times_kw / @kw), whole: Int(@whole_times_kw / @kw) }
  Candidate { mean_burden, kw: @kw, feeder }
}

// Each feeder's branch, as if there were nothing below it.
fn own_loads(network: Network, burdens: [Burden]) -> List<Branch> {
  require burdens.size == network.areas.size
  claim are_own_loads(network, burdens, result)

  var branches = List.filled(network.feeders.size, Branch {})
  for at, area in network.areas {
    invariant every each in branches { each.means_fit() }
    invariant every feeder, each in branches {
      each.own_kw == own_kw(network.areas[..at], feeder)
        and each.kw == each.own_kw
        and each.recent_times_kw == own_burden(network, recent_of(burdens), feeder, at)
        and each.whole_times_kw == own_burden(network, whole_of(burdens), feeder, at)
    }

    kw = area.load_kw - area.meter_kw
    edit branch = branches[area.feeder]
    branch.own_kw += kw
    branch.kw += kw
    branch.recent_times_kw += i128(burdens[at].recent) * kw
    branch.whole_times_kw += i128(burdens[at].whole) * kw
  }

  branches
}

fn branches_of(network: Network, burdens: [Burden]) -> List<Branch> {
  require burdens.size == network.areas.size
  claim are_current(network, burdens, result, [])

  var branches = own_loads(network, burdens)
  proof nothing_is_gathered_at_first(network, recent_of(burdens))
  proof nothing_is_gathered_at_first(network, whole_of(burdens))
  for at, feeder in reverse network.feeders {
    invariant every upper, branch in branches {
      branch.own_kw == own_kw(network.areas, upper)
        and branch.kw == gathered_kw(network, upper, at)
        and branch.recent_times_kw == gathered_burden(network, recent_of(burdens), upper, at)
        and branch.whole_times_kw == gathered_burden(network, whole_of(burdens), upper, at)
    }

    proof a_parent_gathers_its_child(network, recent_of(burdens), at)
    proof a_parent_gathers_its_child(network, whole_of(burdens), at)
    parent = feeder.parent else continue
    branches[parent].kw += branches[at].kw
    branches[parent].recent_times_kw += branches[at].recent_times_kw
    branches[parent].whole_times_kw += branches[at].whole_times_kw
  }

  proof everything_is_gathered_at_last(network, recent_of(burdens))
  proof everything_is_gathered_at_last(network, whole_of(burdens))
  branches
}
