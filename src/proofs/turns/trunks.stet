// The lemmas for turns/trunks.stet, and the terms that only proofs use.
part of turns

spec fn feeders_cut_off(network: Network, opened: [Size]) -> Int {
  range_list(0, network.feeders.size)
    .sum(feeder => if is_cut_off(network, feeder, opened) { 1 } else { 0 })
}

// Whether `after` cuts off all the feeders that `before` does but the trunk, and no others.
spec fn lets_off_just(network: Network, before: [Size], after: [Size], trunk: Int) -> Bool {
  every feeder in 0..network.feeders.size {
    is_cut_off(network, feeder, after) == (is_cut_off(network, feeder, before) and feeder != trunk)
  }
}

spec fn has_branches_instead(network: Network, before: [Size], after: [Size], trunk: Size) -> Bool {
  after.all(feeder => feeder < network.feeders.size) and every at, feeder in network.feeders {
    after.has(at) == ((before.has(at) and at != trunk) or feeder.parent == trunk)
  }
}

proof fn a_trunk_feeds_through_a_branch(network: Network, trunk: Size, lower: Int) {
  decreases max(lower, 0)
  claim if network.feeds(trunk, lower) and lower != trunk {
    any at, feeder in network.feeders { feeder.parent == trunk and network.feeds(at, lower) }
  }

  if network.feeders.get(lower) is some(feeder) and feeder.parent is some(parent) {
    a_trunk_feeds_through_a_branch(network, trunk, parent)
  }
}

proof fn branches_cut_off_the_rest(network: Network, before: [Size], after: [Size], trunk: Size) {
  require trunk < network.feeders.size and before.has(trunk) and are_apart(network, before)
  require has_branches_instead(network, before, after, trunk)

  claim lets_off_just(network, before, after, trunk)
  claim are_apart(network, after)
  claim feeders_cut_off(network, after) < feeders_cut_off(network, before)

  prove every lower in 0..network.feeders.size {
    if is_cut_off(network, lower, before) and lower != trunk { is_cut_off(network, lower, after) }
  } by {
    a_trunk_feeds_through_a_branch(network, trunk, lower)
  }

  prove every lower in 0..network.feeders.size {
    every upper in after {
      if network.feeds(upper, lower) { is_cut_off(network, lower, before) and lower != trunk }
    }
  } by {
    feeding_is_transitive(network, trunk, upper, lower)
  }

  sum_differs_at(
    range_list(0, network.feeders.size),
    trunk,
    feeder => if is_cut_off(network, feeder, before) { 1 } else { 0 },
    feeder => if is_cut_off(network, feeder, after) { 1 } else { 0 },
  )
}
