// Steps 2 and 3: pick the lightest feeders, and then let off those that turn out not to be needed.
part of turns

// Picks the feeder with the lightest mean burden, again and again, until the picks save enough.
fn pick_lightest(
  network: Network,
  burdens: [Burden],
  is_barred: [Bool],
  wanted_kw: Kilowatts,
) -> List<Candidate> {
  require burdens.size == network.areas.size and is_barred.size == network.feeders.size
  proved require network.marks_all_above(is_barred)
  claim every pick in result { pick.feeder < is_barred.size and not is_barred[pick.feeder] }
  claim each_adds_its_branch(network, result)
  claim switched_kw(network, feeders_of(result)) >= min(wanted_kw, allowed_kw(network, is_barred))
  claim result.sum(pick => pick.kw) == switched_kw(network, feeders_of(result))

  var branches = branches_of(network, burdens), queue = Heap<Candidate>()
  prove every feeder, branch in branches { branch.own_kw <= branch.kw } by {
    a_branch_includes_its_own_load(network, feeder, [])
  }

  for feeder, branch in branches {
    invariant every other in 0..feeder {
      if branches[other].own_kw > 0 { is_queued(queue.items(), other, branches[other].kw) }
    }

    invariant every waiting in queue.items() {
      waiting.feeder < branches.size and branches[waiting.feeder].own_kw > 0
    }

    proof a_branch_has_means_that_fit(network, burdens, feeder, [])
    if branch.own_kw > 0 { queue.push(branch.candidate(feeder), (a, b) => a < b) }
  }

  var picks = List<Candidate>(), is_picked = List.filled(branches.size, false), left_kw = wanted_kw
  while left_kw > 0 {
    decreases (max(left_kw, 0), queue.size)
    invariant is_picked.size == network.feeders.size
    invariant every pick in picks { pick.feeder < is_barred.size and not is_barred[pick.feeder] }
    invariant every feeder, marked in is_picked { marked == feeders_of(picks).has(feeder) }
    invariant are_current(network, burdens, branches, feeders_of(picks))
    invariant every waiting in queue.items() {
      waiting.feeder < branches.size and own_kw(network.areas, waiting.feeder) > 0
    }

    invariant each_adds_its_branch(network, picks)

    // A feeder that could still be picked only leaves the queue while those below it are enough.
    invariant every feeder, each in branches {
      if each.own_kw > 0
          and not is_barred[feeder]
          and not is_cut_off(network, feeder, feeders_of(picks)) {
        is_queued(queue.items(), feeder, each.kw) or each.kw - each.own_kw >= left_kw
      }
    }

    invariant left_kw == wanted_kw - switched_kw(network, feeders_of(picks))
    invariant left_kw == wanted_kw - picks.sum(pick => pick.kw)

    spec waited = queue.items()
    next = queue.pop((a, b) => a < b) else break
    prove every feeder, each in branches {
      if is_queued(waited, feeder, each.kw) {
        is_queued(queue.items(), feeder, each.kw) or (next.feeder == feeder and next.kw == each.kw)
      }
    }

    branch = branches[next.feeder]
    is_out_of_date = next.kw != branch.kw
    if is_barred[next.feeder] or is_out_of_date { continue }

    // Without this, a substation with one lucky street would be blacked out for a small order.
    if branch.kw - branch.own_kw >= left_kw { continue }

    above = network.above(next.feeder)
    if is_picked[next.feeder] or above.any(upper => is_picked[upper]) { continue }

    spec earlier = feeders_of(picks)
    spec before = branches
    spec queued = queue.items()
    prove not is_cut_off(network, next.feeder, earlier)
    proof a_branch_includes_its_own_load(network, next.feeder, earlier)
    proof a_switch_saves_its_branch(network, next.feeder, earlier)
    proof a_switch_shrinks_the_branches_above(network, recent_of(burdens), next.feeder, earlier)
    proof a_switch_shrinks_the_branches_above(network, whole_of(burdens), next.feeder, earlier)
    prove every upper in above { not is_cut_off(network, upper, earlier + [next.feeder]) }
    prove every upper in above {
      own_kw(network.areas, upper) <= branch_kw(network, upper, earlier + [next.feeder])
    }

    prove every upper in above { before[upper].own_kw <= before[upper].kw - branch.kw }
    prove every upper in above {
      before[upper].recent_times_kw - branch.recent_times_kw
        == branch_burden(network, recent_of(burdens), upper, earlier + [next.feeder])
    }

    prove every upper in above {
      before[upper].whole_times_kw - branch.whole_times_kw
        == branch_burden(network, whole_of(burdens), upper, earlier + [next.feeder])
    }

    picks.push(next)
    prove feeders_of(picks) == earlier + [next.feeder]
    is_picked[next.feeder] = true
    left_kw -= branch.kw
    for done, upper in above {
      invariant every waiting in queued { queue.items().has(waiting) }
      invariant every feeder in above[..done] {
        if branches[feeder].own_kw > 0 { is_queued(queue.items(), feeder, branches[feeder].kw) }
      }

      invariant every feeder, each in branches {
        if above[..done].has(feeder) {
          each.is_without(branch, before[feeder])
        } else {
          each == before[feeder]
        }
      }

      proof a_branch_has_means_that_fit(network, burdens, upper, earlier + [next.feeder])
      edit rest = branches[upper]
      rest.kw -= branch.kw
      rest.recent_times_kw -= branch.recent_times_kw
      rest.whole_times_kw -= branch.whole_times_kw
      if rest.own_kw > 0 { queue.push(rest.candidate(upper), (a, b) => a < b) }
    }
  }

  prove if left_kw > 0 {
    switched_kw(network, feeders_of(picks)) >= allowed_kw(network, is_barred)
  } by {
    nothing_is_left(network, is_barred, feeders_of(picks))
  }

  picks
}

// The last pick may have saved enough to let earlier ones off. A feeder is picked after any that
// were picked below it, so going backward settles it before them.
fn let_off_picks(network: Network, picks: [Candidate], wanted_kw: Kilowatts) -> Switches {
  spec picked_kw = switched_kw(network, feeders_of(picks))
  proved require every pick in picks { pick.feeder < network.feeders.size }
  proved require each_adds_its_branch(network, picks) and picks.sum(pick => pick.kw) == picked_kw
  claim result.are_sound(network) and result.needed_kw(network) == min(wanted_kw, picked_kw)
  claim every feeder in result.opened() { feeders_of(picks).has(feeder) }

  var spare_kw = max(picks.sum(pick => pick.kw) - wanted_kw, 0)
  var is_open = List.filled(network.feeders.size, false)
  spec var opened: [Size] = []
  for done, pick in reverse picks {
    invariant is_open.size == network.feeders.size and are_apart(network, opened)
    invariant every feeder, marked in is_open { marked == opened.has(feeder) }
    invariant every feeder in opened { feeders_of(picks).has(feeder) }
    invariant every feeder in opened { not is_cut_off(network, feeder, feeders_of(picks[..done])) }

    // What's spare counts the picks that aren't settled yet as open.
    invariant 0
      <= spare_kw
      == switched_kw(network, feeders_of(picks[..done]) + opened) - min(wanted_kw, picked_kw)

    spec earlier = feeders_of(picks[..done])
    prove feeders_of(picks[..done + 1]) == earlier + [pick.feeder]
    prove not is_cut_off(network, pick.feeder, earlier)
      and 0 < pick.kw == branch_kw(network, pick.feeder, earlier)
    prove every feeder in opened {
      not network.feeds(pick.feeder, feeder) and not is_cut_off(network, feeder, earlier)
    }

    proof a_pick_adds_its_branch_unless_it_is_cut_off(network, pick.feeder, earlier, opened)
    prove switched_kw(network, earlier + [pick.feeder] + opened)
      == switched_kw(network, earlier + (opened + [pick.feeder]))

    if network.above(pick.feeder).any(upper => is_open[upper]) { continue }
    prove not is_cut_off(network, pick.feeder, opened)
    if pick.kw <= spare_kw {
      spare_kw -= pick.kw
    } else {
      is_open[pick.feeder] = true
      spec opened = opened + [pick.feeder]
    }
  }

  switches = Switches { is_open, spare_kw }
  prove every feeder in opened { switches.opened().has(feeder) }
  prove every feeder in switches.opened() { opened.has(feeder) }
  prove switched_kw(network, switches.opened()) == switched_kw(network, opened)
  switches
}
