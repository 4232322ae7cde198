// The terms and lemmas that the proofs of steps 3 to 5 share.
part of turns

spec fn Switches.opened(self) -> [Size] { open_before(@is_open, @is_open.size) }

spec fn open_before(is_open: [Bool], end: Size) -> [Size] {
  decreases end
  claim every feeder in result { feeder < end and is_open.get(feeder) == true }
  claim every feeder, marked in is_open {
    if marked and feeder < end { result.has(feeder) }
  }

  claim result.all_distinct(feeder => feeder)

  if end == 0 { return [] }
  earlier = open_before(is_open, end - 1)
  last: Size = end - 1
  if is_open.get(last) == true { earlier + [last] } else { earlier }
}

spec fn Switches.are_sound(self, network: Network) -> Bool {
  @is_open.size == network.feeders.size and @spare_kw >= 0 and are_apart(network, @opened())
}

// `none_is_above_another`, for a list that's known to have no feeder twice.
spec fn are_apart(network: Network, opened: [Size]) -> Bool {
  every upper in opened {
    every lower in opened { upper == lower or not network.feeds(upper, lower) }
  }
}

// What the switches have to go on saving. No step changes it.
spec fn Switches.needed_kw(self, network: Network) -> Int {
  switched_kw(network, @opened()) - @spare_kw
}

spec fn none_is_barred(opened: [Size], is_barred: [Bool]) -> Bool {
  every feeder in opened { feeder < is_barred.size and not is_barred[feeder] }
}

// A feeder's two mean burdens as one positive number, in the same order. It's 0 with no load.
spec fn rank(network: Network, burdens: [Burden], feeder: Int) -> Int {
  claim result >= 0

  if own_kw(network.areas, feeder) == 0 { return 0 }
  recent = own_mean(network, recent_of(burdens), feeder) + (1 << 63)
  whole = own_mean(network, whole_of(burdens), feeder) + (1 << 63)
  1 + max(recent * (1 << 64) + whole, 0)
}

// This falls whenever a feeder with load is let off, or hands its turn to a lighter one.
spec fn switched_rank(network: Network, burdens: [Burden], opened: [Size]) -> Int {
  claim result >= 0

  range_list(0, network.feeders.size).sum(feeder => if is_cut_off(network, feeder, opened) {
    rank(network, burdens, feeder)
  } else {
    0
  })
}

// Whether `more` puts off the same areas as `fewer`, and also those on `feeder`.
spec fn differ_by(network: Network, fewer: [Size], more: [Size], feeder: Int) -> Bool {
  not is_cut_off(network, feeder, fewer) and every area in network.areas {
    is_cut_off(network, area.feeder, more)
      == (is_cut_off(network, area.feeder, fewer) or area.feeder == feeder)
  }
}

proof fn one_more_feeder(
  network: Network,
  burdens: [Burden],
  fewer: [Size],
  more: [Size],
  feeder: Int,
) {
  require 0 <= feeder < network.feeders.size and differ_by(network, fewer, more, feeder)

  claim switched_kw(network, more) == switched_kw(network, fewer) + own_kw(network.areas, feeder)
  claim switched_rank(network, burdens, more)
    == switched_rank(network, burdens, fewer) + rank(network, burdens, feeder)

  sum_differs_at(
    range_list(0, network.feeders.size),
    feeder,
    other => if is_cut_off(network, other, more) { rank(network, burdens, other) } else { 0 },
    other => if is_cut_off(network, other, fewer) { rank(network, burdens, other) } else { 0 },
  )
}

proof fn letting_off_adds_no_rank(
  network: Network,
  burdens: [Burden],
  opened: [Size],
  fewer: [Size],
) {
  require every feeder in fewer { is_cut_off(network, feeder, opened) }

  claim switched_rank(network, burdens, fewer) <= switched_rank(network, burdens, opened)

  prove every lower in 0..network.feeders.size {
    every middle in fewer {
      every upper in opened {
        if network.feeds(upper, middle) and network.feeds(middle, lower) {
          network.feeds(upper, lower)
        }
      }
    }
  }
}
