// The tree of feeders, and what a switch cuts off. Feeders and areas are named by their positions.
import ./metering { Meters }
import ./profile { Profile }

// The limit is a terawatt, far above any grid, and keeps totals from overflowing.
pub type Kilowatts = Int where 0 <= it <= 1_000_000_000

// No Map of names can hold more. With the limit above, it keeps a town's whole load within an Int.
const most_areas = 1 << 32

// A line with a switch at its head. One with no parent is fed by the national grid.
pub data Feeder { name: Text, parent: Size? }

// The customers on one feeder, who go off and come back together. Its figures are those at 100
// percent.
pub data Area {
  name: Text,
  feeder: Size,
  load_kw: Kilowatts,
  meter_kw: Kilowatts,  // The part of the load that its meters can save.
  min_on_minutes: Size,
  variation: Frozen<Variation>? = none,  // Without one, it's always at 100 percent.
}
  where meter_kw <= load_kw,
    if variation is some(varying) { varying.agrees_with(load_kw, meter_kw) }

// How an area's figures change with the hour. Its meters are here because their saving isn't in
// proportion to the percent. An area holds it as a Frozen to stay small, since each period makes
// many passes over the areas.
pub data Variation { profile: Profile, meters: Meters? }

fn Variation.agrees_with(self, load_kw: Kilowatts, meter_kw: Kilowatts) -> Bool {
  meters = @meters else return meter_kw == 0
  meters.fit_in(load_kw) and meters.saved_kw() == meter_kw
}

// A place that must never lose power, such as a hospital.
pub data Site { name: Text, feeder: Size }

// Each feeder comes after its parent, so there are no loops, and one pass covers the tree.
pub data Network { feeders: List<Feeder>, areas: List<Area>, protected_sites: List<Site> }
  where areas.size <= most_areas,
    every area in areas { area.feeder < feeders.size },
    every site in protected_sites { site.feeder < feeders.size },
    every at, feeder in feeders {
      if feeder.parent is some(parent) { parent < at }
    }

// Whether power reaches `lower` through the switch of `upper`, which may be the same feeder.
pub spec fn Network.feeds(self, upper: Int, lower: Int) -> Bool {
  decreases max(lower, 0)
  claim if result { upper <= lower }

  if upper == lower { return true }
  feeder = @feeders.get(lower) else return false
  feeder.parent is some(parent) and parent < lower and @feeds(upper, parent)
}

// Whether every feeder above a marked one is marked too.
pub spec fn Network.marks_all_above(self, marks: [Bool]) -> Bool {
  every lower in 0..marks.size {
    every upper in 0..lower {
      if marks[lower] and @feeds(upper, lower) { marks[upper] }
    }
  }
}

// Whether every feeder below a marked one is marked too.
pub spec fn Network.marks_all_below(self, marks: [Bool]) -> Bool {
  every lower in 0..marks.size {
    every upper in 0..lower {
      if marks[upper] and @feeds(upper, lower) { marks[lower] }
    }
  }
}

// The feeders between this one and the national grid, nearest first.
pub fn Network.above(self, feeder: Size) -> List<Size> {
  require feeder < @feeders.size
  claim every upper in result { upper < feeder and @feeds(upper, feeder) }
  claim every upper in 0..feeder {
    if @feeds(upper, feeder) { result.has(upper) }
  }

  claim every at in 0..result.size {
    every nearer in 0..at { result[at] < result[nearer] }
  }

  var uppers = List<Size>(), at = feeder
  while @feeders[at].parent is some(parent) {
    invariant every upper in uppers { at <= upper < feeder and @feeds(upper, feeder) }
    invariant every upper in 0..feeder {
      if @feeds(upper, feeder) { uppers.has(upper) or (upper < at and @feeds(upper, at)) }
    }

    proof feeding_is_transitive(self, parent, at, feeder)
    uppers.push(parent)
    at = parent
  }

  uppers
}

// Says for each feeder whether it has no power while the switches in `opened` are open.
pub fn Network.cut_off_by(self, opened: [Size]) -> List<Bool> {
  require every feeder in opened { feeder < @feeders.size }
  claim result.size == @feeders.size
  claim every lower, is_cut in result {
    is_cut == any upper in opened { @feeds(upper, lower) }
  }

  claim @marks_all_below(result)

  var is_cut = List.filled(@feeders.size, false)
  for feeder in opened { is_cut[feeder] = true }

  for at, feeder in @feeders {
    // The feeders still to come are marked only for their own switches.
    invariant every lower in at..is_cut.size { is_cut[lower] == opened.has(lower) }

    // The feeders so far are settled, and a feeder's parent is always one of them.
    invariant every lower in 0..at {
      is_cut[lower] == any upper in opened { @feeds(upper, lower) }
    }

    if feeder.parent is some(parent) and is_cut[parent] { is_cut[at] = true }
  }

  is_cut
}

// The opposite of `cut_off_by`: the fewest switches that cut off just the feeders in `is_cut`.
// Planning doesn't need it, but the library's callers can use it.
pub fn Network.switches_for(self, is_cut: [Bool]) -> List<Size> {
  require is_cut.size == @feeders.size
  proved require @marks_all_below(is_cut)
  claim every feeder in result { feeder < is_cut.size and is_cut[feeder] }
  claim every lower, marked in is_cut {
    marked == any upper in result { @feeds(upper, lower) }
  }

  claim every feeder in result {
    every upper in 0..feeder { not (is_cut[upper] and @feeds(upper, feeder)) }
  }

  claim every at in 0..result.size {
    every earlier in 0..at { result[earlier] < result[at] }
  }

  var opened = List<Size>()
  for at, feeder in @feeders {
    is_cut_above = feeder.parent is some(parent) and is_cut[parent]
    if is_cut[at] and not is_cut_above { opened.push(at) }
  }

  opened
}

// Says for each feeder whether its switch has to stay closed for all of `kept` to have power.
pub fn Network.needed_by(self, kept: [Size]) -> List<Bool> {
  require every feeder in kept { feeder < @feeders.size }
  claim result.size == @feeders.size
  claim every upper, is_needed in result {
    is_needed == any lower in kept { @feeds(upper, lower) }
  }

  claim @marks_all_above(result) by {
    prove every lower in 0..result.size {
      every upper in 0..lower {
        if result[lower] and @feeds(upper, lower) { result[upper] }
      }
    } by {
      marks_reach_the_top(self, result, upper, lower)
    }
  }

  var is_needed = List.filled(@feeders.size, false)
  for feeder in kept { is_needed[feeder] = true }

  for at, feeder in reverse @feeders {
    invariant every lower in kept { is_needed[lower] }

    // No feeder is marked without a reason.
    invariant every upper, needed in is_needed {
      if needed {
        any lower in kept { @feeds(upper, lower) }
      }
    }

    // Each feeder that has been visited has passed its mark up to its parent.
    invariant every lower in at..@feeders.size {
      if is_needed[lower] and @feeders[lower].parent is some(parent) { is_needed[parent] }
    }

    if feeder.parent is some(parent) and is_needed[at] {
      prove every lower in kept {
        if @feeds(at, lower) { @feeds(parent, lower) }
      } by {
        feeding_is_transitive(self, parent, at, lower)
      }

      is_needed[parent] = true
    }
  }

  is_needed
}

pub proof fn feeding_is_transitive(network: Network, upper: Int, middle: Int, lower: Int) {
  claim if network.feeds(upper, middle) and network.feeds(middle, lower) {
    network.feeds(upper, lower)
  }
}

// Two feeders that both feed a third are on one line from the grid.
pub proof fn feeding_is_linear(network: Network, one: Int, other: Int, lower: Int) {
  claim if network.feeds(one, lower) and network.feeds(other, lower) {
    network.feeds(one, other) or network.feeds(other, one)
  }
}

// If each marked feeder's parent is marked, so is every feeder above a marked one.
proof fn marks_reach_the_top(network: Network, marks: [Bool], upper: Int, lower: Int) {
  require marks.size == network.feeders.size and 0 <= upper < marks.size and 0 <= lower < marks.size
  require every at, feeder in network.feeders {
    if marks[at] and feeder.parent is some(parent) { marks[parent] }
  }

  claim if marks[lower] and network.feeds(upper, lower) { marks[upper] }
}
