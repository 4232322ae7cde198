// Step 1: which meters limit, when meters alone can meet the order.
part of turns

// Says for each area whether to limit it: the lightest burdens first, until that saves `wanted_kw`.
pub fn choose_meters(network: Network, burdens: [Burden], wanted_kw: Kilowatts) -> List<Bool> {
  require burdens.size == network.areas.size
  claim result.size == network.areas.size
  claim limited_kw(network, result) >= min(wanted_kw, network.areas.sum(area => area.meter_kw))

  // Each area that's limited is needed, and those with lighter burdens weren't enough.
  claim every at, area in network.areas {
    if result[at] {
      area.meter_kw > 0 and limited_kw(network, result) - area.meter_kw < wanted_kw
    }
  }

  claim every at, burden in burdens {
    if result[at] { lighter_meters_kw(network, burdens, burden) < wanted_kw }
  }

  var queue = List.filled_by(network.areas.size, area => area)
  prove queue == range_list(0, network.areas.size)
  queue.sort_by(area => (burdens[area], network.areas[area].meter_kw))

  var is_limited = List.filled(network.areas.size, false), spare_kw = -wanted_kw
  for done, area in queue {
    invariant spare_kw + wanted_kw == limited_kw(network, is_limited)
    invariant spare_kw + wanted_kw == queue[..done].sum(other => network.areas[other].meter_kw)
    invariant every later in done..queue.size { not is_limited[queue[later]] }

    if spare_kw >= 0 { break }
    proof lighter_areas_come_first(network, burdens, queue, done)
    is_limited[area] = network.areas[area].meter_kw > 0
    spare_kw += network.areas[area].meter_kw
  }

  // The last area may have saved enough to let earlier ones off.
  for done, area in reverse queue {
    invariant spare_kw + wanted_kw == limited_kw(network, is_limited)
    invariant every at, each in network.areas {
      if is_limited[at] {
        each.meter_kw > 0 and lighter_meters_kw(network, burdens, burdens[at]) < wanted_kw
      }
    }

    // What's spare only shrinks, so an area that was needed stays needed.
    invariant every kept in queue[done..] {
      if is_limited[kept] { network.areas[kept].meter_kw > spare_kw }
    }

    if is_limited[area] and network.areas[area].meter_kw <= spare_kw {
      is_limited[area] = false
      spare_kw -= network.areas[area].meter_kw
    }
  }

  is_limited
}

// What the meters of the areas that are marked in `is_limited` save.
pub spec fn limited_kw(network: Network, is_limited: [Bool]) -> Int {
  range_list(0, network.areas.size)
    .sum(at => if is_limited.get(at) == true { network.areas[at].meter_kw } else { 0 })
}

// What the meters of the areas whose burdens are lighter than `burden` could save.
pub spec fn lighter_meters_kw(network: Network, burdens: [Burden], burden: Burden) -> Int {
  range_list(0, network.areas.size)
    .sum(at => if burdens.get(at) is some(other) and other.is_lighter_than(burden) {
      network.areas[at].meter_kw
    } else {
      0
    })
}
