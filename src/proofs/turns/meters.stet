// The lemma for turns/meters.stet.
part of turns

proof fn lighter_areas_come_first(network: Network, burdens: [Burden], queue: [Int], at: Int) {
  require burdens.size == network.areas.size and 0 <= at < queue.size
  require every area in queue { 0 <= area < network.areas.size }
  require is_permutation(queue, range_list(0, network.areas.size))
  require every later in at..queue.size {
    not burdens[queue[later]].is_lighter_than(burdens[queue[at]])
  }

  claim lighter_meters_kw(network, burdens, burdens[queue[at]])
    <= queue[..at].sum(area => network.areas[area].meter_kw)
}
