// The lemmas for loads.stet.
part of loads

pub proof fn the_tree_is_the_same(network: Network, span: Span) {
  claim every upper in 0..network.feeders.size {
    every lower in 0..network.feeders.size {
      at_their_lowest(network, span).feeds(upper, lower) == network.feeds(upper, lower)
    }
  }
}

pub proof fn nothing_varies_without_profiles(network: Network, span: Span) {
  claim if network.areas.all(area => area.variation is none) {
    at_their_lowest(network, span) == network
  }
}

pub proof fn no_minute_saves_less(area: Area, span: Span, minute: Int) {
  require span.start <= minute < span.end

  claim at_its_lowest(area, span).load_kw <= load_kw_at(area, minute)
  claim at_its_lowest(area, span).meter_kw <= meter_kw_at(area, minute)
}
