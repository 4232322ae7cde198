// What each area draws, and what its meters save, at a given time.
part proofs/loads

import ./clock { Span }
import ./network { Area, Kilowatts, Network }

pub data Load { load_kw: Kilowatts, meter_kw: Kilowatts } where meter_kw <= load_kw

// The percent of its load that the area draws in a minute.
pub spec fn percent_at(area: Area, minute: Int) -> Int {
  if area.variation is some(varying) { varying.profile.percent_at(minute) } else { 100 }
}

pub spec fn load_kw_at(area: Area, minute: Int) -> Int {
  claim 0 <= result <= area.load_kw
  claim if percent_at(area, minute) == 100 { result == area.load_kw }

  area.load_kw * percent_at(area, minute) / 100
}

pub spec fn meter_kw_at(area: Area, minute: Int) -> Int {
  claim 0 <= result <= load_kw_at(area, minute)
  claim if percent_at(area, minute) == 100 { result == area.meter_kw }

  varying = area.variation else return area.meter_kw
  meters = varying.meters else return 0
  drawn_watts = meters.usual_watts * percent_at(area, minute) / 100
  meters.households * max(drawn_watts - meters.limit_watts, 0) / 1000
}

// A minute from `start` to before `end` in which the area's percent is lowest.
pub spec fn lowest_minute(area: Area, start: Int, end: Int) -> Int {
  decreases max(end - start, 0)
  claim if start < end { start <= result < end }
  claim every minute in start..end { percent_at(area, result) <= percent_at(area, minute) }

  if end <= start + 1 { return start }
  earlier = lowest_minute(area, start, end - 1)
  if percent_at(area, end - 1) < percent_at(area, earlier) { end - 1 } else { earlier }
}

pub spec fn at_its_lowest(area: Area, span: Span) -> Area {
  minute = lowest_minute(area, span.start, span.end)
  Area {
    ..area,
    load_kw: load_kw_at(area, minute),
    meter_kw: meter_kw_at(area, minute),
    variation: none,
  }
}

pub spec fn at_their_lowest(network: Network, span: Span) -> Network {
  Network { ..network, areas: network.areas.map(area => at_its_lowest(area, span)) }
}

// The area's figures at its lowest percent in the hours that the span touches.
pub fn lowest_in(area: Area, span: Span) -> Load {
  spec minute = lowest_minute(area, span.start, span.end)
  claim result.load_kw == load_kw_at(area, minute) and result.meter_kw == meter_kw_at(area, minute)

  varying = area.variation else return Load { load_kw: area.load_kw, meter_kw: area.meter_kw }
  percent = varying.profile.lowest_in(span)
  Load { load_kw: area.load_kw * percent / 100, meter_kw: varying.meters?.saved_kw(percent) else 0 }
}

// The network as it counts in a period, with each area held at its own lowest percent.
pub fn during(network: Network, span: Span) -> Network {
  claim result == at_their_lowest(network, span)

  areas = network.areas.map(area => {
    Load { load_kw, meter_kw } = lowest_in(area, span)
    Area { ..area, load_kw, meter_kw, variation: none }
  })

  Network { ..network, areas }
}
