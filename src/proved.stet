// The harms that must never happen, from the town's request right through to its rota. They're in
// the town's own names, so they don't depend on what position anything was given.
import ./network { Network }
import ./request { AreaRow, HistoryRow, Request, SiteRow, is_fed_from, keeps_feeders }
import ./rota
import ./shedding { Shedding }

// Whether `route` begins at `feeder` and follows the town's `fed_from` some way toward the grid.
spec fn is_route_from(request: Request, feeder: Str, route: [Text]) -> Bool {
  route.size > 0
    and route[0] == feeder
    and every at in 1..route.size { is_fed_from(request.feeders, route[at - 1], route[at]) }
}

spec fn is_on(route: [Text], network: Network, feeder: Int) -> Bool {
  0 <= feeder < network.feeders.size and route.has(network.feeders[feeder].name)
}

spec fn opens_any(shedding: Shedding, network: Network, route: [Text]) -> Bool {
  any feeder in shedding.opened { is_on(route, network, feeder) }
}

// No switch is opened between a protected site and the grid.
pub proof fn a_protected_site_keeps_its_power(request: Request, site: SiteRow, route: [Text]) {
  require request.protected_sites.has(site) and is_route_from(request, site.feeder, route)

  claim if request.to_town() returns town and rota.plan(town) returns planned {
    every shedding in planned.sheddings { not opens_any(shedding, town.network, route) }
  }

  if request.to_town() returns town { a_route_feeds_its_start(request, town.network, route) }
}

// No switch is opened between an area and the grid too soon after an outage in its history. Only
// an area that needs no time on may go off before that outage's wait is over.
pub proof fn an_outage_in_the_history_earns_time_on(
  request: Request,
  area: AreaRow,
  outage: HistoryRow,
  route: [Text],
) {
  require request.areas.has(area) and is_route_from(request, area.feeder, route)
  require request.history.has(outage) and outage.area == area.name and outage.supply == :off

  spec min_on = area.min_on_minutes else request.min_on_minutes
  spec least_gap = if min_on == 0 { -request.restore_minutes } else { min_on }
  claim if request.to_town() returns town and rota.plan(town) returns planned {
    every at, shedding in planned.sheddings {
      if opens_any(shedding, town.network, route) {
        town.periods[at].span.start - outage.end.minute >= least_gap
      }
    }
  }

  if request.to_town() returns town {
    a_route_feeds_its_start(request, town.network, route)
    spec areas = town.network.areas

    // A minimum of 0 is met because only a wait in the history reaches into the periods.
    prove every period in town.periods {
      outage.end.minute <= period.span.start + request.restore_minutes
    }

    prove every at, kept in areas {
      if kept.name == area.name { request.describes(area, kept, town.network.feeders) }
    }

    prove every at, period in town.periods {
      if period.span.start - outage.end.minute < least_gap {
        any position, kept in areas {
          kept.name == area.name and every earlier: List<Shedding> {
            rota.is_owed_time_on(town, earlier, position, period.span.start)
          }
        }
      }
    }
  }
}

// The same goes for two outages in the rota, even if they come from different switches. Unless
// the area needs no time on, its wait has to be over too.
pub proof fn an_outage_in_the_rota_earns_time_on(request: Request, area: AreaRow, route: [Text]) {
  require request.areas.has(area) and is_route_from(request, area.feeder, route)

  spec min_on = area.min_on_minutes else request.min_on_minutes
  spec least_gap = if min_on == 0 { 0 } else { request.restore_minutes + min_on }
  claim if request.to_town() returns town and rota.plan(town) returns planned {
    every later, second in planned.sheddings {
      every earlier, first in planned.sheddings[..later] {
        if opens_any(first, town.network, route) and opens_any(second, town.network, route) {
          town.periods[later].span.start - town.periods[earlier].span.end >= least_gap
        }
      }
    }
  }

  if request.to_town() returns town and rota.plan(town) returns planned {
    a_route_feeds_its_start(request, town.network, route)
    spec network = town.network
    if network.areas.find_where(kept => request.describes(area, kept, network.feeders))
        is some(at) {
      prove every shedding in planned.sheddings {
        if opens_any(shedding, network, route) { shedding.supplies[at] == :off }
      }

      prove every later, second in planned.sheddings {
        if opens_any(second, network, route) {
          not rota.is_owed_time_on(
            town,
            planned.sheddings[..later],
            at,
            town.periods[later].span.start,
          )
        }
      }
    }
  }
}

proof fn a_route_feeds_its_start(request: Request, network: Network, route: [Text]) {
  require keeps_feeders(request.feeders, network.feeders)
  require route.size > 0 and is_route_from(request, route[0], route)
  decreases route.size

  claim every lower, start in network.feeders {
    every upper in 0..network.feeders.size {
      if start.name == route[0] and is_on(route, network, upper) { network.feeds(upper, lower) }
    }
  }

  if route.size > 1 { a_route_feeds_its_start(request, network, route[1..]) }
}
