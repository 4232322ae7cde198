// Builds networks and burdens by position, for the tests that begin after `to_town`.
import ../burden { Burden }
import ../network { Area, Feeder, Network, Site }

// A network with one area on each feeder, from rows of (parent, load, what meters save).
pub fn network_of(rows: [(Size?, Int, Int)], protected: [Size] = [], min_on: Size = 0) -> Network {
  var feeders = List<Feeder>(), areas = List<Area>()
  for at, (parent, load_kw, meter_kw) in rows {
    feeders.push(Feeder { name: "F{at}", parent })
    areas.push(Area { name: "A{at}", feeder: at, load_kw, meter_kw, min_on_minutes: min_on })
  }

  Network { feeders, areas, protected_sites: protected.map(feeder => Site { name: "", feeder }) }
}

// The burdens of areas that have had nothing before the recent days.
pub fn all_recent(amounts: [Int]) -> List<Burden> {
  amounts.map(amount => Burden { recent: amount, whole: amount })
}
