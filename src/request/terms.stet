// The terms in which `to_town` claims that a town has just what its request gave.
part of request

// The feeders are those of the rows, each once, and each is fed from the one that its row names.
pub spec fn keeps_feeders(rows: [FeederRow], feeders: [Feeder]) -> Bool {
  none_added = every feeder in feeders { is_as_listed(rows, feeders, feeder) }
  none_lost = every row in rows {
    any feeder in feeders { feeder.name == row.name }
  }

  none_added
    and none_lost
    and rows.all_distinct(each => each.name)
    and feeders.all_distinct(each => each.name)
}

pub spec fn is_as_listed(rows: [FeederRow], feeders: [Feeder], feeder: Feeder) -> Bool {
  parent = feeder.parent
    else return any row in rows { row.name == feeder.name and row.fed_from is none }
  parent < feeders.size and is_fed_from(rows, feeder.name, feeders[parent].name)
}

pub spec fn is_fed_from(rows: [FeederRow], name: Str, parent: Str) -> Bool {
  any row in rows { row.name == name and row.fed_from == parent }
}

pub spec fn is_named(feeders: [Feeder], at: Int, name: Str) -> Bool {
  0 <= at < feeders.size and feeders[at].name == name
}

// Every protected site is kept, on the feeder that it names, and none is added.
pub spec fn keeps_sites(rows: [SiteRow], sites: [Site], feeders: [Feeder]) -> Bool {
  sites.size == rows.size and every at, row in rows {
    sites[at].name == row.name and is_named(feeders, sites[at].feeder, row.feeder)
  }
}

// The areas are those of the rows, each once, and in order of name.
pub spec fn Request.keeps_areas(self, areas: [Area], feeders: [Feeder]) -> Bool {
  none_added = every area in areas {
    any row in @areas { @describes(row, area, feeders) }
  }

  none_lost = every row in @areas {
    any area in areas { @describes(row, area, feeders) }
  }

  none_added and none_lost and areas.size == @areas.size and is_in_order_of_name(areas)
}

pub spec fn Request.describes(self, row: AreaRow, area: Area, feeders: [Feeder]) -> Bool {
  area.name == row.name
    and is_named(feeders, area.feeder, row.feeder)
    and area.load_kw == row.load_kw
    and area.meter_kw == (row.meters?.saved_kw() else 0)
    and area.min_on_minutes == (row.min_on_minutes else @min_on_minutes)
    and keeps_profile(@profiles, row, area.variation)
}

// An area varies just if its row names a profile, and then by that profile and its own meters.
pub spec fn keeps_profile(
  rows: [ProfileRow],
  area: AreaRow,
  variation: Frozen<Variation>?,
) -> Bool {
  varying = variation else return area.profile is none
  varying.meters == area.meters
    and any row in rows { area.profile == row.name and row.describes(varying.profile) }
}

pub spec fn ProfileRow.describes(self, profile: Profile) -> Bool {
  profile.weekday == @weekday and profile.weekend == (@weekend else @weekday)
}

pub spec fn is_in_order_of_name(areas: [Area]) -> Bool {
  every at in 0..areas.size {
    every other in 0..at { areas[other].name < areas[at].name }
  }
}

// Each area has exactly the spells that the rows give for its name, and no row is left over.
pub spec fn keeps_history(rows: [HistoryRow], history: [List<Spell>], areas: [Text]) -> Bool {
  if history.size != areas.size { return false }
  none_added = every at, spells in history {
    every spell in spells {
      any row in rows { row.area == areas[at] and row.describes(spell) }
    }
  }

  none_lost = every row in rows {
    any at, spells in history {
      row.area == areas[at] and any spell in spells { row.describes(spell) }
    }
  }

  none_added and none_lost
}

pub spec fn HistoryRow.describes(self, spell: Spell) -> Bool {
  spell.span.start == @start.minute and spell.span.end == @end.minute and spell.cut == @supply
}

// The periods are those of the rows, with their times and their orders.
pub spec fn keeps_periods(rows: [PeriodRow], periods: [Period]) -> Bool {
  none_added = every period in periods {
    any row in rows { row.describes(period) }
  }

  none_lost = every row in rows {
    any period in periods { row.describes(period) }
  }

  none_added and none_lost and periods.size == rows.size
}

pub spec fn PeriodRow.describes(self, period: Period) -> Bool {
  period.span.start == @start.minute
    and period.span.end == @end.minute
    and period.reduction_kw == @reduction_kw
}
