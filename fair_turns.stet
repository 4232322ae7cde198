// Chooses which feeders a town switches off to meet each ordered reduction. Read a Request from
// JSON or build one, check it with `to_town`, and `plan` that town.

pub module

import ./src/burden
import ./src/clock
import ./src/metering
import ./src/names
import ./src/network
import ./src/profile
import ./src/report
import ./src/request
import ./src/rota
import ./src/shedding
import ./src/town

// What a town supplies.
pub type Request = request.Request
pub type FeederRow = request.FeederRow
pub type AreaRow = request.AreaRow
pub type Meters = metering.Meters
pub type ProfileRow = request.ProfileRow
pub type SiteRow = request.SiteRow
pub type HistoryRow = request.HistoryRow
pub type PeriodRow = request.PeriodRow
pub type Evening = burden.Evening
pub type Cut = burden.Cut
pub type Time = clock.Time

// The values that those may hold.
pub type Name = names.Name
pub type Kilowatts = network.Kilowatts
pub type Watts = metering.Watts
pub type Households = metering.Households
pub type DayPercents = profile.DayPercents
pub type LoadPercent = profile.LoadPercent
pub type RecentDays = town.RecentDays
pub type RestoreMinutes = town.RestoreMinutes
pub type Hour = burden.Hour
pub type EveningPercent = burden.EveningPercent
pub type Minute = clock.Minute

// What `to_town` makes of it.
pub type Problem = request.Problem
pub type Town = town.Town
pub type Period = town.Period
pub type Network = network.Network
pub type Feeder = network.Feeder
pub type Area = network.Area
pub type Variation = network.Variation
pub type Profile = profile.Profile
pub type Site = network.Site
pub type Spell = burden.Spell
pub type Span = clock.Span

// What's planned.
pub type Rota = rota.Rota
pub type Shedding = shedding.Shedding
pub type Supply = shedding.Supply
pub type Ledger = burden.Ledger
pub type Burden = burden.Burden
pub type Percent = burden.Percent

// Plans each of the town's periods. The rules that a rota keeps are the claims in src/rota.stet.
// Its positions are those of the town's sorted lists, and not the request's.
pub fn plan(town: Town) -> Rota { rota.plan(town) }

// Each area's part of the whole burden, in the order of `town.network.areas`.
pub fn shares(rota: Rota) -> List<Percent> { burden.shares(rota.ledgers) }

// The town's rota and shares, as the command prints them. With any rota but this town's own, it may
// print wrong figures or panic.
pub fn text(town: Town, rota: Rota) -> Text { report.text(town, rota) }
