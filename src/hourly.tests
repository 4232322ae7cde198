// Towns with load profiles, from the request to the printed rota.
import ./clock { Time }
import ./helpers/printed
import ./helpers/towns {
  area, friday, order, outage, saturday, thursday, time, town_of, usual_meters,
}
import ./metering { Meters }
import ./names { Name }
import ./profile { LoadPercent }
import ./request { AreaRow, HistoryRow, PeriodRow, ProfileRow, Request }
import ./rota

table homes_percent(hour: Int) -> LoadPercent {
  0..=5   => 40
  17..=20 => 100
  else    => 60
}

table works_percent(hour: Int) -> LoadPercent {
  7..=16 => 100
  else   => 20
}

fn homes(name: Name) -> AreaRow { AreaRow { ..area(name), profile: "Homes" } }

fn metered_homes(name: Name) -> AreaRow { AreaRow { ..homes(name), meters: usual_meters } }

fn mill() -> AreaRow { AreaRow { ..area("Mill"), profile: "Works" } }

fn cedar() -> AreaRow { area("Cedar", 300) }

fn hourly_town(areas: [AreaRow], periods: [PeriodRow]) -> Request {
  Request {
    ..town_of(areas, periods),
    profiles: [
      ProfileRow {
        name: "Homes",
        weekday: List<LoadPercent>.filled_by(24, hour => homes_percent(hour)),
      },
      ProfileRow {
        name: "Works",
        weekday: List<LoadPercent>.filled_by(24, hour => works_percent(hour)),
        weekend: List<LoadPercent>.filled(24, 0),
      },
    ],
  }
}

test "an order at night takes more areas than in the evening" {
  areas = [homes("Ash"), homes("Birch")]
  expect printed.periods(hourly_town(areas, [order(700, friday, "02:00", "04:00")])) == [
    "2027-01-08 02:00 to 04:00 700 kW ordered, 800 kW saved, met",
    "Open feeders: Ash, Birch",
    "Areas off: Ash, Birch",
  ]
  expect printed.periods(hourly_town(areas, [order(700, friday, "18:00", "20:00")])) == [
    "2027-01-08 18:00 to 20:00 700 kW ordered, 1,000 kW saved, met",
    "Open feeders: Ash",
    "Areas off: Ash",
  ]
}

test "each area counts at its own lowest percent in the hours that a period touches" {
  areas = [homes("Ash"), mill()]
  expect printed.periods(hourly_town(areas, [order(1500, friday, "15:00", "17:00")])) == [
    "2027-01-08 15:00 to 17:00 1,500 kW ordered, 1,600 kW saved, met",
    "Open feeders: Ash, Mill",
    "Areas off: Ash, Mill",
  ]
  expect printed.periods(hourly_town(areas, [order(1500, friday, "15:00", "17:01")])) == [
    "2027-01-08 15:00 to 17:01 1,500 kW ordered, 800 kW saved, SHORT by 700 kW",
    "Open feeders: Ash, Mill",
    "Areas off: Ash, Mill",
  ]
}

test "meters limit only in a period in which they count for something" {
  areas = [metered_homes("Ash")]
  expect printed.periods(hourly_town(areas, [order(50, friday, "16:00", "18:00")]))
    == ["2027-01-08 16:00 to 18:00 50 kW ordered, 50 kW saved, met", "Limit meters: Ash"]
  expect printed.periods(hourly_town(areas, [order(50, friday, "02:00", "04:00")])) == [
    "2027-01-08 02:00 to 04:00 50 kW ordered, 400 kW saved, met",
    "Open feeders: Ash",
    "Areas off: Ash",
  ]
}

test "a tie goes to the smaller saving in the period" {
  expect printed.periods(hourly_town([mill(), cedar()], [order(150, friday, "22:00", "24:00")]))
    == [
      "2027-01-08 22:00 to 24:00 150 kW ordered, 200 kW saved, met",
      "Open feeders: Mill",
      "Areas off: Mill",
    ]
}

test "a feeder isn't opened in a period that runs into a day when it draws nothing" {
  period = PeriodRow {
    start: time(friday, "23:00"),
    end: time(saturday, "01:00"),
    reduction_kw: 400,
  }

  expect printed.periods(hourly_town([mill(), cedar()], [period])) == [
    "2027-01-08 23:00 to 2027-01-09 01:00 400 kW ordered, 300 kW saved, SHORT by 100 kW",
    "Open feeders: Cedar",
    "Areas off: Cedar",
  ]
}

test "an area that draws nothing below an open switch bears the outage, and is owed time on" {
  var town = hourly_town([mill(), cedar()], [order(300, saturday, "10:00", "12:00")])
  town.feeders[0].fed_from = "Cedar"
  expect printed.periods(town) == [
    "2027-01-09 10:00 to 12:00 300 kW ordered, 300 kW saved, met",
    "Open feeders: Cedar",
    "Areas off: Cedar, Mill",
  ]
  expect printed.shares(town) == ["Cedar 02:00 00:00 02:00 50.00%", "Mill 02:00 00:00 02:00 50.00%"]

  town.areas[1].min_on_minutes = 0
  town.periods.push(order(300, saturday, "12:00", "14:00"))
  expect printed.periods(town)[3..]
    == ["2027-01-09 12:00 to 14:00 300 kW ordered, 0 kW saved, SHORT by 300 kW"]
}

test "a limit weighs as each of its hours does, and not as the period's lowest" {
  expect printed.shares(hourly_town([metered_homes("Ash")], [order(50, friday, "16:00", "18:00")]))
    == ["Ash 00:00 02:00 00:35 100.00%"]
}

fn limit(area: Name, start: Time, end: Time) -> HistoryRow {
  HistoryRow { area, start, end, supply: :limited }
}

test "a limit in the history adds no burden where it saves nothing, but is still shown" {
  var town = hourly_town([metered_homes("Ash")], [])
  town.history = [limit("Ash", time(thursday, "04:00"), time(thursday, "19:00"))]
  expect printed.shares(town) == ["Ash 00:00 15:00 01:55 100.00%"]
}

// Ash's recent burden is 8.33% of half an hour and 25% of an evening hour, or 32.499 minutes.
test "the recent part of a limit counts by its own hours too" {
  (back_on, next) = each(("10:32", "Cedar"), ("10:33", "Ash"))
  var town = hourly_town([metered_homes("Ash"), cedar()], [order(300, friday, "16:30", "17:00")])
  town.recent_days = 1
  town.history = [
    limit("Ash", time(thursday, "04:00"), time(thursday, "18:00")),
    outage("Cedar", friday, "10:00", back_on),
  ]
  expect printed.periods(town).last() == "Areas off: {next}"
}

test "loads, draws and a limit's fraction are each rounded down" {
  meters = Meters { households: 3000, usual_watts: 1999, limit_watts: 500 }
  var town = hourly_town(
    [AreaRow { ..area("Ash", 9999, meters), profile: "Third" }],
    [order(477, friday, "10:00", "12:00"), order(478, friday, "12:00", "14:00")],
  )
  town.profiles.push(ProfileRow { name: "Third", weekday: List<LoadPercent>.filled(24, 33) })
  expect printed.periods(town) == [
    "2027-01-08 10:00 to 12:00 477 kW ordered, 477 kW saved, met",
    "Limit meters: Ash",
    "2027-01-08 12:00 to 14:00 478 kW ordered, 3,299 kW saved, met",
    "Open feeders: Ash",
    "Areas off: Ash",
  ]
  expect printed.shares(town) == ["Ash 02:00 02:00 02:17 100.00%"]
}

// 4,000 years have 1,460,970 days. Each has 14 hours at 8.33% and 4 evening hours at 25%.
test "a limit and a period may last for thousands of years" {
  start = time("4000-01-01", "00:00")
  period = PeriodRow { start, end: time("8000-01-01", "00:00"), reduction_kw: 300 }
  var town = hourly_town([metered_homes("Ash"), cedar(), mill()], [period])
  town.history = [limit("Ash", time("0000-01-01", "00:00"), start)]
  expect printed.periods(town)[1..] == ["Open feeders: Cedar", "Areas off: Cedar"]
  expect rota.plan(town.to_town()).ledgers[0].total
    == 1_460_970 * 60 * (14 * 100 * 833 + 4 * 200 * 2500)
}
