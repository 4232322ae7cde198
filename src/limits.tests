// The answers that README.md warns a town about, from the request to the printed rota.
import ./helpers/printed
import ./helpers/towns { area, daily_orders, friday, order, outage, time, town_of, wednesday }
import ./metering { Meters }
import ./request { PeriodRow, SiteRow }

test "under a fixed timetable, one area takes every evening" {
  orders = daily_orders(700, 10, "14:00", "16:00") + daily_orders(700, 10, "18:00", "20:00")
  town = town_of([area("Ash"), area("Birch")], orders)
  expect printed.areas_off(town) == List<Text>.filled_by(20, at => ["Ash", "Birch"][at % 2])
  expect printed.shares(town) == ["Ash 20:00 00:00 20:00 33.33%", "Birch 20:00 00:00 40:00 66.67%"]
}

test "a long order isn't cut into turns" {
  sunday = "2027-01-10"
  period = PeriodRow { start: time(friday, "05:00"), end: time(sunday, "16:00"), reduction_kw: 700 }
  expect printed.shares(town_of([area("Ash"), area("Birch")], [period]))
    == ["Ash 59:00 00:00 67:00 100.00%", "Birch 00:00 00:00 00:00 0.00%"]
}

test "a trunk's outage in the history doesn't reach the areas below it" {
  var town = town_of(
    [area("Trunk"), area("Ash"), area("Birch")],
    [order(700, friday, "10:00", "12:00")],
    [outage("Trunk", friday, "08:00", "10:00"), outage("Birch", wednesday, "00:00", "01:00")],
    fed_from: [("Ash", "Trunk")],
  )
  expect printed.open_feeders(town) == ["Ash"]

  town.history.push(outage("Ash", friday, "08:00", "10:00"))
  expect printed.open_feeders(town) == ["Birch"]
}

test "fractions of a kilowatt from different areas' meters aren't added up" {
  meters = Meters { households: 501, usual_watts: 1500, limit_watts: 1000 }
  areas = [area("Ash", meters: meters), area("Birch", meters: meters)]
  expect printed.periods(town_of(areas, [order(500, friday, "10:00", "12:00")]))
    == ["2027-01-08 10:00 to 12:00 500 kW ordered, 500 kW saved, met", "Limit meters: Ash, Birch"]
  expect printed.periods(town_of(areas, [order(501, friday, "10:00", "12:00")])) == [
    "2027-01-08 10:00 to 12:00 501 kW ordered, 1,250 kW saved, met",
    "Limit meters: Birch",
    "Open feeders: Ash",
    "Areas off: Ash",
  ]
}

test "a limit of 1 W is applied on a protected site's feeder, and isn't time off" {
  meters = Meters { households: 250, usual_watts: 2000, limit_watts: 1 }
  var town =
    town_of([area("Ash", meters: meters), area("Birch")], [order(400, friday, "10:00", "12:00")])
  town.protected_sites = [SiteRow { name: "Hospital", feeder: "Ash" }]
  expect printed.periods(town)
    == ["2027-01-08 10:00 to 12:00 400 kW ordered, 499 kW saved, met", "Limit meters: Ash"]
  expect printed.shares(town) == ["Ash 00:00 02:00 01:00 100.00%", "Birch 00:00 00:00 00:00 0.00%"]
}
