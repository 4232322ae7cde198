// Whose turn it is among end feeders, from a town's request to its printed rota.
import ./helpers/printed
import ./helpers/towns { area, daily_orders, friday, outage, town_of, wednesday }
import ./names { Name }
import ./request { Request, SiteRow }

fn two_substations(north: Name, days: Int = 1) -> Request {
  town_of(
    [
      area(north, 100),
      area("Ash", 200),
      area("Dairy"),
      area("South", 100),
      area("Birch", 200),
      area("Quarry"),
      area("Mill"),
    ],
    daily_orders(3100, days, "10:00", "12:00"),
    ["Ash", "Dairy", "Quarry", "Mill"].map(name => outage(name, wednesday, "00:00", "10:00")),
    fed_from: [("Ash", north), ("Dairy", north), ("Birch", "South"), ("Quarry", "South")],
  )
}

fn ash_below_a_trunk(birch_kw: Int = 100, days: Int = 1) -> Request {
  town_of(
    [area("Trunk"), area("Ash", 100), area("Birch", birch_kw), area("Mill", 2000)],
    daily_orders(2100, days, "10:00", "12:00"),
    [
      outage("Ash", wednesday, "00:00", "10:00"),
      outage("Birch", wednesday, "00:00", "01:00"),
      outage("Mill", wednesday, "00:00", "02:00"),
    ],
    fed_from: [("Ash", "Trunk")],
  )
}

fn times_off(request: Request, areas: [Str]) -> List<Text> {
  areas.map(name => "{printed.after(request, name)[0].cut(' ').0}")
}

test "below two like substations, the lighter twin goes off, whatever their names" {
  town = two_substations(each("North", "West"))
  expect printed.open_feeders(town) == ["Birch, Dairy, Mill, Quarry"]
  expect printed.after(town, "2027-01-08 10:00 to 12:00")
    == ["3,100 kW ordered, 3,200 kW saved, met"]
  expect times_off(town, ["Ash", "Birch"]) == ["10:00", "02:00"]
}

test "an area below a trunk that stays on doesn't take its equal's turn" {
  town = ash_below_a_trunk()
  expect printed.open_feeders(town) == ["Birch, Mill"]
  expect printed.after(town, "2027-01-08 10:00 to 12:00")
    == ["2,100 kW ordered, 2,100 kW saved, met"]
  expect times_off(town, ["Ash", "Birch", "Mill", "Trunk"]) == ["10:00", "03:00", "04:00", "00:00"]
}

test "equal areas in different parts of the tree share 24 like orders evenly" {
  var town = each(two_substations("North", days: 24), ash_below_a_trunk(days: 24))
  town.history = []
  expect times_off(town, ["Ash", "Birch"]) == ["24:00", "24:00"]
}

test "a lighter end feeder of another size takes the turn, if it meets the order" {
  (birch_kw, opened, saved) = each((110, "Birch, Mill", "2,110"), (90, "Ash, Mill", "2,100"))
  town = ash_below_a_trunk(birch_kw)
  expect printed.open_feeders(town) == [opened]
  expect printed.after(town, "2027-01-08 10:00 to 12:00")
    == ["2,100 kW ordered, {saved} kW saved, met"]
}

test "a lighter end feeder stays on if it's protected or owed time on" {
  var town = ash_below_a_trunk()
  if each(true, false) {
    town.protected_sites = [SiteRow { name: "Clinic", feeder: "Birch" }]
  } else {
    town.areas[2].min_on_minutes = 3 * 24 * 60
  }

  expect printed.open_feeders(town) == ["Ash, Mill"]
}

test "an end feeder that's only waiting counts as on, so it takes a turn if it needs no time on" {
  var town = Request { ..ash_below_a_trunk(), min_on_minutes: 0, restore_minutes: 30 }
  town.history[1] = outage("Birch", friday, "09:30", "10:30")
  expect printed.open_feeders(town) == ["Birch, Mill"]
  expect times_off(town, ["Birch", "Mill", "Ash"]) == ["03:00", "04:30", "10:00"]

  town.min_on_minutes = 1
  expect printed.open_feeders(town) == ["Ash, Mill"]
  expect times_off(town, ["Ash"]) == ["12:30"]
}
