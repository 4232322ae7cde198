// Towns that wait for their switches to be closed, from the request to the printed rota.
import ./helpers/printed
import ./helpers/towns {
  area, friday, order, outage, saturday, thursday, time, town_of, usual_meters, wednesday,
}
import ./request { HistoryRow, PeriodRow, Request }

fn ash_and_birch(periods: [PeriodRow]) -> Request {
  Request { ..town_of([area("Ash"), area("Birch")], periods), restore_minutes: 30 }
}

fn metered_ash(periods: [PeriodRow]) -> Request {
  Request { ..town_of([area("Ash", meters: usual_meters)], periods), restore_minutes: 30 }
}

test "the wait is time off" {
  town = ash_and_birch([order(700, friday, "10:00", "12:00")])
  expect printed.shares(town) == ["Ash 02:30 00:00 02:30 100.00%", "Birch 00:00 00:00 00:00 0.00%"]
  expect printed.shares(Request { ..town, restore_minutes: 0 })[0]
    == "Ash 02:00 00:00 02:00 100.00%"
}

test "each minute of the wait has its own weight" {
  (start, end, burden) = each(
    ("15:00", "17:00", "03:00"),
    ("14:45", "16:45", "02:45"),
    ("19:00", "21:00", "04:30"),
    ("22:00", "24:00", "02:30"),
  )
  expect printed.shares(ash_and_birch([order(700, friday, start, end)]))[0]
    == "Ash 02:30 00:00 {burden} 100.00%"
}

test "a wait saves nothing, and counts in full though the next period starts during it" {
  town = ash_and_birch([order(700, friday, "10:00", "12:00"), order(700, friday, "12:00", "12:20")])
  expect printed.periods(town) == [
    "2027-01-08 10:00 to 12:00 700 kW ordered, 1,000 kW saved, met",
    "Open feeders: Ash",
    "Areas off: Ash",
    "Back on: 2027-01-08 12:30",
    "2027-01-08 12:00 to 12:20 700 kW ordered, 1,000 kW saved, met",
    "Open feeders: Birch",
    "Areas off: Birch",
    "Back on: 2027-01-08 12:50",
  ]
  expect printed.shares(town) == ["Ash 02:30 00:00 02:30 75.00%", "Birch 00:50 00:00 00:50 25.00%"]
}

test "waits decide turns, and none is added to the history" {
  var town =
    ash_and_birch([order(700, friday, "10:00", "12:00"), order(700, saturday, "10:00", "12:00")])
  town.history = [outage("Birch", wednesday, "10:00", "12:15")]
  expect printed.areas_off(town) == ["Ash", "Birch"]
  expect printed.shares(town) == ["Ash 02:30 00:00 02:30 34.48%", "Birch 04:45 00:00 04:45 65.52%"]

  town.restore_minutes = 0
  expect printed.areas_off(town) == ["Ash", "Ash"]
  expect printed.shares(town) == ["Ash 04:00 00:00 04:00 64.00%", "Birch 02:15 00:00 02:15 36.00%"]
}

test "a wait that's still to come already counts in choosing a turn" {
  var town =
    ash_and_birch([order(700, friday, "10:00", "12:00"), order(700, friday, "12:00", "14:00")])
  town.min_on_minutes = 0
  town.history = [outage("Birch", wednesday, "10:00", "12:15")]
  expect printed.areas_off(town) == ["Ash", "Birch"]
}

test "an area may be limited while it waits, and those minutes count as off" {
  town = metered_ash([order(700, friday, "10:00", "12:00"), order(200, friday, "12:00", "14:30")])
  expect printed.periods(town).last_items(2)
    == ["2027-01-08 12:00 to 14:30 200 kW ordered, 250 kW saved, met", "Limit meters: Ash"]
  expect printed.areas_off(town) == ["Ash"]
  expect printed.shares(town) == ["Ash 02:30 02:00 03:00 100.00%"]
}

test "a wait may outlast several limits" {
  town = metered_ash([
    order(700, friday, "10:00", "12:00"),
    order(200, friday, "12:00", "12:10"),
    order(200, friday, "12:15", "12:30"),
    order(200, friday, "12:30", "12:50"),
  ])
  expect printed.shares(town) == ["Ash 02:30 00:20 02:35 100.00%"]
}

test "every area below an open switch waits" {
  var town = ash_and_birch([order(1500, friday, "10:00", "12:00")])
  town.feeders[1].fed_from = "Ash"
  expect printed.periods(town) == [
    "2027-01-08 10:00 to 12:00 1,500 kW ordered, 2,000 kW saved, met",
    "Open feeders: Ash",
    "Areas off: Ash, Birch",
    "Back on: 2027-01-08 12:30",
  ]
  expect printed.shares(town) == ["Ash 02:30 00:00 02:30 50.00%", "Birch 02:30 00:00 02:30 50.00%"]
}

test "time on starts when the wait ends, even if that leaves a shortfall" {
  (start, outcome) = each(
    ("12:00", "250 kW saved, SHORT by 450 kW"),
    ("16:00", "250 kW saved, SHORT by 450 kW"),
    ("16:29", "250 kW saved, SHORT by 450 kW"),
    ("16:30", "1,000 kW saved, met"),
  )
  town = metered_ash([order(700, friday, "10:00", "12:00"), order(700, friday, start, "17:00")])
  expect printed.periods(town).has("2027-01-08 {start} to 17:00 700 kW ordered, {outcome}")
}

test "time on after the history starts when the history says" {
  var town = metered_ash([order(700, friday, "16:00", "17:00")])
  town.history = [outage("Ash", friday, "10:00", "12:00")]
  expect printed.areas_off(town) == ["Ash"]
}

test "only with a minimum of 0 may a waiting area go off again, and no minute counts twice" {
  var town =
    metered_ash([order(700, friday, "10:00", "12:00"), order(700, friday, "12:10", "14:00")])
  town.min_on_minutes = 0
  expect printed.areas_off(town) == ["Ash", "Ash"]
  expect printed.shares(town) == ["Ash 04:30 00:00 04:30 100.00%"]

  town.min_on_minutes = 1
  expect printed.areas_off(town) == ["Ash"]
}

test "the end of the wait always has its date" {
  (date, start, end, back_on) = each(
    ("2027-01-08", "22:00", "24:00", "2027-01-09 00:30"),
    ("2027-01-08", "22:00", "23:30", "2027-01-09 00:00"),
    ("9999-12-31", "22:00", "23:29", "9999-12-31 23:59"),
  )
  expect printed.periods(ash_and_birch([order(700, date, start, end)])).last()
    == "Back on: {back_on}"
}

// Yesterday's rota ended at midnight, and Ash's power was back at 00:30.
fn after_last_night(town: Request) -> Request {
  row = HistoryRow { area: "Ash", start: time(thursday, "22:00"), end: time(friday, "00:30") }
  Request { ..town, history: [row] }
}

test "a rota may start during a wait that's in its history" {
  town = after_last_night(ash_and_birch([order(700, friday, "00:00", "02:00")]))
  expect printed.periods(town)[0] == "2027-01-08 00:00 to 02:00 700 kW ordered, 1,000 kW saved, met"
  expect printed.areas_off(town) == ["Birch"]
  expect printed.shares(town) == ["Ash 02:30 00:00 02:30 50.00%", "Birch 02:30 00:00 02:30 50.00%"]
}

test "a wait in the history counts as off where a limit overlaps it" {
  town = after_last_night(metered_ash([order(200, friday, "00:00", "02:30")]))
  expect printed.periods(town)
    == ["2027-01-08 00:00 to 02:30 200 kW ordered, 250 kW saved, met", "Limit meters: Ash"]
  expect printed.shares(town) == ["Ash 02:30 02:00 03:00 100.00%"]
}

test "time on starts when a wait in the history ends" {
  (start, outcome) =
    each(("04:29", "250 kW saved, SHORT by 450 kW"), ("04:30", "1,000 kW saved, met"))
  town = metered_ash([order(200, friday, "00:00", "02:30"), order(700, friday, start, "06:00")])
  expect printed.periods(after_last_night(town))
    .has("2027-01-08 {start} to 06:00 700 kW ordered, {outcome}")
}

test "no other history may end after the first period starts" {
  var town = after_last_night(metered_ash([order(700, friday, "00:00", "02:00")]))
  match each(0..4) {
    0 => town.history[0].end = time(friday, "00:31")
    1 => town.history[0].start = time(friday, "00:00")
    2 => town.history[0].supply = :limited
    else => town.restore_minutes = 0
  }

  expect town.to_town() fails :history_too_late("Ash", _)
}

test "an area that goes off again by the end of its wait isn't promised power" {
  (start, exception, time_off) = each(
    ("12:10", ", except Ash", "04:30"),
    ("12:30", ", except Ash", "04:30"),
    ("12:31", "", "04:29"),
  )
  var town =
    ash_and_birch([order(1500, friday, "10:00", "12:00"), order(700, friday, start, "14:00")])
  town.min_on_minutes = 0
  expect printed.areas_off(town) == ["Ash, Birch", "Ash"]
  expect printed.back_on_lines(town)
    == ["  Back on:      2027-01-08 12:30{exception}", "  Back on:      2027-01-08 14:30"]
  expect printed.shares(town)[0].starts_with("Ash {time_off} ")
  expect printed.shares(town)[1].starts_with("Birch 02:30 ")
}

test "areas are excepted for any later period, in order and quoted, even if that's all of them" {
  var town = ash_and_birch([
    order(1500, friday, "10:00", "12:00"),
    order(700, friday, "12:00", "12:10"),
    order(700, friday, "12:20", "14:00"),
  ])
  town.min_on_minutes = 0
  town.areas[1].name = "Birch, East"
  town.areas[1].load_kw = 900
  expect printed.areas_off(town) == [`Ash, "Birch, East"`, `"Birch, East"`, "Ash"]
  expect printed.back_on_lines(town) == [
    `  Back on:      2027-01-08 12:30, except Ash, "Birch, East"`,
    "  Back on:      2027-01-08 12:40",
    "  Back on:      2027-01-08 14:30",
  ]
}
