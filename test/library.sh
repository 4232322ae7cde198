#!/bin/sh
# Adds the library to a project of its own, as a user would, and calls it from there.
set -eu
library=$(cd "$(dirname "$0")/.." && pwd)
folder=$(mktemp -d)
trap 'rm -rf "$folder"' EXIT

stet new "$folder/caller" tool empty
cd "$folder/caller"
stet add "$library" town/fair_turns

# This is README.md's example, so that it can't go stale.
sed -n '/^```stet$/,/^```$/p' "$library/README.md" | grep -v '^```' > src/readme.stet
cp "$library/examples/town.json" src/
cat > src/readme.tests <<'END'
import town/fair_turns {
  AreaRow, FeederRow, LoadPercent, PeriodRow, ProfileRow, Request, SiteRow, Time,
}

const example: [u8] = embed "town.json"

expect total_shortfall_kw(example) == 1000

fn at(text: Str) -> Time { Time.read(text) else panic("that's a time") }

test "a caller can build a request, read its rota and shares, and see why one is refused" {
  request = Request {
    min_on_minutes: 240,
    feeders: [FeederRow { name: "Main" }],
    areas: [AreaRow { name: "Mill", feeder: "Main", load_kw: 70 }],
    protected_sites: [],
    history: [],
    periods: [
      PeriodRow { start: at("2027-01-07 08:00"), end: at("2027-01-07 10:00"), reduction_kw: 50 },
    ],
  }

  town = request.to_town()
  rota = fair_turns.plan(town)
  expect rota.sheddings[0].supplies == [:off]
  expect fair_turns.shares(rota).map(share => share.text()) == ["100.00"]
  expect fair_turns.text(town, rota).contains("Open feeders: Main")
  expect Request { ..request, feeders: [] }.to_town() fails :unknown_feeder("Main", "Mill")

  var at_half = copy request
  at_half.areas[0].profile = "Half"
  expect at_half.to_town() fails :unknown_profile("Half", "Mill")
  at_half.profiles = [ProfileRow { name: "Half", weekday: List<LoadPercent>.filled(24, 50) }]
  expect fair_turns.plan(at_half.to_town()).sheddings[0].shortfall_kw == 15

  wait: fair_turns.RestoreMinutes = 30
  waiting = Request { ..request, restore_minutes: wait }.to_town()
  waited = fair_turns.plan(waiting)
  expect waited.ledgers[0].minutes(:off) == 150
  expect fair_turns.text(waiting, waited).contains("Back on:      2027-01-07 10:30")
}

test "positions go by the town's sorted lists, and not by the request's" {
  request = Request {
    min_on_minutes: 240,
    feeders: [FeederRow { name: "Birch" }, FeederRow { name: "Ash" }],
    areas: [
      AreaRow { name: "Birch", feeder: "Birch", load_kw: 1000 },
      AreaRow { name: "Ash", feeder: "Ash", load_kw: 1000 },
    ],
    protected_sites: [SiteRow { name: "Hospital", feeder: "Ash" }],
    history: [],
    periods: [
      PeriodRow { start: at("2027-01-08 10:00"), end: at("2027-01-08 12:00"), reduction_kw: 700 },
    ],
  }

  town = request.to_town()
  rota = fair_turns.plan(town)
  expect rota.sheddings[0].opened == [1]
  expect town.network.feeders[1].name == "Birch"
  expect town.network.areas.map(area => area.name) == ["Ash", "Birch"]
  expect rota.sheddings[0].supplies == [:on, :off]
  expect fair_turns.shares(rota).map(share => share.text()) == ["0.00", "100.00"]

  expect opened_names(town, rota.sheddings[0]) == ["Birch"]
  expect named_shares(town, rota).map(((name, share)) => "{name} {share.text()}")
    == ["Ash 0.00", "Birch 100.00"]
}
END

stet test
