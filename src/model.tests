// Compares whole rotas for drawn towns with those of the slow model.
import random
import ./helpers/drawn {
  drawn_hourly_request, drawn_mill_request, drawn_request, drawn_uneven_request,
  drawn_waiting_request,
}
import ./helpers/outcomes { Outcome, planned_outcomes, town_after }
import ./helpers/printed
import ./helpers/slow_model { Burdens, burdens_before }
import ./helpers/towns { day }
import ./request { PeriodRow, Request }
import ./rota

fn expect_matches_model(request: Request) {
  expect_rota(request, slow_model.plan(request, burdens_before))
}

// Nothing in a drawn town is a year old. So with that many recent days, the rota should be that of
// a model which knows no whole burdens.
fn expect_whole_burdens_change_nothing(request: Request) {
  all_recent = Request { ..request, recent_days: 365 }
  expect_rota(all_recent, slow_model.plan(all_recent, just_recent_burdens))
}

fn just_recent_burdens(town: Request, period: PeriodRow) -> Burdens {
  Map.of_pairs(burdens_before(town, period).map((name, (recent, _)) => (name, (recent, 0))))
}

// Checks what the library plans and prints, given the outcomes that it should have.
fn expect_rota(request: Request, expected: [Outcome]) {
  expect planned_outcomes(request) == expected

  // Whatever the order of choosing, closing any one switch again would miss the order.
  for Outcome { period, opened, .. } in expected {
    counted = slow_model.as_counted_in(request, period)
    for feeder in opened {
      others = opened.filter(other => other != feeder)
      expect slow_model.saved_kw(counted, others) < period.reduction_kw
    }
  }

  afterward = town_after(request, expected)
  areas = request.areas.sorted_by(area => area.name[..])
  burdens = areas.map(area => slow_model.burden_of(afterward, area, 0))
  expect rota.plan(request.to_town()).ledgers.map(ledger => ledger.total) == burdens
  expect printed.shares(request)
    == areas.map(area => slow_model.share_line(afterward, area, burdens.sum()))
  expect printed.back_on_lines(request)
    == slow_model.back_on_lines(expected, request.restore_minutes)
}

test "a rota matches the model" (seed: u32) {
  var rng = random.new(seed)
  is_uneven = each(false, true)
  request = if is_uneven { drawn_uneven_request(edit rng) } else { drawn_request(edit rng) }
  expect_matches_model(request)
}

test "a rota whose trunks are let off matches the model" (seed: u32) {
  var rng = random.new(seed)
  for _ in 0..10 { expect_matches_model(drawn_mill_request(edit rng)) }
}

test "a rota with profiles matches the model" (seed: u32) {
  var rng = random.new(seed)
  expect_matches_model(drawn_hourly_request(edit rng))
}

test "a rota with a wait matches the model" (seed: u32) {
  var rng = random.new(seed)
  request = drawn_waiting_request(edit rng)
  expect_matches_model(request)
  expect_whole_burdens_change_nothing(request)
}

// Every period here begins with a tie, so whole burdens decide it all the way down the tree.
test "a rota matches the model when orders are further apart than the recent days" (seed: u32) {
  var rng = random.new(seed)
  var request = Request { ..drawn_uneven_request(edit rng), recent_days: 1 }
  request.periods.sort_by(period => period.start.minute)
  for at, edit period in request.periods {
    period.end.minute += (at + 1) * day
    period.start.minute += (at + 1) * day
  }

  expect_matches_model(request)
}

test "whole burdens change nothing if nothing is older than the recent days" (seed: u32) {
  var rng = random.new(seed)
  is_uneven = each(false, true)
  request = if is_uneven { drawn_uneven_request(edit rng) } else { drawn_request(edit rng) }
  expect_whole_burdens_change_nothing(request)
}
