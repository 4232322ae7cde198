// Compares whole rotas for drawn towns with those of the slow model.
import random
import ./clock { Time }
import ./helpers/drawn {
  drawn_hourly_request, drawn_mill_request, drawn_request, drawn_uneven_request,
  drawn_waiting_request,
}
import ./helpers/slow_model {
  as_counted_in, back_on_lines, burden_of, is_off, meter_kw, meters_to_limit, saved_kw, share_line,
  switches_to_open,
}
import ./helpers/towns { day }
import ./report
import ./request { HistoryRow, Name, PeriodRow, Request }
import ./rota

fn compare_with_model(take request: Request, uses_whole_burden: Bool) {
  var model = request
  town = model.to_town()
  planned = rota.plan(town)
  areas = model.areas.sorted_by(area => area.name[..])
  expect town.network.areas.map(area => area.name) == areas.map(area => area.name)

  var outages = List<(PeriodRow, List<Name>)>()
  for at, period in model.periods.sorted_by(period => period.start.minute) {
    since = period.start.minute - model.recent_days * day
    burdens = Map.of(areas, area => {
      whole = if uses_whole_burden { burden_of(model, area, 0) } else { 0 }
      (area.name, (burden_of(model, area, since), whole))
    })

    counted = as_counted_in(Request { ..model, areas }, period)
    limited = meters_to_limit(counted, burdens, period.reduction_kw)
    opened = switches_to_open(counted, burdens, period)
    shedding = planned.sheddings[at]
    expect shedding.opened.map(feeder => town.network.feeders[feeder].name).sorted() == opened

    back_on = Time { minute: period.end.minute + model.restore_minutes }
    outages.push((period, areas.filter(area => is_off(model, area, opened)).map(area => area.name)))

    var saved = 0
    for position, area in counted.areas {
      row = HistoryRow { area: area.name, start: period.start, end: period.end }
      if is_off(model, area, opened) {
        expect shedding.supplies[position] == :off
        saved += area.load_kw
        model.history.push(HistoryRow { ..row, end: back_on })
      } else if limited.has(area.name) {
        expect shedding.supplies[position] == :limited
        saved += meter_kw(area)
        model.history.push(HistoryRow { ..row, supply: :limited })
      } else {
        expect shedding.supplies[position] == :on
      }
    }

    expect (shedding.saved_kw, shedding.shortfall_kw)
      == (saved, max(period.reduction_kw - saved, 0))

    // Whatever the order of choosing, closing any one switch again would miss the order.
    for feeder in opened {
      expect saved_kw(counted, opened.filter(other => other != feeder)) < period.reduction_kw
    }
  }

  burdens = areas.map(area => burden_of(model, area, 0))
  expect planned.ledgers.map(ledger => ledger.total) == burdens

  text = report.text(town, planned)
  expect text.lines().filter(line => line.contains("Back on:")).map(line => copy line)
    == back_on_lines(outages, model.restore_minutes)
  expect text.lines().last_items(areas.size).map(line => line.words().list().join(" "))
    == areas.map(area => share_line(model, area, burdens.sum()))
}

test "a rota matches the model" (seed: u32) {
  var rng = random.new(seed)
  is_uneven = each(false, true)
  request = if is_uneven { drawn_uneven_request(edit rng) } else { drawn_request(edit rng) }
  compare_with_model(request, uses_whole_burden: true)
}

test "a rota whose trunks are let off matches the model" (seed: u32) {
  var rng = random.new(seed)
  for _ in 0..10 {
    compare_with_model(drawn_mill_request(edit rng), uses_whole_burden: true)
  }
}

test "a rota with profiles matches the model" (seed: u32) {
  var rng = random.new(seed)
  compare_with_model(drawn_hourly_request(edit rng), uses_whole_burden: true)
}

test "a rota with a wait matches the model" (seed: u32) {
  var rng = random.new(seed)
  request = drawn_waiting_request(edit rng)
  compare_with_model(request, uses_whole_burden: true)

  // Nothing in it is a year old, so then whole burdens change nothing.
  compare_with_model(Request { ..request, recent_days: 365 }, uses_whole_burden: false)
}

// Every period here begins with a tie, so whole burdens decide it all the way down the tree.
test "a rota matches the model when orders are further apart than the recent days" (seed: u32) {
  var rng = random.new(seed)
  var request = Request { ..drawn_uneven_request(edit rng), recent_days: 1 }
  request.periods.sort_by(period => period.start.minute)
  for at, edit period in request.periods {
    period.end.minute += (at + 1) * day
    period.start.minute += (at + 1) * day
  }

  compare_with_model(request, uses_whole_burden: true)
}

test "whole burdens change nothing if nothing is older than the recent days" (seed: u32) {
  var rng = random.new(seed)
  is_uneven = each(false, true)
  request = if is_uneven { drawn_uneven_request(edit rng) } else { drawn_request(edit rng) }
  compare_with_model(Request { ..request, recent_days: 365 }, uses_whole_burden: false)
}
