// Tries single rules on drawn towns. These tests borrow the slow model's terms, but don't compare
// with its rota, so they can catch a mistake in the steps that it shares with the code.
import random
import ./clock { Time }
import ./helpers/drawn {
  drawn_hourly_request, drawn_mill_request, drawn_request, drawn_uneven_request,
  drawn_waiting_request, shuffle_lists,
}
import ./helpers/outcomes { Outcome, planned_outcomes, town_after }
import ./helpers/printed
import ./helpers/slow_model {
  as_counted_in, at_percent, burdens_before, cuts_of, end_feeders, meter_kw, path_to, percent_at,
  saved_kw, stand_ins,
}
import ./profile { LoadPercent }
import ./request { FeederRow, ProfileRow, Request }
import ./rota

// This knows nothing of lowest percents.
test "every minute of a period saves at least what's stated" (seed: u32) {
  var rng = random.new(seed)
  request = drawn_hourly_request(edit rng)
  town = request.to_town()
  areas = request.areas.sorted_by(area => area.name[..])
  for at, shedding in rota.plan(town).sheddings {
    span = town.periods[at].span
    for minute in span.start..span.end {
      var saved = 0
      for position, area in areas {
        just_then = at_percent(area, percent_at(request, area, minute))
        saved += match shedding.supplies[position] {
          :on => 0
          :limited => meter_kw(just_then)
          :off => just_then.load_kw
        }
      }

      expect saved >= shedding.saved_kw
    }
  }
}

test "a profile that's always at 100 percent changes nothing" (seed: u32) {
  var rng = random.new(seed)
  var request = drawn_request(edit rng)
  without_profiles = printed.text(request)
  request.profiles = [ProfileRow { name: "Full", weekday: List<LoadPercent>.filled(24, 100) }]
  for edit area in request.areas {
    if rng.below(4) > 0 { area.profile = "Full" }
  }

  expect printed.text(request) == without_profiles
}

// This knows nothing of how turns are chosen. It tries every set of the feeders that are cut off.
test "no other switches would meet the order with just some of the same areas off" (seed: u32) {
  var rng = random.new(seed)
  request = drawn_uneven_request(edit rng)
  for Outcome { period, opened, .. } in planned_outcomes(request) {
    var choices: List<List<Text>> = [[]]
    for FeederRow { name, .. } in request.feeders {
      if path_to(request, name).any(upper => opened.has(upper)) {
        choices += choices.map(others => others + [name])
      }
    }

    planned_kw = saved_kw(request, opened)
    for others in choices {
      expect not (period.reduction_kw <= saved_kw(request, others) < planned_kw)
    }
  }
}

test "the order of the town's lists doesn't change the rota" (seed: u32) {
  var rng = random.new(seed)
  has_profiles = each(false, true)
  var request = if has_profiles { drawn_hourly_request(edit rng) } else { drawn_request(edit rng) }
  as_drawn = printed.text(request)
  shuffle_lists(edit rng, edit request)
  expect printed.text(request) == as_drawn
}

// This knows nothing of the steps by which turns are chosen.
fn expect_no_stand_ins(request: Request) {
  outcomes = planned_outcomes(request)
  for at, Outcome { period, opened, .. } in outcomes {
    town = town_after(request, outcomes[..at])
    (counted, burdens) = (as_counted_in(town, period), burdens_before(town, period))
    for feeder in end_feeders(town).filter(name => opened.has(name)) {
      expect stand_ins(counted, burdens, period, opened, feeder) == []
    }
  }
}

test "no end feeder is opened while a lighter one could meet the order in its place" (seed: u32) {
  var rng = random.new(seed)
  expect_no_stand_ins(drawn_waiting_request(edit rng))
  for _ in 0..10 { expect_no_stand_ins(drawn_mill_request(edit rng)) }
}

test "a rota that's cut anywhere, with its first part as history, ends the same" (seed: u32) {
  var rng = random.new(seed)
  request = drawn_waiting_request(edit rng)
  outcomes = planned_outcomes(request)
  blocks = printed.text(request).split_text("\n\n").map(block => copy block)
  for cut in 0..=request.periods.size {
    expect printed.text(town_after(request, outcomes[..cut])) == blocks[cut..].join("\n\n")
  }
}

// This goes by the minutes in which each area has no power, and not by when periods start.
test "a Back on line covers just the areas that have power at that time" (seed: u32) {
  var rng = random.new(seed)
  request = drawn_waiting_request(edit rng)
  afterward = town_after(request, planned_outcomes(request))
  text = printed.text(request)
  lines = text.lines()
  for at, line in lines {
    promise = line.strip_prefix("  Back on:      ") else continue
    (when, excepted) = promise.cut_text(", except ")
    back_on = Time.read(when) else panic("it's a time")
    off = lines[at - 1].strip_prefix("  Areas off:    ") else panic("the areas come just before")
    still_off = off.split_text(", ").filter(name => {
      request.areas.any(
        area => area.name == name and cuts_of(afterward, area).get(back_on.minute) == :off
      )
    })

    expect (excepted else "") == still_off.join(", ")
  }
}
