// Its meters save a quarter of its load.
fn area() -> Area {
  Area { name: "", feeder: 0, load_kw: 400, meter_kw: 100, min_on_minutes: 0 }
}

fn spell(cut: Cut, start_hour: Int, end_hour: Int) -> Spell {
  Spell { cut, span: Span { start: start_hour * 60, end: end_hour * 60 } }
}

fn plain_minutes(history: [Spell], since_hour: Int = 0) -> Int {
  Ledger(area(), Evening {}, history).since(since_hour * 60) / plain_minute
}

test "evening hours count double, even as part of an outage" {
  expect plain_minutes([spell(:off, 10, 12)]) == 120
  expect plain_minutes([spell(:off, 18, 20)]) == 240
  expect plain_minutes([spell(:off, 20, 22)]) == 180
  expect plain_minutes([spell(:off, 0, 48)]) == (48 + 8) * 60
}

test "a limit counts for the part of the load that it takes" {
  expect plain_minutes([spell(:limited, 10, 12)]) == 30
  expect plain_minutes([spell(:limited, 18, 20)]) == 60
}

test "only the recent part of an outage is recent" {
  expect plain_minutes([spell(:off, 1, 2), spell(:off, 10, 12)], since_hour: 11) == 60
  expect plain_minutes([spell(:off, 10, 12)], since_hour: 12) == 0
}

test "a spell that begins during an outage adds only what comes after it" {
  (later, hours_off, hours_limited) = each(
    (spell(:off, 11, 13), 3, 0),
    (spell(:limited, 11, 13), 2, 1),
    (spell(:limited, 11, 12), 2, 0),
    (spell(:limited, 10, 11), 2, 0),
    (spell(:limited, 13, 15), 2, 2),
  )
  var ledger = Ledger(area(), Evening {}, [])
  ledger.add_rest(spell(:off, 10, 12))
  ledger.add_rest(later)
  expect (ledger.minutes(:off), ledger.minutes(:limited)) == (hours_off * 60, hours_limited * 60)
  expect ledger.total == (hours_off * 60 + hours_limited * 15) * plain_minute
}

test "the longest and heaviest outage doesn't overflow" {
  evening = Evening { start_hour: 0, end_hour: 24, percent: 10_000 }
  ledger = Ledger(area(), evening, [spell(:off, 0, 87_658_199)])
  expect ledger.total == 87_658_199 * 60 * 100 * plain_minute
}

type HalfHour = Int where 0 <= it < 100

test "a ledger agrees with a count of each minute" (
  drawn: List<(Cut, HalfHour, HalfHour)>,
  evening: Evening,
  since: HalfHour,
) {
  history = drawn.map(((cut, a, b)) => {
    Spell { cut, span: Span { start: min(a, b) * 30, end: max(a, b) * 30 + 7 } }
  })

  var total = 0, recent = 0, minutes_off = 0, minutes_limited = 0
  for minute in 0..3000 {
    covering = history.filter(spell => spell.span.start <= minute < spell.span.end)
    if covering.is_empty() { continue }
    is_off = covering.any(spell => spell.cut == :off)
    if is_off { minutes_off += 1 } else { minutes_limited += 1 }
    is_evening = evening.start_hour <= minute / 60 % 24 < evening.end_hour
    full = if is_evening { plain_minute * evening.percent / 100 } else { plain_minute }
    burden = if is_off { full } else { full / 4 }
    total += burden
    if minute >= since * 30 { recent += burden }
  }

  ledger = Ledger(area(), evening, history)
  expect (ledger.total, ledger.since(since * 30)) == (total, recent)
  expect (ledger.minutes(:off), ledger.minutes(:limited)) == (minutes_off, minutes_limited)
}

test "shares are rounded to the nearest, and are zero if nobody has a burden" {
  ledgers = [[spell(:off, 0, 1)], [spell(:off, 0, 2)], List<Spell>()].map(
    history => Ledger(area(), Evening {}, history)
  )
  expect shares(ledgers).map(share => share.text()) == ["33.33", "66.67", "0.00"]
  expect shares(ledgers[2..]).map(share => share.text()) == ["0.00"]
}
