import ./burden { Cut, Evening, plain_minute }
import ./helpers/networks { network_of }
import ./network { Network }

const three_alike: List<(Size?, Int, Int)> = [(none, 100, 0), (none, 100, 0), (none, 100, 0)]

fn hours(start: Int, end: Int) -> Span { Span { start: start * 60, end: end * 60 } }

// Each period starts at one of the hours in `starts`, and lasts for two.
fn town_of(
  network: Network,
  starts: [Int],
  reduction_kw: Int,
  history: [(Size, Cut, Span)] = [],
) -> Town {
  var spells = List.filled(network.areas.size, List<Spell>())
  for (area, cut, span) in history { spells[area].push(Spell { span, cut }) }
  periods = starts.map(start => Period { span: hours(start, start + 2), reduction_kw })
  Town { network, evening: Evening {}, recent_days: 30, history: spells, periods }
}

fn opened(town: Town) -> List<List<Size>> { plan(town).sheddings.map(shedding => shedding.opened) }

test "equal areas take turns" {
  expect opened(town_of(network_of(three_alike), [0, 2, 4, 6], 100)) == [[0], [1], [2], [0]]
}

test "an evening outage earns a longer break" {
  town = town_of(network_of(three_alike), [18, 22, 24, 26, 28, 30], 100)
  expect opened(town) == [[0], [1], [2], [1], [2], [0]]
}

test "an outage outweighs older ones until it's no longer recent" {
  history: List<(Size, Cut, Span)> = [
    (0, :off, hours(10, 12)),
    (1, :off, hours(0, 5)),
    (2, :off, hours(0, 5)),
  ]
  expect opened(town_of(network_of(three_alike), [30 * 24 + 11], 100, history)) == [[1]]
  expect opened(town_of(network_of(three_alike), [30 * 24 + 12], 100, history)) == [[0]]
}

test "an outage that's no longer recent still settles a tie" {
  history: List<(Size, Cut, Span)> = [(0, :off, hours(0, 2))]
  expect opened(town_of(network_of(three_alike), [30 * 24 + 1], 100, history)) == [[1]]
  expect opened(town_of(network_of(three_alike), [30 * 24 + 2], 100, history)) == [[1]]
}

test "an area's meters earn it fewer outages" {
  network = network_of([(none, 100, 50), (none, 100, 0)])
  rota = plan(town_of(network, List.filled_by(40, day => day * 24), 60))
  expect rota.ledgers.map(ledger => ledger.minutes(:off) / 120) == [14, 26]
  expect rota.ledgers.map(ledger => ledger.total / plain_minute / 120) == [27, 26]
}

test "an area gets exactly its minimum time on, even if that leaves a shortfall" {
  rota = plan(town_of(network_of([(none, 100, 0)], min_on: 240), [0, 2, 4, 6], 100))
  expect rota.sheddings.map(shedding => shedding.shortfall_kw) == [0, 100, 100, 0]
}

test "time on runs from the last outage in the history, wherever that's listed" {
  history: List<(Size, Cut, Span)> = [
    (0, :off, hours(4, 6)),
    (0, :off, hours(0, 2)),
    (0, :limited, hours(6, 8)),
  ]
  expect opened(town_of(network_of([(none, 100, 10)], min_on: 240), [8, 10], 100, history))
    == [[], [0]]
}

test "an area that goes off with its trunk is owed time on too" {
  network = network_of([(none, 10, 0), (0, 10, 0)], min_on: 60)
  expect opened(town_of(network, [0, 2], 20)) == [[0], []]
}

test "a town with no periods still has its history" {
  rota = plan(town_of(network_of(three_alike), [], 0, [(1, :off, hours(0, 2))]))
  expect rota.ledgers.map(ledger => ledger.minutes(:off)) == [0, 120, 0]
}

test "a month evens out an unfair history" {
  rows = List<(Size?, Int, Int)>.filled_by(8, at => (none, 100 + at * 10, 0))
  history: List<(Size, Cut, Span)> = [(0, :off, hours(0, 40)), (5, :off, hours(20, 44))]
  starts = List.filled_by(12 * 28, at => 48 + at * 2)
  rota = plan(town_of(network_of(rows, min_on: 240), starts, 200, history))
  burdens = rota.ledgers.map(ledger => ledger.total / plain_minute).sorted()
  expect rota.sheddings.all(shedding => shedding.shortfall_kw == 0)

  // They end no further apart than one evening period.
  expect burdens[7] - burdens[0] <= 240
}

test "the largest loads and burdens still take turns" {
  billion = 1_000_000_000
  network = network_of([(none, billion, 0), (0, billion, 0), (0, billion, 0)])
  history: List<(Size, Cut, Span)> = [
    (1, :off, hours(0, 87_658_001)),
    (2, :off, hours(0, 87_658_000)),
  ]
  town = Town {
    ..town_of(network, [87_658_002, 87_658_004], billion, history),
    evening: Evening { start_hour: 0, end_hour: 24, percent: 10_000 },
    recent_days: clock.days_in_calendar,
  }

  expect opened(town) == [[2], [1]]
  expect burden.shares(plan(town).ledgers).map(share => share.text()) == ["0.00", "50.00", "50.00"]
}
