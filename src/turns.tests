import ./helpers/networks { all_recent, network_of }

fn switches(rows: [(Size?, Int, Int)], burdens: [Int], wanted_kw: Int) -> List<Size> {
  choose_switches(network_of(rows), all_recent(burdens), List.filled(rows.size, false), wanted_kw)
}

test "meters with the lightest burden go first, and only as many as it takes" {
  network = network_of([(none, 99, 10), (none, 99, 10), (none, 99, 0), (none, 99, 50)])
  expect choose_meters(network, all_recent([2, 1, 0, 3]), 0) == [false, false, false, false]
  expect choose_meters(network, all_recent([2, 1, 0, 3]), 10) == [false, true, false, false]
  expect choose_meters(network, all_recent([2, 1, 0, 3]), 60) == [false, true, false, true]
  expect choose_meters(network, all_recent([2, 1, 0, 3]), 999) == [true, true, false, true]
}

test "feeders with the lightest burden go first" {
  expect switches([(none, 10, 0), (none, 10, 0), (none, 10, 0)], [1, 5, 2], 11) == [0, 2]
}

test "a tie goes to the smaller load, and then to the first feeder" {
  expect switches([(none, 20, 0), (none, 10, 0), (none, 10, 0)], [0, 0, 0], 5) == [1]
}

// Exact means would put the second feeder first.
test "means that round down to the same burden are a tie" {
  var network = network_of([(none, 1, 0), (none, 3, 0)])
  network = Network { ..network, areas: network.areas + [network.areas[0]] }
  expect choose_switches(network, all_recent([1, 0, 0]), [false, false], 1) == [0]
  expect choose_switches(network, all_recent([2, 0, 0]), [false, false], 1) == [1]
}

test "an earlier pick is let off if a later one covers it" {
  expect switches([(none, 10, 0), (none, 10, 0), (none, 90, 0)], [0, 1, 2], 100) == [0, 2]
}

test "a switch saves only what the meters below it haven't" {
  expect switches([(none, 10, 4), (none, 10, 4)], [0, 1], 7) == [0, 1]
}

test "a barred switch stays closed, even if that leaves too little" {
  network = network_of([(none, 10, 0), (0, 10, 0), (0, 10, 0)])
  expect choose_switches(network, all_recent([0, 0, 9]), [true, true, false], 30) == [2]
}

test "a trunk isn't opened when its branches would do" {
  expect switches([(none, 1, 0), (0, 50, 0), (0, 50, 0)], [0, 9, 9], 50) == [1]
}

test "an open trunk stands in for the switches below it" {
  expect switches([(none, 10, 0), (0, 10, 0), (none, 10, 0)], [1, 0, 5], 20) == [0]
}

test "a trunk is judged by the areas that are still on" {
  expect switches([(none, 1, 0), (0, 99, 0), (none, 1, 0)], [1000, 0, 500], 100) == [1, 2]
}

test "a trunk's whole burden is also that of the areas that are still on" {
  network = network_of([(none, 1, 0), (0, 99, 0), (none, 1, 0)])
  var burdens = [499, 100, 500].map(whole => Burden { recent: 0, whole })
  expect choose_switches(network, burdens, [false, false, false], 100) == [0]
  burdens[0].whole = 501
  expect choose_switches(network, burdens, [false, false, false], 100) == [1, 2]
}

test "a trunk's own area is let off if its branch would do after a later pick" {
  expect switches([(none, 5000, 0), (0, 100, 0), (none, 6000, 0)], [0, 2, 3], 6100) == [1, 2]
  expect switches([(none, 10, 0), (0, 10, 0), (none, 25, 0)], [0, 1, 2], 35) == [1, 2]
}

test "of two trunks that can't both be let off, the one with the heavier burden is" {
  rows: List<(Size?, Int, Int)> = [
    (none, 10, 0),
    (none, 10, 0),
    (0, 10, 0),
    (1, 10, 0),
    (none, 50, 0),
  ]
  expect switches(rows, [1, 0, 2, 5, 9], 80) == [1, 2, 4]
  expect switches(rows, [0, 1, 2, 5, 9], 80) == [0, 3, 4]
}

test "letting off goes on down a trunk, and past a feeder with no load" {
  rows: List<(Size?, Int, Int)> = [(none, 10, 0), (0, 0, 0), (1, 5, 0), (2, 10, 0), (none, 50, 0)]
  expect switches(rows, [0, 0, 2, 3, 9], 60) == [3, 4]
  expect switches(rows, [0, 0, 2, 3, 9], 61) == [2, 4]
  expect switches(rows, [0, 0, 2, 3, 9], 66) == [0, 4]
}

// Each of these towns has a trunk that's picked first, and let off once the last feeder is picked.
test "the heaviest end feeder hands its turn to the lightest that can take it" {
  rows: List<(Size?, Int, Int)> = [
    (none, 100, 0),
    (0, 10, 0),
    (0, 10, 0),
    (none, 10, 0),
    (none, 500, 0),
  ]
  expect switches(rows, [0, 80, 90, 20, 30], 520) == [1, 3, 4]
  expect switches(rows, [0, 90, 80, 20, 30], 520) == [2, 3, 4]

  others: List<(Size?, Int, Int)> = [
    (none, 100, 0),
    (0, 10, 0),
    (none, 12, 0),
    (none, 10, 0),
    (none, 500, 0),
  ]
  expect switches(others, [0, 90, 20, 21, 30], 510) == [2, 4]
  expect switches(others, [0, 90, 20, 20, 30], 510) == [3, 4]
  expect switches(others, [0, 20, 20, 20, 30], 510) == [1, 4]
}

test "a larger feeder that takes a turn lets off the switches that it makes needless" {
  ends: List<(Size?, Int, Int)> = [
    (none, 100, 0),
    (0, 10, 0),
    (0, 10, 0),
    (none, 20, 0),
    (none, 500, 0),
  ]
  expect switches(ends, [0, 80, 90, 20, 30], 520) == [3, 4]

  // Feeder 4 takes the turn of 1, which lets off the trunk 2. Then 5 takes the turn of its branch.
  trunks: List<(Size?, Int, Int)> = [
    (none, 1000, 0),
    (0, 20, 0),
    (0, 5, 0),
    (2, 10, 0),
    (none, 25, 0),
    (none, 10, 0),
    (none, 5000, 0),
  ]
  expect switches(trunks, [0, 90, 90, 90, 20, 20, 30], 5035) == [4, 5, 6]
}

test "an end feeder may have feeders below it, but no areas on them, even with no load" {
  above = each(1, 2)
  network = network_of([(none, 100, 0), (0, 10, 0), (none, 10, 0), (none, 500, 0), (above, 0, 0)])
  (burdens, is_barred) = (all_recent([0, 90, 20, 30, 0]), List.filled(5, false))
  expect choose_switches(network, burdens, is_barred, 510) == [1, 3]

  emptied = Network { ..network, areas: network.areas[..4] }
  expect choose_switches(emptied, burdens[..4], is_barred, 510) == [2, 3]
}

// Here the first three steps decide alone: the lightest are picked, and let off latest first.
test "no turn is handed over if every feeder is fed from the grid" (
  drawn: List<(u8, u8)>,
  wanted_kw: u16,
) {
  rows: List<(Size?, Int, Int)> = drawn.map(((kw, _)) => (none, Int(kw), 0))
  burdens = drawn.map(((_, burden)) => Int(burden) % 4)
  order_kw = 1 + Int(wanted_kw) % (1 + rows.sum(row => row.1))

  var picks = List<Size>(), spare_kw = -order_kw
  for at in List<Size>.filled_by(rows.size, at => at).sorted_by(at => (burdens[at], rows[at].1)) {
    if spare_kw >= 0 or rows[at].1 == 0 { continue }
    picks.push(at)
    spare_kw += rows[at].1
  }

  for at in reverse 0..picks.size {
    if rows[picks[at]].1 <= spare_kw { spare_kw -= rows[picks.remove(at)].1 }
  }

  expect switches(rows, burdens, order_kw) == picks.sorted()
}
