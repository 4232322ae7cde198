import ./samples { all_recent, network_of }

fn switches(rows: [(Size?, Int, Int)], burdens: [Int], wanted_kw: Int) -> List<Size> {
  choose_switches(network_of(rows), all_recent(burdens), List.filled(rows.size, false), wanted_kw)
}

test "meters with the lightest burden go first, and only as many as it takes" {
  network = network_of([(none, 99, 10), (none, 99, 10), (none, 99, 0), (none, 99, 50)])
  expect choose_meters(network, all_recent([2, 1, 0, 3]), 0) == [false, false, false, false]
  expect choose_meters(network, all_recent([2, 1, 0, 3]), 10) == [false, true, false, false]
  expect choose_meters(network, all_recent([2, 1, 0, 3]), 60) == [false, true, false, true]
  expect choose_meters(network, all_recent([2, 1, 0, 3]), 999) == [true, true, false, true]
}

test "feeders with the lightest burden go first" {
  expect switches([(none, 10, 0), (none, 10, 0), (none, 10, 0)], [1, 5, 2], 11) == [0, 2]
}

test "a tie goes to the smaller load, and then to the first feeder" {
  expect switches([(none, 20, 0), (none, 10, 0), (none, 10, 0)], [0, 0, 0], 5) == [1]
}

// Exact means would put the second feeder first.
test "means that round down to the same burden are a tie" {
  var network = network_of([(none, 1, 0), (none, 3, 0)])
  network = Network { ..network, areas: network.areas + [network.areas[0]] }
  expect choose_switches(network, all_recent([1, 0, 0]), [false, false], 1) == [0]
  expect choose_switches(network, all_recent([2, 0, 0]), [false, false], 1) == [1]
}

test "an earlier pick is let off if a later one covers it" {
  expect switches([(none, 10, 0), (none, 10, 0), (none, 90, 0)], [0, 1, 2], 100) == [0, 2]
}

test "a switch saves only what the meters below it haven't" {
  expect switches([(none, 10, 4), (none, 10, 4)], [0, 1], 7) == [0, 1]
}

test "a barred switch stays closed, even if that leaves too little" {
  network = network_of([(none, 10, 0), (0, 10, 0), (0, 10, 0)])
  expect choose_switches(network, all_recent([0, 0, 9]), [true, true, false], 30) == [2]
}

test "a trunk isn't opened when its branches would do" {
  expect switches([(none, 1, 0), (0, 50, 0), (0, 50, 0)], [0, 9, 9], 50) == [1]
}

test "an open trunk stands in for the switches below it" {
  expect switches([(none, 10, 0), (0, 10, 0), (none, 10, 0)], [1, 0, 5], 20) == [0]
}

test "a trunk is judged by the areas that are still on" {
  expect switches([(none, 1, 0), (0, 99, 0), (none, 1, 0)], [1000, 0, 500], 100) == [1, 2]
}

test "a trunk's whole burden is also that of the areas that are still on" {
  network = network_of([(none, 1, 0), (0, 99, 0), (none, 1, 0)])
  var burdens = [499, 100, 500].map(whole => Burden { recent: 0, whole })
  expect choose_switches(network, burdens, [false, false, false], 100) == [0]
  burdens[0].whole = 501
  expect choose_switches(network, burdens, [false, false, false], 100) == [1, 2]
}

test "a trunk's own area is let off if its branch would do after a later pick" {
  expect switches([(none, 5000, 0), (0, 100, 0), (none, 6000, 0)], [0, 2, 3], 6100) == [1, 2]
  expect switches([(none, 10, 0), (0, 10, 0), (none, 25, 0)], [0, 1, 2], 35) == [1, 2]
}

test "of two trunks that can't both be let off, the one with the heavier burden is" {
  rows: List<(Size?, Int, Int)> = [
    (none, 10, 0),
    (none, 10, 0),
    (0, 10, 0),
    (1, 10, 0),
    (none, 50, 0),
  ]
  expect switches(rows, [1, 0, 2, 5, 9], 80) == [1, 2, 4]
  expect switches(rows, [0, 1, 2, 5, 9], 80) == [0, 3, 4]
}

test "letting off goes on down a trunk, and past a feeder with no load" {
  rows: List<(Size?, Int, Int)> = [(none, 10, 0), (0, 0, 0), (1, 5, 0), (2, 10, 0), (none, 50, 0)]
  expect switches(rows, [0, 0, 2, 3, 9], 60) == [3, 4]
  expect switches(rows, [0, 0, 2, 3, 9], 61) == [2, 4]
  expect switches(rows, [0, 0, 2, 3, 9], 66) == [0, 4]
}
