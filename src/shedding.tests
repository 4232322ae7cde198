import ./helpers/networks { all_recent, network_of }

// A trunk with two branches, of which the first has meters, and a separate feeder.
const rows: List<(Size?, Int, Int)> = [(none, 10, 0), (0, 100, 30), (0, 50, 0), (none, 40, 0)]

test "nothing is shed if nothing is ordered" {
  expect shed(network_of(rows), 0, all_recent([0, 0, 0, 0]), [])
    == Shedding { opened: [], supplies: [:on, :on, :on, :on], saved_kw: 0, shortfall_kw: 0 }
}

test "meters go first, however heavy their area's burden" {
  expect shed(network_of(rows), 30, all_recent([0, 99, 0, 0]), [])
    == Shedding { opened: [], supplies: [:on, :limited, :on, :on], saved_kw: 30, shortfall_kw: 0 }
}

test "one kilowatt more than the meters save takes a switch" {
  expect shed(network_of(rows), 31, all_recent([0, 99, 0, 0]), [])
    == Shedding { opened: [3], supplies: [:on, :limited, :on, :off], saved_kw: 70, shortfall_kw: 0 }
}

test "nested switches and meters count each load once" {
  shedding = shed(network_of(rows), 201, all_recent([0, 0, 0, 0]), [])
  expect (shedding.opened, shedding.saved_kw, shedding.shortfall_kw) == ([0, 3], 200, 1)
}

test "a protected site keeps its trunk on, but its neighbors' meters still limit" {
  shedding = shed(network_of(rows, protected: [1]), 200, all_recent([0, 0, 0, 0]), [])
  expect shedding.supplies == [:on, :limited, :off, :off] and shedding.shortfall_kw == 80
}

test "an area that's owed time on keeps its trunk on" {
  shedding = shed(network_of(rows), 200, all_recent([0, 0, 0, 0]), [2])
  expect shedding.supplies == [:on, :off, :on, :off] and shedding.shortfall_kw == 60
}

test "an empty network falls short by the whole order" {
  expect shed(network_of([]), 5, all_recent([]), []).shortfall_kw == 5
}
