test "a limit above what a household draws saves nothing" {
  expect Meters { households: 900, usual_watts: 500, limit_watts: 600 }.saved_kw() == 0
}

test "a household's draw is rounded down to a watt, and its limit doesn't change" {
  expect Meters { households: 3000, usual_watts: 1999, limit_watts: 500 }.saved_kw(33) == 477
}
