test "a limit above what a household draws saves nothing" {
  expect Meters { households: 900, usual_watts: 500, limit_watts: 600 }.saved_kw() == 0
}
