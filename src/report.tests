import json
import ./request { Request }

const example: [u8] = embed "../examples/town.json"

test "a feeder to open can't be misread as the hospital's" {
  (name_in_json, printed) = each(
    ("South, North", `"South, North"`),
    ("South ", `"South "`),
    (`\u00a0South`, "\"\u{a0}South\""),
    (`\"South\"`, `"""South"""`),
    ("South (2)", "South (2)"),
  )

  town = json.decode_strict<Request>(example.replace("South 2", name_in_json)).to_town()
  expect text(town, rota.plan(town)).lines().has("  Open feeders: {printed}")
}
