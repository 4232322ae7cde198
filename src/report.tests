import json
import ./network { Feeder }
import ./request { Request }

const example: [u8] = embed "../examples/town.json"

test "a feeder to open can't be misread as the hospital's" {
  (name, printed) = each(
    ("South, North", `"South, North"`),
    ("South ", `"South "`),
    ("\u{a0}South", "\"\u{a0}South\""),
    (`"South"`, `"""South"""`),
    ("\u{ff02}South\u{ff02}", "\"\u{ff02}South\u{ff02}\""),
    ("South\u{2800}2", "South\u{2800}2"),
    ("South (2)", "South (2)"),
  )

  // `to_town` refuses some of these names beside South, but a Town that's built in code may have
  // them.
  var town = json.decode_strict<Request>(example).to_town()
  feeders = town.network.feeders.map(feeder => {
    if feeder.name == "South 2" { Feeder { ..feeder, name } } else { feeder }
  })

  town = Town { ..town, network: Network { ..town.network, feeders } }
  expect text(town, rota.plan(town)).lines().has("  Open feeders: {printed}")
}
