import json
import ./network { Feeder }
import ./request { Request }

const example: [u8] = embed "../examples/town.json"

test "a feeder to open can't be misread as the hospital's" {
  (name, printed) = each(
    ("South, North", `"South, North"`),
    ("South ", `"South "`),
    ("\u{a0}South", "\"\u{a0}South\""),
    (`"South"`, `"""South"""`),
    ("\u{ff02}South\u{ff02}", "\"\u{ff02}South\u{ff02}\""),
    ("South\u{2800}2", "South\u{2800}2"),
    ("South (2)", "South (2)"),
  )

  // `to_town` refuses some of these names beside South, but a Town that's built in code may have
  // them.
  var town = json.decode_strict<Request>(example).to_town()
  feeders = town.network.feeders.map(feeder => {
    if feeder.name == "South 2" { Feeder { ..feeder, name } } else { feeder }
  })

  town = Town { ..town, network: Network { ..town.network, feeders } }
  expect text(town, rota.plan(town)).lines().has("  Open feeders: {printed}")
}

// The names that a reader finds in a list, if they can't tell a character from its compatibility
// form, and overlook quotes.
fn as_read(list: Str) -> List<Text> {
  plain = unicode.nfkc(list).replace("\u{2800}", " ").replace(`"`, "")
  plain.split(',').map(name => copy unicode.trim(name))
}

test "whatever character a name has, it isn't printed bare if it reads as the hospital's" {
  for code in 0..=0x10ffff {
    c = Char.of(u32(code)) else continue
    if unicode.category(c) is :unassigned | :private_use { continue }
    for name in ["South{c}", "{c}South", "North{c}South"] {
      if as_read(name).has("South") { expect listed([name]) != name }
    }
  }
}
