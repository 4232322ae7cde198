// These tests run the real main on a simulated machine.
import tasks
import server/scenarios { CommandResult, run_command, start_command }

const example: [u8] = embed "../examples/town.json"
const example_output: [u8] = embed "../examples/town.txt"
const profiles_example: [u8] = embed "../examples/profiles.json"

const empty_town = """
  \{"min_on_minutes": 0, "feeders": [], "areas": [], "protected_sites": [], "history": [],
  "periods": []}
  """

fn with_tool(scene: fn()) {
  scenarios.run(main, autostart: false, files: [("town.json", example.utf8_lossy())], scene)
}

test "a rota with a shortfall is printed, and exits with 1" with scenarios {
  with_tool(() => {
    expect run_command("town.json") == CommandResult {
      exit_code: 1,
      stdout: example_output.utf8_lossy(),
      stderr: "fair-turns: the reduction isn't met in 1 period\n",
    }
  })
}

test "a rota that meets every order exits with 0" with scenarios {
  with_tool(() => {
    input = example.utf8_lossy().replace(`"reduction_kw": 1500`, `"reduction_kw": 500`)
    expected = example_output.utf8_lossy().replace(
      "1,500 kW ordered, 500 kW saved, SHORT by 1,000 kW",
      "500 kW ordered, 500 kW saved, met",
    )
    expect run_command("", input: input) == CommandResult { stdout: expected }
    expect run_command("", input: empty_town).exit_code == 0
  })
}

test "input that can't be used prints no rota, and exits with 2" with scenarios {
  with_tool(() => {
    expect run_command("x")
      == CommandResult { exit_code: 2, stderr: "fair-turns: \"x\": no such file or folder\n" }
    expect run_command("", input: empty_town.replace(`"protected_sites": [],`, ""))
      == CommandResult { exit_code: 2, stderr: "fair-turns: \"protected_sites\": is needed\n" }
    expect run_command("", input: example.utf8_lossy().replace("Market", "Bergsig"))
      == CommandResult { exit_code: 2, stderr: "fair-turns: two areas are named \"Bergsig\"\n" }
  })
}

test "a bad profile prints no rota, and exits with 2" with scenarios {
  (text, replacement, problem) = each(
    (`"profile": "Homes",`, `"profile": "homes",`, `"Ash" names "homes", which isn't a profile`),
    (`"name": "Works"`, `"name": "Homes"`, `two profiles are named "Homes"`),
    ("[40, ", "[", `"profiles[0].weekday": must have 24 percents`),
    ("60]", `60], "weekend": []`, `"profiles[0].weekend": must have 24 percents`),
    ("60, 100", "60, 101", `"profiles[0].weekday[17]": must be 0 to 100`),
  )
  with_tool(() => {
    expect run_command("", input: profiles_example.utf8_lossy().replace(text, replacement))
      == CommandResult { exit_code: 2, stderr: "fair-turns: {problem}\n" }
  })
}

// Changes one byte of an example, or cuts it short there.
test "damaged input is refused or planned, with no panic or hang" (position: u16, new_byte: u8?) {
  var input = copy each(example, profiles_example)
  index = Int(position) % input.size
  if new_byte is some(byte) { input[index] = byte } else { input.truncate(index) }
  _ = tasks.isolated(limits: tasks.Limits { cpu: :total(1s), memory: 1 << 28 }, () => {
    town = json.decode_strict<Request>(input).to_town() catch _ { return 0 }
    report.text(town, rota.plan(town)).size
  })
}

test "a reader that goes away ends the tool with 141" with scenarios {
  with_tool(() => {
    process = start_command("town.json")
    process.close_output()
    expect process.wait_for_exit(1m) == 141
  })
}

const town_with_wait = """
  \{"restore_minutes": 30, "min_on_minutes": 240, "protected_sites": [], "history": [],
  "feeders": [\{"name": "Ash"}, \{"name": "Birch"}],
  "areas": [\{"name": "Ash", "feeder": "Ash", "load_kw": 1000},
    \{"name": "Birch", "feeder": "Birch", "load_kw": 1000}],
  "periods": [\{"start": "2027-01-08 10:00", "end": "2027-01-08 12:00", "reduction_kw": 700}]}
  """

const rota_with_wait = """
  2027-01-08 10:00 to 12:00  700 kW ordered, 1,000 kW saved, met
    Open feeders: Ash
    Areas off:    Ash
    Back on:      2027-01-08 12:30

  Accumulated shares, from the history and this rota (hours:minutes)
  Area     Off  Limited  Burden    Share
  Ash    02:30    00:00   02:30  100.00%
  Birch  00:00    00:00   00:00    0.00%

  """

test "the end of a wait is printed, unless the wait is 0 or left out" with scenarios {
  no_wait = town_with_wait.replace(`"restore_minutes": 30,`, each(`"restore_minutes": 0,`, ""))
  expected =
    rota_with_wait.replace("  Back on:      2027-01-08 12:30\n", "").replace("02:30", "02:00")
  with_tool(() => {
    expect run_command("", input: town_with_wait) == CommandResult { stdout: rota_with_wait }
    expect run_command("", input: no_wait) == CommandResult { stdout: expected }
  })
}

test "a bad wait prints no rota, and exits with 2" with scenarios {
  (text, replacement, problem) = each(
    (": 30", ": -1", `"restore_minutes": must be 0 to 240`),
    (": 30", ": 241", `"restore_minutes": must be 0 to 240`),
    (": 30", ": 1.5", `"restore_minutes": must be a whole number`),
    (
      `"2027-01-08 10:00", "end": "2027-01-08 12:00"`,
      `"9999-12-31 22:00", "end": "9999-12-31 23:30"`,
      "with restore_minutes, the period 9999-12-31 22:00 to 23:30 "
        + "would end later than 9999-12-31 23:59",
    ),
  )
  with_tool(() => {
    expect run_command("", input: town_with_wait.replace(text, replacement))
      == CommandResult { exit_code: 2, stderr: "fair-turns: {problem}\n" }
  })
}

// South feeds a hospital, so the other feeder is opened if the town is accepted.
fn town_beside_south(name: Str) -> Text {
  town_with_wait
    .replace(`"restore_minutes": 30,`, "")
    .replace(
      `"protected_sites": []`,
      `"protected_sites": [{"name": "Hospital", "feeder": "South"}]`,
    )
    .replace("Ash", "South")
    .replace("Birch", name)
}

test "a blank Braille cell doesn't make a name, or tell two apart" with scenarios {
  (name, problem) = each(
    ("South\u{2800}", `the feeders "South" and "South<U+2800>" would look alike in the rota`),
    ("\u{2800}", `"feeders[1].name": can't be blank`),
  )
  with_tool(() => {
    expect run_command("", input: town_beside_south(name))
      == CommandResult { exit_code: 2, stderr: "fair-turns: {problem}\n" }
  })
}

test "a name with a full-width comma, or that ends in a blank cell, is quoted" with scenarios {
  name = each("North\u{ff0c}South", "North\u{2800}")
  with_tool(() => {
    expect run_command("", input: town_beside_south(name)).stdout
      .contains("\n  Open feeders: \"{name}\"\n  Areas off:    \"{name}\"\n")
  })
}
