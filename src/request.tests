import random
import unicode
import ./profile { LoadPercent }

const sample = """
  \{
    "min_on_minutes": 240,
    "feeders": [\{"name": "East", "fed_from": "Main"}, \{"name": "Main"}],
    "areas": [
      \{"name": "Mill", "feeder": "Main", "load_kw": 70, "min_on_minutes": 600},
      \{"name": "Hill", "feeder": "East", "load_kw": 20,
        "meters": \{"households": 11, "usual_watts": 1500, "limit_watts": 600}}
    ],
    "protected_sites": [\{"name": "Clinic", "feeder": "East"}],
    "history": [\{"area": "Mill", "start": "2027-01-06 22:00", "end": "2027-01-07 08:00"}],
    "periods": [
      \{"start": "2027-01-07 10:00", "end": "2027-01-07 12:00", "reduction_kw": 5},
      \{"start": "2027-01-07 08:00", "end": "2027-01-07 10:00", "reduction_kw": 9}
    ]
  }
  """

// Says what's wrong with the sample once `text` is replaced in it.
fn problem_with(text: Str, replacement: Str, input: Str = sample) -> Text {
  _ = json.decode_strict<Request>(input.replace(text, replacement)).to_town() catch e {
    return "{e}"
  }

  "nothing"
}

test "names become positions, whatever order they're listed in" {
  town = json.decode_strict<Request>(sample).to_town()
  expect town.network == Network {
    feeders: [Feeder { name: "Main", parent: none }, Feeder { name: "East", parent: 0 }],
    areas: [
      Area { name: "Hill", feeder: 1, load_kw: 20, meter_kw: 9, min_on_minutes: 240 },
      Area { name: "Mill", feeder: 0, load_kw: 70, meter_kw: 0, min_on_minutes: 600 },
    ],
    protected_sites: [Site { name: "Clinic", feeder: 1 }],
  }

  expect town.history.map(spells => spells.map(spell => "{spell.cut.name} {spell.span}"))
    == [[], ["off 2027-01-06 22:00 to 2027-01-07 08:00"]]
  expect town.periods.map(period => period.reduction_kw) == [9, 5]
}

test "a network that doesn't hold together is refused" {
  expect problem_with(`"name": "East"`, `"name": "Main"`) == `two feeders are named "Main"`
  expect problem_with(`"Hill"`, `"Mill"`) == `two areas are named "Mill"`
  expect problem_with(`"fed_from": "Main"`, `"fed_from": "main"`)
    == `"East" is fed from "main", which isn't a feeder`
  expect problem_with(`"feeder": "Main"`, `"feeder": "West"`)
    == `"Mill" is fed from "West", which isn't a feeder`
  expect problem_with(`"feeder": "East"}`, `"feeder": "West"}`)
    == `"Clinic" is fed from "West", which isn't a feeder`
  expect problem_with(`"fed_from": "Main"`, `"fed_from": "East"`)
    == `feeder "East" is in a loop, or fed from one`
  expect problem_with(`"name": "Main"`, `"name": "Main", "fed_from": "East"`)
    == `feeder "East" is in a loop, or fed from one`
  expect problem_with(`"load_kw": 20`, `"load_kw": 16`)
    == `the metered households of "Hill" draw more than its load`
}

test "a history or periods that can't be right are refused" {
  expect problem_with(`"area": "Mill"`, `"area": "Moll"`)
    == `the history names "Moll", which isn't an area`
  expect problem_with(`"area": "Mill"`, `"area": "Mill", "supply": "limited"`)
    == `the history has "Mill" limited, but it has no meters`
  expect problem_with(`"end": "2027-01-07 10:00"`, `"end": "2027-01-07 10:01"`)
    == "the periods 2027-01-07 08:00 to 10:01 and 2027-01-07 10:00 to 12:00 overlap"
  expect problem_with(`"end": "2027-01-07 08:00"`, `"end": "2027-01-07 08:01"`)
    == `the history of "Mill" has 2027-01-06 22:00 to 2027-01-07 08:01, `
      + "which ends after the first period starts"
}

test "a field that's misspelled or out of range is refused" {
  expect problem_with("fed_from", "fed_form")
    == `"feeders[0]": line 3: fed_form isn't allowed here. Did you mean fed_from?`
  expect problem_with(`"reduction_kw": 5`, `"reduction_kw": 5.5`)
    == `"periods[0].reduction_kw": must be a whole number`
  expect problem_with(`"load_kw": 70`, `"load_kw": -70`)
    == `"areas[0].load_kw": must be 0 to 1000000000`
  expect problem_with(`"limit_watts": 600`, `"limit_watts": 0`)
    == `"areas[1].meters.limit_watts": must be 1 to 1000000000`
  expect problem_with("07 12:00", "07 10:00") == `"periods[0]": must start before it ends`
  expect problem_with("07 12:00", "07 noon")
    == `"periods[0].end": must be a local time such as 2027-01-07 18:00`
  expect problem_with("Hill", `Hill\n  Open: East`)
    == `"areas[1].name": can't have control characters`
}

test "a feeder whose name would print just like the clinic's is refused" {
  expect problem_with(`{"name": "Main"}`, `{"name": "Main"}, {"name": "East\u200b"}`)
    == `the feeders "East" and "East<U+200B>" would look alike in the rota`
}

// Writes the name in a way that a reader can't tell from the original.
fn disguised(edit rng: random.Rng, name: Str) -> Text {
  invisible = ["", "", "", "", "\u{200b}", "\u{ad}", "\u{feff}", "\u{2060}", "\u{fe0f}"]
  spaces = [" ", "  ", "\u{a0}", "\u{202f}", "\u{2800}", " \u{2800}"]
  var written = spaces[rng.below(spaces.size)].repeat(rng.below(2))
  for c in (if rng.below(2) == 0 { unicode.nfd(name) } else { unicode.nfc(name) }).chars {
    if c == ' ' { written.add(spaces[rng.below(spaces.size)]) } else { written.push_char(c) }
    written.add(invisible[rng.below(invisible.size)])
  }

  if written == name { written + spaces[rng.below(spaces.size)] } else { written }
}

fn is_accepted(feeders: [Text], areas: [Text]) -> Bool {
  var request = json.decode_strict<Request>(sample) catch _ { panic("the sample is sound") }
  for name in feeders { request.feeders.push(FeederRow { name }) }
  for name in areas {
    request.areas.push(AreaRow { name, feeder: "Main", load_kw: 1 })
  }

  _ = request.to_town() catch _ { return false }
  true
}

test "two names are accepted just if a reader can tell them apart" (seed: u32) {
  names = ["South", "south", "South 2", "South2", "Wés", "Wes", "Ṱhoho ya Ndou"]
  var rng = random.new(seed)
  one: Text = names[rng.below(names.size)]
  for other in names {
    pair = [one, disguised(edit rng, other)]
    expect is_accepted(pair, []) == (one != other)
    expect is_accepted([], pair) == (one != other)

    // A feeder and an area are never in one list.
    expect is_accepted(pair[..1], pair[1..])
  }
}

test "a name with nothing to see is refused" {
  name = each(`\u00a0`, `\u200b`, `\u00ad`, ` \ufe0f`, `\u2800 \u200b`)
  expect problem_with("Hill", name) == `"areas[1].name": can't be blank`
}

// The sample, where Hill has the profile Homes and no area has Works.
fn with_profiles() -> Text {
  (homes, works) = (json.encode(List.filled(24, 60)), json.encode(List.filled(24, 100)))
  profiles = """
    "profiles": [
      \{"name": "Homes", "weekday": {homes}},
      \{"name": "Works", "weekday": {works}, "weekend": {json.encode(List.filled(24, 0))}}
    ],
    """
  sample
    .replace(`"feeders":`, profiles + `"feeders":`)
    .replace(`"name": "Hill",`, `"name": "Hill", "profile": "Homes",`)
}

test "an area gets the profile that it names, whose weekday serves if it has no weekend" {
  (name, weekday, weekend) = each(("Homes", 60, 60), ("Works", 100, 0))
  input = with_profiles().replace(`"profile": "Homes"`, "\"profile\": \"{name}\"")
  [hill, mill] = json.decode_strict<Request>(input).to_town().network.areas else panic("it has two")
  expect mill.variation is none
  expect hill.variation?.value == Variation {
    profile: Profile {
      weekday: List<LoadPercent>.filled(24, weekday),
      weekend: List<LoadPercent>.filled(24, weekend),
    },
    meters: Meters { households: 11, usual_watts: 1500, limit_watts: 600 },
  }
}

test "a profile that's unknown, badly named or malformed is refused, even if no area uses it" {
  (text, replacement, problem) = each(
    (`"profile": "Homes"`, `"profile": "homes"`, `"Hill" names "homes", which isn't a profile`),
    ("Works", "Homes", `two profiles are named "Homes"`),
    ("Works", "Homes ", `the profiles "Homes" and "Homes " would look alike`),
    ("Works", " ", `"profiles[1].name": can't be blank`),
    ("Works", `Wor\nks`, `"profiles[1].name": can't have control characters`),
    ("[60,", "[", `"profiles[0].weekday": must have 24 percents`),
    ("[100,", "[100,100,", `"profiles[1].weekday": must have 24 percents`),
    ("60]", `60], "weekend": []`, `"profiles[0].weekend": must have 24 percents`),
    ("60]", "101]", `"profiles[0].weekday[23]": must be 0 to 100`),
    ("[0,", "[-1,", `"profiles[1].weekend[0]": must be 0 to 100`),
    ("[60,", "[60.5,", `"profiles[0].weekday[0]": must be a whole number`),
  )
  expect problem_with(text, replacement, with_profiles()) == problem
}

// The sample, with `wait` as its restore_minutes.
fn with_wait(wait: Str) -> Text {
  sample.replace(`"feeders":`, "\"restore_minutes\": {wait}, \"feeders\":")
}

test "the wait is the one that's given, or else 0" {
  wait = each(0, 30, 240)
  expect json.decode_strict<Request>(with_wait("{wait}")).to_town().restore_minutes == wait
  expect json.decode_strict<Request>(sample).to_town().restore_minutes == 0
}

test "a wait that isn't a whole number from 0 to 240 is refused" {
  (wait, problem) = each(
    ("-1", "must be 0 to 240"),
    ("241", "must be 0 to 240"),
    ("1.5", "must be a whole number"),
    (`"30"`, "must be a whole number"),
    ("true", "must be a whole number"),
    ("null", "is null"),
  )
  expect problem_with("WAIT", wait, with_wait("WAIT")) == "\"restore_minutes\": {problem}"
}

test "a wait has to end within the calendar, in whichever period" {
  expect problem_with("2027-01-07 12:00", "9999-12-31 23:59", with_wait("0")) == "nothing"
  expect problem_with("2027-01-07 12:00", "9999-12-31 23:29", with_wait("30")) == "nothing"
  expect problem_with("2027-01-07 12:00", "9999-12-31 23:30", with_wait("30"))
    == "with restore_minutes, the period 2027-01-07 10:00 to 9999-12-31 23:30 "
      + "would end later than 9999-12-31 23:59"
}
