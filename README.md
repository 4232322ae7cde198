# Fair Turns at Load Shedding

When a national grid can't supply enough power, it orders each town to use less for a few hours. The town
obeys by switching some neighborhoods off, and then others. These rotating outages are called **load
shedding**, and the plan of who goes off when is a **rota**.

This library, with a small command that drives it, plans a town's rota. It first counts what electricity
meters can save by holding households to a lower draw. If that isn't enough, it switches off the areas that
have lost the least power lately. It never cuts off a protected site, such as a hospital, and it gives every
area a minimum time on between outages. If an order can't be met, it says by how much.

## A small example
A **feeder** is a power line with a switch at its head, and an **area** is a group of customers on one
feeder. Opening the switch turns them off. This town, [examples/small.json](examples/small.json), has three
of each. Cedar has meters and shares its feeder with a hospital, and Ash was off for an hour two days ago.

```json
{
  "min_on_minutes": 240,
  "feeders": [{"name": "North"}, {"name": "East"}, {"name": "South"}],
  "areas": [
    {"name": "Ash", "feeder": "North", "load_kw": 1000},
    {"name": "Birch", "feeder": "East", "load_kw": 1000},
    {"name": "Cedar", "feeder": "South", "load_kw": 1000,
     "meters": {"households": 250, "usual_watts": 2000, "limit_watts": 1000}}
  ],
  "protected_sites": [{"name": "Hospital", "feeder": "South"}],
  "history": [{"area": "Ash", "start": "2027-01-06 10:00", "end": "2027-01-06 11:00"}],
  "periods": [
    {"start": "2027-01-08 08:00", "end": "2027-01-08 10:00", "reduction_kw": 200},
    {"start": "2027-01-08 10:00", "end": "2027-01-08 12:00", "reduction_kw": 1200},
    {"start": "2027-01-08 18:00", "end": "2027-01-08 20:00", "reduction_kw": 1200}
  ]
}
```

To plan its three periods, run these commands in this folder:

    stet build
    tmp/main examples/small.json

The second one prints:

```text
2027-01-08 08:00 to 10:00  200 kW ordered, 250 kW saved, met
  Limit meters: Cedar

2027-01-08 10:00 to 12:00  1,200 kW ordered, 1,250 kW saved, met
  Limit meters: Cedar
  Open feeders: East
  Areas off:    Birch

2027-01-08 18:00 to 20:00  1,200 kW ordered, 1,250 kW saved, met
  Limit meters: Cedar
  Open feeders: North
  Areas off:    Ash

Accumulated shares, from the history and this rota (hours:minutes)
Area     Off  Limited  Burden   Share
Ash    03:00    00:00   05:00  55.56%
Birch  02:00    00:00   02:00  22.22%
Cedar  00:00    06:00   02:00  22.22%
```

Cedar's meters meet the first order by themselves. The second needs an outage too, and that falls to Birch,
which hasn't had one. By the evening Birch has been off for longer than Ash, so it's Ash's turn.

An area's **burden** is its time without power, with evenings counted twice. Ash's three hours include two
in the evening, so they make a burden of five. Time under a limit counts in part: Cedar's meters take a
quarter off its load, so each hour counts as a quarter of an hour's outage. An area's **share** is its part
of the town's whole burden, over all the history and this rota.

## Planning a rota
Describe the town in one JSON object, and give the command that file. With no file, it reads standard input.
It exits with 0 if every order is met, 1 if the rota has a shortfall, 2 if the input is refused, and 3 if
the output was lost.

Feeders form a tree. A **trunk** is a feeder that supplies other feeders, which are its branches. Opening
its switch turns off its own areas and all those below it. [examples/town.json](examples/town.json) is a
town with trunks, and prints [examples/town.txt](examples/town.txt).

Times are local, as in `2027-01-07 18:00`, and numbers are whole. A field in brackets may be left out.

| Field | What it holds |
|-|-|
| `feeders` | Each has a `name` and [`fed_from`], which names its trunk. Without that, it's fed by the national grid. |
| `areas` | Each has a `name`, a `feeder`, `load_kw`, [`meters`], [`min_on_minutes`] and a [`profile`]. The load is the area's own, **without** the feeders below it. |
| an area's `meters` | `households` says how many can be limited, `usual_watts` what each draws, and `limit_watts` what it's held to. |
| `protected_sites` | Each has a `name` and a `feeder`. |
| `history` | Each past outage or limit has an `area`, a `start`, an `end` and a [`supply`], which is `off` by default, or `limited`. |
| `periods` | Each order has a `start`, an `end` and `reduction_kw`. |
| `min_on_minutes` | This is the time on between outages, for areas that don't give their own. Until it has had that long, an area is **owed time on**. |
| [`restore_minutes`] | This is how long it takes to close the switches after a period, from 0 to 240. It's 0 by default. |
| [`recent_days`] | This is how far back a burden counts as recent. It's 30 by default. |
| [`evening`] | It has a [`start_hour`], an [`end_hour`] and a [`percent`]. By default, 17 to 21 counts 200 percent. |
| [`profiles`] | Each has a `name`, a `weekday` and a [`weekend`], as "Loads by the hour" explains. |

### The history and the periods
**The history must list every area that lost power,** and not only the trunk's. An entry says nothing about
the areas below the one that it names. Any that's left out gets no burden for that outage, and may go off
again without its time on.

The history has to end by the time that the first period starts, except for a wait for the switches, which
is described below.

**A long order isn't cut into turns.** The same areas stay off for the whole of a period, even one that
lasts from Friday to Sunday. So the town has to cut a long order into periods.

### Meters
**A limit as low as 1 W is accepted,** even on a protected site's feeder. Time under any limit counts as time
on, though to a household such a low one is as bad as an outage. Leave a protected home, such as one with a
ventilator, out of the metered households.

### Names
Two feeders, areas or profiles are refused if their names differ only in extra or unusual spaces, in
invisible characters or in how a letter is encoded. In the printed lists, a name is quoted if it has a space
at either end, or if its Unicode compatibility form (NFKC) has a comma or a double quote. That covers the
full-width ones. U+2800, the blank Braille cell, counts as a space in every rule on names.

**Other lookalikes are accepted,** since case, accents and alphabets do tell names apart. `South` with a
Cyrillic "о" can stand beside the hospital's `South`, and a mark that only resembles a comma, such as U+201A,
isn't quoted.

### Loads by the hour
A **profile** says how much of its load an area draws through the day. Its `weekday` is a list of 24 percents
from 0 to 100, for the hours that start at 00:00 to 23:00. Its `weekend` is the same for Saturdays and
Sundays, and without that, `weekday` serves every day.

If an area names a profile, as in [examples/profiles.json](examples/profiles.json) (which prints
[examples/profiles.txt](examples/profiles.txt)), its `load_kw` and `usual_watts` are its figures at 100
percent. An area with no profile is always at 100. At a lower percent, the load is rounded down to a
kilowatt and a household's draw to a watt. The limit doesn't change, so at night meters may save nothing.

In a period, each area counts at its own lowest percent in the hours that the period touches, and every
rule for that period uses those figures. Each hour goes by its own date, and a period that ends at 17:00
doesn't touch the hour that starts then.

**This errs on the safe side, and more so in long periods.** More may really be saved than is printed, so
more people may go off than had to, and a period may be called short when it isn't. An area that's at 0
for one minute of a period counts for nothing in all of it.

### The wait for the switches
Crews have to drive round and close the switches. If a town gives `restore_minutes`, every area that's off
in a period stays off for that long after it ends, and the period says until when:

    2027-01-08 10:00 to 12:00  700 kW ordered, 1,000 kW saved, met
      Open feeders: Ash
      Areas off:    Ash
      Back on:      2027-01-08 12:30

- The wait is time off, with the evening's weight if it falls in the evening. It counts in full in
  choosing the next turn, even if that period starts during it. It saves nothing towards any order.
- **An area's minimum time on starts when its wait ends.** So periods that are spaced by just that minimum
  may now be short. Only an area whose minimum is 0 can go off again while it waits, and it then saves its
  load as any other does.
- If a later period that starts at or before the `Back on:` time puts some of those areas off again, the
  line lists them, even if that's all of them: `Back on:      2027-01-08 12:30, except Ash`.
- Meters are released at once, so a limit has no wait. An area that's waiting may be limited, and the
  minutes that overlap count as off.
- Nothing is added to the history, so give it the times at which power really came back.
- A new rota can start during a wait. An outage in the history that starts before the first period may
  end up to `restore_minutes` after that period starts, and counts just like a wait in the rota.
- A town is refused if a period's end plus the wait is later than 9999-12-31 23:59.

### Large towns
A month for 5,000 areas with a year of history takes about a second, with or without profiles. Two unusual
shapes of tree cost much more.

- **Thousands of feeders in one chain are slow, and large in memory,** which grows with the square of the
  tree's depth. With 5,000, just ten days can take from several seconds to a minute, and hundreds of megabytes.
- **It's slow to let off a trunk with thousands of empty feeders directly below it,** as step 4 below may do.
  With 5,000, ten days in which every period does so take several seconds.

## How turns are chosen
An area's **recent** burden covers the recent days, and its **whole** burden covers all its history and the
rota so far. The recent burden decides which of two is lighter, and only if those are equal does the whole
burden. To **let off** a feeder or an area is to leave it on after all. Each period takes these steps:

1. If meters can meet the order, the areas with the lightest burden are limited until they do.
2. Otherwise every meter limits, and feeders are picked, lightest burden first. A feeder's recent and
   whole burdens are means for the areas that it would put off, weighted by the kilowatts that each
   would add. It's passed over if it feeds a protected site or an area that's owed time on, or if the
   feeders below it could meet the rest of the order without it.
3. If the last pick saves more than was needed, earlier picks are let off, latest first.
4. If there's still enough to spare, a trunk's own areas are let off and its branches are opened
   instead, heaviest burden first.
5. An **end feeder** is one with no areas on any feeders below it. Each that's open, heaviest burden
   first, is let off if it's no longer needed. Otherwise it hands its turn to a lighter end feeder that's
   on, is free to go off and would meet the order in its place, if there is one. The lightest such feeder
   takes it, whatever its load. Steps 4 and 5 are repeated until nothing changes.

### Where turns come out uneven
These steps take one period at a time, and don't always even the shares out.

- **Under a fixed timetable, the same areas can take every evening.** Say that one of two equal areas has to
  go off at 14:00 and one at 18:00 each day, for two hours, and that each needs four hours on. The lighter
  takes the afternoon and is then owed time on, so the heavier takes the evening and gets heavier still.
- **When orders are rare, a couple of meters can excuse an area from outages.** They limit for every order,
  so their area's recent burden is never quite 0, while some other area's is. Of six equal areas with an
  order each week for a year, one with two metered homes is off for 2 hours, and the others for 20 or more.

[NOTES.md](NOTES.md) has the finer rules, such as how ties are broken.

## As a library
In your own project, run `stet add DIR town/fair_turns`, where DIR is this folder. Read a `Request` from
JSON or build one in code. `to_town` checks it, and may fail with a `Problem`. Then `plan`, which never
fails, returns a `Rota` with one of its `sheddings` for each period. `shares` gives each area's share, and
`text` writes what the command prints. The library does no input or output.

```stet
import json
import town/fair_turns { Percent, Request, Rota, Shedding, Town }

pub fn total_shortfall_kw(town_json: [u8]) -> Int {
  town = json.decode_strict<Request>(town_json).to_town()
  fair_turns.plan(town).sheddings.sum(shedding => shedding.shortfall_kw)
}

pub fn opened_names(town: Town, shedding: Shedding) -> List<Text> {
  shedding.opened.map(at => town.network.feeders[at].name)
}

pub fn named_shares(town: Town, rota: Rota) -> List<(Text, Percent)> {
  shares = fair_turns.shares(rota)
  List.filled_by(shares.size, at => (town.network.areas[at].name, shares[at]))
}
```

**Positions go by the sorted `town.network`, and not by the request.** Looked up in the request's list, a
position in `opened` can name a hospital's feeder. So get the names as the example does. `opened` holds
positions in `town.network.feeders`, while `supplies`, `ledgers` and `shares` follow `town.network.areas`.
Likewise, `sheddings` follows `town.periods`, which are in order of time.

**`text` needs the town's own rota.** With another, or one that was planned before the town was changed, it
may print wrong figures or panic.

## What's proved, and what's only tested
The compiler checks a proved rule for every possible input, while a test tries only some. The proofs begin
at a `Request` and end at a `Rota` and its shares, so reading the file and printing are outside them. They
take Stet's standard library on trust, and suppose that memory doesn't run out. The main claims are on `plan`
in src/rota.stet, on `to_town` in src/request.stet, and in src/proved.stet.

### Proved
**The main promises** hold for every town.
- No switch is opened above a protected site.
- The kilowatts saved count each area once: its load if it's off, or what its meters save if it's limited.
  The shortfall is exactly what that leaves of the order.
- In every minute of a period, the areas that are off or limited save at least those kilowatts, at that
  hour's own percents.
- No area goes off before it has had its minimum time on, after any outage in the history or the rota. In
  the rota, that time starts when the wait ends. An area whose minimum is 0 may go off again before its
  power is back.
- A period is short only if every meter is in use, and any area with more to give is on a feeder that also
  feeds a protected site or an area that's owed time on. Other turns in earlier periods might still have
  avoided the shortfall.
- `plan` returns a rota. It never panics or runs forever.

**Meters go first, and each switch is needed.**
- No switch is opened if meters alone would do, or while an area that's on has meters left to use.
- No open switch is above another, and closing any one would miss the order or add to the shortfall, even
  if every feeder below it were opened instead.
- An area is limited only if its meters save something. If no switch is opened, the order would be missed
  without it. An order of 0 kW switches off and limits nobody.

**Two rules on whose turn it is** always hold.
- No area is limited if the meters of areas with lighter burdens could meet the order.
- No end feeder is opened while a lighter one that isn't switched off in that period could meet the order
  in its place, unless that one feeds a protected site or an area that's owed time on.

The rules above on shortfalls, on what's needed and on turns go by cautious figures: each area at its lowest
percent in the period, rounded down to whole kilowatts. Meters that save nothing by those figures aren't
used. So a period can open a switch, or be called short, where the real savings would have met the order.

**Each area's outages and limits are accounted for.**
- An area is listed as off in a period exactly when that period opens a switch above it. One that's only
  waiting from an earlier period isn't listed as off, though it has no power.
- An area's burden counts each minute of its history and the rota once, waits included. Evenings are
  weighted, and a limit counts for the part of the load that it saves in that hour, rounded down to 0.01%.
- An area's time off and time limited also count each minute once. A minute that's both counts as off.
- `shares` gives each area's part of the whole burden, to the nearest 0.01%.

**The town is the one that was described,** for every request that `to_town` accepts.
- It has just the feeders, protected sites, areas, history, periods and wait that were given. Each feeder
  keeps its parent, each site and area its feeder, each area its load, profile and minimum time on, and each
  entry of the history its area and times.
- Each area's saving from meters is rounded down to whole kilowatts.
- The promises on protected sites and time on hold for the tree just as the request names it.

### Checked at run time
Whenever a `Town` is built, the program checks that every feeder that it refers to exists. Its periods have
to be in order, come after all its history but the waits, and leave room for the wait before the calendar
ends. If an area has a profile, its meters have to agree with its load and its stated saving.

### Only tested
**It isn't proved that outages are shared fairly.** The rule on end feeders doesn't compare trunks, or one
feeder with several lighter ones that could meet the order together. No proof limits how far an order is
overshot. These are tested:
- On generated towns, rotas and shares match a slow model of the five steps (src/model.tests). That covers
  whose turn it is, how ties are broken and which meters are let off.
- Equal areas, each fed straight from the grid, take equal turns when orders are far apart (src/ties.tests).
- A rota can be cut between any two periods, and its first part given back as history, with no change to
  the remaining periods or the shares (src/rules.tests).

**Reading, refusing and printing** are only tested too.
- The JSON and its times are read correctly, and the days which the proofs take as the weekend are the
  calendar's Saturdays and Sundays.
- A sound request is accepted. One that would fail the checks at run time is refused, as are names that
  differ only in spaces or invisible characters, and each refusal gives the right reason.
- The rota and its columns are printed correctly, the right names are quoted, and every area which a
  `Back on:` line covers has power at that time. test/city.py checks a large printed rota and its shares
  against the input, with and without profiles, and with a wait.
- The small example runs as shown (test/run.sh), and the library's works from another project
  (test/library.sh).

**Some things change nothing,** as far as the tests can tell.
- A profile that's always at 100 percent changes nothing that's printed, and nor does a wait of 0.
- Whole burdens change nothing if nothing is older than the recent days.
- Step 5 changes nothing in a town whose feeders are all fed from the grid.

To run the proofs and the tests, use `stet prove --thorough` and then `stet test --thorough --scripts`.
[AGENTS.md](AGENTS.md) says where things are in the code.
