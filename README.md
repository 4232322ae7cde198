# Fair Turns at Load Shedding

A library, with a small command, that chooses which feeders a town switches off to meet each ordered
reduction. It counts first what meters can save by limiting households, and then opens the feeders
whose areas have had the least lately. It prints the rota and each area's accumulated share.

    stet build
    tmp/main examples/town.json

Part of what that prints (all of it is in [examples/town.txt](examples/town.txt)):

    2027-01-07 10:00 to 12:00  1,400 kW ordered, 1,500 kW saved, met
      Limit meters: Old Town, Thembalethu
      Open feeders: South 2
      Areas off:    Sawmills

    2027-01-07 18:00 to 20:00  1,500 kW ordered, 500 kW saved, SHORT by 1,000 kW
      Limit meters: Old Town, Thembalethu

    Area           Off  Limited  Burden   Share
    Bergsig      04:00    00:00   07:00  32.06%
    Thembalethu  02:00    06:00   05:40  25.95%

With no file it reads standard input. It exits with 0 if every reduction is met, 1 if the rota has a
shortfall, 2 if the input is refused, and 3 if the output was lost. A month for 5,000 areas with a
year of history takes about a second, with or without profiles. Memory grows with the square of the
tree's depth, which shows only with thousands of feeders in one chain.

## What the town supplies
One JSON object, like [examples/town.json](examples/town.json). Times are local, as in
`2027-01-07 18:00`, and numbers are whole. A field in brackets may be left out.

| Field | Holds |
|-|-|
| `feeders` | `name`, [`fed_from`]. Each feeder has a switch at its head. Without `fed_from`, it's fed by the national grid. |
| `areas` | `name`, `feeder`, `load_kw`, [`meters`], [`min_on_minutes`], [`profile`]. The load is the area's own, **without** the feeders below it. |
| an area's `meters` | `households`, `usual_watts`, `limit_watts`: how many can be limited, what each draws, and what it's held to. |
| [`profiles`] | `name`, `weekday`, [`weekend`]. Each list has 24 percents from 0 to 100, for the hours that start at 00:00 to 23:00. `weekend` is for Saturdays and Sundays, and without it `weekday` serves every day. |
| `protected_sites` | `name`, `feeder` |
| `history` | `area`, `start`, `end`, [`supply`: `off`, the default, or `limited`] |
| `periods` | `start`, `end`, `reduction_kw` |
| `min_on_minutes` | The time on between outages, for areas that don't give their own. |
| [`restore_minutes`] | How long it takes to close the switches after a period, from 0 to 240. It's 0 by default. |
| [`recent_days`] | How far back a burden counts when turns are chosen. It's 30 by default. |
| [`evening`] | [`start_hour`], [`end_hour`], [`percent`]. By default, 17 to 21 counts 200 percent. |

Two names are refused if they differ only in extra or unusual spaces (including U+2800, a blank Braille
cell), invisible characters or how a letter is encoded. A name with a comma or a double quote, even a
full-width one, is quoted in lists. **Other lookalikes are accepted.** `South` with a Cyrillic "о" can
stand beside the hospital's `South`, and a mark that only resembles a comma, such as U+201A, isn't quoted.

## Loads by the hour
If an area names a profile, as in [examples/profiles.json](examples/profiles.json) (which prints
[examples/profiles.txt](examples/profiles.txt)), its `load_kw` and `usual_watts` are its figures at 100
percent. An area with no profile is always at 100. At a lower percent, the load is rounded down to a
kilowatt and a household's draw to a watt. The limit doesn't change, so at night meters may save nothing.

In a period, each area counts at its own lowest percent in the hours that the period touches, and every
rule for that period uses those figures. Each hour goes by its own date, and a period that ends at 17:00
doesn't touch the hour that starts then.

**This errs on the safe side, and more so in long periods.** More may really be saved than is printed, so
more people may go off than had to, and a period may be called short when it isn't. An area that's at 0
for one minute of a period counts for nothing in all of it.

## The wait for the switches
Crews have to drive round and close the switches. If a town gives `restore_minutes`, every area that's off
in a period stays off for that long after it ends, and the period says until when:

    2027-01-08 10:00 to 12:00  700 kW ordered, 1,000 kW saved, met
      Open feeders: Ash
      Areas off:    Ash
      Back on:      2027-01-08 12:30

- The wait is time off, with the evening's weight if it falls in the evening. It counts in full in
  choosing the next turn, even if that period starts during it. It saves nothing towards any order.
- **An area's minimum time on starts when its wait ends.** So periods that are spaced by just that minimum
  may now be short. Only an area whose minimum is 0 can go off again while it waits, and it then saves its
  load as any other does.
- If a later period that starts at or before the `Back on:` time puts some of those areas off again, the
  line lists them, even if that's all of them: `Back on:      2027-01-08 12:30, except Ash`.
- Meters are released at once, so a limit has no wait. An area that's waiting may be limited, and the
  minutes that overlap count as off.
- Nothing is added to the history, so give it the times at which power really came back.
- A new rota can start during a wait. An outage in the history that starts before the first period may
  end up to `restore_minutes` after that period starts, and counts just like a wait in the rota.
- A town is refused if a period's end plus the wait is later than 9999-12-31 23:59.

## How turns are chosen
An area's **burden** is its time off, with evenings weighted. Time under a limit counts in part: if
meters take a quarter off the load in that hour, it counts as a quarter of an outage. Its **recent**
burden covers the recent days, and its **whole** burden all its history and the rota so far. The recent
burden decides which of two is lighter, and only if those are equal does the whole burden. In each period:

1. If meters can meet the order, the areas with the lightest burden are limited until they do.
2. Otherwise every meter limits, and feeders are picked, lightest burden first. A feeder's recent and
   whole burdens are means for the areas that it would put off, weighted by the kilowatts that each
   would add. It's passed over if it feeds a protected site or an area that's owed time on, or if the
   feeders below it could meet the rest of the order without it.
3. If the last pick saves more than was needed, earlier picks are let off, latest first.
4. If there's still enough to spare, a trunk's own areas are let off and its branches are opened
   instead, heaviest burden first.
5. An **end feeder** is one with no areas on any feeders below it. Each that's open, heaviest burden
   first, is let off if it's no longer needed. Otherwise it hands its turn to a lighter end feeder that's
   on, is free to go off and would meet the order in its place, if there is one. The lightest such feeder
   takes it, whatever its load. Steps 4 and 5 are repeated until nothing changes.

An area's **share** is its part of the town's whole burden, over all the history and this rota.

## As a library
In your own project, run `stet add DIR town/fair_turns`, where DIR is this folder.
```stet
import json
import town/fair_turns { Request }

pub fn total_shortfall_kw(town_json: [u8]) -> Int {
  town = json.decode_strict<Request>(town_json).to_town()
  fair_turns.plan(town).sheddings.sum(shedding => shedding.shortfall_kw)
}
```
A `Request` can be built in code too. `to_town` fails with a `Problem`, `plan` never fails, `shares`
gives each area's share, and `text` writes what the command prints. The library does no input or output.

## What's proved, and what's tested
The proofs begin at a `Request` and end at a `Rota` and its shares. Reading the file and printing are
outside them. They take Stet's standard library on trust, and suppose that memory doesn't run out.

**Proved** of every request that `to_town` accepts:
- The town has just the feeders, protected sites, areas, history, periods and wait that were given. Each
  feeder keeps its parent, each site and area its feeder, each area its load, profile and minimum time
  on, and each entry of the history its area and times.
- Each area's saving from meters is rounded down to whole kilowatts.
- The rules below on protected sites and time on hold for the tree just as the request names it
  (src/proved.stet).

**Proved** of `plan`, for every town:
- It returns a rota. It never panics or runs forever.
- No switch is opened above a protected site.
- An area is listed as off in a period exactly when that period opens a switch above it. One that's only
  waiting from an earlier period isn't listed as off, though it has no power.
- The kilowatts saved count each area once: its load if it's off, or what its meters save if it's
  limited. The shortfall is exactly what that leaves of the order.
- In every minute of a period, the areas that are off or limited save at least those kilowatts, at that
  hour's own percents.
- A period is short only if every meter is in use, and any area with more to give is on a feeder that
  also feeds a protected site or an area that's owed time on. Other turns in earlier periods might still
  have avoided the shortfall.
- No area goes off before it has had its minimum time on, after any outage in the history or the rota.
  In the rota, that time starts when the wait ends. An area whose minimum is 0 may go off again before
  its power is back.
- No switch is opened if meters alone would do, or while an area that's on has meters left to use.
- No open switch is above another, and each is needed: closing it would miss the order or add to the
  shortfall, even if every feeder below it were opened instead.
- An area is limited only if its meters save something. If no switch is opened, the order would be
  missed without it. An order of 0 kW switches off and limits nobody.
- No area is limited if the meters of areas with lighter burdens could meet the order.
- No end feeder is opened while a lighter one that isn't switched off in that period could meet the order
  in its place, unless that one feeds a protected site or an area that's owed time on.
- An area's burden counts each minute of its history and the rota once, waits included. Evenings are
  weighted, and a limit counts for the part of the load that it saves in that hour, rounded down to 0.01%.
- An area's time off and time limited also count each minute once. A minute that's both counts as off.
- `shares` gives each area's part of the whole burden, to the nearest 0.01%.

The rules on shortfalls, meters, end feeders and what's needed go by cautious figures: each area at its
lowest percent in the period, rounded down to whole kilowatts. Meters that save nothing by those figures
aren't used. So a period can open a switch, or be called short, where the real savings would have met the
order.

**Checked at run time,** whenever a `Town` is built: every feeder that it refers to exists, and its periods
are in order, come after all its history but the waits, and leave room for the wait before the calendar
ends. If an area has a profile, its meters agree with its load and its stated saving. That `to_town`
refuses a request which would fail these checks is only tested.

**Only tested:**
- Whose turn it is beyond that one rule on end feeders, how ties are broken, and which meters are let
  off. **It isn't proved that outages are shared fairly.** The rule doesn't compare trunks, or one feeder
  with several lighter ones that could meet the order together, and no proof limits the overshoot. On
  generated towns, src/model.tests compares rotas and shares with a slow model of the five steps in "How
  turns are chosen".
- That step 5 changes nothing in a town whose feeders are all fed from the grid.
- That equal areas, each fed straight from the grid, take equal turns when orders are far apart
  (src/ties.tests), and that whole burdens change nothing if nothing is older than the recent days.
- That a rota can be cut between any two periods, and its first part given back as history, with no
  change to the remaining periods or the shares.
- That the days which the proofs take as the weekend are the calendar's Saturdays and Sundays.
- That a profile which is always at 100 percent changes nothing that's printed, and nor does a wait of 0.
- That a sound request is accepted, that names which differ only in spaces or invisible characters are
  refused, which names are quoted, and that each refusal gives the right reason.
- Reading the JSON and its times, and printing, including the columns, and that every area which a
  `Back on:` line covers has power at that time. test/city.py checks a large printed rota and its shares
  against the input, with and without profiles, and with a wait.
- Calling the library from another project, which test/library.sh does with the example above.
