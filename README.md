# Fair Turns at Load Shedding

A library, with a small command, that chooses which feeders a town switches off to meet each ordered
reduction. It counts first what meters can save by limiting households, and then opens the feeders
whose areas have had the least lately. It prints the rota and each area's accumulated share.

    stet build
    tmp/main examples/town.json

Part of what that prints (all of it is in [examples/town.txt](examples/town.txt)):

    2027-01-07 10:00 to 12:00  1,400 kW ordered, 1,500 kW saved, met
      Limit meters: Old Town, Thembalethu
      Open feeders: South 2
      Areas off:    Sawmills

    2027-01-07 18:00 to 20:00  1,500 kW ordered, 500 kW saved, SHORT by 1,000 kW
      Limit meters: Old Town, Thembalethu

    Area           Off  Limited  Burden   Share
    Bergsig      04:00    00:00   07:00  32.06%
    Thembalethu  02:00    06:00   05:40  25.95%

With no file it reads standard input. It exits with 0 if every reduction is met, 1 if the rota has a
shortfall, 2 if the input is refused, and 3 if the output was lost. A month for 5,000 areas with a
year of history takes about a second.

## What the town supplies
One JSON object, like [examples/town.json](examples/town.json). Times are local, as in
`2027-01-07 18:00`, and numbers are whole. A field in brackets may be left out.

| Field | Holds |
|-|-|
| `feeders` | `name`, [`fed_from`]. Each feeder has a switch at its head. Without `fed_from`, it's fed by the national grid. |
| `areas` | `name`, `feeder`, `load_kw`, [`meters`], [`min_on_minutes`]. The load is the area's own, **without** the feeders below it. |
| an area's `meters` | `households`, `usual_watts`, `limit_watts`: how many can be limited, what each draws, and what it's held to. |
| `protected_sites` | `name`, `feeder` |
| `history` | `area`, `start`, `end`, [`supply`: `off`, the default, or `limited`] |
| `periods` | `start`, `end`, `reduction_kw` |
| `min_on_minutes` | The time on between outages, for areas that don't give their own. |
| [`recent_days`] | How far back a burden counts when turns are chosen. It's 30 by default. |
| [`evening`] | [`start_hour`], [`end_hour`], [`percent`]. By default, 17 to 21 counts 200 percent. |

## How turns are chosen
An area's **burden** is its time off, with evenings weighted. Time under a limit counts in part: if
meters take a quarter off the load, it counts as a quarter of an outage. In each period:

1. If meters can meet the order, the areas with the lightest recent burden are limited until they do.
2. Otherwise every meter limits, and feeders are picked, lightest recent burden first. A feeder's
   burden is the mean for the areas that it would put off, weighted by the kilowatts that each would
   add. It's passed over if it feeds a protected site or an area that's owed time on, or if the
   feeders below it could meet the rest of the order without it.
3. If the last pick saves more than was needed, earlier picks are let off, latest first.

An area's **share** is its part of the town's whole burden, over all the history and this rota.

## As a library
```stet
import json
import ./request { Request }
import ./rota

pub fn total_shortfall_kw(town_json: [u8]) -> Int {
  town = json.decode_strict<Request>(town_json).to_town()
  rota.plan(town).sheddings.sum(shedding => shedding.shortfall_kw)
}
```
A `Request` can be built in code too. `to_town` fails with a `request.Problem`, `plan` never fails,
and `report.text` writes what the command prints. Only src/main.stet does any input or output.

## What's proved, and what's tested
**Proved** of every rota that `rota.plan` returns:
- No switch is opened above a protected site.
- An area is listed as off exactly when a switch above it is open.
- The kilowatts saved count each area once: its load if it's off, or what its meters save if it's
  limited. The shortfall is exactly what that leaves of the order.
- No area goes off before it has had its minimum time on, after any outage in the history or the rota.
- No switch is opened if meters alone would do, or while an area that's on has meters left to use.

It's also proved that meters' savings are rounded down, and that a minute gets the evening's weight
exactly when it's in the evening.

**Checked on every call:** a period is short only if nothing more may be shed in it. If that check
failed, the program would stop without printing a rota.

**Only tested:** adding up burdens and shares, whose turn it is, and that every open switch is needed,
mostly against a slow model on generated towns. So are reading the town's file and printing the rota,
for which test/city.py checks a large printed rota against its input.
