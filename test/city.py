#!/usr/bin/env python3
# Plans a month for a city of 5,000 areas with a year of history, and checks the printed rota and
# shares against the input. This covers reading and printing too, which the proofs leave out.
# With --profiles, most areas have a load profile, and some were under a limit for years.
# With --wait, the switches take so long to close that each outage outlasts the next period.
import json
import os
import random
import re
import subprocess
import sys
from collections import defaultdict
from datetime import datetime, timedelta

MIN_ON_HOURS = 4
WAIT_HOURS = 3 if "--wait" in sys.argv else 0
FIRST_DAY = datetime(2027, 1, 7)
WEEK_HOURS = 7 * 24
rng = random.Random(1)


def time_at(hour):
    return (FIRST_DAY + timedelta(hours=hour)).strftime("%Y-%m-%d %H:%M")


def duration(minutes):
    return f"{minutes // 60:02}:{minutes % 60:02}"


def nearest(amount, divisor):
    return (2 * amount + divisor) // (2 * divisor)


def percent_at(area, hour):
    if "profile" not in area:
        return 100
    is_weekend = (FIRST_DAY.weekday() + hour // 24) % 7 >= 5
    return profiles[area["profile"]]["weekend" if is_weekend else "weekday"][hour % 24]


def load_kw(area, percent):
    return area["load_kw"] * percent // 100


def meter_kw(area, percent):
    saved_watts = max(1500 * percent // 100 - 650, 0)
    return area["meters"]["households"] * saved_watts // 1000 if "meters" in area else 0


parents = {"Intake": None}
areas = []
for n in range(5000):
    parents[f"S{n // 20}"] = "Intake"
    parents[f"F{n}"] = f"S{n // 20}" if n % 20 < 12 else f"F{n - 1 - rng.randrange(3)}"
    area = {"name": f"A{n}", "feeder": f"F{n}", "load_kw": rng.randrange(50, 3000)}
    if n % 4 == 0:
        area["meters"] = {"households": area["load_kw"] // 3, "usual_watts": 1500, "limit_watts": 650}
    areas.append(area)

history, back_on = [], {}
hours_off, hours_limited = defaultdict(list), defaultdict(list)
for area in areas:
    for end in sorted(rng.sample(range(0, -365 * 24, -2), 40)):
        history.append({"area": area["name"], "start": time_at(end - 2), "end": time_at(end)})
        back_on[area["name"]] = end
        hours_off[area["name"]] += [end - 2, end - 1]

profiles, weeks_limited = {}, defaultdict(int)
if "--profiles" in sys.argv:
    for n in range(500):
        profiles[f"P{n}"] = {
            "weekday": [rng.randrange(30, 101) for _ in range(24)],
            "weekend": [rng.randrange(101) for _ in range(24)],
        }
    for area in rng.sample(areas, 4500):
        area["profile"] = f"P{rng.randrange(500)}"
        if "meters" in area:
            weeks = weeks_limited[area["name"]] = rng.randrange(100, 50_000)
            end = -rng.randrange(366 * 24, 400 * 24)
            span = {"start": time_at(end - weeks * WEEK_HOURS), "end": time_at(end)}
            history.append({"area": area["name"], "supply": "limited", **span})

protected = rng.sample(sorted(parents), 100)
total_kw = sum(area["load_kw"] for area in areas)
orders = [rng.randrange(total_kw // 2) for _ in range(31 * 12)]
city = {
    "min_on_minutes": MIN_ON_HOURS * 60,
    "feeders": [{"name": name, "fed_from": parent} for name, parent in parents.items()],
    "areas": areas,
    "protected_sites": [{"name": "Clinic", "feeder": feeder} for feeder in protected],
    "history": history,
    "periods": [
        {"start": time_at(2 * n), "end": time_at(2 * n + 2), "reduction_kw": order}
        for n, order in enumerate(orders)
    ],
}
if profiles:
    city["profiles"] = [{"name": name, **days} for name, days in profiles.items()]
if WAIT_HOURS:
    city["restore_minutes"] = WAIT_HOURS * 60

run = subprocess.run([os.environ["PROGRAM"]], input=json.dumps(city), capture_output=True, text=True)
assert run.returncode == 1, run.stderr  # Some of the orders are too large to meet.
*blocks, shares = run.stdout.split("\n\n")
assert len(blocks) == len(orders)

paths = {None: set()}
for name, parent in parents.items():
    paths[name] = paths[parent] | {name}

for n, block in enumerate(blocks):
    heading, *lines = block.split("\n")
    lists = {line[:15].strip(): set(line[16:].split(", ")) for line in lines}
    limited, opened, off = (
        lists.get(label, set()) for label in ("Limit meters:", "Open feeders:", "Areas off:")
    )
    assert all(paths[feeder].isdisjoint(opened) for feeder in protected), heading
    assert off == {a["name"] for a in areas if not paths[a["feeder"]].isdisjoint(opened)}, heading

    outage_end = 2 * n + 2 + WAIT_HOURS
    assert lists.get("Back on:") == ({time_at(outage_end)} if off and WAIT_HOURS else None), heading

    saved_kw = 0
    for area in areas:
        percent = min(percent_at(area, 2 * n), percent_at(area, 2 * n + 1))
        if area["name"] in off:
            saved_kw += load_kw(area, percent)
            assert 2 * n - back_on[area["name"]] >= MIN_ON_HOURS, heading
            back_on[area["name"]] = outage_end
            hours_off[area["name"]] += range(2 * n, outage_end)
        elif area["name"] in limited:
            assert meter_kw(area, percent) > 0, heading
            saved_kw += meter_kw(area, percent)
            hours_limited[area["name"]] += range(max(2 * n, back_on[area["name"]]), 2 * n + 2)

    outcome = "met" if saved_kw >= orders[n] else f"SHORT by {orders[n] - saved_kw:,} kW"
    figures = re.escape(f"{orders[n]:,} kW ordered, {saved_kw:,} kW saved, {outcome}")
    assert re.fullmatch(f"{time_at(2 * n)} to ..:00  {figures}", heading), heading


def weighted_minutes(hours):
    return sum(120 if 17 <= hour % 24 < 21 else 60 for hour in hours)


# In ten-thousandths of a minute, since a limit is credited to 0.01% of the area's load.
def limit_burden(area, hours):
    total = 0
    for hour in hours:
        percent = percent_at(area, hour)
        if saved_kw := meter_kw(area, percent):
            total += weighted_minutes([hour]) * (saved_kw * 10_000 // load_kw(area, percent))
    return total


burdens = {
    area["name"]: weighted_minutes(hours_off[area["name"]]) * 10_000
    + limit_burden(area, hours_limited[area["name"]])
    + limit_burden(area, range(WEEK_HOURS)) * weeks_limited[area["name"]]
    for area in areas
}
whole_burden = sum(burdens.values())
_title, columns, *rows = shares.splitlines()
assert columns.split() == ["Area", "Off", "Limited", "Burden", "Share"]
assert len(rows) == len(areas)
for row, name in zip(rows, sorted(burdens)):
    share = nearest(burdens[name] * 10_000, whole_burden)
    assert row.split() == [
        name,
        duration(len(hours_off[name]) * 60),
        duration((len(hours_limited[name]) + weeks_limited[name] * WEEK_HOURS) * 60),
        duration(nearest(burdens[name], 10_000)),
        f"{share // 100}.{share % 100:02}%",
    ], row
