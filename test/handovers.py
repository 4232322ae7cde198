#!/usr/bin/env python3
# Plans a month for 5,000 equal areas, half of them below a trunk that's always picked and let off.
# So 2,500 turns are handed over in every other period, and all the areas should end level.
import json
import os
import subprocess
from datetime import datetime, timedelta

PERIODS = 31 * 12


def time_at(hour):
    return (datetime(2027, 1, 7) + timedelta(hours=hour)).strftime("%Y-%m-%d %H:%M")


equals = [(f"A{n}", "Trunk" if n % 2 else None, 100) for n in range(5000)]
rows = equals + [("Trunk", None, 1_000_000), ("Mill", None, 2_000_000)]
city = {
    "min_on_minutes": 0,
    "feeders": [{"name": name, "fed_from": parent} for name, parent, _ in rows],
    "areas": [{"name": name, "feeder": name, "load_kw": kw} for name, _, kw in rows],
    "protected_sites": [],
    "history": [],
    "periods": [
        {"start": time_at(2 * n), "end": time_at(2 * n + 2), "reduction_kw": 2_250_000}
        for n in range(PERIODS)
    ],
    "evening": {"percent": 100},
}

run = subprocess.run([os.environ["PROGRAM"]], input=json.dumps(city), capture_output=True, text=True)
assert run.returncode == 0, run.stderr
time_off = dict(line.split()[:2] for line in run.stdout.splitlines()[-len(rows) :])
assert time_off["Trunk"] == "00:00"
assert {time_off[name] for name, _, _ in equals} == {f"{PERIODS}:00"}
