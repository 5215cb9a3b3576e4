#!/usr/bin/env python3
"""Checks every cable's peaks against plain sums, under transformers of a real size and larger.

Most homes have a service cable of their own. The largest transformer has more homes than 16 bits
can number, and every reading is drawn afresh, so new peaks keep coming in all parts of each tree.
Each of the three parsers gets some of the rows.
"""
import csv
import datetime
import os
import random
import re
import subprocess

HOMES_BY_TRANSFORMER = [450, 1, 70_000, 1200]
QUARTERS = 37
rng = random.Random(1)


def time_of(quarter):
    start = datetime.datetime(2026, 1, 1) + datetime.timedelta(minutes=15 * quarter)
    return start.isoformat() + "Z"


# Parents come before their children. One home in ten is on a street's cable, with no service.
parents, homes = [], []
for count in HOMES_BY_TRANSFORMER:
    streets = [len(parents)]
    parents.append(None)
    for _ in range(count // 4):
        parents.append(rng.choice(streets[-200:]))
        streets.append(len(parents) - 1)
    for _ in range(count):
        street = rng.choice(streets)
        if rng.random() < 0.1:
            homes.append(street)
        else:
            homes.append(len(parents))
            parents.append(street)
rng.shuffle(homes)
microohms = [rng.randint(0, 90_000) for _ in parents]


def reading():
    """A few readings don't fit in 16 bits."""
    return rng.randint(-90_000, 90_000) if rng.random() < 0.002 else rng.randint(-2500, 3000)


demand = [[reading() for _ in homes] for _ in range(QUARTERS)]
demand[20] = [rng.choice([-1, 1]) * rng.randint(10_000, 20_000) for _ in homes]
QUOTED = {7, 30}


def loads_and_drops(row):
    loads, drops = [0] * len(parents), []
    for cable, watts in zip(homes, row):
        loads[cable] += watts
    for cable in reversed(range(len(parents))):
        if parents[cable] is not None:
            loads[parents[cable]] += loads[cable]
    for cable, parent in enumerate(parents):
        drops.append((0 if parent is None else drops[parent]) + loads[cable] * microohms[cable])
    return loads, drops


def volts(drop):
    """Watts times microohms at 400 V, to the nearest millivolt."""
    millivolts = (abs(drop) + 200_000) // 400_000
    return f"{'-' if drop < 0 and millivolts else ''}{millivolts // 1000}.{millivolts % 1000:03}"


loads, drops = (list(zip(*table)) for table in zip(*map(loads_and_drops, demand)))

# Exports are only printed when they break a limit, so each limit is at that edge or a watt short.
limits = [max(-min(values) - cable % 2, 0) for cable, values in enumerate(loads)]

with open("cables.csv", "w") as out:
    out.write("cable,parent,limit_w,milliohms\n")
    for cable, parent in enumerate(parents):
        above = "" if parent is None else f"c{parent}"
        out.write(f"c{cable},{above},{limits[cable]},{microohms[cable] / 1000:.3f}\n")
with open("sites.csv", "w") as out:
    out.write("site,cable,watts,priority\n")
with open("demand.csv", "w") as out:
    out.write('"time",' + ",".join(f"c{home}" for home in homes) + "\n")
    for quarter, row in enumerate(demand):
        quote = '"' if quarter in QUOTED else ""
        out.write(",".join(f"{quote}{cell}{quote}" for cell in [time_of(quarter)] + row) + "\n")

peaks = {
    f"c{cable}": (str(max(values)), time_of(values.index(max(values))), volts(max(drops[cable])))
    for cable, values in enumerate(loads)
}
exports = {
    f"c{cable}": time_of(values.index(min(values)))
    for cable, values in enumerate(loads)
    if -min(values) > limits[cable]
}

bare_ends = {f"c{cable}" for cable in set(range(len(parents))) - set(parents) - set(homes)}

for threads in ["1", "3"]:
    done = subprocess.run(
        [os.environ["PROGRAM"], "cables.csv", "demand.csv", "sites.csv", "--by-cable", "--threads", threads],
        env={**os.environ, "STET_CORES": threads},
        capture_output=True,
        text=True,
    )
    assert done.returncode == 0, done.stderr[-1000:]
    rows = list(csv.DictReader(done.stdout.splitlines()))
    assert sorted(row["cable"] for row in rows) == sorted(peaks)
    for row in rows:
        assert (row["peak_w"], row["peak_time"], row["peak_drop_v"]) == peaks[row["cable"]], row
    assert dict(re.findall(r'export limit of "(\w+)" at (\S+)', done.stderr)) == exports

    names = [f'"{row["cable"]}"' for row in rows if row["cable"] in bare_ends]
    listed = f"{len(names):,} end cables: {', '.join(names[:10])} and {len(names) - 10:,} more"
    assert done.stderr.startswith(f"chargers: warning: the demand has no column for {listed}\n")
