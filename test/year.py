#!/usr/bin/env python3
"""Runs a whole year through $PROGRAM at several thread counts, and checks it against plain sums.

    year.py [HOUSEHOLDS]

It writes cables.csv, demand.csv and sites.csv in the current folder. The demand takes about
140 KB for each household.
"""
import csv
import datetime
import os
import random
import subprocess
import sys
import time

HOUSEHOLDS = int(sys.argv[1]) if len(sys.argv) > 1 else 1000
QUARTERS = 365 * 96
ALLOWED_DROP = 400 * 400 * 6 * 1_000_000 // 100
rng = random.Random(1)


def time_of(quarter):
    start = datetime.datetime(2026, 1, 1) + datetime.timedelta(minutes=15 * quarter)
    return start.isoformat() + "Z"


# A cable for each household, and a substation for every 100. Parents come before their children.
parents = [None if c % 100 == 0 else c - rng.randint(1, min(c % 100, 8)) for c in range(HOUSEHOLDS)]
microohms = [rng.randint(500, 9000) for _ in parents]
homes = rng.sample(range(HOUSEHOLDS), HOUSEHOLDS)

# The year is drawn from a few patterns, so that Python can sum them all. Each of the heavier ones
# comes just once, so a quarter hour that the program skipped is likely to be missed in a peak.
patterns = [
    [rng.randint(-3000, 0) if rng.random() < 0.05 else int(rng.expovariate(1 / mean)) for _ in homes]
    for mean in [400] * 100 + [900] * 100
]
year = [rng.randrange(100) for _ in range(QUARTERS)]
for pattern, quarter in enumerate([0, QUARTERS - 1] + rng.sample(range(1, QUARTERS - 1), 98), 100):
    year[quarter] = pattern


def loads_and_drops(placed):
    loads, drops = [0] * len(parents), []
    for cable, watts in placed:
        loads[cable] += watts
    for cable in reversed(range(len(parents))):
        if parents[cable] is not None:
            loads[parents[cable]] += loads[cable]
    for cable, parent in enumerate(parents):
        drops.append((0 if parent is None else drops[parent]) + loads[cable] * microohms[cable])
    return loads, drops


loads, drops = zip(*(loads_and_drops(zip(homes, pattern)) for pattern in patterns))
first_quarter = [year.index(pattern) for pattern in range(len(patterns))]
peaks = [max(zip(values, first_quarter), key=lambda p: (p[0], -p[1])) for values in zip(*loads)]
deepest = [max(zip(values, first_quarter), key=lambda p: (p[0], -p[1])) for values in zip(*drops)]
peak_drops = [drop for drop, _ in deepest]
limits = [peak + rng.randint(40_000, 400_000) for peak, _ in peaks]
sites = [
    (f"s{i}", rng.randrange(HOUSEHOLDS), rng.choice([7400, 11000, 22000, 50000]), rng.randrange(9))
    for i in range(min(HOUSEHOLDS // 5, 500))
]


def write_cables():
    with open("cables.csv", "w") as out:
        out.write("cable,parent,limit_w,milliohms\n")
        for cable, parent in enumerate(parents):
            above = "" if parent is None else f"c{parent}"
            out.write(f"c{cable},{above},{limits[cable]},{microohms[cable] / 1000:.3f}\n")


write_cables()
with open("sites.csv", "w") as out:
    out.write("site,cable,watts,priority\n")
    out.writelines(f"{name},c{cable},{watts},{priority}\n" for name, cable, watts, priority in sites)
with open("demand.csv", "w") as out:
    out.write("time," + ",".join(f"c{home}" for home in homes) + "\n")
    texts = [",".join(map(str, pattern)) for pattern in patterns]
    out.writelines(f"{time_of(quarter)},{texts[pattern]}\n" for quarter, pattern in enumerate(year))


def run(*options):
    """Returns standard output and error, which have to be the same at every thread count."""
    outputs = set()
    for threads in ["1", "2", "3", "4", "7", "16"]:
        command = [os.environ["PROGRAM"], "cables.csv", "demand.csv", "sites.csv", "--threads", threads]
        started = time.monotonic()
        done = subprocess.run(
            command + list(options), env={**os.environ, "STET_CORES": threads}, capture_output=True, text=True
        )
        assert done.returncode == 0 and f"{QUARTERS} quarter hours" in done.stderr.replace(",", ""), done.stderr
        print(f"--threads {threads}: {time.monotonic() - started:.2f} s")
        outputs.add((done.stdout, done.stderr))
    assert len(outputs) == 1, "the thread count changed the output"
    return outputs.pop()


def report(*options):
    stdout, _ = run(*options)
    return list(csv.DictReader(stdout.splitlines()))


def broken(chargers):
    added_loads, added_drops = loads_and_drops(chargers)
    return {
        (f"c{cable}", kind)
        for cable, limit in enumerate(limits)
        for kind, is_broken in [
            ("load", peaks[cable][0] + added_loads[cable] > limit),
            ("voltage", peak_drops[cable] + added_drops[cable] > ALLOWED_DROP),
        ]
        if is_broken
    }


def check_spare(row, chargers, cable):
    spare = int(row["spare_w"])
    assert not broken(chargers + [(cable, spare)]), row
    assert (row["limiting_cable"], row["limit"]) in broken(chargers + [(cable, spare + 1)]), row
    _, quarter = (peaks if row["limit"] == "load" else deepest)[int(row["limiting_cable"][1:])]
    assert row["limit_time"] == time_of(quarter), row


rows, accepted = report(), []
assert len(rows) == len(sites)
for row, (name, cable, watts, _) in zip(rows, sorted(sites, key=lambda site: site[3])):
    spare = int(row["spare_w"])
    assert row["site"] == name, row
    check_spare(row, accepted, cable)
    assert row["decision"] == ("accepted" if watts <= spare else "refused"), row
    if watts <= spare:
        accepted.append((cable, watts))
assert 0 < len(accepted) < len(sites) and {row["limit"] for row in rows} == {"load", "voltage"}

rows = report("--by-cable")
found = {row["cable"]: (int(row["peak_w"]), row["peak_time"]) for row in rows}
assert found == {f"c{cable}": (peak, time_of(quarter)) for cable, (peak, quarter) in enumerate(peaks)}
chargers, _ = loads_and_drops(accepted)
for row in rows:
    cable = int(row["cable"][1:])
    assert (int(row["limit_w"]), int(row["chargers_w"])) == (limits[cable], chargers[cable]), row
for row in rng.sample(rows, min(len(rows), 500)):
    check_spare(row, accepted, int(row["cable"][1:]))

# Some cables are now a watt short of their peaks, which stops only the sites beneath them.
overloaded = rng.sample(range(HOUSEHOLDS), HOUSEHOLDS // 30)
for cable in overloaded:
    limits[cable] = peaks[cable][0] - 1
write_cables()
already_broken = broken([])

rows, accepted, stopped = report("--plan-around"), [], 0
assert len(rows) == len(sites)
for row, (_, cable, watts, _) in zip(rows, sorted(sites, key=lambda site: site[3])):
    spare, named = int(row["spare_w"]), (row["limiting_cable"], row["limit"])
    on_path, _ = loads_and_drops([(cable, 1)])
    stopping = {(f"c{above}", "load"): time_of(peaks[above][1]) for above in overloaded if on_path[above]}
    if stopping:
        assert spare == 0 and stopping.get(named) == row["limit_time"], row
        stopped += 1
    else:
        assert broken(accepted + [(cable, spare)]) == already_broken, row
        assert named in broken(accepted + [(cable, spare + 1)]) - already_broken, row
    assert row["decision"] == ("accepted" if watts <= spare else "refused"), row
    if watts <= spare:
        accepted.append((cable, watts))
assert accepted and stopped

# The same year is now written in British time, and most sites have hours of their own.
SUMMER = range(87 * 96 + 4, 297 * 96 + 4)


def clock(slot):
    return f"{slot // 4:02}:{slot % 4 * 15:02}"


def written_time(quarter):
    return time_of(quarter + 4).replace("Z", "+01:00") if quarter in SUMMER else time_of(quarter)


def random_hours():
    ranges = [(rng.randrange(96), rng.randint(1, 12)) for _ in range(rng.choice([0] + [1, 2] * 9))]
    text = " ".join(f"{clock(start)}-{clock((start + size) % 96)}" for start, size in ranges)
    return text, {(start + step) % 96 for start, size in ranges for step in range(size)} or set(range(96))


hours = {name: random_hours() for name, *_ in sites}
with open("sites.csv", "w") as out:
    out.write("site,cable,watts,priority,hours\n")
    out.writelines(f"{name},c{cable},{watts},{priority},{hours[name][0]}\n" for name, cable, watts, priority in sites)
with open("demand.csv", "w") as out:
    out.write("time," + ",".join(f"c{home}" for home in homes) + "\n")
    out.writelines(f"{written_time(quarter)},{texts[pattern]}\n" for quarter, pattern in enumerate(year))

# For each time of day: when each pattern first comes, the households' peaks, and the chargers that are on.
firsts = [{} for _ in range(96)]
for quarter, pattern in enumerate(year):
    firsts[(quarter + 4 * (quarter in SUMMER)) % 96].setdefault(pattern, quarter)
KINDS = {"load": (loads, limits), "voltage": (drops, [ALLOWED_DROP] * HOUSEHOLDS)}
greatest = {
    kind: [list(map(max, zip(*(values[pattern] for pattern in first)))) for first in firsts]
    for kind, (values, _) in KINDS.items()
}
added = {kind: [[0] * HOUSEHOLDS for _ in range(96)] for kind in KINDS}


def effects_of_a_watt(cable):
    pairs = zip(KINDS, loads_and_drops([(cable, 1)]))
    return [(kind, other, effect) for kind, effects in pairs for other, effect in enumerate(effects) if effect]


def check_spare_within(row, cable, slots):
    def room(kind, other):
        return KINDS[kind][1][other] - max(greatest[kind][slot][other] + added[kind][slot][other] for slot in slots)

    rooms = {(kind, other): room(kind, other) // effect for kind, other, effect in effects_of_a_watt(cable)}
    kind, other, least = row["limit"], int(row["limiting_cable"][1:]), min(rooms.values())
    assert int(row["spare_w"]) == max(least, 0), row
    assert rooms[kind, other] == least or rooms[kind, other] < 0, row
    _, quarter = min(
        (-KINDS[kind][0][pattern][other] - added[kind][slot][other], quarter)
        for slot in slots
        for pattern, quarter in firsts[slot].items()
    )
    assert row["limit_time"] == time_of(quarter), row


rows, beneath_overloads = report("--plan-around"), 0
assert len(rows) == len(sites)
for row, (name, cable, watts, _) in zip(rows, sorted(sites, key=lambda site: site[3])):
    text, slots = hours[name]
    check_spare_within(row, cable, slots)
    fits = watts <= int(row["spare_w"])
    assert (row["site"], row["hours"], row["decision"]) == (name, text, "accepted" if fits else "refused"), row
    if fits:
        for kind, other, effect in effects_of_a_watt(cable):
            beneath_overloads += kind == "load" and other in overloaded
            for slot in slots:
                added[kind][slot][other] += watts * effect
assert beneath_overloads and {row["decision"] for row in rows} == {"accepted", "refused"}

night = [94, 95, *range(24)]
rows = report("--plan-around", "--by-cable", "--hours", "23:30-06:00")
for row in rng.sample(rows, min(len(rows), 500)):
    cable = int(row["cable"][1:])
    assert int(row["peak_w"]) == max(greatest["load"][slot][cable] for slot in night), row
    assert int(row["chargers_w"]) == max(added["load"][slot][cable] for slot in night), row
    check_spare_within(row, cable, night)

# The same sites now ask for three times as much, and most would settle for less.
minimums = {name: rng.choice(["", 1, 3700, 7400]) for name, *_ in sites}
sites = [(name, cable, 3 * watts, priority) for name, cable, watts, priority in sites]
with open("sites.csv", "w") as out:
    out.write("site,cable,watts,priority,hours,min_watts\n")
    for name, cable, watts, priority in sites:
        out.write(f"{name},c{cable},{watts},{priority},{hours[name][0]},{minimums[name]}\n")

added = {kind: [[0] * HOUSEHOLDS for _ in range(96)] for kind in KINDS}
rows = report("--plan-around")
assert len(rows) == len(sites)
for row, (name, cable, watts, _) in zip(rows, sorted(sites, key=lambda site: site[3])):
    spare, least, slots = int(row["spare_w"]), minimums[name], hours[name][1]
    check_spare_within(row, cable, slots)
    if watts <= spare:
        decision, granted = "accepted", watts
    elif least and least <= spare:
        decision, granted = "reduced", max(least, *range(0, spare + 1, 1000))
    else:
        decision, granted = "refused", 0
    assert (row["site"], row["decision"], int(row["granted_w"])) == (name, decision, granted), row
    for kind, other, effect in effects_of_a_watt(cable):
        for slot in slots:
            added[kind][slot][other] += granted * effect
assert {row["decision"] for row in rows} == {"accepted", "reduced", "refused"}

# A single row that isn't in UTC stops that warning, whichever thread reads it.
for stray in [None, 0, rng.randrange(QUARTERS), QUARTERS - 1]:
    with open("demand.csv", "w") as out:
        out.write("time,c0\n")
        for quarter in range(QUARTERS):
            written = time_of(quarter + 4).replace("Z", "+01:00") if quarter == stray else time_of(quarter)
            out.write(f"{written},0\n")
    _, stderr = run()
    assert stderr.count("all in UTC") == (stray is None), (stray, stderr)
