#!/usr/bin/env python3
"""Runs the built program on a day far busier than a real one, and checks what it prints."""
import json
import os
import random
import re
import subprocess

PULSES, STANDBY, SYSTEMS, VISITS, CLEARANCE = 2000, 1050, 12, 40, 120
WAITS = [(3, 5), (6, 20), (9, 60)]
LIMITS = [(600, 25), (3600, 120)]


def clock(seconds):
    return f"{seconds // 3600}:{seconds // 60 % 60:02}:{seconds % 60:02}"


def seconds(text):
    hours, minutes, rest = map(int, text.split(":"))
    return hours * 3600 + minutes * 60 + rest


rng = random.Random(1)
systems = [f"s{i}" for i in range(SYSTEMS)]
loads = {
    f"p{i}": {system: rng.randint(1, 9) for system in rng.sample(systems, 3 if i < PULSES else 1)}
    for i in range(PULSES + STANDBY)
}
pulses = [{"name": name, "length": f"{rng.randint(1, 9)}s", "loads": loads[name]} for name in loads]
for pulse in pulses[-50:]:
    pulse["length"] = "1h"  # too long for any gap
visits = [(start, start + 300) for start in rng.sample(range(86400), VISITS)]
late_visits = [(start, start + 300) for start in rng.sample(range(86400, 2 * 86400), VISITS)]
visits += late_visits
day = {
    "shift": {"start": "00:00", "end": "24:00"},
    "clearance": f"{CLEARANCE}s",
    "systems": [
        {
            "name": system,
            "recovery": [{"up_to": up_to, "wait": f"{wait}s"} for up_to, wait in WAITS],
            "limits": [{"window": f"{window}s", "max_load": most} for window, most in LIMITS],
        }
        for system in systems
    ],
    "visits": [{"name": "visit", "start": clock(a), "end": clock(b)} for a, b in visits],
    "pulses": pulses[:PULSES],
    "standby": pulses[PULSES:],
}


def report(day):
    """Returns the lines under each block's first, by that line's title, and split into cells."""
    text = subprocess.check_output(os.environ["PROGRAM"], input=json.dumps(day), text=True)
    blocks = [[re.split("  +", line) for line in block.splitlines()] for block in text.split("\n\n")]
    return {block[0][0]: block[1:] for block in blocks}


def timetable(printed):
    """Returns each printed row's start, end, list and pulse."""
    rows = printed["In the shift"][1:] + printed["Only with overtime"][1:]
    return [(seconds(row[0]), seconds(row[1]), row[2], row[3]) for row in rows]


printed = report(day)
rows = timetable(printed)
main = [row for row in rows if row[2] == "main"]
assert [row[3] for row in main] == list(loads)[:PULSES], "the main list isn't whole and in order"
assert len(rows) > len(main), "no standby pulse was placed"
assert main == timetable(report({**day, "standby": []})), "a standby pulse moved a main one"
assert all(a[1] <= b[0] for a, b in zip(rows, rows[1:])), "two pulses overlap"
for start, end, _, name in rows:
    assert all(end <= a or start >= b + CLEARANCE for a, b in visits), f"{name} meets a visit"

for system in systems:
    uses = [(start, end, loads[name][system]) for start, end, _, name in rows if system in loads[name]]
    for (_, end, load), (start, _, _) in zip(uses, uses[1:]):
        assert start >= end + next(wait for up_to, wait in WAITS if load <= up_to), "too soon"
    for window, most in LIMITS:
        for now, _, _ in uses:
            assert sum(load for start, end, load in uses if start <= now < end + window) <= most

in_shift = rows[: len(printed["In the shift"]) - 1]
assert in_shift == [row for row in rows if row[1] <= 86400], "a pulse is in the wrong section"
placed = [row[3] for row in in_shift if row[2] == "standby"]
left_out = [name for [name] in printed["Standby pulses with no room"]]
assert sorted(placed + left_out) == sorted(list(loads)[PULSES:]), "a standby pulse is lost or repeated"
listed = [(seconds(a), seconds(b)) for a, b, _ in printed["Visits outside the shift (check their hours)"][1:]]
assert listed == sorted(late_visits), "the wrong visits are listed"
assert printed["Shift ends:"] == [
    ["Main pulses:", f"{len(in_shift) - len(placed)} of {PULSES} fit"],
    ["Standby pulses:", f"{len(placed)} of {STANDBY} fit"],
], "the counts don't match the sections"


def plan_again(log):
    """Returns the report just after these rows were fired, and what each of them broke."""
    fired = [
        {"name": name, "start": clock(start), "length": f"{end - start}s", "loads": loads[name]}
        for start, end, _, name in log
    ]
    again = report({**day, "now": clock(log[-1][1]), "fired": rng.sample(fired, len(fired))})
    shown = again["Already fired"][1:]
    assert [(seconds(a), seconds(b), on, name) for a, b, on, name, _ in shown] == log, "the log is wrong"
    return again, [row[4] for row in shown]


morning = [row for row in rows if row[1] <= 43200]
again, broke = plan_again(morning)
assert set(broke) == {"-"}, "a pulse that was fired on time broke a limit"
assert [row for row in morning + timetable(again) if row[2] == "main"] == main, "keeping to the plan changed it"

# The same pulses are fired ten seconds apart, whatever the limits say.
rushed = [(10 * i, 10 * i + end - start, on, name) for i, (start, end, on, name) in enumerate(morning)]
again, broke = plan_again(rushed)
planned = timetable(again)
assert planned[0][0] >= rushed[-1][1], "a pulse is planned before now"
earlier = {system: [] for system in systems}
for (start, end, _, name), shown in zip(rushed + planned, broke + ["-"] * len(planned)):
    broken = []
    for system in [system for system in systems if system in loads[name]]:
        load = loads[name][system]
        if any(start < ended + wait for ended, wait, _ in earlier[system]):
            broken.append(f"{system}: recovery")
        for (window, most), text in zip(LIMITS, ["10m", "1h"]):
            if load + sum(other for ended, _, other in earlier[system] if start < ended + window) > most:
                broken.append(f"{system}: limit of {most} in {text}")
        earlier[system].append((end, next(wait for up_to, wait in WAITS if load <= up_to), load))
    for a, b in visits:
        if a < end and start < b + CLEARANCE:
            broken.append(f"visit: hall access until {clock(b):0>8}, then 2m clearance")
    assert shown == ("; ".join(broken) or "-"), f"{name} breaks {broken}"

# With a turnaround of 5s, the rushed morning's pauses of 1s to 9s fall on both sides of it.
TURNAROUND = 5
day["turnaround"] = f"{TURNAROUND}s"
day["standby"] = pulses[PULSES:] * 2  # The morning used up all the short ones.
again, also_broke = plan_again(rushed)
for before, (start, _, _, name), others, shown in zip([None] + rushed, rushed, broke, also_broke):
    broken = ["turnaround"] if before and start < before[1] + TURNAROUND else []
    broken += [] if others == "-" else [others]
    assert shown == ("; ".join(broken) or "-"), f"{name} breaks {broken}"

planned = timetable(again)
main = [row for row in planned if row[2] == "main"]
assert all(a[1] + TURNAROUND <= b[0] for a, b in zip(rushed[-1:] + planned, planned)), "a turnaround is cut short"
assert len(planned) > len(main), "no standby pulse was placed"
day["standby"] = pulses[PULSES:]
assert main == timetable(plan_again(rushed)[0]), "a standby pulse's turnaround moved a main one"

# The morning is logged with no loads, after the same morning yesterday, which is still in a window.
DAY = 86400
day["shift"] = {"start": "24:00", "end": "48:00"}
day["visits"] = []
for system in day["systems"]:
    system["limits"].append({"window": "48h", "max_load": 10**6})
fired = [
    {"name": name, "start": clock(start + offset), "length": f"{end - start}s", "loads": {} if offset else loads[name]}
    for offset in (0, DAY)
    for start, end, _, name in morning
]
again = report({**day, "now": "36:00", "fired": rng.sample(fired, len(fired))})
lists = [row[2] for row in again["Already fired"][1:]]
assert lists == ["extra"] * len(morning) + [row[2] for row in morning], "yesterday crossed a pulse off"
assert again["Logged with under half the listed load (check their loads)"][1:] == [
    [clock(start + DAY), name, system, "0", str(loads[name][system])]
    for start, _, _, name in morning
    for system in systems
    if system in loads[name]
], "the forgotten loads are wrong"
