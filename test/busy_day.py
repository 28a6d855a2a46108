#!/usr/bin/env python3
"""Runs the built program on a day far busier than a real one, and checks what it prints.

Each stage is a function that's given the day, and changes only its own copy.
"""
import json
import os
import random
import re
import subprocess
from collections import namedtuple

DAY = 86400
PULSES, STANDBY, VISITS, CLEARANCE = 2000, 1050, 40, 120
SYSTEMS = [f"s{i}" for i in range(12)]
WAITS = [(3, 5), (6, 20), (9, 60)]  # each system's recovery table, as loads and seconds
LIMITS = [(600, "10m", 25), (3600, "1h", 120)]  # each window in seconds, as printed, and its load

Row = namedtuple("Row", "start end list name")


def main():
    rng = random.Random(1)
    day = busy_day(rng)
    printed = report(day)
    rows = timetable(printed)
    check_lists(day, rows)
    check_limits(day, rows)
    check_sections(day, printed)

    morning = [row for row in rows if row.end <= DAY // 2]
    check_keeping_to_the_plan(rng, day, rows, morning)

    # The same pulses are fired ten seconds apart, whatever the limits say.
    rushed = [moved(row, 10 * i) for i, row in enumerate(morning)]
    check_broken_limits(rng, day, rushed)
    check_turnaround(rng, day, rushed)
    check_yesterday_and_forgotten_loads(rng, day, morning)


# The stages


def check_lists(day, rows):
    listed = main_rows(rows)
    assert [row.name for row in listed] == names(day["pulses"]), "the main list is wrong"
    assert len(rows) > len(listed), "no standby pulse was placed"
    assert listed == timetable(report({**day, "standby": []})), "a standby pulse moved a main one"


def check_limits(day, rows):
    assert all(a.end <= b.start for a, b in zip(rows, rows[1:])), "two pulses overlap"
    for enters, leaves in visit_times(day):
        for row in rows:
            assert row.end <= enters or row.start >= leaves + CLEARANCE, f"{row.name} meets a visit"

    loads = loads_by_name(day)
    for system in SYSTEMS:
        uses = [(row, loads[row.name][system]) for row in rows if system in loads[row.name]]
        for (earlier, load), (row, _) in zip(uses, uses[1:]):
            assert row.start >= earlier.end + wait_after(load), f"{row.name} is too soon"
        for window, _, most in LIMITS:
            for row, _ in uses:
                held = sum(load for use, load in uses if use.start <= row.start < use.end + window)
                assert held <= most, f"{row.name} overfills a window"


def check_sections(day, printed):
    in_shift = section_rows(printed, "In the shift")
    fitting = [row for row in timetable(printed) if row.end <= DAY]
    assert in_shift == fitting, "a pulse is in the wrong section"

    placed = [row.name for row in in_shift if row.list == "standby"]
    left_out = [name for [name] in printed["Standby pulses with no room"]]
    assert sorted(placed + left_out) == sorted(names(day["standby"])), "the standby list is wrong"

    outside = printed["Visits outside the shift (check their hours)"][1:]
    late = sorted(times for times in visit_times(day) if times[0] >= DAY)
    assert [(seconds(a), seconds(b)) for a, b, _ in outside] == late, "the wrong visits are listed"

    assert printed["Shift ends:"] == [
        ["Main pulses:", f"{len(in_shift) - len(placed)} of {PULSES} fit"],
        ["Standby pulses:", f"{len(placed)} of {STANDBY} fit"],
    ], "the counts don't match the sections"


def check_keeping_to_the_plan(rng, day, rows, log):
    planned, broke = plan_again(rng, day, log)
    assert set(broke) == {"-"}, "a pulse that was fired on time broke a limit"
    assert main_rows(log + planned) == main_rows(rows), "keeping to the plan changed it"


def check_broken_limits(rng, day, log):
    planned, broke = plan_again(rng, day, log)
    assert planned[0].start >= log[-1].end, "a pulse is planned before now"
    compare_broken(day, log + planned, broke + ["-"] * len(planned))


def check_turnaround(rng, day, log):
    turnaround = 5  # The log's pauses of 1s to 9s fall on both sides of this.
    slowed = {**day, "turnaround": f"{turnaround}s"}

    # The log has used up all the short standby pulses, so they're listed twice.
    planned, broke = plan_again(rng, {**slowed, "standby": day["standby"] * 2}, log)
    compare_broken(day, log, broke, turnaround)
    for earlier, row in zip(log[-1:] + planned, planned):
        assert earlier.end + turnaround <= row.start, f"{row.name} cuts a turnaround short"

    assert len(planned) > len(main_rows(planned)), "no standby pulse was placed"
    without_standby, _ = plan_again(rng, slowed, log)
    assert main_rows(planned) == without_standby, "a standby pulse's turnaround moved a main one"


def check_yesterday_and_forgotten_loads(rng, day, yesterday):
    """Logs the pulses for yesterday, which is still in a window, and for today with no loads."""
    loads = loads_by_name(day)
    today = [moved(row, row.start + DAY) for row in yesterday]
    fired = [log_entry(row, loads[row.name]) for row in yesterday]
    fired += [log_entry(row, {}) for row in today]
    two_days = {"window": "48h", "max_load": 10**6}
    printed = report({
        **day,
        "shift": {"start": "24:00", "end": "48:00"},
        "systems": [{**each, "limits": each["limits"] + [two_days]} for each in day["systems"]],
        "turnaround": "5s",
        "visits": [],
        "now": "36:00",
        "fired": rng.sample(fired, len(fired)),
    })

    lists = [row.list for row in section_rows(printed, "Already fired")]
    expected = ["extra"] * len(yesterday) + [row.list for row in today]
    assert lists == expected, "yesterday crossed a pulse off"
    assert printed["Logged with under half the listed load (check their loads)"][1:] == [
        [clock(row.start), row.name, system, "0", str(loads[row.name][system])]
        for row in today
        for system in SYSTEMS
        if system in loads[row.name]
    ], "the forgotten loads are wrong"


def compare_broken(day, rows, shown, turnaround=0):
    """Checks that each row is shown with just the limits that it breaks, after those before it."""
    loads, visits = loads_by_name(day), visit_times(day)
    uses = {system: [] for system in SYSTEMS}
    for i, row in enumerate(rows):
        broken = []
        if i > 0 and row.start < rows[i - 1].end + turnaround:
            broken.append("turnaround")
        for system in [system for system in SYSTEMS if system in loads[row.name]]:
            load = loads[row.name][system]
            if any(row.start < end + wait_after(other) for end, other in uses[system]):
                broken.append(f"{system}: recovery")
            for window, text, most in LIMITS:
                held = sum(other for end, other in uses[system] if row.start < end + window)
                if held + load > most:
                    broken.append(f"{system}: limit of {most} in {text}")
            uses[system].append((row.end, load))
        for enters, leaves in visits:
            if enters < row.end and row.start < leaves + CLEARANCE:
                broken.append(f"visit: hall access until {clock(leaves):0>8}, then 2m clearance")
        assert shown[i] == ("; ".join(broken) or "-"), f"{row.name} breaks {broken}"


# The day


def busy_day(rng):
    loads = [
        {system: rng.randint(1, 9) for system in rng.sample(SYSTEMS, 3 if i < PULSES else 1)}
        for i in range(PULSES + STANDBY)
    ]
    pulses = [
        {"name": f"p{i}", "length": f"{rng.randint(1, 9)}s", "loads": each}
        for i, each in enumerate(loads)
    ]
    for pulse in pulses[-50:]:
        pulse["length"] = "1h"  # too long for any gap

    # Half of the visits come after the shift.
    starts = rng.sample(range(DAY), VISITS) + rng.sample(range(DAY, 2 * DAY), VISITS)
    recovery = [{"up_to": up_to, "wait": f"{wait}s"} for up_to, wait in WAITS]
    limits = [{"window": f"{window}s", "max_load": most} for window, _, most in LIMITS]
    return {
        "shift": {"start": "00:00", "end": "24:00"},
        "clearance": f"{CLEARANCE}s",
        "systems": [{"name": system, "recovery": recovery, "limits": limits} for system in SYSTEMS],
        "visits": [{"name": "visit", "start": clock(at), "end": clock(at + 300)} for at in starts],
        "pulses": pulses[:PULSES],
        "standby": pulses[PULSES:],
    }


def names(pulses):
    return [pulse["name"] for pulse in pulses]


def loads_by_name(day):
    return {pulse["name"]: pulse["loads"] for pulse in day["pulses"] + day["standby"]}


def visit_times(day):
    return [(seconds(visit["start"]), seconds(visit["end"])) for visit in day["visits"]]


def wait_after(load):
    return next(wait for up_to, wait in WAITS if load <= up_to)


def log_entry(row, loads):
    length = f"{row.end - row.start}s"
    return {"name": row.name, "start": clock(row.start), "length": length, "loads": loads}


def clock(time):
    return f"{time // 3600}:{time // 60 % 60:02}:{time % 60:02}"


def seconds(text):
    hours, minutes, rest = map(int, text.split(":"))
    return hours * 3600 + minutes * 60 + rest


# The report


def report(day):
    """Returns the lines under each block's first, by that line's title, and split into cells."""
    text = subprocess.check_output(os.environ["PROGRAM"], input=json.dumps(day), text=True)
    blocks = [[re.split("  +", line) for line in part.splitlines()] for part in text.split("\n\n")]
    return {block[0][0]: block[1:] for block in blocks}


def plan_again(rng, day, log):
    """Returns the timetable just after these rows were fired, and what each of them broke."""
    loads = loads_by_name(day)
    fired = [log_entry(row, loads[row.name]) for row in log]
    printed = report({**day, "now": clock(log[-1].end), "fired": rng.sample(fired, len(fired))})
    assert section_rows(printed, "Already fired") == log, "the log is wrong"
    return timetable(printed), [cells[-1] for cells in printed["Already fired"][1:]]


def section_rows(printed, title):
    return [Row(seconds(a), seconds(b), on, name) for a, b, on, name, _ in printed[title][1:]]


def timetable(printed):
    return section_rows(printed, "In the shift") + section_rows(printed, "Only with overtime")


def main_rows(rows):
    return [row for row in rows if row.list == "main"]


def moved(row, start):
    return row._replace(start=start, end=start + row.end - row.start)


main()
