# Fusion Pulse Day Clock

Times a day of experimental pulses around cooling waits, rolling duty limits and hall access, and shows what still fits before the shift ends. Each pulse gets its earliest permitted time and the name of the limit that held it back, and standby pulses are fitted into the waits. It's a library, in pulse_clock/, with a small command in src/.

NOTES.md gives the rules that apply where the spec leaves a choice. Check them against your machine before you rely on a timetable.

## The command
    stet build -o tmp/pulse-clock
    tmp/pulse-clock examples/day.json

```
Shift ends:      13:00:00
Main pulses:     6 of 7 fit
Standby pulses:  3 of 4 fit

In the shift
Start     End       List     Pulse              Held back by
09:00:00  09:00:08  main     reference          -
09:00:08  09:00:10  standby  beam conditioning  another pulse
09:20:08  09:20:18  main     scan 1             toroidal field: recovery
09:40:18  09:40:28  main     scan 2             toroidal field: recovery
10:00:28  10:00:31  standby  coil check         toroidal field: recovery
10:08:31  10:08:51  standby  calibration        toroidal field: recovery
11:15:00  11:15:10  main     scan 3             leak check: hall access until 11:00:00, then 15m clearance
11:35:10  11:35:22  main     high field         toroidal field: recovery
12:15:10  12:15:40  main     long pulse         neutral beam: limit of 250 in 1h

Only with overtime
Start     End       List  Pulse   Held back by
13:15:40  13:16:10  main  repeat  neutral beam: limit of 250 in 1h

Standby pulses with no room
stress test
```

With no file, it reads standard input. It exits with 0 if the day was timed, even if not all of it fits, with 1 for a mistake in the day, 2 for a wrong option or a file that can't be read, and 3 if the report couldn't be written. A closed pipe ends it with 141, and `--help` with 101 if that can't be written.

A day is a JSON object, as in [examples/day.json](examples/day.json). A field that isn't listed here is refused.

| Field | What it holds |
|-|-|
| `shift` | `start` and `end` |
| `clearance` | How long pulses stay barred after each visit |
| `turnaround` (optional) | How long the control room needs after each pulse, before the next may start. It's `0s` by default |
| `systems` | Each has a `name`, and may have `recovery` rows and rolling `limits`. A row says that a load of at most `up_to` needs a `wait`, counted from the pulse's end, and rows go by rising load. A limit allows `max_load` in any `window` |
| `visits` (optional) | Each has a `name`, `start` and `end`. They may overlap, and come in any order |
| `pulses` | The main list, in firing order. Each has a `name`, a `length`, and `loads` by system name |
| `standby` (optional) | More pulses, with the most wanted first |
| `now` (optional) | The time to plan from, which is the shift's start by default. Nothing is planned before either. It may be past the shift's end |
| `fired` (optional) | The log, in any order. Each entry has a `name`, a `start`, the real `length` and `loads`, and may have `"failed": true`. Entries may lie outside the shift |

Times are written `09:00` or `09:00:30`, and go on past midnight, so 2 a.m. the next day is `26:00`. Lengths, waits, windows, the clearance and the turnaround are written `8s`, `20m` or `1h30m`, and must come to exactly a whole number of seconds, so `1.5m` and `2000ms` are accepted, but `1.5s` and `1s1ns` are refused. None of these may pass a billion seconds. Loads are whole numbers, in any unit that you choose for each system.

Every pulse needs the turnaround after it, whatever it loads and whichever list it's on, and the next may start just as it ends. A pulse that waited for it is held back by `turnaround`. It runs alongside recovery, visits and clearance, and isn't added to them. A pulse fits if its own end is within the shift, even if its turnaround isn't. A standby pulse only goes between two others if there's room for a turnaround on each side of it.

A visit's hours go on past midnight too. On a shift from `22:00` to `30:00`, a visit at `01:00` is refused, since it most likely means `25:00`.

A visit that may be last night's is refused too. That's one that begins at or after the shift's end and before `24:00`, if 24 hours earlier it would be over and cleared later than the shift's start, such as `23:30` to `24:30` on a shift from `00:00` to `08:00`. If it is last night's, add 24 hours to the day's other times, so that the shift is `24:00` to `32:00`. If it's tonight's, add them to its times too, so that it's `47:30` to `48:30`. **A visit that touches the shift is taken as written,** so on a shift from `00:00` to `24:00`, that visit is tonight's. The library takes every visit's seconds as they're given.

A visit is outside the shift if it's over and cleared by the shift's start, or begins at or after the shift's end. The report lists every such visit straight after the counts, under `Visits outside the shift (check their hours)`, so that you can spot `2:00` typed for 2 p.m. They go by start, with ties in the file's order, and each shows its own end, without the clearance. A listed visit still counts as it's written, so it can hold back a pulse on overtime. Wrong hours that land inside the shift can't be noticed.

A day is refused if a recovery row has a shorter wait than the row before it, even if no pulse loads that system. Equal waits are fine. A wrong wait that keeps the table in order can't be noticed.

## Planning again
Keep your lists as they are, log each pulse that you fire, and set `now`. [examples/day_again.json](examples/day_again.json) is the day above, after a late start and a scan that was fired too soon and failed:

```
"now": "09:50",
"fired": [
  {"name": "reference", "start": "09:25", "length": "8s", "loads": {"toroidal field": 400}},
  {"name": "scan 1", "start": "09:44", "length": "4s", "loads": {"toroidal field": 550}, "failed": true}
]
```

```
Shift ends:      13:00:00
Now:             09:50:00
Main pulses:     5 of 6 fit
Standby pulses:  2 of 4 fit

Already fired
Start     End       List    Pulse      Broke
09:25:00  09:25:08  main    reference  -
09:44:00  09:44:04  failed  scan 1     toroidal field: recovery

In the shift
Start     End       List     Pulse              Held back by
09:50:00  09:50:02  standby  beam conditioning  -
10:04:04  10:04:14  main     scan 1             toroidal field: recovery
10:24:14  10:24:24  main     scan 2             toroidal field: recovery
11:15:00  11:15:03  standby  coil check         leak check: hall access until 11:00:00, then 15m clearance
11:24:24  11:24:34  main     scan 3             neutral beam: limit of 250 in 1h
11:44:34  11:44:46  main     high field         toroidal field: recovery
12:24:34  12:25:04  main     long pulse         neutral beam: limit of 250 in 1h

Only with overtime
Start     End       List  Pulse   Held back by
13:25:04  13:25:34  main  repeat  neutral beam: limit of 250 in 1h

Standby pulses with no room
calibration
stress test
```

**A pulse that's missing from the log, or a stale `now`, can't be noticed.** The plan is only as safe as those two are true.

Every fired pulse, failed or not, needs its turnaround, and counts toward recovery and rolling limits. In order of start, each one crosses off the first remaining `main` pulse with exactly its name, or else the first remaining `standby` pulse with it, or else is an `extra`. One that `failed` crosses nothing off. Nor does one that starts before the shift, such as last night's reference shot, which is an `extra` unless it failed. **If you start early, move the shift's start,** or those pulses will be planned again. The counts cover only the pulses still to fire.

A log that broke limits is accepted, and the exit code is still 0. `Broke` gives each limit that would have forbidden the pulse's start, after the pulses fired before it. `turnaround` comes first, and only once. Then come systems, each with its recovery before its rolling limits, and then visits. An overfull window only stops the pulses that load its system.

A name is ambiguous if a standby pulse shares it with another pulse, on either list, of a different length or loads. A load of 0 is no load. A day whose log has an ambiguous name is refused, unless that entry failed or started before the shift. Rename the standby pulse, in the log too if it's the one that was fired. Names that are repeated only on the main list are fine.

The plan goes by the logged loads, so a load that's forgotten loses its wait. Straight after `Already fired`, the section `Logged with under half the listed load (check their loads)` has a row for each fired pulse and system where the logged load is less than half that of the pulse it crossed off. Rows go by start, then by the systems' order, and the exit code is still 0. **A wrong load of half or more isn't noticed,** and nor is any on a pulse that's `extra` or `failed`.

A day is refused if a fired pulse ends after now, overlaps another, loads an unknown system or goes past the end of a recovery table. The command also refuses two times that most likely mean the next day: a `now` before the shift's start, if 24 hours later is before its end, and a fired pulse that starts before the shift and 24 hours or more before now, unless it's yesterday's as described below. The library takes both as they're given.

To log a pulse from before the day's midnight, write its start as the clock showed it, and add 24 hours to all of the day's own times: the shift, the visits, `now` and the pulses fired since midnight. For a pulse at 23:58 before a shift from 00:00 to 08:00, log it at `23:58`, and write the shift as `24:00` to `32:00`. The report's times then have the 24 hours added too.

On a shift that starts at `24:00` or later, a pulse from 24 hours or more before now is accepted as yesterday's if it still counts at now: a system that it loads is still recovering from it, or has it in a rolling window. Once it no longer counts it's refused, and can be left out. **Today's pulse that's logged without its 24 hours passes for yesterday's** if it would still count, so it crosses nothing off, and its waits and windows end a day too soon.

## The library
`pulse_clock.plan` takes a `Day`, with times in seconds from midnight, and returns a `Schedule` or fails with a `Problem`. It only computes, and reaches no file, clock or network. This is examples/demo.stet:

```
import pulse_clock { Day, Period, Pulse, RecoveryRow, System }

fn main() {
  coil = System { name: "coil", recovery: [RecoveryRow { up_to: 600, wait: 20 * 60 }] }
  shot = Pulse { name: "shot", length: 8, loads: Map.of_pairs([("coil", 400)]) }
  schedule = pulse_clock.plan(Day {
    shift: Period { start: 9 * 3600, end: 10 * 3600 },
    clearance: 15 * 60,
    systems: [coil],
    pulses: [shot, shot, shot, shot],
  })

  for slot in schedule.main {
    reason = if slot.held_by is :recovery(system) { ", once {system.name} has cooled" } else { "" }
    Console.print("{slot.pulse.name} at second {slot.start}{reason}")
  }

  Console.print("{schedule.overrun.size} left over")
}
```

A Schedule has four lists of the pulses still to fire: the `main` pulses that fit in the shift, those that `overrun` it, the `standby` pulses that fit, and those that are `left_out`.

A Day's `turnaround` is in seconds, and 0 by default. In a slot's `held_by` or an outcome's `broke`, it's the Limit `:turnaround(seconds)`.

To plan again, set the Day's `now`, and put a `Firing { pulse, start, failed }` in its `fired` for each pulse. The Schedule's `fired` then has an `Outcome` for each, in order of start, with the `firing`, its `list`, the limits that it `broke`, and its `shortfalls`. Those are a `Shortfall { system, logged, listed }` for each load that's under half the crossed-off pulse's, in the systems' order.

## What's proved
The proofs start from the day as the library receives it, and stop before the report is laid out as text. Reading the file and laying out the report are only tested.

The library's `plan` always finishes, with a schedule or a refusal, and never panics or overflows. Every schedule keeps to the rules below. A planned pulse is any that's given a time: in the shift, on overtime or from standby.

**Safety**
- No planned pulse starts before now, or before the shift.
- No rolling window that a planned pulse puts load in holds more than its system allows. Each pulse that touches the window, planned or fired, counts in full.
- No part of a planned pulse falls during a hall visit or the clearance after it.
- No two pulses overlap.
- No planned pulse loads a system that's still recovering from an earlier pulse, planned or fired.
- No planned pulse starts during the turnaround after another pulse, planned or fired.

**Times and reasons**
- Every main pulse that's still to fire gets a time, in order. It starts as soon as the one before it has ended and every limit allows. The first is timed from now or the shift's start, whichever is later.
- A pulse that had to wait beyond that names one of the day's limits, and that limit forbade starting a second sooner.
- The pulses that are said to fit lie wholly inside the shift, and those that overrun end after it.
- Standby pulses never change the main list's times. One with a mistake in it, or an ambiguous name that's logged, does get the whole day refused.
- Standby pulses choose their times in the order listed. Each that's still to fire gets the first time left in the shift that has room for it, and is left out only if there's none. Main pulses on overtime take up room too.
- A turnaround of 0s holds no pulse back, and is never given as broken.

**The log**
- Every listed pulse is either crossed off by a fired pulse of its own, as "Planning again" describes, or is still to fire, and never both.
- A fired pulse that starts before the shift crosses nothing off.
- If a name is on the standby list, a pulse that's crossed off under it has the length and loads of every listed pulse with that name, so it doesn't matter which was fired. That the right one is crossed off for a name that's only on the main list, when the log keeps to the timetable, is only tested.
- Every fired pulse is given once, in order of start, with its list and just the limits that it broke.
- It's given with each load on the day's systems that's under half that of the pulse it crossed off, and with no other.

**Refusals.** A refusal by `plan` names a problem that the day really has, with the right pulse, system, row and numbers. It refuses a day just when:
- two systems share a name;
- a recovery table's loads don't rise from row to row, or a later row waits less than an earlier one;
- a pulse that's fired or still to fire names an unknown system, even with a load of 0, or goes past the end of a recovery table;
- a pulse that's still to fire exceeds a rolling limit by itself;
- a fired pulse ends after now, or overlaps another;
- a fired pulse has an ambiguous name, and neither failed nor started before the shift; or
- the day has over two billion pulses, counting the log.

**The command**
- The report holds each pulse of the schedule once, planned or fired, with its own list, start, limits and loads under half, and each timetable is in order of time. Those in the shift lie wholly inside it, and those on overtime are main pulses that end after it.
- The counts of pulses that fit agree with the sections. Each total is the length of its list, less the pulses crossed off it.
- Each visit outside the shift is listed once, in order of start, and no other visit is.
- A reason is `-` just when the pulse didn't wait, `another pulse` just when one held it back, and `turnaround` just when that did. Any other gives the name of the system or visit that held it, and the kind of limit. The window, visit's end and clearance that it quotes are only tested.
- Once the options are read, exit code 0 means that the text laid out for that day was all printed, and nothing else. That the text shows every row is only tested.
- After that point too, the code is 1 or 2 just when the day couldn't be read or was refused, and then no report is printed. It's 3 just when writing the report failed. A panic or a closed pipe ends the command with a different code.

The claims are in pulse_clock/pulse_clock.stet, src/report.stet and src/main.stet. Their terms are defined in pulse_clock/rules.stet, crossing off in pulse_clock/progress.stet, and refusals in pulse_clock/problems.stet. The safety rules and the rule on shared names are worded separately, in pulse_clock/harms.stet, which shares no function with the other rules or the code.

## What's only tested
- Reading the options and the file, including the refusal of a visit, a `now` or a fired pulse that may be meant for the next day, of a visit that may be last night's, and of a length that isn't whole seconds. Drawn days are written out and read back, the planner is asked whether drawn visits and pulses from the day before still count, and drawn lengths are compared with exact arithmetic.
- Laying the report out: its headings, which cell goes in which column, the order of visits that start together, the order of broken limits and that `turnaround` isn't repeated among them, the order of loads under half and that none is repeated, times and lengths as text, and keeping control characters out. Drawn days go through the whole command, and every printed line is compared. One script runs a day of over 3,000 pulses, and checks the printed times against the limits, and the sections and counts against the times. It then plans that day again, from a log that kept to the plan, from one that broke the limits, from that one with a turnaround, and from one that has yesterday's pulses and leaves out today's loads.
- The wording of refusals, the exit code for a wrong option, and that a full disk is noticed. The refusal of over two billion pulses is proved, but too large to try.
- That reading and laying out never panic. Overflow there is checked at run time.

`plan` is also compared with a separate model, which tries every second of small days, and each second at which something ends on days with real or extreme times and loads, with and without a log or a turnaround. Drawn days with shared names are fired to their timetables and planned again after each pulse, which has to leave just the pulses that weren't fired. Nothing is proved about how much time or memory `plan` takes.
