# Fusion Pulse Day Clock

A fusion experiment runs for seconds, and then needs many minutes to recover. This program times a day of such pulses around cooling waits, rolling duty limits and visits to the machine hall. It gives each pulse its earliest permitted time, names the limit that held it back, and shows what fits before the shift ends. It also fits standby pulses into the waits.

It's written in Stet, as a library in pulse_clock/ and a small command in src/.

## A first day
This day has half an hour for two pulses, and a coil that needs 20 minutes after each. A third pulse is on standby, in case there's room. The file is examples/small_day.json:

```json
{
  "shift": {"start": "09:00", "end": "09:30"},
  "clearance": "15m",
  "systems": [{"name": "coil", "recovery": [{"up_to": 600, "wait": "20m"}]}],
  "pulses": [
    {"name": "reference", "length": "8s", "loads": {"coil": 400}},
    {"name": "scan", "length": "10s", "loads": {"coil": 550}}
  ],
  "standby": [{"name": "gas check", "length": "2s", "loads": {}}]
}
```

Build the command and run it, from the top of this project:

```sh
stet build -o tmp/pulse-clock
tmp/pulse-clock examples/small_day.json
```

It prints this report:

```
Shift ends:      09:30:00
Main pulses:     2 of 2 fit
Standby pulses:  1 of 1 fit

In the shift
Start     End       List     Pulse      Held back by
09:00:00  09:00:08  main     reference  -
09:00:08  09:00:10  standby  gas check  another pulse
09:20:08  09:20:18  main     scan       coil: recovery
```

[examples/day.json](examples/day.json) is a fuller day, with a rolling limit and a visit, and [examples/day.txt](examples/day.txt) is its report.

Before you rely on a timetable, read [what the program can't notice](#what-the-program-cant-notice), and check the rules here and in [NOTES.md](NOTES.md) against your machine.

## Timing a day
### The file
A day is a JSON object with these fields. Any other field is refused.

| Field | What it holds |
|-|-|
| `shift` | The shift has a `start` and an `end`. |
| `clearance` | Pulses stay barred for this long after each visit. |
| `turnaround` (optional) | The control room needs this long after each pulse. It's `0s` by default. |
| `systems` | Each system has a `name`, and may have `recovery` rows and rolling `limits`. |
| `visits` (optional) | Each visit has a `name`, a `start` and an `end`. They may overlap, and come in any order. |
| `pulses` | This is the main list, in firing order. Each pulse has a `name`, a `length`, and `loads` by system name. Repeats may share a name. |
| `standby` (optional) | These pulses are fired if there's room. List the most wanted first. |
| `now`, `fired` (optional) | These are for [planning again](#planning-again). |

Write a time as `09:00` or `09:00:30`. If your day comes near midnight, read [Around midnight](#around-midnight) too.

Write a length, a wait, a window, the clearance or the turnaround as `8s`, `20m` or `1h30m`. It must come to exactly a whole number of seconds, so `1.5m` and `2000ms` are accepted, but `1.5s` is refused. No time or length may pass a billion seconds.

Loads are whole numbers, in any unit that you choose for each system. A load of 0 is the same as no load, and needs no recovery.

### What holds a pulse back
- **Recovery.** A row such as `{"up_to": 600, "wait": "20m"}` says that after a load of at most 600, the system needs 20 minutes from the pulse's end. Rows must go by rising load. Their waits may be equal, but may never fall, even if no pulse loads the system.
- **Rolling limits.** A limit such as `{"window": "1h", "max_load": 250}` allows a load of 250 in any hour. All of a pulse's load counts from its start until one window after its end.
- **Visits.** No part of a pulse may fall during a visit or the clearance after it, even if the visit is outside the shift.
- **The turnaround.** Every pulse needs it afterward, whatever it loads, and the next may start just as it ends. It runs alongside the other waits, and isn't added to them.
- **Another pulse.** Only one pulse runs at a time.

Main pulses keep their order, so a short one never overtakes one that doesn't fit. A pulse fits if it ends within the shift, even if its turnaround doesn't. The rest get the times that they would have on overtime.

Each standby pulse is then planned at most once, in the first gap in the shift that the limits allow, which may be before the first main pulse or after the last. It never delays a main pulse, even one on overtime, so it needs room for a turnaround on each side. Standby pulses choose in the order listed, and one may take the room that two later ones could have shared.

A pulse that's still to fire gets the whole day refused if it never could be fired, even if it's only on standby. That happens if it loads an unknown system, goes past the end of a recovery table or exceeds a rolling limit by itself.

### The report
The report begins by counting how many of the pulses still to fire fit in the shift. These sections follow, and one with no rows is left out.

| Section | What it shows |
|-|-|
| `Visits outside the shift` | These visits are over and cleared by the shift's start, or begin at or after its end. Check their hours, in case `2:00` was typed for 2 p.m. They go by start, with ties in the file's order, and their ends don't include the clearance. |
| `Already fired` | This is the log, with the limits that each pulse broke. |
| `Logged with under half the listed load` | Each row is a load that's logged at less than half that of the pulse it crossed off. Check it, since the plan goes by the logged load. Rows go by start, and then by the systems' order. |
| `In the shift` | These main and standby pulses fit. |
| `Only with overtime` | These main pulses end after the shift. |
| `Standby pulses with no room` | These were left out. |

With no file, the command reads standard input. It exits with 0 if the day was timed, even if not all of it fits. It exits with 1 for a mistake in the day, with 2 for a wrong option or a file that can't be read, and with 3 if the report couldn't be written. A closed pipe ends it with 141, and `--help` ends with 101 if the help can't be written.

## Planning again
When the day slips, keep your lists as they are, log each pulse that you've fired, and set `now`. Suppose that the first day's reference pulse went a quarter of an hour late. Add these lines at the top of the day, as examples/small_day_again.json does:

```json
  "now": "09:16",
  "fired": [{"name": "reference", "start": "09:15", "length": "8s", "loads": {"coil": 400}}],
```

`tmp/pulse-clock examples/small_day_again.json` then shows that the scan no longer fits:

```
Shift ends:      09:30:00
Now:             09:16:00
Main pulses:     0 of 1 fit
Standby pulses:  1 of 1 fit

Already fired
Start     End       List  Pulse      Broke
09:15:00  09:15:08  main  reference  -

In the shift
Start     End       List     Pulse      Held back by
09:16:00  09:16:02  standby  gas check  -

Only with overtime
Start     End       List  Pulse  Held back by
09:35:08  09:35:18  main  scan   coil: recovery
```

[examples/day_again.json](examples/day_again.json) does the same for the fuller day, after a scan that was fired too soon and failed. Its report is [examples/day_again.txt](examples/day_again.txt).

**Now.** Nothing is planned before `now`, or before the shift starts. It's the shift's start by default, and may be past the shift's end.

**The log.** Each entry in `fired` has a `name`, a `start`, and the real `length` and `loads`. Add `"failed": true` to one that has to be fired again. Entries may come in any order, and may lie outside the shift. Every one, failed or not, needs its turnaround and counts toward recovery and rolling limits. The day is refused if one ends after now, overlaps another, loads an unknown system or goes past the end of a recovery table.

**Crossing off.** In order of start, each fired pulse crosses off the first remaining `main` pulse with exactly its name, or else the first remaining `standby` pulse with it. If there's neither, it's an `extra`. One that `failed` crosses nothing off. Nor does one that starts before the shift, which is an `extra` unless it failed. **If you start early, move the shift's start,** or those pulses will be planned again.

**Broken limits.** A log that broke limits is accepted, and the exit code is still 0. `Broke` gives each limit that would have forbidden the pulse's start, after the pulses fired before it. The turnaround comes first, and only once. Then come the systems, each with its recovery before its rolling limits, and then the visits.

**Shared names.** A name is ambiguous if a standby pulse shares it with another pulse, on either list, of a different length or loads. A day whose log has an ambiguous name is refused, unless that entry failed or started before the shift. Rename the standby pulse, in the log too if it's the one that was fired. Names that are repeated only on the main list are fine.

## Around midnight
Times are plain clock readings, with no date or time zone. They all count from one midnight, and their hours go on past 24.

- **If the shift runs past midnight,** add 24 hours to every time after it, including visits, `now` and the log. A shift from 10 p.m. to 6 a.m. is `22:00` to `30:00`, and 1 a.m. in it is `25:00`.
- **If a visit or a pulse from before midnight matters today,** write its start as the clock showed it, and add 24 hours to all of today's times. After a pulse at `23:58` or a visit from `23:30` to `24:30`, a shift from midnight to 8 a.m. is `24:00` to `32:00`. The report's times then have the 24 hours added too.

The command refuses four kinds of time that may be meant for another day. The library makes none of these checks, and takes its seconds as they're given.

1. A visit is refused if it's over and cleared by the shift's start, and 24 hours later it would begin before the shift ends. On that night shift, `01:00` most likely means `25:00`. If it doesn't, leave the visit out.
2. A visit is refused if it begins at or after the shift's end and before `24:00`, and 24 hours earlier it wouldn't be cleared by the shift's start. On a shift from `00:00` to `08:00`, a visit from `23:30` to `24:30` could be last night's or tonight's. Add 24 hours to the day's other times. If it's tonight's, add them to its times too, so that it's `47:30` to `48:30`.
3. `now` is refused if it's before the shift's start, and 24 hours later it would be before the shift's end.
4. A fired pulse is refused if it starts before the shift, and 24 hours or more before now. But on a shift that starts at `24:00` or later, it's accepted as yesterday's while it still counts, which means that at now a system that it loads is still recovering from it or has it in a rolling window. Once it no longer counts, leave it out.

## What the program can't notice
A plan is only as safe as the day that it's given. It's up to you to watch for these.

**In the log**
- **A pulse is missing.** It's planned again at once, and nothing waits for it.
- **A fired pulse has the wrong hours.** One that's logged at `2:00` for 2 p.m. loses its wait, and the only sign is its row under `Already fired`. Today's pulse that's logged without its 24 hours passes for yesterday's, if it would still count. It then crosses nothing off, and its waits and windows end a day too soon.
- **A logged load is wrong.** Only a load of under half the listed one is shown, and not even that for a pulse that's `extra` or `failed`.
- **A shot that went past the recovery table is logged at the table's last load.** That may cut its wait short. Its real load is refused until the table covers it, so add a row with the right wait.

**In the times**
- **`now` is stale, or has the wrong hours.** Pulses are then planned in the past. With `2:05` on a shift from `13:50`, or `06:05` on one from `22:00` to `30:00`, the plan begins at the shift's start, and the only sign is the `Now:` line.
- **A visit has wrong hours that touch the shift.** It's taken as written. So on a shift from `00:00` to `24:00`, a visit from `23:30` is tonight's, even if you meant last night's.
- **A visit near the end of a night shift is written as the clock shows it.** A pulse may then be planned during the real visit. On a shift from `22:00` to `30:00`, a visit at `06:00` is only listed as outside the shift, and doesn't hold back overtime. On a shift from `08:00` to `32:00`, one from `07:30` to `07:50` isn't even listed if its clearance reaches the shift.
- **The clocks change during the shift.** A jump forward cuts short any wait that spans it. Keep to the old clock until the shift ends.

**In the tables and lists**
- **A wait is wrong, but keeps its table in order.** It's used as written.
- **A main pulse far into overtime keeps standby pulses out.** Its time is protected even if it can't be fired until tomorrow, so under a long window a standby pulse may have no room while the machine stands idle. If you won't fire that pulse today, take it off the list.

## The library
To use the library in your own Stet project, copy the pulse_clock/ folder to the top of that project, and add this line to its package.stet. Without the line, `import pulse_clock` isn't found.

```
folder pulse_clock restricted
```

`pulse_clock.plan` takes a `Day`, with times in seconds from midnight, and returns a `Schedule` or fails with a `Problem`. It only computes, and reaches no file, clock or network. This is examples/demo.stet:

```
import pulse_clock { Day, Period, Pulse, RecoveryRow, System }

fn main() {
  coil = System { name: "coil", recovery: [RecoveryRow { up_to: 600, wait: 20 * 60 }] }
  shot = Pulse { name: "shot", length: 8, loads: Map.of_pairs([("coil", 400)]) }
  schedule = pulse_clock.plan(Day {
    shift: Period { start: 9 * 3600, end: 10 * 3600 },
    clearance: 15 * 60,
    systems: [coil],
    pulses: [shot, shot, shot, shot],
  })

  for slot in schedule.main {
    reason = if slot.held_by is :recovery(system) { ", once {system.name} has cooled" } else { "" }
    Console.print("{slot.pulse.name} at second {slot.start}{reason}")
  }

  Console.print("{schedule.overrun.size} left over")
}
```

Run it from the top of this project with `stet run examples/demo.stet`. It prints:

```
shot at second 32400
shot at second 33608, once coil has cooled
shot at second 34816, once coil has cooled
1 left over
```

A Schedule has four lists of the pulses still to fire: the `main` pulses that fit in the shift, those that `overrun` it, the `standby` pulses that fit, and those that are `left_out`.

A Day's `turnaround` is in seconds, and 0 by default. In a slot's `held_by` or an outcome's `broke`, it's the Limit `:turnaround(seconds)`.

To plan again, set the Day's `now`, and put a `Firing { pulse, start, failed }` in its `fired` for each pulse. The Schedule's `fired` then has an `Outcome` for each, in order of start, with the `firing`, its `list`, the limits that it `broke`, and its `shortfalls`. Those are a `Shortfall { system, logged, listed }` for each load that's under half the crossed-off pulse's, in the systems' order.

## What's proved
The proofs start from the day as the library receives it, and stop before the report is laid out as text. Reading the file and laying out the report are only tested.

The library's `plan` always finishes, with a schedule or a refusal, and never panics or overflows. Every schedule keeps to the rules below. A planned pulse is any that's given a time: in the shift, on overtime or from standby.

**Safety**
- No planned pulse starts before now, or before the shift.
- No rolling window that a planned pulse puts load in holds more than its system allows. Each pulse that touches the window, planned or fired, counts in full.
- No part of a planned pulse falls during a hall visit or the clearance after it.
- No two pulses overlap.
- No planned pulse loads a system that's still recovering from an earlier pulse, planned or fired.
- No planned pulse starts during the turnaround after another pulse, planned or fired.

**Times and reasons**
- Every main pulse that's still to fire gets a time, in order. It starts as soon as the one before it has ended and every limit allows. The first is timed from now or the shift's start, whichever is later.
- A pulse that had to wait beyond that names one of the day's limits, and that limit forbade starting a second sooner.
- The pulses that are said to fit lie wholly inside the shift, and those that overrun end after it.
- Standby pulses never change the main list's times. One with a mistake in it, or an ambiguous name that's logged, does get the whole day refused.
- Standby pulses choose their times in the order listed. Each that's still to fire gets the first time left in the shift that has room for it, and is left out only if there's none. Main pulses on overtime take up room too.
- A turnaround of 0s holds no pulse back, and is never given as broken.

**The log**
- Every listed pulse is either crossed off by a fired pulse of its own, as "Planning again" describes, or is still to fire, and never both.
- A fired pulse that starts before the shift crosses nothing off.
- If a name is on the standby list, a pulse that's crossed off under it has the length and loads of every listed pulse with that name, so it doesn't matter which was fired. That the right one is crossed off for a name that's only on the main list, when the log keeps to the timetable, is only tested.
- Every fired pulse is given once, in order of start, with its list and just the limits that it broke.
- It's given with each load on the day's systems that's under half that of the pulse it crossed off, and with no other.

**Refusals.** A refusal by `plan` names a problem that the day really has, with the right pulse, system, row and numbers. It refuses a day just when:
- two systems share a name;
- a recovery table's loads don't rise from row to row, or a later row waits less than an earlier one;
- a pulse that's fired or still to fire names an unknown system, even with a load of 0, or goes past the end of a recovery table;
- a pulse that's still to fire exceeds a rolling limit by itself;
- a fired pulse ends after now, or overlaps another;
- a fired pulse has an ambiguous name, and neither failed nor started before the shift; or
- the two lists and the log have over two billion entries in all, crossed off or not.

**The command**
- The report holds each pulse of the schedule once, planned or fired, with its own list, start, limits and loads under half, and each timetable is in order of time. Those in the shift lie wholly inside it, and those on overtime are main pulses that end after it.
- The counts of pulses that fit agree with the sections. Each total is the length of its list, less the pulses crossed off it.
- Each visit outside the shift is listed once, in order of start, and no other visit is.
- A reason is `-` just when the pulse didn't wait, `another pulse` just when one held it back, and `turnaround` just when that did. Any other gives the name of the system or visit that held it, and the kind of limit. The window, visit's end and clearance that it quotes are only tested.
- Once the options are read, exit code 0 means that the text laid out for that day was all printed, and nothing else. That the text shows every row is only tested.
- After that point too, the code is 1 or 2 just when the day couldn't be read or was refused, and then no report is printed. It's 3 just when writing the report failed. A panic or a closed pipe ends the command with a different code.

The claims are in pulse_clock/pulse_clock.stet, src/report.stet and src/main.stet. Their terms are defined in pulse_clock/: the limits in rules.stet, a right schedule in schedule.stet, crossing off in progress.stet, and refusals in problems.stet and shared_names.stet. The safety rules and the rule on shared names are worded separately, in pulse_clock/harms.stet, which shares no function with the other rules or the code.

## What's only tested
- **Reading the options and the file** is only tested. That includes the four refusals around midnight, and that of a length that isn't whole seconds. Drawn days are written out and read back, the planner is asked whether drawn visits and pulses from the day before still count, and drawn lengths are compared with exact arithmetic.
- **Laying the report out** is only tested. That covers its headings and columns, times and lengths as text, and keeping control characters out. It also covers the order of visits that start together, and that broken limits and loads under half are in order and never repeated. Drawn days go through the whole command, and every printed line is compared with a model's.
- **Failures** are only tested for their wording, for which of several mistakes is named first, for the exit code after a wrong option, and for noticing a full disk. The refusal of over two billion pulses is proved, but is too large to try.
- **That reading and laying out never panic** is only tested. Overflow there is checked at run time.

`plan` is also compared with a separate model, with and without a log or a turnaround. The model tries every second of small days, and each second at which something ends on days with real or extreme times and loads. Drawn days with shared names are fired to their timetables and planned again after each pulse, which has to leave just the pulses that weren't fired.

One script runs a day of over 3,000 pulses through the built command. It checks the printed times against the limits, and the sections and counts against the times. It then plans that day again from a log that kept to the plan, from one that broke the limits, from that one with a turnaround, and from one that has yesterday's pulses and leaves out today's loads.

Nothing is proved about how much time or memory `plan` takes.

To check all of this yourself, run `stet prove --thorough`, and then `stet test --thorough --scripts`.
