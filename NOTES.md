# Notes

## Open questions about the spec
None.

## Rules that must always hold
1. No rolling window holds more whole units of load than its system allows.
2. No pulse falls during hall access or the clearance period after it.
3. No pulse loads a system that is still recovering, and no two pulses overlap.
4. Inserting a standby pulse never delays a pulse on the main list.
5. Every pulse on my list gets a time, in my order, and none waits a second longer than it has to.
6. The limit that is named for a wait really did forbid an earlier start.
7. A pulse that is shown as fitting lies wholly inside the shift.
8. Every day gets an answer, which is a timetable or a refusal that names a real mistake.
9. The report shows every pulse once, in the section that its times call for, and its counts agree with its sections.
10. Every visit outside the shift is shown once in the report, unless the day is refused.
11. No timetable comes from a recovery table in which a later row waits less than an earlier one.

## Other rules
- All of a pulse's load counts in every rolling window that it touches, so it counts from its start until one window after its end.
- A recovering system only stops the pulses that load it. To stop every pulse, give each a load of at least 1 on that system.
- A load between two rows of a recovery table gets the wait of the higher row, with no interpolation. A load past the table's end gets the day refused.
- A short pulse never overtakes one that no longer fits in the shift. The pulses that overrun get the times that they would have on overtime, and no standby pulse may delay those times either.
- A day starts with every system recovered and its windows empty. So it can't be planned again halfway through by moving the shift's start.
- A day with over two billion pulses is refused.
- If several limits release a pulse in the same second, only one is named.
- A hall visit that began before the shift, or comes after it, still counts.
- The command refuses a visit that's over and cleared before the shift begins, if 24 hours later it would begin before the shift ends. The library takes its seconds as they're given.
- Each standby pulse is fired at most once. It may take any gap in the shift, however short, including those before the first main pulse and after the last. They're placed in the order listed, so one may take the room that two later ones could have shared.
- A pulse that could never be fired gets the whole day refused, even if it's only on standby.
- A load of 0 is the same as no load, and needs no recovery.
- Pulses may share a name, as repeats do.
- Times are plain clock readings, with no date or time zone, so a clock change during the shift isn't allowed for.
