# Notes

## Open questions about the spec
None.

## Rules that must always hold
1. No planned pulse adds load to a rolling window that then holds more whole units than its system allows, with the fired pulses counted.
2. No planned pulse falls during hall access or the clearance period after it.
3. No planned pulse loads a system that is still recovering from any pulse, planned or fired, and no two pulses overlap.
4. Inserting a standby pulse never delays a pulse on the main list.
5. Every pulse on my list that isn't crossed off gets a time, in my order, and none waits a second longer than it has to.
6. The limit that is named for a wait really did forbid an earlier start.
7. A pulse that is shown as fitting lies wholly inside the shift.
8. Every day gets an answer, which is a timetable or a refusal that names a real mistake.
9. The report shows every pulse that is still to fire once, in the section that its times call for, and its counts agree with its sections.
10. Every visit outside the shift is shown once in the report, unless the day is refused.
11. No timetable comes from a recovery table in which a later row waits less than an earlier one.
12. No planned pulse starts before now.
13. Every listed pulse is either crossed off by its own fired pulse or planned, never both. A pulse from before the shift crosses nothing off.
14. Every fired pulse counts toward every limit, and is shown once, with just the limits that it broke.
15. No planned pulse starts before the turnaround after the pulse before it, planned or fired, is over.
16. A turnaround of 0s is the same as none: it moves no pulse, and is never named.
17. Every load that's logged at under half that of the pulse it crossed off is shown, and no other.
18. A log that keeps to the timetable exactly never crosses off a pulse whose length or loads differ from the one fired.

## Other rules
- All of a pulse's load counts in every rolling window that it touches, so it counts from its start until one window after its end.
- A recovering system only stops the pulses that load it. To stop every pulse, give each a load of at least 1 on that system.
- A load between two rows of a recovery table gets the wait of the higher row, with no interpolation. A load past the table's end gets the day refused.
- A short pulse never overtakes one that no longer fits in the shift. The pulses that overrun get the times that they would have on overtime, and no standby pulse may delay those times either.
- Every fired pulse, failed or not, counts toward recovery and rolling limits as a planned one does. A system that the log doesn't load is taken as recovered, with its windows empty.
- A day is refused if its main list, standby list and log have over two billion entries in all, crossed off or not.
- If several limits release a pulse in the same second, only one is named.
- A hall visit that began before the shift, or comes after it, still counts.
- The command refuses a visit that's over and cleared before the shift begins, if 24 hours later it would begin before the shift ends. The library takes its seconds as they're given.
- Each standby pulse is fired at most once. It may take any gap in the shift that the limits allow, including those before the first main pulse and after the last. They're placed in the order listed, so one may take the room that two later ones could have shared.
- A standby pulse's own turnaround has to be over by the start of the next pulse, even one on overtime.
- A pulse that could never be fired gets the whole day refused, even if it's only on standby, unless it's crossed off.
- A fired pulse lasts at least a second, even if it failed. It may end just at now, or just as the next one starts.
- A fired pulse has to be over by `now` even when that is before the shift's start.
- A pulse from 24 hours or more before now doesn't still count just because its turnaround isn't over. On a shift from 24:00 or later, one with a load on an unknown system or past a table's end is refused for that, and not for its age.
- A load of 0 is the same as no load, and needs no recovery.
- Pulses may share a name, as repeats do. An ambiguous one is accepted, with no warning, until it's logged.
- Whether a name is ambiguous goes by the whole lists, with the pulses that are already crossed off.
- Times are plain clock readings, with no date or time zone, so a clock change during the shift isn't allowed for.
