# Notes

## Open questions about the spec
None.

## Rules that must always hold
1. Every fired pulse, failed or not, counts toward every limit, just as a planned one does.
2. No planned pulse adds load to a rolling window that then holds more whole units than its system allows.
3. No planned pulse falls during hall access or the clearance period after it.
4. No two pulses overlap, and no planned pulse starts during the turnaround after another, or loads a system that is still recovering.
5. No planned pulse starts before now, and one that is shown as fitting lies wholly inside the shift.
6. Inserting a standby pulse never delays a pulse on the main list.
7. Every main pulse that isn't crossed off gets a time, in the list's order. None waits a second longer than it has to.
8. The limit that is named for a wait really did forbid an earlier start.
9. Every listed pulse is either crossed off by its own fired pulse or still to fire, never both. A pulse from before the shift crosses nothing off.
10. A log that keeps to the timetable exactly never crosses off a pulse whose length or loads differ from the one fired.
11. Every day gets an answer, which is a timetable or a refusal that names a real mistake.
12. No timetable comes from a recovery table in which a later row waits less than an earlier one.
13. The report shows every pulse once: a fired one with just the limits that it broke, and one that is still to fire in the section that its times call for. Its counts agree with its sections.
14. The report shows every visit outside the shift once.
15. The report shows every load that's logged at under half that of the pulse it crossed off, and no other.

## Other rules
- A recovering system only stops the pulses that load it.
- A load between two rows of a recovery table gets the wait of the higher row, with no interpolation.
- A system that the log doesn't load is taken as recovered, with its windows empty.
- If several limits release a pulse in the same second, only one is named.
- A fired pulse lasts at least a second, even if it failed. It may end just at now, or just as the next one starts.
- A fired pulse has to be over by `now` even when that is before the shift's start.
- A pulse from 24 hours or more before now doesn't still count just because its turnaround isn't over. On a shift from 24:00 or later, one with a load on an unknown system or past a table's end is refused for that, and not for its age.
- An ambiguous name is accepted, with no warning, until it's logged. Whether it's ambiguous goes by the whole lists, with the pulses that are already crossed off.
