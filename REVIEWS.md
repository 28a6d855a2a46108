# Reviews

## 2027-01-08, of 9932060
**No bug found.**

### What was tried
- 5,000 drawn days, with logs, turnarounds, visits, standby lists and many ties, went through the built command. Every count, section, time and reason agreed with a separate model that tries every second.
- About 90 spellings of lengths and times. Repeated, null and misspelled fields, fractional loads, and loads of 2^63 - 1. Names that are empty, wide or hold control characters.
- A file that's empty, cut short, doubled, not UTF-8, a link or a folder, the report piped back in, and a full or closed output.
- Night shifts, the README's way to log a pulse from before midnight, and a pulse logged twice.
- Large days. A million pulses took 4 seconds, 20,000 on each list with 20 systems took 3, and a log of 86,400 inside one window took 6.

The library was tried through the command and examples/demo.stet.

### For the owner to decide
Each of these follows the rules as they're written, but could hurt a user. Worst first. Unless it says otherwise, the day has a clearance of 15m, a turnaround of 3m, a coil that needs 20m after a load of up to 600, and main pulses `a` and `b` (8s, coil 400).

1. **A fired pulse with the wrong hours loses its wait.** The shift is 13:50 to 17:00, now is 14:05, and `a`, fired at 2 p.m., is logged at `2:00`. It's crossed off, and `b` is planned at 14:05:00, fifteen minutes too soon. The only sign is `02:00:00` in its row. Should a fired pulse from before the shift be flagged, as such a visit is?
2. **The command can't plan again under a window longer than a day.** The coil has only a limit of 800 in `48h`. As README.md says, write today's shift as 33:00 to 41:00 and now as 36:00, and log yesterday's two pulses of 400 at 10:00 and 11:00. The day is refused, with the advice to write 34:00, which is the wrong day. If they're left out, `a` is planned at 36:00:00, and overfills the window. Starting the shift at 09:00 gets round it, and gives the right 58:00:08, but README.md doesn't say so. Should a pulse that still counts be accepted?
3. **A night shift's visit can be missed near its end.** On a shift from 22:00 to 30:00, with now at 29:50, a visit from `06:00` to `07:00` isn't refused, and `b` goes on overtime at 30:10:08, during the visit that was meant. That visit is at least listed as outside the shift. On a shift from 08:00 to 32:00, with now at 31:30, one from `07:30` to `07:50` is neither refused nor listed, since its clearance reaches the shift, and `a` is planned at 31:30:00. Should either be refused?
4. **A standby pulse can cross off a main pulse, when the timetable is followed exactly.** In the turnaround ticket's day, rename the standby `check` to `scan`. It's planned at 09:06:10, before the main `scan`. Log it and the two pulses before it as planned, and the main scan (10s, coil 400) is gone, while the standby one is planned again. Should a name that's on both lists be flagged?
5. **A `now` with the wrong hours plans in the past.** `2:05` on a shift from 13:50, or `06:05` on one from 22:00 to 30:00, with no log, plans from the shift's start. The only sign is the `Now:` line.
6. **A pulse that's missing from the log is planned again at once,** with no wait, as README.md warns.
