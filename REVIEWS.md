# Reviews

## 2027-01-08, of 9932060
**No bug found.**

### What was tried
- 5,000 drawn days, with logs, turnarounds, visits, standby lists and many ties, went through the built command. Every count, section, time and reason agreed with a separate model that tries every second.
- About 90 spellings of lengths and times. Repeated, null and misspelled fields, fractional loads, and loads of 2^63 - 1. Names that are empty, wide or hold control characters.
- A file that's empty, cut short, doubled, not UTF-8, a link or a folder, the report piped back in, and a full or closed output.
- Night shifts, the README's way to log a pulse from before midnight, and a pulse logged twice.
- Large days. A million pulses took 4 seconds, 20,000 on each list with 20 systems took 3, and a log of 86,400 inside one window took 6.

The library was tried through the command and examples/demo.stet.

### For the owner to decide
Each of these follows the rules as they're written, but could hurt a user. Worst first. Unless it says otherwise, the day has a clearance of 15m, a turnaround of 3m, a coil that needs 20m after a load of up to 600, and main pulses `a` and `b` (8s, coil 400).

1. **A fired pulse with the wrong hours loses its wait.** The shift is 13:50 to 17:00, now is 14:05, and `a`, fired at 2 p.m., is logged at `2:00`. It's crossed off, and `b` is planned at 14:05:00, fifteen minutes too soon. The only sign is `02:00:00` in its row. Should a fired pulse from before the shift be flagged, as such a visit is?
2. **The command can't plan again under a window longer than a day.** The coil has only a limit of 800 in `48h`. As README.md says, write today's shift as 33:00 to 41:00 and now as 36:00, and log yesterday's two pulses of 400 at 10:00 and 11:00. The day is refused, with the advice to write 34:00, which is the wrong day. If they're left out, `a` is planned at 36:00:00, and overfills the window. Starting the shift at 09:00 gets round it, and gives the right 58:00:08, but README.md doesn't say so. Should a pulse that still counts be accepted?
3. **A night shift's visit can be missed near its end.** On a shift from 22:00 to 30:00, with now at 29:50, a visit from `06:00` to `07:00` isn't refused, and `b` goes on overtime at 30:10:08, during the visit that was meant. That visit is at least listed as outside the shift. On a shift from 08:00 to 32:00, with now at 31:30, one from `07:30` to `07:50` is neither refused nor listed, since its clearance reaches the shift, and `a` is planned at 31:30:00. Should either be refused?
4. **A standby pulse can cross off a main pulse, when the timetable is followed exactly.** In the turnaround ticket's day, rename the standby `check` to `scan`. It's planned at 09:06:10, before the main `scan`. Log it and the two pulses before it as planned, and the main scan (10s, coil 400) is gone, while the standby one is planned again. Should a name that's on both lists be flagged?
5. **A `now` with the wrong hours plans in the past.** `2:05` on a shift from 13:50, or `06:05` on one from 22:00 to 30:00, with no log, plans from the shift's start. The only sign is the `Now:` line.
6. **A pulse that's missing from the log is planned again at once,** with no wait, as README.md warns.

## 2027-01-08, of 75f5073
**No bug found.** This second review looked where the first didn't.

### What was tried
- 3,000 drawn days with real hours and waits, planned again after every pulse that they'd timed: 32,100 plans. With no name repeated, a day that kept to its timetable never moved a time, broke a limit or lost a pulse. Nor did any time move when 24 hours were added, systems and visits were shuffled, visits and limits were given twice, or the standby list was dropped.
- 30,000 drawn lengths, in every unit from nanoseconds to years, with fractions, signs, spaces and ISO forms. The 5,985 that were accepted all had their exact value, and none panicked.
- A system named twice in one pulse's loads, escaped names, values of the wrong JSON type, a byte-order mark, UTF-16, a million nested brackets, direction marks, and names that differ only in their encoding. Input that arrives in pieces, a closed input, and odd arguments.
- The library, added to a separate project and called from there, with the largest times and loads too.
- Days with many visits, systems or recovery rows. 10,000 systems or rows took under 2 seconds. Visits cost most: with as many main and standby pulses between them, 500 took 0.2 seconds, 2,000 took 10, and 4,000 were stopped after a minute. No real day has that many.

### For the owner to decide
These are further to the six above, and also follow the rules as they're written. Worst first. The day is the same as above, with a shift from 09:00 to 10:00 unless it says otherwise.

7. **A visit that runs up to or over midnight is missed by the shift that starts then.** The shift is 00:00 to 08:00, and a visit from `23:30` to `00:30` is refused with the hint "2 a.m. the next day is 26:00". Follow that and write `24:30`, and `a` is planned at 00:00:00, with people in the hall. A visit from `23:30` to `23:55` loses its clearance in the same way. Both are listed as outside the shift, but on a shift from 00:00 to 24:00 the first isn't even listed. Writing the shift as 24:00 to 32:00 gives the right 24:45:00, but README.md only gives that advice for a fired pulse. Should such a visit be refused, or the advice cover it?
8. **A fired pulse whose load is left out loses its wait, with no sign.** Now is 09:01, and `a` is logged at 09:00 with `"loads": {}`. It crosses off the listed `a` (coil 400), and `b` is planned at 09:03:08, not 09:20:08. A load of 40 typed for 400 does the same, if the table has a short wait for it. The report shows no loads. Should it flag a pulse that's logged with less load than the one that it crosses off?
9. **A clock change cuts a wait short,** as NOTES.md allows. On a shift from 22:00 to 30:00, `a` is fired at `25:55`, and five minutes later the clocks jump to `27:00`. With that as now, `b` is planned at once, fifteen minutes too soon. Should README.md say to keep to the old clock until the shift ends?
10. **Yesterday's pulse crosses off today's.** As README.md says, write a shift from midnight as 24:00 to 32:00, and log last night's `a` at `23:58` so that its heat counts. Today's `a` is crossed off, and the report says `1 of 1 fit`. A daily reference shot would go this way. Its row does say `main`, and logging it under another name gets round it. Should a pulse from before the shift cross anything off?
11. **Two standby pulses with one name can be swapped,** much as in 4. List `check` (2s, coil 100) and then `check` (2s, no loads). The second is planned first, at 09:03:08. Log `a` and it as planned, and the first is crossed off, while the one just fired is planned again. Should the loads decide between pulses with one name?
12. **A shot that went past the recovery table can't be logged.** With `a` fired at a load of 601, the day is refused until a row is added. That's safe, but the quickest way to get a plan is to log 600, which may cut the wait short. Should the refusal say to add a row?
13. **A pulse that can't be fired until tomorrow can keep the standby list out all day.** The shift is 09:00 to 17:00, the coil has only a limit of 1000 in `24h`, and a third main pulse loads it with 600, so it goes on overtime at 33:00:08. A standby `check` (2s, coil 100) then has "no room", though the machine is idle from 09:03:16 and has 200 to spare. Should overtime that far off still be protected?
