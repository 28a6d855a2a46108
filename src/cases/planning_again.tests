// Planning from now, with a log of the pulses that have been fired.
import pulse_clock { Day, Problem, System }
import server/scenarios { CommandResult }
import ../main { failure }
import ../written_days {
  again_at, clock, cooling, fired_at, hour, hours, limited, minute, misspelled_shot, pulse, shot,
  two_shots, visit,
}
import ./printed { Sections, ambiguous, counts, run_day, sections, summary }

const ref = shot("ref")
const check = pulse("check", 2, beam: 20)

// It has a rolling limit, a name that's repeated and a standby pulse.
const scans = Day {
  ..two_shots,
  shift: hours("09:00", "11:00"),
  turnaround: 0,
  systems: [cooling("coil", [(100, 5 * minute), (600, 20 * minute)]), limited("beam", 250, hour)],
  pulses: [ref, pulse("scan", 10, coil: 400, beam: 100), pulse("scan", 12, coil: 400, beam: 100)],
  standby: [check],
}

test "with no log, both lists are planned from now" with scenarios {
  stdout = """
    Shift ends:      11:00:00
    Now:             10:30:00
    Main pulses:     2 of 3 fit
    Standby pulses:  1 of 1 fit

    In the shift
    Start     End       List     Pulse  Held back by
    10:30:00  10:30:08  main     ref    -
    10:30:08  10:30:10  standby  check  another pulse
    10:50:08  10:50:18  main     scan   coil: recovery

    Only with overtime
    Start     End       List  Pulse  Held back by
    11:10:18  11:10:30  main  scan   coil: recovery

    """

  expect run_day(again_at("10:30", scans, [])) == CommandResult { stdout }
}

test "after a late start, a failed pulse still counts, and is planned again" with scenarios {
  stdout = """
    Shift ends:      11:00:00
    Now:             09:45:00
    Main pulses:     2 of 2 fit
    Standby pulses:  1 of 1 fit

    Already fired
    Start     End       List    Pulse  Broke
    09:05:00  09:05:08  main    ref    -
    09:30:00  09:30:04  failed  scan   -

    In the shift
    Start     End       List     Pulse  Held back by
    09:45:00  09:45:02  standby  check  -
    09:50:04  09:50:14  main     scan   coil: recovery
    10:30:04  10:30:16  main     scan   beam: limit of 250 in 1h

    """

  day = again_at("09:45", scans, [
    fired_at("09:30", pulse("scan", 4, coil: 400, beam: 100), failed: true),
    fired_at("09:05", ref),
  ])

  expect run_day(day) == CommandResult { stdout }
}

test "a log needs no now, and a now before the shift only adds its line" with scenarios {
  day = Day { ..scans, fired: [fired_at("08:50", shot("warm-up"))] }
  expect counts(day) == ["Main pulses:|3 of 3 fit", "Standby pulses:|1 of 1 fit"]
  expect summary(day) == ["Shift ends:|11:00:00"] + counts(day)
  expect sections(day) == Sections {
    fired: ["08:50:00|08:50:08|extra|warm-up|-"],
    in_shift: [
      "09:00:00|09:00:02|standby|check|-",
      "09:10:08|09:10:16|main|ref|coil: recovery",
      "09:30:16|09:30:26|main|scan|coil: recovery",
      "09:50:26|09:50:38|main|scan|coil: recovery",
    ],
  }

  with_now = Day { ..day, now: clock("08:55") }
  expect summary(with_now) == ["Shift ends:|11:00:00", "Now:|08:55:00"] + counts(day)
  expect sections(with_now) == sections(day)
}

test "a log that broke limits says which, and still gets a plan" with scenarios {
  day = again_at("09:03", scans, [
    fired_at("09:00", ref, failed: true),
    fired_at("09:02", pulse("probe", 2, coil: 50, beam: 300)),
  ])

  expect sections(day) == Sections {
    fired: [
      "09:00:00|09:00:08|failed|ref|-",
      "09:02:00|09:02:02|extra|probe|coil: recovery; beam: limit of 250 in 1h",
    ],
    in_shift: [
      "09:20:08|09:20:16|main|ref|coil: recovery",
      "10:02:02|10:02:12|main|scan|beam: limit of 250 in 1h",
      "10:02:12|10:02:14|standby|check|another pulse",
      "10:22:12|10:22:24|main|scan|coil: recovery",
    ],
  }
}

test "a pulse that broke every kind of limit has them all, in order" with scenarios {
  listed = Day {
    ..two_shots,
    systems: [System { ..limited("coil", 700, hour), recovery: two_shots.systems[0].recovery }],
    visits: [visit("repair", "09:01", "09:05")],
  }

  day = again_at("09:03", listed, [fired_at("09:00", shot("a")), fired_at("09:02", shot("b"))])
  expect counts(day) == ["Main pulses:|0 of 0 fit", "Standby pulses:|0 of 0 fit"]
  expect sections(day) == Sections {
    fired: [
      "09:00:00|09:00:08|main|a|-",
      "09:02:00|09:02:08|main|b|turnaround; coil: recovery; coil: limit of 700 in 1h;"
        + " repair: hall access until 09:05:00, then 15m clearance",
    ],
  }
}

test "fired pulses cross off the main list, then standby, and are then extras" with scenarios {
  day = again_at("09:10:02", scans, [
    fired_at("09:06", pulse("scan", 10, coil: 90, beam: 100)),
    fired_at("09:10", check),
    fired_at("09:08", check),
  ])

  expect counts(day) == ["Main pulses:|2 of 2 fit", "Standby pulses:|0 of 0 fit"]
  expect sections(day) == Sections {
    fired: [
      "09:06:00|09:06:10|main|scan|-",
      "09:08:00|09:08:02|standby|check|-",
      "09:10:00|09:10:02|extra|check|-",
    ],
    under_half: ["09:06:00|scan|coil|90|400"],
    in_shift: [
      "09:11:10|09:11:18|main|ref|coil: recovery",
      "09:31:18|09:31:30|main|scan|coil: recovery",
    ],
  }

  expect run_day(Day { ..day, standby: [pulse("scan", 2), check] }) == ambiguous("scan")
}

test "a pulse that's fired on overtime crosses one off" with scenarios {
  day = again_at("10:06", two_shots, [fired_at("10:05", shot("a"))])
  expect counts(day) == ["Main pulses:|0 of 1 fit", "Standby pulses:|0 of 0 fit"]
  expect sections(day) == Sections {
    fired: ["10:05:00|10:05:08|main|a|-"],
    overtime: ["10:25:08|10:25:16|main|b|coil: recovery"],
  }
}

test "a pulse may be logged just as another ends" with scenarios {
  day = again_at("09:45", scans, [fired_at("09:05", ref), fired_at("09:05:08", check)])
  expect sections(day) == Sections {
    fired: ["09:05:00|09:05:08|main|ref|-", "09:05:08|09:05:10|standby|check|-"],
    in_shift: ["09:45:00|09:45:10|main|scan|-", "10:05:10|10:05:22|main|scan|coil: recovery"],
  }
}

test "after the shift, the rest are on overtime, and a broken clearance is shown" with scenarios {
  visited = Day { ..scans, visits: [visit("leak check", "10:30", "10:40")] }
  too_soon = again_at("11:05", visited, [fired_at("10:54:59", ref)])
  expect counts(too_soon) == ["Main pulses:|0 of 2 fit", "Standby pulses:|0 of 1 fit"]
  expect sections(too_soon) == Sections {
    fired: [
      "10:54:59|10:55:07|main|ref|leak check: hall access until 10:40:00, then 15m clearance",
    ],
    overtime: [
      "11:15:07|11:15:17|main|scan|coil: recovery",
      "11:35:17|11:35:29|main|scan|coil: recovery",
    ],
    no_room: ["check"],
  }

  cleared = again_at("11:05", visited, [fired_at("10:55", ref)])
  expect sections(cleared).fired == ["10:55:00|10:55:08|main|ref|-"]
}

test "a night shift is planned again after midnight" with scenarios {
  night = Day { ..scans, shift: hours("22:00", "30:00") }
  expect sections(again_at("25:10", night, [fired_at("25:00", ref)])) == Sections {
    fired: ["25:00:00|25:00:08|main|ref|-"],
    in_shift: [
      "25:10:00|25:10:02|standby|check|-",
      "25:20:08|25:20:18|main|scan|coil: recovery",
      "25:40:18|25:40:30|main|scan|coil: recovery",
    ],
  }
}

test "a log that can't be right is refused, by the command and the library" with scenarios {
  too_late = "fired pulse ref ends after now (which is the shift's start, unless it's given)"
  (day, message) = each(
    (again_at("09:05:07", scans, [fired_at("09:05", ref)]), too_late),
    (Day { ..scans, fired: [fired_at("09:05", ref)] }, too_late),
    (
      again_at("09:45", scans, [fired_at("09:05", pulse("ref", 8, coil: 601))]),
      "pulse ref puts 601 on coil, whose recovery table doesn't go that high",
    ),
    (
      again_at("09:45", scans, [fired_at("09:05", misspelled_shot("ref"))]),
      "pulse ref loads coils, which isn't a system",
    ),
    (
      again_at("09:45", scans, [fired_at("09:05", ref), fired_at("09:05:07", check)]),
      "fired pulse check overlaps fired pulse ref",
    ),
  )

  expect pulse_clock.plan(day) fails Problem(problem) and "{problem}" == message
  expect run_day(day) == failure(1, message)
}

test "a fired pulse's row can't send a control character to the terminal" with scenarios {
  odd = shot("a\n\u{1B}")
  day = Day { ..scans, pulses: [odd], visits: [visit("b\r", "10:30", "10:40")] }
  expect sections(again_at("11:05", day, [fired_at("10:35", odd)])).fired == [
    "10:35:00|10:35:08|main|a\u{FFFD}\u{FFFD}|"
      + "b\u{FFFD}: hall access until 10:40:00, then 15m clearance",
  ]
}
