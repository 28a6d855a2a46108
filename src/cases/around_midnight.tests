// Times that may be meant for the day before or the day after.
import pulse_clock { Day, Firing }
import server/scenarios { CommandResult }
import ../main { failure }
import ../written_days {
  again_at, clock, cooling, fired_at, hour, hours, limited, misspelled_shot, pulse, shot, two_shots,
  visit,
}
import ./printed { Sections, counts, run_day, sections }

fn on_shift(start: Str, end: Str) -> Day { Day { ..two_shots, shift: hours(start, end) } }

fn early_visit(name: Str, start: Str, next_day: Str) -> CommandResult {
  failure(
    1,
    "visit {name} at {start} is over before the shift begins"
      + " (write {next_day} if it's the next day, or else leave it out)",
  )
}

fn early_now(now: Str, next_day: Str) -> CommandResult {
  failure(
    1,
    "now is {now}, which is before the shift begins (write {next_day} if it's the next day)",
  )
}

fn a_day_old(name: Str, start: Str, next_day: Str) -> CommandResult {
  failure(
    1,
    "fired pulse {name} at {start} is a day or more before now"
      + " (write {next_day} if it's the next day); a pulse which no longer counts can be left out",
  )
}

// Visits

test "a night shift's visit after midnight is refused or inside it, and never listed"
    with scenarios {
  night = on_shift("22:00", "30:00")
  expect run_day(Day { ..night, visits: [visit("tour", "01:00", "02:00")] })
    == early_visit("tour", "01:00:00", "25:00:00")
  expect sections(Day { ..night, visits: [visit("tour", "25:00", "26:00")] }) == sections(night)
  expect sections(night) == Sections {
    in_shift: ["22:00:00|22:00:08|main|a|-", "22:20:08|22:20:16|main|b|coil: recovery"],
  }
}

test "a night shift's visit isn't lost because it was written as the clock shows it"
    with scenarios {
  night = Day { ..on_shift("22:00", "30:00"), systems: [cooling("coil", [(400, 3 * hour)])] }
  expect run_day(Day { ..night, visits: [visit("tour", "01:00", "02:00")] })
    == early_visit("tour", "01:00:00", "25:00:00")
  expect sections(Day { ..night, visits: [visit("tour", "25:00", "26:00")] }).in_shift.last()
    == "26:15:00|26:15:08|main|b|tour: hall access until 26:00:00, then 15m clearance"
}

test "a visit that may be last night's is refused, if it would reach into the shift"
    with scenarios {
  repair = visit("repair", "23:30", each("24:30", "23:45:01"))
  expect run_day(Day { ..on_shift("00:00", "08:00"), visits: [repair] }) == failure(
    1,
    "visit repair at 23:30:00 comes after the shift (if it's last night's, add 24 hours to the"
      + " day's other times, so that the shift is 24:00:00 to 32:00:00, and if it's tonight's,"
      + " add them to its times too)",
  )
}

test "a late visit is only listed, if last night's would be cleared by the shift's start"
    with scenarios {
  day = Day { ..on_shift("00:00", "08:00"), visits: [visit("repair", "23:30", "23:45")] }
  expect sections(day) == Sections {
    visits: ["23:30:00|23:45:00|repair"],
    in_shift: ["00:00:00|00:00:08|main|a|-", "00:20:08|00:20:16|main|b|coil: recovery"],
  }
}

test "with 24 hours added to the shift, last night's visit and tonight's are told apart"
    with scenarios {
  day = on_shift("24:00", "32:00")
  expect sections(Day { ..day, visits: [visit("repair", "23:30", "24:30")] }) == Sections {
    in_shift: [
      "24:45:00|24:45:08|main|a|repair: hall access until 24:30:00, then 15m clearance",
      "25:05:08|25:05:16|main|b|coil: recovery",
    ],
  }

  expect sections(Day { ..day, visits: [visit("repair", "47:30", "48:30")] })
    == Sections { ..sections(day), visits: ["47:30:00|48:30:00|repair"] }
}

test "a late visit that touches the shift is taken as tonight's" with scenarios {
  day = Day { ..on_shift("00:00", "24:00"), visits: [visit("repair", "23:30", "24:30")] }
  expect sections(day) == Sections {
    in_shift: ["00:00:00|00:00:08|main|a|-", "00:20:08|00:20:16|main|b|coil: recovery"],
  }
}

test "the library takes a late visit as it's given" {
  repair = visit("repair", "23:30", each("24:30", "23:45:01", "23:45"))
  expect pulse_clock.plan(Day { ..on_shift("00:00", "08:00"), visits: [repair] }).main[0].start == 0
}

// A night shift's now and log

test "a night shift's now is refused if it's written as the clock shows it" with scenarios {
  expect run_day(again_at("01:10", on_shift("22:00", "30:00"), []))
    == early_now("01:10:00", "25:10:00")
}

test "a night shift's fired pulse is refused if it's written as the clock shows it" with scenarios {
  day = again_at("25:10", on_shift("22:00", "30:00"), [fired_at("01:00", shot("a"))])
  expect run_day(day) == a_day_old("a", "01:00:00", "25:00:00")
}

test "mistakes are named one at a time: a visit, now, the log and then a load" with scenarios {
  var day = again_at("01:10", on_shift("22:00", "30:00"), [fired_at("01:00", shot("a"))])
  day.visits = [visit("repair", "02:00", "02:30")]
  day.pulses[1] = pulse("b", 8, coil: 601)
  expect run_day(day) == early_visit("repair", "02:00:00", "26:00:00")

  day.visits = [visit("repair", "26:00", "26:30")]
  expect run_day(day) == early_now("01:10:00", "25:10:00")

  day.now = clock("25:10")
  expect run_day(day) == a_day_old("a", "01:00:00", "25:00:00")

  day.fired = [fired_at("25:00", shot("a"))]
  expect run_day(day)
    == failure(1, "pulse b puts 601 on coil, whose recovery table doesn't go that high")
}

test "the library takes a night shift's now and log as they're given" {
  night = on_shift("22:00", "30:00")
  expect pulse_clock.plan(again_at("01:10", night, [])).main[0].start == clock("22:00")

  logged = again_at("25:10", night, [fired_at("01:00", shot("a"))])
  expect pulse_clock.plan(logged).main[0].start == clock("25:10")
}

// Last night's pulses

test "a pulse from before midnight is logged by adding 24 hours to the other times" with scenarios {
  day = Day { ..on_shift("24:00", "25:00"), fired: [fired_at("23:59", pulse("warm-up", 5))] }
  expect sections(day) == Sections {
    fired: ["23:59:00|23:59:05|extra|warm-up|-"],
    in_shift: ["24:02:05|24:02:13|main|a|turnaround", "24:22:13|24:22:21|main|b|coil: recovery"],
  }
}

test "last night's pulse still counts, but doesn't cross off today's" with scenarios {
  (failed, list) = each((false, "extra"), (true, "failed"))
  day = Day { ..on_shift("24:00", "32:00"), fired: [fired_at("23:58", shot("a"), failed)] }
  expect counts(day) == ["Main pulses:|2 of 2 fit", "Standby pulses:|0 of 0 fit"]
  expect sections(day) == Sections {
    fired: ["23:58:00|23:58:08|{list}|a|-"],
    in_shift: [
      "24:18:08|24:18:16|main|a|coil: recovery",
      "24:38:16|24:38:24|main|b|coil: recovery",
    ],
  }
}

test "a pulse only crosses one off if it starts in the shift, wherever it ends" with scenarios {
  day = on_shift("24:00", "32:00")
  expect sections(again_at("24:01", day, [fired_at("23:59:59", shot("a"))])).fired
    == ["23:59:59|24:00:07|extra|a|-"]
  expect sections(again_at("24:01", day, [fired_at("24:00", shot("a"))])) == Sections {
    fired: ["24:00:00|24:00:08|main|a|-"],
    in_shift: ["24:20:08|24:20:16|main|b|coil: recovery"],
  }
}

// Pulses that are a day old

const yesterdays_log: List<Firing> = [fired_at("10:00", shot("x")), fired_at("11:00", shot("y"))]

test "yesterday's pulses can be logged while they're still in a window" with scenarios {
  day = again_at("36:00", on_shift("33:00", "41:00"), yesterdays_log)
  fired: List<Text> = ["10:00:00|10:00:08|extra|x|-", "11:00:00|11:00:08|extra|y|-"]
  expect sections(Day { ..day, systems: [limited("coil", 800, 48 * hour)] }) == Sections {
    fired,
    overtime: [
      "58:00:08|58:00:16|main|a|coil: limit of 800 in 48h",
      "59:00:08|59:00:16|main|b|coil: limit of 800 in 48h",
    ],
  }

  expect sections(Day { ..day, systems: [limited("coil", 800, 26 * hour)] }) == Sections {
    fired,
    in_shift: [
      "36:00:08|36:00:16|main|a|coil: limit of 800 in 26h",
      "37:00:08|37:00:16|main|b|coil: limit of 800 in 26h",
    ],
  }
}

test "a pulse that's a day old is refused if it no longer counts, or the shift is before 24:00"
    with scenarios {
  day = Day { ..on_shift("33:00", "41:00"), systems: [limited("coil", 800, 26 * hour)] }
  expect run_day(again_at("36:00:08", day, yesterdays_log))
    == a_day_old("x", "10:00:00", "34:00:00")

  night = Day { ..on_shift("22:00", "30:00"), systems: [limited("coil", 800, 48 * hour)] }
  expect run_day(again_at("25:10", night, [fired_at("01:00", shot("a"))]))
    == a_day_old("a", "01:00:00", "25:00:00")
}

test "yesterday's pulse can be logged just while its system is recovering" with scenarios {
  day = Day { ..on_shift("33:00", "41:00"), systems: [cooling("coil", [(600, 27 * hour)])] }
  log = [fired_at("10:00", shot("x"))]
  expect sections(again_at("36:00", day, log)) == Sections {
    fired: ["10:00:00|10:00:08|extra|x|-"],
    in_shift: ["37:00:08|37:00:16|main|a|coil: recovery"],
    overtime: ["64:00:16|64:00:24|main|b|coil: recovery"],
  }

  expect run_day(again_at("37:00:08", day, log)) == a_day_old("x", "10:00:00", "34:00:00")
}

test "a turnaround alone doesn't keep yesterday's pulse in the log" with scenarios {
  day = Day { ..on_shift("33:00", "41:00"), turnaround: 27 * hour }
  expect run_day(again_at("36:00", day, [fired_at("10:00", shot("x"))]))
    == a_day_old("x", "10:00:00", "34:00:00")
}

test "nobody is told to leave out yesterday's pulse while its system or its wait is unknown"
    with scenarios {
  (logged, message) = each(
    (misspelled_shot("x"), "pulse x loads coils, which isn't a system"),
    (
      pulse("x", 8, coil: 601),
      "pulse x puts 601 on coil, whose recovery table doesn't go that high",
    ),
  )

  day = again_at("36:00", on_shift("33:00", "41:00"), [fired_at("10:00", logged)])
  expect run_day(day) == failure(1, message)
}
