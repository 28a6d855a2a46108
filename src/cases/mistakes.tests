// Mistakes in a day's tables, loads and lengths, and near misses that are accepted.
import pulse_clock { Day }
import server/scenarios
import ../main { example, failure, run }
import ../sample_days { file_text }
import ../written_days { cooling, edited, minute, pulse, two_shots }
import ./printed { Sections, run_day, sections }

test "a mistake is reported, and no schedule is printed" with scenarios {
  expect run(edited(example, "13:00", "1pm"))
    == failure(1, `"shift.end": must be a time such as 08:30 or 08:30:15`)
  expect run(edited(example, ": 400", ": 901")) == failure(
    1,
    "pulse reference puts 901 on toroidal field, whose recovery table doesn't go that high",
  )
  expect run(edited(example, ": 250", ": 149"))
    == failure(1, "pulse scan 3 puts 150 on neutral beam, which allows only 149 in a window")
}

test "each of the other refusals says what to mend" with scenarios {
  expect run(edited(example, `: "neutral beam"`, `: "toroidal field"`))
    == failure(1, "two systems are named toroidal field")
  expect run(edited(example, ": 600", ": 200"))
    == failure(1, "the recovery table of toroidal field must be in order of rising load")
  expect run(edited(example, `"neutral beam": 20`, `"beam": 20`))
    == failure(1, "pulse beam conditioning loads beam, which isn't a system")
}

test "a wait of 2m that was typed for 20m is refused, even with no pulses" with scenarios {
  coil = cooling("coil", [(100, 5 * minute), (600, 2 * minute), (900, 30 * minute)])
  day = Day { ..two_shots, systems: [coil] }
  expect run_day(each(day, Day { ..day, pulses: [] }))
    == failure(1, "the recovery table of coil has a shorter wait up to 600 than in the row before")
}

test "two rows may have the same wait" with scenarios {
  day = Day { ..two_shots, systems: [cooling("coil", [(100, 5 * minute), (600, 5 * minute)])] }
  expect sections(day) == Sections {
    in_shift: ["09:00:00|09:00:08|main|a|-", "09:05:08|09:05:16|main|b|coil: recovery"],
  }
}

test "a span that's a hair off a whole second is refused, as 1.5s is" with scenarios {
  span = each("1.5s", "1.0000001s", "1s1ns", "999ns", "1.0000000001s")
  (from, field) = each(
    (`"8s"`, "pulses[0].length"),
    (`"35m"`, "systems[0].recovery[2].wait"),
    (`"1h"`, "systems[1].limits[0].window"),
    (`"15m"`, "clearance"),
    (`"3s"`, "standby[0].length"),
  )

  expect run(edited(example, from, "\"{span}\""))
    == failure(1, "\"{field}\": must be a whole number of seconds, written like 45s, 20m or 1h30m")
}

test "a length that comes to whole seconds may be written in any unit" with scenarios {
  day = Day { ..two_shots, pulses: [pulse("a", 90, coil: 400), pulse("b", 2, coil: 400)] }
  expect sections(day) == Sections {
    in_shift: ["09:00:00|09:01:30|main|a|-", "09:21:30|09:21:32|main|b|coil: recovery"],
  }

  expect run(edited(edited(file_text(day), `"90s"`, `"1.5m"`), `"2s"`, `"2000ms"`)) == run_day(day)
}
