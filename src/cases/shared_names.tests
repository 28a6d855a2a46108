// Standby pulses that share a name with another pulse.
import pulse_clock { Day, Problem }
import server/scenarios
import ../written_days { again_at, fired_at, pulse, shot, two_shots }
import ./printed { Sections, ambiguous, run_day, sections }

const first_shot = fired_at("09:00", shot("a"))
const first_row = "09:00:00|09:00:08|main|a|-"
const second_row = "09:20:08|09:20:16|main|b|coil: recovery"

test "a log can't name a standby pulse that shares its name with a different pulse" with scenarios {
  (name, listed) = each(
    ("b", Day { ..two_shots, standby: [pulse("b", 2)] }),
    ("check", Day { ..two_shots, standby: [pulse("check", 2, coil: 100), pulse("check", 2)] }),
  )

  day = again_at("09:04", listed, [first_shot, fired_at("09:03:08", pulse(name, 2))])
  expect run_day(day) == ambiguous(name)
  expect pulse_clock.plan(day) fails Problem(problem) and problem == :ambiguous_name(name)
}

test "a shared name is accepted until it would cross a pulse off" with scenarios {
  namesake = pulse("b", 2)
  day = Day { ..two_shots, standby: [namesake] }
  expect sections(day)
    == Sections { in_shift: [first_row, "09:03:08|09:03:10|standby|b|turnaround", second_row] }

  failed = again_at("09:04", day, [first_shot, fired_at("09:03:08", namesake, failed: true)])
  expect sections(failed) == Sections {
    fired: [first_row, "09:03:08|09:03:10|failed|b|-"],
    in_shift: ["09:06:10|09:06:12|standby|b|turnaround", second_row],
  }

  early = Day { ..day, fired: [fired_at("08:00", namesake)] }
  expect sections(early) == Sections { ..sections(day), fired: ["08:00:00|08:00:02|extra|b|-"] }
}

test "a name on both lists is accepted if its pulses are alike, and the main one goes first"
    with scenarios {
  day = Day { ..two_shots, standby: [shot("a")] }
  expect sections(again_at("09:01", day, [first_shot])) == Sections {
    fired: [first_row],
    in_shift: [second_row, "09:40:16|09:40:24|standby|a|coil: recovery"],
  }
}

test "pulses that only differ by a load of 0 may share a name" with scenarios {
  check = pulse("check", 2)
  day = Day { ..two_shots, standby: [pulse("check", 2, coil: 0), check] }
  expect sections(again_at("09:04", day, [first_shot, fired_at("09:03:08", check)])) == Sections {
    fired: [first_row, "09:03:08|09:03:10|standby|check|-"],
    in_shift: ["09:06:10|09:06:12|standby|check|turnaround", second_row],
  }
}
