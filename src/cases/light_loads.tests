// Loads that are logged at under half of what's listed.
import pulse_clock { Day, Pulse, System }
import server/scenarios { CommandResult }
import ../written_days { again_at, cooling, fired_at, minute, pulse, two_shots }
import ./printed { Sections, run_day, sections }

test "a pulse that's logged without its load is shown before the timetable" with scenarios {
  stdout = """
    Shift ends:      10:00:00
    Now:             09:01:00
    Main pulses:     1 of 1 fit
    Standby pulses:  0 of 0 fit

    Already fired
    Start     End       List  Pulse  Broke
    09:00:00  09:00:08  main  a      -

    Logged with under half the listed load (check their loads)
    Start     Pulse  System  Logged  Listed
    09:00:00  a      coil    0       400

    In the shift
    Start     End       List  Pulse  Held back by
    09:03:08  09:03:16  main  b      turnaround

    """

  day = again_at("09:01", two_shots, [fired_at("09:00", pulse("a", 8))])
  expect run_day(day) == CommandResult { stdout }
}

test "a load is only shown if it's under half, and its pulse didn't fail" with scenarios {
  under = fired_at("09:00", pulse("a", 8, coil: 199))
  expect sections(again_at("09:01", two_shots, [under])) == Sections {
    fired: ["09:00:00|09:00:08|main|a|-"],
    under_half: ["09:00:00|a|coil|199|400"],
    in_shift: ["09:20:08|09:20:16|main|b|coil: recovery"],
  }

  half = fired_at("09:00", pulse("a", 8, coil: 200))
  expect sections(again_at("09:01", two_shots, [half])).under_half == []

  failed = fired_at("09:00", pulse("a", 8), failed: true)
  expect sections(again_at("09:01", two_shots, [failed])).under_half == []
}

test "a standby pulse's light loads are shown in the order of the systems" with scenarios {
  listed = Day {
    ..two_shots,
    systems: two_shots.systems + [System { name: "beam" }],
    standby: [
      Pulse { name: "check", length: 2, loads: Map.of_pairs([("beam", 21), ("coil", 101)]) },
    ],
  }

  logged = Pulse { name: "check", length: 2, loads: Map.of_pairs([("beam", 10), ("coil", 50)]) }
  expect sections(again_at("09:01", listed, [fired_at("09:00", logged)])) == Sections {
    fired: ["09:00:00|09:00:02|standby|check|-"],
    under_half: ["09:00:00|check|coil|50|101", "09:00:00|check|beam|10|21"],
    in_shift: [
      "09:20:02|09:20:10|main|a|coil: recovery",
      "09:40:10|09:40:18|main|b|coil: recovery",
    ],
  }
}

test "a load's row can't send a control character to the terminal" with scenarios {
  logged = pulse("a\n\u{1B}", 8)
  day = Day {
    ..two_shots,
    systems: [cooling("c\r", [(600, 20 * minute)])],
    pulses: [Pulse { ..logged, loads: Map.of_pairs([("c\r", 400)]) }],
  }

  expect sections(again_at("09:01", day, [fired_at("09:00", logged)])).under_half
    == ["09:00:00|a\u{FFFD}\u{FFFD}|c\u{FFFD}|0|400"]
}
