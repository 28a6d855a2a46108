// Visits outside the shift. Those that may be meant for another day are in around_midnight.tests.
import pulse_clock { Day }
import server/scenarios { CommandResult }
import ../main { run }
import ../sample_days { file_text }
import ../written_days { edited, hours, two_shots, visit }
import ./printed { Sections, sections }

test "a visit at 2 p.m. that was typed as 2:00 is shown before the timetable" with scenarios {
  day = Day {
    ..two_shots,
    shift: hours("13:50", "17:00"),
    visits: [visit("leak check", "14:00", "14:30")],
  }

  stdout = """
    Shift ends:      17:00:00
    Main pulses:     2 of 2 fit
    Standby pulses:  0 of 0 fit

    Visits outside the shift (check their hours)
    Start     End       Visit
    02:00:00  02:30:00  leak check

    In the shift
    Start     End       List  Pulse  Held back by
    13:50:00  13:50:08  main  a      -
    14:10:08  14:10:16  main  b      coil: recovery

    """

  mistyped = edited(edited(file_text(day), "14:00:00", "2:00"), "14:30:00", "2:30")
  expect run(mistyped) == CommandResult { stdout }
}

test "a visit that takes even a second of the shift isn't listed, and ties keep their order"
    with scenarios {
  day = Day {
    ..two_shots,
    shift: hours("13:50", "17:00"),
    visits: [
      visit("e", "17:00", "17:30"),
      visit("d", "16:59:59", "17:30"),
      visit("c", "13:00", "13:35"),
      visit("b", "13:00", "13:35:01"),
      visit("a", "13:00", "13:10"),
    ],
  }

  expect sections(day) == Sections {
    visits: ["13:00:00|13:35:00|c", "13:00:00|13:10:00|a", "17:00:00|17:30:00|e"],
    in_shift: [
      "13:50:01|13:50:09|main|a|b: hall access until 13:35:01, then 15m clearance",
      "14:10:09|14:10:17|main|b|coil: recovery",
    ],
  }
}

test "a listed visit holds back a pulse on overtime, if its hours say so" with scenarios {
  (start, end, overtime) = each(
    ("00:05", "00:30", "24:10:08|24:10:16|main|b|coil: recovery"),
    (
      "24:05",
      "24:30",
      "24:45:00|24:45:08|main|b|tour: hall access until 24:30:00, then 15m clearance",
    ),
  )

  day = Day { ..two_shots, shift: hours("23:50", "24:00"), visits: [visit("tour", start, end)] }
  expect sections(day) == Sections {
    visits: ["{start}:00|{end}:00|tour"],
    in_shift: ["23:50:00|23:50:08|main|a|-"],
    overtime: [overtime],
  }
}

test "a listed visit's name can't send a control character to the terminal" with scenarios {
  day = Day { ..two_shots, visits: [visit("a\n\r\u{1B}b", "02:00", "02:30")] }
  expect sections(day).visits == ["02:00:00|02:30:00|a\u{FFFD}\u{FFFD}\u{FFFD}b"]
}
