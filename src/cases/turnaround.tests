// The control room's wait after every pulse.
import pulse_clock { Day }
import server/scenarios { CommandResult }
import ../main { failure, run }
import ../sample_days { file_text }
import ../written_days { again_at, edited, fired_at, hours, minute, pulse, shot, two_shots, visit }
import ./printed { Sections, run_day, sections }

const ref = shot("ref")
const gas = pulse("gas", 2)

// Each list has a pulse with no loads, which only the turnaround makes wait.
const gas_day = Day {
  ..two_shots,
  pulses: [ref, gas, pulse("scan", 10, coil: 400)],
  standby: [pulse("check", 2)],
}

const gas_report = """
  Shift ends:      10:00:00
  Main pulses:     3 of 3 fit
  Standby pulses:  1 of 1 fit

  In the shift
  Start     End       List     Pulse  Held back by
  09:00:00  09:00:08  main     ref    -
  09:03:08  09:03:10  main     gas    turnaround
  09:06:10  09:06:12  standby  check  turnaround
  09:20:08  09:20:18  main     scan   coil: recovery

  """

test "a pulse on either list waits for the turnaround, whatever it loads" with scenarios {
  expect run_day(gas_day) == CommandResult { stdout: gas_report }
}

test "a turnaround of 0s, or none, holds nothing back" with scenarios {
  without = Day { ..gas_day, turnaround: 0 }
  expect not file_text(without).contains("turnaround")
  expect sections(without) == Sections {
    in_shift: [
      "09:00:00|09:00:08|main|ref|-",
      "09:00:08|09:00:10|main|gas|-",
      "09:00:10|09:00:12|standby|check|another pulse",
      "09:20:08|09:20:18|main|scan|coil: recovery",
    ],
  }

  expect run(edited(file_text(gas_day), `"180s"`, `"0s"`)) == run_day(without)
}

test "a long turnaround outlasts a recovery, and puts a pulse on overtime" with scenarios {
  expect sections(Day { ..gas_day, turnaround: 30 * minute, standby: [] }) == Sections {
    in_shift: ["09:00:00|09:00:08|main|ref|-", "09:30:08|09:30:10|main|gas|turnaround"],
    overtime: ["10:00:10|10:00:20|main|scan|turnaround"],
  }
}

test "a turnaround that ends in the same second as a recovery is the one named" with scenarios {
  expect sections(Day { ..two_shots, turnaround: 20 * minute })
    == Sections { in_shift: ["09:00:00|09:00:08|main|a|-", "09:20:08|09:20:16|main|b|turnaround"] }
}

test "a turnaround may run past the shift's end, or into a visit" with scenarios {
  expect run_day(Day { ..gas_day, shift: hours("09:00", "09:20:18") })
    == CommandResult { stdout: edited(gas_report, "10:00:00", "09:20:18") }
  expect run_day(Day { ..gas_day, visits: [visit("tour", "09:21", "09:30")] })
    == CommandResult { stdout: gas_report }
}

test "a pulse from before the shift needs its turnaround" with scenarios {
  expect sections(Day { ..gas_day, fired: [fired_at("08:59", pulse("warm-up", 5))] }) == Sections {
    fired: ["08:59:00|08:59:05|extra|warm-up|-"],
    in_shift: [
      "09:02:05|09:02:13|main|ref|turnaround",
      "09:05:13|09:05:15|main|gas|turnaround",
      "09:08:15|09:08:17|standby|check|turnaround",
      "09:22:13|09:22:23|main|scan|coil: recovery",
    ],
  }
}

test "a broken turnaround is given first, and a failed pulse needs its own" with scenarios {
  day = again_at("09:02", gas_day, [
    fired_at("09:00", ref),
    fired_at("09:01", pulse("probe", 2, coil: 50), failed: true),
  ])

  expect sections(day) == Sections {
    fired: [
      "09:00:00|09:00:08|main|ref|-",
      "09:01:00|09:01:02|failed|probe|turnaround; coil: recovery",
    ],
    in_shift: [
      "09:04:02|09:04:04|main|gas|turnaround",
      "09:07:04|09:07:06|standby|check|turnaround",
      "09:21:02|09:21:12|main|scan|coil: recovery",
    ],
  }
}

test "a pulse may be fired just as a turnaround ends, and not a second sooner" with scenarios {
  (start, gas_row, check_times) = each(
    ("09:03:07", "09:03:07|09:03:09|main|gas|turnaround", "09:06:09|09:06:11"),
    ("09:03:08", "09:03:08|09:03:10|main|gas|-", "09:06:10|09:06:12"),
  )

  day = again_at("09:04", gas_day, [fired_at("09:00", ref), fired_at(start, gas)])
  expect sections(day) == Sections {
    fired: ["09:00:00|09:00:08|main|ref|-", gas_row],
    in_shift: [
      "{check_times}|standby|check|turnaround",
      "09:20:08|09:20:18|main|scan|coil: recovery",
    ],
  }
}

test "a turnaround is checked as the clearance is" with scenarios {
  misfit = "must be a whole number of seconds, written like 45s, 20m or 1h30m"
  (span, reason) = each(
    (`"1.5s"`, misfit),
    (`"-3m"`, misfit),
    (`"1000000001s"`, misfit),
    ("180", "must be a string"),
  )

  (from, field) = each((`"180s"`, "turnaround"), (`"900s"`, "clearance"))
  expect run(edited(file_text(gas_day), from, span)) == failure(1, "\"{field}\": {reason}")
}
