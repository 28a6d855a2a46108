import ./day { Period }
import ./samples { cooling, empty_day, firing, limited, pulse, visit }

fn starts(slots: [Slot]) -> List<Int> { slots.map(slot => slot.start) }

test "a day with no pulses has an empty schedule" {
  schedule = plan(empty_day())
  expect schedule.main.is_empty() and schedule.overrun.is_empty()
}

test "a day with a problem isn't timed" {
  day = Day { ..empty_day(), pulses: [pulse("a", 5, [("coil", 1)])] }
  expect plan(day) fails :unknown_system("a", "coil")
}

test "a table that gives a heavier load a shorter wait is refused, even if nothing loads it" {
  coil = cooling("coil", [(100, 300), (600, 120), (900, 1800)])
  pulses = List.filled(each(2, 0), pulse("shot", 8, [("coil", 400)]))
  expect plan(Day { ..empty_day(), systems: [coil], pulses }) fails :wait_too_short("coil", 600)
}

test "with nothing to wait for, pulses follow each other from the start of the shift" {
  schedule = plan(Day { ..empty_day(), pulses: [pulse("a", 5), pulse("b", 7), pulse("c", 1)] })
  expect starts(schedule.main) == [1000, 1005, 1012]
  expect schedule.main.all(slot => slot.held_by is none)
}

test "a pulse waits for the slowest of the systems that it loads, and for no other" {
  coil = cooling("coil", [(10, 60), (50, 300)])
  beam = cooling("beam", [(9, 100)])
  pulses: List<Pulse> = [
    pulse("heavy", 5, [("coil", 11), ("beam", 1)]),
    pulse("beam only", 5, [("coil", 0), ("beam", 1)]),
    pulse("light", 5, [("coil", 10), ("beam", 1)]),
    pulse("last", 5, [("coil", 1), ("beam", 1)]),
  ]

  main = plan(Day { ..empty_day(), systems: [coil, beam], pulses }).main
  expect starts(main) == [1000, 1105, 1305, 1410]
  expect main[1].held_by == :recovery(beam)
  expect main[2].held_by == :recovery(coil)
  expect main[3].held_by == :recovery(beam)
}

test "a pulse fits if it's over as the shift ends, even if its recovery isn't" {
  pulses: List<Pulse> = [pulse("a", 1000, [("coil", 1)]), pulse("b", 1, [("coil", 1)])]
  schedule = plan(Day { ..empty_day(), systems: [cooling("coil", [(1, 60)])], pulses })
  expect starts(schedule.main) == [1000]
  expect starts(schedule.overrun) == [2060]
}

test "a short pulse doesn't overtake one that overruns" {
  schedule = plan(Day { ..empty_day(), pulses: [pulse("long", 1001), pulse("short", 1)] })
  expect schedule.main.is_empty()
  expect starts(schedule.overrun) == [1000, 2001]
}

fn beam_pulses(loads: [Int]) -> List<Pulse> { loads.map(load => pulse("p", 5, [("beam", load)])) }

test "a window may be filled exactly, and then a pulse waits for just enough load to leave it" {
  beam = limited("beam", [(100, 10)])
  main = plan(Day { ..empty_day(), systems: [beam], pulses: beam_pulses([3, 3, 4, 4, 3]) }).main
  expect starts(main) == [1000, 1005, 1010, 1110, 1115]
  expect main[3].held_by == :rolling("beam", beam.limits[0])
  expect main[4].held_by is none
}

test "a system can have a short window and a long one" {
  beam = limited("beam", [(50, 1), (500, 2)])
  main = plan(Day { ..empty_day(), systems: [beam], pulses: beam_pulses([1, 1, 1]) }).main
  expect starts(main) == [1000, 1055, 1505]
  expect main[1].held_by == :rolling("beam", beam.limits[0])
  expect main[2].held_by == :rolling("beam", beam.limits[1])
}

test "the largest loads don't overflow" {
  most = Int.max_value()
  day = Day {
    ..empty_day(),
    systems: [limited("beam", [(100, most)])],
    pulses: beam_pulses([most, most - 1, 1, 1]),
  }

  expect starts(plan(day).main) == [1000, 1105, 1110, 1210]
}

test "the longest pulses, waits and clearance don't overflow" {
  most = 1_000_000_000
  day = Day {
    shift: Period { start: most - 1, end: most },
    clearance: most,
    systems: [cooling("coil", [(1, most)]), limited("beam", [(most, 1)])],
    visits: [visit(0, most)],
    pulses: List.filled(3, pulse("p", most, [(each("coil", "beam"), 1)])),
    standby: [pulse("spare", 1)],
  }

  schedule = plan(day)
  expect starts(schedule.overrun) == [2 * most, 4 * most, 6 * most]
  expect schedule.left_out == day.standby
}

// The start of a 10-second pulse, with these visits and 30 seconds of clearance after each.
fn start_among(visits: [(Int, Int)]) -> Int {
  day = Day {
    ..empty_day(),
    clearance: 30,
    visits: visits.map(((start, end)) => visit(start, end)),
    pulses: [pulse("a", 10)],
  }

  plan(day).main[0].start
}

test "a pulse may end as a visit begins, and start as its clearance ends" {
  expect start_among([(1010, 1100)]) == 1000
  expect start_among([(1009, 1100)]) == 1130
}

test "a visit that falls wholly within a pulse stops it" {
  expect start_among([(1004, 1005)]) == 1035
}

test "the clearance of a visit before the shift still counts" {
  expect start_among([(900, 970)]) == 1000
  expect start_among([(900, 971)]) == 1001
}

test "visits may overlap, and come in any order" {
  expect start_among([(1239, 1300), (1120, 1200), (1010, 1020), (1000, 1100)]) == 1330
}

test "a pulse whose cooling ends during a visit is held by that visit" {
  day = Day {
    ..empty_day(),
    clearance: 30,
    systems: [cooling("beam", [(1, 100)])],
    visits: [visit(1050, 1200)],
    pulses: beam_pulses([1, 1]),
  }

  main = plan(day).main
  expect starts(main) == [1000, 1230]
  expect main[1].held_by == :hall(visit(1050, 1200), 30)
}

// Two main pulses at 1000 and 1505, with the coil cooling between them.
fn day_with_a_wait(standby: [Pulse]) -> Day {
  main_pulse = pulse("main", 5, [("coil", 1), ("beam", 1), ("gas", 4)])
  Day {
    ..empty_day(),
    systems: [
      cooling("coil", [(1, 500)]),
      cooling("beam", [(1, 100), (2, 395), (3, 396)]),
      limited("gas", [(600, 10)]),
    ],
    pulses: [main_pulse, main_pulse],
    standby,
  }
}

fn standby_start(system: Str, load: Int) -> Int? {
  plan(day_with_a_wait([pulse("spare", 5, [(system, load)])])).standby.first()?.start
}

test "a standby pulse goes in a wait only if its system recovers for the next main pulse" {
  expect standby_start("beam", 2) == 1105
  expect standby_start("beam", 3) == 1610
}

test "a standby pulse goes in a wait only if it leaves room in the next main pulse's window" {
  expect standby_start("gas", 2) == 1005
  expect standby_start("gas", 3) == 1605
}

test "a standby pulse that can't be over by the end of the shift is left out" {
  schedule = plan(day_with_a_wait([pulse("hot", 5, [("coil", 1)]), pulse("cold", 5)]))
  expect schedule.left_out.map(left => left.name) == ["hot"]
  expect starts(schedule.standby) == [1005]
  expect schedule.standby[0].held_by == :machine
}

test "the standby pulse that's listed first gets the first choice" {
  schedule = plan(day_with_a_wait([pulse("a", 300), pulse("b", 300), pulse("c", 200)]))
  expect starts(schedule.standby) == [1005, 1510, 1305]
}

test "a standby pulse doesn't delay even a main pulse that overruns" {
  day = day_with_a_wait([pulse("spare", 5, [("gas", 3)])])
  schedule = plan(Day { ..day, shift: Period { start: 1000, end: 1500 } })
  expect starts(schedule.overrun) == [1505]
  expect schedule.standby.is_empty()
}

test "a later, lighter pulse in the log doesn't shorten an earlier one's wait" {
  heavy = Firing { ..firing("heavy", 900, [("coil", 50)]), failed: each(false, true) }
  day = Day {
    ..empty_day(),
    systems: [cooling("coil", [(10, 60), (50, 300)])],
    pulses: [pulse("next", 5, [("coil", 1)])],
    fired: [heavy, firing("light", 990, [("coil", 1)])],
  }

  expect starts(plan(day).main) == [1205]
}

test "a window that's overfull by the largest loads only stops the pulses that load its system" {
  most = Int.max_value()
  day = Day {
    ..empty_day(),
    systems: [limited("beam", [(100, each(1, most))])],
    pulses: beam_pulses([0, 1]),
    fired: List.filled_by(3, i => firing("huge", 980 + 5 * i, [("beam", most)])),
  }

  expect starts(plan(day).main) == [1000, 1095]
}

test "each pulse but the first waits for the turnaround, which needn't fit in the shift" {
  pulses: List<Pulse> = [pulse("a", 5), pulse("b", 935), pulse("c", 1)]
  schedule = plan(Day { ..empty_day(), turnaround: 60, pulses })
  expect starts(schedule.main) == [1000, 1065]
  expect starts(schedule.overrun) == [2060]
  expect schedule.main[0].held_by is none
  expect schedule.main[1].held_by == :turnaround(60)
}

test "the turnaround runs alongside a recovery, a visit and its clearance" {
  (turnaround, start) = each((99, 1105), (100, 1105), (101, 1106))
  day = Day { ..empty_day(), turnaround, pulses: beam_pulses([1, 1]) }
  expect starts(plan(Day { ..day, systems: [cooling("beam", [(1, 100)])] }).main) == [1000, start]

  visited = Day {
    ..day,
    systems: [cooling("beam", [])],
    visits: [visit(1005, 1075)],
    clearance: 30,
  }

  expect starts(plan(visited).main) == [1000, start]
}

test "a standby pulse goes in a wait only if there's room for a turnaround on both sides" {
  (length, start) = each((300, 1105), (301, 1610))
  schedule = plan(Day { ..day_with_a_wait([pulse("spare", length)]), turnaround: 100 })
  expect starts(schedule.main) == [1000, 1505]
  expect starts(schedule.standby) == [start]
  expect schedule.standby[0].held_by == :turnaround(100)
}

test "a standby pulse's turnaround may pass the shift's end, but not delay a pulse on overtime" {
  day = day_with_a_wait([pulse("too long", 301), pulse("spare", 300)])
  schedule = plan(Day { ..day, shift: Period { start: 1000, end: 1450 }, turnaround: 100 })
  expect starts(schedule.overrun) == [1505]
  expect starts(schedule.standby) == [1105]
  expect schedule.left_out.map(left => left.name) == ["too long"]
}

test "a pulse that was fired during two turnarounds broke it once, and needs its own" {
  coil = cooling("coil", [(1, 30)])
  schedule = plan(Day {
    ..empty_day(),
    turnaround: 60,
    systems: [coil],
    pulses: [pulse("next", 5)],
    fired: [
      firing("a", 970, [("coil", 1)]),
      firing("b", 975),
      Firing { ..firing("c", 990, [("coil", 1)]), failed: each(false, true) },
    ],
  })

  expect schedule.fired[0].broke.is_empty()
  expect schedule.fired[1].broke == [:turnaround(60)]
  expect schedule.fired[2].broke == [:turnaround(60), :recovery(coil)]
  expect starts(schedule.main) == [1055]
}

test "the longest turnaround doesn't overflow" {
  most = 1_000_000_000
  day = Day { ..empty_day(), turnaround: most, pulses: List.filled(3, pulse("p", most)) }
  expect starts(plan(day).overrun) == [1000, 1000 + 2 * most, 1000 + 4 * most]
}
