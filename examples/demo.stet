import pulse_clock { Day, Period, Pulse, RecoveryRow, System }

fn main() {
  coil = System { name: "coil", recovery: [RecoveryRow { up_to: 600, wait: 20 * 60 }] }
  shot = Pulse { name: "shot", length: 8, loads: Map.of_pairs([("coil", 400)]) }
  schedule = pulse_clock.plan(Day {
    shift: Period { start: 9 * 3600, end: 10 * 3600 },
    clearance: 15 * 60,
    systems: [coil],
    pulses: [shot, shot, shot, shot],
  })

  for slot in schedule.main {
    reason = if slot.held_by is :recovery(system) { ", once {system.name} has cooled" } else { "" }
    Console.print("{slot.pulse.name} at second {slot.start}{reason}")
  }

  Console.print("{schedule.overrun.size} left over")
}
