// Draws days for the library's tests: first small ones, and then ones with real or extreme sizes.
import random { Rng }
import ./day { Day, Firing, Period, Pulse, RecoveryRow, RollingLimit, System, Visit }

// All of its times are a few seconds long, so that ties and near misses are common.
pub fn random_day(edit rng: Rng) -> Day {
  var made = Day { shift: random_period(edit rng, 10, 120), clearance: rng.below(4) }
  for i in 0..rng.below(4) { made.systems.push(random_system(edit rng, "system {i}")) }
  for i in 0..rng.below(4) {
    made.visits.push(Visit { name: "visit {i}", period: random_period(edit rng, 80, 10) })
  }

  for i in 0..rng.below(9) {
    made.pulses.push(random_pulse(edit rng, "main {i}", made.systems))
  }

  for i in 0..rng.below(6) {
    made.standby.push(random_pulse(edit rng, "spare {i}", made.systems))
  }

  made
}

fn random_period(edit rng: Rng, latest_start: Int, longest: Int) -> Period {
  start = rng.below(latest_start + 1)
  Period { start, end: start + 1 + rng.below(longest) }
}

fn random_system(edit rng: Rng, name: Str) -> System {
  var system = System { name }
  if rng.below(3) > 0 {
    waits = List.filled_by(3, _ => rng.below(12)).sorted()
    for i, up_to in [1, 3, 4] { system.recovery.push(RecoveryRow { up_to, wait: waits[i] }) }
  }

  for _ in 0..rng.below(3) {
    system.limits.push(RollingLimit { window: 1 + rng.below(25), max_load: 4 + rng.below(6) })
  }

  system
}

fn random_pulse(edit rng: Rng, name: Str, systems: [System]) -> Pulse {
  var pulse = Pulse { name, length: 1 + rng.below(4), loads: Map() }
  for system in systems {
    if rng.below(3) > 0 { pulse.loads[system.name] = rng.below(5) }
  }

  pulse
}

// The same day, some way into it. Now may be on either side of the shift. The log is shuffled, and
// pays no heed to the limits. A few names are shared by the log and both lists.
pub fn under_way(edit rng: Rng, given: Day) -> Day {
  var made = Day { ..given, now: if rng.below(6) > 0 { rng.below(60) } else { none } }
  for edit pulse in made.pulses { pulse.name = "shot {rng.below(3)}" }
  for edit pulse in made.standby { pulse.name = "shot {rng.below(4)}" }
  var start = rng.below(10)
  for _ in 0..rng.below(9) {
    var pulse = random_pulse(edit rng, "shot {rng.below(5)}", made.systems)
    if start + pulse.length > (made.now else made.shift.start) { break }
    for system in made.systems {
      if system.recovery.is_empty() and rng.below(4) == 0 {
        pulse.loads[system.name] = rng.below(12)
      }
    }

    made.fired.push(Firing { pulse, start, failed: rng.below(4) == 0 })
    start += pulse.length + rng.below(8)
  }

  rng.shuffle(edit made.fired)
  made
}

// Makes some pulses share a name with another, and often all else but one load or a second.
pub fn with_namesakes(edit rng: Rng, given: Day) -> Day {
  var all = given.pulses + given.standby
  for i in 1..all.size {
    if rng.below(3) > 0 { continue }
    var twin = copy all[rng.below(i)]
    if rng.below(4) == 0 { twin.length += 1 }
    for system in given.systems {
      if rng.below(4) == 0 { twin.loads[system.name] = rng.below(2) }
    }

    all[i] = twin
  }

  Day { ..given, pulses: all[..given.pulses.size], standby: all[given.pulses.size..] }
}

// Its times run from a second to `longest`, and the loads in its tables and limits to `heaviest`.
pub fn large_day(edit rng: Rng, longest: Int, heaviest: Int) -> Day {
  var made = Day {
    shift: if rng.below(3) > 0 {
      Period { start: 0, end: longest }
    } else {
      large_period(edit rng, longest)
    },
    clearance: any_size(edit rng, 0, longest) >> rng.below(8),
  }

  for i in 0..rng.below(5) {
    made.systems.push(large_system(edit rng, "system {i}", longest, heaviest))
  }

  for i in 0..rng.below(4) {
    made.visits.push(Visit { name: "visit {i}", period: large_period(edit rng, longest) })
  }

  for i in 0..rng.below(12) {
    made.pulses.push(large_pulse(edit rng, "main {i}", made.systems, longest))
  }

  for i in 0..rng.below(6) {
    made.standby.push(large_pulse(edit rng, "spare {i}", made.systems, longest))
  }

  made
}

// Returns a number of any magnitude up to `most`. It's often within 1 of a whole number of eighths
// of `most`, so that sums of large numbers still tie or just miss.
pub fn any_size(edit rng: Rng, least: Int, most: Int) -> Int {
  number = match rng.below(6) {
    0 => rng.below(3)
    1 => most - rng.below(3)
    2 => rng.below(max(most, 1)) >> rng.below(24)
    else => most / 8 * (1 + rng.below(4)) + rng.below(3) - 1
  }

  number.clamp(least, most)
}

fn large_period(edit rng: Rng, longest: Int) -> Period {
  start = any_size(edit rng, 0, longest - 1)
  Period { start, end: min(start + any_size(edit rng, 1, longest), longest) }
}

fn large_system(edit rng: Rng, name: Str, longest: Int, heaviest: Int) -> System {
  var system = System { name }
  var loads =
    List.filled_by(rng.below(2) * rng.below(6), _ => any_size(edit rng, 0, heaviest)).sorted()
  loads.dedup()
  waits = loads.map(_ => any_size(edit rng, 0, longest) >> rng.below(6)).sorted()
  for i, up_to in loads { system.recovery.push(RecoveryRow { up_to, wait: waits[i] }) }

  for _ in 0..rng.below(3) {
    window = max(any_size(edit rng, 1, longest) >> rng.below(4), 1)
    system.limits.push(RollingLimit { window, max_load: any_size(edit rng, 0, heaviest) })
  }

  system
}

fn large_pulse(edit rng: Rng, name: Str, systems: [System], longest: Int) -> Pulse {
  length = max(any_size(edit rng, 1, longest) >> rng.below(12), 1)
  var pulse = Pulse { name, length, loads: Map() }
  for system in systems {
    var most = system.recovery.last()?.up_to else Int.max_value()
    for rule in system.limits { most = min(most, rule.max_load) }
    if rng.below(3) > 0 { pulse.loads[system.name] = any_size(edit rng, 0, most) }
  }

  pulse
}

// Gives a large day a log, whose loads may be far over the rolling limits.
pub fn with_large_log(edit rng: Rng, given: Day, longest: Int, heaviest: Int) -> Day {
  now = any_size(edit rng, 0, longest)
  var made = Day { ..given, now }, end = now
  for _ in 0..rng.below(8) {
    var pulse = large_pulse(edit rng, "main {rng.below(12)}", made.systems, longest)
    if pulse.length > end { break }
    for system in made.systems {
      most = system.recovery.last()?.up_to else heaviest
      if rng.below(2) == 0 { pulse.loads[system.name] = any_size(edit rng, 0, most) }
    }

    made.fired.push(Firing { pulse, start: end - pulse.length, failed: rng.below(4) == 0 })
    end -= pulse.length + (any_size(edit rng, 0, longest) >> rng.below(12))
  }

  made
}
