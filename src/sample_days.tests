// Draws days for the command's tests, and writes them as files without the command's own code.
import json { quote }
import pulse_clock { Day, Firing, Period, Pulse, RecoveryRow, RollingLimit, System, Visit }
import random { Rng }

// Returns a day that the command accepts.
pub fn random_day(edit rng: Rng) -> Day {
  without_early_visits(without_late_visits(unchecked_day(edit rng)))
}

// Returns a day whose visits may be refused. Its times are all multiples of one step, so that a
// pulse often ends just as the shift does.
pub fn unchecked_day(edit rng: Rng) -> Day {
  step = [1, 7, 60, 601, 3600, 9_999_991][rng.below(6)]
  unit = [1, 100, Int.max_value() / 9][rng.below(3)]
  var day = Day { shift: random_period(edit rng, step, 10, 60), clearance: step * rng.below(4) }
  if rng.below(3) == 0 { day.turnaround = step * (1 + rng.below(3)) }
  for i in 0..rng.below(4) {
    day.systems.push(random_system(edit rng, "system {i}", step, unit))
  }

  for i in 0..rng.below(4) {
    day.visits.push(Visit { name: "visit {i}", period: random_period(edit rng, step, 50, 6) })
  }

  day.pulses = List.filled_by(rng.below(9), _ => random_pulse(edit rng, day.systems, step, unit))
  day.standby = List.filled_by(rng.below(6), _ => random_pulse(edit rng, day.systems, step, unit))
  day
}

// Gives a day a log that pays no heed to its limits, and usually a `now`. Neither could be taken
// for the next day's. Each standby pulse gets a name of its own, so that it can be logged.
pub fn under_way(edit rng: Rng, day: Day) -> Day {
  step = max(day.shift.end / 40, 1)
  now = day.shift.start + step * rng.below(3) * rng.below(8)
  var made = Day { ..day, now: if now > day.shift.start { now } else { none } }
  for i, edit pulse in made.standby { pulse.name = "spare {i}" }
  var start = max(min(day.shift.start, now - 86_399), 0)
  for _ in 0..rng.below(8) {
    listed = (made.pulses + made.standby).get(rng.below(8)) else continue
    if start + listed.length > now { break }
    pulse = with_slips(edit rng, listed)
    made.fired.push(Firing { pulse, start, failed: rng.below(4) == 0 })
    start += pulse.length + step * rng.below(3)
  }

  rng.shuffle(edit made.fired)
  made
}

// Returns the pulse as it might be logged, with some loads left out, or at about half.
pub fn with_slips(edit rng: Rng, listed: Pulse) -> Pulse {
  var pulse = Pulse { ..listed, loads: Map() }
  for (system, load) in reverse listed.loads.map((system, load) => (system, load)) {
    match rng.below(6) {
      0 => {}
      1 | 2 => pulse.loads[system] = (load / 2 + rng.below(3) - 1).clamp(0, load)
      else => pulse.loads[system] = load
    }
  }

  pulse
}

// Leaves out the visits that the command refuses, since they might be meant for the next day.
pub fn without_early_visits(day: Day) -> Day {
  visits = day.visits.filter(visit => {
    visit.period.end > day.shift.start - day.clearance
      or visit.period.start >= day.shift.end - 86_400
  })

  Day { ..day, visits }
}

// Leaves out the visits that the command refuses, since they might be last night's.
pub fn without_late_visits(day: Day) -> Day {
  visits = day.visits.filter(visit => {
    visit.period.start < day.shift.end
      or visit.period.start >= 86_400
      or visit.period.end + day.clearance <= day.shift.start + 86_400
  })

  Day { ..day, visits }
}

// Whether the day would have room for a pulse as long as its shift, if this were its only visit.
pub fn leaves_shift_free(day: Day, visit: Visit) -> Bool {
  pulse = Pulse { name: "all shift", length: day.shift.end - day.shift.start, loads: Map() }
  alone = Day { shift: day.shift, clearance: day.clearance, visits: [visit], pulses: [pulse] }
  pulse_clock.plan(alone).overrun.is_empty()
}

fn random_period(edit rng: Rng, step: Int, latest_start: Int, longest: Int) -> Period {
  start = step * rng.below(latest_start + 1)
  Period { start, end: start + step * (1 + rng.below(longest)) }
}

fn random_system(edit rng: Rng, name: Str, step: Int, unit: Int) -> System {
  var system = System { name }
  if rng.below(2) > 0 {
    waits = List.filled_by(3, _ => step * rng.below(10)).sorted()
    for i, up_to in [1, 3, 4] {
      system.recovery.push(RecoveryRow { up_to: unit * up_to, wait: waits[i] })
    }
  }

  for _ in 0..rng.below(3) {
    window = step * (1 + rng.below(20))
    system.limits.push(RollingLimit { window, max_load: unit * (4 + rng.below(3)) })
  }

  system
}

// Pulses often share a name, as repeats do.
fn random_pulse(edit rng: Rng, systems: [System], step: Int, unit: Int) -> Pulse {
  var pulse = Pulse {
    name: "shot {rng.below(12)}",
    length: step * (1 + rng.below(4)),
    loads: Map(),
  }

  for system in systems {
    if rng.below(3) > 0 { pulse.loads[system.name] = unit * rng.below(5) }
  }

  pulse
}

pub fn file_text(day: Day) -> Text {
  visits =
    day.visits.map(visit => "\{\"name\": {quote(visit.name)}, {period_fields(visit.period)}}")
  now = if day.now is some(time) { "\"now\": \"{on_the_clock(time)}\"," } else { "" }
  turnaround = if day.turnaround > 0 { "\"turnaround\": \"{day.turnaround}s\"," } else { "" }
  log = day.fired.map(firing_text).join(", ")
  fired = if log.is_empty() { "" } else { "\"fired\": [{log}]," }
  """
    \{
      "shift": \{{period_fields(day.shift)}},
      {turnaround} {now} {fired}
      "clearance": "{day.clearance}s",
      "systems": [{day.systems.map(system_text).join(", ")}],
      "visits": [{visits.join(", ")}],
      "pulses": [{day.pulses.map(pulse_text).join(", ")}],
      "standby": [{day.standby.map(pulse_text).join(", ")}]
    }
    """
}

pub fn on_the_clock(seconds: Int) -> Text {
  [seconds / 3600, seconds % 3600 / 60, seconds % 60]
    .map(part => "{part}".pad_start(2, '0'))
    .join(":")
}

fn period_fields(period: Period) -> Text {
  """
    "start": "{on_the_clock(period.start)}", "end": "{on_the_clock(period.end)}"
    """
}

fn system_text(system: System) -> Text {
  rows = system.recovery.map(row => "\{\"up_to\": {row.up_to}, \"wait\": \"{row.wait}s\"}")
  limits =
    system.limits.map(rule => "\{\"window\": \"{rule.window}s\", \"max_load\": {rule.max_load}}")
  """
    \{"name": {quote(system.name)}, "recovery": [{rows.join(", ")}],
      "limits": [{limits.join(", ")}]}
    """
}

fn pulse_text(pulse: Pulse) -> Text {
  loads = pulse.loads.map((system, load) => "{quote(system)}: {load}")
  """
    \{"name": {quote(pulse.name)}, "length": "{pulse.length}s", "loads": \{{loads.join(", ")}}}
    """
}

fn firing_text(firing: Firing) -> Text {
  mark = if firing.failed { `, "failed": true` } else { "" }
  pulse_text(firing.pulse).trim_suffix("}") + ", \"start\": \"{on_the_clock(firing.start)}\"{mark}}"
}
