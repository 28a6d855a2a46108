// Finds the mistakes that keep a day from being timed.
import ./day { Day, Pulse, System, Units }

pub type Problem =
  | repeated_system(system: Text)
  | table_out_of_order(system: Text)
  | unknown_system(pulse: Text, system: Text)
  | off_the_table(pulse: Text, system: Text, load: Units)
  | over_the_limit(pulse: Text, system: Text, load: Units, max_load: Units)

pub Problem is Shown {
  fn text(self) -> Text {
    match self {
      :repeated_system(system) => "two systems are named {system}"
      :table_out_of_order(system) =>
        "the recovery table of {system} must be in order of rising load"
      :unknown_system(pulse, system) => "pulse {pulse} loads {system}, which isn't a system"
      :off_the_table(pulse, system, load) =>
        "pulse {pulse} puts {load} on {system}, whose recovery table doesn't go that high"
      :over_the_limit(pulse, system, load, max_load) =>
        "pulse {pulse} puts {load} on {system}, which allows only {max_load} in a window"
    }
  }
}

// Fails with the day's first problem, if it has one.
pub fn check(day: Day) fails Problem {
  var names = Set<Text>()
  for system in day.systems {
    if names.has(system.name) { fail :repeated_system(system.name) }
    names.add(system.name)
    check_table(system)
  }

  for pulse in day.pulses { check_pulse(pulse, day.systems, names) }
  for pulse in day.standby { check_pulse(pulse, day.systems, names) }
}

// A row that's out of place is most likely a typing error, and could hide a longer wait.
fn check_table(system: System) fails Problem {
  rows = system.recovery
  for i in 1..rows.size {
    if rows[i].up_to <= rows[i - 1].up_to { fail :table_out_of_order(system.name) }
  }
}

fn check_pulse(pulse: Pulse, systems: [System], names: Set<Text>) fails Problem {
  // A load under a misspelled name would escape its system's limits.
  for name, _ in pulse.loads {
    if not names.has(name) { fail :unknown_system(pulse.name, name) }
  }

  for system in systems {
    load = pulse.load_on(system.name)
    if system.rest_after(load) is none { fail :off_the_table(pulse.name, system.name, load) }
    for limit in system.limits {
      if load > limit.max_load {
        fail :over_the_limit(pulse.name, system.name, load, limit.max_load)
      }
    }
  }
}
