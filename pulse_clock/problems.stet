// Finds the mistakes that keep a day from being timed.
import ./day { Day, Firing, Pulse, RecoveryRow, System, Units, max_pulses }
import ./progress { Progress, main_left, may_cross_off, standby_left }
import ./shared_names { ambiguous_names, is_ambiguous }

pub type Problem =
  | repeated_system(system: Text)
  | table_out_of_order(system: Text)
  | wait_too_short(system: Text, up_to: Units)
  | unknown_system(pulse: Text, system: Text)
  | off_the_table(pulse: Text, system: Text, load: Units)
  | over_the_limit(pulse: Text, system: Text, load: Units, max_load: Units)
  | too_many_pulses
  | ends_after_now(pulse: Text)
  | fired_together(pulse: Text, other: Text)
  | ambiguous_name(pulse: Text)

pub Problem is Shown {
  fn text(self) -> Text {
    match self {
      :repeated_system(system) => "two systems are named {system}"
      :table_out_of_order(system) =>
        "the recovery table of {system} must be in order of rising load"
      :wait_too_short(system, up_to) =>
        "the recovery table of {system} has a shorter wait up to {up_to} than in the row before"
      :unknown_system(pulse, system) => "pulse {pulse} loads {system}, which isn't a system"
      :off_the_table(pulse, system, load) =>
        "pulse {pulse} puts {load} on {system}, whose recovery table doesn't go that high"
      :over_the_limit(pulse, system, load, max_load) =>
        "pulse {pulse} puts {load} on {system}, which allows only {max_load} in a window"
      :too_many_pulses => "a day can't have more than {max_pulses.with_commas()} pulses"
      :ends_after_now(pulse) =>
        "fired pulse {pulse} ends after now (which is the shift's start, unless it's given)"
      :fired_together(pulse, other) => "fired pulse {pulse} overlaps fired pulse {other}"
      :ambiguous_name(pulse) =>
        "fired pulse {pulse} could be a standby pulse or a different one with the same name"
          + " (rename the standby pulse, in the log too if it's the one that was fired)"
    }
  }
}

// Whether a day has none of those problems.
pub spec fn is_sound(day: Day) -> Bool {
  are_systems_and_log_sound(day) and can_fire_pulses_left(day)
}

spec fn are_systems_and_log_sound(day: Day) -> Bool {
  every j, system in day.systems {
    rises(system.recovery)
      and waits_never_fall(system.recovery)
      and every i in 0..j { day.systems[i].name != system.name }
  }
    and is_log_sound(day)
    and are_logged_names_clear(day)
    and day.pulses.size + day.standby.size + day.fired.size <= max_pulses
}

spec fn can_fire_pulses_left(day: Day) -> Bool {
  every pulse in main_left(day, day.log()) { can_fire(pulse, day.systems) }
    and every pulse in standby_left(day, day.log()) { can_fire(pulse, day.systems) }
}

// A log may have broken any limit, so long as it could have happened and its waits are known.
pub spec fn is_log_sound(day: Day) -> Bool {
  are_apart(day.fired) and every firing in day.fired {
    firing.end() <= day.current_time() and has_known_loads(firing.pulse, day.systems)
  }
}

pub spec fn are_logged_names_clear(day: Day) -> Bool {
  every firing in day.fired {
    not may_cross_off(day, firing) or not is_ambiguous(day, firing.pulse.name)
  }
}

spec fn are_apart(fired: [Firing]) -> Bool {
  every j, firing in fired {
    every i in 0..j { not overlap(fired[i], firing) }
  }
}

spec fn overlap(one: Firing, other: Firing) -> Bool {
  one.start < other.start + other.pulse.length and other.start < one.start + one.pulse.length
}

pub spec fn rises(rows: [RecoveryRow]) -> Bool {
  every i in 1..rows.size { rows[i - 1].up_to < rows[i].up_to }
}

spec fn waits_never_fall(rows: [RecoveryRow]) -> Bool {
  every i in 1..rows.size { rows[i - 1].wait <= rows[i].wait }
}

pub spec fn can_fire(pulse: Pulse, systems: [System]) -> Bool {
  has_known_loads(pulse, systems) and every system in systems {
    every limit in system.limits { pulse.load_on(system.name) <= limit.max_load }
  }
}

// Whether each load is on one of the systems, and within its recovery table.
pub spec fn has_known_loads(pulse: Pulse, systems: [System]) -> Bool {
  every name, _ in pulse.loads {
    any system in systems { system.name == name }
  } and every system in systems { system.rest_after(pulse.load_on(system.name)) is not none }
}

// Whether all that a refusal says about the day is true.
pub spec fn has_problem(day: Day, problem: Problem) -> Bool {
  match problem {
    :too_many_pulses => day.pulses.size + day.standby.size + day.fired.size > max_pulses
    :repeated_system(name) => any j, system in day.systems {
      system.name == name and any i in 0..j { day.systems[i].name == name }
    }
    :table_out_of_order(_) | :wait_too_short(_, _) => any system in day.systems {
      is_fault_of_table(system, problem)
    }
    :unknown_system(_, _) | :off_the_table(_, _, _) => is_fault_of_lists(day, problem)
      or any firing in day.fired { is_fault_of(firing.pulse, day.systems, problem) }
    :over_the_limit(_, _, _, _) => is_fault_of_lists(day, problem)
    :ends_after_now(name) => any firing in day.fired {
      firing.pulse.name == name and firing.end() > day.current_time()
    }
    :fired_together(name, other_name) => any i, one in day.fired {
      any j, other in day.fired {
        i != j and one.pulse.name == name and other.pulse.name == other_name and overlap(one, other)
      }
    }
    :ambiguous_name(name) => is_ambiguous(day, name)
      and any firing in day.fired { firing.pulse.name == name and may_cross_off(day, firing) }
  }
}

spec fn is_fault_of_lists(day: Day, problem: Problem) -> Bool {
  any pulse in main_left(day, day.log()) { is_fault_of(pulse, day.systems, problem) }
    or any pulse in standby_left(day, day.log()) { is_fault_of(pulse, day.systems, problem) }
}

spec fn is_fault_of_table(system: System, problem: Problem) -> Bool {
  rows = system.recovery
  match problem {
    :table_out_of_order(name) => system.name == name and not rises(rows)
    :wait_too_short(name, up_to) => system.name == name
      and any i in 1..rows.size { rows[i].up_to == up_to and rows[i].wait < rows[i - 1].wait }
    else => false
  }
}

spec fn is_fault_of(pulse: Pulse, systems: [System], problem: Problem) -> Bool {
  match problem {
    :unknown_system(culprit, name) => pulse.name == culprit
      and pulse.loads.has(name)
      and every system in systems { system.name != name }
    :off_the_table(culprit, name, load) => pulse.name == culprit
      and pulse.load_on(name) == load
      and any system in systems { system.name == name and system.rest_after(load) is none }
    :over_the_limit(culprit, name, load, max_load) => pulse.name == culprit
      and pulse.load_on(name) == load
      and load > max_load
      and any system in systems {
        system.name == name and any limit in system.limits { limit.max_load == max_load }
      }
    else => false
  }
}

// Fails with the first problem that doesn't depend on which pulses are crossed off.
pub fn check_systems_and_log(day: Day) fails Problem {
  claim succeeds == are_systems_and_log_sound(day)
  claim if fails Problem(problem) { has_problem(day, problem) }

  if day.pulses.size + day.standby.size + day.fired.size > max_pulses { fail :too_many_pulses }
  for at, system in day.systems {
    if has_system(day.systems[..at], system.name) { fail :repeated_system(system.name) }
    check_table(system)
  }

  check_log(day)
  check_logged_names_are_clear(day)
}

// Fails if a pulse that's still to fire never could be. One that's crossed off isn't checked.
pub fn check_pulses_left(day: Day, progress: Progress) fails Problem {
  proved require identical(progress.main, main_left(day, day.log()))
  proved require identical(progress.standby, standby_left(day, day.log()))
  claim succeeds == can_fire_pulses_left(day)
  claim if fails Problem(problem) { has_problem(day, problem) }

  for pulse in progress.main { check_can_fire(pulse, day.systems) }
  for pulse in progress.standby { check_can_fire(pulse, day.systems) }
}

// A load or a wait that's out of order is most likely a typing error, and could cut a rest short.
fn check_table(system: System) fails Problem {
  claim succeeds == (rises(system.recovery) and waits_never_fall(system.recovery))
  claim if fails Problem(problem) { is_fault_of_table(system, problem) }

  rows = system.recovery
  for i in 1..rows.size {
    if rows[i].up_to <= rows[i - 1].up_to { fail :table_out_of_order(system.name) }
  }

  // Waits are only compared once the loads are in order, since a misplaced row's wait may be right.
  for i in 1..rows.size {
    if rows[i].wait < rows[i - 1].wait { fail :wait_too_short(system.name, rows[i].up_to) }
  }
}

fn check_log(day: Day) fails Problem {
  claim succeeds == is_log_sound(day)
  claim if fails Problem(problem) { has_problem(day, problem) }

  for firing in day.fired {
    if firing.end() > day.current_time() { fail :ends_after_now(firing.pulse.name) }
    check_fired_loads(firing.pulse, day.systems)
  }

  check_overlaps(day)
}

fn check_overlaps(day: Day) fails Problem {
  claim succeeds == are_apart(day.fired)
  claim if fails Problem(problem) { has_problem(day, problem) }

  // `day.log()` would copy every pulse.
  var log = List<read Firing>()
  for firing in day.fired { log.push(firing) }
  log.sort_by(firing => firing.start)
  proof permutation_all_pairs(day.fired, log, (one, other) => not overlap(one, other))
  for i in 1..log.size {
    if log[i].start < log[i - 1].end() {
      fail :fired_together(log[i].pulse.name, log[i - 1].pulse.name)
    }
  }
}

fn check_logged_names_are_clear(day: Day) fails Problem {
  claim succeeds == are_logged_names_clear(day)
  claim if fails Problem(problem) { has_problem(day, problem) }

  // With no log, no name can be refused, so this saves searching both lists.
  if day.fired.is_empty() { return }

  ambiguous = ambiguous_names(day)
  for firing in day.fired {
    if may_cross_off(day, firing) and ambiguous.has(firing.pulse.name) {
      fail :ambiguous_name(firing.pulse.name)
    }
  }
}

fn check_fired_loads(pulse: Pulse, systems: [System]) fails Problem {
  claim succeeds == has_known_loads(pulse, systems)
  claim if fails Problem(problem) {
    is_fault_of(pulse, systems, problem) and problem is not :over_the_limit(_, _, _, _)
  }

  check_loaded_systems_exist(pulse, systems)
  for system in systems { _ = load_in_table(pulse, system) }
}

fn check_can_fire(pulse: Pulse, systems: [System]) fails Problem {
  claim succeeds == can_fire(pulse, systems)
  claim if fails Problem(problem) { is_fault_of(pulse, systems, problem) }

  check_loaded_systems_exist(pulse, systems)
  for system in systems {
    load = load_in_table(pulse, system)
    for limit in system.limits {
      if load > limit.max_load {
        fail :over_the_limit(pulse.name, system.name, load, limit.max_load)
      }
    }
  }
}

// A load under a misspelled name would escape its system's limits.
fn check_loaded_systems_exist(pulse: Pulse, systems: [System]) fails Problem {
  for name, _ in pulse.loads {
    if not has_system(systems, name) { fail :unknown_system(pulse.name, name) }
  }
}

fn has_system(systems: [System], name: Str) -> Bool { systems.any(system => system.name == name) }

// Returns a pulse's load on a system, or fails if the recovery table has no wait for it.
fn load_in_table(pulse: Pulse, system: System) -> Units fails Problem {
  load = pulse.load_on(system.name)
  if system.rest_after(load) is none { fail :off_the_table(pulse.name, system.name, load) }
  load
}
