// Shows that a timetable which keeps the limits of rules.stet does none of the harms.
part of harms

import ../problems
import ../progress
import ../rules { fired_slots, keeps, keeps_all }

pub proof fn limits_prevent_harm(day: Day, slots: [Slot]) {
  require problems.is_sound(day) and keeps_all(day, fired_slots(day), slots)
  require every slot in slots { problems.can_fire(slot.pulse, day.systems) }
  claim not overloads_a_system(day, slots) and not endangers_a_visitor(day, slots)
  claim not fires_two_at_once(day, slots) and not cuts_a_recovery_short(day, slots)
  claim if not starts_too_soon(day, slots) { not cuts_a_turnaround_short(day, slots) } by {
    turnarounds_hold(day, slots)
  }

  spec fired = logged(day)
  prove is_permutation(fired_slots(day), fired) by { same_log(day) }
  prove every limit: Limit {
    if keeps(limit, fired_slots(day), slots) { keeps(limit, fired, slots) }
  } by {
    any_order_keeps(limit, fired_slots(day), fired, slots)
  }

  prove every slot in fired + slots { problems.has_known_loads(slot.pulse, day.systems) }
  prove keeps(:machine, fired, slots)
  prove every visit in day.visits { keeps(:hall(visit, day.clearance), fired, slots) }
  prove every system in day.systems {
    every limit in system.limits { not overloads(system.name, limit, fired, slots) }
  } by {
    windows_hold(system.name, limit, fired, slots)
  }

  prove every system in day.systems { not hurries(system, fired, slots) } by {
    waits_hold(system, fired, slots)
  }
}

// Only this harm needs the planned pulses to start from now, which puts them after every fired one.
proof fn turnarounds_hold(day: Day, slots: [Slot]) {
  require problems.is_log_sound(day) and keeps_all(day, fired_slots(day), slots)
  require not starts_too_soon(day, slots)
  claim not cuts_a_turnaround_short(day, slots)

  // On a day with no turnaround, it's enough that the pulses don't overlap.
  spec limit: Limit = if day.turnaround > 0 { :turnaround(day.turnaround) } else { :machine }
  same_log(day)
  any_order_keeps(limit, fired_slots(day), logged(day), slots)
}

proof fn same_log(day: Day) {
  claim is_permutation(fired_slots(day), logged(day))

  permutation_map(day.log(), day.fired, firing => Slot {
    pulse: firing.pulse,
    start: firing.start,
    held_by: none,
  })
}

proof fn any_order_keeps(limit: Limit, one: [Slot], other: [Slot], slots: [Slot]) {
  require is_permutation(one, other) and keeps(limit, one, slots)
  claim keeps(limit, other, slots)
}

proof fn windows_hold(system: Text, limit: RollingLimit, fired: [Slot], slots: [Slot]) {
  require keeps(:rolling(system, limit), fired, slots)
  claim not overloads(system, limit, fired, slots)
}

proof fn waits_hold(system: System, fired: [Slot], slots: [Slot]) {
  require problems.rises(system.recovery) and keeps(:recovery(system), fired, slots)
  require every slot in fired + slots {
    system.rest_after(slot.pulse.load_on(system.name)) is not none
  }

  claim not hurries(system, fired, slots)

  prove every slot in fired + slots {
    load(slot, system.name) == 0
      or is_wait_enough(
        system.recovery,
        load(slot, system.name),
        rules.rest_for(system, slot.pulse),
      )
  }
}

pub proof fn clear_names_prevent_mistakes(day: Day) {
  require problems.are_logged_names_clear(day)
  claim every i, firing in day.log() {
    if progress.crossed_off(day, day.log()[..i], firing) is some(crossed) {
      not could_be_mistaken(day, crossed)
    }
  }
}
