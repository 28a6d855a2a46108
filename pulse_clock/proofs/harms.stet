// Shows that a timetable which keeps the limits of rules.stet does none of the harms.
part of harms

import ../problems
import ../rules { keeps, keeps_all }

pub proof fn limits_prevent_harm(day: Day, slots: [Slot]) {
  require problems.is_sound(day) and keeps_all(day, slots)
  require every slot in slots { problems.can_fire(slot.pulse, day.systems) }
  claim not overloads_a_system(day, slots) and not endangers_a_visitor(day, slots)
  claim not fires_two_at_once(slots) and not cuts_a_recovery_short(day, slots)

  prove keeps(:machine, slots)
  prove not fires_two_at_once(slots)
  prove every visit in day.visits { keeps(:hall(visit, day.clearance), slots) }
  prove not endangers_a_visitor(day, slots)
  prove every system in day.systems {
    every limit in system.limits { not overloads(system.name, limit, slots) }
  } by {
    prove rules.is_limit_of(day, :rolling(system.name, limit))
    windows_hold(system.name, limit, slots)
  }

  prove every system in day.systems { not hurries(system, slots) } by {
    prove rules.is_limit_of(day, :recovery(system))
    waits_hold(system, slots)
  }
}

proof fn windows_hold(system: Text, limit: RollingLimit, slots: [Slot]) {
  require keeps(:rolling(system, limit), slots)
  claim not overloads(system, limit, slots)

  prove every closes: Int {
    load_between(slots, system, closes - limit.window, closes)
      == rules.window_load(slots, system, limit.window, closes)
  }
}

proof fn waits_hold(system: System, slots: [Slot]) {
  require problems.rises(system.recovery) and keeps(:recovery(system), slots)
  require every slot in slots {
    system.rest_after(slot.pulse.load_on(system.name)) is not none
  }

  claim not hurries(system, slots)

  prove every slot in slots {
    load(slot, system.name) == 0
      or is_wait_enough(
        system.recovery,
        load(slot, system.name),
        rules.rest_for(system, slot.pulse),
      )
  } by {
    rows_are_sorted(system.recovery)
  }
}

proof fn rows_are_sorted(rows: [RecoveryRow]) {
  require problems.rises(rows)
  claim every j in 0..rows.size {
    every i in 0..j { rows[i].up_to < rows[j].up_to }
  }
}
