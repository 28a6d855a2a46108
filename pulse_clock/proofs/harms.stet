// Shows that a timetable which keeps the limits of rules.stet does none of the harms.
part of harms

import ../problems
import ../rules { keeps, keeps_all }

pub proof fn limits_prevent_harm(day: Day, slots: [Slot]) {
  require problems.is_sound(day) and keeps_all(day, slots)
  require every slot in slots { problems.can_fire(slot.pulse, day.systems) }
  claim not overloads_a_system(day, slots) and not endangers_a_visitor(day, slots)
  claim not fires_two_at_once(slots) and not cuts_a_recovery_short(day, slots)

  prove keeps(:machine, slots)
  prove every visit in day.visits { keeps(:hall(visit, day.clearance), slots) }
  prove every system in day.systems {
    every limit in system.limits { not overloads(system.name, limit, slots) }
  } by {
    windows_hold(system.name, limit, slots)
  }

  prove every system in day.systems { not hurries(system, slots) } by { waits_hold(system, slots) }
}

proof fn windows_hold(system: Text, limit: RollingLimit, slots: [Slot]) {
  require keeps(:rolling(system, limit), slots)
  claim not overloads(system, limit, slots)
}

proof fn waits_hold(system: System, slots: [Slot]) {
  require problems.rises(system.recovery) and keeps(:recovery(system), slots)
  require every slot in slots {
    system.rest_after(slot.pulse.load_on(system.name)) is not none
  }

  claim not hurries(system, slots)

  prove every slot in slots {
    load(slot, system.name) == 0
      or is_wait_enough(
        system.recovery,
        load(slot, system.name),
        rules.rest_for(system, slot.pulse),
      )
  }
}
