// The harm that a timetable must never do, in terms of the day as the control group wrote it.
//
// This deliberately uses nothing from rules.stet, and none of the code's helpers, such as `load_on`
// and `rest_after`, so that a slip in one of those can't change both a rule and its check.
part proofs/harms

import ./day { Day, RecoveryRow, RollingLimit, System }
import ./slots { Slot }

spec fn is_running(slot: Slot, second: Int) -> Bool { 0 <= second - slot.start < slot.pulse.length }

spec fn load(slot: Slot, system: Str) -> Int { slot.pulse.loads.get(system) else 0 }

// The whole load of the pulses that run at any moment from `opens` to `closes`, both included.
spec fn load_between(slots: [Slot], system: Str, opens: Int, closes: Int) -> Int {
  slots.sum(slot => if opens - slot.pulse.length < slot.start <= closes {
    load(slot, system)
  } else {
    0
  })
}

pub spec fn overloads_a_system(day: Day, slots: [Slot]) -> Bool {
  any system in day.systems {
    any limit in system.limits { overloads(system.name, limit, slots) }
  }
}

spec fn overloads(system: Str, limit: RollingLimit, slots: [Slot]) -> Bool {
  any closes: Int {
    load_between(slots, system, closes - limit.window, closes) > limit.max_load
  }
}

// Whether a pulse is running at a second when someone could still be in the hall.
pub spec fn endangers_a_visitor(day: Day, slots: [Slot]) -> Bool {
  any visit in day.visits {
    any second in visit.period.start..visit.period.end + day.clearance {
      any slot in slots { is_running(slot, second) }
    }
  }
}

pub spec fn starts_too_soon(day: Day, slots: [Slot]) -> Bool {
  any slot in slots {
    slot.start < day.shift.start or (day.now is some(now) and slot.start < now)
  }
}

pub spec fn fires_two_at_once(slots: [Slot]) -> Bool {
  any i, one in slots {
    any j, other in slots { i != j and is_running(one, other.start) }
  }
}

// Whether some system is loaded again before it has had the wait that its table asks for.
pub spec fn cuts_a_recovery_short(day: Day, slots: [Slot]) -> Bool {
  any system in day.systems { hurries(system, slots) }
}

spec fn hurries(system: System, slots: [Slot]) -> Bool {
  any i, earlier in slots {
    any j, later in slots {
      i != j
        and earlier.start <= later.start
        and load(earlier, system.name) > 0
        and load(later, system.name) > 0
        and not is_wait_enough(
          system.recovery,
          load(earlier, system.name),
          later.start - earlier.start - earlier.pulse.length,
        )
    }
  }
}

// The lowest row that covers the load decides. If none covers it, no wait is enough.
spec fn is_wait_enough(rows: [RecoveryRow], amount: Int, wait: Int) -> Bool {
  rows.size == 0 or any row in rows {
    amount <= row.up_to
      and wait >= row.wait
      and every other in rows { other.up_to < amount or other.up_to >= row.up_to }
  }
}

// Whether some row of a recovery table waits less than any row before it, however far apart.
pub spec fn has_a_falling_wait(day: Day) -> Bool {
  any system in day.systems {
    any j, later in system.recovery {
      any i in 0..j { later.wait < system.recovery[i].wait }
    }
  }
}
