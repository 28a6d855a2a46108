// The harm that a timetable must never do, in terms of the day as the control group wrote it.
//
// This deliberately uses nothing from rules.stet, and none of the code's helpers, such as `load_on`
// and `rest_after`, so that a slip in one of those can't change both a rule and its check.
part proofs/harms

import ./day { Day, Pulse, RecoveryRow, RollingLimit, System }
import ./slots { Limit, Slot }

// Every pulse in the log, failed or not.
spec fn logged(day: Day) -> [Slot] {
  day.fired.map(firing => Slot { pulse: firing.pulse, start: firing.start, held_by: none })
}

spec fn is_running(slot: Slot, second: Int) -> Bool { 0 <= second - slot.start < slot.pulse.length }

spec fn load(slot: Slot, system: Str) -> Int { slot.pulse.loads.get(system) else 0 }

// The whole load of the pulses that run at any moment from `opens` to `closes`, both included.
spec fn load_between(slots: [Slot], system: Str, opens: Int, closes: Int) -> Int {
  slots.sum(slot => if opens - slot.pulse.length < slot.start <= closes {
    load(slot, system)
  } else {
    0
  })
}

pub spec fn overloads_a_system(day: Day, slots: [Slot]) -> Bool {
  any system in day.systems {
    any limit in system.limits { overloads(system.name, limit, logged(day), slots) }
  }
}

// Whether a planned pulse puts any load in a window that holds too much.
spec fn overloads(system: Str, limit: RollingLimit, fired: [Slot], slots: [Slot]) -> Bool {
  any closes: Int {
    load_between(slots, system, closes - limit.window, closes) > 0
      and load_between(fired + slots, system, closes - limit.window, closes) > limit.max_load
  }
}

// Whether a pulse is running at a second when someone could still be in the hall.
pub spec fn endangers_a_visitor(day: Day, slots: [Slot]) -> Bool {
  any visit in day.visits {
    any second in visit.period.start..visit.period.end + day.clearance {
      any slot in slots { is_running(slot, second) }
    }
  }
}

pub spec fn starts_too_soon(day: Day, slots: [Slot]) -> Bool {
  any slot in slots {
    slot.start < day.shift.start or (day.now is some(now) and slot.start < now)
  }
}

pub spec fn fires_two_at_once(day: Day, slots: [Slot]) -> Bool {
  all = logged(day) + slots
  any i, one in all {
    any j, other in all { i != j and is_running(one, other.start) }
  }
}

// Whether a planned pulse starts before the control room is done with an earlier pulse.
pub spec fn cuts_a_turnaround_short(day: Day, slots: [Slot]) -> Bool {
  any j, later in slots {
    any earlier in logged(day) { pause_between(earlier, later) < day.turnaround }
      or any i, earlier in slots {
        i != j and earlier.start <= later.start and pause_between(earlier, later) < day.turnaround
      }
  }
}

spec fn pause_between(earlier: Slot, later: Slot) -> Int {
  later.start - earlier.start - earlier.pulse.length
}

// Whether a planned pulse loads a system before it has had the wait that its table asks for.
pub spec fn cuts_a_recovery_short(day: Day, slots: [Slot]) -> Bool {
  any system in day.systems { hurries(system, logged(day), slots) }
}

spec fn hurries(system: System, fired: [Slot], slots: [Slot]) -> Bool {
  any j, later in slots {
    any earlier in fired { follows_too_soon(system, earlier, later) }
      or any i, earlier in slots { i != j and follows_too_soon(system, earlier, later) }
  }
}

spec fn follows_too_soon(system: System, earlier: Slot, later: Slot) -> Bool {
  earlier.start <= later.start
    and load(earlier, system.name) > 0
    and load(later, system.name) > 0
    and not is_wait_enough(
      system.recovery,
      load(earlier, system.name),
      later.start - earlier.start - earlier.pulse.length,
    )
}

// The lowest row that covers the load decides. If none covers it, no wait is enough.
spec fn is_wait_enough(rows: [RecoveryRow], amount: Int, wait: Int) -> Bool {
  rows.size == 0 or any row in rows {
    amount <= row.up_to
      and wait >= row.wait
      and every other in rows { other.up_to < amount or other.up_to >= row.up_to }
  }
}

// Whether some row of a recovery table waits less than any row before it, however far apart.
pub spec fn has_a_falling_wait(day: Day) -> Bool {
  any system in day.systems {
    any j, later in system.recovery {
      any i in 0..j { later.wait < system.recovery[i].wait }
    }
  }
}

// Whether someone who logged this pulse's name could have fired a listed pulse of another length or
// other loads. If only the main list has the name, its order tells them apart.
pub spec fn could_be_mistaken(day: Day, crossed: Pulse) -> Bool {
  any standby in day.standby { standby.name == crossed.name }
    and any fired in day.pulses + day.standby {
      fired.name == crossed.name
        and (fired.length != crossed.length or any system: Text {
          (fired.loads.get(system) else 0) != (crossed.loads.get(system) else 0)
        })
    }
}
