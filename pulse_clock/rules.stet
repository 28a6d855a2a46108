// What each limit means, for claims to use. None of this is ever run.
import ./day { Pulse, System, Visit }
import ./slots { Limit, Slot }

pub spec fn end_of(slot: Slot) -> Int { slot.start + slot.pulse.length }

// A day is refused if any of its loads is off a table, so the 0 never applies to one that's timed.
pub spec fn rest_for(system: System, pulse: Pulse) -> Int {
  system.rest_after(pulse.load_on(system.name)) else 0
}

// Whether one of two pulses is over before the other starts.
pub spec fn is_apart(other: Slot, pulse: Pulse, start: Int) -> Bool {
  end_of(other) <= start or start + pulse.length <= other.start
}

// Whether the system has recovered between two pulses, if both of them load it.
pub spec fn is_rested(system: System, other: Slot, pulse: Pulse, start: Int) -> Bool {
  other.pulse.load_on(system.name) == 0
    or pulse.load_on(system.name) == 0
    or end_of(other) + rest_for(system, other.pulse) <= start
    or start + pulse.length + rest_for(system, pulse) <= other.start
}

// Whether a pulse is wholly outside a visit and the clearance after it.
pub spec fn is_clear(visit: Visit, clearance: Int, pulse: Pulse, start: Int) -> Bool {
  start + pulse.length <= visit.period.start or start >= visit.period.end + clearance
}

// The load in the window that closes at `time`. A pulse that touches the window counts in full.
pub spec fn window_load(slots: [Slot], system: Str, window: Int, time: Int) -> Int {
  slots.sum(slot => if slot.start <= time and time - window < end_of(slot) {
    slot.pulse.load_on(system)
  } else {
    0
  })
}

// Whether a limit lets one more pulse start at `start`, beside those that are booked.
pub spec fn allows(limit: Limit, booked: [Slot], pulse: Pulse, start: Int) -> Bool {
  match limit {
    :machine => every other in booked { is_apart(other, pulse, start) }
    :recovery(system) => every other in booked { is_rested(system, other, pulse, start) }
    :rolling(system, rule) => pulse.load_on(system) == 0
      or every time in start..start + pulse.length + rule.window {
        window_load(booked, system, rule.window, time) + pulse.load_on(system) <= rule.max_load
      }
    :hall(visit, clearance) => is_clear(visit, clearance, pulse, start)
  }
}
