// What each limit means, for claims to use. None of this is ever run.
import ./day { Day, Period, Pulse, System, Visit, max_pulses, max_seconds }
import ./slots { Limit, Slot, slot_of }

pub spec fn end_of(slot: Slot) -> Int { slot.start + slot.pulse.length }

// The day's fired pulses, failed or not, in order of start.
pub spec fn fired_slots(day: Day) -> [Slot] { day.log().map(slot_of) }

// A day is refused if any of its loads is off a table, so the 0 never applies to one that's timed.
pub spec fn rest_for(system: System, pulse: Pulse) -> Int {
  system.rest_after(pulse.load_on(system.name)) else 0
}

// Whether one of two pulses is over before the other starts.
pub spec fn is_apart(other: Slot, pulse: Pulse, start: Int) -> Bool {
  end_of(other) <= start or start + pulse.length <= other.start
}

// Whether the turnaround after one of two pulses is over before the other starts.
pub spec fn is_turned_around(wait: Int, other: Slot, pulse: Pulse, start: Int) -> Bool {
  end_of(other) + wait <= start or start + pulse.length + wait <= other.start
}

// Whether the system has recovered between two pulses, if both of them load it.
pub spec fn is_rested(system: System, other: Slot, pulse: Pulse, start: Int) -> Bool {
  other.pulse.load_on(system.name) == 0
    or pulse.load_on(system.name) == 0
    or end_of(other) + rest_for(system, other.pulse) <= start
    or start + pulse.length + rest_for(system, pulse) <= other.start
}

// Whether a pulse is wholly outside a visit and the clearance after it.
pub spec fn is_clear(visit: Visit, clearance: Int, pulse: Pulse, start: Int) -> Bool {
  start + pulse.length <= visit.period.start or start >= visit.period.end + clearance
}

// The load in the window that closes at `time`. A pulse that touches the window counts in full.
pub spec fn window_load(slots: [Slot], system: Str, window: Int, time: Int) -> Int {
  slots.sum(slot => if slot.start <= time and time - window < end_of(slot) {
    slot.pulse.load_on(system)
  } else {
    0
  })
}

// Whether a limit lets one more pulse start at `start`, beside those that are booked.
pub spec fn allows(limit: Limit, booked: [Slot], pulse: Pulse, start: Int) -> Bool {
  match limit {
    :machine => every other in booked { is_apart(other, pulse, start) }
    :turnaround(wait) => every other in booked { is_turned_around(wait, other, pulse, start) }
    :recovery(system) => every other in booked { is_rested(system, other, pulse, start) }
    :rolling(system, rule) => pulse.load_on(system) == 0
      or every time in start..start + pulse.length + rule.window {
        window_load(booked, system, rule.window, time) + pulse.load_on(system) <= rule.max_load
      }
    :hall(visit, clearance) => is_clear(visit, clearance, pulse, start)
  }
}

// Whether a limit would let a pulse go once everything else is long over.
pub spec fn can_ever_allow(limit: Limit, pulse: Pulse) -> Bool {
  match limit {
    :recovery(system) => system.rest_after(pulse.load_on(system.name)) is not none
    :rolling(system, rule) => pulse.load_on(system) <= rule.max_load
    :machine | :turnaround(_) | :hall(_, _) => true
  }
}

// Whether a limit can tell what a pulse takes from it, even if that's more than it allows.
pub spec fn can_measure(limit: Limit, pulse: Pulse) -> Bool {
  limit is :rolling(_, _) or can_ever_allow(limit, pulse)
}

// A time by which the visits and the first `count` pulses have stopped holding anything back. A
// visit is cleared by twice `max_seconds`, and a pulse with its wait or window lasts no longer.
pub spec fn horizon(count: Int) -> Int { (count + 1) * 2 * max_seconds }

// Whether one more pulse can be timed from `start` with no risk of overflow.
pub spec fn is_in_range(booked: [Slot], start: Int) -> Bool {
  booked.size < max_pulses and start <= horizon(booked.size)
}

pub spec fn all_allow(limits: [Limit], booked: [Slot], pulse: Pulse, start: Int) -> Bool {
  every limit in limits { allows(limit, booked, pulse, start) }
}

// The limits that forbid a pulse's start, in their order.
pub spec fn broken(limits: [Limit], booked: [Slot], pulse: Pulse, start: Int) -> [Limit] {
  limits.filter(limit => not allows(limit, booked, pulse, start))
}

// Whether the pulse can't go between `from` and `start`, and `held_by` forbade the last of those
// seconds.
pub spec fn is_held(
  limits: [Limit],
  booked: [Slot],
  pulse: Pulse,
  from: Int,
  start: Int,
  held_by: Limit?,
) -> Bool {
  if held_by is some(limit) {
    start > from
      and limits.has(limit)
      and not allows(limit, booked, pulse, start - 1)
      and every sooner in from..start { not all_allow(limits, booked, pulse, sooner) }
  } else {
    start == from
  }
}

// Whether a slot is the first from `from` on that all the limits allow, and rightly says why.
pub spec fn is_first(limits: [Limit], booked: [Slot], from: Int, slot: Slot) -> Bool {
  all_allow(limits, booked, slot.pulse, slot.start)
    and is_held(limits, booked, slot.pulse, from, slot.start, slot.held_by)
}

// Whether a whole timetable, in any order, keeps to a limit once the fired pulses are counted.
// Those may have broken it among themselves.
pub spec fn keeps(limit: Limit, fired: [Slot], slots: [Slot]) -> Bool {
  match limit {
    :machine => every j, slot in slots {
      every other in fired { is_apart(other, slot.pulse, slot.start) }
        and every i in 0..j { is_apart(slots[i], slot.pulse, slot.start) }
    }
    :turnaround(wait) => every j, slot in slots {
      every other in fired { is_turned_around(wait, other, slot.pulse, slot.start) }
        and every i in 0..j { is_turned_around(wait, slots[i], slot.pulse, slot.start) }
    }
    :recovery(system) => every j, slot in slots {
      every other in fired { is_rested(system, other, slot.pulse, slot.start) }
        and every i in 0..j { is_rested(system, slots[i], slot.pulse, slot.start) }
    }
    :rolling(system, rule) => every time: Int {
      window_load(slots, system, rule.window, time) == 0
        or window_load(fired + slots, system, rule.window, time) <= rule.max_load
    }
    :hall(visit, clearance) => every slot in slots {
      is_clear(visit, clearance, slot.pulse, slot.start)
    }
  }
}

// `allows` is no looser and no stricter than `keeps`. The bound on the start is only there because
// `keeps` looks at the times that fit in an Int.
pub proof fn allows_what_keeps(limit: Limit, fired: [Slot], planned: [Slot], slot: Slot) {
  require keeps(limit, fired, planned)
  claim if allows(limit, fired + planned, slot.pulse, slot.start) {
    keeps(limit, fired, planned + [slot])
  }

  claim if keeps(limit, fired, planned + [slot]) and slot.start <= 1 << 62 {
    allows(limit, fired + planned, slot.pulse, slot.start)
  }
}

pub spec fn is_limit_of(day: Day, limit: Limit) -> Bool {
  match limit {
    :machine => true
    :turnaround(wait) => wait == day.turnaround and wait > 0
    :recovery(system) => day.systems.has(system)
    :rolling(name, rule) => any system in day.systems {
      system.name == name and system.limits.has(rule)
    }
    :hall(visit, clearance) => day.visits.has(visit) and clearance == day.clearance
  }
}

pub spec fn keeps_all(day: Day, fired: [Slot], slots: [Slot]) -> Bool {
  every limit: Limit {
    if is_limit_of(day, limit) { keeps(limit, fired, slots) }
  }
}

// Whether these slots are those pulses, each as soon as it can go after the one before it.
pub spec fn is_timed_in_order(
  limits: [Limit],
  fired: [Slot],
  pulses: [Pulse],
  from: Int,
  slots: [Slot],
) -> Bool {
  slots.size == pulses.size and every i, slot in slots {
    identical(slot.pulse, pulses[i])
      and is_first(
        limits,
        fired + slots[..i],
        if i == 0 { from } else { end_of(slots[i - 1]) },
        slot,
      )
  }
}

pub spec fn is_within(shift: Period, slot: Slot) -> Bool {
  shift.start <= slot.start and end_of(slot) <= shift.end
}

// Whether each of these slots is the first with room between `from` and `until`, given those that
// came before it.
pub spec fn fills_gaps(
  limits: [Limit],
  booked: [Slot],
  from: Int,
  until: Int,
  slots: [Slot],
) -> Bool {
  every i, slot in slots {
    from <= slot.start
      and end_of(slot) <= until
      and is_first(limits, booked + slots[..i], from, slot)
  }
}

pub spec fn fits_nowhere(
  limits: [Limit],
  booked: [Slot],
  from: Int,
  until: Int,
  pulse: Pulse,
) -> Bool {
  every start in from..=until - pulse.length { not all_allow(limits, booked, pulse, start) }
}

// Whether the pulses took their turns as listed, so that none lost its room to one listed later.
pub spec fn takes_turns(
  limits: [Limit],
  booked: [Slot],
  from: Int,
  until: Int,
  pulses: [Pulse],
  slots: [Slot],
) -> Bool {
  pulse = pulses.last() else return slots.size == 0
  earlier = pulses[..pulses.size - 1]
  was_placed = slots.size > 0
    and identical(slots[slots.size - 1].pulse, pulse)
    and takes_turns(limits, booked, from, until, earlier, slots[..slots.size - 1])
  had_no_room = fits_nowhere(limits, booked + slots, from, until, pulse)
    and takes_turns(limits, booked, from, until, earlier, slots)
  was_placed or had_no_room
}

pub proof fn booking_makes_no_room(
  limits: [Limit],
  booked: [Slot],
  slot: Slot,
  from: Int,
  until: Int,
  pulse: Pulse,
) {
  require fits_nowhere(limits, booked, from, until, pulse)
  claim fits_nowhere(limits, booked + [slot], from, until, pulse)
}
