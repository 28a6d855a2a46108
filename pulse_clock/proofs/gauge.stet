// Shows that sharing out a capacity enforces exactly the rule that rules.stet states.
part of gauge

spec fn amount_taken(limit: Limit, pulse: Pulse) -> Int {
  match limit {
    :machine | :turnaround(_) => 1
    :recovery(system) => min(pulse.load_on(system.name), 1)
    :rolling(system, _) => pulse.load_on(system)
    :hall(_, _) => 0
  }
}

spec fn length_taken(limit: Limit, pulse: Pulse) -> Int {
  match limit {
    :turnaround(wait) => pulse.length + wait
    :recovery(system) => pulse.length + rules.rest_for(system, pulse)
    :rolling(_, rule) => pulse.length + rule.window
    :machine | :hall(_, _) => pulse.length
  }
}

spec fn share_at(limit: Limit, slot: Slot, time: Int) -> Int {
  is_held = slot.start <= time < slot.start + length_taken(limit, slot.pulse)
  if is_held { amount_taken(limit, slot.pulse) } else { 0 }
}

spec fn taken_at(limit: Limit, booked: [Slot], time: Int) -> Int {
  booked.sum(slot => share_at(limit, slot, time))
}

spec fn has_room_for(limit: Limit, booked: [Slot], pulse: Pulse, start: Int) -> Bool {
  every time in start..start + length_taken(limit, pulse) {
    taken_at(limit, booked, time) <= capacity(limit) - amount_taken(limit, pulse)
  }
}

proof fn nothing_taken(limit: Limit, booked: [Slot], time: Int) {
  claim taken_at(limit, booked, time) >= 0
  claim (taken_at(limit, booked, time) == 0)
    == every slot in booked { share_at(limit, slot, time) == 0 }
}

proof fn room_is_permission(limit: Limit, booked: [Slot], pulse: Pulse, start: Int) {
  require amount_taken(limit, pulse) > 0
  claim allows(limit, booked, pulse, start) == has_room_for(limit, booked, pulse, start)

  // With a capacity of 1, any clash shows at the later of the two pulses' starts.
  if limit is not :rolling(_, _) and has_room_for(limit, booked, pulse, start) {
    end = start + length_taken(limit, pulse)
    prove every other in booked {
      other.start >= end or share_at(limit, other, max(start, other.start)) == 0
    } by {
      nothing_taken(limit, booked, max(start, other.start))
    }
  }
}
