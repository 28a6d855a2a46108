// Tracks one limit through the day.
//
// A limit is treated as a capacity, of which a pulse takes some for a while from its start. The
// machine has a capacity of 1, which a pulse takes while it runs. So have the turnaround and a
// system's recovery, which are taken until the wait is over too. A rolling limit's capacity is its
// load, and a pulse keeps its share until a whole window has passed since it ended. A hall visit
// doesn't depend on the other pulses, so it has nothing to track.
part proofs/gauge

import ./day { Pulse }
import ./profile { Profile, Whole }
import ./rules { allows, can_ever_allow, can_measure, horizon, is_in_range }
import ./slots { Limit, Slot, Time }

pub type Gauge {
  pub readonly limit: Limit,
  pub readonly booked: ProofOnly<List<Slot>>,
  taken: Profile,
}
  claim every time: Int { @taken.level(time) == taken_at(@limit, @booked, time) }
  claim @taken.idle_from() <= horizon(@booked.size)

// What a pulse takes of a limit's capacity, and for how long.
data Demand { amount: Whole, length: Whole }

pub fn Gauge.new(limit: Limit) -> Gauge {
  claim result.limit == limit and result.booked.size == 0

  Gauge { limit, booked: proof_only([]), taken: Profile.new() }
}

// Returns the first time, from `from` on, at which this limit lets the pulse start.
pub fn Gauge.first_start(self, pulse: Pulse, from: Time) -> Time {
  proved require can_ever_allow(@limit, pulse) and is_in_range(@booked, from)
  claim never panics
  claim is_in_range(@booked, result)
  claim result >= from and allows(@limit, @booked, pulse, result)
  claim every sooner in from..result { not allows(@limit, @booked, pulse, sooner) }

  if @limit is :hall(visit, clearance) {
    cleared = visit.period.end + clearance
    is_outside = from >= cleared or from <= visit.period.start - pulse.length
    return if is_outside { from } else { cleared }
  }

  need = demand(@limit, pulse) else return from
  start = @taken.first_room(from, need.length, capacity(@limit) - need.amount)
  prove every tried in from..=start {
    allows(@limit, @booked, pulse, tried)
      == @taken.has_room(tried, need.length, capacity(@limit) - need.amount)
  } by {
    room_is_permission(@limit, @booked, pulse, tried)
  }

  start
}

pub fn Gauge.forbids(self, pulse: Pulse, start: Time) -> Bool {
  proved require can_measure(@limit, pulse) and is_in_range(@booked, start)
  claim never panics
  claim result != allows(@limit, @booked, pulse, start)

  is_too_heavy = @limit is :rolling(system, rule) and pulse.load_on(system) > rule.max_load
  is_too_heavy or @first_start(pulse, start) > start
}

// Counts a pulse, whether or not this limit allowed it.
pub fn Gauge.record(edit self, slot: Slot) {
  proved require can_measure(@limit, slot.pulse) and is_in_range(@booked, slot.start)
  claim never panics
  claim @limit == old @limit and identical(@booked, old @booked + [slot])

  if demand(@limit, slot.pulse) is some(need) { @taken.add(slot.start, need.length, need.amount) }

  @booked = proof_only(@booked + [slot])
}

fn capacity(limit: Limit) -> Whole {
  if limit is :rolling(_, rule) { rule.max_load } else { 1 }
}

// Returns none if the pulse takes nothing.
fn demand(limit: Limit, pulse: Pulse) -> Demand? {
  proved require can_measure(limit, pulse)
  claim never panics
  claim (result is none) == (amount_taken(limit, pulse) == 0)
  claim if result is some(need) {
    need.amount == amount_taken(limit, pulse) and need.length == length_taken(limit, pulse)
  }

  match limit {
    :machine => Demand { amount: 1, length: pulse.length }
    :turnaround(wait) => Demand { amount: 1, length: pulse.length + wait }
    :recovery(system) => {
      load = pulse.load_on(system.name)
      if load == 0 { return none }
      rest = system.rest_after(load) else panic("a load that's off the table was refused")
      Demand { amount: 1, length: pulse.length + rest }
    }
    :rolling(system, rule) => {
      load = pulse.load_on(system)
      if load == 0 { return none }
      Demand { amount: load, length: pulse.length + rule.window }
    }
    :hall(_, _) => none
  }
}
