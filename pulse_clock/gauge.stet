// Tracks one limit through the day.
//
// Each limit is treated as a capacity, of which a pulse takes some for a while from its start. The
// machine has a capacity of 1, which a pulse takes while it runs. So has a system's recovery, which
// is taken until the rest is over too. A rolling limit's capacity is its load, and a pulse keeps
// its share until a whole window has passed since it ended.
import ./day { Pulse }
import ./profile { Profile, Whole }
import ./slots { Limit, Time }

pub type Gauge { pub readonly limit: Limit, taken: Profile }

// What a pulse takes of a limit's capacity, and for how long.
data Demand { amount: Whole, length: Whole }

pub fn Gauge.new(limit: Limit) -> Gauge { Gauge { limit, taken: Profile.new() } }

// Returns the first time, from `from` on, at which this limit lets the pulse start.
pub fn Gauge.first_start(self, pulse: Pulse, from: Time) -> Time {
  if @limit is :hall(visit, clearance) {
    cleared = visit.period.end + clearance
    is_outside = from >= cleared or from <= visit.period.start - pulse.length
    return if is_outside { from } else { cleared }
  }

  need = demand(@limit, pulse) else return from
  @taken.first_room(from, need.length, capacity(@limit) - need.amount)
}

pub fn Gauge.record(edit self, pulse: Pulse, start: Time) {
  if demand(@limit, pulse) is some(need) { @taken.add(start, need.length, need.amount) }
}

fn capacity(limit: Limit) -> Whole {
  if limit is :rolling(_, rule) { rule.max_load } else { 1 }
}

// Returns none if the pulse takes nothing.
fn demand(limit: Limit, pulse: Pulse) -> Demand? {
  match limit {
    :machine => Demand { amount: 1, length: pulse.length }
    :recovery(system) => {
      load = pulse.load_on(system.name)
      if load == 0 { return none }
      rest = system.rest_after(load) else panic("a load that's off the table was refused")
      Demand { amount: 1, length: pulse.length + rest }
    }
    :rolling(system, rule) => {
      load = pulse.load_on(system)
      if load == 0 { return none }
      Demand { amount: load, length: pulse.length + rule.window }
    }
    :hall(_, _) => none
  }
}
