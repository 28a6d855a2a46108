// The pulses that have been given a time so far, as each of the day's limits sees them.
import ./day { Day, Pulse }
import ./gauge { Gauge }
import ./slots { Limit, Slot, Time }

pub type Timeline { gauges: List<Gauge> }

pub fn Timeline.new(day: Day) -> Timeline {
  Timeline { gauges: limits_of(day).map(limit => Gauge.new(limit)) }
}

// Returns the first slot, from `from` on, that every limit allows.
pub fn Timeline.first_slot(self, pulse: Pulse, from: Time) -> Slot {
  var start = from, held_by: Limit? = none
  loop {
    // Waiting for one limit can run into another, so ask them all again until none objects.
    proposed = start
    for gauge in @gauges {
      allowed = gauge.first_start(pulse, start)
      if allowed > start {
        start = allowed
        held_by = gauge.limit
      }
    }

    if start == proposed { return Slot { pulse, start, held_by } }
  }
}

pub fn Timeline.book(edit self, slot: Slot) {
  for edit gauge in @gauges { gauge.record(slot) }
}

fn limits_of(day: Day) -> List<Limit> {
  var limits: List<Limit> = [:machine]
  for system in day.systems {
    limits.push(:recovery(system))
    for rule in system.limits { limits.push(:rolling(system.name, rule)) }
  }

  for visit in day.visits { limits.push(:hall(visit, day.clearance)) }
  limits
}
