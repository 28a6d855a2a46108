// The pulses that have been fired or given a time so far, as each of the day's limits sees them.
import ./day { Day, Pulse }
import ./gauge { Gauge }
import ./rules {
  all_allow, allows, can_ever_allow, can_measure, horizon, is_first, is_in_range, keeps,
}
import ./slots { Limit, Slot, Time }

pub type Timeline {
  gauges: List<Gauge>,
  pub readonly limits: ProofOnly<List<Limit>>,
  pub readonly fired: ProofOnly<List<Slot>>,
  pub readonly planned: ProofOnly<List<Slot>>,
}
  claim @gauges.size == @limits.size
  claim every i, gauge in @gauges {
    gauge.limit == @limits[i] and identical(gauge.booked, @fired + @planned)
  }

  // No planned pulse ever breaks a limit, whatever the fired ones did.
  claim every limit in @limits { keeps(limit, @fired, @planned) }

pub spec fn Timeline.booked(self) -> [Slot] { @fired + @planned }

pub fn Timeline.new(limits: [Limit]) -> Timeline {
  claim result.limits == limits and result.fired.size == 0 and result.planned.size == 0

  Timeline {
    gauges: limits.map(limit => Gauge.new(limit)),
    limits: proof_only(limits),
    fired: proof_only([]),
    planned: proof_only([]),
  }
}

// Fired pulses come before any planned one, and their waits have to be known.
pub spec fn Timeline.can_record(self, slot: Slot) -> Bool {
  @planned.size == 0
    and is_in_range(@fired, slot.start)
    and every limit in @limits { can_measure(limit, slot.pulse) }
}

// Counts a pulse that has been fired, and returns the limits that it broke.
pub fn Timeline.record_fired(edit self, slot: Slot) -> List<Limit> {
  proved require @can_record(slot)
  claim never panics
  claim @limits == old @limits and @planned.size == 0
  claim identical(@fired, old @fired + [slot])
  claim result == rules.broken(@limits, old @fired, slot.pulse, slot.start)

  var broke = List<Limit>()
  for gauge in @gauges {
    if gauge.forbids(slot.pulse, slot.start) { broke.push(gauge.limit) }
  }

  for edit gauge in @gauges { gauge.record(slot) }
  @fired = proof_only(@fired + [slot])
  broke
}

// Returns the first slot, from `from` on, that every limit allows.
pub fn Timeline.first_slot(self, pulse: Pulse, from: Time) -> Slot {
  proved require every limit in @limits { can_ever_allow(limit, pulse) }
  proved require is_in_range(@booked(), from)
  claim never panics
  claim is_in_range(@booked(), result.start)
  claim identical(result.pulse, pulse) and is_first(@limits, @booked(), from, result)

  var start = from, held_by: Limit? = none
  loop {
    decreases horizon(@booked().size) - start
    invariant is_in_range(@booked(), start)
    invariant rules.is_held(@limits, @booked(), pulse, from, start, held_by)

    // Waiting for one limit can run into another, so ask them all again until none objects.
    proposed = start
    for at, gauge in @gauges {
      invariant start >= proposed and rules.is_held(@limits, @booked(), pulse, from, start, held_by)
      invariant start > proposed or every i in 0..at { allows(@limits[i], @booked(), pulse, start) }

      allowed = gauge.first_start(pulse, start)
      if allowed > start {
        start = allowed
        held_by = gauge.limit
      }
    }

    if start == proposed { return Slot { pulse, start, held_by } }
  }
}

pub fn Timeline.book(edit self, slot: Slot) {
  proved require all_allow(@limits, @booked(), slot.pulse, slot.start)
  proved require every limit in @limits { can_ever_allow(limit, slot.pulse) }
  proved require is_in_range(@booked(), slot.start)
  claim never panics
  claim @limits == old @limits and identical(@fired, old @fired)
  claim identical(@planned, old @planned + [slot])

  for edit gauge in @gauges { gauge.record(slot) }
  @planned = proof_only(@planned + [slot])
}

// A fired pulse's broken limits are listed in this order.
pub fn limits_of(day: Day) -> List<Limit> {
  claim every limit: Limit { result.has(limit) == rules.is_limit_of(day, limit) }

  var limits: List<Limit> = [:machine]
  if day.turnaround > 0 { limits.push(:turnaround(day.turnaround)) }
  for system in day.systems {
    limits.push(:recovery(system))
    for rule in system.limits { limits.push(:rolling(system.name, rule)) }
  }

  for visit in day.visits { limits.push(:hall(visit, day.clearance)) }
  limits
}
