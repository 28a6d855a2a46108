// What the control group supplies: the shift, the systems, the hall visits, the pulses and the log.

// About 31 years. It's only there to keep sums of times far from overflow.
pub const max_seconds = 1_000_000_000

// Each pulse can put the next one off by twice `max_seconds`, so this keeps every time below 2^62.
pub const max_pulses = 2_000_000_000

// A wait, or a time of day counted from midnight.
pub type Seconds = Int where 0 <= it <= max_seconds
pub type Length = Int where 1 <= it <= max_seconds

// A load, in whatever unit its system uses.
pub type Units = Int where it >= 0

// It includes `start`, and stops just before `end`.
pub data Period { start: Seconds, end: Seconds } where start < end

// After a load of at most `up_to`, the system needs `wait` before it's loaded again. No row of a
// table may wait less than the row before it.
pub data RecoveryRow { up_to: Units, wait: Seconds }

// The pulses that touch any stretch of time as long as `window` may add up to `max_load`.
pub data RollingLimit { window: Length, max_load: Units }

pub data System {
  name: Text,
  recovery: List<RecoveryRow> = [],  // by rising load, and empty if the system needs no rest
  limits: List<RollingLimit> = [],
}

pub data Pulse {
  name: Text,
  length: Length,
  loads: Map<Text, Units>,  // by the system's name
}

pub data Visit { name: Text, period: Period }

// A pulse that has really been fired, with its real length and loads.
pub data Firing { pulse: Pulse, start: Seconds, failed: Bool = false }

pub fn Firing.end(self) -> Int {
  claim result - @start == @pulse.length

  @start + @pulse.length
}

pub data Day {
  shift: Period,
  clearance: Seconds,       // how long the search of the hall takes after each visit
  turnaround: Seconds = 0,  // how long the control room needs after each pulse
  systems: List<System> = [],
  visits: List<Visit> = [],   // in any order, and they may overlap
  pulses: List<Pulse> = [],   // the main list, in firing order
  standby: List<Pulse> = [],  // with the most wanted first
  now: Seconds? = none,       // the shift's start, if it isn't given
  fired: List<Firing> = [],   // the log, in any order
}

// Returns the fired pulses in order of start.
pub fn Day.log(self) -> List<Firing> {
  claim is_permutation(result, @fired)
  claim every j, firing in result {
    every i in 0..j { result[i].start <= firing.start }
  }

  @fired.sorted_by(firing => firing.start)
}

pub fn Day.current_time(self) -> Seconds {
  claim result == if @now is some(now) { now } else { @shift.start }

  @now else @shift.start
}

// No pulse is planned before this time, which may be past the shift's end.
pub fn Day.plans_from(self) -> Seconds {
  claim result == if @now is some(now) and now > @shift.start { now } else { @shift.start }

  max(@current_time(), @shift.start)
}

pub fn Pulse.load_on(self, system: Str) -> Units {
  claim result == if @loads.get(system) is some(load) { load } else { 0 }

  @loads.get(system) else 0
}

// Whether two pulses have the same length and loads, where a load of 0 is no load.
pub fn Pulse.is_like(self, other: Pulse) -> Bool {
  claim result
    == (@length == other.length
      and every system: Text { @load_on(system) == other.load_on(system) })

  @length == other.length
    and @loads.all((system, load) => other.load_on(system) == load)
    and other.loads.all((system, load) => @load_on(system) == load)
}

// Returns the rest that the system needs after a load, or none if its table doesn't go that high.
pub fn System.rest_after(self, load: Units) -> Seconds? {
  claim if load == 0 or @recovery.is_empty() {
    result == 0
  } else if result is some(wait) {
    any i, row in @recovery {
      wait == row.wait and load <= row.up_to and every j in 0..i { @recovery[j].up_to < load }
    }
  } else {
    every row in @recovery { row.up_to < load }
  }

  if load == 0 or @recovery.is_empty() { return 0 }
  @recovery.first_where(row => load <= row.up_to)?.wait
}
