// Works out from the log which pulses are still to fire.
import ./checklist { Checklist, first_named, has_named, without_first }
import ./day { Day, Firing, Pulse, Units }
import ./slots { Limit }

// The list that a fired pulse crossed a pulse off, or why it crossed off none.
pub type FiredAs = main | standby | extra | failed

// A load that was logged at under half that of the pulse it crossed off, and so may be a slip.
pub data Shortfall { system: Text, logged: Units, listed: Units }

// What a pulse in the log did.
pub data Outcome {
  firing: Firing,
  list: FiredAs,
  broke: List<Limit>,  // the turnaround, each system's recovery and rolling limits, the visits
  shortfalls: List<Shortfall> = [],  // in the order of the day's systems
}

pub data Progress {
  fired: List<Outcome>,  // in order of start
  main: List<Pulse>,     // what's left of the main list
  standby: List<Pulse>,  // and of the standby list
}

// A pulse that failed is still to fire, and one from before the shift isn't one of this day's.
pub fn may_cross_off(day: Day, firing: Firing) -> Bool {
  claim result != (firing.failed or firing.start < day.shift.start)

  not firing.failed and firing.start >= day.shift.start
}

// What's left of the main list, once each pulse in this log has had its turn to cross one off.
pub spec fn main_left(day: Day, log: [Firing]) -> [Pulse] {
  claim result.size <= day.pulses.size
  claim every left in result {
    any pulse in day.pulses { identical(pulse, left) }
  }

  firing = log.last() else return day.pulses
  before = main_left(day, log[..log.size - 1])
  if may_cross_off(day, firing) { without_first(before, firing.pulse.name) } else { before }
}

pub spec fn standby_left(day: Day, log: [Firing]) -> [Pulse] {
  claim result.size <= day.standby.size
  claim every left in result {
    any pulse in day.standby { identical(pulse, left) }
  }

  firing = log.last() else return day.standby
  earlier = log[..log.size - 1]
  before = standby_left(day, earlier)
  if not may_cross_off(day, firing) { return before }
  if has_named(main_left(day, earlier), firing.pulse.name) { return before }
  without_first(before, firing.pulse.name)
}

pub spec fn fired_as(day: Day, earlier: [Firing], firing: Firing) -> FiredAs {
  if not may_cross_off(day, firing) {
    return if firing.failed { :failed } else { :extra }
  }

  if has_named(main_left(day, earlier), firing.pulse.name) { return :main }
  if has_named(standby_left(day, earlier), firing.pulse.name) { :standby } else { :extra }
}

pub spec fn crossed_off(day: Day, earlier: [Firing], firing: Firing) -> Pulse? {
  match fired_as(day, earlier, firing) {
    :main => first_named(main_left(day, earlier), firing.pulse.name)
    :standby => first_named(standby_left(day, earlier), firing.pulse.name)
    :extra | :failed => none
  }
}

// Whether these are just the loads that a fired pulse has under half of, on the day's systems.
pub spec fn are_shortfalls(day: Day, fired: Pulse, crossed: Pulse?, found: [Shortfall]) -> Bool {
  listed = crossed else return found.size == 0
  every each: Shortfall {
    found.has(each)
      == (each.logged == fired.load_on(each.system)
        and each.listed == listed.load_on(each.system)
        and 2 * each.logged < each.listed
        and any system in day.systems { system.name == each.system })
  }
}

// Whether these are the log's pulses, each with the list that it crossed a pulse off and the loads
// that it has under half of.
pub spec fn shows_crossing_off(day: Day, log: [Firing], fired: [Outcome]) -> Bool {
  fired.size == log.size and every i, outcome in fired {
    identical(outcome.firing, log[i])
      and outcome.list == fired_as(day, log[..i], log[i])
      and are_shortfalls(day, log[i].pulse, crossed_off(day, log[..i], log[i]), outcome.shortfalls)
  }
}

// Each outcome's `broke` is left empty, for `schedule.replay` to fill in. That can be slow, so it
// waits until the pulses that are left have been checked.
pub fn progress_of(day: Day) -> Progress {
  claim never panics
  claim shows_crossing_off(day, day.log(), result.fired)
  claim identical(result.main, main_left(day, day.log()))
  claim identical(result.standby, standby_left(day, day.log()))

  // This saves counting the names.
  if day.fired.is_empty() {
    return Progress { fired: [], main: day.pulses, standby: day.standby }
  }

  var main = Checklist.new(day.pulses), standby = Checklist.new(day.standby)
  var fired = List<Outcome>()
  for at, firing in take day.log() {
    invariant identical(main.left(), main_left(day, day.log()[..at]))
    invariant identical(standby.left(), standby_left(day, day.log()[..at]))
    invariant shows_crossing_off(day, day.log()[..at], fired)

    (list, crossed): (FiredAs, Pulse?) = if not may_cross_off(day, firing) {
      (if firing.failed { :failed } else { :extra }, none)
    } else if main.cross_off(firing.pulse.name) is some(listed) {
      (:main, listed)
    } else if standby.cross_off(firing.pulse.name) is some(listed) {
      (:standby, listed)
    } else {
      (:extra, none)
    }

    shortfalls = shortfalls_of(day, firing.pulse, crossed)
    fired.push(Outcome { firing, list, broke: [], shortfalls })
  }

  Progress { fired, main: main.remaining(), standby: standby.remaining() }
}

fn shortfalls_of(day: Day, fired: Pulse, crossed: Pulse?) -> List<Shortfall> {
  claim never panics
  claim are_shortfalls(day, fired, crossed, result)

  pulse = crossed else return []
  day.systems.filter_map(system => {
    (logged, listed) = (fired.load_on(system.name), pulse.load_on(system.name))
    if logged < listed - logged { Shortfall { system: system.name, logged, listed } } else { none }
  })
}
