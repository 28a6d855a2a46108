// Works out from the log which pulses are still to fire.
import ./checklist { Checklist, has_named, without_first }
import ./day { Day, Firing, Pulse }

// The list that a fired pulse crossed a pulse off, or why it crossed off none.
pub type FiredAs = main | standby | extra | failed

pub data Progress {
  log: List<Firing>,     // in order of start
  lists: List<FiredAs>,  // for each pulse in `log`
  main: List<Pulse>,     // what's left of the main list
  standby: List<Pulse>,  // and of the standby list
}

// What's left of the main list, once each pulse in this log has had its turn to cross one off.
pub spec fn main_left(main: [Pulse], log: [Firing]) -> [Pulse] {
  claim result.size <= main.size

  firing = log.last() else return main
  before = main_left(main, log[..log.size - 1])
  if firing.failed { before } else { without_first(before, firing.pulse.name) }
}

pub spec fn standby_left(day: Day, log: [Firing]) -> [Pulse] {
  claim result.size <= day.standby.size

  firing = log.last() else return day.standby
  earlier = log[..log.size - 1]
  before = standby_left(day, earlier)
  if firing.failed or has_named(main_left(day.pulses, earlier), firing.pulse.name) { return before }
  without_first(before, firing.pulse.name)
}

pub spec fn fired_as(day: Day, earlier: [Firing], firing: Firing) -> FiredAs {
  if firing.failed { return :failed }
  if has_named(main_left(day.pulses, earlier), firing.pulse.name) { return :main }
  if has_named(standby_left(day, earlier), firing.pulse.name) { :standby } else { :extra }
}

pub spec fn is_progress_of(day: Day, progress: Progress) -> Bool {
  identical(progress.log, day.log())
    and identical(progress.main, main_left(day.pulses, progress.log))
    and identical(progress.standby, standby_left(day, progress.log))
    and progress.lists.size == progress.log.size
    and every i, list in progress.lists {
      list == fired_as(day, progress.log[..i], progress.log[i])
    }
}

pub fn progress_of(day: Day) -> Progress {
  claim never panics
  claim is_progress_of(day, result)

  // This saves counting the names.
  if day.fired.is_empty() {
    return Progress { log: [], lists: [], main: day.pulses, standby: day.standby }
  }

  log = day.log()
  var main = Checklist.new(day.pulses), standby = Checklist.new(day.standby)
  var lists = List<FiredAs>()
  for at, firing in log {
    invariant identical(main.left(), main_left(day.pulses, log[..at]))
    invariant identical(standby.left(), standby_left(day, log[..at]))
    invariant lists.size == at
      and every i, list in lists { list == fired_as(day, log[..i], log[i]) }

    lists.push(
      if firing.failed {
        :failed
      } else if main.cross_off(firing.pulse.name) {
        :main
      } else if standby.cross_off(firing.pulse.name) {
        :standby
      } else {
        :extra
      }
    )
  }

  Progress { log, lists, main: main.remaining(), standby: standby.remaining() }
}
