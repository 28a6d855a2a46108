// Shows that crossing off takes one pulse from a list for each fired pulse that's shown on it,
// and that the standby list has no say in what's left of the main list.
part of schedule

pub proof fn lists_add_up(day: Day, log: [Firing], fired: [Outcome]) {
  require fired.size == log.size
  require every i, outcome in fired { outcome.list == fired_as(day, log[..i], log[i]) }
  claim main_left(day, log).size + fired.count(outcome => outcome.list == :main) == day.pulses.size
  claim standby_left(day, log).size + fired.count(outcome => outcome.list == :standby)
    == day.standby.size

  if log.size > 0 {
    lists_add_up(day, log[..log.size - 1], fired[..log.size - 1])
  }
}

proof fn main_left_ignores_standby(day: Day, standby: List<Pulse>, log: [Firing]) {
  claim identical(main_left(Day { ..day, standby }, log), main_left(day, log))

  if log.size > 0 { main_left_ignores_standby(day, standby, log[..log.size - 1]) }
}
