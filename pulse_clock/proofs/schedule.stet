// Shows that crossing off takes one pulse from a list for each fired pulse that's shown on it,
// and that the standby list has no say in what's left of the main list.
part of schedule

pub proof fn lists_add_up(day: Day, log: [Firing], fired: [Outcome]) {
  require fired.size == log.size
  require every i, outcome in fired { outcome.list == fired_as(day, log[..i], log[i]) }
  claim main_left(day, log).size + fired.count(outcome => outcome.list == :main) == day.pulses.size
  claim standby_left(day, log).size + fired.count(outcome => outcome.list == :standby)
    == day.standby.size

  if log.size > 0 {
    lists_add_up(day, log[..log.size - 1], fired[..log.size - 1])
  }
}

proof fn main_left_ignores_standby(day: Day, standby: List<Pulse>, log: [Firing]) {
  claim identical(main_left(Day { ..day, standby }, log), main_left(day, log))

  if log.size > 0 { main_left_ignores_standby(day, standby, log[..log.size - 1]) }
}

// The timeline once it has counted these fired pulses, or none if it can't count them all.
spec fn replayed(start: Timeline, log: [Slot]) -> Timeline? {
  slot = log.last() else return start
  before = try replayed(start, log[..log.size - 1])
  if before.can_record(slot) { with_fired(before, slot) } else { none }
}

// The slots that the main list gets on that timeline, with nothing else booked.
spec fn main_slots(logged: Timeline?, pulses: [Pulse], from: Seconds) -> [Slot]? {
  timeline = try logged
  if timeline.planned.size > 0 or not can_book(timeline, pulses) { return none }
  try booked_in_order(timeline, pulses, from)
}

// A claim can't call a function that edits the timeline, so it goes through these two.
fn with_fired(take timeline: Timeline, slot: Slot) -> Timeline? {
  proved require timeline.can_record(slot)

  _ = timeline.record_fired(slot)
  timeline
}

fn booked_in_order(take timeline: Timeline, pulses: [Pulse], from: Seconds) -> List<Slot>? {
  proved require timeline.planned.size == 0 and can_book(timeline, pulses)

  book_in_order(edit timeline, pulses, from)
}
