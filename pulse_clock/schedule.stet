// Gives each of a day's pulses its time.
import ./day { Day, Pulse }
import ./problems { Problem }
import ./slots { Slot, Time }
import ./timeline { Timeline }

// `main` followed by `overrun` is the whole main list, in its order.
pub data Schedule {
  main: List<Slot>,     // the pulses that are over by the end of the shift
  overrun: List<Slot>,  // the rest, at the times that they'd have if the shift went on
}

pub fn plan(day: Day) -> Schedule fails Problem {
  problems.check(day)
  var timeline = Timeline.new(day)
  var main = book_in_order(edit timeline, day.pulses, day.shift.start)
  overrun = main.split_off(main.find_where(slot => slot.end() > day.shift.end) else main.size)
  Schedule { main, overrun }
}

// Books each pulse as soon as it can go after the one before it.
fn book_in_order(edit timeline: Timeline, pulses: [Pulse], from: Time) -> List<Slot> {
  var booked = List<Slot>(), ready = from
  for pulse in pulses {
    slot = timeline.first_slot(pulse, ready)
    timeline.book(slot)
    ready = slot.end()
    booked.push(slot)
  }

  booked
}
