// Gives each of a day's pulses its time.
import ./day { Day, Period, Pulse }
import ./problems { Problem }
import ./slots { Slot, Time }
import ./timeline { Timeline, limits_of }

// `main` followed by `overrun` is the whole main list, in its order.
pub data Schedule {
  main: List<Slot>,       // the pulses that are over by the end of the shift
  overrun: List<Slot>,    // the rest, at the times that they'd have if the shift went on
  standby: List<Slot>,    // the standby pulses that fit, with the most wanted first
  left_out: List<Pulse>,  // and those that don't
}

pub fn plan(day: Day) -> Schedule fails Problem {
  problems.check(day)
  var timeline = Timeline.new(limits_of(day))

  // All of the main list is booked before any standby pulse is looked at, so none can delay it.
  var main = book_in_order(edit timeline, day.pulses, day.shift.start)
  (standby, left_out) = book_into_gaps(edit timeline, day.standby, day.shift)
  overrun = main.split_off(main.find_where(slot => slot.end() > day.shift.end) else main.size)
  Schedule { main, overrun, standby, left_out }
}

// Books each pulse as soon as it can go after the one before it.
fn book_in_order(edit timeline: Timeline, pulses: [Pulse], from: Time) -> List<Slot> {
  var booked = List<Slot>(), ready = from
  for pulse in pulses {
    slot = timeline.first_slot(pulse, ready)
    timeline.book(slot)
    ready = slot.end()
    booked.push(slot)
  }

  booked
}

// Books each pulse in the shift's first gap that has room for it. Returns those that were booked,
// and those that weren't.
fn book_into_gaps(
  edit timeline: Timeline,
  pulses: [Pulse],
  shift: Period,
) -> (List<Slot>, List<Pulse>) {
  var booked = List<Slot>(), left_out = List<Pulse>()
  for pulse in pulses {
    slot = timeline.first_slot(pulse, shift.start)
    if slot.end() <= shift.end {
      timeline.book(slot)
      booked.push(slot)
    } else {
      left_out.push(pulse)
    }
  }

  (booked, left_out)
}
