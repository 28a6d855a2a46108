// Gives each of a day's pulses its time.
part proofs/schedule

import ./day { Day, Firing, Pulse, Seconds, max_pulses, max_seconds }
import ./problems { Problem }
import ./progress { Outcome, fired_as, main_left, progress_of, shows_crossing_off, standby_left }
import ./rules {
  can_ever_allow, end_of, fills_gaps, fired_slots, fits_nowhere, is_timed_in_order, is_within,
  keeps_all, takes_turns,
}
import ./slots { Limit, Slot, Time, slot_of }
import ./timeline { Timeline, limits_of }

// `main` followed by `overrun` is all that's left of the main list, in its order.
pub data Schedule {
  main: List<Slot>,           // the pulses that are over by the end of the shift
  overrun: List<Slot>,        // the rest, at the times that they'd have if the shift went on
  standby: List<Slot>,        // the standby pulses that fit, with the most wanted first
  left_out: List<Pulse>,      // and those that don't
  fired: List<Outcome> = [],  // the log, in order of start
}

pub spec fn main_list(planned: Schedule) -> [Slot] { planned.main + planned.overrun }

// Every pulse that was given a time.
pub spec fn timed(planned: Schedule) -> [Slot] { main_list(planned) + planned.standby }

// Whether these are the day's fired pulses by start, each with what it crossed off, and the limits
// that forbade it after those before it.
pub spec fn accounts_for_log(day: Day, limits: [Limit], fired: [Outcome]) -> Bool {
  log = day.log()
  shows_crossing_off(day, log, fired) and every i, outcome in fired {
    outcome.broke == rules.broken(limits, fired_slots(day)[..i], log[i].pulse, log[i].start)
  }
}

// Whether each main pulse that's still to fire has its earliest time, as if there were no standby
// pulses, and names a limit that forbade the second before. The list is split where the shift ends.
pub spec fn times_main_list(day: Day, limits: [Limit], planned: Schedule) -> Bool {
  to_fire = main_left(day, day.log())
  is_timed_in_order(limits, fired_slots(day), to_fire, day.plans_from(), main_list(planned))
    and every slot in planned.main { is_within(day.shift, slot) }
    and every slot in planned.overrun { end_of(slot) > day.shift.end }
}

// Whether each standby pulse that's still to fire has the first gap left in the shift that fits it,
// or else has no room. The most wanted has the first choice.
pub spec fn places_standby(day: Day, limits: [Limit], planned: Schedule) -> Bool {
  (from, until) = (day.plans_from(), day.shift.end)
  booked = fired_slots(day) + main_list(planned)
  to_fire = standby_left(day, day.log())
  is_permutation(planned.standby.map(slot => slot.pulse) + planned.left_out, to_fire)
    and fills_gaps(limits, booked, from, until, planned.standby)
    and every pulse in planned.left_out {
      fits_nowhere(limits, fired_slots(day) + timed(planned), from, until, pulse)
    }
    and takes_turns(limits, booked, from, until, to_fire, planned.standby)
}

pub fn plan(day: Day) -> Schedule fails Problem {
  // The public `plan` makes these claims in the same words, and adds what follows from them.
  claim never panics
  claim terminates
  claim succeeds == problems.is_sound(day)
  claim if fails Problem(problem) { problems.has_problem(day, problem) }
  claim if succeeds { keeps_all(day, fired_slots(day), timed(result)) }
  claim if succeeds { times_main_list(day, limits_of(day), result) }
  claim if succeeds { places_standby(day, limits_of(day), result) }
  claim if succeeds { accounts_for_log(day, limits_of(day), result.fired) }

  // The main list is worked out without the standby list, as `standby_delays_nothing` needs.
  claim if succeeds {
    logged = replayed(Timeline.new(limits_of(day)), fired_slots(day))
    identical(
      main_slots(logged, main_left(day, day.log()), day.plans_from()),
      some(main_list(result)),
    )
  }

  problems.check_systems_and_log(day)
  var progress = progress_of(day)
  problems.check_pulses_left(day, progress)

  var timeline = Timeline.new(limits_of(day))
  replay(edit timeline, edit progress.fired)
  prove identical(timeline.fired, fired_slots(day))

  // All of the main list is booked before any standby pulse is looked at, so none can delay it.
  var main = book_in_order(edit timeline, progress.main, day.plans_from())
  (standby, left_out) =
    book_into_gaps(edit timeline, progress.standby, day.plans_from(), day.shift.end)
  overrun = main.split_off(main.find_where(slot => slot.end() > day.shift.end) else main.size)
  Schedule { main, overrun, standby, left_out, fired: progress.fired }
}

// Counts each pulse of the log, in order, and fills in the limits that it broke.
fn replay(edit timeline: Timeline, edit fired: [Outcome]) {
  proved require timeline.booked().size == 0 and fired.size <= max_pulses
  proved require every outcome in fired {
    every limit in timeline.limits { rules.can_measure(limit, outcome.firing.pulse) }
  }

  claim never panics
  claim timeline.limits == old timeline.limits and timeline.planned.size == 0
  claim identical(timeline.fired, (old fired).map(outcome => slot_of(outcome.firing)))
  claim every i, outcome in fired {
    identical(outcome, Outcome { ..(old fired)[i], broke: outcome.broke })
  }

  claim every i, outcome in fired {
    firing = outcome.firing
    outcome.broke == rules.broken(timeline.limits, timeline.fired[..i], firing.pulse, firing.start)
  }

  // What the pulses crossed off has no say in the timeline, so neither has the standby list.
  claim identical(replayed(old timeline, timeline.fired), some(timeline))

  for edit outcome in fired {
    invariant identical(replayed(old timeline, timeline.fired), some(timeline))

    outcome.broke = timeline.record_fired(slot_of(outcome.firing))
  }
}

// Whether there's sure to be a time for each of these pulses.
spec fn can_book(timeline: Timeline, pulses: [Pulse]) -> Bool {
  timeline.booked().size + pulses.size <= max_pulses and every pulse in pulses {
    every limit in timeline.limits { can_ever_allow(limit, pulse) }
  }
}

// Books each pulse as soon as it can go after the one before it.
fn book_in_order(edit timeline: Timeline, pulses: [Pulse], from: Time) -> List<Slot> {
  proved require timeline.planned.size == 0 and from <= max_seconds
  proved require can_book(timeline, pulses)
  claim never panics
  claim timeline.limits == old timeline.limits and identical(timeline.fired, old timeline.fired)
  claim identical(timeline.planned, result)
  claim is_timed_in_order(timeline.limits, timeline.fired, pulses, from, result)
  claim every slot in result { end_of(slot) <= rules.horizon(max_pulses) }
  claim every j, slot in result {
    from <= slot.start and every i in 0..j { end_of(result[i]) <= slot.start }
  }

  var booked = List<Slot>(), ready = from
  for at, pulse in pulses {
    // Each pulse moves the clock on by a bounded amount, which is why no time overflows.
    invariant ready <= rules.horizon(timeline.fired.size + at)
    invariant ready == if at == 0 { from } else { end_of(booked[at - 1]) }

    slot = timeline.first_slot(pulse, ready)
    timeline.book(slot)
    ready = slot.end()
    booked.push(slot)
  }

  booked
}

// Books each pulse in the first gap between `from` and `until` that has room for it. Returns those
// that were booked, and those that weren't.
fn book_into_gaps(
  edit timeline: Timeline,
  pulses: [Pulse],
  from: Seconds,
  until: Seconds,
) -> (List<Slot>, List<Pulse>) {
  proved require can_book(timeline, pulses)
  claim never panics
  claim timeline.limits == old timeline.limits and identical(timeline.fired, old timeline.fired)
  claim identical(timeline.planned, old timeline.planned + result.0)
  claim fills_gaps(timeline.limits, (old timeline).booked(), from, until, result.0)
  claim every pulse in result.1 {
    fits_nowhere(timeline.limits, timeline.booked(), from, until, pulse)
  }

  claim is_permutation(result.0.map(slot => slot.pulse) + result.1, pulses)
  claim takes_turns(timeline.limits, (old timeline).booked(), from, until, pulses, result.0)

  var booked = List<Slot>(), left_out = List<Pulse>()
  for at, pulse in pulses {
    invariant every left in left_out {
      fits_nowhere(timeline.limits, timeline.booked(), from, until, left)
    }

    invariant is_permutation(booked.map(slot => slot.pulse) + left_out, pulses[..at])

    slot = timeline.first_slot(pulse, from)
    if slot.end() <= until {
      // A pulse that was left out needs no second try, since a booking never makes room.
      prove every left in left_out {
        fits_nowhere(timeline.limits, timeline.booked() + [slot], from, until, left)
      } by {
        rules.booking_makes_no_room(timeline.limits, timeline.booked(), slot, from, until, left)
      }

      timeline.book(slot)
      booked.push(slot)
    } else {
      left_out.push(pulse)
    }
  }

  (booked, left_out)
}

// The main list comes out the same whatever is on standby.
pub proof fn standby_delays_nothing(day: Day, other_standby: List<Pulse>) {
  claim if plan(day) returns one and plan(Day { ..day, standby: other_standby }) returns other {
    identical(one.main, other.main) and identical(one.overrun, other.overrun)
  }

  main_left_ignores_standby(day, other_standby, day.log())
}
