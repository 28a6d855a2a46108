// Times a day of fusion pulses around cooling waits, rolling duty limits and hall access.

pub module

import ./day
import ./harms
import ./problems
import ./progress { main_left, standby_left }
import ./rules {
  end_of, fills_gaps, fired_slots, fits_nowhere, is_timed_in_order, is_within, keeps_all,
}
import ./schedule
import ./slots
import ./timeline { limits_of }

pub type Seconds = day.Seconds
pub type Length = day.Length
pub type Units = day.Units
pub type Period = day.Period
pub type RecoveryRow = day.RecoveryRow
pub type RollingLimit = day.RollingLimit
pub type System = day.System
pub type Pulse = day.Pulse
pub type Visit = day.Visit
pub type Firing = day.Firing
pub type Day = day.Day
pub type Problem = problems.Problem
pub type Time = slots.Time
pub type Limit = slots.Limit
pub type Slot = slots.Slot
pub type FiredAs = progress.FiredAs
pub type Shortfall = progress.Shortfall
pub type Outcome = progress.Outcome
pub type Schedule = schedule.Schedule

// Gives each pulse that's still to fire its earliest permitted time. Fails if the day has a mistake
// in it.
pub fn plan(given: Day) -> Schedule fails Problem {
  claim never panics
  claim terminates

  // A day is refused just when it has a mistake, and the refusal names one that it really has.
  claim succeeds == problems.is_sound(given)
  claim if fails Problem(problem) { problems.has_problem(given, problem) }

  // With the fired pulses counted, no planned pulse does harm, whether it's on the main list, on
  // overtime or on standby.
  claim if succeeds { not harms.overloads_a_system(given, timed(result)) }
  claim if succeeds { not harms.endangers_a_visitor(given, timed(result)) }
  claim if succeeds { not harms.fires_two_at_once(given, timed(result)) }
  claim if succeeds { not harms.cuts_a_turnaround_short(given, timed(result)) }
  claim if succeeds { not harms.cuts_a_recovery_short(given, timed(result)) }

  // Nothing is planned in the past, or before the shift.
  claim if succeeds { not harms.starts_too_soon(given, timed(result)) }

  // Every fired pulse is shown once, by start, with its list, just the limits that it broke, and
  // just the loads that are under half of those that it crossed off.
  claim if succeeds {
    is_permutation(result.fired.map(outcome => outcome.firing), given.fired)
  }

  claim if succeeds {
    schedule.accounts_for_log(given, limits_of(given), result.fired)
  }

  // A turnaround of 0 holds nothing back, and is never broken.
  claim if succeeds and given.turnaround == 0 {
    every slot in timed(result) { slot.held_by is not some(:turnaround(_)) }
      and every outcome in result.fired {
        every limit in outcome.broke { limit is not :turnaround(_) }
      }
  }

  // No listed pulse is lost, or both crossed off and planned.
  claim if succeeds {
    main_list(result).size + result.fired.count(outcome => outcome.list == :main)
      == given.pulses.size
  }

  claim if succeeds {
    result.standby.size
        + result.left_out.size
        + result.fired.count(outcome => outcome.list == :standby)
      == given.standby.size
  }

  // So no pulse is lost to one from before the shift, which is on neither list.
  claim if succeeds {
    every outcome in result.fired {
      outcome.firing.start >= given.shift.start
        or outcome.list == if outcome.firing.failed { :failed } else { :extra }
    }
  }

  // Nor is one lost to a different pulse that shares its name, if either could be on standby.
  claim if succeeds {
    every i, firing in given.log() {
      if progress.crossed_off(given, given.log()[..i], firing) is some(crossed) {
        not harms.could_be_mistaken(given, crossed)
      }
    }
  }

  // No timetable comes from a table in which a later row waits less than an earlier one.
  claim if succeeds { not harms.has_a_falling_wait(given) }

  // With the standby pulses in it, the day keeps to every one of its limits.
  claim if succeeds { keeps_all(given, fired_slots(given), timed(result)) }

  // Each main pulse has its earliest time, and names a limit that forbade the second before.
  claim if succeeds {
    is_timed_in_order(
      limits_of(given),
      fired_slots(given),
      main_left(given, given.log()),
      given.plans_from(),
      main_list(result),
    )
  }

  // The main list is split just where the shift ends.
  claim if succeeds {
    every slot in result.main { is_within(given.shift, slot) }
      and every slot in result.overrun { end_of(slot) > given.shift.end }
  }

  // Each standby pulse either has the first gap left in the shift that fits it, or has no room.
  claim if succeeds {
    fills_gaps(
      limits_of(given),
      fired_slots(given) + main_list(result),
      given.plans_from(),
      given.shift.end,
      result.standby,
    )
  }

  claim if succeeds {
    every pulse in result.left_out {
      fits_nowhere(
        limits_of(given),
        fired_slots(given) + timed(result),
        given.plans_from(),
        given.shift.end,
        pulse,
      )
    }
  }

  claim if succeeds {
    is_permutation(
      result.standby.map(slot => slot.pulse) + result.left_out,
      standby_left(given, given.log()),
    )
  }

  // The most wanted standby pulse has the first choice.
  claim if succeeds {
    rules.takes_turns(
      limits_of(given),
      fired_slots(given) + main_list(result),
      given.plans_from(),
      given.shift.end,
      standby_left(given, given.log()),
      result.standby,
    )
  }

  planned = schedule.plan(given)
  prove every slot in main_list(planned) { problems.can_fire(slot.pulse, given.systems) }
  proof schedule.lists_add_up(given, given.log(), planned.fired)
  proof harms.limits_prevent_harm(given, timed(planned))
  proof harms.turnarounds_hold(given, timed(planned))
  proof harms.clear_names_prevent_mistakes(given)
  planned
}

spec fn main_list(planned: Schedule) -> [Slot] { planned.main + planned.overrun }

// Every pulse that was given a time.
spec fn timed(planned: Schedule) -> [Slot] { main_list(planned) + planned.standby }

// The main list comes out the same whatever is on standby.
pub proof fn standby_delays_nothing(given: Day, other_standby: List<Pulse>) {
  claim if plan(given) returns one and plan(Day { ..given, standby: other_standby }) returns other {
    identical(one.main, other.main) and identical(one.overrun, other.overrun)
  }

  schedule.standby_delays_nothing(given, other_standby)
}
