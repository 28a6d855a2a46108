// Times a day of fusion pulses around cooling waits, rolling duty limits and hall access.

pub module

import ./day
import ./harms
import ./problems
import ./progress
import ./rules { fired_slots, keeps_all }
import ./schedule { accounts_for_log, main_list, places_standby, timed, times_main_list }
import ./slots
import ./timeline { limits_of }

pub type Seconds = day.Seconds
pub type Length = day.Length
pub type Units = day.Units
pub type Period = day.Period
pub type RecoveryRow = day.RecoveryRow
pub type RollingLimit = day.RollingLimit
pub type System = day.System
pub type Pulse = day.Pulse
pub type Visit = day.Visit
pub type Firing = day.Firing
pub type Day = day.Day
pub type Problem = problems.Problem
pub type Time = slots.Time
pub type Limit = slots.Limit
pub type Slot = slots.Slot
pub type FiredAs = progress.FiredAs
pub type Shortfall = progress.Shortfall
pub type Outcome = progress.Outcome
pub type Schedule = schedule.Schedule

// Gives each pulse that's still to fire its earliest permitted time. Fails if the day has a mistake
// in it.
pub fn plan(given: Day) -> Schedule fails Problem {
  // Refusals. Every day gets an answer. It's refused just when it has a mistake, and the refusal
  // names one that it really has.
  claim never panics
  claim terminates
  claim succeeds == problems.is_sound(given)
  claim if fails Problem(problem) { problems.has_problem(given, problem) }
  claim if succeeds { not harms.has_a_falling_wait(given) }

  // Safety. With the fired pulses counted, every planned pulse keeps to every limit and does no
  // harm, whether it's on the main list, on overtime or on standby.
  claim if succeeds { keeps_all(given, fired_slots(given), timed(result)) }
  claim if succeeds { not harms.overloads_a_system(given, timed(result)) }
  claim if succeeds { not harms.endangers_a_visitor(given, timed(result)) }
  claim if succeeds { not harms.fires_two_at_once(given, timed(result)) }
  claim if succeeds { not harms.cuts_a_turnaround_short(given, timed(result)) }
  claim if succeeds { not harms.cuts_a_recovery_short(given, timed(result)) }
  claim if succeeds { not harms.starts_too_soon(given, timed(result)) }

  // Times and reasons. Each pulse has the earliest time that's open to it, and says what held it.
  claim if succeeds { times_main_list(given, limits_of(given), result) }
  claim if succeeds { places_standby(given, limits_of(given), result) }

  // A turnaround of 0 holds nothing back, and is never broken.
  claim if succeeds and given.turnaround == 0 {
    every slot in timed(result) { slot.held_by is not some(:turnaround(_)) }
      and every outcome in result.fired {
        every limit in outcome.broke { limit is not :turnaround(_) }
      }
  }

  // The log. Every fired pulse is shown once, by start, with its list, just the limits that it
  // broke, and just the loads that are under half of those that it crossed off.
  claim if succeeds { accounts_for_log(given, limits_of(given), result.fired) }
  claim if succeeds {
    is_permutation(result.fired.map(outcome => outcome.firing), given.fired)
  }

  // No listed pulse is lost, or both crossed off and planned.
  claim if succeeds {
    main_list(result).size + result.fired.count(outcome => outcome.list == :main)
      == given.pulses.size
  }

  claim if succeeds {
    result.standby.size
        + result.left_out.size
        + result.fired.count(outcome => outcome.list == :standby)
      == given.standby.size
  }

  // So no pulse is lost to one from before the shift, which is on neither list.
  claim if succeeds {
    every outcome in result.fired {
      outcome.firing.start >= given.shift.start
        or outcome.list == if outcome.firing.failed { :failed } else { :extra }
    }
  }

  // Nor is one lost to a different pulse that shares its name, if either could be on standby.
  claim if succeeds {
    every i, firing in given.log() {
      if progress.crossed_off(given, given.log()[..i], firing) is some(crossed) {
        not harms.could_be_mistaken(given, crossed)
      }
    }
  }

  planned = schedule.plan(given)
  prove every slot in main_list(planned) { problems.can_fire(slot.pulse, given.systems) }
  proof schedule.lists_add_up(given, given.log(), planned.fired)
  proof harms.limits_prevent_harm(given, timed(planned))
  proof harms.clear_names_prevent_mistakes(given)
  planned
}

// The main list comes out the same whatever is on standby.
pub proof fn standby_delays_nothing(given: Day, other_standby: List<Pulse>) {
  claim if plan(given) returns one and plan(Day { ..given, standby: other_standby }) returns other {
    identical(one.main, other.main) and identical(one.overrun, other.overrun)
  }

  schedule.standby_delays_nothing(given, other_standby)
}
