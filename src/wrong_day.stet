// Refuses a time that may be meant for another day.
//
// People write a time as the clock shows it, and that starts again at midnight. A wrong guess at
// its day could fire a pulse with people in the hall, or before a system has cooled. The library
// has no such checks, since it takes its seconds as they're given.
import pulse_clock { Day, Firing, Period, Seconds, System, Visit }
import ./times { clock_text }

const seconds_per_day = 24 * 3600

// An early time may be the next day's, and a late one may be last night's.
pub type WrongDay =
  | early_visit(Visit)                // such as 01:00, on a shift from 22:00
  | late_visit(Visit, shift: Period)  // such as 23:30, on a shift from 00:00
  | early_now(Seconds)
  | early_firing(Firing)

pub WrongDay is Shown {
  fn text(self) -> Text {
    match self {
      :early_visit(visit) =>
        "visit {visit.name} at {clock_text(visit.period.start)} is over before the shift begins"
          + " (write {a_day_later(visit.period.start)} if it's the next day, or else leave it out)"
      :late_visit(visit, shift) =>
        "visit {visit.name} at {clock_text(visit.period.start)} comes after the shift"
          + " (if it's last night's, add 24 hours to the day's other times, so that the shift is"
          + " {a_day_later(shift.start)} to {a_day_later(shift.end)},"
          + " and if it's tonight's, add them to its times too)"
      :early_now(now) => "now is {clock_text(now)}, which is before the shift begins"
        + " (write {a_day_later(now)} if it's the next day)"
      :early_firing(firing) =>
        "fired pulse {firing.pulse.name} at {clock_text(firing.start)} is a day or more before now"
          + " (write {a_day_later(firing.start)} if it's the next day)"
          + "; a pulse which no longer counts can be left out"
    }
  }
}

fn a_day_later(time: Seconds) -> Text { clock_text(time + seconds_per_day) }

pub fn check(day: Day) fails WrongDay {
  for visit in day.visits {
    if is_early_visit(day, visit) { fail :early_visit(visit) }
    if is_late_visit(day, visit) { fail :late_visit(visit, day.shift) }
  }

  now = day.current_time()
  if is_early_now(day, now) { fail :early_now(now) }
  for firing in day.fired {
    if is_early_firing(day, firing) { fail :early_firing(firing) }
  }
}

// Whether a visit would hold nothing back as it's written, though the shift runs past the same time
// on the next day.
fn is_early_visit(day: Day, visit: Visit) -> Bool {
  visit.period.end + day.clearance <= day.shift.start
    and visit.period.start + seconds_per_day < day.shift.end
}

// Whether a visit comes after the shift as it's written, though a day earlier it wouldn't be
// cleared by the shift's start. One that's written from 24:00 on can't be a reading of last night's
// clock.
fn is_late_visit(day: Day, visit: Visit) -> Bool {
  day.shift.end <= visit.period.start < seconds_per_day
    and visit.period.end + day.clearance - seconds_per_day > day.shift.start
}

// Whether now is before the shift, though the shift runs past the same time on the next day.
fn is_early_now(day: Day, now: Seconds) -> Bool {
  now < day.shift.start and now + seconds_per_day < day.shift.end
}

// Whether a pulse is from a day or more before now, and has no reason to be in the log.
fn is_early_firing(day: Day, firing: Firing) -> Bool {
  is_a_day_old =
    firing.start < day.shift.start and firing.start + seconds_per_day <= day.current_time()
  if not is_a_day_old { return false }

  // Only a shift that has had 24 hours added leaves room for yesterday's times.
  if day.shift.start < seconds_per_day { return true }

  // A pulse with an unknown wait may still count, so nobody should be told to leave it out. The
  // library refuses it for its load instead.
  not still_counts(day, firing) and not has_unknown_wait(day, firing)
}

// Whether, at now, a system is still recovering from the pulse or has it in a rolling window.
fn still_counts(day: Day, firing: Firing) -> Bool {
  rested = day.current_time() - firing.end()
  firing.pulse.loads.any((name, load) => {
    load > 0
      and system_named(day, name) is some(system)
      and ((system.rest_after(load) is some(wait) and rested < wait)
        or system.limits.any(limit => rested < limit.window))
  })
}

// Whether the pulse loads an unknown system, or goes past the end of a recovery table.
fn has_unknown_wait(day: Day, firing: Firing) -> Bool {
  firing.pulse.loads.any((name, load) => {
    load > 0 and system_named(day, name)?.rest_after(load) is none
  })
}

fn system_named(day: Day, name: Str) -> read System? {
  day.systems.first_where(system => system.name == name)
}
