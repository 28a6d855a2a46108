// Reads a day from JSON. README.md describes the file.
import json { Json }
import pulse_clock {
  Day, Firing, Period, Pulse, RecoveryRow, RollingLimit, Seconds, System, Units, Visit,
}
import ./times { ClockTime, Span, clock_text }

// The clearance has no default, so that it can't be forgotten.
data DayFile {
  shift: ShiftEntry,
  clearance: Span,
  turnaround: Span = Span { seconds: 0 },
  systems: List<SystemEntry>,
  visits: List<VisitEntry> = [],
  pulses: List<PulseEntry>,
  standby: List<PulseEntry> = [],
  now: ClockTime? = none,
  fired: List<FiredEntry> = [],
}

DayFile is Json

type LongSpan = Span where it.seconds > 0, "must be at least 1s"

data ShiftEntry { start: ClockTime, end: ClockTime }
  where start.seconds < end.seconds, "must end after it starts (2 a.m. the next day is 26:00)"

data VisitEntry { name: Text, start: ClockTime, end: ClockTime }
  where start.seconds < end.seconds, "must end after it starts (2 a.m. the next day is 26:00)"

data SystemEntry { name: Text, recovery: List<RowEntry> = [], limits: List<LimitEntry> = [] }
data RowEntry { up_to: Units, wait: Span }
data LimitEntry { window: LongSpan, max_load: Units }
data PulseEntry { name: Text, length: LongSpan, loads: Map<Text, Units> }

data FiredEntry {
  name: Text,
  start: ClockTime,
  length: LongSpan,
  loads: Map<Text, Units>,
  failed: Bool = false,
}

const seconds_per_day = 24 * 3600

// A visit that may have been meant for the next day, such as one at 01:00 on a night shift.
pub data AmbiguousVisit { visit: Visit }

pub AmbiguousVisit is Shown {
  fn text(self) -> Text {
    start = @visit.period.start
    "visit {@visit.name} at {clock_text(start)} is over before the shift begins"
      + " (write {clock_text(start + seconds_per_day)} if it's the next day, or else leave it out)"
  }
}

// A visit that may have been meant for the night before, such as one at 23:30 on a shift from
// 00:00.
pub data LateVisit { visit: Visit, shift: Period }

pub LateVisit is Shown {
  fn text(self) -> Text {
    (start, end) = (@shift.start + seconds_per_day, @shift.end + seconds_per_day)
    "visit {@visit.name} at {clock_text(@visit.period.start)} comes after the shift"
      + " (if it's last night's, add 24 hours to the day's other times, so that the shift is"
      + " {clock_text(start)} to {clock_text(end)}, and if it's tonight's, add them to its times too)"
  }
}

// A `now` that may have been meant for the next day.
pub data AmbiguousNow { now: Seconds }

pub AmbiguousNow is Shown {
  fn text(self) -> Text {
    "now is {clock_text(@now)}, which is before the shift begins"
      + " (write {clock_text(@now + seconds_per_day)} if it's the next day)"
  }
}

// A fired pulse that may have been meant for the next day.
pub data AmbiguousFiring { firing: Firing }

pub AmbiguousFiring is Shown {
  fn text(self) -> Text {
    "fired pulse {@firing.pulse.name} at {clock_text(@firing.start)} is a day or more before now"
      + " (write {clock_text(@firing.start + seconds_per_day)} if it's the next day)"
      + "; a pulse which no longer counts can be left out"
  }
}

pub fn read(contents: [u8]) -> Day {
  // A strict reader refuses a misspelled field, which would otherwise drop a limit unnoticed.
  file = json.decode_strict<DayFile>(contents)
  day = Day {
    shift: period(file.shift.start, file.shift.end),
    clearance: file.clearance.seconds,
    turnaround: file.turnaround.seconds,
    systems: file.systems.map(to_system),
    visits: file.visits.map(entry => Visit {
      name: entry.name,
      period: period(entry.start, entry.end),
    }),
    pulses: file.pulses.map(to_pulse),
    standby: file.standby.map(to_pulse),
    now: file.now?.seconds,
    fired: file.fired.map(to_firing),
  }

  for visit in day.visits {
    if is_ambiguous(visit, day) { fail AmbiguousVisit { visit } }
    if may_be_last_nights(visit, day) { fail LateVisit { visit, shift: day.shift } }
  }

  now = day.current_time()
  if now < day.shift.start and now + seconds_per_day < day.shift.end { fail AmbiguousNow { now } }
  for firing in day.fired {
    // Taken a day too early, its heat would be forgotten.
    is_a_day_old = firing.start < day.shift.start and firing.start + seconds_per_day <= now
    if is_a_day_old and not is_yesterdays(firing, day) { fail AmbiguousFiring { firing } }
  }

  day
}

// Whether a visit would hold nothing back as it's written, though the shift runs past the same time
// on the next day. Guessing wrong would fire a pulse with people in the hall.
fn is_ambiguous(visit: Visit, day: Day) -> Bool {
  visit.period.end + day.clearance <= day.shift.start
    and visit.period.start + seconds_per_day < day.shift.end
}

// Whether a visit comes after the shift as it's written, though a day earlier it wouldn't be
// cleared by the shift's start. One that's written from 24:00 on can't be a reading of last night's
// clock.
fn may_be_last_nights(visit: Visit, day: Day) -> Bool {
  day.shift.end <= visit.period.start < seconds_per_day
    and visit.period.end + day.clearance - seconds_per_day > day.shift.start
}

// Whether the day's times leave room for yesterday's, and the pulse may still count at now. If it
// has an unknown system or wait, the library refuses it for that, with no hint to leave it out.
fn is_yesterdays(firing: Firing, day: Day) -> Bool {
  rested = day.current_time() - firing.end()
  day.shift.start >= seconds_per_day and firing.pulse.loads.any((name, load) => {
    if load == 0 { return false }
    loaded = day.systems.first_where(system => system.name == name) else return true
    wait = loaded.rest_after(load) else return true
    rested < wait or loaded.limits.any(limit => rested < limit.window)
  })
}

fn period(start: ClockTime, end: ClockTime) -> Period {
  Period { start: start.seconds, end: end.seconds }
}

fn to_system(entry: SystemEntry) -> System {
  System {
    name: entry.name,
    recovery: entry.recovery.map(row => RecoveryRow { up_to: row.up_to, wait: row.wait.seconds }),
    limits: entry.limits.map(limit => RollingLimit {
      window: limit.window.seconds,
      max_load: limit.max_load,
    }),
  }
}

fn to_pulse(entry: PulseEntry) -> Pulse {
  Pulse { name: entry.name, length: entry.length.seconds, loads: entry.loads }
}

fn to_firing(entry: FiredEntry) -> Firing {
  Firing {
    pulse: Pulse { name: entry.name, length: entry.length.seconds, loads: entry.loads },
    start: entry.start.seconds,
    failed: entry.failed,
  }
}
