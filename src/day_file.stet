// Reads a day from JSON. README.md describes the file.
import json { Json }
import pulse_clock { Day, Firing, Period, Pulse, RecoveryRow, RollingLimit, System, Units, Visit }
import ./times { ClockTime, Span }
import ./wrong_day

// The clearance has no default, so that it can't be forgotten.
data DayFile {
  shift: ShiftEntry,
  clearance: Span,
  turnaround: Span = Span { seconds: 0 },
  systems: List<SystemEntry>,
  visits: List<VisitEntry> = [],
  pulses: List<PulseEntry>,
  standby: List<PulseEntry> = [],
  now: ClockTime? = none,
  fired: List<FiredEntry> = [],
}

DayFile is Json

type LongSpan = Span where it.seconds > 0, "must be at least 1s"

data ShiftEntry { start: ClockTime, end: ClockTime }
  where start.seconds < end.seconds, "must end after it starts (2 a.m. the next day is 26:00)"

data VisitEntry { name: Text, start: ClockTime, end: ClockTime }
  where start.seconds < end.seconds, "must end after it starts (2 a.m. the next day is 26:00)"

data SystemEntry { name: Text, recovery: List<RowEntry> = [], limits: List<LimitEntry> = [] }
data RowEntry { up_to: Units, wait: Span }
data LimitEntry { window: LongSpan, max_load: Units }
data PulseEntry { name: Text, length: LongSpan, loads: Map<Text, Units> }

data FiredEntry {
  name: Text,
  start: ClockTime,
  length: LongSpan,
  loads: Map<Text, Units>,
  failed: Bool = false,
}

pub fn read(contents: [u8]) -> Day {
  // A strict reader refuses a misspelled field, which would otherwise drop a limit unnoticed.
  day = to_day(json.decode_strict<DayFile>(contents))
  wrong_day.check(day)
  day
}

fn to_day(file: DayFile) -> Day {
  Day {
    shift: period(file.shift.start, file.shift.end),
    clearance: file.clearance.seconds,
    turnaround: file.turnaround.seconds,
    systems: file.systems.map(to_system),
    visits: file.visits.map(entry => Visit {
      name: entry.name,
      period: period(entry.start, entry.end),
    }),
    pulses: file.pulses.map(to_pulse),
    standby: file.standby.map(to_pulse),
    now: file.now?.seconds,
    fired: file.fired.map(to_firing),
  }
}

fn period(start: ClockTime, end: ClockTime) -> Period {
  Period { start: start.seconds, end: end.seconds }
}

fn to_system(entry: SystemEntry) -> System {
  System {
    name: entry.name,
    recovery: entry.recovery.map(row => RecoveryRow { up_to: row.up_to, wait: row.wait.seconds }),
    limits: entry.limits.map(limit => RollingLimit {
      window: limit.window.seconds,
      max_load: limit.max_load,
    }),
  }
}

fn to_pulse(entry: PulseEntry) -> Pulse {
  Pulse { name: entry.name, length: entry.length.seconds, loads: entry.loads }
}

fn to_firing(entry: FiredEntry) -> Firing {
  Firing {
    pulse: Pulse { name: entry.name, length: entry.length.seconds, loads: entry.loads },
    start: entry.start.seconds,
    failed: entry.failed,
  }
}
