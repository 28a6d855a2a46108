// Short ways to write a day by hand, for the command's tests.
import pulse_clock {
  Day, Firing, Length, Period, Pulse, RecoveryRow, RollingLimit, Seconds, System, Units, Visit,
}

pub const minute = 60
pub const hour = 3600

// The day that the cases begin from. Each changes only the fields that it's about.
pub const two_shots = Day {
  shift: hours("09:00", "10:00"),
  clearance: 15 * minute,
  turnaround: 3 * minute,
  systems: [cooling("coil", [(600, 20 * minute)])],
  pulses: [shot("a"), shot("b")],
}

// Reads a time such as 09:00 or 26:00:30.
pub fn clock(text: Str) -> Seconds {
  parts = text.split(':').map(part => part.to_int() else panic("that isn't a time"))
  parts[0] * hour + parts[1] * minute + (parts.get(2) else 0)
}

pub fn hours(start: Str, end: Str) -> Period { Period { start: clock(start), end: clock(end) } }

pub fn visit(name: Str, start: Str, end: Str) -> Visit { Visit { name, period: hours(start, end) } }

// A system whose recovery table has these loads and waits.
pub fn cooling(name: Str, rows: [(Units, Seconds)]) -> System {
  System { name, recovery: rows.map(((up_to, wait)) => RecoveryRow { up_to, wait }) }
}

// A system with one rolling limit, and no recovery table.
pub fn limited(name: Str, max_load: Units, window: Length) -> System {
  System { name, limits: [RollingLimit { window, max_load }] }
}

pub fn pulse(name: Str, length: Length, coil: Units? = none, beam: Units? = none) -> Pulse {
  var made = Pulse { name, length, loads: Map() }
  if coil is some(load) { made.loads["coil"] = load }
  if beam is some(load) { made.loads["beam"] = load }
  made
}

pub fn shot(name: Str) -> Pulse { pulse(name, 8, coil: 400) }

// A shot whose load is on "coils", which isn't a system.
pub fn misspelled_shot(name: Str) -> Pulse {
  Pulse { ..shot(name), loads: Map.of_pairs([("coils", 400)]) }
}

pub fn fired_at(start: Str, logged: Pulse, failed: Bool = false) -> Firing {
  Firing { pulse: logged, start: clock(start), failed }
}

// Returns the day as it's planned again, with this log.
pub fn again_at(now: Str, day: Day, fired: [Firing]) -> Day {
  Day { ..day, now: clock(now), fired }
}

// Edits a file's text, for what a Day can't hold. The test fails if there's nothing to replace.
pub fn edited(text: Str, from: Str, to: Str) -> Text {
  expect text.contains(from)
  text.replace(from, to)
}
