// Short ways to write a day in a test.
import ./day {
  Day, Firing, Length, Period, Pulse, RecoveryRow, RollingLimit, Seconds, System, Units, Visit,
}

// A shift from second 1,000 to second 2,000, with nothing in it.
pub fn empty_day() -> Day {
  Day { shift: Period { start: 1000, end: 2000 }, clearance: 0 }
}

pub fn pulse(name: Str, length: Length, loads: [(Text, Units)] = []) -> Pulse {
  Pulse { name, length, loads: Map.of(loads, pair => pair) }
}

// A pulse of 5 seconds in the log.
pub fn firing(name: Str, start: Seconds, loads: [(Text, Units)] = []) -> Firing {
  Firing { pulse: pulse(name, 5, loads), start }
}

// A system whose recovery table has these loads and waits.
pub fn cooling(name: Str, rows: [(Units, Seconds)]) -> System {
  System { name, recovery: rows.map(((up_to, wait)) => RecoveryRow { up_to, wait }) }
}

// A system with rolling limits of these windows and loads.
pub fn limited(name: Str, limits: [(Length, Units)]) -> System {
  System { name, limits: limits.map(((window, max_load)) => RollingLimit { window, max_load }) }
}

pub fn visit(start: Seconds, end: Seconds) -> Visit {
  Visit { name: "visit", period: Period { start, end } }
}
