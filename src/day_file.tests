import random
import ./sample_days { file_text, on_the_clock, random_day, under_way, without_ambiguous_visits }
import ./wrong_day { WrongDay }

const sample = """
  \{
    "shift": \{"start": "22:00", "end": "26:00"},
    "clearance": "15m",
    "systems": [\{
      "name": "coil",
      "recovery": [\{"up_to": 50, "wait": "20m"}],
      "limits": [\{"window": "1h", "max_load": 120}]
    }],
    "visits": [\{"name": "leak check", "start": "23:00", "end": "23:30"}],
    "pulses": [\{"name": "a", "length": "8s", "loads": \{"coil": 40}}],
    "standby": [\{"name": "b", "length": "2s", "loads": \{}}]
  }
  """

test "each part of a file is read" {
  coil = System {
    name: "coil",
    recovery: [RecoveryRow { up_to: 50, wait: 1200 }],
    limits: [RollingLimit { window: 3600, max_load: 120 }],
  }

  expect read(sample) == Day {
    shift: Period { start: 79_200, end: 93_600 },
    clearance: 900,
    systems: [coil],
    visits: [Visit { name: "leak check", period: Period { start: 82_800, end: 84_600 } }],
    pulses: [Pulse { name: "a", length: 8, loads: Map.of_pairs([("coil", 40)]) }],
    standby: [Pulse { name: "b", length: 2, loads: Map() }],
  }
}

test "a day that's written out reads back" (seed: Int) {
  var rng = random.new(seed)
  drawn = random_day(edit rng)
  day = without_ambiguous_visits(drawn)
  expect read(file_text(day)) == day
  if drawn != day {
    expect read(file_text(drawn)) fails WrongDay(:early_visit(_))
  }
}

// Returns where the sample is refused after an edit.
fn refused_at(from: Str, to: Str) -> Text {
  _ = read(sample.replace(from, to)) catch json.Error(e) { return e.path }
  "nowhere"
}

test refused_at {
  "26:00", "02:00"                      => "shift"
  "23:30", "23:00"                      => "visits[0]"
  `"clearance": "15m",`, ""             => "clearance"
  "limits", "limit"                     => "systems[0].limit"
  "1h", "0s"                            => "systems[0].limits[0].window"
  "8s", "0s"                            => "pulses[0].length"
  "40", "-40"                           => "pulses[0].loads.coil"
  "40", "40.5"                          => "pulses[0].loads.coil"
  `"coil": 40`, `"coil": 40, "coil": 1` => "pulses[0].loads.coil"
}

// The sample's shift is from 22:00 to 26:00, and its clearance is 15m.
fn accepts_visit(start: Str, end: Str) -> Bool {
  text = sample.replace(`"23:00", "end": "23:30"`, "\"{start}\", \"end\": \"{end}\"")
  _ = read(text) catch WrongDay(:early_visit(_)) { return false }
  true
}

test accepts_visit {
  "00:00", "00:30"    => false
  "01:59:59", "03:00" => false
  "02:00", "03:00"    => true
  "01:00", "21:45"    => false
  "01:00", "21:45:01" => true
  "25:00", "25:30"    => true
}

const hour = 3600

// The shift is from 00:00 to 08:00, and there's no clearance.
fn accepts_late_visit(start: Int, end: Int) -> Bool {
  visit = Visit { name: "repair", period: Period { start, end } }
  day = Day { shift: Period { start: 0, end: 8 * hour }, clearance: 0, visits: [visit] }
  _ = read(file_text(day)) catch WrongDay(:late_visit(_, _)) { return false }
  true
}

test accepts_late_visit {
  28_799, 86_401 => true
  28_800, 86_401 => false
  28_800, 86_400 => true
  86_399, 86_401 => false
  86_400, 86_401 => true
}

// The shift may start at any hour. Its visits begin during it, or in the 4 hours before it.
fn day_with_visits(edit rng: random.Rng) -> Day {
  step = [1, 900, hour][rng.below(3)]
  start = step * rng.below(24 * hour / step)
  shift = Period { start, end: start + step * (1 + rng.below(16 * hour / step)) }
  earliest = max(shift.start - 4 * hour, 0)
  visits = List.filled_by(1 + rng.below(3), i => {
    enters = earliest + step * rng.below((shift.end - earliest) / step)
    leaves = enters + step * (1 + rng.below(2 * hour / step))
    Visit { name: "visit {i}", period: Period { start: enters, end: leaves } }
  })

  Day { shift, clearance: rng.below(hour), visits }
}

test "a file is read as it was meant or refused, whichever way its visits are written" (seed: Int) {
  var rng = random.new(seed)
  meant = day_with_visits(edit rng)
  expect read(file_text(meant)) == meant

  // One visit is written as the clock on the wall shows it, which starts again at midnight.
  var written = copy meant
  edit visit = written.visits[rng.below(meant.visits.size)]
  midnight = visit.period.start / (24 * hour) * 24 * hour
  visit.period = Period { start: visit.period.start - midnight, end: visit.period.end - midnight }
  if written != meant {
    expect read(file_text(written)) fails WrongDay(:early_visit(_))
  }
}

// Returns the message, or none if the day's file reads back as that day.
fn refusal_of(day: Day) -> Text? {
  found = read(file_text(day)) catch e { return "{e}" }
  expect found == day
  none
}

// Whether the day has room for a pulse that lasts all of its shift.
fn is_hall_free(day: Day) -> Bool {
  pulse = Pulse { name: "all shift", length: day.shift.end - day.shift.start, loads: Map() }
  pulse_clock.plan(Day { ..day, pulses: [pulse] }).overrun.is_empty()
}

test "a shift is never taken as free of a visit from the day before that's still going" (
  seed: Int,
) {
  var rng = random.new(seed)
  for _ in 0..20 {
    // The visit begins on one day, and the shift on the next. Both are written as the clock shows.
    step = [1, 900, hour][rng.below(3)]
    enters = 24 * hour - step * (1 + rng.below(24 * hour / step) / (1 + rng.below(8)))
    leaves = enters + step * (1 + rng.below(12 * hour / step))
    start = step * rng.below(6 * hour / step)
    end = start + step * (1 + rng.below(18 * hour / step))
    written = Day {
      shift: Period { start, end },
      clearance: step * rng.below(3) + rng.below(2),
      visits: [Visit { name: "repair", period: Period { start: enters, end: leaves } }],
    }

    meant = Day { ..written, shift: Period { start: start + 24 * hour, end: end + 24 * hour } }
    if is_hall_free(written) and not is_hall_free(meant) {
      expect refusal_of(written) is some(message)
        and message.contains("{on_the_clock(meant.shift.start)} to {on_the_clock(meant.shift.end)}")
      expect refusal_of(meant) is none
    } else {
      expect refusal_of(written) is none
    }
  }
}

fn accepts_now(now: Str) -> Bool {
  text = sample.replace(`"clearance"`, "\"now\": \"{now}\", \"clearance\"")
  _ = read(text) catch WrongDay(:early_now(_)) { return false }
  true
}

test accepts_now {
  "00:00"    => false
  "01:59:59" => false
  "02:00"    => true
  "21:59:59" => true
  "25:00"    => true
  "50:00"    => true
}

test "a day with a log reads back" (seed: Int) {
  var rng = random.new(seed)
  drawn = without_ambiguous_visits(random_day(edit rng))
  day = under_way(edit rng, drawn)
  expect read(file_text(day)) == day
}

fn accepts_firing(shift_start: Int, now: Seconds?, start: Int) -> Bool {
  day = Day {
    shift: Period { start: shift_start, end: shift_start + 1 },
    clearance: 0,
    now,
    fired: [Firing { pulse: Pulse { name: "a", length: 8, loads: Map() }, start }],
  }

  _ = read(file_text(day)) catch WrongDay(:early_firing(_)) { return false }
  true
}

test accepts_firing {
  100, 86_499, 99     => false
  100, 86_498, 99     => true
  100, 200_000, 100   => true
  86_500, none, 100   => false
  86_500, none, 101   => true
  86_500, 86_499, 100 => true
}

// Returns a wait or a window that ends within a second of `age`, or is far from it.
fn span_near(edit rng: random.Rng, age: Int) -> Int {
  [age - 1, age, age + 1, hour, 100 * hour][rng.below(5)]
}

test "a pulse that's a day old can be logged just while it could hold another back" (seed: Int) {
  var rng = random.new(seed)
  for _ in 0..20 {
    start = [24 * hour - 1, 24 * hour, 33 * hour][rng.below(3)]
    now = max(start, 24 * hour) + rng.below(2) * rng.below(8 * hour)
    var firing = Firing {
      pulse: Pulse { name: "old", length: 1 + rng.below(60), loads: Map() },
      start: rng.below(now - 24 * hour + 1),
      failed: rng.below(4) == 0,
    }

    // The next pulse needs every system to be recovered, with its windows empty.
    var next = Pulse { name: "next", length: 1, loads: Map() }, systems = List<System>()
    age = now - firing.end()
    for name in ["coil", "beam"] {
      waits = List.filled_by(2 * rng.below(2), _ => span_near(edit rng, age)).sorted()
      systems.push(System {
        name,
        recovery: List.filled_by(waits.size, i => RecoveryRow { up_to: i + 1, wait: waits[i] }),
        limits: List.filled_by(rng.below(3), _ => RollingLimit {
          window: span_near(edit rng, age),
          max_load: 2,
        }),
      })

      next.loads[name] = 2
      if rng.below(4) > 0 { firing.pulse.loads[name] = rng.below(3) }
    }

    shift = Period { start, end: 200 * hour }
    day = Day { shift, clearance: 0, systems, pulses: [next], now, fired: [firing] }
    is_held_back = pulse_clock.plan(day).main[0].start > now
    expect (refusal_of(day) is none) == (is_held_back and start >= 24 * hour)
  }
}

test "an entry in the log is read as strictly as a pulse" {
  log = `"fired": [{"name": "a", "start": "21:00", "length": "4s", "loads": {}, "failed": true}],`
  (from, to, field) = each(
    ("failed", "fail", "fail"),
    ("4s", "0s", "length"),
    ("4s", "1.5s", "length"),
    (`"loads": {},`, "", "loads"),
  )

  expect refused_at(`"pulses"`, log.replace(from, to) + `"pulses"`) == "fired[0].{field}"
}
