import random
import ./sample_days { file_text, random_day, under_way }
import ./written_days { edited }

const sample = """
  \{
    "shift": \{"start": "22:00", "end": "26:00"},
    "clearance": "15m",
    "systems": [\{
      "name": "coil",
      "recovery": [\{"up_to": 50, "wait": "20m"}],
      "limits": [\{"window": "1h", "max_load": 120}]
    }],
    "visits": [\{"name": "leak check", "start": "23:00", "end": "23:30"}],
    "pulses": [\{"name": "a", "length": "8s", "loads": \{"coil": 40}}],
    "standby": [\{"name": "b", "length": "2s", "loads": \{}}]
  }
  """

test "each part of a file is read" {
  coil = System {
    name: "coil",
    recovery: [RecoveryRow { up_to: 50, wait: 1200 }],
    limits: [RollingLimit { window: 3600, max_load: 120 }],
  }

  expect read(sample) == Day {
    shift: Period { start: 79_200, end: 93_600 },
    clearance: 900,
    systems: [coil],
    visits: [Visit { name: "leak check", period: Period { start: 82_800, end: 84_600 } }],
    pulses: [Pulse { name: "a", length: 8, loads: Map.of_pairs([("coil", 40)]) }],
    standby: [Pulse { name: "b", length: 2, loads: Map() }],
  }
}

test "a day that's written out reads back" (seed: Int) {
  var rng = random.new(seed)
  day = random_day(edit rng)
  expect read(file_text(day)) == day
}

test "a day with a log reads back" (seed: Int) {
  var rng = random.new(seed)
  drawn = random_day(edit rng)
  day = under_way(edit rng, drawn)
  expect read(file_text(day)) == day
}

// Returns where the sample is refused after an edit.
fn refused_at(from: Str, to: Str) -> Text {
  _ = read(edited(sample, from, to)) catch json.Error(e) { return e.path }
  "nowhere"
}

test refused_at {
  "26:00", "02:00"                      => "shift"
  "23:30", "23:00"                      => "visits[0]"
  `"clearance": "15m",`, ""             => "clearance"
  "limits", "limit"                     => "systems[0].limit"
  "1h", "0s"                            => "systems[0].limits[0].window"
  "8s", "0s"                            => "pulses[0].length"
  "40", "-40"                           => "pulses[0].loads.coil"
  "40", "40.5"                          => "pulses[0].loads.coil"
  `"coil": 40`, `"coil": 40, "coil": 1` => "pulses[0].loads.coil"
}

test "an entry in the log is read as strictly as a pulse" {
  log = `"fired": [{"name": "a", "start": "21:00", "length": "4s", "loads": {}, "failed": true}],`
  (from, to, field) = each(
    ("failed", "fail", "fail"),
    ("4s", "0s", "length"),
    ("4s", "1.5s", "length"),
    (`"loads": {},`, "", "loads"),
  )

  expect refused_at(`"pulses"`, edited(log, from, to) + `"pulses"`) == "fired[0].{field}"
}
