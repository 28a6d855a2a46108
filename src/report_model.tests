// Runs drawn days through the command, and compares every line with a model of the report. The
// model shares no code with the command.
import pulse_clock { Day, Firing, Limit, Outcome, Period, Pulse, Slot, Visit }
import random
import server/scenarios
import ./main { printed_lines, run_each }
import ./sample_days {
  file_text, leaves_shift_free, on_the_clock, random_day, under_way, with_slips,
}

test "every count, section, time and reason that's printed is right" (seed: Int) with scenarios {
  var rng = random.new(seed)
  compare_with_model(List.filled_by(5, _ => random_day(edit rng)))
}

test "each visit either takes time from the shift or is listed once" (seed: Int) with scenarios {
  // With so few times and names, visits often tie, repeat, or just miss the shift.
  var rng = random.new(seed)
  visits = List.filled_by(rng.below(60), _ => {
    start = rng.below(16)
    Visit { name: "visit {rng.below(4)}", period: Period { start, end: start + 1 + rng.below(3) } }
  })

  day = Day { shift: Period { start: 7, end: 8 + rng.below(4) }, clearance: rng.below(4), visits }
  compare_with_model([day])
}

test "every line is right for a day that's planned again" (seed: Int) with scenarios {
  var rng = random.new(seed)
  compare_with_model(List.filled_by(5, _ => {
    drawn = random_day(edit rng)
    under_way(edit rng, drawn)
  }))
}

test "every load that's logged at under half is shown, and no other" (seed: Int) with scenarios {
  // Most of the day is fired, in any order, so that repeats of a name are often crossed off.
  var rng = random.new(seed)
  var day = Day { ..random_day(edit rng), visits: [] }
  for edit pulse in day.pulses { pulse.name = "shot {rng.below(3)}" }
  for i, edit pulse in day.standby { pulse.name = "spare {i}" }
  var listed = day.pulses + day.standby, start = day.shift.start
  rng.shuffle(edit listed)
  for pulse in listed.first_items(8) {
    day.fired.push(Firing { pulse: with_slips(edit rng, pulse), start, failed: rng.below(6) == 0 })
    start += pulse.length
  }

  day.now = start
  rng.shuffle(edit day.fired)
  compare_with_model([day])
}

fn compare_with_model(days: [Day]) {
  results = run_each(days.map(file_text))
  for i, day in days { expect printed_lines(results[i]) == expected_lines(day) }
}

// Returns the report's lines, with a | between columns. Only the times and their reasons come from
// the library. The sections and the counts are worked out again from the day.
fn expected_lines(day: Day) -> List<Text> {
  schedule = pulse_clock.plan(day)
  timed = (schedule.main + schedule.overrun).map(slot => (slot, "main"))
    + schedule.standby.map(slot => (slot, "standby"))

  var in_shift = List<Text>(), overtime = List<Text>()
  for (slot, list) in timed.sorted_by(((slot, _)) => slot.start) {
    edit section = if slot.start + slot.pulse.length <= day.shift.end { in_shift } else { overtime }
    section.push(expected_row(day, slot, list))
  }

  main_count = in_shift.count(row => row.contains("|main|"))
  main_total = day.pulses.size - schedule.fired.count(outcome => outcome.list == :main)
  standby_total = day.standby.size - schedule.fired.count(outcome => outcome.list == :standby)
  var lines: List<Text> = [
    "Shift ends:|{on_the_clock(day.shift.end)}",
    "Main pulses:|{main_count} of {main_total} fit",
    "Standby pulses:|{in_shift.size - main_count} of {standby_total} fit",
  ]

  if day.now is some(now) { lines.insert(1, "Now:|{on_the_clock(now)}") }
  visits = expected_visits(day)
  if not visits.is_empty() {
    lines += ["", "Visits outside the shift (check their hours)", "Start|End|Visit"] + visits
  }

  fired = schedule.fired.map(outcome => expected_fired_row(day, outcome))
  if not day.fired.is_empty() {
    lines += ["", "Already fired", "Start|End|List|Pulse|Broke"] + fired
  }

  shortfalls = expected_shortfalls(day, schedule.fired)
  if not shortfalls.is_empty() {
    title = "Logged with under half the listed load (check their loads)"
    lines += ["", title, "Start|Pulse|System|Logged|Listed"] + shortfalls
  }

  headings = "Start|End|List|Pulse|Held back by"
  no_room = schedule.left_out.map(pulse => pulse.name)
  if not in_shift.is_empty() { lines += ["", "In the shift", headings] + in_shift }
  if not overtime.is_empty() { lines += ["", "Only with overtime", headings] + overtime }
  if not no_room.is_empty() { lines += ["", "Standby pulses with no room"] + no_room }
  lines
}

// A visit must either take time from the shift or be listed.
fn expected_visits(day: Day) -> List<Text> {
  var listed = List<(Int, Int, Text)>()
  for position, visit in day.visits {
    row = "{on_the_clock(visit.period.start)}|{on_the_clock(visit.period.end)}|{visit.name}"
    if leaves_shift_free(day, visit) { listed.push((visit.period.start, position, row)) }
  }

  listed.sorted().map(((_, _, row)) => row)
}

fn expected_fired_row(day: Day, outcome: Outcome) -> Text {
  (start, pulse) = (outcome.firing.start, outcome.firing.pulse)
  reasons = outcome.broke.map(limit => expected_reason(day, limit)).join("; ")
  "{on_the_clock(start)}|{on_the_clock(start + pulse.length)}|{outcome.list.name}|{pulse.name}|"
    + if reasons.is_empty() { "-" } else { reasons }
}

fn expected_shortfalls(day: Day, fired: [Outcome]) -> List<Text> {
  var main = copy day.pulses, standby = copy day.standby, rows = List<Text>()
  for outcome in fired {
    if outcome.list is :extra | :failed { continue }
    (start, pulse) = (outcome.firing.start, outcome.firing.pulse)
    edit list = if outcome.list == :main { main } else { standby }
    at = list.find_where(other => other.name == pulse.name) else panic("nothing to cross off")
    crossed = list.remove(at)
    for name in day.systems.map(each => each.name) {
      (logged, listed) = (pulse.loads.get(name) else 0, crossed.loads.get(name) else 0)
      if 2 * i128(logged) < listed {
        rows.push("{on_the_clock(start)}|{pulse.name}|{name}|{logged}|{listed}")
      }
    }
  }

  rows
}

fn expected_row(day: Day, slot: Slot, list: Str) -> Text {
  reason = expected_reason(day, slot.held_by)
  end = slot.start + slot.pulse.length
  "{on_the_clock(slot.start)}|{on_the_clock(end)}|{list}|{slot.pulse.name}|{reason}"
}

fn expected_reason(day: Day, limit: Limit?) -> Text {
  match limit {
    none => "-"
    some(:machine) => "another pulse"
    some(:turnaround(_)) => "turnaround"
    some(:recovery(cooling)) => "{cooling.name}: recovery"
    some(:rolling(name, rule)) => "{name}: limit of {rule.max_load} in {expected_span(rule.window)}"
    some(:hall(visit, _)) => "{visit.name}: hall access until {on_the_clock(visit.period.end)}"
      + ", then {expected_span(day.clearance)} clearance"
  }
}

fn expected_span(seconds: Int) -> Text {
  parts = [(seconds / 3600, "h"), (seconds % 3600 / 60, "m"), (seconds % 60, "s")]
  shown = parts.filter(((count, _)) => count > 0).map(((count, unit)) => "{count}{unit}")
  if shown.is_empty() { "0s" } else { shown.join("") }
}
