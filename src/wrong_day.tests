// Each day is written as a file and read, so these also test that the reader makes the checks.
import pulse_clock { Pulse, RecoveryRow, RollingLimit }
import random
import ./day_file
import ./sample_days {
  file_text, leaves_shift_free, on_the_clock, unchecked_day, without_early_visits,
  without_late_visits,
}
import ./written_days { clock, hour, hours, two_shots }

// Returns none if the day's file reads back as that day.
fn refusal_of(day: Day) -> WrongDay? {
  found = day_file.read(file_text(day)) catch WrongDay(refusal) { return refusal }
  expect found == day
  none
}

test "a visit is early if it's cleared before the shift, and the next day's would be inside it" {
  (start, end, is_early) = each(
    ("00:00", "00:30", true),
    ("01:59:59", "03:00", true),
    ("02:00", "03:00", false),
    ("01:00", "21:45", true),
    ("01:00", "21:45:01", false),
    ("25:00", "25:30", false),
  )

  visit = Visit { name: "repair", period: hours(start, end) }
  day = Day { ..two_shots, shift: hours("22:00", "26:00"), visits: [visit] }
  expect refusal_of(day) == if is_early { :early_visit(visit) } else { none }
}

test "a visit is late if it's after the shift, and last night's would reach into it" {
  (start, end, is_late) = each(
    ("07:59:59", "24:00:01", false),
    ("08:00", "24:00:01", true),
    ("08:00", "24:00", false),
    ("23:59:59", "24:00:01", true),
    ("24:00", "24:00:01", false),
  )

  visit = Visit { name: "repair", period: hours(start, end) }
  day = Day { shift: hours("00:00", "08:00"), clearance: 0, visits: [visit] }
  expect refusal_of(day) == if is_late { :late_visit(visit, day.shift) } else { none }
}

test "a drawn day is refused for an early or a late visit" (seed: Int) {
  var rng = random.new(seed)
  for _ in 0..20 {
    drawn = unchecked_day(edit rng)
    (with_early, with_late) = (without_late_visits(drawn), without_early_visits(drawn))
    accepted = without_early_visits(with_early)
    expect refusal_of(accepted) is none
    if with_early != accepted { expect refusal_of(with_early) is some(:early_visit(_)) }
    if with_late != accepted { expect refusal_of(with_late) is some(:late_visit(_, _)) }
  }
}

test "leaving out an early visit, as its refusal suggests, doesn't change the timetable" (
  seed: Int,
) {
  var rng = random.new(seed)
  drawn = unchecked_day(edit rng)
  expect pulse_clock.plan(without_early_visits(drawn)) == pulse_clock.plan(drawn)
}

// The shift may start at any hour. Its visits begin during it, or in the 4 hours before it.
fn day_with_visits(edit rng: random.Rng) -> Day {
  step = [1, 900, hour][rng.below(3)]
  start = step * rng.below(24 * hour / step)
  shift = Period { start, end: start + step * (1 + rng.below(16 * hour / step)) }
  earliest = max(shift.start - 4 * hour, 0)
  visits = List.filled_by(1 + rng.below(3), i => {
    enters = earliest + step * rng.below((shift.end - earliest) / step)
    leaves = enters + step * (1 + rng.below(2 * hour / step))
    Visit { name: "visit {i}", period: Period { start: enters, end: leaves } }
  })

  Day { shift, clearance: rng.below(hour), visits }
}

test "a file is read as it was meant or refused, whichever way its visits are written" (seed: Int) {
  var rng = random.new(seed)
  meant = day_with_visits(edit rng)
  expect refusal_of(meant) is none

  // One visit is written as the clock on the wall shows it, which starts again at midnight.
  var written = copy meant
  edit visit = written.visits[rng.below(meant.visits.size)]
  midnight = visit.period.start / (24 * hour) * 24 * hour
  visit.period = Period { start: visit.period.start - midnight, end: visit.period.end - midnight }
  if written != meant { expect refusal_of(written) is some(:early_visit(_)) }
}

test "a shift is never taken as free of a visit from the day before that's still going" (
  seed: Int,
) {
  var rng = random.new(seed)
  for _ in 0..20 {
    // The visit begins on one day, and the shift on the next. Both are written as the clock shows.
    step = [1, 900, hour][rng.below(3)]
    enters = 24 * hour - step * (1 + rng.below(24 * hour / step) / (1 + rng.below(8)))
    leaves = enters + step * (1 + rng.below(12 * hour / step))
    start = step * rng.below(6 * hour / step)
    end = start + step * (1 + rng.below(18 * hour / step))
    visit = Visit { name: "repair", period: Period { start: enters, end: leaves } }
    written = Day {
      shift: Period { start, end },
      clearance: step * rng.below(3) + rng.below(2),
      visits: [visit],
    }

    meant = Day { ..written, shift: Period { start: start + 24 * hour, end: end + 24 * hour } }
    if leaves_shift_free(written, visit) and not leaves_shift_free(meant, visit) {
      advice = "{on_the_clock(meant.shift.start)} to {on_the_clock(meant.shift.end)}"
      expect refusal_of(written) is some(refusal) and "{refusal}".contains(advice)
      expect refusal_of(meant) is none
    } else {
      expect refusal_of(written) is none
    }
  }
}

test "now is early if it's before the shift, and the next day's would be inside it" {
  (now, is_early) = each(
    ("00:00", true),
    ("01:59:59", true),
    ("02:00", false),
    ("21:59:59", false),
    ("25:00", false),
    ("50:00", false),
  )

  day = Day { ..two_shots, shift: hours("22:00", "26:00"), now: clock(now) }
  expect refusal_of(day) == if is_early { :early_now(clock(now)) } else { none }
}

test "a fired pulse is early if it starts before the shift, and a day or more before now" {
  (shift_start, now, start, is_early) = each<(Int, Seconds?, Int, Bool)>(
    (100, 86_499, 99, true),
    (100, 86_498, 99, false),
    (100, 200_000, 100, false),
    (86_500, none, 100, true),
    (86_500, none, 101, false),
    (86_500, 86_499, 100, false),
  )

  firing = Firing { pulse: Pulse { name: "a", length: 8, loads: Map() }, start }
  shift = Period { start: shift_start, end: shift_start + 1 }
  day = Day { shift, clearance: 0, now, fired: [firing] }
  expect refusal_of(day) == if is_early { :early_firing(firing) } else { none }
}

// Returns a wait or a window that ends within a second of `age`, or is far from it.
fn span_near(edit rng: random.Rng, age: Int) -> Int {
  [age - 1, age, age + 1, hour, 100 * hour][rng.below(5)]
}

test "a pulse that's a day old can be logged just while it could hold another back" (seed: Int) {
  var rng = random.new(seed)
  for _ in 0..20 {
    start = [24 * hour - 1, 24 * hour, 33 * hour][rng.below(3)]
    now = max(start, 24 * hour) + rng.below(2) * rng.below(8 * hour)
    var firing = Firing {
      pulse: Pulse { name: "old", length: 1 + rng.below(60), loads: Map() },
      start: rng.below(now - 24 * hour + 1),
      failed: rng.below(4) == 0,
    }

    // The next pulse needs every system to be recovered, with its windows empty.
    var next = Pulse { name: "next", length: 1, loads: Map() }, systems = List<System>()
    age = now - firing.end()
    for name in ["coil", "beam"] {
      waits = List.filled_by(2 * rng.below(2), _ => span_near(edit rng, age)).sorted()
      systems.push(System {
        name,
        recovery: List.filled_by(waits.size, i => RecoveryRow { up_to: i + 1, wait: waits[i] }),
        limits: List.filled_by(rng.below(3), _ => RollingLimit {
          window: span_near(edit rng, age),
          max_load: 2,
        }),
      })

      next.loads[name] = 2
      if rng.below(4) > 0 { firing.pulse.loads[name] = rng.below(3) }
    }

    shift = Period { start, end: 200 * hour }
    day = Day { shift, clearance: 0, systems, pulses: [next], now, fired: [firing] }
    is_held_back = pulse_clock.plan(day).main[0].start > now
    expect (refusal_of(day) is none) == (is_held_back and start >= 24 * hour)
  }
}
