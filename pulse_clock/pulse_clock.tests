// Plans drawn days, and compares them with the model and with each other.
import random
import ./drawn_days { any_size, large_day, random_day, under_way, with_large_log, with_namesakes }
import ./model { compare_with_model, essence, is_logged_and_ambiguous }

// These are separate tests because a thorough run gives each test the same amount of work, so two
// tests that used `each` would draw a third as many days.
test "small days agree with the model" (seed: Int) {
  set_time_limit(120s)
  compare_days(seed, :small)
}

test "large days agree with the model" (seed: Int) {
  set_time_limit(120s)
  compare_days(seed, :large)
}

test "small days with a log agree with the model" (seed: Int) {
  set_time_limit(120s)
  compare_days(seed, :small, has_log: true)
}

test "large days with a log agree with the model" (seed: Int) {
  set_time_limit(120s)
  compare_days(seed, :large, has_log: true)
}

test "small days with a turnaround agree with the model" (seed: Int) {
  set_time_limit(120s)
  compare_days(seed, :small, has_log: each(false, true), has_turnaround: true)
}

test "large days with a turnaround agree with the model" (seed: Int) {
  set_time_limit(120s)
  compare_days(seed, :large, has_log: each(false, true), has_turnaround: true)
}

test "the main list has the same times with no standby pulses" (seed: Int) {
  var rng = random.new(seed)
  given = random_day(edit rng)
  with_standby = plan(given)
  without = plan(Day { ..given, standby: [] })
  expect with_standby.main == without.main and with_standby.overrun == without.overrun
}

test "a log that keeps to the timetable leaves just the pulses that weren't fired" (seed: Int) {
  set_time_limit(120s)
  var rng = random.new(seed)
  drawn = random_day(edit rng)
  var given = with_namesakes(edit rng, drawn), planned = plan(given)
  var to_fire = (given.pulses + given.standby).map(essence).sorted()

  // The day is planned again after each pulse, and the first in its timetable is fired next.
  while (planned.main + planned.overrun + planned.standby).min_by(slot => slot.start)
      is some(next) {
    given.fired.push(Firing { pulse: next.pulse, start: next.start })
    given.now = next.end()
    _ = to_fire.remove(to_fire.find(essence(next.pulse)) else panic("it isn't still to fire"))
    planned = plan(given) catch :ambiguous_name(name) {
      expect is_logged_and_ambiguous(given, name)
      return
    }

    slots = planned.main + planned.overrun + planned.standby
    expect (slots.map(slot => slot.pulse) + planned.left_out).map(essence).sorted() == to_fire
  }

  expect not given.standby.any(pulse => is_logged_and_ambiguous(given, pulse.name))
  compare_with_model(given, planned, :releases)
}

// A large day has real times and loads, or the largest that there can be.
type Scale = small | large

fn compare_days(seed: Int, scale: Scale, has_log: Bool = false, has_turnaround: Bool = false) {
  var rng = random.new(seed)
  match scale {
    :small => for _ in 0..10 {
      var given = random_day(edit rng)
      if has_turnaround { given.turnaround = 1 + rng.below(6) }
      if has_log { given = told_apart(under_way(edit rng, given)) }
      compare_with_model(given, plan(given), :every_second)
    }
    :large => for (longest, heaviest) in [(86_400, 1000), (1_000_000_000, Int.max_value())] {
      var given = large_day(edit rng, longest, heaviest)
      if has_turnaround {
        given.turnaround = any_size(edit rng, 0, longest) >> rng.below(10)
      }

      if has_log { given = with_large_log(edit rng, given, longest, heaviest) }
      compare_with_model(given, plan(given), :releases)
    }
  }
}

// Expects a refusal for each ambiguous name in the log, and renames a standby pulse as it says.
fn told_apart(drawn: Day) -> Day {
  var given = copy drawn
  while given.standby.any(pulse => is_logged_and_ambiguous(given, pulse.name)) {
    _ = plan(given) catch :ambiguous_name(name) {
      expect is_logged_and_ambiguous(given, name)
      at = given.standby.find_where(pulse => pulse.name == name) else panic("it's on standby")
      given.standby[at].name = "renamed {at}"
      continue
    }

    panic("a log with an ambiguous name was accepted")
  }

  given
}
