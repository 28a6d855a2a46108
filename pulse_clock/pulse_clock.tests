// Compares `plan` with a model that tries one start after another, and shares no code with it.
import random { Rng }

data Shot { pulse: Pulse, start: Int, end: Int }

fn shot_at(pulse: Pulse, start: Int) -> Shot { Shot { pulse, start, end: start + pulse.length } }

fn Shot.load(self, system: Str) -> Int { @pulse.loads.get(system) else 0 }

// Whether a limit lets `added` join these pulses, which may be in any order and may have broken it.
fn obeys(others: [Shot], added: Shot, limit: Limit) -> Bool {
  match limit {
    :machine => rests_enough(others, added, _ => 0)
    :turnaround(wait) => rests_enough(others, added, _ => wait)
    :recovery(system) => added.load(system.name) == 0
      or rests_enough(others.filter(shot => shot.load(system.name) > 0), added, shot => {
        rows = system.recovery.filter(row => row.up_to >= shot.load(system.name))
        rows.min_by(row => row.up_to)?.wait else 0
      })
    // The fullest window opens just before some pulse ends, so this counts in half seconds.
    :rolling(system, rule) => {
      shots = others + [added]
      added.load(system) == 0 or shots.all(first => {
        opens = 2 * first.end - 1
        closes = opens + 2 * rule.window
        touching = shots.filter(shot => shot.touches(opens, closes))
        not added.touches(opens, closes)
          or touching.sum(shot => i128(shot.load(system))) <= rule.max_load
      })
    }
    :hall(visit, clearance) =>
      max(added.start, visit.period.start) >= min(added.end, visit.period.end + clearance)
  }
}

fn Shot.touches(self, opens: Int, closes: Int) -> Bool { 2 * @start < closes and opens < 2 * @end }

fn rests_enough(others: [Shot], added: Shot, rest: fn(Shot) -> Int) -> Bool {
  others.all(other => if other.start <= added.start {
    added.start >= other.end + rest(other)
  } else {
    other.start >= added.end + rest(added)
  })
}

fn broken_limits(given: Day, others: [Shot], added: Shot) -> List<Limit> {
  var all: List<Limit> = [:machine]
  if given.turnaround != 0 { all.push(:turnaround(given.turnaround)) }
  for system in given.systems {
    all.push(:recovery(system))
    all.append(system.limits.map(rule => Limit.rolling(system.name, rule)))
  }

  all.append(given.visits.map(visit => Limit.hall(visit, given.clearance)))
  all.filter(limit => not obeys(others, added, limit))
}

// Which starts the model tries. On a long day, it can't try them all.
type Search = every_second | releases

// Returns the first second after `start` at which a pulse, a wait, a window or a clearance might
// end. A pulse that's forbidden at `start` stays forbidden until then.
fn next_release(given: Day, booked: [Shot], start: Int) -> Int {
  var delays: List<Int> = [0, given.turnaround]
  for system in given.systems {
    delays.append(system.recovery.map(row => Int(row.wait)))
    delays.append(system.limits.map(rule => Int(rule.window)))
  }

  releases = booked.flat_map(shot => delays.map(delay => shot.end + delay))
    + given.visits.map(visit => visit.period.end + given.clearance)
  releases.filter(second => second > start).min() else panic("the pulse can never be fired")
}

fn first_shot(given: Day, booked: List<Shot>, pulse: Pulse, from: Int, search: Search) -> Shot {
  var start = from
  while not broken_limits(given, booked, shot_at(pulse, start)).is_empty() {
    start = match search {
      :every_second => start + 1
      :releases => next_release(given, booked, start)
    }
  }

  shot_at(pulse, start)
}

// Whether the library's slot is the model's shot, and names a limit that forbade the second before.
fn agrees(given: Day, booked: List<Shot>, from: Int, shot: Shot, slot: Slot) -> Bool {
  if slot.pulse != shot.pulse or slot.start != shot.start { return false }
  limit = slot.held_by else return shot.start == from
  sooner = shot_at(shot.pulse, shot.start - 1)
  shot.start > from and broken_limits(given, booked, sooner).has(limit)
}

fn random_period(edit rng: Rng, latest_start: Int, longest: Int) -> Period {
  start = rng.below(latest_start + 1)
  Period { start, end: start + 1 + rng.below(longest) }
}

fn random_system(edit rng: Rng, name: Str) -> System {
  var system = System { name }
  if rng.below(3) > 0 {
    waits = List.filled_by(3, _ => rng.below(12)).sorted()
    for i, up_to in [1, 3, 4] { system.recovery.push(RecoveryRow { up_to, wait: waits[i] }) }
  }

  for _ in 0..rng.below(3) {
    system.limits.push(RollingLimit { window: 1 + rng.below(25), max_load: 4 + rng.below(6) })
  }

  system
}

fn random_pulse(edit rng: Rng, name: Str, systems: [System]) -> Pulse {
  var pulse = Pulse { name, length: 1 + rng.below(4), loads: Map() }
  for system in systems {
    if rng.below(3) > 0 { pulse.loads[system.name] = rng.below(5) }
  }

  pulse
}

// All of its times are a few seconds long, so that ties and near misses are common.
fn random_day(edit rng: Rng) -> Day {
  var made = Day { shift: random_period(edit rng, 10, 120), clearance: rng.below(4) }
  for i in 0..rng.below(4) { made.systems.push(random_system(edit rng, "system {i}")) }
  for i in 0..rng.below(4) {
    made.visits.push(Visit { name: "visit {i}", period: random_period(edit rng, 80, 10) })
  }

  for i in 0..rng.below(9) {
    made.pulses.push(random_pulse(edit rng, "main {i}", made.systems))
  }

  for i in 0..rng.below(6) {
    made.standby.push(random_pulse(edit rng, "spare {i}", made.systems))
  }

  made
}

// Returns a number of any magnitude up to `most`. It's often within 1 of a whole number of eighths
// of `most`, so that sums of large numbers still tie or just miss.
fn any_size(edit rng: Rng, least: Int, most: Int) -> Int {
  number = match rng.below(6) {
    0 => rng.below(3)
    1 => most - rng.below(3)
    2 => rng.below(max(most, 1)) >> rng.below(24)
    else => most / 8 * (1 + rng.below(4)) + rng.below(3) - 1
  }

  number.clamp(least, most)
}

fn large_period(edit rng: Rng, longest: Int) -> Period {
  start = any_size(edit rng, 0, longest - 1)
  Period { start, end: min(start + any_size(edit rng, 1, longest), longest) }
}

fn large_system(edit rng: Rng, name: Str, longest: Int, heaviest: Int) -> System {
  var system = System { name }
  var loads =
    List.filled_by(rng.below(2) * rng.below(6), _ => any_size(edit rng, 0, heaviest)).sorted()
  loads.dedup()
  waits = loads.map(_ => any_size(edit rng, 0, longest) >> rng.below(6)).sorted()
  for i, up_to in loads { system.recovery.push(RecoveryRow { up_to, wait: waits[i] }) }

  for _ in 0..rng.below(3) {
    window = max(any_size(edit rng, 1, longest) >> rng.below(4), 1)
    system.limits.push(RollingLimit { window, max_load: any_size(edit rng, 0, heaviest) })
  }

  system
}

fn large_pulse(edit rng: Rng, name: Str, systems: [System], longest: Int) -> Pulse {
  length = max(any_size(edit rng, 1, longest) >> rng.below(12), 1)
  var pulse = Pulse { name, length, loads: Map() }
  for system in systems {
    var most = system.recovery.last()?.up_to else Int.max_value()
    for rule in system.limits { most = min(most, rule.max_load) }
    if rng.below(3) > 0 { pulse.loads[system.name] = any_size(edit rng, 0, most) }
  }

  pulse
}

// Its times run from a second to `longest`, and the loads in its tables and limits to `heaviest`.
fn large_day(edit rng: Rng, longest: Int, heaviest: Int) -> Day {
  var made = Day {
    shift: if rng.below(3) > 0 {
      Period { start: 0, end: longest }
    } else {
      large_period(edit rng, longest)
    },
    clearance: any_size(edit rng, 0, longest) >> rng.below(8),
  }

  for i in 0..rng.below(5) {
    made.systems.push(large_system(edit rng, "system {i}", longest, heaviest))
  }

  for i in 0..rng.below(4) {
    made.visits.push(Visit { name: "visit {i}", period: large_period(edit rng, longest) })
  }

  for i in 0..rng.below(12) {
    made.pulses.push(large_pulse(edit rng, "main {i}", made.systems, longest))
  }

  for i in 0..rng.below(6) {
    made.standby.push(large_pulse(edit rng, "spare {i}", made.systems, longest))
  }

  made
}

fn cross_off(edit pulses: List<Pulse>, name: Str) -> Pulse? {
  pulses.remove(try pulses.find_where(pulse => pulse.name == name))
}

fn under_half(given: Day, shot: Shot, crossed: Pulse?) -> List<Shortfall> {
  loads = given.systems.map(system => Shortfall {
    system: system.name,
    logged: shot.load(system.name),
    listed: crossed?.loads.get(system.name) else 0,
  })

  loads.filter(load => 2 * i128(load.logged) < load.listed)
}

// What tells a pulse from another: its name, its length and the loads that aren't 0.
fn essence(pulse: Pulse) -> Text {
  loads = pulse.loads.filter_map((system, load) => if load > 0 { (system, load) } else { none })
  "{pulse.name} {pulse.length} {loads.sorted()}"
}

fn is_logged_and_ambiguous(given: Day, name: Str) -> Bool {
  spares = given.standby.filter(pulse => pulse.name == name)
  namesakes = given.pulses.filter(pulse => pulse.name == name) + spares
  spares.any(spare => namesakes.any(other => essence(other) != essence(spare)))
    and given.fired.any(firing => {
      firing.pulse.name == name and not firing.failed and firing.start >= given.shift.start
    })
}

// Expects a refusal for each ambiguous name in the log, and renames a standby pulse as it says.
fn told_apart(drawn: Day) -> Day {
  var given = copy drawn
  while given.standby.any(spare => is_logged_and_ambiguous(given, spare.name)) {
    _ = plan(given) catch :ambiguous_name(name) {
      expect is_logged_and_ambiguous(given, name)
      at = given.standby.find_where(spare => spare.name == name) else panic("it's on standby")
      given.standby[at].name = "renamed {at}"
      continue
    }

    panic("a log with an ambiguous name was accepted")
  }

  given
}

fn compare_with_model(drawn: Day, search: Search) {
  given = told_apart(drawn)
  planned = plan(given)
  var main = copy given.pulses, standby = copy given.standby, booked = List<Shot>()
  expect planned.fired.size == given.fired.size
  for i, firing in given.fired.sorted_by(fired => fired.start) {
    var list: FiredAs = if firing.failed { :failed } else { :extra }
    var crossed: Pulse? = none
    is_todays = firing.start >= given.shift.start
    if list == :extra and is_todays {
      crossed = cross_off(edit main, firing.pulse.name)
      if crossed is not none { list = :main }
    }

    if list == :extra and is_todays {
      crossed = cross_off(edit standby, firing.pulse.name)
      if crossed is not none { list = :standby }
    }

    shot = shot_at(firing.pulse, firing.start)
    expect planned.fired[i] == Outcome {
      firing,
      list,
      broke: broken_limits(given, booked, shot),
      shortfalls: under_half(given, shot, crossed),
    }

    booked.push(shot)
  }

  listed = planned.main + planned.overrun
  expect listed.size == main.size

  earliest = max(given.shift.start, given.now else 0)
  for i, pulse in main {
    from = if i == 0 { earliest } else { booked[booked.size - 1].end }
    shot = first_shot(given, booked, pulse, from, search)
    expect agrees(given, booked, from, shot, listed[i])
    expect (i < planned.main.size) == (shot.end <= given.shift.end)
    booked.push(shot)
  }

  var fitted = 0, left_out = List<Pulse>()
  for pulse in standby {
    shot = first_shot(given, booked, pulse, earliest, search)
    if shot.end > given.shift.end {
      left_out.push(pulse)
      continue
    }

    expect agrees(given, booked, earliest, shot, planned.standby[fitted])
    fitted += 1
    booked.push(shot)
  }

  expect planned.standby.size == fitted and planned.left_out == left_out
}

test "a schedule is the one that trying every second gives" (seed: Int) {
  set_time_limit(120s)
  var rng = random.new(seed)
  for _ in 0..10 { compare_with_model(random_day(edit rng), :every_second) }
}

test "a schedule is the model's with real times and loads, and with the largest" (seed: Int) {
  set_time_limit(120s)
  var rng = random.new(seed)
  for (longest, heaviest) in [(86_400, 1000), (1_000_000_000, Int.max_value())] {
    compare_with_model(large_day(edit rng, longest, heaviest), :releases)
  }
}

test "the main list has the same times with no standby pulses" (seed: Int) {
  var rng = random.new(seed)
  given = random_day(edit rng)
  with_standby = plan(given)
  without = plan(Day { ..given, standby: [] })
  expect with_standby.main == without.main and with_standby.overrun == without.overrun
}

// The same day, some way into it. Now may be on either side of the shift. The log is shuffled, and
// pays no heed to the limits. A few names are shared by the log and both lists.
fn under_way(edit rng: Rng, given: Day) -> Day {
  var made = Day { ..given, now: if rng.below(6) > 0 { rng.below(60) } else { none } }
  for edit pulse in made.pulses { pulse.name = "shot {rng.below(3)}" }
  for edit pulse in made.standby { pulse.name = "shot {rng.below(4)}" }
  var start = rng.below(10)
  for _ in 0..rng.below(9) {
    var pulse = random_pulse(edit rng, "shot {rng.below(5)}", made.systems)
    if start + pulse.length > (made.now else made.shift.start) { break }
    for system in made.systems {
      if system.recovery.is_empty() and rng.below(4) == 0 {
        pulse.loads[system.name] = rng.below(12)
      }
    }

    made.fired.push(Firing { pulse, start, failed: rng.below(4) == 0 })
    start += pulse.length + rng.below(8)
  }

  rng.shuffle(edit made.fired)
  made
}

test "a day that's planned again has the schedule that trying every second gives" (seed: Int) {
  set_time_limit(120s)
  var rng = random.new(seed)
  for _ in 0..10 {
    given = random_day(edit rng)
    compare_with_model(under_way(edit rng, given), :every_second)
  }
}

// Gives a large day a log, whose loads may be far over the rolling limits.
fn with_large_log(edit rng: Rng, given: Day, longest: Int, heaviest: Int) -> Day {
  now = any_size(edit rng, 0, longest)
  var made = Day { ..given, now }, end = now
  for _ in 0..rng.below(8) {
    var pulse = large_pulse(edit rng, "main {rng.below(12)}", made.systems, longest)
    if pulse.length > end { break }
    for system in made.systems {
      most = system.recovery.last()?.up_to else heaviest
      if rng.below(2) == 0 { pulse.loads[system.name] = any_size(edit rng, 0, most) }
    }

    made.fired.push(Firing { pulse, start: end - pulse.length, failed: rng.below(4) == 0 })
    end -= pulse.length + (any_size(edit rng, 0, longest) >> rng.below(12))
  }

  made
}

test "a day that's planned again has the model's schedule, with real or extreme loads" (seed: Int) {
  set_time_limit(120s)
  var rng = random.new(seed)
  for (longest, heaviest) in [(86_400, 1000), (1_000_000_000, Int.max_value())] {
    given = large_day(edit rng, longest, heaviest)
    compare_with_model(with_large_log(edit rng, given, longest, heaviest), :releases)
  }
}

test "a day with a turnaround has the schedule that trying every second gives" (seed: Int) {
  set_time_limit(120s)
  var rng = random.new(seed)
  for _ in 0..3 {
    given = Day { ..random_day(edit rng), turnaround: 1 + rng.below(6) }
    compare_with_model(given, :every_second)
    compare_with_model(under_way(edit rng, given), :every_second)
  }
}

test "a day with a real or extreme turnaround has the model's schedule" (seed: Int) {
  set_time_limit(120s)
  var rng = random.new(seed)
  for (longest, heaviest) in [(86_400, 1000), (1_000_000_000, Int.max_value())] {
    turnaround = any_size(edit rng, 0, longest) >> rng.below(10)
    given = Day { ..large_day(edit rng, longest, heaviest), turnaround }
    compare_with_model(given, :releases)
    compare_with_model(with_large_log(edit rng, given, longest, heaviest), :releases)
  }
}

// Makes some pulses share a name with another, and often all else but one load or a second.
fn with_namesakes(edit rng: Rng, given: Day) -> Day {
  var all = given.pulses + given.standby
  for i in 1..all.size {
    if rng.below(3) > 0 { continue }
    var twin = copy all[rng.below(i)]
    if rng.below(4) == 0 { twin.length += 1 }
    for system in given.systems {
      if rng.below(4) == 0 { twin.loads[system.name] = rng.below(2) }
    }

    all[i] = twin
  }

  Day { ..given, pulses: all[..given.pulses.size], standby: all[given.pulses.size..] }
}

test "a log that keeps to the timetable leaves just the pulses that weren't fired" (seed: Int) {
  set_time_limit(120s)
  var rng = random.new(seed)
  drawn = random_day(edit rng)
  var given = with_namesakes(edit rng, drawn), planned = plan(given)
  var to_fire = (given.pulses + given.standby).map(essence).sorted()

  // The day is planned again after each pulse, and the first in its timetable is fired next.
  while (planned.main + planned.overrun + planned.standby).min_by(slot => slot.start)
      is some(next) {
    given.fired.push(Firing { pulse: next.pulse, start: next.start })
    given.now = next.end()
    _ = to_fire.remove(to_fire.find(essence(next.pulse)) else panic("it isn't still to fire"))
    planned = plan(given) catch :ambiguous_name(name) {
      expect is_logged_and_ambiguous(given, name)
      return
    }

    slots = planned.main + planned.overrun + planned.standby
    expect (slots.map(slot => slot.pulse) + planned.left_out).map(essence).sorted() == to_fire
  }

  compare_with_model(given, :releases)
}
