// A model of `plan` that tries one start after another, and shares no code with it.
import ./pulse_clock { Day, FiredAs, Firing, Limit, Outcome, Pulse, Schedule, Shortfall, Slot }

// Which starts the model tries. On a long day, it can't try them all.
pub type Search = every_second | releases

// A day as far as the model has got with it.
data Model {
  given: Day,
  search: Search,
  main: List<Pulse>,     // what isn't crossed off the main list
  standby: List<Pulse>,  // or the standby list
  booked: List<Shot> = [],
}

pub fn compare_with_model(given: Day, planned: Schedule, search: Search) {
  var model = Model { given, search, main: given.pulses, standby: given.standby }
  log = given.fired.sorted_by(firing => firing.start)
  expect planned.fired == log.map(firing => model.fire(firing))
  model.compare_main_list(planned)
  model.compare_standby(planned)
}

fn Model.fire(edit self, firing: Firing) -> Outcome {
  (list, crossed) = @cross_off(firing)
  shot = shot_at(firing.pulse, firing.start)
  broke = broken_limits(@given, @booked, shot)
  @booked.push(shot)
  Outcome { firing, list, broke, shortfalls: under_half(@given, shot, crossed) }
}

fn Model.cross_off(edit self, firing: Firing) -> (FiredAs, Pulse?) {
  if firing.failed { return (:failed, none) }
  if firing.start < @given.shift.start { return (:extra, none) }
  name = firing.pulse.name
  if remove_first(edit @main, name) is some(crossed) { return (:main, crossed) }
  if remove_first(edit @standby, name) is some(crossed) { return (:standby, crossed) }
  (:extra, none)
}

fn remove_first(edit pulses: List<Pulse>, name: Str) -> Pulse? {
  pulses.remove(try pulses.find_where(pulse => pulse.name == name))
}

fn under_half(given: Day, shot: Shot, crossed: Pulse?) -> List<Shortfall> {
  loads = given.systems.map(system => Shortfall {
    system: system.name,
    logged: shot.load(system.name),
    listed: crossed?.loads.get(system.name) else 0,
  })

  loads.filter(load => 2 * i128(load.logged) < load.listed)
}

fn Model.earliest(self) -> Int { max(@given.shift.start, @given.now else 0) }

fn Model.compare_main_list(edit self, planned: Schedule) {
  listed = planned.main + planned.overrun
  expect listed.size == @main.size

  var from = @earliest()
  for i, pulse in @main {
    shot = first_shot(@given, @booked, pulse, from, @search)
    expect agrees(@given, @booked, from, shot, listed[i])
    expect (i < planned.main.size) == (shot.end <= @given.shift.end)
    from = shot.end
    @booked.push(shot)
  }
}

fn Model.compare_standby(edit self, planned: Schedule) {
  from = @earliest()
  var fitted = 0, left_out = List<Pulse>()
  for pulse in @standby {
    shot = first_shot(@given, @booked, pulse, from, @search)
    if shot.end > @given.shift.end {
      left_out.push(pulse)
      continue
    }

    expect agrees(@given, @booked, from, shot, planned.standby[fitted])
    fitted += 1
    @booked.push(shot)
  }

  expect planned.standby.size == fitted and planned.left_out == left_out
}

data Shot { pulse: Pulse, start: Int, end: Int }

fn shot_at(pulse: Pulse, start: Int) -> Shot { Shot { pulse, start, end: start + pulse.length } }

fn Shot.load(self, system: Str) -> Int { @pulse.loads.get(system) else 0 }

fn Shot.touches(self, opens: Int, closes: Int) -> Bool { 2 * @start < closes and opens < 2 * @end }

// Whether a limit lets `added` join these pulses, which may be in any order and may have broken it.
fn obeys(others: [Shot], added: Shot, limit: Limit) -> Bool {
  match limit {
    :machine => rests_enough(others, added, _ => 0)
    :turnaround(wait) => rests_enough(others, added, _ => wait)
    :recovery(system) => added.load(system.name) == 0
      or rests_enough(others.filter(shot => shot.load(system.name) > 0), added, shot => {
        rows = system.recovery.filter(row => row.up_to >= shot.load(system.name))
        rows.min_by(row => row.up_to)?.wait else 0
      })
    // The fullest window opens just before some pulse ends, so this counts in half seconds.
    :rolling(system, rule) => {
      shots = others + [added]
      added.load(system) == 0 or shots.all(first => {
        opens = 2 * first.end - 1
        closes = opens + 2 * rule.window
        touching = shots.filter(shot => shot.touches(opens, closes))
        not added.touches(opens, closes)
          or touching.sum(shot => i128(shot.load(system))) <= rule.max_load
      })
    }
    :hall(visit, clearance) =>
      max(added.start, visit.period.start) >= min(added.end, visit.period.end + clearance)
  }
}

fn rests_enough(others: [Shot], added: Shot, rest: fn(Shot) -> Int) -> Bool {
  others.all(other => if other.start <= added.start {
    added.start >= other.end + rest(other)
  } else {
    other.start >= added.end + rest(added)
  })
}

fn broken_limits(given: Day, others: [Shot], added: Shot) -> List<Limit> {
  var all: List<Limit> = [:machine]
  if given.turnaround != 0 { all.push(:turnaround(given.turnaround)) }
  for system in given.systems {
    all.push(:recovery(system))
    all.append(system.limits.map(rule => Limit.rolling(system.name, rule)))
  }

  all.append(given.visits.map(visit => Limit.hall(visit, given.clearance)))
  all.filter(limit => not obeys(others, added, limit))
}

// Returns the first second after `start` at which a pulse, a wait, a window or a clearance might
// end. A pulse that's forbidden at `start` stays forbidden until then.
fn next_release(given: Day, booked: [Shot], start: Int) -> Int {
  var delays: List<Int> = [0, given.turnaround]
  for system in given.systems {
    delays.append(system.recovery.map(row => Int(row.wait)))
    delays.append(system.limits.map(rule => Int(rule.window)))
  }

  releases = booked.flat_map(shot => delays.map(delay => shot.end + delay))
    + given.visits.map(visit => visit.period.end + given.clearance)
  releases.filter(second => second > start).min() else panic("the pulse can never be fired")
}

fn first_shot(given: Day, booked: List<Shot>, pulse: Pulse, from: Int, search: Search) -> Shot {
  var start = from
  while not broken_limits(given, booked, shot_at(pulse, start)).is_empty() {
    start = match search {
      :every_second => start + 1
      :releases => next_release(given, booked, start)
    }
  }

  shot_at(pulse, start)
}

// Whether the library's slot is the model's shot, and names a limit that forbade the second before.
fn agrees(given: Day, booked: List<Shot>, from: Int, shot: Shot, slot: Slot) -> Bool {
  if slot.pulse != shot.pulse or slot.start != shot.start { return false }
  limit = slot.held_by else return shot.start == from
  sooner = shot_at(shot.pulse, shot.start - 1)
  shot.start > from and broken_limits(given, booked, sooner).has(limit)
}

// What tells a pulse from another: its name, its length and the loads that aren't 0.
pub fn essence(pulse: Pulse) -> Text {
  loads = pulse.loads.filter_map((system, load) => if load > 0 { (system, load) } else { none })
  "{pulse.name} {pulse.length} {loads.sorted()}"
}

pub fn is_logged_and_ambiguous(given: Day, name: Str) -> Bool {
  on_standby = given.standby.filter(pulse => pulse.name == name)
  namesakes = given.pulses.filter(pulse => pulse.name == name) + on_standby
  on_standby.any(standby => namesakes.any(other => essence(other) != essence(standby)))
    and given.fired.any(firing => {
      firing.pulse.name == name and not firing.failed and firing.start >= given.shift.start
    })
}
