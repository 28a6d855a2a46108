import ./samples { cooling, empty_day, firing, limited, pulse }
import ./schedule { plan }

// A day with one pulse, either on the main list or on standby.
fn day_with(system: Str, load: Units, is_standby: Bool) -> Day {
  var day = empty_day()
  day.systems = [cooling("coil", [(50, 900)]), limited("beam", [(3600, 40), (600, 30)])]
  edit list = if is_standby { day.standby } else { day.pulses }
  list.push(pulse("a", 5, [(system, load)]))
  day
}

test "a load may reach the end of its table, or its limit, but not pass it" {
  is_standby = each(false, true)
  expect plan(day_with("coil", 50, is_standby)) succeeds
  expect plan(day_with("coil", 51, is_standby)) fails :off_the_table("a", "coil", 51)
  expect plan(day_with("beam", 30, is_standby)) succeeds
  expect plan(day_with("beam", 31, is_standby)) fails :over_the_limit("a", "beam", 31, 30)
}

test "a load on a misspelled system is refused" {
  expect plan(day_with("coils", 1, each(false, true))) fails :unknown_system("a", "coils")
}

test "two systems can't share a name" {
  day = Day { ..empty_day(), systems: [cooling("coil", []), limited("coil", [])] }
  expect plan(day) fails :repeated_system("coil")
}

test "a recovery table's loads have to rise" {
  day = Day { ..empty_day(), systems: [cooling("coil", [(10, 60), (each(9, 10), 900)])] }
  expect plan(day) fails :table_out_of_order("coil")
}

test "a table that's upside down is refused for its loads, and not its waits" {
  day = Day { ..empty_day(), systems: [cooling("coil", [(50, 900), (10, 60)])] }
  expect plan(day) fails :table_out_of_order("coil")
}

test "waits may stay level but not fall, and the first row that falls is named" {
  waits = [each(0..4), each(0..4), each(0..4), each(0..4)]
  coil = cooling("coil", List.filled_by(waits.size, i => (100 * i, waits[i])))
  day = Day { ..empty_day(), systems: [cooling("beam", [(1, 60)]), coil] }
  if waits.is_sorted() {
    expect plan(day) succeeds
  } else {
    row = if waits[1] < waits[0] { 100 } else if waits[2] < waits[1] { 200 } else { 300 }
    expect plan(day) fails Problem(problem) and problem == :wait_too_short("coil", row)
  }
}

test "a fired pulse has to be over by now, which is the shift's start by default" {
  now = each(none, some(500), some(1500), some(2500))
  deadline = now else 1000
  expect plan(Day { ..empty_day(), now, fired: [firing("a", deadline - 5)] }) succeeds
  expect plan(Day { ..empty_day(), now, fired: [firing("a", deadline - 4)] }) fails :ends_after_now(
    "a"
  )
}

fn day_with_log(fired: [Firing]) -> Day { Day { ..day_with("coil", 1, false), fired } }

test "fired pulses may touch but not overlap, wherever they are in the log" {
  expect plan(day_with_log([firing("a", 15), firing("b", 90), firing("c", 10)])) succeeds
  expect plan(day_with_log([
    firing("a", 14),
    firing("b", 90),
    firing("c", 10),
  ])) fails :fired_together("a", "c")
  expect plan(day_with_log([firing("a", 10), firing("a", 10)])) fails :fired_together("a", "a")
}

fn day_that_fired(system: Str, load: Units, failed: Bool) -> Day {
  day_with_log([Firing { ..firing("b", 10, [(system, load)]), failed }])
}

test "a fired pulse may exceed a rolling limit, but its systems and waits have to be known" {
  failed = each(false, true)
  expect plan(day_that_fired("beam", Int.max_value(), failed)) succeeds
  expect plan(day_that_fired("coil", 50, failed)) succeeds
  expect plan(day_that_fired("coil", 51, failed)) fails :off_the_table("b", "coil", 51)
  expect plan(day_that_fired("coils", 1, failed)) fails :unknown_system("b", "coils")
}

test "a pulse that's crossed off isn't checked, but one that failed or was fired early still is" {
  (system, load) = each(("coil", 51), ("beam", 31), ("coils", 1))
  day = Day { ..day_with(system, load, each(false, true)), now: 1100 }
  expect plan(Day { ..day, fired: [firing("a", 1000)] }) succeeds
  expect plan(Day { ..day, fired: [Firing { ..firing("a", 1000), failed: true }] }) fails Problem(_)
  expect plan(Day { ..day, fired: [firing("a", 999)] }) fails Problem(_)
}
