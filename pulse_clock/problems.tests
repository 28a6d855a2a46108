import ./samples { cooling, empty_day, limited, pulse }

// A day with one pulse, either on the main list or on standby.
fn day_with(system: Str, load: Units, is_standby: Bool) -> Day {
  var day = empty_day()
  day.systems = [cooling("coil", [(50, 900)]), limited("beam", [(3600, 40), (600, 30)])]
  edit list = if is_standby { day.standby } else { day.pulses }
  list.push(pulse("a", 5, [(system, load)]))
  day
}

test "a load may reach the end of its table, or its limit, but not pass it" {
  is_standby = each(false, true)
  expect check(day_with("coil", 50, is_standby)) succeeds
  expect check(day_with("coil", 51, is_standby)) fails :off_the_table("a", "coil", 51)
  expect check(day_with("beam", 30, is_standby)) succeeds
  expect check(day_with("beam", 31, is_standby)) fails :over_the_limit("a", "beam", 31, 30)
}

test "a load on a misspelled system is refused" {
  expect check(day_with("coils", 1, each(false, true))) fails :unknown_system("a", "coils")
}

test "two systems can't share a name" {
  day = Day { ..empty_day(), systems: [cooling("coil", []), limited("coil", [])] }
  expect check(day) fails :repeated_system("coil")
}

test "a recovery table's loads have to rise" {
  day = Day { ..empty_day(), systems: [cooling("coil", [(10, 60), (each(9, 10), 900)])] }
  expect check(day) fails :table_out_of_order("coil")
}
