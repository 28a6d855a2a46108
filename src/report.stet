// Decides what the control room is told about a day, and lays it out.
import pulse_clock { Day, Limit, Outcome, Problem, Schedule, Seconds, Slot, Time, Visit }
import unicode
import ./times { clock_text, span_text }

pub type Report {
  shift_end: Time,
  now: Seconds?,
  main: Tally,
  standby: Tally,
  outside_visits: List<Visit>,
  fired: List<Outcome>,
  in_shift: List<Row>,
  overtime: List<Row>,
  no_room: List<Text>,  // the names of the standby pulses that were left out
}

data Tally { fitting: Int, total: Int }
type PulseList = main | standby
data Row { list: PulseList, slot: Slot }

pub fn Report.for_day(day: Day) -> Report fails Problem {
  claim never panics
  claim terminates
  claim if pulse_clock.plan(day) returns schedule {
    succeeds and shows(result, schedule)
  } else {
    fails
  }

  claim if succeeds { result.shift_end == day.shift.end and result.now == day.now }

  // A pulse is in the section that its times call for.
  claim if succeeds {
    every row in result.in_shift {
      day.shift.start <= row.slot.start and end_of(row) <= day.shift.end
    }
  }

  claim if succeeds {
    every row in result.overtime { row.list == :main and end_of(row) > day.shift.end }
  }

  // The counts agree with the sections, and account for every pulse that isn't shown as fired.
  claim if succeeds {
    result.main.total + result.fired.count(row => row.list == :main) == day.pulses.size
      and result.main.fitting == result.in_shift.count(row => row.list == :main)
      and result.main.fitting + result.overtime.size == result.main.total
  }

  claim if succeeds {
    result.standby.total + result.fired.count(row => row.list == :standby) == day.standby.size
      and result.standby.fitting == result.in_shift.count(row => row.list == :standby)
      and result.standby.fitting + result.no_room.size == result.standby.total
  }

  // Each visit that takes no time from the shift is listed once, by start, and no other visit is.
  claim if succeeds {
    is_permutation(result.outside_visits, day.visits.filter(visit => misses_shift(visit, day)))
      and result.outside_visits.map(visit => visit.period.start).is_sorted()
  }

  planned = pulse_clock.plan(day)

  // Without this step, the claim on the shift's section takes a long search.
  prove every slot in planned.main + planned.standby {
    slot.start + slot.pulse.length <= day.shift.end
  }

  arrange(planned, day.shift.end, day.now, visits_outside(day))
}

// Whether a visit and its clearance have no second in common with the shift.
spec fn misses_shift(visit: Visit, day: Day) -> Bool {
  max(visit.period.start, day.shift.start) >= min(visit.period.end + day.clearance, day.shift.end)
}

// Whether each of a schedule's pulses appears once, with its own list, times and reason.
spec fn shows(report: Report, schedule: Schedule) -> Bool {
  is_permutation(
    report.in_shift,
    as_rows(schedule.main, :main) + as_rows(schedule.standby, :standby),
  )
    and is_permutation(report.overtime, as_rows(schedule.overrun, :main))
    and is_by_start(report.in_shift)
    and is_by_start(report.overtime)
    and report.no_room == schedule.left_out.map(pulse => pulse.name)
    and identical(report.fired, schedule.fired)
}

spec fn as_rows(slots: [Slot], list: PulseList) -> [Row] { slots.map(slot => Row { list, slot }) }

spec fn is_by_start(section: [Row]) -> Bool {
  every i in 1..section.size { section[i - 1].slot.start <= section[i].slot.start }
}

spec fn end_of(row: Row) -> Int { row.slot.start + row.slot.pulse.length }

// Only a person can tell a real visit outside the shift from one with mistyped hours.
fn visits_outside(day: Day) -> List<Visit> {
  day.visits.filter(visit => is_outside(visit, day)).sorted_by(visit => visit.period.start)
}

fn is_outside(visit: Visit, day: Day) -> Bool {
  visit.period.end + day.clearance <= day.shift.start or visit.period.start >= day.shift.end
}

fn arrange(
  take schedule: Schedule,
  shift_end: Time,
  now: Seconds?,
  take outside_visits: List<Visit>,
) -> Report {
  claim shows(result, old schedule) and result.shift_end == shift_end and result.now == now
  claim result.outside_visits == old outside_visits
  claim result.main.fitting == result.in_shift.count(row => row.list == :main)
  claim result.standby.fitting == result.in_shift.count(row => row.list == :standby)
  claim result.main.fitting == (old schedule).main.size
    and result.standby.fitting == (old schedule).standby.size
  claim result.main.total == result.main.fitting + result.overtime.size
  claim result.standby.total == result.standby.fitting + result.no_room.size

  Schedule { main, overrun, standby, left_out, fired } = take schedule
  Report {
    shift_end,
    now,
    main: Tally { fitting: main.size, total: main.size + overrun.size },
    standby: Tally { fitting: standby.size, total: standby.size + left_out.size },
    outside_visits,
    fired,
    in_shift: by_start(rows(main, :main) + rows(standby, :standby)),
    overtime: by_start(rows(overrun, :main)),
    no_room: left_out.map(pulse => pulse.name),
  }
}

fn rows(take slots: List<Slot>, list: PulseList) -> List<Row> {
  claim identical(result, as_rows(old slots, list))

  var section = List<Row>()
  for slot in take slots { section.push(Row { list, slot }) }
  section
}

fn by_start(take section: List<Row>) -> List<Row> {
  claim is_permutation(result, old section) and is_by_start(result)

  section.sort_by(row => row.slot.start)
  section
}

pub fn Report.text(self) -> Text {
  var lines: List<Text> = ["Shift ends:      {clock_text(@shift_end)}"]
  if @now is some(now) { lines.push("Now:             {clock_text(now)}") }
  lines.push("Main pulses:     {@main.fitting} of {@main.total} fit")
  lines.push("Standby pulses:  {@standby.fitting} of {@standby.total} fit")

  sections = [
    ("Visits outside the shift (check their hours)", visit_table(@outside_visits)),
    ("Already fired", fired_table(@fired)),
    ("Logged with under half the listed load (check their loads)", shortfall_table(@fired)),
    ("In the shift", timetable(@in_shift)),
    ("Only with overtime", timetable(@overtime)),
    ("Standby pulses with no room", columns(@no_room.map(name => [name]))),
  ]

  var report = lines.join("\n") + "\n"
  for (title, body) in sections {
    if not body.is_empty() { report.add("\n{title}\n{body}") }
  }

  report
}

fn visit_table(visits: [Visit]) -> Text {
  if visits.is_empty() { return "" }
  var cells: List<List<Text>> = [["Start", "End", "Visit"]]
  for visit in visits {
    cells.push([clock_text(visit.period.start), clock_text(visit.period.end), visit.name])
  }

  columns(cells)
}

fn fired_table(fired: [Outcome]) -> Text {
  if fired.is_empty() { return "" }
  var cells: List<List<Text>> = [["Start", "End", "List", "Pulse", "Broke"]]
  for row in fired {
    firing = row.firing
    cells.push([
      clock_text(firing.start),
      clock_text(firing.end()),
      row.list.name,
      firing.pulse.name,
      if row.broke.is_empty() { "-" } else { row.broke.map(limit => describe(limit)).join("; ") },
    ])
  }

  columns(cells)
}

fn shortfall_table(fired: [Outcome]) -> Text {
  if fired.all(row => row.shortfalls.is_empty()) { return "" }
  var cells: List<List<Text>> = [["Start", "Pulse", "System", "Logged", "Listed"]]
  for row in fired {
    for load in row.shortfalls {
      cells.push([
        clock_text(row.firing.start),
        row.firing.pulse.name,
        load.system,
        "{load.logged}",
        "{load.listed}",
      ])
    }
  }

  columns(cells)
}

fn timetable(section: [Row]) -> Text {
  if section.is_empty() { return "" }
  var cells: List<List<Text>> = [["Start", "End", "List", "Pulse", "Held back by"]]
  for row in section {
    slot = row.slot
    cells.push([
      clock_text(slot.start),
      clock_text(slot.end()),
      row.list.name,
      slot.pulse.name,
      describe(slot.held_by),
    ])
  }

  columns(cells)
}

// This also keeps a name's control characters from reaching the terminal.
fn columns(cells: [List<Text>]) -> Text { unicode.format_table(cells, []) }

fn describe(held_by: Limit?) -> Text {
  // A wait is never shown as none, nor blamed on the wrong system or visit.
  claim (result == "-") == (held_by is none)
  claim (result == "another pulse") == (held_by is some(:machine))
  claim (result == "turnaround") == (held_by is some(:turnaround(_)))
  claim match held_by {
    some(:recovery(system)) => result == "{system.name}: recovery"
    some(:rolling(system, rule)) =>
      "{system}: limit of {rule.max_load} in ".bytes.is_prefix_of(result.bytes)
    some(:hall(visit, _)) => "{visit.name}: hall access until ".bytes.is_prefix_of(result.bytes)
    some(:machine) | some(:turnaround(_)) | none => true
  }

  limit = held_by else return "-"
  match limit {
    :machine => "another pulse"
    :turnaround(_) => "turnaround"
    :recovery(system) => "{system.name}: recovery"
    :rolling(system, rule) => "{system}: limit of {rule.max_load} in {span_text(rule.window)}"
    :hall(visit, clearance) => "{visit.name}: hall access until {clock_text(visit.period.end)}, then {span_text(clearance)} clearance"
  }
}
