// Lays a schedule out for the control room.
import pulse_clock { Limit, Schedule, Slot, Time }
import unicode
import ./times { clock_text, span_text }

data Row { start: Time, cells: List<Text> }

pub fn text(schedule: Schedule, shift_end: Time) -> Text {
  listed = schedule.main.size + schedule.overrun.size
  offered = schedule.standby.size + schedule.left_out.size
  var lines: List<Text> = [
    "Shift ends:      {clock_text(shift_end)}",
    "Main pulses:     {schedule.main.size} of {listed} fit",
    "Standby pulses:  {schedule.standby.size} of {offered} fit",
  ]

  fitting = rows(schedule.main, "main") + rows(schedule.standby, "standby")
  sections = [
    ("In the shift", timetable(fitting)),
    ("Only with overtime", timetable(rows(schedule.overrun, "main"))),
    ("Standby pulses with no room", columns(schedule.left_out.map(pulse => [pulse.name]))),
  ]

  var report = lines.join("\n") + "\n"
  for (title, body) in sections {
    if not body.is_empty() { report.add("\n{title}\n{body}") }
  }

  report
}

fn rows(slots: [Slot], list: Str) -> List<Row> {
  slots.map(slot => {
    reason = if slot.held_by is some(limit) { describe(limit) } else { "-" }
    Row {
      start: slot.start,
      cells: [clock_text(slot.start), clock_text(slot.end()), list, slot.pulse.name, reason],
    }
  })
}

fn timetable(take entries: List<Row>) -> Text {
  if entries.is_empty() { return "" }
  entries.sort_by(row => row.start)
  var cells: List<List<Text>> = [["Start", "End", "List", "Pulse", "Held back by"]]
  for row in take entries { cells.push(row.cells) }
  columns(cells)
}

// This also keeps a name's control characters from reaching the terminal.
fn columns(cells: [List<Text>]) -> Text { unicode.format_table(cells, []) }

fn describe(limit: Limit) -> Text {
  match limit {
    :machine => "another pulse"
    :recovery(system) => "{system.name}: recovery"
    :rolling(system, rule) => "{system}: limit of {rule.max_load} in {span_text(rule.window)}"
    :hall(visit, clearance) => "{visit.name}: hall access until {clock_text(visit.period.end)}, then {span_text(clearance)} clearance"
  }
}
