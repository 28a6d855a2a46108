// Runs a day through the command, and takes its report apart, so that a case can name each part.
import pulse_clock { Day }
import server/scenarios { CommandResult }
import ../main { failure, printed_lines, run }
import ../sample_days { file_text }

// The rows of each section, with a | between columns. One that isn't printed has none.
pub data Sections {
  visits: List<Text> = [],
  fired: List<Text> = [],
  under_half: List<Text> = [],
  in_shift: List<Text> = [],
  overtime: List<Text> = [],
  no_room: List<Text> = [],
}

pub fn run_day(day: Day) -> CommandResult { run(file_text(day)) }

// Returns the lines above the first section.
pub fn summary(day: Day) -> List<Text> { blocks_of(day)[0] }

pub fn counts(day: Day) -> List<Text> { summary(day).last_items(2) }

// Also expects the sections to be in order, with the right headings, and nothing else to be there.
pub fn sections(day: Day) -> Sections {
  var blocks = blocks_of(day)
  expect blocks.remove(0).size == if day.now is none { 3 } else { 4 }

  timetable = "Start|End|List|Pulse|Held back by"
  found = Sections {
    visits: take_rows(edit blocks, [
      "Visits outside the shift (check their hours)",
      "Start|End|Visit",
    ]),
    fired: take_rows(edit blocks, ["Already fired", "Start|End|List|Pulse|Broke"]),
    under_half: take_rows(edit blocks, [
      "Logged with under half the listed load (check their loads)",
      "Start|Pulse|System|Logged|Listed",
    ]),
    in_shift: take_rows(edit blocks, ["In the shift", timetable]),
    overtime: take_rows(edit blocks, ["Only with overtime", timetable]),
    no_room: take_rows(edit blocks, ["Standby pulses with no room"]),
  }

  expect blocks == []
  found
}

fn blocks_of(day: Day) -> List<List<Text>> {
  lines = printed_lines(run_day(day))
  lines.split_where(line => line.is_empty()).map(block => copy block)
}

// If the first block has rows under these headings, removes it and returns them.
fn take_rows(edit blocks: List<List<Text>>, headings: List<Text>) -> List<Text> {
  block = blocks.first() else return []
  if block.size <= headings.size or block[..headings.size] != headings { return [] }
  blocks.remove(0)[headings.size..]
}

// The refusal of a log that has an ambiguous name.
pub fn ambiguous(name: Str) -> CommandResult {
  failure(
    1,
    "fired pulse {name} could be a standby pulse or a different one with the same name"
      + " (rename the standby pulse, in the log too if it's the one that was fired)",
  )
}
