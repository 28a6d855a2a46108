// Runs the real main on a simulated machine. The days that are written by hand are in cases/, by
// subject, and report_model.tests has those that are drawn.
import server/scenarios { CommandResult, run_command }
import ./written_days { edited }

pub const example: Str = embed "../examples/day.json"
const example_report: Str = embed "../examples/day.txt"
const example_again: Str = embed "../examples/day_again.json"
const example_again_report: Str = embed "../examples/day_again.txt"
const small_day: Str = embed "../examples/small_day.json"
const small_day_again: Str = embed "../examples/small_day_again.json"
const readme: Str = embed "../README.md"

// Runs the command with each standard input, on one machine that has the example as day.json.
pub fn run_each(inputs: [Text], arguments: Str = "") -> List<CommandResult> {
  var results = List<CommandResult>()
  scenarios.run(main, autostart: false, files: [("day.json", example)], () => {
    for input in inputs { results.push(run_command(arguments, input: input)) }
  })

  results
}

pub fn run(input: Str = "", arguments: Str = "") -> CommandResult {
  run_each([input], arguments)[0]
}

// Expects a report, and returns its lines with a | between columns.
pub fn printed_lines(printed: CommandResult) -> List<Text> {
  expect printed.exit_code == 0 and printed.stderr == ""
  printed.stdout.lines().map(with_bars)
}

fn with_bars(line: Str) -> Text {
  line.split_text("  ").map(cell => cell.trim()).filter(cell => not cell.is_empty()).join("|")
}

pub fn failure(exit_code: u8, message: Str) -> CommandResult {
  CommandResult { exit_code, stderr: "pulse-clock: {message}\n" }
}

test "the example is timed, from a file or from standard input" with scenarios {
  expect run(arguments: "day.json") == CommandResult { stdout: example_report }
  expect run(example) == CommandResult { stdout: example_report }
}

test "the example is planned again" with scenarios {
  expect run(example_again) == CommandResult { stdout: example_again_report }
}

test "README.md shows the small day, and its reports, as they really are" with scenarios {
  expect readme.contains("```json\n{small_day}```")
  printed = run(each(small_day, small_day_again))
  expect printed.exit_code == 0 and readme.contains("```\n{printed.stdout}```")
}

test "a day with no pulses has just a summary" with scenarios {
  input = `{"shift":{"start":"22:00","end":"26:00"},"clearance":"0s","systems":[],"pulses":[]}`
  expect run(input).stdout
    == "Shift ends:      26:00:00\nMain pulses:     0 of 0 fit\nStandby pulses:  0 of 0 fit\n"
}

test "a missing file or a wrong option exits with 2" with scenarios {
  expect run(arguments: "missing.json") == failure(2, `"missing.json": no such file or folder`)
  expect run(arguments: "--fast day.json") == failure(2, "unknown option --fast (see --help)")
}

test "a name can't add a line to the report" with scenarios {
  input = edited(edited(example, "calibration", `a\nb`), "leak check", `c\nd`)
  expect run(input).stdout.lines().size == example_report.lines().size
}

test "no name can send a control character to the terminal" with scenarios {
  name = each(
    "scan 1",
    "repeat",
    "coil check",
    "stress test",
    "toroidal field",
    "neutral beam",
    "leak check",
  )
  printed = run(edited(example, name, `a\n\r\u001bb`)).stdout
  expected = edited(example_report, name, "a\u{FFFD}\u{FFFD}\u{FFFD}b")
  expect printed.lines().map(with_bars) == expected.lines().map(with_bars)
}
