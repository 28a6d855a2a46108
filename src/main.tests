// These tests run the real main on a simulated machine.
import server/scenarios { CommandResult, run_command }

const example: Str = embed "../examples/day.json"
const example_report: Str = embed "../examples/day.txt"
const example_again: Str = embed "../examples/day_again.json"
const example_again_report: Str = embed "../examples/day_again.txt"

// Runs the command with this standard input, on a machine that has the example as day.json.
pub fn run(input: Str = "", arguments: Str = "") -> CommandResult {
  var ended: CommandResult? = none
  scenarios.run(main, autostart: false, files: [("day.json", example)], () => {
    ended = run_command(arguments, input: input)
  })

  ended else panic("the command wasn't run")
}

// Expects a report, and returns its lines with a | between columns.
pub fn printed_lines(input: Str) -> List<Text> {
  printed = run(input)
  expect printed.exit_code == 0 and printed.stderr == ""
  printed.stdout.lines().map(with_bars)
}

fn with_bars(line: Str) -> Text {
  line.split_text("  ").map(cell => cell.trim()).filter(cell => not cell.is_empty()).join("|")
}

pub fn failure(exit_code: u8, message: Str) -> CommandResult {
  CommandResult { exit_code, stderr: "pulse-clock: {message}\n" }
}

test "the example is timed, from a file or from standard input" with scenarios {
  expect run(arguments: "day.json") == CommandResult { stdout: example_report }
  expect run(example) == CommandResult { stdout: example_report }
}

test "the example is planned again" with scenarios {
  expect run(example_again) == CommandResult { stdout: example_again_report }
}

test "a day with no pulses has just a summary" with scenarios {
  input = `{"shift":{"start":"22:00","end":"26:00"},"clearance":"0s","systems":[],"pulses":[]}`
  expect run(input).stdout
    == "Shift ends:      26:00:00\nMain pulses:     0 of 0 fit\nStandby pulses:  0 of 0 fit\n"
}

test "a mistake is reported, and no schedule is printed" with scenarios {
  expect run(arguments: "missing.json") == failure(2, `"missing.json": no such file or folder`)
  expect run(example.replace("13:00", "1pm"))
    == failure(1, `"shift.end": must be a time such as 08:30 or 08:30:15`)
  expect run(example.replace(": 400", ": 901")) == failure(
    1,
    "pulse reference puts 901 on toroidal field, whose recovery table doesn't go that high",
  )
  expect run(example.replace(": 250", ": 149"))
    == failure(1, "pulse scan 3 puts 150 on neutral beam, which allows only 149 in a window")
}

test "each of the other refusals says what to mend" with scenarios {
  expect run(example.replace(`: "neutral beam"`, `: "toroidal field"`))
    == failure(1, "two systems are named toroidal field")
  expect run(example.replace(": 600", ": 200"))
    == failure(1, "the recovery table of toroidal field must be in order of rising load")
  expect run(example.replace(`"neutral beam": 20`, `"beam": 20`))
    == failure(1, "pulse beam conditioning loads beam, which isn't a system")
  expect run(arguments: "--fast day.json") == failure(2, "unknown option --fast (see --help)")
}

test "a name can't add a line to the report" with scenarios {
  input = example.replace("calibration", `a\nb`).replace("leak check", `c\nd`)
  expect run(input).stdout.lines().size == example_report.lines().size
}

test "no name can send a control character to the terminal" with scenarios {
  name = each(
    "scan 1",
    "repeat",
    "coil check",
    "stress test",
    "toroidal field",
    "neutral beam",
    "leak check",
  )
  printed = run(example.replace(name, `a\n\r\u001bb`)).stdout
  expected = example_report.replace(name, "a\u{FFFD}\u{FFFD}\u{FFFD}b")
  expect printed.lines().map(with_bars) == expected.lines().map(with_bars)
}

// Two shots on an afternoon shift.
const afternoon = """
  \{
    "shift": \{"start": "13:50", "end": "17:00"},
    "clearance": "15m",
    "systems": [\{"name": "coil", "recovery": [\{"up_to": 600, "wait": "20m"}]}],
    "visits": [],
    "pulses": [
      \{"name": "shot 1", "length": "8s", "loads": \{"coil": 400}},
      \{"name": "shot 2", "length": "8s", "loads": \{"coil": 400}}
    ]
  }
  """

// Returns the report from the end of its counts, with a | between columns.
fn sections(input: Str) -> List<Text> {
  printed_lines(input)[3..].filter(line => not line.is_empty())
}

// The afternoon, with these rows in the coil's recovery table.
fn with_table(rows: [(Int, Str)]) -> Text {
  entries = rows.map(((up_to, wait)) => "\{\"up_to\": {up_to}, \"wait\": \"{wait}\"}")
  afternoon.replace(`{"up_to": 600, "wait": "20m"}`, entries.join(", "))
}

test "a wait of 2m that was typed for 20m is refused, even with no pulses" with scenarios {
  mistyped = with_table([(100, "5m"), (600, "2m"), (900, "30m")])
  input = each(mistyped, mistyped.cut_text(`"pulses"`).0 + `"pulses": []}`)
  expect run(input)
    == failure(1, "the recovery table of coil has a shorter wait up to 600 than in the row before")
}

test "two rows may have the same wait" with scenarios {
  expect sections(with_table([(100, "5m"), (600, "5m")])).last()
    == "13:55:08|13:55:16|main|shot 2|coil: recovery"
}

test "a span that's a hair off a whole second is refused, as 1.5s is" with scenarios {
  span = each("1.5s", "1.0000001s", "1s1ns", "999ns", "1.0000000001s")
  (from, field) = each(
    (`"8s"`, "pulses[0].length"),
    (`"35m"`, "systems[0].recovery[2].wait"),
    (`"1h"`, "systems[1].limits[0].window"),
    (`"15m"`, "clearance"),
    (`"3s"`, "standby[0].length"),
  )

  expect run(example.replace(from, "\"{span}\""))
    == failure(1, "\"{field}\": must be a whole number of seconds, written like 45s, 20m or 1h30m")
}

test "a length that comes to whole seconds may be written in any unit" with scenarios {
  input = afternoon
    .replace(`1", "length": "8s"`, `1", "length": "1.5m"`)
    .replace(`2", "length": "8s"`, `2", "length": "2000ms"`)
  expect sections(input)[2..]
    == ["13:50:00|13:51:30|main|shot 1|-", "14:11:30|14:11:32|main|shot 2|coil: recovery"]
}
