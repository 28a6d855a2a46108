// These tests run the real main on a simulated machine.
import pulse_clock { Day, Period, Visit }
import server/scenarios { CommandResult, run_command }
import ./day_file

const example: Str = embed "../examples/day.json"
const example_report: Str = embed "../examples/day.txt"
const example_again: Str = embed "../examples/day_again.json"
const example_again_report: Str = embed "../examples/day_again.txt"

// Runs the command with this standard input, on a machine that has the example as day.json.
pub fn run(input: Str = "", arguments: Str = "") -> CommandResult {
  var ended: CommandResult? = none
  scenarios.run(main, autostart: false, files: [("day.json", example)], () => {
    ended = run_command(arguments, input: input)
  })

  ended else panic("the command wasn't run")
}

// Expects a report, and returns its lines with a | between columns.
pub fn printed_lines(input: Str) -> List<Text> {
  printed = run(input)
  expect printed.exit_code == 0 and printed.stderr == ""
  printed.stdout.lines().map(with_bars)
}

fn with_bars(line: Str) -> Text {
  line.split_text("  ").map(cell => cell.trim()).filter(cell => not cell.is_empty()).join("|")
}

pub fn failure(exit_code: u8, message: Str) -> CommandResult {
  CommandResult { exit_code, stderr: "pulse-clock: {message}\n" }
}

test "the example is timed, from a file or from standard input" with scenarios {
  expect run(arguments: "day.json") == CommandResult { stdout: example_report }
  expect run(example) == CommandResult { stdout: example_report }
}

test "the example is planned again" with scenarios {
  expect run(example_again) == CommandResult { stdout: example_again_report }
}

test "a day with no pulses has just a summary" with scenarios {
  input = `{"shift":{"start":"22:00","end":"26:00"},"clearance":"0s","systems":[],"pulses":[]}`
  expect run(input).stdout
    == "Shift ends:      26:00:00\nMain pulses:     0 of 0 fit\nStandby pulses:  0 of 0 fit\n"
}

test "a mistake is reported, and no schedule is printed" with scenarios {
  expect run(arguments: "missing.json") == failure(2, `"missing.json": no such file or folder`)
  expect run(example.replace("13:00", "1pm"))
    == failure(1, `"shift.end": must be a time such as 08:30 or 08:30:15`)
  expect run(example.replace(": 400", ": 901")) == failure(
    1,
    "pulse reference puts 901 on toroidal field, whose recovery table doesn't go that high",
  )
  expect run(example.replace(": 250", ": 149"))
    == failure(1, "pulse scan 3 puts 150 on neutral beam, which allows only 149 in a window")
}

test "each of the other refusals says what to mend" with scenarios {
  expect run(example.replace(`: "neutral beam"`, `: "toroidal field"`))
    == failure(1, "two systems are named toroidal field")
  expect run(example.replace(": 600", ": 200"))
    == failure(1, "the recovery table of toroidal field must be in order of rising load")
  expect run(example.replace(`"neutral beam": 20`, `"beam": 20`))
    == failure(1, "pulse beam conditioning loads beam, which isn't a system")
  expect run(arguments: "--fast day.json") == failure(2, "unknown option --fast (see --help)")
}

test "a night shift's visit isn't lost because it was written as the clock shows it"
    with scenarios {
  input = """
    \{
      "shift": \{"start": "22:00", "end": "30:00"},
      "clearance": "15m",
      "systems": [\{"name": "coil", "recovery": [\{"up_to": 1, "wait": "3h"}]}],
      "visits": [\{"name": "leak check", "start": "01:00", "end": "02:00"}],
      "pulses": [
        \{"name": "a", "length": "8s", "loads": \{"coil": 1}},
        \{"name": "b", "length": "8s", "loads": \{"coil": 1}}
      ]
    }
    """

  expect run(input) == failure(
    1,
    "visit leak check at 01:00:00 is over before the shift begins"
      + " (write 25:00:00 if it's the next day, or else leave it out)",
  )

  mended = input.replace("01:00", "25:00").replace("02:00", "26:00")
  expect run(mended).stdout.contains("26:15:00  26:15:08  main  b")
}

test "a name can't add a line to the report" with scenarios {
  input = example.replace("calibration", `a\nb`).replace("leak check", `c\nd`)
  expect run(input).stdout.lines().size == example_report.lines().size
}

test "no name can send a control character to the terminal" with scenarios {
  name = each(
    "scan 1",
    "repeat",
    "coil check",
    "stress test",
    "toroidal field",
    "neutral beam",
    "leak check",
  )
  printed = run(example.replace(name, `a\n\r\u001bb`)).stdout
  expected = example_report.replace(name, "a\u{FFFD}\u{FFFD}\u{FFFD}b")
  expect printed.lines().map(with_bars) == expected.lines().map(with_bars)
}

// Two shots on an afternoon shift.
const afternoon = """
  \{
    "shift": \{"start": "13:50", "end": "17:00"},
    "clearance": "15m",
    "systems": [\{"name": "coil", "recovery": [\{"up_to": 600, "wait": "20m"}]}],
    "visits": [],
    "pulses": [
      \{"name": "shot 1", "length": "8s", "loads": \{"coil": 400}},
      \{"name": "shot 2", "length": "8s", "loads": \{"coil": 400}}
    ]
  }
  """

// Each visit is a name, a start and an end.
fn with_visits(input: Str, visits: [(Str, Str, Str)]) -> Text {
  entries = visits.map(((name, start, end)) => {
    "\{\"name\": \"{name}\", \"start\": \"{start}\", \"end\": \"{end}\"}"
  })

  input.replace(`"visits": []`, "\"visits\": [{entries.join(", ")}]")
}

// Returns the report from the end of its counts, with a | between columns.
fn sections(input: Str) -> List<Text> {
  printed_lines(input)[3..].filter(line => not line.is_empty())
}

test "a night shift's visit after midnight is refused or inside it, and never listed"
    with scenarios {
  night = afternoon.replace("13:50", "22:00").replace("17:00", "30:00")
  expect run(with_visits(night, [("tour", "01:00", "02:00")])) == failure(
    1,
    "visit tour at 01:00:00 is over before the shift begins"
      + " (write 25:00:00 if it's the next day, or else leave it out)",
  )

  expect sections(with_visits(night, [("tour", "25:00", "26:00")])) == sections(night)
  expect sections(night)[0] == "In the shift"
}

// The afternoon, with these rows in the coil's recovery table.
fn with_table(rows: [(Int, Str)]) -> Text {
  entries = rows.map(((up_to, wait)) => "\{\"up_to\": {up_to}, \"wait\": \"{wait}\"}")
  afternoon.replace(`{"up_to": 600, "wait": "20m"}`, entries.join(", "))
}

test "a wait of 2m that was typed for 20m is refused, even with no pulses" with scenarios {
  mistyped = with_table([(100, "5m"), (600, "2m"), (900, "30m")])
  input = each(mistyped, mistyped.cut_text(`"pulses"`).0 + `"pulses": []}`)
  expect run(input)
    == failure(1, "the recovery table of coil has a shorter wait up to 600 than in the row before")
}

test "two rows may have the same wait" with scenarios {
  expect sections(with_table([(100, "5m"), (600, "5m")])).last()
    == "13:55:08|13:55:16|main|shot 2|coil: recovery"
}

test "a span that's a hair off a whole second is refused, as 1.5s is" with scenarios {
  span = each("1.5s", "1.0000001s", "1s1ns", "999ns", "1.0000000001s")
  (from, field) = each(
    (`"8s"`, "pulses[0].length"),
    (`"35m"`, "systems[0].recovery[2].wait"),
    (`"1h"`, "systems[1].limits[0].window"),
    (`"15m"`, "clearance"),
    (`"3s"`, "standby[0].length"),
  )

  expect run(example.replace(from, "\"{span}\""))
    == failure(1, "\"{field}\": must be a whole number of seconds, written like 45s, 20m or 1h30m")
}

test "a length that comes to whole seconds may be written in any unit" with scenarios {
  input = afternoon
    .replace(`1", "length": "8s"`, `1", "length": "1.5m"`)
    .replace(`2", "length": "8s"`, `2", "length": "2000ms"`)
  expect sections(input)[2..]
    == ["13:50:00|13:51:30|main|shot 1|-", "14:11:30|14:11:32|main|shot 2|coil: recovery"]
}

// The day that the tests of planning again begin from.
const morning = """
  \{
    "shift": \{"start": "09:00", "end": "11:00"},
    "clearance": "15m",
    "systems": [
      \{"name": "coil", "recovery": [\{"up_to": 100, "wait": "5m"}, \{"up_to": 600, "wait": "20m"}]},
      \{"name": "beam", "limits": [\{"window": "1h", "max_load": 250}]}
    ],
    "visits": [],
    "pulses": [
      \{"name": "ref", "length": "8s", "loads": \{"coil": 400}},
      \{"name": "scan", "length": "10s", "loads": \{"coil": 400, "beam": 100}},
      \{"name": "scan", "length": "12s", "loads": \{"coil": 400, "beam": 100}}
    ],
    "standby": [\{"name": "check", "length": "2s", "loads": \{"beam": 20}}]
  }
  """

fn with_now(input: Str, now: Str) -> Text {
  input.replace(`"clearance"`, "\"now\": \"{now}\", \"clearance\"")
}

fn at_night(input: Str) -> Text {
  input.replace(`"09:00", "end": "11:00"`, `"22:00", "end": "30:00"`)
}

test "a night shift's now is refused if it's written as the clock shows it" with scenarios {
  expect run(with_now(at_night(morning), "01:10")) == failure(
    1,
    "now is 01:10:00, which is before the shift begins (write 25:10:00 if it's the next day)",
  )
}

fn entry(name: Str, start: Str, length: Str, loads: Str, failed: Bool = false) -> Text {
  """
    \{"name": "{name}", "start": "{start}", "length": "{length}", "loads": \{{loads}},
      "failed": {failed}}
    """
}

fn ref_at(start: Str) -> Text { entry("ref", start, "8s", `"coil": 400`) }

fn with_log(input: Str, log: [Text]) -> Text {
  input.replace(`"clearance"`, "\"fired\": [{log.join(", ")}], \"clearance\"")
}

fn morning_after(now: Str?, log: [Text]) -> Text {
  input = with_log(morning, log)
  if now is some(time) { with_now(input, time) } else { input }
}

fn a_day_old(name: Str, start: Str, next_day: Str) -> CommandResult {
  failure(
    1,
    "fired pulse {name} at {start} is a day or more before now"
      + " (write {next_day} if it's the next day); a pulse which no longer counts can be left out",
  )
}

test "a night shift's fired pulse is refused if it's written as the clock shows it" with scenarios {
  expect run(at_night(morning_after("25:10", [ref_at("01:00")])))
    == a_day_old("ref", "01:00:00", "25:00:00")
}

test "the library takes a night shift's now and log as they're given" {
  var day = day_file.read(at_night(morning_after("25:10", [ref_at("25:00")])))
  expect pulse_clock.plan(Day { ..day, now: 4200, fired: [] }).main[0].start == 22 * 3600
  day.fired[0].start = 3600
  expect pulse_clock.plan(day).main[0].start == 25 * 3600 + 600
}

// Returns the whole report, with a | between columns, and no blank lines or column headings.
fn digest(input: Str) -> List<Text> {
  printed_lines(input).filter(line => not line.is_empty() and not line.starts_with("Start|"))
}

// The day that the tests of the turnaround begin from.
const one_hour = """
  \{
    "shift": \{"start": "09:00", "end": "10:00"},
    "clearance": "15m",
    "turnaround": "3m",
    "systems": [\{"name": "coil", "recovery": [\{"up_to": 600, "wait": "20m"}]}],
    "visits": [],
    "pulses": [
      \{"name": "ref", "length": "8s", "loads": \{"coil": 400}},
      \{"name": "gas", "length": "2s", "loads": \{}},
      \{"name": "scan", "length": "10s", "loads": \{"coil": 400}}
    ],
    "standby": [\{"name": "check", "length": "2s", "loads": \{}}]
  }
  """

test "a pulse from before midnight is logged by adding 24 hours to the other times" with scenarios {
  input = one_hour.replace("09:00", "24:00").replace("10:00", "25:00")
  expect digest(with_log(input, [entry("warm-up", "23:59", "5s", "")]))[4..7] == [
    "23:59:00|23:59:05|extra|warm-up|-",
    "In the shift",
    "24:02:05|24:02:13|main|ref|turnaround",
  ]
}

// The day that the tests of mistaken visits and logs begin from.
const two_shots = """
  \{
    "shift": \{"start": "09:00", "end": "10:00"},
    "clearance": "15m",
    "turnaround": "3m",
    "systems": [\{"name": "coil", "recovery": [\{"up_to": 600, "wait": "20m"}]}],
    "visits": [],
    "standby": [],
    "pulses": [
      \{"name": "a", "length": "8s", "loads": \{"coil": 400}},
      \{"name": "b", "length": "8s", "loads": \{"coil": 400}}
    ]
  }
  """

fn on_shift(start: Str, end: Str) -> Text {
  two_shots.replace(`"09:00", "end": "10:00"`, "\"{start}\", \"end\": \"{end}\"")
}

test "a visit that may be last night's is refused, if it would reach into the shift"
    with scenarios {
  input = with_visits(on_shift("00:00", "08:00"), [("repair", "23:30", each("24:30", "23:45:01"))])
  expect run(input) == failure(
    1,
    "visit repair at 23:30:00 comes after the shift (if it's last night's, add 24 hours to the"
      + " day's other times, so that the shift is 24:00:00 to 32:00:00, and if it's tonight's,"
      + " add them to its times too)",
  )
}

test "a late visit is only listed, if last night's would be cleared by the shift's start"
    with scenarios {
  expect sections(with_visits(on_shift("00:00", "08:00"), [("repair", "23:30", "23:45")]))[..6] == [
    "Visits outside the shift (check their hours)",
    "Start|End|Visit",
    "23:30:00|23:45:00|repair",
    "In the shift",
    "Start|End|List|Pulse|Held back by",
    "00:00:00|00:00:08|main|a|-",
  ]
}

test "the library takes a late visit as it's given" {
  period = Period { start: 84_600, end: each(88_200, 85_501, 85_500) }
  day = Day {
    ..day_file.read(on_shift("00:00", "08:00")),
    visits: [Visit { name: "repair", period }],
  }

  expect pulse_clock.plan(day).main[0].start == 0
}

test "with 24 hours added to the shift, last night's visit and tonight's are told apart"
    with scenarios {
  day = on_shift("24:00", "32:00")
  expect sections(with_visits(day, [("repair", "23:30", "24:30")]))[2]
    == "24:45:00|24:45:08|main|a|repair: hall access until 24:30:00, then 15m clearance"
  expect sections(with_visits(day, [("repair", "47:30", "48:30")]))
    == [
      "Visits outside the shift (check their hours)",
      "Start|End|Visit",
      "47:30:00|48:30:00|repair",
    ] + sections(day)
}

test "a late visit that touches the shift is taken as tonight's" with scenarios {
  expect sections(with_visits(on_shift("00:00", "24:00"), [("repair", "23:30", "24:30")]))[2]
    == "00:00:00|00:00:08|main|a|-"
}

// A shift from midnight, with 24 hours added, and `a` in the log.
fn after_midnight(start: Str, failed: Bool = false) -> Text {
  with_log(on_shift("24:00", "32:00"), [entry("a", start, "8s", `"coil": 400`, failed)])
}

test "last night's pulse still counts, but doesn't cross off today's" with scenarios {
  (failed, list) = each((false, "extra"), (true, "failed"))
  expect digest(after_midnight("23:58", failed))[1..] == [
    "Main pulses:|2 of 2 fit",
    "Standby pulses:|0 of 0 fit",
    "Already fired",
    "23:58:00|23:58:08|{list}|a|-",
    "In the shift",
    "24:18:08|24:18:16|main|a|coil: recovery",
    "24:38:16|24:38:24|main|b|coil: recovery",
  ]
}

test "a pulse only crosses one off if it starts in the shift, wherever it ends" with scenarios {
  expect digest(with_now(after_midnight("23:59:59"), "24:01"))[5] == "23:59:59|24:00:07|extra|a|-"
  expect digest(with_now(after_midnight("24:00"), "24:01"))[5..]
    == ["24:00:00|24:00:08|main|a|-", "In the shift", "24:20:08|24:20:16|main|b|coil: recovery"]
}

// The coil has no recovery table, and allows two shots in this window.
fn with_window(input: Str, window: Str) -> Text {
  limit = "\"limits\": [\{\"window\": \"{window}\", \"max_load\": 800}]"
  input.replace(`"recovery": [{"up_to": 600, "wait": "20m"}]`, limit)
}

fn after_yesterday(window: Str, now: Str) -> Text {
  log = [entry("x", "10:00", "8s", `"coil": 400`), entry("y", "11:00", "8s", `"coil": 400`)]
  with_now(with_log(with_window(on_shift("33:00", "41:00"), window), log), now)
}

test "yesterday's pulses can be logged while they're still in a window" with scenarios {
  (window, section, a, b) = each(
    ("48h", "Only with overtime", "58:00:08|58:00:16", "59:00:08|59:00:16"),
    ("26h", "In the shift", "36:00:08|36:00:16", "37:00:08|37:00:16"),
  )

  expect digest(after_yesterday(window, "36:00"))[4..] == [
    "Already fired",
    "10:00:00|10:00:08|extra|x|-",
    "11:00:00|11:00:08|extra|y|-",
    section,
    "{a}|main|a|coil: limit of 800 in {window}",
    "{b}|main|b|coil: limit of 800 in {window}",
  ]
}

test "a pulse that's a day old is refused if it no longer counts, or the shift is before 24:00"
    with scenarios {
  night = with_log(on_shift("22:00", "30:00"), [entry("a", "01:00", "8s", `"coil": 400`)])
  expect run(after_yesterday("26h", "36:00:08")) == a_day_old("x", "10:00:00", "34:00:00")
  expect run(with_now(with_window(night, "48h"), "25:10")) == a_day_old("a", "01:00:00", "25:00:00")
}

test "nobody is told to leave out yesterday's pulse while its system or its wait is unknown"
    with scenarios {
  (loads, message) = each(
    (`"coils": 400`, "pulse x loads coils, which isn't a system"),
    (`"coil": 601`, "pulse x puts 601 on coil, whose recovery table doesn't go that high"),
  )

  input =
    with_now(with_log(on_shift("33:00", "41:00"), [entry("x", "10:00", "8s", loads)]), "36:00")
  expect run(input) == failure(1, message)
}
