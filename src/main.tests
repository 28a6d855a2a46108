// These tests run the real main on a simulated machine.
import server/scenarios { CommandResult, run_command }

const example: Str = embed "../examples/day.json"
const example_report: Str = embed "../examples/day.txt"

fn with_tool(scene: fn()) {
  scenarios.run(main, autostart: false, files: [("day.json", example)], scene)
}

fn failure(exit_code: u8, message: Str) -> CommandResult {
  CommandResult { exit_code, stderr: "pulse-clock: {message}\n" }
}

test "the example is timed, from a file or from standard input" with scenarios {
  with_tool(() => {
    expect run_command("day.json") == CommandResult { stdout: example_report }
    expect run_command("", input: example) == CommandResult { stdout: example_report }
  })
}

test "a day with no pulses has just a summary" with scenarios {
  input = `{"shift":{"start":"22:00","end":"26:00"},"clearance":"0s","systems":[],"pulses":[]}`
  with_tool(() => {
    expect run_command("", input: input).stdout
      == "Shift ends:      26:00:00\nMain pulses:     0 of 0 fit\nStandby pulses:  0 of 0 fit\n"
  })
}

test "a mistake is reported, and no schedule is printed" with scenarios {
  with_tool(() => {
    expect run_command("missing.json") == failure(2, `"missing.json": no such file or folder`)
    expect run_command("", input: example.replace("13:00", "1pm"))
      == failure(1, `"shift.end": must be a time such as 08:30 or 08:30:15`)
    expect run_command("", input: example.replace(": 400", ": 901")) == failure(
      1,
      "pulse reference puts 901 on toroidal field, whose recovery table doesn't go that high",
    )
    expect run_command("", input: example.replace(": 250", ": 149"))
      == failure(1, "pulse scan 3 puts 150 on neutral beam, which allows only 149 in a window")
  })
}

test "a name can't add a line to the report" with scenarios {
  input = example.replace("calibration", `a\nb`).replace("leak check", `c\nd`)
  with_tool(() => {
    expect run_command("", input: input).stdout.lines().size == example_report.lines().size
  })
}
