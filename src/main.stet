// pulse-clock [FILE]
//
// Exits with 1 if the day has a mistake in it, with 2 for a wrong option or a file that can't be
// read, and with 3 if output was lost. Pulses that don't fit aren't a failure.
import cli
import io
import system
import ./day_file
import ./report { Report }

// Times a day of pulses, and shows what fits before the shift ends.
data Options {
  file: cli.File?,  // the day, in JSON. Without it, standard input is read
}

Options is cli.Cli { file as "FILE" }

fn stop(exit_code: u8, message: Str) -> u8 {
  io.report(exit_code, "pulse-clock: {system.unquoted_line(message)}")
}

fn read_input(file: cli.File?) -> List<u8> { io.reader_or_stdin(file?.path()).read_all() }

fn main() -> u8 {
  options = cli.read<Options>("pulse-clock") catch e { return cli.report(e) }
  print_report(options.file)
}

// Returns the exit code.
fn print_report(file: cli.File?) -> u8 {
  // Success means that the output is the whole report on the day that was read, and nothing else.
  claim if result == 0 {
    any read_input(opened) returned input {
      any day_file.read(parsed) returned asked {
        any Report.for_day(timed) returned made {
          identical(opened, file)
            and parsed == input
            and identical(timed, asked)
            and io.printed() == made.text().bytes
        }
      }
    }
  }

  // It only refuses for a reason, and then prints nothing that could pass for a timetable.
  claim (result == 2) == (read_input failed _)
  claim (result == 1) == (day_file.read failed _ or Report.for_day failed _)
  claim if result == 1 or result == 2 { io.printed() == [] }

  // The only other way not to succeed is to lose output.
  claim (result == 3) == (io.with_stdout failed _)
  claim result <= 3

  contents = read_input(file) catch e { return stop(2, "{e}") }
  day = day_file.read(contents) catch e { return stop(1, "{e}") }
  report = Report.for_day(day) catch problem { return stop(1, "{problem}") }
  io.with_stdout(add => add(report.text())) catch e {
    return stop(3, "the output is incomplete: {e}")
  }

  0
}
