// desksat [MISSION] [--show totals|outcomes|moves]
import cli
import cores
import io
import system
import ./mission { Mission }
import ./mission_file
import ./report { Detail }
import ./scouts { Crew, most_scouts }

// Flies a desk satellite's mission, and lists the pictures taken and the opportunities lost.
data Options {
  mission: cli.File?,  // the mission file, or standard input if there's none
  // only the totals, each window's outcome, or the controller's moves too
  show: Detail = :outcomes,
}

Options is cli.Cli { mission as "MISSION", show as "--show" }

// Prints the message on standard error, with any control characters escaped, and returns the code.
fn report_error(exit_code: u8, message: Str) -> u8 {
  io.report(exit_code, "desksat: {system.unquoted_line(message)}")
}

fn read_mission(file: cli.File?) -> Mission {
  var input = io.reader_or_stdin(file?.path())
  mission_file.read_pieces(() => input.next())
}

// Unlike the function that `with_stdout` gives, this can be called while other cores are working.
fn print_bytes(bytes: [u8]) {
  Stdout.write(bytes)
  if Stdout.flush() is :failed(reason) and reason != :busy {
    fail io.Error { path: "standard output", reason }
  }
}

fn main() -> u8 {
  options = cli.read<Options>("desksat") catch e { return cli.report(e) }
  mission = read_mission(options.mission) catch e {
    return match e {
      io.Error(error) => report_error(2, "{error}")
      mission_file.Invalid(invalid) => {
        place = if invalid.line is some(line) { "line {line}: " } else { "" }
        report_error(1, place + invalid.message)
      }
    }
  }

  crew = Crew { scouts: min(cores.count() - 1, most_scouts) }
  io.with_stdout(_ => report.write(mission, options.show, crew, print_bytes)) catch e {
    return report_error(3, "the output is incomplete: {e.text()}")
  }

  0
}
