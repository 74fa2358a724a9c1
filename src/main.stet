// The command: it reads the arguments and files, and writes what the other modules make.
import cli
import io
import system
import ./counts
import ./input { BadLine }

// Compares how fast each release of an app spread, and shows when old versions can be retired.
data Options {
  counts: cli.File,  // CSV with the columns date, version and devices
}

Options is cli.Cli { counts as "COUNTS" }

type Failure = bad_input(Text) | write_failed(Text)

fn load<T: Owned>(file: cli.File, parse: fn(Str) -> T fails BadLine) -> T {
  text = io.read_text(file.path()) catch e { fail Failure.bad_input(e.unquoted()) }
  parse(text) catch e {
    fail Failure.bad_input("{file.text()}:{e.line}: {e.message}")
  }
}

fn run(options: Options) {
  days = load(options.counts, counts.parse)
  today = days.last() else fail Failure.bad_input("{options.counts.text()}: no devices are counted")
  for count in today.counts { print("{count.version} {count.devices}\n") }
}

fn print(text: Str) {
  io.with_stdout(add => add(text)) catch e { fail Failure.write_failed("output was lost: {e}") }
}

fn report_error(exit_code: u8, message: Str) -> u8 {
  io.report(exit_code, "adoption: {system.unquoted_line(message)}")
}

fn main() -> u8 {
  options = cli.read<Options>("adoption") catch e { return cli.report(e) }
  run(options) catch failure {
    return match failure {
      :bad_input(message) => report_error(2, message)
      :write_failed(message) => report_error(3, message)
    }
  }

  0
}
