// helpcards TABLE
import cli
import io
import system
import ./fault_table

// Reads a table of hearing aid faults.
data Options { table: cli.File }

Options is cli.Cli { table as "TABLE" }

data Failure { exit_code: u8, message: Text }

fn run(options: Options) {
  source = io.read(options.table.path()) catch e { fail Failure { exit_code: 2, message: "{e}" } }
  models = fault_table.read(source) catch e {
    fail Failure { exit_code: 1, message: "{options.table.text()}: {e.message}" }
  }

  for model in models {
    Console.print("{model.name}: {model.checks.size} checks, {model.faults.size} faults")
  }
}

fn main() -> u8 {
  options = cli.read<Options>("helpcards") catch e { return cli.report(e) }
  run(options) catch failure {
    return io.report(failure.exit_code, "helpcards: {system.unquoted_line(failure.message)}")
  }

  0
}
