// farm-lease [--json] [FILE]
//
// Reads a tenancy as JSON, and prints its settlement. The library has all the rules but that for
// how money is written.
import cli
import farm_lease { Tenancy }
import io
import json
import system
import ./written_sums

// Settles a farm tenancy whose fields are taken back early.
data Options {
  file: cli.File?,  // the tenancy, as JSON (standard input if it's left out)
  as_json: Bool,    // print the settlement as JSON
}

Options is cli.Cli { file as "FILE", as_json as "--json" }

table Failure | exit_code: u8 {
  refused     | 1
  unreadable  | 2
  output_lost | 3
}

fn report(failure: Failure, message: Str) -> u8 {
  io.report(failure.exit_code, "farm-lease: {system.unquoted_line(message)}")
}

fn main() -> u8 {
  options = cli.read<Options>("farm-lease") catch e { return cli.report(e) }
  input = io.reader_or_stdin(options.file?.path()).read_all() catch e {
    return report(:unreadable, "{e}")
  }

  // A misspelled name is refused, since skipping it could drop something that's owed.
  lease = json.decode_strict<Tenancy>(input) catch e { return report(:refused, "{e}") }
  written_sums.check(input) catch e { return report(:refused, "{e}") }
  settled = farm_lease.settle(lease) catch e { return report(:refused, "{e}") }
  output = if options.as_json {
    json.pretty(json.encode(settled)) + "\n"
  } else {
    farm_lease.statement_text(settled)
  }

  // A buffered print to a closed pipe would end the program with no message, and another code.
  io.write_stdout(output) catch e { return report(:output_lost, "the output is incomplete: {e}") }

  0
}
