// farm-lease [--json] [FILE]
//
// Reads a tenancy as JSON, and prints its settlement. The library has all the rules but that for
// how money is written.
import cli
import farm_lease { Tenancy }
import io
import json
import system

// Settles a farm tenancy whose fields are taken back early.
data Options {
  file: cli.File?,  // the tenancy, as JSON (standard input if it's left out)
  as_json: Bool,    // print the settlement as JSON
}

Options is cli.Cli { file as "FILE", as_json as "--json" }

table Failure | exit_code: u8 {
  refused     | 1
  unreadable  | 2
  output_lost | 3
}

fn report(failure: Failure, message: Str) -> u8 {
  io.report(failure.exit_code, "farm-lease: {system.unquoted_line(message)}")
}

fn read_tenancy(input: [u8]) -> Tenancy {
  // A misspelled name is refused, since skipping it could drop something that's owed.
  lease = json.decode_strict<Tenancy>(input)
  check_sums(json.parse(input).root())
  lease
}

// Decoding takes 24.000 for 24.00, but much of Europe means 24,000 by it. A Tenancy doesn't keep
// how its sums were written, so this looks at each of them in the JSON.
fn check_sums(lease: json.Node) {
  check_sum(lease.at("yearly_rent"))
  for paid in items_of(lease.at("prepaid_rent")) { check_sum(paid.at("amount")) }
  for promise in items_of(lease.at("promises")) { check_sum(promise.at("deduction_per_hectare")) }
  for field in items_of(lease.at("fields")) {
    check_sum(field.at("fixed_rent"))
    check_sum(field.at("rent_per_hectare"))
    check_sum(field.at("standing_crop").at("price_per_tonne"))
    check_sum(field.at("standing_crop").at("costs_to_come_per_hectare"))
    for treatment in items_of(field.at("treatments")) { check_sum(treatment.at("cost")) }
  }
}

// A list that's left out has no items.
fn items_of(list: json.Node) -> json.Items { list.as_list() else json.no_items }

// A sum that's left out passes, and so does one with an exponent, such as 2.4000e4.
fn check_sum(sum: json.Node) {
  (:number(written) | :text(written)) = sum.value() else return
  (_, some(places)) = written.cut('.') else return
  if places.size > 2 and places.bytes.all(c => c.is_digit()) {
    fail sum.error("must have at most 2 digits after the point")
  }
}

fn main() -> u8 {
  options = cli.read<Options>("farm-lease") catch e { return cli.report(e) }
  input = io.reader_or_stdin(options.file?.path()).read_all() catch e {
    return report(:unreadable, "{e}")
  }

  lease = read_tenancy(input) catch e { return report(:refused, "{e}") }
  settled = farm_lease.settle(lease) catch e { return report(:refused, "{e}") }
  output = if options.as_json {
    json.pretty(json.encode(settled)) + "\n"
  } else {
    farm_lease.statement_text(settled)
  }

  // A buffered print to a closed pipe would end the program with no message, and another code.
  io.write_stdout(output) catch e { return report(:output_lost, "the output is incomplete: {e}") }

  0
}
