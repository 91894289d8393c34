// How the command reads a sum of money, which mustn't be written like 24.000.
import farm_lease
import server/scenarios { CommandResult, run_command }
import ./examples { hill_farm_json, hill_farm_statement }
import ./main { expect_refused, with_tool }

const too_many_places = "must have at most 2 digits after the point"

test "money that's written like 24.000 is refused, with where it is" with scenarios {
  with_tool(() => {
    for cost in ["24.000", `"24.000"`, "24000.000", `"24\u002e000"`] {
      expect_refused(
        hill_farm_json([("24000", cost)]),
        "\"fields[0].treatments[2].cost\": {too_many_places}",
      )
    }

    expect_refused(
      hill_farm_json([(`rent": 10000`, `rent": 10.000`)]),
      "\"yearly_rent\": {too_many_places}",
    )
    expect_refused(
      hill_farm_json([("10000}", "10.000}")]),
      "\"prepaid_rent[0].amount\": {too_many_places}",
    )
  })
}

// Returns the name and the number on a line of JSON, if that's a sum of money. The library writes
// no other named number with two places, so this finds any sum that a Tenancy may come to have.
fn sum_on(line: Str) -> (Str, Str)? {
  (name, rest) = line.cut_last(' ')
  number = (try rest).trim_suffix(",")
  (_, cents) = number.cut('.')
  if name.ends_with(":") and number.to_float() is not none and cents?.size == 2 {
    (name, number)
  } else {
    none
  }
}

test "any sum in any tenancy is refused for a spare zero, just as for a fraction of a cent" (
  lease: farm_lease.Tenancy,
  pick: u16,
  more_zeros: u8,
  is_quoted: Bool,
) with scenarios {
  lines = json.pretty(json.encode(lease)).lines().map(line => Text(line))

  // One line is tried for each name that a sum has.
  var lines_by_name = Map<Text, List<Int>>()
  for i, line in lines {
    if sum_on(line) is some((name, _)) { lines_by_name.get_or_insert(name, []).push(i) }
  }

  expect not lines_by_name.is_empty()
  quote = if is_quoted { `"` } else { "" }
  zeros = "0".repeat(1 + more_zeros % 4)
  with_tool(() => {
    for _, found in lines_by_name {
      at = found[pick % found.size]
      (_, sum) = sum_on(lines[at]) else panic("it was found there")
      var typed = copy lines
      typed[at] = lines[at].replace(sum, "0.001")
      refused = run_command("", input: typed.join("\n"))
      expect refused.exit_code == 1 and refused.stderr.contains(too_many_places)

      typed[at] = lines[at].replace(sum, "{quote}{sum}{zeros}{quote}")
      expect run_command("", input: typed.join("\n")) == refused
    }
  })
}

test "an exponent, an area, a yield or a percentage may have spare zeros" with scenarios {
  (from, to) = each(
    ("24000", "24000.00"),
    ("24000", `"24000.00"`),
    ("24000", "2.4000e4"),
    ("24000", "24.000E3"),
    ("8.2", "8.200"),
    (`"hectares": 12`, `"hectares": 12.000000`),
    ("[100, 80,", "[100.000, 80.000,"),
  )

  with_tool(() => {
    expect run_command("", input: hill_farm_json([(from, to)]))
      == CommandResult { stdout: hill_farm_statement }
  })
}
