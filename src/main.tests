// These tests run the real main on a simulated machine.
import server/scenarios { CommandResult, run_command, start_command }
import ./examples { changed, hill_farm, hill_farm_json, hill_farm_statement, house_farm_json }

const small = """
  \{"first_day": "2020-10-01", "last_day": "2030-09-30", "taken_back_on": "2026-04-01",
   "yearly_rent": 8000, "fields": [\{"name": "Top", "hectares": 10, "surrendered": 2.5}]}
  """

const hill_farm_settled: Str = embed "../examples/hill-farm-settled.json"
const house_farm_statement: Str = embed "../examples/house-farm.txt"
const house_farm_settled: Str = embed "../examples/house-farm-settled.json"

pub fn with_tool(scene: fn()) {
  scenarios.run(main, autostart: false, files: [("small.json", small)], scene)
}

// Expects the command to refuse this JSON in these words, and to print nothing else.
pub fn expect_refused(tenancy_json: Str, message: Str) {
  expect run_command("", input: tenancy_json)
    == CommandResult { exit_code: 1, stderr: "farm-lease: {message}\n" }
}

test "a tenancy is read from a file or from standard input" with scenarios {
  with_tool(() => {
    printed = run_command("--json small.json")
    expect printed.exit_code == 0
    expect json.decode<farm_lease.Settlement>(printed.stdout).yearly_rent.after == 6000
    expect run_command("--json", input: small) == printed
  })
}

test "the example, which has every kind of item, gives its statement" with scenarios {
  with_tool(() => {
    expect run_command("", input: hill_farm_json()) == CommandResult { stdout: hill_farm_statement }
  })
}

test "the example gives its JSON, which reads back as the library's settlement" with scenarios {
  with_tool(() => {
    expect run_command("--json", input: hill_farm_json())
      == CommandResult { stdout: hill_farm_settled }
  })

  expect json.decode_strict<farm_lease.Settlement>(hill_farm_settled)
    == farm_lease.settle(hill_farm())
}

test "the example with a fixed rent and rates gives its statement and its JSON" with scenarios {
  with_tool(() => {
    expect run_command("", input: house_farm_json())
      == CommandResult { stdout: house_farm_statement }
    expect run_command("--json", input: house_farm_json())
      == CommandResult { stdout: house_farm_settled }
  })

  expect json.decode_strict<farm_lease.Settlement>(house_farm_settled)
    == farm_lease.settle(json.decode_strict<Tenancy>(house_farm_json()))
}

test "a mistake in the tenancy is named, and nothing is settled" with scenarios {
  with_tool(() => {
    expect_refused(
      changed(small, [("2.5", "11")]),
      `field "Top": more is surrendered than the field's area`,
    )
    expect_refused(changed(small, [("2.5", "-1")]), `"fields[0].surrendered": can't be negative`)
    expect_refused(
      changed(small, [("8000", "8000.001")]),
      `"yearly_rent": must have at most 2 digits after the point`,
    )
    expect_refused(
      changed(small, [("surrendered", "surendered")]),
      `"fields[0]": line 2: surendered isn't allowed here. Did you mean surrendered?`,
    )
  })
}

test "each problem is put in the agent's words" with scenarios {
  with_tool(() => {
    expect_refused(
      hill_farm_json([("2026-04-01", "2031-04-01")]),
      "taken_back_on must be from first_day to last_day",
    )
    expect_refused(
      hill_farm_json([("2026-09-30", "2031-09-30")]),
      "rent is prepaid for days that are outside the lease",
    )
    expect_refused(
      hill_farm_json([("Home Field", "long acre")]),
      `field "long acre": another field has the same name`,
    )
    expect_refused(
      hill_farm_json([(`"hectares": 20`, `"hectares": 0`)]),
      `field "Home Field": it has no area`,
    )
    expect_refused(
      hill_farm_json([("2025-06-10", "2026-06-10")]),
      `field "Brook Meadow": the harvest of 2026-06-10 is after taken_back_on`,
    )
    expect_refused(
      hill_farm_json([("2026-08-15", "2025-08-15")]),
      `field "Long Acre": the standing crop is due on 2025-08-15, which is before taken_back_on`,
    )
    expect_refused(
      hill_farm_json([("2024-10-02", "2026-10-02")]),
      `field "Brook Meadow": the treatment of 2026-10-02 is after taken_back_on`,
    )
    expect_refused(
      hill_farm_json([(`"lime":`, `"marl":`)]),
      `field "Long Acre": there's no table for "lime"`,
    )
    expect_refused(
      hill_farm_json([("No third cereal in a row", "CLOVER IN 2025")]),
      `promise "Clover in 2025": another promise has the same name`,
    )
    expect_refused(
      hill_farm_json([(`["Brook Meadow"]`, `["Brook"]`)]),
      `promise "Clover in 2025": there's no field named "Brook"`,
    )
    expect_refused(
      hill_farm_json([(`"year": 2025`, `"year": 2031`)]),
      `promise "Clover in 2025": its year is outside the lease`,
    )
    expect_refused(
      hill_farm_json([(": 75", ": 90000000000000000")]),
      "an amount or an area is too large to work with",
    )
    expect_refused(
      changed(small, [("2.5", "0")]),
      "no land is surrendered, so there's nothing to settle",
    )
  })
}

test "a value that breaks its own rule is refused" with scenarios {
  with_tool(() => {
    crop = "fields[0].standing_crop"
    expect_refused(
      hill_farm_json([("1800", "-1800")]),
      `"fields[0].treatments[0].cost": can't be negative`,
    )
    expect_refused(
      hill_farm_json([("8.2", "-8.2")]),
      "\"{crop}.tonnes_per_hectare\": can't be negative",
    )
    expect_refused(
      hill_farm_json([("8.2", "8.2001")]),
      "\"{crop}.tonnes_per_hectare\": must have at most 3 digits after the point",
    )
    expect_refused(
      hill_farm_json([("3.5", "3.50001")]),
      `"fields[1].surrendered": must have at most 4 digits after the point`,
    )
    expect_refused(hill_farm_json([(`["clover"]`, "[]")]), `"promises[1].crops": can't be empty`)
    expect_refused(
      hill_farm_json([(`["wheat", "barley", "oats", "clover"]`, "[]")]),
      `"crops": can't be empty`,
    )
    expect_refused(hill_farm_json([("Home Field", " ")]), `"fields[2].name": can't be blank`)
  })
}

test "a field's rent or standing crop may be null" with scenarios {
  nulls = `"Home Field", "fixed_rent": null, "rent_per_hectare": null, "standing_crop": null`
  with_tool(() => {
    expect run_command("", input: hill_farm_json([(`"Home Field"`, nulls)]))
      == CommandResult { stdout: hill_farm_statement }
  })
}

test "an unknown used_up_by is refused, with the choices" with scenarios {
  with_tool(() => {
    choices = "harvest, harvest_or_standing_crop, year or harvest_or_year"
    expect_refused(
      hill_farm_json([(`"year",`, `"month",`)]),
      "\"tables.*.used_up_by, line 17\": must be {choices}",
    )
  })
}

test "a file that can't be read exits with 2" with scenarios {
  with_tool(() => {
    expect run_command("x")
      == CommandResult { exit_code: 2, stderr: "farm-lease: \"x\": no such file or folder\n" }
  })
}

test "a wrong option exits with 2, and nothing is settled" with scenarios {
  with_tool(() => {
    expect run_command("--xml small.json") is CommandResult { exit_code: 2, stdout: "", .. }
  })
}

test "output that's lost exits with 3" with scenarios {
  with_tool(() => {
    tool = start_command(each("", "--json"))
    tool.close_output()
    tool.type_text(small)
    tool.close_input()
    expect tool.wait_for_exit(1s) == 3
    expect tool.stderr().starts_with("farm-lease: the output is incomplete")
  })
}
