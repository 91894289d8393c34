// These tests run the real main on a simulated machine.
import server/scenarios { CommandResult, run_command, start_command }

const small = """
  \{"first_day": "2020-10-01", "last_day": "2030-09-30", "taken_back_on": "2026-04-01",
   "yearly_rent": 8000, "fields": [\{"name": "Top", "hectares": 10, "surrendered": 2.5}]}
  """

const hill_farm: Str = embed "../examples/hill-farm.json"
const hill_farm_statement: Str = embed "../examples/hill-farm.txt"

fn with_tool(scene: fn()) {
  scenarios.run(main, autostart: false, files: [("small.json", small)], scene)
}

fn refusal(message: Str) -> CommandResult {
  CommandResult { exit_code: 1, stderr: "farm-lease: {message}\n" }
}

test "a tenancy is read from a file or from standard input" with scenarios {
  with_tool(() => {
    printed = run_command("--json small.json")
    expect printed.exit_code == 0
    expect json.decode<settlement.Settlement>(printed.stdout).yearly_rent.after == 6000
    expect run_command("--json", input: small) == printed
  })
}

test "the example, which has every kind of item, gives its statement" with scenarios {
  with_tool(() => {
    expect run_command("", input: hill_farm) == CommandResult { stdout: hill_farm_statement }
  })
}

test "a mistake in the tenancy is named, and nothing is settled" with scenarios {
  with_tool(() => {
    expect run_command("", input: small.replace("2.5", "11"))
      == refusal(`field "Top": more is surrendered than the field's area`)
    expect run_command("", input: small.replace("2.5", "-1"))
      == refusal(`"fields[0].surrendered": can't be negative`)
    expect run_command("", input: small.replace("8000", "8000.001"))
      == refusal(`"yearly_rent": must have at most 2 digits after the point`)
    expect run_command("", input: small.replace("surrendered", "surendered"))
      == refusal(`"fields[0]": line 2: surendered isn't allowed here. Did you mean surrendered?`)
  })
}

test "a file that can't be read exits with 2" with scenarios {
  with_tool(() => {
    expect run_command("x")
      == CommandResult { exit_code: 2, stderr: "farm-lease: \"x\": no such file or folder\n" }
  })
}

test "a wrong option exits with 2, and nothing is settled" with scenarios {
  with_tool(() => {
    expect run_command("--xml small.json") is CommandResult { exit_code: 2, stdout: "", .. }
  })
}

test "output that's lost exits with 3" with scenarios {
  with_tool(() => {
    tool = start_command(each("", "--json"))
    tool.close_output()
    tool.type_text(small)
    tool.close_input()
    expect tool.wait_for_exit(1s) == 3
    expect tool.stderr().starts_with("farm-lease: the output is incomplete")
  })
}
