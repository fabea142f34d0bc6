// These tests run the real main on a simulated machine.
import tasks
import server/scenarios { CommandResult, run_command, start_command }
import ./samples { example_json }

const example_output: Str = embed "../examples/district.out"

fn with_tool(scene: fn()) {
  scenarios.run(main, autostart: false, files: [("district.json", example_text())], scene)
}

fn example_text() -> Text { example_json.utf8_lossy() }

fn run_example_with(before: Str, after: Str) -> CommandResult {
  run_command("", input: example_text().replace(before, after))
}

test "the example is read from a file or from standard input" with scenarios {
  with_tool(() => {
    expect run_command("district.json") == CommandResult { stdout: example_output }
    expect run_command("", input: example_text()) == CommandResult { stdout: example_output }
    expect run_command("-", input: example_text()) == CommandResult { stdout: example_output }
  })
}

test "a shift that passes midnight shows both dates" with scenarios {
  with_tool(() => {
    printed = run_example_with(`"19:00", "to": "21:00"`, `"22:00", "to": "02:00"`).stdout
    expect printed.contains("Tue 2027-01-12 21:45 to Wed 2027-01-13 02:45  call-in")
  })
}

test "an early start names its custodian" with scenarios {
  with_tool(() => {
    printed = run_example_with(`"18:00", "to": "20:00"`, `"05:30", "to": "07:00"`).stdout
    expect printed.contains("Tue 2027-01-12 05:15 to 06:00  Ana comes early")
  })
}

test "a plan with nothing in it says so" with scenarios {
  with_tool(() => {
    input = json.encode(District { ..samples.example(), bookings: [] })
    expect run_command("", input: input)
      == CommandResult { stdout: "No extra shifts are needed.\n\nThere are no bookings to bill.\n" }
  })
}

test "a name can't add a line to a bill" with scenarios {
  with_tool(() => {
    expect run_example_with("Troop 12", `Troop\n12`).stdout.contains("Bill for Troop�12: $180.00")
  })
}

test "a mistake in the district exits with 1, and a file that can't be read with 2" with scenarios {
  with_tool(() => {
    expect run_example_with(`"crowd": 12`, `"crowd": 0`) == CommandResult {
      exit_code: 1,
      stderr: "custodian-charges: \"bookings[0].crowd\": must be 1 to 1000000\n",
    }

    expect run_example_with(`"Gym":`, `"Pool":`) == CommandResult {
      exit_code: 1,
      stderr: "custodian-charges: bookings[1]: its building has no room named \"Gym\"\n",
    }

    expect run_command("x") == CommandResult {
      exit_code: 2,
      stderr: "custodian-charges: \"x\": no such file or folder\n",
    }

    expect run_command("--help").stdout.contains("usage")
  })
}

test "a booking that's entered twice is refused, and no plan is printed" with scenarios {
  with_tool(() => {
    league = samples.booking("League", "Gym", [12], "18:00", "20:00", 60)
    message = "bookings[1]: its group already has that room on 2027-01-12, in bookings[0]"
    expect run_command("", input: json.encode(samples.example_of([league, league])))
      == CommandResult { exit_code: 1, stderr: "custodian-charges: {message}\n" }
  })
}

test "a mistake in the premiums or the longest call-in exits with 1, and prints no plan"
    with scenarios {
  with_tool(() => {
    mistakes = [
      `180, "max_call_in_minutes": 179`,
      `180, "max_call_in_minutes": 1441`,
      `0, "max_call_in_minutes": 59`,
      `180, "premiums": {"sun": -1}`,
      `180, "premiums": {"sun": 1000.01}`,
      `180, "premiums": {"sun": 1.005}`,
      `180, "premiums": {"sunday": 15}`,
    ]
    for mistake in mistakes {
      refused = run_example_with(": 180\n", ": {mistake}\n")
      expect refused.exit_code == 1 and refused.stdout == ""
      expect refused.stderr.starts_with(`custodian-charges: "overtime`)
    }
  })
}

// Changes one byte of the example, or truncates it there.
test "damaged input is refused or planned, and never crashes" (position: u16, new_byte: u8?) {
  var input = copy example_json
  index = Int(position) % input.size
  if new_byte is some(byte) { input[index] = byte } else { input.truncate(index) }
  _ = tasks.isolated(limits: tasks.Limits { cpu: :total(5s), memory: 1 << 28 }, () => {
    given = json.decode_strict<District>(input) catch _ { return 0 }
    plan = charges.plan(given) catch _ { return 0 }
    report.text(plan).size
  })
}

test "a reader that goes away ends the tool with 141" with scenarios {
  with_tool(() => {
    process = start_command("district.json")
    process.close_output()
    expect process.wait_for_exit(1m) == 141
  })
}
