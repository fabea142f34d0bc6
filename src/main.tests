// These tests run the real main on a simulated machine.
import tasks
import server/scenarios { CommandResult, run_command, start_command }
import ./samples { example_json, library_booking }

const example_output: Str = embed "../examples/district.out"

fn with_tool(scene: fn()) {
  scenarios.run(main, autostart: false, files: [("district.json", example_text())], scene)
}

fn example_text() -> Text { example_json.utf8_lossy() }

fn run_example_with(before: Str, after: Str) -> CommandResult {
  run_command("", input: example_text().replace(before, after))
}

test "the example is read from a file or from standard input" with scenarios {
  with_tool(() => {
    expect run_command("district.json") == CommandResult { stdout: example_output }
    expect run_command("", input: example_text()) == CommandResult { stdout: example_output }
    expect run_command("-", input: example_text()) == CommandResult { stdout: example_output }
  })
}

test "a shift that passes midnight shows both dates" with scenarios {
  with_tool(() => {
    printed = run_example_with(`"19:00", "to": "21:00"`, `"22:00", "to": "02:00"`).stdout
    expect printed.contains("Tue 2027-01-12 21:45 to Wed 2027-01-13 02:45  call-in")
  })
}

test "an early start names its custodian" with scenarios {
  with_tool(() => {
    printed = run_example_with(`"18:00", "to": "20:00"`, `"05:30", "to": "07:00"`).stdout
    expect printed.contains("Tue 2027-01-12 05:15 to 06:00  Ana comes early")
  })
}

test "a plan with nothing in it says so" with scenarios {
  with_tool(() => {
    input = json.encode(District { ..samples.example(), bookings: [] })
    expect run_command("", input: input)
      == CommandResult { stdout: "No extra shifts are needed.\n\nThere are no bookings to bill.\n" }
  })
}

test "a name can't add a line to a bill" with scenarios {
  with_tool(() => {
    expect run_example_with("Troop 12", `Troop\n12`).stdout.contains("Bill for Troop�12: $180.00")
  })
}

test "a mistake in the district exits with 1, and a file that can't be read with 2" with scenarios {
  with_tool(() => {
    expect run_example_with(`"crowd": 12`, `"crowd": 0`) == CommandResult {
      exit_code: 1,
      stderr: "custodian-charges: \"bookings[0].crowd\": must be 1 to 1000000\n",
    }

    expect run_example_with(`"Gym":`, `"Pool":`) == CommandResult {
      exit_code: 1,
      stderr: "custodian-charges: bookings[1]: its building has no room named \"Gym\"\n",
    }

    expect run_command("x") == CommandResult {
      exit_code: 2,
      stderr: "custodian-charges: \"x\": no such file or folder\n",
    }

    expect run_command("--help").stdout.contains("usage")
  })
}

fn scouts_json(from: Str, to: Str) -> Text {
  scouts = samples.booking("Scouts", "Library", [16], "11:11", "22:22", 20)
  json.encode(samples.example_of([scouts])).replace("11:11", from).replace("22:22", to)
}

test "an hour with one digit is refused, in a booking or a regular shift" with scenarios {
  with_tool(() => {
    rule = "must be a time from 00:00 to 24:00, as HH:MM on the 24-hour clock"
    mistakes = [("9:00", "1:00", "from"), ("10:00", "2:00", "to"), ("9:00", "13:00", "from")]
    for (from, to, field) in mistakes {
      expect run_command("", input: scouts_json(from, to)) == CommandResult {
        exit_code: 1,
        stderr: "custodian-charges: \"bookings[0].{field}\": {rule}\n",
      }
    }

    refused = run_example_with(`"13:00", "to": "21:00"`, `"1:00", "to": "9:00"`)
    expect refused.exit_code == 1 and refused.stdout == ""
    expect refused.stderr.contains("term_shifts[1].from") and refused.stderr.contains(rule)
  })
}

test "a booking from 09:00 to 01:00 is overnight" with scenarios {
  with_tool(() => {
    for (to, total) in [("13:00", "$202.50"), ("01:00", "$742.50")] {
      printed = run_command("", input: scouts_json("09:00", to)).stdout
      expect printed.contains("Bill for Scouts: {total}\n")
    }
  })
}

test "a booking that's entered twice is refused, and no plan is printed" with scenarios {
  with_tool(() => {
    league = samples.booking("League", "Gym", [12], "18:00", "20:00", 60)
    message = "bookings[1]: its group already has that room on 2027-01-12, in bookings[0]"
    expect run_command("", input: json.encode(samples.example_of([league, league])))
      == CommandResult { exit_code: 1, stderr: "custodian-charges: {message}\n" }
  })
}

test "a custodian's overlapping shifts are refused only within a week of a booking" with scenarios {
  with_tool(() => {
    var given = samples.example_of([library_booking("Choir", ["2027-03-14"], "18:00", "20:00")])
    second_shift = samples.regular_shift("Ana", [:mon], "12:00", "20:00")
    samples.lincoln(edit given).vacation_shifts.push(second_shift)
    expect run_command("", input: json.encode(given)).stdout.contains("Bill for Choir: $135.00\n")

    given.bookings[0].dates = [samples.date("2027-03-15")]
    expect run_command("", input: json.encode(given)) == CommandResult {
      exit_code: 1,
      stderr: "custodian-charges: Ana has two shifts at once on 2027-03-22\n",
    }
  })
}

test "a mistake in the premiums or the longest call-in exits with 1, and prints no plan"
    with scenarios {
  with_tool(() => {
    mistakes = [
      `180, "max_call_in_minutes": 179`,
      `180, "max_call_in_minutes": 1441`,
      `0, "max_call_in_minutes": 59`,
      `180, "premiums": {"sun": -1}`,
      `180, "premiums": {"sun": 1000.01}`,
      `180, "premiums": {"sun": 1.005}`,
      `180, "premiums": {"sunday": 15}`,
    ]
    for mistake in mistakes {
      refused = run_example_with(": 180\n", ": {mistake}\n")
      expect refused.exit_code == 1 and refused.stdout == ""
      expect refused.stderr.starts_with(`custodian-charges: "overtime`)
    }
  })
}

// Changes one byte of the example, or truncates it there.
test "damaged input is refused or planned, and never crashes" (position: u16, new_byte: u8?) {
  var input = copy example_json
  index = Int(position) % input.size
  if new_byte is some(byte) { input[index] = byte } else { input.truncate(index) }
  _ = tasks.isolated(limits: tasks.Limits { cpu: :total(5s), memory: 1 << 28 }, () => {
    given = json.decode_strict<District>(input) catch _ { return 0 }
    plan = charges.plan(given) catch _ { return 0 }
    report.text(plan).size
  })
}

test "a reader that goes away ends the tool with 141" with scenarios {
  with_tool(() => {
    process = start_command("district.json")
    process.close_output()
    expect process.wait_for_exit(1m) == 141
  })
}

// The example, with bookings in February and March too.
fn three_months() -> District {
  var given = samples.example()
  given.bookings.push(library_booking("Troop 12", ["2027-02-06"], "10:00", "11:30"))
  given.bookings.push(library_booking("Choir", ["2027-02-09", "2027-03-02"], "18:00", "20:00"))
  given
}

fn run_month(month: Str, given: District) -> CommandResult {
  run_command("--month {month}", input: json.encode(given))
}

test "with no month, the report has every month's shifts and bills" with scenarios {
  with_tool(() => {
    lines = run_command("", input: json.encode(three_months())).stdout.lines().map(line => "{line}")
    expect lines.count(line => line.starts_with("Lincoln")) == 5
    expect lines[6].starts_with("Total") and lines[6].ends_with(" $702.00")
    expect lines.filter(line => line.starts_with("Bill for")) == [
      "Bill for Basketball League: $387.00",
      "Bill for Chess Club: $0.00",
      "Bill for Choir: $0.00",
      "Bill for Troop 12: $315.00",
    ]
  })
}

test "a month may come before or after the file, or with standard input" with scenarios {
  with_tool(() => {
    input = json.encode(three_months())
    scenarios.write_file("term.json", input)
    january = CommandResult { stdout: example_output }
    expect run_command("--month 2027-01 term.json") == january
    expect run_command("term.json --month 2027-01") == january
    expect run_command("--month 2027-01", input: input) == january
    expect run_command("- --month 2027-01", input: input) == january
  })
}

test "a month's report has its own shifts, and a bill for each group that came" with scenarios {
  with_tool(() => {
    february = """
      Extra shifts  When                           Who      Paid for     Cost
      Lincoln       Sat 2027-02-06 09:45 to 11:45  call-in      3:00  $135.00
      Total                                                           $135.00

      Bill for Choir: $0.00

      Bill for Troop 12: $135.00
        Lincoln  Sat 2027-02-06 09:45 to 11:45  call-in  $135.00

      """
    expect run_month("2027-02", three_months()) == CommandResult { stdout: february }
  })
}

test "a month with no extra shifts, or with nothing to bill, says so" with scenarios {
  with_tool(() => {
    expect run_month("2027-03", three_months())
      == CommandResult { stdout: "No extra shifts are needed.\n\nBill for Choir: $0.00\n" }
    for month in ["2028-01", "0001-01", "9999-12"] {
      expect run_month(month, three_months()) == CommandResult {
        stdout: "No extra shifts are needed.\n\nThere are no bookings to bill.\n",
      }
    }
  })
}

test "each month shows its own premiums" with scenarios {
  with_tool(() => {
    var given = three_months()
    given.overtime.premiums.sun = 15.00
    given.bookings.push(library_booking("Runners", ["2027-01-31", "2027-02-07"], "19:00", "20:00"))
    for (month, day, total) in [("2027-01", "31", "$747.00"), ("2027-02", "07", "$315.00")] {
      printed = run_month(month, given).stdout
      bill = """
        Bill for Runners: $180.00 (premium $45.00)
          Lincoln  Sun {month}-{day} 18:45 to 20:15  call-in  $180.00 (premium $45.00)


        """
      expect printed.contains(bill)
      expect printed.lines().any(line => {
        line.starts_with("Total") and line.ends_with(" {total} (premium $45.00)")
      })
    }
  })
}

test "a month that isn't YYYY-MM from 0001-01 exits with 2, and prints no report" with scenarios {
  with_tool(() => {
    wrong = [
      "2027-13", "2027-00", "2027-1", "2027-01-16", "0000-01", "January", "+027-01", "10000-01", "",
    ]
    for month in wrong {
      refused = run_month(month, three_months())
      expect refused.exit_code == 2 and refused.stdout == ""
      expect refused.stderr.starts_with("custodian-charges: --month")
    }
  })
}

test "a second month is refused, so that the first isn't left unbilled" with scenarios {
  with_tool(() => {
    refused = run_command("--month 2027-01 --month 2027-02 district.json")
    expect refused.exit_code == 2 and refused.stdout == ""
    expect refused.stderr.contains("--month was given twice")
  })
}

test "a mistake in another month is refused too" with scenarios {
  with_tool(() => {
    var given = three_months()
    given.bookings[5].room = "Pool"
    expect run_month("2027-01", given) == CommandResult {
      exit_code: 1,
      stderr: "custodian-charges: bookings[5]: its building has no room named \"Pool\"\n",
    }
  })
}
