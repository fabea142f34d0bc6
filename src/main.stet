// custodian-charges [--month YYYY-MM] [FILE]
//
// Reads a district from the named file, or from standard input, and prints its plan, or one month
// of it.
import cli
import io
import json
import system
import ./charges
import ./district { District }
import ./months { BillingMonth }
import ./report

// Plans the extra custodian shifts that a district's bookings need, and bills the groups.
data Options {
  file: cli.FileOrDash?,  // the district, as JSON (standard input if there's none)
  month: BillingMonth?,   // report only this month's extra shifts and bills
}

Options is cli.Cli { file as "FILE", month as "--month YYYY-MM" }

// Prints the message on standard error, with any control characters escaped, and returns the code.
fn report_error(exit_code: u8, message: Str) -> u8 {
  io.report(exit_code, "custodian-charges: {system.unquoted_line(message)}")
}

fn main() -> u8 {
  options = cli.read<Options>("custodian-charges", reject_repeats: true) catch e {
    return cli.report(e)
  }

  input = io.reader_or_stdin(options.file?.path()).read_all() catch e {
    return report_error(2, "{e}")
  }

  given = json.decode_strict<District>(input) catch e { return report_error(1, "{e}") }
  plan = match options.month {
    some(month) => charges.plan_month(given, month)
    none => charges.plan(given)
  } catch e {
    return report_error(1, "{e}")
  }

  output = report.text(plan)
  io.with_stdout(add => add(output)) catch e {
    return report_error(3, "the output is incomplete: {e.text()}")
  }

  0
}
