// Writes a plan out for people to read.
import unicode
import zone { Zone }
import ./billing { Bill }
import ./charges { Plan }
import ./clocks
import ./money { Usd }
import ./overtime { Kind }
import ./spans { Span }

pub fn text(plan: Plan) -> Text { "{shifts_table(plan)}\n{bills_table(plan)}" }

fn shifts_table(plan: Plan) -> Text {
  extras = plan.extra_shifts()
  if extras.is_empty() { return "No extra shifts are needed.\n" }

  var rows: List<List<Text>> = [["Extra shifts", "When", "Who", "Paid for", "Cost"]]
  for extra in extras {
    rows.push([
      extra.building,
      when(extra.shift.span, plan.time_zone),
      who(extra.shift.kind),
      "{extra.paid_minutes / 60}:{(extra.paid_minutes % 60).zero_pad(2)}",
      money(extra.cost),
    ])
  }

  rows.push(["Total", "", "", "", money(plan.cost())])
  var premiums: List<Usd> = [0]
  premiums += extras.map(extra => extra.premium)
  premiums.push(plan.premium())
  with_premiums(unicode.format_table(rows, [:left, :left, :left, :right, :right]), premiums)
}

fn bills_table(plan: Plan) -> Text {
  if plan.bills.is_empty() { return "There are no bookings to bill.\n" }
  plan.bills.map(bill => bill_table(bill, plan.time_zone)).join("\n")
}

fn bill_table(bill: Bill, time_zone: Zone) -> Text {
  heading = unicode.format_table([["Bill for {bill.group}: {money(bill.total)}"]], [])
  rows: List<List<Text>> = bill.lines.map(line => [
    "  {line.building}",
    when(line.shift.span, time_zone),
    who(line.shift.kind),
    money(line.amount),
  ])
  with_premiums(
    heading + unicode.format_table(rows, [:left, :left, :left, :right]),
    [bill.premium] + bill.lines.map(line => line.premium),
  )
}

// Ends each line with its premium, unless that's zero. It isn't a column of the table, since it
// follows its amount after one space, as it does in a bill's heading.
fn with_premiums(lines: Str, premiums: [Usd]) -> Text {
  var noted = ""
  for i, line in lines.lines() {
    noted.add(line)
    if premiums[i] > 0 { noted.add(" (premium {money(premiums[i])})") }
    noted.push('\n')
  }

  noted
}

// The end has a date of its own only if that's different.
fn when(span: Span, time_zone: Zone) -> Text {
  (start, end) = (clocks.moment(span.start), clocks.moment(span.end))
  is_one_day = time_zone.to_local(start).date == time_zone.to_local(end).date
  start_date = time_zone.format("%a %F ", start)
  end_date = if is_one_day { "" } else { time_zone.format("%a %F ", end) }
  "{start_date}{clock(start, time_zone)} to {end_date}{clock(end, time_zone)}"
}

// A time that the clocks show twice says which one it is, as in "01:15 CST".
fn clock(moment: Moment, time_zone: Zone) -> Text {
  is_shown_twice = time_zone.to_moment(time_zone.to_local(moment)) is :ambiguous(_, _)
  time_zone.format(if is_shown_twice { "%H:%M %Z" } else { "%H:%M" }, moment)
}

fn who(kind: Kind) -> Text {
  match kind {
    :come_early(custodian) => "{custodian} comes early"
    :stay_late(custodian) => "{custodian} stays late"
    :call_in => "call-in"
  }
}

fn money(amount: Usd) -> Text { "${amount.text().with_commas()}" }
