// Plans a district, and describes the result in short texts that a test can compare.
import ./charges
import ./clocks
import ./district { District }
import ./overtime { Shift }
import ./samples

// The message that the district is refused with, or "planned".
pub fn answer(given: District) -> Text {
  _ = charges.plan(given) catch e { return "{e}" }
  "planned"
}

// Each bill's group and total.
pub fn totals(given: District) -> List<Text> {
  charges.plan(given).bills.map(bill => "{bill.group} {bill.total}")
}

// Each bill's group, total and premium, for the whole district or for one month.
pub fn owed(given: District, month: Str? = none) -> List<Text> {
  plan = match month {
    some(text) => charges.plan_month(given, samples.month(text))
    none => charges.plan(given)
  }

  plan.bills.map(bill => "{bill.group} {bill.total} {bill.premium}")
}

// Who works each extra shift, and when.
pub fn shifts(given: District) -> List<Text> {
  plan = charges.plan(given)
  plan.extra_shifts().map(extra => {
    ends = [extra.shift.span.start, extra.shift.span.end]
    times = ends.map(minute => plan.time_zone.format("%H:%M", clocks.moment(minute)))
    "{extra.shift.kind.custodian() else "call-in"} {times.join("-")}"
  })
}

// Each extra shift's times, paid minutes, cost and premium.
pub fn costs(given: District) -> List<Text> {
  times = shifts(given)
  extras = charges.plan(given).extra_shifts()
  List.filled_by(extras.size, i => {
    "{times[i]} {extras[i].paid_minutes} {extras[i].cost} {extras[i].premium}"
  })
}

// All that's in each bill and its lines, and then each shift's shares in their order. Names are
// written as they are, with nothing escaped.
pub fn accounts(given: District) -> List<Text> {
  plan = charges.plan(given)
  var rows = List<Text>()
  for bill in plan.bills {
    rows.push("{bill.group} {bill.total} {bill.premium}")
    rows += bill.lines.map(line => {
      "{line.group} {line.building} {in_full(line.shift)} {line.amount} {line.premium}"
    })
  }

  rows + plan.extra_shifts().map(extra => {
    extra.shares.map(share => "{share.group} {share.amount} {share.premium}").join(", ")
  })
}

fn in_full(shift: Shift) -> Text {
  match shift.kind {
    :come_early(custodian) => "{custodian} early {shift.span}"
    :stay_late(custodian) => "{custodian} late {shift.span}"
    :call_in => "call-in {shift.span}"
  }
}
