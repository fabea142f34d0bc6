import random
import time { Date }
import ./calendar { between, first_date, midnight }
import ./charges
import ./district { Booking, BookingDate, District, SchoolTerm }
import ./drawing { each_district, pick, random_parts }
import ./samples { contract_of, example_of, library_booking }
import ./summaries { owed }

test "a month's last evening and first morning go by the district's clocks" {
  given = District {
    ..example_of([
      library_booking("Choir", ["2027-07-31"], "22:00", "23:00"),
      library_booking("Runners", ["2027-08-01"], "05:00", "06:00"),
    ]),
    time_zone: each("America/Chicago", "Pacific/Auckland", "Asia/Kathmandu"),
  }

  expect owed(given, "2027-07") == ["Choir 135.00 0.00"]
  expect owed(given, "2027-08") == ["Runners 135.00 0.00"]
  expect owed(given, "2028-07").is_empty()
}

test "a shift that runs on into the next month is billed in full in the one where it starts" {
  given = contract_of([
    library_booking("Dance", ["2027-07-31"], "19:15", "23:45"),
    library_booking("Scouts", ["2027-08-01"], "00:15", "01:45"),
  ])
  expect owed(given, "2027-07") == ["Dance 225.00 0.00", "Scouts 120.00 30.00"]
  expect owed(given, "2027-08") == ["Scouts 0.00 0.00"]
}

test "a call-in that lasts for 40 days is all billed in its first month" {
  shelter = Booking {
    ..samples.booking("Shelter", "Gym", [], "00:00", "24:00", 20),
    dates: List.filled_by(40, days => BookingDate(later(samples.date("2027-06-28"), days))),
  }

  var given = example_of([shelter])
  samples.lincoln(edit given).vacation_shifts = []
  june = charges.plan_month(given, samples.month("2027-06")).extra_shifts()
  expect june.size == 1 and june[0].shift.kind is :call_in and june[0].paid_minutes == 961 * 60
  expect owed(given, "2027-06") == ["Shelter 43245.00 0.00"]

  month = each("2027-07", "2027-08")
  expect charges.plan_month(given, samples.month(month)).extra_shifts().is_empty()
  expect owed(given, month) == ["Shelter 0.00 0.00"]
}

test "each call-in of a relay is billed in its own month" {
  given = contract_of([library_booking("Camp", ["2022-12-31"], "16:15", "07:45")])
  expect owed(given, "2022-12") == ["Camp 360.00 0.00"]
  expect owed(given, "2023-01") == ["Camp 480.00 120.00"]
}

test "opening up before midnight is billed in the month before the booking" {
  given = example_of([library_booking("Runners", ["2027-08-01"], "00:00", "01:00")])
  expect owed(given, "2027-07") == ["Runners 135.00 0.00"]
  expect owed(given, "2027-08") == ["Runners 0.00 0.00"]
}

test "a minimum period that's placed in the month before doesn't move its call-in" {
  given = contract_of([library_booking("Runners", ["2027-08-01"], "00:15", "00:45")])
  expect owed(given, "2027-07").is_empty()
  expect owed(given, "2027-08") == ["Runners 150.00 15.00"]
}

test "cleaning after midnight doesn't put a booking in the next month" {
  given = example_of([library_booking("Choir", ["2027-07-31"], "23:00", "24:00")])
  expect owed(given, "2027-07") == ["Choir 135.00 0.00"]
  expect owed(given, "2027-08").is_empty()
}

test "a booking that passes the month's end has the same bills as one that's written in two" {
  whole: List<Booking> = [library_booking("Choir", ["2027-07-31"], "23:00", "00:01")]
  parts: List<Booking> = [
    library_booking("Choir", ["2027-07-31"], "23:00", "24:00"),
    library_booking("Choir", ["2027-08-01"], "00:00", "00:01"),
  ]
  given = example_of(each(whole, parts))
  expect owed(given, "2027-07") == ["Choir 135.00 0.00"]
  expect owed(given, "2027-08") == ["Choir 0.00 0.00"]
}

// The clocks go back from midnight, go back to midnight, and skip midnight.
test "a month may end as the clocks change" {
  (zone_name, last, first, choir, runners) = each(
    ("Africa/Cairo", "2024-10-31", "2024-11-01", "78.75", "101.25"),
    ("America/Havana", "2020-10-31", "2020-11-01", "33.75", "146.25"),
    ("America/Asuncion", "2023-09-30", "2023-10-01", "50.63", "84.37"),
  )
  var given = example_of([
    library_booking("Choir", [last], "23:30", "24:00"),
    library_booking("Runners", [first], "00:00", "02:00"),
  ])
  given.time_zone = zone_name
  expect owed(given, last[..7]) == ["Choir {choir} 0.00", "Runners {runners} 0.00"]
  expect owed(given, first[..7]) == ["Runners 0.00 0.00"]
}

test "a group's name is spelled the same in every month" {
  given = example_of([
    library_booking("Choir", ["2027-01-12"], "18:00", "20:00"),
    library_booking(" CHOIR", ["2027-02-09"], "18:00", "20:00"),
  ])
  expect owed(given, each("2027-01", "2027-02")) == ["Choir 0.00 0.00"]
}

test "the first and last months can be asked for" {
  given = example_of([
    library_booking("Choir", ["0001-01-01"], "18:00", "19:00"),
    library_booking("Runners", ["9998-12-31"], "23:30", "00:30"),
  ])
  expect owed(given, "0001-01") == ["Choir 135.00 0.00"]
  expect owed(given, "9998-12") == ["Runners 135.00 0.00"]
  expect owed(given, "9999-01") == ["Runners 0.00 0.00"]
  expect owed(given, "9999-12").is_empty()
}

// Moves a district by whole weeks, so that one of its nights is the end of a month. Its times are
// read on clocks that are `hours_ahead` of UTC.
fn moved(take given: District, days: Int, hours_ahead: Int) -> District {
  given.time_zone = if hours_ahead < 0 { "Etc/GMT+{-hours_ahead}" } else { "Etc/GMT-{hours_ahead}" }
  given.school_terms = given.school_terms.map(term => SchoolTerm {
    from: later(term.from, days),
    to: later(term.to, days),
  })

  given.holidays = given.holidays.map(date => later(date, days))
  for edit booking in given.bookings { booking.dates = [later(booking.dates[0], days)] }
  given
}

fn later(date: Date, days: Int) -> Date { date.plus_days(days) else panic("that's a date") }

test "each month has its own shifts and groups, and the months add up to the plan" (seed: u32) {
  var rng = random.new(seed ^ 2)

  // These are a Saturday, a Sunday and a Monday.
  first = pick(edit rng, [
    samples.date("2028-01-01"),
    samples.date("2027-08-01"),
    samples.date("2027-03-01"),
  ])
  hours_ahead = rng.below(27) - 12
  given = moved(each_district(seed), time.days_between(first_date, first) / 7 * 7, hours_ahead)
  whole = charges.plan(given)
  (before, after) = (BillingMonth(later(first, -1).year_month()), BillingMonth(first.year_month()))
  (old_month, new_month) = (charges.plan_month(given, before), charges.plan_month(given, after))

  turn = midnight(first) - hours_ahead * 60
  expect old_month.extra_shifts()
    == whole.extra_shifts().filter(extra => extra.shift.span.start < turn)
  expect new_month.extra_shifts()
    == whole.extra_shifts().filter(extra => extra.shift.span.start >= turn)
  check_month_bills(
    old_month,
    given.bookings.filter(one => between(one.dates[0], one.from, one.to).start < midnight(first)),
  )
  check_month_bills(
    new_month,
    given.bookings.filter(one => between(one.dates[0], one.from, one.to).end > midnight(first)),
  )

  for bill in whole.bills {
    monthly = (old_month.bills + new_month.bills).filter(one => one.group == bill.group)
    expect monthly.sum(one => one.total) == bill.total
    expect monthly.sum(one => one.premium) == bill.premium
  }

  divided = District {
    ..given,
    bookings: given.bookings.flat_map(booking => random_parts(edit rng, booking)),
  }

  expect charges.plan_month(divided, before).bills == old_month.bills
  expect charges.plan_month(divided, after).bills == new_month.bills
}

fn check_month_bills(month: charges.Plan, bookings: [Booking]) {
  shares = month.extra_shifts().flat_map(extra => extra.shares)
  groups = bookings.map(booking => "{booking.group}") + shares.map(share => share.group)
  expect month.bills.map(bill => bill.group) == Set.of(groups).keys().sorted()
  for bill in month.bills {
    expect bill.lines.map(line => line.amount)
      == shares.filter(share => share.group == bill.group).map(share => share.amount)
  }
}
