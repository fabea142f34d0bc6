import ./charges
import ./district { Booking, District }
import ./samples { contract_of, example_of, library_booking }
import ./summaries { owed }

test "a month's last evening and first morning go by the district's clocks" {
  given = District {
    ..example_of([
      library_booking("Choir", ["2027-07-31"], "22:00", "23:00"),
      library_booking("Runners", ["2027-08-01"], "05:00", "06:00"),
    ]),
    time_zone: each("America/Chicago", "Pacific/Auckland", "Asia/Kathmandu"),
  }

  expect owed(given, "2027-07") == ["Choir 135.00 0.00"]
  expect owed(given, "2027-08") == ["Runners 135.00 0.00"]
  expect owed(given, "2028-07").is_empty()
}

test "a shift that runs on into the next month is billed in full in the one where it starts" {
  given = contract_of([
    library_booking("Dance", ["2027-07-31"], "19:15", "23:45"),
    library_booking("Scouts", ["2027-08-01"], "00:15", "01:45"),
  ])
  expect owed(given, "2027-07") == ["Dance 225.00 0.00", "Scouts 120.00 30.00"]
  expect owed(given, "2027-08") == ["Scouts 0.00 0.00"]
}

test "a call-in that lasts for 40 days is all billed in its first month" {
  first = samples.date("2027-06-28")
  shelter = Booking {
    ..samples.booking("Shelter", "Gym", [], "00:00", "24:00", 20),
    dates: List.filled_by(40, days => {
      district.BookingDate(first.plus_days(days) else panic("that's a date"))
    }),
  }

  var given = example_of([shelter])
  samples.lincoln(edit given).vacation_shifts = []
  june = charges.plan_month(given, samples.month("2027-06")).extra_shifts()
  expect june.size == 1 and june[0].shift.kind is :call_in and june[0].paid_minutes == 961 * 60
  expect owed(given, "2027-06") == ["Shelter 43245.00 0.00"]

  later = each("2027-07", "2027-08")
  expect charges.plan_month(given, samples.month(later)).extra_shifts().is_empty()
  expect owed(given, later) == ["Shelter 0.00 0.00"]
}

test "each call-in of a relay is billed in its own month" {
  given = contract_of([library_booking("Camp", ["2022-12-31"], "16:15", "07:45")])
  expect owed(given, "2022-12") == ["Camp 360.00 0.00"]
  expect owed(given, "2023-01") == ["Camp 480.00 120.00"]
}

test "opening up before midnight is billed in the month before the booking" {
  given = example_of([library_booking("Runners", ["2027-08-01"], "00:00", "01:00")])
  expect owed(given, "2027-07") == ["Runners 135.00 0.00"]
  expect owed(given, "2027-08") == ["Runners 0.00 0.00"]
}

test "a minimum period that's placed in the month before doesn't move its call-in" {
  given = contract_of([library_booking("Runners", ["2027-08-01"], "00:15", "00:45")])
  expect owed(given, "2027-07").is_empty()
  expect owed(given, "2027-08") == ["Runners 150.00 15.00"]
}

test "cleaning after midnight doesn't put a booking in the next month" {
  given = example_of([library_booking("Choir", ["2027-07-31"], "23:00", "24:00")])
  expect owed(given, "2027-07") == ["Choir 135.00 0.00"]
  expect owed(given, "2027-08").is_empty()
}

test "a booking that passes the month's end has the same bills as one that's written in two" {
  whole: List<Booking> = [library_booking("Choir", ["2027-07-31"], "23:00", "00:01")]
  parts: List<Booking> = [
    library_booking("Choir", ["2027-07-31"], "23:00", "24:00"),
    library_booking("Choir", ["2027-08-01"], "00:00", "00:01"),
  ]
  given = example_of(each(whole, parts))
  expect owed(given, "2027-07") == ["Choir 135.00 0.00"]
  expect owed(given, "2027-08") == ["Choir 0.00 0.00"]
}

// The clocks go back from midnight, go back to midnight, and skip midnight.
test "a month may end as the clocks change" {
  (zone_name, last, first, choir, runners) = each(
    ("Africa/Cairo", "2024-10-31", "2024-11-01", "78.75", "101.25"),
    ("America/Havana", "2020-10-31", "2020-11-01", "33.75", "146.25"),
    ("America/Asuncion", "2023-09-30", "2023-10-01", "50.63", "84.37"),
  )
  var given = example_of([
    library_booking("Choir", [last], "23:30", "24:00"),
    library_booking("Runners", [first], "00:00", "02:00"),
  ])
  given.time_zone = zone_name
  expect owed(given, last[..7]) == ["Choir {choir} 0.00", "Runners {runners} 0.00"]
  expect owed(given, first[..7]) == ["Runners 0.00 0.00"]
}

test "a group's name is spelled the same in every month" {
  given = example_of([
    library_booking("Choir", ["2027-01-12"], "18:00", "20:00"),
    library_booking(" CHOIR", ["2027-02-09"], "18:00", "20:00"),
  ])
  expect owed(given, each("2027-01", "2027-02")) == ["Choir 0.00 0.00"]
}

test "the first and last months can be asked for" {
  given = example_of([
    library_booking("Choir", ["0001-01-01"], "18:00", "19:00"),
    library_booking("Runners", ["9998-12-31"], "23:30", "00:30"),
  ])
  expect owed(given, "0001-01") == ["Choir 135.00 0.00"]
  expect owed(given, "9998-12") == ["Runners 135.00 0.00"]
  expect owed(given, "9999-01") == ["Runners 0.00 0.00"]
  expect owed(given, "9999-12").is_empty()
}
