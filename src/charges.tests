import ./clocks
import ./overtime
import ./premiums
import ./samples { booking, contract_of, example, example_of, example_with, regular_shift }
import ./summaries { costs, owed, shifts, totals }

// Tuesday: Ben stays 45 minutes to clean the gym, for 27.00.
// Saturday: a call-in of 5 hours, of which the troop shares 2, and one of 4 hours for the crowd.
// The holiday: a call-in of 2 hours for the troop, which is paid as 3.
test "the example's bills are as worked out by hand" {
  expect totals(example()) == ["Basketball League 387.00", "Chess Club 0.00", "Troop 12 180.00"]
  expect plan(example()).cost() == 567.00
  expect plan(example()).bills[2].lines.map(line => line.amount) == [45.00, 135.00]
}

test "an evening that's free in term time is charged in a vacation" {
  expect totals(example_with("2027-01-04", "2027-01-13"))
    == ["Basketball League 461.25", "Chess Club 78.75", "Troop 12 180.00"]
}

test "a district with no bookings has no extra shifts and no bills" {
  empty = plan(District { ..example(), bookings: [] })
  expect empty.extra_shifts().is_empty() and empty.bills.is_empty()
}

test "the first and last dates can be booked, with the longest times that are allowed" {
  var given = example_with("2027-01-12", each("0001-01-01", "9998-12-31"))
  given.overtime = overtime.Terms {
    ..given.overtime,
    max_extension_minutes: 1440,
    min_call_in_minutes: 1440,
  }

  if each(false, true) {
    given.overtime.max_call_in_minutes = 1440
    given.overtime.premiums = premiums.Premiums { mon: 1000, thu: 1000, sun: 1000, holiday: 1000 }
  }

  edit building = samples.lincoln(edit given)
  building.opening_minutes = 1440
  for _, edit room in building.rooms { room.cleaning_minutes = 1440 }
  for edit booking in given.bookings { booking.crowd = 1_000_000 }
  expect plan(given).bills.all(bill => bill.total > 0)
}

test "a night when the clocks go back is paid for its extra hour" {
  var given = example_with("2027-01-12", "2027-11-06")
  given.bookings.truncate(1)
  given.bookings[0].to = clocks.ClockTime { minutes: 6 * 60 }
  expect plan(given).extra_shifts().map(extra => extra.paid_minutes) == [15 + 13 * 60 + 15]
}

test "a group's booking may start as its last one in that room ends" {
  given = example_of([
    booking("League", "Gym", [16], "09:00", "11:00", 60),
    booking("League", "Gym", [16], "11:00", "13:00", 60),
  ])
  expect shifts(given) == ["call-in 08:45-13:45"]
  expect totals(given) == ["League 225.00"]
}

test "crowds add up for one group in two rooms, and for two groups in one room" {
  league = booking("League", "Gym", [12], "18:00", "20:00", 60)
  expect totals(example_of([league])) == ["League 0.00"]

  two_rooms = example_of([league, district.Booking { ..league, room: "Library" }])
  expect shifts(two_rooms) == ["call-in 18:00-20:00"]
  expect totals(two_rooms) == ["League 135.00"]

  two_groups = example_of([league, district.Booking { ..league, group: "Choir" }])
  expect shifts(two_groups) == ["call-in 18:00-20:00"]
  expect totals(two_groups) == ["Choir 67.50", "League 67.50"]
}

test "a group's bill can rise when one call-in serves it and a later group" {
  choir = booking("Choir", "Library", [12], "19:00", "21:30", 20)
  expect shifts(example_of([choir])) == ["Ben 21:00-21:45"]
  expect totals(example_of([choir])) == ["Choir 27.00"]

  with_dance = example_of([choir, booking("Dance", "Gym", [12], "23:00", "23:15", 20)])
  expect shifts(with_dance) == ["call-in 21:00-00:00"]
  expect totals(with_dance) == ["Choir 50.63", "Dance 84.37"]
}

test "two rooms' cleaning times don't add up" {
  given = example_of([
    booking("League", "Gym", [16], "09:00", "13:00", 20),
    booking("Scouts", "Library", [16], "09:00", "13:00", 20),
  ])
  expect shifts(given) == ["call-in 08:45-13:45"]
  expect totals(given) == ["League 123.75", "Scouts 101.25"]
}

test "no crowd limit adds no custodian, and a limit that's listed twice adds two" {
  var given = example_of([booking("Fair", "Library", [16], "09:00", "13:00", 101)])
  given.crowd_limits = []
  expect shifts(given) == ["call-in 08:45-13:15"]
  expect totals(given) == ["Fair 202.50"]

  given.crowd_limits = [100, 100]
  expect plan(given).extra_shifts().map(extra => extra.shift.kind)
    == List.filled(3, overtime.Kind.call_in)
  expect totals(given) == ["Fair 562.50"]
}

test "a night shift runs on into a holiday, but doesn't start on one" {
  var given = example_of([booking("Runners", "Library", [18], "01:00", "02:00", 20)])
  samples.lincoln(edit given).term_shifts.push(regular_shift("Cy", [:sun, :mon], "22:00", "06:00"))
  expect totals(given) == ["Runners 0.00"]

  given.bookings = [booking("Runners", "Library", [19], "01:00", "02:00", 20)]
  expect shifts(given) == ["call-in 00:45-02:15"]
  expect totals(given) == ["Runners 135.00"]
}

test "the example's call-in on the holiday earns a premium, and its shifts stay as they were" {
  given = contract_of(example().bookings)
  expect shifts(given) == shifts(example())
  expect costs(given)[3] == "call-in 09:45-11:45 180 225.00 90.00"
  expect (plan(given).cost(), plan(given).premium()) == (657.00, 90.00)
  expect owed(given)
    == ["Basketball League 387.00 0.00", "Chess Club 0.00 0.00", "Troop 12 270.00 90.00"]
  expect plan(given).bills[2].lines.map(line => line.premium) == [0.00, 90.00]
}

test "a Sunday that's a holiday too earns the higher premium alone" {
  var given = contract_of([booking("Choir", "Library", [17], "10:00", "11:30", 20)])
  expect costs(given) == ["call-in 09:45-11:45 180 180.00 45.00"]
  given.holidays.push(samples.date("2027-01-17"))
  expect costs(given) == ["call-in 09:45-11:45 180 225.00 90.00"]
}

test "a short call-in near midnight has its minimum on the cheaper side" {
  expect costs(contract_of([booking("Choir", "Library", [16], "23:00", "00:15", 20)]))
    == ["call-in 22:45-00:30 180 142.50 7.50"]
  expect costs(contract_of([booking("Choir", "Library", [17], "22:15", "22:45", 20)]))
    == ["call-in 22:00-23:00 180 180.00 45.00"]
  expect costs(contract_of([booking("Choir", "Library", [24], "22:15", "22:45", 20)]))
    == ["call-in 22:00-23:00 180 165.00 30.00"]
}

test "a Saturday dance pays nothing extra because the scouts stay on into Sunday" {
  given = contract_of([
    booking("Dance", "Gym", [16], "19:15", "22:15", 20),
    booking("Scouts", "Library", [16], "22:15", "01:45", 20),
  ])
  expect costs(given) == ["call-in 19:00-02:00 420 345.00 30.00"]
  expect owed(given) == ["Dance 157.50 0.00", "Scouts 187.50 30.00"]
}

test "a wait through a night that has a premium gives way to two call-ins, or to an early start" {
  night: List<district.Booking> = [
    booking("Choir", "Library", [16], "23:15", "23:45", 20),
    booking("Runners", "Library", [17], "04:00", "04:30", 20),
  ]
  expect shifts(example_of(night)) == ["call-in 23:00-04:45"]

  var given = contract_of(night)
  expect shifts(given) == ["call-in 23:00-00:00", "call-in 03:45-04:45"]
  expect owed(given) == ["Choir 135.00 0.00", "Runners 180.00 45.00"]

  samples.lincoln(edit given).term_shifts.push(regular_shift("Cy", [:sun], "01:00", "09:00"))
  expect shifts(given) == ["Cy 23:00-01:00"]
  expect owed(given) == ["Choir 87.00 15.00", "Runners 0.00 0.00"]
}

fn league_until(end: Str) -> District {
  contract_of([booking("League", "Gym", [16], "08:00", end, 20)])
}

test "a call-in may be just as long as the limit" {
  expect costs(league_until("15:00")) == ["call-in 07:45-15:45 480 360.00 0.00"]
}

test "a need that's just over the limit is divided so that no minimum is wasted" {
  expect costs(league_until("15:15"))
    == ["call-in 07:45-10:45 180 135.00 0.00", "call-in 10:45-16:00 315 236.25 0.00"]
}

test "each call-in that takes over has its own minimum" {
  var given = league_until("12:00")
  given.overtime.max_call_in_minutes = 240
  expect costs(given)
    == ["call-in 07:45-09:45 180 135.00 0.00", "call-in 09:45-12:45 180 135.00 0.00"]
}

test "the longest call-in may be the same as the minimum" {
  var given = contract_of(example().bookings)
  given.overtime.max_call_in_minutes = 180
  expect plan(given).extra_shifts().map(extra => extra.paid_minutes)
    == [45, 180, 180, 180, 180, 180]
}

test "a camp on the weekend when the clocks go forward is covered in real minutes" {
  camp = district.Booking {
    ..booking("Scouts", "Gym", [], "00:00", "24:00", 20),
    dates: [samples.date("2027-03-13"), samples.date("2027-03-14")],
  }

  expect costs(contract_of([camp])) == [
    "call-in 23:45-07:45 480 360.00 0.00",
    "call-in 07:45-15:45 480 360.00 0.00",
    "call-in 15:45-23:45 480 360.00 0.00",
    "call-in 23:45-08:45 480 476.25 116.25",
    "call-in 08:45-16:45 480 480.00 120.00",
    "call-in 16:45-00:45 480 468.75 108.75",
  ]
  expect owed(contract_of([camp])) == ["Scouts 2505.00 345.00"]
}
