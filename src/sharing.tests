import ./charges
import ./district { Booking, District }
import ./drawing { each_district }
import ./samples { hours, premium_day, visit }
import ./spans { Span }

const limits: List<Crowd> = [100]

// Divides `cost` for a shift that supplies the next custodian wherever `staff` are too few.
fn divide(cost: Usd, visits: [Visit], staff: [Span]) -> Text {
  duties = need.shortfalls(spans.all_time, visits, limits, staff)
  shares(cost, 0, duties, limits, []).map(share => "{share.group} {share.amount}").join(", ")
}

test "groups that each need the building open share those minutes equally" {
  visits = [visit("Scouts", 10, hours(9, 12)), visit("Choir", 80, hours(11, 12))]
  expect divide(120.00, visits, []) == "Choir 20.00, Scouts 100.00"
}

test "a group with two rooms counts once" {
  visits = [
    visit("Scouts", 10, hours(9, 12)),
    visit("Scouts", 10, hours(9, 12)),
    visit("Choir", 10, hours(9, 12)),
  ]
  expect divide(120.00, visits, []) == "Choir 60.00, Scouts 60.00"
}

test "a small group doesn't pay for a large group's second custodian" {
  visits = [visit("Scouts", 10, hours(18, 20)), visit("League", 200, hours(18, 20))]
  expect divide(135.00, visits, [hours(14, 22)]) == "League 135.00"
}

test "groups that are only too many together share by head count" {
  visits = [visit("Scouts", 30, hours(18, 20)), visit("League", 90, hours(18, 20))]
  expect divide(100.00, visits, [hours(14, 22)]) == "League 75.00, Scouts 25.00"
}

test "a group that has left doesn't pay for the crowd while its room is cleaned" {
  visits = [
    Visit { group: "Chess", crowd: 50, event: hours(17, 18), stay: hours(17, 19) },
    visit("Scouts", 60, hours(18, 19)),
    visit("League", 60, hours(18, 19)),
  ]
  expect divide(100.00, visits, [hours(14, 22)]) == "League 50.00, Scouts 50.00"
}

test "the odd cent doesn't depend on the order of the bookings" {
  names = each(["A", "B", "C"], ["C", "B", "A"], ["B", "C", "A"])
  visits = names.map(name => visit(name, 5, hours(9, 10)))
  expect divide(100.00, visits, []) == "A 33.34, B 33.33, C 33.33"
}

test "a group's two rooms don't win it an odd cent that's tied" {
  visits = [
    visit("A", 51, hours(18, 19)),
    visit("B", 25, hours(18, 19)),
    visit("B", 26, hours(18, 19)),
  ]
  expect divide(100.01, visits, [hours(14, 22)]) == "A 50.01, B 50.00"
}

test "a long duty counts in full" {
  visits = [visit("Scouts", 10, hours(0, 23)), visit("Choir", 10, hours(23, 24))]
  expect divide(240.00, visits, []) == "Choir 10.00, Scouts 230.00"
}

// The second day has a premium of $15, and the third has one of $30.
fn divide_both(ordinary: Usd, premium: Usd, visits: [Visit]) -> Text {
  days = [premium_day(hours(24, 48), 15.00), premium_day(hours(48, 72), 30.00)]
  duties = need.shortfalls(spans.all_time, visits, limits, [])
  shares(ordinary, premium, duties, limits, days)
    .map(share => "{share.group} {share.amount} ({share.premium})")
    .join(", ")
}

test "a group that leaves at midnight pays none of the next day's premium, not even an odd cent" {
  visits = [
    visit("A", 10, hours(23, 24)),
    visit("B", 10, hours(23, 25)),
    visit("C", 10, hours(24, 25)),
  ]
  expect divide_both(100.00, 15.01, visits) == "A 25.00 (0.00), B 57.51 (7.51), C 32.50 (7.50)"
}

test "a minute on a day with twice the premium counts twice" {
  visits = [visit("Scouts", 10, hours(47, 48)), visit("Choir", 10, hours(48, 49))]
  expect divide_both(100.00, 60.00, visits) == "Choir 90.00 (40.00), Scouts 70.00 (20.00)"
}

test "a premium that only a wait earned is divided as the ordinary part is" {
  visits = [visit("Scouts", 10, hours(20, 23)), visit("Choir", 10, hours(23, 24))]
  expect divide_both(100.00, 20.00, visits) == "Choir 30.00 (5.00), Scouts 90.00 (15.00)"
  expect divide_both(0.00, 20.00, visits) == "Choir 5.00 (5.00), Scouts 15.00 (15.00)"
}

test "each part has its own odd cent" {
  visits = ["A", "B", "C"].map(name => visit(name, 5, hours(25, 26)))
  expect divide_both(100.00, 10.00, visits) == "A 36.68 (3.34), B 36.66 (3.33), C 36.66 (3.33)"
}

test "a bill is the same if every crowd and limit is 4,000 times as large" (seed: u32) {
  given = each_district(seed)
  large = District {
    ..given,
    crowd_limits: given.crowd_limits.map(limit => Crowd(limit * 4000)),
    bookings: given.bookings.map(booking => Booking {
      ..booking,
      crowd: Crowd(booking.crowd * 4000),
    }),
  }

  expect charges.plan(large).bills == charges.plan(given).bills
}
