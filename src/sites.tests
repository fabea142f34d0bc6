import ./samples { hours, usual_terms, visit }

// Plans a building whose one custodian works from 10:00 to 18:00, and describes each extra shift.
fn plan(visits: [Visit]) -> List<Text> {
  offers: List<Shift> = [
    Shift { kind: :come_early("Ana"), span: hours(8, 10) },
    Shift { kind: :stay_late("Ana"), span: hours(18, 20) },
  ]
  site = Site { building: "Lincoln", visits, regular: [hours(10, 18)], offers }
  site.extra_shifts([100], usual_terms).map(describe)
}

fn describe(extra: ExtraShift) -> Text {
  kind = if extra.shift.kind is :call_in { "call-in" } else { "extension" }
  shares = extra.shares.map(share => "{share.group} {share.amount}").join(", ")
  "{kind} {clock(extra.shift.span.start)}-{clock(extra.shift.span.end)}: {shares}"
}

fn clock(minute: Int) -> Text { "{minute / 60}:{(minute % 60).zero_pad(2)}" }

test "a booking within the regular shift costs nothing" {
  expect plan([visit("Scouts", 100, hours(10, 18))]) == []
}

test "a group that leaves with the regular staff doesn't pay for one that stays" {
  visits = [visit("Chess", 10, hours(16, 18)), visit("Scouts", 10, hours(17, 19))]
  expect plan(visits) == ["extension 18:00-19:00: Scouts 36.00"]
}

test "a short call-in is worked only while it's needed, and paid for the minimum" {
  expect plan([visit("Scouts", 10, hours(21, 22))]) == ["call-in 21:00-22:00: Scouts 135.00"]
}

test "one call-in serves both sides of a regular shift if that's cheaper than two" {
  site = Site {
    building: "Lincoln",
    visits: [visit("Scouts", 10, hours(5, 8)), visit("Chess", 10, hours(6, 7))],
    regular: [hours(6, 7)],
    offers: [],
  }

  expect site.extra_shifts([], usual_terms).map(describe) == ["call-in 5:00-8:00: Scouts 135.00"]
}

test "a crowd's second custodian is charged to the crowd, and the first to everyone" {
  visits = [visit("Scouts", 10, hours(0, 7)), visit("League", 200, hours(3, 4))]
  expect plan(visits) == [
    "call-in 0:00-4:00: League 22.50, Scouts 157.50",
    "call-in 3:00-7:00: League 45.00, Scouts 135.00",
  ]
}

test "a wait between two bookings is shared as the needed time is" {
  visits = [visit("Scouts", 10, hours(1, 2)), visit("Choir", 10, hours(3, 6))]
  expect plan(visits) == ["call-in 1:00-6:00: Choir 168.75, Scouts 56.25"]
}

// Both are paid for three hours, but the first is only needed for two.
test "the call-in that's listed for longer is the one that keeps the building open" {
  visits = [
    visit("Scouts", 10, hours(1, 3)),
    visit("League", 200, hours(2, 3)),
    visit("Choir", 10, hours(4, 5)),
  ]
  expect plan(visits) == [
    "call-in 1:00-3:00: League 67.50, Scouts 67.50",
    "call-in 2:00-5:00: Choir 67.50, League 33.75, Scouts 33.75",
  ]
}
