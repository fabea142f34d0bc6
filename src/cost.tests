// Checks what whole districts cost. The tests of `cover` and `schedule` try the searches alone.
import ./calendar { date_of, has, midnight }
import ./charges
import ./drawing { random_district, random_hourly_district }
import ./exhaustive { lowest_cost_by_hour }
import ./model { needed, regular_work }
import ./overtime { Shift }
import ./spans { Span }

test "no other plan for a district is cheaper" (seed: u32) {
  given = random_hourly_district(seed)
  building = given.buildings.get("0") else panic("that's the only building")
  (regular, day) = (regular_work(given), midnight(date_of(2)))
  missing = List.filled_by(18, hour => {
    minute = day + hour * 60
    max(0, needed(given.bookings, building, minute) - regular.count(work => has(work.span, minute)))
  })

  var offers = List<Shift>()
  limit = given.overtime.max_extension_minutes
  for work in regular.filter(_ => limit > 0) {
    (start, end) = (work.span.start - day, work.span.end - day)
    offers.push(Shift {
      kind: :come_early(work.custodian),
      span: Span { start: start - limit, end: start },
    })

    offers.push(Shift {
      kind: :stay_late(work.custodian),
      span: Span { start: end, end: end + limit },
    })
  }

  expect charges.plan(given).cost().units == lowest_cost_by_hour(missing, offers, given.overtime)
}

test "a longest call-in that no shift reaches changes nothing" (seed: u32) {
  var given = random_district(seed)
  before = charges.plan(given)
  given.overtime.max_call_in_minutes = 1440
  if before.extra_shifts().all(extra => extra.paid_minutes <= 1440) {
    expect charges.plan(given).buildings == before.buildings
  }
}
