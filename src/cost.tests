// Checks what whole districts cost. The tests of `cover` and `schedule` try the searches alone.
import ./calendar { date_of, has, midnight }
import ./charges
import ./district { Building }
import ./drawing { random_district, random_hourly_district }
import ./exhaustive { lowest_cost_by_hour }
import ./model { needed, regular_work }
import ./overtime { Shift, Terms }
import ./samples { booking, example_of, gym_with, on_tuesdays }
import ./spans { Span }
import ./summaries { shifts, totals }

test "no other plan for a district is cheaper" (seed: u32) {
  given = random_hourly_district(seed)
  building = given.buildings.get("0") else panic("that's the only building")
  (regular, day) = (regular_work(given), midnight(date_of(2)))
  missing = List.filled_by(18, hour => {
    minute = day + hour * 60
    max(0, needed(given.bookings, building, minute) - regular.count(work => has(work.span, minute)))
  })

  var offers = List<Shift>()
  limit = given.overtime.max_extension_minutes
  for work in regular.filter(_ => limit > 0) {
    (start, end) = (work.span.start - day, work.span.end - day)
    offers.push(Shift {
      kind: :come_early(work.custodian),
      span: Span { start: start - limit, end: start },
    })

    offers.push(Shift {
      kind: :stay_late(work.custodian),
      span: Span { start: end, end: end + limit },
    })
  }

  expect charges.plan(given).cost().units == lowest_cost_by_hour(missing, offers, given.overtime)
}

test "a longest call-in that no shift reaches changes nothing" (seed: u32) {
  var given = random_district(seed)
  before = charges.plan(given)
  given.overtime.max_call_in_minutes = 1440
  if before.extra_shifts().all(extra => extra.paid_minutes <= 1440) {
    expect charges.plan(given).buildings == before.buildings
  }
}

test "two custodians' short breaks are divided together" {
  var given = example_of([
    booking("Fair", "Gym", [12], "16:00", "17:30", 150),
    booking("Fair", "Gym", [12], "17:30", "18:00", 350),
  ])
  given.buildings["Lincoln"] = gym_with([
    on_tuesdays("Ana", "12:00", "16:00"),
    on_tuesdays("Ben", "13:30", "17:30"),
    on_tuesdays("Ana", "18:00", "21:00"),
    on_tuesdays("Ben", "18:00", "21:00"),
  ])
  expect totals(given) == ["Fair 171.00"]
  expect shifts(given) == ["call-in 16:00-18:00", "Ana 17:30-18:00", "Ben 17:30-18:00"]
}

// The two fairs are near enough to be one run of need, but no shift is worth sharing.
test "each of two pairs of short breaks is divided together" {
  var given = example_of([
    booking("Morning", "Gym", [12], "08:00", "09:30", 150),
    booking("Morning", "Gym", [12], "09:30", "10:00", 350),
    booking("Evening", "Gym", [12], "16:00", "17:30", 150),
    booking("Evening", "Gym", [12], "17:30", "18:00", 350),
  ])
  given.buildings["Lincoln"] = gym_with([
    on_tuesdays("Cy", "04:00", "08:00"),
    on_tuesdays("Di", "05:30", "09:30"),
    on_tuesdays("Cy", "10:00", "13:00"),
    on_tuesdays("Di", "10:00", "13:00"),
    on_tuesdays("Ana", "12:00", "16:00"),
    on_tuesdays("Ben", "13:30", "17:30"),
    on_tuesdays("Ana", "18:00", "21:00"),
    on_tuesdays("Ben", "18:00", "21:00"),
  ])
  expect totals(given) == ["Evening 171.00", "Morning 171.00"]
}

test "one custodian's two short breaks are divided together" {
  var given = example_of([booking("Fair", "Gym", [12], "12:15", "16:30", 150)])
  given.overtime = Terms {
    extension_rate: 42.60,
    max_extension_minutes: 180,
    call_in_rate: 46.80,
    min_call_in_minutes: 195,
    max_call_in_minutes: 210,
  }

  anas_day = gym_with([
    on_tuesdays("Ana", "10:45", "11:45"),
    on_tuesdays("Ana", "13:15", "15:30"),
    on_tuesdays("Ana", "17:15", "21:00"),
  ])
  given.buildings["Lincoln"] = Building { ..anas_day, opening_minutes: 45 }
  expect totals(given) == ["Fair 389.40"]
  expect charges.plan(given).extra_shifts().map(extra => extra.cost).sorted()
    == [42.60, 42.60, 152.10, 152.10]
}
