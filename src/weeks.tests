// Checks that a day's shifts and shares don't depend on which week it's in.
import random { Rng }
import ./charges { Plan }
import ./clocks { ClockTime }
import ./district { Booking, BookingDate, District, Name, RegularShift }
import ./need { Crowd }
import ./overtime { LongestCallIn, Minutes }
import ./samples
import ./spans { minutes_a_day }
import ./summaries { shifts, totals }

// Day 0 is a Monday, and the example's term and this file's weeks have no change of the clocks.
fn date_of(number: Int) -> BookingDate {
  BookingDate(samples.date("2027-01-25").plus_days(number) else panic("that's a date"))
}

fn half_hours(count: Int) -> ClockTime { ClockTime { minutes: 30 * count } }

// Its times are in half hours from midnight.
fn booked(group: Name, days: [Int], from: Int, to: Int, crowd: Int) -> Booking {
  Booking {
    ..samples.library_booking(group, [], "00:00", "24:00"),
    dates: days.map(number => date_of(number)),
    from: half_hours(from),
    to: half_hours(to),
    crowd: Crowd(crowd),
  }
}

fn random_bookings(edit rng: Rng, days: [Int]) -> List<Booking> {
  List.filled_by(2 + rng.below(3), i => {
    from = 12 + rng.below(24)
    booked(Name("Club {i}"), days, from, from + 1 + rng.below(11), [20, 60, 150, 350][rng.below(4)])
  })
}

// The example with no bookings, any longest call-in, and custodians who may have a short break.
fn random_school(edit rng: Rng) -> District {
  var given = samples.example_of([]), roster = List<RegularShift>()
  given.overtime.min_call_in_minutes = Minutes(60 * (3 + rng.below(2)))
  if rng.below(8) > 0 {
    given.overtime.max_call_in_minutes = LongestCallIn(240 + 10 * rng.below(30))
  }

  if rng.below(4) == 0 { given.overtime.premiums.sun = 15.00 }

  for custodian in ["Ana", "Ben"] {
    var from = 16 + rng.below(10)
    for _ in 0..1 + rng.below(2) {
      to = from + 4 + rng.below(4)
      days: List<district.Weekday> = [:mon, :tue, :wed, :thu, :fri]
      roster.push(RegularShift { custodian, days, from: half_hours(from), to: half_hours(to) })
      from = to + 1 + rng.below(4)
    }
  }

  samples.lincoln(edit given).term_shifts = roster
  given
}

// Describes the shifts that start in a week, with times that count from its first midnight.
fn shifts_in(week: Int, plan: Plan) -> List<Text> {
  monday = clocks.whole_day(date_of(7 * week), plan.time_zone) else panic("it isn't skipped")
  plan.extra_shifts().filter_map(extra => {
    start = extra.shift.span.start - monday.start
    if not (0 <= start < 7 * minutes_a_day) { return none }
    "{extra.shift.kind} at {start} for {extra.shift.span.minutes()}: {extra.shares}"
  })
}

fn days_in_weeks(weekday: Int, weeks: Int) -> List<Int> {
  List.filled_by(weeks, week => 7 * week + weekday)
}

test "a day's bookings get the same shifts and shares in any week" (seed: u32) {
  var rng = random.new(seed), given = random_school(edit rng)
  given.bookings = random_bookings(edit rng, days_in_weeks(rng.below(7), 6))
  plan = charges.plan(given)
  for week in 1..6 { expect shifts_in(week, plan) == shifts_in(0, plan) }
}

// Four weeks in which the school is in use from 06:00 to 22:00, so that a call-in may be able to
// wait through the night.
fn busy_school(seed: u32) -> District {
  var rng = random.new(seed), given = random_school(edit rng)
  every_day = List.filled_by(28, number => number)
  given.bookings = [
    booked("Early", every_day, 12, 13 + rng.below(11), 20),
    booked("Late", every_day, 43 - rng.below(11), 44, 20),
  ]
  for weekday in 0..7 {
    given.bookings += random_bookings(edit rng, days_in_weeks(weekday, 4))
  }

  given
}

// The first and last weeks have other neighbors, and are left out.
fn check_busy_weeks(seed: u32) {
  plan = charges.plan(busy_school(seed))
  expect shifts_in(2, plan) == shifts_in(1, plan)
}

test "a school that's busy from morning to night has the same shifts and shares each week" (
  seed: u32,
) {
  set_time_limit(120s)
  check_busy_weeks(seed)
}

test "a relay from another week doesn't settle a tie" { check_busy_weeks(43) }

// In some of these schools, no other call-in reaches the limit.
test "a booking in another week that's too long for one call-in doesn't settle a tie" {
  var given = busy_school(u32(each(100..120)))
  given.overtime.max_call_in_minutes = 720
  before = charges.plan(given)
  given.bookings.push(booked("Fair", [27], 12, 44, 20))
  expect shifts_in(1, charges.plan(given)) == shifts_in(1, before)
}

fn saturday(day: Int) -> District {
  District {
    ..samples.example_adding(`"max_call_in_minutes": 480`),
    bookings: [
      samples.booking("Scouts", "Library", [day], "11:00", "12:00", 20),
      samples.booking("League", "Gym", [day], "14:00", "20:00", 60),
    ],
  }
}

test "the same bookings have the same shifts and shares from one Saturday to the next" {
  (first, second) = (saturday(9), saturday(16))
  expect charges.plan(first).cost() == 450.00
  expect totals(second) == totals(first) and shifts(second) == shifts(first)

  both = District { ..first, bookings: first.bookings + second.bookings }
  shares = charges.plan(first).extra_shifts().map(extra => extra.shares)
  expect shifts(both) == shifts(first) + shifts(first)
  expect charges.plan(both).extra_shifts().map(extra => extra.shares) == shares + shares
}
