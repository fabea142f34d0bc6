import random { Rng }
import tzdata
import ./clocks { ClockTime }
import ./district { BookingDate, District, Name }
import ./need { Crowd }
import ./samples { example_of }
import ./summaries { answer }

fn in_gym(group: Name, days: [Int], from: Str, to: Str, crowd: Crowd = 60) -> Booking {
  samples.booking(group, "Gym", days, from, to, crowd)
}

test "one minute of overlap is refused, however the group's name is typed" {
  given = example_of([
    in_gym("League", [12], "18:00", "20:00"),
    samples.booking("Choir", "Library", [12], "18:00", "20:00", 10),
    in_gym(" league ", [12], "19:59", "20:30", crowd: 5),
  ])
  expect answer(given)
    == "bookings[2]: its group already has that room on 2027-01-12, in bookings[0]"
}

test "a booking that passes midnight clashes with one on the next morning" {
  night = in_gym("Scouts", [15], "20:00", "08:00", crowd: 20)
  mornings = in_gym("Scouts", [23, 16], "07:00", "09:00", crowd: 20)
  expect answer(example_of([night, mornings]))
    == "bookings[1]: its group already has that room on 2027-01-16, in bookings[0]"
  expect answer(example_of([mornings, night]))
    == "bookings[1]: its group already has that room on 2027-01-15, in bookings[0]"
}

test "bookings that overlap only in an hour that the clocks skip aren't refused" {
  var given =
    example_of([in_gym("Scouts", [], "01:00", "02:45"), in_gym("Scouts", [], "02:15", "04:00")])
  for edit booking in given.bookings { booking.dates = [samples.date("2027-03-14")] }
  expect answer(given) == "planned"
}

test "any other mistake is reported before a room that's booked twice" {
  league = in_gym("League", [12], "18:00", "20:00")
  (mistake, message) = each(
    (Booking { ..league, building: "Adams" }, `there's no building named "Adams"`),
    (Booking { ..league, room: "Pool" }, `its building has no room named "Pool"`),
    (in_gym("League", [12, 12], "18:00", "20:00"), "2027-01-12 is listed twice"),
    (
      Booking { ..league, to: league.from },
      "no time passes between its start and end on 2027-01-12",
    ),
  )
  expect answer(example_of([league, league, mistake])) == "bookings[2]: {message}"
  expect answer(District { ..samples.example_with("Ben", "Ana"), bookings: [league, league] })
    == "Ana has two shifts at once on 2027-01-05"
}

// Bookings often meet, or miss or overlap by a minute. Some start in the hour of a clock change.
const clock_minutes = [0, 1, 90, 120, 150, 181, 480, 1079, 1080, 1081, 1200, 1439, 1440]

fn random_booking(edit rng: Rng, first_date: Date) -> Booking {
  var days = [0, 1, 2, 3]
  rng.shuffle(edit days)
  Booking {
    group: Name(["Café", " CAFÉ ", "Cafe"][rng.below(3)]),
    building: ["Lincoln", "Lincoln", "Adams"][rng.below(3)],
    room: ["Gym", "Gym", "Library"][rng.below(3)],
    dates: days.first_items(rng.below(4))
      .map(day => BookingDate(first_date.plus_days(day) else panic("that's a date"))),
    from: ClockTime { minutes: clock_minutes[rng.below(clock_minutes.size)] },
    to: ClockTime { minutes: clock_minutes[rng.below(clock_minutes.size)] },
    crowd: Crowd(1 + rng.below(80)),
  }
}

fn minutes_of(booking: Booking, dates: [Date], time_zone: Zone) -> Set<Int> {
  var minutes = Set<Int>()
  for event in dates.filter_map(date => clocks.span_on(date, booking.from, booking.to, time_zone)) {
    for minute in event.start..event.end { minutes.add(minute) }
  }

  minutes
}

// Compares the minutes of each booked date with those of every earlier booking.
fn expected_answer(bookings: [Booking], time_zone: Zone) -> Text {
  for i, booking in bookings {
    for date in booking.dates {
      for j, other in bookings[..i] {
        if (other.group == "Cafe") == (booking.group == "Cafe")
            and other.building == booking.building
            and other.room == booking.room
            and minutes_of(other, other.dates, time_zone)
              .has_any(minutes_of(booking, [date], time_zone)) {
          return "bookings[{i}]: its group already has that room on {date}, in bookings[{j}]"
        }
      }
    }
  }

  "planned"
}

test "a district is refused just when a group has one room twice at some minute" (seed: u32) {
  var rng = random.new(seed), given = samples.example()
  given.buildings["Adams"] = district.Building {
    ..samples.lincoln(given),
    term_shifts: [],
    vacation_shifts: [],
  }

  time_zone = tzdata.load(given.time_zone) else panic("that's a zone")
  for first_date in ["2027-01-15", "2027-03-12", "2027-11-05", "1969-12-30"] {
    drawn =
      List.filled_by(2 + rng.below(8), _ => random_booking(edit rng, samples.date(first_date)))

    // A booking that takes no time is refused for that.
    given.bookings = drawn.filter(booking => {
      booking.dates.all(
        date => clocks.span_on(date, booking.from, booking.to, time_zone) is not none
      )
    })

    expect answer(given) == expected_answer(given.bookings, time_zone)
  }
}
