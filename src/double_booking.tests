import random { Rng }
import time { Date }
import tzdata
import zone { Zone }
import ./charges
import ./clocks { ClockTime }
import ./district { Booking, BookingDate, District, Name }
import ./need { Crowd }
import ./samples

// Bookings often meet, or miss or overlap by a minute. Some start in the hour of a clock change.
const clock_minutes = [0, 1, 90, 120, 150, 181, 480, 1079, 1080, 1081, 1200, 1439, 1440]

fn random_booking(edit rng: Rng, first_date: Date) -> Booking {
  var days = [0, 1, 2, 3]
  rng.shuffle(edit days)
  Booking {
    group: Name(["Café", " CAFÉ ", "Cafe"][rng.below(3)]),
    building: ["Lincoln", "Lincoln", "Adams"][rng.below(3)],
    room: ["Gym", "Gym", "Library"][rng.below(3)],
    dates: days.first_items(rng.below(4))
      .map(day => BookingDate(first_date.plus_days(day) else panic("that's a date"))),
    from: ClockTime { minutes: clock_minutes[rng.below(clock_minutes.size)] },
    to: ClockTime { minutes: clock_minutes[rng.below(clock_minutes.size)] },
    crowd: Crowd(1 + rng.below(80)),
  }
}

fn minutes_of(booking: Booking, dates: [Date], local: Zone) -> Set<Int> {
  var minutes = Set<Int>()
  for event in dates.filter_map(date => clocks.span_on(date, booking.from, booking.to, local)) {
    for minute in event.start..event.end { minutes.add(minute) }
  }

  minutes
}

// Compares the minutes of each booked date with those of every earlier booking.
fn expected_answer(bookings: [Booking], local: Zone) -> Text {
  for i, booking in bookings {
    for date in booking.dates {
      for j, other in bookings[..i] {
        if (other.group == "Cafe") == (booking.group == "Cafe")
            and other.building == booking.building
            and other.room == booking.room
            and minutes_of(other, other.dates, local).has_any(minutes_of(booking, [date], local)) {
          return "bookings[{i}]: its group already has that room on {date}, in bookings[{j}]"
        }
      }
    }
  }

  "planned"
}

fn answer(given: District) -> Text {
  _ = charges.plan(given) catch e { return "{e}" }
  "planned"
}

test "a district is refused just when a group has one room twice at some minute" (seed: u32) {
  var rng = random.new(seed), given = samples.example()
  given.buildings["Adams"] = district.Building {
    ..given.buildings.get("Lincoln") else panic("the example has it"),
    term_shifts: [],
    vacation_shifts: [],
  }

  local = tzdata.load(given.time_zone) else panic("that's a zone")
  for first_date in ["2027-01-15", "2027-03-12", "2027-11-05", "1969-12-30"] {
    drawn =
      List.filled_by(2 + rng.below(8), _ => random_booking(edit rng, samples.date(first_date)))

    // A booking that takes no time is refused for that.
    given.bookings = drawn.filter(booking => {
      booking.dates.all(date => clocks.span_on(date, booking.from, booking.to, local) is not none)
    })

    expect answer(given) == expected_answer(given.bookings, local)
  }
}
