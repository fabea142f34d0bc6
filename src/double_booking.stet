// Finds where a group has booked one room twice at once.
import time { Date }
import unicode
import zone { Zone }
import ./clocks
import ./diary { Diary }
import ./district { Booking }
import ./spans { Span }

// `booking` and `earlier` are positions in the list of bookings. `date` is as `booking` lists it.
pub data DoubleBooking { booking: Int, date: Date, earlier: Int }

// One group's use of one room, however the group's name is spelled.
data Rental { group_key: Text, building: Text, room: Text }

// Returns the first booking that clashes with one before it, with its first listed date that does,
// and the first booking that this date clashes with.
pub fn first(bookings: [Booking], local: Zone) -> DoubleBooking? {
  var diaries = Map<Rental, Diary>()
  for position, booking in bookings {
    edit taken = diaries.get_or_insert(rental(booking), Diary())
    if booking.dates.first_where(date => is_taken(booking, date, taken, local)) is some(date) {
      earlier = bookings[..position].find_where(other => clashes(booking, date, other, local))
        else panic("a diary only has the times of earlier bookings")
      return DoubleBooking { booking: position, date, earlier }
    }

    for date in booking.dates {
      if event_on(booking, date, local) is some(event) { taken.add(event) }
    }
  }

  none
}

fn rental(booking: Booking) -> Rental {
  Rental {
    group_key: unicode.name_key(booking.group),
    building: booking.building,
    room: booking.room,
  }
}

fn event_on(booking: Booking, date: Date, local: Zone) -> Span? {
  clocks.span_on(date, booking.from, booking.to, local)
}

fn is_taken(booking: Booking, date: Date, taken: Diary, local: Zone) -> Bool {
  event_on(booking, date, local) is some(event) and taken.overlaps(event)
}

fn clashes(booking: Booking, date: Date, other: Booking, local: Zone) -> Bool {
  rental(other) == rental(booking)
    and event_on(booking, date, local) is some(event)
    and other.dates.any(day => event_on(other, day, local) is some(held) and held.overlaps(event))
}
