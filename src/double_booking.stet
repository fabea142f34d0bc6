// Finds where a group has booked one room twice at once.
import time { Date }
import zone { Zone }
import ./clocks
import ./diary { Diary }
import ./district { Booking }
import ./spans { Span }
import ./spellings

// `booking` and `earlier` are positions in the list of bookings. `date` is as `booking` lists it.
pub data DoubleBooking { booking: Int, date: Date, earlier: Int }

// One group's use of one room, however the group's name is spelled.
data Rental { group_key: Text, building: Text, room: Text }

spec fn is_held_at(booking: Booking, date: Date, minute: Int, time_zone: Zone) -> Bool {
  clocks.span_on(date, booking.from, booking.to, time_zone) is some(event)
    and event.start <= minute < event.end
}

spec fn is_same_rental(a: Booking, b: Booking) -> Bool {
  spellings.key(a.group) == spellings.key(b.group) and a.building == b.building and a.room == b.room
}

// True if `other` gives the same group the same room, at some minute of `booking` on that date.
pub spec fn is_clash(booking: Booking, date: Date, other: Booking, time_zone: Zone) -> Bool {
  is_same_rental(other, booking) and any day in other.dates {
    any minute: Int {
      is_held_at(booking, date, minute, time_zone) and is_held_at(other, day, minute, time_zone)
    }
  }
}

pub spec fn has_no_clash(bookings: [Booking], time_zone: Zone) -> Bool {
  every i in 0..bookings.size {
    every j in 0..i {
      every date in bookings[i].dates { not is_clash(bookings[i], date, bookings[j], time_zone) }
    }
  }
}

pub spec fn DoubleBooking.is_true_of(self, bookings: [Booking], time_zone: Zone) -> Bool {
  0 <= @earlier < @booking < bookings.size
    and (any date in bookings[@booking].dates { date == @date })
    and is_clash(bookings[@booking], @date, bookings[@earlier], time_zone)
}

// Returns the first booking that clashes with one before it, with its first listed date that does,
// and the first booking that this date clashes with.
pub fn first(bookings: [Booking], time_zone: Zone) -> DoubleBooking? {
  claim if result is some(twice) {
    twice.is_true_of(bookings, time_zone)
  } else {
    has_no_clash(bookings, time_zone)
  }

  var diaries = Map<Rental, Diary>()
  for position, booking in bookings {
    invariant has_no_clash(bookings[..position], time_zone)
    invariant every done in bookings[..position] {
      every key: Rental {
        if key.is_for(done) {
          diaries.get(key) is some(own) and is_written_in(done, own, time_zone)
        }
      }
    }

    edit taken = diaries.get_or_insert(rental(booking), Diary())
    prove every done in bookings[..position] {
      if is_same_rental(done, booking) { is_written_in(done, taken, time_zone) }
    }

    if booking.dates.first_where(date => is_taken(booking, date, taken, time_zone)) is some(date) {
      earlier = bookings[..position].find_where(other => clashes(booking, date, other, time_zone))
        else panic("a diary only has the times of earlier bookings")
      return DoubleBooking { booking: position, date, earlier }
    }

    prove every date in booking.dates {
      every minute: Int {
        not (is_held_at(booking, date, minute, time_zone) and taken.holds(minute))
      }
    }

    prove every other in bookings[..position] {
      every date in booking.dates { not is_clash(booking, date, other, time_zone) }
    }

    write_in(booking, edit taken, time_zone)
  }

  none
}

spec fn Rental.is_for(self, booking: Booking) -> Bool {
  @group_key == spellings.key(booking.group)
    and @building == booking.building
    and @room == booking.room
}

fn rental(booking: Booking) -> Rental {
  claim result.is_for(booking)

  Rental { group_key: spellings.key(booking.group), building: booking.building, room: booking.room }
}

fn event_on(booking: Booking, date: Date, time_zone: Zone) -> Span? {
  clocks.span_on(date, booking.from, booking.to, time_zone)
}

fn is_taken(booking: Booking, date: Date, taken: Diary, time_zone: Zone) -> Bool {
  claim result == any minute: Int {
    is_held_at(booking, date, minute, time_zone) and taken.holds(minute)
  }

  event_on(booking, date, time_zone) is some(event) and taken.overlaps(event)
}

spec fn is_written_in(booking: Booking, taken: Diary, time_zone: Zone) -> Bool {
  every date in booking.dates {
    every minute: Int {
      if is_held_at(booking, date, minute, time_zone) { taken.holds(minute) }
    }
  }
}

fn write_in(booking: Booking, edit taken: Diary, time_zone: Zone) {
  claim every minute: Int {
    taken.holds(minute)
      == ((old taken).holds(minute)
        or any date in booking.dates { is_held_at(booking, date, minute, time_zone) })
  }

  for date in booking.dates {
    if event_on(booking, date, time_zone) is some(event) { taken.add(event) }
  }
}

fn clashes(booking: Booking, date: Date, other: Booking, time_zone: Zone) -> Bool {
  claim result == is_clash(booking, date, other, time_zone)

  rental(other) == rental(booking)
    and other.dates.any(day => are_at_once(booking, date, other, day, time_zone))
}

fn are_at_once(booking: Booking, date: Date, other: Booking, day: Date, time_zone: Zone) -> Bool {
  claim result == any minute: Int {
    is_held_at(booking, date, minute, time_zone) and is_held_at(other, day, minute, time_zone)
  }

  event = event_on(booking, date, time_zone) else return false
  held = event_on(other, day, time_zone) else return false
  spec later_start = max(event.start, held.start)
  prove if event.overlaps(held) {
    is_held_at(booking, date, later_start, time_zone)
      and is_held_at(other, day, later_start, time_zone)
  }

  event.overlaps(held)
}
