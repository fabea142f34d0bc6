// Repeats the district's weekly shifts and premiums on each date that's near a booking.
import time { Date }
import zone { Zone }
import ./clocks
import ./district { Booking, District }
import ./premiums { PremiumDay, Premiums }
import ./roster { Worked }
import ./spans { Span }
import ./spellings { Spellings }

// The shifts that matter to a booking start within this many days of it. Opening up, an event,
// cleaning, an extension and a shift take up to a day each, and an extension stops at the next
// shift.
const nearby_days = 7

pub spec fn is_within_a_week(date: Date, bookings: [Booking]) -> Bool {
  any booking in bookings {
    any booked in booking.dates { -7 <= time.epoch_day(date) - time.epoch_day(booked) <= 7 }
  }
}

// A building, and a span that starts there on a date. Several custodians may work the same one.
pub spec data Slot { building: Text, date: Date, span: Span }

pub spec fn Slot.listed_in(self, regular: [Worked]) -> Int {
  regular.count(
    worked => worked.building == @building and worked.date == @date and worked.span == @span
  )
}

pub spec fn Slot.rostered_by(self, given: District, time_zone: Zone) -> Int {
  building = given.buildings.get(@building) else return 0
  given.shifts_for(building, @date)
    .count(shift => clocks.span_on(@date, shift.from, shift.to, time_zone) == @span)
}

// True if `regular` has each shift within a week of a booking once, and no others.
pub spec fn is_the_roster(regular: [Worked], given: District, time_zone: Zone) -> Bool {
  every slot: Slot {
    slot.listed_in(regular)
      == if is_within_a_week(slot.date, given.bookings) {
        slot.rostered_by(given, time_zone)
      } else {
        0
      }
  }
}

// Lists every building's regular shifts on the dates that are near a booking.
pub fn regular_shifts(given: District, time_zone: Zone) -> List<Worked> {
  claim is_the_roster(result, given, time_zone)

  dates = nearby_dates(given.bookings)
  var found = List<Worked>(), custodians = Spellings()
  for name, _ in given.buildings {
    invariant every slot: Slot {
      slot.listed_in(found)
        == if dates.has(slot.date) and not _rest.has(slot.building) {
          slot.rostered_by(given, time_zone)
        } else {
          0
        }
    }

    spec before = found
    for date in dates {
      invariant every slot: Slot {
        slot.listed_in(found)
          == slot.listed_in(before)
            + if slot.building == name and dates.has(slot.date) and not _rest.has(slot.date) {
              slot.rostered_by(given, time_zone)
            } else {
              0
            }
      }

      found += worked_on(given, name, date, time_zone, edit custodians)
    }
  }

  found
}

fn worked_on(
  given: District,
  name: Text,
  date: Date,
  time_zone: Zone,
  edit custodians: Spellings,
) -> List<Worked> {
  claim every slot: Slot {
    slot.listed_in(result)
      == if slot.building == name and slot.date == date {
        slot.rostered_by(given, time_zone)
      } else {
        0
      }
  }

  building = given.buildings.get(name) else panic("that's one of the district's buildings")
  shifts = given.shifts_on(building, date)
  var found = List<Worked>()
  for i, shift in shifts {
    invariant every slot: Slot {
      slot.listed_in(found)
        == if slot.building == name and slot.date == date {
          shifts[..i].count(
            done => clocks.span_on(slot.date, done.from, done.to, time_zone) == slot.span
          )
        } else {
          0
        }
    }

    // A shift that falls wholly in an hour that the clocks skip isn't worked.
    span = clocks.span_on(date, shift.from, shift.to, time_zone) else continue
    found.push(Worked { custodian: custodians.usual(shift.custodian), building: name, date, span })
  }

  found
}

// True if `days` has each date with a premium within a week of a booking once, and no others.
pub spec fn are_the_premium_days(days: [PremiumDay], given: District, time_zone: Zone) -> Bool {
  (every day in days {
    day.premium == given.premium_for(day.date) and clocks.whole_day(day.date, time_zone) == day.span
  })
    and every date: Date {
      days.count(day => day.date == date)
        == Int(is_within_a_week(date, given.bookings) and earns_a_premium(date, given, time_zone))
    }
}

spec fn earns_a_premium(date: Date, given: District, time_zone: Zone) -> Bool {
  given.premium_for(date) > 0 and clocks.whole_day(date, time_zone) is not none
}

// Lists the dates near a booking that have a premium. No paid minute is further away, since a
// minimum period is no longer than a day either.
pub fn premium_days(given: District, time_zone: Zone) -> List<PremiumDay> {
  claim are_the_premium_days(result, given, time_zone)

  if given.overtime.premiums == Premiums {} { return [] }

  var days = List<PremiumDay>()
  for date in nearby_dates(given.bookings) {
    premium = given.premium_on(date)
    if premium == 0 { continue }
    span = clocks.whole_day(date, time_zone) else continue
    days.push(PremiumDay { date, span, premium })
  }

  days
}

fn nearby_dates(bookings: [Booking]) -> Set<Date> {
  claim every date: Date { result.has(date) == is_within_a_week(date, bookings) }

  var dates = Set<Date>()
  all_booked = Set.of(bookings.flat_map(booking => booking.dates)).keys()
  prove every booking in bookings {
    every booked in booking.dates { all_booked.has(booked) }
  }

  for i, booked in all_booked {
    invariant every date: Date {
      dates.has(date)
        == any done in all_booked[..i] { -7 <= time.epoch_day(date) - time.epoch_day(done) <= 7 }
    }

    dates.extend(dates_around(booked))
  }

  dates
}

fn dates_around(booked: Date) -> List<Date> {
  claim every date: Date {
    result.has(date) == (-7 <= time.epoch_day(date) - time.epoch_day(booked) <= 7)
  }

  var dates = List<Date>()
  for days in -nearby_days..nearby_days + 1 {
    invariant every date: Date {
      dates.has(date) == (-7 <= time.epoch_day(date) - time.epoch_day(booked) < days)
    }

    near = booked.plus_days(days) else panic("a booking isn't in the first or last year")
    dates.push(near)
  }

  dates
}
