// Short ways to write the values that many tests need.
import json
import random { Rng }
import time { Date, YearMonth }
import ./clocks { ClockTime }
import ./district { Booking, BookingDate, Building, District, Name, RegularShift, Room, Weekday }
import ./money { Usd }
import ./months { BillingMonth }
import ./need { Crowd, Visit }
import ./overtime { Kind, Shift, Terms }
import ./premiums { Premium, PremiumDay }
import ./spans { Span }

pub const usual_terms = Terms {
  extension_rate: 36.00,
  max_extension_minutes: 120,
  call_in_rate: 45.00,
  min_call_in_minutes: 180,
}

pub fn span(start: Int, end: Int) -> Span { Span { start, end } }

pub fn hours(start: Int, end: Int) -> Span { span(start * 60, end * 60) }

// A visit that takes no time to open up for or to clean after.
pub fn visit(group: Str, crowd: Crowd, event: Span) -> Visit {
  Visit { group, crowd, event, stay: event }
}

// An offer to extend a shift from `start` to `end`, or no offer if that leaves no time.
pub fn offered(kind: Kind, start: Int, end: Int) -> List<Shift> {
  if start < end { [Shift { kind, span: span(start, end) }] } else { [] }
}

// Only the timetable looks at a premium day's date, so any will do.
pub fn premium_day(when: Span, premium: Premium) -> PremiumDay {
  PremiumDay { date: date("2027-01-17"), span: when, premium }
}

// Days of a few steps each, on both sides of `0..steps`. A step is a minute unless it's given. Half
// of the days have a premium, which is whole dollars a step.
pub fn random_days(edit rng: Rng, steps: Int, step_minutes: Int = 1) -> List<PremiumDay> {
  var days = List<PremiumDay>(), start = -6
  while start < steps + 6 {
    end = start + 1 + rng.below(9)
    if rng.below(2) == 0 {
      premium = Premium(Usd(60 / step_minutes * (1 + rng.below(6))))
      days.push(premium_day(span(start * step_minutes, end * step_minutes), premium))
    }

    start = end
  }

  days
}

pub const example_json: [u8] = embed "../examples/district.json"

pub fn example() -> District { json.decode_strict<District>(example_json) }

// The example's only building.
pub fn lincoln(given: District) -> edit Building {
  given.buildings.get("Lincoln") else panic("the example has it")
}

// The example district, with each `before` in its JSON replaced by `after`.
pub fn example_with(before: Str, after: Str) -> District {
  expect example_json.contains(before)
  json.decode_strict<District>(example_json.replace(before, after))
}

// A booking in the example's building, on some days of January 2027.
pub fn booking(group: Name, room: Str, days: [Int], from: Str, to: Str, crowd: Crowd) -> Booking {
  Booking {
    group,
    building: "Lincoln",
    room,
    dates: days.map(day => date("2027-01-{day.zero_pad(2)}")),
    from: clock(from),
    to: clock(to),
    crowd,
  }
}

// A booking of the example's library for 20 people, on any dates.
pub fn library_booking(group: Name, dates: [Str], from: Str, to: Str) -> Booking {
  Booking { ..booking(group, "Library", [], from, to, 20), dates: dates.map(text => date(text)) }
}

pub fn regular_shift(custodian: Name, days: [Weekday], from: Str, to: Str) -> RegularShift {
  RegularShift { custodian, days, from: clock(from), to: clock(to) }
}

pub fn on_tuesdays(custodian: Name, from: Str, to: Str) -> RegularShift {
  regular_shift(custodian, [:tue], from, to)
}

// A building with only these shifts, and a gym that takes no time to open up or to clean.
pub fn gym_with(term_shifts: [RegularShift]) -> Building {
  Building {
    opening_minutes: 0,
    rooms: Map.of_pairs([("Gym", Room { cleaning_minutes: 0 })]),
    term_shifts,
    vacation_shifts: [],
  }
}

pub fn month(text: Str) -> BillingMonth {
  BillingMonth(YearMonth.parse(text) else panic("that's a month"))
}

pub fn date(text: Str) -> BookingDate { BookingDate(Date.parse(text) else panic("that's a date")) }

pub fn clock(text: Str) -> ClockTime { ClockTime.read(text) else panic("that's a time") }

// The example district, with only these bookings.
pub fn example_of(bookings: [Booking]) -> District { District { ..example(), bookings } }

// The example district, with more fields in its overtime terms.
pub fn example_adding(fields: Str) -> District { example_with(": 180\n", ": 180, {fields}\n") }

pub const contract_fields =
  `"premiums": {"sun": 15.00, "holiday": 30.00}, "max_call_in_minutes": 480`

// The example district with premiums and a longest call-in, and only these bookings.
pub fn contract_of(bookings: [Booking]) -> District {
  District { ..example_adding(contract_fields), bookings }
}
