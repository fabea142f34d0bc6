// The days on which districts are drawn, and the slow model's own arithmetic for their times.
import time { Date }
import ./clocks { ClockTime }
import ./spans { Span }

// Bookings are on days 2 to 4 from this Wednesday, so they reach a weekend. The zone is UTC.
pub const first_date = Date { year: 2027, month: 1, day: 6 }
pub const day_count = 8
pub const minutes_a_day = 1440

pub fn date_of(day: Int) -> Date { first_date.plus_days(day) else panic("that's a date") }

pub fn midnight(date: Date) -> Int { date.day_number() * minutes_a_day }

pub fn between(date: Date, from: ClockTime, to: ClockTime) -> Span {
  start = midnight(date) + from.minutes
  Span { start, end: start + (to.minutes - from.minutes).floor_mod(minutes_a_day) }
}

pub fn has(span: Span, minute: Int) -> Bool { span.start <= minute < span.end }
