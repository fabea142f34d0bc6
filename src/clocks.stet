// Converts between the district's wall clocks and spans of real minutes.
import time { Date }
import zone { Zone }
import ./spans { Span, minutes_a_day }

// A time of day, written as HH:MM. The midnight at the end of a day is 24:00.
pub data ClockTime { minutes: MinuteOfDay }

type MinuteOfDay = Int where 0 <= it <= minutes_a_day

pub ClockTime is Shown {
  fn text(self) -> Text {
    "{(@minutes / 60).zero_pad(2)}:{(@minutes % 60).zero_pad(2)}"
  }
}

pub ClockTime is FromText {
  misfit = "must be a time from 00:00 to 24:00, as HH:MM on the 24-hour clock"

  fn read(text: Str) -> ClockTime? {
    // Any other way of writing a time could mean something else, as 1:00 does on a 12-hour clock.
    claim if result is some(clock) { is_written_as(clock, text.bytes) }

    (hour, some(minute)) = text.cut(':') else return none
    if hour.size != 2 or minute.size != 2 { return none }
    hours = try hour.parse_digits(10)
    minutes = try minute.parse_digits(10)
    if minutes > 59 { return none }
    ClockTime { minutes: try MinuteOfDay.of(hours * 60 + minutes) }
  }
}

// True if `text` is the time's four digits on the 24-hour clock, with a colon in the middle.
spec fn is_written_as(clock: ClockTime, text: [u8]) -> Bool {
  (hours, minutes) = (clock.minutes / 60, clock.minutes % 60)
  text.size == 5
    and text[0] == '0' + hours / 10
    and text[1] == '0' + hours % 10
    and text[2] == ':'
    and text[3] == '0' + minutes / 10
    and text[4] == '0' + minutes % 10
}

// Returns the real time between two clock times, which ends on the next day if `to` is before
// `from`. Returns none if no time passes, as when the clocks skip all of it.
pub fn span_on(date: Date, from: ClockTime, to: ClockTime, time_zone: Zone) -> Span? {
  start = minute_at(date, from.minutes, time_zone)
  overnight = if to.minutes < from.minutes { minutes_a_day } else { 0 }
  end = minute_at(date, to.minutes + overnight, time_zone)
  if start < end { Span { start, end } } else { none }
}

// Returns the real time from a date's midnight to the next, or none if the clocks skip all of it.
pub fn whole_day(date: Date, time_zone: Zone) -> Span? {
  span_on(date, ClockTime { minutes: 0 }, ClockTime { minutes: minutes_a_day }, time_zone)
}

// A time that the clocks show twice is the first, and one that they skip is the moment when they
// jump. So a later clock time is never an earlier minute, and shifts that meet on paper really do.
fn minute_at(date: Date, minutes_after_midnight: Int, time_zone: Zone) -> Int {
  as_utc = date.start_of_day() + 1m * minutes_after_midnight
  wall = zone.LocalTime { date: time.date(as_utc), time: time.time_of_day(as_utc) }
  instant = match time_zone.to_moment(wall) {
    :unique(only) => only
    :ambiguous(first, _) => first
    :skipped(before, _) => time_zone.next_change(before) else panic("the clocks jump after this")
  }

  instant.seconds().floor_div(60)
}

pub fn moment(minute: Int) -> Moment { Moment.from_seconds(minute * 60) }
