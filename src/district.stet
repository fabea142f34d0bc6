// What the district supplies. Each of these types can be read from JSON.
import json { Json }
import time { Date }
import unicode
import ./clocks { ClockTime }
import ./need { Crowd }
import ./overtime { Minutes, Terms }
import ./premiums { Premium, Premiums }
import ./spans

pub data District {
  time_zone: Text,  // an IANA name, such as America/Chicago
  school_terms: List<SchoolTerm>,  // Every other day is vacation.
  holidays: List<Date> = [],  // No regular shift starts on these.
  crowd_limits: List<Crowd>,  // A building needs another custodian for each that its crowd exceeds.
  overtime: Terms,
  buildings: Map<Text, Building>,
  bookings: List<Booking>,
}

pub District is Json

// Includes both dates.
pub data SchoolTerm { from: Date, to: Date } where from <= to, "ends before it starts"

pub data Building {
  opening_minutes: Minutes,
  rooms: Map<Text, Room>,
  term_shifts: List<RegularShift>,
  vacation_shifts: List<RegularShift>,
}

pub data Room { cleaning_minutes: Minutes }

// `days` are those on which the shift starts. It ends on the next day if `to` is before `from`.
pub data RegularShift { custodian: Name, days: List<Weekday>, from: ClockTime, to: ClockTime }
  where from.minutes - to.minutes is not 0 | spans.minutes_a_day, "starts and ends at the same time"

pub type Weekday = mon | tue | wed | thu | fri | sat | sun

// It ends on the next day if `to` is before `from`.
pub data Booking {
  group: Name,
  building: Text,
  room: Text,
  dates: List<BookingDate>,
  from: ClockTime,
  to: ClockTime,
  crowd: Crowd,
}

// This leaves room in the calendar for the shifts on the days around a booking.
pub type BookingDate = Date where 1 <= it.year <= 9998, "must be in the years 1 to 9998"

pub type Name = Text where not unicode.trim(it).is_empty(), "can't be blank"

// The building's shifts for that day of the week, in term time or in vacation, unless it's a
// holiday.
pub spec fn District.shifts_for(self, building: Building, date: Date) -> [RegularShift] {
  is_vacation = every term in @school_terms { date < term.from or term.to < date }
  is_working_day = every holiday in @holidays { holiday != date }
  (if is_vacation { building.vacation_shifts } else { building.term_shifts }).filter(
    shift => is_working_day and any day in shift.days { Int(day) + 1 == date.weekday() }
  )
}

// Returns the building's regular shifts that start on `date`.
pub fn District.shifts_on(self, building: Building, date: Date) -> List<RegularShift> {
  claim result == @shifts_for(building, date)

  if @holidays.has(date) { return [] }
  is_term_time = @school_terms.any(term => term.from <= date <= term.to)
  roster = if is_term_time { building.term_shifts } else { building.vacation_shifts }
  weekday = Weekday.all[date.weekday() - 1]
  roster.filter(shift => shift.days.has(weekday))
}

// The premium for that day of the week, or on a holiday the higher of that and the holiday premium.
pub spec fn District.premium_for(self, date: Date) -> Premium {
  listed = @overtime.premiums
  by_weekday = match date.weekday() {
    1 => listed.mon
    2 => listed.tue
    3 => listed.wed
    4 => listed.thu
    5 => listed.fri
    6 => listed.sat
    else => listed.sun
  }

  is_holiday = any holiday in @holidays { holiday == date }
  if is_holiday and listed.holiday > by_weekday { listed.holiday } else { by_weekday }
}

pub fn District.premium_on(self, date: Date) -> Premium {
  claim result == @premium_for(date)

  Premiums { mon, tue, wed, thu, fri, sat, sun, holiday } = @overtime.premiums
  by_weekday = [mon, tue, wed, thu, fri, sat, sun][date.weekday() - 1]
  if @holidays.has(date) { max(by_weekday, holiday) } else { by_weekday }
}
