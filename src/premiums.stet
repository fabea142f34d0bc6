// The extra pay that a district gives for working on certain days.
import time { Date }
import ./overtime { Usd }
import ./spans { Span }

// Dollars an hour, on top of the usual rate.
pub type Premium = Usd where 0 <= it <= 1000

pub data Premiums {
  mon: Premium = 0,
  tue: Premium = 0,
  wed: Premium = 0,
  thu: Premium = 0,
  fri: Premium = 0,
  sat: Premium = 0,
  sun: Premium = 0,
  holiday: Premium = 0,
}

// A date that has a premium, and its real minutes.
pub data PremiumDay { date: Date, span: Span, premium: Premium }

// In cents an hour.
pub spec fn premium_at(days: [PremiumDay], minute: Int) -> Int {
  days.sum(day => if day.span.start <= minute < day.span.end { day.premium.units } else { 0 })
}

pub spec fn falls_on(days: [PremiumDay], span: Span) -> Bool {
  any minute in span.start..span.end { premium_at(days, minute) > 0 }
}

// What some minutes earn, in sixtieths of a cent, when each gets the premium of its own date.
pub spec fn earned_from(days: [PremiumDay], start: Int, minutes: Int) -> Int {
  if minutes <= 0 {
    0
  } else {
    earned_from(days, start, minutes - 1) + premium_at(days, start + minutes - 1)
  }
}

pub fn earned(days: [PremiumDay], start: Int, minutes: Int) -> Int {
  claim result == earned_from(days, start, minutes)
  claim result >= 0

  days.sum(day => {
    day.premium.units * max(0, min(start + minutes, day.span.end) - max(start, day.span.start))
  })
}

// True if `amount` is the least that an unbroken period of `paid` minutes earns, when it includes
// the `listed` time.
pub spec fn is_least_earned(amount: Int, days: [PremiumDay], listed: Span, paid: Int) -> Bool {
  (any start in listed.end - paid..listed.start + 1 { amount == earned_from(days, start, paid) })
    and every start in listed.end - paid..listed.start + 1 {
      amount <= earned_from(days, start, paid)
    }
}

pub fn least_earned(days: [PremiumDay], listed: Span, paid: Int) -> Int {
  require paid >= listed.minutes()
  claim is_least_earned(result, days, listed, paid)
  claim result >= 0

  reach = Span { start: listed.end - paid, end: listed.start + paid }
  nearby = days.filter(day => day.span.overlaps(reach))
  if nearby.is_empty() { return 0 }

  var least = earned(nearby, listed.start, paid)
  for start in reach.start..listed.start { least = min(least, earned(nearby, start, paid)) }
  least
}
