// The extra pay that a district gives for working on certain days.
import time { Date }
import ./money { Usd }
import ./spans { Span }

// Dollars an hour, on top of the usual rate.
pub type Premium = Usd where 0 <= it <= 1000

pub data Premiums {
  mon: Premium = 0,
  tue: Premium = 0,
  wed: Premium = 0,
  thu: Premium = 0,
  fri: Premium = 0,
  sat: Premium = 0,
  sun: Premium = 0,
  holiday: Premium = 0,
}

// A date that has a premium, and its real minutes.
pub data PremiumDay { date: Date, span: Span, premium: Premium }

// In cents an hour.
pub spec fn premium_at(days: [PremiumDay], minute: Int) -> Int {
  days.sum(day => if day.span.start <= minute < day.span.end { day.premium.units } else { 0 })
}

pub spec fn falls_on(days: [PremiumDay], span: Span) -> Bool {
  any minute in span.start..span.end { premium_at(days, minute) > 0 }
}

// What some minutes earn, in sixtieths of a cent, when each gets the premium of its own date.
pub spec fn earned_from(days: [PremiumDay], start: Int, minutes: Int) -> Int {
  if minutes <= 0 {
    0
  } else {
    earned_from(days, start, minutes - 1) + premium_at(days, start + minutes - 1)
  }
}

pub fn earned(days: [PremiumDay], start: Int, minutes: Int) -> Int {
  claim result == earned_from(days, start, minutes)
  claim result >= 0
  claim (result > 0) == any minute in start..start + minutes { premium_at(days, minute) > 0 }

  proof same_by_day(days, start, minutes)
  proof earns_on_some_minute(days, start, minutes)
  days.sum(day => {
    day.premium.units * max(0, min(start + minutes, day.span.end) - max(start, day.span.start))
  })
}

// True if `amount` is the least that an unbroken period of `paid` minutes earns, when it includes
// the `listed` time.
pub spec fn is_least_earned(amount: Int, days: [PremiumDay], listed: Span, paid: Int) -> Bool {
  (any start in listed.end - paid..listed.start + 1 { amount == earned_from(days, start, paid) })
    and every start in listed.end - paid..listed.start + 1 {
      amount <= earned_from(days, start, paid)
    }
}

pub fn least_earned(days: [PremiumDay], listed: Span, paid: Int) -> Int {
  require paid >= listed.minutes()
  claim is_least_earned(result, days, listed, paid)
  claim result >= 0

  // Wherever the period is placed, no minute that's worked goes without its premium.
  claim result >= earned_from(days, listed.start, listed.end - listed.start)

  reach = Span { start: listed.end - paid, end: listed.start + paid }
  nearby = days.filter(day => day.span.overlaps(reach))
  prove every start in reach.start..listed.start + 1 {
    earned_from(nearby, start, paid) == earned_from(days, start, paid)
      and earned_from(days, start, paid)
        >= earned_from(days, listed.start, listed.end - listed.start)
  } by {
    longer_earns_no_less(days, listed, start, paid)
  }

  var least = earned(nearby, listed.start, paid)
  if nearby.is_empty() { return least }

  spec var best = listed.start
  for start in reach.start..listed.start {
    invariant reach.start <= best <= listed.start and least == earned_from(days, best, paid)
    invariant 0 <= least <= earned_from(days, listed.start, paid)
    invariant every tried in reach.start..start { least <= earned_from(days, tried, paid) }

    amount = earned(nearby, start, paid)
    spec best = if amount < least { start } else { best }
    least = min(least, amount)
  }

  least
}

// The rest of this file is only steps in the proofs of `earned` and `least_earned`.

spec fn earned_on(day: PremiumDay, start: Int, minutes: Int) -> Int {
  day.premium.units * max(0, min(start + minutes, day.span.end) - max(start, day.span.start))
}

// Adding up the minutes gives the same as adding up the days.
proof fn same_by_day(days: [PremiumDay], start: Int, minutes: Int) {
  claim earned_from(days, start, minutes) == days.sum(day => earned_on(day, start, minutes))

  if minutes > 0 {
    same_by_day(days, start, minutes - 1)
    one_more_minute(days, start, minutes)
  }
}

proof fn one_more_minute(days: [PremiumDay], start: Int, minutes: Int) {
  require minutes > 0
  claim days.sum(day => earned_on(day, start, minutes))
    == days.sum(day => earned_on(day, start, minutes - 1)) + premium_at(days, start + minutes - 1)
}

proof fn earns_on_some_minute(days: [PremiumDay], start: Int, minutes: Int) {
  claim earned_from(days, start, minutes) >= 0
  claim (earned_from(days, start, minutes) > 0)
    == any minute in start..start + minutes { premium_at(days, minute) > 0 }

  if minutes > 0 { earns_on_some_minute(days, start, minutes - 1) }
}

proof fn longer_earns_no_less(days: [PremiumDay], listed: Span, start: Int, minutes: Int) {
  require start <= listed.start and listed.end <= start + minutes
  claim earned_from(days, start, minutes)
    >= earned_from(days, listed.start, listed.end - listed.start)

  same_by_day(days, start, minutes)
  same_by_day(days, listed.start, listed.end - listed.start)
}
