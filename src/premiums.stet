// The extra pay that a district gives for working on certain days.
import time { Date }
import ./overtime { Usd }
import ./spans { Span }

// Dollars an hour, on top of the usual rate.
pub type Premium = Usd where 0 <= it <= 1000

pub data Premiums {
  mon: Premium = 0,
  tue: Premium = 0,
  wed: Premium = 0,
  thu: Premium = 0,
  fri: Premium = 0,
  sat: Premium = 0,
  sun: Premium = 0,
  holiday: Premium = 0,
}

// A date that has a premium, and its real minutes.
pub data PremiumDay { date: Date, span: Span, premium: Premium }
