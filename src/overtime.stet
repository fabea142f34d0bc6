// The district's overtime terms, and what an extra shift costs under them.
import json { Json }
import ./money { Usd }
import ./premiums { PremiumDay, Premiums }
import ./spans { Span, minutes_a_day }

pub type HourlyRate = Usd where 0.01 <= it <= 1000

// A length of time that the district sets, up to a day.
pub type Minutes = Int where 0 <= it <= minutes_a_day

pub type LongestCallIn = Int where 60 <= it <= minutes_a_day

pub data Terms {
  extension_rate: HourlyRate,
  max_extension_minutes: Minutes,  // at each end of a regular shift
  call_in_rate: HourlyRate,
  min_call_in_minutes: Minutes,
  premiums: Premiums = Premiums {},
  max_call_in_minutes: LongestCallIn? = none,
}
  where (max_call_in_minutes else minutes_a_day) >= min_call_in_minutes,
    "max_call_in_minutes is less than min_call_in_minutes"

Terms is Json { null_is_none = false }

pub type Kind = come_early(custodian: Text) | stay_late(custodian: Text) | call_in

// Returns none for a call-in, which is whoever can come.
pub fn Kind.custodian(self) -> Text? {
  match self {
    :come_early(name) | :stay_late(name) => name
    :call_in => none
  }
}

// Time that one custodian works outside the regular shifts.
pub data Shift { kind: Kind, span: Span }

// True if this is the `offer`, or the offer cut short at the end that's away from its regular
// shift.
pub spec fn Shift.is_part_of(self, offer: Shift) -> Bool {
  @kind == offer.kind
    and if @kind is :come_early(_) {
      @span.start >= offer.span.start and @span.end == offer.span.end
    } else {
      @span.start == offer.span.start and @span.end <= offer.span.end
    }
}

pub spec fn Shift.is_on_offer(self, offers: [Shift]) -> Bool {
  @kind is :call_in or offers.any(offer => @is_part_of(offer))
}

// True unless it's a call-in that's longer than the terms allow.
pub spec fn Terms.is_within_limit(self, shift: Shift) -> Bool {
  if shift.kind is :call_in and @max_call_in_minutes is some(longest) {
    shift.span.end - shift.span.start <= longest
  }
}

pub fn Terms.is_too_long(self, shift: Shift) -> Bool {
  claim result == not @is_within_limit(shift)

  shift.kind is :call_in
    and @max_call_in_minutes is some(longest)
    and shift.span.minutes() > longest
}

pub fn Terms.rate(self, kind: Kind) -> HourlyRate {
  match kind {
    :come_early(_) | :stay_late(_) => @extension_rate
    :call_in => @call_in_rate
  }
}

pub fn Terms.paid_minutes(self, shift: Shift) -> Int {
  match shift.kind {
    :come_early(_) | :stay_late(_) => shift.span.minutes()
    :call_in => max(shift.span.minutes(), @min_call_in_minutes)
  }
}

// True if `cost` is the pay for the whole shift, or for the minimum period if that's longer and
// it's a call-in, with the premiums that those minutes earn. It's rounded once, to the nearest
// cent, and half a cent goes to the custodian.
pub spec fn Terms.is_pay_for(self, shift: Shift, days: [PremiumDay], cost: Usd) -> Bool {
  worked = shift.span.end - shift.span.start
  (rate, paid) = if shift.kind is :call_in {
    (@call_in_rate, max(worked, @min_call_in_minutes))
  } else {
    (@extension_rate, worked)
  }

  any premium: Int {
    premiums.is_least_earned(premium, days, shift.span, paid)
      and -30 < cost.units * 60 - (rate.units * paid + premium) <= 30
  }
}

// In sixtieths of a cent, which is cents an hour times minutes.
pub fn Terms.unrounded_pay(self, shift: Shift, days: [PremiumDay]) -> Int {
  paid = @paid_minutes(shift)
  @rate(shift.kind).units * paid + premiums.least_earned(days, shift.span, paid)
}

pub fn Terms.cost(self, shift: Shift, days: [PremiumDay]) -> Usd {
  claim @is_pay_for(shift, days, result)
  claim result >= 0

  Usd.units(@unrounded_pay(shift, days)).div(60, :half_up)
}
