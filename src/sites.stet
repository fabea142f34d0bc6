// Plans one building's extra shifts: finds its shortfalls, covers them and divides the cost.
import ./cents { Share }
import ./cover
import ./money { Usd }
import ./need { Crowd, Visit }
import ./overtime { Shift, Terms }
import ./premiums { PremiumDay }
import ./ranks
import ./sharing
import ./spans { Span }

// A building's timetable. `regular` has a span for each regular shift, and each of the `offers` is
// the longest that one of those may be extended at one end.
pub data Site {
  building: Text,
  visits: List<Visit>,
  regular: List<Span>,
  offers: List<Shift>,
  premium_days: List<PremiumDay> = [],
}

pub type ExtraShift {
  pub readonly building: Text,
  pub readonly shift: Shift,
  pub readonly paid_minutes: Int,
  pub readonly cost: Usd,
  pub readonly premium: Usd,  // the part of the cost that's owed to premium days
  pub readonly shares: List<Share>,
}
  // The groups' shares add up to the cost, to the cent, and nobody gains by one.
  claim @shares.sum(share => share.amount.units) == @cost.units
  claim every share in @shares { share.amount >= 0 }

  // The same goes for the premium, and a group's premium is within its share.
  claim @shares.sum(share => share.premium.units) == @premium.units
  claim every share in @shares { 0 <= share.premium <= share.amount }

// True if the regular staff and the extra shifts are enough at every minute.
pub spec fn Site.is_covered_by(self, extras: [ExtraShift], crowd_limits: [Crowd]) -> Bool {
  every minute: Int {
    need.on_duty_at(@regular, minute)
        + need.on_duty_at(extras.map(extra => extra.shift.span), minute)
      >= need.required_at(@visits, crowd_limits, minute)
  }
}

// True if, at some minute of `span`, the group is a reason for a custodian beyond the regular
// staff. `others` counts the custodians who come before that one, so the regular staff are all
// among them.
pub spec fn Site.is_caused_by(self, group: Text, span: Span, crowd_limits: [Crowd]) -> Bool {
  any minute in span.start..span.end {
    any others: Int {
      others >= need.on_duty_at(@regular, minute)
        and need.is_cause_at(group, @visits, crowd_limits, others, minute)
    }
  }
}

// True if the shift is paid by the terms, and only by groups that the regular staff fell short of.
pub spec fn Site.is_rightly_charged(
  self,
  extra: ExtraShift,
  crowd_limits: [Crowd],
  terms: Terms,
) -> Bool {
  extra.building == @building
    and terms.is_pay_for(extra.shift, @premium_days, extra.cost)
    and terms.is_pay_for(extra.shift, [], Usd.units(extra.cost.units - extra.premium.units))
    and every share in extra.shares { @is_caused_by(share.group, extra.shift.span, crowd_limits) }
}

// Returns the extra shifts, in order of their starts.
pub fn Site.extra_shifts(self, crowd_limits: [Crowd], terms: Terms) -> List<ExtraShift> {
  claim @is_covered_by(result, crowd_limits)
  claim every extra in result { @is_rightly_charged(extra, crowd_limits, terms) }
  claim every extra in result { extra.shift.is_on_offer(@offers) }
  claim every extra in result { terms.is_within_limit(extra.shift) }
  claim every i in 1..result.size { result[i - 1].shift.span.start <= result[i].shift.span.start }

  shortfalls = need.shortfalls(spans.all_time, @visits, crowd_limits, @regular)
  chosen = ranks.in_order(cover.cheapest(shortfalls, @offers, terms, @premium_days))

  var extras = List<ExtraShift>(), staff = copy @regular
  for shift in chosen {
    invariant staff == @regular + extras.map(extra => extra.shift.span)

    extra = @charge(shift, staff, crowd_limits, terms)
    staff.push(extra.shift.span)
    extras.push(extra)
  }

  // The search for the cheapest shifts isn't proved, so its answer is checked.
  if not need.shortfalls(spans.all_time, @visits, crowd_limits, staff).is_empty() {
    panic("the extra shifts leave a booking short of custodians")
  }

  if extras.any(extra => terms.is_too_long(extra.shift)) {
    panic("a call-in is longer than the district allows")
  }

  extras.sorted_by(extra => extra.shift.span.start)
}

// Gives the shift whatever duties `staff` leave during it, and charges the groups that cause those.
fn Site.charge(
  self,
  shift: Shift,
  staff: [Span],
  crowd_limits: [Crowd],
  terms: Terms,
) -> ExtraShift {
  proved require every minute: Int {
    need.on_duty_at(staff, minute) >= need.on_duty_at(@regular, minute)
  }

  // This is only a step toward the claims of `extra_shifts`.
  claim result.shift == shift and @is_rightly_charged(result, crowd_limits, terms)

  duties = need.shortfalls(shift.span, @visits, crowd_limits, staff)
  cost = terms.cost(shift, @premium_days)
  ordinary = terms.cost(shift, [])
  premium = cost - ordinary
  prove every duty in duties { sharing.is_needed(duty, crowd_limits) } by {
    need.same_need(@visits, crowd_limits, duty.span.start)
  }

  shares = sharing.shares(ordinary, premium, duties, crowd_limits, @premium_days)
  prove every share in shares {
    every duty in duties {
      if sharing.causes(share.group, duty, crowd_limits) {
        @is_caused_by(share.group, shift.span, crowd_limits)
      }
    }
  } by {
    need.only_those_present_matter(
      share.group, @visits, crowd_limits, duty.on_duty, duty.span.start,
    )
  }

  paid_minutes = terms.paid_minutes(shift)
  ExtraShift { building: @building, shift, paid_minutes, cost, premium, shares }
}
