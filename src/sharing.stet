// Divides the cost of an extra shift among the groups that caused it.
//
// A shift's duties are the shortfalls in which its custodian is the next one that the building
// needs. Each minute of a duty is divided among the groups that caused it, and a group pays for the
// shift in proportion to its minutes. The shift's premium is divided separately, with each minute
// weighted by the premium of its date.
import big { Nat }
import ./cents { Share, Weight }
import ./money { Usd }
import ./need { Crowd, Shortfall, Visit }
import ./premiums { PremiumDay }
import ./spellings

// A group's part of a duty, which is `parts / divisor` of the unit that the duty is weighed in.
data Stake { group: Text, parts: Int, divisor: Int }

// True if the group would need this custodian even if it had the building to itself.
spec fn needs_alone(group: Text, duty: Shortfall, crowd_limits: [Crowd]) -> Bool {
  need.required_alone_at(group, duty.visits, crowd_limits, duty.span.start) > duty.on_duty
}

pub spec fn causes(group: Text, duty: Shortfall, crowd_limits: [Crowd]) -> Bool {
  need.is_cause_at(group, duty.visits, crowd_limits, duty.on_duty, duty.span.start)
}

pub spec fn needs_on_premium_day(
  group: Text,
  duties: [Shortfall],
  crowd_limits: [Crowd],
  days: [PremiumDay],
) -> Bool {
  duties.any(duty => premiums.falls_on(days, duty.span) and causes(group, duty, crowd_limits))
}

// True if the duty's visits do need more custodians than are there.
pub spec fn is_needed(duty: Shortfall, crowd_limits: [Crowd]) -> Bool {
  duty.on_duty < need.required_at(duty.visits, crowd_limits, duty.span.start)
}

fn would_need_alone(group: Text, duty: Shortfall, crowd_limits: [Crowd]) -> Bool {
  claim result == needs_alone(group, duty, crowd_limits)

  own = duty.visits.filter(visit => visit.group == group)
  need.required(own, crowd_limits, duty.span.start) > duty.on_duty
}

// Returns each name once.
fn unique_names(take names: List<Text>) -> List<Text> {
  claim every name in result { (old names).has(name) }
  claim every name in old names { result.has(name) }

  names.sort()
  names.dedup()
  names
}

// The groups that would need the custodian on their own share a duty equally. If there are none,
// it's the combined crowd that needs one, and the groups in that crowd share by head count.
fn stakes(duty: Shortfall, weight: Int, crowd_limits: [Crowd]) -> List<Stake> {
  proved require is_needed(duty, crowd_limits)
  claim every stake in result { causes(stake.group, duty, crowd_limits) }

  // A group that the others on duty are enough for never pays for a group that they aren't enough
  // for.
  claim if duty.visits.any(visit => needs_alone(visit.group, duty, crowd_limits)) {
    every stake in result { needs_alone(stake.group, duty, crowd_limits) }
  }

  // The duty is divided in full.
  claim not result.is_empty()
  claim every stake in result { result.sum(other => other.parts) == weight * stake.divisor }

  minute = duty.span.start
  groups = unique_names(duty.visits.map(visit => visit.group))
  alone = groups.filter(group => would_need_alone(group, duty, crowd_limits))
  prove every visit in duty.visits {
    groups.has(visit.group)
      and if needs_alone(visit.group, duty, crowd_limits) { alone.has(visit.group) }
  }

  if not alone.is_empty() {
    return alone.map(group => Stake { group, parts: weight, divisor: alone.size })
  }

  people = need.crowd(duty.visits, minute)
  proof head_counts_add_up(duty.visits, minute, weight)
  duty.visits
    .filter(visit => visit.event.holds(minute))
    .map(visit => Stake { group: visit.group, parts: weight * visit.crowd, divisor: people })
}

// This is only a step in the proof of `stakes`.
proof fn head_counts_add_up(visits: [Visit], minute: Int, weight: Int) {
  claim visits
      .filter(visit => visit.event.start <= minute < visit.event.end)
      .sum(visit => weight * visit.crowd)
    == weight * need.crowd_at(visits, minute)
}

// Nobody has a stake in the premium for a duty that's wholly on days without one.
fn premium_stakes(duty: Shortfall, crowd_limits: [Crowd], days: [PremiumDay]) -> List<Stake> {
  proved require is_needed(duty, crowd_limits)

  // These are only steps toward the claims of `shares`.
  claim result.is_empty() == not premiums.falls_on(days, duty.span)
  claim every stake in result { causes(stake.group, duty, crowd_limits) }

  earned = premiums.earned(days, duty.span.start, duty.span.minutes())
  if earned > 0 { stakes(duty, earned, crowd_limits) } else { [] }
}

// Adds up each group's stakes, in order of name. They're brought to a common divisor first, since
// any rounding here could move an odd cent to the wrong group.
fn weights(all_stakes: [Stake]) -> List<Weight> {
  // These are only steps toward the claims of `shares`.
  claim every weight in result { all_stakes.any(stake => stake.group == weight.group) }
  claim result.is_empty() == all_stakes.is_empty()

  var common = natural(1)
  for divisor in Set.of(all_stakes.map(stake => stake.divisor)) {
    common = common.mul(natural(divisor))
  }

  unique_names(all_stakes.map(stake => stake.group))
    .sorted_by(group => spellings.key(group))
    .map(group => Weight { group, size: weight_of(group, all_stakes, common) })
}

// Returns no weights if none of the duties is on a day with a premium.
fn premium_weights(duties: [Shortfall], crowd_limits: [Crowd], days: [PremiumDay]) -> List<Weight> {
  proved require every duty in duties { is_needed(duty, crowd_limits) }

  // These are only steps toward the claims of `shares`.
  claim every duty in duties {
    if premiums.falls_on(days, duty.span) { not result.is_empty() }
  }

  claim every weight in result {
    needs_on_premium_day(weight.group, duties, crowd_limits, days)
  }

  weights(duties.flat_map(duty => premium_stakes(duty, crowd_limits, days)))
}

fn weight_of(group: Text, all_stakes: [Stake], common: Nat) -> Nat {
  var total = Nat.zero()
  for stake in all_stakes {
    if stake.group != group { continue }
    scale = common.div_rem(natural(stake.divisor)) else panic("somebody shares every duty")
    total = total.add(scale.quotient.mul(natural(stake.parts)))
  }

  total
}

fn natural(number: Int) -> Nat { Nat.from_u64(u64(number)) }

// Returns the shares in order of the groups' names. In each of the two parts, odd cents go to the
// shares that rounding down would cut the most, and in a tie to the earlier name.
pub fn shares(
  ordinary: Usd,
  premium: Usd,
  duties: [Shortfall],
  crowd_limits: [Crowd],
  days: [PremiumDay],
) -> List<Share> {
  require ordinary >= 0, premium >= 0
  proved require every duty in duties { is_needed(duty, crowd_limits) }
  claim result.sum(share => share.amount.units) == ordinary.units + premium.units
  claim result.sum(share => share.premium.units) == premium.units
  claim every share in result { 0 <= share.premium <= share.amount }
  claim every share in result { duties.any(duty => causes(share.group, duty, crowd_limits)) }

  // If anybody needed the shift on a premium day, only those who did pay any of its premium.
  claim if duties.any(duty => premiums.falls_on(days, duty.span)) {
    every share in result {
      share.premium == 0 or needs_on_premium_day(share.group, duties, crowd_limits, days)
    }
  }

  by_minute = weights(duties.flat_map(duty => stakes(duty, duty.span.minutes(), crowd_limits)))
  prove every weight in by_minute { duties.any(duty => causes(weight.group, duty, crowd_limits)) }
  of_ordinary = cents.split(ordinary, by_minute)
  prove every share in of_ordinary { duties.any(duty => causes(share.group, duty, crowd_limits)) }
  if premium == 0 { return of_ordinary }

  by_premium = premium_weights(duties, crowd_limits, days)
  of_premium = cents.split(premium, if by_premium.is_empty() { by_minute } else { by_premium })
  prove every share in of_premium { duties.any(duty => causes(share.group, duty, crowd_limits)) }
  prove if not by_premium.is_empty() {
    every share in of_premium {
      needs_on_premium_day(share.group, duties, crowd_limits, days)
    }
  }

  cents.with_premiums(of_ordinary, of_premium)
}
