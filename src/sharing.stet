// Divides the cost of an extra shift among the groups that caused it.
//
// A shift's duties are the shortfalls in which its custodian is the next one that the building
// needs. Each minute of a duty is divided among the groups that caused it, and a group pays for the
// shift in proportion to its minutes.
import ./need { Crowd, Shortfall, Visit }
import ./overtime { Usd }

pub data Share { group: Text, amount: Usd }

// A group's part of a duty, in `parts_per_minute`.
data Stake { group: Text, parts: Int }

// Every number up to 16 divides this, so an equal division is almost always exact.
const parts_per_minute = 720_720

// True if the group would need this custodian even if it had the building to itself.
spec fn needs_alone(group: Text, duty: Shortfall, crowd_limits: [Crowd]) -> Bool {
  own = duty.visits.filter(visit => visit.group == group)
  need.required_at(own, crowd_limits, duty.span.start) > duty.on_duty
}

fn would_need_alone(group: Text, duty: Shortfall, crowd_limits: [Crowd]) -> Bool {
  claim result == needs_alone(group, duty, crowd_limits)

  own = duty.visits.filter(visit => visit.group == group)
  need.required(own, crowd_limits, duty.span.start) > duty.on_duty
}

// Returns each name once, in order.
fn unique_names(take names: List<Text>) -> List<Text> {
  claim every name in result { (old names).has(name) }
  claim every name in old names { result.has(name) }

  names.sort()
  names.dedup()
  names
}

// The groups that would need the custodian on their own share a duty equally. If there are none,
// it's the combined crowd that needs one, and the groups in that crowd share by head count.
fn stakes(duty: Shortfall, crowd_limits: [Crowd]) -> List<Stake> {
  claim every stake in result { duty.visits.any(visit => visit.group == stake.group) }

  // A group that the others on duty are enough for never pays for a group that they aren't enough
  // for.
  claim if duty.visits.any(visit => needs_alone(visit.group, duty, crowd_limits)) {
    every stake in result { needs_alone(stake.group, duty, crowd_limits) }
  }

  minute = duty.span.start
  parts = duty.span.minutes() * parts_per_minute
  groups = unique_names(duty.visits.map(visit => visit.group))
  alone = groups.filter(group => would_need_alone(group, duty, crowd_limits))
  prove every visit in duty.visits {
    groups.has(visit.group)
      and if needs_alone(visit.group, duty, crowd_limits) { alone.has(visit.group) }
  }

  if not alone.is_empty() {
    return alone.map(group => Stake { group, parts: parts.ceil_div(alone.size) })
  }

  people = need.crowd(duty.visits, minute)
  duty.visits
    .filter(visit => visit.event.holds(minute))
    .map(visit => Stake { group: visit.group, parts: (parts * visit.crowd).ceil_div(people) })
}

// Returns the shares in order of the groups' names. Odd cents go to the shares that rounding down
// would cut the most, and in a tie to the earlier name.
pub fn shares(cost: Usd, duties: [Shortfall], crowd_limits: [Crowd]) -> List<Share> {
  require cost >= 0
  claim result.sum(share => share.amount.units) == cost.units
  claim every share in result { share.amount >= 0 }
  claim every share in result {
    duties.any(duty => duty.visits.any(visit => visit.group == share.group))
  }

  all_stakes = duties.flat_map(duty => stakes(duty, crowd_limits))
  prove every stake in all_stakes {
    duties.any(duty => duty.visits.any(visit => visit.group == stake.group))
  }

  groups = unique_names(all_stakes.map(stake => stake.group))
  weights =
    groups.map(group => all_stakes.sum(stake => if stake.group == group { stake.parts } else { 0 }))
  amounts = cost.split_by_weights(weights) else panic("some group causes every duty")
  List.filled_by(groups.size, i => Share { group: groups[i], amount: amounts[i] })
}
