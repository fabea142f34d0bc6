// Divides money in proportion to weights of any size, and rounds only to the cent.
import big { Nat }
import ./money { Usd }
import ./spellings

pub data Weight { group: Text, size: Nat }

// `premium` is the part of the amount that's owed to premium days.
pub data Share { group: Text, amount: Usd, premium: Usd = 0 }

// A share that has been rounded down, and a measure of how much that cut from it.
data Rounded { share: Share, cut: Nat }

spec fn total_of(weights: [Weight]) -> Int { weights.sum(weight => weight.size.value()) }

// True if the share is its exact part of `cost` rounded down, or one cent more.
pub spec fn is_in_proportion(share: Share, cost: Usd, weights: [Weight]) -> Bool {
  whole = total_of(weights)
  whole > 0 and any weight in weights {
    weight.group == share.group
      and 0 <= share.amount.units - cost.units * weight.size.value() / whole <= 1
  }
}

// Returns the shares in order of the groups' names. Odd cents go to the shares that rounding down
// would cut the most, and in a tie to the earlier weight.
pub fn split(cost: Usd, weights: [Weight]) -> List<Share> {
  require cost >= 0, not weights.is_empty()
  claim result.sum(share => share.amount.units) == cost.units
  claim every share in result { share.amount >= 0 and is_in_proportion(share, cost, weights) }
  claim every share in result { share.premium == 0 }

  var rounded = rounded_down(cost, weights)
  rounded.sort_with((a, b) => a.cut.compare(b.cut) > 0)
  var odd_cents = cost.units - rounded.sum(one => one.share.amount.units), shares = List<Share>()
  for i, one in rounded {
    invariant 0 <= odd_cents <= rounded.size - i
    invariant shares.sum(share => share.amount.units) + odd_cents
      == cost.units - rounded[i..].sum(rest => rest.share.amount.units)

    extra = if odd_cents > 0 { 1 } else { 0 }
    odd_cents -= extra
    shares.push(Share { ..one.share, amount: Usd.units(one.share.amount.units + extra) })
  }

  shares.sorted_by(share => spellings.key(share.group))
}

// Adds each group's share of a premium to its share of the ordinary cost, and keeps their order.
pub fn with_premiums(ordinary: [Share], of_premium: [Share]) -> List<Share> {
  proved require every share in ordinary { share.amount >= 0 and share.premium == 0 }
  proved require every share in of_premium { share.amount >= 0 }
  claim result.sum(share => share.premium.units) == of_premium.sum(share => share.amount.units)
  claim result.sum(share => share.amount.units)
    == ordinary.sum(share => share.amount.units) + of_premium.sum(share => share.amount.units)
  claim every share in result {
    0 <= share.premium <= share.amount
      and (of_premium.any(part => part.group == share.group)
        or (share.premium == 0 and ordinary.any(part => part.group == share.group)))
  }

  var shares = copy ordinary
  for part in of_premium {
    edit share = shares.first_where(one => one.group == part.group)
      else panic("whoever needed a shift has a share of its ordinary cost")
    share.amount += part.amount
    share.premium += part.amount
  }

  shares
}

fn rounded_down(cost: Usd, weights: [Weight]) -> List<Rounded> {
  require cost >= 0, not weights.is_empty()
  claim total_of(weights) > 0
  claim 0 <= cost.units - result.sum(one => one.share.amount.units) <= result.size
  claim every one in result { one.share.premium == 0 }
  claim every one in result {
    one.share.amount >= 0 and any weight in weights {
      weight.group == one.share.group
        and one.share.amount.units == cost.units * weight.size.value() / total_of(weights)
    }
  }

  var whole = Nat.zero()
  for i, weight in weights {
    invariant whole.value() == total_of(weights[..i])

    whole = whole.add(weight.size)
  }

  all_cents = Nat.from_u64(u64(cost.units))
  var rounded = List<Rounded>()
  spec var cuts = 0
  for i, weight in weights {
    invariant rounded.size == i and (i == 0 or whole.value() > 0)
    invariant 0 <= cuts <= i * whole.value()
    invariant rounded.sum(one => one.share.amount.units) * whole.value() + cuts
      == cost.units * total_of(weights[..i])

    exact = all_cents.mul(weight.size).div_rem(whole) else panic("some weight isn't zero")
    cents = exact.quotient.to_u64() else panic("a share is no more than the cost")
    spec cuts += exact.remainder.value()
    share = Share { group: weight.group, amount: Usd.units(Int(cents)) }
    rounded.push(Rounded { share, cut: exact.remainder })
  }

  rounded
}
