fn amounts(cost: Usd, sizes: [Nat]) -> List<Usd> {
  weights = List.filled_by(sizes.size, i => Weight { group: i.zero_pad(4), size: sizes[i] })
  split(cost, weights).map(share => share.amount)
}

test "small weights are divided as std's largest remainder method divides them" (
  cents: u32,
  first: u8,
  others: List<u8>,
) {
  sizes = [Int(first) + 1] + others.map(size => Int(size))
  cost = Usd.units(cents)
  expect amounts(cost, sizes.map(size => Nat.from_u64(u64(size)))) == cost.split_by_weights(sizes)
}

test "the least difference between two huge weights settles the odd cent" {
  huge = Nat.from_u64(1).shl(200)
  expect amounts(0.03, [huge, huge]) == [0.02, 0.01]
  expect amounts(0.03, [huge, huge.add(Nat.from_u64(1))]) == [0.01, 0.02]
}
