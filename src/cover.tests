import random
import ./exhaustive { lowest_cost, lowest_cost_by_hour }
import ./money { Usd }
import ./overtime { HourlyRate, LongestCallIn, Minutes }
import ./samples { hours, premium_day, span, usual_terms }
import ./spans { minutes_a_day }

fn short(when: Span, missing: Int = 1) -> Shortfall {
  Shortfall { span: when, visits: [], on_duty: 0, required: missing }
}

fn call_in(when: Span) -> Shift { Shift { kind: :call_in, span: when } }

fn late(when: Span) -> Shift { Shift { kind: :stay_late("Ana"), span: when } }

fn early(when: Span) -> Shift { Shift { kind: :come_early("Ben"), span: when } }

test "nothing is bought when nothing is short" {
  expect cheapest([], [late(hours(18, 20))], usual_terms, []) == []
}

test "a shift is extended only as far as it's needed" {
  expect cheapest([short(hours(18, 19))], [late(hours(18, 20))], usual_terms, [])
    == [late(hours(18, 19))]
  expect cheapest([short(hours(5, 6))], [early(hours(4, 6))], usual_terms, [])
    == [early(hours(5, 6))]
}

test "an extension includes the wait for a later booking" {
  expect cheapest([short(hours(19, 20))], [late(hours(18, 20))], usual_terms, [])
    == [late(hours(18, 20))]
}

test "one custodian's extension isn't counted twice" {
  expect cheapest([short(hours(18, 20), 2)], [late(hours(18, 20))], usual_terms, [])
    == [late(hours(18, 20)), call_in(hours(18, 20))]
}

test "an extension stops where a minimum period can take over" {
  expect cheapest([short(hours(18, 22))], [late(hours(18, 20))], usual_terms, [])
    == [late(hours(18, 19)), call_in(hours(19, 22))]
}

test "a call-in waits through a short gap, but not a long one" {
  expect cheapest([short(hours(9, 10)), short(hours(13, 14))], [], usual_terms, [])
    == [call_in(hours(9, 14))]
  expect cheapest([short(hours(9, 10)), short(hours(15, 16))], [], usual_terms, []).size == 2
}

test "a call-in waits for as long as that's cheaper than two minimum periods" {
  gap = each(0..=400)
  shifts = cheapest([short(span(0, 1)), short(span(1 + gap, 2 + gap))], [], usual_terms, [])
  expect shifts.size == if gap + 2 <= 360 { 1 } else { 2 }
}

test "one extension serves two bookings that are nearly its limit apart" {
  terms = Terms { ..usual_terms, min_call_in_minutes: 0, extension_rate: 0.01 }
  expect cheapest([short(span(0, 1)), short(span(119, 120))], [late(hours(0, 2))], terms, [])
    == [late(hours(0, 2))]
}

test "a tie goes to fewer shifts, and then to an extension" {
  terms = Terms { ..usual_terms, extension_rate: 45.00, max_extension_minutes: 180 }
  offers = [late(hours(18, 21))]
  expect cheapest([short(hours(18, 24))], offers, terms, []) == [call_in(hours(18, 24))]
  expect cheapest([short(hours(18, 21))], offers, terms, []) == [late(hours(18, 21))]
}

test "the highest rate and the longest periods fit the network's costs" {
  terms = Terms {
    extension_rate: 1000,
    max_extension_minutes: 1440,
    call_in_rate: 1000,
    min_call_in_minutes: 1440,
  }

  shifts = cheapest([short(hours(0, 25)), short(hours(73, 98))], [late(hours(0, 24))], terms, [])
  expect shifts.sum(shift => terms.cost(shift, [])) == 50_000
}

test "a need that doesn't change for months fits them too" {
  terms = Terms { ..usual_terms, call_in_rate: 1000 }
  expect cheapest([short(hours(0, 2400))], [], terms, []) == [call_in(hours(0, 2400))]
}

test "no other choice of shifts is cheaper" (seed: u32) { check_cheapest(seed, longest_need: 5) }

// Waiting through a gap pays best when the needs on each side of it are brief.
test "no other choice is cheaper for brief needs" (seed: u32) {
  check_cheapest(seed, longest_need: 1)
}

test "no other choice is cheaper with premiums" (seed: u32) {
  check_cheapest(seed, longest_need: each(1, 5), has_premiums: true)
}

test "a tie that a premium has no part in goes as it does without one" (seed: u32) {
  var rng = random.new(seed), shortfalls = List<Shortfall>(), start = 0
  for _ in 0..6 {
    end = start + 15 * (1 + rng.below(12))
    shortfalls.push(short(span(start, end), 1 + rng.below(3)))
    start = end + 15 * rng.below(4)
  }

  // The premium is the same all along, and so only raises the one rate that's paid.
  midnight = rng.below(start)
  days = [
    premium_day(span(-minutes_a_day, midnight), 15.00),
    premium_day(span(midnight, 2 * minutes_a_day), 15.00),
  ]
  expect cheapest(shortfalls, [], usual_terms, days) == cheapest(shortfalls, [], usual_terms, [])
}

fn check_cheapest(seed: u32, longest_need: Int, has_premiums: Bool = false) {
  var rng = random.new(seed)
  terms = Terms {
    // These rates are whole dollars a minute, so nothing is rounded.
    extension_rate: HourlyRate(Usd(60 * (1 + rng.below(4)))),
    max_extension_minutes: Minutes(if rng.below(2) == 0 { 5 } else { 1 + rng.below(4) }),
    call_in_rate: HourlyRate(Usd(60 * (1 + rng.below(4)))),
    min_call_in_minutes: Minutes(rng.below(6)),
  }

  var missing = List<Int>(), shortfalls = List<Shortfall>(), offers = List<Shift>()
  while missing.size < 12 {
    count = if rng.below(3) == 0 { 0 } else { 1 + rng.below(3) }
    length = 1 + rng.below(if count == 0 { 11 } else { longest_need })
    if count > 0 {
      shortfalls.push(short(span(missing.size, missing.size + length), count))
    }

    missing += List.filled(length, count)
  }

  for _ in 0..rng.below(4) {
    start = rng.below(missing.size + 3) - 3
    reach = span(start, start + 1 + rng.below(terms.max_extension_minutes))
    offers.push(if rng.below(2) == 0 { late(reach) } else { early(reach) })
  }

  days: List<PremiumDay> = if has_premiums {
    samples.random_days(edit rng, missing.size)
  } else {
    []
  }

  shifts = cheapest(shortfalls, offers, terms, days)
  for minute, count in missing {
    expect shifts.count(shift => shift.span.holds(minute)) >= count
  }

  expect shifts.sum(shift => terms.cost(shift, days)).units
    == lowest_cost(missing, offers, terms, days)
}

test "a longest call-in includes its waits, and doesn't limit an extension" {
  terms = Terms { ..usual_terms, max_call_in_minutes: 240, max_extension_minutes: 300 }
  expect cheapest([short(hours(9, 10)), short(hours(13, 14))], [], terms, [])
    == [call_in(hours(9, 10)), call_in(hours(13, 14))]
  expect cheapest([short(hours(18, 23))], [late(hours(18, 23))], terms, []) == [late(hours(18, 23))]
}

test "a steady need gets the fewest call-ins, and no more pay than their minimums force" (
  seed: u32,
) {
  var rng = random.new(seed)
  longest = 60 + rng.below(1381)
  minimum = longest - rng.below(1 + if rng.below(2) == 0 { 20 } else { longest })
  terms = Terms {
    ..usual_terms,
    call_in_rate: 60.00,
    min_call_in_minutes: Minutes(minimum),
    max_call_in_minutes: LongestCallIn(longest),
  }

  (start, length) = (rng.below(20_000) - 10_000, 1 + rng.below(10_000))
  shifts = cheapest([short(span(start, start + length))], [], terms, [])
  expect shifts.size == length.ceil_div(longest)
  expect shifts.all(shift => shift.span.minutes() <= longest)
  expect shifts.sum(shift => terms.cost(shift, [])) == Usd(max(length, shifts.size * minimum))
}

test "no other choice is cheaper with a longest call-in" (seed: u32, has_premiums: Bool) {
  var rng = random.new(seed)
  longest = 1 + rng.below(5)
  terms = Terms {
    extension_rate: HourlyRate(Usd(1 + rng.below(4))),
    max_extension_minutes: 240,
    call_in_rate: HourlyRate(Usd(1 + rng.below(4))),
    min_call_in_minutes: Minutes(60 * max(0, longest - rng.below(4))),
    max_call_in_minutes: LongestCallIn(60 * longest),
  }

  var missing = List<Int>(), shortfalls = List<Shortfall>(), offers = List<Shift>()
  while missing.size < 20 {
    (count, length) = (rng.below(3), 1 + rng.below(14))
    if count > 0 {
      shortfalls.push(short(hours(missing.size, missing.size + length), count))
    }

    missing += List.filled(length, count)
  }

  for _ in 0..rng.below(4) {
    start = rng.below(missing.size + 3) - 3
    reach = hours(start, start + 1 + rng.below(4))
    offers.push(if rng.below(2) == 0 { late(reach) } else { early(reach) })
  }

  days = samples.random_days(edit rng, missing.size, step_minutes: 60).filter(_ => has_premiums)
  shifts = cheapest(shortfalls, offers, terms, days)
  for minute in 0..missing.size * 60 {
    expect shifts.count(shift => shift.span.holds(minute)) >= missing[minute / 60]
  }

  expect shifts.all(shift => shift.kind is not :call_in or shift.span.minutes() <= longest * 60)
  expect shifts.sum(shift => terms.cost(shift, days)).units
    == lowest_cost_by_hour(missing, offers, terms, days)
}
