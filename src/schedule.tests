import random { Rng }
import ./evenings { Evening, each_hundred, random_evening }
import ./exhaustive { lowest_cost, lowest_cost_by_hour }
import ./flow
import ./money { Usd }
import ./need { Visit }
import ./overtime { HourlyRate, LongestCallIn, Minutes }
import ./premiums
import ./samples { hours, offered, span, usual_terms, visit }

// Ana works until 10:00 and again from 12:00.
const late = Shift { kind: :stay_late("Ana"), span: Span { start: 600, end: 720 } }
const early = Shift { kind: :come_early("Ana"), span: Span { start: 600, end: 720 } }

fn site(building: Str, visits: [Visit], offers: [Shift]) -> Site {
  Site { building, visits, regular: [], offers }
}

fn shifts(all_sites: [Site], terms: Terms = usual_terms) -> List<Shift> {
  plan_buildings(all_sites, [100], terms)
    .flat_map(plan => plan.extra_shifts.map(extra => extra.shift))
}

test "either end of a break can be worked, or both if they don't meet" {
  visits = [visit("Scouts", 10, span(600, 620)), visit("Choir", 10, span(640, 720))]
  expect shifts([site("Lincoln", visits, [late, early])])
    == [Shift { ..late, span: span(600, 620) }, Shift { ..early, span: span(640, 720) }]
}

test "one custodian isn't counted as two during a break" {
  planned = shifts([site("Lincoln", [visit("League", 200, hours(10, 12))], [late, early])])
  expect planned == [late, Shift { kind: :call_in, span: hours(10, 12) }]
}

test "a custodian isn't in two buildings at once" {
  planned = shifts([
    site("Lincoln", [visit("Scouts", 10, span(600, 690))], [late]),
    site("Adams", [visit("Choir", 10, span(630, 720))], [early]),
  ])
  expect planned
    == [Shift { ..late, span: span(600, 690) }, Shift { kind: :call_in, span: span(630, 720) }]
}

test "an early start still works what the late stay leaves of a divided break" {
  terms = Terms { ..usual_terms, min_call_in_minutes: 0 }
  planned = shifts(
    [
      site("Lincoln", [visit("Scouts", 10, span(600, 690))], [late]),
      site("Adams", [visit("Choir", 10, span(630, 720))], [early]),
    ],
    terms,
  )
  expect planned == [
    Shift { ..late, span: span(600, 690) },
    Shift { kind: :call_in, span: span(630, 690) },
    Shift { ..early, span: span(690, 720) },
  ]
}

test "a custodian doesn't wait through a break when coming early would do" {
  need = span(705, 720)
  expect shifts([site("Lincoln", [visit("League", 200, need)], [late, early])])
    == [Shift { ..early, span: need }, Shift { kind: :call_in, span: need }]
}

// Staying until 11:00 would save Lincoln $2.25, and cost Adams $90.
test "a late stay gives way to an early start that saves more" {
  planned = shifts([
    site("Lincoln", [visit("Scouts", 10, hours(10, 14))], [late]),
    site("Adams", [visit("Choir", 10, span(645, 720))], [early]),
  ])
  expect planned == [
    Shift { ..late, span: span(600, 645) },
    Shift { kind: :call_in, span: span(645, 840) },
    Shift { ..early, span: span(645, 720) },
  ]
}

// How many custodians a building is missing in each of 8 minutes.
fn random_need(edit rng: Rng) -> List<Int> {
  var missing = List<Int>()
  while missing.size < 8 { missing += List.filled(1 + rng.below(3), rng.below(3)) }
  missing[..8]
}

fn visits_for(missing: [Int]) -> List<Visit> {
  var visits = List<Visit>()
  for minute, count in missing {
    if count > 0 {
      visits.push(visit("Scouts", Crowd(count * 100), span(minute, minute + 1)))
    }
  }

  visits
}

// Ana's break is from minute 2 to minute 6, and she works at Lincoln before it.
test "no other way to divide a break is cheaper, in one building or in two" (
  seed: u32,
  is_one_building: Bool,
  has_premiums: Bool,
) {
  var rng = random.new(seed)
  limit = 3 + rng.below(2)
  terms = Terms {
    extension_rate: HourlyRate(Usd(60 * (1 + rng.below(3)))),
    max_extension_minutes: Minutes(limit),
    call_in_rate: HourlyRate(Usd(60 * (2 + rng.below(3)))),
    min_call_in_minutes: Minutes(rng.below(6)),
  }

  (lincoln, adams) = (random_need(edit rng), random_need(edit rng))
  (stay, start) = (offered(late.kind, 2, 2 + limit), offered(early.kind, 6 - limit, 6))
  days: List<premiums.PremiumDay> = if has_premiums { samples.random_days(edit rng, 8) } else { [] }
  var all_sites: List<Site> = if is_one_building {
    [site("Lincoln", visits_for(lincoln), stay + start)]
  } else {
    [site("Lincoln", visits_for(lincoln), stay), site("Adams", visits_for(adams), start)]
  }

  for edit one in all_sites { one.premium_days = days }

  // The late stay may use the break before each minute, and the early start the rest.
  costs = List.filled_by(5, i => {
    before = offered(late.kind, 2, 2 + min(i, limit))
    after = offered(early.kind, max(2 + i, 6 - limit), 6)
    if is_one_building {
      lowest_cost(lincoln, before + after, terms, days)
    } else {
      lowest_cost(lincoln, before, terms, days) + lowest_cost(adams, after, terms, days)
    }
  })

  expect costs.min() == shifts(all_sites, terms).sum(shift => terms.cost(shift, days).units)
}

// Every call-in is paid for just 8 hours. If Ana stays until 11:00, six of them cover the rest of
// the camp, and any earlier boundary takes a seventh. That saves more than Adams could, but only
// shows two days later.
test "a break is divided for the whole of a camp that a longest call-in ties to it" {
  terms = Terms { ..usual_terms, min_call_in_minutes: 480, max_call_in_minutes: 480 }
  planned = shifts(
    [
      site("Lincoln", [visit("Camp", 10, hours(10, 59))], [late]),
      site("Adams", [visit("Choir", 10, span(150, 720))], [early]),
    ],
    terms,
  )
  expect planned[0] == Shift { ..late, span: hours(10, 11) }
  expect planned.sum(shift => terms.cost(shift, [])) == 2916.00
}

// Ana's break is from hour 30 to hour 34, in needs that run for days.
test "no other way to divide a break is cheaper with a longest call-in" (seed: u32) {
  var rng = random.new(seed)
  longest = 2 + rng.below(7)
  (minimum, extension_rate, call_in_rate) =
    (longest - rng.below(3), 1 + rng.below(3), 2 + rng.below(3))
  terms = Terms {
    extension_rate: HourlyRate(Usd(extension_rate)),
    max_extension_minutes: 240,
    call_in_rate: HourlyRate(Usd(call_in_rate)),
    min_call_in_minutes: Minutes(60 * minimum),
    max_call_in_minutes: LongestCallIn(60 * longest),
  }

  camps = List.filled_by(2, _ => span(rng.below(32), 32 + rng.below(40)))
  planned = shifts(
    [
      site(
        "Lincoln",
        [visit("Scouts", 10, hours(camps[0].start, camps[0].end))],
        offered(late.kind, 1800, 2040),
      ),
      site(
        "Adams",
        [visit("Choir", 10, hours(camps[1].start, camps[1].end))],
        offered(early.kind, 1800, 2040),
      ),
    ],
    terms,
  )

  missing = camps.map(camp => List.filled_by(camp.end, hour => Int(camp.holds(hour))))
  costs = List.filled_by(5, i => {
    boundary = 1800 + 60 * i
    lowest_cost_by_hour(missing[0], offered(late.kind, 1800, boundary), terms)
      + lowest_cost_by_hour(missing[1], offered(early.kind, boundary, 2040), terms)
  })

  expect costs.min() == planned.sum(shift => terms.cost(shift, []).units)
}

// One call-in serves two of the brief visits, so the eleventh is dear unless Ana takes the first.
// That saves more than Adams could, but only shows on the next afternoon.
test "a break is divided for the whole of a row of visits that shared call-ins tie to it" {
  visits = List.filled_by(11, i => visit("Scouts", 10, span(600 + 170 * i, 610 + 170 * i)))
  planned = shifts([
    site("Lincoln", visits, [late]),
    site("Adams", [visit("Choir", 10, hours(10, 12))], [early]),
  ])
  expect planned[0] == Shift { ..late, span: span(600, 610) }
  expect planned.sum(shift => usual_terms.cost(shift, [])) == 816.00
}

fn Evening.price(self, extras: [ExtraShift]) -> Int {
  flow.price(extras.map(extra => extra.shift), @terms, @sites[0].premium_days)
}

// Plans the buildings for every pair of boundaries. With those fixed, no offers overlap, and the
// tests of `cover` check such plans against an exhaustive search.
fn Evening.lowest_price(self) -> Int {
  var prices = List<Int>()
  for first in @breaks[0].span.start..=@breaks[0].span.end by 15 {
    for second in @breaks[1].span.start..=@breaks[1].span.end by 15 {
      all_sites = @offering([first, second], [first, second])
      prices.push(@price(all_sites.flat_map(one => one.extra_shifts(each_hundred, @terms))))
    }
  }

  prices.min() else panic("a break has two ends")
}

fn check_two_breaks(edit rng: Rng) {
  evening = random_evening(edit rng)
  plans = plan_buildings(evening.with_every_offer(), each_hundred, evening.terms)
  expect evening.price(plans.flat_map(plan => plan.extra_shifts)) == evening.lowest_price()
}

// Few evenings are hard, so each seed tries several. A price includes the preferences in a tie.
test "no other way to divide two breaks is cheaper, in one building or several" (seed: u32) {
  var rng = random.new(seed)
  for _ in 0..8 { check_two_breaks(edit rng) }
}
