import random { Rng }
import ./exhaustive { lowest_cost }
import ./need { Visit }
import ./overtime { HourlyRate, Minutes, Usd }
import ./samples { hours, span, usual_terms, visit }

// Ana works until 10:00 and again from 12:00.
const late = Shift { kind: :stay_late("Ana"), span: Span { start: 600, end: 720 } }
const early = Shift { kind: :come_early("Ana"), span: Span { start: 600, end: 720 } }

fn site(building: Str, visits: [Visit], offers: [Shift]) -> Site {
  Site { building, visits, regular: [], offers }
}

fn shifts(all_sites: [Site], terms: Terms = usual_terms) -> List<Shift> {
  plan_buildings(all_sites, [100], terms)
    .flat_map(plan => plan.extra_shifts.map(extra => extra.shift))
}

test "either end of a break can be worked, or both if they don't meet" {
  visits = [visit("Scouts", 10, span(600, 620)), visit("Choir", 10, span(640, 720))]
  expect shifts([site("Lincoln", visits, [late, early])])
    == [Shift { ..late, span: span(600, 620) }, Shift { ..early, span: span(640, 720) }]
}

test "one custodian isn't counted as two during a break" {
  planned = shifts([site("Lincoln", [visit("League", 200, hours(10, 12))], [late, early])])
  expect planned == [late, Shift { kind: :call_in, span: hours(10, 12) }]
}

test "a custodian isn't in two buildings at once" {
  planned = shifts([
    site("Lincoln", [visit("Scouts", 10, span(600, 690))], [late]),
    site("Adams", [visit("Choir", 10, span(630, 720))], [early]),
  ])
  expect planned
    == [Shift { ..late, span: span(600, 690) }, Shift { kind: :call_in, span: span(630, 720) }]
}

test "an early start that clashes still works what the late stay leaves of the break" {
  terms = Terms { ..usual_terms, min_call_in_minutes: 0 }
  planned = shifts(
    [
      site("Lincoln", [visit("Scouts", 10, span(600, 690))], [late]),
      site("Adams", [visit("Choir", 10, span(630, 720))], [early]),
    ],
    terms,
  )
  expect planned == [
    Shift { ..late, span: span(600, 690) },
    Shift { kind: :call_in, span: span(630, 690) },
    Shift { ..early, span: span(690, 720) },
  ]
}

test "a custodian doesn't wait through a break when coming early would do" {
  need = span(705, 720)
  expect shifts([site("Lincoln", [visit("League", 200, need)], [late, early])])
    == [Shift { ..early, span: need }, Shift { kind: :call_in, span: need }]
}

// Staying until 11:00 would save Lincoln $2.25, and cost Adams $90.
test "a late stay gives way to an early start that saves more" {
  planned = shifts([
    site("Lincoln", [visit("Scouts", 10, hours(10, 14))], [late]),
    site("Adams", [visit("Choir", 10, span(645, 720))], [early]),
  ])
  expect planned == [
    Shift { ..late, span: span(600, 645) },
    Shift { kind: :call_in, span: span(645, 840) },
    Shift { ..early, span: span(645, 720) },
  ]
}

// How many custodians a building is missing in each of 8 minutes.
fn random_need(edit rng: Rng) -> List<Int> {
  var missing = List<Int>()
  while missing.size < 8 { missing += List.filled(1 + rng.below(3), rng.below(3)) }
  missing[..8]
}

fn visits_for(missing: [Int]) -> List<Visit> {
  var visits = List<Visit>()
  for minute, count in missing {
    if count > 0 {
      visits.push(visit("Scouts", Crowd(count * 100), span(minute, minute + 1)))
    }
  }

  visits
}

// Ana's break is from minute 2 to minute 6, and she works at Lincoln before it.
test "no other way to divide a break is cheaper, in one building or in two" (
  seed: u32,
  is_one_building: Bool,
  has_premiums: Bool,
) {
  var rng = random.new(seed)
  limit = 3 + rng.below(2)
  terms = Terms {
    extension_rate: HourlyRate(Usd(60 * (1 + rng.below(3)))),
    max_extension_minutes: Minutes(limit),
    call_in_rate: HourlyRate(Usd(60 * (2 + rng.below(3)))),
    min_call_in_minutes: Minutes(rng.below(6)),
  }

  (lincoln, adams) = (random_need(edit rng), random_need(edit rng))
  (stay, start) = (offered(late, 2, 2 + limit), offered(early, 6 - limit, 6))
  days: List<PremiumDay> = if has_premiums { samples.random_days(edit rng, 8) } else { [] }
  var all_sites: List<Site> = if is_one_building {
    [site("Lincoln", visits_for(lincoln), stay + start)]
  } else {
    [site("Lincoln", visits_for(lincoln), stay), site("Adams", visits_for(adams), start)]
  }

  for edit one in all_sites { one.premium_days = days }

  // The late stay may use the break before each minute, and the early start the rest.
  costs = List.filled_by(5, i => {
    before = offered(late, 2, 2 + min(i, limit))
    after = offered(early, max(2 + i, 6 - limit), 6)
    if is_one_building {
      lowest_cost(lincoln, before + after, terms, days)
    } else {
      lowest_cost(lincoln, before, terms, days) + lowest_cost(adams, after, terms, days)
    }
  })

  expect costs.min() == shifts(all_sites, terms).sum(shift => terms.cost(shift, days).units)
}

fn offered(extension: Shift, start: Int, end: Int) -> List<Shift> {
  if start < end { [Shift { ..extension, span: span(start, end) }] } else { [] }
}
