// Draws an evening's timetables, with two short breaks that may affect each other.
import random { Rng }
import ./money { Usd }
import ./need { Crowd }
import ./overtime { HourlyRate, LongestCallIn, Minutes, Terms }
import ./samples { offered, span, visit }
import ./sites { Site }
import ./spans { Span }

// The custodian works in the building numbered `before` until the break, and in `after` from its
// end.
pub data Break { custodian: Text, span: Span, before: Int, after: Int }

// Three buildings, of which the breaks use some. Every time in it is a quarter of an hour.
pub data Evening { sites: List<Site>, breaks: List<Break>, terms: Terms }

fn quarters(edit rng: Rng, least: Int, most: Int) -> Int {
  15 * (least + rng.below(most - least + 1))
}

fn random_terms(edit rng: Rng) -> Terms {
  minimum = quarters(edit rng, 0, 12)
  longest = max(60, minimum + quarters(edit rng, 0, 4))
  Terms {
    extension_rate: HourlyRate(Usd(24 + 6 * rng.below(5))),
    max_extension_minutes: Minutes(quarters(edit rng, 4, 8)),
    call_in_rate: 45.00,
    min_call_in_minutes: Minutes(minimum),
    max_call_in_minutes: if rng.below(2) == 0 { LongestCallIn(longest) } else { none },
  }
}

// There are two breaks, which are one custodian's or two custodians'.
pub fn random_evening(edit rng: Rng) -> Evening {
  terms = random_terms(edit rng)
  building_count = 1 + rng.below(3)
  var pauses = List<Break>()
  for i in 0..2 {
    is_same_custodian = i == 1 and rng.below(3) == 0
    start = quarters(edit rng, 1, 10) + if is_same_custodian { pauses[0].span.end } else { 120 }
    pauses.push(Break {
      custodian: if i == 0 or is_same_custodian { "Ana" } else { "Ben" },
      span: span(start, start + quarters(edit rng, 2, 8)),
      before: rng.below(building_count),
      after: rng.below(building_count),
    })
  }

  midnight = quarters(edit rng, 0, 30)
  next_day = samples.premium_day(span(midnight, midnight + spans.minutes_a_day), 30.00)
  days = [next_day].first_items(rng.below(2))
  all_sites = List.filled_by(building_count, number => {
    visits = List.filled_by(1 + rng.below(4), _ => {
      start = pauses[rng.below(2)].span.start + quarters(edit rng, -12, 4)
      visit("Fair", Crowd(100), span(start, start + quarters(edit rng, 2, 20)))
    })

    Site { building: "School {number}", visits, regular: [], offers: [], premium_days: days }
  })

  Evening { sites: all_sites, breaks: pauses, terms }
}

// Offers each late stay until its break's minute in `until`, and each early start from its minute
// in `from`.
pub fn Evening.offering(self, until: [Int], from: [Int]) -> List<Site> {
  limit = @terms.max_extension_minutes
  var all_sites = copy @sites
  for i, pause in @breaks {
    Span { start, end } = pause.span
    all_sites[pause.before].offers += offered(
      :stay_late(pause.custodian),
      start,
      min(until[i], start + limit),
    )
    all_sites[pause.after].offers += offered(
      :come_early(pause.custodian),
      max(from[i], end - limit),
      end,
    )
  }

  all_sites
}

pub fn Evening.with_every_offer(self) -> List<Site> {
  @offering(@breaks.map(pause => pause.span.end), @breaks.map(pause => pause.span.start))
}

pub const each_hundred: List<Crowd> = [100, 200, 300]
