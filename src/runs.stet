// Divides a building's need into runs, which can be planned one at a time. A run goes on until
// there's a gap that no shift would wait through.
import ./need { Shortfall }
import ./overtime { Shift, Terms }
import ./premiums { PremiumDay }
import ./spans { Span }

// A run's shortfalls and their span, with just the offers and premium days that could matter to it.
pub type Run {
  pub readonly shortfalls: [Shortfall],
  pub readonly span: Span,
  pub readonly offers: List<Shift>,
  pub readonly days: List<PremiumDay>,
}
  claim every offer in @offers { offer.span.overlaps(@span) }

pub fn Run.new(shortfalls: [Shortfall], offers: [Shift], terms: Terms, days: [PremiumDay]) -> Run {
  claim every offer in result.offers { offers.has(offer) }

  span = span_of(shortfalls)
  Run {
    shortfalls,
    span,
    offers: offers.filter(offer => offer.span.overlaps(span)),
    days: payable_days(span, days, terms),
  }
}

pub fn span_of(run: [Shortfall]) -> Span {
  Span { start: run[0].span.start, end: run[run.size - 1].span.end }
}

// Returns the premium days that a shift could be paid on, if it's for a need within `needed`.
pub fn payable_days(needed: Span, days: [PremiumDay], terms: Terms) -> List<PremiumDay> {
  reach = max(terms.min_call_in_minutes, terms.max_extension_minutes)
  payable = Span { start: needed.start - reach, end: needed.end + reach }
  days.filter(day => day.span.overlaps(payable))
}

// Divides the shortfalls into runs. The cheapest cover for one is the same whatever is done for the
// others.
pub fn divide(shortfalls: [Shortfall], terms: Terms) -> List<[Shortfall]> {
  long_gap = longest_useful_wait(terms)
  var found = List<[Shortfall]>(), first = 0
  for i, shortfall in shortfalls {
    if shortfalls.get(i + 1) is some(next) and next.span.start - shortfall.span.end <= long_gap {
      continue
    }

    found.push(shortfalls[first..i + 1])
    first = i + 1
  }

  found
}

// The runs of shortfalls on each side of a longer gap don't affect each other.
fn longest_useful_wait(terms: Terms) -> Int {
  // No extension reaches across such a gap.
  claim result >= terms.max_extension_minutes

  // A call-in that waits through it is too long, or two are paid for no longer.
  claim every before: Span {
    every after: Span {
      if after.start - before.end > result and may_last(terms, after.end - before.start) {
        paid_for(terms, before.end - before.start) + paid_for(terms, after.end - after.start)
          <= paid_for(terms, after.end - before.start)
      }
    }
  }

  // A run is planned again for each break in it, so none may go on across a gap unless some shift
  // could work a minute on each side.
  claim result <= terms.max_extension_minutes or may_last(terms, result + 2)

  var wait = 2 * terms.min_call_in_minutes
  if terms.max_call_in_minutes is some(longest) { wait = min(wait, longest - 2) }
  max(terms.max_extension_minutes, wait)
}

spec fn may_last(terms: Terms, worked: Int) -> Bool {
  worked <= (terms.max_call_in_minutes else worked)
}

spec fn paid_for(terms: Terms, worked: Int) -> Int { max(worked, terms.min_call_in_minutes) }
