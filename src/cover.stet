// Chooses the cheapest extensions and call-ins that make up a building's shortfalls.
import ./flow
import ./need { Shortfall }
import ./overtime { Shift, Terms }
import ./premiums { PremiumDay }
import ./spans { Span }

// `shortfalls` are in order. Each of the `offers` is the longest that one extension may be.
//
// The shifts that it returns cover every shortfall. A call-in runs from the first minute that it's
// needed to the last, though it may be paid for longer.
pub fn cheapest(
  shortfalls: [Shortfall],
  offers: [Shift],
  terms: Terms,
  days: [PremiumDay],
) -> List<Shift> {
  require every offer in offers { offer.span.minutes() <= terms.max_extension_minutes }
  claim every shift in result { shift.is_on_offer(offers) }

  runs(shortfalls, terms).flat_map(run => cheapest_for_run(run, offers, terms, days))
}

// The lowest price of any cover, if each extension also costs its `surcharge`. It's quicker than
// `cheapest`, since it needn't settle ties.
pub fn lowest_price(
  shortfalls: [Shortfall],
  offers: [Shift],
  terms: Terms,
  days: [PremiumDay],
  surcharge: fn(Shift) -> Int,
) -> Int {
  runs(shortfalls, terms).sum(run => {
    needed = span_of(run)
    nearby = offers.filter(offer => offer.span.overlaps(needed))
    nearby_days = payable_days(needed, days, terms)
    shifts =
      flow.search(with_room_before(needed, terms), run, nearby, terms, nearby_days, surcharge)
    flow.price(shifts, terms, nearby_days)
      + shifts.filter(shift => shift.kind is not :call_in).sum(surcharge)
  })
}

// Divides the shortfalls into runs. The cheapest cover for one is the same whatever is done for the
// others.
fn runs(shortfalls: [Shortfall], terms: Terms) -> List<[Shortfall]> {
  long_gap = longest_useful_wait(terms)
  var found = List<[Shortfall]>(), first = 0
  for i, shortfall in shortfalls {
    if shortfalls.get(i + 1) is some(next) and next.span.start - shortfall.span.end <= long_gap {
      continue
    }

    found.push(shortfalls[first..i + 1])
    first = i + 1
  }

  found
}

pub fn run_spans(shortfalls: [Shortfall], terms: Terms) -> List<Span> {
  runs(shortfalls, terms).map(run => span_of(run))
}

fn span_of(run: [Shortfall]) -> Span {
  Span { start: run[0].span.start, end: run[run.size - 1].span.end }
}

// The runs of shortfalls on each side of a longer gap don't affect each other.
fn longest_useful_wait(terms: Terms) -> Int {
  // No extension reaches across such a gap.
  claim result >= terms.max_extension_minutes

  // A call-in that waits through it is too long, or two are paid for no longer.
  claim every before: Span {
    every after: Span {
      if after.start - before.end > result and may_last(terms, after.end - before.start) {
        paid_for(terms, before.end - before.start) + paid_for(terms, after.end - after.start)
          <= paid_for(terms, after.end - before.start)
      }
    }
  }

  // A run is planned again for each break in it, so none may go on across a gap unless some shift
  // could work a minute on each side.
  claim result <= terms.max_extension_minutes or may_last(terms, result + 2)

  var wait = 2 * terms.min_call_in_minutes
  if terms.max_call_in_minutes is some(longest) { wait = min(wait, longest - 2) }
  max(terms.max_extension_minutes, wait)
}

spec fn may_last(terms: Terms, worked: Int) -> Bool {
  worked <= (terms.max_call_in_minutes else worked)
}

spec fn paid_for(terms: Terms, worked: Int) -> Int { max(worked, terms.min_call_in_minutes) }

// The plan that's cheapest with no premiums and no longest call-in is kept, unless it's too long or
// another is cheaper with them. So they don't settle a tie that they have no part in.
fn cheapest_for_run(
  run: [Shortfall],
  offers: [Shift],
  terms: Terms,
  days: [PremiumDay],
) -> List<Shift> {
  claim every shift in result { shift.is_on_offer(offers) }

  needed = span_of(run)
  nearby = offers.filter(offer => offer.span.overlaps(needed))
  plain = flow.search(needed, run, nearby, Terms { ..terms, max_call_in_minutes: none }, [], _ => 0)
  nearby_days = payable_days(needed, days, terms)
  if is_worth_keeping(plain, flow.price(plain, terms, []), terms, nearby_days) { return plain }

  best = flow.search(with_room_before(needed, terms), run, nearby, terms, nearby_days, _ => 0)

  // With a longest call-in, that's decided for each stretch in which the two plans' shifts overlap.
  // Otherwise one long booking would settle the ties on every day of the run.
  stretches: List<Span> = if terms.max_call_in_minutes is none {
    [spans.all_time]
  } else {
    spans.merged((plain + best).map(shift => shift.span))
  }

  stretches.flat_map(stretch => {
    own = plain.filter(shift => shift.span.overlaps(stretch))
    others = best.filter(shift => shift.span.overlaps(stretch))
    lowest = flow.price(others, terms, nearby_days)
    if is_worth_keeping(own, lowest, terms, nearby_days) { own } else { others }
  })
}

fn is_worth_keeping(shifts: [Shift], lowest: Int, terms: Terms, days: [PremiumDay]) -> Bool {
  not shifts.any(shift => terms.is_too_long(shift)) and flow.price(shifts, terms, days) <= lowest
}

// A minimum period may be cheaper if it's placed before the first need.
fn with_room_before(needed: Span, terms: Terms) -> Span {
  Span { ..needed, start: needed.start - terms.min_call_in_minutes }
}

// Returns the premium days that a shift could be paid on, if it's for a need within `needed`.
pub fn payable_days(needed: Span, days: [PremiumDay], terms: Terms) -> List<PremiumDay> {
  reach = max(terms.min_call_in_minutes, terms.max_extension_minutes)
  payable = Span { start: needed.start - reach, end: needed.end + reach }
  days.filter(day => day.span.overlaps(payable))
}
