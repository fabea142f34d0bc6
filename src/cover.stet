// Chooses the cheapest extensions and call-ins that make up a building's shortfalls.
//
// Each run of need is searched by itself. It first gets a plain plan, which is the cheapest with no
// premiums and no longest call-in. That's kept unless it's too long or another is cheaper with
// them, so they don't settle a tie that they have no part in.
import ./flow
import ./need { Shortfall }
import ./overtime { Shift, Terms }
import ./premiums { PremiumDay }
import ./runs { Run }
import ./spans { Span }

// `shortfalls` are in order. Each of the `offers` is the longest that one extension may be.
//
// The shifts that it returns cover every shortfall. A call-in runs from the first minute that it's
// needed to the last, though it may be paid for longer.
pub fn cheapest(
  shortfalls: [Shortfall],
  offers: [Shift],
  terms: Terms,
  days: [PremiumDay],
) -> List<Shift> {
  require every offer in offers { offer.span.minutes() <= terms.max_extension_minutes }

  // The same claim on the functions below, and in flow.stet, is only a step toward this one.
  claim every shift in result { shift.is_on_offer(offers) }

  runs.divide(shortfalls, terms)
    .flat_map(part => cheapest_for_run(Run(part, offers, terms, days), terms))
}

// The lowest price of any cover, if each extension also costs its `surcharge`. It's quicker than
// `cheapest`, since it needn't settle ties.
pub fn lowest_price(
  shortfalls: [Shortfall],
  offers: [Shift],
  terms: Terms,
  days: [PremiumDay],
  surcharge: fn(Shift) -> Int,
) -> Int {
  runs.divide(shortfalls, terms).sum(part => {
    run = Run(part, offers, terms, days)
    shifts = full_plan(run, terms, surcharge)
    flow.price(shifts, terms, run.days)
      + shifts.filter(shift => shift.kind is not :call_in).sum(surcharge)
  })
}

fn cheapest_for_run(run: Run, terms: Terms) -> List<Shift> {
  claim every shift in result { shift.is_on_offer(run.offers) }

  plain = plain_plan(run, terms)
  if is_worth_keeping(plain, flow.price(plain, terms, []), terms, run.days) { return plain }

  full = full_plan(run, terms, no_surcharge)
  if terms.max_call_in_minutes is none { return preferred(plain, full, terms, run.days) }

  // With a longest call-in, the choice is made for each stretch in which the two plans' shifts
  // overlap. Otherwise one long booking would settle the ties on every day of the run.
  spans.merged((plain + full).map(shift => shift.span)).flat_map(stretch => {
    preferred(during(stretch, plain), during(stretch, full), terms, run.days)
  })
}

// The cheapest shifts if there were no premiums and no longest call-in.
fn plain_plan(run: Run, terms: Terms) -> List<Shift> {
  claim every shift in result { shift.is_on_offer(run.offers) }

  plain_terms = Terms { ..terms, max_call_in_minutes: none }
  flow.search(run.span, run.shortfalls, run.offers, plain_terms, [], no_surcharge)
}

// The cheapest shifts under all of the terms.
fn full_plan(run: Run, terms: Terms, surcharge: fn(Shift) -> Int) -> List<Shift> {
  claim every shift in result { shift.is_on_offer(run.offers) }

  // A minimum period may be cheaper if it's placed before the first need.
  window = Span { ..run.span, start: run.span.start - terms.min_call_in_minutes }
  flow.search(window, run.shortfalls, run.offers, terms, run.days, surcharge)
}

fn no_surcharge(_extension: Shift) -> Int { 0 }

fn during(stretch: Span, shifts: [Shift]) -> List<Shift> {
  shifts.filter(shift => shift.span.overlaps(stretch))
}

fn preferred(
  take plain: List<Shift>,
  take full: List<Shift>,
  terms: Terms,
  days: [PremiumDay],
) -> List<Shift> {
  if is_worth_keeping(plain, flow.price(full, terms, days), terms, days) { plain } else { full }
}

fn is_worth_keeping(shifts: [Shift], lowest: Int, terms: Terms, days: [PremiumDay]) -> Bool {
  not shifts.any(shift => terms.is_too_long(shift)) and flow.price(shifts, terms, days) <= lowest
}
