// Lists the candidate times, which are the only ones at which a cheapest shift has to start or end.
// The searches try these in place of every minute.
import ./need { Shortfall }
import ./overtime { Shift, Terms }
import ./premiums { PremiumDay }
import ./relays
import ./spans { Span }

// The candidates are where the need or the premium changes, where an extension begins or runs out,
// and one minimum period before or after any of those. With a longest call-in, a relay of several
// may also reach from one of those.
pub fn times_within(
  window: Span,
  run: [Shortfall],
  offers: [Shift],
  terms: Terms,
  days: [PremiumDay],
) -> List<Int> {
  spec all_edges = edge_times(run, offers, days)
  claim result.is_sorted()
  claim result.has(window.start) and result.has(window.end)
  claim every time in result { window.start <= time <= window.end }
  claim every offer in offers {
    if window.start <= offer.span.start <= window.end { result.has(offer.span.start) }
  }

  // These times settle ties between equally cheap plans. So they follow from how many custodians
  // are missing at each minute, and not from where one booking ends and the next begins. `joins`
  // only asks of the spans whether a minute is in any of them.
  claim every time: Int {
    if window.start < time < window.end {
      result.has(time)
        == (is_at_or_near_edge(run, offers, days, terms.min_call_in_minutes, time)
          or any edge in all_edges {
            relays.joins(edge, time, all_edges, run.map(shortfall => shortfall.span), terms)
          })
    }
  }

  minimum = terms.min_call_in_minutes
  edges = edge_times(run, offers, days)
  prove every offer in offers { edges.has(offer.span.start) }
  shifted = edges.map(time => time - minimum) + edges.map(time => time + minimum)

  near_edges = edges + shifted
  prove every time: Int {
    near_edges.has(time) == is_at_or_near_edge(run, offers, days, minimum, time)
  }

  var times = near_edges.filter(time => window.is_split_by(time))
  times += relays.times_within(window, edges, run.map(shortfall => shortfall.span), terms)
  times += [window.start, window.end]

  spec unsorted = times
  times.sort()
  times.dedup()
  prove every time: Int { times.has(time) == unsorted.has(time) }
  times
}

spec fn missing_at(run: [Shortfall], minute: Int) -> Int {
  run.sum(one => if one.span.start <= minute < one.span.end {
    one.required - one.on_duty
  } else {
    0
  })
}

// True if the number of missing custodians changes at `minute`, or an offer or a premium day starts
// or ends there.
spec fn is_edge(run: [Shortfall], offers: [Shift], days: [PremiumDay], minute: Int) -> Bool {
  missing_at(run, minute) != missing_at(run, minute - 1)
    or (any offer in offers { offer.span.start == minute or offer.span.end == minute })
    or (any day in days { day.span.start == minute or day.span.end == minute })
}

// True if `time` is an edge, or is just one `minimum` period from one.
spec fn is_at_or_near_edge(
  run: [Shortfall],
  offers: [Shift],
  days: [PremiumDay],
  minimum: Int,
  time: Int,
) -> Bool {
  is_edge(run, offers, days, time)
    or is_edge(run, offers, days, time - minimum)
    or is_edge(run, offers, days, time + minimum)
}

fn edge_times(run: [Shortfall], offers: [Shift], days: [PremiumDay]) -> List<Int> {
  claim every time: Int { result.has(time) == is_edge(run, offers, days, time) }

  changes_in_need(run)
    + offers.flat_map(offer => [offer.span.start, offer.span.end])
    + days.flat_map(day => [day.span.start, day.span.end])
}

// Lists the minutes at which the number of missing custodians changes. A shortfall also ends
// wherever a booking comes or goes, so the next may be missing just as many.
fn changes_in_need(run: [Shortfall]) -> List<Int> {
  claim every minute: Int {
    result.has(minute) == (missing_at(run, minute) != missing_at(run, minute - 1))
  }

  var steps = Map<Int, Int>()
  for i, shortfall in run {
    invariant every minute: Int {
      (steps.get(minute) else 0) == missing_at(run[..i], minute) - missing_at(run[..i], minute - 1)
    }

    steps.get_or_insert(shortfall.span.start, 0) += shortfall.missing()
    steps.get_or_insert(shortfall.span.end, 0) -= shortfall.missing()
  }

  steps.retain((_, step) => step != 0)
  steps.keys()
}
