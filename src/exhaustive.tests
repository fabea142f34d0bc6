// Finds the lowest cost by trying everything, for tests to compare the library's choices with.
import ./overtime { Shift, Terms }
import ./samples { span }
import ./spans { Span }

// The lowest cost in cents of covering `missing`, which has a count for each minute. The rates have
// to be whole cents a minute.
pub fn lowest_cost(missing: [Int], offers: [Shift], terms: Terms) -> Int {
  var known = Map<Text, Int>()
  search(missing, offers, terms, edit known)
}

// Tries every shift that could cover the first minute that's short.
fn search(missing: [Int], offers: [Shift], terms: Terms, edit known: Map<Text, Int>) -> Int {
  minute = missing.find_where(count => count > 0) else return 0
  key = "{missing} {offers}"
  if known.get(key) is some(cents) { return cents }

  var costs = List<Int>()
  for end in minute + 1..=missing.size {
    pay = max(end - minute, terms.min_call_in_minutes) * terms.call_in_rate.units / 60
    costs.push(pay + search(less_one(missing, span(minute, end)), offers, terms, edit known))
  }

  for i, offer in offers {
    for length in 1..=offer.span.end - offer.span.start {
      worked = if offer.kind is :stay_late(_) {
        span(offer.span.start, offer.span.start + length)
      } else {
        span(offer.span.end - length, offer.span.end)
      }

      if not (worked.start <= minute < worked.end) { continue }
      others = offers[..i] + offers[i + 1..]
      pay = length * terms.extension_rate.units / 60
      costs.push(pay + search(less_one(missing, worked), others, terms, edit known))
    }
  }

  lowest = costs.min() else panic("a call-in is always possible")
  known[key] = lowest
  lowest
}

fn less_one(missing: [Int], worked: Span) -> List<Int> {
  List.filled_by(
    missing.size,
    i => max(0, missing[i] - if worked.start <= i < worked.end { 1 } else { 0 }),
  )
}
