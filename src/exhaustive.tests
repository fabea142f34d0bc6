// Finds the lowest cost by trying everything, for tests to compare the library's choices with.
import ./money { Usd }
import ./overtime { HourlyRate, Minutes, Shift, Terms }
import ./premiums { Premium, PremiumDay }
import ./samples { premium_day, span }
import ./spans { Span }

// The lowest cost in cents of covering `missing`, which has a count for each minute. The rates and
// premiums have to be whole cents a minute.
pub fn lowest_cost(missing: [Int], offers: [Shift], terms: Terms, days: [PremiumDay] = []) -> Int {
  var known = Map<Text, Int>()
  search(missing, offers, terms, days, terms.max_call_in_minutes, edit known)
}

// The same, where `missing` has a count for each hour, and all the other times are whole hours. The
// search is given a minute for each hour, at 60 times the rates.
pub fn lowest_cost_by_hour(
  missing: [Int],
  offers: [Shift],
  terms: Terms,
  days: [PremiumDay] = [],
) -> Int {
  small_terms = Terms {
    extension_rate: HourlyRate(terms.extension_rate * 60),
    max_extension_minutes: Minutes(whole_hours(terms.max_extension_minutes)),
    call_in_rate: HourlyRate(terms.call_in_rate * 60),
    min_call_in_minutes: Minutes(whole_hours(terms.min_call_in_minutes)),
  }

  small_offers = offers.map(offer => Shift { ..offer, span: in_hours(offer.span) })
  small_days = days.map(day => premium_day(in_hours(day.span), Premium(day.premium * 60)))

  // Terms can't hold a longest call-in that's this short, so it's passed beside them.
  longest = terms.max_call_in_minutes.map(minutes => whole_hours(minutes))
  var known = Map<Text, Int>()
  search(missing, small_offers, small_terms, small_days, longest, edit known)
}

fn whole_hours(minutes: Int) -> Int {
  require minutes % 60 == 0

  minutes / 60
}

fn in_hours(real: Span) -> Span { span(whole_hours(real.start), whole_hours(real.end)) }

// Tries every shift that could cover the first minute that's short.
fn search(
  missing: [Int],
  offers: [Shift],
  terms: Terms,
  days: [PremiumDay],
  longest: Int?,
  edit known: Map<Text, Int>,
) -> Int {
  minute = missing.find_where(count => count > 0) else return 0
  key = "{missing} {offers}"
  if known.get(key) is some(cents) { return cents }

  var costs = List<Int>()
  for end in minute + 1..=missing.size {
    if longest is some(limit) and end - minute > limit { break }
    pay = call_in_pay(span(minute, end), terms, days)
    costs.push(
      pay + search(less_one(missing, span(minute, end)), offers, terms, days, longest, edit known)
    )
  }

  for i, offer in offers {
    for length in 1..=offer.span.end - offer.span.start {
      worked = if offer.kind is :stay_late(_) {
        span(offer.span.start, offer.span.start + length)
      } else {
        span(offer.span.end - length, offer.span.end)
      }

      if not (worked.start <= minute < worked.end) { continue }
      others = offers[..i] + offers[i + 1..]
      pay = pay_for(worked, terms.extension_rate, days)
      costs.push(pay + search(less_one(missing, worked), others, terms, days, longest, edit known))
    }
  }

  lowest = costs.min() else panic("a call-in is always possible")
  known[key] = lowest
  lowest
}

fn pay_for(paid: Span, rate: Usd, days: [PremiumDay]) -> Int {
  var cents = 0
  for minute in paid.start..paid.end {
    premium = days.first_where(day => day.span.start <= minute < day.span.end)?.premium else 0
    cents += (rate.units + premium.units) / 60
  }

  cents
}

// Tries every place for the minimum period.
fn call_in_pay(listed: Span, terms: Terms, days: [PremiumDay]) -> Int {
  spare = max(0, terms.min_call_in_minutes - (listed.end - listed.start))
  pays = List.filled_by(spare + 1, before => {
    pay_for(span(listed.start - before, listed.end + spare - before), terms.call_in_rate, days)
  })

  pays.min() else panic("there's always one place")
}

fn less_one(missing: [Int], worked: Span) -> List<Int> {
  List.filled_by(
    missing.size,
    i => max(0, missing[i] - if worked.start <= i < worked.end { 1 } else { 0 }),
  )
}
