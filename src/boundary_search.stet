// Finds the cheapest boundary for a short break, or for two breaks at once.
import ./breaks { ShortBreak }
import ./candidates
import ./cover
import ./need { Shortfall }
import ./overtime { Shift, Terms }
import ./premiums { PremiumDay }
import ./relays
import ./spans { Span }

// What one building is short of near a break, the extensions on offer there, and the premium days.
pub data Needs { shortfalls: List<Shortfall>, offers: List<Shift>, days: List<PremiumDay> }

// Returns the cheapest boundaries for one break, or for two `together`. The `current` ones are kept
// unless others are cheaper. Any other tie for one break goes to the latest minute.
pub fn cheapest(
  together: [ShortBreak],
  current: [Int],
  all_needs: [Needs],
  terms: Terms,
) -> List<Int> {
  var search = Search { together, all_needs, terms, best: current, lowest: 0 }
  search.lowest = search.lower_bound(current.map(minute => [minute]))
  search.try_all(boundary_choices(together, all_needs, terms))
  search.best
}

// Lists the minutes that are worth trying for each break, in order.
fn boundary_choices(together: [ShortBreak], all_needs: [Needs], terms: Terms) -> List<List<Int>> {
  alone = together.map(short_break => all_needs.flat_map(needs => {
    candidates.times_within(short_break.span, needs.shortfalls, needs.offers, terms, needs.days)
  }))

  List.filled_by(together.size, i => {
    others = (alone[..i] + alone[i + 1..]).flat_map(minutes => minutes)
    Set.of(alone[i] + times_following(others, together[i].span, all_needs, terms)).keys().sorted()
  })
}

// One break's late stay may end as the other's early start begins, or with call-ins between them.
// This lists the times inside `window` that can follow in that way from the other's `boundaries`.
fn times_following(boundaries: [Int], window: Span, all_needs: [Needs], terms: Terms) -> List<Int> {
  minimum = terms.min_call_in_minutes
  near = boundaries.flat_map(minute => [minute - minimum, minute, minute + minimum])
  short = all_needs.flat_map(needs => needs.shortfalls.map(shortfall => shortfall.span))
  near.filter(minute => window.is_split_by(minute))
    + relays.times_within(window, boundaries, short, terms)
}

// `best` has a boundary for each of the breaks, and `lowest` is its price.
type Search {
  together: [ShortBreak],
  all_needs: [Needs],
  terms: Terms,
  best: List<Int>,
  lowest: Int,
}

// Tries every way to take a minute from each list of `choices`. It halves the longest list until
// there's one way left, or it's plain that none of them beats the best so far.
fn Search.try_all(edit self, choices: [List<Int>]) {
  price = @lower_bound(choices)
  if price >= @lowest { return }

  longest = choices.find_max_by(minutes => minutes.size) else panic("there's a break to divide")
  minutes = choices[longest]
  if minutes.size == 1 {
    @best = choices.map(only => only[0])
    @lowest = price
    return
  }

  saving = @terms.call_in_rate.units - @terms.extension_rate.units
  if saving > 0 and @lower_bound(choices, toll: saving) >= @lowest { return }

  for half in [minutes[minutes.size / 2..], minutes[..minutes.size / 2]] {
    var fewer = copy choices
    fewer[longest] = half
    @try_all(fewer)
  }
}

// A break's boundary is still to be chosen, from the `earliest` minute to the `latest`.
data Leeway { short_break: read ShortBreak, earliest: Int, latest: Int }

fn Leeway.is_undecided(self) -> Bool { @earliest < @latest }

// The boundary that leaves one of the break's extensions the most time.
fn Leeway.furthest_for(self, extension: Shift) -> Int {
  if extension.kind is :come_early(_) { @earliest } else { @latest }
}

// Lets each late stay run until the last of its break's `choices`, and each early start from the
// first. So none of those has a lower price, and it's exact if each break has only one.
//
// Where every minute of a break saves a call-in's minute, any overlap makes that bound too low to
// rule anything out. So each minute that's worked in an undecided break may be charged a `toll`,
// with the break's whole length refunded. That's still a bound, since nobody can work for longer.
fn Search.lower_bound(self, choices: [List<Int>], toll: Int = 0) -> Int {
  leeways = List.filled_by(choices.size, i => Leeway {
    short_break: @together[i],
    earliest: choices[i][0],
    latest: choices[i][choices[i].size - 1],
  })

  undecided = leeways.filter(leeway => leeway.is_undecided())
  price = @all_needs.sum(needs => {
    offers = needs.offers.filter_map(offer => {
      own = leeways.first_where(leeway => leeway.short_break.is_worked_by(offer))
      breaks.narrowed(offer, own?.furthest_for(offer))
    })

    cover.lowest_price(needs.shortfalls, offers, @terms, needs.days, extension => {
      is_tolled = undecided.any(leeway => leeway.short_break.is_worked_by(extension))
      if is_tolled { toll * extension.span.minutes() } else { 0 }
    })
  })

  refund = toll * undecided.sum(leeway => leeway.short_break.span.minutes())
  price - refund
}
