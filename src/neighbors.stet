// Finds the needs and the other breaks that matter to how a short break is divided.
import ./boundary_search { Needs }
import ./breaks { Boundaries, ShortBreak }
import ./need { Crowd }
import ./overtime { Terms }
import ./relays
import ./runs
import ./sites { Site }
import ./spans { Span, minutes_a_day }

const minutes_a_week = 7 * minutes_a_day

// A building that some of the breaks adjoin, and the span of each of its runs of need.
type Contested { site: read Site, run_spans: List<Span>, short_breaks: List<ShortBreak> }

pub type Neighborhood { buildings: List<Contested>, crowd_limits: [Crowd], terms: Terms }

// `short_breaks` are all that some plan has overworked so far. Any other break limits no plan.
pub fn Neighborhood.new(
  short_breaks: [ShortBreak],
  all_sites: [Site],
  crowd_limits: [Crowd],
  terms: Terms,
) -> Neighborhood {
  var buildings = List<Contested>()
  for site in all_sites {
    own = short_breaks.filter(short_break => short_break.adjoins(site.building))
    if own.is_empty() { continue }
    shortfalls = need.shortfalls(spans.all_time, site.visits, crowd_limits, site.regular)
    run_spans = runs.divide(shortfalls, terms).map(run => runs.span_of(run))
    buildings.push(Contested { site, run_spans, short_breaks: own })
  }

  Neighborhood { buildings, crowd_limits, terms }
}

// Returns the time that's taken up by the building's runs which the breaks have a part in, as far
// as `reach` minutes from those breaks.
fn Contested.affected_by(self, together: [ShortBreak], reach: Int) -> Span? {
  var starts = List<Int>(), ends = List<Int>()
  for short_break in together {
    if not short_break.adjoins(@site.building) { continue }
    for run in @run_spans.filter(run => run.overlaps(short_break.span)) {
      starts.push(max(run.start, short_break.span.start - reach))
      ends.push(min(run.end, short_break.span.end + reach))
    }
  }

  Span { start: try starts.min(), end: try ends.max() }
}

// Returns the other breaks that have a part in the same runs, within a week.
fn Neighborhood.tied_to(self, short_break: ShortBreak) -> List<ShortBreak> {
  var others = List<ShortBreak>()
  for building in @buildings {
    affected = building.affected_by([copy short_break], minutes_a_week) else continue
    for other in building.short_breaks {
      if other.span.overlaps(affected) and other != short_break {
        _ = others.push_unique(copy other)
      }
    }
  }

  others
}

// Returns the break to divide together with this one, which is the nearest that's tied to it. If
// several are as near, more than two affect each other, and trying every pair would be slow.
pub fn Neighborhood.partner(self, short_break: ShortBreak) -> ShortBreak? {
  others = @tied_to(short_break)
  least = try others.map(other => minutes_between(short_break, other)).min()
  nearest = others.filter(other => minutes_between(short_break, other) == least)
  if nearest.size == 1 { nearest[0] } else { none }
}

fn minutes_between(a: ShortBreak, b: ShortBreak) -> Int {
  max(0, max(a.span.start, b.span.start) - min(a.span.end, b.span.end))
}

// A break is divided for the needs within a week of it. Without a bound, a building that's never
// closed would have its whole year planned again for each minute that's tried. Such a building may
// have breaks every day, so where more than two are tied together it's only a day, unless the
// longest call-in ties later needs to them.
fn Neighborhood.reach(self, together: [ShortBreak]) -> Int {
  if together.all(short_break => @tied_to(short_break).size <= 1) { return minutes_a_week }
  (relays.reach(@terms) else minutes_a_week).clamp(minutes_a_day, minutes_a_week)
}

// Returns what the breaks' buildings are short of near them, and what the `boundaries` leave on
// offer there.
pub fn Neighborhood.needs(self, together: [ShortBreak], boundaries: Boundaries) -> List<Needs> {
  reach = @reach(together)
  @buildings.filter_map(building => {
    affected = try building.affected_by(together, reach)
    site = building.site
    Needs {
      shortfalls: need.shortfalls(affected, site.visits, @crowd_limits, site.regular),
      offers: site.offers
        .filter(offer => offer.span.overlaps(affected))
        .filter_map(offer => breaks.narrowed(offer, boundaries.for_extension(offer))),
      days: runs.payable_days(affected, site.premium_days, @terms),
    }
  })
}
