// Finds the needs and the other breaks that matter to how a short break is divided.
import ./breaks { Anchor, Clash, Needs }
import ./need { Crowd }
import ./overtime { Terms }
import ./relays
import ./runs
import ./sites { Site }
import ./spans { Span, minutes_a_day }

const minutes_a_week = 7 * minutes_a_day

// A building that has had a clash, and the span of each of its runs of need.
type Contested { site: read Site, run_spans: List<Span>, clashes: List<Clash> }

pub type Neighborhood { buildings: List<Contested>, crowd_limits: [Crowd], terms: Terms }

// `clashes` are all that have been found so far. A break that has never had one limits no plan.
pub fn Neighborhood.new(
  clashes: [Clash],
  all_sites: [Site],
  crowd_limits: [Crowd],
  terms: Terms,
) -> Neighborhood {
  var buildings = List<Contested>()
  for site in all_sites {
    own = clashes.filter(clash => clash.buildings.has(site.building))
    if own.is_empty() { continue }
    shortfalls = need.shortfalls(spans.all_time, site.visits, crowd_limits, site.regular)
    run_spans = runs.divide(shortfalls, terms).map(run => runs.span_of(run))
    buildings.push(Contested { site, run_spans, clashes: own })
  }

  Neighborhood { buildings, crowd_limits, terms }
}

// Returns the time that's taken up by the building's runs which the breaks have a part in, as far
// as `reach` minutes from those breaks.
fn Contested.affected_by(self, together: [Clash], reach: Int) -> Span? {
  var starts = List<Int>(), ends = List<Int>()
  for clash in together {
    if not clash.buildings.has(@site.building) { continue }
    for run in @run_spans.filter(run => run.overlaps(clash.span())) {
      starts.push(max(run.start, clash.late.minute - reach))
      ends.push(min(run.end, clash.early.minute + reach))
    }
  }

  Span { start: try starts.min(), end: try ends.max() }
}

// Returns the other breaks that have a part in the same runs, within a week.
fn Neighborhood.tied_to(self, clash: Clash) -> List<Clash> {
  var others = List<Clash>()
  for building in @buildings {
    affected = building.affected_by([copy clash], minutes_a_week) else continue
    for other in building.clashes {
      if other.span().overlaps(affected) and other != clash { _ = others.push_unique(copy other) }
    }
  }

  others
}

// Returns the break to divide together with this one, which is the nearest that's tied to it. If
// several are as near, more than two affect each other, and trying every pair would be slow.
pub fn Neighborhood.partner(self, clash: Clash) -> Clash? {
  others = @tied_to(clash)
  least = try others.map(other => minutes_between(clash, other)).min()
  nearest = others.filter(other => minutes_between(clash, other) == least)
  if nearest.size == 1 { nearest[0] } else { none }
}

fn minutes_between(a: Clash, b: Clash) -> Int {
  max(0, max(a.late.minute, b.late.minute) - min(a.early.minute, b.early.minute))
}

// A break is divided for the needs within a week of it. Without a bound, a building that's never
// closed would have its whole year planned again for each minute that's tried. Such a building may
// have breaks every day, so where more than two are tied together it's only a day, unless the
// longest call-in ties later needs to them.
fn Neighborhood.reach(self, together: [Clash]) -> Int {
  if together.all(clash => @tied_to(clash).size <= 1) { return minutes_a_week }
  (relays.reach(@terms) else minutes_a_week).clamp(minutes_a_day, minutes_a_week)
}

// Returns what the breaks' buildings are short of near them, and what the `boundaries` leave on
// offer there.
pub fn Neighborhood.needs(self, together: [Clash], boundaries: Map<Anchor, Int>) -> List<Needs> {
  reach = @reach(together)
  @buildings.filter_map(building => {
    affected = try building.affected_by(together, reach)
    site = building.site
    Needs {
      shortfalls: need.shortfalls(affected, site.visits, @crowd_limits, site.regular),
      offers: site.offers
        .filter(offer => offer.span.overlaps(affected))
        .filter_map(offer => breaks.narrowed(offer, boundaries)),
      days: runs.payable_days(affected, site.premium_days, @terms),
    }
  })
}
