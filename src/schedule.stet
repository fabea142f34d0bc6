// Plans every building's extra shifts, so that no custodian is on two at once.
//
// The whole of a short break is on offer from both ends at first. Each break that the plan
// overworks is divided, and the buildings are planned again. Two breaks that affect each other are
// divided together.
import ./boundary_search
import ./breaks { Boundaries, ShortBreak }
import ./need { Crowd }
import ./neighbors { Neighborhood }
import ./overtime { Shift, Terms }
import ./roster
import ./sites { ExtraShift, Site }
import ./spans { Span }

pub data BuildingPlan { building: Text, extra_shifts: List<ExtraShift> }

// True if each site has a plan that covers it, that extends shifts only as they're offered, that
// has no call-in that's too long, and that charges only for what it's short of.
pub spec fn is_right_for(
  plans: [BuildingPlan],
  all_sites: [Site],
  crowd_limits: [Crowd],
  terms: Terms,
) -> Bool {
  plans.size == all_sites.size and every i in 0..plans.size {
    plans[i].building == all_sites[i].building
      and all_sites[i].is_covered_by(plans[i].extra_shifts, crowd_limits)
      and every extra in plans[i].extra_shifts {
        all_sites[i].is_rightly_charged(extra, crowd_limits, terms)
          and extra.shift.is_on_offer(all_sites[i].offers)
          and terms.is_within_limit(extra.shift)
      }
  }
}

// The check that nobody is on two shifts at once sees only this list, so it mustn't lose one.
pub fn all_shifts(plans: [BuildingPlan]) -> List<Shift> {
  claim result.size == plans.sum(plan => plan.extra_shifts.size)
  claim every plan in plans {
    every extra in plan.extra_shifts { result.has(extra.shift) }
  }

  plans.flat_map(plan => plan.extra_shifts.map(extra => extra.shift))
}

pub fn plan_buildings(
  all_sites: [Site],
  crowd_limits: [Crowd],
  terms: Terms,
) -> List<BuildingPlan> {
  claim is_right_for(result, all_sites, crowd_limits, terms)
  claim roster.has_nobody_twice(all_shifts(result))

  // Each round divides at least one more break, and the extensions in a divided break never
  // overlap, so the rounds come to an end.
  var boundaries = Boundaries(), all_found = List<ShortBreak>()
  loop {
    plans = all_sites.map(site => plan_building(site, boundaries, crowd_limits, terms))
    if roster.is_workable(all_shifts(plans)) { return plans }

    found = overworked_breaks(plans)
    if found.is_empty() { panic("the extra shifts use one extension twice") }
    all_found += found
    neighborhood = Neighborhood(all_found, all_sites, crowd_limits, terms)
    divide_all(found, edit boundaries, neighborhood, terms)
  }
}

// Divides each break by itself, and then again together with its partner, if it has one.
fn divide_all(
  found: [ShortBreak],
  edit boundaries: Boundaries,
  neighborhood: Neighborhood,
  terms: Terms,
) {
  for short_break in found {
    divide([copy short_break], edit boundaries, neighborhood, terms)
  }

  var paired = Set<(ShortBreak, ShortBreak)>()
  for short_break in found {
    partner = neighborhood.partner(short_break) else continue
    if paired.has((partner, short_break)) { continue }
    paired.add((short_break, partner))
    divide([copy short_break, partner], edit boundaries, neighborhood, terms)
  }
}

// Moves the boundaries of one break, or of two `together`, to where they're cheapest, given all the
// others. A new one starts out at the end of its break.
fn divide(
  together: [ShortBreak],
  edit boundaries: Boundaries,
  neighborhood: Neighborhood,
  terms: Terms,
) {
  current = together.map(short_break => boundaries.remove(short_break) else short_break.span.end)
  all_needs = neighborhood.needs(together, boundaries)
  for i, minute in boundary_search.cheapest(together, current, all_needs, terms) {
    boundaries.put(together[i], minute)
  }
}

fn plan_building(
  site: Site,
  boundaries: Boundaries,
  crowd_limits: [Crowd],
  terms: Terms,
) -> BuildingPlan {
  // These are only steps toward `is_right_for`, which states the rule.
  claim result.building == site.building and site.is_covered_by(result.extra_shifts, crowd_limits)
  claim every extra in result.extra_shifts { site.is_rightly_charged(extra, crowd_limits, terms) }
  claim every extra in result.extra_shifts { extra.shift.is_on_offer(site.offers) }
  claim every extra in result.extra_shifts { terms.is_within_limit(extra.shift) }

  offers = site.offers.filter_map(offer => breaks.narrowed(offer, boundaries.for_extension(offer)))
  BuildingPlan {
    building: site.building,
    extra_shifts: Site { ..site, offers }.extra_shifts(crowd_limits, terms),
  }
}

// Returns each break in which a late stay overlaps the same custodian's early start. Their order
// settles ties, so it goes by time and the building's name, and not by its place in the file.
fn overworked_breaks(plans: [BuildingPlan]) -> List<ShortBreak> {
  extras = plans.flat_map(plan => plan.extra_shifts)
  by_kind = extras.group_by(extra => extra.shift.kind)

  var found = List<ShortBreak>()
  for late in extras {
    :stay_late(custodian) = late.shift.kind else continue
    early_starts = by_kind.get(:come_early(custodian)) else continue
    early = early_starts.first_where(one => one.shift.span.overlaps(late.shift.span)) else continue
    found.push(ShortBreak {
      custodian,
      span: Span { start: late.shift.span.start, end: early.shift.span.end },
      building_before: late.building,
      building_after: early.building,
    })
  }

  found.sorted_by(one => (one.span.start, one.building_before[..]))
}
