// Plans every building's extra shifts, so that no custodian is on two at once.
//
// A custodian with a short break between two shifts could stay late after the first or come early
// for the second, perhaps in another building. Both are on offer at first. If the plan takes both
// and they overlap, the break is divided at a boundary, which neither may pass, and it's planned
// again. Two breaks that affect each other are divided together.
import ./breaks { Anchor, Clash, anchor, narrowed }
import ./need { Crowd }
import ./neighbors { Neighborhood }
import ./overtime { Shift, Terms }
import ./roster
import ./sites { ExtraShift, Site }
import ./spans { Span }

pub data BuildingPlan { building: Text, extra_shifts: List<ExtraShift> }

// True if each site has a plan that covers it, that extends shifts only as they're offered, that
// has no call-in that's too long, and that charges only for what it's short of.
pub spec fn is_right_for(
  plans: [BuildingPlan],
  all_sites: [Site],
  crowd_limits: [Crowd],
  terms: Terms,
) -> Bool {
  plans.size == all_sites.size and every i in 0..plans.size {
    plans[i].building == all_sites[i].building
      and all_sites[i].is_covered_by(plans[i].extra_shifts, crowd_limits)
      and every extra in plans[i].extra_shifts {
        all_sites[i].is_rightly_charged(extra, crowd_limits, terms)
          and extra.shift.is_on_offer(all_sites[i].offers)
          and terms.is_within_limit(extra.shift)
      }
  }
}

// The check that nobody is on two shifts at once sees only this list, so it mustn't lose one.
pub fn all_shifts(plans: [BuildingPlan]) -> List<Shift> {
  claim result.size == plans.sum(plan => plan.extra_shifts.size)
  claim every plan in plans {
    every extra in plan.extra_shifts { result.has(extra.shift) }
  }

  plans.flat_map(plan => plan.extra_shifts.map(extra => extra.shift))
}

pub fn plan_buildings(
  all_sites: [Site],
  crowd_limits: [Crowd],
  terms: Terms,
) -> List<BuildingPlan> {
  claim is_right_for(result, all_sites, crowd_limits, terms)
  claim roster.has_nobody_twice(all_shifts(result))

  // Each round divides at least one more break, and a divided break never clashes, so the rounds
  // come to an end.
  var boundaries = Map<Anchor, Int>(), all_found = List<Clash>()
  loop {
    plans = all_sites.map(site => plan_building(site, boundaries, crowd_limits, terms))
    if roster.is_workable(all_shifts(plans)) { return plans }

    found = clashes(plans)
    if found.is_empty() { panic("the extra shifts use one extension twice") }
    all_found += found
    divide_all(
      found,
      edit boundaries,
      Neighborhood(all_found, all_sites, crowd_limits, terms),
      terms,
    )
  }
}

// Divides each break by itself, and then again together with its partner, if it has one.
fn divide_all(
  found: [Clash],
  edit boundaries: Map<Anchor, Int>,
  neighborhood: Neighborhood,
  terms: Terms,
) {
  for clash in found { divide([copy clash], edit boundaries, neighborhood, terms) }

  var paired = Set<(Anchor, Anchor)>()
  for clash in found {
    partner = neighborhood.partner(clash) else continue
    if paired.has((partner.late, clash.late)) { continue }
    paired.add((clash.late, partner.late))
    divide([copy clash, partner], edit boundaries, neighborhood, terms)
  }
}

// Moves the boundaries of one break, or of two `together`, to where they're cheapest, given all the
// others. A new one starts out at the end of its break.
fn divide(
  together: [Clash],
  edit boundaries: Map<Anchor, Int>,
  neighborhood: Neighborhood,
  terms: Terms,
) {
  current = together.map(clash => boundaries.get(clash.late) else clash.early.minute)
  for clash in together {
    _ = boundaries.swap_remove(clash.late)
    _ = boundaries.swap_remove(clash.early)
  }

  best =
    breaks.cheapest_boundaries(together, current, neighborhood.needs(together, boundaries), terms)
  for i, minute in best {
    boundaries[together[i].late] = minute
    boundaries[together[i].early] = minute
  }
}

fn plan_building(
  site: Site,
  boundaries: Map<Anchor, Int>,
  crowd_limits: [Crowd],
  terms: Terms,
) -> BuildingPlan {
  claim result.building == site.building and site.is_covered_by(result.extra_shifts, crowd_limits)
  claim every extra in result.extra_shifts { site.is_rightly_charged(extra, crowd_limits, terms) }
  claim every extra in result.extra_shifts { extra.shift.is_on_offer(site.offers) }
  claim every extra in result.extra_shifts { terms.is_within_limit(extra.shift) }

  offers = site.offers.filter_map(offer => narrowed(offer, boundaries))
  BuildingPlan {
    building: site.building,
    extra_shifts: Site { ..site, offers }.extra_shifts(crowd_limits, terms),
  }
}

// Returns each late stay that overlaps the same custodian's early start, with that start. Their
// order settles ties, so it goes by time and the building's name, and not by its place in the file.
fn clashes(plans: [BuildingPlan]) -> List<Clash> {
  extras = plans.flat_map(plan => plan.extra_shifts)
  by_kind = extras.group_by(extra => extra.shift.kind)

  var found = List<Clash>()
  for late in extras {
    :stay_late(custodian) = late.shift.kind else continue
    early_starts = by_kind.get(:come_early(custodian)) else continue
    early = early_starts.first_where(one => one.shift.span.overlaps(late.shift.span)) else continue
    found.push(Clash {
      late: anchor(late.shift),
      early: anchor(early.shift),
      buildings: [late.building, early.building],
    })
  }

  found.sorted_by(clash => (clash.late.minute, clash.buildings[0][..]))
}
