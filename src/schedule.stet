// Plans every building's extra shifts, so that no custodian is on two at once.
//
// A custodian with a short break between two shifts could stay late after the first or come early
// for the second, perhaps in another building. Both are on offer at first. If the plan takes both
// and they overlap, the early start is limited to where the late stay ends, and it's planned again.
import ./need { Crowd }
import ./overtime { Kind, Shift, Terms }
import ./roster
import ./sites { ExtraShift, Site }
import ./spans { Span }

pub data BuildingPlan { building: Text, extra_shifts: List<ExtraShift> }

// Identifies an extension whatever its length, by the minute at which it joins its regular shift.
data Anchor { kind: Kind, minute: Int }

// True if each site has a plan that covers it, that extends shifts only as they're offered, and
// that charges only for what it's short of.
pub spec fn is_right_for(
  plans: [BuildingPlan],
  all_sites: [Site],
  crowd_limits: [Crowd],
  terms: Terms,
) -> Bool {
  plans.size == all_sites.size and every i in 0..plans.size {
    plans[i].building == all_sites[i].building
      and all_sites[i].is_covered_by(plans[i].extra_shifts, crowd_limits)
      and every extra in plans[i].extra_shifts {
        all_sites[i].is_rightly_charged(extra, crowd_limits, terms)
          and extra.shift.is_on_offer(all_sites[i].offers)
      }
  }
}

pub fn all_shifts(plans: [BuildingPlan]) -> List<Shift> {
  plans.flat_map(plan => plan.extra_shifts.map(extra => extra.shift))
}

pub fn plan_buildings(
  all_sites: [Site],
  crowd_limits: [Crowd],
  terms: Terms,
) -> List<BuildingPlan> {
  claim is_right_for(result, all_sites, crowd_limits, terms)
  claim roster.has_nobody_twice(all_shifts(result))

  // Each round settles at least one break for good, so the rounds come to an end.
  var handovers = Map<Anchor, Int>()
  loop {
    plans = all_sites.map(site => plan_building(site, handovers, crowd_limits, terms))
    shifts = all_shifts(plans)
    if roster.is_workable(shifts) { return plans }

    found = clashes(shifts)
    if found.is_empty() { panic("the extra shifts use one extension twice") }
    for (late, early) in found {
      handovers[anchor(late)] = late.span.end
      handovers[anchor(early)] = late.span.end
    }
  }
}

fn plan_building(
  site: Site,
  handovers: Map<Anchor, Int>,
  crowd_limits: [Crowd],
  terms: Terms,
) -> BuildingPlan {
  claim result.building == site.building and site.is_covered_by(result.extra_shifts, crowd_limits)
  claim every extra in result.extra_shifts { site.is_rightly_charged(extra, crowd_limits, terms) }
  claim every extra in result.extra_shifts { extra.shift.is_on_offer(site.offers) }

  offers = site.offers.filter_map(offer => narrowed(offer, handovers))
  BuildingPlan {
    building: site.building,
    extra_shifts: Site { ..site, offers }.extra_shifts(crowd_limits, terms),
  }
}

fn anchor(extension: Shift) -> Anchor {
  minute = if extension.kind is :come_early(_) { extension.span.end } else { extension.span.start }
  Anchor { kind: extension.kind, minute }
}

// Cuts an offer short at its handover, if it has one. Returns none if that leaves nothing.
fn narrowed(offer: Shift, handovers: Map<Anchor, Int>) -> Shift? {
  claim if result is some(kept) { kept.is_part_of(offer) }

  // It keeps every minute on its own side of the handover, and no others.
  claim every minute: Int {
    (result is some(kept) and kept.span.holds(minute))
      == (offer.span.holds(minute)
        and if handovers.get(anchor(offer)) is some(cut) {
          if offer.kind is :come_early(_) { minute >= cut } else { minute < cut }
        } else {
          true
        })
  }

  handover = handovers.get(anchor(offer)) else return offer
  (start, end) = if offer.kind is :come_early(_) {
    (max(handover, offer.span.start), offer.span.end)
  } else {
    (offer.span.start, min(handover, offer.span.end))
  }

  if start < end { Shift { kind: offer.kind, span: Span { start, end } } } else { none }
}

// Returns each late stay that overlaps the same custodian's early start, with that start.
fn clashes(shifts: [Shift]) -> List<(Shift, Shift)> {
  by_kind = shifts.group_by(shift => shift.kind)

  var found = List<(Shift, Shift)>()
  for late in shifts {
    :stay_late(custodian) = late.kind else continue
    early_starts = by_kind.get(:come_early(custodian)) else continue
    if early_starts.first_where(early => early.span.overlaps(late.span)) is some(early) {
      found.push((late, early))
    }
  }

  found
}
