// The library's entry point. `plan` takes what a district supplies, and returns the extra shifts
// and each group's bill. `plan_month` returns one month of that. They use no files, clock or
// network.
import zone { Zone }
import ./billing { Bill }
import ./district { District }
import ./money { Usd }
import ./months { BillingMonth }
import ./roster
import ./schedule { BuildingPlan }
import ./sites { ExtraShift }
import ./timetable

// `time_zone` is the district's, for showing a span as local times.
pub data Plan { time_zone: Zone, buildings: List<BuildingPlan>, bills: List<Bill> }

pub fn Plan.extra_shifts(self) -> List<ExtraShift> { all_extra_shifts(@buildings) }

pub fn Plan.cost(self) -> Usd { @extra_shifts().sum(extra => extra.cost) }

// The part of the cost that's owed to premium days.
pub fn Plan.premium(self) -> Usd { @extra_shifts().sum(extra => extra.premium) }

pub fn plan(given: District) -> Plan fails timetable.Problem uses nothing {
  // A district whose timetable can be laid out gets a plan that covers it and charges it rightly.
  claim if timetable.lay_out(given) returns laid_out {
    succeeds
      and schedule.is_right_for(
        result.buildings, laid_out.sites, given.crowd_limits, given.overtime,
      )
  }

  // Every extension joins a regular shift, keeps to the limit, and runs into no other regular
  // shift.
  claim if timetable.lay_out(given) returns laid_out {
    succeeds and every one in result.buildings {
      every extra in one.extra_shifts {
        roster.allows(
          laid_out.regular, one.building, extra.shift, given.overtime.max_extension_minutes,
        )
      }
    }
  }

  claim if succeeds {
    roster.has_nobody_twice(schedule.all_shifts(result.buildings))
  }

  claim if succeeds { billing.are_right_for(result.bills, result.extra_shifts()) }

  // Every group that's in a timetable gets one bill.
  claim if timetable.lay_out(given) returns laid_out {
    succeeds and every site in laid_out.sites {
      every visit in site.visits { result.bills.count(bill => bill.group == visit.group) == 1 }
    }
  }

  table = timetable.lay_out(given)
  buildings = schedule.plan_buildings(table.sites, given.crowd_limits, given.overtime)
  groups = table.sites.flat_map(site => site.visits.map(visit => visit.group))
  prove every site in table.sites {
    every visit in site.visits { groups.has(visit.group) }
  }

  Plan {
    time_zone: table.time_zone,
    buildings,
    bills: billing.bills(groups, all_extra_shifts(buildings)),
  }
}

// Returns the extra shifts that start in `month`, with a bill for each group that shares one of
// them or has a booking in the month.
pub fn plan_month(given: District, month: BillingMonth) -> Plan fails timetable.Problem
    uses nothing {
  // A month has just the whole plan's shifts that start in it, with the same costs and shares.
  claim if plan(given) returns whole {
    succeeds
      and identical(result.time_zone, whole.time_zone)
      and is_month_of(result.buildings, month, whole.buildings, whole.time_zone)
  }

  // A mistake is refused whichever month is asked for.
  claim if timetable.lay_out(given) returns _ { succeeds } else { fails }

  claim if succeeds { billing.are_right_for(result.bills, result.extra_shifts()) }

  // Nobody is billed for a shift that's wholly in another month.
  claim if succeeds {
    every bill in result.bills {
      every line in bill.lines {
        any minute in line.shift.span.start..line.shift.span.end {
          months.at(minute, result.time_zone) == month
        }
      }
    }
  }

  // Every group that's booked in the month gets one bill, and no other group gets an empty one.
  claim if timetable.lay_out(given) returns laid_out {
    succeeds and every site in laid_out.sites {
      every visit in site.visits {
        if months.is_booked_in(month, visit, laid_out.time_zone) {
          result.bills.count(bill => bill.group == visit.group) == 1
        }
      }
    }
  }

  claim if timetable.lay_out(given) returns laid_out {
    succeeds and every bill in result.bills {
      not bill.lines.is_empty() or any site in laid_out.sites {
        any visit in site.visits {
          visit.group == bill.group and months.is_booked_in(month, visit, laid_out.time_zone)
        }
      }
    }
  }

  // The whole district is planned, since a booking in another month can change a shift in this one.
  table = timetable.lay_out(given)
  all_months = schedule.plan_buildings(table.sites, given.crowd_limits, given.overtime)
  buildings = only_month(month, all_months, table.time_zone)
  groups = months.groups_booked_in(month, table.sites, table.time_zone)
  extras = all_extra_shifts(buildings)
  prove every one in buildings {
    every extra in one.extra_shifts { months.at(extra.shift.span.start, table.time_zone) == month }
  }

  prove every extra in extras { months.at(extra.shift.span.start, table.time_zone) == month }
  prove every line in billing.every_line(extras) {
    months.at(line.shift.span.start, table.time_zone) == month
  }

  bills = billing.bills(groups, extras)
  prove every bill in bills {
    every line in bill.lines { months.at(line.shift.span.start, table.time_zone) == month }
  }

  Plan { time_zone: table.time_zone, buildings, bills }
}

// True if each building has just those of its shifts in `whole` that start in the month.
pub spec fn is_month_of(
  part: [BuildingPlan],
  month: BillingMonth,
  whole: [BuildingPlan],
  time_zone: Zone,
) -> Bool {
  part.size == whole.size and every i in 0..part.size {
    part[i].building == whole[i].building
      and part[i].extra_shifts == whole[i].extra_shifts.filter(
        extra => months.at(extra.shift.span.start, time_zone) == month
      )
  }
}

fn only_month(
  month: BillingMonth,
  buildings: [BuildingPlan],
  time_zone: Zone,
) -> List<BuildingPlan> {
  claim is_month_of(result, month, buildings, time_zone)

  buildings.map(one => BuildingPlan {
    building: one.building,
    extra_shifts: one.extra_shifts.filter(
      extra => months.of_shift(extra.shift, time_zone) == month
    ),
  })
}

// The bills and the claims about them both start from this list, so it mustn't lose a shift.
fn all_extra_shifts(buildings: [BuildingPlan]) -> List<ExtraShift> {
  claim result.sum(extra => extra.cost.units)
    == buildings.sum(one => one.extra_shifts.sum(extra => extra.cost.units))
  claim every group: Text {
    billing.cents_owed(group, result)
      == buildings.sum(one => billing.cents_owed(group, one.extra_shifts))
  }

  buildings.flat_map(building => building.extra_shifts)
}
