// Says which month an extra shift or a booking is billed in, by the district's own clocks.
import time { YearMonth }
import zone { Zone }
import ./clocks
import ./need { Visit }
import ./overtime { Shift }
import ./sites { Site }

pub type BillingMonth = YearMonth where it.year >= 1, "must be from 0001-01 to 9999-12"

pub fn at(minute: Int, time_zone: Zone) -> YearMonth {
  time_zone.to_local(clocks.moment(minute)).date.year_month()
}

// A shift that runs on into the next month isn't divided, so it's billed once and in full.
pub fn of_shift(shift: Shift, time_zone: Zone) -> YearMonth { at(shift.span.start, time_zone) }

// A booking that runs on into the next month is in both, as it would be if it were written as two.
// None is long enough to reach a third.
pub fn is_booked_in(month: YearMonth, visit: Visit, time_zone: Zone) -> Bool {
  at(visit.event.start, time_zone) == month or at(visit.event.end - 1, time_zone) == month
}

pub fn groups_booked_in(month: YearMonth, all_sites: [Site], time_zone: Zone) -> List<Text> {
  claim every site in all_sites {
    every visit in site.visits {
      if is_booked_in(month, visit, time_zone) { result.has(visit.group) }
    }
  }

  claim every group in result {
    any site in all_sites {
      any visit in site.visits {
        visit.group == group and is_booked_in(month, visit, time_zone)
      }
    }
  }

  all_sites
    .flat_map(site => site.visits)
    .filter(visit => is_booked_in(month, visit, time_zone))
    .map(visit => visit.group)
}
