// Lays a district's bookings and weekly shifts out in real time, building by building.
import time { Date }
import tzdata
import zone { Zone }
import ./clocks
import ./district { Booking, District }
import ./double_booking { DoubleBooking }
import ./need { Visit }
import ./overtime { Minutes, Shift }
import ./roster { Worked }
import ./sites { Site }
import ./spans { Span }
import ./spellings { Spellings }
import ./weekly

// Why a district can't be planned. `booking` is a position in its list, from 0.
pub type Problem =
  | unknown_time_zone(name: Text)
  | unknown_building(booking: Int, name: Text)
  | unknown_room(booking: Int, name: Text)
  | repeated_date(booking: Int, date: Date)
  | takes_no_time(booking: Int, date: Date)
  | overlapping_shifts(custodian: Text, date: Date)
  | room_booked_twice(DoubleBooking)

pub Problem is Shown {
  fn text(self) -> Text {
    match self {
      :unknown_time_zone(name) => "there's no time zone named \"{name}\""
      :unknown_building(at, name) => "bookings[{at}]: there's no building named \"{name}\""
      :unknown_room(at, name) => "bookings[{at}]: its building has no room named \"{name}\""
      :repeated_date(at, date) => "bookings[{at}]: {date} is listed twice"
      :takes_no_time(at, date) =>
        "bookings[{at}]: no time passes between its start and end on {date}"
      :overlapping_shifts(custodian, date) => "{custodian} has two shifts at once on {date}"
      :room_booked_twice(DoubleBooking { booking, date, earlier }) =>
        "bookings[{booking}]: its group already has that room on {date}, in bookings[{earlier}]"
    }
  }
}

// There's a site for each building, in the order that they were given. `regular` has all of their
// regular shifts.
pub data Timetable { time_zone: Zone, sites: List<Site>, regular: List<Worked> }

pub spec fn has_allowed_offers(site: Site, regular: [Worked], limit: Int) -> Bool {
  every offer in site.offers { roster.allows(regular, site.building, offer, limit) }
}

pub spec fn has_every_offer(site: Site, regular: [Worked], limit: Int) -> Bool {
  every shift: Shift {
    if roster.allows(regular, site.building, shift, limit) { shift.is_on_offer(site.offers) }
  }
}

// True if the visit has the booking's crowd and its times on that date, with the building's time to
// open up and the room's time to clean.
pub spec fn is_visit_for(
  visit: Visit,
  booking: Booking,
  date: Date,
  given: District,
  time_zone: Zone,
) -> Bool {
  building = given.buildings.get(booking.building) else return false
  room = building.rooms.get(booking.room) else return false
  visit.crowd == booking.crowd
    and clocks.span_on(date, booking.from, booking.to, time_zone) == visit.event
    and visit.stay.start == visit.event.start - building.opening_minutes
    and visit.stay.end == visit.event.end + room.cleaning_minutes
}

pub spec data BookedDate { booking: Booking, date: Date }

pub spec fn booked_dates(bookings: [Booking], building: Text) -> [BookedDate] {
  bookings
    .filter(booking => booking.building == building)
    .flat_map(booking => booking.dates.map(date => BookedDate { booking, date }))
}

// True if there's one visit for each of the dates, in the same order.
pub spec fn are_visits_for(
  found: [Visit],
  dates: [BookedDate],
  given: District,
  time_zone: Zone,
) -> Bool {
  found.size == dates.size and every i in 0..found.size {
    is_visit_for(found[i], dates[i].booking, dates[i].date, given, time_zone)
  }
}

pub fn lay_out(given: District) -> Timetable {
  claim if succeeds {
    result.sites.map(site => site.building) == given.buildings.keys()
  }

  claim if succeeds {
    every booking in given.bookings { given.buildings.has(booking.building) }
  }

  claim if succeeds {
    every site in result.sites {
      are_visits_for(
        site.visits,
        booked_dates(given.bookings, site.building),
        given,
        result.time_zone,
      )
        and has_allowed_offers(site, result.regular, given.overtime.max_extension_minutes)
        and has_every_offer(site, result.regular, given.overtime.max_extension_minutes)
    }
  }

  claim if succeeds {
    every site in result.sites {
      site.regular == result.regular
        .filter(worked => worked.building == site.building)
        .map(worked => worked.span)
    }
  }

  claim if succeeds {
    weekly.is_the_roster(result.regular, given, result.time_zone)
  }

  claim if succeeds {
    every site in result.sites {
      weekly.are_the_premium_days(site.premium_days, given, result.time_zone)
    }
  }

  // No group has one room twice at once, and no district is refused for that unless it's so.
  claim if succeeds {
    double_booking.has_no_clash(given.bookings, result.time_zone)
  }

  claim if fails Problem.room_booked_twice(twice) {
    tzdata.load(given.time_zone) is some(named) and twice.is_true_of(given.bookings, named)
  }

  time_zone = tzdata.load(given.time_zone) else fail Problem.unknown_time_zone(given.time_zone)
  booked = visits_by_building(given, time_zone)

  // The offers' order settles ties between custodians, so it mustn't depend on the bookings, or on
  // how a name is spelled.
  regular = weekly.regular_shifts(given, time_zone)
    .sorted_by(worked => (spellings.key(worked.custodian), worked.span.start))
  offered = offers_by_building(regular, given.overtime.max_extension_minutes)

  // Any other mistake in the district is reported before this one.
  if double_booking.first(given.bookings, time_zone) is some(twice) {
    fail Problem.room_booked_twice(twice)
  }

  staffed = regular.group_by(worked => worked.building)
  premium_days = weekly.premium_days(given, time_zone)
  sites = given.buildings.keys().map(name => Site {
    building: name,
    visits: booked.get(name) else [],
    regular: staffed.get(name)?.map(worked => worked.span) else [],
    offers: offered.get(name) else [],
    premium_days,
  })

  Timetable { time_zone, sites, regular }
}

fn visits_by_building(given: District, time_zone: Zone) -> Map<Text, List<Visit>> {
  claim never fails Problem.room_booked_twice(_)
  claim if succeeds {
    every booking in given.bookings { given.buildings.has(booking.building) }
  }

  claim if succeeds {
    every name: Text {
      are_visits_for(result.get(name) else [], booked_dates(given.bookings, name), given, time_zone)
    }
  }

  var found = Map<Text, List<Visit>>(), groups = Spellings()
  for position, booking in given.bookings {
    invariant every name: Text {
      are_visits_for(
        found.get(name) else [],
        booked_dates(given.bookings[..position], name),
        given,
        time_zone,
      )
    }

    booked = visits(given, position, groups.usual(booking.group), time_zone)
    found.get_or_insert(booking.building, []) += booked
  }

  found
}

// Each custodian's shifts have to be in order of their starts.
fn offers_by_building(regular: [Worked], limit: Minutes) -> Map<Text, List<Shift>> {
  claim never fails Problem.room_booked_twice(_)
  claim if succeeds { are_allowed(result, regular, limit) }
  claim if succeeds {
    every worked in regular { is_offered(worked, result, regular, limit) }
  }

  var found = Map<Text, List<Shift>>()
  by_custodian = regular.group_by(worked => worked.custodian)
  for custodian, own in by_custodian {
    invariant are_allowed(found, regular, limit)
    invariant every worked in regular {
      _rest.has(worked.custodian) or is_offered(worked, found, regular, limit)
    }

    spec before = found
    if roster.first_overlap(own) is some(worked) {
      fail Problem.overlapping_shifts(custodian, worked.date)
    }

    for i, worked in own {
      invariant are_allowed(found, regular, limit)
      invariant every done in own[..i] { is_offered(done, found, regular, limit) }
      invariant every other in regular {
        if is_offered(other, before, regular, limit) { is_offered(other, found, regular, limit) }
      }

      offers = roster.offers(own, i, limit)
      prove every offer in offers { roster.allows(regular, worked.building, offer, limit) } by {
        roster.other_custodians_dont_matter(regular, custodian, worked.building, offer, limit)
      }

      found.get_or_insert(worked.building, []) += offers
    }
  }

  found
}

// True if each extension of `worked` that's allowed is on offer in its building.
spec fn is_offered(
  worked: Worked,
  offers: Map<Text, List<Shift>>,
  regular: [Worked],
  limit: Int,
) -> Bool {
  every shift: Shift {
    if worked.is_extended_by(shift) and roster.allows(regular, worked.building, shift, limit) {
      shift.is_on_offer(offers.get(worked.building) else [])
    }
  }
}

spec fn are_allowed(offers: Map<Text, List<Shift>>, regular: [Worked], limit: Int) -> Bool {
  every building, own in offers {
    every offer in own { roster.allows(regular, building, offer, limit) }
  }
}

fn visits(given: District, position: Int, group: Str, time_zone: Zone) -> List<Visit> {
  require 0 <= position < given.bookings.size

  spec asked = given.bookings[position]
  claim never fails Problem.room_booked_twice(_)
  claim if succeeds {
    given.buildings.has(asked.building)
      and result.size == asked.dates.size
      and every i in 0..result.size {
        is_visit_for(result[i], asked, asked.dates[i], given, time_zone)
      }
  }

  booking = given.bookings[position]
  building = given.buildings.get(booking.building)
    else fail Problem.unknown_building(position, booking.building)
  room = building.rooms.get(booking.room) else fail Problem.unknown_room(position, booking.room)

  var seen = Set<Date>(), found = List<Visit>()
  for date in booking.dates {
    if not seen.add(date) { fail Problem.repeated_date(position, date) }
    event = clocks.span_on(date, booking.from, booking.to, time_zone)
      else fail Problem.takes_no_time(position, date)
    stay = Span {
      start: event.start - building.opening_minutes,
      end: event.end + room.cleaning_minutes,
    }

    found.push(Visit { group, crowd: booking.crowd, event, stay })
  }

  found
}
