// Draws small districts from a seed. Some tests name a seed that once failed, so a change in the
// order of the draws would lose those cases.
import random { Rng }
import ./calendar { between, date_of, day_count, first_date, has, midnight, minutes_a_day }
import ./clocks { ClockTime }
import ./district { Booking, Building, District, RegularShift, Room, SchoolTerm, Weekday }
import ./money { Usd }
import ./need { Crowd }
import ./overtime { HourlyRate, LongestCallIn, Minutes, Terms }
import ./premiums { Premium, Premiums }
import ./spans { Span }

pub fn pick<T: Copy>(edit rng: Rng, choices: [T]) -> T { choices[rng.below(choices.size)] }

// Times are mostly on the hour, so that things often meet exactly.
fn random_clock(edit rng: Rng, hour: Int) -> ClockTime {
  ClockTime { minutes: (hour * 60 + pick(edit rng, [0, 0, 0, 30, 7])).floor_mod(minutes_a_day) }
}

// Each custodian has two shifts with a short break, and each shift is in either building.
fn add_random_shifts(edit rng: Rng, edit rosters: [List<RegularShift>; 2]) {
  for custodian in ["Ana", "Ben"] {
    var hour = 5 + rng.below(12)
    for _ in 0..2 {
      from = random_clock(edit rng, hour)
      hour += 1 + rng.below(5)
      days = Weekday.all.filter(_ => rng.below(4) > 0)
      to = ClockTime { minutes: (hour * 60).floor_mod(minutes_a_day) }
      rosters[rng.below(2)].push(RegularShift { custodian, days, from, to })
      hour += rng.below(3)
    }
  }
}

fn random_booking(edit rng: Rng) -> Booking {
  hour = 6 + rng.below(18)
  Booking {
    group: pick(edit rng, ["Choir", "League", "Scouts"]),
    building: pick(edit rng, ["0", "1"]),
    room: pick(edit rng, ["Gym", "Hall"]),
    dates: [date_of(2 + pick(edit rng, [0, 0, 0, 1, 2]))],
    from: random_clock(edit rng, hour),
    to: random_clock(edit rng, hour + 1 + rng.below(5)),
    crowd: Crowd(pick(edit rng, [1, 40, 50, 100, 101, 250])),
  }
}

// A group can't have one room twice at once, so a booking that would is moved to a new room that
// takes as long to clean. That leaves the building's needs as they were drawn.
fn with_spare_rooms(take given: District) -> District {
  for i in 0..given.bookings.size {
    booking = given.bookings[i]
    if not given.bookings[..i].any(other => is_double_booking(booking, other)) { continue }
    edit building = given.buildings.get(booking.building) else panic("every building exists")
    building.rooms["Spare {i}"] = building.rooms.get(booking.room) else panic("every room exists")
    given.bookings[i].room = "Spare {i}"
  }

  given
}

fn is_double_booking(a: Booking, b: Booking) -> Bool {
  (first, second) = (between(a.dates[0], a.from, a.to), between(b.dates[0], b.from, b.to))
  (a.group, a.building, a.room) == (b.group, b.building, b.room)
    and (has(first, second.start) or has(second, first.start))
}

pub fn random_district(seed: u32) -> District {
  var rng = random.new(seed), rosters: [List<RegularShift>; 2] = [[], []]
  add_random_shifts(edit rng, edit rosters)

  var buildings = Map<Text, Building>()
  for i, roster in rosters {
    var rooms = Map<Text, Room>()
    for name in ["Gym", "Hall"] {
      rooms[name] = Room { cleaning_minutes: Minutes(pick(edit rng, [0, 20, 60])) }
    }

    buildings["{i}"] = Building {
      opening_minutes: Minutes(pick(edit rng, [0, 15])),
      rooms,
      term_shifts: roster,
      vacation_shifts: roster.filter(shift => shift.custodian == "Ana"),
    }
  }

  with_spare_rooms(District {
    time_zone: "UTC",
    school_terms: [SchoolTerm { from: first_date, to: date_of(rng.below(5)) }],
    holidays: [date_of(rng.below(day_count))],
    crowd_limits: [200, 100],
    overtime: Terms {
      extension_rate: HourlyRate(Usd.units(1 + rng.below(6000))),
      max_extension_minutes: Minutes(pick(edit rng, [0, 45, 120, 240])),
      call_in_rate: HourlyRate(Usd.units(1 + rng.below(6000))),
      min_call_in_minutes: Minutes(pick(edit rng, [0, 100, 180, 240])),
    },
    buildings,
    bookings: List.filled_by(rng.below(9), _ => random_booking(edit rng)),
  })
}

fn random_premium(edit rng: Rng) -> Premium {
  Premium(Usd.units(pick(edit rng, [0, 1, 1]) * rng.below(pick(edit rng, [4, 9000]))))
}

// Adds premiums, and usually a longest call-in.
pub fn with_contract(seed: u32, take given: District) -> District {
  var rng = random.new(seed ^ 1)
  given.overtime.premiums = Premiums {
    thu: random_premium(edit rng),
    fri: random_premium(edit rng),
    sat: random_premium(edit rng),
    sun: random_premium(edit rng),
    mon: random_premium(edit rng),
    holiday: random_premium(edit rng),
  }

  if rng.below(4) > 0 {
    longest = max(60, given.overtime.min_call_in_minutes) + pick(edit rng, [0, 7, 60, 240])
    given.overtime.max_call_in_minutes = LongestCallIn(longest)
  }

  given
}

// The district as it's drawn, and then with a contract.
pub fn each_district(seed: u32) -> District {
  if each(false, true) { with_contract(seed, random_district(seed)) } else { random_district(seed) }
}

fn on_the_hour(hour: Int) -> ClockTime { ClockTime { minutes: hour * 60 } }

// One building on one Friday, where everything is in whole hours and nobody has a second shift. The
// rates are only cents apart, so that the least saving has to be found.
pub fn random_hourly_district(seed: u32) -> District {
  var rng = random.new(seed), roster = List<RegularShift>(), bookings = List<Booking>()
  for custodian in ["Ana", "Ben", "Cy", "Di"].first_items(rng.below(5)) {
    hour = 2 + rng.below(17)
    (from, to) = (on_the_hour(hour), on_the_hour(hour + 1 + rng.below(3)))
    roster.push(RegularShift { custodian, days: [:fri], from, to })
  }

  for _ in 0..1 + rng.below(4) {
    hour = 6 + rng.below(8)
    bookings.push(Booking {
      ..random_booking(edit rng),
      building: "0",
      room: "Gym",
      dates: [date_of(2)],
      from: on_the_hour(hour),
      to: on_the_hour(hour + 1 + rng.below(4)),
    })
  }

  base_rate = pick(edit rng, [1, 1500])
  with_spare_rooms(District {
    time_zone: "UTC",
    school_terms: [SchoolTerm { from: first_date, to: date_of(day_count) }],
    holidays: [first_date],
    crowd_limits: [200, 100],
    overtime: Terms {
      extension_rate: HourlyRate(Usd.units(base_rate + rng.below(4))),
      max_extension_minutes: Minutes(60 * rng.below(7)),
      call_in_rate: HourlyRate(Usd.units(base_rate + rng.below(4))),
      min_call_in_minutes: Minutes(60 * rng.below(6)),
    },
    buildings: Map.of_pairs([
      (
        "0",
        Building {
          opening_minutes: Minutes(60 * rng.below(2)),
          rooms: Map.of_pairs([("Gym", Room { cleaning_minutes: Minutes(60 * rng.below(2)) })]),
          term_shifts: roster,
          vacation_shifts: [],
        },
      ),
    ]),
    bookings,
  })
}

// Divides a booking at random minutes. A part that starts after midnight has the next day's date.
pub fn random_parts(edit rng: Rng, booking: Booking) -> List<Booking> {
  Span { start, end } = between(booking.dates[0], booking.from, booking.to)
  inside = List.filled_by(rng.below(4), _ => start + rng.below(end - start))
  cuts = Set.of(inside + [start, end]).keys().sorted()
  List.filled_by(cuts.size - 1, i => Booking {
    ..booking,
    dates: [date_of((cuts[i] - midnight(first_date)) / minutes_a_day)],
    from: ClockTime { minutes: cuts[i].floor_mod(minutes_a_day) },
    to: ClockTime { minutes: cuts[i + 1].floor_mod(minutes_a_day) },
  })
}
