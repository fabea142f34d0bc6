// The slow model. It checks whole plans for drawn districts against the rules, a minute at a time.
// It works from the district as it's given, and calls nothing of the library's but `plan`.
import big { Integer }
import ./calendar { between, date_of, day_count, first_date, has, midnight, minutes_a_day }
import ./cents { Share }
import ./charges
import ./district { Booking, Building, District, Weekday }
import ./drawing { each_district }
import ./money { Usd }
import ./overtime { Terms }
import ./sites { ExtraShift }
import ./spans { Span }

// In cents an hour.
fn premium_at(given: District, minute: Int) -> Int {
  day = (minute - midnight(first_date)) / minutes_a_day
  listed = given.overtime.premiums
  week = [listed.wed, listed.thu, listed.fri, listed.sat, listed.sun, listed.mon, listed.tue]
  max(week[day % 7].units, if date_of(day) == given.holidays[0] { listed.holiday.units } else { 0 })
}

pub data Work { custodian: Text, building: Text, span: Span }

pub fn regular_work(given: District) -> List<Work> {
  var found = List<Work>()
  for day in 0..day_count {
    date = date_of(day)
    if date == given.holidays[0] { continue }
    for name, building in given.buildings {
      roster = if date <= given.school_terms[0].to {
        building.term_shifts
      } else {
        building.vacation_shifts
      }

      for shift in roster.filter(shift => shift.days.has(Weekday.all[(2 + day) % 7])) {
        found.push(Work {
          custodian: shift.custodian,
          building: name,
          span: between(date, shift.from, shift.to),
        })
      }
    }
  }

  found
}

// How many custodians some bookings of one building need.
pub fn needed(bookings: [Booking], building: Building, minute: Int) -> Int {
  var is_open = false, people = 0
  for booking in bookings {
    event = between(booking.dates[0], booking.from, booking.to)
    room = building.rooms.get(booking.room) else panic("every room exists")
    if event.start - building.opening_minutes <= minute < event.end + room.cleaning_minutes {
      is_open = true
    }

    if has(event, minute) { people += booking.crowd }
  }

  if not is_open { 0 } else if people <= 100 { 1 } else if people <= 200 { 2 } else { 3 }
}

// The groups that the regular staff aren't enough for, and those in a crowd that needs more
// custodians than any one group would.
fn causes(bookings: [Booking], building: Building, on_duty: Int, minute: Int) -> List<Text> {
  alone = bookings.map(
    one => needed(bookings.filter(other => other.group == one.group), building, minute)
  )
  is_joint = alone.all(count => count < needed(bookings, building, minute))
  var groups = List<Text>()
  for i, booking in bookings {
    is_in_crowd = has(between(booking.dates[0], booking.from, booking.to), minute)
    if alone[i] > on_duty or (is_joint and is_in_crowd) { groups.push(booking.group) }
  }

  groups
}

fn check_building(given: District, name: Str, regular: [Work], extras: [ExtraShift]) {
  building = given.buildings.get(name) else panic("every building exists")
  bookings = given.bookings.filter(booking => booking.building == name)
  staff = regular.filter(work => work.building == name)
  var essential = Set<Int>(), justified = Set<(Int, Text)>()
  for minute in midnight(date_of(2))..midnight(date_of(6)) {
    on_duty = staff.count(work => has(work.span, minute))
    missing = needed(bookings, building, minute) - on_duty
    if missing <= 0 { continue }
    working = extras.count(extra => has(extra.shift.span, minute))
    expect working >= missing

    for i, extra in extras {
      if not has(extra.shift.span, minute) { continue }
      if working == missing { essential.add(i) }
      for group in causes(bookings, building, on_duty, minute) { justified.add((i, group)) }
    }
  }

  for i, extra in extras {
    expect essential.has(i)
    for share in extra.shares { expect justified.has((i, share.group)) }
  }
}

// A group's part of one minute, which is `count` out of `whole`.
data Portion { group: Text, count: Int, whole: Int }

// Divides one minute of the custodian who comes after `others`, as README.md says.
fn portions(bookings: [Booking], building: Building, others: Int, minute: Int) -> List<Portion> {
  if needed(bookings, building, minute) <= others { return [] }
  alone = Set.of(bookings.map(booking => booking.group)).keys().filter(group => {
    needed(bookings.filter(booking => booking.group == group), building, minute) > others
  })

  if not alone.is_empty() {
    return alone.map(group => Portion { group, count: 1, whole: alone.size })
  }

  crowd =
    bookings.filter(booking => has(between(booking.dates[0], booking.from, booking.to), minute))
  whole = crowd.sum(booking => Int(booking.crowd))
  crowd.map(booking => Portion { group: booking.group, count: booking.crowd, whole })
}

// Divides `cost` in proportion to the portions, with no rounding until the cents are handed out.
fn exact_shares(cost: Usd, all_portions: [Portion], minutes: Int) -> List<Share> {
  var scale = Integer.from_int(1)
  for whole in Set.of(all_portions.map(portion => portion.whole)) { scale = scale.mul_int(whole) }

  var shares = List<Share>(), cuts = List<Integer>()
  for group in Set.of(all_portions.map(portion => portion.group)).keys().sorted() {
    var weight = Integer.from_int(0)
    for whole, own in all_portions.filter(one => one.group == group).group_by(one => one.whole) {
      unit = divide(scale, Integer.from_int(whole)).quotient
      weight = weight.add(unit.mul_int(own.sum(portion => portion.count)))
    }

    exact = divide(weight.mul_int(cost.units), scale.mul_int(minutes))
    cents = exact.quotient.to_int() else panic("a share is no more than the cost")
    shares.push(Share { group, amount: Usd.units(cents) })
    cuts.push(exact.remainder)
  }

  while shares.sum(share => share.amount) < cost {
    var most = 0
    for i, cut in cuts {
      if cut.compare(cuts[most]) > 0 { most = i }
    }

    shares[most].amount += 0.01
    cuts[most] = Integer.from_int(0)
  }

  shares
}

fn divide(number: Integer, divisor: Integer) -> big.Division {
  number.div_rem_floor(divisor) else panic("a shift has a needed minute")
}

fn check_shares(given: District, name: Str, regular: [Work], extras: [ExtraShift]) {
  building = given.buildings.get(name) else panic("every building exists")
  bookings = given.bookings.filter(booking => booking.building == name)
  var staff = regular.filter(work => work.building == name).map(work => work.span)
  ranked = extras.sorted_by(extra => {
    Span { start, end } = extra.shift.span
    (start - end, extra.shift.kind is :call_in, start)
  })

  for extra in ranked {
    span = extra.shift.span
    by_minute = List.filled_by(span.end - span.start, i => {
      others = staff.count(other => has(other, span.start + i))
      portions(bookings, building, others, span.start + i)
    })

    // A shift is needed at both of its ends, except where it joins a regular one.
    expect extra.shift.kind is :stay_late(_) or not by_minute[0].is_empty()
    expect extra.shift.kind is :come_early(_) or not by_minute[by_minute.size - 1].is_empty()

    minutes = by_minute.count(minute => not minute.is_empty())
    all_portions = by_minute.flat_map(minute => minute)
    var expected = exact_shares(extra.cost - extra.premium, all_portions, minutes)

    var weighted = List<Portion>(), weight = 0
    for i, minute in by_minute {
      premium = premium_at(given, span.start + i)
      if minute.is_empty() or premium == 0 { continue }
      weighted += minute.map(portion => Portion { ..portion, count: portion.count * premium })
      weight += premium
    }

    of_premium = if weight == 0 {
      exact_shares(extra.premium, all_portions, minutes)
    } else {
      exact_shares(extra.premium, weighted, weight)
    }

    for edit share in expected {
      share.premium = of_premium.first_where(part => part.group == share.group)?.amount else 0
      share.amount += share.premium
    }

    expect extra.shares == expected
    staff.push(span)
  }
}

fn check_pay(extra: ExtraShift, given: District) {
  terms = given.overtime
  worked = extra.shift.span.end - extra.shift.span.start
  (rate, paid) = if extra.shift.kind is :call_in {
    (terms.call_in_rate, max(worked, terms.min_call_in_minutes))
  } else {
    (terms.extension_rate, worked)
  }

  expect extra.paid_minutes == paid
  expect extra.shift.kind is not :call_in or worked <= (terms.max_call_in_minutes else worked)

  // The paid period starts anywhere that lets it include the listed time.
  spare = paid - worked
  rates = List.filled_by(paid + spare, i => {
    rate.units + premium_at(given, extra.shift.span.start - spare + i)
  })

  pays = List.filled_by(spare + 1, i => rates[i..i + paid].sum())
  expect pays.map(pay => (pay + 30) / 60).min() == extra.cost.units
  expect (extra.cost - extra.premium).units == (rate.units * paid + 30) / 60
  expect extra.shares.sum(share => share.amount) == extra.cost
}

fn check_extensions(extras: [ExtraShift], regular: [Work], terms: Terms) {
  var all_work = copy regular
  for extra in extras {
    span = extra.shift.span
    (custodian, is_early) = match extra.shift.kind {
      :come_early(name) => (name, true)
      :stay_late(name) => (name, false)
      :call_in => continue
    }

    expect span.end - span.start <= terms.max_extension_minutes
    expect regular.any(work => {
      joins = if is_early { work.span.start == span.end } else { work.span.end == span.start }
      joins and work.custodian == custodian and work.building == extra.building
    })

    expect not all_work.any(work => {
      work.custodian == custodian and work.span.start < span.end and span.start < work.span.end
    })

    all_work.push(Work { custodian, building: extra.building, span })
  }
}

test "a plan keeps the rules at every minute" (seed: u32) {
  given = each_district(seed)
  plan = charges.plan(given)
  regular = regular_work(given)
  for building in plan.buildings {
    check_building(given, building.building, regular, building.extra_shifts)
  }

  extras = plan.buildings.flat_map(building => building.extra_shifts)
  for extra in extras { check_pay(extra, given) }
  check_extensions(extras, regular, given.overtime)

  groups = Set.of(given.bookings.map(booking => booking.group)).keys().sorted()
  expect plan.bills.map(bill => bill.group) == groups
  for bill in plan.bills {
    own = extras.flat_map(extra => extra.shares).filter(share => share.group == bill.group)
    expect bill.lines.map(line => line.amount) == own.map(share => share.amount)
    expect bill.total == own.sum(share => share.amount)
    expect bill.lines.map(line => line.premium) == own.map(share => share.premium)
    expect bill.premium == own.sum(share => share.premium)
  }
}

test "each share is the size that README.md and NOTES.md give it" (seed: u32) {
  check_all_shares(seed)
}

test "overlapping call-ins are ranked by the time that's listed for them" {
  check_all_shares(each(1207, 1026037877))
}

test "a tie for an odd cent goes to the first name, whatever the head counts" {
  check_all_shares(6069)
}

fn check_all_shares(seed: u32) {
  given = each_district(seed)
  regular = regular_work(given)
  for building in charges.plan(given).buildings {
    check_shares(given, building.building, regular, building.extra_shifts)
  }
}
