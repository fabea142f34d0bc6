// Works out how many custodians a building needs, and when it has fewer than that.
import ./spans { Span }

pub type Crowd = Int where 1 <= it <= 1_000_000

// One booking on one date. The crowd is there for the `event`. The `stay` adds the time to open up
// before it and to clean after it.
pub data Visit { group: Text, crowd: Crowd, event: Span, stay: Span }
  where stay.start <= event.start and event.end <= stay.end

// A span in which a building has too few custodians, and nobody comes or goes.
pub data Shortfall { span: Span, visits: List<Visit>, on_duty: Size, required: Int }

pub fn Shortfall.missing(self) -> Int { @required - @on_duty }

pub spec fn crowd_at(visits: [Visit], minute: Int) -> Int {
  visits.sum(visit => if visit.event.start <= minute < visit.event.end { visit.crowd } else { 0 })
}

// A building that's in use needs one custodian, and another for each limit that its crowd exceeds.
pub spec fn required_at(visits: [Visit], crowd_limits: [Crowd], minute: Int) -> Int {
  if visits.any(visit => visit.stay.start <= minute < visit.stay.end) {
    1 + crowd_limits.count(limit => crowd_at(visits, minute) > limit)
  } else {
    0
  }
}

pub spec fn present_at(visits: [Visit], minute: Int) -> [Visit] {
  visits.filter(visit => visit.stay.start <= minute < visit.stay.end)
}

pub spec fn on_duty_at(staff: [Span], minute: Int) -> Int {
  staff.count(shift => shift.start <= minute < shift.end)
}

pub spec fn is_short_at(
  visits: [Visit],
  crowd_limits: [Crowd],
  staff: [Span],
  minute: Int,
) -> Bool {
  on_duty_at(staff, minute) < required_at(visits, crowd_limits, minute)
}

// How many custodians the group would need if it had the building to itself.
pub spec fn required_alone_at(
  group: Text,
  visits: [Visit],
  crowd_limits: [Crowd],
  minute: Int,
) -> Int {
  required_at(visits.filter(visit => visit.group == group), crowd_limits, minute)
}

// True if the group is a reason why `on_duty` custodians are too few. Either they'd be too few for
// it alone, or they'd be enough for any one group, and it's in the combined crowd.
pub spec fn is_cause_at(
  group: Text,
  visits: [Visit],
  crowd_limits: [Crowd],
  on_duty: Int,
  minute: Int,
) -> Bool {
  on_duty < required_at(visits, crowd_limits, minute)
    and (required_alone_at(group, visits, crowd_limits, minute) > on_duty
      or (visits.any(
        visit => visit.group == group and visit.event.start <= minute < visit.event.end
      )
        and every other in visits {
          required_alone_at(other.group, visits, crowd_limits, minute) <= on_duty
        }))
}

pub fn crowd(visits: [Visit], minute: Int) -> Int {
  claim result == crowd_at(visits, minute)

  visits.sum(visit => if visit.event.holds(minute) { Int(visit.crowd) } else { 0 })
}

pub fn required(visits: [Visit], crowd_limits: [Crowd], minute: Int) -> Int {
  claim result == required_at(visits, crowd_limits, minute)

  if not visits.any(visit => visit.stay.holds(minute)) { return 0 }
  people = crowd(visits, minute)
  1 + crowd_limits.count(limit => people > limit)
}

// Lists the minutes inside `window` at which a visit, an event or a shift starts or ends.
fn changes_within(window: Span, visits: [Visit], staff: [Span]) -> List<Int> {
  claim every minute in result { window.is_split_by(minute) }
  claim if result.is_empty() {
    (every visit in visits {
      is_steady(visit.stay, window) and is_steady(visit.event, window)
    }) and (every shift in staff { is_steady(shift, window) })
  }

  edges = visits.flat_map(visit => [
    visit.stay.start,
    visit.event.start,
    visit.event.end,
    visit.stay.end,
  ]) + staff.flat_map(shift => [shift.start, shift.end])
  edges.filter(minute => window.is_split_by(minute))
}

spec fn is_steady(span: Span, window: Span) -> Bool {
  not window.is_split_by(span.start) and not window.is_split_by(span.end)
}

// Returns the shortfalls within `window`, in order. `staff` has a span for each custodian's shift.
//
// It halves the window until nothing changes inside it, and gives each half only what overlaps it.
pub fn shortfalls(
  window: Span,
  visits: [Visit],
  crowd_limits: [Crowd],
  staff: [Span],
) -> List<Shortfall> {
  // No minute that's short of custodians is missed.
  claim every minute in window.start..window.end {
    if is_short_at(visits, crowd_limits, staff, minute) {
      any found in result { found.span.holds(minute) }
    }
  }

  // What's reported is true of every minute that it's reported for.
  claim every found in result {
    window.start <= found.span.start
      and found.span.end <= window.end
      and found.on_duty < found.required
  }

  claim every found in result {
    every minute in found.span.start..found.span.end {
      found.on_duty == on_duty_at(staff, minute)
        and found.required == required_at(visits, crowd_limits, minute)
    }
  }

  claim every found in result { found.visits == present_at(visits, found.span.start) }

  claim every i in 1..result.size { result[i - 1].span.end <= result[i].span.start }

  present = visits.filter(visit => visit.stay.overlaps(window))
  working = staff.filter(shift => shift.overlaps(window))
  prove every minute in window.start..window.end {
    required_at(present, crowd_limits, minute) == required_at(visits, crowd_limits, minute)
      and on_duty_at(working, minute) == on_duty_at(staff, minute)
  }

  prove every minute in window.start..window.end {
    present_at(present, minute) == present_at(visits, minute)
  }

  if present.is_empty() { return [] }

  changes = changes_within(window, present, working).sorted()
  if changes.is_empty() {
    prove every minute in window.start..window.end {
      required_at(present, crowd_limits, minute) == required_at(present, crowd_limits, window.start)
        and on_duty_at(working, minute) == working.size
    } by {
      nothing_changes(window, present, crowd_limits, working, minute)
    }

    needed = required(present, crowd_limits, window.start)
    if working.size >= needed { return [] }
    return [Shortfall { span: window, visits: present, on_duty: working.size, required: needed }]
  }

  middle = changes[changes.size / 2]
  shortfalls(Span { ..window, end: middle }, present, crowd_limits, working)
    + shortfalls(Span { ..window, start: middle }, present, crowd_limits, working)
}

// A small group that the regular staff are enough for is never the cause of a custodian whom a
// large group would need anyway. This is a rule in its own right, and no other proof uses it.
pub proof fn small_group_is_no_cause(
  small: Text,
  large: Visit,
  visits: [Visit],
  crowd_limits: [Crowd],
  regular: Int,
  minute: Int,
) {
  require visits.has(large)
  require required_alone_at(small, visits, crowd_limits, minute) <= regular
  require required_alone_at(large.group, visits, crowd_limits, minute)
    >= required_at(visits, crowd_limits, minute)
  claim every others: Int {
    if others >= regular { not is_cause_at(small, visits, crowd_limits, others, minute) }
  }
}

// The rest of this file is only steps in the proofs of `shortfalls` and `Site.charge`.

proof fn nothing_changes(
  window: Span,
  visits: [Visit],
  crowd_limits: [Crowd],
  staff: [Span],
  minute: Int,
) {
  require window.start <= minute < window.end
  require every visit in visits {
    is_steady(visit.stay, window) and is_steady(visit.event, window)
  }

  require every shift in staff { is_steady(shift, window) and shift.overlaps(window) }
  claim required_at(visits, crowd_limits, minute) == required_at(visits, crowd_limits, window.start)
  claim on_duty_at(staff, minute) == staff.size
}

// Visits that haven't begun, or are over, make no difference to how many custodians are needed.
pub proof fn same_need(visits: [Visit], crowd_limits: [Crowd], minute: Int) {
  claim required_at(present_at(visits, minute), crowd_limits, minute)
    == required_at(visits, crowd_limits, minute)
}

// They make no difference to who causes a shortfall either.
pub proof fn only_those_present_matter(
  group: Text,
  visits: [Visit],
  crowd_limits: [Crowd],
  on_duty: Int,
  minute: Int,
) {
  require on_duty >= 0
  claim if is_cause_at(group, present_at(visits, minute), crowd_limits, on_duty, minute) {
    is_cause_at(group, visits, crowd_limits, on_duty, minute)
  }

  same_need(visits, crowd_limits, minute)
  same_need_alone(group, visits, crowd_limits, minute)
}

proof fn same_need_alone(group: Text, visits: [Visit], crowd_limits: [Crowd], minute: Int) {
  claim required_alone_at(group, present_at(visits, minute), crowd_limits, minute)
    == required_alone_at(group, visits, crowd_limits, minute)
}
