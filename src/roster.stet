// The regular shifts as they fall in real time, and how far each of them may be extended.
import time { Date }
import ./overtime { Minutes, Shift }
import ./spans { Span }

// A regular shift on one date.
pub data Worked { custodian: Text, building: Text, date: Date, span: Span }

// True of a call-in, and of an extension that's within the limit, joins a regular shift of its
// custodian's in that building, and overlaps none of theirs in any building.
pub spec fn allows(regular: [Worked], building: Text, shift: Shift, limit: Int) -> Bool {
  Span { start, end } = shift.span
  (custodian, is_early) = match shift.kind {
    :come_early(name) => (name, true)
    :stay_late(name) => (name, false)
    :call_in => return true
  }

  end - start <= limit
    and (any worked in regular {
      worked.custodian == custodian
        and worked.building == building
        and if is_early { worked.span.start == end } else { worked.span.end == start }
    })
    and every worked in regular {
      worked.custodian != custodian or worked.span.end <= start or end <= worked.span.start
    }
}

pub spec fn Worked.is_extended_by(self, shift: Shift) -> Bool {
  (shift.kind == :come_early(@custodian) and shift.span.end == @span.start)
    or (shift.kind == :stay_late(@custodian) and shift.span.start == @span.end)
}

pub spec fn is_in_order(own: [Worked]) -> Bool {
  every i in 0..own.size {
    every j in 0..i { own[j].span.end <= own[i].span.start }
  }
}

// Returns the first shift that starts before the one before it has ended.
pub fn first_overlap(own: [Worked]) -> Worked? {
  claim (result is none) == is_in_order(own)

  for i in 1..own.size {
    if own[i - 1].span.end > own[i].span.start { return own[i] }
  }

  none
}

// Offers to extend `own[i]` at each end, as far as the limit or the shift beside it. `own` has all
// of one custodian's shifts.
pub fn offers(own: [Worked], i: Int, limit: Minutes) -> List<Shift> {
  require 0 <= i < own.size
  proved require is_in_order(own)
  proved require every worked in own { worked.custodian == own[i].custodian }
  claim every offer in result { allows(own, own[i].building, offer, limit) }
  claim every offer in result { offer.kind.custodian() == own[i].custodian }

  // Nothing that's allowed is held back, or a plan could miss a cheaper choice.
  claim every shift: Shift {
    if own[i].is_extended_by(shift) and allows(own, own[i].building, shift, limit) {
      shift.is_on_offer(result)
    }
  }

  Worked { custodian, span, .. } = own[i]
  var earliest = span.start - limit, latest = span.end + limit
  if own.get(i - 1) is some(previous) { earliest = max(earliest, previous.span.end) }
  if own.get(i + 1) is some(next) { latest = min(latest, next.span.start) }

  var found = List<Shift>()
  if earliest < span.start {
    found.push(Shift {
      kind: :come_early(custodian),
      span: Span { start: earliest, end: span.start },
    })
  }

  if span.end < latest {
    found.push(Shift { kind: :stay_late(custodian), span: Span { start: span.end, end: latest } })
  }

  found
}

pub spec fn extensions_at(shifts: [Shift], custodian: Text, minute: Int) -> Int {
  shifts.count(shift => {
    shift.kind.custodian() == custodian and shift.span.start <= minute < shift.span.end
  })
}

pub spec fn has_nobody_twice(shifts: [Shift]) -> Bool {
  every custodian: Text {
    every minute: Int { extensions_at(shifts, custodian, minute) <= 1 }
  }
}

// Returns true if no custodian is on two of the shifts at once.
pub fn is_workable(shifts: [Shift]) -> Bool {
  claim if result { has_nobody_twice(shifts) }

  by_custodian = shifts.group_by(shift => shift.kind.custodian())
  by_custodian.all((custodian, own) => custodian is none or are_apart(own))
}

fn are_apart(shifts: [Shift]) -> Bool {
  claim if result {
    every minute: Int {
      shifts.count(shift => shift.span.start <= minute < shift.span.end) <= 1
    }
  }

  in_order = shifts.sorted_by(shift => shift.span.start)
  var free_from = Int.min_value()
  for i, shift in in_order {
    invariant every minute: Int {
      in_order[..i].count(done => done.span.start <= minute < done.span.end)
        <= if minute < free_from { 1 } else { 0 }
    }

    if shift.span.start < free_from { return false }
    free_from = shift.span.end
  }

  true
}

// This is only a step in the proof that a timetable's offers are allowed.
pub proof fn other_custodians_dont_matter(
  regular: [Worked],
  custodian: Text,
  building: Text,
  shift: Shift,
  limit: Int,
) {
  require shift.kind.custodian() == custodian
  require allows(regular.filter(worked => worked.custodian == custodian), building, shift, limit)
  claim allows(regular, building, shift, limit)
}
