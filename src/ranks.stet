// Says which of a building's extra shifts takes which duty, where several overlap. That decides who
// pays for each, and how much of a call-in is listed.
import ./overtime { Shift }

// Puts the shifts in the order in which they take their duties, which is longest first. So the
// custodian who is there all day is the one who keeps the building open, and one who comes for a
// peak is the one that its crowd pays for.
pub fn in_order(shifts: [Shift]) -> List<Shift> {
  shifts.sorted_by(shift => (-shift.span.minutes(), shift.kind is :call_in, shift.span.start))
}
