// Finds where call-ins may hand over to each other, when there's a longest call-in.
//
// A relay is some call-ins back to back, and its pay doesn't depend on where they hand over. One of
// k call-ins can be any length from k minimum periods to k of the longest. So it only ends away
// from a change in the need, the offers or the premium if it's as short or as long as it can be.
// And any relay can be made of the longest call-ins from one end, minimum ones from the other, and
// one between them.
import ./overtime { Terms }
import ./spans { Span }

// Relays of more call-ins than this leave no lengths out, since they can be as short as the longest
// relay of one fewer. Returns none if there are always lengths that no relay has.
fn most_with_gaps(minimum: Int, longest: Int) -> Int? {
  if minimum < longest { minimum.ceil_div(longest - minimum) } else { none }
}

// How far a relay can run before it's free to be any length, or none if it never is.
pub fn reach(terms: Terms) -> Int? {
  longest = terms.max_call_in_minutes else return 0
  longest * try most_with_gaps(terms.min_call_in_minutes, longest)
}

// True if `time` is some of the longest call-ins away from `edge`, or a few minimum periods.
pub spec fn joins(edge: Int, time: Int, terms: Terms) -> Bool {
  longest = terms.max_call_in_minutes else return false
  minimum = terms.min_call_in_minutes
  most = most_with_gaps(minimum, longest) else 0
  time.floor_mod(longest) == edge.floor_mod(longest)
    or any count in -most..most + 1 { time == edge + count * minimum }
}

// Lists the times inside `window` that a relay may reach from one of the `edges`, in any order.
pub fn times_within(window: Span, edges: [Int], terms: Terms) -> List<Int> {
  claim every time: Int {
    result.has(time)
      == (window.start < time < window.end and any edge in edges { joins(edge, time, terms) })
  }

  longest = terms.max_call_in_minutes else return []
  minimum = terms.min_call_in_minutes
  phases = Set.of(edges.map(edge => edge.floor_mod(longest)))

  var times = List<Int>()
  for time in window.start + 1..window.end {
    invariant every other: Int {
      times.has(other) == (window.start < other < time and phases.has(other.floor_mod(longest)))
    }

    if phases.has(time.floor_mod(longest)) { times.push(time) }
  }

  most = most_with_gaps(minimum, longest) else 0
  spec in_phase = times
  for count in -most..most + 1 {
    invariant every time: Int {
      times.has(time)
        == (in_phase.has(time)
          or (window.start < time < window.end and any done in -most..count {
            any edge in edges { time == edge + done * minimum }
          }))
    }

    times += edges.map(edge => edge + count * minimum).filter(time => window.is_split_by(time))
  }

  times
}
