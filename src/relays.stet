// Finds where call-ins may hand over to each other, when there's a longest call-in.
//
// A relay is some call-ins back to back, and its pay doesn't depend on where they hand over. One of
// k call-ins can be any length from k minimum periods to k of the longest. So it only ends away
// from a change in the need, the offers or the premium if it's as short or as long as it can be.
// And any relay can be made of the longest call-ins from one end, minimum ones from the other, and
// one between them.
//
// Call-ins only have to be back to back where the building is short. So a relay ends at the first
// handover that isn't, and a booking on one day settles no ties on days that it can't affect.
import ./diary { Diary }
import ./overtime { Terms }
import ./spans { Span }

// Relays of more call-ins than this leave no lengths out, since they can be as short as the longest
// relay of one fewer. Returns none if there are always lengths that no relay has.
fn most_with_gaps(minimum: Int, longest: Int) -> Int? {
  if minimum < longest { minimum.ceil_div(longest - minimum) } else { none }
}

// How far a relay can run before it's free to be any length, or none if it never is.
pub fn reach(terms: Terms) -> Int? {
  longest = terms.max_call_in_minutes else return 0
  longest * try most_with_gaps(terms.min_call_in_minutes, longest)
}

// True if `time` is some steps from `edge`, up to `most` of them, and a relay `goes_on` at each
// handover between the two.
spec fn is_reached(edge: Int, time: Int, step: Int, most: Int?, goes_on: fn(Int) -> Bool) -> Bool {
  any count: Int {
    0 < count <= (most else count)
      and time == edge + count * step
      and every done in 1..count { goes_on(edge + done * step) }
  }
}

// True if `time` is some of the longest call-ins away from `edge`, or a few minimum periods.
pub spec fn joins(edge: Int, time: Int, terms: Terms, goes_on: fn(Int) -> Bool) -> Bool {
  longest = terms.max_call_in_minutes else return false
  minimum = terms.min_call_in_minutes
  most = most_with_gaps(minimum, longest) else 0
  is_reached(edge, time, longest, none, goes_on)
    or is_reached(edge, time, -longest, none, goes_on)
    or is_reached(edge, time, minimum, most, goes_on)
    or is_reached(edge, time, -minimum, most, goes_on)
}

// Lists the times inside `window` that a relay may reach from one of the `edges`, in any order.
// `short` has the times when the building is short. A relay that meets another edge is continued
// from that one.
pub fn times_within(window: Span, edges: [Int], short: [Span], terms: Terms) -> List<Int> {
  claim every time: Int {
    result.has(time)
      == (window.start < time < window.end and any edge in edges {
        joins(edge, time, terms, minute => {
          short.any(span => span.holds(minute)) and not edges.has(minute)
        })
      })
  }

  longest = terms.max_call_in_minutes else return []
  minimum = terms.min_call_in_minutes
  most = most_with_gaps(minimum, longest) else 0
  var needed = Diary()
  for span in short { needed.add(span) }

  origins = Set.of(edges)
  var times = List<Int>()
  for edge in origins {
    times += handovers_from(edge, longest, none, needed, origins)
    times += handovers_from(edge, -longest, none, needed, origins)
    times += handovers_from(edge, minimum, most, needed, origins)
    times += handovers_from(edge, -minimum, most, needed, origins)
  }

  times.filter(time => window.is_split_by(time))
}

fn handovers_from(edge: Int, step: Int, most: Int?, needed: Diary, edges: Set<Int>) -> List<Int> {
  var times = List<Int>(), time = edge
  while times.size != most {
    time += step
    times.push(time)
    if edges.has(time) or not needed.overlaps(Span { start: time, end: time + 1 }) { break }
  }

  times
}
