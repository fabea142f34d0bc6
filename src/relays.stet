// Finds where call-ins may hand over to each other, when there's a longest call-in.
//
// A relay is some call-ins back to back, and its pay doesn't depend on where they hand over. One of
// k call-ins can be any length from k minimum periods to k of the longest. So it only ends away
// from a change in the need, the offers or the premium if it's as short or as long as it can be.
// And any relay can be made of the longest call-ins from one end, minimum ones from the other, and
// one between them.
//
// Call-ins only have to be back to back where the building is short. So a relay ends at the first
// handover that isn't, and a booking on one day settles no ties on days that it can't affect.
import ./diary { Diary }
import ./overtime { Terms }
import ./spans { Span }

// Relays of more call-ins than this leave no lengths out, since they can be as short as the longest
// relay of one fewer. Returns none if there are always lengths that no relay has.
fn most_with_gaps(minimum: Int, longest: Int) -> Int? {
  if minimum < longest { minimum.ceil_div(longest - minimum) } else { none }
}

// How far a relay can run before it's free to be any length, or none if it never is.
pub fn reach(terms: Terms) -> Int? {
  longest = terms.max_call_in_minutes else return 0
  longest * try most_with_gaps(terms.min_call_in_minutes, longest)
}

// `short` has the times when the building is short. A relay stops at a handover that's outside
// those, or that's one of the `edges`, since another relay goes on from there.
spec fn stops_at(minute: Int, edges: [Int], short: [Span]) -> Bool {
  edges.has(minute) or every span in short { not (span.start <= minute < span.end) }
}

// True if `time` is some steps from `edge`, up to `most` of them, with no stop on the way.
spec fn is_reached(
  edge: Int,
  time: Int,
  step: Int,
  most: Int?,
  edges: [Int],
  short: [Span],
) -> Bool {
  any count: Int {
    0 < count <= (most else count)
      and time == after(edge, count, step)
      and every done in 1..count { not stops_at(after(edge, done, step), edges, short) }
  }
}

spec fn after(edge: Int, count: Int, step: Int) -> Int { edge + count * step }

// True if `time` is some of the longest call-ins away from `edge`, or a few minimum periods.
pub spec fn joins(edge: Int, time: Int, edges: [Int], short: [Span], terms: Terms) -> Bool {
  longest = terms.max_call_in_minutes else return false
  minimum = terms.min_call_in_minutes
  most = most_with_gaps(minimum, longest) else 0
  is_reached(edge, time, longest, none, edges, short)
    or is_reached(edge, time, -longest, none, edges, short)
    or is_reached(edge, time, minimum, most, edges, short)
    or is_reached(edge, time, -minimum, most, edges, short)
}

// Lists the times inside `window` that a relay may reach from one of the `edges`, in any order.
pub fn times_within(window: Span, edges: [Int], short: [Span], terms: Terms) -> List<Int> {
  claim every time: Int {
    result.has(time)
      == (window.start < time < window.end
        and any edge in edges { joins(edge, time, edges, short, terms) })
  }

  if terms.max_call_in_minutes is none { return [] }
  stops = Stops(edges, short)
  var times = List<Int>()
  for i, edge in edges {
    invariant every time: Int {
      times.has(time) == any done in edges[..i] { joins(done, time, edges, short, terms) }
    }

    times += stops.times_from(edge, terms)
  }

  times.filter(time => window.is_split_by(time))
}

// The `edges` and the times that are `short`, which are also filed for looking up a minute.
type Stops { edges: [Int], short: [Span], at_edges: Set<Int>, needed: Diary }
  claim every minute: Int { @at_edges.has(minute) == @edges.has(minute) }
  claim every minute: Int {
    @needed.holds(minute) == any span in @short { span.start <= minute < span.end }
  }

fn Stops.new(edges: [Int], short: [Span]) -> Stops {
  claim result.edges == edges and result.short == short

  var needed = Diary()
  for span in short { needed.add(span) }

  Stops { edges, short, at_edges: Set.of(edges), needed }
}

fn Stops.has(self, minute: Int) -> Bool {
  claim result == stops_at(minute, @edges, @short)

  @at_edges.has(minute) or not @needed.overlaps(Span { start: minute, end: minute + 1 })
}

fn Stops.times_from(self, edge: Int, terms: Terms) -> List<Int> {
  claim every time: Int { result.has(time) == joins(edge, time, @edges, @short, terms) }

  longest = terms.max_call_in_minutes else return []
  minimum = terms.min_call_in_minutes
  most = most_with_gaps(minimum, longest) else 0
  @steps_from(edge, longest, none)
    + @steps_from(edge, -longest, none)
    + @steps_from(edge, minimum, most)
    + @steps_from(edge, -minimum, most)
}

fn Stops.steps_from(self, edge: Int, step: Int, most: Int?) -> List<Int> {
  require (most else 0) >= 0
  claim every at: Int {
    result.has(at) == is_reached(edge, at, step, most, @edges, @short)
  }

  var times = List<Int>(), time = edge
  while times.size != most and (times.is_empty() or not @has(time)) {
    invariant times.size <= (most else times.size) and time == after(edge, times.size, step)
    invariant every i in 0..times.size { times[i] == after(edge, i + 1, step) }
    invariant every done in 1..times.size { not stops_at(after(edge, done, step), @edges, @short) }

    time += step
    times.push(time)
  }

  times
}
