// Stretches of time, in whole minutes since the start of 1970 in UTC. Clock changes don't affect
// them, so a span's length is always the time that really passes.

// Includes the minute `start`, but not the minute `end`.
pub data Span { start: Int, end: Int } where start < end

pub const all_time = Span { start: Int.min_value(), end: Int.max_value() }

// On the clock. A date on which the clocks change has more real minutes, or fewer.
pub const minutes_a_day = 1440

pub fn Span.minutes(self) -> Int { @end - @start }

pub fn Span.holds(self, minute: Int) -> Bool { @start <= minute < @end }

pub fn Span.overlaps(self, other: Span) -> Bool { @start < other.end and other.start < @end }

// Returns true if a cut at `minute` would leave some of the span on each side.
pub fn Span.is_split_by(self, minute: Int) -> Bool { @start < minute < @end }

// Joins the spans that overlap, and returns them in order.
pub fn merged(all_spans: [Span]) -> List<Span> {
  var joined = List<Span>()
  for span in all_spans.sorted_by(span => span.start) {
    if edit joined.last() is some(last) and last.overlaps(span) {
      last.end = max(last.end, span.end)
    } else {
      joined.push(span)
    }
  }

  joined
}

test "spans are merged where they overlap, and not where they touch" {
  given = [(9, 12), (0, 8), (2, 3), (7, 9)].map(((start, end)) => Span { start, end })
  expect merged(given) == [Span { start: 0, end: 9 }, Span { start: 9, end: 12 }]
}

test "spans that only touch don't overlap" {
  first = Span { start: 0, end: 60 }
  expect first.holds(0) and first.holds(59) and not first.holds(60)
  expect not first.overlaps(Span { start: 60, end: 90 })
  expect first.overlaps(Span { start: 59, end: 90 })
}
