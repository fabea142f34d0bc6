// Short ways to write the values that many tests need.
import ./need { Crowd, Visit }
import ./spans { Span }

pub fn span(start: Int, end: Int) -> Span { Span { start, end } }

pub fn hours(start: Int, end: Int) -> Span { span(start * 60, end * 60) }

// A visit that takes no time to open up for or to clean after.
pub fn visit(group: Str, crowd: Crowd, event: Span) -> Visit {
  Visit { group, crowd, event, stay: event }
}
