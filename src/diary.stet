import ./spans { Span }

// A set of minutes. Each span is filed under every day that it touches, so that looking for an
// overlap doesn't get slower as the year fills up.
pub type Diary { by_day: Map<Int, List<Span>> }

pub fn Diary.new() -> Diary { Diary { by_day: Map() } }

pub fn Diary.add(edit self, span: Span) {
  for day in day_of(span.start)..day_of(span.end - 1) + 1 {
    @by_day.get_or_insert(day, []).push(span)
  }
}

pub fn Diary.overlaps(self, span: Span) -> Bool {
  for day in day_of(span.start)..day_of(span.end - 1) + 1 {
    if @by_day.get(day) is some(filed) and filed.any(other => other.overlaps(span)) { return true }
  }

  false
}

fn day_of(minute: Int) -> Int { minute.floor_div(1440) }
