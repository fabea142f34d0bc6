import ./spans { Span, minutes_a_day }

// A set of minutes. Each span is filed under every day that it touches, so that looking for an
// overlap doesn't get slower as the year fills up.
pub type Diary { by_day: Map<Int, List<Span>> }
  claim every _, filed in @by_day {
    every span in filed {
      every minute in span.start..span.end { @holds(minute) }
    }
  }

pub spec fn Diary.holds(self, minute: Int) -> Bool {
  any span in @by_day.get(minute.floor_div(minutes_a_day)) else [] {
    span.start <= minute < span.end
  }
}

pub fn Diary.new() -> Diary {
  claim every minute: Int { not result.holds(minute) }

  Diary { by_day: Map() }
}

pub fn Diary.add(edit self, span: Span) {
  claim every minute: Int {
    @holds(minute) == ((old self).holds(minute) or span.start <= minute < span.end)
  }

  for day in day_of(span.start)..day_of(span.end - 1) + 1 {
    invariant every minute: Int {
      @holds(minute)
        == ((old self).holds(minute) or span.start <= minute < min(span.end, day * minutes_a_day))
    }

    invariant every _, filed in @by_day {
      every other in filed {
        other == span or every minute in other.start..other.end { (old self).holds(minute) }
      }
    }

    @by_day.get_or_insert(day, []).push(span)
  }
}

pub fn Diary.overlaps(self, span: Span) -> Bool {
  claim result == any minute in span.start..span.end { @holds(minute) }

  for day in day_of(span.start)..day_of(span.end - 1) + 1 {
    if @by_day.get(day) is some(filed) and filed.any(other => other.overlaps(span)) { return true }
  }

  false
}

fn day_of(minute: Int) -> Int { minute.floor_div(minutes_a_day) }
