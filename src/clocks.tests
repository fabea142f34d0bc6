import tzdata

fn chicago_span(date: Str, from: Str, to: Str) -> Span? {
  span_on(
    Date.parse(date) else panic("that's a date"),
    ClockTime.read(from) else panic("that's a time"),
    ClockTime.read(to) else panic("that's a time"),
    tzdata.load("America/Chicago") else panic("that's a zone"),
  )
}

fn length(date: Str, from: Str, to: Str) -> Int? { chicago_span(date, from, to)?.minutes() }

test "a clock time reads back as it's written" (clock: ClockTime) {
  expect ClockTime.read("{clock}") == clock
}

expect ClockTime.read("09:05") == ClockTime { minutes: 545 }
expect ClockTime.read("9:05") is none

expect ClockTime.read(each("", "9", ":30", "9:5", "12:60", "24:01", "-1:00", "12:00:00", "7:00pm"))
  is none

test "a span is in the district's zone" {
  span = chicago_span("2027-01-11", "18:00", "20:00") else panic("that takes two hours")
  expect time.format(moment(span.start)) == "2027-01-12T00:00:00.000Z"
  expect span.minutes() == 120
}

test "a span can pass midnight or fill a day, but can't be empty" {
  expect length("2027-01-11", "22:00", "01:00") == 180
  expect length("2027-01-11", "00:00", "24:00") == 1440
  expect length("2027-01-11", "18:00", "18:00") is none
}

test "a night when the clocks change is an hour shorter or longer" {
  expect length("2027-03-13", "20:00", "08:00") == 11 * 60
  expect length("2027-11-06", "20:00", "08:00") == 13 * 60
}

test "a skipped time is the jump, and a repeated time is the first" {
  expect length("2027-03-14", "02:30", "03:15") == 15
  expect length("2027-03-14", "02:00", "03:00") is none
  expect length("2027-11-07", "00:30", "01:30") == 60
}

// Watches the clocks from well before, until they first show `minutes` after midnight or later.
fn first_showing(date: Date, minutes: Int, time_zone: Zone) -> Int {
  wanted = date.day_number() * minutes_a_day + minutes
  var minute = wanted - 15 * 60
  loop {
    wall = time_zone.to_local(Moment.from_seconds(minute * 60))
    if wall.date.day_number() * minutes_a_day + wall.time.hour * 60 + wall.time.minute >= wanted {
      return minute
    }

    minute += 1
  }
}

// The claims on a timetable call `span_on` too, so they wouldn't notice a slip in it.
test "a span runs between the minutes when the clocks first reach its times" (
  from: ClockTime,
  to: ClockTime,
) {
  changes: List<(Text, Text)> = [
    ("America/Chicago", "2027-03-14"),
    ("America/Chicago", "2027-11-07"),
    ("America/Sao_Paulo", "2018-02-18"),  // These two change at midnight.
    ("America/Sao_Paulo", "2018-11-04"),
    ("Australia/Lord_Howe", "2027-04-04"),  // These two change by half an hour.
    ("Australia/Lord_Howe", "2027-10-03"),
    ("Pacific/Apia", "2011-12-30"),    // This whole day was skipped.
    ("Asia/Kathmandu", "1969-12-31"),  // Minutes before 1970 are negative.
  ]
  for (name, day) in changes {
    time_zone = tzdata.load(name) else panic("that's a zone")
    for days in -1..=0 {
      date = Date.parse(day)?.plus_days(days) else panic("that's a date")
      start = first_showing(date, from.minutes, time_zone)
      end = first_showing(
        date,
        to.minutes + if to.minutes < from.minutes { minutes_a_day } else { 0 },
        time_zone,
      )
      expected: Span? = if start < end { Span { start, end } } else { none }
      expect span_on(date, from, to, time_zone) == expected
    }
  }
}
