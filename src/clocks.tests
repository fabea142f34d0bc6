import tzdata

fn chicago_span(date: Str, from: Str, to: Str) -> Span? {
  span_on(
    Date.parse(date) else panic("that's a date"),
    ClockTime.read(from) else panic("that's a time"),
    ClockTime.read(to) else panic("that's a time"),
    tzdata.load("America/Chicago") else panic("that's a zone"),
  )
}

fn length(date: Str, from: Str, to: Str) -> Int? { chicago_span(date, from, to)?.minutes() }

test "a clock time reads back as it's written" (clock: ClockTime) {
  expect ClockTime.read("{clock}") == clock
}

expect ClockTime.read("9:05") == ClockTime { minutes: 545 }

expect ClockTime.read(each("", "9", ":30", "9:5", "12:60", "24:01", "-1:00", "12:00:00", "7:00pm"))
  is none

test "a span is in the district's zone" {
  span = chicago_span("2027-01-11", "18:00", "20:00") else panic("that takes two hours")
  expect time.format(moment(span.start)) == "2027-01-12T00:00:00.000Z"
  expect span.minutes() == 120
}

test "a span can pass midnight or fill a day, but can't be empty" {
  expect length("2027-01-11", "22:00", "01:00") == 180
  expect length("2027-01-11", "00:00", "24:00") == 1440
  expect length("2027-01-11", "18:00", "18:00") is none
}

test "a night when the clocks change is an hour shorter or longer" {
  expect length("2027-03-13", "20:00", "08:00") == 11 * 60
  expect length("2027-11-06", "20:00", "08:00") == 13 * 60
}

test "a skipped time is the jump, and a repeated time is the first" {
  expect length("2027-03-14", "02:30", "03:15") == 15
  expect length("2027-03-14", "02:00", "03:00") is none
  expect length("2027-11-07", "00:30", "01:30") == 60
}
