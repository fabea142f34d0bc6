import ./samples { example, example_with }

fn only_site(given: District) -> Site { lay_out(given).sites[0] }

// The span between two times in the example's zone, on a day in January 2027.
fn on(day: Int, from: Str, to: Str) -> Span {
  Span { start: minute(day, from), end: minute(day, to) }
}

fn minute(day: Int, clock: Str) -> Int {
  (time.parse("2027-01-{day}T{clock}:00-06:00") else panic("that's a time")).seconds() / 60
}

fn offers_on(day: Int, given: District) -> List<Shift> {
  only_site(given).offers.filter(offer => offer.span.overlaps(on(day, "00:00", "23:59")))
}

test "a visit adds the building's opening time and the room's cleaning time" {
  found = only_site(example()).visits
  expect found.size == 5
  expect found[1] == Visit {
    group: "Basketball League",
    crowd: 60,
    event: on(12, "19:00", "21:00"),
    stay: on(12, "18:45", "21:45"),
  }
}

test "each end of a regular shift is offered up to the limit" {
  expect offers_on(12, example()) == [
    Shift { kind: :come_early("Ana"), span: on(12, "04:00", "06:00") },
    Shift { kind: :stay_late("Ana"), span: on(12, "14:00", "16:00") },
    Shift { kind: :come_early("Ben"), span: on(12, "11:00", "13:00") },
    Shift { kind: :stay_late("Ben"), span: on(12, "21:00", "23:00") },
  ]
  expect offers_on(12, example_with(": 120", ": 0")) == []
}

test "an offer stops at the same custodian's next shift" {
  var given = example_with(`"Ben"`, `"ana "`)
  samples.lincoln(edit given).term_shifts[0].to = clocks.ClockTime { minutes: 12 * 60 }
  expect offers_on(12, given)[1..3] == [
    Shift { kind: :stay_late("Ana"), span: on(12, "12:00", "13:00") },
    Shift { kind: :come_early("Ana"), span: on(12, "12:00", "13:00") },
  ]
}

test "a night shift from the day before is on duty" {
  given = example_with(`"from": "13:00", "to": "21:00"`, `"from": "23:00", "to": "11:00"`)
  expect only_site(given).regular.has(Span { start: minute(15, "23:00"), end: minute(16, "11:00") })
}

test "what can't be laid out is refused" {
  expect lay_out(example_with("Chicago", "Gotham")) fails :unknown_time_zone("America/Gotham")
  expect lay_out(example_with(`"Lincoln":`, `"Adams":`)) fails :unknown_building(0, "Lincoln")
  expect lay_out(example_with(`"Gym":`, `"Pool":`)) fails :unknown_room(1, "Gym")
  expect lay_out(example_with(`16", "2027-01-18"`, `16", "2027-01-16"`)) fails :repeated_date(3, _)
  expect lay_out(example_with("20:00", "18:00")) fails :takes_no_time(0, _)
  expect lay_out(example_with("Ben", "Ana")) fails :overlapping_shifts("Ana", _)
}

test "a refusal says what's wrong and where" {
  day = Date { year: 2027, month: 1, day: 16 }
  expect Problem.unknown_time_zone("Mars").text() == `there's no time zone named "Mars"`
  expect Problem.unknown_building(2, "Adams").text()
    == `bookings[2]: there's no building named "Adams"`
  expect Problem.repeated_date(2, day).text() == "bookings[2]: 2027-01-16 is listed twice"
  expect Problem.takes_no_time(2, day).text()
    == "bookings[2]: no time passes between its start and end on 2027-01-16"
  expect Problem.overlapping_shifts("Ana", day).text() == "Ana has two shifts at once on 2027-01-16"
}

test "a premium day runs from one local midnight to the next" {
  var given = samples.example_adding(`"premiums": {"sun": 15, "holiday": 30}`)
  days = only_site(given).premium_days.sorted_by(day => day.date)
  expect days.map(day => "{day.date} {day.premium}")
    == ["2027-01-10 15.00", "2027-01-17 15.00", "2027-01-18 30.00", "2027-01-24 15.00"]
  expect days[1].span == Span { start: minute(17, "00:00"), end: minute(18, "00:00") }

  given.bookings.truncate(1)
  given.bookings[0].dates = [samples.date("2027-03-15"), samples.date("2027-11-08")]
  expect only_site(given).premium_days.map(day => day.span.minutes() / 60) == [23, 24, 25, 24]
}
