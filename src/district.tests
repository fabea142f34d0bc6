import ./samples { example_with }

fn custodians_on(date: Str) -> List<Text> {
  given = samples.example()
  given.shifts_on(samples.lincoln(given), samples.date(date)).map(shift => shift.custodian)
}

test "a day's shifts go by the term, the weekday and the holidays" {
  expect custodians_on(each("2027-01-04", "2027-03-19")) == ["Ana", "Ben"]
  expect custodians_on(each("2027-01-01", "2027-03-22")) == ["Ana"]
  expect custodians_on(each("2027-01-16", "2027-01-17", "2027-01-18")).is_empty()
}

fn refusal(before: Str, after: Str) -> Text {
  _ = example_with(before, after) catch e { return "{e}" }
  "accepted"
}

test "a value that makes no sense is refused, with its place" {
  expect refusal(`"crowd": 12`, `"crowd": 0`) == `"bookings[0].crowd": must be 1 to 1000000`
  expect refusal(`36.00`, `-36.00`) == `"overtime.extension_rate": must be 0.01 to 1000`
  expect refusal(`36.00`, `36.005`)
    == `"overtime.extension_rate": must have at most 2 digits after the point`
  expect refusal(`"18:00"`, `"6pm"`)
    == `"bookings[0].from": must be a time from 00:00 to 24:00, as HH:MM on the 24-hour clock`
  expect refusal(`"14:00"`, `"06:00"`)
    == `"buildings.*.term_shifts[0], line 17": starts and ends at the same time`
  expect refusal(`2027-03-19`, `2026-03-19`) == `"school_terms[0]": ends before it starts`
  expect refusal(`2027-01-16`, `9999-12-31`)
    == `"bookings[2].dates[0]": must be in the years 1 to 9998`
  expect refusal(`Chess Club`, ` `) == `"bookings[0].group": can't be blank`
  expect refusal(`"holidays"`, `"holiday"`)
    == `line 4: holiday isn't allowed here. Did you mean holidays?`
  expect refusal(`"Library": {`, `"Gym": {`) == `"buildings.*.rooms.*, line 15": appears twice`
}

fn refusal_of(fields: Str) -> Text {
  _ = samples.example_adding(fields) catch e { return "{e}" }
  "accepted"
}

test "a premium that's out of range, or for no known day, is refused with its place" {
  expect refusal_of(`"premiums": {"sun": 0, "holiday": 1000}`) == "accepted"
  expect refusal_of(each(`"premiums": {"sun": -1}`, `"premiums": {"sun": 1000.01}`))
    == `"overtime.premiums.sun": must be 0 to 1000`
  expect refusal_of(`"premiums": {"holiday": 1.005}`)
    == `"overtime.premiums.holiday": must have at most 2 digits after the point`
  expect refusal_of(`"premiums": {"sunday": 15}`)
    == `"overtime.premiums": line 10: the name at column 46 isn't allowed here. Did you mean sun?`
  expect refusal_of(`"premiums": {"sun": 15, "sun": 20}`)
    == `"overtime.premiums.sun": appears twice`
}

test "a date has its weekday's premium, and a holiday has the higher of the two alone" {
  var given = samples.example_adding(
    `"premiums": {"mon": 1, "tue": 2, "wed": 3, "thu": 4, "fri": 5, "sat": 6, "sun": 7, "holiday": 4.5}`
  )
  week = List.filled_by(7, i => samples.date("2027-01-{11 + i}"))
  expect week.map(date => given.premium_on(date).units) == [100, 200, 300, 400, 500, 600, 700]
  given.holidays = week.map(date => date)
  expect week.map(date => given.premium_on(date).units) == [450, 450, 450, 450, 500, 600, 700]
}

test "a longest call-in that's out of range, or under the minimum, is refused with its place" {
  expect refusal_of(`"max_call_in_minutes": ` + each("180", "1440")) == "accepted"
  expect refusal_of(`"max_call_in_minutes": 179`)
    == `"overtime": max_call_in_minutes is less than min_call_in_minutes`
  expect refusal_of(`"max_call_in_minutes": 1441`)
    == `"overtime.max_call_in_minutes": must be 60 to 1440`
  expect refusal(": 180\n", `: 0, "max_call_in_minutes": 59`)
    == `"overtime.max_call_in_minutes": must be 60 to 1440`
  expect refusal(": 180\n", `: 0, "max_call_in_minutes": 60`) == "accepted"
}
