#!/bin/sh
# Plans a large district's year: 100 buildings, with 1,008 bookings each. Every building has the same
# bookings, so the total has to be 100 times that of one.
set -eu
. "$(dirname "$0")/helpers.sh"

# Takes the number of buildings, and then 1 to enter the first booking again at the end.
district() {
  write_district -v schools="$1" -v is_repeated="${2:-0}" <<'AWK'
BEGIN {
  crowd_limits("100 300")
  school_term("2027-01-04", "2027-06-11")
  overtime("extension_rate", 36.17)
  overtime("max_extension_minutes", 120)
  overtime("call_in_rate", 45.31)
  overtime("min_call_in_minutes", 180)

  for (number = 0; number < schools; number++) {
    school = "School " number
    building(school, 15)
    room(school, "Gym", 40)
    term_shift(school, "Custodian " number, "mon tue wed thu fri", "12:00", "20:00")

    for (i = 0; i < 1008; i++) {
      date = date_in_2027(1 + int(i / 84), 1 + i % 28)
      from = 60 * (8 + i * 7 % 13)
      to = from + 30 + 60 * (i % 3)
      book(school, "Gym", "Group " i % 41, date, clock(from), clock(to), 1 + i * 37 % 220)
    }
  }

  if (is_repeated) book("School 0", "Gym", "group 0", "2027-01-01", "08:29", "09:00", 1)
}
AWK
}

district 1 | "$PROGRAM" > one
district 100 > year.json
"$PROGRAM" < year.json > all

total=$(cents '^Total' all)
test "$total" -gt 0
test "$total" = "$(($(cents '^Total' one) * 100))"
test "$total" = "$(cents '^Bill for' all)"

# A month of the year has just the lines that start in it, and its bills add up to those.
"$PROGRAM" --month 2027-03 < year.json > march
grep '^School [0-9]*  *... 2027-03-' all | tr -s ' ' > expected
test -s expected
grep '^School' march | tr -s ' ' | diff expected -
test "$(cents '^Total' march)" = "$(cents '^School' expected)"
test "$(cents '^Total' march)" = "$(cents '^Bill for' march)"

# A booking that's entered again is found, with the whole year between the two.
code=0
district 100 1 | "$PROGRAM" > out 2> err || code=$?
test "$code" = 1
test ! -s out
grep -qF 'bookings[100800]: its group already has that room on 2027-01-01, in bookings[0]' err
