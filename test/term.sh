#!/bin/sh
# Plans a term for 20 busy schools, where every call-in is four hours and four custodians share a
# dinner break.
set -eu
. "$(dirname "$0")/helpers.sh"

# Takes the number of schools, the first day and the day after the last, counted from 2027-01-04,
# and the shortest and longest call-ins.
district() {
  write_district -v schools="$1" -v first="$2" -v end="$3" -v shortest="$4" -v longest="$5" <<'AWK'
function date_of(day,   month, days_in) {
  split("31 28 31 30 31", days_in)
  day += 4
  for (month = 1; day > days_in[month]; month++) day -= days_in[month]
  return date_in_2027(month, day)
}

BEGIN {
  crowd_limits("100 200 300 400 500")
  school_term("2027-01-04", "2027-12-31")
  holidays("2027-01-18")
  overtime("extension_rate", 36)
  overtime("max_extension_minutes", 120)
  overtime("call_in_rate", 45)
  overtime("min_call_in_minutes", shortest)
  overtime("max_call_in_minutes", longest)

  for (day = first; day < end; day++) {
    daily = daily " " date_of(day)
    weekly[day % 7] = weekly[day % 7] " " date_of(day)
  }

  for (number = 0; number < schools; number++) {
    school = "School " number
    building(school, 15)
    room(school, "Gym", 45)
    room(school, "Library", 15)
    for (i = 0; i < 4; i++) {
      term_shift(school, "Custodian " i " of " number, "mon tue wed thu fri", "13:00", "17:00")
      term_shift(school, "Custodian " i " of " number, "mon tue wed thu fri", "18:00", "22:00")
    }

    book(school, "Library", "Day Care", daily, "06:00", "18:00", 40)
    book(school, "Gym", "League", daily, "16:00", "22:00", 450)
    for (i = 0; i < 7; i++) {
      book(school, "Library", "Club " i, weekly[i], clock(900 + 5 * i), clock(1020 + 10 * i), 70)
    }
  }
}
AWK
}

district 20 0 120 240 240 > term.json
timeout 30 "$PROGRAM" term.json > term
grep -q '^Total  *\$3,494,400\.00$' term

timeout 30 "$PROGRAM" term.json --month 2027-01 > january
grep '^School [0-9]*  *... 2027-01-' term | tr -s ' ' > expected
grep '^School' january | tr -s ' ' | diff expected -

now() { date +%s%3N; }

# No call-in of these lengths can wait through the seven hours of the night. So one file has just
# the shifts of its days' own files, and should take about as long as they do together.
for lengths in "240 240" "240 250" "300 300" "420 420" "120 180"; do
  for day in $(seq 0 62); do district 10 "$day" $((day + 1)) $lengths > "day$day.json"; done
  district 10 0 63 $lengths > weeks.json

  started=$(now)
  for day in $(seq 0 62); do "$PROGRAM" "day$day.json"; done > days
  by_day=$(($(now) - started))

  started=$(now)
  "$PROGRAM" weeks.json > weeks
  test $(($(now) - started)) -le $((2 * by_day + 1000))

  grep -E '^ *School' days | tr -s ' ' | sort > expected
  grep -E '^ *School' weeks | tr -s ' ' | sort | diff expected -
done
