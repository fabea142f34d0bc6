#!/bin/sh
# Plans a term for 20 busy schools, where every call-in is four hours and four custodians share a
# dinner break.
set -eu

# Takes the number of schools, the first day and the day after the last, counted from 2027-01-04,
# and the shortest and longest call-ins.
district() {
  awk -v schools="$1" -v first="$2" -v end="$3" -v shortest="$4" -v longest="$5" '
  function date(day, month) {
    day += 4
    for (month = 1; day > days_in[month]; month++) day -= days_in[month]
    return sprintf("\"2027-%02d-%02d\"", month, day)
  }
  function times(from, to) {
    printf "\"from\": \"%02d:%02d\", \"to\": \"%02d:%02d\"}\n", from / 60, from % 60, to / 60, to % 60
  }
  function book(school, group, room, weekday, from, to, crowd, day, listed) {
    printf "%s{\"group\": \"%s\", \"building\": \"School %d\",", count++ ? "," : "", group, school
    printf "\"room\": \"%s\", \"crowd\": %d, \"dates\": [", room, crowd
    for (day = first; day < end; day++) {
      if (weekday == "any" || day % 7 == weekday) printf "%s%s", listed++ ? "," : "", date(day)
    }
    printf "],"
    times(from, to)
  }
  BEGIN {
    split("31 28 31 30 31", days_in)
    print "{\"time_zone\": \"America/Chicago\", \"crowd_limits\": [100, 200, 300, 400, 500],"
    print "\"school_terms\": [{\"from\": \"2027-01-04\", \"to\": \"2027-12-31\"}],"
    print "\"holidays\": [\"2027-01-18\"], \"overtime\": {\"extension_rate\": 36, \"call_in_rate\": 45,"
    printf "\"max_extension_minutes\": 120, \"min_call_in_minutes\": %d,", shortest
    printf "\"max_call_in_minutes\": %d}, \"buildings\": {\n", longest
    for (school = 0; school < schools; school++) {
      printf "%s\"School %d\": {\"opening_minutes\": 15,", school ? "," : "", school
      printf "\"rooms\": {\"Gym\": {\"cleaning_minutes\": 45}, \"Library\": {\"cleaning_minutes\": 15}},"
      print "\"vacation_shifts\": [], \"term_shifts\": ["
      for (i = 0; i < 8; i++) {
        printf "%s{\"custodian\": \"Custodian %d of %d\",", i ? "," : "", i / 2, school
        printf "\"days\": [\"mon\", \"tue\", \"wed\", \"thu\", \"fri\"],"
        times(780 + i % 2 * 300, 1020 + i % 2 * 300)
      }
      print "]}"
    }
    print "}, \"bookings\": ["
    for (school = 0; school < schools; school++) {
      book(school, "Day Care", "Library", "any", 360, 1080, 40)
      book(school, "League", "Gym", "any", 960, 1320, 450)
      for (i = 0; i < 7; i++) book(school, "Club " i, "Library", i, 900 + 5 * i, 1020 + 10 * i, 70)
    }
    print "]}"
  }'
}

district 20 0 120 240 240 > term.json
timeout 30 "$PROGRAM" term.json > term
grep -q '^Total  *\$3,494,400\.00$' term

timeout 30 "$PROGRAM" term.json --month 2027-01 > january
grep '^School [0-9]*  *... 2027-01-' term | tr -s ' ' > expected
grep '^School' january | tr -s ' ' | diff expected -

now() { date +%s%3N; }

# No call-in of these lengths can wait through the seven hours of the night. So one file has just
# the shifts of its days' own files, and should take about as long as they do together.
for lengths in "240 240" "240 250" "300 300" "420 420" "120 180"; do
  for day in $(seq 0 62); do district 10 "$day" $((day + 1)) $lengths > "day$day.json"; done
  district 10 0 63 $lengths > weeks.json

  started=$(now)
  for day in $(seq 0 62); do "$PROGRAM" "day$day.json"; done > days
  by_day=$(($(now) - started))

  started=$(now)
  "$PROGRAM" weeks.json > weeks
  test $(($(now) - started)) -le $((2 * by_day + 1000))

  grep -E '^ *School' days | tr -s ' ' | sort > expected
  grep -E '^ *School' weeks | tr -s ' ' | sort | diff expected -
done
