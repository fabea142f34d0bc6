#!/bin/sh
# Plans a large district's year: 100 buildings, with 1,008 bookings each. Every building has the same
# bookings, so the total has to be 100 times that of one.
set -eu

district() {
  awk -v buildings="$1" 'BEGIN {
    print "{\"time_zone\": \"America/Chicago\", \"crowd_limits\": [100, 300],"
    print "\"school_terms\": [{\"from\": \"2027-01-04\", \"to\": \"2027-06-11\"}],"
    print "\"overtime\": {\"extension_rate\": 36.17, \"max_extension_minutes\": 120,"
    print "\"call_in_rate\": 45.31, \"min_call_in_minutes\": 180}, \"buildings\": {"
    for (b = 0; b < buildings; b++) {
      printf "%s\"School %d\": {\"opening_minutes\": 15, \"vacation_shifts\": [],", b ? "," : "", b
      printf "\"rooms\": {\"Gym\": {\"cleaning_minutes\": 40}}, \"term_shifts\": [{"
      printf "\"custodian\": \"Custodian %d\", \"from\": \"12:00\", \"to\": \"20:00\",", b
      print "\"days\": [\"mon\", \"tue\", \"wed\", \"thu\", \"fri\"]}]}"
    }
    print "}, \"bookings\": ["
    for (b = 0; b < buildings; b++) for (i = 0; i < 1008; i++) {
      hour = 8 + i * 7 % 13
      printf "%s{\"group\": \"Group %d\", \"building\": \"School %d\",", b + i ? "," : "", i % 41, b
      printf "\"room\": \"Gym\", \"dates\": [\"2027-%02d-%02d\"],", 1 + int(i / 84), 1 + i % 28
      printf "\"from\": \"%02d:00\", \"to\": \"%02d:30\",", hour, hour + i % 3
      printf "\"crowd\": %d}\n", 1 + i * 37 % 220
    }
    print "]}"
  }'
}

# Adds up the amounts, in cents, that end the lines of a report which match a pattern.
cents() {
  grep "$1" "$2" | sed 's/.*\$//' | tr -d ',.' | awk '{ sum += $1 } END { printf "%.0f\n", sum }'
}

district 1 | "$PROGRAM" > one
district 100 | "$PROGRAM" > all

total=$(cents '^Total' all)
test "$total" -gt 0
test "$total" = "$(($(cents '^Total' one) * 100))"
test "$total" = "$(cents '^Bill for' all)"

# A month of the year has just the lines that start in it, and its bills add up to those.
district 100 | "$PROGRAM" --month 2027-03 > march
grep '^School [0-9]*  *... 2027-03-' all | tr -s ' ' > expected
test -s expected
grep '^School' march | tr -s ' ' | diff expected -
test "$(cents '^Total' march)" = "$(cents '^School' expected)"
test "$(cents '^Total' march)" = "$(cents '^Bill for' march)"

# A booking that's entered again is found, with the whole year between the two.
again='{"group": "group 0", "building": "School 0", "room": "Gym", "crowd": 1,'
again="$again"' "dates": ["2027-01-01"], "from": "08:29", "to": "09:00"}'
code=0
district 100 | sed "\$s/^/,$again/" | "$PROGRAM" > out 2> err || code=$?
test "$code" = 1
test ! -s out
grep -qF 'bookings[100800]: its group already has that room on 2027-01-01, in bookings[0]' err
