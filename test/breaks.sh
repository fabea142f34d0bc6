#!/bin/sh
# Divides two breaks that are as long as a night, in a camp that needs both custodians all through
# them. Visits at odd minutes give hundreds of boundaries for each, and nearly every pair of those
# costs the same. Trying all of the pairs takes minutes.
set -eu

awk '
function book(day, group, from, to, crowd) {
  printf "%s{\"group\": \"%s\", \"building\": \"Lincoln\", \"room\": \"Gym\",", count++ ? "," : "", group
  printf "\"dates\": [\"2027-01-%02d\"], \"crowd\": %d,", day, crowd
  printf "\"from\": \"%02d:%02d\", \"to\": \"%02d:%02d\"}\n", from / 60, from % 60, to / 60, to % 60
}
BEGIN {
  print "{\"time_zone\": \"America/Chicago\", \"crowd_limits\": [10, 50, 100, 300],"
  print "\"school_terms\": [{\"from\": \"2027-01-01\", \"to\": \"2027-06-11\"}],"
  print "\"overtime\": {\"extension_rate\": 36, \"max_extension_minutes\": 1440,"
  print "\"call_in_rate\": 45, \"min_call_in_minutes\": 180, \"max_call_in_minutes\": 480},"
  print "\"buildings\": {\"Lincoln\": {\"opening_minutes\": 15, \"vacation_shifts\": [],"
  print "\"rooms\": {\"Gym\": {\"cleaning_minutes\": 40}}, \"term_shifts\": ["
  print "{\"custodian\": \"Ana\", \"days\": [\"mon\", \"tue\"], \"from\": \"11:00\", \"to\": \"18:20\"},"
  print "{\"custodian\": \"Ben\", \"days\": [\"mon\", \"tue\"], \"from\": \"11:07\", \"to\": \"18:20\"}"
  print "]}}, \"bookings\": ["
  for (day = 1; day <= 7; day++) {
    book(day, "Camp", 0, 1440, 150)
    for (i = day * 4; i < day * 4 + 4; i++) {
      from = 480 + i * 197 % 700
      book(day, "Group " i, from, from + 60 + i * 53 % 190, 1 + i * 37 % 220)
    }
  }
  print "]}"
}' > camp.json

timeout 10 "$PROGRAM" camp.json > out

# Both custodians work the whole of Monday night, which is 16:40 for Ana and 16:47 for Ben.
minutes() {
  grep -E "^Lincoln +(Mon 2027-01-04 18:20 .* $1 stays|.*(Tue 2027-01-05 .* $1 comes))" out |
    awk '{ split($(NF - 1), paid, ":"); sum += paid[1] * 60 + paid[2] } END { print sum }'
}

test "$(minutes Ana)" = 1000
test "$(minutes Ben)" = 1007
