#!/bin/sh
# Plans a term for 20 buildings and a week-long camp, with premiums and a longest call-in. Bookings
# start and end at odd minutes, which gives the search the most times to try.
set -eu

# Takes the number of buildings, the number of days, the longest call-in, and 1 for a camp.
district() {
  awk -v buildings="$1" -v days="$2" -v longest="$3" -v is_camp="$4" '
  function book(b, day, group, room, from, to, crowd) {
    printf "%s{\"group\": \"%s\", \"building\": \"School %d\",", count++ ? "," : "", group, b
    printf "\"room\": \"%s\", \"dates\": [\"2027-%02d-%02d\"],", room, 1 + day / 28, 1 + day % 28
    printf "\"from\": \"%02d:%02d\", \"to\": \"%02d:%02d\",", from / 60, from % 60, to / 60, to % 60
    printf "\"crowd\": %d}\n", crowd
  }
  BEGIN {
    print "{\"time_zone\": \"America/Chicago\", \"crowd_limits\": [100, 300],"
    print "\"school_terms\": [{\"from\": \"2027-01-01\", \"to\": \"2027-06-11\"}],"
    print "\"holidays\": [\"2027-01-01\", \"2027-01-18\"],"
    print "\"overtime\": {\"extension_rate\": 36.17, \"max_extension_minutes\": 120,"
    print "\"call_in_rate\": 45.31, \"min_call_in_minutes\": 180,"
    printf "\"premiums\": {\"sun\": 15.07, \"holiday\": 30}, \"max_call_in_minutes\": %d},", longest
    print "\"buildings\": {"
    weekdays = "\"days\": [\"mon\", \"tue\", \"wed\", \"thu\", \"fri\"]"
    for (b = 0; b < buildings; b++) {
      printf "%s\"School %d\": {\"opening_minutes\": 15, \"vacation_shifts\": [],", b ? "," : "", b
      printf "\"rooms\": {\"Gym\": {\"cleaning_minutes\": 40}, \"Hall\": {\"cleaning_minutes\": 0}},"
      printf "\"term_shifts\": [{\"custodian\": \"Custodian %d\", %s,", b, weekdays
      printf "\"from\": \"11:00\", \"to\": \"15:00\"}, {\"custodian\": \"Custodian %d\",", b
      printf "%s, \"from\": \"17:00\", \"to\": \"21:00\"}]}\n", weekdays
    }
    print "}, \"bookings\": ["
    for (b = 0; b < buildings; b++) for (day = 0; day < days; day++) {
      if (is_camp) book(b, day, "Camp", "Hall", 0, 1440, 150)
      for (i = day * 4; i < day * 4 + 4; i++) {
        from = 480 + i * 197 % 700
        book(b, day, "Group " i % 41, "Gym", from, from + 60 + i * 53 % 190, 1 + i * 37 % 220)
      }
    }
    print "]}"
  }'
}

# Adds up the amounts and the premiums, in cents, on the lines of a report that match a pattern.
cents() {
  grep "$1" "$2" | tr -d ',.)' |
    awk -F '$' '{ amount += $2; premium += $3 } END { printf "%.0f %.0f\n", amount, premium }'
}

# Takes a report and the longest call-in.
check() {
  grep -q '^Total.*(premium ' "$1"
  test "$(cents '^Total' "$1")" = "$(cents '^School' "$1")"
  test "$(cents '^Total' "$1")" = "$(cents '^Bill for' "$1")"
  test "$(cents '^Total' "$1")" = "$(cents '^  School' "$1")"
  grep '^School.*call-in' "$1" | sed 's/.*call-in//' |
    awk -F '[: ]+' -v longest="$2" '$2 * 60 + $3 > longest { exit 1 }'
}

for longest in 480 180; do
  district 20 112 "$longest" 0 | "$PROGRAM" > term
  check term "$longest"
  district 1 7 "$longest" 1 | "$PROGRAM" > camp
  check camp "$longest"
done
