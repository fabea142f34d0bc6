#!/bin/sh
# Divides two breaks that are as long as a night, in a camp that needs both custodians all through
# them. Visits at odd minutes give hundreds of boundaries for each, and nearly every pair of those
# costs the same. Trying all of the pairs takes minutes.
set -eu
. "$(dirname "$0")/helpers.sh"

write_district > camp.json <<'AWK'
BEGIN {
  crowd_limits("10 50 100 300")
  school_term("2027-01-01", "2027-06-11")
  overtime("extension_rate", 36)
  overtime("max_extension_minutes", 1440)
  overtime("call_in_rate", 45)
  overtime("min_call_in_minutes", 180)
  overtime("max_call_in_minutes", 480)

  building("Lincoln", 15)
  room("Lincoln", "Gym", 40)
  term_shift("Lincoln", "Ana", "mon tue", "11:00", "18:20")
  term_shift("Lincoln", "Ben", "mon tue", "11:07", "18:20")

  for (day = 1; day <= 7; day++) {
    date = date_in_2027(1, day)
    book("Lincoln", "Gym", "Camp", date, "00:00", "24:00", 150)
    for (i = day * 4; i < day * 4 + 4; i++) {
      from = 480 + i * 197 % 700
      to = from + 60 + i * 53 % 190
      book("Lincoln", "Gym", "Group " i, date, clock(from), clock(to), 1 + i * 37 % 220)
    }
  }
}
AWK

timeout 10 "$PROGRAM" camp.json > out

# Both custodians work the whole of Monday night, which is 16:40 for Ana and 16:47 for Ben.
minutes() {
  grep -E "^Lincoln +(Mon 2027-01-04 18:20 .* $1 stays|.*(Tue 2027-01-05 .* $1 comes))" out |
    awk '{ split($(NF - 1), paid, ":"); sum += paid[1] * 60 + paid[2] } END { print sum }'
}

test "$(minutes Ana)" = 1000
test "$(minutes Ben)" = 1007
