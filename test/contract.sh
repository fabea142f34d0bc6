#!/bin/sh
# Plans a term for 20 buildings and a week-long camp, with premiums and a longest call-in. Bookings
# start and end at odd minutes, which gives the search the most times to try.
set -eu
. "$(dirname "$0")/helpers.sh"

# Takes the number of buildings, the number of days, the longest call-in, and 1 for a camp.
district() {
  write_district -v schools="$1" -v days="$2" -v longest="$3" -v is_camp="$4" <<'AWK'
BEGIN {
  crowd_limits("100 300")
  school_term("2027-01-01", "2027-06-11")
  holidays("2027-01-01 2027-01-18")
  overtime("extension_rate", 36.17)
  overtime("max_extension_minutes", 120)
  overtime("call_in_rate", 45.31)
  overtime("min_call_in_minutes", 180)
  overtime("max_call_in_minutes", longest)
  premium("sun", 15.07)
  premium("holiday", 30)

  for (number = 0; number < schools; number++) {
    school = "School " number
    building(school, 15)
    room(school, "Gym", 40)
    room(school, "Hall", 0)
    term_shift(school, "Custodian " number, "mon tue wed thu fri", "11:00", "15:00")
    term_shift(school, "Custodian " number, "mon tue wed thu fri", "17:00", "21:00")

    for (day = 0; day < days; day++) {
      date = date_in_2027(1 + int(day / 28), 1 + day % 28)
      if (is_camp) book(school, "Hall", "Camp", date, "00:00", "24:00", 150)
      for (i = day * 4; i < day * 4 + 4; i++) {
        from = 480 + i * 197 % 700
        to = from + 60 + i * 53 % 190
        book(school, "Gym", "Group " i % 41, date, clock(from), clock(to), 1 + i * 37 % 220)
      }
    }
  }
}
AWK
}

# Takes a report and the longest call-in.
check() {
  grep -q '^Total.*(premium ' "$1"
  for lines in '^School' '^Bill for' '^  School'; do
    test "$(cents '^Total' "$1")" = "$(cents "$lines" "$1")"
    test "$(premium_cents '^Total' "$1")" = "$(premium_cents "$lines" "$1")"
  done

  grep '^School.*call-in' "$1" | sed 's/.*call-in//' |
    awk -F '[: ]+' -v longest="$2" '$2 * 60 + $3 > longest { exit 1 }'
}

for longest in 480 180; do
  district 20 112 "$longest" 0 | "$PROGRAM" > term
  check term "$longest"
  district 1 7 "$longest" 1 | "$PROGRAM" > camp
  check camp "$longest"
done
