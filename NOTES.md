# Notes

## Rules that must always hold
1. Every booked minute, including opening up and cleaning, has the required number of custodians.
2. A group is never charged for cover that regular staff already provide.
3. The groups' shares of an extra shift add up to its cost, to the cent.
4. A group's bill is its shares and nothing else, so the bills add up to what the district pays.
5. A custodian is paid for the whole shift, and for at least the minimum period when called in.
6. No shift is extended past the limit, or into the same custodian's other work.
7. The extra shifts are the cheapest that keep these rules, apart from rounding each to the cent. The
   only exceptions are where more than two short breaks affect each other, or a need runs on for over
   a week from one.
8. No group is billed for having one room twice at once, however its name is spaced, and no district
   is refused for that unless it's so.
9. Writing a booking as two, back to back, changes nobody's shift or bill.
10. Every minute that's worked on a premium day is paid with that premium, once.
11. A group that needed a shift only on days without a premium pays none of its premium, unless nobody
    needed it on a day with one.
12. No call-in is longer than the district allows.
13. Nobody is billed in one month for a shift that's wholly in another.
14. Each extra shift is in just one month, with the cost and the shares that it has in the whole plan.
    So a group's monthly bills add up to its bill for the whole file.
15. The order of the buildings changes no shift and no amount.
16. A day's bookings get the same shifts and shares in any week that has the same roster, premiums,
    clocks and neighbors. A day's neighbors are the bookings in the same run of need, and in the runs
    that a short break ties to that one.

## Other rules
- A custodian covers only the building that the shift is in.
- Opening up and cleaning need one custodian, whatever the crowd.
- Cleaning is a wait, and not a workload. Two rooms that end together, with 30 minutes of cleaning
  each, keep one custodian for 30 minutes.
- Crowds count by building: those of all the events that are under way are added up.
- There's one rate for extensions and one for call-ins. There's no rest period, and there's always
  somebody to call in.
- Each paid minute, waits included, earns the premium of its own local date, on top of either rate. A
  holiday earns the higher of its weekday's premium and the holiday premium.
- A short call-in is paid for one unbroken minimum period that includes its listed time, placed
  wherever costs least.
- The longest call-in is in real minutes, waits included. The one that takes over needs no overlap, and
  has its own minimum. Extensions keep their own limit.
- A shift's cost is rounded once. Its ordinary part is what it would cost with no premiums, and the
  rest is its premium.
- The two parts are divided separately, each with its own odd cents. For the premium, each needed
  minute is weighted by its date's premium. If none has one, the premium goes by the same minutes as
  the ordinary part, and not by that part's rounded shares.
- Time that's paid but not needed, such as the rest of a minimum period or a wait between bookings, is
  shared in the same proportions as the shift's needed time.
- A bill isn't capped at what the group would pay alone. Two crowds that only pass a limit together
  would each be capped at nothing, and their custodian would go unpaid. A bill may also rise when one
  call-in serves its group and another.
- An extension has no minimum, and includes any wait between the regular shift and the booking.
- A call-in is listed from the first minute that it's needed to the last, and is paid for at least
  the minimum. It waits through a gap, or through a regular shift, if that's cheaper than two.
- Of two plans that cost the same, one with fewer shifts is preferred, or an extension to a call-in.
  Any other tie goes to the plan that the search finds first. The search sees how many custodians are
  missing at each minute, and not how the bookings were written or which week they're in. If the shifts
  that it finds for a run of bookings without premiums or a longest call-in are still allowed and no
  dearer than any others, they're kept. With a longest call-in, that goes for each stretch of
  overlapping shifts by itself.
- If staying late and coming early would overlap in one custodian's short break, the break is divided
  wherever is cheapest for the runs of need that it has a part in, as far as a week from it. In a tie
  the late stay gets the time. It's then divided again together with the nearest such break in those
  runs, if that's cheaper, unless several are as near.
- Where more than two such breaks share runs, each is divided for the need within a day of it, or up to
  a week if the longest call-in is close to the minimum.
- Breaks are divided in order of time, and then of the name of the building that the custodian leaves.
- Where extra shifts overlap, the longer one counts as the custodian who keeps the building open.
  That goes by the times that are listed, and in a tie to an extension, and then to the earlier start.
- Half a cent of pay is rounded up. A shift's odd cents go to the shares that rounding down would cut
  the most, and in a tie to the name that sorts first.
- Every group that has a booked date gets a bill, even for $0.00.
- A shift that passes a month's last midnight belongs wholly to the month in which it starts. That goes
  by its listed start, on the district's clocks, wherever its minimum period is placed. So opening up
  for a booking at midnight on the 1st is billed in the month before. For 0001-01-01, that's a month
  which can't be asked for.
- A month has a bill for each group that has a booking in it, or a share of one of its shifts. A booking
  is in each month that has a minute of its booked times, so that writing it as two changes no bill.
  Opening up and cleaning don't count.
- A group's name is spelled the same in every month, as the file first has it. A custodian's is spelled
  as in the first building that they work in, so reordering the buildings can change that.
- Giving `--month` twice is a wrong option.
- Names of groups and custodians ignore case and the spaces around them, and any run of white space
  inside one counts as one plain space, also when they're sorted. Two custodians anywhere in the
  district need different names. Names of buildings and rooms have to match exactly.
- Two groups may have one room at once, and one group may have two rooms. Their crowds add up.
- A district is refused if one group has the same room of the same building twice at any real minute
  of the booked times. Opening up and cleaning don't count, so one booking may start as another ends.
  The message names the first booking that clashes with one before it, its first listed date that
  does, and the first booking that this date clashes with. Any other mistake is reported first.
- Rosters are read only within a week of a listed date. A booking that's divided after midnight lists
  one more date, so it can bring a custodian's overlapping shifts into view, or change which of a
  custodian's spellings is printed.
- A clock time that happens twice means the first, and one that's skipped means the moment of the jump.
  That goes for the midnight at which a premium starts or ends too. The report says which of the two it
  means, as in `01:15 CST`.
- A booking or a shift can't be longer than from one clock time to the same on the next day. A whole
  day is 00:00 to 24:00.
- These are refused: an unknown field, zone, building or room, a date that a booking lists twice, a
  booking or shift with the same start and end, and one custodian's overlapping shifts within a week
  of a booking.
- Rates are $0.01 to $1,000 an hour, lengths of time are 0 to 1,440 minutes, a crowd is 1 to
  1,000,000, and bookings are in the years 1 to 9998. A premium is $0 to $1,000 an hour. The longest
  call-in is 60 to 1,440 minutes, and no less than the minimum.
