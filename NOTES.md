# Notes

## Rules that must always hold
1. Every booked minute, including opening up and cleaning, has the required number of custodians.
2. A group is never charged for cover that regular staff already provide.
3. The groups' shares of an extra shift add up to its cost, to the cent. A group's bill is its shares
   and nothing else, so the bills add up to what the district pays.
4. A custodian is paid for the whole shift, and for at least the minimum period when called in. Every
   minute that's worked on a premium day is paid with that premium, once.
5. No extension or call-in is longer than the district allows, and no shift is extended into the same
   custodian's other work.
6. The extra shifts are the cheapest that keep these rules, apart from rounding each to the cent. The
   only exceptions are where more than two short breaks affect each other, or a need runs on for over
   a week from one.
7. A group that needed a shift only on days without a premium pays none of its premium, unless nobody
   needed it on a day with one.
8. No group is billed for having one room twice at once, however its name is spaced, and no district
   is refused for that unless it's so.
9. Each extra shift is billed in just the month of its listed start, wherever its minimum period is
   placed, with the cost and the shares that it has in the whole plan. So nobody is billed in one month
   for a shift that's wholly in another, and a group's monthly bills add up to its bill for the whole
   file. Opening up for a booking at midnight on the 1st is billed in the month before, even for
   0001-01-01, where that month can't be asked for.
10. Neither the order of the buildings, nor writing a booking as two back to back, changes any shift or
    amount.
11. A day's bookings get the same shifts and shares in any week that has the same roster, premiums,
    clocks and neighbors. A day's neighbors are the bookings in the same run of need, and in the runs
    that a short break ties to that one.

## Other rules
### Need and cover
- A custodian covers only the building that the shift is in.
- Crowds count by building, so those of all the events that are under way are added up. Two groups may
  have one room at once, and one group may have two rooms.
- Opening up and cleaning need one custodian, whatever the crowd. Cleaning is a wait, and not a
  workload, so two rooms that end together, with 30 minutes of cleaning each, keep one custodian for 30
  minutes.
- There's no rest period, and there's always somebody to call in.
- The longest call-in is in real minutes, waits included. The one that takes over needs no overlap, and
  has its own minimum.

### Ties and odd cents
- Of two plans that cost the same, one with fewer shifts is preferred, or an extension to a call-in.
  Any other tie goes to the plan that the search finds first, from how many custodians are missing at
  each minute. If the shifts that it finds for a run of need without premiums or a longest call-in are
  still allowed and no dearer than any others, they're kept. With a longest call-in, that goes for each
  stretch of overlapping shifts by itself.
- Short breaks are divided in order of time, and then of the name of the building that the custodian
  leaves. Each is divided wherever is cheapest for the runs of need that it has a part in, and in a tie
  the late stay gets the time. It's then divided again together with the nearest break in those runs,
  if that's cheaper, unless several are as near.
- Where extra shifts overlap, the longer one counts as the custodian who keeps the building open.
  That goes by the times that are listed, and in a tie to an extension, and then to the earlier start.
- A shift's cost is rounded once, and half a cent is rounded up. Its premium and the rest of its cost
  each have their own odd cents. Those go to the shares that rounding down would cut the most, and in a
  tie to the name that sorts first.

### Names
- Case and spacing don't matter when names are sorted either. Any run of white space inside a name
  counts as one plain space, and any around it is ignored. Two custodians anywhere in the district need
  different names. Names of buildings and rooms have to match exactly.
- A group's name is spelled as the file first has it, in every month. A custodian's is spelled as in
  the first building that they work in, so reordering the buildings can change that.

### Dates and times
- A clock time that happens twice means the first, and one that's skipped means the moment of the jump.
  That goes for the midnight at which a premium starts or ends too. The report says which of the two it
  means, as in `01:15 CST`.
- A booking or a shift can't be longer than from one clock time to the same on the next day. A whole
  day is 00:00 to 24:00.
- Opening up and cleaning aren't part of a booking's own times. So they don't put it in another month,
  and a group's booking may start as its last one in that room ends.
- Rosters are read only within a week of a listed date. A booking that's divided after midnight lists
  one more date, so it can bring a custodian's overlapping shifts into view, or change which of a
  custodian's spellings is printed.

### What's refused
- These are refused: an unknown field, zone, building or room, a date that a booking lists twice, a
  booking or shift with the same start and end, and one custodian's overlapping shifts within a week
  of a booking.
- A group has a room twice only if it's in the same building, at the same real minute. The message names
  the first booking that clashes with one before it, its first listed date that does, and the first
  booking that this date clashes with. Any other mistake is reported first.
- Rates are $0.01 to $1,000 an hour, lengths of time are 0 to 1,440 minutes, a crowd is 1 to
  1,000,000, and bookings are in the years 1 to 9998. A premium is $0 to $1,000 an hour. The longest
  call-in is 60 to 1,440 minutes, and no less than the minimum.
