# Notes

## Open questions about the spec
- **Is cleaning time a wait or a workload?** It's taken as time that a custodian has to be in the
  building. Two rooms that end together, with 30 minutes of cleaning each, keep one custodian for
  30 minutes and not for 60.
- **Does a crowd count by room or by building?** By building. The crowds of all the events that are
  under way are added up.
- **Who pays for time that's paid but not needed,** such as the rest of a minimum period, or a wait
  between two bookings? The groups that caused the shift do, in the same proportions as for the
  needed time. So a group can pay more for its part of a shared shift than it would have paid alone,
  though the groups together pay the least that they can.
- **Are there other overtime terms?** There's one rate for extensions and one for call-ins. There's
  no Sunday or holiday premium, no longest call-in and no rest period, and there's always somebody
  to call in.

## Rules that must always hold
1. Every booked minute, including opening up and cleaning, has the required number of custodians.
2. A group is never charged for cover that regular staff already provide.
3. The groups' shares of an extra shift add up to its cost, to the cent.
4. A group's bill is its shares and nothing else, so the bills add up to what the district pays.
5. A custodian is paid for the whole shift, and for at least the minimum period when called in.
6. No shift is extended past the limit, or into the same custodian's other work.
7. The extra shifts are the cheapest that keep these rules, apart from rounding each to the cent.
