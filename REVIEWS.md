# Reviews

## 2027-01-07, at f21c201: no bug found

### What I tried
- 66,000 random districts against a separate model, with premiums, a longest call-in, split shifts,
  clock changes and month ends. About 300 were refused for a booking in a skipped hour. In the rest,
  the cover, each shift's pay, each bill and premium, and the sum of the months were right. All but 11
  plans were the cheapest, and those 11 come down to gap 3 below. Of the districts, 6,000 had just one
  short break, and none of those was too dear.
- 6,000 more with odd minutes and extreme rates and limits. None panicked, and shuffling and dividing
  the bookings changed no report.
- About 20 ways to write `--month`, repeated JSON names, a file that's cut short or given twice, the
  report piped back in, names with control characters or other spellings, and README.md's library call.
- Size. One building's ten years take 1 s, and 18 s if it never closes. A year of 100 busy buildings
  takes 16 s. Ten weeks of a round-the-clock camp take up to 17 s, if the longest call-in is within a
  minute of the minimum.
- A year of nights in every zone, for 2024, 2027 and 2090, against the older zone data 2025b. 2024
  agrees. Later years differ in Morocco, Cuba, and western and central Canada. I took those for newer
  rules, and couldn't confirm that.

### For the owner to decide
README.md or NOTES.md allows each of these, but they could hurt somebody. Each is
examples/district.json with only the bookings that are given here.

1. **A shift that passes a month's end is all billed in the first month, however long it is.** This is
   NOTES.md's open question.
   - Dance has the Gym on 2027-07-31 from 20:00 to 23:00, and Sleepover has the Library on 2027-08-01
     from 00:00 to 09:00, with 20 people each. Sleepover is billed $427.50 for July, in which it has no
     booking, and $0.00 for August. If its booking is entered after July's bills went out, August's
     report doesn't charge it either.
   - With no vacation shifts, Shelter has the Gym from 00:00 to 24:00 on the 40 days from 2027-06-28,
     with 50 people. June's bill is all $43,245.00. July's report says "No extra shifts are needed."
     and bills $0.00. Setting `max_call_in_minutes` avoids this one.
2. **A group's bill can go up because of another group that it never meets.** On 2027-01-12, Choir has
   the Library from 19:00 to 21:30, with 20 people, and pays $27.00 for Ben to stay late. Add Dance in
   the Gym from 23:00 to 23:15, with 20 people, and one call-in serves both. The district saves $27.00,
   but Choir now pays $50.63, while Dance pays $84.37 in place of $135.00.
3. **With two short breaks that affect each other, the plan isn't always the cheapest,** and the report
   doesn't say so. The worst of the 11 random cases was $126.00 too dear. For a small one:
   - Rates are $42.60 to extend and $46.80 to call in. An extension is up to 180 minutes, and a call-in
     is 195 to 210. Opening up takes 45 minutes, and cleaning none.
   - The only shifts are Ana's on Tuesdays: 10:45 to 11:45, 13:15 to 15:30, and 17:15 to 21:00.
   - Fair has the Gym on 2027-01-12 from 12:15 to 16:30, with 150 people.

   Fair is billed $410.70. It would be $389.40 with call-ins from 11:45 to 13:15 and 13:15 to 16:30,
   and Ana coming early at 12:15 and staying late until 16:30.
