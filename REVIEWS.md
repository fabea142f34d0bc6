# Reviews

## 2027-01-07, at a56c428: one bug, which is slowness

### The bug: a term takes minutes when call-ins have a fixed length and custodians share a break
**Input.** Twenty schools are in use every day from 06:00 to 22:00, for 120 days. Every call-in is four
hours, which NOTES.md allows. Each school's four custodians have their dinner break together, during a
league's booking. Run this from the project's top, and pipe it into tmp/main:

```python
import datetime, json

district = json.load(open("examples/district.json"))
lincoln = district["buildings"].pop("Lincoln")
district["overtime"].update(min_call_in_minutes=240, max_call_in_minutes=240)
district.update(crowd_limits=[100, 200, 300, 400, 500], bookings=[],
                school_terms=[{"from": "2027-01-04", "to": "2027-12-31"}])
dates = [str(datetime.date(2027, 1, 4) + datetime.timedelta(i)) for i in range(120)]

def times(start, end):
    return {"from": "%02d:%02d" % divmod(start, 60), "to": "%02d:%02d" % divmod(end, 60)}

for school in [f"School {i}" for i in range(20)]:
    district["buildings"][school] = dict(lincoln, vacation_shifts=[], term_shifts=[
        dict(custodian=f"{name} of {school}", days="mon tue wed thu fri".split(), **times(*shift))
        for name in ["Ana", "Ben", "Cy", "Di"] for shift in [(780, 1020), (1080, 1320)]])
    uses = [("Day Care", "Library", dates, 40, 360, 1080), ("League", "Gym", dates, 450, 960, 1320)]
    uses += [(f"Club {i}", "Library", dates[i::7], 70, 900 + 5 * i, 1020 + 10 * i) for i in range(7)]
    district["bookings"] += [
        dict(group=group, building=school, room=room, dates=days, crowd=crowd, **times(start, end))
        for group, room, days, crowd, start, end in uses]

print(json.dumps(district))
```

**The right answer** is a Total of $3,494,400.00 in a few seconds. No school is needed from 22:45 to
05:45, so no shift can serve two days. The program itself gets that Total in under 6 s, when it's given
the 120 days as separate files.

**What it did.** It printed that Total after about 150 s, and took as long for `--month 2027-01`. With
Day Care starting at 07:05 it takes 5 s, and with a longest call-in of 480 it takes 10 s. With no weekend
bookings it takes 42 s. So it needs a busy district under an unusual contract, and no amount is wrong.

### What I tried
The review below didn't mention several buildings, or a short break in a long file, so I began there.
- 20,000 random districts of two or three buildings, with custodians who move between them, against a
  separate model. Cover and pay were right in all, and bills agreed apart from odd cents. Seven plans
  were too dear, and each had several short breaks (gap 2).
- 12,000 districts with one short break amid five days of round-the-clock bookings, with minimum periods
  of up to eight hours. Every plan was the cheapest.
- 10,000 evenings at the example's rates, with two custodians who each have a break. 53 were too dear.
- The same Saturday on eight weeks, for 4,000 sets of bookings (gap 1).
- About 70 ways to write rates, crowds, times, dates, days and zones. Also a byte-order mark, UTF-16,
  empty and null lists, deep nesting, a link, a pipe, a folder, and closed input and output.
- Size. A fair of 2,000 groups takes 13 s. One building with 300 weekly bookings for a year takes 2 s.
  With 2,000 it takes 94 s, but no school has that many.

### For the owner to decide
README.md or NOTES.md allows each of these. Each is examples/district.json with only these bookings.

1. **The same bookings can be billed differently from one week to the next.** Set `max_call_in_minutes`
   to 480. On 2027-01-09 and 2027-01-16, Scouts have the Library from 11:00 to 12:00 with 20 people, and
   League has the Gym from 14:00 to 20:00 with 60. Both days cost $450.00. Scouts pay $85.91 for the
   first and $135.00 for the second, and League pays $364.09 and $315.00. The two plans tie, and NOTES.md
   leaves a tie to the search. About 1 in 90 of the random Saturdays varied like this.
2. **Gap 3 of the review below also happens at the example's own rates, with an everyday roster.** Set
   opening up and cleaning to 0. On Tuesdays, Ana works 12:00 to 16:00, Ben works 13:30 to 17:30, and both
   work 18:00 to 21:00. On 2027-01-12, Fair has the Gym from 16:00 to 17:30 with 150 people, and from
   17:30 to 18:00 with 350. It's billed $225.00. It would be $171.00 with a call-in from 16:00 to 18:00,
   and both custodians working from 17:30. Listing the buildings in the opposite order also changed the
   bills, in 11 of the 20,000 districts.
3. **A time from a 12-hour clock is billed as an overnight booking.** Scouts in the Library on 2027-01-16,
   from `9:00` to `1:00` with 20 people, pay $742.50. Until `13:00`, they pay $202.50. README.md asks for
   `HH:MM`, but an hour with one digit is accepted.
4. **A booking that's entered twice gets through if the spaces inside the name differ.** Give Troop 12 the
   Library on 2027-01-16 from 10:00 to 12:00, with 60 people. Enter it again with a no-break space in the
   name, as from a pasted web page. That calls in a second custodian, and prints two bills of $135.00
   whose headings look the same.

## 2027-01-07, at f21c201: no bug found

### What I tried
- 66,000 random districts against a separate model, with premiums, a longest call-in, split shifts,
  clock changes and month ends. About 300 were refused for a booking in a skipped hour. In the rest,
  the cover, each shift's pay, each bill and premium, and the sum of the months were right. All but 11
  plans were the cheapest, and those 11 come down to gap 3 below. Of the districts, 6,000 had just one
  short break, and none of those was too dear.
- 6,000 more with odd minutes and extreme rates and limits. None panicked, and shuffling and dividing
  the bookings changed no report.
- About 20 ways to write `--month`, repeated JSON names, a file that's cut short or given twice, the
  report piped back in, names with control characters or other spellings, and README.md's library call.
- Size. One building's ten years take 1 s, and 18 s if it never closes. A year of 100 busy buildings
  takes 16 s. Ten weeks of a round-the-clock camp take up to 17 s, if the longest call-in is within a
  minute of the minimum.
- A year of nights in every zone, for 2024, 2027 and 2090, against the older zone data 2025b. 2024
  agrees. Later years differ in Morocco, Cuba, and western and central Canada. I took those for newer
  rules, and couldn't confirm that.

### For the owner to decide
README.md or NOTES.md allows each of these, but they could hurt somebody. Each is
examples/district.json with only the bookings that are given here.

1. **A shift that passes a month's end is all billed in the first month, however long it is.** This is
   NOTES.md's open question.
   - Dance has the Gym on 2027-07-31 from 20:00 to 23:00, and Sleepover has the Library on 2027-08-01
     from 00:00 to 09:00, with 20 people each. Sleepover is billed $427.50 for July, in which it has no
     booking, and $0.00 for August. If its booking is entered after July's bills went out, August's
     report doesn't charge it either.
   - With no vacation shifts, Shelter has the Gym from 00:00 to 24:00 on the 40 days from 2027-06-28,
     with 50 people. June's bill is all $43,245.00. July's report says "No extra shifts are needed."
     and bills $0.00. Setting `max_call_in_minutes` avoids this one.
2. **A group's bill can go up because of another group that it never meets.** On 2027-01-12, Choir has
   the Library from 19:00 to 21:30, with 20 people, and pays $27.00 for Ben to stay late. Add Dance in
   the Gym from 23:00 to 23:15, with 20 people, and one call-in serves both. The district saves $27.00,
   but Choir now pays $50.63, while Dance pays $84.37 in place of $135.00.
3. **With two short breaks that affect each other, the plan isn't always the cheapest,** and the report
   doesn't say so. The worst of the 11 random cases was $126.00 too dear. For a small one:
   - Rates are $42.60 to extend and $46.80 to call in. An extension is up to 180 minutes, and a call-in
     is 195 to 210. Opening up takes 45 minutes, and cleaning none.
   - The only shifts are Ana's on Tuesdays: 10:45 to 11:45, 13:15 to 15:30, and 17:15 to 21:00.
   - Fair has the Gym on 2027-01-12 from 12:15 to 16:30, with 150 people.

   Fair is billed $410.70. It would be $389.40 with call-ins from 11:45 to 13:15 and 13:15 to 16:30,
   and Ana coming early at 12:15 and staying late until 16:30.
