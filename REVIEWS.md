# Reviews

## 2027-01-08, of c122005

Two small bugs, both in planning ahead. Each reshuffles the cards when nothing has changed. The new
plan was a better one each time, and neither bug broke any of the rules that must always hold.

### What was tried
All of it was on the built server.
- About 19,000 random requests, late reports and changes of spares on 100 small nights, as the real
  clock ran, with a kill and a restart halfway. Every status and overview matched a model written for
  this review, which tries every plan on a planned night.
- Timetables of 2 MB in six shapes, such as the longest names, 16,000 buses and 500 relief stops. No
  reply took over 3 s.
- Strangers and drivers on the supervisor's routes and on others' cards, repeats, 200 callers at once,
  a second server on the same data, and a data file cut short. The last was reported at the start.
- Odd names, passwords, times and bodies, and dates from the year 0 to 9999.

### Bugs
Both use a night in the future with `"plan_ahead": true`, a limit of 240, a break of 30, Market as its
only relief stop with a walk of 5, and s0, s1 and s2 spare there from 23:30. Driver dk has bus Nk, from
k = 0. It leaves Depot `gap` × k minutes after 22:30, and first calls at Market 15 minutes later. N0,
N3 and so on call there 8 times, 50 minutes apart. N1, N4 and so on call 7 times, 60 apart, and the
rest 6 times, 70 apart. Each ends at Depot 15 minutes after its last Market call, and its first
driver's shift ends 15 minutes after that.

NOTES.md rules out both: "A load, request, report or spare's terms that change nothing don't search a
large night again, so sending one twice leaves the plan as it is."

1. **A driver who has no requests, and asks for no times, changes nearly everyone's card.**
   - Input: load 13 buses with a `gap` of 6. Then send `{"times": []}` to
     `PUT /nights/:date/drivers/d0/breaks`.
   - Right answer: the same 22 takeovers, since d0 had no requests before and has none now.
   - What it did: 19 of the 22 were dropped or given to another driver, and the new plan has 21. N10 at
     23:45 went from s0 to s2, and s1's takeover of N3 at 23:53 went. Nobody was over the limit or past
     their shift end, before or after. I saw this only before the night had begun.
2. **Loading the same timetable twice changes the plan, if a bus calls at a stop twice in a minute.**
   That's allowed, and a timetable that lists both arrivals and departures would have it.
   - Input: 14 buses with a `gap` of 5, and each Market call listed twice. Send it to
     `PUT /nights/:date`, and then send the same body again.
   - Right answer: the same overview both times, as there is when each call is listed once.
   - What it did: 18 of the 22 takeovers were dropped or given to another driver. N0 at 23:35 went from
     s1 to s2, and s0's takeover of N10 at 23:35 went.

### For the owner to decide
README.md or NOTES.md allows each of these, but each could hurt someone. Unless it says otherwise, a
night has ordinary booking, the limit, break and walk above, and Sam spare at Market from 23:30.

1. **Calling in a spare can put a driver over the limit.** Ann has N1: Depot 22:30, Market 01:00, Zoo
   02:00, Depot 04:00, and Zoo is a relief stop too. Sam takes N1 at 01:00, and nobody is over. Tia is
   then added at Zoo from 23:00, with `shift_ends` 01:30. Sam's takeover is canceled, nobody relieves
   Ann, and she's named with 330 minutes while he stands by all night. Should ordinary booking still
   count on a stop whose only spare will have gone home?
2. **A spare who never turned up can't be taken off once their takeover's minute has come.** Ann has
   N1: Depot 22:30, Market 00:00, Depot 03:30, and Sam is booked for 00:00. At 00:00, taking him off or
   changing his `from` to 00:30 gets 409. After the shift end that the message suggests, he still has
   N1 until 03:30. Ann would really drive for 300 minutes, and she isn't named. This is NOTES.md's open
   question, and it's the ticket's spare who "is held up", if the news comes a minute late.
3. **A shift end doesn't get a spare off the bus.** Add Market 01:00 to that N1, and Tia as a second
   spare there. Ann asks for 23:45, and Sam's shift is set to end at 00:15, as it might be if he's ill.
   He takes N1 at 00:00 and keeps it until 03:30, past Tia at 01:00. He's named in `past_shift`.
4. **On the night that the clocks go back, an overrun can go unnamed.** A bus from 22:30 to 02:30 by
   the wall clock is out for 300 minutes, but counts as 240. The supervisor has to know to enter 03:30,
   and the cards then show times that are an hour off the wall clock. Only NOTES.md mentions this.
5. **Replacing a timetable brings back a spare who was taken off,** and drops one who was called in,
   with no warning. The ticket asks for that, but correcting one bus can book a spare who is off sick.
6. **Requests that are sent together wait for each other's searches.** On a planned night of 40 buses
   and 6 spares, the last of 40 writes took 28 s, and all were saved. Of 200 requests from one driver,
   131 got 503, but they didn't hold up the supervisor's late report.

## 2027-01-08, a second review, of 02366f9

No new bug. The code hasn't changed since the review above, so its two bugs and six points are still
open.

### What was tried
All of it was on the built server, in places that the review above didn't report on.
- **Cards.** After each of about 37,000 random changes, as the real clock ran, every card agreed with
  the overview and the requests that were sent. So did its breaks and overruns, worked out afresh. That
  includes breaks that a late report had cut short.
- **Repeats during the night.** Each of those changes but a `DELETE` was sent twice. So were about 4,900
  on planned nights with up to 40 relief stops, where a spare's unchanged terms were also sent again as
  time passed. No repeat changed the overview. A reused `Idempotency-Key` didn't undo a later report.
- **Accounts.** Odd supervisors' names, a changed password, a start that names an existing driver as
  supervisor, and a removed supervisor's name given to a driver. Nobody gained or kept a right wrongly.
- **Stored data.** Nights and sessions saved by two earlier versions, going back to those versions, 25
  kills and stops during 16,000 writes, and a disk that refuses writes. Nothing acknowledged was lost.
- **The rest.** Paging 300 nights while deleting some, misspelled and repeated fields, README.md's first
  night, and the longest names on the busiest night, whose 28 MB overview took at most 3.5 s.

### For the owner to decide
README.md or NOTES.md allows each of these, but each could hurt someone. Unless it says otherwise, a
night has ordinary booking, a limit of 240, a break of 30, Market as its only relief stop with a walk
of 5, and Sam spare there from 23:30.

1. **A forecast that proves wrong can hide an overrun.** Ann has N1: Depot 22:30, Zoo 00:00, Depot
   03:00, and is named with 270 minutes. N1 is forecast to leave Depot 45 late, and then reported on
   time at Zoo. `over_limit` is now empty, since she's still taken to start at 23:15, and to do the
   90-minute run to Zoo in 45. If she left on time, she drives for 270 minutes and isn't named.
   Reporting the Depot call again would mend it, but nothing prompts that.
2. **A slip in a late report cancels a takeover for good, even if it's corrected at once.** Ann has N1:
   Depot 22:30, Market 00:00, Depot 03:30, and Sam is booked for 00:00. At 23:55, that call is reported
   10 late by mistake, and in the same second 0 late. Both get 200. The takeover is gone, Sam stands by
   all night, and Ann is named with 300 minutes. Sending Sam's terms again doesn't bring it back. He's
   taken to have no time to walk there, though his card said 00:00 until a second before. If he takes
   the bus anyway, there's no way to record that.
3. **Once any bus is due, no bus's first driver can be changed.** Ann's N1 leaves at 22:30, and Bo's N2
   at 23:30. At 22:35 Bo rings in sick. A timetable with Cy in his place gets 409, and taking Bo off
   gets 404. Nor can a first driver who falls ill be given a shift end: that gets 400. Deleting the
   night and loading it again works, but loses every request and late report without warning, and is
   refused after the first takeover. From then on the cards and `over_limit` would name the wrong
   person. There's no way to cancel or add a bus either.
4. **One driver's request can put another over the limit.** Ann has N1: Depot 22:30, Market 00:00,
   Depot 02:30, which is within the limit. Bo has N2: Depot 22:30, Market 00:30, Depot 03:30, and Sam
   relieves him. Ann asks for 23:45 with her own token. Sam now relieves her instead, and Bo drives for
   300 minutes. He's named, but the supervisor sent nothing, so she sees that only when she next looks.
5. **Planning ahead gets much worse as relief stops are added,** and README.md's table is all for one
   stop. I made 20 nights like its first, with 12 buses and 3 spares, and each alone was planned with
   nobody over the limit. I then put them in one timetable, each with its own stop, buses and drivers,
   so a clear plan still exists. Three together were clear. Five had 2 overruns of 20 minutes in all,
   ten had 14 of 345, and twenty had 23 of 600. All were named, and ordinary booking was far worse.
   Each reply took under a second, and the supervisor can't ask for a longer search.
