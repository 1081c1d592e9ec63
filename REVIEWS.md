# Reviews

## 2027-01-08, of c122005

Two small bugs, both in planning ahead. Each reshuffles the cards when nothing has changed. The new
plan was a better one each time, and neither bug broke any of the rules that must always hold.

### What was tried
All of it was on the built server.
- About 19,000 random requests, late reports and changes of spares on 100 small nights, as the real
  clock ran, with a kill and a restart halfway. Every status and overview matched a model written for
  this review, which tries every plan on a planned night.
- Timetables of 2 MB in six shapes, such as the longest names, 16,000 buses and 500 relief stops. No
  reply took over 3 s.
- Strangers and drivers on the supervisor's routes and on others' cards, repeats, 200 callers at once,
  a second server on the same data, and a data file cut short. The last was reported at the start.
- Odd names, passwords, times and bodies, and dates from the year 0 to 9999.

### Bugs
Both use a night in the future with `"plan_ahead": true`, a limit of 240, a break of 30, Market as its
only relief stop with a walk of 5, and s0, s1 and s2 spare there from 23:30. Driver dk has bus Nk, from
k = 0. It leaves Depot `gap` × k minutes after 22:30, and first calls at Market 15 minutes later. N0,
N3 and so on call there 8 times, 50 minutes apart. N1, N4 and so on call 7 times, 60 apart, and the
rest 6 times, 70 apart. Each ends at Depot 15 minutes after its last Market call, and its first
driver's shift ends 15 minutes after that.

NOTES.md rules out both: "A load, request, report or spare's terms that change nothing don't search a
large night again, so sending one twice leaves the plan as it is."

1. **A driver who has no requests, and asks for no times, changes nearly everyone's card.**
   - Input: load 13 buses with a `gap` of 6. Then send `{"times": []}` to
     `PUT /nights/:date/drivers/d0/breaks`.
   - Right answer: the same 22 takeovers, since d0 had no requests before and has none now.
   - What it did: 19 of the 22 were dropped or given to another driver, and the new plan has 21. N10 at
     23:45 went from s0 to s2, and s1's takeover of N3 at 23:53 went. Nobody was over the limit or past
     their shift end, before or after. I saw this only before the night had begun.
2. **Loading the same timetable twice changes the plan, if a bus calls at a stop twice in a minute.**
   That's allowed, and a timetable that lists both arrivals and departures would have it.
   - Input: 14 buses with a `gap` of 5, and each Market call listed twice. Send it to
     `PUT /nights/:date`, and then send the same body again.
   - Right answer: the same overview both times, as there is when each call is listed once.
   - What it did: 18 of the 22 takeovers were dropped or given to another driver. N0 at 23:35 went from
     s1 to s2, and s0's takeover of N10 at 23:35 went.

### For the owner to decide
README.md or NOTES.md allows each of these, but each could hurt someone. Unless it says otherwise, a
night has ordinary booking, the limit, break and walk above, and Sam spare at Market from 23:30.

1. **Calling in a spare can put a driver over the limit.** Ann has N1: Depot 22:30, Market 01:00, Zoo
   02:00, Depot 04:00, and Zoo is a relief stop too. Sam takes N1 at 01:00, and nobody is over. Tia is
   then added at Zoo from 23:00, with `shift_ends` 01:30. Sam's takeover is canceled, nobody relieves
   Ann, and she's named with 330 minutes while he stands by all night. Should ordinary booking still
   count on a stop whose only spare will have gone home?
2. **A spare who never turned up can't be taken off once their takeover's minute has come.** Ann has
   N1: Depot 22:30, Market 00:00, Depot 03:30, and Sam is booked for 00:00. At 00:00, taking him off or
   changing his `from` to 00:30 gets 409. After the shift end that the message suggests, he still has
   N1 until 03:30. Ann would really drive for 300 minutes, and she isn't named. This is NOTES.md's open
   question, and it's the ticket's spare who "is held up", if the news comes a minute late.
3. **A shift end doesn't get a spare off the bus.** Add Market 01:00 to that N1, and Tia as a second
   spare there. Ann asks for 23:45, and Sam's shift is set to end at 00:15, as it might be if he's ill.
   He takes N1 at 00:00 and keeps it until 03:30, past Tia at 01:00. He's named in `past_shift`.
4. **On the night that the clocks go back, an overrun can go unnamed.** A bus from 22:30 to 02:30 by
   the wall clock is out for 300 minutes, but counts as 240. The supervisor has to know to enter 03:30,
   and the cards then show times that are an hour off the wall clock. Only NOTES.md mentions this.
5. **Replacing a timetable brings back a spare who was taken off,** and drops one who was called in,
   with no warning. The ticket asks for that, but correcting one bus can book a spare who is off sick.
6. **Requests that are sent together wait for each other's searches.** On a planned night of 40 buses
   and 6 spares, the last of 40 writes took 28 s, and all were saved. Of 200 requests from one driver,
   131 got 503, but they didn't hold up the supervisor's late report.
