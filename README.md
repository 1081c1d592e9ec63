# Night Bus Meal Reliefs

An HTTP service that books night bus drivers' meal breaks as chains of takeovers. A spare takes the
wheel at a relief stop, the driver eats and then takes the next bus whose driver needs a break, and
so on. Late reports rebook what's left, each driver has a personal card, and anyone who would pass
the driving limit or their shift end is named to the supervisor. Booking takes each bus as it comes,
unless the timetable asks for the whole night to be planned ahead.

## Running it

    stet build
    SUPERVISOR_NAME=sue SUPERVISOR_PASSWORD='a long password' tmp/main

It listens on `HOST` and `PORT` (127.0.0.1:8080), and saves to the folder `DATA` (data/).

### Removing a supervisor

Only a supervisor of higher rank can remove one. `SUPERVISOR_RANK` is the rank of the supervisor whom
a start adds: a whole number from 1 to 1000, and 1 if it's unset. A start never changes an existing
rank, and rank gives nothing else.

1. Stop the server, and start it on the same data with a new name and a higher rank:

       SUPERVISOR_NAME=tom SUPERVISOR_PASSWORD='another long one' SUPERVISOR_RANK=2 tmp/main

2. Sign in as Tom, as below, and remove Sue. That ends her sessions, and leaves the nights alone:

       curl -s -X DELETE $api/drivers/sue -H "Authorization: Bearer $(log_in tom 'another long one')"

A start adds each name only once, so the old settings don't bring her back.

## A first night

```sh
api=http://127.0.0.1:8080
night=$api/nights/2030-03-01
log_in() { curl -s $api/login -d "name=$1" -d "password=$2" | sed 's/.*"token":"\([^"]*\)".*/\1/'; }
sue="Authorization: Bearer $(log_in sue 'a long password')"

# The supervisor loads the night, and gives Ann an account.
curl -s -X PUT $night -H "$sue" --json '{
  "utc_offset_minutes": 0, "driving_limit_minutes": 240, "break_minutes": 30,
  "relief_stops": [{"stop": "Market", "walk_minutes": 5}],
  "spares": [{"driver": "sam", "stop": "Market", "from": "23:30"}],
  "buses": [
    {"bus": "N1", "driver": "ann", "calls": [
      {"stop": "Depot", "at": "22:30"}, {"stop": "Market", "at": "00:00"},
      {"stop": "Depot", "at": "02:30"}]},
    {"bus": "N2", "driver": "bo", "calls": [
      {"stop": "Depot", "at": "22:30"}, {"stop": "Market", "at": "00:40"},
      {"stop": "Depot", "at": "03:00"}]}]}'
curl -s $api/drivers -H "$sue" --json '{"name": "ann", "password": "tea at midnight"}'

# Ann asks for a break, and gets her card. Sam takes N1 at 00:00, and she takes N2 at 00:40.
ann="Authorization: Bearer $(log_in ann 'tea at midnight')"
curl -s -X PUT $night/drivers/ann/breaks -H "$ann" --json '{"times": ["23:45"]}'

# N1 runs late, so Ann won't have eaten in time for N2. The reply names Bo in "over_limit".
curl -s $night/late-reports -H "$sue" \
  --json '{"bus": "N1", "stop": "Market", "due": "00:00", "minutes_late": 10}'
```

## Routes

| Route | Who | What it does |
|-|-|-|
| `PUT /nights/:date` | supervisor | Loads a timetable, or replaces one before its first bus is due. Returns the overview |
| `GET /nights/:date` | supervisor | The overview: drivers `over_limit` and `past_shift`, `unbooked` requests, the `chains`, and who has the `buses` |
| `POST /nights/:date/late-reports` | supervisor | Makes a bus `minutes_late` from the call that's `due` at `stop` onward (see below). Returns the overview |
| `PUT /nights/:date/spares/:driver` | supervisor | Makes the driver a spare at `stop` from `from`, with any `shift_ends` (see below). Returns the overview |
| `DELETE /nights/:date/spares/:driver` | supervisor | Takes a spare off the night, with their requests and shift end. Returns the overview |
| `GET /nights` | supervisor | Lists the dates, newest first. Pass a page's `next` as `?from=` |
| `DELETE /nights/:date` | supervisor | Deletes a night, except between its first takeover and the end of its last bus |
| `PUT /nights/:date/drivers/:driver/breaks` | that driver, supervisor | Replaces the `times` asked for, and returns the card |
| `GET /nights/:date/drivers/:driver/card` | that driver, supervisor | The card: each `drive`, `meal_break` and `stand_by`, what became of each request, any time `over_limit` or `past_shift`, and when their `shift_ends` |
| `POST /drivers`, `DELETE /drivers/:name` | supervisor | Adds or removes a driver's account. For a forgotten password, do both. `DELETE` also removes a supervisor of lower rank |
| `POST /login`, `POST /logout` | everyone | Starts or ends a session |
| `POST /password` | everyone | Takes `old_password` and `new_password`, and returns a new token |
| `GET /healthz` | anyone | Says that the server is up |

- Times are `HH:MM`. 12:00 to 23:59 is on the night's date, and 00:00 to 11:59 is the next morning.
  `utc_offset_minutes` ties them to the server's clock, which decides what's already past.
- A bus is in service from its first call to its last. `walk_minutes` is one way, and
  `break_minutes` is the least time in the rest room that counts.
- A driver's name is also their account's: lower-case letters, digits, `-` and `_`.
- A timetable may have 2 MB and 500 spares, and a driver may ask for 24 times a night.
- An error has an `error` code, a `message`, and the `field` if one is at fault.

NOTES.md has the finer rules.

## Shift ends

A timetable may have `"shift_ends": [{"driver": "ann", "at": "03:30"}]`. Unlisted drivers have none.
It gets 400 if a driver isn't working that night, is listed twice, or would end no later than they're
due to start.

Nobody is booked to take a bus at or after their shift end, and a card leaves out a stand-by that
would begin then or later. A driver at the wheel drives on until relieved. Anyone who would last leave
the wheel after their shift end is in `past_shift`, in the overview and on their own card:

    {"driver": "ann", "shift_ends": "02:11", "until": "04:00", "minutes_over": 109}

## Changing the spares

Before the night or during it, the supervisor can call in a spare, change one's terms or take one off.
Each rebooks the night, as a request does.

    curl -s -X PUT $night/spares/tia -H "$sue" \
      --json '{"stop": "Market", "from": "00:30", "shift_ends": "04:00"}'
    curl -s -X DELETE $night/spares/tia -H "$sue"

- A new spare is listed after the others. One who's already a spare keeps their place and their
  requests, and gets these terms instead of their old ones. Without `shift_ends`, they have none.
- `from` may have passed, but a new booking still needs time to walk to it.
- What a timetable would refuse in a spare or a shift end gets 400, and so does a 501st spare.
- Once a spare is taken off, their card is 404, and their account is left alone. Taking off anyone who
  isn't a spare gets 404.
- Replacing the timetable replaces its spares.

**A spare who has already taken a bus can't be taken off,** or given another `stop`, or a `from` after
that takeover. That would undo it, so it gets 409 `undoes_takeovers` and changes nothing. To stop
booking them, send their `stop` and `from` as they were, with a `shift_ends`, which may have passed. If
they're at the wheel, they drive on until relieved, and are named in `past_shift`.

## Planning ahead

With `"plan_ahead": true` in the timetable, each load, request, late report and change of spares
chooses all the remaining takeovers together. A plan may relieve any driver, asked or not, by any
rested driver at that stop. Plans are compared in this order, each line settling ties in those above:

1. The fewest minutes over the limit, summed over all drivers.
2. The fewest minutes past shift ends, summed likewise.
3. The fewest `unbooked` requests.
4. The fewest requests whose `break_at` is more than 60 minutes after the time asked.
5. Once the night has begun, the fewest calls whose booking is added, dropped or given to another.
6. The fewest takeovers that aren't the `break_at` of a request by the driver relieved.
7. The fewest minutes, summed over requests, between the time asked and the nearest time, earlier or
   later, at which that driver is relieved. One who's never relieved adds nothing.

If the standing bookings tie for best, they stay. With at most 3 spares and 8 relief-stop calls still
to come, every plan is tried. A larger night gets a search with a limit on its steps, so **a better
plan may exist,** even one that clears `over_limit`. A later request or report may then find it, and
change cards that it seems to have nothing to do with. The result is never worse than ordinary
booking, and doesn't depend on how busy the machine is.

A load, request, report or spare's terms that change nothing start no search, and leave the plan as it
is. The one exception is a plan that ordinary booking has come to beat since it was chosen, which gives
way to that.

These are averages over 100 random nights of each size, from test/lifelike_nights.py. Each bus is out
for about 6 hours and passes one relief stop 6 to 10 times, the limit is 240, and each first driver's
shift ends 15 minutes after their bus does. A night is clear if `over_limit` and `past_shift` are
empty, which may not be possible on every night.

| Night | Booking | Clear nights | Minutes over the limit | Minutes past shift ends |
|-|-|-:|-:|-:|
| 12 buses, 3 spares | ordinary | 0 | 463.6 | 45.9 |
| | planned | 98 | 0.2 | under 0.1 |
| 13 buses, 3 spares | ordinary | 0 | 567.8 | 49.0 |
| | planned | 74 | 1.9 | 0.7 |
| 40 buses, 9 spares | ordinary | 0 | 1496.4 | 270.1 |
| | planned | 99 | under 0.1 | 0.4 |

The slowest of those replies took 0.5 s. The largest timetable takes 2 to 3 s, and gets little
searching. Writes take turns, so several that are sent at once wait for each other's searches.

Nights that an earlier version saved have ordinary booking and no shift ends. That version won't start
on data that has a planned night or a shift end. An ordinary night that an earlier version booked keeps
its takeovers until its next write, even one that changes nothing, which books it by today's rules.

## Late reports

A report names a bus, one of its calls, and how many minutes late it is by the timetable.

1. A report is a *sighting* if the time that it gives has come when it's sent. Otherwise it's a forecast.
2. The newest report wins, and makes the bus that late from its call on.
3. It stops at the first later call whose sighting is no earlier than the newly reported time. That
   call and those after it keep their times, and the calls in between are no later than it.
4. An earlier call that would now follow the reported one is put in the same minute as it.
5. After a sighting, if no earlier call still has one, the bus's first call is no more minutes late
   than that sighting, since nobody saw it leave. This only ever moves the first call earlier, and
   doesn't make it a sighting.
6. A sighting is forgotten when another report names its call or moves it. So to correct one, report
   that call again.
7. A bus that has caught up goes on without a relief who can't walk to the stop by the new time.

Under rule 5, a driver who really did leave late may be named needlessly, and reporting the first call
again mends that. A relief's driving still counts from their takeover's forecast time, unless that
call is reported again. Nights that an earlier version saved have no sightings, and that version won't
start on data that has one.

A report that would undo a takeover whose time has come, on any bus, by dropping it or moving it into
the future, gets 409 `undoes_takeovers` and changes nothing. The message says how many would go, and
gives the earliest, or in a tie the one whose bus is listed first. If the report is right, send it
again with `"undo_takeovers": true`. **An undone takeover can't be brought back,** even by correcting
the report. Moving a takeover to another minute that has come doesn't need the field.

Under rule 4, a relief may be booked too late. Reporting the relief stop itself mends that.

## Limits

- A spare who has taken a bus can't be taken off, or marked as back later. If they never turned up,
  report that call late enough to be still to come, with `undo_takeovers`, take them off, and then
  report the right time.
- A corrected report can cancel a takeover that's too near to walk to. Holding the bus, and reporting it
  late enough for the walk, lets it be booked again.
- Once a night has begun, its buses, their first drivers and those drivers' shift ends are fixed.
- Ordinary booking doesn't relieve anyone for a shift end, and one driver's request can put another over
  the limit. Planning ahead weighs both.
- A night keeps one UTC offset, so when the clocks change, its times stay on the evening's clock.
- Plans get worse with many relief stops, and the measured results above are for one.

## What's proved, checked and tested

The proofs are about the night as it's booked. They believe each late report and the server's clock,
and they take a takeover as made once its time has come. **If a relief doesn't turn up, the driver who
carries on can pass the limit without being named.**

**Proved of every night that any route saves** (src/state.stet, src/soundness.stet, src/past.stet):
- Each bus's calls are in order of time, and its drivers change only at relief stops.
- Nobody is on two buses at once, and each relief is at the stop.
- A driver who's been relieved isn't booked to take another bus until they've had a whole break, with
  both walks.
- No takeover that's still to come is at or after its relief's shift end.
- Each relief is a bus's first driver or one of the night's spares as they now are. A spare takes no
  bus before their `from`, and takes their first at their `stop`.
- No takeover is added to the past. One that's been made goes only if its bus turns out not to have
  come yet, or its relief wasn't at the stop. If no past call's time changes, none goes.
- A spare who has taken a bus stays a spare, on terms that allow that takeover.
- No night is deleted between its first takeover and the end of its last bus.
- A driver's requests are changed only by that driver or a supervisor, and the spares and shift ends
  only by a supervisor.

These start from an empty store, and trust the store's own code.

**Proved of each kind of change:**
- A late report about a call in the timetable makes that bus as late as was reported, from that call
  on, up to any sighting that stops it. It moves no other bus.
- A report that gives a bus its earliest sighting leaves its first call no more minutes late than that.
  If it's the only sighting, the bus is out for at least as long as the timetable says. Any other
  call before the reported one moves only if it would come after it.
- Reports record and forget sightings as described above. A report changes a sighting's time only if
  it's about that call, or would put the two calls in the wrong order.
- Only a report that says `undo_takeovers` can undo a takeover that's been made. Any other that would
  undo one is refused, and changes nothing. That's the only reason for which rebooking refuses a report.
- A change of spares gives that driver just the terms that were sent, in their old place or else last.
  Taking a spare off leaves none of their terms, requests or shift end.
- Either leaves the late reports, the other spares, and everyone else's requests and shift ends alone.
  If it's refused, nothing changes.
- The call that ordinary booking takes as a driver's next chance has one of that stop's spares on
  shift, or is the bus's last. Deciding from that whether to relieve them now is only tested.
- Rebooking changes nothing but who takes over, whether or not it plans ahead.
- A plan scores no worse than ordinary booking. It replaces the standing bookings, or as many as can
  be booked again, only if it scores better than they do. This holds because the scores are compared on
  every call. That the scores follow the order above is only tested.

**Proved of the cards and the overview.** A *stint* is one driver's unbroken time on one bus.
- A bus's stints begin and end at its takeovers, and give it exactly one driver in each minute of its
  service.
- A break counts exactly when there's time for both walks and the whole break.
- `over_limit` names exactly the drivers whose driving between breaks that count adds up to more than
  the limit, and just their cards carry that warning.
- `past_shift` names exactly the drivers who last leave the wheel after their shift end. Each of their
  cards has its own entry, with the right figures.
- A card shows just its driver's stints, once each and in order, with the right buses, times, stops and
  names. It has the breaks and stand-bys around them, but no last stand-by at or after their shift end.
- The overview's `buses` show just each bus's stints. Its `chains` have each takeover once between
  them, and nothing else.
- A driver who asks for someone else's card gets the same refusal whatever is stored. With the same
  takeovers booked, their own card doesn't depend on the times that others asked for. This trusts each
  handler to pass the real caller, and says nothing of timing (src/privacy.stet).

The proofs stop before a reply is written as JSON, and most say nothing of a request that crashes or
never ends. Applying a report, ordinary booking, booking a plan that's been chosen and dividing a bus
into stints are proved to finish, provided that a sum of one driver's minutes fits in 64 bits, and
memory and time don't run out (src/no_panics.stet). Searching for a plan and scoring it aren't.

**Checked on every save,** which is refused if a check fails: a request that a driver sends leaves the
timetable and the late reports alone. That isn't proved. The proved rules about requests and takeovers
are checked again too, and no route can fail the checks on takeovers (src/state.stet, src/audit.stet).

**Only tested:**
- That ordinary booking gives each rested driver the next bus that needs one, and that any booking
  leaves them time to walk to it. The proofs would allow booking no breaks at all.
- That a small night gets a best plan, how good a larger night's is, how long that takes, and that it's
  the same each time.
- That planning books the standing bookings again whenever the rules allow, and keeps them when a
  timetable is replaced or nothing has changed.
- Which changes of spares are accepted.
- Which chain a takeover is in and in what order, what became of each request, and the figures in
  `over_limit` and in the overview's `past_shift`.
- The count and the takeover that an `undoes_takeovers` message gives.
- That each route passes its input to the steps above, that a valid timetable or request is accepted
  and stored as it was sent, and that requests are kept when a timetable is replaced.
- Reading and writing clock times, signing in, and who may remove a supervisor.
- Which minute of the night it is now. The proofs use the program's own answer.
- That a night can be deleted before its first takeover, and once it's over.
- That the checks on saving refuse a bad night, and that they, planning and the replies don't crash.
- That saved changes survive races and crashes.

Random nights, ordinary and planned, are compared with a minute-by-minute model, small ones with every
plan that the rules allow, and random reports and changes of spares with models of their own. Random
nights are also sent each kind of change that changes nothing. The largest night and lifelike ones are
run through the built server.
