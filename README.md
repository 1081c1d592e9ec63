# Night Bus Meal Reliefs

This HTTP service books night bus drivers' meal breaks. A bus keeps moving while its driver eats, so
another driver, the *relief*, takes the wheel at a stop that has a rest room. That's a *takeover*. A
*spare* driver makes the first one. The driver who was relieved eats and then takes over a later bus,
and so on in a *chain*.

The supervisor loads each night's timetable and reports late buses, and drivers ask for break times.
Every change rebooks the takeovers that are still to come. Each driver has a personal card, and anyone
who would pass the driving limit or the end of their shift is named to the supervisor.

## Running a night

Build the server, and start it with its first supervisor. It listens on `HOST` and `PORT`
(127.0.0.1:8080), and saves to the folder `DATA` (data/).

```sh
stet build
SUPERVISOR_NAME=sue SUPERVISOR_PASSWORD='a long password' tmp/main
```

Then run this in another shell. The date has to be in the future, since nothing is booked in the past.

```sh
api=http://127.0.0.1:8080
night=$api/nights/2099-03-01
log_in() { curl -s $api/login -d "name=$1" -d "password=$2" | sed 's/.*"token":"\([^"]*\)".*/\1/'; }
sue="Authorization: Bearer $(log_in sue 'a long password')"

# The supervisor loads the night, and gives Ann an account.
curl -s -X PUT $night -H "$sue" --json '{
  "utc_offset_minutes": 0, "driving_limit_minutes": 240, "break_minutes": 30,
  "relief_stops": [{"stop": "Market", "walk_minutes": 5}],
  "spares": [{"driver": "sam", "stop": "Market", "from": "23:30"}],
  "buses": [
    {"bus": "N1", "driver": "ann", "calls": [
      {"stop": "Depot", "at": "22:30"}, {"stop": "Market", "at": "00:00"},
      {"stop": "Depot", "at": "02:30"}]},
    {"bus": "N2", "driver": "bo", "calls": [
      {"stop": "Depot", "at": "22:30"}, {"stop": "Market", "at": "00:40"},
      {"stop": "Depot", "at": "03:00"}]}]}'
curl -s $api/drivers -H "$sue" --json '{"name": "ann", "password": "tea at midnight"}'

# Ann asks for a break, and gets her card.
ann="Authorization: Bearer $(log_in ann 'tea at midnight')"
curl -s -X PUT $night/drivers/ann/breaks -H "$ann" --json '{"times": ["23:45"]}'

# The supervisor reports that N1 will be 10 minutes late, and gets the overview.
curl -s $night/late-reports -H "$sue" \
  --json '{"bus": "N1", "stop": "Market", "due": "00:00", "minutes_late": 10}'

# She calls in Tia as a second spare, who relieves Bo at 00:40.
curl -s -X PUT $night/spares/tia -H "$sue" \
  --json '{"stop": "Market", "from": "00:30", "shift_ends": "04:00"}'
```

A *call* is a bus's arrival at a stop, and a bus is in service from its first call to its last. Times
from 12:00 to 23:59 are on the night's date, and the rest are the next morning. `utc_offset_minutes`
ties them to the server's clock, which decides what's already past. A break counts if it leaves
`break_minutes` in the rest room, which is `walk_minutes` from the stop each way.

### The card

Ann's card says that Sam takes N1 at 00:00, and that she eats and then takes N2 from Bo.

```json
{"driver": "ann",
 "entries": [
  {"type": "drive", "bus": "N1", "from": "22:30", "from_stop": "Depot",
   "until": "00:00", "to_stop": "Market", "relieved_by": "sam"},
  {"type": "meal_break", "stop": "Market", "from": "00:00", "until": "00:40",
   "walk_minutes": 5, "rest_minutes": 30, "counts": true},
  {"type": "drive", "bus": "N2", "from": "00:40", "from_stop": "Market", "relieves": "bo",
   "until": "03:00", "to_stop": "Depot"}],
 "requests": [{"driver": "ann", "asked_for": "23:45", "status": "booked", "break_at": "00:00"}],
 "over_limit": [], "past_shift": []}
```

A `stand_by` entry would tell her to wait at a stop as its spare. A request is `booked`, or `unbooked`
if nobody relieves the driver before their bus leaves service, or `not_driving` if they're off the
buses at that time anyway. A card also has its driver's own warnings, and any `shift_ends`.

### The overview

After the late report, Ann can't finish her break in time for N2, so nobody relieves Bo.

```json
{"over_limit": [
  {"driver": "bo", "from": "22:30", "until": "03:00", "driving_minutes": 270, "minutes_over": 30}],
 "past_shift": [], "unbooked": [],
 "chains": [{"stop": "Market", "spare": "sam", "takeovers": [
  {"at": "00:10", "bus": "N1", "driver": "sam", "relieves": "ann"}]}],
 "buses": [
  {"bus": "N1", "minutes_late": 10, "drivers": [
   {"driver": "ann", "from": "22:30", "until": "00:10"},
   {"driver": "sam", "from": "00:10", "until": "02:40"}]},
  {"bus": "N2", "minutes_late": 0, "drivers": [{"driver": "bo", "from": "22:30", "until": "03:00"}]}]}
```

The first three lists need the supervisor's attention. `over_limit` has each stretch of driving that's
longer than the limit, `past_shift` has anyone who would last leave the wheel after their shift end,
and `unbooked` has the requests that can't be met. `chains` and `buses` show who drives what.

A refusal has an `error` code, a `message`, and the `field` if one is at fault.

## Routes

| Route | Who may call it | What it does |
|-|-|-|
| `PUT /nights/:date` | supervisor | Loads a timetable, or replaces one before its first bus is due |
| `GET /nights/:date` | supervisor | Returns the overview, as a load, a report or a change of spares does |
| `GET /nights` | supervisor | Lists 100 dates, newest first. Pass a page's `next` as `?from=` |
| `DELETE /nights/:date` | supervisor | Deletes a night, except between its first takeover and the end of its last bus |
| `POST /nights/:date/late-reports` | supervisor | Reports a late bus |
| `PUT /nights/:date/spares/:driver` | supervisor | Calls in a spare, or replaces their `stop`, `from` and `shift_ends` |
| `DELETE /nights/:date/spares/:driver` | supervisor | Takes a spare off the night, with their requests and shift end |
| `PUT /nights/:date/drivers/:driver/breaks` | that driver, supervisor | Replaces the `times` asked for, and returns the card |
| `GET /nights/:date/drivers/:driver/card` | that driver, supervisor | Returns the card |
| `POST /drivers`, `DELETE /drivers/:name` | supervisor | Adds or removes an account. For a forgotten password, do both |
| `POST /login`, `POST /logout` | everyone | Starts or ends a session |
| `POST /password` | everyone | Takes `old_password` and `new_password`, and returns a new token |
| `GET /healthz` | anyone | Says that the server is up |

## How takeovers are chosen

By default a night gets *ordinary booking*, which takes each bus as it comes to a relief stop. It
relieves a driver who has asked for a break by then, or who would pass the limit before their next
chance, so long as someone there is rested.

A timetable may list shift ends, as in `"shift_ends": [{"driver": "ann", "at": "03:30"}]`. Nobody is
booked to take a bus at or after theirs, but a driver at the wheel drives on until they're relieved.

With `"plan_ahead": true` in the timetable, the remaining takeovers are chosen together as a *plan*,
which may relieve any driver, whether or not they asked. Plans are compared in this order, and each
line settles ties in those above it:

1. The fewest minutes over the limit, summed over all drivers.
2. The fewest minutes past shift ends, summed likewise.
3. The fewest `unbooked` requests.
4. The fewest requests whose `break_at` is more than 60 minutes after the time asked.
5. Once the night has begun, the fewest calls whose booking is added, dropped or given to another.
6. The fewest takeovers that aren't the `break_at` of a request by the driver relieved.
7. The fewest minutes, summed over requests, between the time asked and the nearest time, earlier or
   later, at which that driver is relieved. One who's never relieved adds nothing.

The takeovers that were booked before a change are its *standing bookings*, and they stay if they tie
for best. A write that changes nothing leaves them alone, unless ordinary booking has come to beat
them, since a plan is never worse than that.

With at most 3 spares and 8 relief-stop calls still to come, every plan is tried. A larger night gets
a limited search. On 100 random nights of each size, with one relief stop, it left nobody over the limit
or past their shift end on 98 with 12 buses and 3 spares, 74 with 13 and 3, and 99 with 40 and 9.
Ordinary booking managed that on none.

## Late reports

A report names a bus and one of its calls, and says how many minutes late it is by the timetable.

1. A report is a *sighting* if the time that it gives has come when it's sent. Otherwise it's a forecast.
2. The newest report wins, and makes the bus that late from its call on.
3. It stops at the first later call whose sighting is no earlier than the newly reported time. That
   call and those after it keep their times, and the calls in between are no later than it.
4. An earlier call that would now follow the reported one is put in the same minute as it.
5. After a sighting, if no earlier call still has one, the bus's first call is no more minutes late
   than that sighting, since nobody saw it leave.
6. A sighting is forgotten when another report names its call or moves it. So to correct one, report
   that call again.
7. A bus that has caught up goes on without a relief who can't walk to the stop by the new time.

A report gets 409 `undoes_takeovers` if it would drop a takeover whose time has come, on any bus, or
move one into the future. If the report is right, send it again with `"undo_takeovers": true`. **An
undone takeover can't be brought back,** even by correcting the report.

## Limits and workarounds

- **Nobody confirms a takeover.** It's taken as made once its time has come. If a relief doesn't turn
  up, the driver who carries on can pass the limit without being named.
- **A spare who has taken a bus can't be taken off,** or given another `stop`, or a `from` after that
  takeover. That gets 409 `undoes_takeovers`. To stop booking them, send their `stop` and `from` as
  they were, with a `shift_ends`, which may have passed. If they never turned up, report that call late
  enough to be still to come, with `undo_takeovers`. Then take them off, and report the right time.
- **A corrected report can cancel a takeover** that's too near to walk to. To have it booked again,
  hold the bus, and report it late enough for the walk.
- **Calls that nobody reported are guessed.** When a bus catches up, a relief may be booked too late,
  and reporting the relief stop itself mends that. Under rule 5, a driver who really did leave late may
  be named needlessly, and reporting the first call again mends that. A relief's driving counts from
  their takeover's forecast time until that call is reported again.
- **Once a night has begun,** its buses, their first drivers and those drivers' shift ends are fixed.
  Replacing its timetable before then also replaces its spares, and drops its late reports.
- **Ordinary booking doesn't look ahead.** It relieves nobody for a shift end, and one driver's request
  can put another over the limit. Planning ahead weighs both.
- **A large night may have a better plan** than the one that's found, especially with many relief
  stops. A later change may find it, and alter cards that it seems to have nothing to do with.
- **Writes take turns.** Planning a night of 40 buses takes up to a second, and the largest
  timetable takes 2 to 3 seconds.
- **A night keeps one UTC offset.** When the clocks change, give its times by the evening's clock.
- **Sizes are limited.** A timetable may have 2 MB, a night 500 spares, and a driver 24 requests a
  night. A driver's name is also their account's, and has only lower-case letters, digits, `-` and `_`.
- **Only a supervisor of higher rank can remove another.** Restart the server on the same data with a
  new `SUPERVISOR_NAME`, their password and a higher `SUPERVISOR_RANK`, which is from 1 to 1000, and 1
  if it's unset. The new supervisor can then send `DELETE /drivers/sue`.

### Data from an earlier version

Nights that were saved before planning, shift ends or sightings were added still open, and have none of
those. An earlier version won't start on data that uses a feature it lacks. An ordinary night keeps the
takeovers that an earlier version booked until its next write, even one that changes nothing, which
books it by today's rules.

## What's proved, and what's only tested

`stet prove` checks the proofs, and `stet test --scripts` runs the tests. The proofs are about the
night as it's booked. They believe each late report and the server's clock, start from an empty store,
trust the store's own code, and stop before a reply is written as JSON.

**These are proved of every night that any route saves** (src/state.stet):
- Each bus's calls are in order of time, and its drivers change only at relief stops.
- Nobody is on two buses at once. Each relief is at the stop, and is a bus's first driver or one of the
  night's spares, on that spare's latest terms.
- Nobody who's been relieved is booked to take another bus before a whole break, with both walks.
- No takeover that's still to come is at or after its relief's shift end.
- No takeover is added to the past. One that's been made goes only if a report shows that its bus
  hasn't come or its relief wasn't there. A spare who has taken a bus stays a spare, and no night is
  deleted between its first takeover and the end of its last bus.
- Only a supervisor changes the spares, the shift ends or someone else's requests.

**These are proved of each kind of change:**
- A late report moves its bus by rules 1 to 6, and moves no other bus. After a bus's only sighting is
  reported, it's out for at least as long as the timetable says.
- Only a report that says `undo_takeovers` can undo a takeover. Any other that would is refused and
  changes nothing, and rebooking refuses a report for no other reason.
- A change of spares gives that driver just the terms that were sent, or leaves nothing of theirs if
  they're taken off. It leaves the late reports and everyone else's terms and requests alone, and
  changes nothing if it's refused.
- Rebooking changes nothing but who takes over. The call that ordinary booking takes as a driver's next
  chance has one of that stop's spares on shift, or is the bus's last.
- A plan scores no worse than ordinary booking, and replaces the standing bookings that can be kept
  only if it scores better. This holds because the scores are compared on every call.

**These are proved of the cards and the overview:**
- Each bus has exactly one driver in each minute of its service, and the overview's `buses` show them.
  Its `chains` have each takeover once between them, and nothing else.
- A card shows just its driver's turns at the wheel, in order, with the breaks and stand-bys around
  them. A break counts exactly when there's time for both walks and the whole break.
- `over_limit` and `past_shift` name exactly the drivers who pass the limit or their shift end, and
  just their cards carry that warning.
- A driver who asks for someone else's card gets the same refusal whatever is stored. With the same
  takeovers booked, their own card doesn't depend on others' requests. This trusts each handler to pass
  the real caller, and says nothing of timing (src/privacy.stet).

Applying a report, ordinary booking, booking a chosen plan and dividing a bus among its drivers are
proved to finish without a crash, given enough memory and time, and a sum of minutes that fits in 64
bits (src/no_panics.stet). Most other proofs say nothing of a request that crashes or never ends.

**Every save is also checked,** and is refused if a driver's request has changed the timetable or the
late reports, which isn't proved. The rules about takeovers are checked again too (src/audit.stet).

**The rest is only tested,** much of it on random nights against plain models. That includes:
- whom ordinary booking relieves, and that a booking leaves time to walk to it, as in rule 7. The
  proofs would allow booking no breaks at all.
- that scores follow the order above, that a small night gets a best plan, and how good, quick and
  repeatable a larger night's is.
- that standing bookings are booked again whenever the rules allow, and are kept when a timetable is
  replaced or nothing has changed.
- what became of each request, which chain a takeover is in, the figures in `over_limit` and in the
  overview's `past_shift`, and what an `undoes_takeovers` message says.
- that valid timetables, requests, changes of spares and deletions are accepted, that each route passes
  on what it was sent, and that requests outlast a replaced timetable.
- clock times, which minute of the night it is, signing in, and who may remove a supervisor.
- that the checks on saving refuse a bad night, that they, planning and the replies don't crash, and
  that saved changes survive races and crashes.

NOTES.md has the finer rules, and AGENTS.md shows a programmer around the code.
