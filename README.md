# Night Bus Meal Reliefs

An HTTP service that books night bus drivers' meal breaks as chains of takeovers. A spare takes the
wheel at a relief stop, the driver eats and then takes the next bus whose driver needs a break, and
so on. Late reports rebook what's left, each driver has a personal card, and anyone who would pass
the driving limit is named to the supervisor.

## Running it

    stet build
    SUPERVISOR_NAME=sue SUPERVISOR_PASSWORD='a long password' tmp/main

It listens on `HOST` and `PORT` (127.0.0.1:8080), and saves to the folder `DATA` (data/).

## A first night

```sh
api=http://127.0.0.1:8080
night=$api/nights/2030-03-01
log_in() { curl -s $api/login -d "name=$1" -d "password=$2" | sed 's/.*"token":"\([^"]*\)".*/\1/'; }
sue="Authorization: Bearer $(log_in sue 'a long password')"

# The supervisor loads the night, and gives Ann an account.
curl -s -X PUT $night -H "$sue" --json '{
  "utc_offset_minutes": 0, "driving_limit_minutes": 240, "break_minutes": 30,
  "relief_stops": [{"stop": "Market", "walk_minutes": 5}],
  "spares": [{"driver": "sam", "stop": "Market", "from": "23:30"}],
  "buses": [
    {"bus": "N1", "driver": "ann", "calls": [
      {"stop": "Depot", "at": "22:30"}, {"stop": "Market", "at": "00:00"},
      {"stop": "Depot", "at": "02:30"}]},
    {"bus": "N2", "driver": "bo", "calls": [
      {"stop": "Depot", "at": "22:30"}, {"stop": "Market", "at": "00:40"},
      {"stop": "Depot", "at": "03:00"}]}]}'
curl -s $api/drivers -H "$sue" --json '{"name": "ann", "password": "tea at midnight"}'

# Ann asks for a break, and gets her card. Sam takes N1 at 00:00, and she takes N2 at 00:40.
ann="Authorization: Bearer $(log_in ann 'tea at midnight')"
curl -s -X PUT $night/drivers/ann/breaks -H "$ann" --json '{"times": ["23:45"]}'

# N1 runs late, so Ann won't have eaten in time for N2. The reply names Bo in "over_limit".
curl -s $night/late-reports -H "$sue" \
  --json '{"bus": "N1", "stop": "Market", "due": "00:00", "minutes_late": 10}'
```

## Routes

| Route | Who | What it does |
|-|-|-|
| `PUT /nights/:date` | supervisor | Loads a timetable, or replaces one before its first bus is due. Returns the overview |
| `GET /nights/:date` | supervisor | The overview: drivers `over_limit`, `unbooked` requests, the `chains`, and who has the `buses` |
| `POST /nights/:date/late-reports` | supervisor | Makes a bus `minutes_late` from the call that's `due` at `stop` onward. Returns the overview |
| `GET /nights` | supervisor | Lists the dates, newest first. Pass a page's `next` as `?from=` |
| `DELETE /nights/:date` | supervisor | Deletes a night |
| `PUT /nights/:date/drivers/:driver/breaks` | that driver, supervisor | Replaces the `times` asked for, and returns the card |
| `GET /nights/:date/drivers/:driver/card` | that driver, supervisor | The card: each `drive`, `meal_break` and `stand_by`, what became of each request, and any time `over_limit` |
| `POST /drivers`, `DELETE /drivers/:driver` | supervisor | Adds or removes an account. For a forgotten password, do both |
| `POST /login`, `POST /logout` | everyone | Starts or ends a session |
| `POST /password` | everyone | Takes `old_password` and `new_password`, and returns a new token |
| `GET /healthz` | anyone | Says that the server is up |

- Times are `HH:MM`. 12:00 to 23:59 is on the night's date, and 00:00 to 11:59 is the next morning.
  `utc_offset_minutes` ties them to the server's clock, which decides what's already past.
- A bus is in service from its first call to its last. `walk_minutes` is one way, and
  `break_minutes` is the least time in the rest room that counts.
- A driver's name is also their account's: lower-case letters, digits, `-` and `_`.
- A timetable may have 2 MB and 500 spares, and a driver may ask for 24 times a night.
- An error has an `error` code, a `message`, and the `field` if one is at fault.

NOTES.md has the finer rules and the open questions.

## What's proved, checked and tested

**Proved,** for every call that returns:
- A bus's stints give it exactly one driver in each minute of its service.
- Rebooking changes who takes over only at relief stops, and never adds a takeover to the past.
- A break counts exactly when there's time for both walks and the whole break.
- The overview names every driver whose driving between breaks that count adds up to more than the
  limit, and leaves out none of their stints. That those are added up in order of time is only tested.

**Checked on every save,** which is refused if a check fails: takeovers are only at relief stops,
nobody is on two buses, each relief is at the stop and will have had a full break, past takeovers
stand unless a bus's times changed, and a driver changes only their own requests.

**Only tested:** that booking always passes those checks, that it gives each rested driver the next
bus that needs one, how late reports move the times, what cards and chains show, who may read what,
and that saved changes survive races and crashes. Random nights are compared with a minute-by-minute
model, and the largest night is run through the built server.
