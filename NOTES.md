# Notes

## Open questions
None.

## Rules that must always hold
1. Every bus in service has exactly one driver, and nobody is on two buses at once.
2. Drivers change only at permitted stops, and only with someone who is at that stop.
3. A break counts only after the walk there and back is subtracted, and nobody is booked to take a
   bus before their break counts.
4. Any driver who would pass the driving limit is named to the supervisor.
5. Rebooking changes only the remaining takeovers. One that's been made stands, unless a late report
   says `undo_takeovers` and shows that it can't have been: its bus hasn't come yet, or its relief
   wasn't at the stop. So a night can't be deleted between its first takeover and the end of its last
   bus.
6. A driver sees only their own card, and asks only for their own breaks.
7. A bus makes its calls in the timetable's order, however it's reported late.
8. A supervisor is removed only by one of higher rank. Rank gives nothing else, and a start never
   changes one.
9. A refused report changes nothing. With `undo_takeovers`, every valid report about a call in the
   timetable is accepted.
10. A sighting's time changes only by a report about that call, or by one that can't be true along
    with it.

## Other rules
- Nobody confirms a takeover. It's taken as made once its time has come, so a relief who doesn't turn
  up goes unseen.
- The driving limit covers the minutes in charge of a bus between two breaks that count, layovers
  included. There's no limit on the whole night.
- There are no shifts. Whoever takes a bus keeps it until they're relieved or it leaves service.
- When reliefs are short, the next bus to arrive goes first, even if the driver of a later one is
  nearer the limit.
- Booking doesn't look ahead. It passes a rested spare if a later stop within the limit has one too,
  even if that one will be eating, or can't walk to the bus in time.
- A requested time means "not before". The break is booked at the first call from then on where
  someone is rested, and it answers every request that has come due.
- A request for a time when the driver is off the buses books nothing, and shows as `not_driving`.
  But if their first bus was due by then, and enters service late, the request waits for it.
- A driver who hasn't asked is still relieved at their last chance within the limit, or as soon as
  someone is rested after that. Booking doesn't search for an earlier slot, but a request can pick one.
- Of several rested drivers, the one who has been ready longest goes. Of buses that arrive in the
  same minute, the one listed first is served first.
- Nobody moves between stops except by driving, so a relief stop without a spare has no takeovers.
- No takeover is booked in the minute that a driver takes the wheel, or that a bus leaves service.
- The last driver in a chain stands by as the stop's spare. A driver whose bus leaves service is done.
- A takeover is past from the start of its minute. A new one is booked only if there's still time to
  walk to it from the rest room.
- `minutes_late` is against the timetable. Reports don't add up, and 0 means on time. Early running
  can't be reported.
- If a bus has caught up, its earlier calls move back to no later than the reported one. It goes on
  without a relief who can't reach the stop by the new time.
- A report may come after the event. With `undo_takeovers`, a takeover that it moves into the future
  is booked again, and so is one whose relief was still on another bus, or left it only in that
  minute. A break that a report shortens stays on record, but doesn't count, so the driver's request
  is open again.
- Replacing a timetable keeps its drivers' requests, and drops late reports.
- A finished night isn't frozen, so its requests can still be changed.
- A night keeps one UTC offset, so when the clocks change, its times stay on the evening's clock.
- A timetable may name drivers who have no account, and removing an account leaves the nights alone.
- A supervisor's name needn't be one that a driver could have. They're removed by that name, in upper
  or lower case.
- An empty `SUPERVISOR_RANK` stops the start, like any other bad value.
