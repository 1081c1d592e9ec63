# Notes

## Rules that must always hold

1. Every bus in service has exactly one driver, and nobody is on two buses at once.
2. Drivers change only at relief stops, and only with someone who is at that stop.
3. A break counts only after the walk there and back is subtracted, and nobody is booked to take a
   bus before their break counts.
4. Anyone who would pass the driving limit, or drive past their shift end, is named to the supervisor.
5. Every takeover still to come fits its relief's latest terms. Nobody is booked once they've been
   taken off, or to take a bus at or after their shift end.
6. A takeover that's been made stands, unless a late report says `undo_takeovers` and shows that it
   can't have been: its bus hasn't come yet, or its relief wasn't at the stop. No rebooking or change
   of spares undoes one, and its night can't be deleted until the last bus is in.
7. A refused report or change of spares changes nothing. With `undo_takeovers`, no valid report about
   a call in the timetable is refused.
8. A bus makes its calls in the timetable's order, however it's reported late.
9. A sighting's time changes only by a report about that call, or by one that can't be true along with
   it. A report that gives a bus its earliest sighting leaves its first call no more minutes late than
   that.
10. Ordinary booking never passes a rested relief for the sake of a later call at which none of that
    stop's spares is on shift.
11. By README.md's order, a plan is never worse than ordinary booking would be at that moment, nor than
    the standing bookings if they can all still be kept. It doesn't vary from run to run, or with how
    busy the machine is.
12. A write that changes nothing starts no search. It leaves the bookings as they are, unless that would
    break rule 11, or rule 10 on a night that an earlier version booked.
13. A driver sees only their own card, and asks only for their own breaks.
14. Only a supervisor changes the spares. Changing one leaves the late reports, and everyone else's
    requests and shift ends, alone.
15. A supervisor is removed only by one of higher rank. Rank gives nothing else, and a start never
    changes one.

## Other rules

### Driving and breaks
- The driving limit covers the minutes in charge of a bus between two breaks that count, layovers
  included. There's no limit on the whole night.
- A driver is due to start at their bus's first call by the timetable, or at a spare's `from`.
- Nobody moves between stops except by driving. A spare takes their first bus at their `stop`, and goes
  on from wherever they're relieved, so a relief stop without a spare has no takeovers.
- A takeover is past from the start of its minute. A new one is booked only if there's still time to
  walk to it from the rest room.
- No takeover is booked in the minute that a driver takes the wheel, or that a bus leaves service.
- The last driver in a chain stands by as the stop's spare, until any shift end. A driver whose bus
  leaves service is done.
- A meal break is on the card in full, even if the driver's shift ends during it. A last stand-by that
  would begin at or after their shift end is left out.
- A break answers every request that has come due since the driver's last one.
- A request for a time when the driver is off the buses is `not_driving`, and ordinary booking books
  nothing for it. But if their first bus was due by then, and enters service late, the request waits.

### Ordinary booking
- If nobody is rested at the call where a driver would be relieved, they're relieved at the next where
  someone is. Booking doesn't search for an earlier slot, but a request can pick one.
- A later call is a chance if one of that stop's spares is on shift for it: at or after their `from`,
  and before any shift end. That's so even if the spare will be driving or eating, or can't walk to the
  bus in time. No other call is, even if a driver who's been relieved will be waiting there.
- When reliefs are short, the next bus to arrive goes first, even if the driver of a later one is
  nearer the limit. Of buses that arrive in the same minute, the one listed first is served first.
- Of several rested drivers whose shifts haven't ended, the one who has been ready longest goes.

### Planning ahead
- A night has begun once its first bus is due by the timetable, even if that bus is late.
- When a timetable is replaced by one with `plan_ahead`, a booking counts as standing if the same bus
  is due at the same stop at the same time. If that call has moved, there must be time to walk to it.
- The bookings of a spare who is changed or taken off count as standing. So giving one to another
  driver is one change, just as dropping it is.

### Late reports
- Reports don't add up, and 0 minutes means on time. Early running can't be reported.
- An earliest sighting only ever moves the first call earlier, and doesn't make that call a sighting.
- A report may move a takeover that's been made to another minute that has come, without
  `undo_takeovers`.
- The refusal of a report says how many takeovers would go. It gives the earliest, or in a tie the one
  whose bus is listed first.
- With `undo_takeovers`, a takeover that a report moves into the future is booked again, and so is one
  whose relief was still on another bus, or left it only in that minute.
- A break that a report shortens stays on record, but doesn't count, so the driver's request is open
  again.
- A report that moves no call counts as changing nothing, though its sighting is recorded.

### Spares and shift ends
- A shift end gets 400 if its driver isn't working that night, is listed twice, or would end no later
  than they're due to start.
- A change of spares gets 400 for whatever a timetable would refuse, including a 501st spare.
- A new spare is listed last, and one who is changed keeps their place and their requests. If
  `shift_ends` is left out or null, they have none. Their `from` may have passed.
- Once a spare is taken off, their card is 404, but they keep their account. Taking off anyone who
  isn't a spare gets 404.

### Nights and accounts
- Replacing a timetable keeps the requests of the drivers who are still on it. Loading the same one
  again is a change if a bus was forecast late, or the spares have been changed since.
- A finished night isn't frozen, so its requests and spares can still be changed.
- A timetable may name drivers who have no account. Removing an account ends its sessions, and leaves
  the nights alone.
- A supervisor's name needn't be one that a driver could have. They're removed by that name, in upper
  or lower case. A start adds each name only once, so the old settings don't bring them back.
- An empty `SUPERVISOR_RANK` stops the start, like any other bad value.
