# Notes

## Open questions
- **Should a repeat leave a plan alone even when ordinary booking has become better?** A large night's
  plan isn't always the best, so as time passes, ordinary booking of what's left may come to beat it.
  Rules 12 and 19 then clash, and rule 12 wins: the repeat gets ordinary booking. Once the night has
  begun, that takes a gain in the first four lines of README.md's order, such as a smaller overrun.

## Rules that must always hold
Each holds whether or not the night is planned ahead.

1. Every bus in service has exactly one driver, and nobody is on two buses at once.
2. Drivers change only at permitted stops, and only with someone who is at that stop.
3. A break counts only after the walk there and back is subtracted, and nobody is booked to take a
   bus before their break counts.
4. Any driver who would pass the driving limit is named to the supervisor.
5. Rebooking changes only the remaining takeovers. One that's been made stands, unless a late report
   says `undo_takeovers` and shows that it can't have been: its bus hasn't come yet, or its relief
   wasn't at the stop. So a night can't be deleted between its first takeover and the end of its last
   bus, and a spare who has taken a bus stays a spare, on terms that allow that takeover.
6. A driver sees only their own card, and asks only for their own breaks.
7. A bus makes its calls in the timetable's order, however it's reported late.
8. A supervisor is removed only by one of higher rank. Rank gives nothing else, and a start never
   changes one.
9. A refused report changes nothing. With `undo_takeovers`, every valid report about a call in the
   timetable is accepted.
10. A sighting's time changes only by a report about that call, or by one that can't be true along
    with it.
11. No takeover still to come is at or after its relief's shift end, and everyone who would drive
    past theirs is named.
12. By README.md's order, a plan is never worse than ordinary booking would be at that moment, nor
    than the standing bookings if they can all still be kept.
13. A plan doesn't vary from run to run, or with how busy the machine is.
14. Nobody who's been taken off is booked to take a bus, and every takeover still to come fits its
    relief's latest terms.
15. Changing one spare leaves the late reports, and everyone else's requests and shift ends, as they
    were.
16. Only a supervisor changes the spares, and a refused change changes nothing.
17. A report that gives a bus its earliest sighting leaves its first call no more minutes late than
    that.
18. Ordinary booking never passes a rested relief for the sake of a later call at which none of that
    stop's spares is on shift.
19. A load, request, report or spare's terms that change nothing leave the plan as it is, except where
    that would break rule 12, or rule 18 on a night that an earlier version booked.

## Other rules
- Nobody confirms a takeover. It's taken as made once its time has come, so a relief who doesn't turn
  up goes unseen.
- The driving limit covers the minutes in charge of a bus between two breaks that count, layovers
  included. There's no limit on the whole night.
- Whoever takes a bus keeps it until they're relieved or it leaves service, even after their shift end.
- A driver is due to start at their bus's first call by the timetable, or at a spare's `from`.
- A meal break is on the card in full, even if the driver's shift ends during it.
- A break answers every request that has come due since the driver's last one.
- A request for a time when the driver is off the buses shows as `not_driving`. But if their first
  bus was due by then, and enters service late, the request waits for it.
- Nobody moves between stops except by driving, so a relief stop without a spare has no takeovers.
- No takeover is booked in the minute that a driver takes the wheel, or that a bus leaves service.
- The last driver in a chain stands by as the stop's spare, until any shift end. A driver whose bus
  leaves service is done.
- A takeover is past from the start of its minute. A new one is booked only if there's still time to
  walk to it from the rest room.
- `minutes_late` is against the timetable. Reports don't add up, and 0 means on time. Early running
  can't be reported.
- If a bus has caught up, its earlier calls move back to no later than the reported one. It goes on
  without a relief who can't reach the stop by the new time.
- A report may come after the event. With `undo_takeovers`, a takeover that it moves into the future
  is booked again, and so is one whose relief was still on another bus, or left it only in that
  minute. A break that a report shortens stays on record, but doesn't count, so the driver's request
  is open again.
- Replacing a timetable keeps its drivers' requests, and drops late reports. So loading the same one
  again is a change if a bus was forecast late, or the spares have been changed since.
- A report that moves no call counts as changing nothing for rule 19, though its sighting is recorded.
- A spare's `stop` is where they take their first bus. After that they go on from wherever they're
  relieved, like anyone else.
- A spare's `"shift_ends": null` means that they have none.
- A finished night isn't frozen, so its requests and spares can still be changed.
- A timetable may name drivers who have no account, and removing an account leaves the nights alone.
- A supervisor's name needn't be one that a driver could have. They're removed by that name, in upper
  or lower case.
- An empty `SUPERVISOR_RANK` stops the start, like any other bad value.

### Ordinary booking
- When reliefs are short, the next bus to arrive goes first, even if the driver of a later one is
  nearer the limit.
- It doesn't look ahead. It passes a rested relief if one of a stop's spares is on shift for a later
  call there within the limit: at or after their `from`, and before any shift end. That's so even if
  that spare will be driving or eating, or can't walk to the bus in time. A later call with no spare on
  shift doesn't count, even if a driver who's been relieved will be waiting there.
- A requested time means "not before". The break is booked at the first call from then on where
  someone is rested. A request for a time off the buses books nothing.
- A driver who hasn't asked is still relieved at their last chance within the limit, or as soon as
  someone is rested after that. Booking doesn't search for an earlier slot, but a request can pick one.
- A night that an earlier version booked keeps its takeovers until the next load, request, report or
  change of spares, even one that changes nothing. That books it by today's rules.
- Of several rested drivers whose shifts haven't ended, the one who has been ready longest goes. Of
  buses that arrive in the same minute, the one listed first is served first.

### Planning ahead
- A night has begun once its first bus is due by the timetable, even if that bus is late.
- When a timetable is replaced by one with `plan_ahead`, a booking counts as standing if the same bus
  is due at the same stop at the same time. If that call has moved, there must be time to walk to it.
- The bookings of a spare who is changed or taken off count as standing. So giving one to another
  driver is one change, just as dropping it is.
