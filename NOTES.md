# Notes

## Open questions
- **Should takeovers be confirmed?** Nobody confirms one today. It's taken as made once its time has
  come, unless a late report shows that it can't have been. A relief who doesn't turn up goes unseen.
- **When does a shift end?** The brief gives no shifts. Whoever takes a bus keeps it until they're
  relieved or it leaves service, which may be later than their first bus does.
- **What does the driving limit cover?** It's taken to be the minutes in charge of a bus between two
  breaks that count, layovers included. There's no limit on the whole night.
- **Who goes first when reliefs are short?** The next bus to arrive, as the brief says, even if the
  driver of a later one is nearer the limit. That driver is then named to the supervisor.
- **Should booking look ahead?** It passes a rested spare if a later stop within the limit has one
  too, even if that one will be eating or, after a late report, can't walk to the bus in time. The
  driver is then named. The alternative is to search for an earlier break.
- **How is a night corrected once it's under way?** After the first takeover, a wrong timetable or a
  sick spare can't be put right. Nor can a mistyped late report be undone: a past takeover that it
  dropped doesn't come back. Both would need a way to say who is really on each bus.
- **When does a bus that catches up make its earlier calls?** Any that would follow the reported call
  are put in the same minute as it, and a relief may be booked for that minute, though the bus must
  come sooner. A report about the relief stop itself mends that. The alternative is to guess a time.
- **Can reports arrive out of order?** One about an earlier call replaces one about a later call,
  which can take a driver off `over_limit`. The alternative is to keep each call's own report.
- **Should a finished night be frozen?** A driver can still change its requests, and so its `unbooked`.
- **How is a supervisor removed?** Starting with a new `SUPERVISOR_NAME` adds another, but neither
  can remove the other. That would need a higher role.

## Rules that must always hold
1. Every bus in service has exactly one driver, and nobody is on two buses at once.
2. Drivers change only at permitted stops, and only with someone who is at that stop.
3. A break counts only after the walk there and back is subtracted, and nobody is booked to take a
   bus before their break counts.
4. Any driver who would pass the driving limit is named to the supervisor.
5. Rebooking changes only the remaining takeovers. One that's been made stands, unless a late report
   shows that it can't have been: its bus hasn't come yet, or its relief wasn't at the stop. So a
   night can't be deleted between its first takeover and the end of its last bus.
6. A driver sees only their own card, and asks only for their own breaks.
7. A bus makes its calls in the timetable's order, however it's reported late.

## Other rules
- A requested time means "not before". The break is booked at the first call from then on where
  someone is rested, and it answers every request that has come due.
- A request for a time when the driver is off the buses books nothing, and shows as `not_driving`.
  But if their first bus was due by then, and enters service late, the request waits for it.
- A driver who hasn't asked is still relieved at their last chance within the limit, or as soon as
  someone is rested after that. Booking doesn't search for an earlier slot, but a request can pick one.
- Of several rested drivers, the one who has been ready longest goes. Of buses that arrive in the
  same minute, the one listed first is served first.
- Nobody moves between stops except by driving, so a relief stop without a spare has no takeovers.
- No takeover is booked in the minute that a driver takes the wheel, or that a bus leaves service.
- The last driver in a chain stands by as the stop's spare. A driver whose bus leaves service is done.
- A takeover is past from the start of its minute. A new one is booked only if there's still time to
  walk to it from the rest room.
- `minutes_late` is against the timetable. The latest report replaces earlier ones from its call on,
  and 0 means on time. Early running can't be reported.
- If a bus has caught up, its earlier calls move back to no later than the reported one. It goes on
  without a relief who can't reach the stop by the new time.
- A report may come after the event. A takeover that it moves into the future is booked again, and so
  is one whose relief was still on another bus, or left it only in that minute. A break that it
  shortens stays on record, but doesn't count, so the driver's request is open again.
- Replacing a timetable keeps its drivers' requests, and drops late reports.
- A night keeps one UTC offset, so when the clocks change, its times stay on the evening's clock.
- A timetable may name drivers who have no account, and removing an account leaves the nights alone.
