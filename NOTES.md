# Notes

## Open questions
- **Should takeovers be confirmed?** Nobody confirms one today. It's taken as made once its time has
  come, unless a late report shows that it can't have been. A relief who doesn't turn up goes unseen.
- **When does a shift end?** The brief gives no shifts. Whoever takes a bus keeps it until they're
  relieved or it leaves service, which may be later than their first bus does.
- **What does the driving limit cover?** It's taken to be the minutes in charge of a bus between two
  breaks that count, layovers included. There's no limit on the whole night.
- **Who goes first when reliefs are short?** The next bus to arrive, as the brief says, even if the
  driver of a later one is nearer the limit. That driver is then named to the supervisor.

## Rules that must always hold
1. Every bus in service has exactly one driver, and nobody is on two buses at once.
2. Drivers change only at permitted stops, and only with someone who is at that stop.
3. A break counts only after the walk there and back is subtracted, and nobody is booked to take a
   bus before their break counts.
4. Any driver who would pass the driving limit is named to the supervisor.
5. Rebooking changes only the remaining takeovers. One that's been made stands, unless a late report
   shows that it can't have been.
6. A driver sees only their own card, and asks only for their own breaks.
