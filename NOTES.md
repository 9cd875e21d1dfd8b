# Notes

## Open questions
- **Should `DONE lane` say which job it means?** It ends whichever holds the lane when it arrives.
  So if two attendants both take over a flat handheld's job, or a DONE is delayed, it may end a newer
  job whose attendant is still at work, and rule 6 then fails. The alternative is to name the holder
  and its number.
- **Is rule 8 about each move, as rule 3 is?** We take it to be. So a short car may pass over a held
  lane for a free one that was the only good lane for a longer car that's moved after it. That car
  then traps someone, as it wouldn't have with no lane held. The alternative is to answer `busy`.

## Rules that must always hold
1. Every car is in exactly one place, from when it's parked until it's fetched.
2. No lane holds more than its length.
3. A car is never placed in front of an earlier departure when a lane without that problem has room.
4. A retransmission never moves a car twice, however late it comes, and even after a restart.
5. Once the jobs in its way have ended, any parked car can be fetched, however full the lot is, and
   only the cars in its way move.
6. Attendants who follow their replies find each car where they were told, in whatever order they
   work, and even after a power cut.
7. No lane is ever in two open jobs.
8. A held lane is never a reason to put a car in front of an earlier departure.

## Other rules
- Two cars with the same return time don't trap each other.
- A return time may be in the past. An overdue car is an early departure until it's updated.
- An arrival never moves other cars, so it's refused if no single lane has room for it.
- Of equally good lanes, the one whose name sorts first is taken.
- Any handheld may fetch or update any car.
- A handheld's numbers go with its name, so they carry on if it gets a new token.
- A handheld that's taken out of HANDHELDS keeps its holds, until someone sends `DONE lane`.
- A lane that's removed and added again is free. The rest of its job's lanes stay held.

The owner has decided these:
- The aisle holds one lane's cars, for the length of a job.
- An UPDATE doesn't dig. It moves only cars that would have to move anyway, and only to places where
  they trap nobody. Anything else waits for the fetch.
- Rule 3 is about each move, and not the whole job.
- Lengths include clearance, so the server adds none.
- Rule 5 is about a full lot, and not a full disk.
- A handheld doesn't give up on a command, and isn't renamed.
- The million-car lot's time and memory are acceptable.
