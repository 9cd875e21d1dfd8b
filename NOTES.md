# Notes

## Open questions
- **May the holder's name in `DONE lane holder` have spaces?** HANDHELDS allows them, and `busy`
  gives the name as it is. So we take several words as a name if a handheld of that name has ever
  sent a command. Any other extra words still get `bad_command`. The alternative is to refuse such
  names at the start, which would stop a lot that already has one.

## Rules that must always hold
1. Every car is in exactly one place, from when it's parked until it's fetched.
2. No lane holds more than its length.
3. A car is never placed in front of an earlier departure when a lane without that problem has room.
4. A retransmission never moves a car twice, however late it comes, and even after a restart.
5. Once the jobs in its way have ended, any parked car can be fetched, however full the lot is, and
   only the cars in its way move.
6. Attendants who follow their replies find each car where they were told, in whatever order they
   work, and even after a power cut.
7. No lane is ever in two open jobs.
8. A held lane is never a reason to put a car in front of an earlier departure.
9. A CLEAR never traps a car that wasn't trapped, and each of its jobs frees a due car. So clearing
   comes to an end, however full the lot is.
10. CLEAR gets a bare `OK` only when no due car is trapped.

Rules 1 to 8 hold for CLEAR's moves too.

## Other rules
- Two cars with the same return time don't trap each other.
- A return time may be in the past. An overdue car is an early departure until it's updated.
- An arrival never moves other cars, so it's refused if no single lane has room for it.
- Of equally good lanes, the one whose name sorts first is taken.
- Of moved cars with the same return time, the one that was deeper is parked first.
- Any handheld may fetch, update or clear any car.
- A holder's name has to be in the case that `busy` gave, unlike a plate or a lane's name.
- A handheld's numbers go with its name, so they carry on if it gets a new token.
- A handheld that's taken out of HANDHELDS keeps its holds, until someone sends `DONE lane`.
- A lane that's removed and added again is free. The rest of its job's lanes stay held.

The owner has decided these:
- The aisle holds one lane's cars, for the length of a job.
- An UPDATE doesn't dig. It moves only cars that would have to move anyway, and only to places where
  they trap nobody. Anything else waits for a CLEAR or the fetch.
- Rules 3 and 8 are about each move, and not the whole job.
- `DONE lane` may name the holder, but not its job. So it can still end that handheld's newer job,
  and without a name it can end anyone's. Rule 6 doesn't cover a job that's ended too soon.
- Lengths include clearance, so the server adds none.
- Rule 5 is about a full lot, and not a full disk.
- A handheld doesn't give up on a command, and isn't renamed.
- The million-car lot's time and memory are acceptable.
