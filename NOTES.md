# Notes

## Open questions
None.

## Rules that must always hold
1. Every car is in exactly one place, from when it's parked until it's fetched.
2. No lane holds more than its length.
3. A car is never placed in front of an earlier departure when a lane without that problem has room.
   A closed lane counts as having none.
4. A retransmission never moves a car twice, however late it comes, and even after a restart.
5. Once the jobs in its way have ended, any parked car can be fetched, however full the lot is, and
   only the cars in its way move.
6. Attendants who follow their replies find each car where they were told, in whatever order they
   work, and even after a power cut.
7. No lane is ever in two open jobs.
8. A held lane is never a reason to put a car in front of an earlier departure.
9. A CLEAR never traps a car that wasn't trapped, and each of its jobs frees a due car. So clearing
   comes to an end, however full the lot is.
10. CLEAR gets a bare `OK` only when no due car is trapped.
11. No PARK is given a closed lane. No moved car is either, except that it goes back into its own
    in the two cases that the owner has decided, below.
12. Closing or opening a lane moves no car, and changes no other handheld's job.
13. A restart never frees a held lane, whatever the lanes file says.
14. Once a handheld's command is refused with anything but `retry` or `denied`, no repeat carries it
    out, even after a restart.
15. `DONE lane holder` never ends anyone's job but the sender's and that of the handheld with exactly
    that name.

Rules 1 to 8 hold for CLEAR's moves too.

## Other rules
- Two cars with the same return time don't trap each other.
- A return time may be in the past. An overdue car is an early departure until it's updated.
- An arrival never moves other cars, so it's refused if no single lane has room for it.
- Of equally good lanes, the one whose name sorts first is taken.
- Of moved cars with the same return time, the one that was deeper is parked first.
- On a full disk, a command that would be refused anyway, as with `no_room`, may get `disk_full`
  instead. A lack of memory or a limit on a file's size gets `retry`.
- Any handheld may fetch, update or clear any car, and close or open any lane.
- The spaces inside a holder's name are part of the command, so other spacing under the same number
  is `number_reused`. LAST shows them, but gives a line end as a space and a byte that isn't UTF-8
  as U+FFFD, and cuts the command at 512 bytes.
- A handheld's numbers go with its name, so they carry on if it gets a new token.
- A handheld that's taken out of HANDHELDS keeps its holds, until someone sends `DONE lane`.
- A lane that's removed and added again is open.

The owner has decided these:
- The aisle holds one lane's cars, for the length of a job.
- An UPDATE doesn't dig. It moves only cars that would have to move anyway, and only to places where
  they trap nobody. Anything else waits for a CLEAR or the fetch.
- A FETCH puts a car back in its closed lane if no open lane has room for it. A CLEAR does so if
  every open lane with room would trap a car that wasn't trapped.
- Rules 3, 8 and 11 are about each move, and not the whole job. So a car may go back into a closed
  lane where other moves would have emptied it.
- LANE doesn't show holds.
- `DONE lane` may name the holder, but not its job. So it can still end that handheld's newer job,
  and without a name it can end anyone's. Rule 6 doesn't cover a job that's ended too soon.
- A CLEAR whose job needs a held lane is `busy`, and doesn't try another lane.
- Lengths include clearance, so the server adds none.
- Rule 5 is about a full lot, and not a full disk. There, `disk_full` may use up the reserve.
- A handheld doesn't give up on a command, and isn't renamed.
- The million-car lot's time and memory are acceptable.
