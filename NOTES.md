# Notes

## Open questions
None.

## Rules that must always hold
1. Every car is in exactly one place, from when it's parked until it's fetched.
2. No lane holds more than its length.
3. A car is never placed in front of an earlier departure when an open lane without that problem has
   room, even if that lane is held.
4. No PARK is given a closed lane. No moved car is either, except that it goes back into its own in
   the two cases that README.md gives.
5. A retransmission never moves a car twice, and never carries out a command that was refused with
   anything but `retry` or `denied`. That holds however late it comes, and even after a restart.
6. Once the jobs in its way have ended, any parked car can be fetched, however full the lot is, and
   only the cars in its way move. This doesn't cover a full disk, where refusals may use up the
   reserve.
7. Attendants who follow their replies find each car where they were told, in whatever order they
   work, and even after a power cut. This doesn't cover a job that `DONE lane` ends too soon.
8. No lane is ever in two open jobs, and a restart never frees a held lane, whatever the lanes file
   says.
9. `DONE lane holder` never ends anyone's job but the sender's and that of the handheld with exactly
   that name.
10. Closing or opening a lane moves no car, and changes no other handheld's job.
11. A CLEAR never traps a car that wasn't trapped, and each of its jobs frees a due car, so clearing
    comes to an end, however full the lot is. It gets a bare `OK` only when no due car is trapped.

The rules cover a CLEAR's moves like any others. The owner has decided that rules 3 and 4 are about
each move, and not the whole job, and has accepted the exceptions in rules 4, 6 and 7.

## Other rules
- A return time may be in the past. An overdue car is an early departure until it's updated.
- Of equally good lanes, the one whose name sorts first is taken.
- Of moved cars with the same return time, the one that was deeper is parked first.
- On a full disk, a command that would be refused anyway, as with `no_room`, may get `disk_full`
  instead. A lack of memory or a limit on a file's size gets `retry`.
- Any handheld may fetch, update or clear any car, and close or open any lane.
- The spaces inside a holder's name are part of the command, so other spacing under the same number
  is `number_reused`. LAST shows them, but gives a line end as a space and a byte that isn't UTF-8
  as U+FFFD, and cuts the command at 512 bytes.
- A handheld's numbers go with its name, so they carry on if it gets a new token.
- A handheld that's taken out of HANDHELDS keeps its holds, until someone sends `DONE lane`.

The owner has decided these:
- The aisle holds one lane's cars, for the length of a job.
- A CLEAR whose job needs a held lane is `busy`, and doesn't try another lane.
- Lengths include clearance, so the server adds none.
