# Notes

## Open questions
- **Are moves confirmed?** The spec has no such request, so the server takes a reply's moves as made
  when it answers. Two attendants who are sent to one lane have to work in the order they asked,
  and nothing tells them so. If a FETCH's reply is lost, and another attendant parks in that lane
  before it's repeated, its count is out of date and points to someone else's car. Rule 6 then
  depends on checking plates. The alternative is to hold a job's lanes until a DONE request.
- **Is there an aisle to wait in?** We assume that it holds one lane's cars for the length of a job.
  Without it, a car in a full lot couldn't be fetched.
- **How much should a changed return move?** We move only cars that would have to move anyway, and
  only to places where they trap nobody. Anything else waits for the fetch.
- **Is rule 3 about each move, or the whole job?** We take it a move at a time. So a short car may
  take the only good lane for a longer one that's moved after it, when another lane would have done.
  The alternative is to search for the job that traps fewest.
- **How much space goes between cars?** The server adds none, so a handheld has to include it in
  the car's length.
- **Does rule 5 have to hold on a full disk?** We take it to be about a full lot. A FETCH that can't
  be saved is put off, since answering it could break rules 4 and 6. The store's reserve covers
  small ones for a while (README.md). Covering all of them would take a reserve of our own.
- **May a handheld give up on a command?** The protocol has it repeat one until it's saved, so on a
  full disk, one PARK or UPDATE keeps that handheld from sending a FETCH. The server would take a
  higher number, but the handheld couldn't be sure that the first command moved nothing.
- **May a handheld be renamed?** We assume not. Rule 4 goes by its name, so under a new one, a late
  FETCH takes out a car that has come back. Going by its token would do that when the token changes.

## Rules that must always hold
1. Every car is in exactly one place, from when it's parked until it's fetched.
2. No lane holds more than its length.
3. A car is never placed in front of an earlier departure when a lane without that problem has room.
4. A retransmission never moves a car twice, however late it comes, and even after a restart.
5. A parked car can always be fetched, however full the lot is, and only the cars in its way move.
6. An attendant who follows the replies finds each car where the server says, even after a power cut.

## Other rules
- Two cars with the same return time don't trap each other.
- A return time may be in the past. An overdue car is an early departure until it's updated.
- An arrival never moves other cars, so it's refused if no single lane has room for it.
- Of equally good lanes, the one whose name sorts first is taken.
- Any handheld may fetch or update any car.
- A handheld's numbers go with its name, so they carry on if it gets a new token.
