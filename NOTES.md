# Notes

## Open questions
- **Are moves confirmed?** The spec has no such request, so the server takes a reply's moves as made
  when it answers. Two attendants who are sent to one lane have to work in the order they asked.
- **Is there an aisle to wait in?** We assume that it holds one lane's cars for the length of a job.
  Without it, a car in a full lot couldn't be fetched.
- **How much should a changed return move?** We move only cars that would have to move anyway, and
  only to places where they trap nobody. Anything else waits for the fetch.
- **How much space goes between cars?** The server adds none, so a handheld has to include it in
  the car's length.
- **Does rule 5 have to hold on a full disk?** We take it to be about a full lot. A FETCH that can't
  be saved is put off, since answering it could break rules 4 and 6. The store's reserve covers
  small ones for a while (README.md). Covering all of them would take a reserve of our own.

## Rules that must always hold
1. Every car is in exactly one place, from when it's parked until it's fetched.
2. No lane holds more than its length.
3. A car is never placed in front of an earlier departure when a lane without that problem has room.
4. A retransmission never moves a car twice, however late it comes, and even after a restart.
5. A parked car can always be fetched, however full the lot is, and only the cars in its way move.
6. An attendant who follows the replies finds each car where the server says, even after a power cut.

## Other rules
- Two cars with the same return time don't trap each other.
- A return time may be in the past. An overdue car is an early departure until it's updated.
- An arrival never moves other cars, so it's refused if no single lane has room for it.
- Of equally good lanes, the one whose name sorts first is taken.
- Any handheld may fetch or update any car.
- A handheld's numbers go with its name, so they carry on if it gets a new token.
