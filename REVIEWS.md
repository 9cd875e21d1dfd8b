# Reviews

## 2027-01-09, at 8c6102e
Two small bugs, both in `DONE lane holder` when the name has spaces. None was found in parking, moving, holding or closing. `(2)` stands for 2027-03-02T10:00:00Z, and so on, and ` / ` for a new line.

### Bugs
**1. `DONE lane holder` takes one handheld for another whose name differs only in its spacing.** Lane A is 900 cm. The handhelds are `ann`, `North gate` and the same with two spaces, and both of those have sent a `DONE`. The server starts without complaint.

    North gate: PARK RED 300 (2)     OK A
    ann:        FETCH RED            ERR busy A / North gate / PARK RED 300 (2) / OK A
    ann:        DONE A North gate    ERR other_holder

The right answer is `OK`, with the job ended, since the name is "just as `busy` gave it" (README.md). Instead the lane stays held. And if it's the two-space handheld that parks RED, the same `DONE A North gate` gets `OK` and ends its job, so that its `LAST` has `ERR taken_over`. That should get `ERR other_holder`, and spare the job.

**2. A retransmission of a DONE that was refused can end a job that began later.** Lane A is 900 cm, and the handheld `c y` has never sent a command.

    ann: 1 DONE A c y          ERR bad_command
    c y: 1 PARK X 300 (1)      OK A
    ann: 1 DONE A c y          OK
    c y: 1000000000 LAST       OK 1 / PARK X 300 (1) / ERR taken_over

The first reply is as the owner decided. The repeat should get it too, and end nothing: README.md says that "a repeat gets the first reply". Instead lane A is freed while X is being driven in, and ann has been told that her request was refused. This can only happen around a handheld's first command.

### For the owner to decide
Each of these was seen, and is as README.md says.
- **Should a FETCH put a car back in a closed lane when all the cars would fit in open ones?** Closed lane A has RED 400 (2), VAN 500 (3) and MINI 300 (4). B has 500 cm left in front of a car for (5), and C has 300 in front of one for (6). `FETCH RED` gets `OK A 2 / MINI B / VAN A`, though `MINI C / VAN B` would empty A and trap nobody. The same happens with B and C empty, at 500 and 300 cm, if C is held. The repair then waits for VAN. NOTES.md's rule 11 allows going back only where rule 5 "needs that", and the decision to judge each move by itself names only rules 3 and 8.
- **Should LANE show that a job is still open in a lane?** Straight after the FETCH of a closed lane's last car, it gives `OK 900 0 closed`, while that car is still there. No query shows a hold, so a repair crew can't tell from the server when the lane is really empty.
- **Should the server refuse two tokens with one name?** It starts with no warning on `HANDHELDS=gate:ONE,gate:TWO`. With the first, `1 PARK RED 300 (2)` gets `OK A`. With the second, `2 PARK BLUE 300 (1)` gets `OK A` too, so two attendants are in one lane. The first one's repeat then gets `ERR stale`, so if its reply was lost, so are its moves.

The two open questions in NOTES.md still stand. Both cases came up often in crowded lots, and went as it says.

### What was tried
All of it was on the built server, over real sockets.
- 230,000 random commands in 487 small lots, with ties, mixed lengths, holds, takeovers, closed lanes, repeats, kills and new lengths. Every reply, and WHERE, LANE, DUE and LAST along the way, matched a separate model.
- Twelve handhelds at once, sending extra copies, for 141,000 commands and 46 kills. No car was lost or doubled.
- The years 0 and 9999, offsets, leap seconds and long fractions; odd numbers, lengths, names and layouts; datagrams of 0, 512, 513 and 65,000 bytes; and strangers.
- A second server on the same data, also through a link, and a write that fails and is repeated. A disk that's really full wasn't tried.
- Each data file removed, cut short or altered. The server refused to start or lost nothing, except that after a kill, a journal with its end cut off loses those commands, with a warning. If the data folder is swapped for a copy while in use, a command in the next moment still gets `OK` and isn't in the copy. Later ones get `ERR retry`.
- 990,000 cars in 512 MB: a new length for every lane, twelve of the slowest UPDATEs at once, and 1,200 more commands. All were answered, in 230 MB. That UPDATE took 5 to 7 s here, against README.md's 1.7 to 4.7 s.
