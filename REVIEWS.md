# Reviews

## 2027-01-09, at 8c6102e
Two small bugs, both in `DONE lane holder` when the name has spaces. None was found in parking, moving, holding or closing. `(2)` stands for 2027-03-02T10:00:00Z, and so on, and ` / ` for a new line.

### Bugs
**1. `DONE lane holder` takes one handheld for another whose name differs only in its spacing.** Lane A is 900 cm. The handhelds are `ann`, `North gate` and the same with two spaces, and both of those have sent a `DONE`. The server starts without complaint.

    North gate: PARK RED 300 (2)     OK A
    ann:        FETCH RED            ERR busy A / North gate / PARK RED 300 (2) / OK A
    ann:        DONE A North gate    ERR other_holder

The right answer is `OK`, with the job ended, since the name is "just as `busy` gave it" (README.md). Instead the lane stays held. And if it's the two-space handheld that parks RED, the same `DONE A North gate` gets `OK` and ends its job, so that its `LAST` has `ERR taken_over`. That should get `ERR other_holder`, and spare the job.

**2. A retransmission of a DONE that was refused can end a job that began later.** Lane A is 900 cm, and the handheld `c y` has never sent a command.

    ann: 1 DONE A c y          ERR bad_command
    c y: 1 PARK X 300 (1)      OK A
    ann: 1 DONE A c y          OK
    c y: 1000000000 LAST       OK 1 / PARK X 300 (1) / ERR taken_over

The first reply is as the owner decided. The repeat should get it too, and end nothing: README.md says that "a repeat gets the first reply". Instead lane A is freed while X is being driven in, and ann has been told that her request was refused. This can only happen around a handheld's first command.

### For the owner to decide
Each of these was seen, and is as README.md says.
- **Should a FETCH put a car back in a closed lane when all the cars would fit in open ones?** Closed lane A has RED 400 (2), VAN 500 (3) and MINI 300 (4). B has 500 cm left in front of a car for (5), and C has 300 in front of one for (6). `FETCH RED` gets `OK A 2 / MINI B / VAN A`, though `MINI C / VAN B` would empty A and trap nobody. The same happens with B and C empty, at 500 and 300 cm, if C is held. The repair then waits for VAN. NOTES.md's rule 11 allows going back only where rule 5 "needs that", and the decision to judge each move by itself names only rules 3 and 8.
- **Should LANE show that a job is still open in a lane?** Straight after the FETCH of a closed lane's last car, it gives `OK 900 0 closed`, while that car is still there. No query shows a hold, so a repair crew can't tell from the server when the lane is really empty.
- **Should the server refuse two tokens with one name?** It starts with no warning on `HANDHELDS=gate:ONE,gate:TWO`. With the first, `1 PARK RED 300 (2)` gets `OK A`. With the second, `2 PARK BLUE 300 (1)` gets `OK A` too, so two attendants are in one lane. The first one's repeat then gets `ERR stale`, so if its reply was lost, so are its moves.

The two open questions in NOTES.md still stand. Both cases came up often in crowded lots, and went as it says.

### What was tried
All of it was on the built server, over real sockets.
- 230,000 random commands in 487 small lots, with ties, mixed lengths, holds, takeovers, closed lanes, repeats, kills and new lengths. Every reply, and WHERE, LANE, DUE and LAST along the way, matched a separate model.
- Twelve handhelds at once, sending extra copies, for 141,000 commands and 46 kills. No car was lost or doubled.
- The years 0 and 9999, offsets, leap seconds and long fractions; odd numbers, lengths, names and layouts; datagrams of 0, 512, 513 and 65,000 bytes; and strangers.
- A second server on the same data, also through a link, and a write that fails and is repeated. A disk that's really full wasn't tried.
- Each data file removed, cut short or altered. The server refused to start or lost nothing, except that after a kill, a journal with its end cut off loses those commands, with a warning. If the data folder is swapped for a copy while in use, a command in the next moment still gets `OK` and isn't in the copy. Later ones get `ERR retry`.
- 990,000 cars in 512 MB: a new length for every lane, twelve of the slowest UPDATEs at once, and 1,200 more commands. All were answered, in 230 MB. That UPDATE took 5 to 7 s here, against README.md's 1.7 to 4.7 s.

## 2027-01-09, a second review, at 6928ad4
No new bug was found. The program hasn't changed since the review above, and both of its bugs were seen again. This one looked where that one didn't.

### For the owner to decide
Each of these was seen, and follows from what README.md and NOTES.md say.
- **On a full disk, should one PARK keep its handheld from fetching cars?** FETCH and DONE carry on from the reserve, but a handheld has to repeat a command until it gets a reply other than `ERR retry`, and never gives up. So each handheld is stuck from its first PARK, UPDATE, CLEAR, CLOSE or OPEN until there's space, and its last job keeps its lanes. Lanes A and B are 900 cm, A has RED 300 (3) and BLUE 300 (2), and the disk is full.

      ann: FETCH BLUE          OK A 0
      ann: PARK X 300 (1)      ERR retry, and so does each repeat
      bob: FETCH RED           ERR busy A / ann / FETCH BLUE / OK A 0

  `DONE A ann` frees the lane for bob, but ann stays stuck. Once every handheld has met an arriving car, nobody can use the reserve.
- **Should the server start without a lane that an open job is still emptying?** Lanes A and B are 900 cm, and A has RED 400 (2) and BLUE 400 (3). `CLOSE A` gets `OK`, and ann's `FETCH RED` gets `OK A 1 / BLUE B`. Before her DONE, the server is started without A. It gives no warning, though both cars may still be there, and README.md says that it won't start if that "would leave a parked car without room". If it's then started with A again, bob's `PARK VAN 900 (9)` gets `OK A`, while ann's repeat still sends her into A.

### What was tried
All of it was on the built server, over real sockets.
- **A full disk,** made by a tracer that limits the blocks in the data folder, and not by a real file system. In lots of 220 to 990,000 cars, the reserve took every car or at least 311 fetches, and the server restarted while the disk was full. If another program takes each block as it's freed, the reserve took no more fetches after 190, and a start with a new lane was refused. No car was lost.
- **Faults over a long run:** 291,000 commands, with failing syncs, a disk that filled and emptied, and 243 restarts by SIGTERM or a kill. Every listed move could be made, each repeat after a restart got its first reply, and LANE always agreed with the replies.
- **198,000 commands with no restart.** Memory stayed near 7 MB and the data under 4 MB whenever they were measured, and copies of the idle server's data started with the same last command and due cars.
- **The releases from before holds and before closed lanes,** built from 9b700dd and c8f962f. Their data opens with its cars and receipts, after a kill too, and they refuse data that they can't keep.
- **Settings:** 17 odd or broken lanes files, 19 odd values of HANDHELDS, and IPv6. A token with a space, as when a comma between handhelds is left out, starts with no warning, and those handhelds get `denied`.
- **Names and order:** holders' names with accents, Unicode spaces or 255 bytes, ties among 600 lanes and 400 plates of mixed lengths, and request numbers up to 2^63 - 1.
- **Strangers:** the server ignores its own replies. During a flood of three million wrong tokens, it answered 108 of 113 commands at the first try, and neither its memory nor its log grew.
- **990,000 cars:** the slowest UPDATE took 4 to 5 s with three patterns of return times, and was still answered, in 19 s, on a core shared four ways. A burst of 100 DUEs was all answered, and a SIGTERM during that UPDATE left its car unchanged. In 192 MB a FETCH and a PARK worked, and in 128 MB they got no reply, as README.md warns.
