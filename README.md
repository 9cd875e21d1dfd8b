# Which Lane for This Car
A UDP server for a long-term parking lot whose lanes open at only one end. It picks each car's lane by its owner's return time, so that few cars have to move to free another. When some do, it says which, and where each should go. It keeps other attendants out of those lanes until the moves are done. In quiet hours, it says who is due, and how to clear the way before they come. A lane can be closed, so that it empties for repairs.

## Running it
`stet build` writes the program to tmp/main. It needs each lane's length in centimeters, and a name and a token for each handheld.

    echo '{"A": 1000, "B": 1000}' > tmp/lanes.json
    TOKEN=$(od -An -N16 -tx1 /dev/urandom | tr -d ' ')
    HANDHELDS="gate:$TOKEN" tmp/main --listen 127.0.0.1:7400 --lanes tmp/lanes.json --data data &

Once it says that it's listening, bash can play the handheld:

    exec 3<> /dev/udp/127.0.0.1/7400
    ask() { echo "$TOKEN $*" >&3; dd bs=8192 count=1 status=none <&3; }

    ask 1 PARK RED 450 2027-03-05T10:00:00Z     # 1 OK A
    ask 2 PARK BLUE 480 2027-03-03T18:30:00Z    # 2 OK A
    ask 3 UPDATE BLUE 2027-03-06T18:30:00Z      # 3 OK A 1
                                                # BLUE B
    ask 4 FETCH RED                             # 4 OK A 0
    ask 4 FETCH RED                             # 4 OK A 0, and nothing moves
    ask 5 DONE                                  # 5 OK

Put commas between handhelds, and no spaces in a token. Give each handheld a name of its own, and keep it: a retransmission is only recognized under the name that first sent it. If a name has more than one token, the server gives that name and exits with 2. Names that differ in case or spacing are different names. Tokens travel in the clear, so keep the server on a private network.

After the first start, set `DATA_THERE=1`. Without it, a mistyped `--data` starts an empty lot, with only a warning.

A lot has up to 10,000 lanes. To change them, edit the file and restart. The server won't start if that would leave a parked car without room, or if the file leaves out a held lane. It exits with 2, and names the lane and any holder. To remove a held lane, start with it still there, and end its job first. Its length may change meanwhile. A lane that's removed is no longer closed.

Data from before lanes were held opens with none held, so upgrade while no job is under way. That older release won't start on data that has had holds. Data from before lanes could be closed opens with all of them open, and that release won't start on data that has had a closed lane. Earlier releases read a holder's name of several words differently, so don't upgrade while a handheld is still repeating a DONE that has one.

When the disk is full, PARK, UPDATE, CLEAR, CLOSE and OPEN get `ERR disk_full`, and FETCH and DONE carry on from the store's reserve. That lasts for a few hundred fetches, and only takes one that rewrites about 3 KB, which is some 50 to 100 cars in the lanes that it touches. Any other gets `ERR disk_full` too, as does one whose `busy` reply would quote a job of nearly 100 moves. A DONE is small, however large its job. Each refusal is saved in the reserve as well, so refusals can use it up, and leave none for fetches. Once even a refusal can't be saved, commands get `ERR retry` until there's space. That can also happen after a crash on a full disk. The server then still starts and answers queries, unless the lanes file has changed.

## The protocol
A request is one datagram of at most 512 bytes: `TOKEN NUMBER`, and then one of the lines below. The reply is one datagram, which begins with the same number. Other datagrams are ignored.

| Request | Reply | Further lines |
|-|-|-|
| `PARK plate length time` | `OK lane` | |
| `UPDATE plate time` | `OK lane count` | `plate lane` for each car to move |
| `FETCH plate` | `OK lane count` | `plate lane` for each car to move |
| `CLEAR time` | `OK lane count`, or `OK` | `plate lane` for each car to move |
| `DONE`, `DONE lane` or `DONE lane holder` | `OK` | |
| `CLOSE lane` or `OPEN lane` | `OK` | |
| `DUE time` or `DUE time plate time` | `OK due trapped` | `plate time lane cars-in-front` for each due car, and then ` trapped` if it is |
| `WHERE plate` | `OK lane cars-in-front` | `plate length time` |
| `LANE lane` | `OK room count`, and then ` closed` if it is | `plate length time` for each car, from the closed end |
| `LAST` | `OK number`, or `OK 0` | This handheld's last command, and then its reply |

Plates and lanes' names have 1 to 16 of `A-Z`, `0-9` and `-`. A request may write those in lower case, but not its own word, such as `LANE`. A length is 100 to 10,000 cm. A time is RFC 3339, with its offset.

**To carry out an UPDATE, a CLEAR or a FETCH,** back `count` cars out of `lane` into the aisle. For a FETCH, drive out the next one, which is the owner's. Then park the others in the order listed. Some may go back into the same lane.

**To see who is coming,** send `DUE time`. A car is *due* if its return is at or before that time, however long before, and *trapped* if any car in front of it leaves later. The reply lists at most 50 due cars, in order of return and then of plate. For the next 50, add the first two words of its last line, even if that car has since left. The two counts are always for the whole lot.

**To get those cars ready,** send `CLEAR time`, make its moves, and send another, until the reply is a bare `OK`. That means that no due car is trapped, and opens no job.
- Each job frees all the due cars in one lane. Of the lanes that no other job holds, it's the one with the earliest trapped due car, or the first by name in a tie. If every lane with a trapped due car is held, the reply is `busy`, with the first of those by name.
- It backs out cars down to the deepest one that traps a due car. If parking those again would leave a due car trapped there, it goes down to the deepest trapped due car instead.
- They're parked as for a FETCH, except that a car that would trap someone in every lane with room, held or free, goes back where it came from. Closed lanes have their own rule, below.

**To empty a lane for repairs,** send `CLOSE lane`, and afterward `OPEN lane`. Each gets `OK` even if the lane was already that way. Neither opens a job or is ever `busy`, and a job that's already open goes on as its reply said, so it may still bring cars in. A lane stays closed through a restart and a change of its length, and a new lane is open.
- A closed lane counts as having no room, for arriving and moved cars alike, even if that traps someone in an open lane. LANE still gives its unused length.
- Its own cars stay until a FETCH, an UPDATE or a CLEAR takes them out.
- **LANE can count 0 cars while an open job is still taking the last one out,** since it doesn't show holds. So look at the lane itself before repairs begin.
- There are two exceptions, in which a car goes back into the closed lane that it has just been backed out of. A FETCH does that if no open lane has room for the car, so that any owner can still leave. A CLEAR does it if no open lane has room for the car without trapping one that wasn't trapped.

**When the moves are made,** send `DONE`. An accepted PARK or FETCH, or an UPDATE or a CLEAR that moves cars, opens a *job*, which *holds* every lane that its reply names. Holds survive a restart and never time out. `DONE` gets `OK` even with no job open. The handheld's next command ends its job too, even if it's refused, so finish the moves first. A query, a repeat, and a request that's malformed, `stale` or `number_reused` end nothing, and a command that gets `retry` may not have. WHERE, LANE and DUE show the lot as it will be once the open jobs are done, and CLEAR goes by that too.

**If a job needs a held lane,** its command is refused, and no car or return time changes. The reply has the first such lane by name, and then the holder's name, its command and that command's reply:

    1 ERR busy A
    ann
    FETCH RED
    OK A 1
    BLUE A

`already_parked`, `no_room` and `no_such_car` come before `busy`, and a held lane's room counts as room. An UPDATE that moves nothing is never `busy`.

**If a handheld goes flat,** another attendant finishes its moves and sends `DONE lane holder`, with the holder's name just as `busy` gave it. Everything after the lane is the name, apart from the white space at each end, and it has to match exactly, with its case and its inner spaces. That ends the whole job that holds the lane, and a free lane gets `OK` too. The job's own handheld then gets `ERR taken_over` for a repeat, and as the reply in `LAST`. If a handheld other than that one or the sender holds the lane, the reply is `ERR other_holder`, and that job goes on. A name that no handheld has gets those replies too, and never `bad_command`.

Prefer that form to `DONE lane`, which ends the lane's job whoever's it is. But the name doesn't say which job is meant, so it can still end the named handheld's newer job, if that one holds the lane too.

**To retransmit,** send the same datagram again. PARK, UPDATE, FETCH, CLEAR, DONE, CLOSE and OPEN are *commands*. A handheld gives each command a higher number than its last, from 1, and repeats it until it gets a reply other than `ERR retry`. A repeat gets the first reply, unless its job has been taken over.

The other requests may have any number from 1. A late reply is only known by its number, so keep theirs apart from the commands', as by counting from 1,000,000,000.

**After a restart,** a handheld asks `LAST` where it had got to, finishes that job, and goes on with the very next number. If that gets `number_reused`, its last command was still on its way, and `LAST` now has the reply. Skipping a number would lose that reply's moves.

A refusal is `ERR` and a word:

| Word | Meaning |
|-|-|
| `denied` | The token is wrong. |
| `bad_command`, `bad_plate`, `bad_length`, `bad_time`, `bad_lane` | That part is malformed or out of range. |
| `already_parked`, `no_room`, `no_such_car`, `no_such_lane` | The lot isn't as the request needs. To try a command again, give it a new number. |
| `busy` | The job needs a lane that another holds. To try again, give it a new number. |
| `disk_full` | There's no space to save the command. No car or lane has changed, and the handheld's last job has ended. To try again, give it a new number. |
| `other_holder` | The lane is now in a third handheld's job, which goes on. |
| `taken_over` | Another attendant has finished this job, so don't make its moves. |
| `stale` | The handheld has since sent a command with a higher number. |
| `number_reused` | Its last command had this number, and other words. |
| `retry` | The command may not have been saved. Send it again with the same number. |

## How it works
A car goes in front of the departure that comes soonest after its own, or else into an empty lane. If it has to trap someone, it goes where its move is put off longest. A free lane comes before a held one, unless only the held one traps nobody. In a simulated season of 1,000 cars in 40 lanes of 30 m, that took about 500 moves, where taking the first lane with room took 3,000.

In src/, lane, placement and lot have the parking rules, tarmac says for the proofs what each command must do, due lists who is due, requests has the rules for retransmissions and holds, state has what's saved, handhelds reads the tokens, and protocol and talk handle the datagrams.

A command for cars copies the lot and looks at every car, which took about 5 ms with 26,000 cars in 10,000 lanes. In the largest lot, with a million cars, a PARK took 25 to 60 ms, the slowest FETCH 0.3 to 0.7 s and the slowest UPDATE 1.7 to 7 s, depending on the machine. Where that UPDATE took 4 s, the slowest CLEAR took 1 s and the slowest DUE 0.3 s. A CLOSE or an OPEN only touches its own lane, and took 1 ms. Other requests wait meanwhile. Give that lot 512 MB of memory. It used about 200 MB, but with too little room for the copy, commands get no reply.

## What's proved, and what isn't
**Proved of the saved lanes,** for every command that has a higher number than its handheld's last, and doesn't get `ERR retry` or `ERR disk_full`:
- No lane holds more than its length.
- Unless it's `busy`, a PARK is accepted exactly when its plate isn't in the lot and some open lane has room, and a FETCH or an UPDATE exactly when its car is there. A refusal has the true reason, and moves nothing.
- A PARK adds just its car, at the open end of the lane that's given. It's never given a closed lane.
- A FETCH removes just its car, and moves exactly the cars in front of it. Working that out never crashes, however full the lot is.
- An UPDATE sets the new time. It moves only cars that are in front of an earlier departure, from the open end of that car's lane, and only to open lanes where they trap nobody. It moves at least one if the car at the open end is in the way and has such a place to go.
- A CLEAR gets a bare `OK` exactly when no due car is trapped. Each of its jobs takes a lane that has a trapped due car, and leaves it with none. It moves no car from behind the deepest of those. Working that out never crashes, however full the lot is.
- A CLEAR never traps a car that wasn't trapped, due or not. So each job leaves fewer lanes to clear, and clearing comes to an end, unless other commands trap more cars meanwhile.
- Making the listed moves in order gives just the lanes that are saved. So no car is lost or doubled, and nothing else changes: no other car's lane or place, and no other length or time.
- No car, arriving or moved, is put in front of an earlier departure when an open lane without that problem, held or free, has room for it.
- A closed lane never gains a car. A moved car only goes back into its own closed lane if no open lane has room for it. For a CLEAR, room doesn't count if the car would trap one there that wasn't trapped.
- A CLOSE or an OPEN of a lane that's there gets `OK`, and leaves it closed or open as asked. It changes nothing else in any lane, and opens no job. No other command changes which lanes are closed.
- A job holds just the lanes that its reply names, and no other job held any of them. No car enters or leaves any other lane, or changes places there.
- A command is only `busy` if it would otherwise be accepted, and another handheld's job holds a lane that these rules would let it use. The reply gives that lane. For a CLEAR, it may be any lane with a trapped due car. So once the other jobs have ended, any parked car can be fetched.
- A command ends its handheld's last job. `DONE lane` also frees that lane, and ends the job that held it. No other job changes, and a DONE moves no car.
- `DONE lane holder` does the same if the lane is free, or held by the sender or that holder. Otherwise it gets `ERR other_holder`, and the lane's job goes on. The name has to be the holder's, byte for byte. Cutting it out of the datagram is only tested.

Two limits apply to that list:
- The saved lanes are the lot as it will be once the open jobs are done. So on the ground, a job from before a CLOSE may still bring cars into that lane.
- Room is judged one move at a time, and a car that's moved first may take the room that a later one needed. So a job may trap a car, or put one back in a closed lane, where other moves wouldn't have.

**Also proved:**
- No change to the saved data puts a lane in two open jobs.
- Once a command has run, a repeat under the same handheld's name changes nothing, whatever commands came between. It gets the first reply or `ERR retry`, until that handheld sends a command with a higher number, or its job is taken over. A handheld's last number never goes back.
- The saved data isn't looked at to decide that a request is malformed.
- Saving a command gives either `ERR retry`, or that command's own reply once the store has confirmed it.
- A command is only refused for lack of space after the store has said that the disk is full. That refusal changes no lane, and ends its handheld's last job and nobody else's.
- A layout that's accepted gives the lot just those lanes and lengths, and moves no car. A lane that stays is as open or closed as it was, and a new one is open. Every held lane is still there, and no job changes.
- A layout that leaves out a held lane is refused, with such a lane and its holder. No other layout is refused for that reason.
- A datagram without a right token can't read or change the saved data, and never gets a reply that's longer than itself.

**Where the proofs stop.** The ones about commands begin with a parsed command and end with its outcome, such as a lane or a list of moves, before that's put into words. They're about calls that finish, so they don't cover running out of memory or time. They take on trust the library's check of a token, the store's tables, and that the store reads back what it saved.

**Checked on every change,** which is otherwise not saved: no plate is in two lanes, and no lane is in two open jobs.

**Only tested:**
- Parsing, the wording of replies, and the answers to WHERE, LANE, DUE and LAST.
- That each datagram's command is run and its reply sent, with `ERR retry` only when it can't be saved, and `ERR disk_full` in its place on a full disk.
- Which of several allowed lanes a car gets, including that a free one comes before a held one. So it isn't proved that a command is only `busy` when it has to be.
- Which lane a CLEAR takes, that it only waits for a held one if no free one needs clearing, and which of its two depths it digs to.
- That a CLEAR puts a car back in its open lane, rather than in front of another lane's cars that are trapped already.
- How many cars an UPDATE moves, and that moves are few.
- That attendants who work at once find their cars.
- That a name with two tokens is refused.
- That a layout with every held lane, and room for the cars, is accepted.
- That an answered command survives a crash or a power cut, what fits in the reserve on a full disk, and the largest lot.
