# Which Lane for This Car
This is a UDP server for a long-term parking lot, where cars stand several deep in lanes that open at only one end. A car is *trapped* if one in front of it leaves later, since that one will have to move to let it out. The server picks each car's lane by its owner's return time, so that few cars are trapped.

Each attendant carries a *handheld*, which tells the server when a car arrives, when a flight changes and when an owner is back. The reply says which cars to move, and where each should go.

## Try it
Run these lines in bash, from the top of the project. They build the server, and start it with two lanes of 1,000 cm and one handheld, named `gate`. A handheld proves who it is with a secret *token*.

    stet build
    LOT=$(mktemp -d)
    echo '{"A": 1000, "B": 1000}' > $LOT/lanes.json
    TOKEN=$(od -An -N16 -tx1 /dev/urandom | tr -d ' ')
    HANDHELDS="gate:$TOKEN" tmp/main --listen 127.0.0.1:7400 \
      --lanes $LOT/lanes.json --data $LOT/data > $LOT/output &
    SERVER=$!
    until grep -qs listening $LOT/output || ! kill -0 $SERVER; do sleep 0.1; done

Now bash can play the handheld. Each request has a number, which its reply repeats.

    exec 3<> /dev/udp/127.0.0.1/7400
    ask() { echo "$TOKEN $*" >&3; dd bs=8192 count=1 status=none <&3; }

    ask 1 PARK RED 450 2027-03-05T10:00:00Z     # 1 OK A
    ask 2 PARK BLUE 480 2027-03-03T18:30:00Z    # 2 OK A
    ask 3 UPDATE BLUE 2027-03-06T18:30:00Z      # 3 OK A 1
                                                # BLUE B
    ask 4 FETCH RED                             # 4 OK A 0
    ask 4 FETCH RED                             # 4 OK A 0
    ask 5 DONE                                  # 5 OK

RED is 450 cm long, and goes into lane A. BLUE leaves sooner, so it goes in front. Then BLUE's flight is delayed, and the reply says to back one car out of A, and to park BLUE in B. When RED's owner comes, no car is in its way. The second FETCH has the same number, so it gets the same reply, and nothing moves again.

This stops the server, and removes the trial lot:

    kill $SERVER; wait $SERVER
    rm -r $LOT

## A day in the lot
Attendants send `PARK` when a car arrives, `UPDATE` when its return changes, and `FETCH` when its owner is back. The driving that a reply asks for is a *job*. While a job is open it *holds* its lanes, and any other attendant who needs one of them is told that it's `busy`. The job ends when its handheld sends `DONE`, or its next command.

In quiet hours, `DUE` lists the cars whose owners are coming, and `CLEAR` gives jobs that free the trapped ones. `WHERE` finds a car, and `LANE` lists a lane's cars. `CLOSE` keeps new cars out of a lane so that it empties for repairs, and `OPEN` lets them in again. [The protocol](#the-protocol) has all of these in full.

## What you can rely on
These promises are proved, which means that the compiler has checked them for every lot and every command:
- No command loses a car or doubles one, and no lane holds more than its length.
- A car is never placed in front of an earlier departure when an open lane without that problem has room for it at that move.
- A retransmission never moves a car twice.
- No lane is ever in two open jobs.
- Once the other jobs have ended, any parked car can be fetched, however full the lot is, so long as the disk can save the change.
- Clearing traps no car that was free, and comes to an end unless other commands trap more.

It's only tested that few cars have to move, that requests are read and replies are worded correctly, and that an answered command survives a crash or a power cut. [The last section](#whats-proved-in-detail) gives the detail, and says where the proofs stop.

## Running a lot
The server needs four settings:

| Setting | What it gives |
|-|-|
| `--listen HOST:PORT` | This is where handhelds send their requests. Tokens travel in the clear, so keep it on a private network. |
| `--lanes FILE` | This is a JSON object of each lane's name and its length in centimeters. |
| `--data FOLDER` | This is where the server saves the lot. |
| `HANDHELDS` | This environment variable has `name:token` for each handheld, with commas between them and no spaces in a token. |

After the first start, also set `DATA_THERE=1`, so that the server won't start if the folder is missing. Without it, a mistyped `--data` starts an empty lot, with only a warning.

Stop the server with SIGTERM or Ctrl-C. Its exit code says why it ended:

| Code | Meaning |
|-|-|
| 0 | It was told to stop. |
| 2 | A setting is wrong, or the lanes file doesn't suit the saved lot. |
| 3 | Another server is using the data folder. |
| 4 | The saved data is damaged. |
| 1 | Something else failed. |

Stet has a few more codes of its own, such as 102 for running out of memory, which `stet doc SERVER-DEFAULTS.does` lists.

### Handhelds
Give each handheld a name of its own, and never rename it, since a retransmission is only recognized under the name that first sent it. Names that differ in case or spacing are different names. If a name has more than one token, the server gives that name and exits with 2.

### Changing the lanes
A lot has up to 10,000 lanes. To change them, edit the file and restart. The server won't start if that would leave a parked car without room, or if the file leaves out a held lane. It exits with 2, and names the lane and any handheld that holds it. To remove a held lane, start with it still there, and end its job first. Its length may change meanwhile. A lane that's removed is no longer closed, so it's open if it's added again.

### A full disk
The server sets aside a little disk space, called the *reserve*, so that owners can still leave when the disk is full. PARK, UPDATE, CLEAR, CLOSE and OPEN then get `ERR disk_full`, while FETCH and DONE carry on.

The reserve lasts for a few hundred fetches. It only takes a fetch that rewrites up to about 3 KB, which is some 50 to 100 cars in the lanes that it touches. A larger one gets `ERR disk_full` too, as does one whose `busy` reply would quote a job of nearly 100 moves. A DONE is small, however large its job.

Each refusal is saved in the reserve as well, so refusals can use it up, and leave none for fetches. Once even a refusal can't be saved, commands get `ERR retry` until there's space. That can also happen after a crash on a full disk. The server then still starts and answers queries, unless the lanes file has changed.

### Speed and memory
A command for cars copies the lot and looks at every car, and other requests wait meanwhile. That took about 5 ms with 26,000 cars in 10,000 lanes.

In the largest lot, with a million cars, a PARK took 25 to 60 ms, the slowest FETCH 0.3 to 0.7 s and the slowest UPDATE 1.7 to 7 s, depending on the machine. Where that UPDATE took 4 s, the slowest CLEAR took 1 s and the slowest DUE 0.3 s. A CLOSE or an OPEN only touches its own lane, and took 1 ms. Give that lot 512 MB of memory. It used about 200 MB, but with too little room for the copy, commands get no reply.

### Upgrading from an older release
- Data from before lanes were held opens with none held, so upgrade while no job is under way. That release won't start on data that has had holds.
- Data from before lanes could be closed opens with all of them open. That release won't start on data that has had a closed lane.
- Earlier releases read a handheld's name of several words differently in a DONE, so don't upgrade while a handheld is still repeating a DONE that has one.

## The protocol
A request is one datagram of at most 512 bytes: `TOKEN NUMBER`, and then one of the lines below. The reply is one datagram, which begins with the same number. Other datagrams are ignored.

| Request | Reply | Further lines |
|-|-|-|
| `PARK plate length time` | `OK lane` | |
| `UPDATE plate time` | `OK lane count` | `plate lane` for each car to move |
| `FETCH plate` | `OK lane count` | `plate lane` for each car to move |
| `CLEAR time` | `OK lane count`, or `OK` | `plate lane` for each car to move |
| `DONE`, `DONE lane` or `DONE lane holder` | `OK` | |
| `CLOSE lane` or `OPEN lane` | `OK` | |
| `DUE time` or `DUE time plate time` | `OK due trapped` | `plate time lane cars-in-front` for each due car, and then ` trapped` if it is |
| `WHERE plate` | `OK lane cars-in-front` | `plate length time` |
| `LANE lane` | `OK room count`, and then ` closed` if it is | `plate length time` for each car, from the closed end |
| `LAST` | `OK number`, or `OK 0` | This handheld's last command, and then its reply |

Plates and lanes' names have 1 to 16 of `A-Z`, `0-9` and `-`. A request may write those in lower case, but not its own word, such as `LANE`. A length is 100 to 10,000 cm, for a car or a lane. A time is RFC 3339, with its offset.

PARK, UPDATE, FETCH, CLEAR, DONE, CLOSE and OPEN are *commands*, which change what's saved. The others are *queries*.

### Moving cars
**To carry out a PARK,** drive the car into `lane`. An arrival never moves other cars, so it gets `ERR no_room` if no single lane has room for it.

**To carry out an UPDATE, a CLEAR or a FETCH,** back `count` cars out of `lane` into the aisle. For a FETCH, drive out the next one, which is the owner's. Then park the others in the order listed. Some may go back into the same lane.

An UPDATE doesn't dig. It moves only cars that would have to move anyway, and only to places where they trap nobody. Anything else waits for a CLEAR or the FETCH.

### Jobs and held lanes
**When the moves are made,** send `DONE`. An accepted PARK or FETCH, or an UPDATE or a CLEAR that moves cars, opens a job, which holds every lane that its reply names. Holds survive a restart and never time out. `DONE` gets `OK` even with no job open. The handheld's next command ends its job too, even if it's refused, so finish the moves first. A query, a repeat, and a request that's malformed, `stale` or `number_reused` end nothing, and a command that gets `retry` may not have. WHERE, LANE and DUE show the lot as it will be once the open jobs are done, and CLEAR goes by that too.

**If a job needs a held lane,** its command is refused, and no car or return time changes. The reply has the first such lane by name, and then the name of its *holder*, which is the handheld whose job it is. After that come the holder's command and that command's reply:

    1 ERR busy A
    ann
    FETCH RED
    OK A 1
    BLUE A

`already_parked`, `no_room` and `no_such_car` come before `busy`, and a held lane's room counts as room. An UPDATE that moves nothing is never `busy`.

**If a handheld goes flat,** another attendant finishes its moves and sends `DONE lane holder`, with the holder's name just as `busy` gave it. Everything after the lane is the name, apart from the white space at each end, and it has to match exactly, with its case and its inner spaces. That ends the whole job that holds the lane, and a free lane gets `OK` too. The job's own handheld then gets `ERR taken_over` for a repeat, and as the reply in `LAST`. If a handheld other than that one or the sender holds the lane, the reply is `ERR other_holder`, and that job goes on. A name that no handheld has gets those replies too, and never `bad_command`.

Prefer that form to `DONE lane`, which ends the lane's job whoever's it is. But the name doesn't say which job is meant, so it can still end the named handheld's newer job, if that one holds the lane too.

### Numbers and retransmissions
**To retransmit,** send the same datagram again. A handheld gives each command a higher number than its last, from 1, and repeats it until it gets a reply other than `ERR retry`. It never gives up on one. A repeat gets the first reply, unless its job has been taken over. The spacing between its words may differ, but a plate or a time has to be spelled as before.

A query may have any number from 1. A late reply is only known by its number, so keep the queries' numbers apart from the commands', as by counting from 1,000,000,000.

**After a restart,** a handheld asks `LAST` where it had got to, finishes that job, and goes on with the very next number. If that gets `number_reused`, its last command was still on its way, and `LAST` now has the reply. Skipping a number would lose that reply's moves.

### Cars that are due
**To see who is coming,** send `DUE time`. A car is *due* if its return is at or before that time, however long before. It's trapped if any car in front of it leaves later, so two with the same return don't trap each other. The reply lists at most 50 due cars, in order of return and then of plate. For the next 50, add the first two words of its last line, even if that car has since left. The two counts are always for the whole lot.

**To get those cars ready,** send `CLEAR time`, make its moves, and send another, until the reply is a bare `OK`. That means that no due car is trapped, and opens no job.
- Each job frees all the due cars in one lane. Of the lanes that no other job holds, it's the one with the earliest trapped due car, or the first by name in a tie. If every lane with a trapped due car is held, the reply is `busy`, with the first of those by name.
- It backs out cars down to the deepest one that traps a due car. If parking those again would leave a due car trapped there, it goes down to the deepest trapped due car instead.
- They're parked as for a FETCH, except that a car that would trap someone in every lane with room, held or free, goes back where it came from. Closed lanes have their own rule, below.

### Closed lanes
**To empty a lane for repairs,** send `CLOSE lane`, and afterward `OPEN lane`. Each gets `OK` even if the lane was already that way. Neither opens a job or is ever `busy`, and a job that's already open goes on as its reply said, so it may still bring cars in. A lane stays closed through a restart and a change of its length, and a new lane is open.
- A closed lane counts as having no room, for arriving and moved cars alike, even if that traps someone in an open lane. LANE still gives its unused length.
- Its own cars stay until a FETCH, an UPDATE or a CLEAR takes them out.
- **LANE can count 0 cars while an open job is still taking the last one out,** since it doesn't show holds. So look at the lane itself before repairs begin.
- There are two exceptions, in which a car goes back into the closed lane that it has just been backed out of. A FETCH does that if no open lane has room for the car, so that any owner can still leave. A CLEAR does it if no open lane has room for the car without trapping one that wasn't trapped.

### Refusals
A refusal is `ERR` and a word:

| Word | Meaning |
|-|-|
| `denied` | The token is wrong. |
| `bad_command`, `bad_plate`, `bad_length`, `bad_time`, `bad_lane` | That part is malformed or out of range. |
| `already_parked`, `no_room`, `no_such_car`, `no_such_lane` | The lot isn't as the request needs. To try a command again, give it a new number. |
| `busy` | The job needs a lane that another holds. To try again, give it a new number. |
| `disk_full` | There's no space to save the command. No car or lane has changed, and the handheld's last job has ended. To try again, give it a new number. |
| `other_holder` | The lane is now in a third handheld's job, which goes on. |
| `taken_over` | Another attendant has finished this job, so don't make its moves. |
| `stale` | The handheld has since sent a command with a higher number. |
| `number_reused` | Its last command had this number, and other words. |
| `retry` | The command may not have been saved. Send it again with the same number. |

## How a lane is chosen
A car goes in front of the departure that comes soonest after its own, or else into an empty lane. If it has to trap someone, it goes where its move is put off longest. A free lane comes before a held one, unless only the held one traps nobody. In a simulated season of 1,000 cars in 40 lanes of 30 m, that took about 500 moves, where taking the first lane with room took 3,000.

AGENTS.md says where each part of the code is, and NOTES.md has the rules that a change must keep.

## What's proved, in detail
`stet prove --thorough` checks the proofs, and `stet test --thorough --scripts` runs the tests.

### What each command does
This part is about the saved lanes. It covers every command that has a higher number than its handheld's last, and doesn't get `ERR retry` or `ERR disk_full`.

**PARK.** Unless it's `busy`, a PARK is accepted exactly when its plate isn't in the lot and some open lane has room. It adds just its car, at the open end of the lane that's given, and that lane is never a closed one.

**FETCH.** Unless it's `busy`, a FETCH is accepted exactly when its car is there. It removes just that car, and moves exactly the cars in front of it. Working that out never crashes, however full the lot is.

**UPDATE.** Unless it's `busy`, an UPDATE is accepted exactly when its car is there, and it sets the new time. It moves only cars that are in front of an earlier departure, from the open end of that car's lane, and only to open lanes where they trap nobody. It moves at least one if the car at the open end is in the way and has such a place to go.

**CLEAR.** A CLEAR gets a bare `OK` exactly when no due car is trapped. Each of its jobs takes a lane that has a trapped due car, and leaves it with none. It moves no car from behind the deepest of those, and never traps a car that wasn't trapped, due or not. So each job leaves fewer lanes to clear. Working that out never crashes, however full the lot is.

**All four.** A refusal has the true reason, and moves nothing. Making the listed moves in order gives just the lanes that are saved, so no other car's lane or place changes, and no other length or time. No car, arriving or moved, is put in front of an earlier departure when an open lane without that problem, held or free, has room for it.

**Closed lanes.** A CLOSE or an OPEN of a lane that's there gets `OK`, and leaves it closed or open as asked. It changes nothing else in any lane, and opens no job. No other command changes which lanes are closed, and a closed lane never gains a car. A moved car only goes back into its own closed lane if no open lane has room for it. For a CLEAR, room doesn't count if the car would trap one there that wasn't trapped.

**Held lanes.** A job holds just the lanes that its reply names, and no other job held any of them. No car enters or leaves any other lane, or changes places there. A command is only `busy` if it would otherwise be accepted, and another handheld's job holds a lane that these rules would let it use. The reply gives that lane. For a CLEAR, it may be any lane with a trapped due car.

**DONE.** Every command ends its handheld's last job. `DONE lane` also frees that lane, and ends the job that held it. No other job changes, and a DONE moves no car. `DONE lane holder` does the same if the lane is free, or held by the sender or by the handheld with that name, byte for byte. Otherwise it gets `ERR other_holder`, and the lane's job goes on.

### Repeats, saving and starting up
**Repeats.** Once a command has run, a repeat under the same handheld's name changes nothing, whatever commands came between. It gets the first reply or `ERR retry`, until that handheld sends a command with a higher number, or its job is taken over. A handheld's last number never goes back. The saved data isn't looked at to decide that a request is malformed.

**Saving.** Saving a command gives either `ERR retry`, or that command's own reply once the store has confirmed it. A command is only refused for lack of space after the store has said that the disk is full. That refusal changes no lane, and ends its handheld's last job and nobody else's. No change to the saved data puts a lane in two open jobs, or more in a lane than its length.

**The lanes file.** If it's accepted, the lot has just those lanes and lengths, and no car moves. A lane that stays is as open or closed as it was, and a new one is open. Every held lane is still there, and no job changes. A file that leaves out a held lane is refused, with such a lane and its holder, and no other is refused for that reason.

**Strangers.** A datagram without a right token can't read or change the saved data, and never gets a reply that's longer than itself.

### Where the proofs stop
- The saved lanes are the lot as it will be once the open jobs are done. So on the ground, a job from before a CLOSE may still bring cars into that lane.
- Room is judged one move at a time, and a car that's moved first may take the room that a later one needed. So a job may trap a car, or put one back in a closed lane, where other moves wouldn't have.
- The proofs about commands begin with a parsed command. They end with its outcome, such as a lane or a list of moves, before that's put into words.
- They're about calls that finish, so they don't cover running out of memory or time.
- They take on trust the library's check of a token, the store's tables, and that the store reads back what it saved.

As the server runs, the store also checks on every change that no plate is in two lanes, and that no lane is in two open jobs. It doesn't save a change that breaks either rule.

### What's only tested
- Tests cover parsing, including the holder's name in a DONE, the wording of commands and replies, and the answers to WHERE, LANE, DUE and LAST.
- They check that each datagram's command is run and its reply sent, with `ERR retry` only when it can't be saved, and `ERR disk_full` in its place on a full disk.
- They check which of several allowed lanes a car gets, including that a free one comes before a held one. So it isn't proved that a command is only `busy` when it has to be.
- For a CLEAR, they check which lane it takes, that it only waits for a held one if no free one needs clearing, and which of its two depths it digs to. They also check that it puts a car back in its open lane, rather than in front of another lane's cars that are trapped already.
- They check how many cars an UPDATE moves, that moves are few, and that attendants who work at once find their cars.
- At startup, they check that a name with two tokens is refused, and that a lanes file is accepted if it has every held lane and room for the cars.
- They check that an answered command survives a crash or a power cut, what fits in the reserve on a full disk, and that the largest lot works.
