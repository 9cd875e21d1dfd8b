// CLEAR, which frees the due cars a lane at a time.
import tasks
import server/scenarios { kill, start }
import ./harness { ask, march }
import ./lots { clearing_b, clearing_c, with_six_cars }

with scenarios

test "a CLEAR needs a time, and gets a bare OK if no car that's due by then is trapped" {
  with_six_cars(() => {
    expect ask("ann", 8, "CLEAR {march(2)}") == "OK"
    expect ask("ann", 9, "CLEAR soon") == "ERR bad_time"
    expect ask("ann", 10, "CLEAR") == "ERR bad_command"
    expect ask("ann", 11, "CLEAR {march(4)} B") == "ERR bad_command"
  })
}

test "each CLEAR frees one lane's due cars, and a repeat never gets the next job" {
  with_six_cars(() => {
    expect ask("ann", 8, "CLEAR {march(4)}") == clearing_b
    kill()
    start([])
    expect ask("ann", 8, "CLEAR {march(4)}") == clearing_b
    expect ask("ann", 9, "CLEAR {march(4)}") == clearing_c
    expect ask("ann", 10, "CLEAR {march(4)}") == "OK"
    expect ask("ann", 11, "DUE {march(4)}")
      == "OK 3 0\nRED {march(2)} A 0\nBLUE {march(3)} B 0\nGREY {march(4)} C 0"
  })
}

test "a due car stays where it is if the cars in its way have somewhere to go" {
  with_six_cars(() => {
    expect ask("ann", 8, "FETCH RED") == "OK A 0"
    expect ask("ann", 9, "CLEAR {march(4)}") == "OK B 1\nTAN A"
    expect ask("ann", 10, "CLEAR {march(4)}") == "OK C 2\nPINK A\nGREEN A"
  })
}

test "a car that would trap someone anywhere goes back, where a FETCH would send it on" {
  with_six_cars(() => {
    expect ask("ann", 8, "UPDATE RED {march(5)}") == "OK A 0"
    expect ask("ann", 9, "UPDATE GREEN {march(1)}") == "OK C 0"
    (request, reply) =
      each(("CLEAR {march(1)}", "OK C 2\nPINK C\nGREEN B"), ("FETCH GREEN", "OK C 1\nPINK A"))
    expect ask("ann", 10, request) == reply
  })
}

test "a CLEAR passes over a held lane, waits if there's no other, and holds its own" {
  with_six_cars(() => {
    expect ask("bo", 1, "PARK WHITE 300 {march(3)}") == "OK B"
    expect ask("ann", 8, "CLEAR {march(3)}") == "ERR busy B\nbo\nPARK WHITE 300 {march(3)}\nOK B"
    expect ask("ann", 9, "CLEAR {march(4)}") == clearing_c
    expect ask("cy", 1, "FETCH GREY") == "ERR busy C\nann\nCLEAR {march(4)}\n{clearing_c}"
  })
}

test "a CLEAR waits for a held lane where a car would trap nobody" {
  with_six_cars(() => {
    expect ask("bo", 1, "FETCH RED") == "OK A 0"
    expect ask("ann", 8, "CLEAR {march(4)}") == "ERR busy A\nbo\nFETCH RED\nOK A 0"
    expect ask("ann", 9, "DUE {march(3)}") == "OK 1 1\nBLUE {march(3)} B 1 trapped"
    expect ask("bo", 2, "DONE") == "OK"
    expect ask("ann", 10, "CLEAR {march(4)}") == "OK B 1\nTAN A"
  })
}

test "a CLEAR's job can be taken over, and a late DONE for it spares the next one in its lane" {
  with_six_cars(() => {
    expect ask("ann", 8, "CLEAR {march(3)}") == clearing_b
    expect ask("bo", 1, "DONE B ann") == "OK"
    expect ask("ann", 8, "CLEAR {march(3)}") == "ERR taken_over"
    expect ask("bo", 2, "FETCH BLUE") == "OK B 0"
    expect ask("cy", 1, "DONE B ann") == "ERR other_holder"
    expect ask("cy", 2, "FETCH TAN") == "ERR busy B\nbo\nFETCH BLUE\nOK B 0"
  })
}

test "a bare OK ends the last job, opens none, and stays a repeat's reply when there's more to do" {
  with_six_cars(() => {
    expect ask("ann", 8, "CLEAR {march(3)}") == clearing_b
    expect ask("ann", 9, "CLEAR {march(3)}") == "OK"
    expect ask("bo", 1, "PARK LATE 300 {march(9)}") == "OK B"
    expect ask("bo", 2, "DONE") == "OK"
    expect ask("ann", 9, "CLEAR {march(3)}") == "OK"
    expect ask("ann", 10, "CLEAR {march(3)}") == "OK B 2\nLATE B\nBLUE B"
  })
}

test "three attendants who clear at once are each given a different lane, or told it's done" {
  with_six_cars(() => {
    replies = simulate(only: [], () => {
      tasks.map(["ann", "bo", "cy"], handheld => ask(handheld, 8, "CLEAR {march(4)}"))
    })

    expect replies.sorted() == ["OK", clearing_b, clearing_c]
  })
}
