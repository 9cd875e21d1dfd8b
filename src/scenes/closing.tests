// CLOSE and OPEN, and how each other request treats a closed lane.
import tasks
import server/scenarios { kill, start, write_file }
import ./harness { ask, march, with_server }
import ./lots { clearing_b, with_ann_in_lane_a, with_six_cars }

with scenarios

test "no car is parked in a closed lane until it's opened" {
  with_six_cars(() => {
    expect ask("ann", 8, "CLOSE A") == "OK"
    expect ask("ann", 9, "CLOSE a") == "OK"
    expect ask("ann", 10, "LANE A") == "OK 600 1 closed\nRED 300 {march(2)}"
    expect ask("ann", 11, "PARK WHITE 300 {march(1)}") == "OK B"
    expect ask("ann", 12, "PARK BLACK 300 {march(1)}") == "ERR no_room"
    expect ask("ann", 13, "OPEN A") == "OK"
    expect ask("ann", 14, "LANE A") == "OK 600 1\nRED 300 {march(2)}"
    expect ask("ann", 15, "PARK BLACK 300 {march(1)}") == "OK A"
  })
}

test "an arriving car traps someone sooner than use a closed lane" {
  with_six_cars(() => {
    expect ask("ann", 8, "FETCH RED") == "OK A 0"
    expect ask("ann", 9, "CLOSE A") == "OK"
    expect ask("ann", 10, "PARK WHITE 300 {march(9)}") == "OK B"
  })
}

test "a car in a FETCH's way traps someone sooner than go back into a closed lane" {
  with_six_cars(() => {
    expect ask("ann", 8, "CLOSE B") == "OK"
    expect ask("ann", 9, "FETCH BLUE") == "OK B 1\nTAN A"
    expect ask("ann", 10, "LANE B") == "OK 900 0 closed"
  })
}

test "neither an UPDATE nor a CLEAR moves a car to another lane that's closed" {
  with_six_cars(() => {
    expect ask("ann", 8, "FETCH RED") == "OK A 0"
    expect ask("ann", 9, "CLOSE A") == "OK"
    expect ask("ann", 10, "UPDATE TAN {march(9)}") == "OK B 0"
    expect ask("ann", 11, "CLEAR {march(3)}") == clearing_b
    expect ask("ann", 12, "OPEN A") == "OK"
    expect ask("ann", 13, "UPDATE PINK {march(8)}") == "OK C 2\nPINK A\nGREEN A"
  })
}

test "a car can be fetched from a closed lane when no open one has room for those in its way" {
  with_six_cars(() => {
    expect ask("ann", 8, "CLOSE A") == "OK"
    expect ask("ann", 9, "CLOSE C") == "OK"
    expect ask("ann", 10, "FETCH GREY") == "OK C 2\nPINK B\nGREEN C"
    expect ask("ann", 11, "LANE C") == "OK 600 1 closed\nGREEN 300 {march(6)}"
  })
}

test "room is judged one move at a time, so a car may go back where other moves would spare it" {
  with_server(`{"A": 1200, "B": 900, "C": 700}`, () => {
    expect ask("ann", 1, "CLOSE B") == "OK"
    expect ask("ann", 2, "CLOSE C") == "OK"
    expect ask("ann", 3, "PARK RED 400 {march(2)}") == "OK A"
    expect ask("ann", 4, "PARK VAN 500 {march(3)}") == "OK A"
    expect ask("ann", 5, "PARK MINI 300 {march(4)}") == "OK A"
    expect ask("ann", 6, "OPEN B") == "OK"
    expect ask("ann", 7, "PARK X 400 {march(5)}") == "OK B"
    expect ask("ann", 8, "OPEN C") == "OK"
    expect ask("ann", 9, "PARK Y 400 {march(6)}") == "OK C"
    expect ask("ann", 10, "CLOSE A") == "OK"

    // Sending MINI to C would have left room for VAN in B.
    expect ask("ann", 11, "FETCH RED") == "OK A 2\nMINI B\nVAN A"
    expect ask("ann", 12, "LANE A") == "OK 700 1 closed\nVAN 500 {march(3)}"
  })
}

test "a CLEAR puts cars back into a closed lane sooner than trap one that was free" {
  with_six_cars(() => {
    expect ask("ann", 8, "CLOSE B") == "OK"
    expect ask("ann", 9, "CLEAR {march(3)}") == clearing_b
    expect ask("ann", 10, "CLEAR {march(3)}") == "OK"
  })
}

test "a CLEAR takes a car out of a closed lane if it only blocks those that were trapped" {
  with_six_cars(() => {
    expect ask("ann", 8, "CLOSE C") == "OK"
    expect ask("ann", 9, "UPDATE GREY {march(1)}") == "OK C 0"
    expect ask("ann", 10, "CLEAR {march(1)}") == "OK C 3\nPINK B\nGREEN C\nGREY A"
  })
}

test "any handheld may open a lane, and a repeat of its CLOSE doesn't close it again" {
  with_six_cars(() => {
    expect ask("ann", 8, "CLOSE A") == "OK"
    expect ask("bo", 1, "OPEN A") == "OK"
    expect ask("ann", 8, "CLOSE A") == "OK"
    expect ask("ann", 9, "LANE A") == "OK 600 1\nRED 300 {march(2)}"
    expect ask("ann", 10, "CLOSE A!") == "ERR bad_lane"
    expect ask("ann", 11, "CLOSE") == "ERR bad_command"
    expect ask("ann", 12, "OPEN A B") == "ERR bad_command"
  })
}

test "a CLOSE or an OPEN ends its own handheld's job, and opens none" {
  with_ann_in_lane_a(() => {
    (lane, reply) = each(("A", "OK"), ("b", "OK"), ("Z", "ERR no_such_lane"))
    expect ask("ann", 3, "{each("CLOSE", "OPEN")} {lane}") == reply
    expect ask("bo", 1, "FETCH BLUE") == "OK A 0"
  })
}

test "a job goes on as its reply said, though its lane is closed" {
  with_six_cars(() => {
    expect ask("bo", 1, "PARK WHITE 300 {march(1)}") == "OK A"
    expect ask("ann", 8, "CLOSE A") == "OK"
    expect ask("bo", 1, "PARK WHITE 300 {march(1)}") == "OK A"
    expect ask("ann", 9, "FETCH RED") == "ERR busy A\nbo\nPARK WHITE 300 {march(1)}\nOK A"
    expect ask("bo", 2, "CLOSE Z") == "ERR no_such_lane"
    expect ask("ann", 10, "FETCH WHITE") == "OK A 0"
  })
}

test "a PARK that races a CLOSE is either refused, or kept in the lane that's then closed" {
  with_server(`{"A": 1000}`, () => {
    replies = simulate(only: [], () => {
      tasks.map(
        [("ann", "CLOSE A"), ("bo", "PARK RED 500 {march(5)}")],
        ((who, words)) => ask(who, 1, words),
      )
    })

    expect replies[0] == "OK" and replies[1] is "OK A" | "ERR no_room"
    expect ask("cy", 1, "LANE A")
      == if replies[1] == "OK A" {
        "OK 500 1 closed\nRED 500 {march(5)}"
      } else {
        "OK 1000 0 closed"
      }
  })
}

test "WHERE and DUE don't show that a lane is closed" {
  with_six_cars(() => {
    expect ask("ann", 8, "CLOSE B") == "OK"
    expect ask("ann", 9, "WHERE BLUE") == "OK B 1\nBLUE 300 {march(3)}"
    expect ask("ann", 10, "DUE {march(3)}")
      == "OK 2 1\nRED {march(2)} A 0\nBLUE {march(3)} B 1 trapped"
  })
}

test "a lane stays closed through a restart and a new length, until it's removed" {
  with_six_cars(() => {
    expect ask("ann", 8, "FETCH RED") == "OK A 0"
    expect ask("ann", 9, "CLOSE A") == "OK"
    kill()
    write_file("lanes.json", `{"A": 1200, "B": 900, "C": 900}`)
    start([])
    expect ask("ann", 10, "LANE A") == "OK 1200 0 closed"

    for layout in [`{"B": 900, "C": 900}`, `{"A": 900, "B": 900, "C": 900}`] {
      write_file("lanes.json", layout)
      start([])
    }

    expect ask("ann", 11, "LANE A") == "OK 900 0"
  })
}
