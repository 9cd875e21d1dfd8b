// Which lanes a job holds, who has to wait for them, and what ends the job.
import tasks
import server/scenarios { kill, move_clock, power_loss, start }
import ./harness { ask, march, with_server }
import ./lots { busy_parking_blue, with_ann_in_lane_a }

with scenarios

const busy_fetching_red = "ERR busy A\nann\nFETCH RED\nOK A 1\nBLUE A"

test "a car isn't parked in a lane that another attendant is on the way to" {
  with_ann_in_lane_a(() => {
    expect ask("ann", 3, "FETCH RED") == "OK A 1\nBLUE A"
    expect ask("bo", 1, "PARK GREEN 300 {march(2)}") == "OK B"
    expect ask("bo", 2, "LANE A") == "OK 600 1\nBLUE 300 {march(3)}"
  })
}

test "a hold outlasts a restart and any wait, and a repeat of a busy command stays busy" {
  with_ann_in_lane_a(() => {
    expect ask("ann", 3, "FETCH RED") == "OK A 1\nBLUE A"
    if each(false, true) { power_loss() } else { kill() }
    start([])
    move_clock(24h * 400)
    expect ask("bo", 1, "FETCH BLUE") == busy_fetching_red
    expect ask("ann", 4, "DONE") == "OK"
    expect ask("bo", 1, "FETCH BLUE") == busy_fetching_red
    expect ask("bo", 2, "FETCH BLUE") == "OK A 0"
  })
}

test "a car waits for a held lane sooner than trap someone in a free one" {
  with_ann_in_lane_a(() => {
    expect ask("bo", 1, "PARK GREY 300 {march(1)}") == "OK B"
    expect ask("bo", 2, "DONE") == "OK"
    expect ask("cy", 1, "PARK GREEN 300 {march(2)}") == busy_parking_blue()
    expect ask("cy", 2, "PARK VAN 700 {march(2)}") == "ERR no_room"
    expect ask("cy", 3, "PARK RED 300 {march(2)}") == "ERR already_parked"
    expect ask("ann", 3, "DONE") == "OK"
    expect ask("cy", 4, "PARK GREEN 300 {march(2)}") == "OK A"
  })
}

test "an UPDATE only needs its lanes if it moves cars, and a busy one keeps the old time" {
  with_ann_in_lane_a(() => {
    expect ask("bo", 1, "UPDATE BLUE {march(4)}") == "OK A 0"
    expect ask("bo", 2, "UPDATE BLUE {march(6)}") == busy_parking_blue()
    expect ask("bo", 3, "WHERE BLUE") == "OK A 0\nBLUE 300 {march(4)}"
    expect ask("ann", 3, "DONE") == "OK"
    expect ask("bo", 4, "UPDATE BLUE {march(6)}") == "OK A 1\nBLUE B"
    expect ask("ann", 4, "PARK GREEN 300 {march(2)}")
      == "ERR busy A\nbo\nUPDATE BLUE {march(6)}\nOK A 1\nBLUE B"
  })
}

test "a refused command ends a job, but a query, a repeat or a bad request doesn't" {
  with_ann_in_lane_a(() => {
    expect ask("ann", 3, "WHERE RED") == "OK A 1\nRED 300 {march(5)}"
    expect ask("ann", 4, "PARK X 5 {march(1)}") == "ERR bad_length"
    expect ask("ann", 2, "PARK BLUE 300 {march(3)}") == "OK A"
    expect ask("ann", 2, "DONE") == "ERR number_reused"
    expect ask("bo", 1, "FETCH BLUE") == busy_parking_blue()
    expect ask("ann", 5, "FETCH NOBODY") == "ERR no_such_car"
    expect ask("bo", 2, "FETCH BLUE") == "OK A 0"
  })
}

test "two attendants who want each other's lanes don't wait for each other" {
  with_ann_in_lane_a(() => {
    expect ask("bo", 1, "PARK GREY 300 {march(1)}") == "OK B"
    expect ask("ann", 3, "FETCH GREY") == "ERR busy B\nbo\nPARK GREY 300 {march(1)}\nOK B"
    expect ask("bo", 2, "FETCH BLUE") == "OK A 0"
  })
}

test "a late copy of a DONE doesn't end the next job" {
  with_ann_in_lane_a(() => {
    expect ask("ann", 3, "DONE") == "OK"
    expect ask("ann", 4, "FETCH RED") == "OK A 1\nBLUE A"
    expect ask("ann", 3, "DONE") == "ERR stale"
    expect ask("bo", 1, "FETCH BLUE") == busy_fetching_red
  })
}

test "of three attendants who ask at once, each of two gets a lane, and the third has to wait" {
  with_server(`{"A": 1000, "B": 1000}`, () => {
    replies = simulate(only: [], () => {
      tasks.map(["ann", "bo", "cy"], handheld => ask(handheld, 1, "PARK {handheld} 500 {march(5)}"))
    })

    expect replies.map(reply => reply.lines()[0]).sorted() == ["ERR busy A", "OK A", "OK B"]
  })
}
