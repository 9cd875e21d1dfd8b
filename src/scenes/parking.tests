// PARK, UPDATE and FETCH, and what WHERE and LANE then show.
import tasks
import server/scenarios { power_loss, start }
import ./harness { ask, march, with_server }
import ./lots { expect_fetched_once, with_trapped_car }

with scenarios

test "a lane has the length that the layout gives it" {
  with_server(`{"A": 1000}`, () => {
    expect ask("ann", 1, "LANE a\n") == "OK 1000 0"
    expect ask("ann", 2, "LANE B") == "ERR no_such_lane"
    expect ask("ann", 3, "LANE ?") == "ERR bad_lane"
    expect ask("ann", 4, "WASH A") == "ERR bad_command"
  })
}

test "cars are parked by return time, and are still there after a power cut" {
  with_server(`{"A": 1000, "B": 1000}`, () => {
    expect ask("ann", 1, "PARK red-1 450 {march(5)}") == "OK A"
    expect ask("ann", 2, "PARK LATE 450 2027-03-05T10:00:01Z") == "OK B"
    expect ask("ann", 3, "PARK EARLY 500 2027-03-05T11:00:00+02:00") == "OK A"

    power_loss()
    start([])
    expect ask("bo", 1, "WHERE Red-1") == "OK A 1\nRED-1 450 {march(5)}"
    expect ask("bo", 2, "LANE A") == "OK 50 2\nRED-1 450 {march(5)}\nEARLY 500 2027-03-05T09:00:00Z"
    expect ask("bo", 3, "PARK RED-1 450 {march(5)}") == "ERR already_parked"
    expect ask("bo", 4, "PARK VAN 551 {march(5)}") == "ERR no_room"
    expect ask("bo", 5, "WHERE VAN") == "ERR no_such_car"
  })
}

test "a fetch lists the cars to move and where each goes" {
  with_server(`{"A": 1500, "B": 500}`, () => {
    expect ask("ann", 1, "PARK GONE 500 {march(1)}") == "OK B"
    expect ask("ann", 2, "PARK RED 500 {march(2)}") == "OK A"
    expect ask("ann", 3, "PARK BLUE 500 {march(3)}") == "OK A"
    expect ask("ann", 4, "PARK GREEN 500 {march(4)}") == "OK A"
    expect ask("ann", 5, "FETCH gone") == "OK B 0"
    expect ask("ann", 6, "FETCH RED") == "OK A 2\nGREEN B\nBLUE A"
    expect ask("ann", 7, "FETCH RED") == "ERR no_such_car"
    expect ask("ann", 8, "WHERE GREEN") == "OK B 0\nGREEN 500 {march(4)}"
  })
}

test "an update saves the new time, and lists the cars to move" {
  with_server(`{"A": 1000, "B": 1000}`, () => {
    expect ask("ann", 1, "PARK RED 500 {march(5)}") == "OK A"
    expect ask("ann", 2, "PARK BLUE 500 {march(3)}") == "OK A"
    expect ask("ann", 3, "UPDATE BLUE {march(4)}") == "OK A 0"
    expect ask("ann", 4, "UPDATE BLUE {march(6)}") == "OK A 1\nBLUE B"
    expect ask("ann", 3, "UPDATE BLUE {march(4)}") == "ERR stale"
    expect ask("ann", 5, "WHERE BLUE") == "OK B 0\nBLUE 500 {march(6)}"
  })
}

test "of three cars that arrive at once, only one gets the last space" {
  with_server(`{"A": 500}`, () => {
    replies = simulate(only: [], () => {
      tasks.map(["ann", "bo", "cy"], handheld => ask(handheld, 1, "PARK {handheld} 500 {march(5)}"))
    })

    expect replies.sorted() == ["ERR no_room", "ERR no_room", "OK A"]
  })
}

test "when two attendants ask for one car at once, only one is sent for it" {
  with_trapped_car(() => {
    replies = simulate(only: [], () => tasks.map(["ann", "bo"], name => ask(name, 1, "FETCH RED")))
    expect replies.sorted() == ["ERR no_such_car", "OK A 1\nBLUE B"]
    expect_fetched_once()
  })
}
