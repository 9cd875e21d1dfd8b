// Failed writes, lost datagrams and crashes. A disk that only lacks space is in full_disk.tests.
import server/scenarios { checkpoint, kill, power_loss, start, wait_for }
import ./harness {
  ask, fail_all_writes, listings, march, mend_disk, new_socket, send_datagram, try_ask, with_server,
}
import ./lots { busy_parking_blue, expect_fetched_once, with_ann_in_lane_a, with_trapped_car }

with scenarios

// ## Any fault

// Sends a command while anything may fail. LANE has to show `lane_b` once it has been answered. If
// a fault filled the disk, it may be refused for good instead, and is then sent with a new number.
fn check_under_faults(command: Str, reply: Str, lane_b: Str) {
  before = listings(["A", "B"])
  since = checkpoint()
  first = simulate(() => try_ask("ann", 1, command))
  expect first == reply or first is some("ERR disk_full" | "ERR retry") | none
  after_first = listings(["A", "B"])

  repeat = ask("ann", 1, command, new_socket)
  expect first == repeat or first is some("ERR retry") | none
  if repeat == "ERR disk_full" {
    expect since.was_logged("store: a write failed (full)") and listings(["A", "B"]) == before
    expect ask("ann", 2, command, new_socket) == reply
  } else {
    expect repeat == reply
  }

  power_loss()
  start([])
  expect ask("auditor", 2, "LANE B") == lane_b
  if first == reply { expect after_first == listings(["A", "B"]) }
}

test "whatever fails, an answered FETCH is kept, and its retransmission moves nothing twice" {
  with_trapped_car(() => {
    check_under_faults("FETCH RED", "OK A 1\nBLUE B", lane_b: "OK 0 1\nBLUE 300 {march(3)}")
    expect_fetched_once()
  })
}

test "whatever fails, an answered PARK is kept, and its retransmission gets the same lane" {
  with_trapped_car(() => {
    check_under_faults("PARK NEW 300 {march(5)}", "OK B", lane_b: "OK 0 1\nNEW 300 {march(5)}")
  })
}

test "whatever fails, an answered UPDATE is kept, and its retransmission gets the same job" {
  with_trapped_car(() => {
    command = "UPDATE BLUE {march(9)}"
    check_under_faults(command, "OK A 1\nBLUE B", lane_b: "OK 0 1\nBLUE 300 {march(9)}")
    expect ask("auditor", 3, "LANE A") == "OK 600 1\nRED 300 {march(2)}"
  })
}

test "whatever fails, an answered CLEAR is kept, and its retransmission gets the same job" {
  with_trapped_car(() => {
    check_under_faults("CLEAR {march(2)}", "OK A 1\nBLUE B", lane_b: "OK 0 1\nBLUE 300 {march(3)}")
    expect ask("auditor", 3, "LANE A") == "OK 600 1\nRED 300 {march(2)}"
  })
}

test "whatever fails, an answered CLOSE or OPEN is kept" {
  with_trapped_car(() => {
    (before, command, lane_b) =
      each(("OPEN B", "CLOSE B", "OK 300 0 closed"), ("CLOSE B", "OPEN B", "OK 300 0"))
    expect ask("bo", 1, before) == "OK"
    check_under_faults(command, "OK", lane_b)
  })
}

test "whatever fails, an answered DONE is kept, and takes over the job only as it frees the lane" {
  with_ann_in_lane_a(() => {
    first = simulate(() => try_ask("bo", 1, "DONE A"))
    expect first is some("OK" | "ERR disk_full" | "ERR retry") | none
    power_loss()
    start([])
    repeat = ask("ann", 2, "PARK BLUE 300 {march(3)}")
    expect (repeat == "ERR taken_over" and first != "ERR disk_full")
      or (repeat == "OK A" and first != "OK")
    expect ask("cy", 1, "FETCH BLUE")
      == if repeat == "OK A" { busy_parking_blue() } else { "OK A 0" }
  })
}

// ## Writes that fail

test "a command that can't be saved is asked for again" {
  with_server(`{"A": 1000}`, () => {
    fail_all_writes()
    expect ask("ann", 1, "PARK RED 500 {march(5)}") == "ERR retry"
    expect ask("bo", 1, "WHERE RED") == "ERR no_such_car"

    mend_disk()
    expect ask("ann", 1, "PARK RED 500 {march(5)}") == "OK A"
  })
}

test "while the disk takes no writes at all, a FETCH waits, but the car can still be found" {
  with_trapped_car(() => {
    fail_all_writes()
    expect ask("ann", 1, "FETCH RED") == "ERR retry"
    expect ask("bo", 1, "WHERE RED") == "OK A 1\nRED 300 {march(2)}"

    mend_disk()
    expect ask("ann", 1, "FETCH RED") == "OK A 1\nBLUE B"
  })
}

test "after a crash on a disk that takes no writes, cars can be found, and fetched once it does" {
  with_trapped_car(() => {
    fail_all_writes()
    expect ask("ann", 1, "FETCH RED") == "ERR retry"
    kill()
    start([])
    expect ask("bo", 1, "WHERE RED") == "OK A 1\nRED 300 {march(2)}"
    expect ask("ann", 1, "FETCH RED") == "ERR retry"

    mend_disk()
    wait_for(60s, () => ask("ann", 1, "FETCH RED") != "ERR retry")
    expect ask("ann", 1, "FETCH RED") == "OK A 1\nBLUE B"
    expect_fetched_once()
  })
}

test "when both copies of a command meet a failed write, a later one is still carried out" {
  with_trapped_car(() => {
    faults = "error(Disk.write_at, 1, failed(other)), repeated(datagram, 2)"
    expect simulate(replay: faults, () => ask("ann", 1, "FETCH RED")) == "ERR retry"
    expect send_datagram("ann", []) == "1 ERR retry"
    expect ask("ann", 1, "FETCH RED", new_socket) == "OK A 1\nBLUE B"
    expect_fetched_once()
  })
}

test "writes that stop for lack of space refuse a PARK for good, though the disk then has room" {
  with_trapped_car(() => {
    since = checkpoint()
    faults = "cut_short(file_write, 1), cut_short(file_write, 3)"
    expect simulate(replay: faults, () => ask("ann", 1, "PARK NEW 300 {march(5)}"))
      == "ERR disk_full"
    expect since.was_logged("store: a write failed (full)")
    expect ask("ann", 1, "PARK NEW 300 {march(5)}") == "ERR disk_full"
    expect ask("ann", 2, "PARK NEW 300 {march(5)}") == "OK B"
  })
}
