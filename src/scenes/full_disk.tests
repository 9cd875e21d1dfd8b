// A disk with no free space, where the store's reserve still takes small changes.
import random
import tasks
import server/scenarios { kill, power_loss, send_sigterm, start, write_file }
import ./harness {
  ask, fill_disk, listings, make_space, march, new_socket, send_datagram, token_of, try_ask,
  with_server,
}
import ./lots {
  busy_parking_blue, draw_command, expect_fetched_once, six_plates, with_ann_in_lane_a,
  with_six_cars, with_trapped_car,
}

with scenarios

// ## Refusals

test "on a full disk, an arrival is refused, which ends its handheld's last job" {
  with_trapped_car(() => {
    fill_disk()
    expect ask("ann", 1, "FETCH BLUE") == "OK A 0"
    expect ask("ann", 2, "PARK X 300 {march(1)}") == "ERR disk_full"
    expect ask("bo", 1, "FETCH RED") == "OK A 0"
    expect ask("ann", 3, "CLOSE B") == "ERR disk_full"
    expect ask("ann", 4, "CLEAR {march(9)}") == "ERR disk_full"
    expect ask("ann", 5, "LANE B") == "OK 300 0"
  })
}

test "on a full disk, a CLEAR is refused until there's space, and DUE still answers" {
  with_trapped_car(() => {
    fill_disk()
    expect ask("ann", 1, "CLEAR {march(2)}") == "ERR disk_full"
    expect ask("bo", 1, "DUE {march(2)}") == "OK 1 1\nRED {march(2)} A 1 trapped"

    make_space()
    expect ask("ann", 2, "CLEAR {march(2)}") == "OK A 1\nBLUE B"
  })
}

test "on a full disk, a CLOSE or an OPEN is refused until there's space" {
  with_trapped_car(() => {
    fill_disk()
    expect ask("ann", 1, "CLOSE B") == "ERR disk_full"
    expect ask("bo", 1, "OPEN B") == "ERR disk_full"
    expect ask("cy", 9, "LANE B") == "OK 300 0"

    make_space()
    expect ask("ann", 2, "CLOSE B") == "OK"
    expect ask("cy", 9, "LANE B") == "OK 300 0 closed"
  })
}

test "a command that was refused on a full disk stays refused once there's space" {
  with_trapped_car(() => {
    fill_disk()
    expect ask("ann", 7, "PARK X 300 {march(1)}") == "ERR disk_full"
    expect ask("bo", 1, "UPDATE RED {march(1)}") == "ERR disk_full"

    make_space()
    if each(false, true) { power_loss() } else { kill() }
    start([])
    expect ask("ann", 7, "PARK X 300 {march(1)}") == "ERR disk_full"
    expect ask("bo", 1, "UPDATE RED {march(1)}") == "ERR disk_full"
    expect ask("ann", 8, "LAST") == "OK 7\nPARK X 300 {march(1)}\nERR disk_full"
    expect ask("ann", 9, "LANE A") == "OK 300 2\nRED 300 {march(2)}\nBLUE 300 {march(3)}"
    expect ask("ann", 10, "PARK X 300 {march(1)}") == "OK A"
  })
}

test "on a full disk, a command that was carried out before isn't refused when it's repeated" {
  with_ann_in_lane_a(() => {
    fill_disk()
    expect ask("bo", 1, "PARK GREY 300 {march(1)}") == "ERR disk_full"
    expect ask("ann", 2, "PARK BLUE 300 {march(3)}") == "OK A"
    expect ask("ann", 2, "PARK GREY 300 {march(1)}") == "ERR number_reused"
    expect ask("ann", 1, "PARK RED 300 {march(5)}") == "ERR stale"
    expect ask("bo", 2, "FETCH BLUE") == busy_parking_blue()
  })
}

test "on a full disk, commands that arrive at once are each refused or carried out as if alone" {
  with_six_cars(() => {
    fill_disk()
    commands = [("ann", "PARK NEW 300 {march(1)}"), ("bo", "FETCH RED"), ("cy", "CLEAR {march(4)}")]
    replies = simulate(only: [], () => tasks.map(commands, ((who, words)) => ask(who, 8, words)))
    expect replies == ["ERR disk_full", "OK A 0", "ERR disk_full"]
  })
}

// A handheld can't go on to another command while it gets `ERR retry`.
test "on a full disk, no command leaves its handheld stuck, and every owner can leave" (seed: u32) {
  with_six_cars(() => {
    fill_disk()
    var rng = random.new(seed)
    for number in 8..20 {
      handheld = ["ann", "bo"][rng.below(2)]
      command = draw_command(edit rng)
      before = listings(["A", "B", "C"])
      reply = ask(handheld, number, command)
      expect reply != "ERR retry" and ask(handheld, number, command) == reply
      if reply == "ERR disk_full" { expect listings(["A", "B", "C"]) == before }
    }

    // Whatever each was doing, its next command ends that job.
    for handheld in ["ann", "bo"] { _ = ask(handheld, 20, "PARK LATE 300 {march(9)}") }
    for index, plate in six_plates {
      is_parked = ask("auditor", 1, "WHERE {plate}").starts_with("OK")
      expect ask("cy", index + 1, "FETCH {plate}").starts_with("OK") == is_parked
    }
  })
}

test "whatever else fails on a full disk, a refused PARK is never carried out" {
  with_trapped_car(() => {
    fill_disk()
    request = "PARK X 300 {march(1)}"
    first = simulate(() => try_ask("ann", 1, request))
    expect first is some("ERR disk_full" | "ERR retry") | none

    make_space()
    power_loss()
    start([])
    repeat = ask("ann", 1, request, new_socket)
    expect repeat == "ERR disk_full" or (repeat == "OK A" and first != "ERR disk_full")
    expect ask("auditor", 1, "WHERE X").starts_with("OK") == (repeat == "OK A")
  })
}

// ## What fits in the reserve

// These are as long as a label can be, so each change is as large as it can be.
fn long_name(index: Int) -> Text { "LANE-{index.zero_pad(11)}" }

fn long_plate(index: Int) -> Text { "PLATE-{index.zero_pad(10)}" }

fn layout_of(lane_count: Int, length: Int) -> Text {
  "\{{List.filled_by(lane_count, index => "\"{long_name(index)}\": {length}").join(", ")}}"
}

// Parks `depth` cars in each lane, in the order of their plates, and leaves room for one more. The
// restart also leaves the store's journal with no space of its own.
fn with_full_disk(lane_count: Int, depth: Int, car_length: Int, scenario: fn()) {
  with_server(layout_of(lane_count, depth * car_length), () => {
    for index in 0..lane_count * depth {
      reply = ask("cy", index + 1, "PARK {long_plate(index)} {car_length} {march(3)}")
      expect reply == "OK {long_name(index / depth)}"
    }

    expect ask("cy", lane_count * depth + 1, "DONE") == "OK"
    send_sigterm()
    write_file("lanes.json", layout_of(lane_count, (depth + 1) * car_length))
    start([])
    fill_disk()
    scenario()
  })
}

test "on a full disk, a FETCH may use the reserve, and it's kept through a power cut" {
  with_trapped_car(() => {
    fill_disk()
    expect ask("bo", 1, "PARK NEW 300 {march(5)}") == "ERR disk_full"
    expect ask("cy", 9, "UPDATE BLUE {march(9)}") == "ERR disk_full"
    expect ask("ann", 1, "FETCH RED") == "OK A 1\nBLUE B"
    expect ask("bo", 2, "PARK NEW 300 {march(5)}") == "ERR disk_full"

    power_loss()
    start([])
    expect_fetched_once()
    expect ask("ann", 1, "FETCH RED") == "OK A 1\nBLUE B"
    expect ask("ann", 2, "FETCH BLUE") == "OK B 0"
    expect ask("ann", 3, "DONE") == "OK"

    make_space()
    expect ask("bo", 3, "PARK NEW 300 {march(5)}") == "OK B"
  })
}

test "the reserve takes a FETCH that spreads a lane of seven cars over six others" {
  with_full_disk(lane_count: 7, depth: 7, car_length: 400, () => {
    moves = List.filled_by(6, index => "\n{long_plate(index + 1)} {long_name(index + 1)}")
    expect ask("ann", 1, "FETCH {long_plate(0)}") == "OK {long_name(0)} 6{moves.join("")}"
  })
}

test "a FETCH that's too large for the reserve moves nothing until there's space again" {
  with_full_disk(lane_count: 1, depth: 99, car_length: 100, () => {
    before = ask("bo", 1, "LANE {long_name(0)}")
    for _ in 0..2 {
      expect ask("ann", 1, "FETCH {long_plate(0)}") == "ERR disk_full"
    }

    expect ask("bo", 1, "LANE {long_name(0)}") == before

    make_space()
    expect ask("ann", 2, "FETCH {long_plate(0)}").starts_with("OK {long_name(0)} 98\n")
  })
}

test "a FETCH that's too large for the reserve doesn't keep its handheld from a smaller one" {
  with_server(`{"A": 9900, "B": 300}`, () => {
    expect ask("cy", 1, "PARK RED 300 {march(3)}") == "OK B"
    for index in 0..99 {
      expect ask("cy", index + 2, "PARK {long_plate(index)} 100 {march(3)}") == "OK A"
    }

    expect ask("cy", 101, "DONE") == "OK"
    before = ask("ann", 1, "LANE A")
    start([])  // This leaves the store's journal with no space of its own.
    fill_disk()
    expect ask("ann", 2, "FETCH {long_plate(0)}") == "ERR disk_full"
    expect ask("ann", 3, "LANE A") == before
    expect ask("ann", 4, "FETCH RED") == "OK B 0"
  })
}

test "on a full disk, any form of DONE ends a job that holds a hundred lanes" {
  with_server(layout_of(1, 10_000), () => {
    for index in 0..100 {
      expect ask("ann", index + 1, "PARK {long_plate(index)} 100 {march(3)}").starts_with("OK")
    }

    // Each other lane has room for just one of those cars.
    others = List.filled_by(99, index => ", \"{long_name(index + 1)}\": 100")
    write_file("lanes.json", "\{\"{long_name(0)}\": 10000{others.join("")}}")
    start([])
    expect ask("ann", 101, "FETCH {long_plate(0)}").ends_with(long_name(99))

    start([])
    fill_disk()

    // A busy reply is saved with the whole job that it quotes, which is too large for the reserve.
    expect ask("cy", 1, "FETCH {long_plate(99)}") == "ERR disk_full"
    (handheld, request) =
      each(("ann", "DONE"), ("bo", "DONE {long_name(50)}"), ("bo", "DONE {long_name(50)} ann"))
    expect ask(handheld, 102, request) == "OK"
    expect ask("cy", 2, "FETCH {long_plate(99)}") == "OK {long_name(99)} 0"
  })
}

test "the reserve takes a DONE whose holder's name fills the datagram" {
  with_full_disk(lane_count: 1, depth: 1, car_length: 100, () => {
    words = "{token_of("ann")} 1 DONE {long_name(0)} "
    name = List.filled(512 - words.size, each(u8('x'), u8(0xff)))
    for _ in 0..2 { expect send_datagram("ann", concat([words, name])) == "1 OK" }
  })
}

test "the reserve lasts for hundreds of FETCHes, and the next waits until there's space again" {
  with_full_disk(lane_count: 20, depth: 50, car_length: 100, () => {
    // Each is the car at the open end of its lane.
    plates = List.filled_by(1_000, index => long_plate(index % 20 * 50 + 49 - index / 20))
    var count = 0
    while ask("ann", count + 1, "FETCH {plates[count]}").starts_with("OK") { count += 1 }

    expect count >= 200
    next = "FETCH {plates[count]}"
    expect ask("ann", count + 1, next) == "ERR retry"

    power_loss()
    start([])
    expect ask("bo", 1, "WHERE {plates[count - 1]}") == "ERR no_such_car"
    expect ask("bo", 2, "WHERE {plates[count]}").starts_with("OK")

    make_space()
    expect ask("ann", count + 1, next) == "OK {long_name(count % 20)} 0"
  })
}
