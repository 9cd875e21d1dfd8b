// Runs the built server on the largest lot that the limits allow: 10,000 lanes of 100 m, with 1 m
// cars and the longest labels. A million PARKs would take hours, so this writes the store itself.
import exec
import io
import net
import settings
import tasks
import time
import server/rules
import server/saved_state
import ../src/lane { Car, Lane, LaneName, Plate }
import ../src/lot { Lot }
import ../src/state { database }

const lane_count = 10_000

fn token_of(handheld: Str) -> Text { "{handheld}-0123456789abcdef" }

fn lane_name(lane: Int) -> LaneName { "LANE-{lane.zero_pad(11)}" }

// `depth` counts from the closed end.
fn plate(lane: Int, depth: Int) -> Plate { "PLATE-{lane.zero_pad(6)}-{depth.zero_pad(3)}" }

fn in_2030(seconds_early: Int = 0) -> Moment { Moment.from_seconds(1_900_000_000 - seconds_early) }

// Replaces whatever is in the lot. `leaves` is given each car's lane and depth.
fn fill_lot(cars_per_lane: Int, leaves: fn(Int, Int) -> Moment) {
  var lot = Lot { lanes: Map() }
  for index in 0..lane_count {
    var lane = Lane(10_000)
    for depth in 0..cars_per_lane {
      if lane.room() < 100 { panic("too many cars for a lane") }
      lane.push(Car { plate: plate(index, depth), length: 100, leaves: leaves(index, depth) })
    }

    lot.lanes[lane_name(index)] = lane
  }

  with saved_state.Store = database.open_in("data") {
    for batch in lot.lanes.entry_list().chunks(100) {
      part = Lot { lanes: Map.of(batch, entry => (entry.key, entry.value)) }
      database.change(rules.no_caller(), (state, _) => state.save_lot(part))
    }
  }
}

// Starts the server, and kills it once the scenario has ended.
fn with_server(scenario: fn(net.Socket)) {
  program = Env.get("PROGRAM") else panic("PROGRAM isn't set")
  port = settings.port("PORT") else panic("PORT isn't set")
  command =
    exec.any_program(program, ["--listen=127.0.0.1:{port}", "--lanes=lanes.json", "--data=data"])

  // README.md says that this much memory is enough.
  handhelds = "ann:{token_of("ann")},bo:{token_of("bo")}"
  variables = [exec.any_env("HANDHELDS", handhelds), exec.any_env("STET_MEMORY", "512M")]
  :started(server) = exec.start(command, exec.Start {
    output: :pipe,
    error: :inherit,
    settings: variables,
  }) else panic("the server didn't start")

  if Exec.stream(server, :output)?.next() is none { panic("the server didn't start") }

  :ok(socket) = Udp.connect("127.0.0.1", port) else panic("can't open a socket")
  scenario(socket)
  _ = exec.stop(server, :kill, 10s)
}

fn check(socket: net.Socket, number: Int, request: Str, expected: Str, handheld: Str = "ann") {
  started = Clock.monotonic()
  _ = Udp.write(socket, "{token_of(handheld)} {number} {request}")
  var reply = List<u8>()
  :ok(_, _) = tasks.limit_waits(30s, () => Udp.receive(socket, edit reply, 8_192))
    else panic("no reply to {request}")
  Console.print("{request}: {(Clock.monotonic() - started).ms()} ms")
  if reply.utf8_lossy() != "{number} {expected}\n" {
    Console.print(reply.utf8_lossy())
    panic("that's the wrong reply")
  }
}

// The reply that moves `count` cars from in front of a lane's deepest one.
fn job(from: Int, count: Int, to: fn(Int) -> Int) -> Text {
  moves = List.filled_by(count, index => "\n{plate(from, index + 1)} {lane_name(to(index))}")
  "OK {lane_name(from)} {count}{moves.join("")}"
}

// Every lane has room for one car, so each move weighs them all and each goes to a different lane.
// These are the slowest commands, and the ones that save the most.
fn check_one_space_per_lane() {
  fill_lot(99, (_, _) => in_2030())
  with_server(socket => {
    update = "UPDATE {plate(9_999, 0)} 2029-01-01T00:00:00Z"
    check(socket, 1, update, job(9_999, 98, index => index))
    check(socket, 2, "FETCH {plate(9_998, 0)}", job(9_998, 98, index => 98 + index))
  })

  with_server(socket => {
    check(socket, 2, "FETCH {plate(9_998, 0)}", job(9_998, 98, index => 98 + index))
    check(socket, 3, "LANE {lane_name(9_998)}", "OK 10000 0")

    // Ann holds 99 lanes, so this is worked out around them, and gets the longest refusal.
    fetch = "FETCH {plate(100, 0)}"
    anns_job = "FETCH {plate(9_998, 0)}\n{job(9_998, 98, index => 98 + index)}"
    check(socket, 1, fetch, "ERR busy {lane_name(100)}\nann\n{anns_job}", handheld: "bo")
    update = "UPDATE {plate(9_997, 0)} 2029-01-01T00:00:00Z"
    check(socket, 2, update, job(9_997, 98, index => 196 + index), handheld: "bo")
    check(socket, 3, "DONE {lane_name(100)}", "OK", handheld: "bo")
    check(socket, 2, "FETCH {plate(9_998, 0)}", "ERR taken_over")
  })
}

fn check_full_lot() {
  fill_lot(100, (_, _) => in_2030())
  with_server(socket => {
    park = "PARK NEW 100 2029-01-01T00:00:00Z"
    check(socket, 4, park, "ERR no_room")
    check(socket, 5, "FETCH {plate(9_999, 0)}", job(9_999, 99, _ => 9_999))
    check(socket, 6, park, "OK {lane_name(9_999)}")
    check(socket, 7, "WHERE NEW", "OK {lane_name(9_999)} 0\nNEW 100 2029-01-01T00:00:00Z")
  })
}

// This is the slowest DUE. Each car leaves before all those that came before it, so it enters the
// page, and it's only known to be free once all those in front of it have been looked at.
fn check_all_due() {
  fill_lot(100, (lane, depth) => in_2030(seconds_early: 100 * lane + depth))
  lines = List.filled_by(100, in_front => {
    leaves = time.Timestamp.of(in_2030(seconds_early: 999_999 - in_front))
    "\n{plate(9_999, 99 - in_front)} {leaves} {lane_name(9_999)} {in_front}"
  })

  with_server(socket => {
    due = "DUE 2031-01-01T00:00:00Z"
    check(socket, 8, due, "OK 1000000 0{lines[..50].join("")}")
    cursor = lines[49].words().list()[..2].join(" ")
    check(socket, 9, "{due} {cursor}", "OK 1000000 0{lines[50..].join("")}")
  })
}

// A lot in which a CLEAR has to dig a second time, down to the due car itself. Every lane has room,
// but an early car at its open end. In the last lane, it's at the closed end.
fn fill_for_second_dig() {
  fill_lot(99, (lane, depth) => {
    is_early = depth == if lane == 9_999 { 0 } else { 98 }
    in_2030(seconds_early: if is_early { 1 + lane } else { 0 })
  })
}

fn second_dig_job() -> Text {
  going_back = List.filled_by(98, index => "\n{plate(9_999, index + 1)} {lane_name(9_999)}")
  "OK {lane_name(9_999)} 99{going_back.join("")}\n{plate(9_999, 0)} {lane_name(9_998)}"
}

// This is the slowest CLEAR, since it's worked out twice. The first dig backs out the 98 cars in
// the due car's way. Each is weighed against the whole lot and goes back, which leaves that car
// trapped. So that plan is thrown away, and a second dig backs out the due car too.
fn check_second_dig() {
  fill_for_second_dig()
  with_server(socket => {
    clear = "CLEAR 2031-01-01T00:00:00Z"
    check(socket, 10, clear, second_dig_job())
    check(socket, 11, clear, "OK")
  })
}

// The same lot, but the cars come out of a closed lane. A CLEAR has to put them back, since they'd
// trap a free car anywhere else, and a FETCH spreads them over the others.
fn check_closed_lane() {
  fill_for_second_dig()
  lane = lane_name(9_999)
  with_server(socket => {
    check(socket, 12, "CLOSE {lane}", "OK")
    check(socket, 13, "CLEAR 2031-01-01T00:00:00Z", second_dig_job())
    moves = List.filled_by(97, index => "\n{plate(9_999, index + 2)} {lane_name(index)}")
    check(socket, 14, "FETCH {plate(9_999, 1)}", "OK {lane} 97{moves.join("")}")
  })

  with_server(socket => {
    check(socket, 15, "LANE {lane}", "OK 10000 0 closed")
    check(socket, 16, "OPEN {lane}", "OK")
    check(socket, 17, "PARK NEW 100 2031-01-01T00:00:00Z", "OK {lane}")
  })
}

fn main() {
  lengths = List.filled_by(lane_count, index => "\"{lane_name(index)}\": 10000")
  io.save("lanes.json", "\{{lengths.join(",")}}")
  check_one_space_per_lane()
  check_full_lot()
  check_all_due()
  check_second_dig()
  check_closed_lane()
}
