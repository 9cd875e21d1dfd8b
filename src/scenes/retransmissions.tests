// Repeats, late copies and reused numbers, and LAST.
import random
import tasks
import server/scenarios {
  move_clock, power_loss, set_disk_fault, start, stored_rows, udp_connect_to, write_bytes,
}
import ./harness { ask, fill_disk, make_space, march, send_datagram, token_of, with_server }
import ./lots { draw_command, expect_fetched_once, with_six_cars, with_trapped_car }

with scenarios

test "a retransmission gets the first reply, even from a new address and after a restart" {
  with_server(`{"A": 1000}`, () => {
    for _ in 0..2 { expect ask("ann", 7, "PARK RED 500 {march(5)}") == "OK A" }

    power_loss()
    start([])
    expect ask("ann", 7, "PARK RED 500 {march(5)}", socket: "roaming") == "OK A"
  })
}

test "a repeat may have other spacing, but not another spelling of its plate or time" {
  with_server(`{"A": 900}`, () => {
    park = "PARK RED 300 {march(2)}"
    expect ask("ann", 7, park) == "OK A"
    expect ask("ann", 7, "PARK  RED\t300 {march(2)} \n") == "OK A"
    expect send_datagram("ann", "{token_of("ann")} 007 {park}") == "7 OK A"
    expect ask("ann", 7, "PARK red 300 {march(2)}") == "ERR number_reused"
    expect ask("ann", 7, "PARK RED 300 2027-03-02T12:00:00+02:00") == "ERR number_reused"
    expect ask("ann", 8, "LAST") == "OK 7\n{park}\nOK A"
  })
}

test "after the highest number that there is, any other command is stale" {
  with_server(`{"A": 900}`, () => {
    expect ask("ann", 9_223_372_036_854_775_807, "DONE") == "OK"
    expect ask("ann", 5, "DONE") == "ERR stale"
    expect ask("ann", 6, "LAST") == "OK 9223372036854775807\nDONE\nOK"
  })
}

test "a number that a handheld has used or passed runs nothing" {
  with_server(`{"A": 1000}`, () => {
    expect ask("ann", 7, "PARK RED 500 {march(5)}") == "OK A"
    expect ask("ann", 7, "PARK BLUE 500 {march(5)}") == "ERR number_reused"
    expect ask("ann", 6, "PARK BLUE 500 {march(5)}") == "ERR stale"
    expect ask("ann", 8, "DONE") == "OK"
    expect ask("bo", 6, "PARK BLUE 500 {march(5)}") == "OK A"
  })
}

test "a late copy of a FETCH doesn't take out a car that has come back" {
  with_server(`{"A": 1000, "B": 1000}`, () => {
    expect ask("ann", 1, "PARK RED 500 {march(5)}") == "OK A"
    expect ask("ann", 2, "DONE") == "OK"
    expect ask("bo", 1, "FETCH RED") == "OK A 0"
    expect ask("ann", 3, "PARK RED 500 {march(9)}") == "OK B"
    expect ask("ann", 4, "DONE") == "OK"
    expect ask("bo", 1, "FETCH RED") == "OK A 0"
    expect ask("cy", 1, "LANE B") == "OK 500 1\nRED 500 {march(9)}"
  })
}

test "a late copy of a PARK doesn't add a car that has left or was sent away" {
  with_server(`{"A": 500}`, () => {
    expect ask("ann", 1, "PARK RED 500 {march(5)}") == "OK A"
    expect ask("bo", 1, "PARK BLUE 500 {march(5)}") == "ERR no_room"
    expect ask("ann", 2, "DONE") == "OK"
    expect ask("cy", 1, "FETCH RED") == "OK A 0"
    expect ask("cy", 2, "DONE") == "OK"

    move_clock(24h * 400)
    expect ask("ann", 1, "PARK RED 500 {march(5)}") == "ERR stale"
    expect ask("bo", 1, "PARK BLUE 500 {march(5)}") == "ERR no_room"
    expect ask("cy", 3, "LANE A") == "OK 500 0"
  })
}

test "a handheld that has lost its memory can ask for its last command" {
  with_server(`{"A": 1000}`, () => {
    expect ask("ann", 7, "PARK RED 500 {march(5)}") == "OK A"
    expect ask("ann", 1, "LAST") == "OK 7\nPARK RED 500 {march(5)}\nOK A"
    expect ask("bo", 1, "LAST") == "OK 0"
  })
}

test "a retransmission isn't answered while the first copy is still on its way to disk" {
  with_server(`{"A": 1000}`, () => {
    set_disk_fault(:slow(3s))
    udp_connect_to("ann", 8090)
    datagram = "{token_of("ann")} 1 PARK RED 500 {march(5)}"
    for _ in 0..2 { expect write_bytes("ann", datagram, 1s).bytes().is_empty() }
    for _ in 0..2 { expect send_datagram("ann", []) == "1 OK A" }
  })
}

test "copies of a FETCH that arrive at once all get the same job" {
  with_trapped_car(() => {
    replies = simulate(only: [], () => {
      tasks.map_index(3, i => ask("ann", 1, "FETCH RED", socket: "route-{i}"))
    })

    expect replies.all(reply => reply == "OK A 1\nBLUE B")
    expect_fetched_once()
  })
}

// Ann's command may be refused for any reason, such as its number, its words or a full disk. Before
// she repeats it, there's space, another handheld sends a command, and the server may restart.
test "no repeat carries out a command that was refused" (seed: u32) {
  with_six_cars(() => {
    var rng = random.new(seed)
    for round in 1..=6 {
      other = ["bo", "c y", "North gate", "North  gate"][rng.below(4)]
      number = 6 + round + rng.below(3)
      command = draw_command(edit rng) + if rng.below(2) == 0 { " {other}" } else { "" }
      if rng.below(3) == 0 { fill_disk() }
      reply = ask("ann", number, command)

      make_space()
      _ = ask(other, round, draw_command(edit rng))
      if rng.below(4) == 0 { start([]) }
      if reply.starts_with("ERR") {
        saved = stored_rows()
        expect ask("ann", number, command) == reply and stored_rows() == saved
      }
    }
  })
}
