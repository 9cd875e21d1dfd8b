// Ending another handheld's job, with `DONE lane` or `DONE lane holder`.
import random
import server/scenarios { power_loss, start }
import ./harness { ask, march, send_datagram, token_of, with_server }
import ./lots { with_ann_in_lane_a }

with scenarios

test "another attendant can finish a job, and its handheld is then told so" {
  with_ann_in_lane_a(() => {
    expect ask("ann", 3, "FETCH RED") == "OK A 1\nBLUE A"
    expect ask("bo", 1, "DONE Z") == "ERR no_such_lane"
    expect ask("bo", 2, "DONE ?") == "ERR bad_lane"
    expect ask("bo", 2, "DONE ? B C") == "ERR bad_lane"
    expect ask("cy", 1, "DONE A B C") == "ERR other_holder"
    expect ask("bo", 2, "DONE B") == "OK"
    expect ask("ann", 3, "FETCH RED") == "OK A 1\nBLUE A"
    expect ask("bo", 3, "DONE a") == "OK"

    power_loss()
    start([])
    expect ask("ann", 3, "FETCH RED") == "ERR taken_over"
    expect ask("ann", 3, "FETCH BLUE") == "ERR number_reused"
    expect ask("ann", 4, "LAST") == "OK 3\nFETCH RED\nERR taken_over"
    expect ask("bo", 4, "FETCH BLUE") == "OK A 0"
  })
}

test "a DONE for one lane frees the whole job, and its repeat doesn't end a later one" {
  with_ann_in_lane_a(() => {
    expect ask("ann", 3, "UPDATE BLUE {march(6)}") == "OK A 1\nBLUE B"
    expect ask("bo", 1, "DONE B") == "OK"
    expect ask("cy", 1, "FETCH RED") == "OK A 0"
    expect ask("ann", 4, "FETCH BLUE") == "OK B 0"
    expect ask("bo", 1, "DONE B") == "OK"
    expect ask("bo", 2, "PARK GREEN 300 {march(2)}") == "ERR busy A\ncy\nFETCH RED\nOK A 0"
    expect ask("ann", 4, "FETCH BLUE") == "OK B 0"
  })
}

test "a DONE for any lane, even one that isn't there, ends its own handheld's job" {
  with_ann_in_lane_a(() => {
    (lane, reply) = each(("A", "OK"), ("B", "OK"), ("Z", "ERR no_such_lane"))
    for _ in 0..2 { expect ask("ann", 3, "DONE {lane}") == reply }
    expect ask("bo", 1, "FETCH BLUE") == "OK A 0"
  })
}

// ## Naming the holder

test "a DONE that names the holder takes over that handheld's job, and nobody else's" {
  with_ann_in_lane_a(() => {
    expect ask("bo", 1, "DONE A ANN") == "ERR other_holder"
    expect ask("bo", 2, "DONE a ann") == "OK"
    expect ask("ann", 2, "PARK BLUE 300 {march(3)}") == "ERR taken_over"
    expect ask("bo", 3, "FETCH BLUE") == "OK A 0"
    expect ask("cy", 1, "DONE A ann") == "ERR other_holder"
    expect ask("cy", 2, "FETCH RED") == "ERR busy A\nbo\nFETCH BLUE\nOK A 0"
    expect ask("bo", 3, "FETCH BLUE") == "OK A 0"
  })
}

test "a DONE ends its own handheld's job, whoever it names and whatever it's told" {
  with_ann_in_lane_a(() => {
    expect ask("bo", 1, "PARK GREY 300 {march(1)}") == "OK B"
    (words, reply) =
      each(("A cy", "OK"), ("B cy", "ERR other_holder"), ("Z cy", "ERR no_such_lane"))
    for _ in 0..2 { expect ask("ann", 3, "DONE {words}") == reply }
    expect ask("cy", 1, "DONE A nobody") == "OK"
    expect ask("cy", 2, "FETCH BLUE") == "OK A 0"
    expect ask("bo", 1, "PARK GREY 300 {march(1)}") == "OK B"
  })
}

test "a holder's name may have spaces, and all that follows the lane is part of it" {
  with_server(`{"A": 1000}`, () => {
    holder = "Gate  Ö 2"
    expect ask(holder, 1, "PARK RED 500 {march(5)}") == "OK A"
    expect ask("ann", 1, "FETCH RED").lines()[1] == holder
    expect ask("cy", 1, "DONE A {holder} now") == "ERR other_holder"
    expect ask("ann", 2, "DONE A Gate") == "ERR other_holder"
    expect ask("ann", 3, "DONE A {holder}") == "OK"
    expect ask("ann", 4, "FETCH RED") == "OK A 0"
    expect ask("bo", 1, "DONE A {holder}") == "ERR other_holder"
  })
}

test "a DONE tells apart two holders whose names differ only in spacing" {
  with_server(`{"A": 900}`, () => {
    for handheld in ["North gate", "North  gate"] { expect ask(handheld, 1, "DONE") == "OK" }

    expect ask("North gate", 2, "PARK RED 300 {march(2)}") == "OK A"
    expect ask("ann", 1, "DONE A North  gate") == "ERR other_holder"
    expect ask("ann", 2, "DONE A North gate \n") == "OK"
    expect ask("North gate", 2, "PARK RED 300 {march(2)}") == "ERR taken_over"

    expect ask("North  gate", 2, "PARK BLUE 300 {march(1)}") == "OK A"
    expect ask("ann", 3, "DONE A North gate") == "ERR other_holder"
    expect ask("ann", 4, "DONE A North  gate") == "OK"
  })
}

test "the spaces in a holder's name are part of the command, and LAST keeps it to one line" {
  with_server(`{"A": 900}`, () => {
    expect ask("North gate", 1, "PARK RED 300 {march(2)}") == "OK A"
    expect ask("ann", 1, "DONE A North  gate") == "ERR other_holder"
    expect ask("ann", 1, " DONE  A\tNorth  gate\r\n") == "ERR other_holder"
    expect ask("ann", 1, "DONE A North gate") == "ERR number_reused"
    expect ask("ann", 2, "LAST") == "OK 1\nDONE A North  gate\nERR other_holder"

    expect ask("ann", 3, "DONE A x\r\nOK") == "ERR other_holder"
    expect ask("ann", 4, "LAST") == "OK 3\nDONE A x  OK\nERR other_holder"
    expect ask("North gate", 1, "PARK RED 300 {march(2)}") == "OK A"
  })
}

test "the repeat of a DONE that names a new handheld doesn't end that handheld's first job" {
  with_server(`{"A": 900}`, () => {
    expect ask("ann", 1, "DONE A c y") == "OK"
    expect ask("c y", 1, "PARK X 300 {march(1)}") == "OK A"
    expect ask("ann", 1, "DONE A c y") == "OK"
    expect ask("c y", 1, "PARK X 300 {march(1)}") == "OK A"
    expect ask("ann", 2, "DONE A B C") == "ERR other_holder"
    expect ask("ann", 3, "DONE A c y") == "OK"
    expect ask("c y", 1, "PARK X 300 {march(1)}") == "ERR taken_over"
  })
}

// Pieces of names that are easy to take for each other. A name may have U+FFFD, which is also what
// a byte that isn't UTF-8 turns into.
const name_middles: List<Text> = ["", " ", "  ", "\u{a0}", "\u{fffd}", "-"]

fn draw_gap(edit rng: random.Rng) -> Text { [" ", "  ", "\t", "\r\n"][rng.below(4)] }

test "a DONE ends another's job just if it has the very bytes of that handheld's name" (seed: u32) {
  with_server(`{"A": 900}`, () => {
    names = name_middles.map(middle => "n{middle}g")
    pairs = List.filled_by(names.size, index => "{names[index]}:TOKEN-{index}")
    start(["HANDHELDS=ann:{token_of("ann")},{pairs.join(",")}"])
    for index in 0..names.size {
      expect send_datagram("other", "TOKEN-{index} 1 DONE") == "1 OK"
    }

    var rng = random.new(seed)
    holder = rng.below(names.size)
    job = "TOKEN-{holder} 2 PARK RED 300 {march(2)}"
    expect send_datagram("other", job) == "2 OK A"

    var wrong = names.filter(name => name != names[holder]).map(name => copy name.bytes)
    wrong.append([concat(["n", [0xff], "g"]), concat(["n\tg"]), concat(["n\ng"])])
    wrong.append([concat([names[holder].upper_ascii()]), concat([names[holder], " g"])])
    for index, name in wrong + [copy names[holder].bytes] {
      words =
        concat(["DONE", draw_gap(edit rng), "A", draw_gap(edit rng), name, draw_gap(edit rng)])
      is_right = index == wrong.size
      expect ask("ann", index + 1, words) == if is_right { "OK" } else { "ERR other_holder" }
      expect send_datagram("other", job) == if is_right { "2 ERR taken_over" } else { "2 OK A" }
    }
  })
}
