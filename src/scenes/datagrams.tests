// Which datagrams count as requests, and what a malformed one or a stranger is told.
import server/scenarios
import ./harness { ask, march, send_datagram, token_of, try_ask, with_server }

with scenarios

test "a datagram that isn't a request gets no reply" {
  with_server(`{"A": 1000}`, () => {
    expect send_datagram("stranger", [0xff, 0, 1]) == ""
    expect send_datagram("stranger", "1 ERR denied\n") == ""
    for request in ["LANE A", "0 LANE A", "-1 LANE A", "9223372036854775808 LANE A"] {
      expect send_datagram("ann", "{token_of("ann")} {request}") == ""
    }

    expect try_ask("ann", 1, "LANE A{" ".repeat(512)}") is none
    expect ask("ann", 1, "LANE A") == "OK 1000 0"
  })
}

test "a request may have 512 bytes, and no more" {
  with_server(`{"A": 900}`, () => {
    request = "{token_of("ann")} 1 LANE A"
    expect send_datagram("ann", request.pad_end(512)) == "1 OK 900 0"
    expect send_datagram("ann", request.pad_end(513)) == ""
  })
}

test "plates and lanes' names may be in lower case, but a request's own word may not" {
  with_server(`{"A": 1000}`, () => {
    expect ask("ann", 1, "PARK red 500 {march(5)}") == "OK A"
    expect ask("ann", 2, "LANE a") == "OK 500 1\nRED 500 {march(5)}"
    expect ask("ann", 3, "lane a") == "ERR bad_command"
    expect ask("ann", 4, "fetch RED") == "ERR bad_command"
  })
}

test "each part of a car is checked, and any real date will do" {
  with_server(`{"A": 1000}`, () => {
    expect ask("ann", 1, "PARK RED 450") == "ERR bad_command"
    expect ask("ann", 2, "PARK RÖD 450 {march(5)}") == "ERR bad_plate"
    expect ask("ann", 3, "PARK RED 99 {march(5)}") == "ERR bad_length"
    expect ask("ann", 4, "PARK RED 4.5 {march(5)}") == "ERR bad_length"
    expect ask("ann", 5, "PARK RED 450 2027-02-30T10:00:00Z") == "ERR bad_time"
    expect ask("ann", 6, "PARK RED 450 2027-03-05T10:00:00") == "ERR bad_time"
    expect ask("ann", 7, "PARK FAR 100 9999-12-31T23:59:59Z") == "OK A"
    expect ask("ann", 8, "PARK PAST 100 0000-01-01T00:00:00Z") == "OK A"
    expect ask("ann", 9, "LANE A")
      == "OK 800 2\nFAR 100 9999-12-31T23:59:59Z\nPAST 100 0000-01-01T00:00:00Z"
  })
}

test "a car may be 100 m long, and a plate or a lane's name may have 16 letters" {
  with_server(`{"A": 10000, "B": 100}`, () => {
    expect ask("ann", 1, "PARK BUS 10001 {march(2)}") == "ERR bad_length"
    expect ask("ann", 2, "PARK BUS 10000 {march(2)}") == "OK A"
    expect ask("ann", 3, "PARK ABCDEFGHIJKLMNOPQ 100 {march(2)}") == "ERR bad_plate"
    expect ask("ann", 4, "PARK ABCDEFGHIJKLMNOP 100 {march(2)}") == "OK B"
    expect ask("ann", 5, "LANE ABCDEFGHIJKLMNOPQ") == "ERR bad_lane"
    expect ask("ann", 6, "LANE ABCDEFGHIJKLMNOP") == "ERR no_such_lane"
  })
}

test "a plate in Latin-1 is refused, so that the handheld stops asking" {
  with_server(`{"A": 1000}`, () => {
    expect ask("ann", 1, concat(["PARK R", [0xd6], "D 450 {march(5)}"])) == "ERR bad_plate"
  })
}

// With a token, a number and a request's own words, this still fits in a datagram.
type Noise = List<u8> where it.size <= 400

// A handheld repeats a command until it's answered, so silence would leave it stuck.
test "whatever bytes follow a right token and a number, there's a reply" (noise: Noise, at: u8) {
  with_server(`{"A": 1000}`, () => {
    requests = [
      "",
      "PARK RED 500 {march(5)}",
      "UPDATE RED {march(9)}",
      "CLEAR {march(9)}",
      "FETCH RED",
      "DONE A",
      "DONE A bo",
      "CLOSE A",
      "OPEN A",
      "WHERE RED",
      "LANE A",
      "DUE {march(9)} RED {march(5)}",
    ]
    for index, request in requests {
      cut = at % (request.size + 1)
      body = concat([request[..cut], noise, request[cut..]])
      reply = ask("ann", index + 1, body)
      expect reply.starts_with("OK ")
        or reply.starts_with("ERR ")
        or (body.utf8_lossy().words().first() is some("DONE" | "CLEAR" | "CLOSE" | "OPEN")
          and reply == "OK")
    }
  })
}

// ## Strangers

test "a stranger is refused, in no more bytes than they sent" {
  with_server(`{"A": 1000}`, () => {
    expect ask("stranger", 1, "LANE A") == "ERR denied"
    expect send_datagram("stranger", "x 1 LANE A") == ""
  })
}

test "a stranger gets the same replies whatever is parked, and changes nothing" {
  with_server(`{"A": 1000}`, () => {
    is_parked = each(false, true)
    if is_parked { expect ask("ann", 1, "PARK RED 500 {march(5)}") == "OK A" }
    before = ask("bo", 1, "LANE A")

    requests = [
      "PARK RED 500 {march(5)}",
      "FETCH RED",
      "UPDATE RED {march(9)}",
      "CLEAR {march(9)}",
      "DONE",
      "DONE A",
      "DONE A ann",
      "CLOSE A",
      "OPEN A",
      "WHERE RED",
      "LANE A",
      "DUE {march(9)}",
      "LAST",
    ]
    near_misses = ["ann", token_of("ann").upper_ascii(), token_of("ann") + "0", token_of("an")]
    for request in requests {
      for token in near_misses {
        for number in 1..=2 {
          datagram = "{token} {number} {request}".pad_end(20)
          expect send_datagram("stranger", datagram) == "{number} ERR denied"
        }
      }
    }

    expect ask("bo", 1, "LANE A") == before
    expect ask("ann", 2, "PARK BLUE 500 {march(5)}") == "OK A"
  })
}
