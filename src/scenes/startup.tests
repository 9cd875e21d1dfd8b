// Starting and stopping the server, and the settings that it refuses.
import random
import server/scenarios {
  checkpoint, main_host, run_command, send_sigterm, start, stored_rows, write_file,
}
import ./harness { arguments, ask, march, send_datagram, token_of, with_server }

with scenarios

// Stops the server, and starts it with these settings and whatever is in the lanes file. It has to
// exit with 2 and leave the saved rows alone. Returns what it logged.
fn refused_start(settings: [Text] = []) -> Text {
  send_sigterm()
  saved = stored_rows()
  since = checkpoint()
  start(settings)
  expect since.exit_codes() == [2] and stored_rows() == saved
  since.log_lines().join("\n")
}

test "a shutdown is prompt and clean" {
  with_server(`{"A": 1000}`, () => {
    since = checkpoint()
    send_sigterm()
    expect since.exit_codes() == [0] and checkpoint().at - since.at < 1000
  })
}

// ## The data folder

test "a second server can't have the same data, and DATA_THERE makes no new folder" {
  with_server(`{"A": 900}`, () => {
    expect ask("ann", 1, "PARK RED 300 {march(2)}") == "OK A"
    expect run_command(arguments(port: 8091).join(" ")).exit_code == 3

    mistyped = arguments(port: 8091, folder: "dta").join(" ")
    expect run_command("DATA_THERE=1 {mistyped}").exit_code == 2
    main_host().edit_disk(disk => {
      expect disk.folders.has("data") and not disk.folders.has("dta")
    })

    expect ask("ann", 2, "WHERE RED") == "OK A 0\nRED 300 {march(2)}"
  })
}

// ## The lanes file

test "the server doesn't start with a layout that makes no sense" {
  with_server(`{"A": 1000}`, () => {
    write_file("lanes.json", each(`{}`, `{"A": 0}`, `{"a b": 500}`, `{"A": 500, "A": 600}`))
    expect refused_start().contains("lanes.json")
  })
}

test "the server doesn't start with a lower-case name, too long a lane or too many lanes" {
  with_server(`{"A": 900}`, () => {
    too_many = List.filled_by(10_001, index => "\"L{index}\": 900").join(",")
    write_file("lanes.json", each(`{"a": 900}`, `{"A": 10001}`, "\{{too_many}}"))
    expect refused_start().contains("lanes.json")

    write_file("lanes.json", `{"A": 900}`)
    start([])
    expect ask("ann", 1, "LANE A") == "OK 900 0"
  })
}

test "the server doesn't start with a layout that would lose a car" {
  with_server(`{"A": 1000}`, () => {
    expect ask("ann", 1, "PARK RED 450 {march(5)}") == "OK A"
    expect ask("ann", 2, "DONE") == "OK"
    write_file("lanes.json", each(`{"B": 1000}`, `{"A": 449}`))
    expect refused_start().contains("has no room for the cars")

    write_file("lanes.json", `{"A": 450}`)
    start([])
    expect ask("ann", 2, "LANE A") == "OK 0 1\nRED 450 {march(5)}"
  })
}

test "the server doesn't start without a lane that an attendant is still emptying" {
  with_server(`{"A": 900, "B": 900}`, () => {
    expect ask("cy", 1, "CLOSE B") == "OK"
    expect ask("cy", 2, "PARK RED 400 {march(2)}") == "OK A"
    expect ask("cy", 3, "PARK BLUE 400 {march(3)}") == "OK A"
    expect ask("cy", 4, "OPEN B") == "OK"
    expect ask("ann", 1, "CLOSE A") == "OK"
    expect ask("ann", 2, "FETCH RED") == "OK A 1\nBLUE B"

    write_file("lanes.json", `{"B": 900}`)
    expect refused_start().contains("lane A, which ann holds")

    write_file("lanes.json", `{"A": 1000, "B": 900}`)
    start([])
    expect ask("ann", 3, "LANE A") == "OK 1000 0 closed"
    expect ask("bo", 1, "OPEN A") == "OK"
    expect ask("bo", 2, "PARK VAN 900 {march(9)}") == "ERR busy A\nann\nFETCH RED\nOK A 1\nBLUE B"
    expect ask("bo", 3, "DONE A ann") == "OK"

    write_file("lanes.json", `{"B": 900}`)
    start([])
    expect ask("ann", 4, "LANE A") == "ERR no_such_lane"
  })
}

// ## HANDHELDS

test "the server doesn't start if a name has two tokens, but names may differ just in case" {
  with_server(`{"A": 900}`, () => {
    start(["HANDHELDS=gate:ONE"])
    expect send_datagram("one", "ONE 1 PARK RED 300 {march(2)}") == "1 OK A"

    log = refused_start(["HANDHELDS={each("gate:ONE,gate:TWO", `{"ONE":"gate","TWO":"gate"}`)}"])
    expect log.contains("gate has more than one token")
    expect not log.contains("ONE") and not log.contains("TWO")

    start(["HANDHELDS=gate:TWO,Gate:ONE"])
    expect send_datagram("two", "TWO 1 PARK RED 300 {march(2)}") == "1 OK A"
    expect send_datagram("one", "ONE 2 PARK BLUE 300 {march(1)}")
      == "2 ERR busy A\ngate\nPARK RED 300 {march(2)}\nOK A"
  })
}

test "a handheld that's taken out keeps its holds, and has its numbers under a new token" {
  with_server(`{"A": 900}`, () => {
    park = "PARK RED 300 {march(2)}"
    expect ask("ann", 1, park) == "OK A"

    start(["HANDHELDS=bob:{token_of("bob")}"])
    expect ask("ann", 1, park) == "ERR denied"
    expect ask("bob", 1, "FETCH RED") == "ERR busy A\nann\n{park}\nOK A"
    expect ask("bob", 2, "DONE A ann") == "OK"
    expect ask("bob", 3, "FETCH RED") == "OK A 0"

    start(["HANDHELDS=bob:{token_of("bob")},ann:NEW"])
    expect send_datagram("ann", "NEW 1 {park}") == "1 ERR taken_over"
  })
}

// Writes these names and tokens as pairs, or as JSON with any spacing and escapes.
fn draw_handhelds(edit rng: random.Rng, handhelds: [(Text, Text)]) -> Text {
  if rng.below(2) == 0 {
    return handhelds.map(((name, token)) => "{name}:{token}").join(",")
  }

  gap = ["", " ", "\n"][rng.below(3)]
  members = handhelds.map(((name, token)) => {
    spelling = if rng.below(2) == 0 { name.replace("a", `\u0061`) } else { name }
    "\"{token}\"{gap}:{gap}\"{spelling}\""
  })

  "{gap}\{{members.join(",{gap}")}}{gap}"
}

test "however HANDHELDS is written, the server starts just if no two share a name" (seed: u32) {
  with_server(`{"A": 900}`, () => {
    var rng = random.new(seed)
    names: List<Text> = ["gate", "Gate", "gate 2", "gate  2", "gäte", "van"]
    handhelds = List.filled_by(1 + rng.below(4), index => {
      (names[rng.below(names.size)], "SECRET{["", ":", ":gate:"][rng.below(3)]}{index}")
    })

    setting = "HANDHELDS={draw_handhelds(edit rng, handhelds)}"
    since = checkpoint()
    shared_names = names.filter(name => handhelds.count(it => it.0 == name) > 1)
    if shared_names.is_empty() {
      start([setting])

      // Each has numbers of its own.
      for (_, token) in handhelds {
        expect send_datagram(token, "{token} 1 LAST") == "1 OK 0"
        expect send_datagram(token, "{token} 1 DONE") == "1 OK"
      }
    } else {
      log = refused_start([setting]).replace("\"", "")
      expect shared_names.any(name => log.contains("name {name} has more than one token"))
    }

    expect not since.was_logged("SECRET")
  })
}
