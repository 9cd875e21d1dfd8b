// These tests run the real main on a simulated network, disk and clock.
import server/scenarios {
  checkpoint, run_command, send_sigterm, udp_connect_to, write_bytes, write_file,
}

with scenarios

fn token_of(handheld: Str) -> Text { "{handheld}-0123456789abcdef" }

fn with_server(layout: Str, scenario: fn()) {
  tokens = ["ann", "bo", "cy"].map(handheld => "{handheld}:{token_of(handheld)}").join(",")
  scenarios.run(
    main,
    settings: [
      "HANDHELDS={tokens}",
      "--listen=127.0.0.1:8090",
      "--lanes=lanes.json",
      "--data=data",
    ],
    files: [("lanes.json", layout)],
    scenario,
  )
}

// Sends a datagram from the named socket. Returns the reply, which is empty if there wasn't one.
fn send_datagram(socket: Str, datagram: [u8]) -> Text {
  udp_connect_to(socket, 8090)
  write_bytes(socket, datagram, 10s).bytes().utf8_lossy().trim_end()
}

fn send(handheld: Str, request: Str) -> Text {
  send_datagram(handheld, "{token_of(handheld)} {request}")
}

test "a lane has the length that the layout gives it" {
  with_server(`{"A": 1000}`, () => {
    expect send("ann", "1 LANE a\n") == "1 OK 1000"
    expect send("ann", "2 LANE B") == "2 ERR no_such_lane"
    expect send("ann", "3 LANE ?") == "3 ERR bad_lane"
    expect send("ann", "4 WASH A") == "4 ERR bad_command"
  })
}

test "a stranger is refused, in no more bytes than they sent" {
  with_server(`{"A": 1000}`, () => {
    expect send("stranger", "1 LANE A") == "1 ERR denied"
    expect send_datagram("stranger", "x 1 LANE A") == ""
  })
}

test "a datagram that isn't a request gets no reply" {
  with_server(`{"A": 1000}`, () => {
    expect send_datagram("stranger", [0xff, 0, 1]) == ""
    expect send_datagram("stranger", "1 ERR denied\n") == ""
    for request in ["LANE A", "0 LANE A", "-1 LANE A", "9223372036854775808 LANE A"] {
      expect send("ann", request) == ""
    }

    expect send("ann", "1 LANE A{" ".repeat(512)}") == ""
    expect send("ann", "1 LANE A") == "1 OK 1000"
  })
}

test "the server doesn't start with a layout that makes no sense" {
  with_server(`{"A": 1000}`, () => {
    send_sigterm()
    write_file("lanes.json", each(`{}`, `{"A": 0}`, `{"a b": 500}`, `{"A": 500, "A": 600}`))
    expect run_command("--listen=127.0.0.1:8090 --lanes=lanes.json --data=data").exit_code == 2
  })
}

test "a shutdown is prompt and clean" {
  with_server(`{"A": 1000}`, () => {
    since = checkpoint()
    send_sigterm()
    expect since.exit_codes() == [0] and checkpoint().at - since.at < 1000
  })
}
