// These tests run the real main on a simulated network, disk and clock.
import server/scenarios { checkpoint, send_sigterm, udp_connect_to, write_bytes }

with scenarios

fn with_server(layout: Str, scenario: fn()) {
  scenarios.run(
    main,
    settings: ["--listen", "127.0.0.1:8090", "--lanes", "lanes.json", "--data", "data"],
    files: [("lanes.json", layout)],
    scenario,
  )
}

// Sends a datagram from this handheld. Returns the reply, which is empty if there wasn't one.
fn send(handheld: Str, request: Str) -> Text {
  udp_connect_to(handheld, 8090)
  write_bytes(handheld, request, 10s).bytes().utf8_lossy().trim_end()
}

test "a lane has the length that the layout gives it" {
  with_server(`{"A": 1000}`, () => {
    expect send("ann", "1 LANE a\n") == "1 OK 1000"
    expect send("ann", "2 LANE B") == "2 ERR no_such_lane"
    expect send("ann", "3 LANE ?") == "3 ERR bad_lane"
    expect send("ann", "4 WASH A") == "4 ERR bad_command"
  })
}

test "a shutdown is prompt and clean" {
  with_server(`{"A": 1000}`, () => {
    since = checkpoint()
    send_sigterm()
    expect since.exit_codes() == [0] and checkpoint().at - since.at < 1000
  })
}
