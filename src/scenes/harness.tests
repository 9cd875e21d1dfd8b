// The tests in this folder are scenes, which run the real main on a simulated network, disk and
// clock. This file starts the server for them, sends its requests and sets its disk's state.
import server/scenarios { main_host, set_disk_fault, udp_connect_to, write_bytes }
import ../main

pub fn token_of(handheld: Str) -> Text { "{handheld.replace(" ", "-")}-0123456789abcdef" }

// The server's command line.
pub fn arguments(port: Int = 8090, folder: Str = "data") -> List<Text> {
  ["--listen=127.0.0.1:{port}", "--lanes=lanes.json", "--data={folder}"]
}

pub fn with_server(layout: Str, scenario: fn()) {
  handhelds = [
    "ann", "bo", "cy", "auditor", "foreman", "Gate  Ö 2", "North gate", "North  gate", "c y",
  ]
  tokens = handhelds.map(handheld => "{handheld}:{token_of(handheld)}").join(",")
  settings = ["HANDHELDS={tokens}"] + arguments()
  scenarios.run(
    main.main,
    settings: settings.map(it => it[..]),
    files: [("lanes.json", layout)],
    scenario,
  )
}

// ## Requests

// Sends a datagram from the named socket. Returns the reply, which is empty if there wasn't one.
pub fn send_datagram(socket: Str, datagram: [u8]) -> Text {
  udp_connect_to(socket, 8090)
  write_bytes(socket, datagram, 10s).bytes().utf8_lossy().trim_end()
}

// Sends a request, from the handheld's usual socket unless another is named. Returns the reply
// without its number, or none if there wasn't one, as may happen under faults.
pub fn try_ask(handheld: Str, number: Int, request: [u8], socket: Str? = none) -> Text? {
  reply = send_datagram(socket else handheld, concat(["{token_of(handheld)} {number} ", request]))
  if reply.is_empty() { return none }
  Text(reply.strip_prefix("{number} ") else panic("the reply has another number"))
}

// The same, for a request that has to be answered.
pub fn ask(handheld: Str, number: Int, request: [u8], socket: Str? = none) -> Text {
  try_ask(handheld, number, request, socket) else panic("no reply")
}

// A fault may double a datagram, so the socket that sent it may still hold a reply to the copy.
pub const new_socket = "ann-again"

// Ten in the morning, on this day of March.
pub fn march(day: Int) -> Text { "2027-03-{day.zero_pad(2)}T10:00:00Z" }

// What LANE says of each of these lanes.
pub fn listings(lanes: [Str]) -> List<Text> { lanes.map(name => ask("auditor", 1, "LANE {name}")) }

// ## The disk

// The store can still use its reserve, so a FETCH may work, and other commands get `ERR disk_full`.
pub fn fill_disk() {
  main_host().edit_disk(disk => { disk.free_bytes = 0 })
}

pub fn make_space() {
  main_host().edit_disk(disk => { disk.free_bytes = 1_000_000_000 })
}

// Not even the reserve can be written, so no refusal is saved, and commands get `ERR retry`.
pub fn fail_all_writes() { set_disk_fault(:full) }

pub fn mend_disk() { set_disk_fault(:ok) }
