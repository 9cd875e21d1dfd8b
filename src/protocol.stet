// Parses a datagram into a request. README.md describes the protocol.
import ./lane { LaneName }

pub const max_request_size = 512

pub type RequestNumber = Int where it >= 1

// Every request is a number and then a body, which can be refused by that number if it's wrong.
pub data Envelope { number: RequestNumber, words: List<Str> }

pub type Request = lane(LaneName)

// What's wrong with a request's body. The handheld gets "ERR" and the case's name.
pub type BadRequest = bad_command | bad_lane

// Returns none for a datagram that isn't meant for this server.
pub fn open_envelope(datagram: [u8]) -> Envelope? {
  words = (try datagram.utf8()).words().list()
  [digits, ..] = words[..] else return none
  Envelope { number: try RequestNumber.of(try digits.parse_digits(10)), words: copy words[1..] }
}

pub fn parse(words: [Str]) -> Request {
  match words {
    ["LANE", name] => :lane(LaneName.of(name.upper_ascii()) else fail BadRequest.bad_lane)
    else => fail BadRequest.bad_command
  }
}
