// Parses a datagram into a request. README.md describes the protocol.
import ./lane { LaneName }

pub const max_request_size = 512

pub type RequestNumber = Int where it >= 1

// Every request begins with the handheld's token, and a number that its reply repeats.
pub data Envelope { token: Str, number: RequestNumber, words: List<Str> }

pub type Request = lane(LaneName)

// What's wrong with a request's body. The handheld gets "ERR" and the case's name.
pub type BadRequest = bad_command | bad_lane

// Returns none for a datagram that isn't meant for this server.
pub fn open_envelope(datagram: [u8]) -> Envelope? {
  words = (try datagram.utf8()).words().list()
  [token, digits, ..] = words[..] else return none
  number = try RequestNumber.of(try digits.parse_digits(10))
  Envelope { token, number, words: copy words[2..] }
}

pub fn parse(words: [Str]) -> Request {
  match words {
    ["LANE", name] => :lane(LaneName.of(name.upper_ascii()) else fail BadRequest.bad_lane)
    else => fail BadRequest.bad_command
  }
}
