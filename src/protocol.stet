// Parses a datagram into a request. README.md describes the protocol.
import time
import ./due { Cursor }
import ./lane { Car, LaneName, Length, Plate }
import ./wording { cut_word, words_of }

pub const max_request_size = 512

pub type RequestNumber = Int where it >= 1

// Every request begins with the handheld's token, and a number that its reply repeats.
pub data Envelope { token: Str, number: RequestNumber, words: List<[u8]> }

// A command changes what's saved, and a query only reads.
pub type Request = command(Command) | query(Query)
pub type Command = car(CarCommand) | done(Takeover?) | set_closed(lane: LaneName, is_closed: Bool)

pub type CarCommand =
  | park(Car)
  | fetch(Plate)
  | update(plate: Plate, leaves: Moment)
  | clear(due_by: Moment)

pub type Query = locate(Plate) | lane(LaneName) | due(due_by: Moment, after: Cursor?) | last

// Asks to end the job that holds a lane. If it names a holder, it spares anyone else's job. The
// name is kept as bytes, since one that isn't UTF-8 mustn't turn into some handheld's.
pub data Takeover { lane: LaneName, holder: List<u8>? = none }

// What's wrong with a request's body. The handheld gets "ERR" and the case's name.
pub type BadRequest = bad_command | bad_lane | bad_plate | bad_length | bad_time

// Returns none for a datagram that isn't meant for this server.
pub fn open_envelope(datagram: [u8]) -> Envelope? {
  (token, rest) = cut_word(datagram)
  (digits, body) = cut_word(rest)
  number = try RequestNumber.of(try digits.parse_digits(10))

  // The body may be in any encoding, since a handheld has to be told what's wrong with it.
  Envelope { token: try token.utf8(), number, words: words_of(body) }
}

pub fn parse(words: [[u8]]) -> Request fails BadRequest {
  match words {
    ["PARK", plate, length, leaves] => {
      car = Car {
        plate: parse_plate(plate),
        length: parse_length(length),
        leaves: parse_time(leaves),
      }

      :command(:car(:park(car)))
    }
    ["FETCH", plate] => :command(:car(:fetch(parse_plate(plate))))
    ["UPDATE", plate, leaves] => :command(:car(:update(parse_plate(plate), parse_time(leaves))))
    ["CLEAR", due_by] => :command(:car(:clear(parse_time(due_by))))
    ["DONE"] => :command(:done(none))
    ["DONE", name] => :command(:done(Takeover { lane: parse_lane(name) }))
    ["DONE", name, holder] => :command(:done(Takeover { lane: parse_lane(name), holder }))
    ["CLOSE", name] => :command(:set_closed(parse_lane(name), true))
    ["OPEN", name] => :command(:set_closed(parse_lane(name), false))
    ["WHERE", plate] => :query(:locate(parse_plate(plate)))
    ["LANE", name] => :query(:lane(parse_lane(name)))
    ["DUE", due_by] => :query(:due(parse_time(due_by), none))
    ["DUE", due_by, plate, leaves] => :query(:due(parse_time(due_by), parse_cursor(plate, leaves)))
    ["LAST"] => :query(:last)
    else => fail :bad_command
  }
}

fn parse_lane(word: [u8]) -> LaneName fails BadRequest {
  LaneName.of(word.utf8_lossy().upper_ascii()) else fail :bad_lane
}

fn parse_plate(word: [u8]) -> Plate fails BadRequest {
  Plate.of(word.utf8_lossy().upper_ascii()) else fail :bad_plate
}

fn parse_cursor(plate_word: [u8], time_word: [u8]) -> Cursor fails BadRequest {
  plate = parse_plate(plate_word)
  (parse_time(time_word), plate)
}

fn parse_length(word: [u8]) -> Length fails BadRequest {
  centimeters = word.parse_digits(10) else fail :bad_length
  Length.of(centimeters) else fail :bad_length
}

fn parse_time(word: [u8]) -> Moment fails BadRequest {
  time.parse(word.utf8_lossy()) else fail :bad_time
}
