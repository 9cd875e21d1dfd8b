// Short ways to write cars and lanes in tests.
import ./lane { Car, Lane, LaneName, Length, Plate }

pub fn on_day(day: Int) -> Moment { Moment.epoch() + 24h * day }

pub fn car(plate: Plate, day: Int, length: Length = 500) -> Car {
  Car { plate, length, leaves: on_day(day) }
}

// Reads a picture such as "95_ 7__", where each word is a lane, from its closed end. A digit is a
// 5 m car that leaves on that day, and `_` is room for one. The lanes are named A, B and so on, and
// each car is named for where it starts, so these are A1, A2 and B1. A lane that ends in `#` is
// closed.
pub fn lanes_of(picture: Str) -> Map<LaneName, Lane> {
  var lanes = Map<LaneName, Lane>()
  for index, word in picture.words().list() {
    name = "{Char(u8(65 + index))}"
    var lane = Lane(500 * word.trim_suffix("#").size)
    lane.set_closed(word.ends_with("#"))
    for depth, spot in word.bytes {
      if spot.to_digit(10) is some(day) { lane.push(car("{name}{depth + 1}", day)) }
    }

    lanes[name] = lane
  }

  lanes
}
