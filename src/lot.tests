import ./samples { car, lanes_of }

fn lot_of(picture: Str) -> Lot { Lot { lanes: lanes_of(picture) } }

// The plates in each lane, from its closed end.
fn Lot.plates(self) -> Text {
  @lanes.map((_, lane) => lane.cars.map(parked => "{parked.plate}").join(" ")).join(" | ")
}

test "an arriving car goes at the open end of its lane" {
  var lot = lot_of("4__ 9__")
  expect lot.park(car("NEW", 5)) == "B"
  expect lot.plates() == "A1 | B1 NEW"
}

test "a car that's refused changes nothing" {
  var lot = lot_of("4_ 9_")
  expect lot.park(car("B1", 1)) fails :already_parked
  expect lot.park(car("NEW", 1, length: 501)) fails :no_room
  expect lot == lot_of("4_ 9_")
}
