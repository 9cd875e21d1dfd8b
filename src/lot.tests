import ./samples { car, lanes_of, on_day }

fn lot_of(picture: Str) -> Lot { Lot { lanes: lanes_of(picture) } }

// The plates in each lane, from its closed end.
fn Lot.plates(self) -> Text {
  @lanes.map((_, lane) => lane.cars.map(parked => "{parked.plate}").join(" ")).join(" | ")
}

fn Job.summary(self) -> Text {
  @moves.map(move => "{move.car.plate} to {move.to}").join(", ")
}

test "an arriving car goes at the open end of its lane" {
  var lot = lot_of("4__ 9__")
  expect lot.park(car("NEW", 5)) == "B"
  expect lot.plates() == "A1 | B1 NEW"
}

test "a car that's refused changes nothing" {
  var lot = lot_of("4_ 9_")
  expect lot.park(car("B1", 1)) fails :already_parked
  expect lot.park(car("NEW", 1, length: 501)) fails :no_room
  expect lot.fetch("NEW") fails :no_such_car
  expect lot.update("NEW", on_day(1)) fails :no_such_car
  expect lot == lot_of("4_ 9_")
}

test "a car at the open end leaves with no moves" {
  var lot = lot_of("___ 95_")
  expect lot.fetch("B2") == Job { from: "B", moves: [] }
  expect lot.plates() == " | B1"
}

test "cars in the way go where they trap nobody, which may be back where they were" {
  var lot = lot_of("5148 9___")
  expect lot.fetch("A2").summary() == "A4 to B, A3 to A"
  expect lot.plates() == "A1 A3 | B1 A4"
}

test "in a full lot, cars in the way go back in the order that they'll leave" {
  var lot = lot_of("1375 99")
  expect lot.fetch("A1").summary() == "A3 to A, A4 to A, A2 to A"
  expect lot.plates() == "A3 A4 A2 | B1 B2"
}

test "cars in the way only go back into a closed lane once no open one has room" {
  var lot = lot_of("1375# 2_ ___#")
  expect lot.fetch("A1").summary() == "A3 to B, A4 to A, A2 to A"
  expect lot.plates() == "A4 A2 | B1 A3 | "
}

test "each move avoids a held lane by itself, even if that takes a later one's only good lane" {
  var lot = lot_of("_ 7_ 9__")
  lot.lanes["A"] = Lane(2_500)
  for parked in [car("STAYS", 2), car("OWNER", 1), car("LONG", 5, length: 1_000), car("SHORT", 6)] {
    lot.lanes["A"].push(parked)
  }

  is_held = each(false, true)
  if is_held { lot.held.add("B") }
  expect lot.fetch("OWNER").summary()
    == if is_held { "SHORT to C, LONG to A" } else { "SHORT to B, LONG to C" }
}

fn moves_after_update(picture: Str, plate: Plate, day: Int) -> Text {
  var lot = lot_of(picture)
  lot.update(plate, on_day(day)).summary()
}

test "an update that leaves the lane in order moves nothing" {
  expect moves_after_update("953 ___", "A2", each(3, 5, 9)) == ""
}

test "a delayed car gets out of the way" {
  expect moves_after_update("953 ___", "A3", 6) == "A3 to B"
}

test "the cars in front of one that's wanted early get out of its way" {
  expect moves_after_update("953 ___", "A1", 1) == "A2 to B, A3 to B"
}

test "an update moves only as many cars as have somewhere better to go" {
  expect moves_after_update("9543 9__", "A1", 1) == "A3 to B, A4 to B"
  expect moves_after_update("9543 3___", "A1", 1) == "A4 to B"
  expect moves_after_update("9543 2___", "A1", 1) == ""
}

test "an update doesn't move a car that will leave before it's in the way" {
  expect moves_after_update("653 ___", "A2", 9) == ""
}

test "an update moves cars out of a closed lane, but never into one" {
  expect moves_after_update("9543# 9__", "A1", 1) == "A3 to B, A4 to B"
  expect moves_after_update("9543# 2___ ___#", "A1", 1) == ""
  expect moves_after_update("9543# ___#", "A1", 1) == ""
}

// Returns the lane that's cleared and its moves.
fn clearing(picture: Str, day: Int, held: [LaneName] = []) -> Text {
  var lot = Lot { lanes: lanes_of(picture), held: Set.of(held) }
  match lot.clear(on_day(day)) {
    :job(job) => "{job.from}: {job.summary()}"
    :waits_for(name) => "wait for {name}"
    :all_clear => "all clear"
    :parked(_) | :refused(_) => panic("that's another command's outcome")
  }
}

test "there's nothing to clear unless a due car is trapped" {
  expect clearing("", 5) == "all clear"
  expect clearing("553 69_ ___", 5) == "all clear"
  expect clearing("553 69_ ___", 6) == "B: B2 to C"
}

test "the free lane with the earliest trapped due car is cleared first" {
  expect clearing("491 39 39 _", 5) == "B: B2 to D"
  expect clearing("491 39 39 _", 5, held: ["B"]) == "C: C2 to D"
  expect clearing("__ 49 39 39", 5, held: ["B", "C", "D"]) == "wait for B"
}

test "clearing digs to the deepest car that traps a due one, which may be due itself" {
  expect clearing("69314 ___", 5) == "A: A5 to B"
  expect clearing("5242 ___", 5) == "A: A3 to B, A4 to A"
}

test "a due car is backed out too if a car in its way has nowhere better to go" {
  expect clearing("6389 9_", 5) == "A: A4 to B, A3 to A, A2 to A"
  expect clearing("6389 9__", 5) == "A: A4 to B, A3 to B"
}

test "clearing a closed lane puts a car in front of trapped ones, but never traps a free one" {
  expect clearing("18 49_", 1) == "A: A2 to A, A1 to B"
  expect clearing("18# 49_", 1) == "A: A2 to B"
  expect clearing("18# 7_ 49_", 1) == "A: A2 to C"
  expect clearing("18# 47_", 1) == "A: A2 to A, A1 to B"
  expect clearing("18# 9 __#", 1) == "A: A2 to A, A1 to A"
}

test "in a full lot, clearing puts the cars back in the order that they'll leave" {
  expect clearing("92413 11", 2) == "A: A3 to A, A5 to A, A2 to A, A4 to A"
}
