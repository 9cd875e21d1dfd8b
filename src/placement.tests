import ./samples { car, lanes_of }

fn lane_for(day: Int, picture: Str, held: [LaneName] = []) -> Text {
  choose_lane(lanes_of(picture), Set.of(held), car("NEW", day)) else "none"
}

test "a car goes where it traps nobody, even if that takes an empty lane" {
  expect lane_for(5, "4__ 9__") == "B"
  expect lane_for(5, "4__ ___") == "B"
}

test "an earlier departure counts however deep it's parked" { expect lane_for(5, "16_ 9__") == "B" }

test "cars that leave together don't trap each other" { expect lane_for(5, "6__ 5__") == "B" }

test "late lanes, empty lanes and long spaces are saved for cars that need them" {
  expect lane_for(5, "9__ 6__ 7__") == "B"
  expect lane_for(5, "___ 9__") == "B"
  expect lane_for(5, "___ __ __") == "B"
}

test "a car that has to trap someone puts off its move for as long as it can" {
  expect lane_for(5, "1__ 4__ 2__ 999") == "B"
}

test "a free lane comes before a held one, unless only the held one traps nobody" {
  expect lane_for(5, "6__ ___", held: ["A"]) == "B"
  expect lane_for(5, "4__ 1__", held: ["A"]) == "B"
  expect lane_for(5, "4__ 9__", held: ["B"]) == "B"
  expect lane_for(5, "999 1__", held: ["B"]) == "B"
  expect lane_for(5, "9__ 6__", held: ["A", "B"]) == "B"
}

test "a closed lane has no room, even if a car then has to trap someone or wait" {
  expect lane_for(5, "6__# 9__ 7__") == "C"
  expect lane_for(5, "___# 4__") == "B"
  expect lane_for(5, "9__# 9__", held: ["B"]) == "B"
  expect lane_for(5, "___# 99") == "none"
}

test "a car needs its whole length" {
  expect choose_lane(lanes_of("9_"), Set(), car("NEW", 1, length: 500)) == "A"
  expect choose_lane(lanes_of("9_ _"), Set(), car("NEW", 1, length: 501)) is none
  expect lane_for(5, "") == "none"
}
