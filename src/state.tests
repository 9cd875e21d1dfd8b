import ./samples { lanes_of }

fn state_of(picture: Str) -> State {
  var state = State {}
  for name, lane in lanes_of(picture) { state.lanes.put(name, lane) }
  state
}

test "a new layout adds, resizes and removes lanes around the cars" {
  var state = state_of("95_ 7")
  state.set_layout(Map.of_pairs([("A", 1000), ("B", 1000), ("C", 500)]))
  expect state.lanes.all().to_map() == lanes_of("95 7_ _")

  state.set_layout(Map.of_pairs([("A", 1000), ("B", 1000)]))
  expect state.lanes.all().to_map() == lanes_of("95 7_")
}

test "a layout can't take the ground from under a car" {
  var state = state_of("95_ 7")
  expect state.set_layout(Map.of_pairs([("A", 1500)])) fails LaneInUse { name: "B" }
  expect state.set_layout(Map.of_pairs([("A", 999), ("B", 500)])) fails LaneInUse { name: "A" }
}
