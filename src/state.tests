import ./samples { lanes_of }

fn state_of(picture: Str) -> State {
  var state = State {}
  for name, lane in lanes_of(picture) { state.lanes.put(name, lane) }
  state
}

test "a new layout adds, resizes and removes lanes around the cars" {
  var state = state_of("95_ 7")
  state.set_layout(Map.of_pairs([("A", 1000), ("B", 1000), ("C", 500)]))
  expect state.lanes.all().to_map() == lanes_of("95 7_ _")

  state.set_layout(Map.of_pairs([("A", 1000), ("B", 1000)]))
  expect state.lanes.all().to_map() == lanes_of("95 7_")
}

test "a layout can't take the ground from under a car" {
  var state = state_of("95_ 7")
  expect state.set_layout(Map.of_pairs([("A", 1500)])) fails NoRoomForCars { name: "B" }
  expect state.set_layout(Map.of_pairs([("A", 999), ("B", 500)])) fails NoRoomForCars { name: "A" }
}

test "the store has no room for a plate in two lanes" {
  state = state_of("9 _")
  expect state.lanes.has_conflict("B", lanes_of("9")["A"])
}

fn fetching(holds: [LaneName]) -> Receipt {
  Receipt { number: 5, wording: "FETCH RED", reply: "OK", holds: Set.of(holds) }
}

test "a layout can't leave out any of a job's lanes, with or without cars, but can resize them" {
  var state = state_of("9 _ 7")
  state.receipts.put("ann", fetching(["B", "C"]))
  expect state.set_layout(Map.of_pairs([("C", 500)])) fails HeldLaneLeftOut {
    name: "B",
    holder: "ann",
  }

  expect state.set_layout(Map.of_pairs([("B", 500)])) fails HeldLaneLeftOut {
    name: "C",
    holder: "ann",
  }

  state.set_layout(Map.of_pairs([("A", 500), ("B", 100), ("C", 900)]))
  expect state.held_by_others("bo") == Set.of<LaneName>(["B", "C"])
}

test "the store has no room for a lane in two jobs" {
  var state = State {}
  state.receipts.put("ann", fetching(["A", "B"]))
  expect state.receipts.has_conflict("bo", fetching(["B", "C"]))
  expect not state.receipts.has_conflict("bo", fetching(["C"]))
}

fn may_replace(earlier: Receipt, later: Receipt) -> Bool {
  var before = State {}
  before.receipts.put("ann", earlier)

  var after = copy before, tx = saved_state.fake_tx("", Moment.epoch())
  after.receipts.put("ann", later)
  saved_state.run_rules(before, after, edit tx)
  tx.broken_rule is none
}

test "a reply only changes when its open job is taken over, and a job keeps just its lanes" {
  open = fetching(["A"])
  expect may_replace(open, open.taken_over())
  expect not may_replace(fetching([]), open.taken_over())
  expect not may_replace(open, Receipt { ..open, reply: "ERR taken_over" })
  expect not may_replace(open, Receipt { ..open.taken_over(), reply: "OK B" })
  expect not may_replace(open, fetching(["A", "B"]))
  expect not may_replace(open, fetching([]))
  expect not may_replace(fetching(["A", "B"]), open)
}

test "a receipt can't be removed, or go back to an earlier number" {
  var before = State {}
  before.receipts.put("ann", Receipt { number: 5, wording: "first", reply: "OK" })

  var after = copy before, tx = saved_state.fake_tx("", Moment.epoch())
  number = each(0, 4, 5, 6)
  after.receipts.remove("ann")
  if number > 0 {
    after.receipts.put("ann", Receipt { number, wording: "second", reply: "OK" })
  }

  saved_state.run_rules(before, after, edit tx)
  expect (tx.broken_rule is none) == (number == 6)
}
