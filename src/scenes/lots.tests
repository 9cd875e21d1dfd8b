// Lots that already have cars, for scenes to begin with.
import random
import server/scenarios
import ./harness { ask, march, with_server }

// ## Two cars

// Lane A is 9 m long, and has RED behind BLUE. Each is 3 m long, and BLUE leaves on the 3rd. Lane B
// is empty. `parker` has used the numbers 1 and 2, and its job for BLUE is still open.
fn with_red_behind_blue(red_day: Int, b_length: Int, parker: Str, scenario: fn()) {
  with_server("\{\"A\": 900, \"B\": {b_length}}", () => {
    expect ask("foreman", 1, "CLOSE B") == "OK"
    expect ask(parker, 1, "PARK RED 300 {march(red_day)}") == "OK A"
    expect ask(parker, 2, "PARK BLUE 300 {march(3)}") == "OK A"
    expect ask("foreman", 2, "OPEN B") == "OK"
    scenario()
  })
}

// RED leaves on the 5th, so it isn't trapped, and Ann is still parking BLUE.
pub fn with_ann_in_lane_a(scenario: fn()) {
  with_red_behind_blue(red_day: 5, b_length: 900, parker: "ann", scenario)
}

// What a command that needs lane A is then told.
pub fn busy_parking_blue() -> Text { "ERR busy A\nann\nPARK BLUE 300 {march(3)}\nOK A" }

// RED leaves on the 2nd, so BLUE traps it, and B is just long enough for BLUE. No job is open, and
// Cy's next number is 4.
pub fn with_trapped_car(scenario: fn()) {
  with_red_behind_blue(red_day: 2, b_length: 300, parker: "cy", () => {
    expect ask("cy", 3, "DONE") == "OK"
    scenario()
  })
}

// In the lot of `with_trapped_car`, RED has left and BLUE has moved to B.
pub fn expect_fetched_once() {
  expect ask("auditor", 1, "LANE A") == "OK 900 0"
  expect ask("auditor", 2, "LANE B") == "OK 0 1\nBLUE 300 {march(3)}"
}

// ## Six cars

// From the closed end, A has RED, B has BLUE and TAN, and C has GREY, GREEN and PINK. Ann's next
// number is 8.
pub fn with_six_cars(scenario: fn()) {
  with_server(`{"A": 900, "B": 900, "C": 900}`, () => {
    cars = [("RED", 2), ("BLUE", 3), ("GREY", 4), ("GREEN", 6), ("PINK", 7), ("TAN", 8)]
    for index, (plate, day) in cars {
      expect ask("ann", index + 1, "PARK {plate} 300 {march(day)}").starts_with("OK")
    }

    expect ask("ann", 7, "DONE") == "OK"
    scenario()
  })
}

// The replies to a CLEAR that frees BLUE, and to one that frees GREY.
pub const clearing_b = "OK B 2\nTAN B\nBLUE B"
pub const clearing_c = "OK C 3\nPINK C\nGREEN C\nGREY C"

pub const six_plates: List<Text> = ["RED", "BLUE", "GREY", "GREEN", "PINK", "TAN"]

// Any command for the lot of `with_six_cars`.
pub fn draw_command(edit rng: random.Rng) -> Text {
  plate = six_plates[rng.below(6)]
  lane = ["A", "B", "C"][rng.below(3)]
  day = 1 + rng.below(9)
  commands: List<Text> = [
    "PARK {plate} 300 {march(day)}",
    "PARK NEW 300 {march(day)}",
    "FETCH {plate}",
    "UPDATE {plate} {march(day)}",
    "CLEAR {march(day)}",
    "DONE",
    "DONE {lane}",
    "CLOSE {lane}",
    "OPEN {lane}",
  ]

  commands[rng.below(commands.size)]
}
