// Several attendants follow their replies at once, a car at a time and in any order. They count
// cars and know nothing of the server's rules, so this catches whatever sends one to the wrong car.
import random
import ./protocol
import ./receipts { Submission }
import ./state { State }

type Step =
  | back_out(lane: Text)
  | hand_over(lane: Text, plate: Text)
  | drive_in(lane: Text, plate: Text)

// `cars` are those that are in the aisle with this attendant.
data Attendant {
  name: Text,
  number: Int = 0,
  steps: Deque<Step> = Deque(),
  cars: Set<Text> = Set(),
}

// `ground` has the plates that are really in each lane, from its closed end.
data Shift { state: State, ground: Map<Text, List<Text>>, attendants: List<Attendant> }

const car_length = 100
const lane_depth = 4

fn Shift.new(lane_count: Int) -> Shift {
  names = List.filled_by(lane_count, index => "L{index}")
  var state = State()
  state.set_layout(Map.of(names, name => (name, car_length * lane_depth)))
  Shift {
    state,
    ground: Map.of(names, name => (name, [])),
    attendants: List.filled_by(4, index => Attendant { name: "handheld-{index}" }),
  }
}

fn Shift.send(edit self, who: Int, wording: Str) -> Text {
  :command(command) = protocol.parse(wording.bytes.words().list()) else panic("a query")
  edit attendant = @attendants[who]
  attendant.number += 1
  submission = Submission { handheld: attendant.name, number: attendant.number, wording, command }
  receipts.run_once(edit @state, submission)
}

// Turns the reply into steps, as README.md says to.
fn Shift.start_job(edit self, who: Int, verb: Str, plate: Str, details: Str) {
  reply = @send(who, "{verb} {plate} {details}")
  lines = reply.lines().map(line => line.words().list())
  ["OK", lane, ..] = lines[0][..] else return

  edit attendant = @attendants[who]
  for _ in lines[1..] { attendant.steps.push_back(:back_out(lane)) }
  if verb == "FETCH" { attendant.steps.push_back(:hand_over(lane, plate)) }
  if verb == "PARK" {
    attendant.cars.add(plate)
    attendant.steps.push_back(:drive_in(lane, plate))
  }

  for move in lines[1..] { attendant.steps.push_back(:drive_in(move[1], move[0])) }
}

// Returns false if this attendant has nothing left to do.
fn Shift.take_step(edit self, who: Int) -> Bool {
  edit attendant = @attendants[who]
  step = attendant.steps.pop_front() else return false
  match step {
    :back_out(lane) => _ = attendant.cars.add(@ground[lane].pop() else panic("the lane is empty"))
    :hand_over(lane, plate) => expect @ground[lane].pop() == plate
    :drive_in(lane, plate) => {
      expect attendant.cars.swap_remove(plate)
      expect @ground[lane].size < lane_depth
      @ground[lane].push(plate)
    }
  }

  true
}

fn Shift.finish_job(edit self, who: Int) {
  while @take_step(who) {}
}

// One handheld has gone flat, so another attendant finishes its moves, and names one of its lanes.
fn Shift.take_over(edit self, who: Int, flat: Int) {
  :drive_in(lane, _) | :hand_over(lane, _) = @attendants[flat].steps.last() else return
  request = "DONE {lane}"
  @finish_job(flat)
  expect @send(who, request) == "OK"
}

test "attendants who work in any order find each car where they were told" (
  seed: u32,
  closes_lanes: Bool,
) {
  var rng = random.new(seed)
  var shift = Shift(1 + rng.below(6))
  for _ in 0..300 {
    who = rng.below(shift.attendants.size)
    if shift.take_step(who) { continue }

    if closes_lanes and rng.below(8) == 0 {
      verb = if rng.below(2) == 0 { "CLOSE" } else { "OPEN" }
      expect shift.send(who, "{verb} L{rng.below(shift.ground.size)}") == "OK"
    }

    plate = "CAR-{rng.below(20)}"
    leaves = "2027-03-0{1 + rng.below(8)}T00:00:00Z"
    match rng.below(7) {
      0 | 1 => shift.start_job(who, "PARK", plate, "{car_length} {leaves}")
      2 => shift.start_job(who, "FETCH", plate, "")
      3 => shift.start_job(who, "UPDATE", plate, leaves)
      4 => shift.take_over(who, flat: rng.below(shift.attendants.size))
      5 => shift.start_job(who, "CLEAR", "", leaves)
      else => expect shift.send(who, "DONE") == "OK"
    }
  }

  for who in 0..shift.attendants.size { shift.finish_job(who) }
  for name, lane in shift.state.lot().lanes {
    expect lane.cars.map(car => "{car.plate}") == shift.ground[name]
  }
}
