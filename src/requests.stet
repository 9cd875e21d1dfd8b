// Carries out each request on the State, and words its reply. Nothing here waits.
import time
import ./lane { Car }
import ./lot { Lot, Refusal }
import ./protocol { Command, Query }
import ./state { State }

pub fn run_command(edit state: State, command: Command) -> Text {
  var lot = state.lot()
  reply = apply(edit lot, command) catch refusal { return "ERR {refusal.name}" }
  state.save_lot(lot)
  reply
}

fn apply(edit lot: Lot, command: Command) -> Text fails Refusal {
  match command {
    :park(car) => "OK {lot.park(car)}"
  }
}

pub fn run_query(state: State, query: Query) -> Text {
  match query {
    :locate(plate) => {
      (name, lane) = state.lane_with(plate) else return "ERR no_such_car"
      position = lane.position_of(plate) else panic("a lane is indexed by its own cars")
      "OK {name} {lane.cars.size - position - 1}{car_line(lane.cars[position])}"
    }
    :lane(name) => {
      lane = state.lanes.get(name) else return "ERR no_such_lane"
      "OK {lane.room()} {lane.cars.size}{lane.cars.map(car_line).join("")}"
    }
  }
}

fn car_line(car: Car) -> Text { "\n{car.plate} {car.length} {time.Timestamp.of(car.leaves)}" }
