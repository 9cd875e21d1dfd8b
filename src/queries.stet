// Answers WHERE, LANE, DUE and LAST, which change nothing.
import time
import ./due { DueCar, due_page }
import ./lane { Car }
import ./protocol { Query }
import ./state { State }
import ./wording { on_one_line }

pub fn run_query(state: State, handheld: Str, query: Query) -> Text {
  match query {
    :locate(plate) => {
      (name, lane) = state.lane_with(plate) else return "ERR no_such_car"
      position = lane.position_of(plate) else panic("a lane is indexed by its own cars")
      "OK {name} {lane.cars.size - position - 1}{car_line(lane.cars[position])}"
    }
    :lane(name) => {
      lane = state.lanes.get(name) else return "ERR no_such_lane"
      mark = if lane.is_closed { " closed" } else { "" }
      "OK {lane.room()} {lane.cars.size}{mark}{lane.cars.map(car_line).join("")}"
    }
    :due(due_by, after) => {
      page = due_page(state, due_by, after)
      "OK {page.due_count} {page.trapped_count}{page.cars.map(due_line).join("")}"
    }
    :last => {
      last = state.receipts.get(handheld) else return "OK 0"
      "OK {last.number}\n{on_one_line(last.wording)}\n{last.reply}"
    }
  }
}

fn car_line(car: Car) -> Text { "\n{car.plate} {car.length} {time.Timestamp.of(car.leaves)}" }

fn due_line(listed: DueCar) -> Text {
  DueCar { car, lane, in_front, is_trapped } = listed
  mark = if is_trapped { " trapped" } else { "" }
  "\n{car.plate} {time.Timestamp.of(car.leaves)} {lane} {in_front}{mark}"
}
