// The whole lot, and the ways in which its cars come, go and move.
import ./lane { Car, Lane, LaneName, Plate }
import ./placement { choose_lane }

pub data Lot { lanes: Map<LaneName, Lane> }

// Why nothing was done. The handheld gets "ERR" and the case's name.
pub type Refusal = already_parked | no_room

// Returns the lane that the car should be driven into.
pub fn Lot.park(edit self, car: Car) -> LaneName fails Refusal {
  if @locate(car.plate) is not none { fail :already_parked }
  @place(car) else fail :no_room
}

// Returns a car's lane, and how many cars are behind it there.
fn Lot.locate(self, plate: Plate) -> (LaneName, Int)? {
  for name, lane in @lanes {
    if lane.position_of(plate) is some(position) { return (name, position) }
  }

  none
}

// Every car that enters a lane goes through here. Returns none if no lane has room.
fn Lot.place(edit self, car: Car) -> LaneName? {
  name = try choose_lane(@lanes, car)
  @lanes[name].push(car)
  name
}
