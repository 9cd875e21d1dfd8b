// Chooses the lane for a car, whether it has just arrived or is being moved.
import ./lane { Car, Lane, LaneName }
import ./tarmac { has_room_for, may_stand_before, traps_nobody, will_do }

// How well a lane suits a car. Lower is better, and earlier fields count first.
data Rank is Ordered {
  traps: Bool,

  // A job that needs a held lane has to wait, but that's better than trapping someone.
  is_held: Bool,

  // An empty lane suits any car, so it's saved for one that fits nowhere else.
  is_empty: Bool,

  // The time between this car's departure and the lane's next one. If the car traps nobody, a small
  // gap saves the lanes that leave late for the cars that need them. If it does trap someone, a
  // small gap puts off its move until its own departure is near, so that it seldom moves again.
  gap: Duration,

  // The tightest fit saves long spaces for long cars.
  room: Int,
}

fn rank(lane: Lane, is_held: Bool, car: Car) -> Rank {
  next = lane.next_departure() else car.leaves
  Rank {
    traps: lane.is_trapped_by(car),
    is_held,
    is_empty: lane.cars.is_empty(),
    gap: max(next, car.leaves) - min(next, car.leaves),
    room: lane.room(),
  }
}

// Which earlier departures a car may be put in front of, if every lane with room has one.
pub type MayTrap = anyone | already_trapped | nobody

fn MayTrap.allows_trapping(self, lane: Lane, car: Car) -> Bool {
  claim traps_nobody(car, lane.cars) or result == may_stand_before(car, lane.cars, self)

  match self {
    :anyone => true
    :already_trapped => not lane.is_newly_trapped_by(car)
    :nobody => false
  }
}

// Returns none if no open lane will do. Of equally good lanes, it takes the first.
pub fn choose_lane(
  lanes: Map<LaneName, Lane>,
  held: Set<LaneName>,
  car: Car,
  may_trap: MayTrap = :anyone,
) -> LaneName? {
  claim (result is none) == every _, lane in lanes { not will_do(car, lane, may_trap) }
  claim if result is some(name) { lanes.has(name) and will_do(car, lanes[name], may_trap) }
  claim if result is some(name) and not traps_nobody(car, lanes[name].cars) {
    every _, lane in lanes {
      not (has_room_for(car, lane) and traps_nobody(car, lane.cars))
    }
  }

  var best: (LaneName, Rank)? = none
  for name, lane in lanes {
    invariant if best is some((chosen, its_rank)) {
      lanes.has(chosen) and its_rank.traps == not traps_nobody(car, lanes[chosen].cars)
    }

    invariant every seen, other in lanes {
      if not _rest.has(seen) and has_room_for(car, other) and traps_nobody(car, other.cars) {
        best is some((_, its_rank)) and not its_rank.traps
      }
    }

    if lane.is_closed or car.length > lane.room() { continue }
    candidate = rank(lane, held.has(name), car)
    if candidate.traps and not may_trap.allows_trapping(lane, car) { continue }
    if best is some((_, best_rank)) and best_rank <= candidate { continue }
    best = (name, candidate)
  }

  best.map(((name, _)) => name)
}
