// What each command has to do to the cars on the ground, and the terms in which claims say so. Only
// claims use this module. It takes just types from the code, and shares no function with it.
part proofs/tarmac

import ./lane { Car, Lane, LaneName }
import ./lot { Job, Lot, Move, Outcome }
import ./placement { MayTrap }
import ./protocol { CarCommand }

// ## One lane

pub spec fn fits(car: Car, lane: Lane) -> Bool {
  lane.cars.sum(parked => parked.length) + car.length <= lane.length
}

pub spec fn has_room_for(car: Car, lane: Lane) -> Bool { not lane.is_closed and fits(car, lane) }

// Whether any car in front of this one leaves later.
pub spec fn is_trapped(cars: [Car], position: Int) -> Bool {
  0 <= position
    and any front in position + 1..cars.size { cars[position].leaves < cars[front].leaves }
}

pub spec fn is_trapped_due(cars: [Car], due_by: Moment, position: Int) -> Bool {
  0 <= position < cars.size and cars[position].leaves <= due_by and is_trapped(cars, position)
}

pub spec fn has_trapped_due(cars: [Car], due_by: Moment) -> Bool {
  any position in 0..cars.size { is_trapped_due(cars, due_by, position) }
}

pub spec fn traps_nobody(car: Car, behind: [Car]) -> Bool {
  every parked in behind { car.leaves <= parked.leaves }
}

pub spec fn traps_nobody_new(car: Car, behind: [Car]) -> Bool {
  every position, parked in behind { car.leaves <= parked.leaves or is_trapped(behind, position) }
}

pub spec fn may_stand_before(car: Car, behind: [Car], may_trap: MayTrap) -> Bool {
  match may_trap {
    :anyone => true
    :already_trapped => traps_nobody_new(car, behind)
    :nobody => traps_nobody(car, behind)
  }
}

pub spec fn will_do(car: Car, lane: Lane, may_trap: MayTrap) -> Bool {
  has_room_for(car, lane) and may_stand_before(car, lane.cars, may_trap)
}

// Cars that are parked in this order don't trap each other.
pub spec fn is_latest_first(cars: [Car]) -> Bool {
  every later in 0..cars.size {
    every earlier in 0..later { cars[later].leaves <= cars[earlier].leaves }
  }
}

// ## The whole lot

pub type Lanes = SpecMap<LaneName, Lane>

pub spec fn are_same(a: Lanes, b: Lanes) -> Bool {
  every name: LaneName { identical(a.get(name), b.get(name)) }
}

pub spec fn is_open(lanes: Lanes, name: LaneName) -> Bool {
  lanes.get(name) is some(lane) and not lane.is_closed
}

pub spec fn has_car(lanes: Lanes, plate: Str) -> Bool {
  any name: LaneName {
    lanes.get(name) is some(lane) and lane.cars.any(car => car.plate == plate)
  }
}

// The number of places that have a car with this plate.
pub spec fn places(lot: Lot, plate: Str) -> Int {
  lot.lanes.values().sum(lane => lane.cars.count(car => car.plate == plate))
}

pub spec fn has_room(lanes: Lanes, car: Car) -> Bool {
  any name: LaneName { lanes.get(name) is some(lane) and has_room_for(car, lane) }
}

// ## PARK

// The car goes at the open end of the lane `to`, and nothing else changes. It traps nobody there
// unless it would in every open lane with room.
pub spec fn is_placed(before: Lanes, car: Car, to: LaneName, after: Lanes) -> Bool {
  opaque
  chosen = before.get(to) else return false
  is_added = after.get(to) is some(lane)
    and lane.length == chosen.length
    and lane.is_closed == chosen.is_closed
    and lane.cars == chosen.cars + [car]
  is_alone = every name: LaneName { name == to or identical(after.get(name), before.get(name)) }
  is_forced = every name: LaneName {
    if before.get(name) is some(lane) {
      not (has_room_for(car, lane) and traps_nobody(car, lane.cars))
    }
  }

  is_added and is_alone and (traps_nobody(car, chosen.cars) or is_forced)
}

// An arriving car is never given a closed lane.
pub spec fn is_park(before: Lanes, car: Car, to: LaneName, after: Lanes) -> Bool {
  is_open(before, to) and is_placed(before, car, to, after)
}

// ## A job's moves

// The lot while a job's cars wait in the aisle. Only `staying` is left in the lane `from`. A job
// that `spares_free_cars`, as a CLEAR's does, may refill a closed lane sooner than trap one.
pub spec data MidJob {
  lanes: Lanes,
  from: LaneName,
  staying: [Car],
  spares_free_cars: Bool = false,
}

// The lot as it would be with this many cars backed out of a lane.
pub spec fn backed_out(lanes: Lanes, from: LaneName, count: Int) -> MidJob {
  cars = lanes.get(from)?.cars else []
  MidJob { lanes, from, staying: cars[..(cars.size - count).clamp(0, cars.size)] }
}

pub spec fn MidJob.cars_in(self, name: LaneName) -> [Car] {
  lane = @lanes.get(name) else return []
  if name == @from { @staying } else { lane.cars }
}

// The cars in a lane once these moves have been made.
pub spec fn MidJob.cars_after(self, moves: [Move], name: LaneName) -> [Car] {
  @cars_in(name) + moves.filter(move => move.to == name).map(move => move.car)
}

// Whether, once these moves have been made, the lane is open and has room for the car.
spec fn MidJob.has_room(self, moves: [Move], car: Car, name: LaneName) -> Bool {
  lane = @lanes.get(name) else return false
  not lane.is_closed
    and @cars_after(moves, name).sum(parked => parked.length) + car.length <= lane.length
}

// Whether it also has no earlier departure.
spec fn MidJob.is_good_lane(self, moves: [Move], car: Car, name: LaneName) -> Bool {
  @has_room(moves, car, name) and traps_nobody(car, @cars_after(moves, name))
}

// Whether the next move traps nobody, or else has no good lane to go to.
pub spec fn MidJob.allows(self, made: [Move], next: Move) -> Bool {
  opaque
  traps_nobody(next.car, @cars_after(made, next.to))
    or every name: LaneName { not @is_good_lane(made, next.car, name) }
}

pub spec fn MidJob.traps_only_if_forced(self, moves: [Move]) -> Bool {
  every turn, move in moves { @allows(moves[..turn], move) }
}

// Whether the next move is to an open lane, or else back where the car came from since no open lane
// has room. If the job spares free cars, room where it would trap one doesn't count.
pub spec fn MidJob.respects_closures(self, made: [Move], next: Move) -> Bool {
  opaque
  is_open(@lanes, next.to)
    or (next.to == @from and every name: LaneName {
      not @has_room(made, next.car, name)
        or (@spares_free_cars and not traps_nobody_new(next.car, @cars_after(made, name)))
    })
}

pub spec fn MidJob.refills_only_if_forced(self, moves: [Move]) -> Bool {
  every turn, move in moves { @respects_closures(moves[..turn], move) }
}

// Whether these moves lead to `after`, with no other change to any lane or car.
pub spec fn MidJob.leads_to(self, moves: [Move], after: Lanes) -> Bool {
  (every move in moves { @lanes.has(move.to) }) and every name: LaneName {
    after.get(name)?.length == @lanes.get(name)?.length
      and is_open(after, name) == is_open(@lanes, name)
      and if after.get(name) is some(lane) { lane.cars == @cars_after(moves, name) }
  }
}

// Whether these moves park each car from the aisle once, by the rules, and that leads to `after`.
pub spec fn MidJob.parks(self, aisle: [Car], moves: [Move], after: Lanes) -> Bool {
  opaque
  is_permutation(moves.map(move => move.car), aisle)
    and @traps_only_if_forced(moves)
    and @refills_only_if_forced(moves)
    and @leads_to(moves, after)
}

// ## FETCH

// The job backs out just the cars in front of this one. It leaves, and they're parked again.
pub spec fn is_fetch(before: Lanes, plate: Str, job: Job, after: Lanes) -> Bool {
  lane = before.get(job.from) else return false
  position = lane.cars.size - job.moves.size - 1
  if position < 0 or lane.cars[position].plate != plate { return false }

  mid_job = MidJob { lanes: before, from: job.from, staying: lane.cars[..position] }
  mid_job.parks(lane.cars[position + 1..], job.moves, after)
}

// ## UPDATE

// A lane's cars once this one has its new time.
pub spec fn retimed(cars: [Car], plate: Str, leaves: Moment) -> [Car] {
  position = cars.find_where(car => car.plate == plate) else return cars
  cars.with_item_at(position, Car { ..cars[position], leaves })
}

// Whether each car that moves was in front of an earlier departure, and no longer is.
pub spec fn MidJob.only_frees(self, moves: [Move]) -> Bool {
  opaque
  every turn, move in moves {
    not traps_nobody(move.car, @staying)
      and traps_nobody(move.car, @cars_after(moves[..turn], move.to))
  }
}

// Whether the last of a lane's cars traps nobody there, or else has no good lane to go to.
pub spec fn front_may_stay(lanes: Lanes, from: LaneName, cars: [Car]) -> Bool {
  car = cars.last() else return true
  MidJob { lanes, from, staying: cars[..cars.size - 1] }.allows([], Move { car, to: from })
}

// The car gets its new time. The job backs blockers out of its lane, and they're parked again. It
// only moves nothing if the car at the open end may stay.
pub spec fn is_update(before: Lanes, plate: Str, leaves: Moment, job: Job, after: Lanes) -> Bool {
  lane = before.get(job.from) else return false
  cars = retimed(lane.cars, plate, leaves)
  depth = cars.size - job.moves.size
  if depth < 0 or not lane.cars.any(car => car.plate == plate) { return false }

  if job.moves.is_empty() and not front_may_stay(before, job.from, cars) { return false }

  mid_job = MidJob { lanes: before, from: job.from, staying: cars[..depth] }
  mid_job.parks(cars[depth..], job.moves, after) and mid_job.only_frees(job.moves)
}

// An UPDATE never sends a car to a closed lane, even its own.
pub proof fn update_uses_open_lanes(
  before: Lanes,
  plate: Str,
  leaves: Moment,
  job: Job,
  after: Lanes,
) {
  require is_update(before, plate, leaves, job, after)

  claim every move in job.moves { is_open(before, move.to) }
}

// ## CLEAR

pub spec fn needs_clearing(lanes: Lanes, due_by: Moment, name: LaneName) -> Bool {
  lanes.get(name) is some(lane) and has_trapped_due(lane.cars, due_by)
}

// Whether each car goes back where it came from, or else traps no free car that stays put.
pub spec fn MidJob.traps_only_at_home(self, moves: [Move]) -> Bool {
  every move in moves {
    move.to == @from or traps_nobody_new(move.car, @cars_in(move.to))
  }
}

// Whether each car that's trapped afterward was already trapped, and is still in the same place.
pub spec fn traps_no_more(before: Lanes, after: Lanes) -> Bool {
  opaque
  every name: LaneName {
    if after.get(name) is some(lane) {
      before.get(name) is some(was) and was_trapped_already(was.cars, lane.cars)
    }
  }
}

spec fn was_trapped_already(before: [Car], after: [Car]) -> Bool {
  every position in 0..after.size {
    if is_trapped(after, position) {
      is_trapped(before, position) and before[position] == after[position]
    }
  }
}

// The job backs cars out of a lane, from no deeper than a trapped due car, and they're parked
// again. That frees all of the lane's due cars, and traps nobody.
pub spec fn is_clear(before: Lanes, due_by: Moment, job: Job, after: Lanes) -> Bool {
  lane = before.get(job.from) else return false
  depth = lane.cars.size - job.moves.size
  if not any position in 0..=depth { is_trapped_due(lane.cars, due_by, position) } { return false }

  mid_job = MidJob {
    lanes: before,
    from: job.from,
    staying: lane.cars[..depth],
    spares_free_cars: true,
  }

  mid_job.parks(lane.cars[depth..], job.moves, after)
    and not needs_clearing(after, due_by, job.from)
    and traps_no_more(before, after)
}

// Clearing comes to an end, since each job leaves fewer lanes that need it.
pub proof fn clearing_ends(before: Lanes, due_by: Moment, job: Job, after: Lanes) {
  require is_clear(before, due_by, job, after)

  claim needs_clearing(before, due_by, job.from) and not needs_clearing(after, due_by, job.from)
  claim every name: LaneName {
    if needs_clearing(after, due_by, name) { needs_clearing(before, due_by, name) }
  }
}

// ## CLOSE and OPEN

// The lane, if there is one, is closed or open as asked, and nothing else changes.
pub spec fn is_set_closed(before: Lanes, name: LaneName, is_closed: Bool, after: Lanes) -> Bool {
  was = before.get(name) else return are_same(before, after)
  lane = after.get(name) else return false
  lane.is_closed == is_closed
    and lane.length == was.length
    and lane.cars == was.cars
    and every other: LaneName {
      other == name or identical(after.get(other), before.get(other))
    }
}

// Whether each car that's in this lane afterward was in it before.
pub spec fn gains_no_car(before: Lanes, after: Lanes, name: LaneName) -> Bool {
  every car in (after.get(name)?.cars else []) {
    (before.get(name)?.cars else []).any(was => was.plate == car.plate)
  }
}

// Whether each lane is as open or closed as it was, and no closed one has gained a car.
pub spec fn keeps_closures(before: Lanes, after: Lanes) -> Bool {
  opaque
  every name: LaneName {
    is_open(after, name) == is_open(before, name)
      and (is_open(before, name) or gains_no_car(before, after, name))
  }
}

// ## Any command for cars

// Whether an attendant would find the same cars in this lane, in the same order.
pub spec fn is_undisturbed(before: Lanes, after: Lanes, name: LaneName) -> Bool {
  (before.get(name)?.cars else []).map(car => car.plate)
    == (after.get(name)?.cars else []).map(car => car.plate)
}

// Whether the command opens a job, and its reply names this lane.
pub spec fn needs_lane(command: CarCommand, outcome: Outcome, name: LaneName) -> Bool {
  match outcome {
    :parked(lane) | :waits_for(lane) => name == lane
    :job(job) => {
      job.moves.any(move => move.to == name)
        or (name == job.from and (command is not :update(_, _) or job.moves.size > 0))
    }
    :refused(_) | :all_clear => false
  }
}

// The command was carried out as its outcome says, or it couldn't be and nothing changed.
pub spec fn is_outcome(before: Lanes, command: CarCommand, outcome: Outcome, after: Lanes) -> Bool {
  opaque
  if outcome is not :parked(_) | :job(_) and not are_same(before, after) { return false }

  match (command, outcome) {
    (:park(car), :parked(to)) => not has_car(before, car.plate) and is_park(before, car, to, after)
    (:park(car), :refused(:already_parked)) => has_car(before, car.plate)
    (:park(car), :refused(:no_room)) => not has_car(before, car.plate) and not has_room(before, car)
    (:fetch(plate), :job(job)) => is_fetch(before, plate, job, after)
    (:update(plate, leaves), :job(job)) => is_update(before, plate, leaves, job, after)
    (:fetch(plate) | :update(plate, _), :refused(:no_such_car)) => not has_car(before, plate)
    (:clear(due_by), :job(job)) => is_clear(before, due_by, job, after)
    (:clear(due_by), :waits_for(name)) => needs_clearing(before, due_by, name)
    (:clear(due_by), :all_clear) => every name: LaneName {
      not needs_clearing(before, due_by, name)
    }
    else => false
  }
}
