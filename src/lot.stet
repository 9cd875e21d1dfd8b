// The whole lot, and the ways in which its cars come, go and move.
//
// The claims on the four commands are the promises, in tarmac's terms. Each says exactly what the
// command does, and beside that, that no car is lost or doubled. The claims on their helpers, and
// the lines that begin with `spec`, `prove`, `proof` or `invariant`, are only steps toward those.
import ./lane { Car, Lane, LaneName, Plate }
import ./placement { MayTrap, choose_lane }
import ./tarmac {
  Lanes, MidJob, backed_out, fits, has_car, has_room, is_clear, is_fetch, is_park, is_placed,
  is_update, needs_clearing, places, will_do,
}

// `held` has the lanes where other attendants are at work, which a car avoids if it can.
pub data Lot { lanes: Map<LaneName, Lane>, held: Set<LaneName> = Set() }

// Why nothing was done. The handheld gets "ERR" and the case's name.
pub type Refusal = already_parked | no_room | no_such_car

// A job for an attendant: back these cars out of the lane `from`, and then park them in this order.
pub data Job { from: LaneName, moves: List<Move> }
pub data Move { car: Car, to: LaneName }

// What came of a command.
pub type Outcome =
  | parked(LaneName)
  | job(Job)
  | refused(Refusal)
  | all_clear            // No due car is trapped.
  | waits_for(LaneName)  // Every lane with a trapped due car is held, and this is the first.

pub spec fn Lot.contents(self) -> Lanes { SpecMap.of(@lanes) }

// ## The commands

// Returns the lane that the car should be driven into.
pub fn Lot.park(edit self, car: Car) -> LaneName fails Refusal {
  claim if has_car(old @contents(), car.plate) {
    fails :already_parked
  } else if has_room(old @contents(), car) {
    succeeds and is_park(old @contents(), car, result, @contents())
  } else {
    fails :no_room
  }

  claim if fails { identical(self, old self) }
  claim every plate: Text {
    places(self, plate) == places(old self, plate) + Int(succeeds and plate == car.plate)
  }

  if @locate(car.plate) is not none { fail :already_parked }
  @place(car) else fail :no_room
}

// The car leaves once those in front of it are out, and before they're parked again.
pub fn Lot.fetch(edit self, plate: Plate) -> Job fails Refusal {
  claim never panics
  claim if has_car(old @contents(), plate) {
    succeeds and is_fetch(old @contents(), plate, result, @contents())
  } else {
    fails :no_such_car and identical(self, old self)
  }

  claim every other: Text {
    places(self, other) == places(old self, other) - Int(succeeds and other == plate)
  }

  (from, position) = @locate(plate) else fail :no_such_car
  in_front = @lanes[from].pull_from(position + 1)
  _ = @lanes[from].pull_from(position)
  spec pulled = @contents()
  proof {
    prove identical(in_front, (old @lanes)[from].cars[position + 1..])
    prove in_front.sum(car => car.length) <= @lanes[from].room()
    prove every other: Text {
      places(self, other) + in_front.count(car => car.plate == other)
        == places(old self, other) - Int(other == plate)
    }
  }

  job = @repark(from, in_front)
  proof tarmac.makes_fetch(old @contents(), position, pulled, job, @contents())
  job
}

// Changes a car's return time, and moves blockers out of its lane before an owner is waiting. It
// never digs for one, since that would move cars that could have stayed where they are.
pub fn Lot.update(edit self, plate: Plate, leaves: Moment) -> Job fails Refusal {
  claim if has_car(old @contents(), plate) {
    succeeds and is_update(old @contents(), plate, leaves, result, @contents())
  } else {
    fails :no_such_car and identical(self, old self)
  }

  claim every other: Text { places(self, other) == places(old self, other) }

  (from, position) = @locate(plate) else fail :no_such_car
  @lanes[from].set_departure(position, leaves)
  spec retimed = @contents()
  job = @move_front(from, @movable_count(from))
  proof tarmac.makes_update(old @contents(), plate, leaves, retimed, job, @contents())
  job
}

// Frees the due cars of one lane, and traps no others. It only backs out a trapped due car if
// moving the cars in its way wouldn't be enough.
pub fn Lot.clear(edit self, due_by: Moment) -> Outcome {
  claim never panics

  // There's a job, or a held lane to wait for, exactly when some due car is trapped.
  claim match result {
    :job(job) => is_clear(old @contents(), due_by, job, @contents())
    :waits_for(name) => needs_clearing(@contents(), due_by, name) and @held.has(name)
    :all_clear => every name: LaneName { not needs_clearing(@contents(), due_by, name) }
    :parked(_) | :refused(_) => false
  }

  claim result is :job(_) or identical(self, old self)
  claim every plate: Text { places(self, plate) == places(old self, plate) }

  from = @lane_to_clear(due_by) else return :all_clear
  if @held.has(from) { return :waits_for(from) }

  // A car goes back sooner than trap anyone, but into a closed lane only to spare a car that's
  // free.
  may_trap: MayTrap = if @lanes[from].is_closed { :already_trapped } else { :nobody }
  size = @lanes[from].cars.size
  trapper = @lanes[from].deepest_trapper(due_by) else panic("a due car is trapped")
  var trial = copy self
  job = trial.move_front(from, size - trapper, may_trap)
  if trial.lanes[from].trapped_due(due_by).is_empty() {
    self = trial
    return :job(job)
  }

  :job(@move_front(from, size - @lanes[from].trapped_due(due_by)[0], may_trap))
}

// ## Their helpers, whose claims are only steps

// Returns the free lane with the earliest trapped due car, or else the first held lane that has
// one.
fn Lot.lane_to_clear(self, due_by: Moment) -> LaneName? {
  claim never panics
  claim if result is some(name) {
    needs_clearing(@contents(), due_by, name)
  } else {
    every name: LaneName { not needs_clearing(@contents(), due_by, name) }
  }

  var free = List<(Moment, LaneName)>(), held = List<LaneName>()
  for name, lane in @lanes {
    invariant every (_, found) in free { needs_clearing(@contents(), due_by, found) }
    invariant every found in held { needs_clearing(@contents(), due_by, found) }
    invariant every seen, other in @lanes {
      _rest.has(seen) or free.size + held.size > 0 or not tarmac.has_trapped_due(other.cars, due_by)
    }

    earliest = lane.trapped_due(due_by).map(at => lane.cars[at].leaves).min() else continue
    if @held.has(name) { held.push(name) } else { free.push((earliest, name)) }
  }

  if free.min() is some((_, name)) { name } else { held.min() }
}

// Returns how many blockers can leave this lane together for places where they trap nobody. Each
// try copies the lot, so it's a binary search.
fn Lot.movable_count(self, from: LaneName) -> Int {
  claim 0 <= result <= @lanes[from].blockers_at_front()
  claim result == 0 or @can_move_front(from, result)
  claim if result == 0 { tarmac.front_may_stay(@contents(), from, @lanes[from].cars) }

  var low = 0, high = @lanes[from].blockers_at_front()
  while low < high {
    invariant if high == 0 { tarmac.front_may_stay(@contents(), from, @lanes[from].cars) }

    count = high - (high - low) / 2
    if @can_move_front(from, count) { low = count } else { high = count - 1 }
  }

  low
}

// Returns whether these blockers would all go where they trap nobody. It's enough to judge each
// move against the lot from before the job. The cars are parked latest first, so none traps one
// that has moved. And a blocker that goes back traps a car that stays, with or without the others
// there.
fn Lot.can_move_front(self, from: LaneName, count: Int) -> Bool {
  claim if count == 1 and not result { tarmac.front_may_stay(@contents(), from, @lanes[from].cars) }

  job = @trial_job(from, count)
  spec cars = @lanes[from].cars
  prove if count == 1 {
    job.moves.size == 1
      and identical(job.moves[0].car, cars[cars.size - 1])
      and backed_out(@contents(), from, 1).allows([], job.moves[0])
  }

  job.moves.all(move => not @lanes[move.to].is_trapped_by(move.car))
}

fn Lot.trial_job(self, from: LaneName, count: Int) -> Job {
  var trial = copy self
  trial.move_front(from, count)
}

fn Lot.move_front(edit self, from: LaneName, count: Int, may_trap: MayTrap = :anyone) -> Job {
  require @lanes.has(from) and 0 <= count <= @lanes[from].cars.size
  proved require may_trap is not :nobody or tarmac.is_open(@contents(), from)

  claim never panics
  claim every plate: Text { places(self, plate) == places(old self, plate) }

  spec before = (old @lanes)[from].cars
  spec spares_free_cars = may_trap is not :anyone
  spec mid_job = MidJob { ..backed_out(old @contents(), from, count), spares_free_cars }
  claim tarmac.is_latest_first(result.moves.map(move => move.car))
  claim result.from == from
  claim mid_job.parks(before[before.size - count..], result.moves, @contents())

  // In a CLEAR, no car is newly trapped, and none that moved is trapped at all.
  claim if spares_free_cars { tarmac.traps_no_more(old @contents(), @contents()) }
  claim if spares_free_cars {
    every position in before.size - count..@lanes[from].cars.size {
      not tarmac.is_trapped(@lanes[from].cars, position)
    }
  }

  cars = @lanes[from].pull_from(@lanes[from].cars.size - count)
  spec pulled = MidJob { lanes: @contents(), from, staying: @lanes[from].cars, spares_free_cars }
  prove identical(cars, before[before.size - count..])
  prove tarmac.starts_alike(pulled, mid_job)
  job = @repark(from, cars, may_trap)
  proof {
    aisle = before[before.size - count..]
    tarmac.parks_alike(pulled, mid_job, aisle, job.moves, @contents())
    if spares_free_cars {
      tarmac.goes_back_safely(mid_job, aisle, job.moves, @contents())
    }
  }

  job
}

// Parks cars that have just come out of a lane. A car with nowhere else to go returns there, even
// if it's closed, so there's always room. Those that leave last go first, so that none of them
// traps another.
fn Lot.repark(edit self, from: LaneName, take cars: List<Car>, may_trap: MayTrap = :anyone) -> Job {
  proved require @lanes.has(from) and cars.sum(car => car.length) <= @lanes[from].room()
  proved require may_trap is not :nobody or tarmac.is_open(@contents(), from)

  claim never panics
  claim every plate: Text {
    places(self, plate) == places(old self, plate) + (old cars).count(car => car.plate == plate)
  }

  spec spares_free_cars = may_trap is not :anyone
  spec mid_job = MidJob {
    lanes: old @contents(),
    from,
    staying: (old @lanes)[from].cars,
    spares_free_cars,
  }

  claim tarmac.is_latest_first(result.moves.map(move => move.car))
  claim result.from == from
  claim mid_job.parks(old cars, result.moves, @contents())
  claim if spares_free_cars { mid_job.traps_only_at_home(result.moves) }

  cars.sort_by(car => -car.leaves.micros())
  var moves = List<Move>()
  for done, car in cars {
    invariant @lanes.has(from)
      and cars[done..].sum(waiting => waiting.length) <= @lanes[from].room()
    invariant moves.map(move => move.car) == cars[..done]
    invariant mid_job.leads_to(moves, @contents())
    invariant mid_job.traps_only_if_forced(moves)
    invariant mid_job.refills_only_if_forced(moves)
    invariant if spares_free_cars { mid_job.traps_only_at_home(moves) }
    invariant every plate: Text {
      places(self, plate)
        == places(old self, plate) + cars[..done].count(parked => parked.plate == plate)
    }

    spec now = @contents()
    to = @place(car, home: from, may_trap) else panic("the lane that it came from has room")
    prove is_placed(now, car, to, @contents())
    proof {
      move = Move { car, to }
      tarmac.one_more_move(mid_job, moves, move, now, @contents())
      tarmac.one_more_refill(mid_job, moves, move, now)
      if spares_free_cars { tarmac.spares_those_staying(mid_job, moves, move) }
    }

    moves.push(Move { car, to })
  }

  Job { from, moves }
}

// Returns a car's lane, and how many cars are behind it there.
fn Lot.locate(self, plate: Plate) -> (LaneName, Int)? {
  claim (result is none) == not has_car(@contents(), plate)
  claim if result is some((name, position)) {
    @lanes.has(name)
      and @lanes[name].cars.get(position)?.plate == plate
      and @lanes[name].cars.find_where(car => car.plate == plate) == position
  }

  for name, lane in @lanes {
    if lane.position_of(plate) is some(position) { return (name, position) }
  }

  none
}

// Every car that enters a lane goes through here. If no open lane will do, it goes `home`, or else
// this returns none.
fn Lot.place(
  edit self,
  car: Car,
  home: LaneName? = none,
  may_trap: MayTrap = :anyone,
) -> LaneName? {
  proved require if home is some(name) { @lanes.has(name) and fits(car, @lanes[name]) }

  claim never panics
  claim (result is none)
    == (home is none and every _, lane in old @lanes { not will_do(car, lane, may_trap) })
  claim every plate: Text {
    places(self, plate) == places(old self, plate) + Int(result is not none and plate == car.plate)
  }

  // is_placed doesn't say when a car goes home, which repark's proof needs.
  claim if result is some(name) and not will_do(car, (old @lanes)[name], may_trap) {
    name == home and every _, lane in old @lanes { not will_do(car, lane, may_trap) }
  }

  claim if result is some(name) {
    is_placed(old @contents(), car, name, @contents())
  } else {
    identical(self, old self)
  }

  name = try (choose_lane(@lanes, @held, car, may_trap) else home)
  @lanes[name].push(car)
  name
}
