// Lemmas for the claims that use src/tarmac.stet.
part of tarmac

// A job's rules follow from parking its cars one at a time.
pub proof fn one_more_move(cleared: Cleared, moves: [Move], move: Move, now: Lanes, next: Lanes) {
  require cleared.traps_only_if_forced(moves), cleared.leads_to(moves, now)
  require is_placed(now, move.car, move.to, next)

  claim cleared.traps_only_if_forced(moves + [move])
  claim cleared.leads_to(moves + [move], next)

  prove cleared.allows(moves, move)
}

pub proof fn one_more_refill(cleared: Cleared, moves: [Move], move: Move, now: Lanes) {
  require cleared.refills_only_if_forced(moves), cleared.leads_to(moves, now)
  require is_open(now, move.to)
    or (move.to == cleared.from and every name: LaneName {
      if now.get(name) is some(lane) and has_room_for(move.car, lane) {
        cleared.is_for_clear and not traps_nobody_new(move.car, lane.cars)
      }
    })

  claim cleared.refills_only_if_forced(moves + [move])
}

pub spec fn starts_alike(a: Cleared, b: Cleared) -> Bool {
  a.from == b.from and a.is_for_clear == b.is_for_clear and every name: LaneName {
    a.lanes.get(name)?.length == b.lanes.get(name)?.length
      and is_open(a.lanes, name) == is_open(b.lanes, name)
      and identical(a.cars_in(name), b.cars_in(name))
  }
}

proof fn allows_alike(a: Cleared, b: Cleared, moves: [Move], move: Move) {
  require starts_alike(a, b), a.allows(moves, move)

  claim b.allows(moves, move)
}

proof fn closures_alike(a: Cleared, b: Cleared, moves: [Move], move: Move) {
  require starts_alike(a, b), a.respects_closures(moves, move)

  claim b.respects_closures(moves, move)
}

// A job is judged only by each lane's length, whether it's open, and the cars that stay in it.
pub proof fn parks_alike(a: Cleared, b: Cleared, aisle: [Car], moves: [Move], after: Lanes) {
  require starts_alike(a, b), a.parks(aisle, moves, after)

  claim b.parks(aisle, moves, after)

  prove every turn, move in moves { b.allows(moves[..turn], move) } by {
    allows_alike(a, b, moves[..turn], move)
  }

  prove every turn, move in moves { b.respects_closures(moves[..turn], move) } by {
    closures_alike(a, b, moves[..turn], move)
  }
}

pub proof fn front_alike(a: Lanes, b: Lanes, from: LaneName, cars: [Car]) {
  require front_may_stay(a, from, cars), a.get(from)?.length == b.get(from)?.length
  require is_open(a, from) == is_open(b, from)
  require every name: LaneName { name == from or identical(a.get(name), b.get(name)) }

  claim front_may_stay(b, from, cars)
}

pub spec fn is_latest_first(moves: [Move]) -> Bool {
  every later in 0..moves.size {
    every earlier in 0..later { moves[later].car.leaves <= moves[earlier].car.leaves }
  }
}

// Cars that are parked latest first don't trap each other.
pub proof fn frees(cleared: Cleared, aisle: [Car], moves: [Move], after: Lanes) {
  require cleared.parks(aisle, moves, after), is_latest_first(moves)
  require every car in aisle { not traps_nobody(car, cleared.staying) }
  require every move in moves { traps_nobody(move.car, cleared.cars_in(move.to)) }

  claim cleared.only_frees(moves)

  prove every move in moves { aisle.has(move.car) }
}

// Whether each car goes back where it came from, or else traps no free car that stays put.
pub spec fn Cleared.traps_only_at_home(self, moves: [Move]) -> Bool {
  every move in moves {
    move.to == @from or traps_nobody_new(move.car, @cars_in(move.to))
  }
}

// The cars that have been added trapped nobody new, so whoever is trapped now was trapped before.
pub proof fn spares_those_staying(cleared: Cleared, moves: [Move], move: Move) {
  require cleared.traps_only_at_home(moves)
  require move.to == cleared.from or traps_nobody_new(move.car, cleared.cars_after(moves, move.to))

  claim cleared.traps_only_at_home(moves + [move])

  if move.to != cleared.from {
    added = moves.filter(made => made.to == move.to).map(made => made.car)
    lane_spares_those_staying(cleared.cars_in(move.to), added, move.car)
  }
}

proof fn lane_spares_those_staying(staying: [Car], added: [Car], next: Car) {
  require every car in added { traps_nobody_new(car, staying) }
  require traps_nobody_new(next, staying + added)

  claim traps_nobody_new(next, staying)
}

spec fn is_falling(cars: [Car]) -> Bool {
  every later in 0..cars.size {
    every earlier in 0..later { cars[later].leaves <= cars[earlier].leaves }
  }
}

// A car that goes back is only in front of those that it was in front of before.
proof fn lane_traps_no_more(staying: [Car], aisle: [Car], added: [Car]) {
  require is_falling(added)
  require every car in added { aisle.has(car) or traps_nobody_new(car, staying) }

  claim was_trapped_already(staying + aisle, staying + added)
  claim every position in staying.size..staying.size + added.size {
    not is_trapped(staying + added, position)
  }
}

pub proof fn goes_back_safely(cleared: Cleared, aisle: [Car], moves: [Move], after: Lanes) {
  require cleared.parks(aisle, moves, after), is_latest_first(moves)
  require cleared.traps_only_at_home(moves)
  require cleared.lanes.get(cleared.from) is some(lane) and lane.cars == cleared.staying + aisle

  claim traps_no_more(cleared.lanes, after)
  claim after.get(cleared.from) is some(lane) and every position in 0..lane.cars.size {
    if is_trapped(lane.cars, position) { position < cleared.staying.size }
  }

  prove every move in moves { aisle.has(move.car) }
  prove every name: LaneName {
    if after.get(name) is some(lane) {
      cleared.lanes.get(name) is some(was)
        and was_trapped_already(was.cars, lane.cars)
        and every position in 0..lane.cars.size {
          if is_trapped(lane.cars, position) { position < cleared.cars_in(name).size }
        }
    }
  } by {
    added = moves.filter(move => move.to == name).map(move => move.car)
    lane_traps_no_more(cleared.cars_in(name), if name == cleared.from { aisle } else { [] }, added)
  }
}

pub proof fn leaves_alone(before: Lanes, command: CarCommand, outcome: Outcome, after: Lanes) {
  require is_outcome(before, command, outcome, after)

  claim every name: LaneName {
    needs_lane(command, outcome, name) or is_undisturbed(before, after, name)
  }
}

proof fn gains_only_from_aisle(cleared: Cleared, aisle: [Car], moves: [Move], after: Lanes) {
  require cleared.parks(aisle, moves, after)
  require cleared.lanes.get(cleared.from) is some(lane)
    and every car in cleared.staying + aisle { lane.cars.any(was => was.plate == car.plate) }

  claim keeps_closures(cleared.lanes, after)

  prove every move in moves { aisle.has(move.car) }
  prove every move in moves { is_open(cleared.lanes, move.to) or move.to == cleared.from }
}

pub proof fn closed_lanes_only_empty(
  before: Lanes,
  command: CarCommand,
  outcome: Outcome,
  after: Lanes,
) {
  require is_outcome(before, command, outcome, after)

  claim keeps_closures(before, after)

  if outcome is :job(job) {
    parked = before.get(job.from)?.cars else []
    cars = if command is :update(plate, leaves) { retimed(parked, plate, leaves) } else { parked }
    depth = cars.size - job.moves.size
    staying = cars[..depth - Int(command is :fetch(_))]
    cleared = Cleared { lanes: before, from: job.from, staying, is_for_clear: command is :clear(_) }
    gains_only_from_aisle(cleared, cars[depth..], job.moves, after)
  }
}

// The store and the lot's copy may list the same lanes in different orders.
pub proof fn outcome_alike(
  a: Lanes,
  b: Lanes,
  command: CarCommand,
  outcome: Outcome,
  after_a: Lanes,
  after_b: Lanes,
) {
  require are_same(a, b), are_same(after_a, after_b), is_outcome(a, command, outcome, after_a)

  claim is_outcome(b, command, outcome, after_b)

  match (command, outcome) {
    (:fetch(plate), :job(job)) => fetch_alike(a, b, plate, job, after_a, after_b)
    (:update(plate, leaves), :job(job)) => update_alike(a, b, plate, leaves, job, after_a, after_b)
    (:clear(due_by), :job(job)) => clear_alike(a, b, due_by, job, after_a, after_b)
    else => {}
  }
}

proof fn fetch_alike(a: Lanes, b: Lanes, plate: Str, job: Job, after_a: Lanes, after_b: Lanes) {
  require are_same(a, b), are_same(after_a, after_b), is_fetch(a, plate, job, after_a)

  claim is_fetch(b, plate, job, after_b)

  cars = a.get(job.from)?.cars else []
  position = cars.size - job.moves.size - 1
  cleared = Cleared { lanes: a, from: job.from, staying: cars[..position] }
  parks_alike(cleared, Cleared { ..cleared, lanes: b }, cars[position + 1..], job.moves, after_b)
}

proof fn update_alike(
  a: Lanes,
  b: Lanes,
  plate: Str,
  leaves: Moment,
  job: Job,
  after_a: Lanes,
  after_b: Lanes,
) {
  require are_same(a, b), are_same(after_a, after_b), is_update(a, plate, leaves, job, after_a)

  claim is_update(b, plate, leaves, job, after_b)

  cars = retimed(a.get(job.from)?.cars else [], plate, leaves)
  depth = cars.size - job.moves.size
  cleared = Cleared { lanes: a, from: job.from, staying: cars[..depth] }
  parks_alike(cleared, Cleared { ..cleared, lanes: b }, cars[depth..], job.moves, after_b)
  if job.moves.is_empty() { front_alike(a, b, job.from, cars) }
}

proof fn clear_alike(a: Lanes, b: Lanes, due_by: Moment, job: Job, after_a: Lanes, after_b: Lanes) {
  require are_same(a, b), are_same(after_a, after_b), is_clear(a, due_by, job, after_a)

  claim is_clear(b, due_by, job, after_b)

  cars = a.get(job.from)?.cars else []
  depth = cars.size - job.moves.size
  cleared = Cleared { lanes: a, from: job.from, staying: cars[..depth], is_for_clear: true }
  parks_alike(cleared, Cleared { ..cleared, lanes: b }, cars[depth..], job.moves, after_b)
}
