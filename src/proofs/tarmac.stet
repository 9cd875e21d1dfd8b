// Lemmas for the claims that use src/tarmac.stet.
part of tarmac

// A job's rules follow from parking its cars one at a time.
pub proof fn one_more_move(mid_job: MidJob, moves: [Move], move: Move, now: Lanes, next: Lanes) {
  require mid_job.traps_only_if_forced(moves), mid_job.leads_to(moves, now)
  require is_placed(now, move.car, move.to, next)

  claim mid_job.traps_only_if_forced(moves + [move])
  claim mid_job.leads_to(moves + [move], next)

  prove mid_job.allows(moves, move)
}

pub proof fn one_more_refill(mid_job: MidJob, moves: [Move], move: Move, now: Lanes) {
  require mid_job.refills_only_if_forced(moves), mid_job.leads_to(moves, now)
  require is_open(now, move.to)
    or (move.to == mid_job.from and every name: LaneName {
      if now.get(name) is some(lane) and has_room_for(move.car, lane) {
        mid_job.spares_free_cars and not traps_nobody_new(move.car, lane.cars)
      }
    })

  claim mid_job.refills_only_if_forced(moves + [move])
}

pub spec fn starts_alike(a: MidJob, b: MidJob) -> Bool {
  a.from == b.from and a.spares_free_cars == b.spares_free_cars and every name: LaneName {
    a.lanes.get(name)?.length == b.lanes.get(name)?.length
      and is_open(a.lanes, name) == is_open(b.lanes, name)
      and identical(a.cars_in(name), b.cars_in(name))
  }
}

proof fn allows_alike(a: MidJob, b: MidJob, moves: [Move], move: Move) {
  require starts_alike(a, b), a.allows(moves, move)

  claim b.allows(moves, move)
}

proof fn closures_alike(a: MidJob, b: MidJob, moves: [Move], move: Move) {
  require starts_alike(a, b), a.respects_closures(moves, move)

  claim b.respects_closures(moves, move)
}

// A job is judged only by each lane's length, whether it's open, and the cars that stay in it.
pub proof fn parks_alike(a: MidJob, b: MidJob, aisle: [Car], moves: [Move], after: Lanes) {
  require starts_alike(a, b), a.parks(aisle, moves, after)

  claim b.parks(aisle, moves, after)

  prove every turn, move in moves { b.allows(moves[..turn], move) } by {
    allows_alike(a, b, moves[..turn], move)
  }

  prove every turn, move in moves { b.respects_closures(moves[..turn], move) } by {
    closures_alike(a, b, moves[..turn], move)
  }
}

proof fn front_alike(a: Lanes, b: Lanes, from: LaneName, cars: [Car]) {
  require front_may_stay(a, from, cars), a.get(from)?.length == b.get(from)?.length
  require is_open(a, from) == is_open(b, from)
  require every name: LaneName { name == from or identical(a.get(name), b.get(name)) }

  claim front_may_stay(b, from, cars)
}

// Cars that are parked latest first don't trap each other.
proof fn frees(mid_job: MidJob, aisle: [Car], moves: [Move], after: Lanes) {
  require mid_job.parks(aisle, moves, after), is_latest_first(moves.map(move => move.car))
  require every car in aisle { not traps_nobody(car, mid_job.staying) }
  require every move in moves { traps_nobody(move.car, mid_job.cars_in(move.to)) }

  claim mid_job.only_frees(moves)
}

// Taking out a car and those in front of it, and parking those again, is a FETCH.
pub proof fn makes_fetch(before: Lanes, position: Int, pulled: Lanes, job: Job, after: Lanes) {
  spec cars = before.get(job.from)?.cars else []

  require 0 <= position < cars.size and only_sets_cars(before, job.from, cars[..position], pulled)
  require MidJob { lanes: pulled, from: job.from, staying: cars[..position] }.parks(
    cars[position + 1..],
    job.moves,
    after,
  )

  claim is_fetch(before, cars[position].plate, job, after)

  mid_job = MidJob { lanes: before, from: job.from, staying: cars[..position] }
  parks_alike(MidJob { ..mid_job, lanes: pulled }, mid_job, cars[position + 1..], job.moves, after)
}

// Setting a car's time, and then moving blockers to where they trap nobody, is an UPDATE.
pub proof fn makes_update(
  before: Lanes,
  plate: Str,
  leaves: Moment,
  timed: Lanes,
  job: Job,
  after: Lanes,
) {
  spec parked = before.get(job.from)?.cars else []
  spec cars = retimed(parked, plate, leaves)
  spec depth = cars.size - job.moves.size
  spec mid_job = backed_out(timed, job.from, job.moves.size)

  require parked.any(car => car.plate == plate) and only_sets_cars(before, job.from, cars, timed)
  require depth >= 0 and mid_job.parks(cars[depth..], job.moves, after)
  require is_latest_first(job.moves.map(move => move.car))
  require every car in cars[depth..] { not traps_nobody(car, mid_job.staying) }
  require every move in job.moves { traps_nobody(move.car, mid_job.cars_in(move.to)) }
  require if job.moves.is_empty() { front_may_stay(timed, job.from, cars) }

  claim is_update(before, plate, leaves, job, after)

  from_start = MidJob { ..mid_job, lanes: before }
  parks_alike(mid_job, from_start, cars[depth..], job.moves, after)
  frees(from_start, cars[depth..], job.moves, after)
  if job.moves.is_empty() { front_alike(timed, before, job.from, cars) }
}

// Whether this lane now has these cars, and nothing else has changed.
spec fn only_sets_cars(before: Lanes, name: LaneName, cars: [Car], after: Lanes) -> Bool {
  after.get(name) is some(lane)
    and identical(lane.cars, cars)
    and before.get(name)?.length == lane.length
    and is_open(before, name) == is_open(after, name)
    and every other: LaneName {
      other == name or identical(after.get(other), before.get(other))
    }
}

// The cars that have been added trapped nobody new, so whoever is trapped now was trapped before.
pub proof fn spares_those_staying(mid_job: MidJob, moves: [Move], move: Move) {
  require mid_job.traps_only_at_home(moves)
  require move.to == mid_job.from or traps_nobody_new(move.car, mid_job.cars_after(moves, move.to))

  claim mid_job.traps_only_at_home(moves + [move])

  if move.to != mid_job.from {
    added = moves.filter(made => made.to == move.to).map(made => made.car)
    lane_spares_those_staying(mid_job.cars_in(move.to), added, move.car)
  }
}

proof fn lane_spares_those_staying(staying: [Car], added: [Car], next: Car) {
  require every car in added { traps_nobody_new(car, staying) }
  require traps_nobody_new(next, staying + added)

  claim traps_nobody_new(next, staying)
}

// A car that goes back is only in front of those that it was in front of before.
proof fn lane_traps_no_more(staying: [Car], aisle: [Car], added: [Car]) {
  require is_latest_first(added)
  require every car in added { aisle.has(car) or traps_nobody_new(car, staying) }

  claim was_trapped_already(staying + aisle, staying + added)
  claim every position in staying.size..staying.size + added.size {
    not is_trapped(staying + added, position)
  }
}

pub proof fn goes_back_safely(mid_job: MidJob, aisle: [Car], moves: [Move], after: Lanes) {
  require mid_job.parks(aisle, moves, after), is_latest_first(moves.map(move => move.car))
  require mid_job.traps_only_at_home(moves)
  require mid_job.lanes.get(mid_job.from) is some(lane) and lane.cars == mid_job.staying + aisle

  claim traps_no_more(mid_job.lanes, after)
  claim after.get(mid_job.from) is some(lane) and every position in 0..lane.cars.size {
    if is_trapped(lane.cars, position) { position < mid_job.staying.size }
  }

  prove every move in moves { aisle.has(move.car) }
  prove every name: LaneName {
    if after.get(name) is some(lane) {
      mid_job.lanes.get(name) is some(was)
        and was_trapped_already(was.cars, lane.cars)
        and every position in 0..lane.cars.size {
          if is_trapped(lane.cars, position) { position < mid_job.cars_in(name).size }
        }
    }
  } by {
    added = moves.filter(move => move.to == name).map(move => move.car)
    lane_traps_no_more(mid_job.cars_in(name), if name == mid_job.from { aisle } else { [] }, added)
  }
}

pub proof fn leaves_alone(before: Lanes, command: CarCommand, outcome: Outcome, after: Lanes) {
  require is_outcome(before, command, outcome, after)

  claim every name: LaneName {
    needs_lane(command, outcome, name) or is_undisturbed(before, after, name)
  }
}

proof fn gains_only_from_aisle(mid_job: MidJob, aisle: [Car], moves: [Move], after: Lanes) {
  require mid_job.parks(aisle, moves, after)
  require mid_job.lanes.get(mid_job.from) is some(lane)
    and every car in mid_job.staying + aisle { lane.cars.any(was => was.plate == car.plate) }

  claim keeps_closures(mid_job.lanes, after)

  prove every move in moves { aisle.has(move.car) }
  prove every move in moves { is_open(mid_job.lanes, move.to) or move.to == mid_job.from }
}

pub proof fn closed_lanes_only_empty(
  before: Lanes,
  command: CarCommand,
  outcome: Outcome,
  after: Lanes,
) {
  require is_outcome(before, command, outcome, after)

  claim keeps_closures(before, after)

  if outcome is :job(job) {
    parked = before.get(job.from)?.cars else []
    cars = if command is :update(plate, leaves) { retimed(parked, plate, leaves) } else { parked }
    depth = cars.size - job.moves.size
    staying = cars[..depth - Int(command is :fetch(_))]
    mid_job = MidJob {
      lanes: before,
      from: job.from,
      staying,
      spares_free_cars: command is :clear(_),
    }

    gains_only_from_aisle(mid_job, cars[depth..], job.moves, after)
  }
}

// The store and the lot's copy may list the same lanes in different orders.
pub proof fn outcome_alike(
  a: Lanes,
  b: Lanes,
  command: CarCommand,
  outcome: Outcome,
  after_a: Lanes,
  after_b: Lanes,
) {
  require are_same(a, b), are_same(after_a, after_b), is_outcome(a, command, outcome, after_a)

  claim is_outcome(b, command, outcome, after_b)

  match (command, outcome) {
    (:fetch(plate), :job(job)) => fetch_alike(a, b, plate, job, after_a, after_b)
    (:update(plate, leaves), :job(job)) => update_alike(a, b, plate, leaves, job, after_a, after_b)
    (:clear(due_by), :job(job)) => clear_alike(a, b, due_by, job, after_a, after_b)
    else => {}
  }
}

proof fn fetch_alike(a: Lanes, b: Lanes, plate: Str, job: Job, after_a: Lanes, after_b: Lanes) {
  require are_same(a, b), are_same(after_a, after_b), is_fetch(a, plate, job, after_a)

  claim is_fetch(b, plate, job, after_b)

  cars = a.get(job.from)?.cars else []
  position = cars.size - job.moves.size - 1
  mid_job = MidJob { lanes: a, from: job.from, staying: cars[..position] }
  parks_alike(mid_job, MidJob { ..mid_job, lanes: b }, cars[position + 1..], job.moves, after_b)
}

proof fn update_alike(
  a: Lanes,
  b: Lanes,
  plate: Str,
  leaves: Moment,
  job: Job,
  after_a: Lanes,
  after_b: Lanes,
) {
  require are_same(a, b), are_same(after_a, after_b), is_update(a, plate, leaves, job, after_a)

  claim is_update(b, plate, leaves, job, after_b)

  cars = retimed(a.get(job.from)?.cars else [], plate, leaves)
  depth = cars.size - job.moves.size
  mid_job = MidJob { lanes: a, from: job.from, staying: cars[..depth] }
  parks_alike(mid_job, MidJob { ..mid_job, lanes: b }, cars[depth..], job.moves, after_b)
  if job.moves.is_empty() { front_alike(a, b, job.from, cars) }
}

proof fn clear_alike(a: Lanes, b: Lanes, due_by: Moment, job: Job, after_a: Lanes, after_b: Lanes) {
  require are_same(a, b), are_same(after_a, after_b), is_clear(a, due_by, job, after_a)

  claim is_clear(b, due_by, job, after_b)

  cars = a.get(job.from)?.cars else []
  depth = cars.size - job.moves.size
  mid_job = MidJob { lanes: a, from: job.from, staying: cars[..depth], spares_free_cars: true }
  parks_alike(mid_job, MidJob { ..mid_job, lanes: b }, cars[depth..], job.moves, after_b)
}
