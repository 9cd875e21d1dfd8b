// Lemmas for the claims that use src/tarmac.stet.
part of tarmac

// A job's rules follow from parking its cars one at a time.
pub proof fn one_more_move(cleared: Cleared, moves: [Move], move: Move, now: Lanes, next: Lanes) {
  require cleared.traps_only_if_forced(moves), cleared.leads_to(moves, now)
  require is_park(now, move.car, move.to, next)

  claim cleared.traps_only_if_forced(moves + [move])
  claim cleared.leads_to(moves + [move], next)

  prove cleared.allows(moves, move)
}

pub spec fn starts_alike(a: Cleared, b: Cleared) -> Bool {
  every name: LaneName {
    a.lanes.get(name)?.length == b.lanes.get(name)?.length
      and identical(a.cars_in(name), b.cars_in(name))
  }
}

proof fn allows_alike(a: Cleared, b: Cleared, moves: [Move], move: Move) {
  require starts_alike(a, b), a.allows(moves, move)

  claim b.allows(moves, move)
}

// A job is judged only by each lane's length and the cars that stay in it.
pub proof fn parks_alike(a: Cleared, b: Cleared, aisle: [Car], moves: [Move], after: Lanes) {
  require starts_alike(a, b), a.parks(aisle, moves, after)

  claim b.parks(aisle, moves, after)

  prove every turn, move in moves { b.allows(moves[..turn], move) } by {
    allows_alike(a, b, moves[..turn], move)
  }
}

pub proof fn front_alike(a: Lanes, b: Lanes, from: LaneName, cars: [Car]) {
  require front_may_stay(a, from, cars), a.get(from)?.length == b.get(from)?.length
  require every name: LaneName { name == from or identical(a.get(name), b.get(name)) }

  claim front_may_stay(b, from, cars)
}

pub spec fn is_latest_first(moves: [Move]) -> Bool {
  every later in 0..moves.size {
    every earlier in 0..later { moves[later].car.leaves <= moves[earlier].car.leaves }
  }
}

// Cars that are parked latest first don't trap each other.
pub proof fn frees(cleared: Cleared, aisle: [Car], moves: [Move], after: Lanes) {
  require cleared.parks(aisle, moves, after), is_latest_first(moves)
  require every car in aisle { not traps_nobody(car, cleared.staying) }
  require every move in moves { traps_nobody(move.car, cleared.cars_in(move.to)) }

  claim cleared.only_frees(moves)

  prove every move in moves { aisle.has(move.car) }
}

// Whether each car goes back where it came from, or else traps none of the cars that stay put.
pub spec fn Cleared.traps_only_at_home(self, moves: [Move]) -> Bool {
  every move in moves {
    move.to == @from or traps_nobody(move.car, @cars_in(move.to))
  }
}

spec fn is_falling(cars: [Car]) -> Bool {
  every later in 0..cars.size {
    every earlier in 0..later { cars[later].leaves <= cars[earlier].leaves }
  }
}

// A car that goes back is only in front of those that it was in front of before.
proof fn lane_traps_no_more(staying: [Car], aisle: [Car], added: [Car]) {
  require is_falling(added)
  require every car in added { aisle.has(car) or traps_nobody(car, staying) }

  claim was_trapped_already(staying + aisle, staying + added)
  claim every position in staying.size..staying.size + added.size {
    not is_trapped(staying + added, position)
  }
}

pub proof fn goes_back_safely(cleared: Cleared, aisle: [Car], moves: [Move], after: Lanes) {
  require cleared.parks(aisle, moves, after), is_latest_first(moves)
  require cleared.traps_only_at_home(moves)
  require cleared.lanes.get(cleared.from) is some(lane) and lane.cars == cleared.staying + aisle

  claim traps_no_more(cleared.lanes, after)
  claim after.get(cleared.from) is some(lane) and every position in 0..lane.cars.size {
    if is_trapped(lane.cars, position) { position < cleared.staying.size }
  }

  prove every move in moves { aisle.has(move.car) }
  prove every name: LaneName {
    if after.get(name) is some(lane) {
      cleared.lanes.get(name) is some(was)
        and was_trapped_already(was.cars, lane.cars)
        and every position in 0..lane.cars.size {
          if is_trapped(lane.cars, position) { position < cleared.cars_in(name).size }
        }
    }
  } by {
    added = moves.filter(move => move.to == name).map(move => move.car)
    lane_traps_no_more(cleared.cars_in(name), if name == cleared.from { aisle } else { [] }, added)
  }
}

pub proof fn leaves_alone(before: Lanes, command: CarCommand, outcome: Outcome, after: Lanes) {
  require is_outcome(before, command, outcome, after)

  claim every name: LaneName {
    needs_lane(command, outcome, name) or is_undisturbed(before, after, name)
  }
}

// The store and the lot's copy may list the same lanes in different orders.
pub proof fn outcome_alike(
  a: Lanes,
  b: Lanes,
  command: CarCommand,
  outcome: Outcome,
  after_a: Lanes,
  after_b: Lanes,
) {
  require are_same(a, b), are_same(after_a, after_b), is_outcome(a, command, outcome, after_a)

  claim is_outcome(b, command, outcome, after_b)

  match (command, outcome) {
    (:fetch(plate), :job(job)) => fetch_alike(a, b, plate, job, after_a, after_b)
    (:update(plate, leaves), :job(job)) => update_alike(a, b, plate, leaves, job, after_a, after_b)
    (:clear(due_by), :job(job)) => clear_alike(a, b, due_by, job, after_a, after_b)
    else => {}
  }
}

proof fn fetch_alike(a: Lanes, b: Lanes, plate: Str, job: Job, after_a: Lanes, after_b: Lanes) {
  require are_same(a, b), are_same(after_a, after_b), is_fetch(a, plate, job, after_a)

  claim is_fetch(b, plate, job, after_b)

  cars = a.get(job.from)?.cars else []
  position = cars.size - job.moves.size - 1
  cleared = Cleared { lanes: a, from: job.from, staying: cars[..position] }
  parks_alike(cleared, Cleared { ..cleared, lanes: b }, cars[position + 1..], job.moves, after_b)
}

proof fn update_alike(
  a: Lanes,
  b: Lanes,
  plate: Str,
  leaves: Moment,
  job: Job,
  after_a: Lanes,
  after_b: Lanes,
) {
  require are_same(a, b), are_same(after_a, after_b), is_update(a, plate, leaves, job, after_a)

  claim is_update(b, plate, leaves, job, after_b)

  cars = retimed(a.get(job.from)?.cars else [], plate, leaves)
  depth = cars.size - job.moves.size
  cleared = Cleared { lanes: a, from: job.from, staying: cars[..depth] }
  parks_alike(cleared, Cleared { ..cleared, lanes: b }, cars[depth..], job.moves, after_b)
  prove Cleared { ..cleared, lanes: b }.only_frees(job.moves)
  if job.moves.is_empty() { front_alike(a, b, job.from, cars) }
}

proof fn clear_alike(a: Lanes, b: Lanes, due_by: Moment, job: Job, after_a: Lanes, after_b: Lanes) {
  require are_same(a, b), are_same(after_a, after_b), is_clear(a, due_by, job, after_a)

  claim is_clear(b, due_by, job, after_b)

  cars = a.get(job.from)?.cars else []
  depth = cars.size - job.moves.size
  cleared = Cleared { lanes: a, from: job.from, staying: cars[..depth] }
  parks_alike(cleared, Cleared { ..cleared, lanes: b }, cars[depth..], job.moves, after_b)
}
