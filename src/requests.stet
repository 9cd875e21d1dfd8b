// Carries out each request on the State, and words its reply. Nothing here waits.
import time
import ./lane { Car, LaneName }
import ./lot { Job, Lot, Outcome }
import ./protocol { Command, Query, RequestNumber }
import ./state { Receipt, State }
import ./tarmac { are_same, is_outcome }

// A command as a handheld sent it. A retransmission is the same in every field.
pub data Submission { handheld: Text, number: RequestNumber, wording: Text, command: Command }

pub spec fn is_settled(state: State, submission: Submission) -> Bool {
  state.receipts.row(submission.handheld) is some(last) and submission.number <= last.number
}

// Whether this is its handheld's latest command, and got this reply.
spec fn is_answered(state: State, submission: Submission, reply: Str) -> Bool {
  state.receipts.row(submission.handheld) is some(last)
    and last.number == submission.number
    and last.wording == submission.wording
    and last.reply == reply
}

// Runs a command unless its handheld has already reached its number. A refusal gets a receipt too,
// or a late copy of a PARK that found no room could park a car that has been sent away.
pub fn run_once(edit state: State, submission: Submission) -> Text {
  // A submission that has been settled changes nothing, and it stays settled whatever comes after.
  claim is_settled(state, submission)
  claim if is_settled(old state, submission) { identical(state, old state) }
  claim every earlier: Submission {
    if is_settled(old state, earlier) { is_settled(state, earlier) }
  }

  // Any other is carried out on the saved lanes, and its reply tells of just what was done.
  claim is_settled(old state, submission) or any outcome: Outcome {
    is_outcome(old state.lanes.contents(), submission.command, outcome, state.lanes.contents())
      and result == reply_to(outcome)
  }

  // A repeat gets the first reply, until its own handheld sends a command with a higher number.
  claim is_settled(old state, submission) or is_answered(state, submission, result)
  claim every reply: Text {
    if is_answered(old state, submission, reply) { result == reply }
  }

  claim every handheld: Text {
    handheld == submission.handheld
      or identical(state.receipts.row(handheld), (old state).receipts.row(handheld))
  }

  // Nothing else that has been settled is told that it was done.
  claim if is_settled(old state, submission) and not is_answered(old state, submission, result) {
    result is "ERR stale" | "ERR number_reused"
  }

  Submission { handheld, number, wording, command } = submission
  if state.receipts.get(handheld) is some(last) and number <= last.number {
    if number < last.number { return "ERR stale" }
    return if wording == last.wording { last.reply } else { "ERR number_reused" }
  }

  reply = reply_to(run_command(edit state, command))
  state.receipts.put(handheld, Receipt { number, wording, reply })
  reply
}

fn run_command(edit state: State, command: Command) -> Outcome {
  claim is_outcome(old state.lanes.contents(), command, result, state.lanes.contents())
  claim identical(state.receipts, old state.receipts)

  var lot = state.lot()
  spec before = lot.contents()
  outcome = apply(edit lot, command)
  if outcome is not :refused(_) { state.save_lot(lot) }
  prove are_same(lot.contents(), state.lanes.contents())
  proof tarmac.outcome_alike(
    before,
    old state.lanes.contents(),
    command,
    outcome,
    lot.contents(),
    state.lanes.contents(),
  )
  outcome
}

fn apply(edit lot: Lot, command: Command) -> Outcome {
  claim is_outcome(old lot.contents(), command, result, lot.contents())
  claim every name: LaneName { lot.lanes.has(name) == (old lot).lanes.has(name) }
  claim if result is :refused(_) { identical(lot, old lot) }

  {
    match command {
      :park(car) => Outcome.parked(lot.park(car))
      :fetch(plate) => :job(lot.fetch(plate))
      :update(plate, leaves) => :job(lot.update(plate, leaves))
    }
  } catch refusal {
    :refused(refusal)
  }
}

fn reply_to(outcome: Outcome) -> Text {
  match outcome {
    :parked(lane) => "OK {lane}"
    :job(job) => job_reply(job)
    :refused(refusal) => "ERR {refusal.name}"
  }
}

fn job_reply(job: Job) -> Text {
  lines = job.moves.map(move => "\n{move.car.plate} {move.to}")
  "OK {job.from} {lines.size}{lines.join("")}"
}

pub fn run_query(state: State, handheld: Str, query: Query) -> Text {
  match query {
    :locate(plate) => {
      (name, lane) = state.lane_with(plate) else return "ERR no_such_car"
      position = lane.position_of(plate) else panic("a lane is indexed by its own cars")
      "OK {name} {lane.cars.size - position - 1}{car_line(lane.cars[position])}"
    }
    :lane(name) => {
      lane = state.lanes.get(name) else return "ERR no_such_lane"
      "OK {lane.room()} {lane.cars.size}{lane.cars.map(car_line).join("")}"
    }
    :last => {
      last = state.receipts.get(handheld) else return "OK 0"
      "OK {last.number}\n{last.wording}\n{last.reply}"
    }
  }
}

fn car_line(car: Car) -> Text { "\n{car.plate} {car.length} {time.Timestamp.of(car.leaves)}" }
