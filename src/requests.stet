// Carries out each request on the State, and words its reply. Nothing here waits.
import time
import ./lane { Car }
import ./lot { Job, Lot, Refusal }
import ./protocol { Command, Query, RequestNumber }
import ./state { Receipt, State }

// A command as a handheld sent it. A retransmission is the same in every field.
pub data Submission { handheld: Text, number: RequestNumber, wording: Text, command: Command }

spec fn is_settled(state: State, submission: Submission) -> Bool {
  state.receipts.row(submission.handheld) is some(last) and submission.number <= last.number
}

// Runs a command unless its handheld has already reached its number. A refusal gets a receipt too,
// or a late copy of a PARK that found no room could park a car that has been sent away.
pub fn run_once(edit state: State, submission: Submission) -> Text {
  // A submission that has been settled changes nothing, and it stays settled whatever comes after.
  claim is_settled(state, submission)
  claim if is_settled(old state, submission) { identical(state, old state) }
  claim every earlier: Submission {
    if is_settled(old state, earlier) { is_settled(state, earlier) }
  }

  Submission { handheld, number, wording, command } = submission
  if state.receipts.get(handheld) is some(last) and number <= last.number {
    if number < last.number { return "ERR stale" }
    return if wording == last.wording { last.reply } else { "ERR number_reused" }
  }

  reply = run_command(edit state, command)
  state.receipts.put(handheld, Receipt { number, wording, reply })
  reply
}

fn run_command(edit state: State, command: Command) -> Text {
  var lot = state.lot()
  reply = apply(edit lot, command) catch refusal { return "ERR {refusal.name}" }
  state.save_lot(lot)
  reply
}

fn apply(edit lot: Lot, command: Command) -> Text fails Refusal {
  match command {
    :park(car) => "OK {lot.park(car)}"
    :fetch(plate) => job_reply(lot.fetch(plate))
    :update(plate, leaves) => job_reply(lot.update(plate, leaves))
  }
}

fn job_reply(job: Job) -> Text {
  lines = job.moves.map(move => "\n{move.car.plate} {move.to}")
  "OK {job.from} {lines.size}{lines.join("")}"
}

pub fn run_query(state: State, handheld: Str, query: Query) -> Text {
  match query {
    :locate(plate) => {
      (name, lane) = state.lane_with(plate) else return "ERR no_such_car"
      position = lane.position_of(plate) else panic("a lane is indexed by its own cars")
      "OK {name} {lane.cars.size - position - 1}{car_line(lane.cars[position])}"
    }
    :lane(name) => {
      lane = state.lanes.get(name) else return "ERR no_such_lane"
      "OK {lane.room()} {lane.cars.size}{lane.cars.map(car_line).join("")}"
    }
    :last => {
      last = state.receipts.get(handheld) else return "OK 0"
      "OK {last.number}\n{last.wording}\n{last.reply}"
    }
  }
}

fn car_line(car: Car) -> Text { "\n{car.plate} {car.length} {time.Timestamp.of(car.leaves)}" }
