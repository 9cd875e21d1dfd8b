// Carries out each command on the State. Nothing here waits.
import ./lane { LaneName }
import ./lot { Lot, Outcome }
import ./protocol { CarCommand, Command, RequestNumber, Takeover }
import ./replies { busy_reply, reply_to }
import ./state { Receipt, State }
import ./tarmac { Lanes, are_same, is_outcome, is_set_closed, is_undisturbed, needs_lane }

// A command as a handheld sent it. A retransmission is the same in every field.
pub data Submission { handheld: Text, number: RequestNumber, wording: Text, command: Command }

// What a command is told, and the lanes of the job that it opens.
data Answer { reply: Text, holds: Set<LaneName> = Set() }

pub spec fn is_settled(state: State, submission: Submission) -> Bool {
  state.receipts.row(submission.handheld) is some(last) and submission.number <= last.number
}

// Whether this is its handheld's latest command, and got this reply.
spec fn is_answered(state: State, submission: Submission, reply: Str) -> Bool {
  state.receipts.row(submission.handheld) is some(last)
    and last.number == submission.number
    and last.wording == submission.wording
    and last.reply == reply
}

// The command was carried out in lanes that were free, and its job holds just those.
spec fn is_carried_out(
  before: State,
  handheld: Text,
  command: CarCommand,
  outcome: Outcome,
  answer: Answer,
) -> Bool {
  outcome is not :waits_for(_) and answer.reply == reply_to(outcome) and every name: LaneName {
    answer.holds.has(name) == needs_lane(command, outcome, name)
      and not (answer.holds.has(name) and before.is_held_against(handheld, name))
  }
}

// The reply has the first held lane that this outcome needs, and the job that holds it.
spec fn is_put_off(
  before: State,
  handheld: Text,
  command: CarCommand,
  outcome: Outcome,
  answer: Answer,
) -> Bool {
  answer.holds.is_empty() and any first: LaneName, holder: Text {
    before.receipts.row(holder) is some(receipt)
      and holder != handheld
      and receipt.holds.has(first)
      and needs_lane(command, outcome, first)
      and answer.reply == busy_reply(first, holder, receipt)
      and every name: LaneName {
        if needs_lane(command, outcome, name) and before.is_held_against(handheld, name) {
          first <= name
        }
      }
  }
}

// There's an outcome that follows the rules. It was either saved, or put off with no change.
spec fn is_answer(
  before: State,
  handheld: Text,
  command: CarCommand,
  answer: Answer,
  after: Lanes,
) -> Bool {
  opaque
  lanes = before.lanes.contents()
  (any outcome: Outcome {
    is_outcome(lanes, command, outcome, after)
      and is_carried_out(before, handheld, command, outcome, answer)
  })
    or (are_same(lanes, after) and any outcome: Outcome, planned: Lanes {
      is_outcome(lanes, command, outcome, planned)
        and is_put_off(before, handheld, command, outcome, answer)
    })
}

spec fn done_reply(state: State, sender: Text, takeover: Takeover?) -> Str {
  asked = takeover else return "OK"
  if state.lanes.row(asked.lane) is none { return "ERR no_such_lane" }

  named = asked.holder else return "OK"
  is_anothers = any holder: Text {
    holder.bytes != named and holder != sender and state.is_holding(holder, asked.lane)
  }

  if is_anothers { "ERR other_holder" } else { "OK" }
}

// Runs a command unless its handheld has already reached its number. A refusal gets a receipt too,
// or a late copy of a PARK that found no room could park a car that has been sent away.
// `lacks_space` says that the disk can't take what the command does, so it's refused.
pub fn run_once(edit state: State, submission: Submission, lacks_space: Bool = false) -> Text {
  // A submission that has been settled changes nothing, and it stays settled whatever comes after.
  claim is_settled(state, submission)
  claim if is_settled(old state, submission) { identical(state, old state) }
  claim every earlier: Submission {
    if is_settled(old state, earlier) { is_settled(state, earlier) }
  }

  // Any other is carried out on the saved lanes, and its reply tells of just what was done. Or else
  // another's job is in its way. Either way, its handheld's last job ends.
  claim if not is_settled(old state, submission) and not lacks_space {
    state.receipts.row(submission.handheld) is some(receipt) and match submission.command {
      :car(asked) => is_answer(
        old state,
        submission.handheld,
        asked,
        Answer { reply: result, holds: receipt.holds },
        state.lanes.contents(),
      )
      :done(takeover) => receipt.holds.is_empty()
        and identical(state.lanes, old state.lanes)
        and result == done_reply(old state, submission.handheld, takeover)
      :set_closed(name, is_closed) => receipt.holds.is_empty()
        and is_set_closed(old state.lanes.contents(), name, is_closed, state.lanes.contents())
        and result == if (old state).lanes.row(name) is none { "ERR no_such_lane" } else { "OK" }
    }
  }

  // A command that there's no space for ends its handheld's last job, and does nothing else.
  claim if not is_settled(old state, submission) and lacks_space {
    result == "ERR disk_full"
      and identical(state.lanes, old state.lanes)
      and (every name: LaneName { not state.is_holding(submission.handheld, name) })
      and every handheld: Text {
        handheld == submission.handheld
          or identical(state.receipts.row(handheld), (old state).receipts.row(handheld))
      }
  }

  // Nobody is sent into a lane where another attendant is at work, and whoever is sent to move a
  // lane's cars has it to themselves.
  claim if (old state).jobs_are_apart() { state.jobs_are_apart() }
  claim every name: LaneName {
    is_undisturbed(old state.lanes.contents(), state.lanes.contents(), name)
      or (state.is_holding(submission.handheld, name)
        and not (old state).is_held_against(submission.handheld, name))
  }

  // A closed lane never gains a car, and only a CLOSE or an OPEN changes which lanes are closed.
  claim submission.command is :set_closed(_, _)
    or tarmac.keeps_closures(old state.lanes.contents(), state.lanes.contents())

  // A lane can always be freed, whoever holds it.
  claim if not is_settled(old state, submission)
      and submission.command is :done(some(takeover))
      and result == "OK" {
    every handheld: Text { not state.is_holding(handheld, takeover.lane) }
  }

  // A repeat gets the first reply, until its own handheld sends a command with a higher number, or
  // its job is taken over.
  claim is_settled(old state, submission) or is_answered(state, submission, result)
  claim every reply: Text {
    if is_answered(old state, submission, reply) { result == reply }
  }

  claim every handheld: Text {
    handheld == submission.handheld
      or identical(state.receipts.row(handheld), (old state).receipts.row(handheld))
      or (submission.command is :done(some(takeover))
        and (takeover.holder is not some(named) or named == handheld.bytes)
        and (old state).receipts.row(handheld) is some(last)
        and last.holds.has(takeover.lane)
        and state.receipts.row(handheld) == last.taken_over())
  }

  // Nothing else that has been settled is told that it was done.
  claim if is_settled(old state, submission) and not is_answered(old state, submission, result) {
    result is "ERR stale" | "ERR number_reused"
  }

  Submission { handheld, number, wording, command } = submission
  if state.receipts.get(handheld) is some(last) and number <= last.number {
    if number < last.number { return "ERR stale" }
    return if wording == last.wording { last.reply } else { "ERR number_reused" }
  }

  Answer { reply, holds } = match command {
    _ if lacks_space => Answer { reply: "ERR disk_full" }
    :car(car_command) => run_car_command(edit state, handheld, car_command)
    :done(none) => Answer { reply: "OK" }
    :done(some(takeover)) => Answer { reply: take_over(edit state, handheld, takeover) }
    :set_closed(name, is_closed) => {
      Answer { reply: if state.set_closed(name, is_closed) { "OK" } else { "ERR no_such_lane" } }
    }
  }

  state.receipts.put(handheld, Receipt { number, wording, reply, holds })
  reply
}

// Ends the whole job that holds this lane, so that a repeat no longer tells anyone to do it.
fn take_over(edit state: State, sender: Text, takeover: Takeover) -> Text {
  if not state.lanes.has(takeover.lane) { return "ERR no_such_lane" }
  if state.job_in(takeover.lane) is some((holder, receipt)) {
    if takeover.holder is some(named) and holder.bytes != named and holder != sender {
      return "ERR other_holder"
    }

    state.receipts.put(holder, receipt.taken_over())
  }

  "OK"
}

// Works out the job on a copy of the lot, and saves that unless the job needs a held lane. The
// handheld's own last job isn't in the way, since this command ends it.
fn run_car_command(edit state: State, handheld: Text, command: CarCommand) -> Answer {
  claim is_answer(old state, handheld, command, result, state.lanes.contents())
  claim every name: LaneName {
    result.holds.has(name)
      or is_undisturbed(old state.lanes.contents(), state.lanes.contents(), name)
  }

  claim every name: LaneName {
    not (result.holds.has(name) and (old state).is_held_against(handheld, name))
  }

  claim tarmac.keeps_closures(old state.lanes.contents(), state.lanes.contents())
  claim identical(state.receipts, old state.receipts)

  var lot = state.lot()
  lot.held = state.held_by_others(handheld)
  spec before = lot.contents()
  outcome = apply(edit lot, command)
  holds = lanes_needed(command, outcome)
  if holds.intersection(lot.held).keys().min() is some(name) {
    (holder, receipt) = state.job_in(name) else panic("a held lane has a job")
    answer = Answer { reply: busy_reply(name, holder, receipt) }
    proof {
      planned = lot.contents()
      tarmac.outcome_alike(before, state.lanes.contents(), command, outcome, planned, planned)
      prove holds.has(name) and lot.held.has(name) and holder != handheld
      prove every other: LaneName {
        if holds.has(other) and lot.held.has(other) { name <= other }
      }

      prove is_put_off(state, handheld, command, outcome, answer)
    }

    return answer
  }

  if outcome is :parked(_) | :job(_) { state.save_lot(lot) }
  proof {
    was = old state.lanes.contents()
    saved = state.lanes.contents()
    prove are_same(lot.contents(), saved)
    tarmac.outcome_alike(before, was, command, outcome, lot.contents(), saved)
    tarmac.leaves_alone(was, command, outcome, saved)
    tarmac.closed_lanes_only_empty(was, command, outcome, saved)
  }

  Answer { reply: reply_to(outcome), holds }
}

fn apply(edit lot: Lot, command: CarCommand) -> Outcome {
  claim is_outcome(old lot.contents(), command, result, lot.contents())
  claim every name: LaneName { lot.lanes.has(name) == (old lot).lanes.has(name) }
  claim if result is not :parked(_) | :job(_) { identical(lot, old lot) }
  claim if result is :waits_for(name) { lot.held.has(name) }

  {
    match command {
      :park(car) => Outcome.parked(lot.park(car))
      :fetch(plate) => :job(lot.fetch(plate))
      :update(plate, leaves) => :job(lot.update(plate, leaves))
      :clear(due_by) => lot.clear(due_by)
    }
  } catch refusal {
    :refused(refusal)
  }
}

// Returns the lanes that an attendant has to go to.
fn lanes_needed(command: CarCommand, outcome: Outcome) -> Set<LaneName> {
  claim every name: LaneName { result.has(name) == needs_lane(command, outcome, name) }

  match outcome {
    :parked(name) | :waits_for(name) => Set.of([name])
    :job(job) if command is :update(_, _) and job.moves.is_empty() => Set()
    :job(job) => Set.of([job.from] + job.moves.map(move => move.to))
    :refused(_) | :all_clear => Set()
  }
}
