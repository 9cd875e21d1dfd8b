// What each command has to do to the handhelds' receipts and holds, as tarmac says for the cars.
// Only claims use this module.
import ./commands { Answer }
import ./lane { LaneName }
import ./lot { Outcome }
import ./protocol { CarCommand, Takeover }
import ./replies { busy_reply, reply_to }
import ./requests { Submission }
import ./state { State }
import ./tarmac { Lanes, are_same, is_outcome, needs_lane }

pub spec fn is_settled(state: State, submission: Submission) -> Bool {
  state.receipts.row(submission.handheld) is some(last) and submission.number <= last.number
}

// Whether this is its handheld's latest command, and got this reply.
pub spec fn is_answered(state: State, submission: Submission, reply: Str) -> Bool {
  state.receipts.row(submission.handheld) is some(last)
    and last.number == submission.number
    and last.wording == submission.wording
    and last.reply == reply
}

// The command was carried out in lanes that were free, and its job holds just those.
spec fn is_carried_out(
  before: State,
  handheld: Text,
  command: CarCommand,
  outcome: Outcome,
  answer: Answer,
) -> Bool {
  outcome is not :waits_for(_) and answer.reply == reply_to(outcome) and every name: LaneName {
    answer.holds.has(name) == needs_lane(command, outcome, name)
      and not (answer.holds.has(name) and before.is_held_against(handheld, name))
  }
}

// The reply has the first held lane that this outcome needs, and the job that holds it.
pub spec fn is_put_off(
  before: State,
  handheld: Text,
  command: CarCommand,
  outcome: Outcome,
  answer: Answer,
) -> Bool {
  answer.holds.is_empty() and any first: LaneName, holder: Text {
    before.receipts.row(holder) is some(receipt)
      and holder != handheld
      and receipt.holds.has(first)
      and needs_lane(command, outcome, first)
      and answer.reply == busy_reply(first, holder, receipt)
      and every name: LaneName {
        if needs_lane(command, outcome, name) and before.is_held_against(handheld, name) {
          first <= name
        }
      }
  }
}

// There's an outcome that follows the rules. It was either saved, or put off with no change.
pub spec fn is_answer(
  before: State,
  handheld: Text,
  command: CarCommand,
  answer: Answer,
  after: Lanes,
) -> Bool {
  opaque
  lanes = before.lanes.contents()
  (any outcome: Outcome {
    is_outcome(lanes, command, outcome, after)
      and is_carried_out(before, handheld, command, outcome, answer)
  })
    or (are_same(lanes, after) and any outcome: Outcome, planned: Lanes {
      is_outcome(lanes, command, outcome, planned)
        and is_put_off(before, handheld, command, outcome, answer)
    })
}

pub spec fn done_reply(state: State, sender: Text, takeover: Takeover?) -> Str {
  asked = takeover else return "OK"
  if state.lanes.row(asked.lane) is none { return "ERR no_such_lane" }

  named = asked.holder else return "OK"
  is_anothers = any holder: Text {
    holder.bytes != named and holder != sender and state.is_holding(holder, asked.lane)
  }

  if is_anothers { "ERR other_holder" } else { "OK" }
}
