// What each command has to do to the handhelds' receipts and holds, as tarmac says for the cars.
// Only claims use this module. It takes the words of a reply from the code, so those are only
// tested.
import ./commands { Answer }
import ./lane { LaneName }
import ./lot { Outcome }
import ./protocol { CarCommand, Takeover }
import ./receipts { Submission }
import ./replies { busy_reply, reply_to }
import ./state { State }
import ./tarmac { Lanes, are_same, is_outcome, is_set_closed, is_undisturbed, needs_lane }

// ## Repeats

// Whether its handheld has already reached its number.
pub spec fn is_settled(state: State, submission: Submission) -> Bool {
  state.receipts.row(submission.handheld) is some(last) and submission.number <= last.number
}

// Whether this is its handheld's latest command, and got this reply.
spec fn has_receipt(state: State, submission: Submission, reply: Str) -> Bool {
  state.receipts.row(submission.handheld) is some(last)
    and last.number == submission.number
    and last.wording == submission.wording
    and last.reply == reply
}

// The submission is settled afterward, as is every one that was before. If it was already, nothing
// changes.
pub spec fn settles_for_good(before: State, submission: Submission, after: State) -> Bool {
  is_settled(after, submission)
    and (if is_settled(before, submission) { identical(after, before) })
    and every earlier: Submission {
      if is_settled(before, earlier) { is_settled(after, earlier) }
    }
}

// A new command's reply is saved, and its repeat gets the saved reply. Nothing else that has been
// settled is told that it was done.
pub spec fn repeats_first_reply(
  before: State,
  submission: Submission,
  reply: Str,
  after: State,
) -> Bool {
  if not is_settled(before, submission) { return has_receipt(after, submission, reply) }

  (has_receipt(before, submission, reply) or reply is "ERR stale" | "ERR number_reused")
    and every saved: Text {
      if has_receipt(before, submission, saved) { reply == saved }
    }
}

// ## New commands

// The command was carried out in lanes that were free, and its job holds just those.
spec fn is_carried_out(
  before: State,
  handheld: Text,
  command: CarCommand,
  outcome: Outcome,
  answer: Answer,
) -> Bool {
  outcome is not :waits_for(_) and answer.reply == reply_to(outcome) and every name: LaneName {
    answer.holds.has(name) == needs_lane(command, outcome, name)
      and not (answer.holds.has(name) and before.is_held_against(handheld, name))
  }
}

// The reply has the first held lane that this outcome needs, and the job that holds it.
pub spec fn is_put_off(
  before: State,
  handheld: Text,
  command: CarCommand,
  outcome: Outcome,
  answer: Answer,
) -> Bool {
  answer.holds.is_empty() and any first: LaneName, holder: Text {
    before.receipts.row(holder) is some(receipt)
      and holder != handheld
      and receipt.holds.has(first)
      and needs_lane(command, outcome, first)
      and answer.reply == busy_reply(first, holder, receipt)
      and every name: LaneName {
        if needs_lane(command, outcome, name) and before.is_held_against(handheld, name) {
          first <= name
        }
      }
  }
}

// There's an outcome that follows the rules. It was either saved, or put off with no change.
pub spec fn is_carried_out_or_put_off(
  before: State,
  handheld: Text,
  command: CarCommand,
  answer: Answer,
  after: Lanes,
) -> Bool {
  opaque
  lanes = before.lanes.contents()
  (any outcome: Outcome {
    is_outcome(lanes, command, outcome, after)
      and is_carried_out(before, handheld, command, outcome, answer)
  })
    or (are_same(lanes, after) and any outcome: Outcome, planned: Lanes {
      is_outcome(lanes, command, outcome, planned)
        and is_put_off(before, handheld, command, outcome, answer)
    })
}

spec fn done_reply(state: State, sender: Text, takeover: Takeover?) -> Str {
  asked = takeover else return "OK"
  if state.lanes.row(asked.lane) is none { return "ERR no_such_lane" }

  named = asked.holder else return "OK"
  is_anothers = any holder: Text {
    holder.bytes != named and holder != sender and state.is_holding(holder, asked.lane)
  }

  if is_anothers { "ERR other_holder" } else { "OK" }
}

// The command is carried out on the saved lanes, and its reply tells of just what was done. Or else
// another's job is in its way. Either way, its handheld's last job ends.
pub spec fn does_what_it_says(
  before: State,
  submission: Submission,
  reply: Text,
  after: State,
) -> Bool {
  receipt = after.receipts.row(submission.handheld) else return false
  match submission.command {
    :car(command) => {
      answer = Answer { reply, holds: receipt.holds }
      is_carried_out_or_put_off(
        before,
        submission.handheld,
        command,
        answer,
        after.lanes.contents(),
      )
    }
    :done(takeover) => receipt.holds.is_empty()
      and identical(after.lanes, before.lanes)
      and reply == done_reply(before, submission.handheld, takeover)
    :set_closed(name, is_closed) => receipt.holds.is_empty()
      and is_set_closed(before.lanes.contents(), name, is_closed, after.lanes.contents())
      and reply == if before.lanes.row(name) is none { "ERR no_such_lane" } else { "OK" }
  }
}

// The handheld's job ends, and no lane or other handheld's receipt changes.
pub spec fn only_ends_job(before: State, handheld: Text, after: State) -> Bool {
  identical(after.lanes, before.lanes)
    and (every name: LaneName { not after.is_holding(handheld, name) })
    and every other: Text {
      other == handheld or identical(after.receipts.row(other), before.receipts.row(other))
    }
}

// ## Other attendants

// Nobody is sent into a lane where another attendant is at work, and whoever is sent to move a
// lane's cars has it to themselves.
pub spec fn keeps_attendants_apart(before: State, handheld: Text, after: State) -> Bool {
  (if before.jobs_are_apart() { after.jobs_are_apart() }) and every name: LaneName {
    is_undisturbed(before.lanes.contents(), after.lanes.contents(), name)
      or (after.is_holding(handheld, name) and not before.is_held_against(handheld, name))
  }
}

// Another handheld's receipt only changes if its job is taken over, by a DONE that gives one of its
// lanes and doesn't name someone else.
pub spec fn spares_other_jobs(before: State, submission: Submission, after: State) -> Bool {
  every handheld: Text {
    handheld == submission.handheld
      or identical(after.receipts.row(handheld), before.receipts.row(handheld))
      or (submission.command is :done(some(takeover))
        and (takeover.holder is not some(named) or named == handheld.bytes)
        and before.receipts.row(handheld) is some(last)
        and last.holds.has(takeover.lane)
        and after.receipts.row(handheld) == last.taken_over())
  }
}

// Once a new `DONE lane` gets `OK`, nobody holds that lane.
pub spec fn frees_named_lane(
  before: State,
  submission: Submission,
  reply: Str,
  after: State,
) -> Bool {
  :done(some(takeover)) = submission.command else return true
  if is_settled(before, submission) or reply != "OK" { return true }

  every handheld: Text { not after.is_holding(handheld, takeover.lane) }
}
