// Runs each command once, and answers its repeats from its receipt. Nothing here waits.
import ./commands { Answer }
import ./ledger { is_settled }
import ./protocol { Command, RequestNumber }
import ./state { Receipt, State }
import ./tarmac

// A command as a handheld sent it. A retransmission is the same in every field.
pub data Submission { handheld: Text, number: RequestNumber, wording: Text, command: Command }

// Runs a command unless its handheld has already reached its number.
pub fn run_once(edit state: State, submission: Submission) -> Text {
  // A repeat changes nothing, and gets the first reply.
  claim ledger.settles_for_good(old state, submission, state)
  claim ledger.repeats_first_reply(old state, submission, result, state)

  // Any other command does what its reply says.
  claim is_settled(old state, submission)
    or ledger.does_what_it_says(old state, submission, result, state)

  // These say what must never happen, whatever the rules above allow.
  claim ledger.keeps_attendants_apart(old state, submission.handheld, state)
  claim ledger.spares_other_jobs(old state, submission, state)
  claim ledger.frees_named_lane(old state, submission, result, state)
  claim submission.command is :set_closed(_, _)
    or tarmac.keeps_closures(old state.lanes.contents(), state.lanes.contents())

  if reply_if_settled(state, submission) is some(reply) { return reply }
  answer = commands.run(edit state, submission.handheld, submission.command)
  settle(edit state, submission, answer)
}

// Refuses a command that the disk has no space for, unless its handheld has already reached its
// number.
pub fn refuse_once(edit state: State, submission: Submission) -> Text {
  claim ledger.settles_for_good(old state, submission, state)
  claim ledger.repeats_first_reply(old state, submission, result, state)
  claim is_settled(old state, submission)
    or (result == "ERR disk_full" and ledger.only_ends_job(old state, submission.handheld, state))
  claim ledger.keeps_attendants_apart(old state, submission.handheld, state)

  if reply_if_settled(state, submission) is some(reply) { return reply }
  settle(edit state, submission, Answer { reply: "ERR disk_full" })
}

// Returns none if the command has a higher number than its handheld's last.
fn reply_if_settled(state: State, submission: Submission) -> Text? {
  last = try state.receipts.get(submission.handheld)
  if submission.number > last.number { return none }
  if submission.number < last.number { return "ERR stale" }
  if submission.wording == last.wording { last.reply } else { "ERR number_reused" }
}

// Replaces the handheld's receipt, which ends its last job, and returns the reply. A refusal gets a
// receipt too, or a late copy of a PARK that found no room could park a car that has been sent
// away.
fn settle(edit state: State, submission: Submission, answer: Answer) -> Text {
  Submission { handheld, number, wording, .. } = submission
  Answer { reply, holds } = answer
  state.receipts.put(handheld, Receipt { number, wording, reply, holds })
  reply
}
