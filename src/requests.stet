// Runs each command once, and answers its repeats from its receipt. Nothing here waits.
import ./commands { Answer }
import ./lane { LaneName }
import ./ledger { done_reply, is_answer, is_answered, is_settled }
import ./protocol { Command, RequestNumber }
import ./state { Receipt, State }
import ./tarmac { is_set_closed, is_undisturbed }

// A command as a handheld sent it. A retransmission is the same in every field.
pub data Submission { handheld: Text, number: RequestNumber, wording: Text, command: Command }

// Runs a command unless its handheld has already reached its number. A refusal gets a receipt too,
// or a late copy of a PARK that found no room could park a car that has been sent away.
// `lacks_space` says that the disk can't take what the command does, so it's refused.
pub fn run_once(edit state: State, submission: Submission, lacks_space: Bool = false) -> Text {
  // A submission that has been settled changes nothing, and it stays settled whatever comes after.
  claim is_settled(state, submission)
  claim if is_settled(old state, submission) { identical(state, old state) }
  claim every earlier: Submission {
    if is_settled(old state, earlier) { is_settled(state, earlier) }
  }

  // Any other is carried out on the saved lanes, and its reply tells of just what was done. Or else
  // another's job is in its way. Either way, its handheld's last job ends.
  claim if not is_settled(old state, submission) and not lacks_space {
    state.receipts.row(submission.handheld) is some(receipt) and match submission.command {
      :car(asked) => is_answer(
        old state,
        submission.handheld,
        asked,
        Answer { reply: result, holds: receipt.holds },
        state.lanes.contents(),
      )
      :done(takeover) => receipt.holds.is_empty()
        and identical(state.lanes, old state.lanes)
        and result == done_reply(old state, submission.handheld, takeover)
      :set_closed(name, is_closed) => receipt.holds.is_empty()
        and is_set_closed(old state.lanes.contents(), name, is_closed, state.lanes.contents())
        and result == if (old state).lanes.row(name) is none { "ERR no_such_lane" } else { "OK" }
    }
  }

  // A command that there's no space for ends its handheld's last job, and does nothing else.
  claim if not is_settled(old state, submission) and lacks_space {
    result == "ERR disk_full"
      and identical(state.lanes, old state.lanes)
      and (every name: LaneName { not state.is_holding(submission.handheld, name) })
      and every handheld: Text {
        handheld == submission.handheld
          or identical(state.receipts.row(handheld), (old state).receipts.row(handheld))
      }
  }

  // Nobody is sent into a lane where another attendant is at work, and whoever is sent to move a
  // lane's cars has it to themselves.
  claim if (old state).jobs_are_apart() { state.jobs_are_apart() }
  claim every name: LaneName {
    is_undisturbed(old state.lanes.contents(), state.lanes.contents(), name)
      or (state.is_holding(submission.handheld, name)
        and not (old state).is_held_against(submission.handheld, name))
  }

  // A closed lane never gains a car, and only a CLOSE or an OPEN changes which lanes are closed.
  claim submission.command is :set_closed(_, _)
    or tarmac.keeps_closures(old state.lanes.contents(), state.lanes.contents())

  // A lane can always be freed, whoever holds it.
  claim if not is_settled(old state, submission)
      and submission.command is :done(some(takeover))
      and result == "OK" {
    every handheld: Text { not state.is_holding(handheld, takeover.lane) }
  }

  // A repeat gets the first reply, until its own handheld sends a command with a higher number, or
  // its job is taken over.
  claim is_settled(old state, submission) or is_answered(state, submission, result)
  claim every reply: Text {
    if is_answered(old state, submission, reply) { result == reply }
  }

  claim every handheld: Text {
    handheld == submission.handheld
      or identical(state.receipts.row(handheld), (old state).receipts.row(handheld))
      or (submission.command is :done(some(takeover))
        and (takeover.holder is not some(named) or named == handheld.bytes)
        and (old state).receipts.row(handheld) is some(last)
        and last.holds.has(takeover.lane)
        and state.receipts.row(handheld) == last.taken_over())
  }

  // Nothing else that has been settled is told that it was done.
  claim if is_settled(old state, submission) and not is_answered(old state, submission, result) {
    result is "ERR stale" | "ERR number_reused"
  }

  Submission { handheld, number, wording, command } = submission
  if state.receipts.get(handheld) is some(last) and number <= last.number {
    if number < last.number { return "ERR stale" }
    return if wording == last.wording { last.reply } else { "ERR number_reused" }
  }

  Answer { reply, holds } = if lacks_space {
    Answer { reply: "ERR disk_full" }
  } else {
    commands.run(edit state, handheld, command)
  }

  state.receipts.put(handheld, Receipt { number, wording, reply, holds })
  reply
}
