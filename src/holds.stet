// Which lanes a job holds, and how another attendant ends it. A handheld's own next command ends it
// too, since the holds are kept in its receipt.
import ./lane { LaneName }
import ./lot { Outcome }
import ./protocol { CarCommand, Takeover }
import ./state { State }
import ./tarmac { needs_lane }

// Returns the lanes that an attendant has to go to.
pub fn lanes_needed(command: CarCommand, outcome: Outcome) -> Set<LaneName> {
  claim every name: LaneName { result.has(name) == needs_lane(command, outcome, name) }

  match outcome {
    :parked(name) | :waits_for(name) => Set.of([name])
    :job(job) if command is :update(_, _) and job.moves.is_empty() => Set()
    :job(job) => Set.of([job.from] + job.moves.map(move => move.to))
    :refused(_) | :all_clear => Set()
  }
}

// Ends the whole job that holds this lane, so that a repeat no longer tells anyone to do it.
pub fn take_over(edit state: State, sender: Text, takeover: Takeover) -> Text {
  if not state.lanes.has(takeover.lane) { return "ERR no_such_lane" }
  if state.job_in(takeover.lane) is some((holder, receipt)) {
    if takeover.holder is some(named) and holder.bytes != named and holder != sender {
      return "ERR other_holder"
    }

    state.receipts.put(holder, receipt.taken_over())
  }

  "OK"
}
