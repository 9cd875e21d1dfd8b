// Carries out a command that isn't a repeat.
import ./holds { lanes_needed, take_over }
import ./lane { LaneName }
import ./ledger { is_carried_out_or_put_off, is_put_off }
import ./lot { Lot, Outcome }
import ./protocol { CarCommand, Command }
import ./replies { busy_reply, reply_to }
import ./state { State }
import ./tarmac { are_same, is_outcome, is_undisturbed }

// What a command is told, and the lanes of the job that it opens.
pub data Answer { reply: Text, holds: Set<LaneName> = Set() }

pub fn run(edit state: State, handheld: Text, command: Command) -> Answer {
  match command {
    :car(car_command) => run_car_command(edit state, handheld, car_command)
    :done(none) => Answer { reply: "OK" }
    :done(some(takeover)) => Answer { reply: take_over(edit state, handheld, takeover) }
    :set_closed(name, is_closed) => {
      Answer { reply: if state.set_closed(name, is_closed) { "OK" } else { "ERR no_such_lane" } }
    }
  }
}

// Works out the job on a copy of the lot, and saves that unless the job needs a held lane. The
// handheld's own last job isn't in the way, since this command ends it.
fn run_car_command(edit state: State, handheld: Text, command: CarCommand) -> Answer {
  claim is_carried_out_or_put_off(old state, handheld, command, result, state.lanes.contents())
  claim every name: LaneName {
    result.holds.has(name)
      or is_undisturbed(old state.lanes.contents(), state.lanes.contents(), name)
  }

  claim every name: LaneName {
    not (result.holds.has(name) and (old state).is_held_against(handheld, name))
  }

  claim tarmac.keeps_closures(old state.lanes.contents(), state.lanes.contents())
  claim identical(state.receipts, old state.receipts)

  var lot = state.lot()
  lot.held = state.held_by_others(handheld)
  spec before = lot.contents()
  outcome = apply(edit lot, command)
  holds = lanes_needed(command, outcome)
  if holds.intersection(lot.held).keys().min() is some(name) {
    (holder, receipt) = state.job_in(name) else panic("a held lane has a job")
    answer = Answer { reply: busy_reply(name, holder, receipt) }
    proof {
      planned = lot.contents()
      tarmac.outcome_alike(before, state.lanes.contents(), command, outcome, planned, planned)
      prove holds.has(name) and lot.held.has(name) and holder != handheld
      prove every other: LaneName {
        if holds.has(other) and lot.held.has(other) { name <= other }
      }

      prove is_put_off(state, handheld, command, outcome, answer)
    }

    return answer
  }

  if outcome is :parked(_) | :job(_) { state.save_lot(lot) }
  proof {
    was = old state.lanes.contents()
    saved = state.lanes.contents()
    prove are_same(lot.contents(), saved)
    tarmac.outcome_alike(before, was, command, outcome, lot.contents(), saved)
    tarmac.leaves_alone(was, command, outcome, saved)
    tarmac.closed_lanes_only_empty(was, command, outcome, saved)
  }

  Answer { reply: reply_to(outcome), holds }
}

fn apply(edit lot: Lot, command: CarCommand) -> Outcome {
  claim is_outcome(old lot.contents(), command, result, lot.contents())
  claim every name: LaneName { lot.lanes.has(name) == (old lot).lanes.has(name) }
  claim if result is not :parked(_) | :job(_) { identical(lot, old lot) }
  claim if result is :waits_for(name) { lot.held.has(name) }

  {
    match command {
      :park(car) => Outcome.parked(lot.park(car))
      :fetch(plate) => :job(lot.fetch(plate))
      :update(plate, leaves) => :job(lot.update(plate, leaves))
      :clear(due_by) => lot.clear(due_by)
    }
  } catch refusal {
    :refused(refusal)
  }
}
