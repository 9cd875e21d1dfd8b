// Puts into words what came of a command for cars.
import ./lane { LaneName }
import ./lot { Job, Outcome }
import ./state { Receipt }

pub fn reply_to(outcome: Outcome) -> Text {
  proved require outcome is not :waits_for(_)

  match outcome {
    :parked(lane) => "OK {lane}"
    :job(job) => job_reply(job)
    :refused(refusal) => "ERR {refusal.name}"
    :all_clear => "OK"
    :waits_for(_) => panic("a held lane gets `busy_reply`")
  }
}

fn job_reply(job: Job) -> Text {
  lines = job.moves.map(move => "\n{move.car.plate} {move.to}")
  "OK {job.from} {lines.size}{lines.join("")}"
}

pub fn busy_reply(name: LaneName, holder: Text, receipt: Receipt) -> Text {
  "ERR busy {name}\n{holder}\n{receipt.wording}\n{receipt.reply}"
}
