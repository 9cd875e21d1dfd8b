// Receives datagrams, and sends one reply to each request.
import error
import net
import tasks
import server/auth
import server/config
import server/rules
import server/saved_state
import ./ledger
import ./protocol
import ./queries
import ./receipts
import ./state { database, State }
import ./wording { wording_of }

data Datagram { sender: net.Peer, bytes: List<u8> }

// Returns true if it was canceled, and false if the socket failed.
pub fn serve(socket: net.Socket, tokens: config.Tokens) -> Bool {
  // Every way to the saved data goes through the check of a token.
  claim never uses saved_state.Store except [respond]

  tasks.workers<Datagram>(
    limits: tasks.request_limits,
    () => receive(socket),
    datagram => {
      reply = respond(datagram.bytes, tokens) else return

      // If this is lost, the handheld asks again.
      _ = Udp.reply(socket, datagram.sender, reply)
    },
  )
  tasks.is_canceled()
}

fn receive(socket: net.Socket) -> tasks.Next<Datagram> {
  var bytes = List<u8>()
  match Udp.receive(socket, edit bytes, protocol.max_request_size) {
    :ok(_, sender) => :ok(Datagram { sender, bytes })
    :refused | :timed_out => :not_yet
    :closed | :canceled | :malformed => :done
  }
}

fn respond(datagram: [u8], tokens: config.Tokens) -> Text? {
  // The saved data is only reached for a handheld whose token is right, and under its own name.
  claim never uses saved_state.Store except [answer]
  claim before answer(name, asked) {
    any auth.verify_token_text(token, _) returned some(proof) {
      token == asked.token and proof.id == name
    }
  }

  // A stranger never gets more bytes than they sent.
  claim if result is some(reply) and answer never called { reply.size <= datagram.size }

  envelope = try protocol.open_envelope(datagram)
  handheld = auth.verify_token_text(envelope.token, tokens) else {
    // A sender's address can be forged, so a stranger never gets more bytes than they sent.
    denial = "{envelope.number} ERR denied\n"
    return if denial.size <= datagram.size { denial } else { none }
  }

  "{envelope.number} {answer(handheld.id, envelope)}\n"
}

fn answer(handheld: Str, envelope: protocol.Envelope) -> Text {
  claim before submit(submission) {
    submission.handheld == handheld and submission.number == envelope.number
  }

  // A malformed request gets no receipt, so only its own bytes may decide that it's malformed.
  // Otherwise a repeat could be carried out.
  claim never uses saved_state.Store except [submit, saved_state.Database.state]
  claim if protocol.parse failed _ {
    saved_state.Database<State>.state never called and submit never called
  }

  request = protocol.parse(envelope.words) catch problem { return "ERR {problem.name}" }
  match request {
    :query(query) => queries.run_query(database.state(), handheld, query)
    :command(command) => {
      wording = wording_of(envelope.words)
      submit(receipts.Submission { handheld, number: envelope.number, wording, command })
    }
  }
}

// Returns the command's reply once that's on disk, or else asks for the command again.
fn submit(submission: receipts.Submission) -> Text {
  claim result == "ERR retry"
    or any saved_state.Database<State>.change<Text>(_, _) returned reply { reply == result }
  claim result == "ERR retry"
    or (any receipts.run_once(_, _) returned reply { reply == result })
    or (any receipts.refuse_once(_, _) returned reply { reply == result })

  // What's saved is the command as it was sent, so a retransmission finds its own receipt.
  claim before receipts.run_once(_, run) { run == submission }
  claim before receipts.refuse_once(_, refused) { refused == submission }

  // A command is only refused for lack of space once the store has said that the disk is full.
  claim before receipts.refuse_once(_, _) { save_command failed error.Error { cause: :full, .. } }

  save_command_or_refusal(submission) catch e {
    // It may have been saved all the same, which a retransmission will find out.
    Log.line("can't save a command: {e}")
    "ERR retry"
  }
}

// If the disk has no space for a command, its refusal is saved instead. That's final, where a
// handheld that's told to retry can't go on to fetch a car.
fn save_command_or_refusal(submission: receipts.Submission) -> Text {
  save_command(submission) catch error.Error { cause: :full, .. } {
    Log.line("can't save a command: the disk is full")
    save_refusal(submission)
  }
}

// A command's moves and its receipt are one change.
fn save_command(submission: receipts.Submission) -> Text {
  database.change(rules.no_caller(), (state, tx) => {
    claim ledger.is_settled(state, submission)

    // A full disk shouldn't keep people from their cars. The store only allows this if it's small.
    if submission.command is :car(:fetch(_)) | :done(_) { tx.allow_when_full() }
    receipts.run_once(edit state, submission)
  })
}

fn save_refusal(submission: receipts.Submission) -> Text {
  database.change(rules.no_caller(), (state, tx) => {
    claim ledger.is_settled(state, submission)

    tx.allow_when_full()
    receipts.refuse_once(edit state, submission)
  })
}
