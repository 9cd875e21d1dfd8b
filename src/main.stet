// HANDHELDS=name:token,… which-lane --listen HOST:PORT --lanes FILE --data FOLDER
//
// A UDP server that assigns cars to nose-to-tail parking lanes by their owners' return times.
import cli
import io
import net
import serving
import settings
import system
import tasks
import server/config
import server/rules
import server/saved_state
import ./handhelds
import ./receipts
import ./state { database, HeldLaneLeftOut, Layout, NoRoomForCars, State }
import ./talk

// No car moves, and no lane is closed or opened, without a receipt.
claim never uses State.save_lot except [receipts.run_once]
claim never uses State.set_closed except [receipts.run_once]

data Options is cli.Cli {
  listen: net.Address,  // where handhelds send their requests
  lanes: cli.File,      // a JSON object of each lane's name and its length in centimeters
  data: cli.File,       // the folder that records where the cars are
}

fn serve(address: net.Address, tokens: config.Tokens) -> u8 {
  _serving = serving.begin()
  socket = net.listen_udp(address.host, address.port)
  Console.line("listening on {address}")
  was_told_to_stop =
    tasks.cancel_when(() => talk.serve(socket, tokens), () => { _ = Signal.wait_for_term() })
  if was_told_to_stop { 0 } else { io.report(1, "the socket failed") }
}

fn apply_layout(layout: Layout) {
  // After a crash on a full disk, the store may refuse every change, but cars can still be found.
  if database.state().has_layout(layout) { return }

  database.change(rules.no_caller(), (state, _) => state.set_layout(layout)) catch e {
    match e {
      HeldLaneLeftOut { name, holder } =>
        fail config.invalid("--lanes", "leaves out lane {name}, which {holder} holds")
      NoRoomForCars { name } =>
        fail config.invalid("--lanes", "has no room for the cars that are in lane {name}")
      else => fail e
    }
  }
}

// The exit code is 2 for a bad setting, 3 if the data is in use, 4 if it's damaged, and 1 for any
// other failure.
fn main() -> u8 {
  system.private_file_modes()  // The data says who is away from home, and until when.
  options = cli.read<Options>("which-lane")
  tokens = handhelds.read_tokens()
  layout = settings.json_file<Layout>(options.lanes.path())
  with saved_state.Store = database.open_in(options.data.path()) {
    apply_layout(layout)
    database.upkeep().run(() => serve(options.listen, tokens))
  }
}
