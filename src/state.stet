// The saved data, and the rules that every change to it has to follow.
import server/saved_state
import server/store
import ./lane { Lane, Length, LaneName }

const max_lanes = 10_000

// The lanes that the operator says the lot has.
pub type Layout = Map<LaneName, Length>
  where 1 <= it.size <= max_lanes, "must have 1 to 10000 lanes"

pub type State { pub readonly lanes: store.Table<LaneName, Lane> = store.Table() }

pub State is store.Tables

pub const database = saved_state.Database<State>.new()

pub State is saved_state.Stored {
  fn rules(_before: State, _after: State, edit _tx: saved_state.Tx) {}
}

pub fn State.set_layout(edit self, layout: Layout) {
  @lanes.clear()
  for name, length in layout { @lanes.put(name, Lane(length)) }
}
