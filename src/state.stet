// The saved data, and the rules that every change to it has to follow.
import server/saved_state
import server/store
import ./lane { Car, Lane, Length, LaneName, Plate }
import ./lot { Lot }
import ./protocol { RequestNumber }
import ./tarmac { are_same, is_set_closed }

const max_lanes = 10_000

// The lanes that the operator says the lot has.
pub type Layout = Map<LaneName, Length>
  where 1 <= it.size <= max_lanes, "must have 1 to 10000 lanes"

data LaneIndexes { plate: store.Index<Plate> }

LaneIndexes is store.Indexes<LaneName, Lane> {
  // The store refuses any change that would leave a plate in two lanes.
  fn add_keys(edit self, _name: LaneName, lane: Lane) {
    for car in lane.cars { @plate.add_unique(car.plate) }
  }
}

// A handheld's latest command, as it was worded, and the reply that it got. The lanes that its job
// holds are recorded only here, so the handheld's next receipt ends the job.
pub data Receipt { number: RequestNumber, wording: Text, reply: Text, holds: Set<LaneName> = Set() }

pub fn Receipt.taken_over(self) -> Receipt {
  Receipt { ..self, reply: "ERR taken_over", holds: Set() }
}

fn Receipt.may_become(self, later: Receipt) -> Bool {
  later == self or later.number > @number or (not @holds.is_empty() and later == @taken_over())
}

data ReceiptIndexes { lane: store.Index<LaneName> }

ReceiptIndexes is store.Indexes<Text, Receipt> {
  // The store refuses any change that would leave a lane in two open jobs.
  fn add_keys(edit self, _handheld: Text, receipt: Receipt) {
    claim every name: LaneName {
      @lane.has(name) == ((old @lane).has(name) or receipt.holds.has(name))
    }

    for name in receipt.holds { @lane.add_unique(name) }
  }
}

pub type State {
  // A car is recorded only in its lane, so there's no second record to disagree with that one.
  pub readonly lanes: store.Table<LaneName, Lane, store.InMemory, LaneIndexes> = store.Table(),

  // One for each handheld's name. They never expire, since a retransmission may be any age.
  pub receipts: store.Table<Text, Receipt, store.InMemory, ReceiptIndexes> = store.Table(),
}

pub State is store.Tables

pub const database = saved_state.Database<State>.new()

pub fn State.new() -> State { State {} }

pub State is saved_state.Stored {
  fn rules(before: State, after: State, edit tx: saved_state.Tx) {
    receipts_advance = after.receipts.all_changes(before.receipts, (_, earlier, later) => {
      later is some(receipt) and (earlier is not some(last) or last.may_become(receipt))
    })

    kept_receipts_advance =
      tx.keeps_rule("a receipt only gives way to a higher number, or a takeover", receipts_advance)
    proved require kept_receipts_advance

    if not tx.skips_proof {
      proved require if before.jobs_are_apart() { after.jobs_are_apart() }
    }
  }
}

spec fn State.cars_in(self, name: LaneName) -> [Car] { @lanes.row(name)?.cars else [] }

spec fn State.is_closed(self, name: LaneName) -> Bool { @lanes.row(name)?.is_closed == true }

pub fn State.lane_with(self, plate: Plate) -> (LaneName, Lane)? {
  @lanes.find(it => it.plate, plate)
}

pub spec fn State.is_holding(self, handheld: Text, name: LaneName) -> Bool {
  @receipts.row(handheld) is some(receipt) and receipt.holds.has(name)
}

pub spec fn State.is_held_against(self, handheld: Text, name: LaneName) -> Bool {
  any other: Text { other != handheld and @is_holding(other, name) }
}

// No lane is in two open jobs.
pub spec fn State.jobs_are_apart(self) -> Bool {
  every one: Text, other: Text, name: LaneName {
    if @is_holding(one, name) and @is_holding(other, name) { one == other }
  }
}

pub proof fn new_lot_has_no_shared_lane() { claim State {}.jobs_are_apart() }

// Returns the handheld whose job holds this lane, and that job's receipt.
pub fn State.job_in(self, name: LaneName) -> (Text, Receipt)? {
  claim if result is some((holder, receipt)) {
    identical(@receipts.row(holder), some(receipt)) and receipt.holds.has(name)
  }

  claim every handheld: Text {
    if @is_holding(handheld, name) { result is some((holder, _)) and holder == handheld }
  }

  @receipts.find(it => it.lane, name)
}

pub fn State.held_by_others(self, handheld: Text) -> Set<LaneName> {
  claim every name: LaneName { result.has(name) == @is_held_against(handheld, name) }

  var held = Set<LaneName>()
  receipts = @receipts.all().to_list()
  for done, (other, receipt) in receipts {
    invariant every name: LaneName {
      if held.has(name) { @is_held_against(handheld, name) }
    }

    invariant every (seen, its) in receipts[..done] { seen == handheld or held.has_all(its.holds) }

    prove identical(@receipts.row(other), some(receipt))
    if other != handheld { held.add_all(receipt.holds) }
  }

  held
}

// Returns a copy of the lot, with its lanes in the order of their names.
pub fn State.lot(self) -> Lot {
  claim are_same(@lanes.contents(), result.contents())

  Lot { lanes: @lanes.all().to_map() }
}

pub fn State.save_lot(edit self, lot: Lot) {
  claim every name: LaneName {
    identical(
      @lanes.row(name),
      if lot.lanes.has(name) { lot.lanes.get(name) } else { (old @lanes).row(name) },
    )
  }

  claim identical(@receipts, old @receipts)

  for name, lane in lot.lanes { @save_lane(name, lane) }
}

// Returns false if there's no such lane.
pub fn State.set_closed(edit self, name: LaneName, is_closed: Bool) -> Bool {
  claim result == ((old @lanes).row(name) is not none)
  claim is_set_closed(old @lanes.contents(), name, is_closed, @lanes.contents())
  claim identical(@receipts, old @receipts)

  var lane = @lanes.get(name) else return false
  lane.set_closed(is_closed)
  @save_lane(name, lane)
  true
}

pub fn State.has_layout(self, layout: Layout) -> Bool {
  claim result == every name: LaneName { @lanes.row(name)?.length == layout.get(name) }

  layout.all((name, length) => @lanes.read(name, lane => lane.length) == length)
    and @lanes.all().keys().all(name => layout.has(name))
}

// The layout has no room for the cars in this lane.
pub data NoRoomForCars { name: LaneName }

// The layout leaves out a lane of this handheld's open job.
pub data HeldLaneLeftOut { name: LaneName, holder: Text }

fn State.hold_outside(self, layout: Layout) -> HeldLaneLeftOut? {
  claim if result is some(held) {
    @is_holding(held.holder, held.name) and not layout.has(held.name)
  }

  claim if result is none {
    every handheld: Text, name: LaneName {
      if @is_holding(handheld, name) { layout.has(name) }
    }
  }

  for (holder, receipt) in @receipts.all().to_list() {
    name = receipt.holds.keys().first_where(it => not layout.has(it)) else continue
    return HeldLaneLeftOut { name, holder }
  }

  none
}

// Adds, resizes and removes lanes, and leaves every car where it is.
pub fn State.set_layout(edit self, layout: Layout) fails HeldLaneLeftOut | NoRoomForCars {
  claim if succeeds {
    every name: LaneName { @lanes.row(name)?.length == layout.get(name) }
  }

  claim every name: LaneName { @cars_in(name) == (old self).cars_in(name) }

  // A lane that stays is closed just if it was, and a new one is open.
  claim if succeeds {
    every name: LaneName {
      @is_closed(name) == (layout.has(name) and (old self).is_closed(name))
    }
  }

  // Whatever the layout says, every job keeps all its lanes, and they're all still there.
  claim identical(@receipts, old @receipts)
  claim if succeeds {
    every handheld: Text, name: LaneName {
      if (old self).is_holding(handheld, name) { @lanes.row(name) is not none }
    }
  }

  // If it leaves out a held lane, it's refused for that, with such a lane and its holder.
  claim (fails HeldLaneLeftOut(_)) == any handheld: Text, name: LaneName {
    (old self).is_holding(handheld, name) and not layout.has(name)
  }

  claim if fails HeldLaneLeftOut(held) {
    @is_holding(held.holder, held.name) and not layout.has(held.name)
  }

  if @hold_outside(layout) is some(held) { fail held }

  for (name, lane) in @lanes.all().to_list() {
    if layout.has(name) { continue }
    if not lane.cars.is_empty() { fail NoRoomForCars { name } }
    @lanes.remove(name)
  }

  for name, length in layout {
    var lane = @lanes.get(name) else Lane(length)
    if not lane.resize(length) { fail NoRoomForCars { name } }
    @save_lane(name, lane)
  }
}

// A lane that hasn't changed isn't written to disk again.
fn State.save_lane(edit self, name: LaneName, lane: Lane) {
  claim identical(@lanes.row(name), some(lane))
  claim every other: LaneName {
    other == name or identical(@lanes.row(other), (old @lanes).row(other))
  }

  claim identical(@receipts, old @receipts)

  if @lanes.read(name, saved => saved == lane) != true { @lanes.put(name, lane) }
}
