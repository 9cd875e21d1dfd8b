// A model of the tarmac, written from the spec. It carries out the server's replies as an attendant
// would, knowing only their text, and expects each step to be possible and to follow the rules. It
// uses none of the server's code.
import time

pub data Vehicle { plate: Text, length: Int, leaves: Moment }
pub data Strip { length: Int, vehicles: List<Vehicle> = [], is_closed: Bool = false }

// A job that hasn't ended, and the lanes that its reply names.
pub data OpenJob { wording: Text, reply: Text, names: List<Text> }

// `jobs` has each handheld's open job, and `visited` has the lanes of the one that's being
// followed.
pub data Yard {
  strips: Map<Text, Strip> = Map(),
  jobs: Map<Text, OpenJob> = Map(),
  visited: List<Text> = [],
  move_count: Int = 0,
}

pub fn Strip.fits(self, vehicle: Vehicle) -> Bool {
  @vehicles.sum(other => other.length) + vehicle.length <= @length
}

// A closed lane counts as having no room.
fn Strip.has_room_for(self, vehicle: Vehicle) -> Bool { not @is_closed and @fits(vehicle) }

fn Strip.has_earlier_than(self, vehicle: Vehicle) -> Bool {
  @vehicles.any(other => other.leaves < vehicle.leaves)
}

fn Yard.has(self, plate: Str) -> Bool {
  @strips.any((_, strip) => strip.vehicles.any(vehicle => vehicle.plate == plate))
}

fn Yard.holder_of(self, name: Str) -> Text? {
  @jobs.keys().first_where(handheld => @jobs[handheld].names.has(name))
}

// Ends this handheld's job, has `follow` carry out the reply, and holds the lanes that it went to.
pub fn Yard.command(edit self, handheld: Str, wording: Str, reply: Str, follow: fn(edit Yard)) {
  @jobs.swap_remove(handheld)
  @visited = []
  follow(edit self)
  expect @visited.all(name => @holder_of(name) is none)
  @jobs[handheld] = OpenJob { wording, reply, names: @visited }
}

// Why a car needs a lane, and which one it has been backed out of.
type Errand = arriving | moved(from: Text) | cleared(from: Text)

// The lane that a car should go to, whether or not it's held. A moved car goes back if no lane has
// room. In a CLEAR, it also goes back sooner than trap anyone, or if its lane is closed, sooner
// than trap a car that was free.
fn Yard.best_lane(self, vehicle: Vehicle, errand: Errand) -> Text {
  var roomy = @strips.keys().filter(name => @strips[name].has_room_for(vehicle)).sorted()
  if errand is :cleared(from) {
    roomy.retain(name => if @strips[from].is_closed {
      not @would_trap_more(vehicle, name)
    } else {
      not @strips[name].has_earlier_than(vehicle)
    })
  }

  if roomy.is_empty() and errand is :moved(from) | :cleared(from) { return from }

  roomy.min_by(name => {
    strip = @strips[name]
    next = strip.vehicles.map(other => other.leaves).min() else vehicle.leaves
    (
      strip.has_earlier_than(vehicle),
      @holder_of(name) is not none,
      strip.vehicles.is_empty(),
      (next - vehicle.leaves).micros().abs(),
      strip.length - strip.vehicles.sum(other => other.length),
    )
  }) else panic("no lane has room")
}

fn Yard.would_trap_more(self, vehicle: Vehicle, name: Str) -> Bool {
  var trial = copy self
  trial.strips[name].vehicles.push(vehicle)
  trial.trapped_plates() != @trapped_plates()
}

// The reply to a job that needs these lanes, or none if they're all free.
fn Yard.busy_reply(self, names: [Text]) -> Text? {
  name = try names.sorted().first_where(it => @holder_of(it) is not none)
  holder = try @holder_of(name)
  "ERR busy {name}\n{holder}\n{@jobs[holder].wording}\n{@jobs[holder].reply}"
}

// The same for a job that moves `count` cars from this lane, and may take out the next one.
fn Yard.busy_reply_for_moves(self, from: Text, count: Int, is_fetch: Bool) -> Text? {
  var trial = copy self, names: List<Text> = [from]
  aisle = trial.back_out(from, count).reversed()
  if is_fetch { _ = trial.back_out(from, 1) }
  for vehicle in aisle.sorted_by(it => -it.leaves.micros()) {
    names.push(trial.best_lane(vehicle, :moved(from)))
    trial.drive_in(vehicle, names[names.size - 1], :moved(from))
  }

  @busy_reply(names)
}

// Returns a car's lane, and how many cars are in front of it.
fn Yard.locate(self, plate: Str) -> (Text, Int) {
  for name, strip in @strips {
    in_front = strip.vehicles.reversed().find_where(it => it.plate == plate) else continue
    return (name, in_front)
  }

  panic("it isn't in the lot")
}

fn Yard.drive_in(edit self, vehicle: Vehicle, name: Str, errand: Errand) {
  expect not @has(vehicle.plate)
  expect @strips[name].fits(vehicle)
  expect not @strips[name].has_earlier_than(vehicle)
    or @strips.all((_, strip) => not strip.has_room_for(vehicle) or strip.has_earlier_than(vehicle))
  expect name == @best_lane(vehicle, errand)
  @strips[name].vehicles.push(vehicle)
  @visited.push(name)
}

fn Yard.back_out(edit self, name: Str, count: Int) -> List<Vehicle> {
  var aisle = List<Vehicle>()
  for _ in 0..count {
    aisle.push(@strips[name].vehicles.pop() else panic("the lane is empty"))
    @visited.push(name)
  }

  aisle
}

// Each line is a plate and a lane.
fn Yard.empty_aisle(edit self, from: Str, take aisle: List<Vehicle>, lines: [Str], may_trap: Bool) {
  for line in lines {
    [plate, name] = line.words().list()[..] else panic("a move is two words")
    index = aisle.find_where(vehicle => vehicle.plate == plate) else panic("it isn't in the aisle")
    vehicle = aisle.remove(index)
    expect may_trap or not (@strips[name].is_closed or @strips[name].has_earlier_than(vehicle))
    @drive_in(vehicle, name, :moved(from))
    @move_count += 1
  }

  expect aisle.is_empty()
}

// Returns the lane to back cars out of, and the lines that say where they go.
fn read_job(reply: Str) -> (Str, List<Str>) {
  lines = reply.lines()
  ["OK", name, count] = lines[0].words().list()[..] else panic("the job was refused")
  expect count.to_int() == lines.size - 1
  (name, copy lines[1..])
}

pub fn Yard.park(edit self, vehicle: Vehicle, reply: Str) {
  if @has(vehicle.plate) {
    expect reply == "ERR already_parked"
  } else if @strips.any((_, strip) => strip.has_room_for(vehicle)) {
    if @busy_reply([@best_lane(vehicle, :arriving)]) is some(busy) {
      expect reply == busy
      return
    }

    name = reply.strip_prefix("OK ") else panic("a car that fits was refused")
    @drive_in(vehicle, name, :arriving)
  } else {
    expect reply == "ERR no_room"
  }
}

pub fn Yard.fetch(edit self, plate: Str, reply: Str) {
  if not @has(plate) {
    expect reply == "ERR no_such_car"
    return
  }

  (from, in_front) = @locate(plate)
  if @busy_reply_for_moves(from, in_front, is_fetch: true) is some(busy) {
    expect reply == busy
    return
  }

  (name, lines) = read_job(reply)
  aisle = @back_out(name, lines.size)
  expect @back_out(name, 1)[0].plate == plate
  @empty_aisle(name, aisle, lines, may_trap: true)
}

pub fn Yard.update(edit self, plate: Str, leaves: Moment, reply: Str) {
  if not @has(plate) {
    expect reply == "ERR no_such_car"
    return
  }

  (from, in_front) = @locate(plate)
  position = @strips[from].vehicles.size - in_front - 1
  if reply.starts_with("ERR busy") {
    // The server chooses how many cars to move, but it has to be at least one that's in the way.
    var trial = copy self
    trial.strips[from].vehicles[position].leaves = leaves
    strip = trial.strips[from]
    expect strip.vehicles.last() is some(front) and strip.has_earlier_than(front)
    replies = List.filled_by(strip.vehicles.size - 1, index => {
      trial.busy_reply_for_moves(from, index + 1, is_fetch: false)
    })

    expect replies.has(some(reply))
    return
  }

  (name, lines) = read_job(reply)
  expect name == from
  @strips[name].vehicles[position].leaves = leaves

  // An update moves only cars that were in the way, and only to where they aren't.
  aisle = @back_out(name, lines.size)
  expect aisle.all(vehicle => @strips[name].has_earlier_than(vehicle))
  @empty_aisle(name, aisle, lines, may_trap: false)
}

// Returns the handheld whose job this ends, if the lane is held.
pub fn Yard.take_over(edit self, name: Str, named: Text?, reply: Str) -> Text? {
  if named is not none and @holder_of(name) is not none and @holder_of(name) != named {
    expect reply == "ERR other_holder"
    return none
  }

  expect reply == if @strips.has(name) { "OK" } else { "ERR no_such_lane" }
  holder = try @holder_of(name)
  @jobs.swap_remove(holder)
  holder
}

pub fn Yard.set_closed(edit self, name: Str, is_closed: Bool, reply: Str) {
  expect reply == if @strips.has(name) { "OK" } else { "ERR no_such_lane" }
  if edit @strips.get(name) is some(strip) { strip.is_closed = is_closed }
}

fn Vehicle.line(self) -> Text { "\n{@plate} {@length} {time.Timestamp.of(@leaves)}" }

// What WHERE should reply.
pub fn Yard.find(self, plate: Str) -> Text {
  for name, strip in @strips {
    for in_front, vehicle in strip.vehicles.reversed() {
      if vehicle.plate == plate { return "OK {name} {in_front}{vehicle.line()}" }
    }
  }

  "ERR no_such_car"
}

// What LANE should reply.
pub fn Strip.listing(self) -> Text {
  room = @length - @vehicles.sum(vehicle => vehicle.length)
  mark = if @is_closed { " closed" } else { "" }
  "OK {room} {@vehicles.size}{mark}{@vehicles.map(vehicle => vehicle.line()).join("")}"
}

// A vehicle as it stands, and whether any in front of it leaves later.
data Spot { vehicle: Vehicle, name: Text, in_front: Int, is_trapped: Bool }

// Lists every vehicle, in order of return and then of plate.
fn Yard.spots(self) -> List<Spot> {
  var spots = List<Spot>()
  for name, strip in @strips {
    from_open_end = strip.vehicles.reversed()
    for in_front, vehicle in from_open_end {
      is_trapped = from_open_end[..in_front].any(other => other.leaves > vehicle.leaves)
      spots.push(Spot { vehicle, name, in_front, is_trapped })
    }
  }

  spots.sorted_by(spot => (spot.vehicle.leaves, spot.vehicle.plate[..]))
}

fn Yard.trapped_due(self, due_by: Moment) -> List<Spot> {
  @spots().filter(spot => spot.is_trapped and spot.vehicle.leaves <= due_by)
}

// Backs out `count` cars and parks them again, as a CLEAR does. Returns the reply that says so.
fn Yard.clear_front(edit self, from: Text, count: Int) -> Text {
  var reply = "OK {from} {count}"
  for vehicle in @back_out(from, count).reversed().sorted_by(it => -it.leaves.micros()) {
    to = @best_lane(vehicle, :cleared(from))
    @drive_in(vehicle, to, :cleared(from))
    @move_count += 1
    reply.add("\n{vehicle.plate} {to}")
  }

  reply
}

// Returns the yard once this lane's due cars are free, and the reply that frees them.
fn Yard.cleared(self, from: Text, due_by: Moment) -> (Yard, Text) {
  vehicles = @strips[from].vehicles
  trapper = vehicles.find_where(vehicle => {
    behind = vehicles[..vehicles.find(vehicle) else panic("it's in this lane")]
    behind.any(other => other.leaves <= due_by and other.leaves < vehicle.leaves)
  }) else panic("nothing traps a due car")

  var trial = copy self
  reply = trial.clear_front(from, vehicles.size - trapper)
  if trial.trapped_due(due_by).all(spot => spot.name != from) { return (trial, reply) }

  depths = @trapped_due(due_by).filter(spot => spot.name == from).map(spot => spot.in_front)
  var deeper = copy self
  deeper_reply = deeper.clear_front(from, 1 + (depths.max() else panic("no due car is trapped")))
  (deeper, deeper_reply)
}

pub fn Yard.clear(edit self, due_by: Moment, reply: Str) {
  stuck = @trapped_due(due_by)
  free = stuck.filter(spot => @holder_of(spot.name) is none)
  first = free.min_by(spot => (spot.vehicle.leaves, spot.name[..])) else {
    expect reply == (@busy_reply(stuck.map(spot => spot.name)) else "OK")
    return
  }

  (after, job) = @cleared(first.name, due_by)
  busy = @busy_reply(after.visited)
  expect reply == (busy else job)
  if busy is not none { return }

  // Whatever the rules above say, a job has to free a due car, and trap nobody.
  expect after.trapped_due(due_by).size < stuck.size
  expect @trapped_plates().has_all(after.trapped_plates())
  self = after
}

fn Yard.trapped_plates(self) -> Set<Text> {
  Set.of(@spots().filter(spot => spot.is_trapped).map(spot => spot.vehicle.plate))
}

// What DUE should reply.
pub fn Yard.due_listing(self, due_by: Moment, after: (Moment, Text)?) -> Text {
  due = @spots().filter(spot => spot.vehicle.leaves <= due_by)
  later =
    due.filter(spot => after is not some(last) or last < (spot.vehicle.leaves, spot.vehicle.plate))
  lines = later.first_items(50).map(spot => {
    place = "{spot.name} {spot.in_front}{if spot.is_trapped { " trapped" } else { "" }}"
    "\n{spot.vehicle.plate} {time.Timestamp.of(spot.vehicle.leaves)} {place}"
  })

  "OK {due.size} {due.count(spot => spot.is_trapped)}{lines.join("")}"
}
