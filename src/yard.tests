// A model of the tarmac, written from the spec. It carries out the server's replies as an attendant
// would, knowing only their text, and expects each step to be possible and to follow the rules. It
// uses none of the server's code.
import time

pub data Vehicle { plate: Text, length: Int, leaves: Moment }
pub data Strip { length: Int, vehicles: List<Vehicle> = [] }
pub data Yard { strips: Map<Text, Strip> = Map(), move_count: Int = 0 }

pub fn Strip.fits(self, vehicle: Vehicle) -> Bool {
  @vehicles.sum(other => other.length) + vehicle.length <= @length
}

fn Strip.has_earlier_than(self, vehicle: Vehicle) -> Bool {
  @vehicles.any(other => other.leaves < vehicle.leaves)
}

fn Yard.has(self, plate: Str) -> Bool {
  @strips.any((_, strip) => strip.vehicles.any(vehicle => vehicle.plate == plate))
}

fn Yard.drive_in(edit self, vehicle: Vehicle, name: Str) {
  expect not @has(vehicle.plate)
  expect @strips[name].fits(vehicle)
  expect not @strips[name].has_earlier_than(vehicle)
    or @strips.all((_, strip) => not strip.fits(vehicle) or strip.has_earlier_than(vehicle))
  @strips[name].vehicles.push(vehicle)
}

fn Yard.back_out(edit self, name: Str, count: Int) -> List<Vehicle> {
  var aisle = List<Vehicle>()
  for _ in 0..count {
    aisle.push(@strips[name].vehicles.pop() else panic("the lane is empty"))
  }

  aisle
}

// Each line is a plate and a lane.
fn Yard.empty_aisle(edit self, take aisle: List<Vehicle>, lines: [Str], may_trap: Bool) {
  for line in lines {
    [plate, name] = line.words().list()[..] else panic("a move is two words")
    index = aisle.find_where(vehicle => vehicle.plate == plate) else panic("it isn't in the aisle")
    vehicle = aisle.remove(index)
    expect may_trap or not @strips[name].has_earlier_than(vehicle)
    @drive_in(vehicle, name)
    @move_count += 1
  }

  expect aisle.is_empty()
}

// Returns the lane to back cars out of, and the lines that say where they go.
fn read_job(reply: Str) -> (Str, List<Str>) {
  lines = reply.lines()
  ["OK", name, count] = lines[0].words().list()[..] else panic("the job was refused")
  expect count.to_int() == lines.size - 1
  (name, copy lines[1..])
}

pub fn Yard.park(edit self, vehicle: Vehicle, reply: Str) {
  if @has(vehicle.plate) {
    expect reply == "ERR already_parked"
  } else if @strips.any((_, strip) => strip.fits(vehicle)) {
    @drive_in(vehicle, reply.strip_prefix("OK ") else panic("a car that fits was refused"))
  } else {
    expect reply == "ERR no_room"
  }
}

pub fn Yard.fetch(edit self, plate: Str, reply: Str) {
  if not @has(plate) {
    expect reply == "ERR no_such_car"
    return
  }

  (name, lines) = read_job(reply)
  aisle = @back_out(name, lines.size)
  expect @back_out(name, 1)[0].plate == plate
  @empty_aisle(aisle, lines, may_trap: true)
}

pub fn Yard.update(edit self, plate: Str, leaves: Moment, reply: Str) {
  if not @has(plate) {
    expect reply == "ERR no_such_car"
    return
  }

  (name, lines) = read_job(reply)
  edit updated = @strips[name].vehicles.first_where(vehicle => vehicle.plate == plate)
    else panic("it isn't in that lane")
  updated.leaves = leaves

  // An update moves only cars that were in the way, and only to where they aren't.
  aisle = @back_out(name, lines.size)
  expect aisle.all(vehicle => @strips[name].has_earlier_than(vehicle))
  @empty_aisle(aisle, lines, may_trap: false)
}

fn Vehicle.line(self) -> Text { "\n{@plate} {@length} {time.Timestamp.of(@leaves)}" }

// What WHERE should reply.
pub fn Yard.find(self, plate: Str) -> Text {
  for name, strip in @strips {
    for in_front, vehicle in strip.vehicles.reversed() {
      if vehicle.plate == plate { return "OK {name} {in_front}{vehicle.line()}" }
    }
  }

  "ERR no_such_car"
}

// What LANE should reply.
pub fn Strip.listing(self) -> Text {
  room = @length - @vehicles.sum(vehicle => vehicle.length)
  "OK {room} {@vehicles.size}{@vehicles.map(vehicle => vehicle.line()).join("")}"
}
