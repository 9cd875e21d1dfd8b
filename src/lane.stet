// One lane, which opens at only one end, and the cars in it.
import server/store
import ./tarmac { has_trapped_due, is_trapped, is_trapped_due }

pub type Plate = Text where is_label(it)
pub type LaneName = Text where is_label(it)

// Lengths are in centimeters. A lane holds at most 100 cars, so any reply fits in one datagram.
pub type Length = Int where 100 <= it <= 10_000

// Labels have no lower case, so that "ab1" and "AB1" can't be taken for two cars.
fn is_label(text: Str) -> Bool {
  1 <= text.size <= 16 and text.bytes.all(c => c is 'A'..='Z' | '0'..='9' | '-')
}

pub data Car { plate: Plate, length: Length, leaves: Moment }

pub fn Car.is_due(self, due_by: Moment) -> Bool { @leaves <= due_by }

// The cars are listed from the closed end, so each is in front of all those before it.
pub type Lane {
  pub readonly length: Length,
  pub readonly cars: List<Car> = [],
  pub readonly is_closed: Bool = false,  // It's being emptied for repairs.
}
  // No lane holds more than its length.
  claim @cars.sum(car => car.length) <= @length

pub Lane is store.Row

pub fn Lane.new(length: Length) -> Lane { Lane { length } }

pub fn Lane.room(self) -> Int { @length - @cars.sum(car => car.length) }

pub fn Lane.position_of(self, plate: Plate) -> Int? { @cars.find_where(car => car.plate == plate) }

// Returns when the first car leaves, or none if the lane is empty.
pub fn Lane.next_departure(self) -> Moment? { @cars.min_by(car => car.leaves)?.leaves }

// Returns whether parking this car here would put it in front of an earlier departure.
pub fn Lane.is_trapped_by(self, car: Car) -> Bool {
  @cars.any(parked => parked.leaves < car.leaves)
}

// Returns whether parking this car here would trap one that's free. Of those, the one at the open
// end leaves first.
pub fn Lane.is_newly_trapped_by(self, car: Car) -> Bool {
  @cars.last() is some(front) and front.leaves < car.leaves
}

// Returns whether any car in front of this one leaves later.
pub fn Lane.is_trapped_at(self, position: Int) -> Bool {
  require 0 <= position < @cars.size

  claim result == is_trapped(@cars, position)

  @cars[position + 1..].any(car => @cars[position].leaves < car.leaves)
}

// Returns the positions of the cars that are due and trapped, from the closed end.
pub fn Lane.trapped_due(self, due_by: Moment) -> List<Int> {
  claim never panics
  claim result.is_empty() == not has_trapped_due(@cars, due_by)
  claim every position in result { is_trapped_due(@cars, due_by, position) }
  claim if result.first() is some(deepest) {
    every position in 0..deepest { not is_trapped_due(@cars, due_by, position) }
  }

  positions = List.filled_by(@cars.size, position => position)
  positions.filter(position => @cars[position].is_due(due_by) and @is_trapped_at(position))
}

// Returns the position of the deepest car that traps a due car.
pub fn Lane.deepest_trapper(self, due_by: Moment) -> Int? {
  claim never panics
  claim (result is none) == not has_trapped_due(@cars, due_by)
  claim if result is some(trapper) {
    trapper < @cars.size and any position in 0..trapper { is_trapped_due(@cars, due_by, position) }
  }

  for position, car in @cars {
    if @cars[..position].any(behind => behind.is_due(due_by) and behind.leaves < car.leaves) {
      return position
    }
  }

  none
}

// Counts from the open end, up to the first car that isn't in front of an earlier departure. All of
// these cars will have to move before they leave.
pub fn Lane.blockers_at_front(self) -> Int {
  claim 0 <= result <= @cars.size
  claim result == 0
    or (result < @cars.size and every at in @cars.size - result..@cars.size {
      @cars[@cars.size - result - 1].leaves < @cars[at].leaves
    })

  claim if result == 0 and @cars.last() is some(front) {
    every car in @cars { front.leaves <= car.leaves }
  }

  next = @next_departure() else return 0
  position = @cars.find_last_where(car => car.leaves == next) else panic("one of them leaves next")
  @cars.size - position - 1
}

pub fn Lane.push(edit self, take car: Car) {
  proved require car.length <= @room()

  @cars.push(car)
}

// Takes out the car at this position and all those in front of it.
pub fn Lane.pull_from(edit self, position: Int) -> List<Car> {
  require 0 <= position <= @cars.size

  @cars.split_off(position)
}

pub fn Lane.set_departure(edit self, position: Int, leaves: Moment) {
  require 0 <= position < @cars.size

  claim @length == old @length
  claim @cars == (old @cars).with_item_at(position, Car { ..(old @cars)[position], leaves })
  claim every plate: Text {
    @cars.count(car => car.plate == plate) == (old @cars).count(car => car.plate == plate)
  }

  @cars[position].leaves = leaves
}

pub fn Lane.set_closed(edit self, is_closed: Bool) { @is_closed = is_closed }

// Returns false if the cars wouldn't fit.
pub fn Lane.resize(edit self, length: Length) -> Bool {
  if @length - @room() > length { return false }
  @length = length
  true
}
