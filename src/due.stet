// Finds the cars that are due by a time, a page at a time.
import ./lane { Car, LaneName, Plate }
import ./state { State }

const page_size = 50

// A place in the list, which is in order of return and then of plate. No car has to be there.
pub type Cursor = (Moment, Plate)

pub data DueCar { car: Car, lane: LaneName, in_front: Int, is_trapped: Bool }

// The counts are for the whole lot.
pub data DuePage { due_count: Int = 0, trapped_count: Int = 0, cars: List<DueCar> = [] }

// A million cars may be due, so this keeps only the first page of those that it has seen.
pub fn due_page(state: State, due_by: Moment, after: Cursor?) -> DuePage {
  var page = DuePage {}
  for row in state.lanes.all() {
    lane = row.value()
    for position, car in lane.cars {
      if not car.is_due(due_by) { continue }
      is_trapped = lane.is_trapped_at(position)
      page.due_count += 1
      page.trapped_count += Int(is_trapped)
      if after is some((leaves, plate)) and order_of(car) <= (leaves, plate[..]) { continue }

      at = page.cars.partition_point(listed => order_of(listed.car) < order_of(car))
      if at == page_size { continue }
      in_front = lane.cars.size - position - 1
      page.cars.insert(at, DueCar { car, lane: row.key(), in_front, is_trapped })
      page.cars.truncate(page_size)
    }
  }

  page
}

fn order_of(car: Car) -> (Moment, Str) { (car.leaves, car.plate) }
