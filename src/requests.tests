// These tests send long runs of commands, and have the model in yard.tests follow the replies.
import random
import ./lane { Car, Length, Plate }
import ./protocol { CarCommand, Command, Takeover }
import ./queries { run_query }
import ./receipts { Submission, run_once }
import ./state { State }
import ./yard { Strip, Vehicle, Yard }

// The server's records, the real cars, and every command so far with the reply to its repeat.
type Site {
  handheld_count: Int,
  state: State = State(),
  yard: Yard = Yard {},
  sent: List<(Submission, Text)> = [],
}

fn Site.new(handheld_count: Int, lengths: [Length]) -> Site {
  var site = Site { handheld_count }
  for index, length in lengths { site.yard.strips["L{index}"] = Strip { length } }
  site.state.set_layout(Map.of(site.yard.strips.entry_list(), it => (it.key, it.value.length)))
  site
}

fn vehicle_of(car: Car) -> Vehicle {
  Vehicle { plate: car.plate, length: car.length, leaves: car.leaves }
}

// The handhelds take turns.
fn Site.send(edit self, command: Command) {
  submission = Submission {
    handheld: "handheld-{@sent.size % @handheld_count}",
    number: @sent.size / @handheld_count + 1,
    wording: "{command}",
    command,
  }

  reply = run_once(edit @state, submission)
  @yard.command(submission.handheld, submission.wording, reply, yard => match command {
    :car(:park(car)) => yard.park(vehicle_of(car), reply)
    :car(:fetch(plate)) => yard.fetch(plate, reply)
    :car(:update(plate, leaves)) => yard.update(plate, leaves, reply)
    :car(:clear(due_by)) => yard.clear(due_by, reply)
    :set_closed(name, is_closed) => yard.set_closed(name, is_closed, reply)
    :done(none) => expect reply == "OK"
    :done(some(asked)) => if yard.take_over(
      asked.lane,
      asked.holder.map(name => name.utf8_lossy()),
      reply,
    ) is some(holder) {
      edit job = @sent.last_where(it => it.0.handheld == holder) else panic("it has sent a command")
      job.1 = "ERR taken_over"
    }
  })

  @sent.push((submission, reply))
}

fn Site.retransmit(edit self, commands_ago: Int) {
  (submission, reply) = @sent.get(@sent.size - 1 - commands_ago) else return
  expected = if commands_ago < @handheld_count { reply } else { "ERR stale" }
  expect run_once(edit @state, submission) == expected
}

fn Site.expect_records_match(self) {
  for name, lane in @state.lot().lanes {
    expect lane.cars.map(vehicle_of) == @yard.strips[name].vehicles
  }
}

// The reply to a query is what an attendant would see on the tarmac.
fn Site.expect_queries_match(self, plate: Plate) {
  expect run_query(@state, "auditor", :locate(plate)) == @yard.find(plate)
  for name, strip in @yard.strips {
    expect run_query(@state, "auditor", :lane(name)) == strip.listing()
  }
}

fn Site.expect_due_matches(self, due_by: Moment, after: (Moment, Plate)?) {
  expect run_query(@state, "auditor", :due(due_by, after))
    == @yard.due_listing(due_by, after.map(((leaves, plate)) => (leaves, "{plate}")))
}

fn at_hour(hour: Int) -> Moment { Moment.epoch() + 1h * hour }

// There are few plates, lengths and times, so that repeats, exact fits and ties are common.
test "an attendant can follow every reply in a crowded lot" (seed: u32, closes_lanes: Bool) {
  var rng = random.new(seed)
  lengths = List.filled_by(1 + rng.below(5), _ => Length(100 * (1 + rng.below(16))))
  var site = Site(handheld_count: 1 + rng.below(4), lengths)
  for _ in 0..200 {
    car = Car {
      plate: "CAR-{rng.below(24)}",
      length: 100 * (1 + rng.below(3)),
      leaves: at_hour(rng.below(8)),
    }

    if closes_lanes and rng.below(8) == 0 {
      site.send(:set_closed("L{rng.below(6)}", rng.below(2) == 0))
    }

    match rng.below(9) {
      0 | 1 => site.send(:car(:park(car)))
      2 => site.send(:car(:fetch(car.plate)))
      3 | 4 => site.send(:car(:update(car.plate, car.leaves)))
      5 => site.send(:done(none))
      6 => {
        holder: List<u8>? = if rng.below(2) == 0 {
          none
        } else {
          concat(["handheld-{rng.below(5)}"])
        }

        site.send(:done(Takeover { lane: "L{rng.below(6)}", holder }))
      }
      7 => site.send(:car(:clear(car.leaves)))
      else => site.retransmit(rng.below(8))
    }

    site.expect_records_match()
    site.expect_queries_match("CAR-{rng.below(24)}")
    site.expect_due_matches(at_hour(rng.below(8)), none)
  }
}

test "DUE lists the right page of a lot with several, from any place in the list" (seed: u32) {
  var rng = random.new(seed)
  var site = Site(handheld_count: 1, List.filled(5, Length(3_000)))
  for _ in 0..150 {
    car = Car { plate: "CAR-{rng.below(1_000)}", length: 100, leaves: at_hour(rng.below(8)) }
    site.send(:car(:park(car)))
  }

  for hour in 0..8 {
    site.expect_due_matches(at_hour(hour), none)
    site.expect_due_matches(at_hour(hour), (at_hour(rng.below(8)), Plate("CAR-{rng.below(1_000)}")))
  }
}

// Cars arrive in no order until few more would fit, so many are trapped and there's little room.
test "clearing ends within one job for each lane, however full the lot is" (
  seed: u32,
  closes_lanes: Bool,
) {
  var rng = random.new(seed)
  lengths = List.filled_by(1 + rng.below(6), _ => Length(100 * (1 + rng.below(16))))
  var site = Site(handheld_count: 1, lengths)
  for index in 0..rng.below(40) {
    length = Length(100 * (1 + rng.below(3)))
    site.send(:car(:park(Car { plate: "CAR-{index}", length, leaves: at_hour(rng.below(12)) })))
  }

  for _ in 0..rng.below(4) { site.send(:car(:fetch("CAR-{rng.below(20)}"))) }

  if closes_lanes {
    for index in 0..lengths.size { site.send(:set_closed("L{index}", rng.below(2) == 0)) }
  }

  due_by = at_hour(rng.below(12))
  for _ in 0..=lengths.size { site.send(:car(:clear(due_by))) }

  site.expect_records_match()
  expect site.sent.last()?.1 == "OK"
  expect not run_query(site.state, "auditor", :due(due_by, none)).contains("trapped")
}

// Cars arrive every hour and stay for 1 to 14 days. One flight in five changes by up to a day.
fn busy_season(trip_count: Int) -> List<CarCommand> {
  var rng = random.new(1), events = List<(Int, CarCommand)>()
  for arrives in 0..trip_count {
    var returns = arrives + 25 + rng.below(13 * 24)
    car = Car { plate: "CAR-{arrives}", length: 400 + rng.below(150), leaves: at_hour(returns) }
    events.push((arrives, :park(car)))
    if rng.below(5) == 0 {
      notice = returns - 24
      returns = notice + rng.below(49)
      events.push((notice, :update(car.plate, at_hour(returns))))
    }

    events.push((returns, :fetch(car.plate)))
  }

  events.sorted_by(event => event.0).map(event => event.1)
}

// Counts the moves of an attendant who takes the first lane with room, and puts moved cars back.
fn moves_without_advice(take lanes: List<Strip>, commands: [CarCommand]) -> Int {
  var count = 0
  for command in commands {
    match command {
      :park(car) => {
        edit lane = lanes.first_where(strip => strip.fits(vehicle_of(car))) else continue
        lane.vehicles.push(vehicle_of(car))
      }
      :fetch(plate) => for edit lane in lanes {
        position = lane.vehicles.find_where(vehicle => vehicle.plate == plate) else continue
        _ = lane.vehicles.remove(position)
        count += lane.vehicles.size - position
      }
      :update(_, _) | :clear(_) => {}
    }
  }

  count
}

test "a busy season takes under a fifth of the moves that it would without the server" {
  commands = busy_season(1_000)
  var site = Site(handheld_count: 1, List.filled(40, Length(3_000)))
  unadvised = moves_without_advice(site.yard.strips.values(), commands)
  for command in commands { site.send(:car(command)) }

  site.expect_records_match()
  expect site.sent.all(((_, reply)) => reply.starts_with("OK"))
  expect site.yard.move_count * 5 < unadvised
}

// A car arrives each hour, and none stays for 15 days. The lot is too small for them all.
test "a lane that's closed in a busy season is empty once its own cars have left, and stays so" {
  var site = Site(handheld_count: 1, List.filled(25, Length(3_000)))
  for command in busy_season(1_000) {
    site.send(:car(command))
    :park(car) = command else continue
    if car.plate == "CAR-400" {
      expect not site.yard.strips["L0"].vehicles.is_empty()
      site.send(:set_closed("L0", true))
    }

    if car.plate == "CAR-760" or car.plate == "CAR-999" {
      expect run_query(site.state, "auditor", :lane("L0")) == "OK 3000 0 closed"
    }
  }
}
