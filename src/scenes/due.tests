// DUE, which lists the cars that are due a page at a time.
import server/scenarios
import ./harness { ask, march, with_server }
import ./lots { with_six_cars }

with scenarios

test "DUE counts and lists the cars that are due, and says which are trapped" {
  with_six_cars(() => {
    expect ask("ann", 8, "DUE {march(4)}")
      == "OK 3 2\nRED {march(2)} A 0\nBLUE {march(3)} B 1 trapped\nGREY {march(4)} C 2 trapped"
    expect ask("ann", 9, "DUE {march(8)} GREY {march(4)}")
      == "OK 6 3\nGREEN {march(6)} C 1 trapped\nPINK {march(7)} C 0\nTAN {march(8)} B 0"
    expect ask("ann", 10, "DUE {march(1)}") == "OK 0 0"
    expect ask("ann", 11, "DUE {march(4)} TAN {march(8)}") == "OK 3 2"
  })
}

test "each part of a DUE is checked" {
  with_server(`{"A": 1000}`, () => {
    expect ask("ann", 1, "DUE") == "ERR bad_command"
    expect ask("ann", 2, "DUE {march(8)} GREY") == "ERR bad_command"
    expect ask("ann", 3, "DUE soon") == "ERR bad_time"
    expect ask("ann", 4, "DUE {march(8)} ? soon") == "ERR bad_plate"
    expect ask("ann", 5, "DUE {march(8)} GREY soon") == "ERR bad_time"
  })
}

test "DUE lists 50 cars, and goes on from the last even if that car has left" {
  with_server(`{"A": 6000}`, () => {
    for index in 0..60 {
      expect ask("ann", index + 1, "PARK P{(60 - index).zero_pad(2)} 100 {march(5)}") == "OK A"
    }

    first = List.filled_by(50, index => "\nP{(index + 1).zero_pad(2)} {march(5)} A {index}")
    expect ask("ann", 61, "DUE {march(5)}") == "OK 60 0{first.join("")}"
    expect ask("ann", 62, "FETCH P50").starts_with("OK A 49")

    rest = List.filled_by(10, index => "\nP{index + 51} {march(5)} A {index + 49}")
    expect ask("ann", 63, "DUE {march(5)} p50 {march(5)}") == "OK 59 0{rest.join("")}"
  })
}

test "DUE goes on from just the time that it gave, however fine or far off" {
  with_server(`{"A": 1000}`, () => {
    expect ask("ann", 1, "PARK FAR 100 9999-12-31T23:59:59.999999Z") == "OK A"
    expect ask("ann", 2, "PARK FINE 100 2027-03-05T12:00:00.0000019+02:00") == "OK A"
    expect ask("ann", 3, "PARK PAST 100 0000-01-01T00:00:00Z") == "OK A"
    expect ask("ann", 4, "DUE {march(5)}") == "OK 1 0\nPAST 0000-01-01T00:00:00Z A 0"

    due = "DUE 9999-12-31T23:59:59.999999Z"
    fine = "FINE 2027-03-05T10:00:00.000001Z"
    far = "FAR 9999-12-31T23:59:59.999999Z"
    expect ask("ann", 5, "{due} PAST 0000-01-01T00:00:00Z") == "OK 3 0\n{fine} A 1\n{far} A 2"
    expect ask("ann", 6, "{due} {fine}") == "OK 3 0\n{far} A 2"
  })
}
