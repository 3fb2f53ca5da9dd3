import ./plant { answer, apply, example_with }

test "a started car's order can be repeated but not changed" {
  var state = example_with("order 5 1 LHD")
  apply(edit state, "ask 5 wiring")
  apply(edit state, "order 5 1 LHD")
  expect apply(edit state, "order 5 2 SPORT") fails :started(5)
}

test "a cancelled car has no order, until it's ordered again with a newer version" {
  var state = example_with("order 5 1 LHD\ncancel 5 3")
  for late in ["order 5 1 LHD", "order 5 2 SPORT", "order 5 3 SPORT"] {
    expect apply(edit state, late) fails :stale(3)
  }

  expect answer(edit state, "ask 5 seats") fails :unknown_car
  expect answer(edit state, "preview 5 seats") fails :unknown_car

  apply(edit state, "order 5 4 SPORT")
  expect apply(edit state, "cancel 5 3") fails :stale(4)
  expect answer(edit state, "ask 5 seats").contains(" SEAT-SPORT ")
}

test "a cancellation needs a newer version than the order, and can be repeated" {
  var state = example_with("order 5 2 LHD")
  expect apply(edit state, "cancel 5 {each(1, 2)}") fails :stale(2)
  for _ in 0..2 { apply(edit state, "cancel 5 4") }
  expect apply(edit state, "cancel 5 3") fails :stale(4)
}

test "a second cancellation keeps out the order that it overtook" {
  var state = example_with("order 5 1\ncancel 5 2\ncancel 5 4")
  expect apply(edit state, "order 5 3 SPORT") fails :stale(4)
}

test "cancelling a car that has never had an order leaves no trace" {
  var state = example_with("")
  for _ in 0..2 { expect apply(edit state, "cancel 5 2") fails :unknown_car }
  apply(edit state, "order 5 1")
}

test "a stopped car can be cancelled, but a started one keeps its parts" {
  var state = example_with("order 5 2 HEATED RHD\norder 6 2 LHD")
  expect answer(edit state, "ask 5 seats").starts_with("stop ")
  parts = answer(edit state, "ask 6 seats")

  apply(edit state, "cancel 5 3")
  expect apply(edit state, "cancel 6 {each(1..=3)}") fails :started(6)
  expect answer(edit state, "ask 6 seats") == parts
}

test "a preview, a stop or a mistyped station doesn't start a car" {
  var state = example_with("order 5 1 LHD")
  apply(edit state, "preview 5 seats")
  expect answer(edit state, "ask 5 seat") fails :unknown_station

  apply(edit state, "order 5 2 HEATED RHD")
  expect answer(edit state, "ask 5 wiring").starts_with("stop ")

  apply(edit state, "order 5 3 SPORT")
  expect answer(edit state, "ask 5 seats").contains(" SEAT-SPORT ")
}

test "a change can be moved only past cars that haven't started" {
  var state = example_with("order 5 1\norder 10 1\nrelease EC-7 1 lines 4 from 8")
  for car in [5, 10] { apply(edit state, "ask {car} seats") }

  expect apply(edit state, "release EC-7 2 lines 4 from 5") fails :started(5)
  expect apply(edit state, "release EC-7 2 lines 4 from 11") fails :started(10)
  expect apply(edit state, "release EC-7 2 lines 4 from 8 through 9") fails :started(10)
  expect apply(edit state, "withdraw EC-7 2") fails :started(10)

  apply(edit state, "release EC-7 1 lines 4 from 8")
  apply(edit state, "release EC-7 2 lines 4 from 6")
  apply(edit state, "release EC-7 3 lines 4 from 10 through 10")
}

test "a stopped car can get a change of its own after later cars have passed it" {
  var state = example_with("order 5 1 HEATED RHD\norder 6 1")
  expect answer(edit state, "ask 5 seats").starts_with("stop ")
  expect answer(edit state, "ask 6 seats").starts_with("fit ")

  expect apply(edit state, "release EC-7 1 lines 4 from 5") fails :started(6)
  apply(edit state, "release EC-7 1 lines 4 from 5 through 5")
  expect answer(edit state, "ask 5 seats").contains(" SEAT-HEATED-B ")
}

test "the last car number works like any other" {
  var state = example_with("order 999999999999 1")
  expect answer(edit state, "ask 999999999999 seats").starts_with("fit 999999999999 seats 2")
  expect apply(edit state, "release EC-7 1 lines 4 from 1") fails :started(999_999_999_999)
}

// Stations s1 to s12 each fit one clip.
fn long_line() -> State {
  var state = plant.state_after("order 5 1")
  for i in 1..=12 {
    apply(edit state, "line base {2 * i - 1} s{i} clip required")
    apply(edit state, "line base {2 * i} s{i} clip fit CLIP 1 -")
  }

  apply(edit state, "release base 1 lines 24 from 1")
  state
}

test "a fault at any one of many stations keeps the car from starting, until it's corrected" {
  var state = long_line()
  faulty = each(1..=12)
  apply(edit state, "line EC-1 1 s{faulty} cover required")
  apply(edit state, "release EC-1 1 lines 1 from 1")
  for i in 1..=12 {
    expect answer(edit state, "ask 5 s{i}") == "stop 5 s{i} 1\nno-match s{faulty} cover"
  }

  apply(edit state, "withdraw EC-1 2")
  expect answer(edit state, "ask 5 s{faulty}").starts_with("fit 5 s{faulty} 1\n")
}

test "too many parts at another station keep the car from starting, until that's corrected" {
  var state = long_line()
  for i in 1..=64 {
    apply(edit state, "line EC-1 {2 * i - 1} s7 p{i} required when EXTRA")
    apply(edit state, "line EC-1 {2 * i} s7 p{i} fit CLIP 1 - when EXTRA")
  }

  apply(edit state, "release EC-1 1 lines 128 from 1")
  apply(edit state, "order 5 2 EXTRA")
  expect answer(edit state, "ask 5 s1") == "stop 5 s1 1\ntoo-many-parts s7"

  apply(edit state, "order 5 3")
  expect answer(edit state, "ask 5 s7").starts_with("fit 5 s7 1\n")
}

test "a car counts as stopped from its stop until something is written that could mend it" {
  var state = example_with("order 5 1 HEATED RHD\norder 6 1 HEATED RHD")
  apply(edit state, "preview 5 seats")
  expect stage(state, 5) == :waiting(:not_stopped) and stage(state, 7) == :no_order

  for car in [5, 6] { apply(edit state, "ask {car} seats") }
  apply(edit state, "order 5 1 HEATED RHD")
  apply(edit state, "release EC-7 1 lines 4 from 6")
  expect stage(state, 5) == :waiting(:stopped) and stage(state, 6) == :waiting(:may_be_mended)

  apply(edit state, "ask 6 seats")
  expect stage(state, 6) == :started

  apply(edit state, "order 5 2 HEATED")
  expect stage(state, 5) == :waiting(:not_stopped)

  apply(edit state, "ask 5 seats")
  apply(edit state, "cancel 5 3")
  expect stage(state, 5) == :no_order and state.stops.size() == 0
}
