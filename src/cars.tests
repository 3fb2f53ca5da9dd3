import ./plant { answer, apply }

fn example(commands: Str) -> State { plant.state_after("{plant.example}\n{commands}") }

test "a started car's order can be repeated but not changed" {
  var state = example("order 5 1 LHD")
  _ = answer(edit state, "ask 5 wiring")
  apply(edit state, "order 5 1 LHD")
  expect apply(edit state, "order 5 2 SPORT") fails :started(5)
}

test "a preview, a stop or a mistyped station doesn't start a car" {
  var state = example("order 5 1 LHD")
  _ = answer(edit state, "preview 5 seats")
  expect answer(edit state, "ask 5 seat") fails :unknown_station

  apply(edit state, "order 5 2 HEATED RHD")
  expect answer(edit state, "ask 5 wiring").starts_with("stop ")

  apply(edit state, "order 5 3 SPORT")
  expect answer(edit state, "ask 5 seats").contains(" SEAT-SPORT ")
}

test "a change can be moved only past cars that haven't started" {
  var state = example("order 5 1\norder 10 1\nrelease EC-7 1 lines 4 from 8")
  for car in [5, 10] { _ = answer(edit state, "ask {car} seats") }

  expect apply(edit state, "release EC-7 2 lines 4 from 5") fails :started(5)
  expect apply(edit state, "release EC-7 2 lines 4 from 11") fails :started(10)
  expect apply(edit state, "release EC-7 2 lines 4 from 8 through 9") fails :started(10)
  expect apply(edit state, "withdraw EC-7 2") fails :started(10)

  apply(edit state, "release EC-7 1 lines 4 from 8")
  apply(edit state, "release EC-7 2 lines 4 from 6")
  apply(edit state, "release EC-7 3 lines 4 from 10 through 10")
}

test "a stopped car can get a change of its own after later cars have passed it" {
  var state = example("order 5 1 HEATED RHD\norder 6 1")
  expect answer(edit state, "ask 5 seats").starts_with("stop ")
  expect answer(edit state, "ask 6 seats").starts_with("fit ")

  expect apply(edit state, "release EC-7 1 lines 4 from 5") fails :started(6)
  apply(edit state, "release EC-7 1 lines 4 from 5 through 5")
  expect answer(edit state, "ask 5 seats").contains(" SEAT-HEATED-B ")
}

test "the last car number works like any other" {
  var state = example("order 999999999999 1")
  expect answer(edit state, "ask 999999999999 seats").starts_with("fit 999999999999 seats 2")
  expect apply(edit state, "release EC-7 1 lines 4 from 1") fails :started(999_999_999_999)
}

// Stations s1 to s12 each fit one clip.
fn long_line() -> State {
  var state = plant.state_after("order 5 1")
  for i in 1..=12 {
    apply(edit state, "line base {2 * i - 1} s{i} clip required")
    apply(edit state, "line base {2 * i} s{i} clip fit CLIP 1 -")
  }

  apply(edit state, "release base 1 lines 24 from 1")
  state
}

test "a fault at any one of many stations keeps the car from starting, until it's corrected" {
  var state = long_line()
  faulty = each(1..=12)
  apply(edit state, "line EC-1 1 s{faulty} cover required")
  apply(edit state, "release EC-1 1 lines 1 from 1")
  for i in 1..=12 {
    expect answer(edit state, "ask 5 s{i}") == "stop 5 s{i} 1\nno-match s{faulty} cover"
  }

  apply(edit state, "withdraw EC-1 2")
  expect answer(edit state, "ask 5 s{faulty}").starts_with("fit 5 s{faulty} 1\n")
}

test "too many parts at another station keep the car from starting, until that's corrected" {
  var state = long_line()
  for i in 1..=64 {
    apply(edit state, "line EC-1 {2 * i - 1} s7 p{i} required when EXTRA")
    apply(edit state, "line EC-1 {2 * i} s7 p{i} fit CLIP 1 - when EXTRA")
  }

  apply(edit state, "release EC-1 1 lines 128 from 1")
  apply(edit state, "order 5 2 EXTRA")
  expect answer(edit state, "ask 5 s1") == "stop 5 s1 1\ntoo-many-parts s7"

  apply(edit state, "order 5 3")
  expect answer(edit state, "ask 5 s7").starts_with("fit 5 s7 1\n")
}
