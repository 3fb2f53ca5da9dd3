// These tests break each rule in `State.rules` on purpose, which the requests never do.
import ./plant

// Returns whether the rules allow this edit.
fn is_allowed(make_edit: fn(edit State)) -> Bool {
  var before = plant.state_after("""
    line base 1 seats driver required
    line base 2 seats driver fit SEAT 1 -
    release base 1 lines 2 from 1
    line draft 1 seats rear required
    order 5 1 LHD
    order 9 2 LHD
    order 12 1
    cancel 12 3
    """)
  plant.apply(edit before, "ask 5 seats")

  var after = copy before, tx = saved_state.fake_tx("", Moment.epoch())
  make_edit(edit after)
  tx.skip_proof()
  saved_state.run_rules(before, after, edit tx)
  tx.broken_rule is none
}

test "an order or a schedule needs a higher version to change" {
  expect is_allowed(state => state.orders.put(9, Order { version: 3, options: [] }))
  expect not is_allowed(state => state.orders.put(9, Order { version: 2, options: [] }))

  cars = Span { first: 1, last: 20 }
  expect is_allowed(state => state.schedules.put("base", Schedule { version: 2, cars }))
  expect not is_allowed(state => state.schedules.put("base", Schedule { version: 1, cars }))
  expect not is_allowed(state => state.schedules.remove("base"))
}

fn start_car(edit state: State, car: CarNumber, order: Order) {
  state.started.insert(car, order)
  state.orders.remove(car)
}

test "an order can't just be dropped, and a car starts with the order that it had" {
  expect is_allowed(state => start_car(edit state, 9, Order { version: 2, options: ["LHD"] }))
  expect not is_allowed(state => start_car(edit state, 9, Order { version: 2, options: [] }))
  expect not is_allowed(state => start_car(edit state, 8, Order { version: 2, options: ["LHD"] }))
  expect not is_allowed(state => state.orders.remove(9))
}

fn cancel_car(edit state: State, car: CarNumber, version: Version) {
  state.cancelled.put(car, version)
  state.orders.remove(car)
}

test "only a newer version cancels a car, which then has no order" {
  expect is_allowed(state => cancel_car(edit state, 9, 3))
  expect is_allowed(state => cancel_car(edit state, 12, 4))
  expect not is_allowed(state => cancel_car(edit state, 9, 2))
  expect not is_allowed(state => cancel_car(edit state, 12, 2))
  expect not is_allowed(state => cancel_car(edit state, 8, 3))
  expect not is_allowed(state => cancel_car(edit state, 5, 3))
  expect not is_allowed(state => state.cancelled.put(9, 3))
  expect not is_allowed(state => {
    start_car(edit state, 9, Order { version: 2, options: ["LHD"] })
    state.cancelled.put(9, 3)
  })
}

fn order_again(edit state: State, car: CarNumber, version: Version) {
  state.orders.put(car, Order { version, options: [] })
  state.cancelled.remove(car)
}

test "a cancellation is kept until a newer order takes its place" {
  expect is_allowed(state => order_again(edit state, 12, 4))
  expect not is_allowed(state => order_again(edit state, 12, 3))
  expect not is_allowed(state => state.cancelled.remove(12))
  expect not is_allowed(state => state.orders.put(12, Order { version: 4, options: [] }))
  expect not is_allowed(state => start_car(edit state, 12, Order { version: 1, options: [] }))
}

test "a released change can't lose a line" {
  expect is_allowed(state => state.lines.remove(LineId { change: "draft", number: 1 }))
  expect not is_allowed(state => state.lines.remove(LineId { change: "base", number: 1 }))
}

test "a started car keeps its options and its changes" {
  expect not is_allowed(state => state.started.put(5, Order { version: 2, options: [] }))
  expect not is_allowed(state => state.started.remove(5))
  expect not is_allowed(state => state.schedules.put("base", Schedule { version: 2, cars: none }))

  schedule = Schedule { version: 1, cars: Span { first: 5, last: 5 } }
  expect not is_allowed(state => state.schedules.put("draft", schedule))
}
