// What happens to a car, from its order on.
import ./answers { Answer }
import ./names { CarNumber, Name }
import ./refusal { Refusal }
import ./state { Order, State }

// Records or replaces a car's options. A repeat of the current order succeeds and does nothing.
pub fn place_order(edit state: State, car: CarNumber, order: Order) {
  if state.started.get(car) is some(fixed) {
    if order == fixed { return }
    fail Refusal.started(car)
  }

  if state.orders.get(car) is some(current) {
    if order == current { return }
    if order.version <= current.version { fail Refusal.stale(current.version) }
  }

  state.orders.put(car, order)
}

// Returns none if the car hasn't started. If it has, the other stations were checked then.
pub fn answer_if_started(state: State, car: CarNumber, station: Name) -> Answer? {
  order = try state.started.get(car)
  answers.for_station(state, car, order.options, station)
}

// Returns what a station would be told if it asked now.
pub fn preview(state: State, car: CarNumber, station: Name) -> Answer {
  if answer_if_started(state, car, station) is some(answer) { return answer }
  order = state.orders.get(car) else fail Refusal.unknown_car
  answers.for_whole_car(state, car, order.options, station)
}

// Answers a station, and starts the car if it gets parts. A car that's stopped doesn't start, so
// its order and its rules can still be corrected.
pub fn ask(edit state: State, car: CarNumber, station: Name) -> Answer {
  claim if succeeds and result is :parts(_) { state.started.row(car) is not none }
  claim if fails or result is :stop(_) { state.started.row(car) == (old state).started.row(car) }

  answer = preview(state, car, station)
  if answer is :parts(_) and state.orders.get(car) is some(order) {
    state.started.insert(car, order)
    state.orders.remove(car)
  }

  answer
}
