// What happens to a car, from its order on.
import ./answers { Answer }
import ./names { CarNumber, Name }
import ./refusal { Refusal }
import ./state { Order, State }

// Records or replaces a car's options. A repeat of the current order succeeds and does nothing.
pub fn place_order(edit state: State, car: CarNumber, order: Order) {
  if state.orders.get(car) is some(current) {
    if order == current { return }
    if order.version <= current.version { fail Refusal.stale(current.version) }
  }

  state.orders.put(car, order)
}

// Returns what a station would be told if it asked now.
pub fn preview(state: State, car: CarNumber, station: Name) -> Answer {
  order = state.orders.get(car) else fail Refusal.unknown_car
  answers.for_whole_car(state, car, order.options, station)
}
