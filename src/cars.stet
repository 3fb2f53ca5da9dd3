// What happens to a car, from its order on.
import ./names { CarNumber }
import ./refusal { Refusal }
import ./state { Order, State }

// Records or replaces a car's options. A repeat of the current order succeeds and does nothing.
pub fn place_order(edit state: State, car: CarNumber, order: Order) {
  if state.orders.get(car) is some(current) {
    if order == current { return }
    if order.version <= current.version { fail Refusal.stale(current.version) }
  }

  state.orders.put(car, order)
}
