// The requests that decide what a car will get. A line isn't one, since no car gets a draft.
import ./cars
import ./changes
import ./names { CarNumber, LineNumber, Name, Version }
import ./refusal { Refusal }
import ./spans { Span }
import ./state { Order, State }

pub type Update =
  | order(CarNumber, Order)
  | release(change: Name, version: Version, line_count: LineNumber, cars: Span)
  | withdraw(change: Name, version: Version)

pub fn apply(edit state: State, update: Update) {
  match update {
    :order(car, order) => cars.place_order(edit state, car, order)
    :release(change, version, line_count, span) => {
      changes.release(edit state, change, version, line_count, span)
    }
    :withdraw(change, version) => changes.withdraw(edit state, change, version)
  }
}

// Returns the state that these requests would leave. It's a copy, which nothing can save.
pub fn try_out(now: State, tried: [Update]) -> State {
  var after = copy now
  for index, update in tried {
    apply(edit after, update) catch reason { fail Refusal.tried(index + 1, reason) }
  }

  after
}
