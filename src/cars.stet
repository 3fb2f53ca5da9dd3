// What happens to a car, from its order on.
import ./answers { Answer }
import ./names { CarNumber, Name, Version }
import ./refusal { Refusal }
import ./rule_book
import ./state { Order, StopHistory, State }

// Records or replaces a car's options. A repeat of the current order succeeds and does nothing.
pub fn place_order(edit state: State, car: CarNumber, order: Order) {
  // It's accepted if it's the car's first order, a repeat, or a newer one before the car starts.
  // After a cancellation, it has to be newer than that.
  claim succeeds == match (old state).order_of(car) {
    none => order.version > ((old state).cancelled.row(car) else 0)
    some(current) =>
      order == current or (order.version > current.version and (old state).started.row(car) is none)
  }

  claim if succeeds { state.order_of(car) == order }

  claim touches_only(old state, state, car) and starts_no_car(old state, state)

  if state.started.get(car) is some(fixed) {
    if order == fixed { return }
    fail Refusal.started(car)
  }

  if state.orders.get(car) is some(current) {
    if order == current { return }
    if order.version <= current.version { fail Refusal.stale(current.version) }
  } else if state.cancelled.get(car) is some(version) and order.version <= version {
    fail Refusal.stale(version)
  }

  state.cancelled.remove(car)
  state.stops.remove(car)
  state.orders.put(car, order)
}

// Takes away a waiting car's order. A repeat succeeds and does nothing. A newer version is kept
// even if the car is already cancelled, since it may have overtaken an order.
pub fn cancel(edit state: State, car: CarNumber, version: Version) {
  // It's accepted if it's newer than a waiting car's order, or no older than its cancellation.
  claim succeeds == match (old state).order_of(car) {
    some(order) => version > order.version and (old state).started.row(car) is none
    none => (old state).cancelled.row(car) is some(earlier) and version >= earlier
  }

  // No station can then be answered, and a late datagram is judged by this version.
  claim if succeeds {
    state.is_cancelled(car) and state.cancelled.row(car) == version
  }

  claim if succeeds {
    every station: Name { not can_answer(state, car, station) }
  }

  claim touches_only(old state, state, car) and starts_no_car(old state, state)

  if state.started.has(car) { fail Refusal.started(car) }

  if state.orders.get(car) is some(order) {
    if version <= order.version { fail Refusal.stale(order.version) }
    state.orders.remove(car)
  } else {
    current = state.cancelled.get(car) else fail Refusal.unknown_car
    if version == current { return }
    if version < current { fail Refusal.stale(current) }
  }

  state.cancelled.put(car, version)
  state.stops.remove(car)
}

// Returns none if the car hasn't started. If it has, the other stations were inspected then.
pub fn answer_if_started(state: State, car: CarNumber, station: Name) -> Answer? {
  claim if succeeds { (result is none) == (state.started.row(car) is none) }
  claim fails == (state.started.row(car) is not none and not can_answer(state, car, station))
  claim if succeeds and result is some(answer) { is_car_answer(state, car, station, answer) }

  order = try state.started.get(car)
  answers.for_station(state, car, order.options, station)
}

// Returns what a station would be told if it asked now.
pub fn preview(state: State, car: CarNumber, station: Name) -> Answer {
  claim succeeds == can_answer(state, car, station)
  claim if succeeds { is_car_answer(state, car, station, result) }

  if answer_if_started(state, car, station) is some(answer) { return answer }
  order = state.orders.get(car) else fail Refusal.unknown_car
  answers.for_whole_car(state, car, order.options, station)
}

// Answers a station, and starts the car if it gets parts. A car that's stopped doesn't start, so
// its order and its rules can still be corrected.
pub fn ask(edit state: State, car: CarNumber, station: Name) -> Answer {
  claim succeeds == can_answer(old state, car, station)
  claim if succeeds { is_car_answer(old state, car, station, result) }

  // A car that's given parts has started, with the very order that they were worked out from.
  claim if succeeds and result is :parts(_) { state.started.row(car) is not none }
  claim state.is_same_for(old state, car)
  claim if fails or result is :stop(_) { state.started.row(car) == (old state).started.row(car) }

  // A car only comes to count as stopped by getting a stop.
  claim if state.stops.row(car) != (old state).stops.row(car) and state.stops.row(car) == :stopped {
    succeeds and result is :stop(_)
  }

  claim touches_only(old state, state, car)

  answer = preview(state, car, station)
  if answer is :parts(_) and state.orders.get(car) is some(order) {
    state.started.insert(car, order)
    state.orders.remove(car)
    state.stops.remove(car)
  } else if answer is :stop(_) {
    state.stops.put(car, :stopped)
  }

  answer
}

// What can be told of a car without reading any lines.
pub type Stage = no_order | waiting(StopHistory) | started

pub fn stage(state: State, car: CarNumber) -> Stage {
  claim (result is :no_order) == (state.order_of(car) is none)
  claim (result is :started) == (state.started.row(car) is not none)
  claim if result is :waiting(:stopped) { state.stops.row(car) == :stopped }

  if state.started.has(car) { return :started }
  if state.orders.has(car) { :waiting(state.stops.get(car) else :not_stopped) } else { :no_order }
}

// ## Asking again
// These compare an answer with a later one. `ask` leaves the state the same for the car as it
// starts it, and by `State.rules` so does every write after that.

// A station that was given parts gets those same parts, whenever it asks again.
pub proof fn parts_stay_the_same(
  then: State,
  now: State,
  car: CarNumber,
  station: Name,
  first: Answer,
  again: Answer,
) {
  require first is :parts(_),
    can_answer(then, car, station),
    is_car_answer(then, car, station, first)
  require now.started.row(car) is not none, now.is_same_for(then, car)
  claim can_answer(now, car, station)
  claim if is_car_answer(now, car, station, again) { again == first }

  if then.order_of(car) is some(order) {
    (earlier, later) =
      (rule_book.of(then, car, order.options), rule_book.of(now, car, order.options))
    rule_book.agree_at(earlier, later, station)
    if first is :parts(given)
        and again is :parts(repeated)
        and is_car_answer(now, car, station, again) {
      answers.parts_are_unique(later, station, given, repeated)
    }
  }
}

// Once a car has started at one station, no other stops it with half of its parts fitted.
pub proof fn never_stops_halfway(
  then: State,
  now: State,
  car: CarNumber,
  station: Name,
  first: Answer,
  other: Name,
  next: Answer,
) {
  require then.started.row(car) is none,
    first is :parts(_),
    is_car_answer(then, car, station, first)
  require now.started.row(car) is not none, now.is_same_for(then, car)
  claim if is_car_answer(now, car, other, next) { next is :parts(_) }

  if then.order_of(car) is some(order) {
    rule_book.agree_at(
      rule_book.of(then, car, order.options),
      rule_book.of(now, car, order.options),
      other,
    )
  }
}

// ## What the claims mean

// No line, no release and no other car changes.
spec fn touches_only(before: State, after: State, car: CarNumber) -> Bool {
  identical(after.lines, before.lines)
    and identical(after.schedules, before.schedules)
    and every other: CarNumber {
      if other != car {
        after.orders.row(other) == before.orders.row(other)
          and after.started.row(other) == before.started.row(other)
          and after.cancelled.row(other) == before.cancelled.row(other)
          and after.stops.row(other) == before.stops.row(other)
      }
    }
}

spec fn starts_no_car(before: State, after: State) -> Bool {
  identical(after.started, before.started)
}

spec fn can_answer(state: State, car: CarNumber, station: Name) -> Bool {
  state.order_of(car) is some(order) and rule_book.of(state, car, order.options).knows(station)
}

// Until the car has started, the answer depends on every station, and from then on just on this
// one.
spec fn is_car_answer(state: State, car: CarNumber, station: Name, answer: Answer) -> Bool {
  order = state.order_of(car) else return false
  book = rule_book.of(state, car, order.options)
  gets_parts = if state.started.row(car) is none {
    book.can_be_built()
  } else {
    book.is_ready(station)
  }

  match answer {
    :parts(fittings) => gets_parts and answers.are_parts(book, station, fittings)
    :stop(_) => not gets_parts
  }
}
