// The requests that decide what a car will get. A line isn't one, since no car gets a draft.
import ./cars
import ./changes
import ./lines { LineId }
import ./names { CarNumber, LineNumber, Name, Version }
import ./refusal { Refusal }
import ./spans { Span }
import ./state { Order, State }

pub type Update =
  | order(CarNumber, Order)
  | cancel(CarNumber, Version)
  | release(change: Name, version: Version, line_count: LineNumber, cars: Span)
  | withdraw(change: Name, version: Version)

pub fn apply(edit state: State, update: Update) {
  claim only_drops_drafts(old state, state)

  match update {
    :order(car, order) => cars.place_order(edit state, car, order)
    :cancel(car, version) => cars.cancel(edit state, car, version)
    :release(change, version, line_count, span) => {
      changes.release(edit state, change, version, line_count, span)
    }
    :withdraw(change, version) => changes.withdraw(edit state, change, version)
  }
}

// Returns the state that these requests would leave. It's a copy, which nothing can save.
pub fn try_out(now: State, tried: [Update]) -> State {
  claim if tried.is_empty() { succeeds and identical(result, now) }
  claim if succeeds { only_drops_drafts(now, result) }

  var after = copy now
  for index, update in tried {
    apply(edit after, update) catch reason { fail Refusal.tried(index + 1, reason) }
  }

  after
}

// No line is added or edited, only a draft's may go, and no change becomes a draft again.
pub spec fn only_drops_drafts(before: State, after: State) -> Bool {
  (every change: Name {
    if before.schedules.row(change) is not none { after.schedules.row(change) is not none }
  })
    and every id: LineId {
      identical(after.lines.row(id), before.lines.row(id))
        or (after.lines.row(id) is none and before.schedules.row(id.change) is none)
    }
}
