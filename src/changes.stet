// Engineering changes. One arrives a line at a time, as a draft that no car gets, and a release
// then puts all of it in force at once.
import ./lines { Line, LineId }
import ./names { CarNumber, LineNumber, Name, Version }
import ./refusal { Refusal }
import ./spans { Span }
import ./spellings
import ./state { Schedule, State }

// Adds a line to a draft. A line is never replaced, so a late datagram can't bring back an old one.
pub fn add_line(edit state: State, id: LineId, line: Line) {
  claim identical(state.schedules, (old state).schedules) and spares_cars(old state, state)
  claim if succeeds { state.lines.row(id) == line }
  claim every other: LineId {
    if other != id or (old state).lines.row(id) is not none {
      identical(state.lines.row(other), (old state).lines.row(other))
    }
  }

  if state.lines.get(id) is some(current) {
    if line == current { return }
    fail Refusal.line_differs
  }

  if state.schedules.has(id.change) { fail Refusal.not_draft }
  if line.action is :retire(target) and not can_retire(state, id, line, target) {
    fail Refusal.bad("target")
  }

  if state.lines.size() >= state.lines.max_rows { fail Refusal.full }
  if spellings.correction(state, id.change, line.place.station) is some(station) {
    fail Refusal.station_spelled(station)
  }

  state.lines.insert(id, line)
}

// The target has to be at the position that the line names, which catches most mistyped numbers.
fn can_retire(state: State, id: LineId, line: Line, target: LineId) -> Bool {
  retired = state.lines.get(target) else return false
  target.change != id.change and retired.place == line.place and retired.action is not :retire(_)
}

// Puts a change in force for these cars, in place of any that it was released for before. The
// sender says how many lines it has, since some may have been lost on the way.
pub fn release(
  edit state: State,
  change: Name,
  version: Version,
  line_count: LineNumber,
  cars: Span,
) {
  // **Whole.** Every line that the sender counted has arrived, and no other has.
  claim if succeeds { has_just_lines(state, change, line_count) }

  // **No other reason.** A whole change is only refused for its version, or for a started car.
  claim succeeds
    == (has_just_lines(old state, change, line_count)
      and can_schedule(old state, change, Schedule { version, cars }))

  // **These cars.** It's then in force for the cars that were named, and for no others.
  claim if succeeds {
    every car: CarNumber {
      state.is_in_force(change, car) == (cars.first <= car <= cars.last)
    }
  }

  // **This version.** A late datagram is judged by it.
  claim if succeeds { state.schedules.row(change) == Schedule { version, cars } }

  claim spares_started_cars(old state, state)
  claim spares_other_changes(old state, state, change)
  claim leaves_stopped_only_if_unaffected(old state, state, change)
  claim identical(state.lines, (old state).lines) and spares_cars(old state, state)

  for number in 1..=line_count {
    if not state.lines.has(LineId { change, number }) { fail Refusal.missing_line(number) }
  }

  ids = state.line_ids(change)
  proof counts_lines(state, change, line_count, ids)
  if ids.size != line_count { fail Refusal.extra_lines }
  reschedule(edit state, change, Schedule { version, cars })
}

// Takes a change off every car. A draft loses its lines too, but its name stays in use, so that
// those lines can't come back in late datagrams.
pub fn withdraw(edit state: State, change: Name, version: Version) {
  claim succeeds
    == (is_known(old state, change)
      and can_schedule(old state, change, Schedule { version, cars: none }))
  claim if succeeds {
    every car: CarNumber { not state.is_in_force(change, car) }
  }

  // Its version is kept, even for a draft, so that late lines and releases are refused.
  claim if succeeds {
    state.schedules.row(change) == Schedule { version, cars: none }
  }

  claim spares_started_cars(old state, state)
  claim spares_other_changes(old state, state, change)
  claim leaves_stopped_only_if_unaffected(old state, state, change)
  claim spares_cars(old state, state)

  if not state.schedules.has(change) {
    ids = state.line_ids(change)
    if ids.is_empty() { fail Refusal.unknown_change }
    for id in ids {
      invariant every other: LineId {
        if other.change != change {
          identical(state.lines.row(other), (old state).lines.row(other))
        }
      }

      state.lines.remove(id)
    }
  }

  reschedule(edit state, change, Schedule { version, cars: none })
}

// A repeat of the current schedule succeeds and does nothing.
fn reschedule(edit state: State, change: Name, schedule: Schedule) {
  if state.schedules.get(change) is some(current) {
    if schedule == current { return }
    if schedule.version <= current.version { fail Refusal.stale(current.version) }
  }

  was = state.schedules.get(change)?.cars
  if state.started_car_between(was, schedule.cars) is some(car) { fail Refusal.started(car) }
  state.schedules.put(change, schedule)
  reconsider_stops(edit state, was, schedule.cars)
}

// A stopped car that gains or loses a change may now be able to start.
fn reconsider_stops(edit state: State, was: Span?, now: Span?) {
  claim identical(state, State { ..old state, stops: state.stops })
  claim every car: CarNumber {
    if state.stops.row(car) == :stopped { spans.covers(was, car) == spans.covers(now, car) }
  }

  cars = state.stops.all().keys()
  for done, car in cars {
    invariant every other: CarNumber {
      if state.stops.row(other) == :stopped
          and spans.covers(was, other) != spans.covers(now, other) {
        cars[done..].has(other)
      }
    }

    if spans.covers(was, car) != spans.covers(now, car) { state.stops.put(car, :may_be_mended) }
  }
}

// ## What the claims mean

spec fn has_just_lines(state: State, change: Name, line_count: LineNumber) -> Bool {
  every number: LineNumber {
    state.lines.has(LineId { change, number }) == (number <= line_count)
  }
}

spec fn is_known(state: State, change: Name) -> Bool {
  state.schedules.has(change) or any id: LineId { id.change == change and state.lines.has(id) }
}

// It's the change's first schedule, a repeat or a newer one, and no started car would notice it.
spec fn can_schedule(state: State, change: Name, schedule: Schedule) -> Bool {
  is_in_order = if state.schedules.row(change) is some(current) {
    schedule == current or schedule.version > current.version
  } else {
    true
  }

  is_in_order and every car: CarNumber {
    if state.started.row(car) is not none {
      state.is_in_force(change, car) == spans.covers(schedule.cars, car)
    }
  }
}

spec fn spares_other_changes(before: State, after: State, change: Name) -> Bool {
  (every other: Name {
    other == change or after.schedules.row(other) == before.schedules.row(other)
  })
    and every id: LineId {
      id.change == change or identical(after.lines.row(id), before.lines.row(id))
    }
}

// No order or cancellation is touched, and no car starts.
spec fn spares_cars(before: State, after: State) -> Bool {
  identical(after.orders, before.orders)
    and identical(after.started, before.started)
    and identical(after.cancelled, before.cancelled)
}

spec fn leaves_stopped_only_if_unaffected(before: State, after: State, change: Name) -> Bool {
  every car: CarNumber {
    if after.stops.row(car) == :stopped {
      after.is_in_force(change, car) == before.is_in_force(change, car)
    }
  }
}

// No car that has started gains or loses any change.
spec fn spares_started_cars(before: State, after: State) -> Bool {
  every car: CarNumber {
    every change: Name {
      if before.started.row(car) is not none {
        after.is_in_force(change, car) == before.is_in_force(change, car)
      }
    }
  }
}

// With all of its lines there, a change has no others just when it has that many.
proof fn counts_lines(state: State, change: Name, line_count: LineNumber, ids: [LineId]) {
  require ids.all_distinct(id => id.number)
  require every id: LineId { ids.has(id) == (id.change == change and state.lines.has(id)) }
  require every number: LineNumber {
    if number <= line_count { state.lines.has(LineId { change, number }) }
  }

  claim (ids.size == line_count) == has_just_lines(state, change, line_count)

  numbers = ids.map(id => Int(id.number))
  pigeonhole(range_list(1, line_count + 1), number => number, numbers)
  if has_just_lines(state, change, line_count) {
    pigeonhole_in_range(ids, id => Int(id.number), 1, line_count + 1)
  }
}
