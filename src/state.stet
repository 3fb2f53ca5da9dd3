// The stored data, and the ways to look things up in it.
part write_rules

import server/saved_state
import server/store
import ./lines { Line, LineId }
import ./names { CarNumber, Name, OptionCode, Version }
import ./spans { Span }

// Lines are never removed once they're released, since old cars still need them.
const max_lines = 250_000

// What the customer chose. The options are sorted, and have no repeats.
pub data Order { version: Version, options: List<OptionCode> }

// Which cars a change is for. That's none if it has been withdrawn. A change without a Schedule is
// still a draft.
pub data Schedule { version: Version, cars: Span? }

// Whether a waiting car has been told to stop, which hints at whether it can start.
pub type StopHistory =
  | not_stopped    // No station has been told to stop it with the order that it has now.
  | stopped        // One has, and the car still has the same changes.
  | may_be_mended  // One has, but the car has gained or lost a change since.

pub data LineIndexes { station: store.Index<Name> }

pub LineIndexes is store.Indexes<LineId, Line> {
  fn add_keys(edit self, _id: LineId, line: Line) { @station.add(line.place.station) }
}

pub type State {
  // Cars keep coming for as long as the plant runs, so they're kept on disk. A car's order
  // moves to `started` when a station is first given its parts. All that's left of a cancelled one
  // is the version of its `cancel`, to judge late datagrams by. No car is in two of these three.
  pub orders: store.Table<CarNumber, Order, store.OnDisk> = store.Table(),
  pub started: store.Table<CarNumber, Order, store.OnDisk> = store.Table(),
  pub cancelled: store.Table<CarNumber, Version, store.OnDisk> = store.Table(),
  pub lines: store.Table<LineId, Line, store.InMemory, LineIndexes> =
    store.Table(max_rows: max_lines),
  pub schedules: store.Table<Name, Schedule> = store.Table(),

  // The waiting cars that have been told to stop. This only decides which queue an ask waits in,
  // and no answer comes from it.
  pub stops: store.Table<CarNumber, StopHistory, store.Unsaved> = store.Table(),
}

pub State is store.Tables

pub const database = saved_state.Database<State>.new()

pub spec fn State.order_of(self, car: CarNumber) -> Order? {
  @started.row(car) else @orders.row(car)
}

pub spec fn State.is_cancelled(self, car: CarNumber) -> Bool {
  @cancelled.row(car) is not none and @order_of(car) is none
}

// The line with this id, if it's in force for the car.
pub spec fn State.line_for(self, car: CarNumber, id: LineId) -> Line? {
  if @is_in_force(id.change, car) { @lines.row(id) } else { none }
}

// The car has the same order as it had, and the same lines are in force for it.
pub spec fn State.is_same_for(self, earlier: State, car: CarNumber) -> Bool {
  @order_of(car) == earlier.order_of(car)
    and every id: LineId { identical(@line_for(car, id), earlier.line_for(car, id)) }
}

// This one row decides for every line of the change, at every station.
pub fn State.is_in_force(self, change: Name, car: CarNumber) -> Bool {
  @schedules.get(change) is some(schedule) and spans.covers(schedule.cars, car)
}

pub fn State.line_ids(self, change: Name) -> List<LineId> {
  claim every id: LineId { result.has(id) == (id.change == change and @lines.has(id)) }
  claim result.all_distinct(id => id.number)

  first = LineId { change, number: 1 }
  last = LineId { change, number: names.max_line_number }
  @lines.all().from(first).through(last).keys()
}

pub fn State.line_ids_at(self, station: Name) -> List<LineId> {
  claim every id: LineId { result.has(id) == (@lines.row(id)?.place.station == station) }

  @lines.all_with_key(it => it.station, station).keys()
}

// Every station that any line names, in order.
pub fn State.stations(self) -> List<Name> {
  claim every id: LineId {
    if @lines.row(id) is some(line) { result.has(line.place.station) }
  }

  var found = List<Name>()
  loop {
    invariant every id: LineId {
      if @lines.row(id) is some(line)
          and found.last() is some(last)
          and line.place.station <= last {
        found.has(line.place.station)
      }
    }

    following = @lines.all_by(it => it.station).after(found.last()).limit(1).values()
    next = following.first() else return found
    found.push(next.place.station)
  }
}

// Returns a started car that's in one of these spans but not in the other, if there is one.
pub fn State.started_car_between(self, a: Span?, b: Span?) -> CarNumber? {
  claim if result is some(car) {
    @started.row(car) is not none and spans.covers(a, car) != spans.covers(b, car)
  }

  claim if result is none {
    every car: CarNumber {
      if @started.row(car) is not none { spans.covers(a, car) == spans.covers(b, car) }
    }
  }

  affected = spans.difference(a, b)
  for done, span in affected {
    invariant every car: CarNumber {
      if @started.row(car) is not none { not affected[..done].any(each => spans.covers(each, car)) }
    }

    if @last_started_in(span) is some(car) { return car }
  }

  none
}

fn State.last_started_in(self, span: Span) -> CarNumber? {
  claim if result is some(car) { @started.row(car) is not none and spans.covers(span, car) }
  claim if result is none {
    every car: CarNumber {
      if spans.covers(span, car) { @started.row(car) is none }
    }
  }

  @started.all().from(span.first).through(span.last).reversed().limit(1).keys().first()
}
