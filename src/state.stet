// The stored data, and the rules that every write to it has to follow.
import server/saved_state
import server/store
import ./lines { Line, LineId }
import ./names { CarNumber, Name, OptionCode, Version }
import ./spans { Span }

// Lines are never removed once they're released, since old cars still need them.
const max_lines = 250_000

// What the customer chose. The options are sorted, and have no repeats.
pub data Order { version: Version, options: List<OptionCode> }

// Which cars a change is for. That's none if it has been withdrawn. A change without a Schedule is
// still a draft.
pub data Schedule { version: Version, cars: Span? }

// Whether a waiting car has been told to stop, which hints at whether it can start.
pub type StopHistory =
  | not_stopped    // No station has been told to stop it with the order that it has now.
  | stopped        // One has, and the car still has the same changes.
  | may_be_mended  // One has, but the car has gained or lost a change since.

pub data LineIndexes { station: store.Index<Name> }

pub LineIndexes is store.Indexes<LineId, Line> {
  fn add_keys(edit self, _id: LineId, line: Line) { @station.add(line.place.station) }
}

pub type State {
  // Cars keep coming for as long as the plant runs, so they're kept on disk. A car's order
  // moves to `started` when a station is first given its parts. All that's left of a cancelled one
  // is the version of its `cancel`, to judge late datagrams by. No car is in two of these three.
  pub orders: store.Table<CarNumber, Order, store.OnDisk> = store.Table(),
  pub started: store.Table<CarNumber, Order, store.OnDisk> = store.Table(),
  pub cancelled: store.Table<CarNumber, Version, store.OnDisk> = store.Table(),
  pub lines: store.Table<LineId, Line, store.InMemory, LineIndexes> =
    store.Table(max_rows: max_lines),
  pub schedules: store.Table<Name, Schedule> = store.Table(),

  // The waiting cars that have been told to stop. This only decides which queue an ask waits in,
  // and no answer comes from it.
  pub stops: store.Table<CarNumber, StopHistory, store.Unsaved> = store.Table(),
}

pub State is store.Tables

pub const database = saved_state.Database<State>.new()

pub State is saved_state.Stored {
  // This runs after every write, and nothing is saved if a rule is broken.
  fn rules(before: State, after: State, edit tx: saved_state.Tx) {
    orders_advance = after.orders.all_changes(before.orders, (_, was, now) => {
      match (was, now) {
        (some(earlier), some(later)) => later.version > earlier.version
        else => true
      }
    })

    kept_orders_advance =
      tx.keeps_rule("an order is only replaced by a newer version", orders_advance)
    proved require kept_orders_advance

    schedules_advance = after.schedules.all_changes(before.schedules, (_, was, now) => {
      match (was, now) {
        (some(earlier), some(later)) => later.version > earlier.version
        (some(_), none) => false
        (none, _) => true
      }
    })

    kept_schedules_advance =
      tx.keeps_rule("a schedule is only replaced by a newer version", schedules_advance)
    proved require kept_schedules_advance

    // If a waiting car's order could vanish, a late datagram could bring back an older one.
    orders_stay = after.orders.all_changes(
      before.orders,
      (car, _, now) => now is not none or after.started.has(car) or after.cancelled.has(car),
    )
    kept_orders_stay =
      tx.keeps_rule("an order is kept until its car starts or is cancelled", orders_stay)
    proved require kept_orders_stay

    // Orders and cancellations share one count of versions.
    cancellations_advance = after.cancelled.all_changes(before.cancelled, (car, was, now) => {
      earlier = before.orders.get(car)?.version else was else return false
      later = now else after.orders.get(car)?.version else return false
      later > earlier
    })

    kept_cancellations_advance = tx.keeps_rule(
      "a car is only cancelled, or ordered again, by a newer version",
      cancellations_advance,
    )
    proved require kept_cancellations_advance

    cancels_clear_orders = after.cancelled.all_changes(before.cancelled, (car, _, now) => {
      now is none or not (after.orders.has(car) or after.started.has(car))
    })

    orders_clear_cancels = after.orders.all_changes(before.orders, (car, _, now) => {
      now is none or not after.cancelled.has(car)
    })

    kept_cancelled_have_no_order =
      tx.keeps_rule("a cancelled car has no order", cancels_clear_orders and orders_clear_cancels)
    proved require kept_cancelled_have_no_order

    starts_as_ordered = after.started.all_changes(
      before.started,
      (car, was, now) => was is not none or now == before.orders.get(car),
    )
    kept_starts_as_ordered =
      tx.keeps_rule("a car starts with the order that it had", starts_as_ordered)
    proved require kept_starts_as_ordered

    // A started car's parts aren't stored, but worked out again from its options and the lines
    // that are in force for it. The next three rules keep those the same.
    options_are_fixed = after.started.all_old_rows(before.started, _ => false)
    kept_options_are_fixed =
      tx.keeps_rule("a started car's options are never changed or removed", options_are_fixed)
    proved require kept_options_are_fixed

    spares_started = after.schedules.all_changes(before.schedules, (_, was, now) => {
      before.started_car_between(was?.cars, now?.cars) is none
    })

    kept_spares_started =
      tx.keeps_rule("a started car never gains or loses a change", spares_started)
    proved require kept_spares_started

    only_drafts =
      after.lines.all_changes(before.lines, (id, _, _) => not before.schedules.has(id.change))
    kept_only_drafts =
      tx.keeps_rule("only a draft's lines are added, edited or removed", only_drafts)
    proved require kept_only_drafts

    // And they're enough for that. cars.stet proves that the parts then stay the same.
    if not tx.skips_proof {
      proved require every car: CarNumber {
        if before.started.row(car) is not none {
          after.started.row(car) is not none and after.is_same_for(before, car)
        }
      }

      // `check` finds the waiting cars in `orders`, so a started car mustn't be left there.
      proved require every car: CarNumber {
        if not before.is_in_both(car) { not after.is_in_both(car) }
      }

      // A cancelled car stays so until it has a newer order, and can't start before that.
      proved require every car: CarNumber {
        if before.is_cancelled(car) and not after.is_cancelled(car) {
          after.orders.row(car) is not none and after.started.row(car) is none
        }
      }

      // Whatever came late, a car's order never comes, goes or changes without a higher version.
      proved require every car: CarNumber {
        after.version_of(car) > before.version_of(car)
          or (after.version_of(car) == before.version_of(car)
            and after.order_of(car) == before.order_of(car))
      }

      // A car that may have been mended is never left among the stopped ones.
      proved require every car: CarNumber {
        if after.stops.row(car) == :stopped { after.is_same_for(before, car) }
      }
    }
  }
}

spec fn State.is_in_both(self, car: CarNumber) -> Bool {
  @orders.row(car) is not none and @started.row(car) is not none
}

pub spec fn State.order_of(self, car: CarNumber) -> Order? {
  @started.row(car) else @orders.row(car)
}

pub spec fn State.is_cancelled(self, car: CarNumber) -> Bool {
  @cancelled.row(car) is not none and @order_of(car) is none
}

// It's 0 for a car that has never had an order.
spec fn State.version_of(self, car: CarNumber) -> Int {
  @order_of(car)?.version else @cancelled.row(car) else 0
}

// The line with this id, if it's in force for the car.
pub spec fn State.line_for(self, car: CarNumber, id: LineId) -> Line? {
  if @is_in_force(id.change, car) { @lines.row(id) } else { none }
}

// The car has the same order as it had, and the same lines are in force for it.
pub spec fn State.is_same_for(self, earlier: State, car: CarNumber) -> Bool {
  @order_of(car) == earlier.order_of(car)
    and every id: LineId { identical(@line_for(car, id), earlier.line_for(car, id)) }
}

// This one row decides for every line of the change, at every station.
pub fn State.is_in_force(self, change: Name, car: CarNumber) -> Bool {
  @schedules.get(change) is some(schedule) and spans.covers(schedule.cars, car)
}

pub fn State.line_ids(self, change: Name) -> List<LineId> {
  claim every id: LineId { result.has(id) == (id.change == change and @lines.has(id)) }
  claim result.all_distinct(id => id.number)

  first = LineId { change, number: 1 }
  last = LineId { change, number: names.max_line_number }
  @lines.all().from(first).through(last).keys()
}

pub fn State.line_ids_at(self, station: Name) -> List<LineId> {
  claim every id: LineId { result.has(id) == (@lines.row(id)?.place.station == station) }

  @lines.all_with_key(it => it.station, station).keys()
}

// Every station that any line names, in order.
pub fn State.stations(self) -> List<Name> {
  claim every id: LineId {
    if @lines.row(id) is some(line) { result.has(line.place.station) }
  }

  var found = List<Name>()
  loop {
    invariant every id: LineId {
      if @lines.row(id) is some(line)
          and found.last() is some(last)
          and line.place.station <= last {
        found.has(line.place.station)
      }
    }

    following = @lines.all_by(it => it.station).after(found.last()).limit(1).values()
    next = following.first() else return found
    found.push(next.place.station)
  }
}

// Returns a started car that's in one of these spans but not in the other, if there is one.
pub fn State.started_car_between(self, a: Span?, b: Span?) -> CarNumber? {
  claim if result is some(car) {
    @started.row(car) is not none and spans.covers(a, car) != spans.covers(b, car)
  }

  claim if result is none {
    every car: CarNumber {
      if @started.row(car) is not none { spans.covers(a, car) == spans.covers(b, car) }
    }
  }

  affected = spans.difference(a, b)
  for done, span in affected {
    invariant every car: CarNumber {
      if @started.row(car) is not none { not affected[..done].any(each => spans.covers(each, car)) }
    }

    if @last_started_in(span) is some(car) { return car }
  }

  none
}

fn State.last_started_in(self, span: Span) -> CarNumber? {
  claim if result is some(car) { @started.row(car) is not none and spans.covers(span, car) }
  claim if result is none {
    every car: CarNumber {
      if spans.covers(span, car) { @started.row(car) is none }
    }
  }

  @started.all().from(span.first).through(span.last).reversed().limit(1).keys().first()
}
