// The rules that every write has to follow, by what they're about.
part of state

pub State is saved_state.Stored {
  // This runs after every write, and nothing is saved if a rule is broken. It's also proved that
  // no request breaks one.
  fn rules(before: State, after: State, edit tx: saved_state.Tx) {
    keep_order_rules(before, after, edit tx)
    keep_cancellation_rules(before, after, edit tx)
    keep_change_rules(before, after, edit tx)
    keep_started_car_rules(before, after, edit tx)

    // These are proved of every write too, but would be too slow to test as it runs.
    if not tx.skips_proof {
      proved require started_cars_stay_the_same(before, after)
      proved require started_cars_stop_waiting(before, after)
      proved require cancelled_cars_stay_cancelled(before, after)
      proved require orders_need_a_higher_version(before, after)
      proved require stopped_cars_are_unchanged(before, after)
    }
  }
}

// ## Orders

inline fn keep_order_rules(before: State, after: State, edit tx: saved_state.Tx) {
  orders_advance = after.orders.all_changes(before.orders, (_, was, now) => {
    match (was, now) {
      (some(earlier), some(later)) => later.version > earlier.version
      else => true
    }
  })

  kept_orders_advance =
    tx.keeps_rule("an order is only replaced by a newer version", orders_advance)
  proved require kept_orders_advance

  // If a waiting car's order could vanish, a late datagram could bring back an older one.
  orders_stay = after.orders.all_changes(
    before.orders,
    (car, _, now) => now is not none or after.started.has(car) or after.cancelled.has(car),
  )
  kept_orders_stay =
    tx.keeps_rule("an order is kept until its car starts or is cancelled", orders_stay)
  proved require kept_orders_stay
}

// Whatever came late, a car's order never comes, goes or changes without a higher version.
spec fn orders_need_a_higher_version(before: State, after: State) -> Bool {
  every car: CarNumber {
    after.version_of(car) > before.version_of(car)
      or (after.version_of(car) == before.version_of(car)
        and after.order_of(car) == before.order_of(car))
  }
}

// It's 0 for a car that has never had an order.
spec fn State.version_of(self, car: CarNumber) -> Int {
  @order_of(car)?.version else @cancelled.row(car) else 0
}

// ## Cancellations

inline fn keep_cancellation_rules(before: State, after: State, edit tx: saved_state.Tx) {
  // Orders and cancellations share one count of versions.
  cancellations_advance = after.cancelled.all_changes(before.cancelled, (car, was, now) => {
    earlier = before.orders.get(car)?.version else was else return false
    later = now else after.orders.get(car)?.version else return false
    later > earlier
  })

  kept_cancellations_advance = tx.keeps_rule(
    "a car is only cancelled, or ordered again, by a newer version",
    cancellations_advance,
  )
  proved require kept_cancellations_advance

  cancels_clear_orders = after.cancelled.all_changes(before.cancelled, (car, _, now) => {
    now is none or not (after.orders.has(car) or after.started.has(car))
  })

  orders_clear_cancels = after.orders.all_changes(before.orders, (car, _, now) => {
    now is none or not after.cancelled.has(car)
  })

  kept_cancelled_have_no_order =
    tx.keeps_rule("a cancelled car has no order", cancels_clear_orders and orders_clear_cancels)
  proved require kept_cancelled_have_no_order
}

// A cancelled car stays so until it has a newer order, and can't start before that.
spec fn cancelled_cars_stay_cancelled(before: State, after: State) -> Bool {
  every car: CarNumber {
    if before.is_cancelled(car) and not after.is_cancelled(car) {
      after.orders.row(car) is not none and after.started.row(car) is none
    }
  }
}

// ## Changes

inline fn keep_change_rules(before: State, after: State, edit tx: saved_state.Tx) {
  schedules_advance = after.schedules.all_changes(before.schedules, (_, was, now) => {
    match (was, now) {
      (some(earlier), some(later)) => later.version > earlier.version
      (some(_), none) => false
      (none, _) => true
    }
  })

  kept_schedules_advance =
    tx.keeps_rule("a schedule is only replaced by a newer version", schedules_advance)
  proved require kept_schedules_advance

  only_drafts =
    after.lines.all_changes(before.lines, (id, _, _) => not before.schedules.has(id.change))
  kept_only_drafts = tx.keeps_rule("only a draft's lines are added, edited or removed", only_drafts)
  proved require kept_only_drafts
}

// ## Started cars

inline fn keep_started_car_rules(before: State, after: State, edit tx: saved_state.Tx) {
  starts_as_ordered = after.started.all_changes(
    before.started,
    (car, was, now) => was is not none or now == before.orders.get(car),
  )
  kept_starts_as_ordered =
    tx.keeps_rule("a car starts with the order that it had", starts_as_ordered)
  proved require kept_starts_as_ordered

  options_are_fixed = after.started.all_old_rows(before.started, _ => false)
  kept_options_are_fixed =
    tx.keeps_rule("a started car's options are never changed or removed", options_are_fixed)
  proved require kept_options_are_fixed

  spares_started = after.schedules.all_changes(before.schedules, (_, was, now) => {
    before.started_car_between(was?.cars, now?.cars) is none
  })

  kept_spares_started = tx.keeps_rule("a started car never gains or loses a change", spares_started)
  proved require kept_spares_started
}

// A started car's parts aren't stored, but worked out again from its options and the lines that are
// in force for it. The last two rules above keep those the same, along with the rule that only a
// draft's lines can change. cars.stet proves that the parts then stay the same.
spec fn started_cars_stay_the_same(before: State, after: State) -> Bool {
  every car: CarNumber {
    if before.started.row(car) is not none {
      after.started.row(car) is not none and after.is_same_for(before, car)
    }
  }
}

// `check` finds the waiting cars in `orders`, so a started car mustn't be left there.
spec fn started_cars_stop_waiting(before: State, after: State) -> Bool {
  every car: CarNumber {
    if not before.is_in_both(car) { not after.is_in_both(car) }
  }
}

spec fn State.is_in_both(self, car: CarNumber) -> Bool {
  @orders.row(car) is not none and @started.row(car) is not none
}

// ## Stopped cars

// A car that may have been mended is never left among the stopped ones.
spec fn stopped_cars_are_unchanged(before: State, after: State) -> Bool {
  every car: CarNumber {
    if after.stops.row(car) == :stopped { after.is_same_for(before, car) }
  }
}
