// Compares waiting cars as they are now with how they'd be after some tried requests.
part proofs/forecast

import ./lines { LineId, Place }
import ./names { CarNumber, Name }
import ./outlooks { Outlook, Part }
import ./rule_book { Book }
import ./spans { Span }
import ./state { State }
import ./updates { Update }

// What a car is listed for. The problem is its first one after the requests.
pub type Finding =
  | stops(problem: Text)   // It can't start now, and couldn't after.
  | breaks(problem: Text)  // It can start now, and couldn't after.
  | mended                 // It can't start now, and could after.

// A car that can start both now and after isn't listed.
pub type Verdict = same_parts | other_parts | listed(Finding)

pub data Judged { car: CarNumber, verdict: Verdict }

// Some waiting cars in order, and the one that follows them in the range.
pub data Batch { cars: List<Judged>, next: CarNumber? }

// Judges the first `size` cars that are waiting in the range, or all of them if there are fewer.
pub fn batch(now: State, tried: [Update], range: Span, size: Size) -> Batch {
  first_cars(now, updates.try_out(now, tried), range, size)
}

fn first_cars(now: State, after: State, range: Span, size: Size) -> Batch {
  proved require updates.only_drops_drafts(now, after)
  claim is_batch(now, after, range, size, result)

  waiting = after.orders.all().from(range.first).through(range.last).limit(size + 1).keys()
  Batch { cars: judge(now, after, waiting.first_items(size)), next: waiting.get(size) }
}

// It goes a station at a time, so that it holds no more of the rule book than a preview does.
fn judge(now: State, after: State, cars: [CarNumber]) -> List<Judged> {
  proved require updates.only_drops_drafts(now, after)
  claim result.size == cars.size
  claim every i in 0..cars.size {
    result[i].car == cars[i] and is_verdict(now, after, result[i])
  }

  cars_now = cars.map(car => outlooks.car(now, car))
  cars_after = cars.map(car => outlooks.car(after, car))
  has_same_orders = cars.all(car => now.orders.get(car) == after.orders.get(car))
  prove every i in 0..cars.size { outlooks.is_car(now, cars[i], cars_now[i]) }
  prove every i in 0..cars.size { outlooks.is_car(after, cars[i], cars_after[i]) }
  prove if has_same_orders {
    every car in cars { now.orders.row(car) == after.orders.row(car) }
  }

  var tallies = List.filled(cars.size, Tally {})

  // A tried request adds no line, and so no station.
  stations = now.stations()
  for done, station in stations {
    invariant tallies.size == cars.size
    invariant every i in 0..cars.size {
      is_tally(now, after, cars[i], stations[..done], tallies[i])
    }

    current = outlooks.at_station(now, station, cars_now)
    later = if has_same_orders and is_untouched(now, after, station) {
      copy current
    } else {
      outlooks.at_station(after, station, cars_after)
    }

    prove every i in 0..cars.size { is_seen(now, cars[i], station, current[i]) }
    prove every i in 0..cars.size { is_seen(after, cars[i], station, later[i]) } by {
      if has_same_orders and is_same_at(now, after, station) {
        untouched_is_same(now, after, cars[i], station, current[i])
      }
    }

    prove every i in 0..cars.size {
      is_tally(now, after, cars[i], stations[..done + 1], tallies[i].plus(current[i], later[i]))
    } by {
      tally_grows(now, after, cars[i], stations, done, tallies[i], current[i], later[i])
    }

    tallies = List.filled_by(cars.size, i => tallies[i].plus(current[i], later[i]))
  }

  prove every i in 0..cars.size {
    is_verdict(now, after, Judged { car: cars[i], verdict: tallies[i].verdict() })
  } by {
    tally_is_verdict(now, after, cars[i], stations, tallies[i])
  }

  List.filled_by(cars.size, i => Judged { car: cars[i], verdict: tallies[i].verdict() })
}

// Most changes are about a few stations, and the rest needn't be worked out twice.
fn is_untouched(now: State, after: State, station: Name) -> Bool {
  claim result == is_same_at(now, after, station)

  now.line_ids_at(station).all(id => now.schedules.get(id.change) == after.schedules.get(id.change))
}

// What the stations so far have said about one car.
data Tally { now: Standing = :no_lines, after: Standing = :no_lines, has_other_parts: Bool = false }

type Standing = no_lines | ready | stopped(first_problem: Text)

fn Tally.plus(self, current: Outlook, later: Outlook) -> Tally {
  Tally {
    now: @now.plus(current),
    after: @after.plus(later),
    has_other_parts: @has_other_parts or parts_of(current) != parts_of(later),
  }
}

fn Standing.plus(self, outlook: Outlook) -> Standing {
  match (self, outlook) {
    (:stopped(_), _) | (_, :unknown) => self
    (_, :parts(_)) => :ready
    (_, :stop(problem)) => :stopped(problem)
  }
}

fn parts_of(outlook: Outlook) -> [Part] {
  if outlook is :parts(parts) { parts } else { [] }
}

fn Tally.verdict(self) -> Verdict {
  problem: Text? = match @after {
    :ready => none
    :no_lines => "no-lines"
    :stopped(first) => first
  }

  match (@now is :ready, problem) {
    (true, none) => if @has_other_parts { :other_parts } else { :same_parts }
    (false, none) => :listed(:mended)
    (true, some(first)) => :listed(:breaks(first))
    (false, some(first)) => :listed(:stops(first))
  }
}

// ## What the claims mean

// The batch has just the cars that are waiting in the range ahead of `next`, in order, and each has
// the right verdict. `next` is waiting too, and only follows a full batch.
spec fn is_batch(now: State, after: State, range: Span, size: Size, found: Batch) -> Bool {
  found.cars.strictly_sorted((a, b) => a.car < b.car)
    and (every car: CarNumber {
      is_ahead = if found.next is some(next) { car < next } else { true }
      found.cars.any(each => each.car == car) == (is_waiting(after, range, car) and is_ahead)
    })
    and (every each in found.cars { is_verdict(now, after, each) })
    and if found.next is some(next) { is_waiting(after, range, next) and found.cars.size == size }
}

// A car's order is moved out of this table when it starts.
spec fn is_waiting(state: State, range: Span, car: CarNumber) -> Bool {
  range.first <= car <= range.last and state.orders.row(car) is not none
}

spec fn is_verdict(now: State, after: State, judged: Judged) -> Bool {
  (can, could) = (can_start(now, judged.car), can_start(after, judged.car))
  is_changed = any station: Name { differs_at(now, after, judged.car, station) }
  match judged.verdict {
    :listed(:stops(_)) => not can and not could
    :listed(:breaks(_)) => can and not could
    :listed(:mended) => not can and could
    :same_parts => can and could and not is_changed
    :other_parts => can and could and is_changed
  }
}

// These are the terms on which `cars.ask` gives some station its parts.
spec fn can_start(state: State, car: CarNumber) -> Bool {
  book = book_of(state, car) else return false
  book.can_be_built() and any station: Name { book.knows(station) }
}

spec fn differs_at(now: State, after: State, car: CarNumber, station: Name) -> Bool {
  any part: Part {
    gets(now, car, station, part) != gets(after, car, station, part)
  }
}

spec fn gets(state: State, car: CarNumber, station: Name, part: Part) -> Bool {
  book_of(state, car) is some(book) and outlooks.fits(book, station, part)
}

spec fn book_of(state: State, car: CarNumber) -> Book? {
  rule_book.of(state, car, (try state.orders.row(car)).options)
}
