// Compares waiting cars as they are now with how they'd be after some tried requests.
import ./names { CarNumber, Name }
import ./outlooks { Outlook, Part }
import ./spans { Span }
import ./state { State }
import ./updates { Update }

// What a car is listed for. The problem is its first one after the requests.
pub type Finding =
  | stops(problem: Text)   // It can't start now, and couldn't after.
  | breaks(problem: Text)  // It can start now, and couldn't after.
  | mended                 // It can't start now, and could after.

// A car that can start both now and after isn't listed.
pub type Verdict = same_parts | other_parts | listed(Finding)

pub data Judged { car: CarNumber, verdict: Verdict }

// Some waiting cars in order, and the one that follows them in the range.
pub data Batch { cars: List<Judged>, next: CarNumber? }

// Judges the first `size` cars that are waiting in the range, or all of them if there are fewer.
pub fn batch(now: State, tried: [Update], range: Span, size: Size) -> Batch {
  after = updates.try_out(now, tried)
  waiting = after.orders.all().from(range.first).through(range.last).limit(size + 1).keys()
  Batch { cars: judge(now, after, waiting.first_items(size)), next: waiting.get(size) }
}

// It goes a station at a time, so that it holds no more of the rule book than a preview does.
fn judge(now: State, after: State, cars: [CarNumber]) -> List<Judged> {
  cars_now = cars.map(car => outlooks.car(now, car))
  cars_after = cars.map(car => outlooks.car(after, car))
  has_same_orders = cars.all(car => now.orders.get(car) == after.orders.get(car))
  var tallies = List.filled(cars.size, Tally {})

  // A tried request adds no line, and so no station.
  for station in now.stations() {
    current = outlooks.at_station(now, station, cars_now)
    later = if has_same_orders and is_untouched(now, after, station) {
      copy current
    } else {
      outlooks.at_station(after, station, cars_after)
    }

    tallies = List.filled_by(cars.size, i => tallies[i].plus(current[i], later[i]))
  }

  List.filled_by(cars.size, i => Judged { car: cars[i], verdict: tallies[i].verdict() })
}

// Most changes are about a few stations, and the rest needn't be worked out twice.
fn is_untouched(now: State, after: State, station: Name) -> Bool {
  now.line_ids_at(station).all(id => now.schedules.get(id.change) == after.schedules.get(id.change))
}

// What the stations so far have said about one car.
data Tally { now: Standing = :no_lines, after: Standing = :no_lines, has_other_parts: Bool = false }

type Standing = no_lines | ready | stopped(first_problem: Text)

fn Tally.plus(self, current: Outlook, later: Outlook) -> Tally {
  Tally {
    now: @now.plus(current),
    after: @after.plus(later),
    has_other_parts: @has_other_parts or parts_of(current) != parts_of(later),
  }
}

fn Standing.plus(self, outlook: Outlook) -> Standing {
  match (self, outlook) {
    (:stopped(_), _) | (_, :unknown) => self
    (_, :parts(_)) => :ready
    (_, :stop(problem)) => :stopped(problem)
  }
}

fn parts_of(outlook: Outlook) -> [Part] {
  if outlook is :parts(parts) { parts } else { [] }
}

fn Tally.verdict(self) -> Verdict {
  problem: Text? = match @after {
    :ready => none
    :no_lines => "no-lines"
    :stopped(first) => first
  }

  match (@now is :ready, problem) {
    (true, none) => if @has_other_parts { :other_parts } else { :same_parts }
    (false, none) => :listed(:mended)
    (true, some(first)) => :listed(:breaks(first))
    (false, some(first)) => :listed(:stops(first))
  }
}
