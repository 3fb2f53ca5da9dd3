// What one station would tell each of several cars. Most of the work of an answer is reading the
// station's lines, so cars that have the same ones in force share that.
import ./answers { Fitting }
import ./choice { Entry }
import ./lines { LineId, Place }
import ./names { CarNumber, Name, OptionCode, Quantity, ToolSetting }
import ./replies
import ./rule_book { Book }
import ./spans { Span }
import ./state { State }

// The options are none if it has no order.
pub data Car { number: CarNumber, options: Set<OptionCode>? }

// What goes on the car, whichever rule says so.
pub data Part { position: Name, number: Name, quantity: Quantity, tool: ToolSetting }

// An Answer may hold a copy of every rule at the station, which is too much to keep for many cars.
pub type Outlook =
  | unknown  // The car has no order, or no line that's in force for it names the station.
  | parts(List<Part>)
  | stop(first_problem: Text)

pub fn car(state: State, number: CarNumber) -> Car {
  claim is_car(state, number, result)

  order = state.orders.get(number) else return Car { number, options: none }
  Car { number, options: Set.of(order.options) }
}

pub fn at_station(state: State, station: Name, cars: [Car]) -> List<Outlook> {
  claim result.size == cars.size
  claim every i in 0..cars.size { is_outlook(state, cars[i], station, result[i]) }

  var read_for = (cars.first() else return []).number
  var entries = answers.entries_by_position(state, read_for, station)
  ranges = ranges_at(state, station)

  var outlooks = List<Outlook>()
  for done, each in cars {
    invariant answers.are_entries(state, read_for, station, entries)
    invariant outlooks.size == done
    invariant every i in 0..done { is_outlook(state, cars[i], station, outlooks[i]) }

    if ranges.any(range => spans.covers(range, each.number) != spans.covers(range, read_for)) {
      entries.clear()  // so that two copies are never held at once
      read_for = each.number
      entries = answers.entries_by_position(state, read_for, station)
    }

    prove every id: LineId {
      if state.lines.row(id)?.place.station == station {
        state.is_in_force(id.change, each.number) == state.is_in_force(id.change, read_for)
      }
    }

    outlooks.push(outlook(proof_only(state), each, station, entries))
  }

  outlooks
}

fn outlook(
  state: ProofOnly<State>,
  each: Car,
  station: Name,
  entries: Map<Name, List<Entry>>,
) -> Outlook {
  proved require answers.are_entries(state, each.number, station, entries)
  claim is_outlook(state, each, station, result)

  options = each.options else return :unknown
  spec book = Book { state, car: each.number, options }
  if entries.is_empty() { return :unknown }

  match answers.from_entries(proof_only(book), station, entries, options) {
    :parts(fittings) => :parts(parts_in(proof_only(book), station, fittings))
    :stop(problems) => :stop(replies.problem_line(problems[0]))
  }
}

// Which cars each of the station's lines is in force for.
fn ranges_at(state: State, station: Name) -> List<Span?> {
  claim every id: LineId {
    if state.lines.row(id)?.place.station == station {
      result.has(state.schedules.row(id.change)?.cars)
    }
  }

  var ranges = state.line_ids_at(station).map(id => state.schedules.get(id.change)?.cars)
  ranges.dedup()
  ranges
}

fn parts_in(book: ProofOnly<Book>, station: Name, fittings: [Fitting]) -> List<Part> {
  proved require book.is_sound_at(station), answers.are_parts(book, station, fittings)
  claim result.strictly_sorted((a, b) => a.position < b.position)
  claim every each: Part { result.has(each) == fits(book, station, each) }

  fittings.map(part)
}

fn part(fitting: Fitting) -> Part {
  rule = fitting.pick.rule
  Part { position: fitting.position, number: rule.part, quantity: rule.quantity, tool: rule.tool }
}

// ## What the claims mean

pub spec fn is_car(state: State, number: CarNumber, each: Car) -> Bool {
  each.number == number and match state.orders.row(number) {
    none => each.options is none
    some(order) => each.options is some(options) and identical(options, Set.of(order.options))
  }
}

// A rule for this part matches the car.
pub spec fn fits(book: Book, station: Name, each: Part) -> Bool {
  place = Place { station, position: each.position }
  any id: LineId {
    book.offers(place, id)
      and book.action_at(place, id) is some(:fit(rule))
      and rule.part == each.number
      and rule.quantity == each.quantity
      and rule.tool == each.tool
  }
}

pub spec fn is_outlook(state: State, each: Car, station: Name, found: Outlook) -> Bool {
  options = each.options else return found is :unknown
  describes(Book { state, car: each.number, options }, station, found)
}

pub spec fn describes(book: Book, station: Name, found: Outlook) -> Bool {
  match found {
    :unknown => not book.knows(station)
    :stop(_) => book.knows(station) and not book.is_ready(station)
    :parts(parts) => book.knows(station)
      and book.is_ready(station)
      and parts.strictly_sorted((a, b) => a.position < b.position)
      and every each: Part { parts.has(each) == fits(book, station, each) }
  }
}
