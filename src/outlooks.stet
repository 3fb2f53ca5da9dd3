// What one station would tell each of several cars. Most of the work of an answer is reading the
// station's lines, so cars that have the same ones in force share that.
import ./answers { Answer, Fitting }
import ./names { CarNumber, Name, OptionCode, Quantity, ToolSetting }
import ./replies
import ./rule_book { Book }
import ./spans { Span }
import ./state { State }

// The options are none if it has no order.
pub data Car { number: CarNumber, options: Set<OptionCode>? }

// What goes on the car, whichever rule says so.
pub data Part { position: Name, number: Name, quantity: Quantity, tool: ToolSetting }

// An Answer may hold a copy of every rule at the station, which is too much to keep for many cars.
pub type Outlook =
  | unknown  // The car has no order, or no line that's in force for it names the station.
  | parts(List<Part>)
  | stop(first_problem: Text)

pub fn car(state: State, number: CarNumber) -> Car {
  Car { number, options: state.orders.get(number).map(order => Set.of(order.options)) }
}

pub fn at_station(state: State, station: Name, cars: [Car]) -> List<Outlook> {
  var read_for = (cars.first() else return []).number
  var entries = answers.entries_by_position(state, read_for, station)
  ranges = ranges_at(state, station)

  var outlooks = List<Outlook>()
  for each in cars {
    if ranges.any(range => spans.covers(range, each.number) != spans.covers(range, read_for)) {
      entries.clear()  // so that two copies are never held at once
      read_for = each.number
      entries = answers.entries_by_position(state, read_for, station)
    }

    outlooks.push(
      if each.options is some(options) and not entries.is_empty() {
        spec book = Book { state, car: each.number, options }
        outline(answers.from_entries(proof_only(book), station, entries, options))
      } else {
        :unknown
      }
    )
  }

  outlooks
}

// Which cars each of the station's lines is in force for.
fn ranges_at(state: State, station: Name) -> List<Span?> {
  var ranges = state.line_ids_at(station).map(id => state.schedules.get(id.change)?.cars)
  ranges.dedup()
  ranges
}

fn outline(answer: Answer) -> Outlook {
  match answer {
    :parts(fittings) => :parts(fittings.map(part))
    :stop(problems) => :stop(replies.problem_line(problems[0]))
  }
}

fn part(fitting: Fitting) -> Part {
  rule = fitting.pick.rule
  Part { position: fitting.position, number: rule.part, quantity: rule.quantity, tool: rule.tool }
}
