// Runs the office's requests on a plain State, with no server.
import ./cars
import ./changes
import ./protocol
import ./state { State }

pub fn apply(edit state: State, command: Str) {
  match protocol.parse(command) {
    :order(car, order) => cars.place_order(edit state, car, order)
    :line(id, line) => changes.add_line(edit state, id, line)
    :release(change, version, line_count, span) => {
      changes.release(edit state, change, version, line_count, span)
    }
    :withdraw(change, version) => changes.withdraw(edit state, change, version)
  }
}

pub fn state_after(commands: Str) -> State {
  var state = State {}
  for command in commands.lines() { apply(edit state, command) }
  state
}
