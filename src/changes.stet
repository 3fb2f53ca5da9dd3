// Engineering changes, which arrive one line at a time.
import ./lines { Line, LineId }
import ./refusal { Refusal }
import ./state { State }

// Adds a line to a draft. A line is never replaced, so a late datagram can't bring back an old one.
pub fn add_line(edit state: State, id: LineId, line: Line) {
  if state.lines.get(id) is some(current) {
    if line == current { return }
    fail Refusal.line_differs
  }

  if line.action is :retire(target) and not can_retire(state, id, line, target) {
    fail Refusal.bad("target")
  }

  if state.lines.size() >= state.lines.max_rows { fail Refusal.full }
  state.lines.insert(id, line)
}

// The target has to be at the position that the line names, which catches most mistyped numbers.
fn can_retire(state: State, id: LineId, line: Line, target: LineId) -> Bool {
  retired = state.lines.get(target) else return false
  target.change != id.change and retired.place == line.place and retired.action is not :retire(_)
}
