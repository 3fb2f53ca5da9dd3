import server/store
import ./plant { apply, state_after }

test "a line can only retire a requirement or a rule that another change has at its position" {
  var state = state_after("""
    line base 1 seats driver required
    line base 2 seats driver fit SEAT 1 -
    line EC-1 1 seats driver retire base/1
    line EC-1 2 seats driver retire base/2
    """)

  command = each(
    "line EC-2 1 seats driver retire base/3",
    "line EC-2 1 seats rear retire base/2",
    "line EC-2 1 doors driver retire base/2",
    "line EC-2 1 seats driver retire EC-1/1",
    "line base 3 seats driver retire base/2",
  )
  expect apply(edit state, command) fails :bad("target")
}

test "a full table refuses a new line, and still confirms a repeat" {
  var state = State { lines: store.Table(max_rows: 1) }
  apply(edit state, "line base 1 seats driver required")
  expect apply(edit state, "line base 2 seats rear required") fails :full
  expect apply(edit state, "line base 2 Seats rear required") fails :full
  expect Refusal.full.wording() == "full"
  apply(edit state, "line base 1 seats driver required")
}

fn draft() -> State {
  state_after("""
    line EC-1 1 seats driver required
    line EC-1 2 harness main required
    line EC-10 1 doors left required
    """)
}

fn cars_with_change(state: State) -> List<Int> {
  List.filled_by(6, i => i + 1).filter(car => state.is_in_force("EC-1", car))
}

test "a change is only released when it has exactly the lines that the sender counted" {
  var state = draft()
  expect apply(edit state, "release EC-1 1 lines 3 from 1") fails :missing_line(3)
  expect apply(edit state, "release EC-1 1 lines 1 from 1") fails :extra_lines

  apply(edit state, "line EC-1 4 seats rear required")
  expect apply(edit state, "release EC-1 1 lines 3 from 1") fails :missing_line(3)
  expect cars_with_change(state).is_empty()
}

test "a change can be moved, withdrawn and released again, but not by a late datagram" {
  var state = draft()
  apply(edit state, "release EC-1 1 lines 2 from 4")
  expect cars_with_change(state) == [4, 5, 6]

  apply(edit state, "release EC-1 2 lines 2 from 2 through 3")
  apply(edit state, "release EC-1 2 lines 2 from 2 through 3")
  expect apply(edit state, "release EC-1 1 lines 2 from 4") fails :stale(2)
  expect apply(edit state, "withdraw EC-1 2") fails :stale(2)
  expect cars_with_change(state) == [2, 3]

  apply(edit state, "withdraw EC-1 3")
  expect cars_with_change(state).is_empty()

  apply(edit state, "release EC-1 4 lines 2 from 6")
  expect cars_with_change(state) == [6]
}

test "a released change takes no more lines, and still confirms a repeat" {
  var state = draft()
  apply(edit state, "release EC-1 1 lines 2 from 4")
  expect apply(edit state, "line EC-1 3 seats rear required") fails :not_draft
  apply(edit state, "line EC-1 2 harness main required")
}

test "a draft that's withdrawn frees its room, and can't come back" {
  var state = draft()
  apply(edit state, "withdraw EC-1 1")
  apply(edit state, "withdraw EC-1 1")
  expect state.lines.all().keys() == [LineId { change: "EC-10", number: 1 }]
  expect apply(edit state, "line EC-1 1 seats driver required") fails :not_draft
  expect apply(edit state, "release EC-1 2 lines 2 from 1") fails :missing_line(1)
  expect apply(edit state, "withdraw EC-2 1") fails :unknown_change
}

test "a refusal leaves no trace, so it doesn't keep a late datagram out" {
  var state = State {}
  expect apply(edit state, "withdraw EC-1 2") fails :unknown_change
  expect apply(edit state, "release EC-1 1 lines 1 from 6") fails :missing_line(1)
  apply(edit state, "line EC-1 1 seats driver required")
  apply(edit state, "release EC-1 1 lines 1 from 6")
  expect cars_with_change(state) == [6]
}

test "stored lines with several spellings mean what they did, and a new one is told the first" {
  var state = state_after("order 1 1")
  for i, station in ["wiring", "wIRING", "Wiring"] {
    line = Line {
      place: lines.Place { station: Name(station), position: "plug" },
      action: :required(none),
    }

    state.lines.insert(LineId { change: "old", number: i + 1 }, line)
  }

  expect apply(edit state, "line old 4 WIRING plug required") fails :station_spelled("Wiring")
  apply(edit state, "line old 4 wiring plug fit A 1 -")
  apply(edit state, "line old 5 wIRING plug fit B 1 -")
  apply(edit state, "line old 6 Wiring plug fit C 1 -")
  apply(edit state, "release old 1 lines 6 from 1")
  expect plant.answer(edit state, "ask 1 wIRING") == "fit 1 wIRING 1\nplug B 1 - old/5 always"
}
