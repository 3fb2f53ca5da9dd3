import server/store
import ./plant { apply, state_after }

test "a line can only retire a requirement or a rule that another change has at its position" {
  var state = state_after("""
    line base 1 seats driver required
    line base 2 seats driver fit SEAT 1 -
    line EC-1 1 seats driver retire base/1
    line EC-1 2 seats driver retire base/2
    """)

  command = each(
    "line EC-2 1 seats driver retire base/3",
    "line EC-2 1 seats rear retire base/2",
    "line EC-2 1 doors driver retire base/2",
    "line EC-2 1 seats driver retire EC-1/1",
    "line base 3 seats driver retire base/2",
  )
  expect apply(edit state, command) fails :bad("target")
}

test "a full table refuses a new line, and still confirms a repeat" {
  var state = State { lines: store.Table(max_rows: 1) }
  apply(edit state, "line base 1 seats driver required")
  expect apply(edit state, "line base 2 seats rear required") fails :full
  apply(edit state, "line base 1 seats driver required")
}
