import ./plant
import ./protocol

// The verdict on car 5, after the example's lines and these commands.
fn verdict(commands: Str, tried: Str) -> Verdict {
  state = plant.example_with(commands)
  requests = tried.lines().map(line => {
    :update(update) = protocol.parse(line) else panic("it can be tried")
    update
  })

  batch(state, requests, Span { first: 5, last: 5 }, 1).cars[0].verdict
}

test "a car stops, breaks or is mended, and its problem is the one that it would have after" {
  (good, bad) = ("HEATED LHD", "HEATED RHD")
  expect verdict("order 5 1 {good}", "") == :same_parts
  expect verdict("order 5 1 {bad}", "") == :listed(:stops("no-match seats driver"))
  expect verdict("order 5 1 {good}", "order 5 2 {bad}") == :listed(:breaks("no-match seats driver"))
  expect verdict("order 5 1 {bad}", "order 5 2 {good}") == :listed(:mended)
  expect verdict("order 5 1 {bad}", "withdraw base 2") == :listed(:stops("no-lines"))
}

test "a car with no real order, or no line in force, can't start now" {
  expect verdict("", "order 5 1") == :listed(:mended)
  expect verdict("order 5 1\nwithdraw base 2", "release base 3 lines 8 from 5") == :listed(:mended)
}

test "another part, quantity or tool setting is a change, and another rule isn't" {
  (rule, expected) = each(
    ("M10 4 - when LHD", Verdict.same_parts),
    ("M12 4 -", Verdict.other_parts),
    ("M10 5 -", Verdict.other_parts),
    ("M10 4 9Nm", Verdict.other_parts),
  )
  draft = "order 5 1 LHD\nline EC-1 1 seats bolts retire base/6\nline EC-1 2 seats bolts fit {rule}"
  expect verdict(draft, "release EC-1 1 lines 2 from 5") == expected
}

test "a part that's gained, lost or moved is a change, and a new station with none isn't" {
  roof = "order 5 1\nline EC-1 1 roof rail required when RAILS\nline EC-1 2 roof rail fit R 1 - when RAILS"
  release = "release EC-1 1 lines 2 from 5"
  expect verdict(roof, release) == :same_parts
  expect verdict("{roof}\norder 5 2 RAILS", release) == :other_parts
  expect verdict("{roof}\norder 5 2 RAILS\n{release}", "withdraw EC-1 2") == :other_parts

  place = each("trim bolts", "seats bolts2")
  moved = """
    order 5 1
    line EC-1 1 seats bolts retire base/5
    line EC-1 2 seats bolts retire base/6
    line EC-1 3 {place} required
    line EC-1 4 {place} fit M10 4 -
    """
  expect verdict(moved, "release EC-1 1 lines 4 from 5") == :other_parts
}

test "the first problem is by the station's name, and too many parts come last at a station" {
  var draft = "order 5 1 HEATED RHD"
  for i in 1..=65 {
    draft.add(
      "\nline EC-1 {2 * i - 1} Trim p{i} required\nline EC-1 {2 * i} Trim p{i} fit CLIP 1 -"
    )
  }

  expect verdict(draft, "release EC-1 1 lines 130 from 5") == :listed(:stops("too-many-parts Trim"))
  expect verdict("{draft}\nline EC-1 131 Trim z required", "release EC-1 1 lines 131 from 5")
    == :listed(:stops("no-match Trim z"))
}

test "a batch has the first cars that are waiting in its range, and names the next" {
  var state = plant.state_after(plant.example)
  for car in [1, 2, 9, 10, 300, 301] { plant.apply(edit state, "order {car} 1") }
  plant.apply(edit state, "ask 9 seats")

  size = each(1..=4)
  found = batch(state, [], Span { first: 2, last: 300 }, size)
  waiting: List<CarNumber> = [2, 10, 300]
  expect found.cars.map(judged => judged.car) == waiting.first_items(size)
  expect found.next == waiting.get(size)
}
