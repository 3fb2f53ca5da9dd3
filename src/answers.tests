import ./plant { answer, apply, example_with }

test "a station gets each part with its quantity, its tool setting and its rule" {
  var state = example_with("order 1 1 HEATED LHD")
  expect answer(edit state, "preview 1 seats") == """
    preview 1 seats 2
    bolts M10 4 - base/6 always
    driver SEAT-HEATED 1 45Nm base/3 when HEATED and LHD and not SPORT
    """
}

test "the largest quantity and the longest names reach the station as they were written" {
  (change, position, part) = ("c".repeat(32), "p".repeat(32), "Pp.-_9".repeat(5) + "ab")
  tool = "torque=45Nm,angle=90/!~".pad_end(64, '#')
  var state = plant.state_after("""
    order 1 1
    line {change} 1 trim {position} required
    line {change} 2 trim {position} fit {part} 999999 {tool}
    release {change} 1 lines 2 from 1
    """)
  expect answer(edit state, "ask 1 trim")
    == "fit 1 trim 1\n{position} {part} 999999 {tool} {change}/2 always"
}

test "a station with nothing to fit is told so, and an unknown one is refused" {
  var state = example_with("order 1 1 LHD\nline draft 1 roof rail required")
  expect answer(edit state, "preview 1 wiring") == "preview 1 wiring 0"
  expect answer(edit state, "preview 1 wirng") fails :unknown_station
  expect answer(edit state, "preview 1 roof") fails :unknown_station
}

test "a linked change reaches both stations from the same car" {
  var state =
    example_with("order 9 1 HEATED LHD\norder 10 1 HEATED LHD\nrelease EC-7 1 lines 4 from 10")
  expect answer(edit state, "preview 9 seats").contains(" SEAT-HEATED ")
  expect answer(edit state, "preview 9 wiring").contains(" LOOM-A ")
  expect answer(edit state, "preview 10 seats").contains(" SEAT-HEATED-B ")
  expect answer(edit state, "preview 10 wiring").contains(" LOOM-B ")
}

test "a position with no match stops the car at every station" {
  var state = example_with("order 1 1 HEATED RHD")
  station = each("seats", "wiring")
  expect answer(edit state, "preview 1 {station}") == "stop 1 {station} 1\nno-match seats driver"
}

test "two changes that replace the same rule stop the car, and neither wins" {
  var state = example_with("""
    order 1 1 HEATED LHD
    release EC-7 1 lines 4 from 1
    line EC-8 1 wiring seat-loom retire base/8
    line EC-8 2 wiring seat-loom fit LOOM-C 1 - when HEATED
    release EC-8 1 lines 2 from 1
    """)
  expect answer(edit state, "preview 1 seats")
    == "stop 1 seats 1\nseveral-matches wiring seat-loom EC-7/4 EC-8/2"
}

test "a rule for a mistyped station stops the car, and the asking station's problems come first" {
  var state = example_with("""
    order 1 1 HEATED
    line EC-8 1 seat clip fit CLIP 2 -
    release EC-8 1 lines 1 from 1
    """)
  expect answer(edit state, "preview 1 seats")
    == "stop 1 seats 2\nno-match seats driver\nnot-required seat clip EC-8/1"
}

test "a station can have 64 parts, and no more" {
  var state = plant.state_after("order 1 1\norder 2 1 EXTRA")
  for i in 1..=65 {
    condition = if i == 65 { "when EXTRA" } else { "" }
    apply(edit state, "line base {2 * i - 1} trim p{i} required {condition}")
    apply(edit state, "line base {2 * i} trim p{i} fit CLIP 1 - {condition}")
  }

  apply(edit state, "release base 1 lines 130 from 1")
  expect answer(edit state, "preview 1 trim").lines().size == 65
  expect answer(edit state, "preview 2 trim") == "stop 2 trim 1\ntoo-many-parts trim"
}

test "a change that builds on another stops the cars that don't have that one" {
  var state = example_with("""
    order 9 1 HEATED LHD
    order 10 1 HEATED LHD
    line EC-8 1 wiring seat-loom retire base/7
    line EC-8 2 wiring seat-loom retire base/8
    line EC-8 3 wiring seat-loom required when HEATED
    line EC-8 4 wiring seat-loom fit LOOM-C 1 - when HEATED
    release EC-8 1 lines 4 from 10
    line wireless 1 wiring seat-loom retire EC-8/3
    line wireless 2 wiring seat-loom retire EC-8/4
    line wireless 3 seats receiver required when HEATED
    line wireless 4 seats receiver fit RADIO 1 - when HEATED
    release wireless 1 lines 4 from 9
    """)

  // Car 9 would otherwise get the receiver, and still have the loom that it replaces.
  expect answer(edit state, "preview 9 seats")
    == "stop 9 seats 1\nnothing-to-retire wiring seat-loom wireless/1"
  expect answer(edit state, "preview 10 wiring") == "preview 10 wiring 0"
}

test "a stop lists the asking station's problem, and then the first of the others up to 50" {
  var state = plant.state_after("order 1 1")
  last = each(58..=62)
  for i in 11..=last { apply(edit state, "line base {i - 10} s{i} clip required") }
  apply(edit state, "release base 1 lines {last - 10} from 1")

  for asking in [11, 12, last] {
    others = List.filled_by(last - 10, i => 11 + i).filter(i => i != asking)
    listed = ([asking] + others).first_items(50).map(i => "\nno-match s{i} clip")
    expect answer(edit state, "ask 1 s{asking}")
      == "stop 1 s{asking} {listed.size}{listed.join("")}"
  }
}
