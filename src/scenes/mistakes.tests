// The office's mistakes: which are refused, which aren't, and how they're mended.
import server/scenarios
import ../main { converse, office, set_up, station, with_server }
import ../plant
import ./story { readme_example }

with scenarios

test "an order can be repeated, and only a newer version replaces it" {
  with_server(() => {
    expect office("order 1 2 LHD HEATED") == "ok"
    expect office("order 1 2 HEATED LHD LHD") == "ok"
    expect office("order 1 2 LHD") == "error stale 2"
    expect office("order 1 1 LHD") == "error stale 2"
    expect office("order 1 3") == "ok"
    expect office("order 1 2 LHD HEATED") == "error stale 3"
  })
}

test "each refusal is spelled as a client expects" {
  with_server(() => {
    set_up("{plant.example}\norder 5 1 HEATED LHD")
    expect office("line base 9 seats rear required") == "error not-draft"
    expect office("release EC-7 1 lines 5 from 1") == "error missing-line 5"
    expect office("release EC-7 1 lines 3 from 1") == "error extra-lines"
    expect office("line EC-7 5 seats rear fit CLIP 1 {"t".repeat(65)}") == "error bad tool"
    expect station("ask 5 wirng") == "error unknown-station"
    expect station("ask 6 wiring") == "error unknown-car"
  })
}

// ## Spelling

test "a station's name in other capitals is refused, and any other slip makes a new station" {
  with_server(() => {
    converse(readme_example)
    converse("""
      > line EC-20 1 Wiring plug required
      error station-spelled wiring
      > line EC-20 1 wiring plug required
      > line EC-20 2 Wiring loom retire EC-7/4
      error bad target
      > line EC-20 2 wirng plug required
      > ask 101 Wiring
      error unknown-station
      > preview 102 Wiring
      error unknown-station
      """)
  })
}

test "a new station's first spelling holds until its change is withdrawn" {
  with_server(() => {
    converse("""
      > line EC-21 1 Paint coat required
      > line EC-22 1 paint coat required
      error station-spelled Paint
      > release EC-21 1 lines 1 from 9001
      > line EC-22 1 PAINT coat required
      error station-spelled Paint
      > withdraw EC-21 2
      > line EC-22 1 paint coat required
      > line EC-21 1 Paint coat required
      > line EC-22 2 Paint primer required
      error station-spelled paint
      """)
  })
}
