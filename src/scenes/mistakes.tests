// The office's mistakes: which are refused, which aren't, and how they're mended.
import server/scenarios
import ../main { converse, office, set_up, station, with_server }
import ../plant
import ./story { readme_example, set_up_waiting_cars }

with scenarios

test "an order can be repeated, and only a newer version replaces it" {
  with_server(() => {
    expect office("order 1 2 LHD HEATED") == "ok"
    expect office("order 1 2 HEATED LHD LHD") == "ok"
    expect office("order 1 2 LHD") == "error stale 2"
    expect office("order 1 1 LHD") == "error stale 2"
    expect office("order 1 3") == "ok"
    expect office("order 1 2 LHD HEATED") == "error stale 3"
  })
}

test "each refusal is spelled as a client expects" {
  with_server(() => {
    set_up("{plant.example}\norder 5 1 HEATED LHD")
    expect office("line base 9 seats rear required") == "error not-draft"
    expect office("release EC-7 1 lines 5 from 1") == "error missing-line 5"
    expect office("release EC-7 1 lines 3 from 1") == "error extra-lines"
    expect office("line EC-7 5 seats rear fit CLIP 1 {"t".repeat(65)}") == "error bad tool"
    expect station("ask 5 wirng") == "error unknown-station"
    expect station("ask 6 wiring") == "error unknown-car"
  })
}

// ## Slips that nothing catches

test "a mistyped option code is just false, so the car gets another part with no stop" {
  with_server(() => {
    set_up_waiting_cars()
    converse("""
      > order 2001 1 HEATED LHD TWO
      > check from 2001
      checked 1 changed 0 listed 0 end
      > ask 2001 seats
      fit 2001 seats 1
      driver SEAT-C 1 50Nm EC-8/2 when HEATED and LHD and not TOW
      """)
  })
}

test "a forgotten version takes the first code's place, and only a higher one corrects it" {
  with_server(() => {
    converse("""
      > order 2002 873 HEATED LHD
      > order 2002 1 873 HEATED LHD
      error stale 873
      > order 2002 874 873 HEATED LHD
      """)
  })
}

// ## Mending

test "a stopped car that a later one has passed gets a change of its own, and the others stay stopped" {
  with_server(() => {
    set_up_waiting_cars()
    expect office("order 2001 1 HEATED LHD") == "ok"
    expect station("ask 2001 seats").starts_with("fit ")
    converse("""
      > ask 1001 wiring
      stop 1001 wiring 1
      no-match seats driver
      > line EC-23 1 seats driver fit SEAT-P 1 45Nm when not HEATED
      > release EC-23 1 lines 1 from 1001
      error started 2001
      > release EC-23 1 lines 1 from 1001 through 1001
      > ask 1001 wiring
      fit 1001 wiring 0
      > ask 1001 seats
      fit 1001 seats 1
      driver SEAT-P 1 45Nm EC-23/1 when not HEATED
      > ask 1003 seats
      stop 1003 seats 1
      no-match seats driver
      """)
  })
}

test "two rules for the same part are a stop, and a withdrawal mends the car" {
  with_server(() => {
    set_up_waiting_cars()
    converse("""
      > order 2002 874 873 HEATED LHD
      > line EC-24 1 seats driver fit SEAT-C 1 50Nm when 873
      > line EC-24 2 wiring clip fit CLIP 2 -
      > release EC-24 1 lines 2 from 2002
      > ask 2002 wiring
      stop 2002 wiring 2
      not-required wiring clip EC-24/2
      several-matches seats driver EC-24/1 EC-8/2
      > check from 2002 if withdraw EC-24 2
      checked 1 changed 0 listed 1 end
      2002 mended
      > withdraw EC-24 2
      > ask 2002 wiring
      fit 2002 wiring 1
      loom LOOM-B 1 - EC-7/4 when HEATED
      """)
  })
}

// ## Spelling

test "a station's name in other capitals is refused, and any other slip makes a new station" {
  with_server(() => {
    converse(readme_example)
    converse("""
      > line EC-20 1 Wiring plug required
      error station-spelled wiring
      > line EC-20 1 wiring plug required
      > line EC-20 2 Wiring loom retire EC-7/4
      error bad target
      > line EC-20 2 wirng plug required
      > ask 101 Wiring
      error unknown-station
      > preview 102 Wiring
      error unknown-station
      """)
  })
}

test "a new station's first spelling holds until its change is withdrawn, and may then come back" {
  with_server(() => {
    converse("""
      > line EC-21 1 Paint coat required
      > line EC-22 1 paint coat required
      error station-spelled Paint
      > release EC-21 1 lines 1 from 9001
      > line EC-22 1 PAINT coat required
      error station-spelled Paint
      > withdraw EC-21 2
      > line EC-22 1 paint coat required
      > line EC-21 1 Paint coat required
      > line EC-22 2 Paint primer required
      error station-spelled paint
      """)

    // Both spellings are then in use.
    converse("""
      > release EC-21 3 lines 1 from 9001
      > line EC-22 2 Paint primer required
      > line EC-22 3 paint sealer required
      > line EC-22 4 PAINT wax required
      error station-spelled Paint
      """)
  })
}
