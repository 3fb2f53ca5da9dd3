// The office previews and checks cars, and tries requests before it sends them.
import server/scenarios { power_loss, start }
import ../main { converse, new_loom, office, old_loom, set_up, station, with_server }
import ../plant
import ./story {
  draft_release, flawed_draft, forgotten_line, more_orders, readme_example, set_up_mended_draft,
  set_up_waiting_cars,
}

with scenarios

test "the office can preview a car's parts" {
  with_server(() => {
    set_up(plant.example)
    expect office("preview 5 wiring") == "error unknown-car"
    set_up("order 5 1 HEATED LHD")
    expect office("preview 5 wiring")
      == "preview 5 wiring 1\nseat-loom LOOM-A 1 - base/8 when HEATED"
    expect station("preview 5 wiring") == "error denied"
    expect office("order 5 2 LHD") == "ok"  // The car hasn't started.
  })
}

test "a preview can try requests, each of which sees those before it, and none is kept" {
  with_server(() => {
    set_up(plant.example)
    tried = "if order 5 1 LHD if order 5 2 HEATED LHD if release EC-7 1 lines 4 from 5"
    expect office("preview 5 wiring {tried}") == new_loom.replace("fit ", "preview ")
    expect office("preview 5 wiring {tried} if withdraw EC-7 1") == "error if 4 stale 1"
    expect office("preview 5 wiring if withdraw EC-7 1") == "error unknown-car"

    if each(false, true) {
      power_loss()
      start([])
    }

    expect station("ask 5 wiring") == "error unknown-car"
    set_up("order 5 1 HEATED LHD")
    expect station("ask 5 wiring") == old_loom
    expect office("preview 5 wiring if withdraw base 2") == "error if 1 started 5"
    set_up("release EC-7 1 lines 4 from 6")
  })
}

test "with nothing tried, a check lists only the cars that are stopped" {
  with_server(() => {
    converse(readme_example)
    converse(more_orders)
    converse("""
      > check from 1
      checked 4 changed 0 listed 1 end
      102 stops no-match seats driver
      > check from 103 through 105
      checked 2 changed 0 listed 0 end
      > check from 107
      checked 0 changed 0 listed 0 end
      """)
  })
}

// Whatever has been tried since `set_up_mended_draft`, the real release does what was foretold.
fn expect_nothing_kept() {
  power_loss()
  start([])
  converse(draft_release)
  expect office("check from 1") == "checked 3 changed 0 listed 0 end"
}

test "the office tries a change and mends it, and its release then does what was foretold" {
  with_server(() => {
    for stage in [readme_example, more_orders, flawed_draft] { converse(stage) }
    converse("""
      > check from 1 if release EC-8 1 lines 2 from 102
      checked 4 changed 2 listed 2 end
      102 mended
      104 breaks no-match seats driver
      > preview 103 seats if release EC-8 1 lines 2 from 102
      preview 103 seats 1
      driver SEAT-C 1 50Nm EC-8/2 when HEATED and LHD and not TOW
      > preview 104 wiring if release EC-8 1 lines 2 from 102
      stop 104 wiring 1
      no-match seats driver
      > preview 103 seats
      preview 103 seats 1
      driver SEAT-B 1 50Nm EC-7/2 when HEATED and LHD and not SPORT
      """)

    // Car 104 then keeps its seat under a new rule, which isn't a change.
    converse(forgotten_line)
    converse("""
      > check from 1 if release EC-8 1 lines 3 from 102
      checked 4 changed 2 listed 1 end
      102 mended
      """)
    expect_nothing_kept()
  })
}

test "a look ahead names the first tried request that would be refused, unless it's malformed" {
  with_server(() => {
    set_up_mended_draft()
    expect station("check from 1") == "error denied"
    converse("""
      > check from 103 if release EC-8 1 lines 3 from 101
      error if 1 started 101
      > preview 100 seats if withdraw EC-7 2
      error if 1 started 101
      > check from 1 if order 103 2 LHD if order 103 2 HEATED
      error if 2 stale 2
      > check from 1 if withdraw EC-8 1 if release EC-8 2 lines 3 from 102
      error if 2 missing-line 1
      > check from 1 if withdraw EC-7 2 if order 103 2 heated
      error bad option
      > check from 1 if line EC-8 4 seats driver required
      error bad command
      > check from 5 through 4
      error bad cars
      """)
    expect_nothing_kept()
  })
}

test "ending a change early can leave a later one with nothing to retire, or a car with no lines" {
  with_server(() => {
    set_up_mended_draft()
    converse("""
      > check from 103 if release EC-8 1 lines 3 from 102 if release EC-7 2 lines 4 from 101 through 103
      checked 3 changed 1 listed 2 end
      104 breaks nothing-to-retire seats driver EC-8/1
      106 breaks nothing-to-retire seats driver EC-8/1
      > check from 104 if release base 2 lines 4 from 1 through 104 if release EC-7 2 lines 4 from 101 through 104
      checked 2 changed 0 listed 1 end
      106 breaks no-lines
      """)
    expect_nothing_kept()
  })
}

test "a check covers a car that only has a tried order" {
  with_server(() => {
    set_up_mended_draft()
    converse("""
      > check from 102 through 105 if order 102 2 HEATED LHD if order 105 1 LHD
      checked 4 changed 0 listed 2 end
      102 mended
      105 stops no-match seats driver
      > preview 105 seats
      error unknown-car
      """)
    expect_nothing_kept()
  })
}

test "a check's reply ends at its 100th listed car" {
  with_server(() => {
    set_up_waiting_cars()
    pages = [
      ("from 1", "checked 103 changed 0 listed 100 next 1101", 1001, 100),
      ("from 1101", "checked 100 changed 0 listed 100 next 1201", 1101, 100),
      ("from 1201", "checked 50 changed 0 listed 50 end", 1201, 50),
      ("from 1101 through 1200", "checked 100 changed 0 listed 100 end", 1101, 100),
    ]
    for (range, heading, first, count) in pages {
      listed = List.filled_by(count, i => "\n{first + i} stops no-match seats driver").join("")
      expect office("check {range}") == "{heading}{listed}"
    }
  })
}
