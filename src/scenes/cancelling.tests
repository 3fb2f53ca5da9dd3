// The office cancels orders, and tries doing so.
import server/scenarios { power_loss, start }
import ../main { converse, office, station, with_server }
import ./story { readme_example, set_up_waiting_cars }

with scenarios

test "a cancelled car isn't built or checked, and its number can go to another customer" {
  with_server(() => {
    set_up_waiting_cars()
    converse("""
      > cancel 104 2
      > ask 104 seats
      error unknown-car
      > preview 104 wiring
      error unknown-car
      > check from 1 through 1000
      checked 2 changed 0 listed 0 end
      """)

    // A car that would stop is no longer listed, or named as the next.
    converse("""
      > cancel 1002 2
      > check from 1001 through 1003
      checked 2 changed 0 listed 2 end
      1001 stops no-match seats driver
      1003 stops no-match seats driver
      > cancel 1102 2
      """)
    expect office("check from 1001").lines()[0] == "checked 100 changed 0 listed 100 next 1103"

    expect station("cancel 103 2") == "error denied"
    converse("""
      > cancel 105 1
      error unknown-car
      > cancel 103
      error bad command
      > cancel 103 2 LHD
      error bad command
      > cancel 0 2
      error bad car
      > cancel 103 two
      error bad version
      """)

    // Trying it keeps nothing.
    converse("""
      > check from 1001 through 1003 if cancel 1001 2 if order 1002 3 HEATED LHD
      checked 2 changed 0 listed 2 end
      1002 mended
      1003 stops no-match seats driver
      > check from 103 through 103 if cancel 103 2 if order 103 3 HEATED LHD TOW
      checked 1 changed 1 listed 0 end
      > check from 1 if cancel 106 2 if cancel 105 1
      error if 2 unknown-car
      > preview 103 seats if cancel 103 2
      error unknown-car
      > preview 103 seats
      preview 103 seats 1
      driver SEAT-C 1 50Nm EC-8/2 when HEATED and LHD and not TOW
      """)

    power_loss()
    start([])
    converse("""
      > ask 104 seats
      error unknown-car
      > order 104 3 HEATED LHD
      > ask 104 seats
      fit 104 seats 1
      driver SEAT-C 1 50Nm EC-8/2 when HEATED and LHD and not TOW
      """)
  })
}

test "a late order gets no parts for a car that has been cancelled twice" {
  with_server(() => {
    set_up_waiting_cars()
    converse("""
      > cancel 1004 2
      > cancel 1004 4
      > order 1004 3 HEATED LHD
      error stale 4
      > ask 1004 seats
      error unknown-car
      """)
  })
}

test "a tried cancellation is refused when a real one would be, and uses up no version" {
  with_server(() => {
    converse(readme_example)
    converse("""
      > preview 100 seats if cancel 100 2
      error if 1 started 100
      > check from 1 if cancel 102 1
      error if 1 stale 1
      > check from 1 if cancel 102 5 if order 102 5 HEATED LHD
      error if 2 stale 5
      > check from 1 if order 103 1 if cancel 103 2 if cancel 102 5 if cancel 102 5
      checked 0 changed 0 listed 0 end
      > cancel 103 2
      error unknown-car
      > order 102 2 HEATED LHD
      """)
  })
}
