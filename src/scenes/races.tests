// Stations and the office act at the same time.
import tasks
import server/scenarios { power_loss, start }
import ../main {
  has_change, new_loom, office, office_token, old_loom, request, set_up, station, station_token,
  with_server,
}
import ../plant

with scenarios

// An ask takes more steps to reach the store than a write, so it needs a head start to win a race.
const head_starts = [0ms, 1ms, 10ms]

fn office_after(head_start: Duration, command: Str) -> Text {
  if head_start > 0s { _ = tasks.sleep(head_start) }
  office(command)
}

// Both stations ask about car 5 as the office sends this. Returns the three replies.
fn two_asks_and(command: Str, head_start: Duration = 0s) -> (Text, Text, Text) {
  tasks.all(
    () => request("seats", station_token, "ask 5 seats"),
    () => request("wiring", station_token, "ask 5 wiring"),
    () => office_after(head_start, command),
  )
}

// Returns the office's reply. Whoever won, each station is told the same when it asks again.
fn race_two_stations(command: Str, head_start: Duration) -> Text {
  (seats, wiring, reply) = simulate(only: [], () => two_asks_and(command, head_start))
  expect seats == station("ask 5 seats") and wiring == station("ask 5 wiring")
  reply
}

test "when a release races two stations, the car gets all of it or the release is refused" {
  head_start = each(head_starts)
  with_server(() => {
    set_up("{plant.example}\norder 5 1 HEATED LHD")
    release = race_two_stations("release EC-7 1 lines 4 from 5", head_start)
    expect release == if has_change() { "ok" } else { "error started 5" }
  })
}

test "when a withdrawal races two stations, the car loses all of it or the withdrawal is refused" {
  head_start = each(head_starts)
  with_server(() => {
    set_up("{plant.example}\norder 5 1 HEATED LHD\nrelease EC-7 1 lines 4 from 5")
    withdrawal = race_two_stations("withdraw EC-7 2", head_start)
    expect withdrawal == if has_change() { "error started 5" } else { "ok" }
  })
}

test "when a cancellation races two stations, both get parts or neither does" {
  head_start = each(head_starts)
  with_server(() => {
    set_up("{plant.example}\norder 5 1 HEATED LHD")
    cancellation = race_two_stations("cancel 5 2", head_start)
    (seats, wiring) = (station("ask 5 seats"), station("ask 5 wiring"))
    if cancellation == "ok" {
      expect seats == "error unknown-car" and wiring == "error unknown-car"
    } else {
      expect cancellation == "error started 5" and wiring == old_loom
      expect seats.starts_with("fit 5 seats 2\n")
    }
  })
}

test "when a new order races a station, the car is built to the order that was confirmed" {
  head_start = each(head_starts)
  with_server(() => {
    set_up("{plant.example}\norder 5 1 HEATED LHD")
    (wiring, order) = simulate(
      only: [],
      () => tasks.all(
        () => station("ask 5 wiring"),
        () => office_after(head_start, "order 5 2 LHD"),
      ),
    )

    expect (wiring, order) == (old_loom, "error started 5")
      or (wiring, order) == ("fit 5 wiring 0", "ok")
    expect station("ask 5 wiring") == wiring
  })
}

test "however stations race a correction, one that asks after its ok gets parts" {
  with_server(() => {
    set_up("{plant.example}\norder 5 1 HEATED RHD")
    if each(false, true) { expect station("ask 5 wiring").starts_with("stop ") }
    (correction, parts) =
      each(("order 5 2 HEATED LHD", old_loom), ("release EC-7 1 lines 4 from 5", new_loom))
    (racing, after) = simulate(
      only: [],
      () => tasks.all(
        () => tasks.map_index(2, i => request("socket {i}", station_token, "ask 5 wiring")),
        () => (office(correction), station("ask 5 wiring")),
      ),
    )

    expect after == ("ok", parts)
    for reply in racing {
      expect reply == parts or reply == "stop 5 wiring 1\nno-match seats driver"
    }
  })
}

test "a check that races a release and a start describes one moment" {
  with_server(() => {
    set_up("{plant.example}\norder 1 1\norder 2 1 HEATED\norder 3 1 HEATED\norder 4 1")
    (report, release, wiring) = simulate(
      only: [],
      () => tasks.all(
        () => request("checks", office_token, "check from 2"),
        () => office("release EC-7 1 lines 4 from 2 through 3"),
        () => station("ask 4 wiring"),
      ),
    )

    expect release == "ok" and wiring == "fit 4 wiring 0"
    stops = "\n2 stops no-match seats driver\n3 stops no-match seats driver"
    expect [2, 3].any(count => {
      report == "checked {count} changed 0 listed 0 end"
        or report == "checked {count} changed 0 listed 2 end{stops}"
    })
  })
}

// ## With faults too

test "whatever fails while two stations race a new order, parts that were given don't change" {
  with_server(() => {
    set_up("{plant.example}\norder 5 1 HEATED LHD")
    (seats, wiring, order) = simulate(() => two_asks_and("order 5 2 LHD"))

    power_loss()
    start([])
    if seats.starts_with("fit ") or wiring.starts_with("fit ") {
      expect office("order 5 3 SPORT") == "error started 5"
    }

    if seats.starts_with("fit ") { expect station("ask 5 seats") == seats }
    if wiring.starts_with("fit ") { expect station("ask 5 wiring") == wiring }
    if order == "ok" { expect station("ask 5 wiring") == "fit 5 wiring 0" }
  })
}

test "whatever fails while the office looks ahead and a car starts, nothing tried is kept" {
  with_server(() => {
    set_up("{plant.example}\norder 5 1 HEATED LHD")
    tried = "if order 6 1 LHD if release EC-7 1 lines 4 from 5 if order 5 2 HEATED"
    (_, _, wiring) = simulate(
      () => tasks.all(
        () => request("checks", office_token, "check from 1 {tried}"),
        () => request("previews", office_token, "preview 5 wiring {tried}"),
        () => station("ask 5 wiring"),
      )
    )

    power_loss()
    start([])
    if wiring.starts_with("fit ") { expect wiring == old_loom }
    expect not has_change()
    expect station("ask 6 seats") == "error unknown-car"
    set_up("order 6 1 SPORT\nrelease EC-7 1 lines 4 from 7")
  })
}
