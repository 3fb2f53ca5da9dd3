// What's confirmed is kept, and what can't be kept isn't confirmed.
import server/scenarios { power_loss, set_disk_fault, start, udp_connect_to, write_bytes }
import ../main {
  exchange, has_change, office, old_loom, set_up, station, station_token, with_server,
}
import ../plant

with scenarios

// ## Power failures

test "a confirmed order survives a power failure, and one that can't be saved isn't confirmed" {
  with_server(() => {
    expect office("order 1 2 LHD") == "ok"
    set_disk_fault(:full)
    expect office("order 1 3 SPORT") == "error unavailable"
    set_disk_fault(:ok)

    power_loss()
    start([])
    expect office("order 1 1") == "error stale 2"
  })
}

test "a line can be repeated but not replaced, even after a restart" {
  with_server(() => {
    deepest = "{"A or B and (".repeat(15)}C or D and E{")".repeat(15)}"
    expect station("line base 1 seats driver required") == "error denied"
    expect office("line base 1 seats driver required when {deepest}") == "ok"

    power_loss()
    start([])
    expect office("line base 1 seats driver required") == "error line-differs"
    expect office("line base 1 seats driver required when {deepest}") == "ok"
  })
}

test "a started car gets the same parts after a release and a power failure" {
  with_server(() => {
    set_up("{plant.example}\norder 5 1 HEATED LHD")
    expect office("ask 5 wiring") == "error denied"
    expect station("ask 5 wiring") == old_loom

    power_loss()
    start([])
    expect office("release EC-7 1 lines 4 from 5") == "error started 5"
    expect office("release EC-7 1 lines 4 from 6") == "ok"
    expect station("ask 5 wiring") == old_loom
    expect station("ask 5 seats").contains(" SEAT-HEATED ")
  })
}

test "a withdrawal survives a power failure, and a late copy of the release doesn't undo it" {
  with_server(() => {
    set_up("{plant.example}\norder 5 1 HEATED LHD\nrelease EC-7 1 lines 4 from 5\nwithdraw EC-7 2")
    power_loss()
    start([])
    expect office("release EC-7 1 lines 4 from 5") == "error stale 2"
    expect not has_change()
  })
}

// ## A disk that's full or slow

test "with a full disk, started cars carry on and no other starts" {
  with_server(() => {
    set_up("{plant.example}\norder 5 1 HEATED LHD\norder 6 1 LHD")
    expect station("ask 5 wiring") == old_loom

    set_disk_fault(:full)
    expect station("ask 6 seats") == "error unavailable"
    expect station("ask 5 wiring") == old_loom

    set_disk_fault(:ok)
    expect office("order 6 2 SPORT") == "ok"
  })
}

test "a station is told to stop even when the disk is full" {
  with_server(() => {
    set_up("{plant.example}\norder 5 1 HEATED RHD")
    set_disk_fault(:full)
    expect office("order 6 1") == "error unavailable"
    for _ in 0..2 {
      expect station("ask 5 seats") == "stop 5 seats 1\nno-match seats driver"
    }
  })
}

test "no station hears of parts until the car's start is on disk, and then each one does" {
  with_server(() => {
    set_up("{plant.example}\norder 5 1 HEATED LHD")
    set_disk_fault(:slow(5s))
    for client in ["first", "second"] {
      udp_connect_to(client, 8090)
      expect write_bytes(client, "t {station_token} ask 5 wiring", 1s).bytes().is_empty()
    }

    // The datagrams are alike, but come from two senders, so neither is the other's retry.
    for client in ["first", "second"] { expect exchange(client, "") == "t {old_loom}\n" }
  })
}

test "looking ahead doesn't wait for the disk, or see what isn't saved yet" {
  with_server(() => {
    set_up("{plant.example}\norder 5 1 HEATED LHD")
    set_disk_fault(each(:full, :slow(60s)))
    expect office("order 6 1") != "ok"
    expect office("check from 1 if release EC-7 1 lines 4 from 5")
      == "checked 1 changed 1 listed 0 end"
  })
}

// ## Any fault

// This runs many times, each with a different fault inside `simulate`: a crash, a power loss, a
// full disk or a failed sync.
test "whatever fails, a confirmed release is kept whole, and parts that were given don't change" {
  with_server(() => {
    set_up("{plant.example}\norder 5 1 HEATED LHD")
    (release, wiring) =
      simulate(() => (office("release EC-7 1 lines 4 from 5"), station("ask 5 wiring")))

    power_loss()
    start([])
    if wiring.starts_with("fit ") { expect office("order 5 2 LHD") == "error started 5" }
    if not has_change() { expect release != "ok" }
    if wiring.starts_with("fit ") { expect station("ask 5 wiring") == wiring }
  })
}

test "whatever fails, a confirmed cancellation is kept, and a late order doesn't undo it" {
  with_server(() => {
    set_up("{plant.example}\norder 5 1 HEATED LHD")
    reply = simulate(() => office("cancel 5 2"))

    power_loss()
    start([])
    after = (office("order 5 1 HEATED LHD"), station("ask 5 wiring"))
    if after != ("error stale 2", "error unknown-car") {
      expect reply != "ok" and after == ("ok", old_loom)
    }
  })
}

test "whatever fails while a number is ordered again, neither older request comes back" {
  with_server(() => {
    set_up("{plant.example}\norder 5 1 HEATED LHD\ncancel 5 2")
    reply = simulate(() => office("order 5 3 LHD"))

    power_loss()
    start([])
    after = (office("order 5 1 HEATED LHD"), office("cancel 5 2"), station("ask 5 wiring"))
    if after != ("error stale 3", "error stale 3", "fit 5 wiring 0") {
      expect reply != "ok" and after == ("error stale 2", "ok", "error unknown-car")
    }
  })
}
