// Requests that have to wait for a turn. The scripts named flood_* load the built server.
import tasks
import server/scenarios { set_disk_fault, udp_connect_to, write_bytes }
import ../main {
  exchange, office_token, old_loom, request, set_up, station, station_token, with_server,
}
import ../plant

with scenarios

// Sends each with its own tag, and returns the replies that come without any wait.
fn send_copies(client: Str, count: Int, token: Str, command: Str) -> Text {
  udp_connect_to(client, 8090)
  var replies = ""
  for tag in 0..count {
    replies.add(write_bytes(client, "{tag} {token} {command}", 100ms).bytes().utf8_lossy())
  }

  replies
}

test "when a hundred stations ask about a new car at once, each gets its parts" {
  with_server(() => {
    for i in 1..=100 { set_up("line base {i} s{i} clip required when CLIPS") }
    set_up("release base 1 lines 100 from 1\norder 5 1")
    set_disk_fault(:slow(1s))
    replies = tasks.map_index(100, i => request("s{i + 1}", station_token, "ask 5 s{i + 1}"))
    expect replies == List.filled_by(100, i => "fit 5 s{i + 1} 0")
  })
}

test "a station may have four asks waiting about a car, and a fifth is told to try again" {
  with_server(() => {
    set_up("{plant.example}\norder 5 1 HEATED LHD")
    set_disk_fault(:slow(1s))
    replies = tasks.map_index(5, i => request("socket {i}", station_token, "ask 5 wiring"))
    expect replies.sorted() == ["error unavailable", old_loom, old_loom, old_loom, old_loom]

    // Many more may wait once the car has started.
    again = tasks.map_index(5, i => request("socket {i}", station_token, "ask 5 wiring"))
    expect again == List.filled(5, Text(old_loom))
  })
}

test "an ask that's stopped, refused or not saved gives up its turn" {
  with_server(() => {
    set_up("{plant.example}\norder 5 1 HEATED RHD")
    for _ in 0..5 {
      expect station("ask 5 wiring").starts_with("stop ")
      expect station("ask 5 wirng") == "error unknown-station"
    }

    set_up("order 5 2 HEATED LHD")
    set_disk_fault(:full)
    for _ in 0..5 { expect station("ask 5 wiring") == "error unavailable" }
    set_disk_fault(:ok)
    expect station("ask 5 wiring") == old_loom
  })
}

test "asks that time out behind a stuck disk are told to try again, and then can" {
  with_server(() => {
    set_up("{plant.example}\norder 5 1 HEATED LHD\norder 6 1 HEATED LHD")
    set_disk_fault(:slow(60s))

    // This one is being saved, so it's only answered once the disk has finished.
    expect exchange("first", "t {station_token} ask 5 wiring") == ""
    asks = ["ask 5 seats", "ask 6 wiring"]
    for command in asks { expect station(command) == "error unavailable" }

    set_disk_fault(:ok)
    _ = tasks.sleep(60s)
    expect exchange("first", "") == "t {old_loom}\n"
    for command in asks { expect station(command).starts_with("fit ") }
  })
}

test "asks about stopped cars don't take the places of those about a good one" {
  with_server(() => {
    set_up("{plant.example}\norder 5 1 HEATED LHD")
    for car in 1001..=1251 {
      set_up("order {car} 1 HEATED RHD")
      expect station("ask {car} seats").starts_with("stop ")
    }

    // Every inspection now waits behind this write.
    set_disk_fault(:slow(3s))
    expect send_copies("office", 1, office_token, "order 6 1") == ""
    replies =
      tasks.map_index(251, i => send_copies("{i}", 4, station_token, "ask {1001 + i} seats"))
    expect replies.join("").lines().map(line => line[2..]) == ["error unavailable"; 4]
    expect station("ask 5 wiring") == old_loom
  })
}
