// These tests run the real main on a simulated network, disk and clock.
import tasks
import server/scenarios {
  checkpoint, power_loss, send_sigterm, set_disk_fault, start, udp_connect_to, write_bytes,
}
import ./plant

with scenarios

const station_token = "station-0123456789"
const office_token = "office-0123456789"

fn with_server(scenario: fn()) {
  scenarios.run(
    main,
    settings: [
      "--listen",
      "127.0.0.1:8090",
      "STATION_TOKEN={station_token}",
      "OFFICE_TOKEN={office_token}",
    ],
    scenario,
  )
}

// Sends a datagram, and returns the reply, which is empty if there wasn't one.
fn exchange(client: Str, datagram: [u8]) -> Text {
  udp_connect_to(client, 8090)
  write_bytes(client, datagram, 15s).bytes().utf8_lossy()
}

// Returns the reply without its tag and its last newline. As a real client does, it ignores replies
// to earlier requests, since a datagram that's repeated is answered twice.
fn request(client: Str, token: Str, command: Str) -> Text {
  tag = "t{Random.below(1 << 60)}"
  var reply = exchange(client, "{tag} {token} {command}")
  while not reply.is_empty() and not reply.starts_with("{tag} ") { reply = exchange(client, "") }
  reply.trim_prefix("{tag} ").trim_suffix("\n")
}

fn office(command: Str) -> Text { request("office", office_token, command) }

fn station(command: Str) -> Text { request("station", station_token, command) }

test "a reply begins with its request's tag" {
  with_server(() => {
    expect exchange("office", "a-17 {office_token} order 1 1 LHD\n") == "a-17 ok\n"
    expect exchange("office", "a-18 {office_token} order 0 1 LHD") == "a-18 error bad car\n"
  })
}

test "a datagram in another protocol gets no reply, and nor does one of the server's own replies" {
  with_server(() => {
    expect exchange("stranger", [0, 1, 0, 0, 0x21, 0x12, 0xa4, 0x42]) == ""
    expect exchange("stranger", "t error bad command\n") == ""
    expect exchange("stranger", "t ok\n") == ""
  })
}

test "only the office's token places an order, and a stranger learns nothing" {
  with_server(() => {
    expect station("order 1 5 LHD") == "error denied"
    expect request("stranger", "{office_token}0", "order 1 5 LHD") == "error denied"
    expect request("stranger", "{office_token}0", "nonsense") == "error denied"
    expect office("order 1 1 RHD") == "ok"
  })
}

test "the server doesn't start with a token that's missing, short or shared" {
  with_server(() => {
    send_sigterm()
    since = checkpoint()
    (setting, other_token) = each(("OFFICE_TOKEN", station_token), ("STATION_TOKEN", office_token))
    start(["{setting}={each("", "short", "sixteen or more, with spaces", other_token)}"])
    expect since.exit_codes() == [2]
  })
}

test "an order can be repeated, and only a newer version replaces it" {
  with_server(() => {
    expect office("order 1 2 LHD HEATED") == "ok"
    expect office("order 1 2 HEATED LHD LHD") == "ok"
    expect office("order 1 2 LHD") == "error stale 2"
    expect office("order 1 1 LHD") == "error stale 2"
    expect office("order 1 3") == "ok"
    expect office("order 1 2 LHD HEATED") == "error stale 3"
  })
}

test "a confirmed order survives a power failure, and one that can't be saved isn't confirmed" {
  with_server(() => {
    expect office("order 1 2 LHD") == "ok"
    set_disk_fault(:full)
    expect office("order 1 3 SPORT") == "error unavailable"
    set_disk_fault(:ok)

    power_loss()
    start([])
    expect office("order 1 1") == "error stale 2"
  })
}

test "SIGTERM stops the server promptly" {
  with_server(() => {
    expect office("order 1 1") == "ok"
    since = checkpoint()
    send_sigterm()
    expect since.exit_codes() == [0] and checkpoint().at - since.at < 1000
  })
}

test "a line can be repeated but not replaced, even after a restart" {
  with_server(() => {
    deepest = "{"A or B and (".repeat(15)}C or D and E{")".repeat(15)}"
    expect station("line base 1 seats driver required") == "error denied"
    expect office("line base 1 seats driver required when {deepest}") == "ok"

    power_loss()
    start([])
    expect office("line base 1 seats driver required") == "error line-differs"
    expect office("line base 1 seats driver required when {deepest}") == "ok"
  })
}

fn set_up(commands: Str) {
  for command in commands.lines() { expect office(command) == "ok" }
}

test "the office can preview a car's parts" {
  with_server(() => {
    set_up(plant.example)
    expect office("preview 5 wiring") == "error unknown-car"
    set_up("order 5 1 HEATED LHD")
    expect office("preview 5 wiring")
      == "preview 5 wiring 1\nseat-loom LOOM-A 1 - base/8 when HEATED"
    expect station("preview 5 wiring") == "error denied"
    expect office("order 5 2 LHD") == "ok"  // The car hasn't started.
  })
}

const old_loom = "fit 5 wiring 1\nseat-loom LOOM-A 1 - base/8 when HEATED"
const new_loom = "fit 5 wiring 1\nseat-loom LOOM-B 1 - EC-7/4 when HEATED"

test "a started car gets the same parts after a release and a power failure" {
  with_server(() => {
    set_up("{plant.example}\norder 5 1 HEATED LHD")
    expect office("ask 5 wiring") == "error denied"
    expect station("ask 5 wiring") == old_loom

    power_loss()
    start([])
    expect office("release EC-7 1 lines 4 from 5") == "error started 5"
    expect office("release EC-7 1 lines 4 from 6") == "ok"
    expect station("ask 5 wiring") == old_loom
    expect station("ask 5 seats").contains(" SEAT-HEATED ")
  })
}

test "with a full disk, started cars carry on and no other starts" {
  with_server(() => {
    set_up("{plant.example}\norder 5 1 HEATED LHD\norder 6 1 LHD")
    expect station("ask 5 wiring") == old_loom

    set_disk_fault(:full)
    expect station("ask 6 seats") == "error unavailable"
    expect station("ask 5 wiring") == old_loom

    set_disk_fault(:ok)
    expect office("order 6 2 SPORT") == "ok"
  })
}

// Whether car 5 gets EC-7. It has to get both halves or neither.
fn has_change() -> Bool {
  has_seat = station("ask 5 seats").contains(" SEAT-HEATED-B ")
  expect has_seat or station("ask 5 seats").contains(" SEAT-HEATED ")
  expect station("ask 5 wiring") == if has_seat { new_loom } else { old_loom }
  has_seat
}

// An ask takes more steps to reach the store than a write, so it needs a head start to win a race.
fn office_after(head_start: Duration, command: Str) -> Text {
  if head_start > 0s { _ = tasks.sleep(head_start) }
  office(command)
}

test "when a release races two stations, the car gets all of it or the release is refused" {
  head_start = each(0ms, 1ms, 10ms)
  with_server(() => {
    set_up("{plant.example}\norder 5 1 HEATED LHD")
    (seats, wiring, release) = simulate(
      only: [],
      () => tasks.all(
        () => request("seats", station_token, "ask 5 seats"),
        () => request("wiring", station_token, "ask 5 wiring"),
        () => office_after(head_start, "release EC-7 1 lines 4 from 5"),
      ),
    )

    expect release == if has_change() { "ok" } else { "error started 5" }
    expect seats == station("ask 5 seats") and wiring == station("ask 5 wiring")
  })
}

test "when a new order races a station, the car is built to the order that was confirmed" {
  head_start = each(0ms, 1ms, 10ms)
  with_server(() => {
    set_up("{plant.example}\norder 5 1 HEATED LHD")
    (wiring, order) = simulate(
      only: [],
      () => tasks.all(
        () => station("ask 5 wiring"),
        () => office_after(head_start, "order 5 2 LHD"),
      ),
    )

    expect (wiring, order) == (old_loom, "error started 5")
      or (wiring, order) == ("fit 5 wiring 0", "ok")
    expect station("ask 5 wiring") == wiring
  })
}

// This runs many times, each with a different fault inside `simulate`: a crash, a power loss, a
// full disk or a failed sync.
test "whatever fails, a confirmed release is kept whole, and parts that were given don't change" {
  with_server(() => {
    set_up("{plant.example}\norder 5 1 HEATED LHD")
    (release, wiring) =
      simulate(() => (office("release EC-7 1 lines 4 from 5"), station("ask 5 wiring")))

    power_loss()
    start([])
    if wiring.starts_with("fit ") { expect office("order 5 2 LHD") == "error started 5" }
    if not has_change() { expect release != "ok" }
    if wiring.starts_with("fit ") { expect station("ask 5 wiring") == wiring }
  })
}

test "a retry that arrives while its request is being saved shares that one's reply" {
  with_server(() => {
    datagram = "t {office_token} order 1 1 LHD"
    udp_connect_to("office", 8090)
    set_disk_fault(:slow(1s))
    for _ in 0..3 {
      expect write_bytes("office", datagram, 100ms).bytes().is_empty()
    }

    expect exchange("office", "") == "t ok\n"
    expect exchange("office", "") == ""
    expect exchange("office", datagram) == "t ok\n"
  })
}

// Each of these would be carried out for the office.
const office_commands = """
  preview 5 wiring
  preview 5 wiring if order 5 2 LHD
  check from 1
  check from 1 if order 5 2 LHD
  order 5 2 LHD
  cancel 5 2
  line EC-8 1 seats rear required
  release EC-7 1 lines 4 from 5
  withdraw base 2
  """

test "a station's token is good for nothing but asking" {
  with_server(() => {
    set_up("{plant.example}\norder 5 1 HEATED LHD")
    for command in office_commands.lines() { expect station(command) == "error denied" }
    expect office("withdraw EC-8 1") == "error unknown-change"
    expect station("ask 5 wiring") == old_loom
  })
}

test "a stranger gets the same short reply, however near its token and whatever is stored" {
  with_server(() => {
    if each(false, true) { set_up("{plant.example}\norder 5 1 HEATED LHD") }
    for real in [station_token, office_token] {
      cut_short = real.first_bytes(real.size - 1)
      for token in ["{real}0", "{cut_short}x", cut_short, real.upper_ascii(), "x".repeat(16)] {
        for command in "{office_commands}\nask 5 wiring\nask 6 wiring\nnonsense".lines() {
          expect request("stranger", token, command) == "error denied"
        }
      }
    }
  })
}

test "each refusal is spelled as a client expects" {
  with_server(() => {
    set_up("{plant.example}\norder 5 1 HEATED LHD")
    expect office("line base 9 seats rear required") == "error not-draft"
    expect office("release EC-7 1 lines 5 from 1") == "error missing-line 5"
    expect office("release EC-7 1 lines 3 from 1") == "error extra-lines"
    expect office("line EC-7 5 seats rear fit CLIP 1 {"t".repeat(65)}") == "error bad tool"
    expect station("ask 5 wirng") == "error unknown-station"
    expect station("ask 6 wiring") == "error unknown-car"
  })
}

test "a withdrawal survives a power failure, and a late copy of the release doesn't undo it" {
  with_server(() => {
    set_up("{plant.example}\norder 5 1 HEATED LHD\nrelease EC-7 1 lines 4 from 5\nwithdraw EC-7 2")
    power_loss()
    start([])
    expect office("release EC-7 1 lines 4 from 5") == "error stale 2"
    expect not has_change()
  })
}

test "a datagram that's too long is dropped, and not cut short to a request that means less" {
  with_server(() => {
    longest = "t {office_token} order 1 1 LHD".pad_end(8_192)
    expect exchange("office", "{longest}S") == ""
    expect office("preview 1 seats") == "error unknown-car"
    expect exchange("office", longest) == "t ok\n"
  })
}

test "a tag has 1 to 32 visible characters" {
  with_server(() => {
    longest = "t".repeat(32)
    expect exchange("office", "{longest} {office_token} order 1 1") == "{longest} ok\n"
    for tag in ["", "{longest}t", "t\nfit"] {
      expect exchange("office", "{tag} {office_token} order 1 1") == ""
    }
  })
}

test "no station hears of parts until the car's start is on disk, and then each one does" {
  with_server(() => {
    set_up("{plant.example}\norder 5 1 HEATED LHD")
    set_disk_fault(:slow(5s))
    for client in ["first", "second"] {
      udp_connect_to(client, 8090)
      expect write_bytes(client, "t {station_token} ask 5 wiring", 1s).bytes().is_empty()
    }

    // The datagrams are alike, but come from two senders, so neither is the other's retry.
    for client in ["first", "second"] { expect exchange(client, "") == "t {old_loom}\n" }
  })
}

test "when a withdrawal races two stations, the car loses all of it or the withdrawal is refused" {
  head_start = each(0ms, 1ms, 10ms)
  with_server(() => {
    set_up("{plant.example}\norder 5 1 HEATED LHD\nrelease EC-7 1 lines 4 from 5")
    (seats, wiring, withdrawal) = simulate(
      only: [],
      () => tasks.all(
        () => request("seats", station_token, "ask 5 seats"),
        () => request("wiring", station_token, "ask 5 wiring"),
        () => office_after(head_start, "withdraw EC-7 2"),
      ),
    )

    expect withdrawal == if has_change() { "error started 5" } else { "ok" }
    expect seats == station("ask 5 seats") and wiring == station("ask 5 wiring")
  })
}

test "whatever fails while two stations race a new order, parts that were given don't change" {
  with_server(() => {
    set_up("{plant.example}\norder 5 1 HEATED LHD")
    (seats, wiring, order) = simulate(
      () => tasks.all(
        () => request("seats", station_token, "ask 5 seats"),
        () => request("wiring", station_token, "ask 5 wiring"),
        () => office("order 5 2 LHD"),
      )
    )

    power_loss()
    start([])
    if seats.starts_with("fit ") or wiring.starts_with("fit ") {
      expect office("order 5 3 SPORT") == "error started 5"
    }

    if seats.starts_with("fit ") { expect station("ask 5 seats") == seats }
    if wiring.starts_with("fit ") { expect station("ask 5 wiring") == wiring }
    if order == "ok" { expect station("ask 5 wiring") == "fit 5 wiring 0" }
  })
}

test "a sender's second request isn't taken for a retry of its first, even with the same tag" {
  with_server(() => {
    udp_connect_to("office", 8090)
    set_disk_fault(:slow(1s))
    for car in [1, 2] {
      _ = write_bytes("office", "t {office_token} order {car} 2", 100ms)
    }

    _ = tasks.sleep(15s)
    for car in [1, 2] {
      expect request("other", office_token, "order {car} 1") == "error stale 2"
    }
  })
}

test "when a hundred stations ask about a new car at once, each gets its parts" {
  with_server(() => {
    for i in 1..=100 { set_up("line base {i} s{i} clip required when CLIPS") }
    set_up("release base 1 lines 100 from 1\norder 5 1")
    set_disk_fault(:slow(1s))
    replies = tasks.map_index(100, i => request("s{i + 1}", station_token, "ask 5 s{i + 1}"))
    expect replies == List.filled_by(100, i => "fit 5 s{i + 1} 0")
  })
}

test "a station may have four asks waiting about a car, and a fifth is told to try again" {
  with_server(() => {
    set_up("{plant.example}\norder 5 1 HEATED LHD")
    set_disk_fault(:slow(1s))
    replies = tasks.map_index(5, i => request("socket {i}", station_token, "ask 5 wiring"))
    expect replies.sorted() == ["error unavailable", old_loom, old_loom, old_loom, old_loom]

    // Many more may wait once the car has started.
    again = tasks.map_index(5, i => request("socket {i}", station_token, "ask 5 wiring"))
    expect again == List.filled(5, Text(old_loom))
  })
}

test "an ask that's stopped, refused or not saved gives up its turn" {
  with_server(() => {
    set_up("{plant.example}\norder 5 1 HEATED RHD")
    for _ in 0..5 {
      expect station("ask 5 wiring").starts_with("stop ")
      expect station("ask 5 wirng") == "error unknown-station"
    }

    set_up("order 5 2 HEATED LHD")
    set_disk_fault(:full)
    for _ in 0..5 { expect station("ask 5 wiring") == "error unavailable" }
    set_disk_fault(:ok)
    expect station("ask 5 wiring") == old_loom
  })
}

test "asks that time out behind a stuck disk are told to try again, and then can" {
  with_server(() => {
    set_up("{plant.example}\norder 5 1 HEATED LHD\norder 6 1 HEATED LHD")
    set_disk_fault(:slow(60s))

    // This one is being saved, so it's only answered once the disk has finished.
    expect exchange("first", "t {station_token} ask 5 wiring") == ""
    asks = ["ask 5 seats", "ask 6 wiring"]
    for command in asks { expect station(command) == "error unavailable" }

    set_disk_fault(:ok)
    _ = tasks.sleep(60s)
    expect exchange("first", "") == "t {old_loom}\n"
    for command in asks { expect station(command).starts_with("fit ") }
  })
}

test "a late reply isn't taken for the next request's" {
  with_server(() => {
    udp_connect_to("office", 8090)
    set_disk_fault(:slow(1s))
    expect write_bytes("office", "t {office_token} order 1 2", 100ms).bytes().is_empty()
    _ = tasks.sleep(15s)
    expect office("order 1 1") == "error stale 2"
  })
}

// ## Looking ahead

test "a preview can try requests, each of which sees those before it, and none is kept" {
  with_server(() => {
    set_up(plant.example)
    tried = "if order 5 1 LHD if order 5 2 HEATED LHD if release EC-7 1 lines 4 from 5"
    expect office("preview 5 wiring {tried}") == new_loom.replace("fit ", "preview ")
    expect office("preview 5 wiring {tried} if withdraw EC-7 1") == "error if 4 stale 1"
    expect office("preview 5 wiring if withdraw EC-7 1") == "error unknown-car"

    if each(false, true) {
      power_loss()
      start([])
    }

    expect station("ask 5 wiring") == "error unknown-car"
    set_up("order 5 1 HEATED LHD")
    expect station("ask 5 wiring") == old_loom
    expect office("preview 5 wiring if withdraw base 2") == "error if 1 started 5"
    set_up("release EC-7 1 lines 4 from 6")
  })
}

// Plays a conversation, in which each request follows a ">". One with no reply under it gets `ok`.
fn converse(script: Str) {
  for exchanged in script.trim_prefix("> ").split_text("\n> ") {
    (command, expected) = exchanged.cut('\n')
    reply = if command.starts_with("ask ") { station(command) } else { office(command) }
    expect (command, reply) == (command, expected else "ok")
  }
}

const readme_example = """
  > line base 1 seats driver required
  > line base 2 seats driver fit SEAT-A 1 45Nm when HEATED and LHD and not SPORT
  > line base 3 wiring loom required when HEATED
  > line base 4 wiring loom fit LOOM-A 1 - when HEATED
  > release base 1 lines 4 from 1
  > line EC-7 1 seats driver retire base/2
  > line EC-7 2 seats driver fit SEAT-B 1 50Nm when HEATED and LHD and not SPORT
  > line EC-7 3 wiring loom retire base/4
  > line EC-7 4 wiring loom fit LOOM-B 1 - when HEATED
  > release EC-7 1 lines 4 from 101
  > order 100 1 HEATED LHD
  > order 101 1 HEATED LHD
  > order 102 1 HEATED LHD SPORT
  > ask 100 seats
  fit 100 seats 1
  driver SEAT-A 1 45Nm base/2 when HEATED and LHD and not SPORT
  > ask 101 wiring
  fit 101 wiring 1
  loom LOOM-B 1 - EC-7/4 when HEATED
  > ask 102 seats
  stop 102 seats 1
  no-match seats driver
  > withdraw EC-7 2
  error started 101
  """

test "the office tries a change and mends it, and its release then does what was foretold" {
  with_server(() => {
    converse(readme_example)

    // With nothing tried, only the cars that are stopped are listed.
    converse("""
      > order 103 1 HEATED LHD
      > order 104 1 HEATED LHD TOW
      > order 106 1 HEATED LHD
      > check from 1
      checked 4 changed 0 listed 1 end
      102 stops no-match seats driver
      > check from 103 through 105
      checked 2 changed 0 listed 0 end
      > check from 107
      checked 0 changed 0 listed 0 end
      """)

    // A draft suits the sport package, but forgets the tow bar.
    converse("""
      > line EC-8 1 seats driver retire EC-7/2
      > line EC-8 2 seats driver fit SEAT-C 1 50Nm when HEATED and LHD and not TOW
      > check from 1 if release EC-8 1 lines 2 from 102
      checked 4 changed 2 listed 2 end
      102 mended
      104 breaks no-match seats driver
      > preview 103 seats if release EC-8 1 lines 2 from 102
      preview 103 seats 1
      driver SEAT-C 1 50Nm EC-8/2 when HEATED and LHD and not TOW
      > preview 104 wiring if release EC-8 1 lines 2 from 102
      stop 104 wiring 1
      no-match seats driver
      """)

    // It's still a draft. Car 104 then keeps its seat under a new rule, which isn't a change.
    converse("""
      > preview 103 seats
      preview 103 seats 1
      driver SEAT-B 1 50Nm EC-7/2 when HEATED and LHD and not SPORT
      > line EC-8 3 seats driver fit SEAT-B 1 50Nm when HEATED and LHD and TOW
      > check from 1 if release EC-8 1 lines 3 from 102
      checked 4 changed 2 listed 1 end
      102 mended
      """)

    expect station("check from 1") == "error denied"
    converse("""
      > check from 103 if release EC-8 1 lines 3 from 101
      error if 1 started 101
      > preview 100 seats if withdraw EC-7 2
      error if 1 started 101
      > check from 1 if order 103 2 LHD if order 103 2 HEATED
      error if 2 stale 2
      > check from 1 if withdraw EC-8 1 if release EC-8 2 lines 3 from 102
      error if 2 missing-line 1
      > check from 1 if withdraw EC-7 2 if order 103 2 heated
      error bad option
      > check from 1 if line EC-8 4 seats driver required
      error bad command
      > check from 5 through 4
      error bad cars
      """)

    // Ending EC-7 early leaves EC-8 with nothing to retire, and ending the base leaves no lines.
    converse("""
      > check from 103 if release EC-8 1 lines 3 from 102 if release EC-7 2 lines 4 from 101 through 103
      checked 3 changed 1 listed 2 end
      104 breaks nothing-to-retire seats driver EC-8/1
      106 breaks nothing-to-retire seats driver EC-8/1
      > check from 104 if release base 2 lines 4 from 1 through 104 if release EC-7 2 lines 4 from 101 through 104
      checked 2 changed 0 listed 1 end
      106 breaks no-lines
      """)

    // Car 105 has no real order.
    converse("""
      > check from 102 through 105 if order 102 2 HEATED LHD if order 105 1 LHD
      checked 4 changed 0 listed 2 end
      102 mended
      105 stops no-match seats driver
      > preview 105 seats
      error unknown-car
      """)

    power_loss()
    start([])
    converse("""
      > release EC-8 1 lines 3 from 102
      > ask 102 seats
      fit 102 seats 1
      driver SEAT-C 1 50Nm EC-8/2 when HEATED and LHD and not TOW
      > check from 1
      checked 3 changed 0 listed 0 end
      """)

    // A reply ends at its 100th listed car.
    for car in 1001..=1250 { set_up("order {car} 1 LHD") }
    pages = [
      ("from 1", "checked 103 changed 0 listed 100 next 1101", 1001, 100),
      ("from 1101", "checked 100 changed 0 listed 100 next 1201", 1101, 100),
      ("from 1201", "checked 50 changed 0 listed 50 end", 1201, 50),
      ("from 1101 through 1200", "checked 100 changed 0 listed 100 end", 1101, 100),
    ]
    for (range, heading, first, count) in pages {
      listed = List.filled_by(count, i => "\n{first + i} stops no-match seats driver").join("")
      expect office("check {range}") == "{heading}{listed}"
    }
  })
}

test "whatever fails while the office looks ahead and a car starts, nothing tried is kept" {
  with_server(() => {
    set_up("{plant.example}\norder 5 1 HEATED LHD")
    tried = "if order 6 1 LHD if release EC-7 1 lines 4 from 5 if order 5 2 HEATED"
    (_, _, wiring) = simulate(
      () => tasks.all(
        () => request("checks", office_token, "check from 1 {tried}"),
        () => request("previews", office_token, "preview 5 wiring {tried}"),
        () => station("ask 5 wiring"),
      )
    )

    power_loss()
    start([])
    if wiring.starts_with("fit ") { expect wiring == old_loom }
    expect not has_change()
    expect station("ask 6 seats") == "error unknown-car"
    set_up("order 6 1 SPORT\nrelease EC-7 1 lines 4 from 7")
  })
}

test "a check that races a release and a start describes one moment" {
  with_server(() => {
    set_up("{plant.example}\norder 1 1\norder 2 1 HEATED\norder 3 1 HEATED\norder 4 1")
    (report, release, wiring) = simulate(
      only: [],
      () => tasks.all(
        () => request("checks", office_token, "check from 2"),
        () => office("release EC-7 1 lines 4 from 2 through 3"),
        () => station("ask 4 wiring"),
      ),
    )

    expect release == "ok" and wiring == "fit 4 wiring 0"
    stops = "\n2 stops no-match seats driver\n3 stops no-match seats driver"
    expect [2, 3].any(count => {
      report == "checked {count} changed 0 listed 0 end"
        or report == "checked {count} changed 0 listed 2 end{stops}"
    })
  })
}

test "looking ahead doesn't wait for the disk, or see what isn't saved yet" {
  with_server(() => {
    set_up("{plant.example}\norder 5 1 HEATED LHD")
    set_disk_fault(each(:full, :slow(60s)))
    expect office("order 6 1") != "ok"
    expect office("check from 1 if release EC-7 1 lines 4 from 5")
      == "checked 1 changed 1 listed 0 end"
  })
}

// ## Cancelling

// Where the office's trial of EC-8 left the plant. Cars 103, 104, 106 and 1001 to 1250 are waiting.
fn set_up_waiting_cars() {
  converse(readme_example)
  converse("""
    > order 103 1 HEATED LHD
    > order 104 1 HEATED LHD TOW
    > order 106 1 HEATED LHD
    > line EC-8 1 seats driver retire EC-7/2
    > line EC-8 2 seats driver fit SEAT-C 1 50Nm when HEATED and LHD and not TOW
    > line EC-8 3 seats driver fit SEAT-B 1 50Nm when HEATED and LHD and TOW
    > release EC-8 1 lines 3 from 102
    > ask 102 seats
    fit 102 seats 1
    driver SEAT-C 1 50Nm EC-8/2 when HEATED and LHD and not TOW
    """)
  for car in 1001..=1250 { set_up("order {car} 1 LHD") }
}

test "a cancelled car isn't built or checked, and its number can go to another customer" {
  with_server(() => {
    set_up_waiting_cars()
    converse("""
      > cancel 104 2
      > ask 104 seats
      error unknown-car
      > preview 104 wiring
      error unknown-car
      > check from 1 through 1000
      checked 2 changed 0 listed 0 end
      """)

    // A car that would stop is no longer listed, or named as the next.
    converse("""
      > cancel 1002 2
      > check from 1001 through 1003
      checked 2 changed 0 listed 2 end
      1001 stops no-match seats driver
      1003 stops no-match seats driver
      > cancel 1102 2
      """)
    expect office("check from 1001").lines()[0] == "checked 100 changed 0 listed 100 next 1103"

    expect station("cancel 103 2") == "error denied"
    converse("""
      > cancel 105 1
      error unknown-car
      > cancel 103
      error bad command
      > cancel 103 2 LHD
      error bad command
      > cancel 0 2
      error bad car
      > cancel 103 two
      error bad version
      """)

    // Trying it keeps nothing.
    converse("""
      > check from 1001 through 1003 if cancel 1001 2 if order 1002 3 HEATED LHD
      checked 2 changed 0 listed 2 end
      1002 mended
      1003 stops no-match seats driver
      > check from 103 through 103 if cancel 103 2 if order 103 3 HEATED LHD TOW
      checked 1 changed 1 listed 0 end
      > check from 1 if cancel 106 2 if cancel 105 1
      error if 2 unknown-car
      > preview 103 seats if cancel 103 2
      error unknown-car
      > preview 103 seats
      preview 103 seats 1
      driver SEAT-C 1 50Nm EC-8/2 when HEATED and LHD and not TOW
      """)

    power_loss()
    start([])
    converse("""
      > ask 104 seats
      error unknown-car
      > order 104 3 HEATED LHD
      > ask 104 seats
      fit 104 seats 1
      driver SEAT-C 1 50Nm EC-8/2 when HEATED and LHD and not TOW
      """)
  })
}

test "a tried cancellation is refused when a real one would be, and uses up no version" {
  with_server(() => {
    converse(readme_example)
    converse("""
      > preview 100 seats if cancel 100 2
      error if 1 started 100
      > check from 1 if cancel 102 1
      error if 1 stale 1
      > check from 1 if cancel 102 5 if order 102 5 HEATED LHD
      error if 2 stale 5
      > check from 1 if order 103 1 if cancel 103 2 if cancel 102 5 if cancel 102 5
      checked 0 changed 0 listed 0 end
      > cancel 103 2
      error unknown-car
      > order 102 2 HEATED LHD
      """)
  })
}

test "whatever fails, a confirmed cancellation is kept, and a late order doesn't undo it" {
  with_server(() => {
    set_up("{plant.example}\norder 5 1 HEATED LHD")
    reply = simulate(() => office("cancel 5 2"))

    power_loss()
    start([])
    after = (office("order 5 1 HEATED LHD"), station("ask 5 wiring"))
    if after != ("error stale 2", "error unknown-car") {
      expect reply != "ok" and after == ("ok", old_loom)
    }
  })
}

test "whatever fails while a number is ordered again, neither older request comes back" {
  with_server(() => {
    set_up("{plant.example}\norder 5 1 HEATED LHD\ncancel 5 2")
    reply = simulate(() => office("order 5 3 LHD"))

    power_loss()
    start([])
    after = (office("order 5 1 HEATED LHD"), office("cancel 5 2"), station("ask 5 wiring"))
    if after != ("error stale 3", "error stale 3", "fit 5 wiring 0") {
      expect reply != "ok" and after == ("error stale 2", "ok", "error unknown-car")
    }
  })
}

test "when a cancellation races two stations, both get parts or neither does" {
  head_start = each(0ms, 1ms, 10ms)
  with_server(() => {
    set_up("{plant.example}\norder 5 1 HEATED LHD")
    (seats, wiring, cancellation) = simulate(
      only: [],
      () => tasks.all(
        () => request("seats", station_token, "ask 5 seats"),
        () => request("wiring", station_token, "ask 5 wiring"),
        () => office_after(head_start, "cancel 5 2"),
      ),
    )

    if cancellation == "ok" {
      expect seats == "error unknown-car" and wiring == "error unknown-car"
    } else {
      expect cancellation == "error started 5" and wiring == old_loom
      expect seats.starts_with("fit 5 seats 2\n")
    }

    expect seats == station("ask 5 seats") and wiring == station("ask 5 wiring")
  })
}

// ## Spelling

test "a station's name in other capitals is refused, and any other slip makes a new station" {
  with_server(() => {
    converse(readme_example)
    converse("""
      > line EC-20 1 Wiring plug required
      error station-spelled wiring
      > line EC-20 1 wiring plug required
      > line EC-20 2 Wiring loom retire EC-7/4
      error bad target
      > line EC-20 2 wirng plug required
      > ask 101 Wiring
      error unknown-station
      > preview 102 Wiring
      error unknown-station
      """)
  })
}

test "a new station's first spelling holds until its change is withdrawn" {
  with_server(() => {
    converse("""
      > line EC-21 1 Paint coat required
      > line EC-22 1 paint coat required
      error station-spelled Paint
      > release EC-21 1 lines 1 from 9001
      > line EC-22 1 PAINT coat required
      error station-spelled Paint
      > withdraw EC-21 2
      > line EC-22 1 paint coat required
      > line EC-21 1 Paint coat required
      > line EC-22 2 Paint primer required
      error station-spelled paint
      """)
  })
}

// ## A busy server

// Sends each with its own tag, and returns the replies that come without any wait.
fn send_copies(client: Str, count: Int, token: Str, command: Str) -> Text {
  udp_connect_to(client, 8090)
  var replies = ""
  for tag in 0..count {
    replies.add(write_bytes(client, "{tag} {token} {command}", 100ms).bytes().utf8_lossy())
  }

  replies
}

test "a station is told to stop even when the disk is full" {
  with_server(() => {
    set_up("{plant.example}\norder 5 1 HEATED RHD")
    set_disk_fault(:full)
    expect office("order 6 1") == "error unavailable"
    for _ in 0..2 {
      expect station("ask 5 seats") == "stop 5 seats 1\nno-match seats driver"
    }
  })
}

test "however stations race a correction, one that asks after its ok gets parts" {
  with_server(() => {
    set_up("{plant.example}\norder 5 1 HEATED RHD")
    if each(false, true) { expect station("ask 5 wiring").starts_with("stop ") }
    (correction, parts) =
      each(("order 5 2 HEATED LHD", old_loom), ("release EC-7 1 lines 4 from 5", new_loom))
    (racing, after) = simulate(
      only: [],
      () => tasks.all(
        () => tasks.map_index(2, i => request("socket {i}", station_token, "ask 5 wiring")),
        () => (office(correction), station("ask 5 wiring")),
      ),
    )

    expect after == ("ok", parts)
    for reply in racing {
      expect reply == parts or reply == "stop 5 wiring 1\nno-match seats driver"
    }
  })
}

test "asks about stopped cars don't take the places of those about a good one" {
  with_server(() => {
    set_up("{plant.example}\norder 5 1 HEATED LHD")
    for car in 1001..=1251 {
      set_up("order {car} 1 HEATED RHD")
      expect station("ask {car} seats").starts_with("stop ")
    }

    // Every inspection now waits behind this write.
    set_disk_fault(:slow(3s))
    expect send_copies("office", 1, office_token, "order 6 1") == ""
    replies =
      tasks.map_index(251, i => send_copies("{i}", 4, station_token, "ask {1001 + i} seats"))
    expect replies.join("").lines().map(line => line[2..]) == ["error unavailable"; 4]
    expect station("ask 5 wiring") == old_loom
  })
}
