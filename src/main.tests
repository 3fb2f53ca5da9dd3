// A scene runs the real main on a simulated network, disk and clock. The scenes are in scenes/, by
// subject, and this file has what they share.
import server/scenarios { checkpoint, send_sigterm, udp_connect_to, write_bytes }

with scenarios

pub const station_token = "station-0123456789"
pub const office_token = "office-0123456789"

pub fn with_server(scenario: fn()) {
  scenarios.run(
    main,
    settings: [
      "--listen",
      "127.0.0.1:8090",
      "STATION_TOKEN={station_token}",
      "OFFICE_TOKEN={office_token}",
    ],
    scenario,
  )
}

// ## Clients

// Sends a datagram, and returns the reply, which is empty if there wasn't one.
pub fn exchange(client: Str, datagram: [u8]) -> Text {
  udp_connect_to(client, 8090)
  write_bytes(client, datagram, 15s).bytes().utf8_lossy()
}

// Returns the reply without its tag and its last newline. As a real client does, it ignores replies
// to earlier requests, since a datagram that's repeated is answered twice.
pub fn request(client: Str, token: Str, command: Str) -> Text {
  tag = "t{Random.below(1 << 60)}"
  var reply = exchange(client, "{tag} {token} {command}")
  while not reply.is_empty() and not reply.starts_with("{tag} ") { reply = exchange(client, "") }
  reply.trim_prefix("{tag} ").trim_suffix("\n")
}

pub fn office(command: Str) -> Text { request("office", office_token, command) }

pub fn station(command: Str) -> Text { request("station", station_token, command) }

pub fn set_up(commands: Str) {
  for command in commands.lines() { expect office(command) == "ok" }
}

// Plays a conversation, in which each request follows a ">". One with no reply under it gets `ok`.
pub fn converse(script: Str) {
  for exchanged in script.trim_prefix("> ").split_text("\n> ") {
    (command, expected) = exchanged.cut('\n')
    reply = if command.starts_with("ask ") { station(command) } else { office(command) }
    expect (command, reply) == (command, expected else "ok")
  }
}

// ## Car 5 in the example plant

pub const old_loom = "fit 5 wiring 1\nseat-loom LOOM-A 1 - base/8 when HEATED"
pub const new_loom = "fit 5 wiring 1\nseat-loom LOOM-B 1 - EC-7/4 when HEATED"

// Whether car 5 gets EC-7. It has to get both halves or neither.
pub fn has_change() -> Bool {
  has_seat = station("ask 5 seats").contains(" SEAT-HEATED-B ")
  expect has_seat or station("ask 5 seats").contains(" SEAT-HEATED ")
  expect station("ask 5 wiring") == if has_seat { new_loom } else { old_loom }
  has_seat
}

// ## Stopping

test "SIGTERM stops the server promptly" {
  with_server(() => {
    expect office("order 1 1") == "ok"
    since = checkpoint()
    send_sigterm()
    expect since.exit_codes() == [0] and checkpoint().at - since.at < 1000
  })
}
