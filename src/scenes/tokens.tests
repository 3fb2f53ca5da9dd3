// Who may do what.
import server/scenarios { checkpoint, send_sigterm, start }
import ../main {
  office, office_token, old_loom, request, set_up, station, station_token, with_server,
}
import ../plant

with scenarios

// Each of these would be carried out for the office.
const office_commands = """
  preview 5 wiring
  preview 5 wiring if order 5 2 LHD
  check from 1
  check from 1 if order 5 2 LHD
  order 5 2 LHD
  cancel 5 2
  line EC-8 1 seats rear required
  release EC-7 1 lines 4 from 5
  withdraw base 2
  """

test "the server doesn't start with a token that's missing, short or shared" {
  with_server(() => {
    send_sigterm()
    since = checkpoint()
    (setting, other_token) = each(("OFFICE_TOKEN", station_token), ("STATION_TOKEN", office_token))
    start(["{setting}={each("", "short", "sixteen or more, with spaces", other_token)}"])
    expect since.exit_codes() == [2]
  })
}

test "only the office's token places an order, and a stranger learns nothing" {
  with_server(() => {
    expect station("order 1 5 LHD") == "error denied"
    expect request("stranger", "{office_token}0", "order 1 5 LHD") == "error denied"
    expect request("stranger", "{office_token}0", "nonsense") == "error denied"
    expect office("order 1 1 RHD") == "ok"
  })
}

test "a station's token is good for nothing but asking" {
  with_server(() => {
    set_up("{plant.example}\norder 5 1 HEATED LHD")
    for command in office_commands.lines() { expect station(command) == "error denied" }
    expect office("withdraw EC-8 1") == "error unknown-change"
    expect station("ask 5 wiring") == old_loom
  })
}

test "a stranger gets the same short reply, however near its token and whatever is stored" {
  with_server(() => {
    if each(false, true) { set_up("{plant.example}\norder 5 1 HEATED LHD") }
    for real in [station_token, office_token] {
      cut_short = real.first_bytes(real.size - 1)
      for token in ["{real}0", "{cut_short}x", cut_short, real.upper_ascii(), "x".repeat(16)] {
        for command in "{office_commands}\nask 5 wiring\nask 6 wiring\nnonsense".lines() {
          expect request("stranger", token, command) == "error denied"
        }
      }
    }
  })
}
