// Carries out one request. A write gets its reply only once it's safely on disk.
import error
import server/rules
import ./cars
import ./protocol { Request }
import ./refusal { Refusal }
import ./state { database, State }

// Returns the reply to a datagram, or none if it's to be ignored.
pub fn reply_to(datagram: [u8]) -> Text? {
  envelope = try protocol.open_envelope(datagram)
  reply = run(protocol.parse(envelope.command)) catch e {
    match e {
      Refusal(refusal) => "error {refusal.wording()}"
      error.Error(failure) => {
        Log.line("can't use the store: {failure}")
        "error unavailable"
      }
    }
  }

  "{envelope.tag} {reply}\n"
}

fn run(request: Request) -> Text {
  match request {
    :order(car, order) => save(state => cars.place_order(edit state, car, order))
  }
}

fn save(apply: fn(edit State) fails Refusal) -> Text {
  database.change(rules.no_caller(), (state, _) => apply(edit state))
  "ok"
}
