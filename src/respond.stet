// Turns a datagram into its reply, and lets a request through only with the right token.
import error
import tasks
import server/saved_state
import ./access { Role, Tokens }
import ./car_requests { ask }
import ./dispatch { run, save, timeout }
import ./protocol { Envelope, Request }
import ./refusal { Refusal }
import ./turns

// Returns the reply to a datagram, or none if it's to be ignored.
pub fn reply_to(datagram: [u8], tokens: Tokens) -> Text? {
  // A request is only carried out for the side that it belongs to.
  claim before run(request) {
    sender(datagram, tokens) == if request is :ask(_, _) { Role.station } else { Role.office }
  }

  // Only the office saves an order, a cancellation or a change. The only other write is a start.
  claim before save(_) { sender(datagram, tokens) == :office }
  claim before ask(_, _) { sender(datagram, tokens) == :station }
  claim never uses saved_state.Database.change except [save, ask]

  // A stranger's reply is made from its tag alone, so it tells nothing of a token or of the plant.
  claim match protocol.open_envelope(datagram) {
    none => result is none
    some(envelope) =>
      tokens.role_of(envelope.token) is not none or result == "{envelope.tag} error denied\n"
  }

  envelope = try protocol.open_envelope(datagram)
  reply = {
    request = permitted_request(envelope, tokens)
    tasks.limit_waits(timeout(request), () => run(request))
  } catch e {
    match e {
      Refusal(refusal) => "error {refusal.wording()}"
      turns.Busy(_) => "error unavailable"
      error.Error(failure) => {
        Log.line("can't use the store: {failure}")
        "error unavailable"
      }
    }
  }

  "{envelope.tag} {reply}\n"
}

spec fn sender(datagram: [u8], tokens: Tokens) -> Role? {
  tokens.role_of((try protocol.open_envelope(datagram)).token)
}

// A stranger only ever gets `denied`, which is shorter than the request. So a forged sender's
// address can't be used to flood someone else.
fn permitted_request(envelope: Envelope, tokens: Tokens) -> Request fails Refusal {
  claim if succeeds and result is not :ask(_, _) { tokens.role_of(envelope.token) == :office }
  claim if succeeds { tokens.role_of(envelope.token) is not none }

  role = tokens.role_of(envelope.token) else fail :denied
  request = protocol.parse(envelope.command)
  if role != request.role() { fail :denied }
  request
}
