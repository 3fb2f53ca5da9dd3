// Carries out one request. A write gets its reply only once it's safely on disk.
import error
import tasks
import server/rules
import server/saved_state
import server/store
import ./access { Role, Tokens }
import ./answers { Answer }
import ./cars { Stage }
import ./changes
import ./look_ahead
import ./names { CarNumber, Name }
import ./protocol { Envelope, Request }
import ./refusal { Refusal }
import ./replies
import ./state { database, StopHistory, State }
import ./turns
import ./updates { Update }

// Returns the reply to a datagram, or none if it's to be ignored.
pub fn reply_to(datagram: [u8], tokens: Tokens) -> Text? {
  // A request is only carried out for the side that it belongs to.
  claim before run(request) {
    sender(datagram, tokens) == if request is :ask(_, _) { Role.station } else { Role.office }
  }

  // Only the office saves an order, a cancellation or a change. The only other write is a start.
  claim before save(_) { sender(datagram, tokens) == :office }
  claim before ask(_, _) { sender(datagram, tokens) == :station }
  claim never uses saved_state.Database.change except [save, ask]

  // A stranger's reply is made from its tag alone, so it tells nothing of a token or of the plant.
  claim match protocol.open_envelope(datagram) {
    none => result is none
    some(envelope) =>
      tokens.role_of(envelope.token) is not none or result == "{envelope.tag} error denied\n"
  }

  envelope = try protocol.open_envelope(datagram)
  reply = {
    request = permitted_request(envelope, tokens)
    tasks.limit_waits(timeout(request), () => run(request))
  } catch e {
    match e {
      Refusal(refusal) => "error {refusal.wording()}"
      turns.Busy(_) => "error unavailable"
      error.Error(failure) => {
        Log.line("can't use the store: {failure}")
        "error unavailable"
      }
    }
  }

  "{envelope.tag} {reply}\n"
}

spec fn sender(datagram: [u8], tokens: Tokens) -> Role? {
  tokens.role_of((try protocol.open_envelope(datagram)).token)
}

// A stranger only ever gets `denied`, which is shorter than the request. So a forged sender's
// address can't be used to flood someone else.
fn permitted_request(envelope: Envelope, tokens: Tokens) -> Request fails Refusal {
  claim if succeeds and result is not :ask(_, _) { tokens.role_of(envelope.token) == :office }
  claim if succeeds { tokens.role_of(envelope.token) is not none }

  role = tokens.role_of(envelope.token) else fail :denied
  request = protocol.parse(envelope.command)
  if role != request.role() { fail :denied }
  request
}

// A `check` has to get past its first car however slow that is, and that can take twice as long as
// any other request.
fn timeout(request: Request) -> Duration {
  if request is :check(_, _) { 60s } else { turns.max_wait }
}

fn run(request: Request) -> Text {
  // Looking ahead writes nothing.
  claim if request is :preview(_, _, _) | :check(_, _) { save never called and ask never called }

  match request {
    :ask(car, station) => replies.answer("fit", car, station, ask(car, station))
    :preview(car, station, tried) => {
      replies.answer("preview", car, station, preview(car, station, tried))
    }
    :check(range, tried) => replies.report(look_ahead.check(range, tried))
    :line(id, line) => save(state => changes.add_line(edit state, id, line))
    :update(update) => save(state => updates.apply(edit state, update))
  }
}

// Most requests are about a car that has started, and those don't wait for any write.
fn ask(car: CarNumber, station: Name) -> Answer {
  // Parts are only worked out for a car that has started, or by the write that starts it.
  claim never uses answers.for_station except [cars.answer_if_started, cars.ask]

  loop {
    match stage_of(car) {
      :no_order => fail Refusal.unknown_car
      :started => return turns.to_read(:station(station), () => started_answer(car, station))
      :waiting(history) => return inspect_in_turn(car, history, station) else continue
    }
  }
}

// Returns none if the car has started, stopped or been corrected while this request waited, since
// it then belongs in another queue.
fn inspect_in_turn(car: CarNumber, history: StopHistory, station: Name) -> Answer? {
  turns.at_car(car, history, station, () => {
    if stage_of(car) != :waiting(history) { return none }
    some(turns.to_inspect(history, () => { inspect_and_start(car, station) }))
  })
}

fn inspect_and_start(car: CarNumber, station: Name) -> Answer {
  database.change(rules.no_caller(), (state, tx) => {
    answer = cars.ask(edit state, car, station)

    // Noting a stop adds a row, but the station has to hear of it even when memory is short.
    if answer is :stop(_) { tx.allow_when_full() }
    answer
  })
}

fn stage_of(car: CarNumber) -> Stage {
  store.read_state(database.state(), state => cars.stage(state, car))
}

fn preview(car: CarNumber, station: Name, tried: [Update]) -> Answer {
  // A tried request can't change a started car's answer, but it may be refused.
  if tried.is_empty() and stage_of(car) is :started {
    return turns.to_read(:office, () => started_answer(car, station))
  }

  turns.to_preview(() => {
    store.read_state(
      database.state(),
      now => cars.preview(updates.try_out(now, tried), car, station),
    )
  })
}

fn started_answer(car: CarNumber, station: Name) -> Answer {
  store.read_state(database.state(), state => cars.answer_if_started(state, car, station))
    else panic("a car that has started stays so")
}

fn save(apply: fn(edit State) fails Refusal) -> Text {
  database.change(rules.no_caller(), (state, _) => apply(edit state))
  "ok"
}
