// Passes a request to the code that carries it out, once its token has been accepted. A write gets
// its reply only when it's safely on disk.
import server/rules
import ./car_requests { ask, preview }
import ./changes
import ./look_ahead
import ./protocol { Request }
import ./refusal { Refusal }
import ./replies
import ./state { database, State }
import ./turns
import ./updates

// A `check` has to get past its first car however slow that is, and that can take twice as long as
// any other request.
pub fn timeout(request: Request) -> Duration {
  if request is :check(_, _) { 60s } else { turns.max_wait }
}

pub fn run(request: Request) -> Text {
  // Looking ahead writes nothing.
  claim if request is :preview(_, _, _) | :check(_, _) { save never called and ask never called }

  match request {
    :ask(car, station) => replies.answer("fit", car, station, ask(car, station))
    :preview(car, station, tried) => {
      replies.answer("preview", car, station, preview(car, station, tried))
    }
    :check(range, tried) => replies.report(look_ahead.check(range, tried))
    :line(id, line) => save(state => changes.add_line(edit state, id, line))
    :update(update) => save(state => updates.apply(edit state, update))
  }
}

pub fn save(apply: fn(edit State) fails Refusal) -> Text {
  database.change(rules.no_caller(), (state, _) => apply(edit state))
  "ok"
}
