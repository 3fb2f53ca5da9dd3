// Runs requests on a plain State, with no server.
import ./cars
import ./changes
import ./forecast
import ./plain_plant { Message, Model }
import ./protocol
import ./refusal { Refusal }
import ./replies
import ./reports
import ./state { State }
import ./updates

// Returns the reply to any request. A refusal is a failure.
pub fn answer(edit state: State, command: Str) -> Text {
  match protocol.parse(command) {
    :ask(car, station) => replies.answer("fit", car, station, cars.ask(edit state, car, station))
    :preview(car, station, tried) => {
      after = updates.try_out(state, tried)
      replies.answer("preview", car, station, cars.preview(after, car, station))
    }
    :check(range, tried) => {
      first = forecast.batch(state, tried, range, 1)
      replies.report(
        reports.put_together(range, first, (rest, size) => forecast.batch(state, tried, rest, size))
      )
    }
    :line(id, line) => {
      changes.add_line(edit state, id, line)
      "ok"
    }
    :update(update) => {
      updates.apply(edit state, update)
      "ok"
    }
  }
}

// For a test that has no use for the reply.
pub fn apply(edit state: State, command: Str) { _ = answer(edit state, command) }

pub fn state_after(commands: Str) -> State {
  var state = State {}
  for command in commands.lines() { apply(edit state, command) }
  state
}

pub fn example_with(commands: Str) -> State { state_after("{example}\n{commands}") }

// Two stations, with rules from car 1 on. EC-7 is a draft, which links a new seat to a new harness.
pub const example = """
  line base 1 seats driver required
  line base 2 seats driver fit SEAT-PLAIN 1 45Nm when not HEATED and not SPORT
  line base 3 seats driver fit SEAT-HEATED 1 45Nm when HEATED and LHD and not SPORT
  line base 4 seats driver fit SEAT-SPORT 1 50Nm when SPORT
  line base 5 seats bolts required
  line base 6 seats bolts fit M10 4 -
  line base 7 wiring seat-loom required when HEATED
  line base 8 wiring seat-loom fit LOOM-A 1 - when HEATED
  release base 1 lines 8 from 1
  line EC-7 1 seats driver retire base/3
  line EC-7 2 seats driver fit SEAT-HEATED-B 1 45Nm when HEATED and not SPORT
  line EC-7 3 wiring seat-loom retire base/8
  line EC-7 4 wiring seat-loom fit LOOM-B 1 - when HEATED
  """

// ## Against the model

// Gives the request to both, and returns the reply, which has to be the same from each.
pub fn answer_like_model(edit state: State, edit model: Model, message: Message) -> Text {
  command = message.command()
  reply = answer(edit state, command) catch refusal { "error {without_car(refusal)}" }
  expect (command, reply) == (command, model.reply(message))
  reply
}

// The model doesn't say which started car is in the way.
fn without_car(refusal: Refusal) -> Text {
  if refusal.wording().contains("started ") {
    refusal.wording().cut_last(' ').0
  } else {
    refusal.wording()
  }
}
