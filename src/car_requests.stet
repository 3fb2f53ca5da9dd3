// Carries out an `ask` or a `preview`, in the queue that its car calls for.
import server/rules
import server/store
import ./answers { Answer }
import ./cars { Stage }
import ./names { CarNumber, Name }
import ./refusal { Refusal }
import ./state { database, StopHistory }
import ./turns
import ./updates { Update }

// Most requests are about a car that has started, and those don't wait for any write.
pub fn ask(car: CarNumber, station: Name) -> Answer {
  // Parts are only worked out for a car that has started, or by the write that starts it.
  claim never uses answers.for_station except [cars.answer_if_started, cars.ask]

  loop {
    match stage_of(car) {
      :no_order => fail Refusal.unknown_car
      :started => return turns.to_read(:station(station), () => started_answer(car, station))
      :waiting(history) => return inspect_in_turn(car, history, station) else continue
    }
  }
}

// Returns none if the car has started, stopped or been corrected while this request waited, since
// it then belongs in another queue.
fn inspect_in_turn(car: CarNumber, history: StopHistory, station: Name) -> Answer? {
  turns.at_car(car, history, station, () => {
    if stage_of(car) != :waiting(history) { return none }
    some(turns.to_inspect(history, () => { inspect_and_start(car, station) }))
  })
}

fn inspect_and_start(car: CarNumber, station: Name) -> Answer {
  database.change(rules.no_caller(), (state, tx) => {
    answer = cars.ask(edit state, car, station)

    // Noting a stop adds a row, but the station has to hear of it even when memory is short.
    if answer is :stop(_) { tx.allow_when_full() }
    answer
  })
}

fn stage_of(car: CarNumber) -> Stage {
  store.read_state(database.state(), state => cars.stage(state, car))
}

pub fn preview(car: CarNumber, station: Name, tried: [Update]) -> Answer {
  // A tried request can't change a started car's answer, but it may be refused.
  if tried.is_empty() and stage_of(car) is :started {
    return turns.to_read(:office, () => started_answer(car, station))
  }

  turns.to_preview(() => {
    store.read_state(
      database.state(),
      now => cars.preview(updates.try_out(now, tried), car, station),
    )
  })
}

fn started_answer(car: CarNumber, station: Name) -> Answer {
  store.read_state(database.state(), state => cars.answer_if_started(state, car, station))
    else panic("a car that has started stays so")
}
