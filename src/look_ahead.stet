// Carries out a `check` in time for its reply, away from the queue of writes.
import error
import tasks
import server/store
import ./forecast { Batch }
import ./reports { Report }
import ./spans { Span }
import ./state { database, State }
import ./turns
import ./updates { Update }

// One that has waited long for its turn gets less time, so that a queue of them soon clears.
const work_time = 1.5s
const reply_time = 3s

pub fn check(range: Span, tried: [Update]) -> Report {
  arrival = Clock.monotonic()
  turns.to_look_ahead(() => {
    deadline = min(Clock.monotonic() + work_time, arrival + reply_time)

    // Every batch reads this one state, so that the reply describes one moment.
    moment = database.state()
    first = read_batch(moment, tried, range, 1)
    reports.put_together(range, first, (rest, size) => {
      if_in_time(deadline, () => read_batch(moment, tried, rest, size))
    })
  })
}

// The requests are tried afresh for each batch, since a table can't be passed out of a read.
fn read_batch(moment: Frozen<State>, tried: [Update], range: Span, size: Size) -> Batch {
  store.read_state(copy moment, now => forecast.batch(now, tried, range, size))
}

// A read that's still going at the deadline is stopped partway.
fn if_in_time<E>(deadline: MonotonicTime, read: fn() -> Batch fails E | error.Error) -> Batch? {
  time_left = deadline - Clock.monotonic()
  if time_left <= 0s { return none }
  tasks.limit_waits(time_left, () => {
    some(read()) catch error.Error(failure) {
      if tasks.is_canceled() { none } else { fail failure }
    }
  })
}
