// Carries out a `check`, away from the queue of writes.
import server/store
import ./forecast { Batch }
import ./reports { Report }
import ./spans { Span }
import ./state { database, State }
import ./turns
import ./updates { Update }

pub fn check(range: Span, tried: [Update]) -> Report {
  turns.to_look_ahead(() => {
    // Every batch reads this one state, so that the reply describes one moment.
    moment = database.state()
    first = read_batch(moment, tried, range, 1)
    reports.put_together(range, first, (rest, size) => read_batch(moment, tried, rest, size))
  })
}

// The requests are tried afresh for each batch, since a table can't be passed out of a read.
fn read_batch(moment: Frozen<State>, tried: [Update], range: Span, size: Size) -> Batch {
  store.read_state(copy moment, now => forecast.batch(now, tried, range, size))
}
