// Makes the requests that read the rule book take turns, since each needs time and a copy of a
// station's rules. Each of these has a queue, and only the first in each queue is worked on:
// - an inspection, in which an `ask` goes through every station to see whether its car can start
// - a read of one station's parts, for a car that has started
// - any other `preview`
// - a `check`, which looks ahead at many cars
//
// A request that's waiting holds one of the server's tasks. So each kind has only so many places,
// and a flood of one kind can't take another's.
import server/slots
import ./intake
import ./names { CarNumber, Name }
import ./state { StopHistory }

// A client has long since sent its request again by this time.
pub const max_wait = 10s

// The car may be corrected meanwhile, and its station then needs to ask again in a quicker queue.
const max_wait_among_stopped = 2s

// The request didn't get a turn, and may be sent again.
pub type Busy {}

const asks_per_station = slots.Limit { name: "asks", max_per_key: 4 }
const asks_per_history = slots.Limit { name: "histories", max_per_key: 1_000 }
const reads_per_caller = slots.Limit { name: "callers", max_per_key: 500 }
const reads_in_all = slots.Limit { name: "reads", max_per_key: 2_000 }
const office_requests_per_queue = slots.Limit { name: "office", max_per_key: 200 }

type OfficeQueue = previews | look_aheads

// Each request that's waiting counts against just one of these three limits.
pub const max_waiting = StopHistory.all.size * asks_per_history.max_per_key
  + reads_in_all.max_per_key
  + OfficeQueue.all.size * office_requests_per_queue.max_per_key

// Lets in one ask about the car at a time, so that it has just one place in the queue for
// inspections. Once its stop history has changed, new asks don't wait for the earlier ones.
pub fn at_car<R: Owned, E>(
  car: CarNumber,
  history: StopHistory,
  station: Name,
  work: fn() -> R fails E,
) -> R {
  queue = "{history.name} car {car}"
  if_room(asks_per_station, "{queue} {station}", () => {
    if_room(asks_per_history, history.name, () => in_turn(queue, work))
  })
}

// An inspection holds up every write, so only one at a time may join them. All the cars that have
// been told to stop share one place in this queue, and those that can't have been mended share one
// place in the queue for that.
pub fn to_inspect<R, E>(history: StopHistory, work: fn() -> R fails E) -> R {
  match history {
    :not_stopped => at_front("inspections", work)
    :may_be_mended => to_inspect_again(work)
    :stopped => in_turn("stopped cars", max_wait_among_stopped, () => to_inspect_again(work))
  }
}

fn to_inspect_again<R, E>(work: fn() -> R fails E) -> R {
  in_turn("repeated inspections", () => at_front("inspections", work))
}

pub type Caller = office | station(Str)

// Each caller has one place in this queue, so a station doesn't wait for all that the office or
// another station has sent.
pub fn to_read<R: Owned, E>(caller: Caller, work: fn() -> R fails E) -> R {
  // The prefixes differ, so no station's name can put it in the office's queue.
  own_queue = match caller {
    :office => "office's reads"
    :station(name) => "reads by {name}"
  }

  if_room(reads_per_caller, own_queue, () => {
    if_room(reads_in_all, "", () => in_turn(own_queue, () => at_front("reads", work)))
  })
}

// Previews hold up no write, so they have a queue of their own.
pub fn to_preview<R: Owned, E>(work: fn() -> R fails E) -> R { in_office_queue(:previews, work) }

// A `check` takes longer than either, so it doesn't wait in their queues.
pub fn to_look_ahead<R: Owned, E>(work: fn() -> R fails E) -> R {
  in_office_queue(:look_aheads, work)
}

fn in_office_queue<R: Owned, E>(queue: OfficeQueue, work: fn() -> R fails E) -> R {
  if_room(office_requests_per_queue, queue.name, () => at_front(queue.name, work))
}

// The last wait before the work itself.
fn at_front<R, E>(queue: Str, work: fn() -> R fails E) -> R {
  in_turn(queue, () => {
    intake.give_way()
    work()
  })
}

fn if_room<R: Owned, E>(limit: slots.Limit, key: Str, work: fn() -> R fails E) -> R {
  slots.try_run(limit, key, work) else fail Busy {}
}

// Under overload, a request that's too near its deadline to finish lets the others go first.
fn in_turn<R, E>(queue: Str, timeout: Duration = max_wait, work: fn() -> R fails E) -> R {
  slots.run_when_free(queue, () => 1, timeout, work) else fail Busy {}
}
