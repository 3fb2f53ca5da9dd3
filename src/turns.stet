// Makes the requests that read the rule book take turns, since each needs time and a copy of a
// station's lines. There's a line each for checks of whole cars, reads about started cars, previews
// and look aheads, and only the first in each line is worked on.
//
// A request that's waiting holds one of the server's tasks. So each kind has only so many places,
// and a flood of one kind can't take another's.
import server/slots
import ./intake
import ./names { CarNumber, Name }
import ./state { Prospect }

// A client has long since sent its request again by this time.
pub const max_wait = 10s

// The car may be corrected meanwhile, and its station then needs to ask again in a quicker line.
const max_wait_among_stopped = 2s

// The request didn't get a turn, and may be sent again.
pub type Busy {}

const asks_per_station = slots.Limit { name: "asks", max_per_key: 4 }
const asks_per_prospect = slots.Limit { name: "prospects", max_per_key: 1_000 }
const reads_per_caller = slots.Limit { name: "callers", max_per_key: 500 }
const reads_in_all = slots.Limit { name: "reads", max_per_key: 2_000 }
const office_requests_per_line = slots.Limit { name: "office", max_per_key: 200 }

// There are three prospects, and the office has two lines.
pub const max_waiting = 3 * asks_per_prospect.max_per_key
  + reads_in_all.max_per_key
  + 2 * office_requests_per_line.max_per_key

// Lets in one ask about the car at a time, so that it has just one place in the line for checks.
// Once its prospect has changed, new asks don't wait for the earlier ones.
pub fn at_car<R: Owned, E>(
  car: CarNumber,
  prospect: Prospect,
  station: Name,
  work: fn() -> R fails E,
) -> R {
  line = "{prospect.name} car {car}"
  if_room(asks_per_station, "{line} {station}", () => {
    if_room(asks_per_prospect, prospect.name, () => in_turn(line, work))
  })
}

// A check holds up every write, so only one at a time may join them. All the cars that have been
// told to stop share one place in this line, and those that can't have been mended share one place
// in the line for that.
pub fn to_check<R, E>(prospect: Prospect, work: fn() -> R fails E) -> R {
  match prospect {
    :unchecked => at_front("checks", work)
    :may_be_mended => to_check_again(work)
    :stopped => in_turn("stopped cars", max_wait_among_stopped, () => to_check_again(work))
  }
}

fn to_check_again<R, E>(work: fn() -> R fails E) -> R {
  in_turn("repeated checks", () => at_front("checks", work))
}

// A started car's answer only takes one station's lines. Each caller has one place in this line, so
// a station doesn't wait for all that the office or another station has sent.
pub fn to_read<R: Owned, E>(caller: Str, work: fn() -> R fails E) -> R {
  if_room(reads_per_caller, caller, () => {
    if_room(reads_in_all, "", () => in_turn("reads by {caller}", () => at_front("reads", work)))
  })
}

// Previews hold up no write, so they have a line of their own.
pub fn to_preview<R: Owned, E>(work: fn() -> R fails E) -> R { in_office_line("previews", work) }

// A `check` takes longer than either, so it doesn't wait in their lines.
pub fn to_look_ahead<R: Owned, E>(work: fn() -> R fails E) -> R {
  in_office_line("look aheads", work)
}

fn in_office_line<R: Owned, E>(line: Str, work: fn() -> R fails E) -> R {
  if_room(office_requests_per_line, line, () => at_front(line, work))
}

// The last wait before the work itself.
fn at_front<R, E>(line: Str, work: fn() -> R fails E) -> R {
  in_turn(line, () => {
    intake.give_way()
    work()
  })
}

fn if_room<R: Owned, E>(limit: slots.Limit, key: Str, work: fn() -> R fails E) -> R {
  slots.try_run(limit, key, work) else fail Busy {}
}

// Under overload, a request that's too near its deadline to finish lets the others go first.
fn in_turn<R, E>(line: Str, timeout: Duration = max_wait, work: fn() -> R fails E) -> R {
  slots.run_when_free(line, () => 1, timeout, work) else fail Busy {}
}
