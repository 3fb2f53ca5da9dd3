// Makes the checks of whole cars take turns. One is slow, holds up every write, and is done afresh
// each time that a station asks about a stopped car. If they queued with the writes, a station that
// kept asking would leave no time for its car's correction, or for any other car.
import server/slots
import ./names { CarNumber, Name }

// A client has long since sent its request again by this time.
pub const max_wait = 10s

// The request didn't get a turn, and may be sent again.
pub type Busy {}

// A request that's waiting holds one of the server's tasks, and one station mustn't hold them all.
const asks_per_station = slots.Limit { name: "asks", max_per_key: 4 }

// Nor may the office's previews and checks. Together they stay well short of the 512 tasks that the
// server has under the usual limit on open files.
const office_requests_per_line = slots.Limit { name: "office", max_per_key: 200 }

// Lets in one ask about the car at a time, so that it has just one place in the line for checks.
pub fn at_car<R: Owned, E>(car: CarNumber, station: Name, work: fn() -> R fails E) -> R {
  slots.try_run(asks_per_station, "{car} {station}", () => in_turn("car {car}", work))
    else fail Busy {}
}

// Lets one check at a time join the writes, so that none of those waits for more.
pub fn to_check<R, E>(work: fn() -> R fails E) -> R { in_turn("checks", work) }

// Previews hold up no write, so they have a line of their own.
pub fn to_preview<R: Owned, E>(work: fn() -> R fails E) -> R { in_office_line("previews", work) }

// A `check` takes longer than either, so it doesn't wait in their lines.
pub fn to_look_ahead<R: Owned, E>(work: fn() -> R fails E) -> R {
  in_office_line("look aheads", work)
}

fn in_office_line<R: Owned, E>(line: Str, work: fn() -> R fails E) -> R {
  slots.try_run(office_requests_per_line, line, () => in_turn(line, work)) else fail Busy {}
}

// Under overload, a request that's too near its deadline to finish lets the others go first.
fn in_turn<R, E>(line: Str, work: fn() -> R fails E) -> R {
  slots.run_when_free(line, () => 1, max_wait, work) else fail Busy {}
}
