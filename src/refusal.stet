// Why a request was refused. A refused request changes nothing. A reply spells these with `-` for
// `_`, and README.md lists them for a client's author.
import ./names { CarNumber, LineNumber, Name, Version }

pub type Refusal =
  | denied  // The token is wrong, or isn't for this request.
  | bad(field: Text)  // This part of the request is missing, malformed or out of range.
  | stale(Version)  // The server has this version already, so a different edit needs a higher one.
  | line_differs  // The change already has another line with this number.
  | full  // There's no room for another line.
  | station_spelled(Name)  // Other lines have the station's name with these capitals.
  | not_draft  // The change has been released or withdrawn, so it takes no more lines.
  | missing_line(LineNumber)  // This is the first line of the change that hasn't arrived.
  | extra_lines  // The change has more lines than the release says.
  | unknown_change  // No line of the change has arrived.
  | unknown_car  // The car has no order. To a `cancel`, it has never had one.
  | unknown_station  // No line that's in force for the car names this station.
  | started(CarNumber)  // The request would affect this car, which has started.
  | tried(number: Int, reason: Refusal)  // This tried request, counting from 1, would be refused.

// What follows "error" in the reply.
pub fn Refusal.wording(self) -> Text {
  match self {
    :denied => "denied"
    :bad(field) => "bad {field}"
    :stale(version) => "stale {version}"
    :line_differs => "line-differs"
    :full => "full"
    :station_spelled(station) => "station-spelled {station}"
    :not_draft => "not-draft"
    :missing_line(number) => "missing-line {number}"
    :extra_lines => "extra-lines"
    :unknown_change => "unknown-change"
    :unknown_car => "unknown-car"
    :unknown_station => "unknown-station"
    :started(car) => "started {car}"
    :tried(number, reason) => "if {number} {reason.wording()}"
  }
}
