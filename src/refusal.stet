// Why a request was refused. A refused request changes nothing.
import ./names { Version }

pub type Refusal =
  | denied  // The token is wrong, or isn't for this request.
  | bad(field: Text)  // This part of the request is missing, malformed or out of range.
  | stale(Version)  // The server has this version already, so a different edit needs a higher one.
  | line_differs  // The change already has another line with this number.
  | full  // There's no room for another line.

// What follows "error" in the reply.
pub fn Refusal.wording(self) -> Text {
  match self {
    :denied => "denied"
    :bad(field) => "bad {field}"
    :stale(version) => "stale {version}"
    :line_differs => "line-differs"
    :full => "full"
  }
}
