// An engineering change is a numbered list of lines, each of which is about one position.
import ./conditions { Condition }
import ./names { LineNumber, Name, Quantity, ToolSetting }

pub data LineId { change: Name, number: LineNumber }

pub LineId is Ordered

pub fn LineId.wording(self) -> Text { "{@change}/{@number}" }

// Without a condition, a rule is for every car.
pub data Rule { part: Name, quantity: Quantity, tool: ToolSetting, condition: Condition? }

pub type Action =
  | required(Condition?)  // The position needs a part on these cars.
  | fit(Rule)             // This part goes there.
  | retire(LineId)        // This line of another change no longer counts.

// A position's name only has to be unique at its station.
pub data Place { station: Name, position: Name }

pub data Line { place: Place, action: Action }
