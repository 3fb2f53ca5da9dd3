// Parses a datagram into a request. README.md describes the protocol.
import ./access { Role }
import ./conditions { Condition }
import ./lines { Action, Line, LineId, Place, Rule }
import ./names { CarNumber, LineNumber, Name, OptionCode, Quantity, ToolSetting, Version }
import ./refusal { Refusal }
import ./spans { Span }
import ./state { Order }
import ./updates { Update }

pub const max_request_size = 8_192
pub const max_tag_size = 32
const max_tried = 8
pub const max_condition_size = 800  // A reply quotes conditions, and has to fit in a datagram.

// The client chooses the tag, and the reply begins with it.
pub data Envelope { tag: Str, token: Str, command: Str }

pub type Request =
  | ask(car: CarNumber, station: Name)
  | preview(car: CarNumber, station: Name, tried: List<Update>)
  | check(range: Span, tried: List<Update>)
  | line(LineId, Line)
  | update(Update)

// Who may make a request.
pub fn Request.role(self) -> Role {
  match self {
    :ask(_, _) => :station
    :preview(_, _, _) | :check(_, _) | :line(_, _) | :update(_) => :office
  }
}

// Returns none for a datagram that isn't in this protocol. That gets no reply, since two servers
// that answered each other's errors would never stop. No reply's second word is as long as a token.
pub fn open_envelope(datagram: [u8]) -> Envelope? {
  claim if result is some(envelope) { envelope.tag.size <= max_tag_size }

  (tag, rest) = (try datagram.utf8()).cut(' ')
  (token, command) = (try rest).cut(' ')
  if not 1 <= tag.size <= max_tag_size or not tag.bytes.all(c => c is '!'..='~') { return none }
  if not access.looks_like_token(token) { return none }
  Envelope { tag, token, command: try command }
}

pub fn parse(command: Str) -> Request fails Refusal {
  // Every rule that's accepted is short enough for a reply to quote.
  claim if succeeds and result is :line(_, line) and line.action is :fit(rule) {
    if rule.condition is some(condition) { condition.wording().size <= max_condition_size }
  }

  words = command.words().list()
  match words {
    ["ask", car, station] => :ask(car_number(car), name(station, "station"))
    ["preview", car, station] | ["preview", car, station, "if", ..] => {
      :preview(car_number(car), name(station, "station"), tried_updates(words[3..]))
    }
    ["check", ..] => {
      end = next_if(words, 1)
      :check(span(words[1..end]), tried_updates(words[end..]))
    }
    ["line", change, line, station, position, ..] => {
      id = line_id(change, line)
      place = Place { station: name(station, "station"), position: name(position, "position") }
      :line(id, Line { place, action: action(words[5..]) })
    }
    else => :update(update(words))
  }
}

fn update(words: [Str]) -> Update fails Refusal {
  match words {
    ["order", car, version, ..] => {
      :order(car_number(car), Order {
        version: version_number(version),
        options: options(words[3..]),
      })
    }
    ["cancel", car, version] => :cancel(car_number(car), version_number(version))
    ["release", change, version, "lines", count, ..] => {
      :release(
        name(change, "change"),
        version_number(version),
        line_number(count),
        span(words[5..]),
      )
    }
    ["withdraw", change, version] => :withdraw(name(change, "change"), version_number(version))
    else => fail :bad("command")
  }
}

// Reads `[if REQUEST]…`.
fn tried_updates(words: [Str]) -> List<Update> fails Refusal {
  var tried = List<Update>(), rest = words
  while not rest.is_empty() {
    if tried.size == max_tried { fail :bad("command") }

    // A change may be named `if`, so the search for the next one begins after that name.
    from = if rest is [_, "release" | "withdraw", _, ..] { 3 } else { 1 }
    end = next_if(rest, from)
    tried.push(update(rest[1..end]))
    rest = rest[end..]
  }

  tried
}

// Returns the number of words if there's no other `if`.
fn next_if(words: [Str], from: Size) -> Size {
  from + (words[from..].find("if") else words.size - from)
}

fn span(words: [Str]) -> Span fails Refusal {
  (first, last) = match words {
    ["from", start] => (car_number(start), names.max_car_number)
    ["from", start, "through", end] => (car_number(start), car_number(end))
    else => fail :bad("cars")
  }

  if first > last { fail :bad("cars") }
  Span { first, last }
}

fn action(words: [Str]) -> Action fails Refusal {
  match words {
    ["required", ..] => :required(when_clause(words[1..]))
    ["fit", part, quantity, tool, ..] => {
      :fit(Rule {
        part: name(part, "part"),
        quantity: Quantity.of(number(quantity, "quantity")) else fail :bad("quantity"),
        tool: ToolSetting.of(tool) else fail :bad("tool"),
        condition: when_clause(words[4..]),
      })
    }
    ["retire", target] => {
      (change, line) = target.cut('/')
      :retire(line_id(change, line else fail :bad("target")))
    }
    else => fail :bad("action")
  }
}

fn when_clause(words: [Str]) -> Condition? fails Refusal {
  if words.is_empty() { return none }
  if words[0] != "when" { fail :bad("condition") }
  condition = conditions.parse(words[1..].join(" ")) else fail :bad("condition")
  if condition.wording().size > max_condition_size { fail :bad("condition") }
  condition
}

fn line_id(change: Str, line: Str) -> LineId fails Refusal {
  LineId { change: name(change, "change"), number: line_number(line) }
}

fn name(word: Str, field: Str) -> Name fails Refusal { Name.of(word) else fail :bad(field) }

fn line_number(word: Str) -> LineNumber fails Refusal {
  LineNumber.of(number(word, "line")) else fail :bad("line")
}

fn number(word: Str, field: Str) -> Int fails Refusal {
  Int.of(word.to_u64() else fail :bad(field)) else fail :bad(field)
}

fn car_number(word: Str) -> CarNumber fails Refusal {
  CarNumber.of(number(word, "car")) else fail :bad("car")
}

fn version_number(word: Str) -> Version fails Refusal {
  Version.of(number(word, "version")) else fail :bad("version")
}

fn options(words: [Str]) -> List<OptionCode> fails Refusal {
  var codes = List<OptionCode>()
  for word in words { codes.push(OptionCode.of(word) else fail :bad("option")) }
  codes.sort()
  codes.dedup()
  codes
}
