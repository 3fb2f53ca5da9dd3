// Parses a datagram into a request. README.md describes the protocol.
import ./access { Role }
import ./names { CarNumber, OptionCode, Version }
import ./refusal { Refusal }
import ./state { Order }

pub const max_request_size = 8_192
const max_tag_size = 32

// The client chooses the tag, and the reply begins with it.
pub data Envelope { tag: Str, token: Str, command: Str }

pub type Request = order(CarNumber, Order)

// Who may make a request.
pub fn Request.role(self) -> Role {
  match self {
    :order(_, _) => :office
  }
}

// Returns none for a datagram that isn't in this protocol. That gets no reply, since two servers
// that answered each other's errors would never stop. No reply's second word is as long as a token.
pub fn open_envelope(datagram: [u8]) -> Envelope? {
  (tag, rest) = (try datagram.utf8()).cut(' ')
  (token, command) = (try rest).cut(' ')
  if not 1 <= tag.size <= max_tag_size or not tag.bytes.all(c => c is '!'..='~') { return none }
  if not access.looks_like_token(token) { return none }
  Envelope { tag, token, command: try command }
}

pub fn parse(command: Str) -> Request fails Refusal {
  words = command.words().list()
  match words {
    ["order", car, version, ..] => {
      :order(car_number(car), Order {
        version: version_number(version),
        options: options(words[3..]),
      })
    }
    else => fail :bad("command")
  }
}

fn number(word: Str, field: Str) -> Int fails Refusal {
  Int.of(word.to_u64() else fail :bad(field)) else fail :bad(field)
}

fn car_number(word: Str) -> CarNumber fails Refusal {
  CarNumber.of(number(word, "car")) else fail :bad("car")
}

fn version_number(word: Str) -> Version fails Refusal {
  Version.of(number(word, "version")) else fail :bad("version")
}

fn options(words: [Str]) -> List<OptionCode> fails Refusal {
  var codes = List<OptionCode>()
  for word in words { codes.push(OptionCode.of(word) else fail :bad("option")) }
  codes.sort()
  codes.dedup()
  codes
}
