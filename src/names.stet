// The names and numbers that requests are made of. Each one's range is part of its type, so it's
// checked once, where it's read from a datagram or from the disk.

// A car's place in the production sequence. It never wraps around.
pub type CarNumber = Int where 1 <= it <= 999_999_999_999

// The sender counts its edits to one thing, so that a late datagram can't undo a newer one.
pub type Version = Int where it >= 1

// Codes are in capitals, so that no two of them differ only in case.
pub type OptionCode = Text where is_option_code(it)

fn is_option_code(text: Str) -> Bool {
  1 <= text.size <= 32 and text.bytes.all(c => c is 'A'..='Z' | '0'..='9' | '-' | '_')
}
