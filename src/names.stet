// The names and numbers that requests are made of. Each one's range is part of its type, so it's
// checked once, where it's read from a datagram or from the disk.

pub const max_car_number = 999_999_999_999

// A car's place in the production sequence. It never wraps around.
pub type CarNumber = Int where 1 <= it <= max_car_number

// The sender counts its edits to one thing, so that a late datagram can't undo a newer one.
pub type Version = Int where it >= 1

// Codes are in capitals, so that no two of them differ only in case.
pub type OptionCode = Text where is_option_code(it)

fn is_option_code(text: Str) -> Bool {
  1 <= text.size <= 32 and text.bytes.all(c => c is 'A'..='Z' | '0'..='9' | '-' | '_')
}

// The name of a station, a position, a part or an engineering change.
pub type Name = Text where is_name(it)

fn is_name(text: Str) -> Bool {
  1 <= text.size <= 32
    and text.bytes.all(c => c is 'A'..='Z' | 'a'..='z' | '0'..='9' | '-' | '_' | '.')
}

pub type Quantity = Int where 1 <= it <= 999_999

// This is passed on to the station as it was written, as in `torque=45Nm,angle=90`.
pub type ToolSetting = Text where 1 <= it.size <= 64 and it.bytes.all(c => c is '!'..='~')

pub const max_line_number = 99_999

// The lines of an engineering change count from 1.
pub type LineNumber = Int where 1 <= it <= max_line_number
