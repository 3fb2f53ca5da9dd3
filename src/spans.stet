// The cars that an engineering change is for.
import ./names { CarNumber }

// Both ends are included.
pub data Span { first: CarNumber, last: CarNumber } where first <= last

pub fn covers(cars: Span?, car: CarNumber) -> Bool {
  cars is some(span) and span.first <= car <= span.last
}
