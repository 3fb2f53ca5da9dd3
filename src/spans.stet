// The cars that an engineering change is for.
import ./names { CarNumber }

// Both ends are included.
pub data Span { first: CarNumber, last: CarNumber } where first <= last

pub fn covers(cars: Span?, car: CarNumber) -> Bool {
  cars is some(span) and span.first <= car <= span.last
}

// The cars that would gain or lose a change if it were moved from one span to the other.
pub fn difference(a: Span?, b: Span?) -> List<Span> {
  claim every car: CarNumber {
    result.any(span => covers(span, car)) == (covers(a, car) != covers(b, car))
  }

  outside(a, b) + outside(b, a)
}

// The parts of `kept` that lie before and after `removed`.
fn outside(kept: Span?, removed: Span?) -> List<Span> {
  span = kept else return []
  gap = removed else return [span]
  var parts = List<Span>()
  if span.first < gap.first {
    parts.push(Span { ..span, last: min(span.last, gap.first - 1) })
  }

  if span.last > gap.last {
    parts.push(Span { ..span, first: max(span.first, gap.last + 1) })
  }

  parts
}
