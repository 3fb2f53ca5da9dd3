import random
import ./forecast { Verdict }

// Up to 500 cars with gaps between them, of which a few, many or all are to be listed.
fn waiting_cars(edit rng: random.Rng) -> List<Judged> {
  verdicts: List<Verdict> = [
    :listed(:mended),
    :listed(:stops("no-lines")),
    :other_parts,
    :same_parts,
  ]
  spread = 1 + rng.below(9)
  var cars = List<Judged>(), car = 0
  for _ in 0..rng.below(500) {
    car += 1 + rng.below(3)
    cars.push(Judged { car, verdict: verdicts[min(rng.below(spread), 3)] })
  }

  cars
}

fn batch_of(cars: [Judged], range: Span, size: Size) -> Batch {
  rest = cars.filter(judged => range.first <= judged.car <= range.last)
  Batch { cars: rest.first_items(size), next: rest.get(size)?.car }
}

test "following `next` covers each car once, whenever the time runs out" (seed: u64) {
  var rng = random.new(seed)
  cars = waiting_cars(edit rng)
  patience = 1 + rng.below(30)

  var range = Span { first: 1, last: 9_999 }, done = 0
  loop {
    var is_late = false
    report = put_together(range, batch_of(cars, range, 1), (rest, size) => {
      is_late = rng.below(patience) == 0
      if is_late { none } else { batch_of(cars, rest, size) }
    })

    covered = cars[done..done + report.checked]
    done += report.checked
    expect report.next == cars.get(done)?.car
    expect report.changed == covered.count(judged => judged.verdict is :other_parts)
    expect report.listed.map(each => Judged { car: each.car, verdict: :listed(each.finding) })
      == covered.filter(judged => judged.verdict is :listed(_))

    expect report.listed.size <= 100
    if report.listed.size == 100 { expect covered.last()?.car == report.listed.last()?.car }
    range = Span { ..range, first: report.next else break }
    expect report.checked >= 1 and (is_late or report.listed.size == 100)
  }
}
