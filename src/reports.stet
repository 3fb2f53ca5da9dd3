// What one reply to `check` says. It's put together a batch of cars at a time.
import ./forecast { Batch, Finding, Judged }
import ./names { CarNumber }
import ./spans { Span }

pub const max_listed = 100

// Cars in a batch share the reading of the lines, but those after the 100th that's listed are
// wasted, and so is a whole batch that runs out of time. So batches begin small.
const max_batch_size = 32
const batch_growth = 8

pub data Listed { car: CarNumber, finding: Finding }

pub data Report {
  checked: Int = 0,
  changed: Int = 0,
  listed: List<Listed> = [],
  next: CarNumber? = none,  // the first waiting car that isn't covered
}

// Covers the batch's cars, for as long as there's room to list another.
pub fn Report.add(edit self, batch: Batch) {
  claim takes_first(old self, self, batch, @checked - old @checked)

  for judged in batch.cars {
    if @is_full() {
      @next = judged.car
      return
    }

    @checked += 1
    match judged.verdict {
      :same_parts => {}
      :other_parts => @changed += 1
      :listed(finding) => @listed.push(Listed { car: judged.car, finding })
    }
  }

  @next = batch.next
}

fn Report.is_full(self) -> Bool { @listed.size >= max_listed }

// The first batch is one car. `later_batch` returns none if there's no time for it.
pub fn put_together<E>(
  range: Span,
  first_batch: Batch,
  later_batch: fn(Span, Size) -> Batch? fails E,
) -> Report fails E {
  var report = Report {}
  report.add(first_batch)
  while report.next is some(first) and not report.is_full() {
    size = min(batch_growth * report.checked, max_batch_size)
    report.add(later_batch(Span { ..range, first }, size) else break)
  }

  report
}

// ## What the claim means

// The report has gained the batch's first cars, each as its verdict says, and names the very next
// one. It only leaves any out once it lists 100.
spec fn takes_first(before: Report, after: Report, batch: Batch, taken: Int) -> Bool {
  if not 0 <= taken <= batch.cars.size { return false }
  covered = batch.cars[..taken]
  after.changed == before.changed + covered.count(each => each.verdict is :other_parts)
    and after.listed == before.listed + covered.filter_map(listing)
    and after.listed.size <= max(before.listed.size, 100)
    and if taken < batch.cars.size {
      after.next == batch.cars[taken].car and after.listed.size >= 100
    } else {
      after.next == batch.next
    }
}

spec fn listing(judged: Judged) -> Listed? {
  if judged.verdict is :listed(finding) { Listed { car: judged.car, finding } } else { none }
}
