// Compares the real code with a slow, plain model of a plant, over random runs of requests. The
// model edits a copy of the rule book for each car, and remembers what each started car was told.
import ./plant
import ./state { State }

type Car = Int where 1 <= it <= 4
type Edition = Int where 1 <= it <= 3
type Station = seats | wiring
type Change = seat | loom | badge
type Test = always | heated | unheated

data Row { id: Text, station: Station, position: Text, part: Text?, test: Test }

// A row with no part makes its position required.
fn row(id: Str, station: Station, position: Str, part: Text?, test: Test) -> Row {
  Row { id, station, position, part, test }
}

fn base_rows() -> List<Row> {
  [
    row("base/1", :seats, "driver", none, :always),
    row("base/2", :seats, "driver", "S-COLD", :unheated),
    row("base/3", :seats, "driver", "S-WARM", :heated),
    row("base/4", :wiring, "loom", none, :heated),
    row("base/5", :wiring, "loom", "L-WARM", :heated),
  ]
}

// `seat` is linked across both stations, and clashes with `loom` on a heated car. `badge` adds a
// position that has no part for an unheated car.
fn Change.added(self) -> List<Row> {
  match self {
    :seat => [
      row("seat/1", :seats, "driver", "S-NEW", :heated),
      row("seat/2", :wiring, "loom", "L-NEW", :heated),
    ]
    :loom => [row("loom/1", :wiring, "loom", "L-CHEAP", :heated)]
    :badge => [
      row("badge/1", :seats, "badge", none, :always),
      row("badge/2", :seats, "badge", "B", :heated),
    ]
  }
}

fn Change.retired(self) -> List<Row> {
  match self {
    :seat => [base_rows()[2], base_rows()[4]]
    :loom => [base_rows()[4]]
    :badge => []
  }
}

fn Test.clause(self) -> Str {
  match self {
    :always => ""
    :heated => "when HEATED"
    :unheated => "when not HEATED"
  }
}

fn Row.command(self) -> Text {
  action = if @part is some(part) { "fit {part} 1 -" } else { "required" }
  "line {@id.replace("/", " ")} {@station.name} {@position} {action} {@test.clause()}"
}

fn plant_with_drafts() -> State {
  var commands = base_rows().map(each => each.command())
  commands.push("release base 1 lines 5 from 1")
  for change in Change.all {
    for each in change.added() { commands.push(each.command()) }
    for i, each in change.retired() {
      number = change.added().size + 1 + i
      commands.push(
        "line {change.name} {number} {each.station.name} {each.position} retire {each.id}"
      )
    }

    // Each change begins on a car that's never built.
    commands.push(release_command(change, 1, 99, 99))
  }

  plant.state_after(commands.join("\n"))
}

fn release_command(change: Change, version: Int, first: Int, last: Int) -> Text {
  count = change.added().size + change.retired().size
  "release {change.name} {version} lines {count} from {first} through {last}"
}

type Model {
  orders: Map<Int, (Int, Bool?)> = Map(),        // a version, and whether the car is heated
  plans: Map<Change, (Int, List<Int>)> = Map(),  // a version, and the cars that get the change
  built: Map<Int, List<Row>> = Map(),            // each started car's parts
}

// `is_heated` is none for a cancellation.
fn Model.order(edit self, car: Int, version: Int, is_heated: Bool?) -> Bool {
  if is_heated is none and not @orders.has(car) { return false }
  if @orders.get(car) is some(current) {
    if current == (version, is_heated) { return true }
    if version <= current.0 or @built.has(car) { return false }
  }

  @orders[car] = (version, is_heated)
  true
}

fn Model.plan(edit self, change: Change, version: Int, cars: List<Int>) -> Bool {
  current = @plans.get(change) else (1, List<Int>())
  if current == (version, cars) { return true }
  if version <= current.0 { return false }
  if @built.any((car, _) => cars.has(car) != current.1.has(car)) { return false }
  @plans[change] = (version, cars)
  true
}

// Returns the car's parts at every station, or none if it has to stop.
fn Model.parts(self, car: Int, is_heated: Bool) -> List<Row>? {
  var book = base_rows()
  for change, (_, cars) in @plans {
    if not cars.has(car) { continue }
    book.retain(each => not change.retired().has(each))
    book.append(change.added())
  }

  book.retain(each => each.test is :always or (each.test is :heated) == is_heated)
  parts = book.filter(each => each.part is not none).sorted_by(each => each.position[..])
  required = book.filter(each => each.part is none).map(each => each.position).sorted()
  if parts.map(each => each.position) == required { parts } else { none }
}

// Returns the whole of a list of parts, and just the first word of any other reply.
fn Model.ask(edit self, car: Int, station: Station) -> Text {
  some((_, some(is_heated))) = @orders.get(car) else return "error"
  if not @built.has(car) { @built[car] = @parts(car, is_heated) else return "stop" }

  here = (@built.get(car) else panic("it has started")).filter(each => each.station == station)
  var reply = "fit {car} {station.name} {here.size}"
  for each in here {
    reason = if each.test is :always { "always" } else { each.test.clause() }
    reply.add("\n{each.position} {each.part else "?"} 1 - {each.id} {reason}")
  }

  reply
}

type Step =
  | order(Car, Edition, Bool)
  | cancel(Car, Edition)
  | release(Change, Edition, Car, Car)
  | withdraw(Change, Edition)
  | ask(Car, Station)

fn is_accepted(edit state: State, command: Str) -> Bool {
  plant.apply(edit state, command) catch _ { return false }
  true
}

fn real_ask(edit state: State, car: Int, station: Station) -> Text {
  reply = plant.answer(edit state, "ask {car} {station.name}") catch _ { return "error" }
  if reply.starts_with("stop ") { "stop" } else { reply }
}

test "the plant agrees with the model" (steps: List<Step>) {
  var state = plant_with_drafts(), model = Model {}
  for step in steps {
    match step {
      :order(car, version, is_heated) => {
        command = "order {car} {version} {if is_heated { "HEATED" } else { "" }}"
        expect is_accepted(edit state, command) == model.order(car, version, is_heated)
      }
      :cancel(car, version) => {
        expect is_accepted(edit state, "cancel {car} {version}") == model.order(car, version, none)
      }
      :release(change, edition, a, b) => {
        (first, last) = (min(a, b), max(a, b))
        cars = List.filled_by(last - first + 1, i => first + i)
        expect is_accepted(edit state, release_command(change, edition + 1, first, last))
          == model.plan(change, edition + 1, cars)
      }
      :withdraw(change, edition) => {
        expect is_accepted(edit state, "withdraw {change.name} {edition + 1}")
          == model.plan(change, edition + 1, [])
      }
      :ask(car, station) => expect real_ask(edit state, car, station) == model.ask(car, station)
    }
  }

  for car in 1..=4 {
    for station in Station.all {
      expect real_ask(edit state, car, station) == model.ask(car, station)
    }
  }
}
