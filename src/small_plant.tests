// Compares the real code with the model in plain_plant.tests, on generated requests about four cars
// and three fixed changes. With so few, requests collide far more often than in shifts.tests, and a
// run that fails is shrunk to a few steps.
import ./plain_plant { Deed, Message, Model, Row }
import ./plant { answer_like_model }
import ./state { State }

type Car = Int where 1 <= it <= 4
type Edition = Int where 1 <= it <= 3
type Station = seats | wiring
type Change = seat | loom | badge

// A station, a position, and what a line says about it.
type Item = (Text, Text, Deed)

// The code A stands for heated seats.
const base: List<Item> = [
  ("seats", "driver", :required(none)),
  ("seats", "driver", :fit("S-COLD", :not_a)),
  ("seats", "driver", :fit("S-WARM", :a)),
  ("wiring", "loom", :required(:a)),
  ("wiring", "loom", :fit("L-WARM", :a)),
]

// `seat` is linked across both stations, and clashes with `loom` on a heated car. `badge` adds a
// position that has no part for an unheated car.
fn Change.items(self) -> List<Item> {
  match self {
    :seat => [
      ("seats", "driver", :fit("S-NEW", :a)),
      ("wiring", "loom", :fit("L-NEW", :a)),
      ("seats", "driver", :retire("base/3")),
      ("wiring", "loom", :retire("base/5")),
    ]
    :loom => [("wiring", "loom", :fit("L-CHEAP", :a)), ("wiring", "loom", :retire("base/5"))]
    :badge => [("seats", "badge", :required(none)), ("seats", "badge", :fit("B", :a))]
  }
}

// A change's lines, and then its release from this car through car 99.
fn upload(change: Str, items: [Item], first_car: Int) -> List<Message> {
  var messages = List<Message>()
  for i, (station, position, deed) in items {
    messages.push(:line(Row { change, number: i + 1, station, position, deed }))
  }

  messages.push(:release(change, 1, items.size, first_car, 99))
  messages
}

type Step =
  | order(Car, Edition, is_heated: Bool)
  | cancel(Car, Edition)
  | release(Change, Edition, Car, Car)
  | withdraw(Change, Edition)
  | ask(Car, Station)

// Each change has already used version 1.
fn Step.message(self) -> Message {
  match self {
    :order(car, version, is_heated) => :order(car, version, if is_heated { [:a] } else { [] })
    :cancel(car, version) => :cancel(car, version)
    :release(change, edition, a, b) =>
      :release(change.name, edition + 1, change.items().size, min(a, b), max(a, b))
    :withdraw(change, edition) => :withdraw(change.name, edition + 1)
    :ask(car, station) => :ask(car, station.name)
  }
}

test "a small plant agrees with the model" (steps: List<Step>) {
  var state = State {}, model = Model {}

  // Each change begins on a car that's never built.
  set_up =
    upload("base", base, 1) + Change.all.flat_map(each => upload(each.name, each.items(), 99))
  for message in set_up {
    expect answer_like_model(edit state, edit model, message) == "ok"
  }

  for step in steps {
    _ = answer_like_model(edit state, edit model, step.message())
  }

  for car in 1..=4 {
    for station in Station.all {
      _ = answer_like_model(edit state, edit model, :ask(car, station.name))
    }
  }
}
