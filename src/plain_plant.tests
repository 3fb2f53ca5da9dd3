// A slow, plain model of the whole protocol, written from README.md and NOTES.md. It shares no code
// with the server, and remembers what each started car was told, where the server works it out.

pub type Code = a | b | c

// Conditions come in pairs, of which every car meets just one.
pub table Test | wording: Str {
  a            | "A"
  not_a        | "not A"
  both         | "A and B"
  not_both     | "not (A and B)"
  mixed        | "C or (B and not A)"
  not_mixed    | "not C and (A or not B)"
}

fn Test.passes(self, codes: [Code]) -> Bool {
  (a, b, c) = (codes.has(:a), codes.has(:b), codes.has(:c))
  match self {
    :a => a
    :not_a => not a
    :both => a and b
    :not_both => not a or not b
    :mixed => c or (b and not a)
    :not_mixed => not c and (a or not b)
  }
}

pub type Deed = required(Test?) | fit(part: Text, test: Test?) | retire(id: Text)

pub data Row { change: Text, number: Int, station: Text, position: Text, deed: Deed }

pub fn Row.id(self) -> Text { "{@change}/{@number}" }

pub type Message =
  | ask(car: Int, station: Text)
  | preview(car: Int, station: Text, tried: List<Message>)
  | check(first: Int, last: Int, tried: List<Message>)
  | order(car: Int, version: Int, codes: List<Code>)
  | cancel(car: Int, version: Int)
  | line(Row)
  | release(change: Text, version: Int, count: Int, first: Int, last: Int)
  | withdraw(change: Text, version: Int)

fn clause(test: Test?) -> Text {
  if test is some(it) { "when {it.wording}" } else { "" }
}

fn if_clauses(tried: [Message]) -> Text { tried.map(each => " if {each.command()}").join("") }

pub fn Message.command(self) -> Text {
  match self {
    :ask(car, station) => "ask {car} {station}"
    :preview(car, station, tried) => "preview {car} {station}{if_clauses(tried)}"
    :check(first, last, tried) => "check from {first} through {last}{if_clauses(tried)}"
    :order(car, version, codes) =>
      "order {car} {version} {codes.map(code => code.name.upper_ascii()).join(" ")}"
    :cancel(car, version) => "cancel {car} {version}"
    :line(row) => {
      action = match row.deed {
        :required(test) => "required {clause(test)}"
        :fit(part, test) => "fit {part} {row.number} t{part} {clause(test)}"
        :retire(id) => "retire {id}"
      }

      "line {row.change} {row.number} {row.station} {row.position} {action}"
    }
    :release(change, version, count, first, last) =>
      "release {change} {version} lines {count} from {first} through {last}"
    :withdraw(change, version) => "withdraw {change} {version}"
  }
}

// What one station has to say about a car, as the lines of a reply.
pub data Sheet { parts: List<Text> = [], problems: List<Text> = [] }

pub data Model {
  rows: List<Row> = [],
  orders: Map<Int, (Int, List<Code>)> = Map(),  // a version, and the car's codes
  plans: Map<Text, (Int, List<Int>)> = Map(),   // a version, and the cars that get the change
  versions: Map<Int, Int> = Map(),              // the last that got `ok` for each car
  built: Map<Int, Map<Text, Sheet>> = Map(),
}

// An `error started` doesn't name its car, since any one that's affected would do.
pub fn Model.reply(edit self, message: Message) -> Text {
  match message {
    :ask(car, station) => {
      reply = @answer("fit", car, station)
      if reply.starts_with("fit ") { @built[car] = @sheets(car) }
      reply
    }
    :preview(car, station, tried) => {
      var after = copy self
      after.first_refusal(tried) else after.answer("preview", car, station)
    }
    :check(first, last, tried) => {
      var after = copy self
      after.first_refusal(tried) else @compare_with(after, first, last)
    }
    :order(car, version, codes) => @order(car, version, codes)
    :cancel(car, version) => @cancel(car, version)
    :line(row) => @add(row)
    :release(change, version, count, first, last) => {
      for number in 1..=count {
        if not @rows.any(row => row.id() == "{change}/{number}") {
          return "error missing-line {number}"
        }
      }

      if @rows.any(row => row.change == change and row.number > count) {
        return "error extra-lines"
      }

      @plan(change, version, List.filled_by(last - first + 1, i => first + i))
    }
    :withdraw(change, version) => {
      if not @plans.has(change) {
        if not @rows.any(row => row.change == change) { return "error unknown-change" }
        @rows.retain(row => row.change != change)
      }

      @plan(change, version, [])
    }
  }
}

// Sends these requests, as far as the first that's refused.
fn Model.first_refusal(edit self, tried: [Message]) -> Text? {
  for index, message in tried {
    reply = @reply(message)
    if reply != "ok" { return "error if {index + 1} {reply.trim_prefix("error ")}" }
  }

  none
}

// No shift has so many cars that a reply ends early.
fn Model.compare_with(self, after: Model, first: Int, last: Int) -> Text {
  var checked = 0, changed = 0, lines = List<Text>()
  for car in first..=last {
    if not after.orders.has(car) or after.built.has(car) { continue }
    checked += 1
    can_start_now = @orders.has(car) and @first_problem(car) is none
    if after.first_problem(car) is some(problem) {
      lines.push("\n{car} {if can_start_now { "breaks" } else { "stops" }} {problem}")
    } else if not can_start_now {
      lines.push("\n{car} mended")
    } else if @fitted(car) != after.fitted(car) {
      changed += 1
    }
  }

  "checked {checked} changed {changed} listed {lines.size} end{lines.join("")}"
}

fn Model.first_problem(self, car: Int) -> Text? {
  sheets = @sheets(car)
  if sheets.is_empty() { return "no-lines" }
  sheets.values().flat_map(sheet => sheet.problems).first()
}

// Each station, position, part, quantity and tool setting, without the rule behind it.
fn Model.fitted(self, car: Int) -> Set<Text> {
  var fitted = Set<Text>()
  for station, sheet in @sheets(car) {
    for line in sheet.parts { fitted.add("{station} {line.words().list()[..4].join(" ")}") }
  }

  fitted
}

fn Model.order(edit self, car: Int, version: Int, codes: List<Code>) -> Text {
  if @orders.get(car) == (version, codes) { return "ok" }
  if @built.has(car) { return "error started" }
  if @versions.get(car) is some(last) and version <= last { return "error stale {last}" }
  @orders[car] = (version, codes)
  @versions[car] = version
  "ok"
}

fn Model.cancel(edit self, car: Int, version: Int) -> Text {
  last = @versions.get(car) else return "error unknown-car"
  if @built.has(car) { return "error started" }
  if version < last or (version == last and @orders.has(car)) { return "error stale {last}" }
  @orders.swap_remove(car)
  @versions[car] = version
  "ok"
}

fn Model.add(edit self, row: Row) -> Text {
  if @rows.has(row) { return "ok" }
  if @rows.any(other => other.id() == row.id()) { return "error line-differs" }
  if @plans.has(row.change) { return "error not-draft" }
  if row.deed is :retire(id) {
    target = @rows.first_where(other => other.id() == id) else return "error bad target"
    is_elsewhere = target.station != row.station or target.position != row.position
    if is_elsewhere or target.change == row.change or target.deed is :retire(_) {
      return "error bad target"
    }
  }

  // A withdrawn change's plan has no cars.
  in_use = @rows
    .filter(other => @plans.get(other.change)?.1.is_empty() != true)
    .map(other => other.station)
  alike = in_use.filter(station => station.upper_ascii() == row.station.upper_ascii())
  if not in_use.has(row.station) and alike.min() is some(first) {
    return "error station-spelled {first}"
  }

  @rows.push(row)
  "ok"
}

fn Model.plan(edit self, change: Text, version: Int, cars: List<Int>) -> Text {
  current = @plans.get(change) else (0, List<Int>())
  if current == (version, cars) { return "ok" }
  if version <= current.0 { return "error stale {current.0}" }
  if @built.any((car, _) => cars.has(car) != current.1.has(car)) { return "error started" }
  @plans[change] = (version, cars)
  "ok"
}

fn Model.answer(self, heading: Str, car: Int, station: Text) -> Text {
  if not @orders.has(car) { return "error unknown-car" }
  sheets = @sheets(car)
  own = sheets.get(station) else return "error unknown-station"
  var problems = copy own.problems
  for other, sheet in sheets {
    if other != station { problems.append(sheet.problems) }
  }

  (word, lines) = if problems.is_empty() { (heading, own.parts) } else { ("stop", problems) }
  "{word} {car} {station} {lines.size}{lines.map(line => "\n{line}").join("")}"
}

fn Model.sheets(self, car: Int) -> Map<Text, Sheet> {
  if @built.get(car) is some(sheets) { return sheets }
  (_, codes) = @orders.get(car) else panic("the car has an order")
  book = @rows
    .filter(row => @plans.get(row.change) is some((_, cars)) and cars.has(car))
    .sorted_by(row => (row.station[..], row.position[..], row.change[..], row.number))

  var sheets = Map<Text, Sheet>()
  for (station, _), here in book.group_by(row => (row.station, row.position)) {
    sheets.get_or_insert(station, Sheet {}).add_position(here, codes)
  }

  sheets
}

fn Sheet.add_position(edit self, here: [Row], codes: [Code]) {
  place = "{here[0].station} {here[0].position}"
  var left = copy here
  for row in here {
    :retire(id) = row.deed else continue
    if not here.any(other => other.id() == id) {
      @problems.push("nothing-to-retire {place} {row.id()}")
      return
    }

    left.retain(other => other.id() != id)
  }

  is_required = left.any(row => row.deed is :required(test) and test?.passes(codes) != false)
  rules = left.filter(row => row.deed is :fit(_, test) and test?.passes(codes) != false)
  ids = rules.first_items(10).map(row => row.id()).join(" ")
  match (is_required, rules.size) {
    (false, 0) => {}
    (false, _) => @problems.push("not-required {place} {ids}")
    (true, 0) => @problems.push("no-match {place}")
    (true, 1) => {
      :fit(part, test) = rules[0].deed else panic("it's a rule")
      reason = if test is none { "always" } else { clause(test) }
      @parts.push("{rules[0].position} {part} {rules[0].number} t{part} {ids} {reason}")
    }
    (true, _) => @problems.push("several-matches {place} {ids}")
  }
}
