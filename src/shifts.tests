// Plays random shifts on the real code and on the model in plain_plant.tests, and compares every
// reply. The office writes new changes as it goes, and sometimes slips. The network loses its
// datagrams, repeats them and delivers them late.
import random
import ./plain_plant { Code, Deed, Message, Model, Row, Test }
import ./plant
import ./state { State }

const stations = ["axle", "doors", "roof", "seats", "trim", "wiring"]
const positions = ["left", "front", "right"]
const last_car = 12

type Shift {
  rng: random.Rng,
  state: State = State {},
  model: Model = Model {},
  sent: List<Message> = [],           // every datagram so far, whether or not it arrived
  changes: List<List<Message>> = [],  // each change's lines, and then its release
  current: List<Row> = [],            // the lines that the office hasn't retired yet
  seen: Set<Text> = Set(),            // the kinds of reply so far
}

fn Shift.deliver(edit self, message: Message) {
  reply = plant.answer_like_model(edit @state, edit @model, message)
  for line in reply.lines() { @seen.add(line.trim_prefix("error ").cut(' ').0) }
  if message is :cancel(_, _) { @seen.add("cancel:{reply.trim_prefix("error ").cut(' ').0}") }
  if reply.starts_with("checked ") {
    for word in reply.words() { @seen.add("check:{word}") }
    if not reply.contains(" changed 0 ") { @seen.add("check:other-parts") }
  }
}

fn Shift.one_in(edit self, n: Int) -> Bool { @rng.below(n) == 0 }

fn Shift.send(edit self, message: Message) {
  @sent.push(message)
  if not @one_in(25) { @deliver(message) }
}

// What a position is to need from now on. Unless the office slips, each car has just one part
// there.
fn Shift.new_deeds(edit self) -> List<Deed> {
  pair = 2 * @rng.below(3)
  (test, opposite) = (Test.all[pair], Test.all[pair + 1])
  (part, other) = ("P{@rng.below(99)}", "P{@rng.below(99)}")
  var deeds: List<Deed> = match @rng.below(4) {
    0 => []
    1 => [:required(none), :fit(part, none)]
    2 => [:fit(part, test), :required(test)]
    else => [:required(none), :fit(part, test), :fit(other, opposite)]
  }

  if not deeds.is_empty() and @one_in(25) { _ = deeds.remove(@rng.below(deeds.size)) }
  if @one_in(40) { deeds.push(:fit(other, test)) }
  deeds
}

// Replaces all that's at a few positions, whichever changes put it there.
fn Shift.write_change(edit self, place_count: Int, first_car: Int) {
  change = "EC-{@changes.size}"
  var rows = List<Row>(), places = Set<(Text, Text)>()
  for _ in 0..place_count {
    places.add((stations[@rng.below(stations.size)], positions[@rng.below(positions.size)]))
  }

  for (station, position) in places {
    replaced = @current.filter(row => row.station == station and row.position == position)
    @current.retain(row => not replaced.has(row))
    for deed in replaced.map(row => Deed.retire(row.id())) + @new_deeds() {
      rows.push(Row { change, number: rows.size + 1, station, position, deed })
    }
  }

  if rows.is_empty() { return }
  @current.append(rows.filter(row => row.deed is not :retire(_)))
  var messages = rows.map(row => Message.line(row))
  if @one_in(3) { @rng.shuffle(edit messages) }
  messages.push(:release(change, 1, rows.size, first_car, last_car))
  @changes.push(messages)
  for message in messages {
    if message is :release(_, _, _, _, _) { @look_ahead([message]) }
    @send(message)
  }
}

// Moves, withdraws or sends again an earlier change, or gets one of its lines or its count wrong.
fn Shift.revisit_change(edit self) {
  messages = copy @rng.choice(@changes) else return
  :line(row) = messages[@rng.below(messages.size - 1)] else panic("only the last is a release")
  (version, count) = (1 + @rng.below(4), messages.size - 1)
  (a, b) = (1 + @rng.below(last_car), 1 + @rng.below(last_car))
  match @rng.below(9) {
    0 => @send(:release(row.change, version, count, min(a, b), max(a, b)))
    1 => @send(:withdraw(row.change, version))
    2 => @send(:release(row.change, version, max(count - 1, 1), a, last_car))
    3 => @send(:line(Row { ..row, number: row.number + @rng.below(2) * count, position: "left" }))
    4 => @send(:withdraw("EC-{@changes.size}", version))
    else => for message in messages { @send(message) }
  }
}

fn Shift.new_order(edit self, car: Int, version: Int) -> Message {
  var codes = List<Code>()
  for code in Code.all {
    if @one_in(2) { codes.push(code) }
  }

  :order(car, version, codes)
}

fn Shift.order(edit self, car: Int, version: Int) { @send(@new_order(car, version)) }

// A cancellation, and often another order for the same number.
fn Shift.change_of_mind(edit self, car: Int) -> List<Message> {
  version = 1 + @rng.below(5)
  var messages: List<Message> = [:cancel(car, version)]
  if not @one_in(3) { messages.push(@new_order(car, version + @rng.below(3))) }
  messages
}

// Up to three requests, about cars from `front` on.
fn Shift.ideas(edit self, front: Int) -> List<Message> {
  var ideas = List<Message>()
  for _ in 0..@rng.below(4) {
    messages = copy @rng.choice(@changes) else break
    :release(change, _, count, _, _) = messages[messages.size - 1] else panic("it's the release")
    version = 2 + @rng.below(4)
    (a, b) = (front + @rng.below(last_car + 1 - front), front + @rng.below(last_car + 1 - front))
    ideas.push(match @rng.below(5) {
      0 => :withdraw(change, version)
      1 => :release(change, version, count, min(a, b), max(a, b))
      2 => :release(change, version, count, 1, a)
      else => @new_order(a, version)
    })
  }

  ideas
}

fn Shift.look_ahead(edit self, tried: List<Message>) {
  (car, station) = (1 + @rng.below(last_car), stations[@rng.below(stations.size)])
  @deliver(:preview(car, station, tried))
  @deliver(
    if @one_in(3) { :check(1 + @rng.below(car), car, tried) } else { :check(1, last_car, tried) }
  )
}

// Cars move down the line as the shift goes on, and most changes are for those still to come.
fn play(seed: u64) -> Set<Text> {
  var shift = Shift { rng: random.new(seed) }
  shift.write_change(8, 1)
  shift.revisit_change()
  for front in 1..=last_car {
    shift.order(front, 2)
    shift.order(front + shift.rng.below(last_car + 1 - front), 1)
    shift.look_ahead(shift.ideas(front))
    if shift.one_in(2) {
      messages =
        shift.change_of_mind(if shift.one_in(2) { front } else { 1 + shift.rng.below(last_car) })
      shift.look_ahead(messages + shift.ideas(front))
      for message in messages { shift.send(message) }
    }

    for _ in 0..8 {
      car = if shift.one_in(2) { front } else { 1 + shift.rng.below(last_car) }
      station = stations[shift.rng.below(stations.size)]
      match shift.rng.below(10) {
        0 => shift.write_change(1 + shift.rng.below(3), min(front + shift.rng.below(3), last_car))
        1 | 2 => shift.revisit_change()
        3 => shift.order(min(car, front), 1 + shift.rng.below(4))
        4 => shift.deliver(copy shift.sent[shift.rng.below(shift.sent.size)])
        5 => shift.send(:preview(car, station, []))
        else => shift.send(:ask(car, station))
      }
    }
  }

  for car in 1..=last_car {
    for station in stations { shift.deliver(:ask(car, station)) }
  }

  shift.seen
}

test "every reply in a shift is the model's" (seed: u64) { _ = play(seed) }

// Without this, the shifts could drift into all stops or all errors, and still agree.
test "the shifts reach every kind of reply that a small plant can give" {
  var seen = Map<Text, Int>()
  for seed in 0..40 {
    for kind in play(u64(seed)) { seen.increment(kind) }
  }

  kinds = """
    ok fit preview stop no-match several-matches not-required nothing-to-retire bad stale started
    line-differs not-draft missing-line extra-lines unknown-change unknown-car unknown-station if
    check:stops check:breaks check:mended check:other-parts check:no-lines check:nothing-to-retire
    cancel:ok cancel:stale cancel:started cancel:unknown-car
    """
  for kind in kinds.words() { expect seen.has(kind) }
  expect (seen.get("fit") else 0) >= 20
}

// ## Spelling

// Names that are alike but for their capitals, that begin alike, and that only look alike.
const spellings = ["a-b", "a-B", "A-b", "A-B", "a_b", "a", "A", "A-", "a-bc", "A-BC", "1.z", "1.Z"]

// A withdrawn change can be released again, so several spellings may be in use at once.
fn play_spellings(seed: u64) -> Set<Text> {
  var shift = Shift { rng: random.new(seed) }
  for version in 1..=80 {
    change = "EC-{version / 8 + shift.rng.below(4)}"
    count = shift.model.rows.count(row => row.change == change)
    station = spellings[shift.rng.below(spellings.size)]
    earlier = shift.rng.choice(shift.model.rows)?.change else change
    earlier_count = max(shift.model.rows.count(row => row.change == earlier), 1)
    shift.deliver(match shift.rng.below(6) {
      0 => :withdraw(earlier, version)
      1 | 2 => :release(earlier, version, earlier_count, 1, last_car)
      else => {
        number = max(count + shift.rng.below(4).sign(), 1)
        :line(Row { change, number, station, position: "left", deed: :required(none) })
      }
    })
  }

  shift.seen
}

test "however stations are spelled, a line gets the model's reply" (seed: u64) {
  _ = play_spellings(seed)
}

test "the spellings are sometimes refused" { expect play_spellings(1).has("station-spelled") }
