// Works out what a station is told about a car.
part proofs/answers

import ./choice { Choice, Entry, Fault, Pick }
import ./lines { LineId, Place }
import ./names { CarNumber, Name, OptionCode }
import ./refusal { Refusal }
import ./rule_book { Book }
import ./state { State }

// A station's answer has to fit in one datagram.
pub const max_parts = 64
pub const max_problems_listed = 50

pub data Fitting { position: Name, pick: Pick }

pub type Problem =
  | at_position(station: Name, position: Name, fault: Fault)
  | too_many_parts(station: Name)

pub type Answer = parts(List<Fitting>) | stop(List<Problem>)

data Decision { position: Name, choice: Choice }

// Gives a station its parts only if every other station could have its own. A stop lists this
// station's problems first, and the search for more ends once it has all that a reply can list.
pub fn for_whole_car(state: State, car: CarNumber, options: [OptionCode], station: Name) -> Answer {
  spec book = rule_book.of(state, car, options)
  claim fails == not book.knows(station)
  claim if succeeds { (result is :parts(_)) == book.can_be_built() }
  claim if succeeds and result is :parts(fittings) { are_parts(book, station, fittings) }

  own = for_station(state, car, options, station)
  var problems = if own is :stop(found) { found } else { List<Problem>() }
  chosen = Set.of(options)
  stations = state.stations()
  for done, other in stations {
    invariant problems.is_empty()
      == (book.is_ready(station) and every each in stations[..done] { book.is_ready(each) })

    if problems.size >= max_problems_listed { return :stop(problems) }
    if other == station { continue }
    entries = entries_by_position(state, car, other)
    answer = from_entries(proof_only(Book { state, car, options: chosen }), other, entries, chosen)
    if answer is :stop(found) { problems.append(found) }
  }

  prove every other: Name {
    if not stations.has(other) { book.is_ready(other) }
  } by {
    unknown_is_ready(book, other)
  }

  if problems.is_empty() { own } else { :stop(problems) }
}

// A mistyped name mustn't look like a station with nothing to fit, so that's refused.
pub fn for_station(state: State, car: CarNumber, options: [OptionCode], station: Name) -> Answer {
  spec book = rule_book.of(state, car, options)
  claim fails == not book.knows(station)
  claim if succeeds { is_station_answer(book, station, result) }

  entries = entries_by_position(state, car, station)
  if entries.is_empty() { fail Refusal.unknown_station }
  chosen = Set.of(options)
  from_entries(proof_only(Book { state, car, options: chosen }), station, entries, chosen)
}

// One station's answer, from the lines that are in force there.
pub fn from_entries(
  book: ProofOnly<Book>,
  station: Name,
  entries: Map<Name, List<Entry>>,
  chosen: Set<OptionCode>,
) -> Answer {
  proved require are_entries(book.state, book.car, station, entries),
    identical(book.options, chosen)
  claim is_station_answer(book, station, result)

  decisions = decide(book, station, entries, chosen)
  proof combined_is_answer(book, station, decisions)
  combine(station, decisions)
}

// Chooses for each of the station's positions that has a line in force, in order of their names.
fn decide(
  book: ProofOnly<Book>,
  station: Name,
  entries: Map<Name, List<Entry>>,
  chosen: Set<OptionCode>,
) -> List<Decision> {
  proved require are_entries(book.state, book.car, station, entries),
    identical(book.options, chosen)

  // Each choice is the one that the stored lines call for, and no position is missed or repeated.
  claim are_decisions(book, station, result)

  prove every position, here in entries { are_lines_at(book, Place { station, position }, here) }
  decisions =
    entries.map((position, here) => Decision { position, choice: choice.choose(here, chosen) })
  prove every position, here in entries {
    if choice.choose(here, chosen) returns made {
      is_choice(book, Place { station, position }, made)
    }
  } by {
    choice_is_right(book, Place { station, position }, here, chosen)
  }

  prove every each in decisions {
    is_choice(book, Place { station, position: each.position }, each.choice)
  }

  prove every position: Name {
    book.has_lines(Place { station, position }) == entries.has(position)
  }

  prove decisions.all_distinct(each => each.position)
  decisions.sorted_by(decision => decision.position[..])
}

pub fn entries_by_position(state: State, car: CarNumber, station: Name) -> Map<Name, List<Entry>> {
  spec book = rule_book.of(state, car, [])

  claim are_entries(state, car, station, result)

  var entries = Map<Name, List<Entry>>()
  for row in state.lines.all_with_key(it => it.station, station) {
    invariant every position, here in entries {
      not here.is_empty() and here.all_distinct(entry => entry.id) and every entry in here {
        book.action_at(Place { station, position }, entry.id) == entry.action
          and not _rest.rows_left().has(entry.id)
      }
    }

    invariant every other: LineId {
      if state.lines.row(other) is some(line)
          and line.place.station == station
          and state.is_in_force(other.change, car)
          and not _rest.rows_left().has(other) {
        entries.get(line.place.position) is some(here)
          and here.has(Entry { id: other, action: line.action })
      }
    }

    id = row.key()
    if not state.is_in_force(id.change, car) { continue }
    line = row.value()
    entries.get_or_insert(line.place.position, []).push(Entry { id, action: line.action })
  }

  entries
}

// The decisions may hold every rule at the station, so they're moved into the answer and not
// copied.
fn combine(station: Name, take decisions: List<Decision>) -> Answer {
  // One position's stop is the whole station's, and there's no other reason but too many parts.
  claim (result is :stop(_))
    == (decisions.any(each => each.choice is :stop(_))
      or decisions.count(each => each.choice is :part(_)) > max_parts)

  // Otherwise the station gets just the parts that were chosen.
  claim if result is :parts(listed) {
    listed.size == decisions.count(each => each.choice is :part(_)) and every each in decisions {
      if each.choice is :part(pick) { listed.has(Fitting { position: each.position, pick }) }
    }
  }

  claim if result is :parts(listed) {
    every fitting in listed {
      decisions.has(Decision { position: fitting.position, choice: :part(fitting.pick) })
    }
  }

  claim if result is :parts(listed)
      and decisions.strictly_sorted((a, b) => a.position < b.position) {
    listed.strictly_sorted((a, b) => a.position < b.position)
  }

  claim if result is :stop(listed) { not listed.is_empty() }

  var fittings = List<Fitting>(), problems = List<Problem>()
  for decision in take decisions {
    Decision { position, choice: made } = take decision
    match take made {
      :nothing => {}
      :part(pick) => fittings.push(Fitting { position, pick })
      :stop(fault) => problems.push(:at_position(station, position, fault))
    }
  }

  if fittings.size > max_parts { problems.push(:too_many_parts(station)) }
  if problems.is_empty() { :parts(fittings) } else { :stop(problems) }
}

// ## What the claims mean

pub spec fn are_entries(
  state: State,
  car: CarNumber,
  station: Name,
  entries: Map<Name, List<Entry>>,
) -> Bool {
  book = rule_book.of(state, car, [])

  // Each line is in force for the car, is at its own position, and is there once.
  has_no_others = every position, here in entries {
    not here.is_empty() and here.all_distinct(entry => entry.id) and every entry in here {
      book.action_at(Place { station, position }, entry.id) == entry.action
    }
  }

  // None that's in force at this station is missed.
  has_every_line = every id: LineId {
    if state.lines.row(id) is some(line)
        and line.place.station == station
        and state.is_in_force(id.change, car) {
      entries.get(line.place.position) is some(here) and here.has(Entry { id, action: line.action })
    }
  }

  has_no_others and has_every_line
}

spec fn is_choice(book: Book, place: Place, chosen: Choice) -> Bool {
  match chosen {
    :stop(_) => not book.is_sound(place)
    :nothing => book.is_sound(place) and not book.has_match(place)
    :part(pick) => book.is_sound(place) and book.picks(place, pick.id, pick.rule)
  }
}

spec fn are_decisions(book: Book, station: Name, decisions: [Decision]) -> Bool {
  decisions.strictly_sorted((a, b) => a.position < b.position)
    and (every each in decisions {
      is_choice(book, Place { station, position: each.position }, each.choice)
    })
    and every position: Name {
      book.has_lines(Place { station, position })
        == decisions.any(each => each.position == position)
    }
}

// Just the station's matching rules, each as it's stored, and one to a position in order of name.
pub spec fn are_parts(book: Book, station: Name, fittings: [Fitting]) -> Bool {
  fittings.size <= max_parts
    and fittings.strictly_sorted((a, b) => a.position < b.position)
    and (every each in fittings {
      book.picks(Place { station, position: each.position }, each.pick.id, each.pick.rule)
    })
    and every position: Name {
      if book.has_match(Place { station, position }) {
        fittings.any(each => each.position == position)
      }
    }
}

pub spec fn is_station_answer(book: Book, station: Name, answer: Answer) -> Bool {
  match answer {
    :parts(fittings) => book.is_ready(station) and are_parts(book, station, fittings)
    :stop(problems) => not book.is_ready(station) and not problems.is_empty()
  }
}
