// Works out what a station is told about a car.
import ./choice { Choice, Entry, Fault, Pick }
import ./names { CarNumber, Name, OptionCode }
import ./refusal { Refusal }
import ./state { State }

pub const max_parts = 64  // A station's answer has to fit in one datagram.

pub data Fitting { position: Name, pick: Pick }

pub type Problem =
  | at_position(station: Name, position: Name, fault: Fault)
  | too_many_parts(station: Name)

pub type Answer = parts(List<Fitting>) | stop(List<Problem>)

data Decision { position: Name, choice: Choice }

// Gives a station its parts only if every other station could have its own. A stop lists this
// station's problems first.
pub fn for_whole_car(state: State, car: CarNumber, options: [OptionCode], station: Name) -> Answer {
  own = for_station(state, car, options, station)
  var problems = if own is :stop(found) { found } else { List<Problem>() }
  for other in state.stations() {
    if other == station { continue }
    if combine(other, decide(state, car, options, other)) is :stop(found) { problems.append(found) }
  }

  if problems.is_empty() { own } else { :stop(problems) }
}

// A mistyped name mustn't look like a station with nothing to fit, so that's refused.
pub fn for_station(state: State, car: CarNumber, options: [OptionCode], station: Name) -> Answer {
  decisions = decide(state, car, options, station)
  if decisions.is_empty() { fail Refusal.unknown_station }
  combine(station, decisions)
}

// Chooses for each of the station's positions that has a line in force, in order of their names.
fn decide(state: State, car: CarNumber, options: [OptionCode], station: Name) -> List<Decision> {
  var entries = Map<Name, List<Entry>>()
  for row in state.lines.all_with_key(it => it.station, station) {
    id = row.key()
    if not state.is_in_force(id.change, car) { continue }
    line = row.value()
    entries.get_or_insert(line.place.position, []).push(Entry { id, action: line.action })
  }

  chosen = Set.of(options)
  entries
    .map((position, here) => Decision { position, choice: choice.choose(here, chosen) })
    .sorted_by(decision => decision.position[..])
}

fn combine(station: Name, decisions: [Decision]) -> Answer {
  // One position's stop is the whole station's, and there's no other reason but too many parts.
  claim (result is :stop(_))
    == (decisions.any(each => each.choice is :stop(_))
      or decisions.count(each => each.choice is :part(_)) > max_parts)

  // Otherwise the station gets just the parts that were chosen.
  claim if result is :parts(listed) {
    listed.size == decisions.count(each => each.choice is :part(_)) and every each in decisions {
      if each.choice is :part(pick) { listed.has(Fitting { position: each.position, pick }) }
    }
  }

  claim if result is :stop(listed) { not listed.is_empty() }

  var fittings = List<Fitting>(), problems = List<Problem>()
  for decision in decisions {
    match decision.choice {
      :nothing => {}
      :part(pick) => fittings.push(Fitting { position: decision.position, pick })
      :stop(fault) => problems.push(:at_position(station, decision.position, fault))
    }
  }

  if fittings.size > max_parts { problems.push(:too_many_parts(station)) }
  if problems.is_empty() { :parts(fittings) } else { :stop(problems) }
}
