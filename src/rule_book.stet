// What the stored lines ask of one car, in terms for claims to use. Nothing here runs, and of the
// code that it judges it only shares `State.is_in_force`, which `release` has claims about.
import ./conditions { Condition }
import ./lines { Action, LineId, Place, Rule }
import ./names { CarNumber, Name, OptionCode }
import ./state { State }

pub spec data Book { state: State, car: CarNumber, options: Set<OptionCode> }

pub spec fn of(state: State, car: CarNumber, options: [OptionCode]) -> Book {
  Book { state, car, options: Set.of(options) }
}

// What this line says about the place, if it's about that place and is in force for the car.
pub spec fn Book.action_at(self, place: Place, id: LineId) -> Action? {
  line = try @state.line_for(@car, id)
  if line.place == place { line.action } else { none }
}

pub spec fn Book.counts(self, place: Place, id: LineId, condition: Condition?) -> Bool {
  is_retired = any other: LineId {
    @action_at(place, other) is some(:retire(target)) and target == id
  }

  is_ruled_out = condition is some(test) and not conditions.is_met(test, @options)
  not is_retired and not is_ruled_out
}

pub spec fn Book.requires(self, place: Place, id: LineId) -> Bool {
  @action_at(place, id) is some(:required(condition)) and @counts(place, id, condition)
}

// Whether this line is a rule that matches the car.
pub spec fn Book.offers(self, place: Place, id: LineId) -> Bool {
  @action_at(place, id) is some(:fit(rule)) and @counts(place, id, rule.condition)
}

pub spec fn Book.picks(self, place: Place, id: LineId, rule: Rule) -> Bool {
  @offers(place, id) and @action_at(place, id) == :fit(rule)
}

// Every line that's to be retired is in force.
pub spec fn Book.has_targets(self, place: Place) -> Bool {
  every id: LineId {
    if @action_at(place, id) is some(:retire(target)) { @action_at(place, target) is not none }
  }
}

pub spec fn Book.is_required(self, place: Place) -> Bool {
  any id: LineId { @requires(place, id) }
}

pub spec fn Book.has_match(self, place: Place) -> Bool {
  any id: LineId { @offers(place, id) }
}

pub spec fn Book.has_clash(self, place: Place) -> Bool {
  any a: LineId {
    any b: LineId { a != b and @offers(place, a) and @offers(place, b) }
  }
}

// Exactly one rule matches if the position is required, and otherwise none does.
pub spec fn Book.is_sound(self, place: Place) -> Bool {
  @has_targets(place) and @is_required(place) == @has_match(place) and not @has_clash(place)
}

pub spec fn Book.has_lines(self, place: Place) -> Bool {
  any id: LineId { @action_at(place, id) is not none }
}

// ## A station

pub spec fn Book.knows(self, station: Name) -> Bool {
  any position: Name { @has_lines(Place { station, position }) }
}

pub spec data Positions { names: [Name] }

// More than the 64 parts that README.md allows. The number is repeated here on purpose.
pub spec fn Book.is_crowded(self, station: Name) -> Bool {
  any positions: Positions {
    positions.names.size > 64 and @have_parts(station, positions)
  }
}

pub spec fn Book.have_parts(self, station: Name, positions: Positions) -> Bool {
  opaque
  positions.names.all_distinct(position => position)
    and every position in positions.names { @has_match(Place { station, position }) }
}

pub spec fn Book.is_sound_at(self, station: Name) -> Bool {
  every position: Name { @is_sound(Place { station, position }) }
}

// Whether the station could be given its parts. One that no line names has none, and so could.
pub spec fn Book.is_ready(self, station: Name) -> Bool {
  @is_sound_at(station) and not @is_crowded(station)
}

// ## The whole car

pub spec fn Book.can_be_built(self) -> Bool {
  every station: Name { @is_ready(station) }
}

// What a book asks of one station depends only on the car's options, and on the lines that are in
// force for it there.
pub proof fn agree_at(a: Book, b: Book, station: Name) {
  require identical(a.options, b.options)
  require every place: Place {
    every id: LineId {
      if place.station == station { identical(a.action_at(place, id), b.action_at(place, id)) }
    }
  }

  claim a.knows(station) == b.knows(station) and a.is_ready(station) == b.is_ready(station)
  claim every place: Place {
    every id: LineId {
      if place.station == station { a.offers(place, id) == b.offers(place, id) }
    }
  }

  prove every place: Place {
    every id: LineId {
      if place.station == station { a.offers(place, id) == b.offers(place, id) }
    }
  }

  prove every place: Place {
    every id: LineId {
      if place.station == station { a.requires(place, id) == b.requires(place, id) }
    }
  }

  prove every place: Place {
    if place.station == station { a.has_match(place) == b.has_match(place) }
  }

  prove every place: Place {
    if place.station == station { a.is_sound(place) == b.is_sound(place) }
  }
}
