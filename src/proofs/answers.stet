// The lemmas behind the claims in answers.stet.
part of answers

// ## From a position's list of lines to the rule book

spec fn are_lines_at(book: Book, place: Place, here: [Entry]) -> Bool {
  here.all_distinct(entry => entry.id)
    and (every entry in here { book.action_at(place, entry.id) == entry.action })
    and every id: LineId {
      if book.action_at(place, id) is some(action) { here.has(Entry { id, action }) }
    }
}

proof fn same_terms(book: Book, place: Place, here: [Entry]) {
  require are_lines_at(book, place, here)
  claim every entry in here {
    choice.offers_part(here, entry, book.options) == book.offers(place, entry.id)
  }

  claim every entry in here {
    choice.requires_part(here, entry, book.options) == book.requires(place, entry.id)
  }
}

proof fn same_count(book: Book, place: Place, here: [Entry]) {
  require are_lines_at(book, place, here)
  claim (here.count(entry => choice.offers_part(here, entry, book.options)) > 0)
    == book.has_match(place)
  claim (here.count(entry => choice.offers_part(here, entry, book.options)) > 1)
    == book.has_clash(place)

  same_terms(book, place, here)
}

proof fn choice_is_right(book: Book, place: Place, here: List<Entry>, options: Set<OptionCode>) {
  require are_lines_at(book, place, here), identical(options, book.options)
  claim if choice.choose(here, options) returns chosen { is_choice(book, place, chosen) }

  same_terms(book, place, here)
  same_count(book, place, here)
}

// ## From a station's decisions to its answer

proof fn stops_if_unsound(book: Book, station: Name, decisions: [Decision]) {
  require are_decisions(book, station, decisions)
  claim book.is_sound_at(station) == not decisions.any(each => each.choice is :stop(_))
}

proof fn counts_parts(book: Book, station: Name, fittings: List<Fitting>) {
  require are_parts(book, station, fittings)
  claim not book.is_crowded(station)
  prove every positions: rule_book.Positions {
    if book.have_parts(station, positions) { positions.names.size <= fittings.size }
  } by {
    pigeonhole(positions.names, position => position, fittings.map(each => each.position))
  }
}

proof fn crowded_by_count(book: Book, station: Name, decisions: List<Decision>) {
  require are_decisions(book, station, decisions),
    decisions.count(each => each.choice is :part(_)) > max_parts
  claim book.is_crowded(station)

  // These are the positions that show it.
  names = decisions.filter(each => each.choice is :part(_)).map(each => each.position)
  positions = rule_book.Positions { names }
  prove positions.names.all_distinct(position => position)
}

proof fn combined_is_answer(book: Book, station: Name, decisions: List<Decision>) {
  require are_decisions(book, station, decisions)
  claim if combine(station, decisions) returns answer { is_station_answer(book, station, answer) }

  stops_if_unsound(book, station, decisions)
  if decisions.count(each => each.choice is :part(_)) > max_parts {
    crowded_by_count(book, station, decisions)
  }

  if combine(station, decisions) returns answer and answer is :parts(fittings) {
    counts_parts(book, station, fittings)
  }
}

proof fn unknown_is_ready(book: Book, station: Name) {
  require not book.knows(station)
  claim book.is_ready(station)
}

// ## Only one list of parts is right

pub proof fn parts_are_unique(book: Book, station: Name, a: [Fitting], b: [Fitting]) {
  require book.is_sound_at(station), are_parts(book, station, a), are_parts(book, station, b)
  claim a == b

  same_members_sorted(a, b, (x, y) => x.position < y.position)
}
