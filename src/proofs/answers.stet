// The lemmas behind the claims in answers.stet.
part of answers

// ## From a position's list of lines to the rule book

spec fn are_lines_at(book: Book, place: Place, here: [Entry]) -> Bool {
  here.all_distinct(entry => entry.id)
    and (every entry in here { book.action_at(place, entry.id) == entry.action })
    and every id: LineId {
      if book.action_at(place, id) is some(action) { here.has(Entry { id, action }) }
    }
}

proof fn same_terms(book: Book, place: Place, here: [Entry]) {
  require are_lines_at(book, place, here)
  claim every entry in here {
    choice.offers_part(here, entry, book.options) == book.offers(place, entry.id)
  }

  claim every entry in here {
    choice.requires_part(here, entry, book.options) == book.requires(place, entry.id)
  }
}

proof fn same_count(book: Book, place: Place, here: [Entry]) {
  require are_lines_at(book, place, here)
  claim (here.count(entry => choice.offers_part(here, entry, book.options)) > 0)
    == book.has_match(place)
  claim (here.count(entry => choice.offers_part(here, entry, book.options)) > 1)
    == book.has_clash(place)

  same_terms(book, place, here)
}

proof fn choice_is_right(book: Book, place: Place, here: List<Entry>, options: Set<OptionCode>) {
  require are_lines_at(book, place, here), identical(options, book.options)
  claim if choice.choose(here, options) returns chosen { is_right(book, place, chosen) }

  same_terms(book, place, here)
  same_count(book, place, here)
}
