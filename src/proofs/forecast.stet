// The lemmas behind the claims in forecast.stet.
part of forecast

// ## One station

spec fn is_known(state: State, car: CarNumber, station: Name) -> Bool {
  book_of(state, car) is some(book) and book.knows(station)
}

spec fn is_stopped(state: State, car: CarNumber, station: Name) -> Bool {
  book_of(state, car) is some(book) and not book.is_ready(station)
}

spec fn is_seen(state: State, car: CarNumber, station: Name, outlook: Outlook) -> Bool {
  book = book_of(state, car) else return outlook is :unknown
  outlooks.describes(book, station, outlook)
}

proof fn outlook_tells(state: State, car: CarNumber, station: Name, outlook: Outlook) {
  require is_seen(state, car, station, outlook)
  claim is_known(state, car, station) == (outlook is not :unknown)
  claim is_stopped(state, car, station) == (outlook is :stop(_))
  claim parts_of(outlook).strictly_sorted((a, b) => a.position < b.position)
  claim if outlook is not :stop(_) {
    every part: Part {
      parts_of(outlook).has(part) == gets(state, car, station, part)
    }
  }
}

spec fn is_same_at(now: State, after: State, station: Name) -> Bool {
  every id: LineId {
    if now.lines.row(id)?.place.station == station {
      now.schedules.row(id.change) == after.schedules.row(id.change)
    }
  }
}

proof fn untouched_is_same(
  now: State,
  after: State,
  car: CarNumber,
  station: Name,
  outlook: Outlook,
) {
  require updates.only_drops_drafts(now, after), is_same_at(now, after, station)
  require now.orders.row(car) == after.orders.row(car), is_seen(now, car, station, outlook)
  claim is_seen(after, car, station, outlook)

  if now.orders.row(car) is some(order) {
    (earlier, later) =
      (rule_book.of(now, car, order.options), rule_book.of(after, car, order.options))
    rule_book.agree_at(earlier, later, station)
    prove every part: Part {
      outlooks.fits(earlier, station, part) == outlooks.fits(later, station, part)
    }
  }
}

// ## The stations so far

spec fn is_standing(state: State, car: CarNumber, stations: [Name], standing: Standing) -> Bool {
  (standing is :stopped(_)) == (any station in stations { is_stopped(state, car, station) })
    and (standing is :no_lines) == (every station in stations { not is_known(state, car, station) })
}

spec fn is_tally(now: State, after: State, car: CarNumber, stations: [Name], tally: Tally) -> Bool {
  is_standing(now, car, stations, tally.now)
    and is_standing(after, car, stations, tally.after)
    and if tally.now is not :stopped(_) and tally.after is not :stopped(_) {
      tally.has_other_parts == any station in stations { differs_at(now, after, car, station) }
    }
}

proof fn same_parts(
  now: State,
  after: State,
  car: CarNumber,
  station: Name,
  current: Outlook,
  later: Outlook,
) {
  require is_seen(now, car, station, current), is_seen(after, car, station, later)
  require current is not :stop(_), later is not :stop(_)
  claim (parts_of(current) != parts_of(later)) == differs_at(now, after, car, station)

  if not differs_at(now, after, car, station) {
    same_members_sorted(parts_of(current), parts_of(later), (a, b) => a.position < b.position)
  }
}

proof fn tally_grows(
  now: State,
  after: State,
  car: CarNumber,
  stations: [Name],
  done: Int,
  tally: Tally,
  current: Outlook,
  later: Outlook,
) {
  require 0 <= done < stations.size, is_tally(now, after, car, stations[..done], tally)
  require is_seen(now, car, stations[done], current), is_seen(after, car, stations[done], later)
  claim is_tally(now, after, car, stations[..done + 1], tally.plus(current, later))

  outlook_tells(now, car, stations[done], current)
  outlook_tells(after, car, stations[done], later)
  if current is not :stop(_) and later is not :stop(_) {
    same_parts(now, after, car, stations[done], current, later)
  }
}

// ## All of the stations

spec fn has_every_station(state: State, stations: [Name]) -> Bool {
  every id: LineId {
    if state.lines.row(id) is some(line) { stations.has(line.place.station) }
  }
}

proof fn others_are_silent(state: State, car: CarNumber, stations: [Name]) {
  require has_every_station(state, stations)
  claim every station: Name {
    if not stations.has(station) {
      not is_known(state, car, station)
        and not is_stopped(state, car, station)
        and every part: Part { not gets(state, car, station, part) }
    }
  }
}

proof fn ready_can_start(state: State, car: CarNumber, stations: [Name], standing: Standing) {
  require has_every_station(state, stations), is_standing(state, car, stations, standing)
  claim (standing is :ready) == can_start(state, car)

  others_are_silent(state, car, stations)
}

proof fn tally_is_verdict(
  now: State,
  after: State,
  car: CarNumber,
  stations: [Name],
  tally: Tally,
) {
  require updates.only_drops_drafts(now, after), has_every_station(now, stations)
  require is_tally(now, after, car, stations, tally)
  claim is_verdict(now, after, Judged { car, verdict: tally.verdict() })

  ready_can_start(now, car, stations, tally.now)
  ready_can_start(after, car, stations, tally.after)
  others_are_silent(now, car, stations)
  others_are_silent(after, car, stations)
}
