// Catches a station's name that differs only in capitals from one that's in use.
import ./lines { LineId }
import ./names { Name }
import ./state { State }

// For a draft's new line, returns the spelling that's in use, or the first by name, unless the
// line's own is in use too.
pub fn correction(state: State, draft: Name, station: Name) -> Name? {
  // Most lines are at a station that their draft already names.
  first_line = LineId { change: draft, number: 1 }
  following = state.lines.all_with_key(it => it.station, station).from(first_line).limit(1).keys()
  if following.any(id => id.change == draft) { return none }

  first = try candidates(state, station)
    .first_where(other => other != station and is_in_use(state, other))
  if is_in_use(state, station) { none } else { first }
}

// The ways to capitalize the name that some line's station begins with, in order. It goes a letter
// at a time, so that it needs no index of its own and doesn't look at every station.
fn candidates(state: State, station: Name) -> List<Name> {
  var starts: List<Text> = [""]
  for i in 0..station.size {
    var letters: List<Text> = [station[i..i + 1].upper_ascii(), station[i..i + 1].lower_ascii()]
    letters.dedup()
    starts = starts
      .flat_map(start => letters.map(letter => start + letter))
      .filter(start => begins_station(state, start))
  }

  starts.map(start => Name(start))
}

fn begins_station(state: State, start: Name) -> Bool {
  not state.lines.all_by(it => it.station).with_prefix(start).limit(1).keys().is_empty()
}

// A draft or a released change names the station. It looks at just one line of each change.
fn is_in_use(state: State, station: Name) -> Bool {
  var passed: LineId? = none
  loop {
    following = state.lines.all_with_key(it => it.station, station).after(passed).limit(1).keys()
    change = (following.first() else return false).change
    is_withdrawn = state.schedules.get(change) is some(schedule) and schedule.cars is none
    if not is_withdrawn { return true }
    passed = LineId { change, number: names.max_line_number }
  }
}
