import ./conditions
import ./names { LineNumber, Name }

fn id(number: LineNumber) -> LineId { LineId { change: "base", number } }

fn fit(number: LineNumber, part: Name, condition: Str) -> Entry {
  rule = Rule { part, quantity: 1, tool: "-", condition: conditions.parse(condition) }
  Entry { id: id(number), action: :fit(rule) }
}

fn seat() -> List<Entry> {
  [
    Entry { id: id(1), action: :required(conditions.parse("not CARGO")) },
    fit(2, "heated", "HEATED"),
    fit(3, "sport", "SPORT"),
  ]
}

fn outcome(entries: [Entry], options: [OptionCode]) -> Text {
  match choose(entries, Set.of(options)) {
    :nothing => "nothing"
    :part(pick) => pick.rule.part
    :stop(:no_match) => "no match"
    :stop(:several_matches(picks)) => "{picks.size} matches"
    :stop(:not_required(_)) => "not required"
    :stop(:nothing_to_retire(_)) => "nothing to retire"
  }
}

expect outcome(seat(), ["HEATED"]) == "heated"
expect outcome(seat(), []) == "no match"
expect outcome(seat(), ["HEATED", "SPORT"]) == "2 matches"
expect outcome(seat(), ["CARGO"]) == "nothing"
expect outcome(seat(), ["CARGO", "SPORT"]) == "not required"
expect outcome([], ["SPORT"]) == "nothing"

expect outcome(seat() + [Entry { id: id(4), action: :retire(id(9)) }], ["HEATED"])
  == "nothing to retire"

test "two rules are two matches even if they name the same part" {
  expect outcome(seat() + [fit(4, "heated", "HEATED")], ["HEATED"]) == "2 matches"
}

test "a retired line doesn't count, wherever it is in the list" {
  retire_sport: List<Entry> = [Entry { id: id(4), action: :retire(id(3)) }]
  expect outcome(seat() + retire_sport, ["HEATED", "SPORT"]) == "heated"
  expect outcome(retire_sport + seat(), ["HEATED", "SPORT"]) == "heated"
  expect outcome(seat() + [Entry { id: id(4), action: :retire(id(1)) }], []) == "nothing"
}
