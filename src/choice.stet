// Chooses the part for one position of one car. No line outranks another, so the order of the
// lines makes no difference.
import ./conditions { Condition }
import ./lines { Action, LineId, Rule }
import ./names { OptionCode }

// A line of a change that's in force for the car.
pub data Entry { id: LineId, action: Action }

// A matching rule, and the line that it's on.
pub data Pick { id: LineId, rule: Rule }

pub type Fault =
  | no_match
  | several_matches(List<Pick>)
  | not_required(List<Pick>)   // These rules match, but the car has no such position.
  | nothing_to_retire(LineId)  // This line's target belongs to a change that the car doesn't have.

pub type Choice = nothing | part(Pick) | stop(Fault)

pub fn choose(entries: [Entry], options: Set<OptionCode>) -> Choice {
  spec is_required = any entry in entries { requires_part(entries, entry, options) }
  spec match_count = entries.count(entry => offers_part(entries, entry, options))
  spec has_targets = every entry in entries {
    if entry.action is :retire(target) {
      any other in entries { other.id == target }
    }
  }

  // **No half changes.** If a line can't take effect, the car doesn't get the rest of its change.
  claim has_targets or result is :stop(_)

  // **Exactly one.** A required position gets a part if just one rule matches, and otherwise stops.
  claim (result is :part(_)) == (has_targets and is_required and match_count == 1)
  claim if is_required and match_count != 1 { result is :stop(_) }
  claim (result is :nothing) == (has_targets and not is_required and match_count == 0)

  // **The right part.** It comes with the line that it's from, which matches this car.
  claim if result is :part(pick) {
    any entry in entries {
      entry.id == pick.id
        and entry.action == :fit(pick.rule)
        and offers_part(entries, entry, options)
    }
  }

  // **Nothing is left off.** Unless the car is stopped, every rule that matches it is fitted.
  claim every entry in entries {
    if offers_part(entries, entry, options) {
      result is :stop(_) or (result is :part(pick) and pick.id == entry.id)
    }
  }

  present = Set.of(entries.map(entry => entry.id))
  for entry in entries {
    if entry.retired_line() is some(target) and not present.has(target) {
      return :stop(:nothing_to_retire(entry.id))
    }
  }

  retired = Set.of(entries.filter_map(entry => entry.retired_line()))
  needs_part = entries.any(entry => not retired.has(entry.id) and entry.is_requirement_for(options))
  picks =
    entries.filter_map(entry => if retired.has(entry.id) { none } else { entry.pick_for(options) })
  prove every entry in entries {
    offers_part(entries, entry, options)
      == (not retired.has(entry.id) and entry.pick_for(options) is not none)
  }

  prove picks.size == match_count

  if not needs_part {
    return if picks.is_empty() { :nothing } else { :stop(:not_required(picks)) }
  }

  match picks.size {
    0 => :stop(:no_match)
    1 => :part(picks[0])
    else => :stop(:several_matches(picks))
  }
}

fn Entry.retired_line(self) -> LineId? {
  if @action is :retire(target) { target } else { none }
}

fn Entry.is_requirement_for(self, options: Set<OptionCode>) -> Bool {
  @action is :required(condition) and applies(condition, options)
}

fn Entry.pick_for(self, options: Set<OptionCode>) -> Pick? {
  :fit(rule) = @action else return none
  if applies(rule.condition, options) { Pick { id: @id, rule } } else { none }
}

fn applies(condition: Condition?, options: Set<OptionCode>) -> Bool {
  (condition else return true).holds(options)
}

// ## What the claims mean

spec fn counts_for(
  entries: [Entry],
  id: LineId,
  condition: Condition?,
  options: Set<OptionCode>,
) -> Bool {
  is_retired = any other in entries { other.action is :retire(target) and target == id }
  is_ruled_out = condition is some(test) and not conditions.is_met(test, options)
  not is_retired and not is_ruled_out
}

pub spec fn requires_part(entries: [Entry], entry: Entry, options: Set<OptionCode>) -> Bool {
  entry.action is :required(condition) and counts_for(entries, entry.id, condition, options)
}

pub spec fn offers_part(entries: [Entry], entry: Entry, options: Set<OptionCode>) -> Bool {
  entry.action is :fit(rule) and counts_for(entries, entry.id, rule.condition, options)
}
