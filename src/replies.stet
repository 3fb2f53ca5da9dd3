// Writes an answer as the lines of a reply. The first line says how many follow.
import ./answers { Answer, Fitting, Problem }
import ./choice { Pick }
import ./names { CarNumber, Name }

// These keep a stop within one datagram.
const max_problems_listed = 50
const max_rules_listed = 10

// `heading` is the word that begins a list of parts.
pub fn answer(heading: Str, car: CarNumber, station: Name, given: Answer) -> Text {
  (word, lines) = match given {
    :parts(fittings) => (heading, fittings.map(fitting_line))
    :stop(problems) => ("stop", problems.first_items(max_problems_listed).map(problem_line))
  }

  var reply = "{word} {car} {station} {lines.size}"
  for line in lines { reply.add("\n{line}") }
  reply
}

fn fitting_line(fitting: Fitting) -> Text {
  rule = fitting.pick.rule
  reason = if rule.condition is some(condition) { "when {condition.wording()}" } else { "always" }
  "{fitting.position} {rule.part} {rule.quantity} {rule.tool} {fitting.pick.id.wording()} {reason}"
}

fn problem_line(problem: Problem) -> Text {
  match problem {
    :too_many_parts(station) => "too-many-parts {station}"
    :at_position(station, position, fault) => match fault {
      :no_match => "no-match {station} {position}"
      :several_matches(picks) => "several-matches {station} {position} {rule_ids(picks)}"
      :not_required(picks) => "not-required {station} {position} {rule_ids(picks)}"
      :nothing_to_retire(id) => "nothing-to-retire {station} {position} {id.wording()}"
    }
  }
}

fn rule_ids(picks: [Pick]) -> Text {
  picks.first_items(max_rules_listed).map(pick => pick.id.wording()).join(" ")
}
