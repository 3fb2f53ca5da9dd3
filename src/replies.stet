// Writes an answer or a report as the lines of a reply. The first line says how many follow.
import ./answers { Answer, Fitting, max_problems_listed, Problem }
import ./choice { Pick }
import ./names { CarNumber, Name }
import ./protocol
import ./reports { Listed, Report }

// With `max_problems_listed`, this keeps a stop within one datagram.
const max_rules_listed = 10

// UDP over IPv4 carries no more than this.
const max_datagram_size = 65_507

// The proof that a reply fits rests on these sizes of a line and of a rule's id.
const max_line_size = 1_000
const max_id_size = 38

// `heading` is the word that begins a list of parts.
pub fn answer(heading: Str, car: CarNumber, station: Name, given: Answer) -> Text {
  proved require heading.size <= 7

  // It fits in one datagram, along with the tag, a space and a newline.
  claim if is_within_limits(given) { protocol.max_tag_size + result.size + 2 <= max_datagram_size }

  (word, lines) = match given {
    :parts(fittings) => (heading, fittings.map(fitting_line))
    :stop(problems) => ("stop", problems.first_items(max_problems_listed).map(problem_line))
  }

  var reply = "{word} {car} {station} {lines.size}"
  for done, line in lines {
    invariant if is_within_limits(given) { reply.size <= 80 + done * (max_line_size + 1) }

    reply.add("\n{line}")
  }

  reply
}

pub fn report(found: Report) -> Text {
  ending = if found.next is some(car) { "next {car}" } else { "end" }
  var reply = "checked {found.checked} changed {found.changed} listed {found.listed.size} {ending}"
  for listed in found.listed { reply.add("\n{listed_line(listed)}") }
  reply
}

fn listed_line(listed: Listed) -> Text {
  match listed.finding {
    :stops(problem) => "{listed.car} stops {problem}"
    :breaks(problem) => "{listed.car} breaks {problem}"
    :mended => "{listed.car} mended"
  }
}

// A stop always is, however much is wrong.
spec fn is_within_limits(given: Answer) -> Bool {
  if given is :parts(fittings) {
    fittings.size <= answers.max_parts and every fitting in fittings { is_short(fitting) }
  }
}

spec fn is_short(fitting: Fitting) -> Bool {
  if fitting.pick.rule.condition is some(condition) {
    condition.wording().size <= protocol.max_condition_size
  }
}

fn fitting_line(fitting: Fitting) -> Text {
  claim if is_short(fitting) { result.size <= max_line_size }

  rule = fitting.pick.rule
  reason = if rule.condition is some(condition) { "when {condition.wording()}" } else { "always" }
  "{fitting.position} {rule.part} {rule.quantity} {rule.tool} {fitting.pick.id.wording()} {reason}"
}

pub fn problem_line(problem: Problem) -> Text {
  claim result.size <= max_line_size

  match problem {
    :too_many_parts(station) => "too-many-parts {station}"
    :at_position(station, position, fault) => match fault {
      :no_match => "no-match {station} {position}"
      :several_matches(picks) => "several-matches {station} {position} {rule_ids(picks)}"
      :not_required(picks) => "not-required {station} {position} {rule_ids(picks)}"
      :nothing_to_retire(id) => "nothing-to-retire {station} {position} {id.wording()}"
    }
  }
}

fn rule_ids(picks: [Pick]) -> Text {
  claim result.size <= (max_id_size + 1) * max_rules_listed

  ids = picks.first_items(max_rules_listed).map(pick => pick.id.wording())
  proof joined_size(ids)
  ids.join(" ")
}

proof fn joined_size(ids: [[u8]]) {
  require every id in ids { id.size <= max_id_size }
  claim ids.join(" ").size <= (max_id_size + 1) * ids.size
}
