// Conditions on a car's option codes, such as `HEATED and LHD and not SPORT`.
import scan
import ./names { OptionCode }

pub type Condition =
  | has(OptionCode)
  | negated(Condition)
  | all_of(List<Condition>)
  | any_of(List<Condition>)

pub fn Condition.holds(self, options: Set<OptionCode>) -> Bool {
  claim result == is_met(self, options)

  match self {
    :has(code) => options.has(code)
    :negated(operand) => not operand.holds(options)
    :all_of(operands) => operands.all(operand => operand.holds(options))
    :any_of(operands) => operands.any(operand => operand.holds(options))
  }
}

// What a condition means. The claims use this and not `holds`, so that a slip there can't hide.
pub spec fn is_met(condition: Condition, options: Set<OptionCode>) -> Bool {
  match condition {
    :has(code) => options.has(code)
    :negated(operand) => not is_met(operand, options)
    :all_of(operands) => every operand in operands { is_met(operand, options) }
    :any_of(operands) => any operand in operands { is_met(operand, options) }
  }
}

// ## Writing

// Every group is in parentheses, so a reader needn't know that `and` comes before `or`.
pub fn Condition.wording(self) -> Text {
  match self {
    :has(code) => code
    :negated(operand) => "not {operand.as_operand()}"
    :all_of(operands) => operands.map(operand => operand.as_operand()).join(" and ")
    :any_of(operands) => operands.map(operand => operand.as_operand()).join(" or ")
  }
}

fn Condition.as_operand(self) -> Text {
  match self {
    :has(_) | :negated(_) => @wording()
    :all_of(_) | :any_of(_) => "({@wording()})"
  }
}

// ## Parsing

// A word takes in lower-case letters too, so that `notSPORT` is refused and not split in two.
const word_chars = ascii_set_where(c => c is 'A'..='Z' | 'a'..='z' | '0'..='9' | '-' | '_')

// Returns none if the text is malformed or nested too deeply.
pub fn parse(text: Str) -> Condition? {
  var input = scan.new(text)
  condition = parse_any_of(edit input) catch _ { return none }
  if input.skip_to_token() is none { condition } else { none }
}

fn parse_any_of(edit input: scan.Scanner) -> Condition {
  var operands: List<Condition> = [parse_all_of(edit input)]
  while input.eat_keyword("or", word_chars) { operands.push(parse_all_of(edit input)) }
  if operands.size == 1 { operands.remove(0) } else { :any_of(operands) }
}

fn parse_all_of(edit input: scan.Scanner) -> Condition {
  var operands: List<Condition> = [parse_operand(edit input)]
  while input.eat_keyword("and", word_chars) { operands.push(parse_operand(edit input)) }
  if operands.size == 1 { operands.remove(0) } else { :all_of(operands) }
}

fn parse_operand(edit input: scan.Scanner) -> Condition {
  max_depth 16

  if input.eat_keyword("not", word_chars) { return :negated(parse_operand(edit input)) }
  if input.eat_token("(") {
    group = parse_any_of(edit input)
    input.expect_token(")")
    return group
  }

  :has(OptionCode.of(input.eat_word(word_chars)) else fail input.error("expected an option code"))
}
