fn parsed(text: Str) -> Condition { parse(text) else panic("the test's condition is malformed") }

test "each condition agrees with its truth table" {
  heated = each(false, true)
  lhd = each(false, true)
  sport = each(false, true)
  var options = Set<OptionCode>()
  if heated { options.add("HEATED") }
  if lhd { options.add("LHD") }
  if sport { options.add("SPORT") }

  expect parsed("HEATED and LHD and not SPORT").holds(options) == (heated and lhd and not sport)
  expect parsed("HEATED or LHD and SPORT").holds(options) == (heated or (lhd and sport))
  expect parsed("HEATED and LHD or SPORT").holds(options) == ((heated and lhd) or sport)
  expect parsed("(HEATED or LHD)and SPORT").holds(options) == ((heated or lhd) and sport)
  expect parsed("not HEATED and LHD").holds(options) == ((not heated) and lhd)
  expect parsed("not(HEATED and LHD)").holds(options) == not (heated and lhd)
  expect parsed("not not SPORT").holds(options) == sport
  expect not parsed("HEAT or SPORTS").holds(options)
}

expect parsed(" ((A))or B  and not(C or D)").wording() == "A or (B and not (C or D))"

test "a malformed condition is refused" {
  expect parse(
    each("", "A B", "A and", "or A", "not", "()", "(A", "A)", "a", "notA", "A AND B", "Ä")
  ) is none
}

test "nesting has a limit" {
  expect parse("{"(".repeat(15)}A{")".repeat(15)}") == :has("A")
  expect parse("{"(".repeat(16)}A{")".repeat(16)}") is none
  expect parse("{"not ".repeat(2_000)}A") is none
}

// A slow, plain model of conditions, which are built up one step at a time.
table Code | word: Str {
  a        | "A"
  b        | "B"
  c        | "C"
}

type Step = negate | and_with(Code) | or_with(Code)

test "a generated condition has the model's value, and its wording reads back" (
  steps: List<Step>,
  chosen: List<Code>,
) {
  var text = "A", value = chosen.has(:a)
  for step in steps.first_items(7) {
    (next_text, next_value) = match step {
      :negate => ("not ({text})", not value)
      :and_with(code) => ("({text}) and {code.word}", value and chosen.has(code))
      :or_with(code) => ("{code.word} or {text}", chosen.has(code) or value)
    }

    text = next_text
    value = next_value
  }

  condition = parsed(text)
  expect condition.holds(Set.of(chosen.filter_map(code => OptionCode.of(code.word)))) == value
  expect parse(condition.wording()) == condition
}

// A condition as it's written: alternatives of terms, where a term may be a group of its own.
data Term<T> { is_negated: Bool, operand: T }
type Operand = code(Code) | group(List<List<Term<Code>>>)

// Returns the text and its value. An empty list is written as a code that no car has.
fn written<T>(alternatives: [List<Term<T>>], write: fn(T) -> (Text, Bool)) -> (Text, Bool) {
  var text = "", is_true = false
  for terms in alternatives {
    if terms.is_empty() { continue }
    var are_all_true = true
    for i, term in terms {
      if not text.is_empty() {
        text.add(if i == 0 { " or " } else { " and " })
      }

      (word, value) = write(term.operand)
      text.add(if term.is_negated { "not {word}" } else { word })
      if value == term.is_negated { are_all_true = false }
    }

    if are_all_true { is_true = true }
  }

  if text.is_empty() { ("NEVER", false) } else { (text, is_true) }
}

test "long chains of `and` and `or` are read with every term in its place" (
  alternatives: List<List<Term<Operand>>>,
  chosen: List<Code>,
) {
  (text, value) = written(alternatives, operand => match operand {
    :code(code) => (Text(code.word), chosen.has(code))
    :group(inner) => {
      (group, is_true) = written(inner, code => (Text(code.word), chosen.has(code)))
      ("({group})", is_true)
    }
  })

  condition = parsed(text)
  expect condition.holds(Set.of(chosen.filter_map(code => OptionCode.of(code.word)))) == value
  expect parse(condition.wording()) == condition
}

test "no text makes the parser panic" (text: Text) { _ = parse(text) }
