// Reads what follows `if` in a questionnaire, such as `age >= 15 and works = no, refused`.
import ../rules/answers { Answer }
import ../rules/paths { Check, Condition, Test, test_only_first }
import ../rules/questions { Question }
import ../rules/spelling { plain }
import ./problems { mistake }
import ./thousands { refuse_thousands_comma }

pub const name_letters = ascii_set_where(c => c is 'a'..='z' | 'A'..='Z' | '0'..='9' | '_' | '.')

// An operator that begins with another comes before it.
table Operator | symbol: Str {
  not_equal    | "!="
  at_most      | "<="
  at_least     | ">="
  equal        | "="
  below        | "<"
  above        | ">"
}

data Comparison { name: Text, operator: Operator, operand: Text }

// `earlier` has the questions that the condition may name.
pub fn read_conditions(text: Str, earlier: [Question]) -> List<Condition> {
  claim if succeeds { test_only_first(result, earlier.size) }

  (all_of, any_of) = (split_at(text, " and "), split_at(text, " or "))
  if all_of.size > 1 and any_of.size > 1 {
    fail mistake("Don't mix “and” with “or”. Use several “if” lines, which must all be true.")
  }

  if any_of.size > 1 {
    return [Condition { tests: any_of.map(part => read_test(part, earlier)) }]
  }

  all_of.map(part => Condition { tests: [read_test(part, earlier)] })
}

// Splits only where a comparison follows, since a choice may be "bus or train".
fn split_at(text: Str, joiner: Str) -> List<Text> {
  var parts = List<Text>()
  for piece in text.split_text(joiner) {
    if split_comparison(piece) is none and parts.pop() is some(previous) {
      parts.push("{previous}{joiner}{piece}")
    } else {
      parts.push(piece)
    }
  }

  parts
}

fn split_comparison(text: Str) -> Comparison? {
  trimmed = text.trim()
  name_size = trimmed.bytes.skip(0, name_letters)
  if name_size == 0 { return none }

  rest = trimmed[name_size..].trim()
  operator = try Operator.all.first_where(it => rest.starts_with(it.symbol))
  Comparison { name: trimmed[..name_size], operator, operand: rest[operator.symbol.size..] }
}

fn read_test(text: Str, earlier: [Question]) -> Test {
  claim if succeeds { result.source < earlier.size }

  comparison = split_comparison(text)
    else fail mistake("Write a condition such as “works = yes” or “age >= 15”.")
  source = earlier.find_where(question => plain(question.name) == plain(comparison.name))
    else fail mistake("No question above this one is called {comparison.name}.")

  Test { source, check: read_check(comparison, earlier[source]) }
}

fn read_check(comparison: Comparison, question: Question) -> Check {
  if question.kind is :number { refuse_thousands_comma(comparison.operand.trim()) }

  named = comparison.operand.split(',').list().map(typed => read_operand(typed, question))
  match (comparison.operator, named[..]) {
    (:equal, _) => :one_of(named)
    (:not_equal, _) => :none_of(named)
    (:below, [:number(limit)]) => :below(limit)
    (:at_most, [:number(limit)]) => :at_most(limit)
    (:above, [:number(limit)]) => :above(limit)
    (:at_least, [:number(limit)]) => :at_least(limit)
    else => fail mistake("“{comparison.operator.symbol}” needs a number question and one number.")
  }
}

fn read_operand(typed: Str, question: Question) -> Answer {
  if typed.is_blank() {
    fail mistake("Say which answer to {question.name} leads here.")
  }

  answer = question.kind.read(typed) else fail mistake(question.explain_misfit(typed))
  if question.kind is :text and answer is :words(_) {
    fail mistake("{question.name} is free text, so a rule can only test it for refused or unknown.")
  }

  answer
}
