// A questionnaire, and how an answer to one of its questions is spelled.
import unicode
import ./answers { Amount, Answer }
import ./forms { Form }
import ./paths { Rule, test_only_first }
import ./spelling { plain, tidy }
import ./tolerances { Tolerance }

pub type Kind = choice(List<Text>) | number | text

pub data Question {
  name: Text,
  wording: Text,
  kind: Kind,
  tolerance: Tolerance? = none,  // Only a number question has one.
  rule: Rule = Rule {},  // Its sources count through the household's questions, then the person's.
  asked_if: List<Text> = [],  // The rule's lines, as its author wrote them.
}

pub fn Question.is_always_asked(self) -> Bool { @rule.conditions.is_empty() }

pub type Questionnaire {
  pub readonly household: List<Question>,
  pub readonly person: List<Question>,
  pub readonly forms: List<Form>?,  // This is none if there's no [Callbacks] section.
}
  // A rule tests only the questions above its own.
  claim every at, question in @household { test_only_first(question.rule.conditions, at) }
  claim every at, question in @person {
    test_only_first(question.rule.conditions, @household.size + at)
  }

// The first `household_size` questions are the household's, and the rest are for each person.
pub fn Questionnaire.new(
  questions: [Question],
  household_size: Size,
  forms: List<Form>?,
) -> Questionnaire {
  proved require every at, question in questions { test_only_first(question.rule.conditions, at) }

  Questionnaire {
    household: questions[..household_size],
    person: questions[household_size..],
    forms,
  }
}

pub fn Questionnaire.all(self) -> List<Question> { @household + @person }

// Whether a cell says that there's no answer. The rules then decide if it was skipped or unasked.
pub fn means_no_answer(typed: Str) -> Bool {
  plain(typed) is "" | "skipped" | "unasked" | "unsettled"
}

// Reads the two answers that any question can have.
pub fn read_nonresponse(typed: Str) -> Answer? {
  match plain(typed) {
    "refused" => Answer.refused
    "unknown" | "don't know" => Answer.unknown
    else => none
  }
}

// Returns none unless the text is an answer to a question of this kind.
pub fn Kind.read(self, typed: Str) -> Answer? {
  if means_no_answer(typed) { return none }
  if read_nonresponse(typed) is some(answer) { return answer }

  match self {
    :choice(choices) => Answer.words(try choices.first_where(it => plain(it) == plain(typed)))
    :number => Answer.number(try Amount.read(unicode.trim(typed)))
    :text => Answer.words(tidy(typed))
  }
}

pub fn Kind.allows(self, answer: Answer) -> Bool {
  match answer {
    :words(words) => self is :text or (self is :choice(choices) and choices.has(words))
    :number(_) => self is :number
    :refused | :unknown => true
  }
}

// Says why `read` gave none.
pub fn Question.explain_misfit(self, typed: Str) -> Text {
  expected = match @kind {
    :choice(choices) => choices.join(", ")
    :number => "a number such as 1200 or 2.5 (to at most 4 places)"
    :text => "any other words"
  }

  "“{unicode.trim(typed)}” isn't an answer to {@name}, which takes {expected}, refused or unknown."
}

test "an answer is read whatever its case and spacing" {
  expect Kind.choice(["Rent-free", "Owned"]).read("  rent-FREE ") == Answer.words("Rent-free")
  expect Kind.number.read(" 40.0") == Answer.number(40)
  expect Kind.text.read(" bus   driver") == Answer.words("bus driver")
  expect Kind.number.read("0.12345") is none and Kind.number.read("1,200") is none
  expect Kind.number.read("forty") is none and Kind.choice(["yes"]).read("no") is none
}

test "a question allows just the answers of its own kind, a refusal and an unknown" {
  answers = [Answer.words("yes"), :words("no"), :number(1), :refused, :unknown]
  expect answers.map(it => Kind.choice(["yes"]).allows(it)) == [true, false, false, true, true]
  expect answers.map(it => Kind.number.allows(it)) == [false, false, true, true, true]
  expect answers.map(it => Kind.text.allows(it)) == [true, true, false, true, true]
}

test "refused, unknown and skipped are told apart for every kind of question" {
  kind = each(Kind.number, Kind.text, Kind.choice(["yes"]))
  expect kind.read("Refused") == Answer.refused
  expect kind.read("unknown") == Answer.unknown and kind.read("Don’t know") == Answer.unknown
  expect kind.read("skipped") is none
  expect kind.read("Unasked") is none and kind.read("unsettled") is none
}
