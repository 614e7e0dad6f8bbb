// What was written down in one call to a household, whether an interview or a callback.
import ./answers { Answer }
import ./forms { Form }
import ./questions { Question }
import ./spelling { in_lower_case, plain }
import ./wording { show_answer }

// What a decision knows someone by, wherever their row stands in the sheet. It's saved, so a change
// to how its texts are written would lose decisions.
pub data Row {
  name: Text,
  answers: Text,  // Two rows have the same text here just when they have the same answers.
  has_namesake: Bool = false,
  identical_above: Size = 0,  // Nothing but their order tells identical rows apart.
}

// Spelling doesn't count, and nor does the order of the questions.
pub fn Row.new(name: Str, answers: [Answer?], questions: [Question]) -> Row {
  var lines = List<Text>()
  for at, question in questions {
    answer = answers[at] else continue
    lines.push("{plain(question.name)}={plain(show_answer(answer))}")
  }

  Row { name: plain(name), answers: lines.sorted().join("\n") }
}

// Whether rows from two exports are one person's. The name is enough only if it's theirs alone in
// both.
pub fn Row.is_same_as(self, other: Row) -> Bool {
  if @name != other.name { return false }
  if not @has_namesake and not other.has_namesake { return true }
  @answers == other.answers and @identical_above == other.identical_above
}

pub data Person {
  name: Text,  // A namesake's has a number after it, which comes from the order of the rows.
  written_name: Text,  // This is as the sheet has it.
  answers: List<Answer?>,  // There's one for each of the questions that are asked of every person.
  row: Row,
}

// Adds someone to a call's people.
pub fn list_person(
  edit people: List<Person>,
  name: Str,
  answers: List<Answer?>,
  questions: [Question],
) {
  // Namesakes are numbered, so that the page can tell them apart. Saved decisions may name them so.
  taken = Set.of(people.map(person => plain(person.name)))
  var unique_name: Text = name, number = 1
  while taken.has(plain(unique_name)) {
    number += 1
    unique_name = "{name} ({number})"
  }

  var row = Row(name, answers, questions)
  for edit other in people {
    if other.row.name != row.name { continue }
    other.row.has_namesake = true
    row.has_namesake = true
    if other.row.answers == row.answers { row.identical_above += 1 }
  }

  people.push(Person { name: unique_name, written_name: name, answers, row })
}

// `answers` has an item for each of the household's questions. No two people have the same name.
pub data Visit {
  household: Text,
  interviewer: Text,
  answers: List<Answer?>,
  people: List<Person>,
  form: Form? = none,  // A callback that has one has no answers or people outside it.
}

// Names the household in the page's address, and is what its decisions are saved under. It isn't
// the `plain` name, by which households are matched, since that has come to ignore more and
// addresses have to stay as they were. So one household may have several ids, which all have its
// plain name.
pub fn Visit.id(self) -> Text { in_lower_case(@household) }
