// Reads a questionnaire. README.md describes how one is written.
import unicode
import ../rules/fixed_columns { fixed_columns, form_column }
import ../rules/forms { Form }
import ../rules/paths { test_only_first }
import ../rules/questions { Kind, Question, Questionnaire, means_no_answer, read_nonresponse }
import ../rules/spelling { plain, tidy }
import ./conditions { name_letters, read_conditions }
import ./form_lines { read_listed }
import ./problems { Mistake, Problem, mistake }
import ./tolerance_lines { after_within, read_tolerance }

type Reader {
  questions: List<Question> = [],
  first_of_person: Size? = none,
  // The line of the latest question, until a line below it has said what kind of answer it takes.
  awaiting_kind: Size? = none,
  // The line of a question that's called form, which is only a problem if there are forms.
  question_called_form: Size? = none,
  forms: List<Form>? = none,  // This is none until the [Callbacks] section begins.
  problems: List<Problem> = [],
}
  claim every at, question in @questions { test_only_first(question.rule.conditions, at) }

// The questionnaire is only complete if there are no problems.
pub fn read_questionnaire(text: Str) -> (Questionnaire, List<Problem>) {
  var reader = Reader {}
  for index, line in text.lines() {
    _ = reader.read_line(unicode.trim(line), index + 1) catch Mistake { message } {
      reader.problems.push(Problem { line: index + 1, message })
    }
  }

  reader.end_question()
  if reader.forms is not none and reader.question_called_form is some(line) {
    message = "With a [Callbacks] section, the callbacks sheet uses the name {form_column}."
    reader.problems.push(Problem { line, message })
  }

  questionnaire = Questionnaire(reader.questions, reader.household_size(), reader.forms)
  (questionnaire, reader.problems.sorted_by(problem => problem.line))
}

fn Reader.household_size(self) -> Size { @first_of_person else @questions.size }

fn Reader.read_line(edit self, line: Str, number: Size) {
  if line.is_empty() or line.starts_with("#") { return }
  if line.starts_with("[") { return @begin_section(plain(line)) }
  household_size = @household_size()
  if edit @forms is some(forms) {
    return add_form(edit forms, line, @questions, household_size)
  }

  name_size = line.bytes.skip(0, name_letters)
  (name, rest) = (line[..name_size], line[name_size..].trim())
  if name_size > 0 and rest.strip_prefix(":") is some(wording) {
    return @begin_question(name, wording.trim(), number)
  }

  match plain(name) {
    "if" => @add_conditions(rest)
    "choose" => @set_choices(rest)
    "number" if rest.is_empty() => @set_kind(:number)
    "number" if after_within(rest) is some(typed) => @set_number_within(typed)
    "text" if rest.is_empty() => @set_kind(:text)
    "text" if after_within(rest) is not none => @refuse_text_within()
    else => fail mistake("Expected “name: wording”, “choose …”, “number”, “text” or “if …”.")
  }
}

fn Reader.begin_section(edit self, heading: Str) {
  match heading {
    _ if @forms is not none => fail mistake("The sections end with [Callbacks].")
    "[household]" if @questions.is_empty() and @first_of_person is none => {}
    "[each person]" if @first_of_person is none => @first_of_person = @questions.size
    "[callbacks]" => @forms = some([])
    else =>
      fail mistake("The sections are [Household], [Each person] and then [Callbacks], once each.")
  }
}

fn add_form(edit forms: List<Form>, line: Str, questions: [Question], household_size: Size) {
  (before, some(after)) = line.cut(':')
    else fail mistake("Write a form as its name and its questions, such as “short: rooms, age”.")
  name = tidy(before)
  if name.is_empty() { fail mistake("Name the form before the colon.") }
  if forms.any(form => plain(form.name) == plain(name)) {
    fail mistake("There's already a form called {name}.")
  }

  // The form is added even if it's faulty, so that another of its name is reported too.
  forms.push(Form { name, listed: Set() })
  forms[forms.size - 1].listed = read_listed(after, questions, household_size)
}

fn Reader.begin_question(edit self, name: Str, wording: Str, line: Size) {
  @end_question()
  is_taken = @questions.any(question => plain(question.name) == plain(name))

  // The question is added even if it's faulty, so that the lines below aren't read as another's.
  @questions.push(Question { name, wording, kind: :text })
  @awaiting_kind = line
  if plain(name) == form_column { @question_called_form = line }
  if is_taken { fail mistake("There's already a question called {name}.") }
  if fixed_columns.has(plain(name)) { fail mistake("The answer sheets use the name {name}.") }
  if wording.is_empty() { fail mistake("Write the question after the colon.") }
}

fn Reader.end_question(edit self) {
  line = @awaiting_kind.take() else return
  message = "Below this question, write “choose yes, no”, “number” or “text”."
  @problems.push(Problem { line, message })
}

// The question that a line of detail belongs to, which has to be in the same section.
fn Reader.latest(self) -> Size {
  if @questions.size <= (@first_of_person else 0) {
    fail mistake("Begin with a question, such as “rooms: How many rooms are there?”")
  }

  @questions.size - 1
}

fn Reader.set_kind(edit self, kind: Kind) {
  at = @latest()
  if @awaiting_kind.take() is none {
    fail mistake("{@questions[at].name} already has a kind of answer.")
  }

  @questions[at].kind = kind
}

// The kind is set even if the tolerance is faulty, so that only this line is a problem.
fn Reader.set_number_within(edit self, typed: Str) {
  @set_kind(:number)
  at = @latest()
  @questions[at].tolerance = read_tolerance(typed)
}

// The question is still free text, for the same reason.
fn Reader.refuse_text_within(edit self) {
  @set_kind(:text)
  fail mistake("Only a number question can have a tolerance.")
}

fn Reader.set_choices(edit self, listed: Str) {
  choices = listed.split(',').list().map(choice => tidy(choice))
  @set_kind(:choice(choices))
  for at, choice in choices {
    if choice.is_empty() {
      fail mistake("List the choices, with a comma between each two.")
    }

    if means_no_answer(choice) or read_nonresponse(choice) is not none {
      fail mistake("Leave out “{choice}”, which any question can have.")
    }

    if choices[..at].any(other => plain(other) == plain(choice)) {
      fail mistake("“{choice}” is listed twice.")
    }
  }
}

fn Reader.add_conditions(edit self, text: Str) {
  at = @latest()
  conditions = read_conditions(text, @questions[..at])
  @questions[at].rule.conditions.append(conditions)
  @questions[at].asked_if.push(text)
}
