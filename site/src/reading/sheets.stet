// Builds visits from a sheet of answers, which has a column for each question and a row for each
// person. The household's own answers may be on any of its rows, and so may a callback's form.
import csv
import unicode
import ../rules/answers { Answer }
import ../rules/forms { Form, compares_members }
import ../rules/questions { Question, Questionnaire, means_no_answer }
import ../rules/sides { Side }
import ../rules/spelling { plain, respell }
import ../rules/visits { Visit, list_person }
import ./columns { Columns, find_columns }
import ./form_choices { FormChoices, find_forms }
import ./grid { GridRow, read_grid }
import ./problems { Mistake, Problem, mistake }
import ./thousands { refuse_thousands_point }

// The visits are only complete if there are no problems.
pub data Sheet {
  visits: List<Visit> = [],
  ignored_columns: List<Text> = [],
  problems: List<Problem> = [],
}

pub fn read_sheet(text: Str, questionnaire: Questionnaire, side: Side) -> Sheet {
  var sheet = Sheet {}
  _ = sheet.read_rows(text, questionnaire, side) catch failure {
    sheet.problems.push(match failure {
      csv.ParseError { line, kind } => Problem {
        line,
        message: "This isn't CSV: {kind.message()}.",
      }
      Mistake { message } => Problem { line: 1, message }
    })
  }

  sheet
}

fn Sheet.read_rows(edit self, text: Str, questionnaire: Questionnaire, side: Side) {
  grid = read_grid(text)
  if grid.header.is_empty() { return }

  forms = if side is :callback { find_forms(grid, questionnaire) } else { FormChoices {} }
  columns = find_columns(grid.header, questionnaire, side, forms)
  @ignored_columns = columns.unused(grid.header)

  var visits = Map<Text, Visit>()
  grid.each_row(row => {
    _ = add_row(
      edit visits,
      row,
      columns,
      forms,
      questionnaire,
      grid.separator,
    ) catch Mistake { message } {
      @problems.push(Problem { line: row.line, message })
    }
  })

  @visits = visits.values()
}

fn add_row(
  edit visits: Map<Text, Visit>,
  row: GridRow,
  columns: Columns,
  forms: FormChoices,
  questionnaire: Questionnaire,
  separator: csv.Separator,
) {
  if row.has_joined_cells {
    fail mistake("A quote opens in one cell of this row, and closes in another.")
  }

  if row.goes_past(columns.count) {
    fail mistake("This row has more cells than the first. Put quotes round a cell with a comma.")
  }

  household = row.name_in(columns.household)
  if household.is_empty() { fail mistake("Say which household this row belongs to.") }

  no_answers = List<Answer?>.filled(questionnaire.household.size, none)
  edit visit = visits.get_or_insert(plain(household), Visit {
    household,
    interviewer: "",
    answers: no_answers,
    people: [],
    form: forms.form_of(household),
  })

  forms.check_name(row.name_in(columns.form), visit)
  if visit.form is some(form) { refuse_uncovered(row, columns, questionnaire, form) }

  if columns.interviewer is not none {
    set_interviewer(edit visit, row.name_in(columns.interviewer))
  }

  add_answers(
    edit visit,
    read_answers(row, columns.of_household, questionnaire.household, separator),
    questionnaire,
  )
  add_person(
    edit visit,
    row.name_in(columns.person),
    read_answers(row, columns.of_person, questionnaire.person, separator),
    questionnaire.person,
  )
}

fn refuse_uncovered(row: GridRow, columns: Columns, questionnaire: Questionnaire, form: Form) {
  if not compares_members(form) and not row.name_in(columns.person).is_empty() {
    fail mistake("The form {form.name} doesn't compare members, so leave the person blank.")
  }

  refuse_answers(row, columns.of_household, questionnaire.household, form)
  refuse_answers(row, columns.of_person, questionnaire.person, form)
}

fn refuse_answers(row: GridRow, columns: [Size?], questions: [Question], form: Form) {
  for at, question in questions {
    if not form.listed.has(question.name) and not means_no_answer(row.typed_in(columns[at])) {
      fail mistake("The form {form.name} doesn't repeat {question.name}, so leave that blank.")
    }
  }
}

fn read_answers(
  row: GridRow,
  columns: [Size?],
  questions: [Question],
  separator: csv.Separator,
) -> List<Answer?> {
  var answers = List<Answer?>()
  for at, question in questions {
    answers.push(read_answer(row.typed_in(columns[at]), question, separator))
  }

  answers
}

fn read_answer(typed: Str, question: Question, separator: csv.Separator) -> Answer? {
  if means_no_answer(typed) { return none }
  answer = question.kind.read(typed) else fail mistake(question.explain_misfit(typed))
  if separator == ';' and answer is :number(amount) {
    refuse_thousands_point(unicode.trim(typed), amount, question.name)
  }

  answer
}

fn set_interviewer(edit visit: Visit, name: Str) {
  if visit.interviewer.is_empty() {
    if name.is_empty() { fail mistake("Say who interviewed {visit.household}.") }
    visit.interviewer = name
  } else if not name.is_empty() and plain(name) != plain(visit.interviewer) {
    fail mistake("An earlier row says that {visit.interviewer} interviewed {visit.household}.")
  }
}

fn add_answers(edit visit: Visit, answers: [Answer?], questionnaire: Questionnaire) {
  for at, written in answers {
    answer = respell(written else continue, visit.answers[at])
    if visit.answers[at] is not none and visit.answers[at] != answer {
      name = questionnaire.household[at].name
      fail mistake("An earlier row for {visit.household} has a different answer to {name}.")
    }

    visit.answers[at] = answer
  }
}

fn add_person(edit visit: Visit, name: Str, answers: List<Answer?>, questions: [Question]) {
  if name.is_empty() {
    if answers.all(answer => answer is none) { return }
    fail mistake("This row has a person's answers, so name them in the person column.")
  }

  list_person(edit visit.people, name, answers, questions)
}
