// Reads a sheet of answers, which has a column for each question and a row for each person. The
// household's own answers may be on any of its rows, and so may a callback's form.
import csv
import unicode
import ../reports/files { unmark }
import ../rules/answers { Answer }
import ../rules/forms { Form, compares_members, repeats }
import ../rules/questions { Question, Questionnaire, means_no_answer }
import ../rules/spelling { plain, respell, tidy }
import ../rules/visits { Visit, list_person }
import ./form_choices { FormChoices, find_forms }
import ./form_lines { form_column }
import ./problems { Mistake, Problem, mistake }
import ./thousands { refuse_thousands_point }

// The visits are only complete if there are no problems.
pub data Sheet {
  visits: List<Visit> = [],
  ignored_columns: List<Text> = [],
  problems: List<Problem> = [],
}

// Where each thing is in a row. A question needs no column if no household's form has it.
type Columns {
  count: Size,
  household: Size,
  interviewer: Size?,
  person: Size?,
  of_household: List<Size?>,
  of_person: List<Size?>,
}

// The interviews are the sheet that needs an interviewer. Only the other can have forms.
pub fn read_sheet(text: Str, questionnaire: Questionnaire, needs_interviewer: Bool) -> Sheet {
  var sheet = Sheet {}
  _ = sheet.read_rows(text, questionnaire, needs_interviewer) catch failure {
    sheet.problems.push(match failure {
      csv.ParseError { line, kind } => Problem {
        line,
        message: "This isn't CSV: {kind.message()}.",
      }
      Mistake { message } => Problem { line: 1, message }
    })
  }

  sheet
}

fn Sheet.read_rows(edit self, text: Str, questionnaire: Questionnaire, needs_interviewer: Bool) {
  separator = find_separator(text)

  // A spreadsheet copies a quote as it is. In CSV, a bare one may mean that a cell has been split.
  quotes: csv.QuoteMode = if separator == '\t' { :allow_stray } else { :strict }
  repaired = csv.repair(text, separator, csv.Leniency { quotes })
  var reader = csv.reader(repaired, separator)
  if not reader.next() { return }

  forms = if needs_interviewer {
    FormChoices {}
  } else {
    find_forms(repaired, separator, questionnaire)
  }

  columns = find_columns(reader.row, questionnaire, needs_interviewer, forms)
  for at, name in reader.row {
    if not columns.uses(at) and forms.column != at and not name.is_blank() {
      @ignored_columns.push(name.trim())
    }
  }

  var visits = Map<Text, Visit>()
  while reader.next() {
    if reader.row.all(cell => cell.is_blank()) { continue }
    if separator == '\t' and reader.row.any(cell => joins_cells(cell, text)) {
      message = "A quote opens in one cell of this row, and closes in another."
      @problems.push(Problem { line: reader.line, message })
      continue
    }

    row = reader.row.map(cell => unmark(cell))
    _ = add_row(
      edit visits,
      row,
      columns,
      forms,
      questionnaire,
      separator,
    ) catch Mistake { message } {
      @problems.push(Problem { line: reader.line, message })
    }
  }

  @visits = visits.values()
}

// A cell that's taken as it's written, quotes and all, can't have a tab of its own. So this was two
// cells, and the rest of its row would be read under the wrong questions.
fn joins_cells(cell: Str, text: Str) -> Bool {
  cell.starts_with("\"") and cell.has('\t') and text.contains(cell)
}

// The first row decides if it can, since a guess may be swayed by the punctuation in the answers.
fn find_separator(text: Str) -> csv.Separator {
  separators: List<csv.Separator> = [',', ';', '\t', '|']
  separators.first_where(it => has_household_column(text, it)) else csv.guess_separator(text)
}

fn has_household_column(text: Str, separator: csv.Separator) -> Bool {
  var reader = csv.reader(text, separator)
  has_row = reader.next() catch csv.ParseError(_) { return false }
  has_row and reader.row.any(name => plain(name) == "household")
}

// The columns of a sheet that has room for every form.
pub fn column_names(questionnaire: Questionnaire, needs_interviewer: Bool) -> List<Text> {
  var names: List<Text> = ["household"]
  if needs_interviewer { names.push("interviewer") }
  if not needs_interviewer and questionnaire.forms is not none { names.push(form_column) }
  has_roster = questionnaire.forms is some(forms) and forms.any(form => compares_members(form))
  if has_roster or not questionnaire.person.is_empty() { names.push("person") }
  names + questionnaire.all().map(question => copy question.name)
}

// The columns that a sheet has to have. `used` has none for the whole questionnaire.
fn needed_columns(
  questionnaire: Questionnaire,
  needs_interviewer: Bool,
  used: [Form?],
) -> List<Text> {
  var names: List<Text> = ["household"]
  if needs_interviewer { names.push("interviewer") }
  needs_people = used.any(form => if form is none {
    not questionnaire.person.is_empty()
  } else {
    compares_members(form)
  })

  if needs_people { names.push("person") }
  questions = questionnaire.all().map(question => copy question.name)
  names + questions.filter(name => used.any(form => repeats(form, name)))
}

fn find_columns(
  header: [Text],
  questionnaire: Questionnaire,
  needs_interviewer: Bool,
  forms: FormChoices,
) -> Columns {
  names = header.map(plain)
  needed = needed_columns(questionnaire, needs_interviewer, forms.used())
  missing = needed.filter(name => not names.has(plain(name)))
  if not missing.is_empty() {
    var message = "The first row has no column for {missing.join(", ")}."
    if forms.first_without_form() is some(household) {
      message.add(" {household} has no form, so it repeats every question.")
    }

    fail mistake(message)
  }

  known = column_names(questionnaire, needs_interviewer)
  if known.first_where(name => names.count(it => it == plain(name)) > 1) is some(repeated) {
    fail mistake("The first row has two columns for {repeated}.")
  }

  Columns {
    count: header.size,
    household: position(names, "household"),
    interviewer: if needs_interviewer { position(names, "interviewer") } else { none },
    person: names.find("person"),
    of_household: questionnaire.household.map(question => names.find(plain(question.name))),
    of_person: questionnaire.person.map(question => names.find(plain(question.name))),
  }
}

fn position(names: [Text], name: Str) -> Size {
  names.find(plain(name)) else panic("the columns have been checked")
}

fn Columns.uses(self, at: Size) -> Bool {
  [some(@household), @interviewer, @person].has(at) or @of_household.has(at) or @of_person.has(at)
}

// A row may stop short of its last columns, which are then blank.
fn typed_in(row: [Text], column: Size?) -> Str { row.get(column else return "") else "" }

pub fn cell(row: [Text], column: Size?) -> Text { tidy(typed_in(row, column)) }

fn add_row(
  edit visits: Map<Text, Visit>,
  row: [Text],
  columns: Columns,
  forms: FormChoices,
  questionnaire: Questionnaire,
  separator: csv.Separator,
) {
  if row.size > columns.count and row[columns.count..].any(extra => not extra.is_blank()) {
    fail mistake("This row has more cells than the first. Put quotes round a cell with a comma.")
  }

  household = cell(row, columns.household)
  if household.is_empty() { fail mistake("Say which household this row belongs to.") }

  no_answers = List<Answer?>.filled(questionnaire.household.size, none)
  edit visit = visits.get_or_insert(plain(household), Visit {
    household,
    interviewer: "",
    answers: no_answers,
    people: [],
    form: forms.form_of(household),
  })

  forms.check_name(cell(row, forms.column), visit)
  if visit.form is some(form) { refuse_uncovered(row, columns, questionnaire, form) }

  if columns.interviewer is not none { set_interviewer(edit visit, cell(row, columns.interviewer)) }
  add_answers(
    edit visit,
    read_answers(row, columns.of_household, questionnaire.household, separator),
    questionnaire,
  )
  add_person(
    edit visit,
    cell(row, columns.person),
    read_answers(row, columns.of_person, questionnaire.person, separator),
    questionnaire.person,
  )
}

fn refuse_uncovered(row: [Text], columns: Columns, questionnaire: Questionnaire, form: Form) {
  if not compares_members(form) and not cell(row, columns.person).is_empty() {
    fail mistake("The form {form.name} doesn't compare members, so leave the person blank.")
  }

  refuse_answers(row, columns.of_household, questionnaire.household, form)
  refuse_answers(row, columns.of_person, questionnaire.person, form)
}

fn refuse_answers(row: [Text], columns: [Size?], questions: [Question], form: Form) {
  for at, question in questions {
    if not form.listed.has(question.name) and not means_no_answer(typed_in(row, columns[at])) {
      fail mistake("The form {form.name} doesn't repeat {question.name}, so leave that blank.")
    }
  }
}

fn read_answers(
  row: [Text],
  columns: [Size?],
  questions: [Question],
  separator: csv.Separator,
) -> List<Answer?> {
  var answers = List<Answer?>()
  for at, question in questions {
    answers.push(read_answer(typed_in(row, columns[at]), question, separator))
  }

  answers
}

fn read_answer(typed: Str, question: Question, separator: csv.Separator) -> Answer? {
  if means_no_answer(typed) { return none }
  answer = question.kind.read(typed) else fail mistake(question.explain_misfit(typed))
  if separator == ';' and answer is :number(amount) {
    refuse_thousands_point(unicode.trim(typed), amount, question.name)
  }

  answer
}

fn set_interviewer(edit visit: Visit, name: Str) {
  if visit.interviewer.is_empty() {
    if name.is_empty() { fail mistake("Say who interviewed {visit.household}.") }
    visit.interviewer = name
  } else if not name.is_empty() and plain(name) != plain(visit.interviewer) {
    fail mistake("An earlier row says that {visit.interviewer} interviewed {visit.household}.")
  }
}

fn add_answers(edit visit: Visit, answers: [Answer?], questionnaire: Questionnaire) {
  for at, written in answers {
    answer = respell(written else continue, visit.answers[at])
    if visit.answers[at] is not none and visit.answers[at] != answer {
      name = questionnaire.household[at].name
      fail mistake("An earlier row for {visit.household} has a different answer to {name}.")
    }

    visit.answers[at] = answer
  }
}

fn add_person(edit visit: Visit, name: Str, answers: List<Answer?>, questions: [Question]) {
  if name.is_empty() {
    if answers.all(answer => answer is none) { return }
    fail mistake("This row has a person's answers, so name them in the person column.")
  }

  list_person(edit visit.people, name, answers, questions)
}
