// Which columns a sheet of answers needs, and where its first row has them.
import ../rules/fixed_columns { form_column, household_column, interviewer_column, person_column }
import ../rules/forms { Form, compares_members, repeats }
import ../rules/questions { Questionnaire }
import ../rules/sides { Side }
import ../rules/spelling { plain }
import ./form_choices { FormChoices }
import ./problems { mistake }

// Where each thing is in a row. A question needs no column if no household's form has it.
pub data Columns {
  count: Size,
  household: Size,
  interviewer: Size?,
  form: Size?,
  person: Size?,
  of_household: List<Size?>,
  of_person: List<Size?>,
}

// The columns of a sheet that has room for every form.
pub fn column_names(questionnaire: Questionnaire, side: Side) -> List<Text> {
  forms = questionnaire.forms else return needed_columns(questionnaire, side, [none])
  var names = needed_columns(questionnaire, side, forms.map(it => some(copy it)) + [none])
  if side is :callback { names.insert(1, form_column) }
  names
}

// The columns that a sheet needs for the forms that are `used`, where none stands for the whole
// questionnaire.
fn needed_columns(questionnaire: Questionnaire, side: Side, used: [Form?]) -> List<Text> {
  var names: List<Text> = [household_column]
  if side is :interview { names.push(interviewer_column) }
  needs_people = used.any(form => if form is none {
    not questionnaire.person.is_empty()
  } else {
    compares_members(form)
  })

  if needs_people { names.push(person_column) }
  questions = questionnaire.all().map(question => copy question.name)
  names + questions.filter(name => used.any(form => repeats(form, name)))
}

pub fn find_columns(
  header: [Text],
  questionnaire: Questionnaire,
  side: Side,
  forms: FormChoices,
) -> Columns {
  names = header.map(plain)
  needed = needed_columns(questionnaire, side, forms.used())
  missing = needed.filter(name => not names.has(plain(name)))
  if not missing.is_empty() {
    var message = "The first row has no column for {missing.join(", ")}."
    if forms.first_without_form() is some(household) {
      message.add(" {household} has no form, so it repeats every question.")
    }

    fail mistake(message)
  }

  known = column_names(questionnaire, side)
  if known.first_where(name => names.count(it => it == plain(name)) > 1) is some(repeated) {
    fail mistake("The first row has two columns for {repeated}.")
  }

  Columns {
    count: header.size,
    household: names.find(household_column) else panic("the columns have been checked"),
    interviewer: if side is :interview { names.find(interviewer_column) } else { none },
    form: forms.column,
    person: names.find(person_column),
    of_household: questionnaire.household.map(question => names.find(plain(question.name))),
    of_person: questionnaire.person.map(question => names.find(plain(question.name))),
  }
}

// The names in the first row whose columns aren't read.
pub fn Columns.unused(self, header: [Text]) -> List<Text> {
  used = [some(@household), @interviewer, @form, @person] + @of_household + @of_person
  var names = List<Text>()
  for at, name in header {
    if not used.has(at) and not name.is_blank() { names.push(name.trim()) }
  }

  names
}
