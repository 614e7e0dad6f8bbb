// Finds each callback's form before its answers are read. The form decides which columns the sheet
// needs, and what a household's first row may have, though it may only be given on the last.
import ../rules/fixed_columns { form_column, household_column }
import ../rules/forms { Form }
import ../rules/questions { Questionnaire }
import ../rules/spelling { plain }
import ../rules/visits { Visit }
import ./grid { Grid }
import ./problems { mistake }

// What a household's rows say. `form` is the first that they name which the questionnaire has.
pub data Choice { household: Text, form: Form? = none, has_unknown_name: Bool = false }

// The defaults are for a sheet that's read without forms.
pub data FormChoices {
  known: List<Form> = [],
  column: Size? = none,
  by_household: Map<Text, Choice> = Map(),
}

pub fn find_forms(callbacks: Grid, questionnaire: Questionnaire) -> FormChoices {
  known = questionnaire.forms else return FormChoices {}
  names = callbacks.header.map(plain)
  var choices = FormChoices { known, column: names.find(form_column) }
  if choices.column is none { return choices }

  callbacks.each_row(row => {
    household = row.name_in(names.find(household_column))
    if household.is_empty() { return }

    name = row.name_in(choices.column)
    named = choices.named(name)
    edit choice = choices.by_household.get_or_insert(plain(household), Choice { household })
    if named is none and not name.is_empty() { choice.has_unknown_name = true }
    if choice.form is none { choice.form = named }
  })

  choices
}

fn FormChoices.named(self, name: Str) -> Form? {
  @known.first_where(form => plain(form.name) == plain(name))
}

// This is none if the household repeated the whole questionnaire.
pub fn FormChoices.form_of(self, household: Str) -> Form? {
  if @column is none { return @known.first() }
  @by_household.get(plain(household))?.form
}

// The first household whose rows all leave the form column blank.
pub fn FormChoices.first_without_form(self) -> Text? {
  for _, choice in @by_household {
    if choice.form is none and not choice.has_unknown_name { return choice.household }
  }

  none
}

// Has none for the whole questionnaire. A name that's unknown is left to be a problem on its row.
pub fn FormChoices.used(self) -> List<Form?> {
  if @column is none { return [@known.first()] }

  var used = @known
    .filter(form => @by_household.any((_, it) => it.form?.name == form.name))
    .map(form => some(copy form))
  if @first_without_form() is not none { used.push(none) }
  used
}

// Checks what one of the visit's rows has in the form column.
pub fn FormChoices.check_name(self, name: Str, visit: Visit) {
  if name.is_empty() { return }

  named = @named(name) else fail mistake("The questionnaire has no form called {name}.")
  if visit.form is some(first) and first.name != named.name {
    fail mistake("An earlier row gives {visit.household} the form {first.name}.")
  }
}
