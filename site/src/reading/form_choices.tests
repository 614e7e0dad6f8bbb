import ../sample/sample
import ../sample/variants { home_and_roster, short_callbacks, with_forms }
import ../testing/surveys { complaints }
import ./sheets { Sheet }
import ./survey { Sources, read_survey }

const two_forms = home_and_roster()

fn callbacks_from(text: Str) -> Sheet {
  read_survey(Sources { ..two_forms, callbacks: text }).callbacks
}

fn forms_in(sheet: Sheet) -> List<Text> {
  expect sheet.problems == []
  sheet.visits.map(visit => "{visit.household} {visit.form?.name else "whole"}")
}

test "a household's form is on any of its rows, in any capitals" {
  expect forms_in(read_survey(two_forms).callbacks) == ["Tran home", "Okafor roster"]

  sheet = callbacks_from("person,FORM,household\nAna,,A\nBo,roster,B\nCy, ROSTER,a\nDi,Roster,B")
  expect forms_in(sheet) == ["A roster", "B roster"] and sheet.ignored_columns == []
}

test "without the column, every household has the first form, and needs only its columns" {
  expect read_survey(short_callbacks()).callbacks.visits.map(it => copy it.form?.name)
    == List.filled(8, some(Text("short")))
  expect forms_in(callbacks_from("household,tenure\nA,Owned")) == ["A home"]
  expect complaints(:callbacks, "household,person\nA,Ana", survey: two_forms)
    == ["1: The first row has no column for tenure."]
}

test "only the forms that are used need their columns" {
  expect forms_in(callbacks_from("household,form,tenure\nA,home,Owned")) == ["A home"]
  expect complaints(:callbacks, "household,form,tenure\nA,home\nB,roster", survey: two_forms)
    == ["1: The first row has no column for person."]
  expect complaints(:callbacks, "household,form,tenure,Form", survey: two_forms)
    == ["1: The first row has two columns for form."]
  expect complaints(:callbacks, "household,form,tenure,rent,rent\nA,home", survey: two_forms)
    == ["1: The first row has two columns for rent."]
}

test "each thing that a household's form doesn't cover is a problem on its row" {
  (from, to, expected) = each(
    ("Chidi,", "Chidi,Owned", "5: The form roster doesn't repeat tenure, so leave that blank."),
    ("Home,", "Home,Linh", "2: The form home doesn't compare members, so leave the person blank."),
    ("Home", "hom", "2: The questionnaire has no form called hom."),
    (",,Emeka", ",home,Emeka", "4: An earlier row gives Okafor the form roster."),
  )

  expect complaints(:callbacks, two_forms.callbacks.replace(from, to), survey: two_forms)
    == [expected]
}

test "an answer outside the form is found above the row that names the form, and a gap is none" {
  rows = "A,,Ana,refused\nA,,Bo,skipped\nA,roster,Cy"
  expect complaints(:callbacks, "household,form,person,age\n{rows}", survey: two_forms)
    == ["2: The form roster doesn't repeat age, so leave that blank."]
}

test "a household with no form needs every column" {
  found = complaints(:callbacks, two_forms.callbacks.replace("Home", ""), survey: two_forms)
  expect found.size == 1 and found[0].starts_with("1: The first row has no column for rent, ")
  expect found[0].ends_with("clinic, fee. Tran has no form, so it repeats every question.")
}

test "a row that isn't CSV is reported, and not the form that it hid" {
  found = complaints(:callbacks, "household,form,person\nA,,Ana\nA,roster,\"Bo", survey: two_forms)
  expect found.size == 1 and found[0].starts_with("3: This isn't CSV")
}

fn with_form_column(sheet: Str, name: Str) -> Text {
  lines = sheet.lines()
  "form,{lines[0]}\n{lines[1..].map(line => "{name},{line}").join("\n")}"
}

test "a form column is unused in the interviews, and without a [Callbacks] section" {
  callbacks = with_form_column(sample.sources.callbacks, "home")
  survey = read_survey(Sources { ..sample.sources, callbacks })
  expect survey.callbacks.ignored_columns == ["form"]
  expect survey.reviews(Map()) == read_survey(sample.sources).reviews(Map())

  interviews = with_form_column(sample.sources.interviews, "home")
  expect read_survey(Sources { ..two_forms, interviews }).interviews
    == Sheet { ..survey.interviews, ignored_columns: ["form"] }
}

test "a [Callbacks] section with no forms has every question repeated, and knows no names" {
  expect read_survey(with_forms("", sample.sources.callbacks)).reviews(Map())
    == read_survey(sample.sources).reviews(Map())
  named = with_forms("", with_form_column(sample.sources.callbacks, "home"))
  expect read_survey(named).callbacks.problems.size == 18
}

test "no text makes the reader of forms panic" (rows: Text) {
  _ = callbacks_from("household,form,person\nA,{each("", "roster", "home")}{rows}")
}
