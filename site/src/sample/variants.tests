// The sample with forms or tolerances, for the tests of those.
import ../reading/survey { Sources }
import ./sample

pub const short_questions = "tenure, farms, loan, relation, sex, age, works, hours, ill"

pub fn with_forms(forms: Str, callbacks: Str) -> Sources {
  questionnaire = "{sample.sources.questionnaire}\n[Callbacks]\n{forms}"
  Sources { ..sample.sources, questionnaire, callbacks }
}

pub const short_and_roster = "short: {short_questions}\nroster: person"

// Every household has the form `short`, and the sheet has only its columns.
pub fn short_callbacks() -> Sources {
  rows = sample.sources.callbacks.lines().map(line => line.split(',').list())
  kept = "household, person, {short_questions}".split(',')
    .list()
    .map(name => rows[0].find(name.trim()) else panic("the sample has that column"))
  with_forms(short_and_roster, rows.map(row => kept.map(at => row[at]).join(",")).join("\n"))
}

// Tran is only asked about the home, and Okafor who lives there.
pub fn home_and_roster() -> Sources {
  with_forms(
    "home: tenure\nroster: person",
    """
      household,form,person,tenure
      Tran,Home,,Rented
      Okafor,roster,Ngozi,
      Okafor,,Emeka,
      Okafor,,Chidi,
      Okafor,,Ada,
      """,
  )
}

// Writes `kind`, such as "number within 2", below one of the sample's number questions.
pub fn with_kind(sources: Sources, question: Str, kind: Str) -> Sources {
  (above, some(rest)) =
    sources.questionnaire.cut_text("\n{question}: ") else panic("no such question")
  (wording, some(below)) = rest.cut_text("\n  number\n") else panic("it isn't a number question")
  Sources { ..sources, questionnaire: "{above}\n{question}: {wording}\n  {kind}\n{below}" }
}
