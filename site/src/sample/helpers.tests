// The sample with forms, for the tests of callbacks that repeat only some questions.
import ../reading/survey { Sources, read_survey }
import ../rules/decisions { Decisions }
import ../rules/reviews { Review }
import ./sample

pub const short_questions = "tenure, farms, loan, relation, sex, age, works, hours, ill"

pub fn with_forms(forms: Str, callbacks: Str) -> Sources {
  questionnaire = "{sample.sources.questionnaire}\n[Callbacks]\n{forms}"
  Sources { ..sample.sources, questionnaire, callbacks }
}

pub const short_and_roster = "short: {short_questions}\nroster: person"

// Every household has the form `short`, and the sheet has only its columns.
pub fn short_callbacks() -> Sources {
  rows = sample.sources.callbacks.lines().map(line => line.split(',').list())
  kept = "household, person, {short_questions}".split(',')
    .list()
    .map(name => rows[0].find(name.trim()) else panic("the sample has that column"))
  with_forms(short_and_roster, rows.map(row => kept.map(at => row[at]).join(",")).join("\n"))
}

// Tran is only asked about the home, and Okafor who lives there.
pub fn home_and_roster() -> Sources {
  with_forms(
    "home: tenure\nroster: person",
    """
      household,form,person,tenure
      Tran,Home,,Rented
      Okafor,roster,Ngozi,
      Okafor,,Emeka,
      Okafor,,Chidi,
      Okafor,,Ada,
      """,
  )
}

pub fn review_in(sources: Sources, decisions: Map<Text, Decisions>, household: Str) -> Review {
  read_survey(sources).reviews(decisions).first_where(it => it.household() == household)
    else panic("that household isn't compared")
}

// Rules on a question that's labeled like "Erik pay", and returns the household as it then is.
pub fn rule_on(
  sources: Sources,
  edit decisions: Map<Text, Decisions>,
  household: Str,
  label: Str,
  typed: Str,
) -> Review {
  review = review_in(sources, decisions, household)
  for at, step in review.steps {
    if "{review.who(at)} {step.question.name}" != label { continue }
    answer = step.question.kind.read(typed) else panic("that isn't an answer")
    decisions.get_or_insert(review.id(), Decisions {})
      .set_ruling(step.spot, step.ruling_for(answer))
    return review_in(sources, decisions, household)
  }

  panic("the household has no such question")
}

// Writes `kind`, such as "number within 2", below one of the sample's number questions.
pub fn with_kind(sources: Sources, question: Str, kind: Str) -> Sources {
  (above, some(rest)) =
    sources.questionnaire.cut_text("\n{question}: ") else panic("no such question")
  (wording, some(below)) = rest.cut_text("\n  number\n") else panic("it isn't a number question")
  Sources { ..sources, questionnaire: "{above}\n{question}: {wording}\n  {kind}\n{below}" }
}
