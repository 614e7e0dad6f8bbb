// Ways to build a survey, decide on it and read it back, without opening the page.
import ../reading/questionnaire { read_questionnaire }
import ../reading/survey { Source, Sources, read_survey }
import ../reports/records { record_rows }
import ../rules/decisions { Change, Decisions }
import ../rules/reviews { Review }
import ../rules/saved { Saved, SavedHousehold, save_change }

pub const family = """
  [Each person]
  relation: Relation?
    choose Head, Partner, Child
  sex: Sex?
    choose Male, Female
  age: Age?
    number
  job: Job?
    text
    if age >= 15
  """

// Two namesakes, as rows that answer `family`.
pub const elder: Text = "Ana,Head,Female,44"
pub const younger: Text = "Ana,Child,Female,19"

// A survey of the household H, which Kim interviewed. Each row has a person, and then their answers
// in the questionnaire's order.
pub fn one_household(questionnaire: Str, interview: [Text], callback: [Text]) -> Sources {
  names = read_questionnaire(questionnaire).0.all().map(question => copy question.name)
  sheets = [interview, callback].map(
    rows => "household,interviewer,person,{names.join(",")}\n{rows.map(it => "H,Kim,{it}\n").join("")}"
  )

  Sources { questionnaire, interviews: sheets[0], callbacks: sheets[1] }
}

// All the saved decisions, when one household has any.
pub fn saved_under(id: Str, decisions: Decisions) -> Saved {
  Map.of([decisions], it => (Text(id), SavedHousehold(it)))
}

pub fn review_in(sources: Sources, decisions: Saved, household: Str) -> Review {
  read_survey(sources).reviews(decisions).first_where(it => it.household() == household)
    else panic("that household isn't compared")
}

// The review of a survey's household H.
pub fn review_of(sources: Sources, decisions: Decisions = Decisions {}) -> Review {
  review_in(sources, saved_under("h", decisions), "H")
}

// Names a step by its member and its question, as in "Erik pay" or "Household rent".
pub fn label(review: Review, at: Size) -> Text {
  "{review.who(at)} {review.steps[at].question.name}"
}

pub fn labels(review: Review, positions: [Size]) -> List<Text> {
  positions.map(at => label(review, at))
}

fn find_step(review: Review, wanted: Str) -> Size {
  List.filled_by(review.steps.size, at => label(review, at)).find(wanted)
    else panic("the household has no such question")
}

// Saves a change, as the page would.
pub fn decide(sources: Sources, edit decisions: Saved, review: Review, change: Change) {
  save_change(edit decisions, change, review, read_questionnaire(sources.questionnaire).0.person)
}

// Rules on the step that has this label, and returns the household as it then is.
pub fn rule_on(
  sources: Sources,
  edit decisions: Saved,
  household: Str,
  wanted: Str,
  typed: Str,
) -> Review {
  review = review_in(sources, decisions, household)
  step = review.steps[find_step(review, wanted)]
  answer = step.question.kind.read(typed) else panic("that isn't an answer")
  decide(sources, edit decisions, review, :set_ruling(step.spot, step.ruling_for(answer)))
  review_in(sources, decisions, household)
}

// The callback's, settled and basis cells of the record's row that has this label.
pub fn row_for(review: Review, wanted: Str) -> Text {
  row = record_rows(review).first_where(it => label(review, it.at) == wanted)
    else panic("the record has no such row")
  "{row.callback} | {row.settled} | {row.basis}"
}

// Each problem of a text, after its line's number. A sheet is read as part of `survey`.
pub fn complaints(source: Source, text: Str, survey: Sources = Sources {}) -> List<Text> {
  var sources = copy survey
  sources.set_text(source, text)
  read_survey(sources).problems(source).map(problem => "{problem.line}: {problem.message}")
}
