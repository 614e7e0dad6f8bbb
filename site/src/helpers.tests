// A survey of one household, for the page tests of who is who.
import ./reading/survey { Sources }

const questionnaire = """
  [Each person]
  relation: Relation?
    choose Head, Partner, Child
  sex: Sex?
    choose Male, Female
  age: Age?
    number
  job: Job?
    text
    if age >= 15
  """

// Each row has a person, relation, sex, age and perhaps a job.
pub fn one_household(interview: [Text], callback: [Text]) -> Sources {
  Sources { questionnaire, interviews: sheet_of(interview), callbacks: sheet_of(callback) }
}

fn sheet_of(rows: [Text]) -> Text {
  "household,interviewer,person,relation,sex,age,job\n{rows.map(row => "H,Kim,{row}\n").join("")}"
}
