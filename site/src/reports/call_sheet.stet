// The questions still to ask, for whoever will make the calls.
import ../rules/reviews { Review }
import ./files { write_csv }

pub fn call_sheet_csv(reviews: [Review]) -> Text {
  var rows = List<List<Text>>()
  for review in reviews {
    for at in review.audit.unasked() {
      step = review.steps[at]
      person = if step.member is none { "" } else { review.who(at) }
      rows.push([review.household(), person, step.question.name, step.question.wording])
    }
  }

  write_csv(["household", "person", "question", "wording"], rows)
}
