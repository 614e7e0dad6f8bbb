import csv
import ../rules/answers { Answer }
import ../reading/survey { Sources, read_survey }
import ../rules/decisions { Decisions }
import ../rules/steps { listed }
import ../sample/sample

const small = Sources {
  questionnaire: "a: A?\nnumber\nb: B?\ntext\nif a > 1\nc: C?\ntext\n[Each person]\nd: D?\ntext",
  interviews: "household,interviewer,person,a,b,c,d\nH1,Kim,,1,stray,unknown\nH2,Kim,Al,2,refused,,=1+1",
  callbacks: "household,person,a,b,c,d\nH1,,1,,refused\nH2,Al,2,refused,,=1+1\nH2,Bo,,,,\"x, y\"",
}

fn lines_for(ruling: Answer?) -> List<Text> {
  survey = read_survey(small)
  step = copy survey.reviews(Map())[1].steps[5]
  var chosen = Decisions {}
  if ruling is some(answer) { chosen.rulings[step.spot] = step.ruling_for(answer) }

  reviews = survey.reviews(Map.of([chosen], it => (Text("h2"), it)))
  text = records_csv(survey.questionnaire, reviews)
  expect text.starts_with("\u{feff}")
  csv.rows(text, ',').map(row => row.join(","))
}

test "the sheet keeps each kind of gap apart, and leaves out answers that are off the path" {
  expect lines_for(none) == [
    "household,interviewer,person,a,b,c,d",
    "H1,Kim,,1,skipped,unsettled,",
    "H2,Kim,Al,2,refused,unasked,'=1+1",
    "H2,Kim,Bo,2,refused,unasked,unsettled",
  ]
}

test "a member has a row unless they're settled as not belonging" {
  expect lines_for(listed)[3..] == ["H2,Kim,Bo,2,refused,unasked,x, y"]
  expect lines_for(not_listed).size == 3
}

test "settled records read back as interviews that agree with the callbacks they sided with" {
  survey = read_survey(sample.sources)
  settled = survey.reviews(sample.first_decisions).filter(review => review.progress() is :settled)
  again = read_survey(Sources {
    ..sample.sources,
    interviews: records_csv(survey.questionnaire, settled),
  })

  expect again.reviews(Map()).map(review => review.progress()) == [:agreed, :agreed, :agreed]
}

test "an answer's basis says who gave it" {
  said = Entry.answered(:number(1))
  expect basis(said, :skipped, said) == "Interview only"
    and basis(:skipped, said, said) == "Callback only"
  expect basis(:unasked, :skipped, said) == "Asked since"
    and basis(:unasked, said, said) == "Your ruling"
}
