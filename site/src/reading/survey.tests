const small = Sources {
  questionnaire: "rooms: Rooms?\nnumber",
  interviews: "household,interviewer,rooms\nA1,Kim,1\nB2,Kim,2\nC3,Kim,3",
  callbacks: "household,rooms\nD4,4\nc3,3\nA1,9",
}

test "only households with both calls are reviewed" {
  survey = read_survey(small)
  expect survey.reviews(Map()).map(review => (Text(review.household()), review.progress()))
    == [("A1", :to_settle(1)), ("C3", :agreed)]
  expect households_only_in(survey.interviews, survey.callbacks) == ["B2"]
  expect households_only_in(survey.callbacks, survey.interviews) == ["D4"]
}

test "nothing is reviewed while a row can't be read" {
  survey = read_survey(Sources { ..small, callbacks: "{small.callbacks}\nB2,two" })
  expect survey.problem_count() == 1 and survey.reviews(Map()).is_empty()
}
