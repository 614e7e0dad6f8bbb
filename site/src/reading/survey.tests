const small = Sources {
  questionnaire: "rooms: Rooms?\nnumber",
  interviews: "household,interviewer,rooms\nA1,Kim,1\nB2,Kim,2\nC3,Kim,3",
  callbacks: "household,rooms\nD4,4\nc3,3\nA1,9",
}

test "only households with both calls are reviewed" {
  survey = read_survey(small)
  expect survey.reviews(Map()).map(review => (Text(review.household()), review.progress()))
    == [("A1", :to_settle(1)), ("C3", :agreed)]
  expect households_only_in(survey.interviews, survey.callbacks) == ["B2"]
  expect households_only_in(survey.callbacks, survey.interviews) == ["D4"]
}

test "nothing is reviewed while a row can't be read" {
  survey = read_survey(Sources { ..small, callbacks: "{small.callbacks}\nB2,two" })
  expect survey.problem_count() == 1 and survey.reviews(Map()).is_empty()
}

test "nothing is reviewed while an interview or the questionnaire has a problem" {
  source = each(Source.interviews, Source.questionnaire)
  var sources = small
  sources.set_text(source, "{small.text(source)}\nE5,Kim,five")
  survey = read_survey(sources)
  expect survey.problems(source).size == 1 and survey.reviews(Map()).is_empty()
}

test "calls are matched however an accent is typed, and decisions stay under the interview's name" {
  survey = read_survey(Sources {
    ..small,
    interviews: "household,interviewer,rooms\nPen\u{303}a,Kim,1",
    callbacks: "household,rooms\nPE\u{d1}A,1",
  })

  expect survey.reviews(Map()).map(review => review.id()) == ["pen\u{303}a"]
  expect households_only_in(survey.callbacks, survey.interviews) == []
}

test "nobody is missing from a sheet that was never meant to list people" {
  survey = read_survey(Sources { ..small, callbacks: "household,person,rooms\nA1,Ana,1" })
  expect survey.reviews(Map()).map(review => review.progress()) == [:agreed]
}

test "a column that a sheet needn't have makes no difference, and is said to be unused" {
  name = each("person", "Person ", "gps", "respondent")
  source = each(Source.interviews, Source.callbacks)
  var sources = small
  lines = small.text(source).lines()
  sources.set_text(source, "{lines[0]},{name}\n{lines[1..].map(it => "{it},Ana").join("\n")}")

  survey = read_survey(sources)
  expect survey.reviews(Map()) == read_survey(small).reviews(Map())
  unused = survey.interviews.ignored_columns + survey.callbacks.ignored_columns
  expect unused.map(plain) == [plain(name)]
}

test "people are compared if both sheets list them, even with no questions for them" {
  survey = read_survey(Sources {
    ..small,
    interviews: "household,interviewer,person,rooms\nA1,Kim,Ana,1\nB2,Kim,,2",
    callbacks: "household,person,rooms\nA1,Ana,1\nB2,Bo,2",
  })

  expect survey.reviews(Map()).map(review => review.progress()) == [:agreed, :to_settle(1)]
}
