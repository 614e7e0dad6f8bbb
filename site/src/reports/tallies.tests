import ../reading/survey { Sources, read_survey }
import ../rules/decisions { Decisions }
import ../rules/saved { Saved, SavedHousehold }
import ../sample/variants { home_and_roster, short_callbacks }
import ../testing/surveys { rule_on, saved_under }

// A yes leads to two more questions, and a no leads to none. `d` is asked of everyone.
const forks = Sources {
  questionnaire: """
    a: A?
      choose yes, no
    b: B?
      number
      if a = yes
    c: C?
      number
      if a = yes
    d: D?
      number
    """,
  interviews: """
    household,interviewer,a,b,c,d
    H1,Lee,yes,1,1,1
    H2,Dana Reyes,no,,,1
    H3,dana  reyes,no,,,
    H4,DANA REYES,yes,1,1,1
    """,
  callbacks: """
    household,a,b,c,d
    H1,yes,1,1,2
    H2,yes,1,1,1
    H3,yes,1,1,1
    H4,no,,,1
    """,
}

// Settles every cause in the callback's favor, and excuses the slips in one household.
fn settled_reviews(excused: Str) -> List<Review> {
  side_with_callbacks(forks, (review, _) => review.household() == excused)
}

fn side_with_callbacks(sources: Sources, is_excused: fn(Review, Text) -> Bool) -> List<Review> {
  survey = read_survey(sources)
  var decisions: Saved = Map()
  for review in survey.reviews(Map()) {
    var chosen = Decisions {}
    for cause in review.audit.causes() {
      step = review.steps[cause]
      var ruling = step.ruling_for(step.in_callback else panic("the callbacks have no gaps"))
      ruling.is_excused = is_excused(review, step.question.name)
      chosen.rulings[step.spot] = ruling
    }

    decisions[review.id()] = SavedHousehold(chosen)
  }

  survey.reviews(decisions)
}

fn counts(reviews: [Review]) -> List<Text> {
  tallies_csv(tally(reviews)).lines()[1..].map(line => Text(line))
}

fn listed(reviews: [Review]) -> List<Text> {
  slip_rows(reviews).map(row => "{row.household} {row.question} {row.questions_cut}")
}

test "an interviewer has one row however their name is typed, and a longer call offsets nothing" {
  expect counts(settled_reviews("")) == ["Dana Reyes,3,10,0,4,3,5,6,66.7", "Lee,1,1,0,1,0,0,4,25.0"]
  expect listed(settled_reviews("")) == ["H2 a 2", "H3 a 2", "H3 d 1", "H1 d 0", "H4 a -2"]
}

test "a name is the same whether its accent is typed as one character or two" {
  sheet = "household,interviewer,d\nH1,Tom\u{e1}s,1\nH2,TOMA\u{301}S,1\nH3,Tomas,1"
  survey =
    read_survey(Sources { questionnaire: "d: D?\nnumber", interviews: sheet, callbacks: sheet })
  expect counts(survey.reviews(Map())) == ["Tomás,2,0,0,0,0,0,2,0.0", "Tomas,1,0,0,0,0,0,1,0.0"]
}

test "an excused slip is neither counted nor listed" {
  expect counts(settled_reviews("H3"))
    == ["Dana Reyes,3,10,0,2,1,2,6,33.3", "Lee,1,1,0,1,0,0,4,25.0"]
  expect listed(settled_reviews("H3")) == ["H2 a 2", "H1 d 0", "H4 a -2"]
}

// README.md gives the reason, under “Slips”.
test "a question that two slips each hid counts under the first, even if that one is excused" {
  survey = read_survey(Sources {
    questionnaire: "a: A?\nnumber\nb: B?\nnumber\nc: C?\nnumber\nif a = 1 {each("and", "or")} b = 1",
    interviews: "household,interviewer,a,b,c\nH1,Kim,0,0",
    callbacks: "household,a,b,c\nH1,1,1,1",
  })

  for (excused, expected) in [("a", "H1 b 0"), ("b", "H1 a 1")] {
    var chosen = Decisions {}
    for step in copy survey.reviews(Map())[0].steps[..2] {
      var ruling = step.ruling_for(:number(1))
      ruling.is_excused = step.question.name == excused
      chosen.set_ruling(step.spot, ruling)
    }

    expect listed(survey.reviews(saved_under("h1", chosen))) == [expected]
  }
}

test "a slip's row has what was settled, even if neither call said it" {
  survey = read_survey(forks)
  step = copy survey.reviews(Map())[0].steps[3]
  var chosen = Decisions {}
  chosen.rulings[step.spot] = step.ruling_for(:unknown)
  rows = slip_rows(survey.reviews(saved_under("h1", chosen)))
  expect rows.map(row => "{row.interviewer} {row.written} {row.settled}") == ["Lee 1 Unknown"]
}

test "the same slip in two households has two ids" {
  expect Set.of(slip_rows(settled_reviews("")).map(row => copy row.id)).size == 5
}

test "a cause counts against nobody until it's settled" {
  open = read_survey(forks).reviews(Map())
  expect counts(open) == ["Lee,1,1,1,0,0,0,4,0.0", "Dana Reyes,3,10,4,0,0,0,6,0.0"]
    and listed(open) == []
}

test "of two interviewers with as many shortening slips, the one who cut more comes first" {
  al = Tally { interviewer: "Al", shortening_slips: 1, questions_cut: 1 }
  bo = Tally { interviewer: "Bo", shortening_slips: 1, questions_cut: 9 }
  cy = Tally { interviewer: "Cy", shortening_slips: 2, questions_cut: 2 }
  expect add_up([al, bo, cy]) == [cy, bo, al] and add_up([]) == []
}

// Each interviewer's name, checked answers and rate, as they're downloaded.
fn rates(reviews: [Review]) -> List<Text> {
  counts(reviews)
    .map(line => line.split(',').list())
    .map(row => "{row[0]} {row[7]} {row[8]}")
    .sorted()
}

test "interviewers who were checked on short callbacks are compared by their rates" {
  reviews = side_with_callbacks(short_callbacks(), (_, _) => false)
  expect reviews.sum(review => review.audit.unasked().size) == 23
  expect counts(reviews)[0].starts_with("Dana Reyes,3,")
    and counts(reviews)[0].ends_with(",0,7,6,28,58,12.1")
  expect rates(reviews) == ["Dana Reyes 58 12.1", "Priya Nair 34 5.9", "Tomás Silva 40 5.0"]

  excused = side_with_callbacks(
    short_callbacks(),
    (review, question) => review.household() == "Okafor" and question == "loan",
  )
  expect rates(excused)[0] == "Dana Reyes 58 10.3"
}

test "a slip outside the form is counted, but isn't in the rate" {
  sources = home_and_roster()
  var decisions: Saved = Map()
  _ = rule_on(sources, edit decisions, "Tran", "Bao ill", "No")
  _ = rule_on(sources, edit decisions, "Okafor", "Chidi person", "Listed")
  expect counts(read_survey(sources).reviews(decisions))
    == ["Dana Reyes,1,1,0,1,1,4,4,25.0", "Priya Nair,1,0,0,1,1,1,1,0.0"]
}

test "nor is a slip that the callback was led past, while a blank in both calls is" {
  sources = Sources {
    ..forks,
    interviews: "household,interviewer,a,b,c,d\nH,Kim,yes,,1",
    callbacks: "household,a,b,c,d\nH,no",
  }

  var decisions: Saved = Map()
  for (question, typed) in [("a", "yes"), ("b", "1"), ("d", "1")] {
    _ = rule_on(sources, edit decisions, "H", "Household {question}", typed)
  }

  expect counts(read_survey(sources).reviews(decisions)) == ["Kim,1,3,0,2,2,2,2,50.0"]
}

test "a rate has one place, with halves rounded up" {
  rounded = [(1, 16), (3, 16), (1, 2000), (1, 2001), (2, 3), (7, 7)].map(it => rate_of(it.0, it.1))
  expect rounded == [6.3, 18.8, 0.1, 0.0, 66.7, 100.0] and rate_of(0, 0) is none
}
